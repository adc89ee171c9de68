// The terms that the pager's claims use. None of this is run.

part of prefetch

// What every form of touch does, if it isn't refused.
spec fn Pager.has_served_touch(
  self,
  before: Pager,
  task: TaskId,
  page: Page,
  now: Time,
  touch: Touch,
) -> Bool {
  before.accepts_touch(task, page, now)
    and @link.now == now
    and not @memory.is_overdue(now)
    and @maps_same_as(before)
    and @memory.is_ready_at(page, touch.ready_at, now)
    and @has_counted(before, task, touch)
    and @has_learned(before, task, page, touch)
    and not @tasks[task.index].named.waiting.has(page)
    and @keeps_named_but_oldest_and_page(before, task, page)
}

spec fn Pager.has_refused_touch(self, before: Pager, task: TaskId, page: Page, now: Time) -> Bool {
  not before.accepts_touch(task, page, now) and identical(self, before)
}

spec fn Pager.accepts_touch(self, task: TaskId, page: Page, now: Time) -> Bool {
  @has_mapped(task, page) and now >= @link.now
}

// What every form of advance does. It's refused just when the time has gone back.
spec fn Pager.has_answered_advance(self, before: Pager, now: Time, is_accepted: Bool) -> Bool {
  is_accepted == (now >= before.link.now)
    and @keeps_tasks_of(before)
    and if is_accepted {
      @link.now == now and not @memory.is_overdue(now)
    } else {
      identical(self, before)
    }
}

// The options as the pager, its link and its memory have them.
spec fn Pager.options(self) -> Options {
  Options {
    frames: @memory.frame_count,
    transfer: @link.transfer,
    latency: @link.latency,
    max_reach: @max_reach,
  }
}

// Whether each guess has been counted as useful or as late, or else no touch has come to it.
spec fn are_guesses_counted(tasks: [Task], memory: Memory) -> Bool {
  opaque

  every index in 0..tasks.size {
    counts = tasks[index].report
    counts.guesses == counts.useful + counts.late + memory.unused_by(index)
  }
}

spec fn Pager.maps_same_as(self, other: Pager) -> Bool {
  every task: TaskId {
    every page: Page { @has_mapped(task, page) == other.has_mapped(task, page) }
  }
}

// Whether the tasks have done nothing since `before`, though pages may have been fetched for them.
spec fn Pager.keeps_tasks_of(self, before: Pager) -> Bool {
  @tasks.size == before.tasks.size and every i in 0..@tasks.size {
    (task, was) = (@tasks[i], before.tasks[i])
    identical(task.regions, was.regions)
      and task.streams.has_learned_nothing(was.streams)
      and task.report == Report { ..was.report, guesses: task.report.guesses }
      and is_end_of(task.named.waiting, was.named.waiting)
  }
}

spec fn Pager.keeps_regions_and_streams_of(self, before: Pager) -> Bool {
  @tasks.size == before.tasks.size and every i in 0..@tasks.size {
    identical(@tasks[i].regions, before.tasks[i].regions)
      and identical(@tasks[i].streams, before.tasks[i].streams)
  }
}

// Whether each stream still has the trend, the reach and the guesses that it had `before`.
spec fn Pager.keeps_scans_of(self, before: Pager) -> Bool {
  @tasks.size == before.tasks.size and every i in 0..@tasks.size {
    (now, was) = (@tasks[i].streams, before.tasks[i].streams)
    now.has_learned_nothing(was) and now.keeps_scans_of(was)
  }
}

// Whether the reports have counted just this touch since `before`. If it found a guess, that's
// counted once, for one task.
spec fn Pager.has_counted(self, before: Pager, toucher: TaskId, touch: Touch) -> Bool {
  (touch.ready_at == @link.now) == (touch.outcome is :hit | :useful_guess)
    and any guesser in 0..@tasks.size {
      @has_added_counts(before, toucher.index, guesser, touch.outcome)
    }
}

spec fn Pager.has_added_counts(
  self,
  before: Pager,
  toucher: Int,
  guesser: Int,
  outcome: Outcome,
) -> Bool {
  @tasks.size == before.tasks.size and every i in 0..@tasks.size {
    (counts, were) = (@tasks[i].report, before.tasks[i].report)
    counts.touches == were.touches + Int(i == toucher)
      and counts.misses == were.misses + Int(i == toucher and outcome == :miss)
      and counts.useful == were.useful + Int(i == guesser and outcome == :useful_guess)
      and counts.late == were.late + Int(i == guesser and outcome == :late_guess)
  }
}

// Whether a touch was a fault to one of its own task's streams, unless it was a hit, and that's all
// that any stream has learned since `before`.
spec fn Pager.has_learned(self, before: Pager, toucher: TaskId, page: Page, touch: Touch) -> Bool {
  @tasks.size == before.tasks.size and every i in 0..@tasks.size {
    if i == toucher.index and touch.outcome != :hit {
      @tasks[i].streams.has_added_fault(before.tasks[i].streams, page)
    } else {
      @tasks[i].streams.has_learned_nothing(before.tasks[i].streams)
    }
  }
}

// Whether every task has just the named pages waiting that it had `before`.
spec fn Pager.keeps_all_named(self, before: Pager) -> Bool {
  @tasks.size == before.tasks.size and every i in 0..@tasks.size {
    identical(@tasks[i].named.waiting, before.tasks[i].named.waiting)
  }
}

// Whether the only named pages that have stopped waiting since `before` are each task's oldest.
spec fn Pager.keeps_named_but_oldest(self, before: Pager) -> Bool {
  @tasks.size >= before.tasks.size and every i in 0..before.tasks.size {
    is_end_of(@tasks[i].named.waiting, before.tasks[i].named.waiting)
  }
}

// Whether the only change to the named pages since `before` is that this task has dropped this one.
spec fn Pager.keeps_named_but_page(self, before: Pager, task: TaskId, page: Page) -> Bool {
  @tasks.size == before.tasks.size and every i in 0..@tasks.size {
    were = before.tasks[i].named.waiting
    identical(@tasks[i].named.waiting, if i == task.index { without(were, page) } else { were })
  }
}

// Whether this task has dropped this named page since `before`, and the only others that have
// stopped waiting are each task's oldest.
spec fn Pager.keeps_named_but_oldest_and_page(
  self,
  before: Pager,
  task: TaskId,
  page: Page,
) -> Bool {
  @tasks.size == before.tasks.size and every i in 0..@tasks.size {
    were = before.tasks[i].named.waiting
    is_end_of(@tasks[i].named.waiting, if i == task.index { without(were, page) } else { were })
  }
}
