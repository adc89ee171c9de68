// Serves a touch: finds or fetches its page, counts it, and tells the task's streams of a fault.

part of prefetch

// With `is_listed`, this starts `events` afresh, and lists each fetch and eviction there.
inline fn Pager.serve_touch(
  edit self,
  task: TaskId,
  page: Page,
  now: Time,
  is_listed: Bool,
) -> Touch fails Refusal {
  claim if succeeds {
    @has_served_touch(old self, task, page, now, result)
  } else {
    @has_refused_touch(old self, task, page, now)
  }

  @check_id(task)
  spec were_waiting = @tasks[task.index].named.waiting

  // A task with several streams is never steady, so it goes the long way. So does a listed touch.
  if not is_listed and @tasks[task.index].streams.is_steady_at(page) {
    // A steady scan's next page is one that the task could guess, so it's mapped.
    prove @tasks[task.index].streams.may_guess(page) and @has_mapped(task, page)
    @move_clock(now, is_listed)

    // Moving the clock takes only the oldest named pages, and the touch then drops its own.
    proof dropping_from_an_end(@tasks[task.index].named.waiting, were_waiting, page)
    if @take_step(task, page) { return Touch { outcome: :useful_guess, ready_at: now } }
  }

  if not is_listed { @memory.preload(page) }
  region = @tasks[task.index].regions.around(page) else fail :not_mapped(page)
  @move_clock(now, is_listed)
  proof dropping_from_an_end(@tasks[task.index].named.waiting, were_waiting, page)
  @touch_now(task, page, region, is_listed)
}

// The short way through `touch_now`, for a steady scan that comes to one of its own guesses.
// Returns false, with nothing touched, if it isn't that simple. It never is with several streams,
// so there's no need to choose a stream for the fault.
inline fn Pager.take_step(edit self, task: TaskId, page: Page) -> Bool {
  proved require task.index < @tasks.size and not @memory.is_overdue(@link.now)
  claim @link.now == old @link.now and not @memory.is_overdue(@link.now) and @maps_same_as(old self)
  claim if result {
    @keeps_named_but_page(old self, task, page)
  } else {
    @keeps_all_named(old self)
  }

  claim if result {
    @memory.is_ready_at(page, @link.now, @link.now) and Predictor.step called
  }

  claim if result {
    touch = Touch { outcome: :useful_guess, ready_at: @link.now }
    @has_counted(old self, task, touch) and @has_learned(old self, task, page, touch)
  } else {
    @keeps_tasks_of(old self)
  }

  edit state = @tasks[task.index]
  if not state.streams.can_step(page) { return false }

  slot = @memory.find_near(page, edit state.last_step)
  if not @memory.use_own_guess(page, slot, task.index, @link.now) { return false }

  state.report.touches += 1
  state.report.useful += 1
  state.streams.step(page)
  state.named.drop_page(page)
  @line.join(task.index, edit state.place, true)
  true
}

// The rest of a touch, once the clock has moved.
inline fn Pager.touch_now(
  edit self,
  task: TaskId,
  page: Page,
  region: Region,
  is_listed: Bool,
) -> Touch {
  proved require task.index < @tasks.size and @tasks[task.index].regions.around(page) == region
  proved require not @memory.is_overdue(@link.now)
  claim @link.now == old @link.now and not @memory.is_overdue(@link.now) and @maps_same_as(old self)
  claim @memory.is_ready_at(page, result.ready_at, @link.now)
  claim @has_counted(old self, task, result) and @has_learned(old self, task, page, result)

  claim @keeps_named_but_page(old self, task, page)

  // The streams are told truly where the page was.
  claim if result.outcome != :hit {
    found: Found = if result.outcome == :miss {
      :absent
    } else if result.ready_at > @link.now {
      :on_its_way
    } else {
      :here
    }

    @tasks[task.index].streams == (old @tasks)[task.index].streams.after_fault(page, found, region)
  }

  touch = @find_or_fetch(task, page, is_listed)
  edit state = @tasks[task.index]
  state.regions.remember(region)
  state.named.drop_page(page)
  found: Found = match touch.outcome {
    :hit => return touch
    :useful_guess => :here
    :late_guess | :shared_wait => :on_its_way
    :miss => :absent
  }

  state.streams.fault(page, found, region)
  @line.join(task.index, edit state.place, state.streams.has_room())
  touch
}

// Finds or fetches the page for a touch, and counts what it found.
inline fn Pager.find_or_fetch(edit self, task: TaskId, page: Page, is_listed: Bool) -> Touch {
  proved require @has_mapped(task, page) and not @memory.is_overdue(@link.now)
  claim @link.now == old @link.now and not @memory.is_overdue(@link.now)
  claim @memory.is_ready_at(page, result.ready_at, @link.now)
  claim @has_counted(old self, task, result) and @keeps_regions_and_streams_of(old self)
  claim @keeps_all_named(old self)

  var slot = @memory.find(page)
  if @memory.is_in_plan(slot) {
    @catch_up()
    slot = @memory.find(page)
  }

  @tasks[task.index].report.touches += 1
  Visit { ready_at, guesser } = @memory.visit(page, slot, @link.now) else {
    fetch = @request(task, page, slot, is_guess: false)
    if is_listed { @events.push(:fault(fetch)) }
    prove @has_added_counts(old self, task.index, task.index, :miss)
    return Touch { outcome: :miss, ready_at: fetch.arrives_at }
  }

  is_here = ready_at == @link.now
  var outcome: Outcome = if is_here { :hit } else { :shared_wait }
  if guesser is some(index) {
    outcome = if is_here { :useful_guess } else { :late_guess }
    count_guess(edit @tasks, index, is_here)
  }

  prove @has_added_counts(old self, task.index, guesser else task.index, outcome)
  Touch { outcome, ready_at }
}

inline fn count_guess(edit tasks: List<Task>, guesser: u32, is_here: Bool) {
  proved require guesser < tasks.size

  edit counts = tasks[guesser].report
  if is_here { counts.useful += 1 } else { counts.late += 1 }
}

// This is the work of `touch_watching`.
fn Pager.touch_listing(edit self, task: TaskId, page: Page, now: Time) -> Touch fails Refusal {
  claim if succeeds {
    @has_served_touch(old self, task, page, now, result)
  } else {
    @has_refused_touch(old self, task, page, now)
  }

  @serve_touch(task, page, now, is_listed: true)
}
