// Moves the pager's clock. In the meantime guesses are sent, and the pages that arrive take frames.

part of prefetch

// This is `advance`, for `touch` to inline. The public calls can't be inline, or an importer's
// `stet check` would go through all of their code again for each call in its source.
inline fn Pager.move_clock(edit self, now: Time) fails Refusal {
  claim Link.queue_fault never called  // A guess never takes a place in the faults' queue.
  claim fails == (now < old @link.now)
  claim if fails { identical(self, old self) }
  claim @keeps_tasks_of(old self)
    and if succeeds { @link.now == now and not @memory.is_overdue(now) }

  if now < @link.now { fail :time_went_back }

  // No guess is sent at `now` itself, because a real fault may yet come at that moment. The loop
  // keeps its own time so that an importer's `stet check` can see that it ends.
  var idle_at = @link.idle_at()
  while idle_at < now {
    invariant @keeps_tasks_of(old self) and old @link.now <= @link.now <= now
    invariant idle_at == @link.idle_at()  // Its own time is the link's.

    // The prover finds these two by itself, but slowly, and not after every edit.
    invariant are_guesses_counted(@tasks, @memory) and @line.is_for_tasks(@tasks.size)

    @wait_until(idle_at)
    if @send_next_guess() is none { break }
    idle_at += @link.transfer
  }

  @wait_until(now)
  if @memory.is_overdue(now) { @catch_up() }
}

// This is `move_clock`, which also lists each fetch and eviction in `events`.
fn Pager.move_clock_listing(edit self, now: Time) fails Refusal {
  claim Link.queue_fault never called  // A guess never takes a place in the faults' queue.
  claim fails == (now < old @link.now)
  claim if fails { identical(self, old self) }
  claim @keeps_tasks_of(old self)
    and if succeeds { @link.now == now and not @memory.is_overdue(now) }

  if now < @link.now { fail :time_went_back }

  // Evictions that an earlier call put off aren't this call's events.
  if @memory.has_arrivals(@link.now) { @catch_up() }
  var events = @events.take(), idle_at = @link.idle_at()
  events.clear()
  while idle_at < now {
    invariant @keeps_tasks_of(old self) and old @link.now <= @link.now <= now
    invariant idle_at == @link.idle_at()

    // The prover finds these two by itself, but slowly, and not after every edit.
    invariant are_guesses_counted(@tasks, @memory) and @line.is_for_tasks(@tasks.size)

    @wait_until(idle_at)
    @receive(edit events)
    fetch = @send_next_guess() else break
    events.push(:guess(fetch))
    idle_at += @link.transfer
  }

  @wait_until(now)
  @receive(edit events)
  @events = events
}

inline fn Pager.wait_until(edit self, time: Time) {
  proved require time >= @link.now
  claim identical(self, Pager { ..old self, link: @link })
  claim @link.now == time and @link.idle_at() == max(time, (old @link).idle_at())

  @link.wait_until(time)
}

// Carries out the evictions that have been put off.
simd fn Pager.catch_up(edit self) {
  claim @memory.is_caught_up(@link.now)
  claim identical(self, Pager { ..old self, memory: @memory })

  @memory.receive(@link.now, false, _ => {})
}

// This is `catch_up`, which also lists each eviction.
inline fn Pager.receive(edit self, edit events: List<Event>) {
  claim @memory.is_caught_up(@link.now)
  claim identical(self, Pager { ..old self, memory: @memory })

  if not @memory.has_arrivals(@link.now) { return }
  @memory.receive(@link.now, true, page => events.push(:evicted(page)))
}
