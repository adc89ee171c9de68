// Moves the pager's clock. In the meantime guesses are sent, and the pages that arrive take frames.

part of prefetch

// With `is_listed`, this starts `events` afresh, and lists each guess and eviction there. The flag
// is a constant wherever this ends up inlined, so the plain calls pay nothing for it.
inline fn Pager.move_clock(edit self, now: Time, is_listed: Bool) fails Refusal {
  claim Link.queue_fault never called
  claim @has_answered_advance(old self, now, succeeds)

  if now < @link.now { fail :time_went_back }

  if is_listed {
    // Evictions that an earlier call put off aren't this call's events.
    if @memory.has_arrivals(@link.now) { @catch_up() }
    @events.clear()
  }

  // No guess is sent at `now` itself, because a real fault may yet come at that moment. The loop
  // keeps its own time so that an importer's `stet check` can see that it ends.
  var idle_at = @link.idle_at()
  while idle_at < now {
    invariant @keeps_tasks_of(old self) and old @link.now <= @link.now <= now
    invariant idle_at == @link.idle_at()  // Its own time is the link's.

    // The prover finds these two by itself, but slowly, and not after every edit.
    invariant are_guesses_counted(@tasks, @memory) and @line.is_for_tasks(@tasks.size)

    @wait_until(idle_at)
    if is_listed { @catch_up_listing() }
    fetch = @send_next_guess() else break
    if is_listed { @events.push(:guess(fetch)) }
    idle_at += @link.transfer
  }

  @wait_until(now)
  if is_listed { @catch_up_listing() } else if @memory.is_overdue(now) { @catch_up() }
}

// This is the work of `advance_watching`.
fn Pager.advance_listing(edit self, now: Time) fails Refusal {
  claim @has_answered_advance(old self, now, succeeds)

  @move_clock(now, is_listed: true)
}

inline fn Pager.wait_until(edit self, time: Time) {
  proved require time >= @link.now
  claim identical(self, Pager { ..old self, link: @link })
  claim @link.now == time and @link.idle_at() == max(time, (old @link).idle_at())

  @link.wait_until(time)
}

// Carries out the evictions that have been put off. None of its loops is vectorized, but as a
// `simd` function it's built for newer processors too, which saves about 1% of a touch's
// instructions.
simd fn Pager.catch_up(edit self) {
  claim @memory.is_caught_up(@link.now)
  claim identical(self, Pager { ..old self, memory: @memory })

  @memory.receive(@link.now, false, _ => {})
}

// This is `catch_up`, which also lists each eviction. It's apart because finding an evicted page's
// number is slow, and `catch_up` is built without that.
inline fn Pager.catch_up_listing(edit self) {
  claim @memory.is_caught_up(@link.now)
  claim identical(self, Pager { ..old self, memory: @memory, events: @events })

  if not @memory.has_arrivals(@link.now) { return }
  @memory.receive(@link.now, true, page => @events.push(:evicted(page)))
}
