// The one way from the pager to the link.

part of prefetch

// The link sends nothing that doesn't meet the conditions on `request`.
claim never uses Link.queue_fault except [Pager.request]
claim never uses Link.send_guess except [Pager.request]
claim never uses Pager.request except [Pager.find_or_fetch, Pager.send_guess]

// Every fetch comes through here, for a real fault or a guess.
inline fn Pager.request(edit self, task: TaskId, page: Page, slot: Slot, is_guess: Bool) -> Fetch {
  proved require @has_mapped(task, page)
  proved require slot == @memory.slot_of(page) and not @memory.has_page(page)
  proved require if is_guess {
    @link.idle_at() == @link.now and @tasks[task.index].is_next_guess(page)
  }

  claim @keeps_regions_and_streams_of(old self) and every i in 0..@tasks.size {
    (state, was) = (@tasks[i], (old @tasks)[i])
    state.report
        == Report { ..was.report, guesses: state.report.guesses, misses: state.report.misses }
      and state.report.guesses == was.report.guesses + Int(i == task.index and is_guess)
      and state.report.misses == was.report.misses + Int(i == task.index and not is_guess)
  }

  claim @keeps_all_named(old self)
  claim @memory.arrival_of(page) == result.arrives_at > @link.now == old @link.now
  claim if is_guess { @link.idle_at() == @link.now + @link.transfer }
  claim @memory.is_overdue(@link.now) == (old @memory).is_overdue(@link.now)

  trip = if is_guess { @link.send_guess() } else { @link.queue_fault() }
  @memory.add(page, slot, trip.arrives_at, if is_guess { task.index } else { none })
  edit counts = @tasks[task.index].report
  if is_guess { counts.guesses += 1 } else { counts.misses += 1 }
  Fetch { task, page, sent_at: trip.sent_at, arrives_at: trip.arrives_at }
}

// Whether this is the oldest named page, or there's none and a stream has just given it out.
spec fn Task.is_next_guess(self, page: Page) -> Bool {
  if @named.is_empty() { @streams.has_guessed(page) } else { page == @named.waiting[0] }
}
