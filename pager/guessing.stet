// Chooses what the idle link sends. Tasks take turns, and each sends a named page if it has one, or
// else a guess from its streams.

part of prefetch

// Gives tasks their turns at the idle link until one has a guess. Those that don't leave the line.
inline fn Pager.send_next_guess(edit self) -> Fetch? {
  proved require @link.idle_at() == @link.now
  claim @keeps_tasks_of(old self) and @link.now == old @link.now
  claim if result is not none { @link.idle_at() == @link.now + @link.transfer }
  claim are_guesses_counted(@tasks, @memory) and @line.is_for_tasks(@tasks.size)

  // The line's capacity bounds the loop, since it's quicker to find than its length.
  var index = try @line.next()
  spec waiting = @line.length()
  for turn in 0..@line.capacity() {
    invariant @keeps_tasks_of(old self) and identical(@link, old @link) and index < @tasks.size
    invariant @line.length() == waiting - turn >= 0

    if @send_guess(TaskId { index }) is some(fetch) { return fetch }
    index = try @line.next()
  }

  never
}

// Sends a task's next guess, if it has one, and then puts it back in line.
inline fn Pager.send_guess(edit self, task: TaskId) -> Fetch? {
  proved require task.index < @tasks.size and @link.idle_at() == @link.now
  claim @keeps_tasks_of(old self) and @link.now == old @link.now
  claim if result is none {
    identical(@link, old @link) and @line == old @line
  } else {
    @link.idle_at() == @link.now + @link.transfer
  }

  // A turn in which a named page is sent changes no stream.
  claim if Pager.send_named returned some(_) { @keeps_regions_and_streams_of(old self) }

  if not @tasks[task.index].named.is_empty() and @send_named(task) is some(fetch) { return fetch }

  (page, slot, has_room) = try @take_guess(task)
  fetch = @request(task, page, slot, is_guess: true)
  @tasks[task.index].place = @line.rejoin(task.index, has_room)
  fetch
}

// This is `send_guess`, for the oldest named page that's absent. Any before that one are dropped.
// It has no use for vectors. It's `simd` because such a function is never inlined, and a copy of
// this one would crowd the registers in `touch`.
simd fn Pager.send_named(edit self, task: TaskId) -> Fetch? {
  proved require task.index < @tasks.size and @link.idle_at() == @link.now
  claim @keeps_tasks_of(old self)
    and @keeps_regions_and_streams_of(old self)
    and @link.now == old @link.now
  claim if result is none {
    identical(@link, old @link) and @line == old @line and @tasks[task.index].named.is_empty()
  } else {
    @link.idle_at() == @link.now + @link.transfer
  }

  // The page that's sent stops waiting, and no later one does.
  spec named = (old @tasks)[task.index].named.waiting

  claim if result is some(fetch) {
    named.get(named.size - @tasks[task.index].named.waiting.size - 1) == fetch.page
  }

  page = try @skip_to_absent_named(task)
  fetch = @request(task, page, @memory.find(page), is_guess: true)
  edit state = @tasks[task.index]
  state.named.remove_oldest()
  state.place = @line.rejoin(task.index, not state.named.is_empty() or state.streams.has_room())
  fetch
}

// Drops a task's oldest named pages while they're here or on their way, and returns the next.
fn Pager.skip_to_absent_named(edit self, task: TaskId) -> Page? {
  proved require task.index < @tasks.size
  claim result == @tasks[task.index].named.waiting.first()
  claim if result is some(page) { not @memory.has_page(page) }
  claim identical(@link, old @link) and @line == old @line
  claim @keeps_tasks_of(old self) and @keeps_regions_and_streams_of(old self)

  // No page is dropped because it only seems to be here, its eviction having been put off.
  spec were_waiting = (old @tasks)[task.index].named.waiting

  claim @memory.is_caught_up(@link.now)
  claim every at in 0..were_waiting.size - @tasks[task.index].named.waiting.size {
    @memory.has_page(were_waiting[at])
  }

  @catch_up()
  @tasks[task.index].named.skip_to_absent(page => not @memory.has(@memory.find(page)))
}

// Has a task give out its next guess, and says whether it has room for another.
inline fn Pager.take_guess(edit self, task: TaskId) -> (Page, Slot, Bool)? {
  proved require task.index < @tasks.size
  claim if result is some((page, slot, _)) {
    @has_mapped(task, page)
      and slot == @memory.slot_of(page)
      and not @memory.has_page(page)
      and @tasks[task.index].streams.has_guessed(page)
  }

  claim identical(@link, old @link) and @line == old @line and @keeps_tasks_of(old self)
  claim @keeps_all_named(old self)

  // A single stream's guess is usually its candidate, and without one it has no guess. Several
  // streams never offer a candidate, so they're always searched in turn.
  edit state = @tasks[task.index]
  if state.streams.candidate() is some(candidate) {
    slot = @memory.find_near(candidate, edit state.last_guess)
    if not @memory.has(slot) {
      has_room = state.streams.guess_candidate()
      return (candidate, slot, has_room)
    }
  } else if state.streams.is_single() {
    return none
  }

  page = try @search_for_guess(task)
  (page, @memory.find(page), @tasks[task.index].streams.has_room())
}

// This is `simd` for the same reason as `send_named`.
simd fn Pager.search_for_guess(edit self, task: TaskId) -> Page? {
  proved require task.index < @tasks.size
  claim if result is some(page) {
    @has_mapped(task, page)
      and not @memory.has_page(page)
      and @tasks[task.index].streams.has_guessed(page)
  }

  claim identical(@link, old @link) and @line == old @line and @keeps_tasks_of(old self)
  claim @keeps_all_named(old self)

  @catch_up()
  @tasks[task.index].streams.next_guess(page => not @memory.has(@memory.find(page)))
}
