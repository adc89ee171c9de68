// What follows from each page having just one flight or frame.

part of memory

proof fn first_frame(table: PageTable, frames: [Slot], flights: [Flight]) {
  require frames.size > 0, accounts_for(table, frames, flights)
  claim table.has(frames[0])
  claim every slot: Slot {
    frames.count_of(slot) == frames[1..].count_of(slot) + Int(slot == frames[0])
  }
}

proof fn first_flight(table: PageTable, frames: [Slot], flights: [Flight]) {
  require flights.size > 0, accounts_for(table, frames, flights)
  claim table.has(flights[0].slot)
  claim every slot: Slot {
    flights.count(flight => flight.slot == slot)
      == flights[1..].count(flight => flight.slot == slot) + Int(slot == flights[0].slot)
  }
}

// Whether the hand has passed this many frames, and the rest are as they were.
spec fn has_passed(
  table: PageTable,
  resident: Frames,
  after: PageTable,
  turned: Frames,
  passed: Int,
) -> Bool {
  0 <= passed <= resident.count() == turned.count()
    and turned.count_ahead() >= resident.count_ahead() - passed
    and every at in passed..resident.count() {
      slot = resident.slots()[at]
      turned.slots()[at - passed] == slot
        and after.status_at(slot) == table.status_at(slot)
        and after.guesses().get(slot) == table.guesses().get(slot)
        and after.has_mark(slot) == table.has_mark(slot)
    }
}

proof fn passing_a_frame(table: PageTable, frames: [Slot], flights: [Flight], at: Int) {
  require 0 <= at < frames.size, accounts_for(table, frames, flights)
  claim table.has(frames[at])
  claim every other in 0..frames.size { other == at or frames[other] != frames[at] }
  claim room_in(table, frames[..at + 1])
    == room_in(table, frames[..at]) + Int(table.status_at(frames[at]) != used_again)
}

// A change to one page costs the plan a frame only if that page is marked and earns a second
// chance.
proof fn keeping_room(
  before: PageTable,
  after: PageTable,
  resident: Frames,
  window: Int,
  evictions: Int,
  slot: Slot,
) {
  require after.is_same_except(before, slot), after.has(slot)
  require resident.slots().count_of(slot) <= Int(before.has(slot))
  require every frame in resident.slots() { before.has(frame) }

  spec is_lost = before.has_mark(slot)
    and before.status_at(slot) != used_again
    and after.status_at(slot) == used_again
  claim if has_room(before, resident, window, evictions) {
    has_room(after, resident, window, evictions - Int(is_lost))
  }

  if has_room(before, resident, window, evictions) {
    frames = resident.slots()[..window]
    changing_room(before, after, frames, slot)
  }
}

proof fn changing_room(before: PageTable, after: PageTable, frames: [Slot], slot: Slot) {
  require every other: Slot {
    other == slot or after.status_at(other) == before.status_at(other)
  }

  claim room_in(after, frames)
    >= room_in(before, frames)
      - if before.status_at(slot) != used_again and after.status_at(slot) == used_again {
        frames.count_of(slot)
      } else {
        0
      }

  if frames.size > 0 {
    changing_room(before, after, frames[..frames.size - 1], slot)
  }
}

// What's left of the window after some evictions has room for the rest.
proof fn using_room(
  table: PageTable,
  resident: Frames,
  after: PageTable,
  turned: Frames,
  window: Int,
  planned: Int,
  count: Int,
  passed: Int,
) {
  require 0 < count <= planned, has_room(table, resident, window, planned)
  require passed == frames_for(table, resident.slots(), count),
    has_passed(table, resident, after, turned, passed)
  claim has_room(after, turned, window - passed, planned - count)

  frames = resident.slots()
  prove room_in(table, frames[..passed]) <= room_in(table, frames[..passed - 1]) + 1
  prove room_in(after, frames[passed..window]) == room_in(table, frames[passed..window])
}

// Whether each guess that has gone has been counted as its task's waste.
spec fn has_counted(
  guesses: Guesses,
  wasted: [Int],
  guesses_before: Guesses,
  wasted_before: [Int],
) -> Bool {
  wasted.size == wasted_before.size and are_for_tasks(guesses, wasted.size) and every task: u32 {
    (wasted.get(task) else 0) + count_for(guesses, task)
      == (wasted_before.get(task) else 0) + count_for(guesses_before, task)
  }
}

// Whether no page has gone from outside these frames, and just the guesses in them were wasted.
spec fn has_swept(
  frames: [Slot],
  table: PageTable,
  wasted: [Int],
  after: PageTable,
  wasted_after: [Int],
) -> Bool {
  wasted_after.size == wasted.size
    and (every slot: Slot {
      if table.has(slot) { after.has(slot) or frames.has(slot) }
    })
    and every task in 0..wasted.size {
      wasted_after[task] == wasted[task] + waste_in(table.guesses(), frames, task)
    }
}

// No guess is in two frames, so none is counted twice.
proof fn evicting_guesses(
  table: PageTable,
  frames: [Slot],
  flights: [Flight],
  end: Int,
  task: u32,
) {
  require 0 <= end <= frames.size, accounts_for(table, frames, flights)

  spec left = without_all(table.guesses(), frames[..end])
  claim count_for(left, task)
    == count_for(table.guesses(), task) - waste_in(table.guesses(), frames[..end], task)
  claim every at in end..frames.size { left.get(frames[at]) == table.guesses().get(frames[at]) }

  if end > 0 {
    evicting_guesses(table, frames, flights, end - 1, task)
    passing_a_frame(table, frames, flights, end - 1)
    counting_a_taken_guess(without_all(table.guesses(), frames[..end - 1]), frames[end - 1])
  }
}
