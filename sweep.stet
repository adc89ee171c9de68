// Finds frames for the pages that have arrived.

part of memory

// Gives any free frames to the first `count` flights, and returns how many got one.
inline fn fill(
  table: PageTable,
  edit resident: Frames,
  frame_count: FrameCount,
  flights: [Flight],
  count: Size,
) -> Size {
  proved require count <= flights.size and accounts_for(table, resident.slots(), flights)
  proved require is_full_or_filling(resident, frame_count) and can_hold_all(resident, table)
  claim result == min(count, frame_count - (old resident).count()) and result <= flights.size
  claim resident.count() == (old resident).count() + result
    and if result == 0 { identical(resident, old resident) }
  claim accounts_for(table, resident.slots(), flights[result..])
  claim is_full_or_filling(resident, frame_count) and can_hold_all(resident, table)

  free = min(count, frame_count - resident.count())
  for at in 0..free {
    // Each page moves from its flight to a frame, so it's still accounted for just once.
    invariant accounts_for(table, resident.slots(), flights[at..])

    proof first_flight(table, resident.slots(), flights[at..])
    resident.add(flights[at].slot, frame_count)
  }

  free
}

// Evicts a page for each of the first `count` flights, which takes its frame. Returns how many
// frames the hand passed, unless it had to go right round.
inline fn sweep(
  edit table: PageTable,
  edit resident: Frames,
  edit wasted: List<Int>,
  flights: [Flight],
  count: Size,
  is_watched: Bool,
  evicted: fn(Page),
) -> ProofOnly<Int> {
  proved require count <= flights.size
    and resident.count() > 0
    and accounts_for(table, resident.slots(), flights)
  proved require are_for_tasks(table.guesses(), wasted.size)
  proved require can_hold_all(resident, table)

  claim accounts_for(table, resident.slots(), flights[count..])
    and resident.count() == (old resident).count()
  claim table.is_part_of(old table)
  claim has_counted(table.guesses(), wasted, (old table).guesses(), old wasted)
  claim if count <= room_in(old table, (old resident).slots()) {
    result == frames_for(old table, (old resident).slots(), count)
      and has_passed(old table, old resident, table, resident, result)
      and has_swept((old resident).slots()[..result], old table, old wasted, table, wasted)
  }

  frame_count = resident.count()
  var placed = 0, spared = 0
  spec var passed = 0
  spec is_one_round = count <= room_in(table, resident.slots())
  spec frames = resident.slots()
  while placed < count {
    invariant 0 <= placed <= count and accounts_for(table, resident.slots(), flights[placed..])
    invariant has_counted(table.guesses(), wasted, (old table).guesses(), old wasted)

    // A page that has been spared won't be again, so the hand goes round at most once for a frame.
    invariant 0 <= spared <= resident.count()
      and every at in resident.count() - spared..resident.count() {
        table.status_at(resident.slots()[at]) == used
      }

    invariant if is_one_round {
      0 <= passed <= frames_for(old table, frames, count)
        and placed == room_in(old table, frames[..passed])
        and has_passed(old table, old resident, table, resident, passed)
        and has_swept(frames[..passed], old table, old wasted, table, wasted)
    }

    decreases (count - placed, frame_count - spared)

    proof first_frame(table, resident.slots(), flights[placed..])
    proof first_flight(table, resident.slots(), flights[placed..])
    slot = resident.ahead(0)
    proof if is_one_round { passing_a_frame(old table, frames, flights, passed) }
    spec passed += 1
    status = table.status(slot)
    if status == used_again {
      if spared >= frame_count { never }  // This lets an importer's check see that the loop ends.
      table.spend_second_chance(slot)
      resident.turn(slot)
      spared += 1
      continue
    }

    proof counting_a_taken_guess(table.guesses(), slot)
    if status == guessed { count_waste(edit wasted, table.take_guess(slot)) }
    if is_watched { evicted(table.page(slot)) }
    table.remove(slot)
    resident.turn(flights[placed].slot)
    placed += 1
    spared = 0
  }

  proof_only(if is_one_round { passed } else { 0 })
}

inline fn count_waste(edit wasted: List<Int>, task: u32) {
  proved require task < wasted.size

  wasted[task] += 1
}
