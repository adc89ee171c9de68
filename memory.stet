// The pages that are here, and those that are on their way.
//
// A page takes a frame when it arrives. If none is free, the oldest page is evicted, except that
// one which has been touched again gets a second chance and goes to the back.
//
// Evictions are much cheaper in batches, so they're put off for as long as nobody could tell. A
// plan marks the blocks of the next frames to be examined, and counts the arrivals that those can
// make room for. Until more than that have arrived, a page in any other block is sure to be up to
// date.

part sweep, proofs/memory

import ./block { Slot, absent, guessed, used, used_again }
import ./flights { Flight, Flights }
import ./frames { Frames }
import ./guessers { Guesses, count_for, counting_a_new_guess, counting_a_taken_guess }
import ./page_table { Hint, PageTable }
import ./pages { Page }

// How many frames a plan looks at.
const plan_frames = 128

pub type FrameCount = Int where it >= 1

// `guesser` is the task that the page was guessed for, if this is a guess's first touch.
pub data Visit { ready_at: Int, guesser: u32? }

pub type Memory {
  pub readonly frame_count: FrameCount,
  table: PageTable,
  arriving: Flights,
  resident: Frames,
  wasted: List<Int> = [],  // How many of each task's guesses have been evicted untouched.
  planned: Size = 0,       // How many of the arriving pages the plan has room for.
  // How many frames from the hand on are still in the plan.
  window: ProofOnly<Int> = proof_only(0),
}
  // Each page in the table has either one flight or one frame, and no other page has either.
  claim accounts_for(@table, @resident.slots(), @arriving.all())
  claim is_full_or_filling(@resident, @frame_count)
  claim if @resident.count() < @frame_count {
    @planned <= @frame_count - @resident.count()
  } else {
    @planned == 0 or has_room(@table, @resident, @window, @planned)
  }
  claim are_for_tasks(@table.guesses(), @wasted.size)

  // A page is lost only by being evicted.
  claim every pub method except [receive] {
    every page: Page {
      if (old self).has_page(page) { @has_page(page) }
    }
  }

pub fn Memory.new(frame_count: FrameCount) -> Memory {
  claim result.task_count() == 0
  claim every page: Page { not result.has_page(page) }
  claim every time: Int { result.all_arrive_by(time) and not result.is_overdue(time) }

  Memory { frame_count, table: PageTable.new(), arriving: Flights.new(), resident: Frames.new() }
}

pub spec fn Memory.slot_of(self, page: Page) -> Slot { @table.slot_of(page) }

// Whether the slot's block exists, which is so of any slot that `find` has returned.
pub spec fn Memory.knows(self, slot: Slot) -> Bool { slot.block < @table.block_count() }

// Whether a page is here or on its way, or its eviction has been put off.
pub spec fn Memory.has_page(self, page: Page) -> Bool { @table.has(@slot_of(page)) }

// Returns when a page arrives, unless it's absent or has been given a frame.
pub spec fn Memory.arrival_of(self, page: Page) -> Int? {
  claim if result is not none { @has_page(page) }

  @arriving.arrival_of(@slot_of(page))
}

// Whether the page is here or on its way, and a touch at `now` has to wait until just this time.
pub spec fn Memory.is_ready_at(self, page: Page, time: Int, now: Int) -> Bool {
  @has_page(page) and time == max(@arrival_of(page) else now, now)
}

pub spec fn Memory.all_arrive_by(self, time: Int) -> Bool {
  every flight in @arriving.all() { flight.arrives_at <= time }
}

// Whether the two have the same pages, with the same flights.
pub spec fn Memory.has_same_pages(self, other: Memory) -> Bool {
  @arriving.all() == other.arriving.all()
    and (every page: Page { @has_page(page) == other.has_page(page) })
    and every page: Page { @arrival_of(page) == other.arrival_of(page) }
}

// Whether every page that was to arrive after `now` still is, at the same time.
pub spec fn Memory.still_awaits(self, before: Memory, now: Int) -> Bool {
  every page: Page {
    if before.arrival_of(page) is some(arrives_at) and arrives_at > now {
      @arrival_of(page) == arrives_at
    }
  }
}

// Whether `receive` would have nothing to do.
pub spec fn Memory.is_caught_up(self, now: Int) -> Bool {
  every flight in @arriving.all() { flight.arrives_at > now }
}

// The frames that the evictions which have been put off will examine.
pub spec fn Memory.due(self, now: Int) -> [Slot] {
  evictions = @arriving.count_arrived(now) - (@frame_count - @resident.count())
  @resident.slots()[..frames_for(@table, @resident.slots(), evictions)]
}

// Whether a slot is known to be as it would be if no eviction had been put off.
pub spec fn Memory.is_up_to_date(self, slot: Slot, now: Int) -> Bool {
  claim if result { not @due(now).has(slot) }

  @is_caught_up(now) or (not @is_overdue(now) and not @table.has_mark(slot))
}

pub spec fn Memory.task_count(self) -> Int { @wasted.size }

// Returns the task that a page was guessed for, if it's still untouched.
pub spec fn Memory.guesser_of(self, page: Page) -> u32? { @table.guesses().get(@slot_of(page)) }

// How many of a task's guesses no touch has come to, whether or not they've been evicted.
pub spec fn Memory.unused_by(self, task: Int) -> Int {
  (@wasted.get(task) else 0) + count_for(@table.guesses(), task)
}

// Whether the only guess touched since `before` is one of `guesser`'s, or none if that's none.
pub spec fn Memory.has_used_guess(self, before: Memory, guesser: u32?) -> Bool {
  @task_count() == before.task_count()
    and (if guesser is some(task) { task < @task_count() })
    and every task: u32 {
      @unused_by(task) == before.unused_by(task) - Int(guesser == task)
    }
}

// How many of a task's guesses will still be here or on their way once no eviction is put off.
pub spec fn Memory.pending_for(self, task: u32, now: Int) -> Int {
  count_for(without_all(@table.guesses(), @due(now)), task)
}

pub fn Memory.add_task(edit self) {
  claim @task_count() == (old self).task_count() + 1 and @unused_by((old self).task_count()) == 0
  claim every task in 0..(old self).task_count() { @unused_by(task) == (old self).unused_by(task) }
  claim @has_same_pages(old self) and @planned == old @planned

  @wasted.push(0)
}

pub inline fn Memory.find(self, page: Page) -> Slot { @table.find(page) }

pub inline fn Memory.find_near(self, page: Page, edit near: Hint) -> Slot {
  @table.find_near(page, edit near)
}

pub inline fn Memory.preload(self, page: Page) { @table.preload(@find(page)) }

// This is `has_page`, for the page's slot.
pub inline fn Memory.has(self, slot: Slot) -> Bool {
  proved require @knows(slot)

  @table.status(slot) != absent
}

// Whether `receive` has anything to do.
pub inline fn Memory.has_arrivals(self, now: Int) -> Bool {
  claim result == not @is_caught_up(now)

  @arriving.have_arrived(0, now)
}

// Whether `receive` has to be called before any page is visited.
pub inline fn Memory.is_overdue(self, now: Int) -> Bool { @arriving.have_arrived(@planned, now) }

// Whether `receive` has to be called before this page is visited.
pub inline fn Memory.is_in_plan(self, slot: Slot) -> Bool {
  proved require @knows(slot)

  @table.is_marked(slot)
}

// Touches a page, if it's here or on its way.
pub inline fn Memory.visit(edit self, page: Page, slot: Slot, now: Int) -> Visit? {
  proved require slot == @slot_of(page) and @is_up_to_date(slot, now)
  claim @has_same_pages(old self) and not @is_overdue(now)
  claim @has_used_guess(old self, (old self).guesser_of(page)) and @guesser_of(page) is none
  claim if result is some(found) { found.guesser == (old self).guesser_of(page) }
  claim if result is some(found) {
    @is_ready_at(page, found.ready_at, now)
  } else {
    not @has_page(page) and identical(self, old self)
  }

  status = @table.status(slot)
  if status == absent { return none }

  ready_at = if @arriving.may_have(slot, now) { @arriving.ready_at(slot, now) } else { now }
  if status == guessed {
    proof counting_a_taken_guess(@table.guesses(), slot)
    guesser = @table.take_guess(slot)
    proof keeping_room(old @table, @table, @resident, @window, @planned, slot)
    return Visit { ready_at, guesser }
  }

  if ready_at == now {
    // The plan may have counted on this page's frame.
    if @is_in_plan(slot) and status == used and @planned > 0 { @planned -= 1 }
    @table.use_again(slot, status)
    proof keeping_room(old @table, @table, @resident, @window, old @planned, slot)
  }

  Visit { ready_at, guesser: none }
}

// Touches a page only if it's plainly a guess of this task's that has arrived.
pub inline fn Memory.use_own_guess(edit self, page: Page, slot: Slot, task: u32, now: Int) -> Bool {
  proved require slot == @slot_of(page) and not @is_overdue(now)
  claim @has_same_pages(old self) and not @is_overdue(now)
  claim if result {
    (old self).is_up_to_date(slot, now) and (old self).guesser_of(page) == task
  }

  claim if result {
    @has_used_guess(old self, task) and @guesser_of(page) is none
  }

  claim if result { @is_ready_at(page, now, now) } else { identical(self, old self) }

  if @arriving.may_have(slot, now) or @is_in_plan(slot) { return false }
  if @table.status(slot) != guessed or not @table.take_own_guess(slot, task) { return false }

  proof keeping_room(old @table, @table, @resident, @window, @planned, slot)
  proof counting_a_taken_guess((old @table).guesses(), slot)
  true
}

// Notes that an absent page is on its way. Pages have to be added in the order that they'll arrive.
pub inline fn Memory.add(edit self, page: Page, found: Slot, arrives_at: Int, guesser: u32?) {
  proved require found == @slot_of(page) and not @has_page(page) and @all_arrive_by(arrives_at)
  proved require if guesser is some(task) { task < @task_count() }
  claim @guesser_of(page) == guesser and @task_count() == (old self).task_count()
  claim every task: u32 {
    @unused_by(task) == (old self).unused_by(task) + Int(guesser == task)
  }

  claim every now: Int {
    if now < arrives_at { @is_overdue(now) == (old self).is_overdue(now) }
  }

  claim @arrival_of(page) == arrives_at and @all_arrive_by(arrives_at)
  claim every other: Page {
    other == page
      or (@has_page(other) == (old self).has_page(other)
        and @arrival_of(other) == (old self).arrival_of(other))
  }

  slot = @table.add(page, found, guesser)
  proof keeping_room(old @table, @table, @resident, @window, @planned, slot)
  proof if guesser is some(task) { counting_a_new_guess((old @table).guesses(), slot, task) }
  @arriving.push(Flight { slot, arrives_at })
}

// Gives a frame to each page that has arrived by now. Looking up an evicted page is slow, so that's
// only done if `is_watched`.
pub inline fn Memory.receive(edit self, now: Int, is_watched: Bool, evicted: fn(Page)) {
  claim @still_awaits(old self, now)
  claim every page: Page {
    if @has_page(page) { (old self).has_page(page) }
  }

  claim every time: Int {
    if (old self).all_arrive_by(time) { @all_arrive_by(time) }
  }

  claim @is_caught_up(now) and @has_used_guess(old self, none)

  // Every page that has arrived gets a frame, so a page is evicted only when none is free.
  claim @resident.count()
    == min((old @resident).count() + (old @arriving).count_arrived(now), @frame_count)

  // If the evictions could be put off, they do just what was foreseen.
  claim if not (old self).is_overdue(now) {
    every task in 0..@wasted.size {
      @wasted[task]
        == (old @wasted)[task] + waste_in((old @table).guesses(), (old self).due(now), task)
    }
  }

  claim if not (old self).is_overdue(now) {
    every slot: Slot {
      if (old @table).has(slot) { @table.has(slot) or (old self).due(now).has(slot) }
    }
  }

  count = @arriving.count_arrived(now)
  spec due = @due(now)
  prove if count <= @frame_count - @resident.count() { due.is_empty() }
  if count == 0 { return }

  @resident.allow_blocks(@table.block_count())
  free = fill(@table, edit @resident, @frame_count, @arriving.all(), count)
  if free < count {
    passed = sweep(
      edit @table,
      edit @resident,
      edit @wasted,
      @arriving.all()[free..],
      count - free,
      is_watched,
      evicted,
    )

    proof if count <= @planned {
      using_room(old @table, old @resident, @table, @resident, @window, @planned, count, passed)
    }

    prove if count <= @planned {
      free == 0
        and due == (old @resident).slots()[..passed]
        and has_swept(due, old @table, old @wasted, @table, @wasted)
    }

    @window = proof_only(if count <= @planned { @window - passed } else { 0 })
  }

  prove accounts_for(@table, @resident.slots(), @arriving.all()[count..])
  prove if count <= @planned { has_swept(due, old @table, old @wasted, @table, @wasted) }
  prove (old self).is_overdue(now) == (count > @planned)
  @arriving.remove_first(count)
  prove @table.is_part_of(old @table)
  prove every at in 0..(old @arriving).all().size {
    spec flight = (old @arriving).all()[at]
    if flight.arrives_at > now {
      @arriving.all()[at - count] == flight
        and @arriving.arrival_of(flight.slot) == flight.arrives_at
        and @table.has(flight.slot)
    }
  }

  is_plan_spent = count > @planned
  @planned = max(@planned - count, 0)
  if is_plan_spent { @plan() }
}

// How many of a task's guesses have been evicted untouched, apart from those that are put off.
pub fn Memory.waste_of(self, task: u32) -> Int {
  proved require task < @task_count()

  @wasted[task]
}

// Counts the untouched guesses that `receive` would evict, of one task or of all. It can't be
// overdue.
pub fn Memory.foresee_waste(self, now: Int, task: u32?) -> Int {
  claim if task is some(guesser) and guesser < @task_count() {
    result == waste_in(@table.guesses(), @due(now), guesser)
      and @waste_of(guesser) + result + @pending_for(guesser, now) == @unused_by(guesser)
  }

  claim if task is none {
    result == @due(now).count(slot => @table.guesses().has(slot))
  }

  if @is_overdue(now) {
    panic("the pager catches up before each of its calls returns")
  }

  var evictions = @arriving.count_arrived(now) - (@frame_count - @resident.count())
  var distance = 0, waste = 0
  spec needed = evictions
  while evictions > 0 {
    invariant 0 <= waste <= distance <= @due(now).size
    invariant evictions == needed - room_in(@table, @resident.slots()[..distance])
    invariant if task is some(guesser) {
      waste == waste_in(@table.guesses(), @resident.slots()[..distance], guesser)
    } else {
      waste == @resident.slots()[..distance].count(slot => @table.guesses().has(slot))
    }

    decreases @resident.count() - distance

    slot = @resident.ahead(distance)
    status = @table.status(slot)
    if status == guessed and (task is none or task == @table.guesser(slot)) { waste += 1 }
    evictions -= Int(status != used_again)
    distance += 1
  }

  proof if task is some(guesser) {
    evicting_guesses(@table, @resident.slots(), @arriving.all(), distance, guesser)
  }

  waste
}

// Marks the next frames' blocks, and counts the arrivals that they have room for. It's `simd` for
// the same reason as `Pager.catch_up`.
simd fn Memory.plan(edit self) {
  claim @has_same_pages(old self) and @table.has_same_pages(old @table)

  @table.clear_marks()
  if @resident.count() < @frame_count {
    @planned = min(@frame_count - @resident.count(), plan_frames)
    return
  }

  // There's usually plenty of room in blocks with no second chances, and their statuses can then be
  // loaded in the meantime.
  window = min(plan_frames, @resident.count_ahead())
  var room = 0
  @resident.preload(plan_frames)
  for distance in 0..window {
    invariant @table.has_same_pages(old @table)
      and 0 <= room <= room_in(old @table, @resident.slots()[..distance])
    invariant every at in 0..distance { @table.has_mark(@resident.slots()[at]) }

    slot = @resident.ahead(distance)
    @table.mark(slot)
    room += Int(not @table.may_be_used_again(slot))
    @table.preload_for_removal(slot)
  }

  if 2 * room < plan_frames {
    room = 0
    for distance in 0..window {
      invariant room == room_in(old @table, @resident.slots()[..distance])

      room += Int(@table.status(@resident.ahead(distance)) != used_again)
    }
  }

  @planned = room
  @window = proof_only(window)
}

// Whether each page in the table is in just one of these frames or flights, and nothing else is.
spec fn accounts_for(table: PageTable, frames: [Slot], flights: [Flight]) -> Bool {
  every slot: Slot {
    frames.count_of(slot) + flights.count(flight => flight.slot == slot) == Int(table.has(slot))
  }
}

// How many of these frames would give way when the hand came to them.
spec fn room_in(table: PageTable, frames: [Slot]) -> Int {
  frames.count(slot => table.status_at(slot) != used_again)
}

// Whether the next `window` frames are all marked, and are enough for this many evictions.
spec fn has_room(table: PageTable, resident: Frames, window: Int, evictions: Int) -> Bool {
  0 <= window <= resident.count_ahead()
    and evictions <= room_in(table, resident.slots()[..window])
    and every at in 0..window { table.has_mark(resident.slots()[at]) }
}

// How many frames the hand has to pass for this many evictions, if one round is enough.
spec fn frames_for(table: PageTable, frames: [Slot], evictions: Int) -> Int {
  opaque

  claim 0 <= result <= frames.size
  claim result == frames.size or room_in(table, frames[..result]) >= evictions
  claim every end in 0..result { room_in(table, frames[..end]) < evictions }

  range_list(0, frames.size).find_where(end => room_in(table, frames[..end]) >= evictions)
    else frames.size
}

spec fn are_for_tasks(guesses: Guesses, task_count: Int) -> Bool {
  every slot: Slot {
    if guesses.get(slot) is some(task) { task < task_count }
  }
}

// How many of these frames hold one of a task's guesses.
spec fn waste_in(guesses: Guesses, frames: [Slot], task: Int) -> Int {
  frames.count(slot => guesses.get(slot) is some(guesser) and guesser == task)
}

// Returns the guesses that aren't in any of these frames.
spec fn without_all(guesses: Guesses, frames: [Slot]) -> Guesses {
  last = frames.last() else return guesses
  without_all(guesses, frames[..frames.size - 1]).without(last)
}

// The hand doesn't move until every frame is in use.
spec fn is_full_or_filling(resident: Frames, frame_count: Int) -> Bool {
  resident.count() == frame_count or resident.count_ahead() == resident.count() < frame_count
}

spec fn can_hold_all(resident: Frames, table: PageTable) -> Bool {
  every slot: Slot {
    if table.has(slot) { resident.can_hold(slot) }
  }
}
