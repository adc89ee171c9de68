// The pages that are here, and those that are on their way.
//
// A page takes a frame when it arrives. If none is free, the oldest page is evicted, except that
// one which has been touched again gets a second chance and goes to the back.
//
// Evictions are much cheaper in batches, so they're put off for as long as nobody could tell. A
// plan marks the blocks of the next frames to be examined, and counts the arrivals that those can
// make room for. Until more than that have arrived, a page in any other block is sure to be up to
// date.

import ./block { Slot, absent, guessed, used, used_again }
import ./flights { Flight, Flights }
import ./frames { Frames }
import ./page_table { Hint, PageTable }
import ./pages { Page }

// How many frames a plan looks at.
const plan_frames = 128

pub type FrameCount = Int where it >= 1

// `guesser` is the task that the page was guessed for, if this is a guess's first touch.
pub data Visit { ready_at: Int, guesser: u32? }

// Each page in the table is either arriving or resident.
pub type Memory {
  frame_count: FrameCount,
  table: PageTable,
  arriving: Flights,
  resident: Frames,
  wasted: List<Int> = [],  // How many of each task's guesses have been evicted untouched.
  planned: Size = 0,       // How many of the arriving pages the plan has room for.
}

pub fn Memory.new(frame_count: FrameCount) -> Memory {
  Memory { frame_count, table: PageTable.new(), arriving: Flights.new(), resident: Frames.new() }
}

pub fn Memory.add_task(edit self) { @wasted.push(0) }

pub inline fn Memory.find(self, page: Page) -> Slot { @table.find(page) }

pub inline fn Memory.find_near(self, page: Page, edit near: Hint) -> Slot {
  @table.find_near(page, edit near)
}

pub inline fn Memory.preload(self, page: Page) { @table.preload(@find(page)) }

// Whether a page is here or on its way, or its eviction has been put off.
pub inline fn Memory.has(self, slot: Slot) -> Bool { @table.status(slot) != absent }

pub spec fn Memory.is_slot_of(self, slot: Slot, page: Page) -> Bool { slot == @table.slot_of(page) }

// Whether `receive` has to be called before any page is visited.
pub inline fn Memory.is_overdue(self, now: Int) -> Bool { @arriving.have_arrived(@planned, now) }

// Whether `receive` has to be called before this page is visited.
pub inline fn Memory.is_in_plan(self, slot: Slot) -> Bool { @table.is_marked(slot) }

// Touches a page, if it's here or on its way.
pub inline fn Memory.visit(edit self, slot: Slot, now: Int) -> Visit? {
  status = @table.status(slot)
  if status == absent { return none }

  ready_at = if @arriving.may_have(slot, now) { @arriving.ready_at(slot, now) } else { now }
  if status == guessed { return Visit { ready_at, guesser: @table.take_guess(slot) } }

  if ready_at == now {
    // The plan may have counted on this page's frame.
    if @is_in_plan(slot) and status == used and @planned > 0 { @planned -= 1 }
    @table.use_again(slot, status)
  }

  Visit { ready_at, guesser: none }
}

// Touches a page only if it's plainly a guess of this task's that has arrived.
pub inline fn Memory.use_own_guess(edit self, slot: Slot, task: u32, now: Int) -> Bool {
  if @arriving.may_have(slot, now) or @is_in_plan(slot) { return false }
  @table.status(slot) == guessed and @table.take_own_guess(slot, task)
}

// Notes that an absent page is on its way. Pages have to be added in the order that they'll arrive.
pub inline fn Memory.add(edit self, page: Page, found: Slot, arrives_at: Int, guesser: u32?) {
  @arriving.push(Flight { slot: @table.add(page, found, guesser), arrives_at })
}

// Gives a frame to each page that has arrived by now. Looking up an evicted page is slow, so that's
// only done if `is_watched`.
pub inline fn Memory.receive(edit self, now: Int, is_watched: Bool, evicted: fn(Page)) {
  count = @arriving.count_arrived(now)
  if count == 0 { return }

  @resident.allow_blocks(@table.block_count())
  free = min(count, @frame_count - @resident.count())
  for flight in @arriving.all()[..free] { @resident.add(flight.slot, @frame_count) }

  arrivals = @arriving.all()[free..count]
  var placed = 0
  while placed < arrivals.size {
    slot = @resident.ahead(0)
    status = @table.status(slot)
    if status == used_again {
      @table.spend_second_chance(slot)
      @resident.turn(slot)
      continue
    }

    if status == guessed { @wasted[@table.take_guess(slot)] += 1 }
    if is_watched { evicted(@table.page(slot)) }
    @table.remove(slot)
    @resident.turn(arrivals[placed].slot)
    placed += 1
  }

  @arriving.remove_first(count)
  if count <= @planned { @planned -= count } else { @plan() }
}

// How many of a task's guesses have been evicted untouched, apart from those that are put off.
pub fn Memory.waste_of(self, task: u32) -> Int { @wasted[task] }

// Counts the untouched guesses that `receive` would evict, of one task or of all. It can't be
// overdue.
pub fn Memory.foresee_waste(self, now: Int, task: u32?) -> Int {
  var evictions = @arriving.count_arrived(now) - (@frame_count - @resident.count())
  var distance = 0, waste = 0
  while evictions > 0 {
    slot = @resident.ahead(distance)
    status = @table.status(slot)
    if status == guessed and (task is none or task == @table.guesser(slot)) { waste += 1 }
    evictions -= Int(status != used_again)
    distance += 1
  }

  waste
}

simd fn Memory.plan(edit self) {
  @table.clear_marks()
  if @resident.count() < @frame_count {
    @planned = min(@frame_count - @resident.count(), plan_frames)
    return
  }

  // There's usually plenty of room in blocks with no second chances, and their statuses can then be
  // loaded in the meantime.
  window = min(plan_frames, @resident.count_ahead())
  var room = 0
  @resident.preload(plan_frames)
  for distance in 0..window {
    slot = @resident.ahead(distance)
    @table.mark(slot)
    room += Int(not @table.may_be_used_again(slot))
    @table.preload_for_removal(slot)
  }

  if 2 * room < plan_frames {
    room = 0
    for distance in 0..window {
      room += Int(@table.status(@resident.ahead(distance)) != used_again)
    }
  }

  @planned = room
}
