// The pages that are here, and those that are on their way.
//
// A page takes a frame when it arrives. If none is free, the oldest page is evicted, except that
// one which has been touched again gets a second chance and goes to the back.

import ./flights { Flight, Flights }
import ./page_table { PageTable, Slot, absent, guessed, used, used_again }
import ./pages { Page }

// How many evictions ahead to start loading a page's block.
const lookahead = 16

pub type FrameCount = Int where it >= 1

// `guesser` is the task that the page was guessed for, if this is a guess's first touch.
pub data Visit { ready_at: Int, guesser: u32? }

// Each page in the table is either arriving or resident. The resident ones are in a circle, which
// begins with the oldest at `hand`.
pub type Memory {
  frames: FrameCount,
  table: PageTable,
  arriving: Flights,
  resident: List<Slot>,
  hand: Size = 0,
}

pub fn Memory.new(frames: FrameCount) -> Memory {
  Memory { frames, table: PageTable.new(), arriving: Flights.new(), resident: [] }
}

// Whether a page is here or on its way.
pub inline fn Memory.has(self, page: Page) -> Bool { @table.status(@table.find(page)) != absent }

// Touches a page, if it's here or on its way.
pub inline fn Memory.visit(edit self, page: Page, now: Int) -> Visit? {
  slot = @table.find(page)
  status = @table.status(slot)
  if status == absent { return none }

  ready_at = if @table.all_here_at(slot) <= now { now } else { @arriving.ready_at(slot, now) }
  if status == guessed {
    @table.change(slot, guessed, used)
    return Visit { ready_at, guesser: @table.take_guesser(slot) }
  }

  if ready_at == now { @table.change(slot, status, used_again) }
  Visit { ready_at, guesser: none }
}

// Notes that an absent page is on its way. Pages have to be added in the order that they'll arrive.
pub inline fn Memory.add(edit self, page: Page, arrives_at: Int, guesser: u32?) {
  slot = @table.add(page, @table.find(page), arrives_at, guesser)
  @arriving.push(Flight { slot, arrives_at })
}

// Gives a frame to each page that has arrived by now, and reports the pages that made way, each
// with its guesser if it was never touched.
pub inline fn Memory.receive(edit self, now: Int, evicted: fn(Page, u32?)) {
  var number = @arriving.first
  while @arriving.has_arrived(number, now) {
    slot = @arriving.at(number).slot
    number += 1
    if @resident.size < @frames {
      @resident.push(slot)
    } else {
      @evict(evicted)
      @resident[@hand] = slot
      @move_hand()
    }
  }

  @arriving.remove_before(number)
}

// Leaves the hand at the frame that it has emptied.
inline fn Memory.evict(edit self, evicted: fn(Page, u32?)) {
  loop {
    if @resident.get(@hand + lookahead) is some(later) { @table.preload(later) }
    slot = @resident[@hand]
    status = @table.status(slot)
    if status != used_again {
      evicted(@table.page(slot), if status == guessed { @table.take_guesser(slot) } else { none })
      @table.remove(slot, status)
      return
    }

    @table.change(slot, used_again, used)
    @move_hand()
  }
}

inline fn Memory.move_hand(edit self) {
  @hand = if @hand + 1 == @frames { 0 } else { @hand + 1 }
}
