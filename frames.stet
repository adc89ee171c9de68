// The slots of the pages that are here. They're in a circle, which begins with the oldest at
// `hand`.

import ./block { Slot }
import ./flights { Flight }

// This takes three bytes, where a Slot takes five.
type ShortSlot { block: u16, offset: u8 }

// The slots are all in `short` until one might not fit, and from then on they're all in `long`.
pub type Frames {
  short: List<ShortSlot> = [],
  long: List<Slot> = [],
  is_long: Bool = false,
  hand: Size = 0,
}

pub fn Frames.new() -> Frames { Frames {} }

pub inline fn Frames.count(self) -> Int { @short.size + @long.size }

// Call this before storing any slot of a table with this many blocks.
pub inline fn Frames.allow_blocks(edit self, block_count: Size) {
  if block_count > 1 << 16 and not @is_long { @lengthen() }
}

// Adds frames, which is only right before the hand has moved.
pub fn Frames.add(edit self, arrivals: [Flight], frame_count: Int) {
  for arrival in arrivals {
    if @is_long {
      push_within(edit @long, arrival.slot, frame_count)
    } else {
      push_within(edit @short, shortened(arrival.slot), frame_count)
    }
  }
}

// Moves the hand on until each of the arrivals has the frame of a page that `gives_way`.
pub inline fn Frames.sweep(edit self, arrivals: [Flight], gives_way: fn(Slot) -> Bool) {
  if @is_long {
    @hand = sweep(edit @long, @hand, arrivals, slot => slot, gives_way)
  } else {
    @hand = sweep(edit @short, @hand, arrivals, shortened, short => gives_way(short.slot()))
  }
}

// Visits up to `count` slots from the hand on, but doesn't go round from the last frame to the
// first.
pub inline fn Frames.look_ahead(self, count: Size, visit: fn(Slot)) {
  if @is_long {
    for slot in @long[@hand..].first_items(count) { visit(slot) }
  } else {
    for short in @short[@hand..].first_items(count) { visit(short.slot()) }
  }
}

// Returns one of the slots that `look_ahead` would visit.
pub fn Frames.ahead(self, distance: Size) -> Slot {
  if @is_long { @long[@hand + distance] } else { @short[@hand + distance].slot() }
}

// Starts loading the `count` frames that follow the next `count`.
pub inline fn Frames.preload(self, count: Size) {
  for at in @hand + count..@hand + 2 * count by 12 {
    if @is_long { @long.prefetch(at) } else { @short.prefetch(at) }
  }
}

fn Frames.lengthen(edit self) {
  @long = @short.take().map(short => short.slot())
  @is_long = true
}

// Grows a list as usual, but never past `limit`. Spare room takes memory if it's in a huge page.
inline fn push_within<T: Plain>(edit list: List<T>, item: T, limit: Int) {
  if list.size.is_power_of_two() { list.reserve_exact(min(list.size, limit - list.size)) }
  list.push(item)
}

// Returns where the hand stops.
inline fn sweep<T: Plain>(
  edit circle: [T],
  start: Size,
  arrivals: [Flight],
  stored: fn(Slot) -> T,
  gives_way: fn(T) -> Bool,
) -> Size {
  var hand: Int = start, placed = 0
  while placed < arrivals.size {
    if gives_way(circle[hand]) {
      circle[hand] = stored(arrivals[placed].slot)
      placed += 1
    }

    hand += 1
    if hand == circle.size { hand = 0 }
  }

  hand
}

inline fn shortened(slot: Slot) -> ShortSlot {
  ShortSlot { block: u16(slot.block), offset: slot.offset }
}

inline fn ShortSlot.slot(self) -> Slot { Slot { block: @block, offset: @offset } }
