// The slots of the pages that are here. They're in a circle, which begins with the oldest at
// `hand`.

import ./block { Slot }

// This takes three bytes, where a Slot takes five.
type ShortSlot { block: u16, offset: u8 }

// The slots are all in `short` until one might not fit, and from then on they're all in `long`.
pub type Frames {
  short: List<ShortSlot> = [],
  long: List<Slot> = [],
  is_long: Bool = false,
  hand: Size = 0,
}
  claim if @is_long { @short.is_empty() } else { @long.is_empty() }
  claim @hand == 0 or @hand < @short.size + @long.size

pub fn Frames.new() -> Frames {
  claim result.count() == 0

  Frames {}
}

// The slots, with the oldest first. It's the same list whether they're short or long.
pub spec fn Frames.slots(self) -> [Slot] {
  opaque

  claim result.size == @count()

  stored = if @is_long { @long } else { @short.map(short => short.slot()) }
  stored[@hand..] + stored[..@hand]
}

pub inline fn Frames.count(self) -> Int { @short.size + @long.size }

// How many frames there are from the hand on, without going round from the last to the first.
pub inline fn Frames.count_ahead(self) -> Int { @count() - @hand }

pub spec fn Frames.can_hold(self, slot: Slot) -> Bool { @is_long or slot.block < 1 << 16 }

// Call this before storing any slot of a table with this many blocks.
pub inline fn Frames.allow_blocks(edit self, block_count: Size) {
  claim every slot: Slot {
    if slot.block < block_count { @can_hold(slot) }
  }

  claim @slots() == (old self).slots() and @count_ahead() == (old self).count_ahead()

  if block_count > 1 << 16 and not @is_long { @lengthen() }
}

// Adds a frame, which is only right before the hand has moved.
pub inline fn Frames.add(edit self, slot: Slot, frame_count: Int) {
  proved require @can_hold(slot) and @count_ahead() == @count() < frame_count
  claim @slots() == (old self).slots() + [slot] and @count_ahead() == @count()
  claim @is_long == old @is_long

  if @is_long {
    push_within(edit @long, slot, frame_count)
  } else {
    push_within(edit @short, shortened(slot), frame_count)
  }
}

pub inline fn Frames.ahead(self, distance: Size) -> Slot {
  proved require distance < @count_ahead()
  claim result == @slots()[distance]

  if @is_long { @long[@hand + distance] } else { @short[@hand + distance].slot() }
}

// Sends the oldest frame to the back, with this slot in it.
pub inline fn Frames.turn(edit self, slot: Slot) {
  proved require @count() > 0 and @can_hold(slot)
  claim @slots() == (old self).slots()[1..] + [slot]
    and @count_ahead() >= (old self).count_ahead() - 1
  claim @is_long == old @is_long

  if @is_long { @long[@hand] = slot } else { @short[@hand] = shortened(slot) }
  @hand = if @count_ahead() == 1 { 0 } else { @hand + 1 }
}

// Starts loading the `count` frames that follow the next `count`.
pub inline fn Frames.preload(self, count: Size) {
  for at in @hand + count..@hand + 2 * count by 12 {
    if @is_long { @long.prefetch(at) } else { @short.prefetch(at) }
  }
}

fn Frames.lengthen(edit self) {
  proved require not @is_long
  claim @is_long and @slots() == (old self).slots() and @hand == old @hand

  @long = @short.take().map(short => short.slot())
  @is_long = true
}

// Grows a list as usual, but never past `limit`. Spare room takes memory if it's in a huge page.
inline fn push_within<T: Plain>(edit list: List<T>, item: T, limit: Int) {
  if list.size.is_power_of_two() { list.reserve_exact(min(list.size, limit - list.size)) }
  list.push(item)
}

inline fn shortened(slot: Slot) -> ShortSlot {
  proved require slot.block < 1 << 16

  ShortSlot { block: u16(slot.block), offset: slot.offset }
}

inline fn ShortSlot.slot(self) -> Slot { Slot { block: @block, offset: @offset } }
