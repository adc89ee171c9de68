// Keeps two bits for each page, in blocks of neighboring pages that are found by a hash table.
//
// A block exists only while it has a page that isn't absent. A million pages then fit in a few
// megabytes of cache, and a scan stays in one block for hundreds of touches.

import hint
import ./pages { Page }

const block_pages = 256
const pages_per_word = 32
const block_words = block_pages / pages_per_word
const first_bucket_bits = 4
const mixer: u64 = 0x9e37_79b9_7f4a_7c15

// This block ends every chain. All its pages are absent, so it stands in for any that's missing.
const no_block: u32 = 0

// Where a page's bits are. A page keeps its slot until it's removed.
pub data Slot { block: u32, offset: u8 }

// The block that a lookup found, which is tried first the next time.
pub type Hint { block: u32 }

pub fn Hint.new() -> Hint { Hint { block: no_block } }

pub type Status = Int where 0 <= it < 4
pub const absent = 0
pub const guessed = 1  // It was fetched ahead, and no task has touched it.
pub const used = 2
pub const used_again = 3  // It has earned a second chance.

type Block {
  number: Int,            // Its first page, divided by `block_pages`, or -1 if it's not in use.
  next: u32,              // The next block in the same bucket, or in the free list.
  guesser: u32 = 0,       // The task that its guesses were fetched for, apart from any strays.
  arrives_at: Int = 0,    // When the page that was added last arrives.
  stray_groups: u32 = 0,  // A bit for each eight pages, which is set if they may include a stray.
  page_count: u16 = 0,
  mark: u16 = 0,
  statuses: [u64; block_words] = [0; block_words],
}

// There are at least four times as many buckets as blocks. A stray is a guess that shares its block
// with another task's guesses.
pub type PageTable {
  blocks: List<Block>,
  buckets: List<u32>,
  bucket_bits: Int,
  first_free: u32,
  current_mark: u16 = 1,
  strays: Map<Page, u32>,
} where 0 <= bucket_bits < 64

pub fn PageTable.new() -> PageTable {
  PageTable {
    blocks: [Block { number: -1, next: no_block }],
    buckets: List.filled(1 << first_bucket_bits, no_block),
    bucket_bits: first_bucket_bits,
    first_free: no_block,
    strays: Map(),
  }
}

// If the page is absent, its slot is only good until the table next changes.
pub inline fn PageTable.find(self, page: Page) -> Slot {
  number = page / block_pages
  var block = @buckets[@bucket_of(number)]
  while @blocks[block].number != number and block != no_block { block = @blocks[block].next }
  Slot { block, offset: u8(page % block_pages) }
}

pub inline fn PageTable.find_near(self, page: Page, edit near: Hint) -> Slot {
  if @blocks[near.block].number != page / block_pages {
    hint.cold_path()
    near.block = @find(page).block
  }

  Slot { block: near.block, offset: u8(page % block_pages) }
}

// Starts loading what `find` and `status` will probably need.
pub inline fn PageTable.preload(self, page: Page) {
  @blocks.prefetch(@buckets[@bucket_of(page / block_pages)])
}

pub inline fn PageTable.status(self, slot: Slot) -> Status {
  @blocks[slot.block].status(slot.offset)
}

pub fn PageTable.page(self, slot: Slot) -> Page {
  @blocks[slot.block].number * block_pages + slot.offset
}

// Returns a time by which this page and its neighbors have all arrived.
pub fn PageTable.all_here_at(self, slot: Slot) -> Int { @blocks[slot.block].arrives_at }

// Adds an absent page that was just `found`, and that arrives no earlier than any other.
pub inline fn PageTable.add(
  edit self,
  page: Page,
  found: Slot,
  arrives_at: Int,
  guesser: u32?,
) -> Slot {
  slot = if found.block == no_block {
    Slot { ..found, block: @add_block(page / block_pages) }
  } else {
    found
  }

  if guesser is some(task) and task != @blocks[slot.block].guesser { @change_guesser(slot, task) }

  edit block = @blocks[slot.block]
  block.change(slot.offset, absent, if guesser is none { used } else { guessed })
  block.page_count += 1
  block.arrives_at = arrives_at
  slot
}

// Neither status can be `absent`.
pub inline fn PageTable.change(edit self, slot: Slot, from: Status, to: Status) {
  @blocks[slot.block].change(slot.offset, from, to)
}

pub inline fn PageTable.remove(edit self, slot: Slot, status: Status) {
  edit block = @blocks[slot.block]
  block.change(slot.offset, status, absent)
  block.page_count -= 1
  if block.page_count == 0 { @remove_block(slot.block) }
}

// Returns the task that a guess was fetched for. Call it once, as the page stops being a guess.
pub inline fn PageTable.take_guesser(edit self, slot: Slot) -> u32 {
  if @blocks[slot.block].may_be_stray(slot.offset) { return @take_stray(slot) }
  @blocks[slot.block].guesser
}

pub fn PageTable.guesser(self, slot: Slot) -> u32 {
  block = @blocks[slot.block]
  if block.may_be_stray(slot.offset) {
    @strays.get(@page(slot)) else block.guesser
  } else {
    block.guesser
  }
}

// Whether a guess in this slot is the task's, as far as can be told without a lookup.
pub inline fn PageTable.is_surely_for(self, slot: Slot, task: u32) -> Bool {
  @blocks[slot.block].guesser == task and not @blocks[slot.block].may_be_stray(slot.offset)
}

// Marks a page's whole block.
pub inline fn PageTable.mark(edit self, slot: Slot) { @blocks[slot.block].mark = @current_mark }

// Marks come round again, so once in a while this is true of a block that isn't marked.
pub inline fn PageTable.is_marked(self, slot: Slot) -> Bool {
  @blocks[slot.block].mark == @current_mark
}

pub fn PageTable.clear_marks(edit self) { @current_mark = @current_mark +% 1 }

fn PageTable.take_stray(edit self, slot: Slot) -> u32 {
  hint.no_inline()
  @strays.swap_remove(@page(slot)) else @blocks[slot.block].guesser
}

// The guesses that are already in the block are usually a few that a finished scan left over, so
// they become the strays. That's done only once, or tasks that scan together would keep swapping.
fn PageTable.change_guesser(edit self, slot: Slot, task: u32) {
  hint.no_inline()
  edit block = @blocks[slot.block]
  first_page = block.number * block_pages
  if block.statuses.all(word => guesses_in(word) == 0) {
    block.stray_groups = 0
  } else if block.stray_groups == 0 {
    for at in 0..block_words {
      var guesses = guesses_in(block.statuses[at])
      while guesses != 0 {
        offset = u8(at * pages_per_word + guesses.trailing_zeros() / 2)
        @strays[first_page + offset] = block.guesser
        block.stray_groups |= group_of(offset)
        guesses &= guesses - 1
      }
    }
  } else {
    @strays[first_page + slot.offset] = task
    block.stray_groups |= group_of(slot.offset)
    return
  }

  block.guesser = task
}

fn PageTable.add_block(edit self, number: Size) -> u32 {
  hint.no_inline()
  if @first_free == no_block and 4 * @blocks.size == @buckets.size { @grow() }

  bucket = @bucket_of(number)
  block = Block { number, next: @buckets[bucket] }
  var id = @first_free
  if id == no_block {
    id = u32.of(@blocks.size) else panic("the page table has no blocks left")
    @blocks.push(block)
  } else {
    @first_free = @blocks[id].next
    @blocks[id] = block
  }

  @buckets[bucket] = id
  id
}

fn PageTable.remove_block(edit self, id: u32) {
  hint.no_inline()
  bucket = @bucket_of(@blocks[id].number)
  var before = @buckets[bucket]
  if before == id {
    @buckets[bucket] = @blocks[id].next
  } else {
    while @blocks[before].next != id { before = @blocks[before].next }
    @blocks[before].next = @blocks[id].next
  }

  @blocks[id].number = -1
  @blocks[id].next = @first_free
  @first_free = id
}

// This chains every block, so it's only right while none is free.
fn PageTable.grow(edit self) {
  @bucket_bits += 1
  @buckets = List.filled(1 << @bucket_bits, no_block)
  for id in 1..@blocks.size {
    bucket = @bucket_of(@blocks[id].number)
    @blocks[id].next = replace(edit @buckets[bucket], u32(id))
  }
}

// Only the high bits are mixed, so that blocks which share those never share a bucket. One
// multiplication isn't enough, since some strides would crowd into a few buckets.
inline fn PageTable.bucket_of(self, number: Size) -> Int {
  var mixed = u64(number >> @bucket_bits) *% mixer
  mixed = (mixed ^ (mixed >> 32)) *% mixer
  (Int(mixed >> 24) ^ number) & (@buckets.size - 1)
}

inline fn Block.status(self, offset: u8) -> Status {
  Int((@statuses[offset / pages_per_word] >> shift_of(offset)) & 3)
}

inline fn Block.change(edit self, offset: u8, from: Status, to: Status) {
  @statuses[offset / pages_per_word] ^= u64(from ^ to) << shift_of(offset)
}

inline fn Block.may_be_stray(self, offset: u8) -> Bool { @stray_groups & group_of(offset) != 0 }

inline fn shift_of(offset: u8) -> Int { (2 * Int(offset)) & 63 }

inline fn group_of(offset: u8) -> u32 { u32(1) << (Int(offset) / 8) }

// Returns the low bit of each status that's `guessed`.
fn guesses_in(word: u64) -> u64 { word & ~(word >> 1) & 0x5555_5555_5555_5555 }
