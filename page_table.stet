// Keeps two bits for each page, in blocks of neighboring pages that each fill a cache line.
//
// A block is kept only while it has a page that isn't absent. A million pages then take a few
// megabytes, and a scan stays in one block for hundreds of touches.

import ./buckets { BlockId, no_block }
import ./directory { Directory }
import ./pages { Page }

const block_pages = 256
const pages_per_word = 32
const block_words = block_pages / pages_per_word

// Empty blocks are freed together, once they're more than one in this many.
const blocks_per_empty = 1024

// Where a page's bits are. A page keeps its slot until it's removed.
pub data Slot { block: BlockId, offset: u8 }

// The block that a lookup found, which is tried first the next time.
pub type Hint { block: BlockId }

pub fn Hint.new() -> Hint { Hint { block: no_block } }

pub type Status = Int where 0 <= it < 4
pub const absent = 0
pub const guessed = 1  // It was fetched ahead, and no task has touched it.
pub const used = 2
pub const used_again = 3  // It has earned a second chance.

type Block = [u64; block_words]

// A block's guesses were all fetched for `task`, apart from any strays. `stray_groups` has a bit
// for each eight pages, which is set if they may include a stray.
type Owner { task: u32 = 0, stray_groups: u32 = 0 }

// `pages` counts those that aren't absent.
type Usage { pages: u16 = 0, mark: u8 = 0, was_used_again: Bool = false }

// The first three lists have an item for each id, and are apart so that a touch loads only what it
// needs. All the pages of `no_block` are absent, so it stands in for any block that's missing.
pub type PageTable {
  blocks: List<Block>,
  owners: List<Owner>,
  usage: List<Usage>,
  directory: Directory,
  current_mark: u8 = 1,
  strays: Map<Page, u32> = Map(),
  emptied: List<BlockId> = [],  // Some may have been filled again, or be here twice.
}

pub fn PageTable.new() -> PageTable {
  PageTable {
    blocks: [[0; block_words]],
    owners: [Owner {}],
    usage: [Usage {}],
    directory: Directory.new(),
  }
}

// Every slot's block is less than this.
pub fn PageTable.block_count(self) -> Size { @blocks.size }

// If the page is absent, its slot is only good until the table next changes.
pub inline fn PageTable.find(self, page: Page) -> Slot {
  Slot { block: @directory.find(page / block_pages), offset: u8(page % block_pages) }
}

pub inline fn PageTable.find_near(self, page: Page, edit near: Hint) -> Slot {
  if @directory.number_of(near.block) != page / block_pages { near.block = @find(page).block }

  Slot { block: near.block, offset: u8(page % block_pages) }
}

// Whether the directory says that this is the page's slot, by either way of asking it.
pub spec fn PageTable.is_slot_of(self, slot: Slot, page: Page) -> Bool {
  slot.offset == page % block_pages
    and (@directory.names(slot.block, page / block_pages)
      or slot.block == @directory.find(page / block_pages))
}

pub inline fn PageTable.status(self, slot: Slot) -> Status {
  Int((@blocks[slot.block][slot.word()] >> slot.shift()) & 3)
}

pub fn PageTable.page(self, slot: Slot) -> Page {
  @directory.number_of(slot.block) * block_pages + slot.offset
}

// Adds an absent page that was just `found`.
pub inline fn PageTable.add(edit self, page: Page, found: Slot, guesser: u32?) -> Slot {
  var slot = found
  if slot.block == no_block { slot.block = @add_block(page / block_pages) }
  if guesser is some(task) and task != @owners[slot.block].task { @change_owner(slot, task) }
  @change(slot, absent, if guesser is none { used } else { guessed })
  @usage[slot.block].pages += 1
  slot
}

// Other modules use `add`, `remove` and `use_again` for the changes that those make.
pub inline fn PageTable.change(edit self, slot: Slot, from: Status, to: Status) {
  @blocks[slot.block][slot.word()] ^= u64(from ^ to) << slot.shift()
}

pub inline fn PageTable.use_again(edit self, slot: Slot) {
  @blocks[slot.block][slot.word()] |= u64(used_again) << slot.shift()
  @usage[slot.block].was_used_again = true
}

// If this is false, the page's status isn't `used_again`.
pub inline fn PageTable.may_be_used_again(self, slot: Slot) -> Bool {
  @usage[slot.block].was_used_again
}

pub inline fn PageTable.remove(edit self, slot: Slot, status: Status) {
  @change(slot, status, absent)
  @usage[slot.block].pages -= 1
  if @usage[slot.block].pages == 0 { @note_empty(slot.block) }
}

// Returns the task that a guess was fetched for.
pub fn PageTable.guesser(self, slot: Slot) -> u32 {
  if @may_be_stray(slot) and @strays.get(@page(slot)) is some(task) { return task }
  @owners[slot.block].task
}

// This is `guesser`, for a page that now stops being a guess.
pub inline fn PageTable.take_guesser(edit self, slot: Slot) -> u32 {
  if @may_be_stray(slot) and @take_stray(slot) is some(task) { return task }
  @owners[slot.block].task
}

// Whether a guess in this slot is the task's, as far as can be told without a lookup.
pub inline fn PageTable.is_surely_for(self, slot: Slot, task: u32) -> Bool {
  @owners[slot.block].task == task and not @may_be_stray(slot)
}

// Marks a page's whole block.
pub inline fn PageTable.mark(edit self, slot: Slot) { @usage[slot.block].mark = @current_mark }

// Marks come round again, so once in a while this is true of a block that isn't marked.
pub inline fn PageTable.is_marked(self, slot: Slot) -> Bool {
  @usage[slot.block].mark == @current_mark
}

// Zero is left for blocks that have never been marked.
pub fn PageTable.clear_marks(edit self) { @current_mark = @current_mark % 255 + 1 }

pub inline fn PageTable.preload(self, slot: Slot) { @blocks[slot.block].prefetch(0) }

// A block that's used again seldom has guesses, so that preloads the owner of `no_block` instead.
pub inline fn PageTable.preload_for_removal(self, slot: Slot) {
  @preload(slot)
  @owners.prefetch(Int(slot.block) * Int(not @may_be_used_again(slot)))
}

inline fn PageTable.may_be_stray(self, slot: Slot) -> Bool {
  @owners[slot.block].stray_groups & slot.group() != 0
}

fn PageTable.take_stray(edit self, slot: Slot) -> u32? { @strays.swap_remove(@page(slot)) }

fn PageTable.add_stray(edit self, slot: Slot, task: u32) {
  @strays[@page(slot)] = task
  @owners[slot.block].stray_groups |= slot.group()
}

// The guesses that are already in the block are usually a few that a finished scan left over, so
// they become the strays. That's done only once, or tasks that scan together would keep swapping.
fn PageTable.change_owner(edit self, slot: Slot, task: u32) {
  block = slot.block
  owner = @owners[block]
  if owner.stray_groups != 0 and @blocks[block].any(word => guesses_in(word) != 0) {
    @add_stray(slot, task)
    return
  }

  @owners[block] = Owner { task }
  for at in 0..block_words {
    var guesses = guesses_in(@blocks[block][at])
    while guesses != 0 {
      offset = u8(at * pages_per_word + guesses.trailing_zeros() / 2)
      @add_stray(Slot { block, offset }, owner.task)
      guesses &= guesses - 1
    }
  }
}

fn PageTable.add_block(edit self, number: Size) -> BlockId {
  id = @directory.add(number)
  if id == @blocks.size {
    @blocks.push([0; block_words])
    @owners.push(Owner {})
    @usage.push(Usage {})
  } else {
    @usage[id] = Usage {}
  }

  id
}

fn PageTable.note_empty(edit self, block: BlockId) {
  @directory.preload_entry(block)
  @owners.prefetch(block)
  @emptied.push(block)
  if @emptied.size <= @blocks.size / blocks_per_empty { return }

  for id in @emptied { @directory.preload_bucket(id) }
  for id in @emptied {
    if @directory.number_of(id) >= 0 and @usage[id].pages == 0 { @directory.remove(id) }
  }

  @emptied.clear()
}

inline fn Slot.word(self) -> Int { Int(@offset) / pages_per_word }

inline fn Slot.shift(self) -> Int { (2 * Int(@offset)) & 63 }

inline fn Slot.group(self) -> u32 { u32(1) << (Int(@offset) / 8) }

// Returns the low bit of each status that's `guessed`.
fn guesses_in(word: u64) -> u64 { word & ~(word >> 1) & 0x5555_5555_5555_5555 }
