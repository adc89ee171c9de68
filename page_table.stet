// Keeps two bits for each page, in blocks of neighboring pages that each fill a cache line.
//
// A block is kept only while it has a page that isn't absent. A million pages then take a few
// megabytes, and a scan stays in one block for hundreds of touches.

import ./block { Block, Slot, Status, absent, block_pages, guessed, used, used_again }
import ./buckets { BlockId, no_block }
import ./directory { Directory }
import ./guessers { Guessers, Guesses }
import ./pages { Page, page_count }

// Empty blocks are freed together, once they're more than one in this many.
const blocks_per_empty = 1024

// The block that a lookup found, which is tried first the next time.
pub type Hint { block: BlockId }

pub fn Hint.new() -> Hint { Hint { block: no_block } }

// `pages` counts those that aren't absent.
type Usage { pages: u16 = 0, mark: u8 = 0, was_used_again: Bool = false }

// The first three have an item for each id, and are apart so that a touch loads only what it needs.
// All the pages of `no_block` are absent, so it stands in for any block that's missing.
pub type PageTable {
  blocks: List<Block>,
  guessers: Guessers,
  usage: List<Usage>,
  directory: Directory,
  current_mark: u8 = 1,
  emptied: List<BlockId> = [],  // Some may have been filled again, or be here twice.
}
  claim @blocks.size == @usage.size == @guessers.block_count() == @directory.id_count()
  claim every id in 0..@blocks.size {
    @usage[id].pages == @blocks[id].page_count()
      and @directory.number_at(id) < page_count / block_pages
      and if @directory.number_at(id) < 0 { @usage[id].pages == 0 }
  }
  claim every id in @emptied { @directory.number_at(id) >= 0 }
  claim every slot: Slot { @guessers.guesses.has(slot) == (@status_at(slot) == guessed) }
  claim every slot: Slot {
    if @status_at(slot) == used_again { @usage[slot.block].was_used_again }
  }

pub fn PageTable.new() -> PageTable {
  claim result.guesses().is_empty() and every slot: Slot { result.status_at(slot) == absent }

  var guessers = Guessers.new()
  guessers.add_block()
  PageTable { blocks: [Block.new()], guessers, usage: [Usage {}], directory: Directory.new() }
}

pub spec fn PageTable.status_at(self, slot: Slot) -> Status {
  if slot.block < @blocks.size { @blocks[slot.block].status_at(slot.offset) } else { absent }
}

pub spec fn PageTable.has(self, slot: Slot) -> Bool { @status_at(slot) != absent }

// Returns the page that's in a slot, if one is.
pub spec fn PageTable.page_at(self, slot: Slot) -> Int {
  @directory.number_at(slot.block) * block_pages + slot.offset
}

// A page has only one slot, and that slot holds no other page. If the page is absent, its slot is
// only good until the table next changes.
pub spec fn PageTable.slot_of(self, page: Page) -> Slot {
  claim result.block < @block_count()
  claim if @has(result) { @page_at(result) == page }
  claim every slot: Slot {
    if @has(slot) and @page_at(slot) == page { slot == result }
  }

  Slot { block: @directory.id_of(page / block_pages), offset: u8(page % block_pages) }
}

// Returns the task of each slot that's `guessed`.
pub spec fn PageTable.guesses(self) -> Guesses {
  claim every slot: Slot { result.has(slot) == (@status_at(slot) == guessed) }

  @guessers.guesses
}

// Whether no other slot has changed, and any page that was in this one is still known by it.
pub spec fn PageTable.is_same_except(self, before: PageTable, changed: Slot) -> Bool {
  @block_count() >= before.block_count()
    and (every slot: Slot {
      slot == changed or @status_at(slot) == before.status_at(slot)
    })
    and every slot: Slot {
      if @has(slot) and before.has(slot) {
        @page_at(slot) == before.page_at(slot) and @has_mark(slot) == before.has_mark(slot)
      }
    }
}

// Whether each of its pages is in the same slot of the other.
pub spec fn PageTable.is_part_of(self, other: PageTable) -> Bool {
  every slot: Slot {
    if @has(slot) { other.has(slot) and @page_at(slot) == other.page_at(slot) }
  }
}

// Whether the two differ only in their marks.
pub spec fn PageTable.has_same_pages(self, other: PageTable) -> Bool {
  identical(@blocks, other.blocks)
    and identical(@directory, other.directory)
    and identical(@guessers, other.guessers)
}

pub spec fn PageTable.has_mark(self, slot: Slot) -> Bool {
  slot.block < @usage.size and @usage[slot.block].mark == @current_mark
}

// Every slot's block is less than this.
pub fn PageTable.block_count(self) -> Size { @blocks.size }

pub inline fn PageTable.find(self, page: Page) -> Slot {
  claim result == @slot_of(page)

  Slot { block: @directory.find(page / block_pages), offset: u8(page % block_pages) }
}

// It gives the same answer as `find`, whatever the hint is.
pub inline fn PageTable.find_near(self, page: Page, edit near: Hint) -> Slot {
  claim result == @slot_of(page)

  if not @directory.names(near.block, page / block_pages) { near.block = @find(page).block }

  Slot { block: near.block, offset: u8(page % block_pages) }
}

pub inline fn PageTable.status(self, slot: Slot) -> Status {
  proved require slot.block < @block_count()
  claim result == @status_at(slot)

  @blocks[slot.block].status(slot.offset)
}

pub fn PageTable.page(self, slot: Slot) -> Page {
  proved require @has(slot)
  claim result == @page_at(slot)

  @directory.number_of(slot.block) * block_pages + slot.offset
}

// Adds an absent page that was just `found`.
pub inline fn PageTable.add(edit self, page: Page, found: Slot, guesser: u32?) -> Slot {
  proved require found == @slot_of(page) and not @has(found)
  claim not (old self).has(result) and @is_same_except(old self, result)
  claim @page_at(result) == page
    and @status_at(result) == if guesser is none { used } else { guessed }
  claim identical(
    @guesses(),
    if guesser is some(task) {
      (old self).guesses().with_entry(result, task)
    } else {
      (old self).guesses()
    },
  )

  var slot = found
  if slot.block == no_block { slot.block = @add_block(page / block_pages) }
  if guesser is some(task) { @guessers.add(slot, task, @blocks[slot.block]) }
  @blocks[slot.block].change(slot.offset, absent, if guesser is none { used } else { guessed })
  @usage[slot.block].pages += 1
  slot
}

// Returns the task that a guess was fetched for.
pub fn PageTable.guesser(self, slot: Slot) -> u32 {
  proved require @status_at(slot) == guessed
  claim @guesses().get(slot) == result

  @guessers.get(slot)
}

// This is `guesser`, for a page that now stops being a guess.
pub inline fn PageTable.take_guess(edit self, slot: Slot) -> u32 {
  proved require @status_at(slot) == guessed
  claim @status_at(slot) == used and @is_same_except(old self, slot)
  claim (old self).guesses().get(slot) == result
    and identical(@guesses(), (old self).guesses().without(slot))

  @blocks[slot.block].change(slot.offset, guessed, used)
  @guessers.take(slot)
}

// This is `take_guess`, but only if the guess can be told to be the task's without a lookup.
pub inline fn PageTable.take_own_guess(edit self, slot: Slot, task: u32) -> Bool {
  proved require @status_at(slot) == guessed
  claim if result {
    @status_at(slot) == used
      and @is_same_except(old self, slot)
      and (old self).guesses().get(slot) == task
      and identical(@guesses(), (old self).guesses().without(slot))
  } else {
    identical(self, old self)
  }

  if not @guessers.take_if_surely_for(slot, task) { return false }
  @blocks[slot.block].change(slot.offset, guessed, used)
  true
}

pub inline fn PageTable.use_again(edit self, slot: Slot, status: Status) {
  proved require @status_at(slot) == status and status >= used
  claim @status_at(slot) == used_again and @is_same_except(old self, slot)
  claim identical(@guesses(), (old self).guesses())

  @blocks[slot.block].change(slot.offset, status, used_again)
  @usage[slot.block].was_used_again = true
}

pub inline fn PageTable.spend_second_chance(edit self, slot: Slot) {
  proved require @status_at(slot) == used_again
  claim @status_at(slot) == used and @is_same_except(old self, slot)
  claim identical(@guesses(), (old self).guesses())

  @blocks[slot.block].change(slot.offset, used_again, used)
}

pub inline fn PageTable.may_be_used_again(self, slot: Slot) -> Bool {
  proved require @has(slot)
  claim result or @status_at(slot) != used_again

  @usage[slot.block].was_used_again
}

// A guess has to be taken first, so that it can't go unreported.
pub inline fn PageTable.remove(edit self, slot: Slot) {
  proved require @status_at(slot) == used
  claim not @has(slot) and @is_same_except(old self, slot)
  claim identical(@guesses(), (old self).guesses())

  @blocks[slot.block].change(slot.offset, used, absent)
  @usage[slot.block].pages -= 1
  if @usage[slot.block].pages == 0 { @note_empty(slot.block) }
}

// Marks a page's whole block.
pub inline fn PageTable.mark(edit self, slot: Slot) {
  proved require @has(slot)
  claim @has_same_pages(old self)
  claim every other: Slot {
    if other == slot or (old self).has_mark(other) { @has_mark(other) }
  }

  @usage[slot.block].mark = @current_mark
}

// Marks come round again, so once in a while this is true of a block that isn't marked.
pub inline fn PageTable.is_marked(self, slot: Slot) -> Bool {
  proved require slot.block < @block_count()
  claim result == @has_mark(slot)

  @usage[slot.block].mark == @current_mark
}

// Zero is left for blocks that have never been marked.
pub fn PageTable.clear_marks(edit self) {
  claim @has_same_pages(old self)

  @current_mark = @current_mark % 255 + 1
}

pub inline fn PageTable.preload(self, slot: Slot) {
  @blocks.prefetch(slot.block)
  @usage.prefetch(slot.block)
}

// A block that's used again seldom has guesses, so that preloads the owner of `no_block` instead.
pub inline fn PageTable.preload_for_removal(self, slot: Slot) {
  proved require @has(slot)

  @blocks.prefetch(slot.block)
  @guessers.preload(slot.block * u32(not @may_be_used_again(slot)))
}

fn PageTable.add_block(edit self, number: Size) -> BlockId {
  proved require number < page_count / block_pages and @directory.id_of(number) == no_block
  claim @directory.number_at(result) == number and (old @directory).number_at(result) < 0
  claim @differs_only_in_empty_blocks(old self)

  id = @directory.add(number)
  if id == @blocks.size {
    @blocks.push(Block.new())
    @guessers.add_block()
    @usage.push(Usage {})
  } else {
    @usage[id] = Usage {}
  }

  id
}

fn PageTable.note_empty(edit self, block: BlockId) {
  proved require @directory.number_at(block) >= 0
  claim @differs_only_in_empty_blocks(old self)

  @directory.preload_entry(block)
  @guessers.preload(block)
  @emptied.push(block)
  if @emptied.size <= @blocks.size / blocks_per_empty { return }

  for id in @emptied { @directory.preload_bucket(id) }
  for id in @emptied {
    // Only empty blocks are freed.
    invariant every other in 0..@blocks.size {
      @directory.number_at(other) == (old @directory).number_at(other)
        or (@directory.number_at(other) < 0 and @usage[other].pages == 0)
    }

    if @directory.number_of(id) >= 0 and @usage[id].pages == 0 { @directory.remove(id) }
  }

  @emptied.clear()
}

spec fn PageTable.differs_only_in_empty_blocks(self, before: PageTable) -> Bool {
  @is_same_except(before, Slot { block: no_block, offset: 0 })
    and identical(@guesses(), before.guesses())
}
