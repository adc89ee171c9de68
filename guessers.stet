// Remembers which task each untouched guess was fetched for.
//
// A block's guesses are nearly always one task's, so only the others have entries of their own.

import ./block { Block, Slot, block_pages, guessed }
import ./buckets { BlockId }

// A block's guesses were all fetched for `task`, apart from any strays. `stray_groups` has a bit
// for each eight pages, which is set if they may include a stray.
type Owner { task: u32 = 0, stray_groups: u32 = 0 }

// The task of each guess, as a plain map would have it.
pub type Guesses = SpecMap<Slot, u32>

pub type Guessers {
  owners: List<Owner> = [],
  strays: Map<Slot, u32> = Map(),
  pub readonly guesses: ProofOnly<Guesses> = proof_only(SpecMap<Slot, u32>()),
}
  claim every slot: Slot {
    if @guesses.get(slot) is some(task) {
      slot.block < @owners.size and task == (@strays.get(slot) else @owners[slot.block].task)
    }
  }
  claim every slot: Slot {
    if @strays.has(slot) {
      @guesses.has(slot)
        and slot.block < @owners.size
        and @owners[slot.block].may_have_stray(slot.offset)
    }
  }

pub spec fn count_for(guesses: Guesses, task: Int) -> Int {
  opaque

  claim result >= 0 and if guesses.is_empty() { result == 0 }

  guesses.entry_list().count(entry => entry.value == task)
}

pub proof fn counting_a_new_guess(guesses: Guesses, slot: Slot, guesser: u32) {
  require not guesses.has(slot)
  claim every task: u32 {
    count_for(guesses.with_entry(slot, guesser), task)
      == count_for(guesses, task) + Int(guesser == task)
  }
}

pub proof fn counting_a_taken_guess(guesses: Guesses, slot: Slot) {
  claim every task: u32 {
    count_for(guesses.without(slot), task)
      == count_for(guesses, task) - Int(guesses.get(slot) == task)
  }
}

pub fn Guessers.new() -> Guessers {
  claim result.guesses.is_empty() and result.block_count() == 0

  Guessers {}
}

pub spec fn Guessers.block_count(self) -> Int { @owners.size }

pub fn Guessers.add_block(edit self) {
  claim @block_count() == (old self).block_count() + 1 and identical(@guesses, old @guesses)

  @owners.push(Owner {})
}

// Notes a new guess. `block` has the statuses of the slot's block from before that guess.
pub inline fn Guessers.add(edit self, slot: Slot, task: u32, block: Block) {
  proved require slot.block < @block_count()
    and not @guesses.has(slot)
    and @agrees_with(slot.block, block)
  claim identical(@guesses, (old @guesses).with_entry(slot, task))
    and @block_count() == (old self).block_count()

  if task != @owners[slot.block].task {
    @add_for_other_task(slot, task, block)
  } else {
    @guesses = proof_only(@guesses.with_entry(slot, task))
  }
}

pub fn Guessers.get(self, slot: Slot) -> u32 {
  proved require @guesses.has(slot)
  claim @guesses.get(slot) == result

  owner = @owners[slot.block]
  if owner.may_have_stray(slot.offset) and @strays.get(slot) is some(task) { return task }
  owner.task
}

// This is `get`, for a page that now stops being a guess.
pub inline fn Guessers.take(edit self, slot: Slot) -> u32 {
  proved require @guesses.has(slot)
  claim (old @guesses).get(slot) == result
  claim identical(@guesses, (old @guesses).without(slot))
    and @block_count() == (old self).block_count()

  owner = @owners[slot.block]
  @guesses = proof_only(@guesses.without(slot))
  if owner.may_have_stray(slot.offset) and take_stray(edit @strays, slot) is some(task) {
    return task
  }

  owner.task
}

// This is `take`, but only if the guess can be told to be the task's without a lookup.
pub inline fn Guessers.take_if_surely_for(edit self, slot: Slot, task: u32) -> Bool {
  proved require @guesses.has(slot)
  claim if result {
    (old @guesses).get(slot) == task and identical(@guesses, (old @guesses).without(slot))
  } else {
    identical(self, old self)
  }

  claim @block_count() == (old self).block_count()

  owner = @owners[slot.block]
  if owner.task != task or owner.may_have_stray(slot.offset) { return false }
  @guesses = proof_only(@guesses.without(slot))
  true
}

pub inline fn Guessers.preload(self, id: BlockId) { @owners.prefetch(id) }

pub spec fn Guessers.agrees_with(self, id: BlockId, block: Block) -> Bool {
  every offset: u8 {
    @guesses.has(Slot { block: id, offset }) == (block.status_at(offset) == guessed)
  }
}

// The guesses that are already in the block are usually a few that a finished scan left over, so
// they become the strays. That's done only once, or tasks that scan together would keep swapping.
fn Guessers.add_for_other_task(edit self, slot: Slot, task: u32, block: Block) {
  proved require slot.block < @block_count()
    and not @guesses.has(slot)
    and @agrees_with(slot.block, block)
  claim identical(@guesses, (old @guesses).with_entry(slot, task))
    and @block_count() == (old self).block_count()

  var owner = @owners[slot.block], next = block.next_guess(0)
  if owner.stray_groups != 0 and next is not none {
    @strays[slot] = task
    owner.note_stray(slot.offset)
  } else {
    previous = owner.task
    prove every offset: u8 { not @strays.has(Slot { block: slot.block, offset }) }
    owner = Owner { task }
    for moved in 0..block_pages {
      spec done = if next is some(at) { Int(at) } else { block_pages }

      invariant moved <= done
      invariant owner.task == task and if next is some(at) { block.status_at(at) == guessed }
      invariant every other: Slot {
        @strays.get(other)
          == if other.block == slot.block and other.offset < done and @guesses.has(other) {
            some(previous)
          } else {
            (old @strays).get(other)
          }
      }

      invariant every at: u8 {
        if at < done and block.status_at(at) == guessed { owner.may_have_stray(at) }
      }

      offset = next else break
      @strays[Slot { block: slot.block, offset }] = previous
      owner.note_stray(offset)
      next = block.next_guess(Int(offset) + 1)
    }
  }

  @owners[slot.block] = owner
  @guesses = proof_only(@guesses.with_entry(slot, task))
}

// This is seldom needed, so it's kept out of line.
fn take_stray(edit strays: Map<Slot, u32>, slot: Slot) -> u32? { strays.swap_remove(slot) }

inline fn Owner.may_have_stray(self, offset: u8) -> Bool { @stray_groups & group_of(offset) != 0 }

inline fn Owner.note_stray(edit self, offset: u8) {
  claim @task == old @task
  claim every other: u8 {
    if other == offset or (old self).may_have_stray(other) { @may_have_stray(other) }
  }

  @stray_groups |= group_of(offset)
}

inline fn group_of(offset: u8) -> u32 { u32(1) << (Int(offset) / 8) }
