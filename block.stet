// Two bits for each of 256 neighboring pages, which fill one cache line.

part proofs/block

import ./buckets { BlockId }

pub const block_pages = 256
const pages_per_word = 32
const block_words = block_pages / pages_per_word

// Where a page's bits are. A page keeps its slot until it's removed.
pub data Slot { block: BlockId, offset: u8 }

pub type Status = Int where 0 <= it < 4
pub const absent = 0
pub const guessed = 1  // It was fetched ahead, and no task has touched it.
pub const used = 2
pub const used_again = 3  // It has earned a second chance.

pub type Block { words: [u64; block_words] }

pub fn Block.new() -> Block {
  claim result.page_count() == 0

  Block { words: [0; block_words] }
}

pub spec fn Block.status_at(self, offset: Int) -> Status {
  opaque
  if not 0 <= offset < block_pages { return absent }
  status_in(@words[offset / pages_per_word], offset % pages_per_word)
}

// How many of the pages aren't absent.
pub spec fn Block.page_count(self) -> Int {
  opaque

  claim 0 <= result <= block_pages
  claim (result == 0) == every offset in 0..block_pages { @status_at(offset) == absent }

  range_list(0, block_pages).count(offset => @status_at(offset) != absent)
}

pub inline fn Block.status(self, offset: u8) -> Status {
  claim result == @status_at(offset)

  status_in(@words[Int(offset) / pages_per_word], Int(offset) % pages_per_word)
}

pub inline fn Block.change(edit self, offset: u8, from: Status, to: Status) {
  proved require @status_at(offset) == from
  claim every other: Int {
    @status_at(other) == if other == offset { to } else { (old self).status_at(other) }
  }

  claim @page_count() == (old self).page_count() + Int(to != absent) - Int(from != absent)

  spec before = self
  @words[Int(offset) / pages_per_word] ^= u64(from ^ to) << (2 * (Int(offset) % pages_per_word))
  prove every other: Int {
    @status_at(other) == if other == offset { to } else { before.status_at(other) }
  }

  proof counting_a_change(before, self, offset)
}

// Returns the first offset from `start` on whose page is `guessed`.
pub fn Block.next_guess(self, start: Size) -> u8? {
  claim if result is some(offset) { start <= offset and @status_at(offset) == guessed }
  claim every offset in start..(if result is some(found) { Int(found) } else { block_pages }) {
    @status_at(offset) != guessed
  }

  for at in start / pages_per_word..block_words {
    invariant every offset in start..at * pages_per_word { @status_at(offset) != guessed }

    skipped = max(start - at * pages_per_word, 0)
    place = first_guess_in(@words[at], skipped)
    if place < pages_per_word { return u8(at * pages_per_word + place) }
  }

  none
}

inline fn status_in(word: u64, place: Int) -> Status { Int((word >> (2 * place)) & 3) }

// Returns `pages_per_word` if there's none from `start` on.
inline fn first_guess_in(word: u64, start: Int) -> Int {
  proved require 0 <= start < pages_per_word
  claim start <= result <= pages_per_word by bits
  claim every place in 0..32 {
    if start <= place <= result { (status_in(word, place) == guessed) == (place == result) }
  } by bits

  guesses = word & ~(word >> 1) & (u64(0x5555_5555_5555_5555) <<% (2 * start))
  guesses.trailing_zeros() / 2
}
