// Finds the stride that holds a strict majority of a task's recent gaps.
//
// The vote is kept up to date, and not held afresh for each fault. A stride only gains a vote when
// it's the newest gap, so that's the only challenger that ever has to be counted, and a steady scan
// needs no count at all.

import ./pages { Gap }

const history_size = 32
const smallest_window = 4
const window_count = 4

// A stride, and how many of the newest `window` gaps were that stride.
pub data Majority { stride: Gap, votes: Int, window: Int }

// If any stride has a majority in a window, it's that window's leader.
type Tally { leader: Gap, votes: Int }

// The gaps are in a ring, with older ones after `newest`. It starts out full of zeros. Zero is
// never a stride, so a task with a short history still needs more than half of a whole window.
pub type History { gaps: [Gap; history_size], newest: Int, tallies: [Tally; window_count] }
  where 0 <= newest < history_size

pub fn History.new() -> History {
  History {
    gaps: [0; history_size],
    newest: 0,
    tallies: [
      Tally { leader: 0, votes: 4 },
      Tally { leader: 0, votes: 8 },
      Tally { leader: 0, votes: 16 },
      Tally { leader: 0, votes: 32 },
    ],
  }
}

// Adds a gap, and forgets the oldest.
pub fn History.record(edit self, gap: Gap) {
  var is_contested = false
  for level in 0..window_count {
    window = smallest_window << level
    edit tally = @tallies[level]
    leaving = @gaps[(@newest + window - 1) % history_size]
    tally.votes += Int(gap == tally.leader) - Int(leaving == tally.leader)
    is_contested |= tally.is_open_to(gap, window)
  }

  @newest = (@newest + history_size - 1) % history_size
  @gaps[@newest] = gap

  // Most stray gaps are too rare to win even the smallest window, which one vector loop can tell.
  if not is_contested or 2 * count_all(@gaps, gap) <= smallest_window { return }
  for level in 0..window_count {
    window = smallest_window << level
    if @tallies[level].is_open_to(gap, window) {
      @tallies[level] = Tally { leader: gap, votes: count_newest(@gaps, @newest, window, gap) }
    }
  }
}

// Returns the majority of the smallest window that has one. A small window notices a new stride
// soon, and a large one holds on to it through interruptions.
pub fn History.majority(self) -> Majority? {
  for level in 0..window_count {
    window = smallest_window << level
    tally = @tallies[level]
    if 2 * tally.votes > window and tally.leader != 0 {
      return Majority { stride: tally.leader, votes: tally.votes, window }
    }
  }

  none
}

fn count_newest(gaps: [Gap; history_size], newest: Size, size: Size, gap: Gap) -> Int {
  var votes = 0
  for age in 0..size { votes += Int(gaps[(newest + age) % history_size] == gap) }
  votes
}

simd fn count_all(gaps: [Gap; history_size], gap: Gap) -> Int {
  var votes = 0
  for earlier in gaps { votes += Int(earlier == gap) }
  votes
}

fn Tally.is_open_to(self, gap: Gap, window: Int) -> Bool { gap != @leader and 2 * @votes <= window }
