// Finds the stride that holds a strict majority of a task's recent gaps.
//
// The vote is kept up to date, and not held afresh for each fault. A stride only gains a vote when
// it's the newest gap, so that's the only challenger that ever has to be counted, and a steady scan
// needs no count at all.

part proofs/trend

import ./pages { Gap }

const history_size = 32
const smallest_window = 4
const window_count = 4

// A stride, and how many of the newest `window` gaps were that stride.
pub data Majority { stride: Gap, votes: Int, window: Int }

// If any stride has a majority in a window, it's that window's leader.
type Tally { leader: Gap, votes: Int }

// The gaps are in a ring, with older ones after `newest`. It starts out full of zeros. Zero is
// never a stride, so a task with a short history still needs more than half of a whole window.
pub type History { gaps: [Gap; history_size], newest: Int, tallies: [Tally; window_count] }
  where 0 <= newest < history_size
  claim every level in 0..window_count {
    @tallies[level].is_true_of(newest_first(@gaps, @newest)[..smallest_window << level])
  }

pub fn History.new() -> History {
  claim result.recent().size == 32 and every gap in result.recent() { gap == 0 }

  History {
    gaps: [0; history_size],
    newest: 0,
    tallies: [
      Tally { leader: 0, votes: 4 },
      Tally { leader: 0, votes: 8 },
      Tally { leader: 0, votes: 16 },
      Tally { leader: 0, votes: 32 },
    ],
  }
}

// Adds a gap, and forgets the oldest.
pub fn History.record(edit self, gap: Gap) {
  claim @recent() == [gap] + (old self).recent()[..31]

  spec before = newest_first(@gaps, @newest)
  spec after = [gap] + before[..31]
  var is_contested = false
  for level in 0..window_count {
    invariant every done in 0..level {
      @tallies[done].is_true_but_for(gap, after[..smallest_window << done])
        and (is_contested or not @tallies[done].is_open_to(gap, smallest_window << done))
    }

    window = smallest_window << level
    edit tally = @tallies[level]
    leaving = @gaps[(@newest + window - 1) % history_size]
    proof slide(before, window, gap)
    tally.votes += Int(gap == tally.leader) - Int(leaving == tally.leader)
    is_contested |= tally.is_open_to(gap, window)
  }

  @newest = (@newest + history_size - 1) % history_size
  @gaps[@newest] = gap
  prove newest_first(@gaps, @newest) == after
  prove every level in 0..window_count {
    @tallies[level].is_true_of(after[..smallest_window << level])
      or (@tallies[level].is_open_to(gap, smallest_window << level)
        and 2 * after.count_of(gap) > smallest_window)
  } by {
    settle(@tallies[level], gap, after, smallest_window << level)
  }

  // Most stray gaps are too rare to win even the smallest window, which one vector loop can tell.
  if not is_contested or 2 * count_all(@gaps, gap) <= smallest_window { return }
  for level in 0..window_count {
    window = smallest_window << level
    if @tallies[level].is_open_to(gap, window) {
      @tallies[level] = Tally { leader: gap, votes: count_newest(@gaps, @newest, window, gap) }
    }
  }
}

// Returns the majority of the smallest window that has one. A small window notices a new stride
// soon, and a large one holds on to it through interruptions.
pub fn History.majority(self) -> Majority? {
  claim if result is some(found) {
    found.stride != 0
      and [4, 8, 16, 32].has(found.window)
      and found.votes == @recent()[..found.window].count_of(found.stride)
      and 2 * found.votes > found.window
  }

  // No majority is missed.
  claim every stride: Gap {
    every window in [4, 8, 16, 32] {
      if stride != 0 and 2 * @recent()[..window].count_of(stride) > window {
        result is some(found) and found.window <= window
      }
    }
  }

  for level in 0..window_count {
    window = smallest_window << level
    tally = @tallies[level]
    if 2 * tally.votes > window and tally.leader != 0 {
      return Majority { stride: tally.leader, votes: tally.votes, window }
    }
  }

  none
}

fn count_newest(gaps: [Gap; history_size], newest: Size, size: Size, gap: Gap) -> Int {
  require newest < history_size, size <= history_size
  claim result == newest_first(gaps, newest)[..size].count_of(gap)

  var votes = 0
  for age in 0..size { votes += Int(gaps[(newest + age) % history_size] == gap) }

  votes
}

simd fn count_all(gaps: [Gap; history_size], gap: Gap) -> Int {
  claim result == gaps[..].count_of(gap)

  var votes = 0
  for earlier in gaps { votes += Int(earlier == gap) }
  votes
}

fn Tally.is_open_to(self, gap: Gap, window: Int) -> Bool { gap != @leader and 2 * @votes <= window }

// The last 32 gaps, with the newest first.
pub spec fn History.recent(self) -> [Gap] { newest_first(@gaps, @newest) }

spec fn newest_first(ring: [Gap], newest: Int) -> [Gap] {
  if 0 <= newest <= ring.size { ring[newest..] + ring[..newest] } else { ring }
}

spec fn Tally.is_true_of(self, examined: [Gap]) -> Bool {
  @votes == examined.count_of(@leader) and every stride: Gap {
    stride == @leader or 2 * examined.count_of(stride) <= examined.size
  }
}
