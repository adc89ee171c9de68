// Finds the stride that holds a strict majority of a task's recent gaps.
//
// A stride can't fill more than half of a window without coming twice in a row. So only such pairs
// put up candidates. The latest is the leader, whose votes are kept up to date, and the others are
// its rivals, which are counted afresh until their pairs have left the history.

import hint
import masks
import ./pages { Gap }

const history_size = 32
const smallest_window = 4
const window_count = 4

// A stride, and how many of the newest `window` gaps were that stride.
pub data Majority { stride: Gap, votes: Int, window: Int }

// A bit for each of the recent gaps. The lowest is the newest.
type Ages = u32

// The gaps are in a ring, with older ones after `newest`. It starts out full of zeros. Zero is
// never a stride, so a task with a short history still needs more than half of a whole window.
pub type History {
  leader: Gap,
  leader_votes: Ages,
  rival_pairs: Ages,  // The older gap of each rival's pairs.
  newest: Int,
  gaps: [Gap; history_size],  // The leader's gaps aren't written here, so their places are stale.
} where 0 <= newest < history_size
  tested claim every age in 0..history_size {
    has_age(@leader_votes, age) or @gaps[(@newest + age) % history_size] != @leader
  }
  tested claim every age in 0..history_size {
    has_age(@rival_pairs, age)
      == (age > 0
        and not has_age(@leader_votes, age)
        and not has_age(@leader_votes, age - 1)
        and @gaps[(@newest + age) % history_size] != 0
        and @gaps[(@newest + age) % history_size] == @gaps[(@newest + age - 1) % history_size])
  }

pub fn History.new() -> History {
  tested claim result.recent().size == 32 and every gap in result.recent() { gap == 0 }

  History {
    leader: 0,
    leader_votes: u32.max_value(),
    rival_pairs: 0,
    newest: 0,
    gaps: [0; history_size],
  }
}

// Adds a gap, and forgets the oldest.
pub inline fn History.record(edit self, gap: Gap) {
  tested claim @recent() == [gap] + (old self).recent()[..31]

  if gap != @leader and @gaps[@newest] == gap and not has_age(@leader_votes, 0) {
    @change_leader(gap)
  }

  @newest = (@newest + history_size - 1) % history_size
  @leader_votes = (@leader_votes <<% 1) | u32(gap == @leader)
  @rival_pairs = @rival_pairs <<% 1
  if gap != @leader { @gaps[@newest] = gap }
}

// Whether the last two gaps were the same, so that a third would win the smallest window.
pub inline fn History.is_repeating(self) -> Bool { @leader_votes & 3 == 3 }

// Records the newest gap again, while it's repeating.
pub inline fn History.repeat(edit self) {
  @newest = (@newest - 1) & (history_size - 1)
  @leader_votes = (@leader_votes <<% 1) | 1
  @rival_pairs = @rival_pairs <<% 1
}

// Returns the majority of the smallest window that has one. A small window notices a new stride
// soon, and a large one holds on to it through interruptions.
pub inline fn History.majority(self) -> Majority? {
  tested claim if result is some(found) {
    found.stride != 0
      and [4, 8, 16, 32].has(found.window)
      and found.votes == @recent()[..found.window].count_of(found.stride)
      and 2 * found.votes > found.window
  }

  // No majority is missed.
  tested claim every stride: Gap {
    every window in [4, 8, 16, 32] {
      if stride != 0 and 2 * @recent()[..window].count_of(stride) > window {
        result is some(found) and found.window <= window
      }
    }
  }

  found = smallest_win(@leader, @leader_votes)
  if found?.window == smallest_window or @rival_pairs == 0 { found } else { @with_rivals(found) }
}

simd fn History.change_leader(edit self, gap: Gap) {
  hint.no_inline()
  places = @leader_votes.rotate_left(@newest)
  for at in 0..history_size {
    @gaps[at] = if has_age(places, at) { @leader } else { @gaps[at] }
  }

  if @leader != 0 { @rival_pairs |= @leader_votes & (@leader_votes <<% 1) }
  @leader = gap
  @leader_votes = ages_of(@gaps, @newest, gap)
  @rival_pairs &= ~@leader_votes
}

// Returns `found`, unless a rival wins a smaller window. A window's winner also has most of its
// pairs, so Boyer and Moore's vote among those leaves only one rival to be counted.
simd fn History.with_rivals(self, found: Majority?) -> Majority? {
  hint.no_inline()
  var pairs = @rival_pairs, rival: Gap = 0, lead = 0
  for level in 0..window_count {
    window = smallest_window << level
    if found?.window == window { break }

    while pairs.trailing_zeros() < window {
      gap = @gaps[(@newest + pairs.trailing_zeros()) % history_size]
      pairs &= pairs - 1
      if lead == 0 { rival = gap }
      lead += if gap == rival { 1 } else { -1 }
    }

    if lead == 0 { continue }
    votes = count_in(ages_of(@gaps, @newest, rival) & ~@leader_votes, window)
    if 2 * votes > window { return Majority { stride: rival, votes, window } }
  }

  found
}

inline fn smallest_win(stride: Gap, ages: Ages) -> Majority? {
  if stride == 0 { return none }
  for level in 0..window_count {
    window = smallest_window << level
    votes = count_in(ages, window)
    if 2 * votes > window { return Majority { stride, votes, window } }
  }

  none
}

inline fn count_in(ages: Ages, window: Int) -> Int {
  (ages <<% (history_size - window)).count_ones()
}

inline fn ages_of(ring: [Gap; history_size], newest: Int, gap: Gap) -> Ages {
  masks.bitmask_x32(at => ring[at] == gap).rotate_right(newest)
}

inline fn has_age(ages: Ages, age: Int) -> Bool { (ages >> age) & 1 == 1 }

// The last 32 gaps, with the newest first.
pub spec fn History.recent(self) -> List<Gap> {
  List.filled_by(history_size, age => {
    if has_age(@leader_votes, age) { @leader } else { @gaps[(@newest + age) % history_size] }
  })
}
