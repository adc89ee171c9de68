// Finds the stride that holds a strict majority of a stream's recent gaps.
//
// A stride can't fill more than half of a window without coming twice in a row. So only such pairs
// put up candidates. The latest is the leader, whose votes are kept up to date, and the others are
// its rivals, which are counted afresh until their pairs have left the history.

part proofs/trend

import masks
import ./pages { Gap }

const history_size = 32
const smallest_window = 4
const window_count = 4

// A stride, and how many of the newest `window` gaps were that stride.
pub data Majority { stride: Gap, votes: Int, window: Int }

// A bit for each of the recent gaps. The lowest is the newest.
type Ages = u32

// A vote among the rivals' pairs, of which `pairs` are still to be asked.
type Poll { pairs: Ages, rival: Gap = 0, lead: Int = 0 }

// The gaps are in a ring, with older ones after `newest`. It starts out full of zeros. Zero is
// never a stride, so a stream with a short history still needs more than half of a whole window.
pub type History {
  leader: Gap,
  leader_votes: Ages,
  rival_pairs: Ages,  // The older gap of each rival's pairs.
  newest: Int,
  gaps: [Gap; history_size],  // The leader's gaps aren't written here, so their places are stale.
} where 0 <= newest < history_size
  claim every age in 0..history_size {
    has_age(@leader_votes, age) or @gaps[place_of(@newest, age)] != @leader
  }
  claim not has_age(@rival_pairs, 0) and every age in 1..history_size {
    has_age(@rival_pairs, age) == (@gap_at(age) == @gap_at(age - 1) and @gap_at(age) != @leader)
  }

pub fn History.new() -> History {
  claim result.recent().size == 32 and every gap in result.recent() { gap == 0 }

  History {
    leader: 0,
    leader_votes: u32.max_value(),
    rival_pairs: 0,
    newest: 0,
    gaps: [0; history_size],
  }
}

// Adds a gap, and forgets the oldest.
pub inline fn History.record(edit self, gap: Gap) {
  claim @recent() == [gap] + (old self).recent()[..31]

  if gap != @leader and @gaps[@newest] == gap and not has_age(@leader_votes, 0) {
    @change_leader(gap)
  }

  @push(gap)
}

// Whether the last two gaps were this one, so that a third would win the smallest window.
pub inline fn History.is_repeating(self, gap: Gap) -> Bool {
  @leader == gap and @leader_votes & 3 == 3
}

// Records the gap that's repeating.
pub inline fn History.repeat(edit self) {
  claim every gap: Gap {
    if (old self).is_repeating(gap) and gap != 0 {
      @is_repeating(gap) and @majority()?.stride == gap
    }
  }

  proof three_in_a_row(@leader_votes)
  @push(@leader)
}

// Returns the majority of the smallest window that has one. A small window notices a new stride
// soon, and a large one holds on to it through interruptions.
pub inline fn History.majority(self) -> Majority? {
  claim if result is some(found) {
    found.stride != 0
      and [4, 8, 16, 32].has(found.window)
      and found.votes == @recent()[..found.window].count_of(found.stride)
      and 2 * found.votes > found.window
  }

  claim if @leader != 0 and count_in(@leader_votes, 4) >= 3 { result?.stride == @leader }

  // No majority is missed.
  claim every stride: Gap {
    every window in [4, 8, 16, 32] {
      if stride != 0 and 2 * @recent()[..window].count_of(stride) > window {
        result is some(found) and found.window <= window
      }
    }
  }

  prove every window in [4, 8, 16, 32] {
    count_in(@leader_votes, window) == @recent()[..window].count_of(@leader)
  } by {
    counting_ages(@leader_votes, @recent(), @leader, window)
  }

  prove every stride: Gap {
    every window in [4, 8, 16, 32] {
      if @is_won_by_rival(stride, window) { @rival_pairs != 0 }
    }
  } by {
    winner_has_a_pair(self, stride, window)
  }

  found = smallest_win(@leader, @leader_votes)
  if found?.window == smallest_window or @rival_pairs == 0 { found } else { @with_rivals(found) }
}

inline fn History.push(edit self, gap: Gap) {
  proved require gap == @leader or gap != @gap_at(0)
  claim @recent() == [gap] + (old self).recent()[..31]

  @newest = (@newest - 1) & (history_size - 1)
  @leader_votes = (@leader_votes <<% 1) | u32(gap == @leader)
  @rival_pairs = @rival_pairs <<% 1
  if gap != @leader { @gaps[@newest] = gap }
}

simd fn History.change_leader(edit self, gap: Gap) {
  claim @recent() == (old self).recent()

  spec before = self
  proof rotating_ages(@leader_votes, @newest)
  places = @leader_votes.rotate_left(@newest)
  fill(edit @gaps, places, @leader)
  prove every age in 0..history_size { @gaps[place_of(@newest, age)] == before.gap_at(age) }

  proof adding_pairs(@rival_pairs, @leader_votes)
  @rival_pairs |= @leader_votes & (@leader_votes <<% 1)
  @leader = gap
  @leader_votes = ages_of(@gaps, @newest, gap)
  proof removing_ages(@rival_pairs, @leader_votes)
  @rival_pairs &= ~@leader_votes
  prove every age in 0..history_size { @gap_at(age) == before.gap_at(age) }
}

// Returns `found`, unless a rival wins a smaller window. A window's winner also has most of its
// pairs, so Boyer and Moore's vote among those leaves only one rival to be counted.
simd fn History.with_rivals(self, found: Majority?) -> Majority? {
  proved require if found is some(won) { [4, 8, 16, 32].has(won.window) }
  claim result == found or (result is some(won) and won.holds_in(@recent()))
  claim if found is some(leading) { result is some(won) and won.window <= leading.window }
  claim every stride: Gap {
    every level in 0..window_count {
      if @is_won_by_rival(stride, smallest_window << level) {
        result is some(won) and won.window <= smallest_window << level
      }
    }
  }

  var poll = Poll { pairs: @rival_pairs }
  for level in 0..window_count {
    invariant @has_polled(poll, if level == 0 { 0 } else { 2 << level })
    invariant every stride: Gap {
      every done in 0..level { not @is_won_by_rival(stride, smallest_window << done) }
    }

    window = smallest_window << level
    if found?.window == window { break }

    @poll_until(edit poll, proof_only(if level == 0 { 0 } else { 2 << level }), window)
    prove every stride: Gap {
      if @is_won_by_rival(stride, window) { poll.lead > 0 and poll.rival == stride }
    } by {
      winner_has_most_pairs(self, stride, window)
    }

    if poll.lead == 0 or poll.rival == 0 { continue }
    votes = count_in(@votes_for(poll.rival), window)
    proof counting_ages(@votes_for(poll.rival), @recent(), poll.rival, window)
    if 2 * votes > window { return Majority { stride: poll.rival, votes, window } }
  }

  found
}

// Carries a poll on from one window to a larger one.
inline fn History.poll_until(self, edit poll: Poll, start: ProofOnly<Int>, window: Int) {
  proved require 0 <= start <= window <= history_size and @has_polled(poll, start)
  claim @has_polled(poll, window)

  spec var done: Int = start
  loop {
    invariant 0 <= done <= window and @has_polled(poll, done)

    age = poll.pairs.trailing_zeros()
    proof taking_newest(poll.pairs)
    proof no_pairs_between(self, done, min(age, window))
    if age >= window { return }

    gap = @gaps[place_of(@newest, age)]
    poll.pairs &= poll.pairs - 1
    if poll.lead == 0 { poll.rival = gap }
    poll.lead += if gap == poll.rival { 1 } else { -1 }
    spec done = age + 1
  }
}

inline fn History.votes_for(self, gap: Gap) -> Ages {
  claim every age in 0..history_size { has_age(result, age) == (@gap_at(age) == gap) }

  if gap == @leader { return @leader_votes }
  written = ages_of(@gaps, @newest, gap)
  written & ~@leader_votes
}

inline fn fill(edit ring: [Gap; history_size], places: u32, gap: Gap) {
  claim every at in 0..history_size {
    ring[at] == if has_age(places, at) { gap } else { (old ring)[at] }
  }

  for at in 0..history_size {
    ring[at] = if has_age(places, at) { gap } else { ring[at] }
  }
}

inline fn smallest_win(stride: Gap, ages: Ages) -> Majority? {
  claim if stride != 0 and count_in(ages, 4) >= 3 {
    result is some(won) and won.stride == stride and won.window == 4
  }

  if stride == 0 { return none }
  for level in 0..window_count {
    window = smallest_window << level
    votes = count_in(ages, window)
    if 2 * votes > window { return Majority { stride, votes, window } }
  }

  none
}

inline fn count_in(ages: Ages, window: Int) -> Int {
  (ages <<% (history_size - window)).count_ones()
}

inline fn ages_of(ring: [Gap; history_size], newest: Int, gap: Gap) -> Ages {
  proved require 0 <= newest < history_size
  claim every age in 0..history_size {
    has_age(result, age) == (ring[place_of(newest, age)] == gap)
  }

  places = masks.bitmask_x32(at => ring[at] == gap)
  proof rotating_ages(places, newest)
  places.rotate_right(newest)
}

inline fn has_age(ages: Ages, age: Int) -> Bool { (ages >> age) & 1 == 1 }

inline fn place_of(newest: Int, age: Int) -> Int { (newest + age) % history_size }

// The last 32 gaps, with the newest first.
pub spec fn History.recent(self) -> [Gap] { range_list(0, history_size).map(age => @gap_at(age)) }

spec fn History.gap_at(self, age: Int) -> Gap {
  if not 0 <= age < history_size { return 0 }
  if has_age(@leader_votes, age) { @leader } else { @gaps[place_of(@newest, age)] }
}

spec fn Majority.holds_in(self, recent: [Gap]) -> Bool {
  @stride != 0
    and [4, 8, 16, 32].has(@window)
    and recent.size == 32
    and @votes == recent[..@window].count_of(@stride)
    and 2 * @votes > @window
}
