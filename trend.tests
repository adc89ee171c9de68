import random

fn majority_of(gaps: [Gap]) -> Majority? {
  var history = History.new()
  for gap in gaps { history.record(gap) }
  history.majority()
}

// Counts every gap in every window. The newest gap is last.
fn plain_majority(gaps: [Gap]) -> Majority? {
  for window in [4, 8, 16, 32] {
    examined = gaps.last_items(window)
    for stride in examined {
      votes = examined.count(gap => gap == stride)
      if stride != 0 and votes > window / 2 { return Majority { stride, votes, window } }
    }
  }

  none
}

test "two gaps aren't a trend, and three are" {
  expect majority_of([]) is none
  expect majority_of([5, 5]) is none
  expect majority_of([5, 5, 5]) == Majority { stride: 5, votes: 3, window: 4 }
  expect majority_of([-2, -2, -2]) == Majority { stride: -2, votes: 3, window: 4 }
}

test "exactly half isn't a majority" {
  expect majority_of(List.filled_by(64, i => 1 + i % 2)) is none
}

test "faults on one page aren't a trend" { expect majority_of(List.filled(40, 0)) is none }

test "a wider window outvotes an interruption" {
  scan = List<Gap>.filled(32, 1)
  expect majority_of(scan + [900, -899]) == Majority { stride: 1, votes: 6, window: 8 }

  noise = List<Gap>.filled_by(16, i => 100 + i)
  expect majority_of(scan + noise[..15]) == Majority { stride: 1, votes: 17, window: 32 }
  expect majority_of(scan + noise) is none
}

test "a new stride takes over after three gaps" {
  expect majority_of(List<Gap>.filled(32, 1) + [7, 7, 7])?.stride == 7
}

type FewGaps = Int where -1 <= it <= 2

test "it agrees with counting every window" (bursts: List<(FewGaps, u8)>) {
  var history = History.new(), gaps = List<Gap>()
  for (gap, length) in bursts.first_items(40) {
    for _ in 0..=length % 6 {
      history.record(gap)
      gaps.push(gap)
      expect history.majority() == plain_majority(gaps)
    }
  }
}

test "an old stride wins again, without being the newest gap" {
  expect majority_of(List<Gap>.filled(32, 1) + [7, 7, 7, 40, 50])
    == Majority { stride: 1, votes: 11, window: 16 }
}

test "the rivals' pairs are exact, and no majority is missed among stray gaps" (seed: u64) {
  var rng = random.new(seed), history = History.new(), gaps = List<Gap>.filled(history_size, 0)
  strides = 2 + rng.below(6)
  for _ in 0..150 {
    gap = if rng.below(2) == 0 { 1 } else { 1 + rng.below(strides) }
    history.record(gap)
    gaps.push(gap)
    expect history.majority() == plain_majority(gaps)

    recent = gaps.last_items(history_size).reversed()
    for age in 0..history_size {
      is_pair = age > 0 and recent[age] == recent[age - 1] and recent[age] != history.leader
      expect has_age(history.rival_pairs, age) == is_pair
    }
  }
}
