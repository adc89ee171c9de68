// What the operations on masks do to each age, and why a vote among pairs misses no majority.

part of trend

proof fn three_in_a_row(ages: Ages) {
  claim if ages & 3 == 3 {
    ((ages <<% 1) | 1) & 3 == 3 and count_in((ages <<% 1) | 1, 4) >= 3
  } by bits
}

proof fn adding_pairs(pairs: Ages, ages: Ages) {
  claim has_age(pairs | (ages & (ages <<% 1)), 0) == has_age(pairs, 0) by bits
  claim every age in 1..32 {
    has_age(pairs | (ages & (ages <<% 1)), age)
      == (has_age(pairs, age) or (has_age(ages, age) and has_age(ages, age - 1)))
  } by bits
}

proof fn removing_ages(ages: Ages, removed: Ages) {
  claim every age in 0..32 {
    has_age(ages & ~removed, age) == (has_age(ages, age) and not has_age(removed, age))
  } by bits
}

proof fn rotating_ages(mask: u32, newest: Int) {
  require 0 <= newest < 32
  claim every age in 0..32 {
    has_age(mask.rotate_left(newest), place_of(newest, age)) == has_age(mask, age)
  } by bits

  claim every age in 0..32 {
    has_age(mask.rotate_right(newest), age) == has_age(mask, place_of(newest, age))
  } by bits
}

proof fn counting_one_more(ages: Ages, window: Int) {
  require 1 <= window <= 32
  claim count_in(ages, window)
    == Int(has_age(ages, window - 1))
      + (if window == 1 { 0 } else { count_in(ages, window - 1) }) by bits
}

proof fn counting_ages(ages: Ages, recent: [Gap], gap: Gap, window: Int) {
  require recent.size == 32, 1 <= window <= 32
  require every age in 0..32 { has_age(ages, age) == (recent[age] == gap) }
  claim count_in(ages, window) == recent[..window].count_of(gap)

  counting_one_more(ages, window)
  if window > 1 { counting_ages(ages, recent, gap, window - 1) }
}

proof fn taking_newest(ages: Ages) {
  claim every age in 0..32 {
    if age <= ages.trailing_zeros() { has_age(ages, age) == (age == ages.trailing_zeros()) }
  } by bits

  claim every age in 0..32 {
    if ages != 0 {
      has_age(ages & (ages - 1), age) == (has_age(ages, age) and age > ages.trailing_zeros())
    }
  } by bits
}

// How many more of the rivals' pairs in a window are this stride's than aren't.
spec fn History.lead_of(self, stride: Gap, window: Int) -> Int {
  if not 0 < window <= 32 { return 0 }
  before = @lead_of(stride, window - 1)
  if not has_age(@rival_pairs, window - 1) { return before }
  if @gap_at(window - 1) == stride { before + 1 } else { before - 1 }
}

// Only the poll's rival can have most of the window's pairs.
spec fn History.has_polled(self, poll: Poll, window: Int) -> Bool {
  poll.lead >= 0
    and every age in 0..32 {
      has_age(poll.pairs, age) == (age >= window and has_age(@rival_pairs, age))
    }
    and every stride: Gap {
      @lead_of(stride, window) <= if stride == poll.rival { poll.lead } else { -poll.lead }
    }
}

spec fn History.is_won_by_rival(self, stride: Gap, window: Int) -> Bool {
  0 <= window <= 32
    and stride != 0
    and stride != @leader
    and 2 * @recent()[..window].count_of(stride) > window
}

proof fn no_pairs_between(history: History, from: Int, to: Int) {
  require 0 <= from <= to <= 32, every age in from..to { not has_age(history.rival_pairs, age) }
  claim every stride: Gap { history.lead_of(stride, to) == history.lead_of(stride, from) }

  if from < to { no_pairs_between(history, from, to - 1) }
}

// Gaps that alternate between the stride and others cancel out, so any surplus is in pairs.
proof fn winner_has_most_pairs(history: History, stride: Gap, window: Int) {
  require 1 <= window <= 32
  claim if stride != history.leader {
    history.lead_of(stride, window) + Int(history.gap_at(window - 1) == stride)
      >= 2 * history.recent()[..window].count_of(stride) - window
  }

  if window > 1 { winner_has_most_pairs(history, stride, window - 1) }
}

proof fn winner_has_a_pair(history: History, stride: Gap, window: Int) {
  require [4, 8, 16, 32].has(window)
  claim if history.is_won_by_rival(stride, window) { history.rival_pairs != 0 }

  winner_has_most_pairs(history, stride, window)
  if history.rival_pairs == 0 { no_pairs_between(history, 0, window) }
}
