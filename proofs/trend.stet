// What the operations on masks do to each age.

part of trend

proof fn shifting_ages(ages: Ages, is_set: Bool) {
  claim has_age((ages <<% 1) | u32(is_set), 0) == is_set by bits
  claim every age in 1..32 {
    has_age((ages <<% 1) | u32(is_set), age) == has_age(ages, age - 1)
  } by bits
}

proof fn three_in_a_row(ages: Ages) {
  claim if ages & 3 == 3 {
    ((ages <<% 1) | 1) & 3 == 3 and count_in((ages <<% 1) | 1, 4) >= 3
  } by bits
}

proof fn adding_pairs(pairs: Ages, ages: Ages) {
  claim has_age(pairs | (ages & (ages <<% 1)), 0) == has_age(pairs, 0) by bits
  claim every age in 1..32 {
    has_age(pairs | (ages & (ages <<% 1)), age)
      == (has_age(pairs, age) or (has_age(ages, age) and has_age(ages, age - 1)))
  } by bits
}

proof fn removing_ages(ages: Ages, removed: Ages) {
  claim every age in 0..32 {
    has_age(ages & ~removed, age) == (has_age(ages, age) and not has_age(removed, age))
  } by bits
}

proof fn rotating_ages(mask: u32, newest: Int) {
  require 0 <= newest < 32
  claim every age in 0..32 {
    has_age(mask.rotate_left(newest), place_of(newest, age)) == has_age(mask, age)
  } by bits

  claim every age in 0..32 {
    has_age(mask.rotate_right(newest), age) == has_age(mask, place_of(newest, age))
  } by bits
}

proof fn counting_one_more(ages: Ages, window: Int) {
  require 1 <= window <= 32
  claim count_in(ages, window)
    == Int(has_age(ages, window - 1))
      + (if window == 1 { 0 } else { count_in(ages, window - 1) }) by bits
}

proof fn counting_ages(ages: Ages, recent: [Gap], gap: Gap, window: Int) {
  require recent.size == 32, 1 <= window <= 32
  require every age in 0..32 { has_age(ages, age) == (recent[age] == gap) }
  claim count_in(ages, window) == recent[..window].count_of(gap)

  counting_one_more(ages, window)
  if window > 1 { counting_ages(ages, recent, gap, window - 1) }
}
