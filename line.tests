import random

test "tasks with a guess get their turns as in a plain queue" (seed: u64) {
  var rng = random.new(seed), line = Line.new(), plain = Deque<u32>()
  tasks = 1 + rng.below(100)
  joins_per_turn = 1 + rng.below(8)
  var places = List.filled(tasks, Place.new()), has_guess = List.filled(tasks, false)
  for _ in 0..500 {
    if rng.below(joins_per_turn + 1) > 0 {
      task = u32(rng.below(tasks))
      has_guess[task] |= rng.chance(0.4)
      line.join(task, edit places[task], has_guess[task])
      if not plain.has(task) { plain.push_back(task) }
      continue
    }

    var expected = plain.pop_front(), next = line.next()
    while expected is some(task) and not has_guess[task] { expected = plain.pop_front() }
    while next is some(task) and not has_guess[task] { next = line.next() }
    expect next == expected
    if next is some(task) { has_guess[task] = false }
  }
}
