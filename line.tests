import random

test "tasks with a guess get their turns as in a plain queue" (seed: u64) {
  var rng = random.new(seed), line = Line.new(), plain = Deque<u32>()
  tasks = 1 + rng.below(100)
  joins_per_turn = 1 + rng.below(8)
  var places = List.filled(tasks, Place.new()), has_guess = List.filled(tasks, false)
  for _ in 0..500 {
    if rng.below(joins_per_turn + 1) > 0 {
      task = u32(rng.below(tasks))
      has_guess[task] |= rng.chance(0.4)
      line.join(task, edit places[task], has_guess[task])
      if not plain.has(task) { plain.push_back(task) }
      continue
    }

    var expected = plain.pop_front(), next = line.next()
    while expected is some(task) and not has_guess[task] { expected = plain.pop_front() }
    while next is some(task) and not has_guess[task] { next = line.next() }
    expect next == expected
    if next is some(task) { has_guess[task] = false }
  }
}

test "joining moves only a few turns, however many tasks are in line" (seed: u64) {
  var rng = random.new(seed), line = Line.new()
  tasks = 1 + rng.below(200)
  var places = List.filled(tasks, Place.new())
  for _ in 0..6 {
    share_with_guess = [0.0, 0.1, 1.0][rng.below(3)]
    for _ in 0..tasks {
      (task, before) = (rng.below(tasks), line.ring)
      line.join(u32(task), edit places[task], rng.chance(share_with_guess))

      var moved = 0
      for at, turn in before { moved += Int(line.ring[at] != turn) }
      expect moved <= 33
    }

    for _ in 0..rng.below(tasks) * rng.below(2) { _ = line.next() }
  }
}
