test "each late guess adds a page, up to the limit" {
  var reach = Reach.new(3)
  for expected in [2, 3, 3] {
    reach.widen()
    expect reach.pages == expected
  }
}

test "a whole reach of useful guesses adds a page" {
  var reach = Reach.new(32)
  for expected in [2, 2, 3, 3, 3, 4] {
    reach.reward()
    expect reach.pages == expected
  }
}

test "unused guesses halve the reach until it's gone" {
  var reach = Reach { pages: 9, limit: 32, credit: 0 }
  for expected in [4, 2, 1, 0, 0] {
    reach.narrow()
    expect reach.pages == expected
  }
}

test "a withdrawn reach gets one trial after eight faults and seven by turns, used or not" {
  is_used = each(false, true)
  var reach = Reach.new(32)
  for price in [8, 7, 8, 7, 8] {
    while reach.pages > 0 { reach.narrow() }
    for fault in 1..=30 {
      reach.note_unguessed()
      expect reach.pages == Int(fault >= price)
    }

    if is_used {
      for _ in 0..100 { reach.reward() }
    }
  }
}

test "a limit of zero never allows a guess" {
  var reach = Reach.new(0)
  for _ in 0..20 { reach.note_unguessed() }
  expect reach.pages == 0
}
