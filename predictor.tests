import bytes
import ./pages { page_count }

const everywhere = Region { first: 0, end: page_count }

fn Predictor.guesses(edit self) -> List<Page> {
  var guesses = List<Page>()
  while @next_guess(_ => true) is some(page) { guesses.push(page) }
  guesses
}

fn after_misses(pages: [Page], region: Region = everywhere) -> Predictor {
  var predictor = Predictor.new(32)
  for page in pages { predictor.fault(page, :absent, region) }
  predictor
}

// The task is at page 10, with a reach of 8 that's guessed in full.
fn scanning() -> Predictor {
  var predictor = after_misses([0, 1, 2, 3])
  for page in 4..=10 {
    _ = predictor.guesses()
    predictor.fault(page, :on_its_way, everywhere)
  }

  _ = predictor.guesses()
  predictor
}

test "guessing begins at the fourth fault along a stride" {
  var predictor = after_misses([100, 97, 94])
  expect predictor.guesses() == []
  predictor.fault(91, :absent, everywhere)
  expect predictor.guesses() == [88]
}

test "the first fault has no gap, and nor does a repeat" {
  expect after_misses([1, 2, 3]).trend() is none
  expect after_misses([1, 1, 2, 2, 3, 3, 4]).trend()?.stride == 1
}

test "a used guess is replaced, and a late one widens the reach too" {
  var predictor = scanning()
  expect predictor.current_reach() == 8
  predictor.fault(11, :here, everywhere)
  expect predictor.guesses() == [19]
  predictor.fault(12, :on_its_way, everywhere)
  expect predictor.guesses() == [20, 21]
}

test "an interruption is not guessed from, and costs the scan nothing" {
  var predictor = scanning()
  predictor.fault(5000, :absent, everywhere)
  expect predictor.guesses() == []
  predictor.fault(11, :here, everywhere)
  expect predictor.guesses() == [19]
}

test "losing the majority withdraws the guesses that weren't yet asked for" {
  var predictor = scanning()
  predictor.fault(11, :here, everywhere)
  for i in 1..=8 { predictor.fault(1000 * i * i, :absent, everywhere) }
  expect predictor.trend() is none
  expect predictor.guesses() == [] and predictor.current_reach() == 4
}

test "leaving guesses behind halves the reach" {
  var predictor = scanning()
  for page in [500, 501] { predictor.fault(page, :absent, everywhere) }
  expect predictor.guesses() == [502, 503, 504, 505]
}

test "skipping guesses halves the reach" {
  var predictor = scanning()
  predictor.fault(15, :here, everywhere)
  expect predictor.current_reach() == 4
}

test "a guess that was evicted halves the reach" {
  var predictor = scanning()
  predictor.fault(11, :absent, everywhere)
  expect predictor.current_reach() == 4
}

test "pages that aren't absent are passed over, and aren't held against the reach" {
  var predictor = scanning()
  for page in [500, 501] { predictor.fault(page, :absent, everywhere) }
  expect predictor.next_guess(page => page == 504) == 504
  predictor.fault(504, :here, everywhere)
  expect predictor.current_reach() == 4
}

// The comment on Scan says why it doesn't remember which of the pages ahead were guesses.
test "a page that was passed over is taken for a guess when the task faults on it" {
  var predictor = scanning()
  for page in [500, 501] { predictor.fault(page, :absent, everywhere) }
  expect predictor.next_guess(page => page == 503) == 503
  expect predictor.next_guess(page => page == 503) is none and predictor.current_reach() == 4

  var skipping = copy predictor
  skipping.fault(504, :here, everywhere)
  expect skipping.current_reach() == 4
  predictor.fault(502, :absent, everywhere)
  expect predictor.current_reach() == 2
}

test "a fault that's on the old scan and starts a new one counts once toward a trial" {
  var predictor = after_misses([96, 97, 98, 99, 100])
  expect predictor.guesses() == [101]

  // Page 102 is the old scan's next, and gives a stride of -3 its majority.
  for page in [101, 111, 108, 105, 102, 99, 96, 93, 90, 87, 84] {
    predictor.fault(page, :absent, everywhere)
    expect predictor.current_reach() == 0
  }

  predictor.fault(81, :absent, everywhere)
  expect predictor.guesses() == [78]
}

test "guesses stop at the ends of the region, and of all pages" {
  region = Region { first: 10, end: 14 }
  top = page_count - 1
  var predictors = [
    after_misses([10, 11, 12, 13], region),
    after_misses([13, 12, 11, 10], region),
    after_misses([3, 2, 1, 0]),
    after_misses([top - 3, top - 2, top - 1, top]),
    after_misses([0, top / 3, top / 3 * 2, top]),
  ]

  for edit predictor in predictors {
    expect predictor.trend() is not none and predictor.guesses() == []
  }
}

test "unmapping stops a scan only if it's in the scan's way" {
  var predictor = after_misses([0, 1, 2, 3], Region { first: 0, end: 10 })
  var other = copy predictor
  predictor.unmap(Region { first: 4, end: 5 })
  expect predictor.guesses() == []
  for (first, end) in [(10, 20), (0, 4), (5, 6)] { other.unmap(Region { first, end }) }
  expect other.guesses() == [4]
}

type Move = Int where -2 <= it <= 9

test "the short ways leave it as `fault` and `next_guess` do" (moves: List<(Move, Bool)>) {
  var quick = scanning(), plain = scanning(), page = 10
  for (move, is_guessing) in moves {
    page = max(page + if move > 3 { 1 } else { move }, 0)
    plain.fault(page, :here, everywhere)
    if quick.is_steady_at(page) and quick.can_step(page) {
      quick.step(page)
    } else {
      quick.fault(page, :here, everywhere)
    }

    if is_guessing {
      expect quick.candidate() == plain.next_guess(_ => true)
      if quick.candidate() is not none { quick.guess_candidate() }
    }

    expect quick == plain
  }
}

// This only compiles for a type that owns no memory, so that every value of it has the same size.
fn fixed_size<T: Plain>(value: T) -> Int? { bytes.memory_size(value) }

test "its size is fixed, and tiny" { expect fixed_size(scanning()) is some(size) and size < 500 }
