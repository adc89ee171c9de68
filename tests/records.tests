// Runs a task that reads records, each of which is a few pages in a row.

import prefetch { Options, Page, Pager, Predictor, Region, Report }

const everything = Region { first: 0, end: 1 << 40 }

// Returns `count` records of `length` pages, which begin at 1,000, 2,000 and so on.
fn records(count: Size, length: Size) -> List<Page> {
  List.filled_by(count * length, i => 1000 * (i / length + 1) + i % length)
}

// The task works on each page for 1,000 ns. Returns its report, and how long it waited.
fn read_all(pages: [Page]) -> (Report, Int) {
  var pager = Pager.new(Options { frames: 4096 }), now = 0, waited = 0
  task = pager.add_task()
  pager.map(task, everything)
  for page in pages {
    ready_at = pager.touch(task, page, now).ready_at
    waited += ready_at - now
    now = ready_at + 1000
  }

  (pager.report(), waited)
}

test "one wasted guess doesn't stop the guessing for records of 9, 5 or 3 pages" {
  set_time_limit(120s)
  (length, misses, wait) =
    each((9, 20_017, 130_077_000), (5, 20_015, 134_057_400), (3, 20_011, 102_048_000))
  (report, waited) = read_all([0, 1, 2, 3] + records(10_000, length))
  expect report.misses == misses and waited == wait
  if length == 9 { expect report.useful == 59_988 and report.late == 9999 }
}

test "a caller with its own link gets a second trial after seven faults" {
  var predictor = Predictor.new(32), guesses = List<(Page, Page)>()
  for page in [0, 1, 2, 3] + records(2, 9) {
    predictor.fault(page, :absent, everything)
    while predictor.next_guess(_ => true) is some(guess) { guesses.push((page, guess)) }
  }

  expect guesses == [(3, 4), (1008, 1009), (2007, 2008)]
}
