// Runs a task that reads records, each of which is a few pages in a row.

import prefetch { Options, Page, Pager, Predictor, Region, StreamCount }
import ./helpers { Reader, add_mapped_task }

const everything = Region { first: 0, end: 1 << 40 }

// Returns `count` records of `length` pages, which begin at 1,000, 2,000 and so on.
fn records(count: Size, length: Size) -> List<Page> {
  List.filled_by(count * length, i => 1000 * (i / length + 1) + i % length)
}

test "one wasted guess doesn't stop the guessing for records of 9, 5 or 3 pages" {
  set_time_limit(120s)
  (length, misses, wait) =
    each((9, 20_017, 130_077_000), (5, 20_015, 134_057_400), (3, 20_011, 102_048_000))
  var pager = Pager.new(Options { frames: 4096 })
  var reader = Reader { task: add_mapped_task(edit pager, everything) }
  reader.read_all(edit pager, [0, 1, 2, 3] + records(10_000, length))
  report = pager.report()
  expect report.misses == misses and reader.waited == wait
  if length == 9 { expect report.useful == 59_988 and report.late == 9999 }
}

test "a caller with its own link gets a second trial after seven faults" {
  var predictor = Predictor.new(32), guesses = List<(Page, Page)>()
  for page in [0, 1, 2, 3] + records(2, 9) {
    predictor.fault(page, :absent, everything)
    while predictor.next_guess(_ => true) is some(guess) { guesses.push((page, guess)) }
  }

  expect guesses == [(3, 4), (1008, 1009), (2007, 2008)]
}

type Length = Int where 3 <= it <= 20
type Stride = Int where -5 <= it <= 5 and it != 0
type Skipped = Int where 1 <= it <= 200
type Few = Int where 0 <= it <= 20

// After scans of these lengths, a task reads records that are `skipped` strides apart. Given time,
// it has to use a guess in every record.
fn expect_recovery(
  scans: [Few],
  length: Length,
  stride: Stride,
  skipped: Int,
  streams: StreamCount,
) {
  var pager = Pager.new(Options { frames: 4096 })
  var reader = Reader { task: add_mapped_task(edit pager, everything, streams) }
  for number, scan in scans {
    reader.read_all(edit pager, List.filled_by(scan, i => 1000 * number + i))
  }

  for record in 0..30 * streams {
    first = (1 << 30) + record * (length + skipped) * stride
    misses = pager.report().misses
    reader.read_all(edit pager, List.filled_by(length, i => first + i * stride))
    if record >= 25 * streams { expect pager.report().misses - misses < length }
  }
}

test "guessing comes back for records of any length, at any point on the way to a trial" {
  expect_recovery([4, each(0..=20)], each(3..=20), 1, 1000, 1)
}

test "guessing comes back for any records, whatever came before" (
  scans: List<Few>,
  length: Length,
  stride: Stride,
  skipped: Skipped,
  streams: StreamCount,
) {
  expect_recovery(scans, length, stride, skipped, streams)
}
