import ./tests/helpers { Reader, add_mapped_task, guesses_until }

// A page takes 10 to send, and arrives 110 after that began.
fn small_options(frames: memory.FrameCount = 1000) -> Options {
  Options { frames, transfer: 10, latency: 100 }
}

test "a missing page makes the task wait once" {
  var pager = Pager.new(small_options())
  task = add_mapped_task(edit pager)
  expect pager.touch(task, 7, 0) == Touch { outcome: :miss, ready_at: 110 }
  expect pager.touch(task, 7, 110) == Touch { outcome: :hit, ready_at: 110 }
  expect pager.report() == Report { touches: 2, misses: 1 }
}

test "two tasks share one fetch of a page" {
  var pager = Pager.new(small_options())
  (first, second) = (add_mapped_task(edit pager), add_mapped_task(edit pager))
  expect pager.touch(first, 7, 0) == Touch { outcome: :miss, ready_at: 110 }
  expect pager.touch(second, 7, 109) == Touch { outcome: :shared_wait, ready_at: 110 }
  expect pager.task_report(second) == Report { touches: 1 }
}

test "an evicted page is fetched again" {
  var pager = Pager.new(small_options(frames: 1))
  task = add_mapped_task(edit pager)
  for i, page in [1, 2, 1] { expect pager.touch(task, page, i * 110).outcome == :miss }
}

test "a refused touch changes nothing" {
  var pager = Pager.new(small_options())
  (task, stranger) = (add_mapped_task(edit pager), pager.add_task())
  _ = pager.touch(task, 7, 50)
  pager.unmap(task, Region { first: 7, end: 8 })
  var before = copy pager
  expect pager.touch(task, 7, 500) fails :not_mapped(7)
  expect pager.touch(stranger, 8, 500) fails :not_mapped(8)
  expect pager.touch(task, 8, 49) fails :time_went_back
  expect pager.tasks == before.tasks and pager.line == before.line
  expect pager.link.now == 50 and pager.link.idle_at() == before.link.idle_at()

  // A Memory has no `==`, so it's compared by what the pages are found to be.
  pager.map(task, Region { first: 7, end: 8 })
  before.map(task, Region { first: 7, end: 8 })
  for page in 7..=8 {
    expect pager.touch(task, page, 50) == before.touch(task, page, 50)
  }
}

// Has a task read these pages, starting from the pager's own time. Returns the time at the end.
fn Pager.walk(edit self, task: TaskId, pages: [Page], work: Int) -> Time {
  var reader = Reader { task, work, now: @link.now }
  reader.read_all(edit self, pages)
  reader.now
}

test "a guess is late, useful or wasted" {
  var pager = Pager.new(small_options(frames: 4))
  task = add_mapped_task(edit pager)
  expect pager.walk(task, [0, 1, 2, 3], work: 0) == 440

  // Page 4 was sent just behind page 3.
  expect pager.touch(task, 4, 440) == Touch { outcome: :late_guess, ready_at: 450 }
  expect pager.touch(task, 5, 1000) == Touch { outcome: :useful_guess, ready_at: 1000 }
  expect pager.touch(task, 5, 1000).outcome == :hit
  pager.advance(2000)
  expect pager.report() == Report { touches: 7, misses: 4, guesses: 4, useful: 1, late: 1 }
  expect pager.report().pending() == 2 and pager.report().settled().wasted == 2

  _ = pager.walk(task, [900, 70, 500, 20, 4000, 310, 55], work: 1)
  expect pager.report().wasted == 2 and pager.report().pending() == 0
}

test "a guess counts for its own task, whoever uses it" {
  var pager = Pager.new(small_options())
  (scanner, other) = (add_mapped_task(edit pager), add_mapped_task(edit pager))
  _ = pager.walk(scanner, [0, 1, 2, 3], work: 0)
  expect pager.touch(other, 4, 440).outcome == :late_guess
  expect pager.touch(scanner, 4, 441).outcome == :shared_wait
  expect pager.task_report(scanner).late == 1
  expect pager.task_report(other) == Report { touches: 1 }
}

test "a real fault goes first, even at the very moment that the link falls idle" {
  var pager = Pager.new(small_options())
  (scanner, other) = (add_mapped_task(edit pager), add_mapped_task(edit pager))
  _ = pager.walk(scanner, [0, 1, 2, 3], work: 0)  // Page 3 is sent from 330 to 340.
  expect pager.touch(other, 900, 335).ready_at == 450
  expect pager.touch(other, 700, 350).ready_at == 460
  expect guesses_until(edit pager, 999)
    == [Fetch { task: scanner, page: 4, sent_at: 360, arrives_at: 470 }]
}

test "a guess that hasn't been sent is dropped when its page is unmapped" {
  var pager = Pager.new(small_options())
  task = add_mapped_task(edit pager)
  _ = pager.walk(task, [0, 1, 2, 3], work: 0)
  pager.unmap(task, Region { first: 4, end: 5 })
  expect guesses_until(edit pager, 999) == []
}

test "tasks keep their own trends, and take turns" {
  var pager = Pager.new(small_options())
  (up, down) = (add_mapped_task(edit pager), add_mapped_task(edit pager))
  for step in 0..5 {
    _ = pager.touch(up, 100 + step, step * 1000)
    _ = pager.touch(down, 900 - 3 * step, step * 1000)
  }

  expect guesses_until(edit pager, 9000).map(fetch => fetch.page) == [105, 885, 106, 882]
}

test "a long scan soon stops waiting, with or without interruptions" {
  is_interrupted = each(false, true)
  var pages = List<Page>()
  for page in 0..2000 {
    pages.push(page)
    if is_interrupted and page % 10 == 9 { pages.push(10_000 + page * 7919 % 80_000) }
  }

  var pager = Pager.new(small_options())
  task = add_mapped_task(edit pager)
  _ = pager.walk(task, pages, work: 20)
  counts = pager.report().settled()
  expect counts.misses == 4 + pages.size - 2000
  expect counts.late <= 10 and counts.wasted <= 32
}

test "guessing is withdrawn when memory is too small to keep the guesses" {
  var pager = Pager.new(small_options(frames: 1))
  (scanner, other) = (add_mapped_task(edit pager), add_mapped_task(edit pager))
  for step in 0..800 {
    _ = pager.touch(scanner, step, step * 1000)
    _ = pager.touch(other, 1000 + step * step % 9973, step * 1000 + 500)
  }

  // The fourth fault makes a guess. It then takes one to lose it, and eight or seven to earn the
  // next, so there are two trials in every 17 faults.
  counts = pager.task_report(scanner)
  expect counts.guesses == 94 and counts.wasted == 94
}

test "short scans waste no more if each one's region is then unmapped" {
  is_unmapping = each(false, true)
  var pager = Pager.new(small_options())
  task = pager.add_task()
  for first in 0..100_000 by 1000 {
    region = Region { first, end: first + 500 }
    pager.map(task, region)
    pager.advance(pager.walk(task, List.filled_by(12, i => first + i), work: 80))
    if is_unmapping { pager.unmap(task, region) }
  }

  expect pager.report().settled().wasted == 499
}

test "a scan that unmaps the pages behind it still stops waiting" {
  (stride, lag) = (each(1, -1, 3), each(0, 1, 50))
  var pager = Pager.new(small_options()), now = 0
  task = add_mapped_task(edit pager)
  for step in 0..2000 {
    page = 50_000 + step * stride
    now = pager.touch(task, page, now).ready_at + 20
    done = page - lag * stride
    pager.unmap(task, Region { first: done, end: done + 1 })
  }

  expect pager.report().misses == 4 and pager.report().late <= 10
}

test "a task has one stream and a nearness of 64 unless it asks, and a hit goes to no stream" {
  var pager = Pager.new(small_options())
  (one, two) = (pager.add_task(), pager.add_task(streams: 2))
  for (task, first) in [(one, 0), (two, 1000)] {
    pager.map(task, Region { first, end: first + 1000 })
    pager.advance(pager.walk(task, [first, first + 64, first + 129, first], work: 0))
  }

  expect pager.task_streams(one).map(stream => stream.faults) == [3]
  expect pager.task_streams(two).map(stream => stream.faults) == [2, 1]
}
