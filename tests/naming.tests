// Runs tasks that name pages ahead, on the default link.

import prefetch {
  NamingRefusal, Options, Outcome, Page, Pager, Refusal, Region, Report, StreamSummary, TaskId,
  Touch,
}
import ./helpers { add_mapped_task, sent_until, touch_slowly, usual_region, with_one_task }

fn name_all(edit pager: Pager, task: TaskId, pages: [Page]) {
  for page in pages { pager.name_page(task, page) }
}

// The task's stream is then about to guess page 4, and the link is busy until 18,200.
fn begin_scan(edit pager: Pager, task: TaskId) {
  for page in 0..4 { _ = pager.touch(task, page, page * 5800) }
}

test "a named page is a useful or a late guess, whatever the maximum reach" {
  var (pager, task) = with_one_task(max_reach: each(32, 0))
  pager.name_page(task, 500)
  if each(true, false) {
    expect pager.touch(task, 500, 5000) == Touch { outcome: :useful_guess, ready_at: 5000 }
    expect pager.report() == Report { touches: 1, guesses: 1, useful: 1 }
  } else {
    expect pager.touch(task, 500, 3000) == Touch { outcome: :late_guess, ready_at: 4800 }
    expect pager.report() == Report { touches: 1, guesses: 1, late: 1 }
  }

  expect pager.task_streams(task).map(stream => stream.faults) == [1]
}

test "named pages go out in order, and are only counted once they're sent" {
  (frames, wasted) = each((4096, 0), (2, 1))
  var (pager, task) = with_one_task(frames)
  name_all(edit pager, task, [70, 10, 40])
  expect pager.report() == Report {}
  expect sent_until(edit pager, 10_000) == [(70, 0), (10, 800), (40, 1600)]
  expect pager.report() == Report { guesses: 3, wasted } and pager.report().pending() == 3 - wasted
  expect (pager.touch(task, 70, 10_000).outcome == :miss) == (frames == 2)
}

test "eight named pages can wait, and they teach the stream nothing" {
  var (pager, task) = with_one_task()
  name_all(edit pager, task, [10, 20, 30, 40, 50, 60, 70, 80])
  expect pager.name_page(task, 90) fails :too_many_waiting
  expect pager.name_page(task, 1 << 30) fails :not_mapped(1_073_741_824)
  expect sent_until(edit pager, 1) == [(10, 0)]
  pager.name_page(task, 90)
  expect sent_until(edit pager, 100_000) == List.filled_by(8, i => (20 + 10 * i, 800 + 800 * i))
  expect pager.task_streams(task)
    == [StreamSummary { faults: 0, latest_page: none, trend: none, reach: 1 }]
}

test "tasks take turns to send their named pages" {
  var (pager, first) = with_one_task()
  second = add_mapped_task(edit pager)
  name_all(edit pager, first, [1, 2, 3])
  name_all(edit pager, second, [101, 102])
  expect sent_until(edit pager, 10_000) == [(1, 0), (101, 800), (2, 1600), (102, 2400), (3, 3200)]
  expect pager.task_report(first).guesses == 3 and pager.task_report(second).guesses == 2
}

test "a named page goes after a real fault, and before a stream's guess" {
  var (pager, task) = with_one_task()
  begin_scan(edit pager, task)
  pager.name_page(task, 9000)
  expect sent_until(edit pager, 30_000) == [(9000, 18_200), (4, 19_000)]
}

test "a task that's waiting for a turn keeps its place when it names a page" {
  var (pager, first) = with_one_task()
  second = add_mapped_task(edit pager)
  _ = pager.touch(first, 7, 0)
  pager.name_page(second, 200)
  pager.name_page(first, 100)
  expect sent_until(edit pager, 10_000) == [(100, 800), (200, 1600)]
}

test "a named page that's here or on its way is dropped, and doesn't use up the turn" {
  var (pager, task) = with_one_task()
  begin_scan(edit pager, task)
  name_all(edit pager, task, [0, 3, 9000, 9000, 1])
  other = add_mapped_task(edit pager)
  name_all(edit pager, other, [9000, 600, 700])
  expect sent_until(edit pager, 30_000)
    == [(9000, 18_200), (600, 19_000), (4, 19_800), (700, 20_600)]
}

test "a named page that's touched before it's sent is a miss, and is fetched once" {
  var (pager, task) = with_one_task()
  pager.name_page(task, 500)
  expect pager.touch(task, 500, 0) == Touch { outcome: :miss, ready_at: 4800 }
  expect sent_until(edit pager, 10_000) == []
}

test "a page that's here when it's named is sent if it's evicted before its turn" {
  var (pager, task) = with_one_task(frames: 1)
  _ = pager.touch(task, 500, 0)
  _ = pager.touch(task, 7, 1000)  // This evicts page 500 at 5,800.
  _ = pager.touch(task, 90, 5500)
  pager.name_page(task, 500)
  expect pager.touch(task, 500, 7000) == Touch { outcome: :late_guess, ready_at: 11_100 }
}

test "unmapping a named page drops it at once, for that task alone" {
  var (pager, task) = with_one_task()
  other = add_mapped_task(edit pager)
  name_all(edit pager, task, [1, 20, 21, 22, 2, 23, 24, 25])
  pager.name_page(other, 21)
  pager.unmap(task, Region { first: 20, end: 25 })
  pager.name_page(task, 3)
  if each(false, true) { pager.map(task, usual_region) }
  expect sent_until(edit pager, 10_000).map(sent => sent.0) == [1, 21, 2, 25, 3]
}

test "naming has refusals of its own, so a match on a touch's needs no new case" {
  is_about_a_page = match Refusal.time_went_back {
    :not_mapped(_) => true
    :time_went_back => false
  }

  expect not is_about_a_page
  expect "{NamingRefusal.not_mapped(7)}" == "the task hasn't mapped page 7"
  expect "{NamingRefusal.too_many_waiting}" == "the task already has 8 named pages waiting"
}

test "a named page isn't fetched after the task has read it" {
  var pager = Pager.new(Options { frames: 2, latency: 0 })
  task = add_mapped_task(edit pager)
  pager.name_page(task, 500)
  for i, page in [500, 7, 90] { _ = pager.touch(task, page, 800 * i) }
  expect sent_until(edit pager, 10_000) == []
  expect pager.report() == Report { touches: 3, misses: 3 }
}

test "a named page whose turn comes before its touch is still sent" {
  var (pager, task) = with_one_task()
  pager.name_page(task, 500)
  expect pager.touch(task, 500, 1) == Touch { outcome: :late_guess, ready_at: 4800 }
}

test "a touch drops its page however often the task has named it, which frees those places" {
  var (pager, task) = with_one_task()
  name_all(edit pager, task, [10, 20, 10, 30, 40, 50, 60, 70])
  expect pager.touch(task, 10, 0).outcome == :miss
  name_all(edit pager, task, [80, 90])
  expect pager.name_page(task, 100) fails :too_many_waiting
  expect sent_until(edit pager, 100_000) == List.filled_by(8, i => (20 + 10 * i, 800 + 800 * i))
}

test "a touch drops a named page whatever it finds" {
  var (pager, task) = with_one_task()
  touch_slowly(edit pager, task, List.filled_by(50, page => page))
  (page, now, outcome) = each(
    (49, 490_000, Outcome.hit),
    (50, 500_000, Outcome.useful_guess),
    (9000, 500_000, Outcome.miss),
  )

  pager.advance(now)
  name_all(edit pager, task, List.filled(8, page))
  expect pager.touch(task, page, now).outcome == outcome
  name_all(edit pager, task, List.filled(8, page))
  expect pager.touch(task, page, now).outcome == if outcome == :miss { :shared_wait } else { :hit }
  name_all(edit pager, task, List.filled(8, page))
}

test "a task keeps its place in line when a touch drops its only named page" {
  var (pager, first) = with_one_task()
  second = add_mapped_task(edit pager)
  pager.name_page(first, 7)
  pager.name_page(second, 200)
  _ = pager.touch(first, 7, 0)
  pager.name_page(first, 100)
  expect sent_until(edit pager, 10_000) == [(100, 800), (200, 1600)]
}

test "another task's touch drops no named page, and nor does a refused one" {
  var (pager, task) = with_one_task()
  other = add_mapped_task(edit pager)
  pager.advance(5)
  name_all(edit pager, task, [10, 20, 10, 30, 40, 50, 60, 70])
  expect pager.touch(other, 10, 5).outcome == :miss
  expect pager.touch(task, 10, 4) fails :time_went_back
  expect pager.name_page(task, 80) fails :too_many_waiting
}

test "on a full link, pages that have been read don't hold a task's places" {
  var pager = Pager.new(Options { frames: 4096 }), tasks = List<TaskId>(), now = 0
  for _ in 0..8 { tasks.push(pager.add_task()) }
  for task in tasks { pager.map(task, Region { first: 0, end: 1 << 40 }) }

  var next_at = List.filled(8, 0), done = List.filled(8, 0)
  while next_at.find_min_by(time => time) is some(t) and done[t] < 1000 {
    i = done[t]
    now = next_at[t]
    ready_at = pager.touch(tasks[t], (t << 32) + 1000 * i * i, now).ready_at
    if i + 6 < 1000 { pager.name_page(tasks[t], (t << 32) + 1000 * (i + 6).pow(2)) }
    done[t] += 1
    next_at[t] = if done[t] < 1000 { ready_at + 1000 } else { Int.max_value() }
  }

  pager.advance(now + 1_000_000)
  expect pager.report() == Report { touches: 8000, misses: 8000 }
}

test "a named page that the stream is about to guess is sent once, and widens its reach" {
  var (pager, task) = with_one_task()
  touch_slowly(edit pager, task, [0, 1, 2, 3])
  pager.name_page(task, 4)
  expect sent_until(edit pager, 40_000) == [(4, 30_800)]
  expect pager.touch(task, 4, 40_000).outcome == :useful_guess
  expect pager.task_streams(task)[0].reach == 2
  expect sent_until(edit pager, 50_000) == [(5, 40_000), (6, 40_800)]
}

test "a named page counts for the task that named it, and is a fault of the first to touch it" {
  var (pager, first) = with_one_task()
  second = add_mapped_task(edit pager)
  pager.name_page(first, 500)
  expect pager.touch(second, 500, 5000).outcome == :useful_guess
  expect pager.touch(first, 500, 5000).outcome == :hit
  expect pager.task_report(first) == Report { touches: 1, guesses: 1, useful: 1 }
  expect pager.task_streams(first)[0].faults == 0
  expect pager.task_report(second) == Report { touches: 1 }
  expect pager.task_streams(second)
    == [StreamSummary { faults: 1, latest_page: 500, trend: none, reach: 1 }]
}
