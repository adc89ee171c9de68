// Runs the package at the size of a real machine, and at the ends of its ranges.

import prefetch { Options, Pager, Region, TaskId }

const last_page = (1 << 52) - 1
const last_time = 1 << 62

// 1,000 tasks with 200 regions each scan through more than 1 GiB of local memory.
fn many_tasks() {
  var pager = Pager.new(Options { frames: 1 << 18 }), tasks = List<TaskId>(), now = 0
  for number in 0..1000 {
    task = pager.add_task()
    for block in 0..200 {
      first = (number << 32) + block * 1000
      pager.map(task, Region { first, end: first + 500 })
    }

    tasks.push(task)
  }

  for offset in 0..500 {
    for number, task in tasks {
      _ = pager.touch(task, (number << 32) + 77_000 + offset, now)
      now += 2000
    }
  }

  // Each scan ends with its region, so no guess is left over.
  report = pager.report().settled()
  if (report.misses, report.useful, report.guesses) != (4000, 496_000, 496_000) {
    panic("unexpected counts: {report}")
  }
}

// 1,000 tasks each merge as many lists as they can have streams.
fn many_merges() {
  var pager = Pager.new(Options { frames: 1 << 19 }), tasks = List<TaskId>(), now = 0
  for number in 0..1000 {
    tasks.push(pager.add_task(streams: 8))
    for list in 0..8 {
      first = (number << 32) + list * 1000
      pager.map(tasks[number], Region { first, end: first + 500 })
    }
  }

  for step in 0..8 * 500 {
    for number, task in tasks {
      _ = pager.touch(task, (number << 32) + step % 8 * 1000 + step / 8, now)
      now += 2000
    }
  }

  report = pager.report().settled()
  if (report.misses, report.useful, report.guesses) != (8000 * 4, 8000 * 496, 8000 * 496) {
    panic("unexpected counts: {report}")
  }
}

// 100,000 tasks each name as many pages as can wait, and then touch them, three times over.
fn many_named_pages() {
  count = 100_000
  var pager = Pager.new(Options { frames: 8 * count }), tasks = List<TaskId>(), now = 0
  for _ in 0..count { tasks.push(pager.add_task()) }
  for task in tasks { pager.map(task, Region { first: 0, end: last_page + 1 }) }

  // The gaps between a task's pages keep changing, so its stream guesses nothing.
  for round in 0..3 {
    offsets = List.filled_by(8, i => (8 * round + i).pow(2))
    for number, task in tasks {
      for offset in offsets { pager.name_page(task, last_page - (number << 32) - offset) }
    }

    now += 8 * count * 800 + 4000
    for number, task in tasks {
      for offset in offsets {
        _ = pager.touch(task, last_page - (number << 32) - offset, now)
      }
    }
  }

  report = pager.report()
  if (report.misses, report.useful, report.guesses) != (0, 24 * count, 24 * count) {
    panic("unexpected counts: {report}")
  }
}

// Each page is far from any other, so there are too many blocks for the frames' short slots.
fn scattered() {
  frames = 100_000
  var pager = Pager.new(Options { frames, max_reach: 0 }), now = 0
  task = pager.add_task()
  pager.map(task, Region { first: 0, end: last_page + 1 })
  for i in 0..3 * frames { now = pager.touch(task, i << 33, now).ready_at }

  for i in reverse 0..3 * frames {
    touch = pager.touch(task, i << 33, now)
    if (touch.outcome == :hit) != (i >= 2 * frames) {
      panic("page {i} was wrongly kept or evicted")
    }

    now = touch.ready_at
  }
}

// The slowest link is given a long backlog of faults at the end of time.
fn extremes() {
  slowest = u32.max_value()
  most = 1 << 56
  var pager =
    Pager.new(Options { frames: most, transfer: slowest, latency: slowest, max_reach: most })
  task = pager.add_task()
  pager.map(task, Region { first: 0, end: last_page + 1 })
  for i in 0..100_000 {
    touch = pager.touch(task, last_page - (i << 35), last_time)
    if touch.ready_at != last_time + (i + 2) * slowest { panic("fault {i} is out of turn") }
  }
}

fn main() {
  many_tasks()
  many_merges()
  many_named_pages()
  scattered()
  extremes()
}
