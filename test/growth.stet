// Runs loads that take a fraction of a second, but would take about a minute if the time for a call
// grew with their size.

import prefetch { Options, Pager, Region, Report, TaskId }
import tasks

// Each task begins a scan, and touches a page as soon as it has the one before. So the link is
// never idle, and no task gets a turn to guess.
fn crowd() {
  count = 300_000
  var pager = Pager.new(Options { frames: 1 << 20 }), ids = List<TaskId>()
  for _ in 0..count { ids.push(pager.add_task()) }
  for id in ids { pager.map(id, Region { first: 0, end: 10 * count }) }

  var ready_at = List.filled(count, 0)
  for step in 0..5 {
    for number, id in ids {
      ready_at[number] = pager.touch(id, 10 * number + step, ready_at[number]).ready_at
    }
  }

  if pager.report().misses != 5 * count { panic("unexpected counts: {pager.report()}") }
}

// A task maps many small regions, and then unmaps them, each `step` regions on from the last.
fn many_regions(step: Int) {
  count = 400_000
  var pager = Pager.new(Options { frames: 100 })
  task = pager.add_task()
  pages = List.filled_by(count, i => 2 * (i * step).floor_mod(count))
  for page in pages { pager.map(task, Region { first: page, end: page + 1 }) }
  for i, page in pages {
    _ = pager.touch(task, page, i * 1000)
    pager.unmap(task, Region { first: page, end: page + 1 })
  }
}

// A task reads chunks of 16 pages, newest first. Each chunk's scan looks ahead over pages that are
// all here, as far as its reach allows, and its late guesses keep widening that.
fn chunks_with_a_huge_reach() {
  var pager = Pager.new(Options { frames: 1 << 20, max_reach: 1 << 20 }), now = 0, waited = 0
  task = pager.add_task()
  pager.map(task, Region { first: 0, end: 1 << 40 })
  for i in 0..1_000_000 {
    ready_at = pager.touch(task, 100_000_000 - (i / 16 + 1) * 16 + i % 16, now).ready_at
    waited += ready_at - now
    now = ready_at + 100
  }

  Report { misses, guesses, late, .. } = pager.report()
  reach = pager.task_streams(task)[0].reach
  if (misses, guesses, late, waited, reach) != (125_002, 875_010, 874_998, 1_212_514_600, 4096) {
    panic("unexpected counts: {pager.report()}, a wait of {waited} and a reach of {reach}")
  }
}

fn main() {
  limits = tasks.Limits { cpu: :total(8s) }
  tasks.isolated(limits: limits, () => crowd())
  for step in [1, -1, 7919] { tasks.isolated(limits: limits, () => many_regions(step)) }
  tasks.isolated(limits: limits, () => chunks_with_a_huge_reach())
}
