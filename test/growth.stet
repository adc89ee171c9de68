// Runs loads that take a fraction of a second, but would take about a minute if the time for a call
// grew with their size.

import prefetch { Options, Pager, Region, TaskId }
import tasks

// Each task begins a scan, and touches a page as soon as it has the one before. So the link is
// never idle, and no task gets a turn to guess.
fn crowd() {
  count = 300_000
  var pager = Pager.new(Options { frames: 1 << 20 }), ids = List<TaskId>()
  for _ in 0..count { ids.push(pager.add_task()) }
  for id in ids { pager.map(id, Region { first: 0, end: 10 * count }) }

  var ready_at = List.filled(count, 0)
  for step in 0..5 {
    for number, id in ids {
      ready_at[number] = pager.touch(id, 10 * number + step, ready_at[number]).ready_at
    }
  }

  if pager.report().misses != 5 * count { panic("unexpected counts: {pager.report()}") }
}

// A task maps many small regions, and then unmaps them, each `step` regions on from the last.
fn many_regions(step: Int) {
  count = 400_000
  var pager = Pager.new(Options { frames: 100 })
  task = pager.add_task()
  pages = List.filled_by(count, i => 2 * (i * step).floor_mod(count))
  for page in pages { pager.map(task, Region { first: page, end: page + 1 }) }
  for i, page in pages {
    _ = pager.touch(task, page, i * 1000)
    pager.unmap(task, Region { first: page, end: page + 1 })
  }
}

fn main() {
  limits = tasks.Limits { cpu: :total(8s) }
  tasks.isolated(limits: limits, () => crowd())
  for step in [1, -1, 7919] { tasks.isolated(limits: limits, () => many_regions(step)) }
}
