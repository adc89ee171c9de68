// Runs loads that take a fraction of a second, but would take about a minute if the time for a call
// grew with their size.

import prefetch { Options, Pager, Region, TaskId }
import tasks

// Each task begins a scan, and touches a page as soon as it has the one before. So the link is
// never idle, and no task gets a turn to guess.
fn crowd() {
  count = 300_000
  var pager = Pager.new(Options { frames: 1 << 20 }), ids = List<TaskId>()
  for _ in 0..count { ids.push(pager.add_task()) }
  for id in ids { pager.map(id, Region { first: 0, end: 10 * count }) }

  var ready_at = List.filled(count, 0)
  for step in 0..5 {
    for number, id in ids {
      ready_at[number] = pager.touch(id, 10 * number + step, ready_at[number]).ready_at
    }
  }

  if pager.report().misses != 5 * count { panic("unexpected counts: {pager.report()}") }
}

fn main() {
  limits = tasks.Limits { cpu: :total(8s) }
  tasks.isolated(limits: limits, () => crowd())
}
