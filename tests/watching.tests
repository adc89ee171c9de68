// Mixes plain calls with watching ones, on the default link.

import prefetch { Event, Fetch, Pager, TaskId }
import ./helpers { touch_slowly, with_one_task }

// Pages 10 and 500 have the two frames, page 90 arrives at 34,800, and two named pages are waiting.
fn busy_pager() -> (Pager, TaskId) {
  var (pager, task) = with_one_task(frames: 2)
  touch_slowly(edit pager, task, [10, 500, 10, 90])
  for page in [7000, 3000] { pager.name_page(task, page) }
  (pager, task)
}

test "a watcher is told of its own call's events in order, and of no others" {
  var (pager, task) = busy_pager()
  var events = List<Event>()
  expect pager.touch_watching(task, 10, 36_000, event => events.push(event)).outcome == :miss
  expect events == [
    :guess(Fetch { task, page: 7000, sent_at: 30_800, arrives_at: 35_600 }),
    :guess(Fetch { task, page: 3000, sent_at: 31_600, arrives_at: 36_400 }),
    :evicted(500),
    :evicted(10),
    :fault(Fetch { task, page: 10, sent_at: 36_000, arrives_at: 40_800 }),
  ]

  events.clear()
  expect pager.advance_watching(35_999, event => events.push(event)) fails :time_went_back
  pager.advance_watching(36_000, event => events.push(event))
  expect events == []
}

test "a watcher isn't told of what happened in a plain advance" {
  var (pager, task) = busy_pager()
  var events = List<Event>()
  pager.advance(35_000)
  expect pager.touch_watching(task, 10, 36_000, event => events.push(event)).outcome == :miss
  expect events
    == [:evicted(10), :fault(Fetch { task, page: 10, sent_at: 36_000, arrives_at: 40_800 })]
}
