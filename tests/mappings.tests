// Runs tasks whose mappings have holes, or change, on the default link.

import prefetch { Options, Pager, Refusal, Region, Report, Touch }
import ./helpers { add_mapped_task, sent_until, touch_slowly, with_one_task }

test "guesses stop at a hole that the stride would step over, but not where mappings touch" {
  has_hole = each(true, false)
  var pager = Pager.new(Options { frames: 4096 })
  task = add_mapped_task(edit pager, Region { first: 0, end: 14 })
  pager.map(task, Region { first: if has_hole { 15 } else { 14 }, end: 100 })
  touch_slowly(edit pager, task, [0, 4, 8, 12])
  sent = sent_until(edit pager, 100_000)
  if has_hole { expect sent == [] } else { expect sent == [(16, 30_800)] }
}

test "guesses go on into a newly mapped region only after the next fault" {
  var pager = Pager.new(Options { frames: 4096 })
  task = add_mapped_task(edit pager, Region { first: 0, end: 4 })
  touch_slowly(edit pager, task, [0, 1, 2, 3])
  pager.map(task, Region { first: 4, end: 100 })
  expect sent_until(edit pager, 40_000) == []
  expect pager.touch(task, 4, 40_000) == Touch { outcome: :miss, ready_at: 44_800 }
  expect sent_until(edit pager, 50_000) == [(5, 40_800)]
}

test "a page that's unmapped on its way still arrives, and is refused until it's mapped again" {
  var (pager, task) = with_one_task()
  page_7 = Region { first: 7, end: 8 }
  _ = pager.touch(task, 7, 0)
  pager.unmap(task, page_7)
  pager.advance(10_000)
  expect pager.touch(task, 7, 5) fails :not_mapped(7)
  expect "{Refusal.not_mapped(7)}" == "the task hasn't mapped page 7"

  pager.map(task, page_7)
  expect pager.touch(task, 7, 5) fails :time_went_back
  expect "{Refusal.time_went_back}" == "the time is earlier than that of an earlier call"
  expect pager.touch(task, 7, 10_000) == Touch { outcome: :hit, ready_at: 10_000 }
  expect pager.report() == Report { touches: 2, misses: 1 }
}
