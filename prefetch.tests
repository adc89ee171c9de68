// A page takes 10 to send, and arrives 110 after that began.
fn small_options(frames: memory.FrameCount = 1000) -> Options {
  Options { frames, transfer: 10, latency: 100 }
}

fn Pager.add_mapped_task(edit self) -> TaskId {
  task = @add_task()
  @map(task, Region { first: 0, end: 100_000 })
  task
}

test "a missing page makes the task wait once" {
  var pager = Pager.new(small_options())
  task = pager.add_mapped_task()
  expect pager.touch(task, 7, 0) == Touch { outcome: :miss, ready_at: 110 }
  expect pager.touch(task, 7, 110) == Touch { outcome: :hit, ready_at: 110 }
  expect pager.report() == Report { touches: 2, misses: 1 }
}

test "two tasks share one fetch of a page" {
  var pager = Pager.new(small_options())
  (first, second) = (pager.add_mapped_task(), pager.add_mapped_task())
  expect pager.touch(first, 7, 0) == Touch { outcome: :miss, ready_at: 110 }
  expect pager.touch(second, 7, 109) == Touch { outcome: :shared_wait, ready_at: 110 }
  expect pager.task_report(second) == Report { touches: 1 }
}

test "an evicted page is fetched again" {
  var pager = Pager.new(small_options(frames: 1))
  task = pager.add_mapped_task()
  for i, page in [1, 2, 1] { expect pager.touch(task, page, i * 110).outcome == :miss }
}

test "a refused touch changes nothing" {
  var pager = Pager.new(small_options())
  (task, stranger) = (pager.add_mapped_task(), pager.add_task())
  _ = pager.touch(task, 7, 50)
  pager.unmap(task, Region { first: 7, end: 8 })
  before = copy pager
  expect pager.touch(task, 7, 500) fails :not_mapped(7)
  expect pager.touch(stranger, 8, 500) fails :not_mapped(8)
  expect pager.touch(task, 8, 49) fails :time_went_back
  expect pager == before
}
