// What the tests of the pager have in common.

import prefetch {
  Fetch, FrameCount, NamingRefusal, Options, Page, Pager, Region, StreamCount, TaskId, Time, Touch,
}
import random

pub const usual_region = Region { first: 0, end: 1 << 30 }

pub fn add_mapped_task(
  edit pager: Pager,
  region: Region = usual_region,
  streams: StreamCount = 1,
) -> TaskId {
  task = pager.add_task(streams)
  pager.map(task, region)
  task
}

pub fn with_one_task(frames: FrameCount = 4096, max_reach: Size = 32) -> (Pager, TaskId) {
  var pager = Pager.new(Options { frames, max_reach })
  task = add_mapped_task(edit pager)
  (pager, task)
}

// Touches these pages at 0, 10,000, 20,000 and so on.
pub fn touch_slowly(edit pager: Pager, task: TaskId, pages: [Page]) {
  for i, page in pages { _ = pager.touch(task, page, i * 10_000) }
}

// A task that touches a page at `now`, waits for it, and works on it before it touches the next.
pub data Reader { task: TaskId, work: Int = 1000, now: Time = 0, waited: Int = 0 }

pub fn Reader.read(edit self, edit pager: Pager, page: Page) -> Touch {
  touch = pager.touch(@task, page, @now)
  @waited += touch.ready_at - @now
  @now = touch.ready_at + @work
  touch
}

pub fn Reader.read_all(edit self, edit pager: Pager, pages: [Page]) {
  for page in pages { _ = @read(edit pager, page) }
}

// Advances to `now`, and returns the fetches that are sent. All of them have to be guesses.
pub fn guesses_until(edit pager: Pager, now: Time) -> List<Fetch> {
  var guesses = List<Fetch>()
  pager.advance_watching(now, event => {
    expect event is not :fault(_)
    if event is :guess(fetch) { guesses.push(fetch) }
  })

  guesses
}

// The same, with just each page and when it's sent.
pub fn sent_until(edit pager: Pager, now: Time) -> List<(Int, Int)> {
  guesses_until(edit pager, now).map(fetch => (fetch.page, fetch.sent_at))
}

pub fn try_naming(edit pager: Pager, task: TaskId, page: Page) -> NamingRefusal? {
  pager.name_page(task, page) catch refusal { return refusal }
  none
}

pub fn pick(edit rng: random.Rng, choices: [Int]) -> Int { choices[rng.below(choices.size)] }
