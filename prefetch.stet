// A remote-memory pager that finds the majority stride in each task's recent faults, and fetches
// ahead over a simulated link. Times are nanoseconds on a clock that the caller moves.

pub module

import ./link { Link }
import ./memory { Entry, Memory }
import ./pages
import ./predictor
import ./regions { Regions }
import ./report
import ./trend

pub type TransferTime = link.TransferTime

pub type FrameCount = memory.FrameCount

pub type Gap = pages.Gap

pub type Page = pages.Page
pub type Region = pages.Region
pub type Time = link.Time
pub type Report = report.Report

// For a pager with a link and a memory of its own.
pub type Predictor = predictor.Predictor
pub type Found = predictor.Found
pub type Majority = trend.Majority

// The defaults are for pages of 4 KiB, on a link of about 40 Gbit/s.
pub data Options {
  frames: memory.FrameCount,  // How many pages fit in local memory.
  transfer: link.TransferTime = 800,  // How long the link is busy with each page.
  latency: u32 = 4000,  // How much longer the page takes to arrive.
  max_reach: Size = 32,  // The most strides to guess ahead of a task. Zero turns guessing off.
}

// Use an id only with the pager that it came from.
pub type TaskId { index: u32 }
pub TaskId is Equal

// What a touch found.
pub type Outcome =
  | hit           // The page was here.
  | useful_guess  // It was here because of a guess, and this is its first touch.
  | late_guess    // It was on its way because of a guess, and this is its first touch.
  | shared_wait   // It was on its way, and an earlier touch was already waiting for it.
  | miss          // It had to be fetched.

// The task can go on at `ready_at`. Nothing that happens later changes that time.
pub data Touch { outcome: Outcome, ready_at: Int }

// A call that's refused changes nothing.
pub type Refusal = not_mapped(Page) | time_went_back

Refusal is Shown {
  fn text(self) -> Text {
    match self {
      :not_mapped(page) => "the task hasn't mapped page {page}"
      :time_went_back => "the time is earlier than that of an earlier call"
    }
  }
}

type Task { regions: Regions, report: Report = Report {} }

pub type Pager { link: Link, memory: Memory, tasks: List<Task> }

pub fn Pager.new(options: Options) -> Pager {
  Pager {
    link: Link.new(options.transfer, options.latency),
    memory: Memory.new(options.frames),
    tasks: [],
  }
}

// Adds a task, with nothing mapped.
pub fn Pager.add_task(edit self) -> TaskId {
  @tasks.push(Task { regions: Regions.new() })
  TaskId { index: u32(@tasks.size - 1) }
}

// Lets a task touch these pages. Tasks that map the same page share it.
pub fn Pager.map(edit self, task: TaskId, region: Region) { @tasks[task.index].regions.add(region) }

// Takes pages away from a task. Any that are here stay until they're evicted.
pub fn Pager.unmap(edit self, task: TaskId, region: Region) {
  @tasks[task.index].regions.remove(region)
}

// Moves the clock to `now`, and has a task touch a page.
pub fn Pager.touch(edit self, task: TaskId, page: Page, now: Time) -> Touch fails Refusal {
  _ = @tasks[task.index].regions.around(page) else fail :not_mapped(page)
  @advance(now)
  @tasks[task.index].report.touches += 1

  if edit @memory.get(page) is some(entry) {
    if entry.arrives_at > now {
      return Touch { outcome: :shared_wait, ready_at: entry.arrives_at }
    }

    entry.is_marked = true
    return Touch { outcome: :hit, ready_at: now }
  }

  trip = @link.queue_fault()
  @memory.add(page, Entry { arrives_at: trip.arrives_at, guesser: none })
  @tasks[task.index].report.misses += 1
  Touch { outcome: :miss, ready_at: trip.arrives_at }
}

// Moves the clock to `now` without a touch.
pub fn Pager.advance(edit self, now: Time) fails Refusal {
  if now < @link.now { fail :time_went_back }

  @link.wait_until(now)
  @memory.receive(now, (_, _) => {})
}

pub fn Pager.task_report(self, task: TaskId) -> Report { @tasks[task.index].report }

// Adds up the reports of all the tasks.
pub fn Pager.report(self) -> Report {
  var total = Report {}
  for task in @tasks { total = total.plus(task.report) }
  total
}
