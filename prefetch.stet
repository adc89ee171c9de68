// A remote-memory pager that finds the majority stride in each task's recent faults, and fetches
// ahead over a simulated link. Times are nanoseconds on a clock that the caller moves.
//
// This file has the public types and calls, with their claims. The work is done in pager/.
// The calls can't be inline, or an importer's `stet check` would go through all of their code again
// for each call in its source. Their helpers mostly are, for speed.

pub module

part pager/touching, pager/clock, pager/guessing, pager/requesting, pager/terms

must only panic explicitly
must terminate

import ./block { Slot }
import ./line { Line, Place }
import ./link { Link }
import ./memory { Memory, Visit }
import ./named_pages { NamedPages, dropping_from_an_end, is_end_of, most_named, without }
import ./page_table { Hint }
import ./pages
import ./predictor
import ./regions { Regions }
import ./report
import ./streams { default_nearness }
import ./trend

pub type Page = pages.Page
pub type Gap = pages.Gap
pub type Region = pages.Region
pub type Time = link.Time
pub type TransferTime = link.TransferTime
pub type FrameCount = memory.FrameCount
pub type Report = report.Report
pub type StreamCount = streams.StreamCount
pub type Nearness = streams.Nearness
pub type StreamSummary = streams.StreamSummary

// For a pager with a link and a memory of its own.
pub type Predictor = predictor.Predictor
pub type Streams = streams.Streams
pub type Found = predictor.Found
pub type Majority = trend.Majority

// The defaults are for pages of 4 KiB, on a link of about 40 Gbit/s.
pub data Options {
  frames: FrameCount,            // How many pages fit in local memory.
  transfer: TransferTime = 800,  // How long the link is busy with each page.
  latency: u32 = 4000,           // How much longer the page takes to arrive.
  // The most strides that a stream may guess ahead. Zero leaves only named pages, and more than
  // 4,096 acts as 4,096.
  max_reach: Size = 32,
}

// Use an id only with the pager that it came from.
pub type TaskId { index: u32 }
pub TaskId is Equal

// What a touch found.
pub type Outcome =
  | hit           // The page was here.
  | useful_guess  // It was here because of a guess, and this is its first touch.
  | late_guess    // It was on its way because of a guess, and this is its first touch.
  | shared_wait   // It was on its way, and an earlier touch was already waiting for it.
  | miss          // It had to be fetched.

// The task can go on at `ready_at`. Nothing that happens later changes that time.
pub data Touch { outcome: Outcome, ready_at: Int }

// A call that's refused changes nothing.
pub type Refusal = not_mapped(Page) | time_went_back

Refusal is Shown {
  fn text(self) -> Text {
    match self {
      :not_mapped(page) => "the task hasn't mapped page {page}"
      :time_went_back => "the time is earlier than that of an earlier call"
    }
  }
}

// This is apart from Refusal, so that a `match` on a touch's refusal needs no case for naming.
pub type NamingRefusal = not_mapped(Page) | too_many_waiting

NamingRefusal is Shown {
  fn text(self) -> Text {
    match self {
      :not_mapped(page) => Refusal.not_mapped(page).text()
      :too_many_waiting => "the task already has {most_named} named pages waiting"
    }
  }
}

// A request for a page, on behalf of a task.
pub data Fetch { task: TaskId, page: Page, sent_at: Int, arrives_at: Int }

// A real fault's fetch is reported as it's queued, and a guess as it's sent.
pub type Event = fault(Fetch) | guess(Fetch) | evicted(Page)

type Task {
  regions: Regions,
  streams: Streams,
  report: Report = Report {},  // The memory counts the wasted guesses.
  place: Place = Place.new(),
  last_step: Hint = Hint.new(),
  last_guess: Hint = Hint.new(),
  named: NamedPages = NamedPages.new(),
}
  claim every page: Page {
    if @streams.may_guess(page) { @regions.has(page) }
  }
  claim every page in @named.waiting { @regions.has(page) }

pub type Pager {
  link: Link,
  memory: Memory,
  max_reach: Size,
  tasks: List<Task>,
  line: Line,                // Tasks take turns at the idle link, one page each.
  events: List<Event> = [],  // Those of the latest watching call. Its room is used again.
}
  claim @memory.all_arrive_by(@link.last_arrival())
  claim every task in @tasks { task.streams.max_reach() == min(@max_reach, 4096) }
  claim @tasks.size == @memory.task_count() <= 1 << 32 and @line.is_for_tasks(@tasks.size)
  claim are_guesses_counted(@tasks, @memory)
  claim every pub method { @options() == (old self).options() }

  // A page that has been requested is on its way until the time that it was to arrive.
  claim every method {
    @link.now >= old @link.now and @memory.still_awaits(old @memory, @link.now)
  }

  // Between calls, the plan has room for every eviction that's put off. Reports depend on that.
  claim every pub method {
    if not (old @memory).is_overdue(old @link.now) { not @memory.is_overdue(@link.now) }
  }

  // Nothing but `map` and `unmap` changes what any task has mapped.
  claim every pub method except [map, unmap] { @maps_same_as(old self) }

  // Unless they're unmapped or touched, named pages stop waiting only oldest first, and the rest
  // keep their order.
  claim every pub method except [name_page, unmap, touch, touch_watching] {
    @keeps_named_but_oldest(old self)
  }

pub fn Pager.new(options: Options) -> Pager {
  claim result.options() == options and not result.memory.is_overdue(result.link.now)

  Pager {
    link: Link.new(options.transfer, options.latency),
    memory: Memory.new(options.frames),
    max_reach: options.max_reach,
    tasks: [],
    line: Line.new(),
  }
}

// Adds a task, with nothing mapped. Give it a stream for each scan or lookup that it makes in turn.
pub fn Pager.add_task(
  edit self,
  streams: StreamCount = 1,
  nearness: Nearness = default_nearness,
) -> TaskId {
  claim result.index == old @tasks.size and @tasks.size == old @tasks.size + 1
  claim @tasks[result.index].streams == Streams.new(@max_reach, streams, nearness)

  index = u32.of(@tasks.size) else panic("the pager has no task ids left")
  @tasks.push(Task { regions: Regions.new(), streams: Streams.new(@max_reach, streams, nearness) })
  @memory.add_task()
  TaskId { index }
}

// Lets a task touch these pages. Tasks that map the same page share it.
pub fn Pager.map(edit self, task: TaskId, region: Region) {
  claim every owner: TaskId {
    every page: Page {
      @has_mapped(owner, page)
        == ((old self).has_mapped(owner, page) or (owner == task and region.has(page)))
    }
  }

  claim @keeps_scans_of(old self)

  @check_id(task)
  edit state = @tasks[task.index]
  state.regions.add(region)

  // The short way wouldn't tell a stream that its region has grown. Several streams never take it.
  state.streams.end_steadiness()
}

// Takes pages away from a task, as of the latest touch or advance. Any that are here or on their
// way stay until they're evicted. Any that it has named and that are still waiting are dropped.
pub fn Pager.unmap(edit self, task: TaskId, region: Region) {
  claim every owner: TaskId {
    every page: Page {
      @has_mapped(owner, page)
        == ((old self).has_mapped(owner, page) and not (owner == task and region.has(page)))
    }
  }

  claim @keeps_scans_of(old self)
  claim every i in 0..@tasks.size {
    @tasks[i].named.waiting
      == (old @tasks)[i].named.waiting.filter(page => not (i == task.index and region.has(page)))
  }

  @check_id(task)
  edit state = @tasks[task.index]
  state.regions.remove(region)
  state.streams.unmap(region)
  state.named.drop_region(region)
}

// Says that a task will soon need a page, as of the latest touch or advance. It's sent as a guess
// in one of the task's turns at the link, unless it's here or on its way by then, or the task has
// touched it.
pub fn Pager.name_page(edit self, task: TaskId, page: Page) fails NamingRefusal {
  claim if not (old self).has_mapped(task, page) {
    fails NamingRefusal.not_mapped(page)
  } else if (old @tasks)[task.index].named.waiting.size == 8 {
    fails NamingRefusal.too_many_waiting
  } else {
    succeeds
  }

  claim if fails { identical(self, old self) }

  // The clock, the link, the memory, the streams and the reports are all as they were.
  claim identical(self, Pager { ..old self, tasks: @tasks, line: @line })
  claim @keeps_regions_and_streams_of(old self) and every i in 0..@tasks.size {
    (now, was) = (@tasks[i], (old @tasks)[i])
    now.report == was.report
      and now.named.waiting
        == if succeeds and i == task.index { was.named.waiting + [page] } else { was.named.waiting }
  }

  @check_id(task)
  edit state = @tasks[task.index]
  if state.regions.around(page) is none { fail :not_mapped(page) }
  if state.named.is_full() { fail :too_many_waiting }

  state.named.add(page)
  @line.join(task.index, edit state.place, true)
}

// Moves the clock to `now`, and has a task touch a page. If the task has named that page and it's
// still waiting, it's dropped.
pub fn Pager.touch(edit self, task: TaskId, page: Page, now: Time) -> Touch fails Refusal {
  claim if succeeds {
    @has_served_touch(old self, task, page, now, result)
  } else {
    @has_refused_touch(old self, task, page, now)
  }

  @serve_touch(task, page, now, is_listed: false)
}

// Moves the clock to `now` without a touch. Guesses are sent and pages arrive in the meantime.
pub fn Pager.advance(edit self, now: Time) fails Refusal {
  claim Link.queue_fault never called  // A guess never takes a place in the faults' queue.
  claim @has_answered_advance(old self, now, succeeds)

  @move_clock(now, is_listed: false)
}

// This is `touch`, which also tells `watch` of each fetch and eviction, in order.
//
// An importer gets a copy of a watching call for each closure. It has to prove each copy's claims,
// and can't use any claim for its guards. So both calls leave their work to a function that takes
// no closure and isn't inline, and that lists the events for them.
pub fn Pager.touch_watching(
  edit self,
  task: TaskId,
  page: Page,
  now: Time,
  watch: fn(Event),
) -> Touch fails Refusal {
  claim if succeeds {
    @has_served_touch(old self, task, page, now, result)
  } else {
    @has_refused_touch(old self, task, page, now)
  }

  touch = @touch_listing(task, page, now)
  for event in @events { watch(event) }
  touch
}

// This is `advance`, which also tells `watch` of each fetch and eviction, in order.
pub fn Pager.advance_watching(edit self, now: Time, watch: fn(Event)) fails Refusal {
  claim Link.queue_fault never called
  claim @has_answered_advance(old self, now, succeeds)

  @advance_listing(now)
  for event in @events { watch(event) }
}

pub fn Pager.task_report(self, task: TaskId) -> Report {
  claim @tasks.get(task.index) is some(state)
    and result == Report { ..state.report, wasted: result.wasted }

  // What's pending is counted here from the pages themselves, and not by subtraction.
  claim result.guesses
    == result.useful + result.late + result.wasted + @memory.pending_for(task.index, @link.now)

  @check_id(task)
  counts = Report { ..@tasks[task.index].report, wasted: @memory.waste_of(task.index) }
  counts.plus(Report { wasted: @memory.foresee_waste(@link.now, task.index) })
}

// Describes each of a task's streams, in order.
pub fn Pager.task_streams(self, task: TaskId) -> List<StreamSummary> {
  @check_id(task)
  @tasks[task.index].streams.summaries()
}

// Adds up the reports of all the tasks.
pub fn Pager.report(self) -> Report {
  claim result.touches == @tasks.sum(task => task.report.touches)
    and result.misses == @tasks.sum(task => task.report.misses)
    and result.guesses == @tasks.sum(task => task.report.guesses)
    and result.useful == @tasks.sum(task => task.report.useful)
    and result.late == @tasks.sum(task => task.report.late)

  var total = Report { wasted: @memory.foresee_waste(@link.now, none) }
  for index, task in @tasks {
    total = total.plus(Report { ..task.report, wasted: @memory.waste_of(u32(index)) })
  }

  total
}

pub spec fn Pager.has_mapped(self, task: TaskId, page: Page) -> Bool {
  task.index < @tasks.size and @tasks[task.index].regions.has(page)
}

inline fn Pager.check_id(self, task: TaskId) {
  if task.index >= @tasks.size { panic("the task's id came from another pager") }
}
