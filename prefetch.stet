// A remote-memory pager that finds the majority stride in each task's recent faults, and fetches
// ahead over a simulated link. Times are nanoseconds on a clock that the caller moves.

pub module

must only panic explicitly
must terminate

import ./block { Slot }
import ./line { Line, Place }
import ./link { Link }
import ./memory { Memory, Visit }
import ./page_table { Hint }
import ./pages
import ./predictor
import ./regions { Regions }
import ./report
import ./streams { default_nearness }
import ./trend

// How many named pages a task can have waiting.
const most_named = 8

pub type Page = pages.Page
pub type Gap = pages.Gap
pub type Region = pages.Region
pub type Time = link.Time
pub type TransferTime = link.TransferTime
pub type FrameCount = memory.FrameCount
pub type Report = report.Report
pub type StreamCount = streams.StreamCount
pub type Nearness = streams.Nearness
pub type StreamSummary = streams.StreamSummary

// For a pager with a link and a memory of its own.
pub type Predictor = predictor.Predictor
pub type Streams = streams.Streams
pub type Found = predictor.Found
pub type Majority = trend.Majority

// The defaults are for pages of 4 KiB, on a link of about 40 Gbit/s.
pub data Options {
  frames: FrameCount,            // How many pages fit in local memory.
  transfer: TransferTime = 800,  // How long the link is busy with each page.
  latency: u32 = 4000,           // How much longer the page takes to arrive.
  // The most strides to guess ahead of a task. Zero leaves only named pages, and more than 4,096
  // acts as 4,096.
  max_reach: Size = 32,
}

// Use an id only with the pager that it came from.
pub type TaskId { index: u32 }
pub TaskId is Equal

// What a touch found.
pub type Outcome =
  | hit           // The page was here.
  | useful_guess  // It was here because of a guess, and this is its first touch.
  | late_guess    // It was on its way because of a guess, and this is its first touch.
  | shared_wait   // It was on its way, and an earlier touch was already waiting for it.
  | miss          // It had to be fetched.

// The task can go on at `ready_at`. Nothing that happens later changes that time.
pub data Touch { outcome: Outcome, ready_at: Int }

// A call that's refused changes nothing.
pub type Refusal = not_mapped(Page) | time_went_back

Refusal is Shown {
  fn text(self) -> Text {
    match self {
      :not_mapped(page) => "the task hasn't mapped page {page}"
      :time_went_back => "the time is earlier than that of an earlier call"
    }
  }
}

// This is apart from Refusal, so that a `match` on a touch's refusal needs no case for naming.
pub type NamingRefusal = not_mapped(Page) | too_many_waiting

NamingRefusal is Shown {
  fn text(self) -> Text {
    match self {
      :not_mapped(page) => Refusal.not_mapped(page).text()
      :too_many_waiting => "the task already has {most_named} named pages waiting"
    }
  }
}

// A request for a page, on behalf of a task.
pub data Fetch { task: TaskId, page: Page, sent_at: Int, arrives_at: Int }

// A real fault's fetch is reported as it's queued, and a guess as it's sent.
pub type Event = fault(Fetch) | guess(Fetch) | evicted(Page)

type Task {
  regions: Regions,
  streams: Streams,
  report: Report = Report {},  // The memory counts the wasted guesses.
  place: Place = Place.new(),
  last_step: Hint = Hint.new(),
  last_guess: Hint = Hint.new(),
  named: List<Page> = [],  // The named pages that are waiting, oldest first.
}
  claim every page: Page {
    if @streams.may_guess(page) { @regions.has(page) }
  }
  claim @named.size <= 8 and every page in @named { @regions.has(page) }

// Whether this is the oldest named page, or there's none and a stream has just given it out.
spec fn Task.is_next_guess(self, page: Page) -> Bool {
  if @named.is_empty() { @streams.has_guessed(page) } else { page == @named[0] }
}

pub type Pager {
  link: Link,
  memory: Memory,
  max_reach: Size,
  tasks: List<Task>,
  line: Line,                // Tasks take turns at the idle link, one page each.
  events: List<Event> = [],  // Those of the latest watched advance. Its room is used again.
}
  claim @memory.all_arrive_by(@link.last_arrival())
  claim every task in @tasks { task.streams.max_reach() == min(@max_reach, 4096) }
  claim @tasks.size == @memory.task_count() <= 1 << 32 and @line.is_for_tasks(@tasks.size)
  claim are_guesses_counted(@tasks, @memory)
  claim every pub method { @options() == (old self).options() }

  // A page that has been requested is on its way until the time that it was to arrive.
  claim every method {
    @link.now >= old @link.now and @memory.still_awaits(old @memory, @link.now)
  }

  // Between calls, the plan has room for every eviction that's put off. Reports depend on that.
  claim every pub method {
    if not (old @memory).is_overdue(old @link.now) { not @memory.is_overdue(@link.now) }
  }

  // Nothing but `map` and `unmap` changes what any task has mapped.
  claim every pub method except [map, unmap] { @maps_same_as(old self) }

  // Unless they're unmapped or touched, named pages stop waiting only oldest first, and the rest
  // keep their order.
  claim every pub method except [name_page, unmap, touch, touch_watching] {
    @keeps_latest_names_of(old self)
  }

// So the link sends nothing that doesn't meet the conditions on `request`.
claim never uses Link.queue_fault except [Pager.request]
claim never uses Link.send_guess except [Pager.request]
claim never uses Pager.request except [Pager.serve, Pager.send_guess]

pub fn Pager.new(options: Options) -> Pager {
  claim result.options() == options and not result.memory.is_overdue(result.link.now)

  Pager {
    link: Link.new(options.transfer, options.latency),
    memory: Memory.new(options.frames),
    max_reach: options.max_reach,
    tasks: [],
    line: Line.new(),
  }
}

// Adds a task, with nothing mapped. Give it a stream for each scan or lookup that it makes in turn.
pub fn Pager.add_task(
  edit self,
  streams: StreamCount = 1,
  nearness: Nearness = default_nearness,
) -> TaskId {
  claim result.index == old @tasks.size and @tasks.size == old @tasks.size + 1
  claim @tasks[result.index].streams == Streams.new(@max_reach, streams, nearness)

  index = u32.of(@tasks.size) else panic("the pager has no task ids left")
  @tasks.push(Task { regions: Regions.new(), streams: Streams.new(@max_reach, streams, nearness) })
  @memory.add_task()
  TaskId { index }
}

// Lets a task touch these pages. Tasks that map the same page share it.
pub fn Pager.map(edit self, task: TaskId, region: Region) {
  claim every owner: TaskId {
    every page: Page {
      @has_mapped(owner, page)
        == ((old self).has_mapped(owner, page) or (owner == task and region.has(page)))
    }
  }

  claim @keeps_runs_of(old self)

  @check_id(task)
  edit state = @tasks[task.index]
  state.regions.add(region)
  state.streams.expect_nothing()  // Its next fault has to tell it if its region has grown.
}

// Takes pages away from a task, as of the latest touch or advance. Any that are here or on their
// way stay until they're evicted. Any that it has named and that are still waiting are dropped.
pub fn Pager.unmap(edit self, task: TaskId, region: Region) {
  claim every owner: TaskId {
    every page: Page {
      @has_mapped(owner, page)
        == ((old self).has_mapped(owner, page) and not (owner == task and region.has(page)))
    }
  }

  claim @keeps_runs_of(old self)
  claim every i in 0..@tasks.size {
    @tasks[i].named
      == (old @tasks)[i].named.filter(page => not (i == task.index and region.has(page)))
  }

  @check_id(task)
  edit state = @tasks[task.index]
  state.regions.remove(region)
  state.streams.unmap(region)
  state.named.retain(page => not region.has(page))
}

// Says that a task will soon need a page, as of the latest touch or advance. It's sent as a guess
// in one of the task's turns at the link, unless it's here or on its way by then, or the task has
// touched it.
pub fn Pager.name_page(edit self, task: TaskId, page: Page) fails NamingRefusal {
  claim if not (old self).has_mapped(task, page) {
    fails NamingRefusal.not_mapped(page)
  } else if (old @tasks)[task.index].named.size == 8 {
    fails NamingRefusal.too_many_waiting
  } else {
    succeeds
  }

  claim if fails { identical(self, old self) }

  // The clock, the link, the memory, the streams and the reports are all as they were.
  claim identical(self, Pager { ..old self, tasks: @tasks, line: @line })
  claim @keeps_predictors_of(old self) and every i in 0..@tasks.size {
    (now, was) = (@tasks[i], (old @tasks)[i])
    now.report == was.report
      and now.named == if succeeds and i == task.index { was.named + [page] } else { was.named }
  }

  @check_id(task)
  edit state = @tasks[task.index]
  if state.regions.around(page) is none { fail :not_mapped(page) }
  if state.named.size >= most_named { fail :too_many_waiting }

  state.named.push(page)
  @line.join(task.index, edit state.place, true)
}

// Moves the clock to `now`, and has a task touch a page. That drops the task's namings of the page
// that are still waiting.
pub fn Pager.touch(edit self, task: TaskId, page: Page, now: Time) -> Touch fails Refusal {
  claim succeeds == ((old self).has_mapped(task, page) and now >= old @link.now)
  claim if fails { identical(self, old self) }
  claim if succeeds {
    @link.now == now and @memory.is_ready_at(page, result.ready_at, now)
  }

  claim if succeeds {
    @has_counted(old self, task, result) and @has_learned(old self, task, page, result)
  }

  claim if succeeds { not @tasks[task.index].named.has(page) }
  claim if succeeds { @keeps_other_names_of(old self, task, page) }

  @check_id(task)
  if @tasks[task.index].streams.only.expects(page) {
    // An expected page is one that the task could guess, so it's mapped.
    prove @tasks[task.index].streams.may_guess(page) and @has_mapped(task, page)
    @move_clock(now)

    // Moving the clock takes only the oldest named pages, and the touch then drops its own.
    proof dropping_from_an_end(@tasks[task.index].named, (old @tasks)[task.index].named, page)
    if @take_step(task, page) { return Touch { outcome: :useful_guess, ready_at: now } }
  }

  @memory.preload(page)
  region = @tasks[task.index].regions.around(page) else fail :not_mapped(page)
  @move_clock(now)
  proof dropping_from_an_end(@tasks[task.index].named, (old @tasks)[task.index].named, page)
  @touch_now(task, page, region)
}

// Moves the clock to `now` without a touch. Guesses are sent and pages arrive in the meantime.
pub fn Pager.advance(edit self, now: Time) fails Refusal {
  claim Link.queue_fault never called  // A guess never takes a place in the faults' queue.
  claim fails == (now < old @link.now)
  claim if fails { identical(self, old self) }
  claim @keeps_tasks_of(old self)
    and if succeeds { @link.now == now and not @memory.is_overdue(now) }

  @move_clock(now)
}

// This is `touch`, which also tells `watch` of each fetch and eviction, in order.
//
// An importer gets a copy of these two for each closure. It has to prove each copy's claims, and
// can't use any claim for its guards. So they leave their work to functions that take no closure
// and aren't inline.
pub fn Pager.touch_watching(
  edit self,
  task: TaskId,
  page: Page,
  now: Time,
  watch: fn(Event),
) -> Touch fails Refusal {
  claim succeeds == ((old self).has_mapped(task, page) and now >= old @link.now)
  claim if fails { identical(self, old self) }
  claim if succeeds {
    @link.now == now and @memory.is_ready_at(page, result.ready_at, now)
  }

  claim if succeeds {
    @has_counted(old self, task, result) and @has_learned(old self, task, page, result)
  }

  claim if succeeds { not @tasks[task.index].named.has(page) }
  claim if succeeds { @keeps_other_names_of(old self, task, page) }

  @check_id(task)
  region = @tasks[task.index].regions.around(page) else fail :not_mapped(page)
  @advance_watching(now, watch)
  proof dropping_from_an_end(@tasks[task.index].named, (old @tasks)[task.index].named, page)
  sent_at = @link.idle_at()  // A miss books the link's next free turn.
  touch = @touch_out_of_line(task, page, region)
  if touch.outcome == :miss {
    watch(:fault(Fetch { task, page, sent_at, arrives_at: touch.ready_at }))
  }

  touch
}

// This is `advance`, which also tells `watch` of each fetch and eviction, in order.
pub fn Pager.advance_watching(edit self, now: Time, watch: fn(Event)) fails Refusal {
  claim Link.queue_fault never called  // A guess never takes a place in the faults' queue.
  claim fails == (now < old @link.now)
  claim if fails { identical(self, old self) }
  claim @keeps_tasks_of(old self)
    and if succeeds { @link.now == now and not @memory.is_overdue(now) }

  @move_clock_listing(now)
  for event in @events { watch(event) }
}

pub fn Pager.task_report(self, task: TaskId) -> Report {
  claim @tasks.get(task.index) is some(state)
    and result == Report { ..state.report, wasted: result.wasted }

  // What's pending is counted here from the pages themselves, and not by subtraction.
  claim result.guesses
    == result.useful + result.late + result.wasted + @memory.pending_for(task.index, @link.now)

  @check_id(task)
  counts = Report { ..@tasks[task.index].report, wasted: @memory.waste_of(task.index) }
  counts.plus(Report { wasted: @memory.foresee_waste(@link.now, task.index) })
}

// Describes each of a task's streams, in order.
pub fn Pager.task_streams(self, task: TaskId) -> List<StreamSummary> {
  @check_id(task)
  @tasks[task.index].streams.summaries()
}

// Adds up the reports of all the tasks.
pub fn Pager.report(self) -> Report {
  claim result.touches == @tasks.sum(task => task.report.touches)
    and result.misses == @tasks.sum(task => task.report.misses)
    and result.guesses == @tasks.sum(task => task.report.guesses)
    and result.useful == @tasks.sum(task => task.report.useful)
    and result.late == @tasks.sum(task => task.report.late)

  var total = Report { wasted: @memory.foresee_waste(@link.now, none) }
  for index, task in @tasks {
    total = total.plus(Report { ..task.report, wasted: @memory.waste_of(u32(index)) })
  }

  total
}

// The options as the link, the memory and the predictors have them.
spec fn Pager.options(self) -> Options {
  Options {
    frames: @memory.frame_count,
    transfer: @link.transfer,
    latency: @link.latency,
    max_reach: @max_reach,
  }
}

pub spec fn Pager.has_mapped(self, task: TaskId, page: Page) -> Bool {
  task.index < @tasks.size and @tasks[task.index].regions.has(page)
}

// Whether each guess has been counted as useful or as late, or else no touch has come to it.
spec fn are_guesses_counted(tasks: [Task], memory: Memory) -> Bool {
  opaque

  every index in 0..tasks.size {
    counts = tasks[index].report
    counts.guesses == counts.useful + counts.late + memory.unused_by(index)
  }
}

spec fn Pager.maps_same_as(self, other: Pager) -> Bool {
  every task: TaskId {
    every page: Page { @has_mapped(task, page) == other.has_mapped(task, page) }
  }
}

// Whether the tasks have done nothing since `before`, though pages may have been fetched for them.
spec fn Pager.keeps_tasks_of(self, before: Pager) -> Bool {
  @tasks.size == before.tasks.size and every i in 0..@tasks.size {
    (task, was) = (@tasks[i], before.tasks[i])
    identical(task.regions, was.regions)
      and task.streams.has_learned_nothing(was.streams)
      and task.report == Report { ..was.report, guesses: task.report.guesses }
      and is_end_of(task.named, was.named)
  }
}

// Whether the only named pages that have stopped waiting since `before` are each task's oldest.
spec fn Pager.keeps_latest_names_of(self, before: Pager) -> Bool {
  @tasks.size >= before.tasks.size
    and every i in 0..before.tasks.size { is_end_of(@tasks[i].named, before.tasks[i].named) }
}

// The same, except that this task's namings of this page have stopped waiting too.
spec fn Pager.keeps_other_names_of(self, before: Pager, task: TaskId, page: Page) -> Bool {
  @tasks.size == before.tasks.size and every i in 0..@tasks.size {
    were = before.tasks[i].named
    is_end_of(@tasks[i].named, if i == task.index { without(were, page) } else { were })
  }
}

// Whether this task's namings of this page are all that has stopped waiting since `before`.
spec fn Pager.has_dropped_names(self, before: Pager, task: TaskId, page: Page) -> Bool {
  @tasks.size == before.tasks.size and every i in 0..@tasks.size {
    were = before.tasks[i].named
    identical(@tasks[i].named, if i == task.index { without(were, page) } else { were })
  }
}

spec fn Pager.keeps_names_of(self, before: Pager) -> Bool {
  @tasks.size == before.tasks.size
    and every i in 0..@tasks.size { identical(@tasks[i].named, before.tasks[i].named) }
}

spec fn is_end_of(rest: [Page], all: [Page]) -> Bool {
  rest.size <= all.size and every at in 0..rest.size { rest[at] == all[all.size - rest.size + at] }
}

spec fn without(named: [Page], page: Page) -> [Page] {
  opaque

  claim not result.has(page)

  named.filter(other => other != page)
}

proof fn dropping_from_an_end(rest: [Page], all: [Page], page: Page) {
  require is_end_of(rest, all)
  claim is_end_of(without(rest, page), without(all, page))

  spec sent = all[..all.size - rest.size]
  prove all == sent + rest
}

// Whether the reports have counted just this touch since `before`. If it found a guess, that's
// counted once, for one task.
spec fn Pager.has_counted(self, before: Pager, toucher: TaskId, touch: Touch) -> Bool {
  (touch.ready_at == @link.now) == (touch.outcome is :hit | :useful_guess)
    and any guesser in 0..@tasks.size {
      @has_added_counts(before, toucher.index, guesser, touch.outcome)
    }
}

spec fn Pager.has_added_counts(
  self,
  before: Pager,
  toucher: Int,
  guesser: Int,
  outcome: Outcome,
) -> Bool {
  @tasks.size == before.tasks.size and every i in 0..@tasks.size {
    (counts, were) = (@tasks[i].report, before.tasks[i].report)
    counts.touches == were.touches + Int(i == toucher)
      and counts.misses == were.misses + Int(i == toucher and outcome == :miss)
      and counts.useful == were.useful + Int(i == guesser and outcome == :useful_guess)
      and counts.late == were.late + Int(i == guesser and outcome == :late_guess)
  }
}

// Whether a touch was a fault to one of its own task's streams, unless it was a hit, and that's all
// that any stream has learned since `before`.
spec fn Pager.has_learned(self, before: Pager, toucher: TaskId, page: Page, touch: Touch) -> Bool {
  @tasks.size == before.tasks.size and every i in 0..@tasks.size {
    if i == toucher.index and touch.outcome != :hit {
      @tasks[i].streams.has_added_fault(before.tasks[i].streams, page)
    } else {
      @tasks[i].streams.has_learned_nothing(before.tasks[i].streams)
    }
  }
}

spec fn Pager.keeps_predictors_of(self, before: Pager) -> Bool {
  @tasks.size == before.tasks.size and every i in 0..@tasks.size {
    identical(@tasks[i].regions, before.tasks[i].regions)
      and identical(@tasks[i].streams, before.tasks[i].streams)
  }
}

// Whether each task still has the trend, the reach and the guesses that it had `before`.
spec fn Pager.keeps_runs_of(self, before: Pager) -> Bool {
  @tasks.size == before.tasks.size and every i in 0..@tasks.size {
    (now, was) = (@tasks[i].streams, before.tasks[i].streams)
    now.has_learned_nothing(was) and now.keeps_runs_of(was)
  }
}

inline fn Pager.check_id(self, task: TaskId) {
  if task.index >= @tasks.size { panic("the task's id came from another pager") }
}

// This is `advance`, for `touch` to inline. The public calls can't be inline, or an importer's
// `stet check` would go through all of their code again for each call in its source.
inline fn Pager.move_clock(edit self, now: Time) fails Refusal {
  claim Link.queue_fault never called  // A guess never takes a place in the faults' queue.
  claim fails == (now < old @link.now)
  claim if fails { identical(self, old self) }
  claim @keeps_tasks_of(old self)
    and if succeeds { @link.now == now and not @memory.is_overdue(now) }

  if now < @link.now { fail :time_went_back }

  // No guess is sent at `now` itself, because a real fault may yet come at that moment. The loop
  // keeps its own time so that an importer's `stet check` can see that it ends.
  var idle_at = @link.idle_at()
  while idle_at < now {
    invariant @keeps_tasks_of(old self) and old @link.now <= @link.now <= now
    invariant idle_at == @link.idle_at()  // Its own time is the link's.

    // The prover finds these two by itself, but slowly, and not after every edit.
    invariant are_guesses_counted(@tasks, @memory) and @line.is_for_tasks(@tasks.size)

    @wait_until(idle_at)
    if @send_next_guess() is none { break }
    idle_at += @link.transfer
  }

  @wait_until(now)
  if @memory.is_overdue(now) { @catch_up() }
}

// This is `move_clock`, which also lists each fetch and eviction in `events`.
fn Pager.move_clock_listing(edit self, now: Time) fails Refusal {
  claim Link.queue_fault never called  // A guess never takes a place in the faults' queue.
  claim fails == (now < old @link.now)
  claim if fails { identical(self, old self) }
  claim @keeps_tasks_of(old self)
    and if succeeds { @link.now == now and not @memory.is_overdue(now) }

  if now < @link.now { fail :time_went_back }

  // Evictions that an earlier call put off aren't this call's events.
  if @memory.has_arrivals(@link.now) { @catch_up() }
  var events = @events.take(), idle_at = @link.idle_at()
  events.clear()
  while idle_at < now {
    invariant @keeps_tasks_of(old self) and old @link.now <= @link.now <= now
    invariant idle_at == @link.idle_at()

    // The prover finds these two by itself, but slowly, and not after every edit.
    invariant are_guesses_counted(@tasks, @memory) and @line.is_for_tasks(@tasks.size)

    @wait_until(idle_at)
    @receive(edit events)
    fetch = @send_next_guess() else break
    events.push(:guess(fetch))
    idle_at += @link.transfer
  }

  @wait_until(now)
  @receive(edit events)
  @events = events
}

inline fn Pager.touch_now(edit self, task: TaskId, page: Page, region: Region) -> Touch {
  proved require task.index < @tasks.size and @tasks[task.index].regions.around(page) == region
  proved require not @memory.is_overdue(@link.now)
  claim @link.now == old @link.now and not @memory.is_overdue(@link.now) and @maps_same_as(old self)
  claim @memory.is_ready_at(page, result.ready_at, @link.now)
  claim @has_counted(old self, task, result) and @has_learned(old self, task, page, result)

  claim @has_dropped_names(old self, task, page)

  // The streams are told truly where the page was.
  claim if result.outcome != :hit {
    found: Found = if result.outcome == :miss {
      :absent
    } else if result.ready_at > @link.now {
      :on_its_way
    } else {
      :here
    }

    @tasks[task.index].streams == (old @tasks)[task.index].streams.after_fault(page, found, region)
  }

  touch = @serve(task, page)
  edit state = @tasks[task.index]
  state.regions.remember(region)
  drop_namings(edit state.named, page)
  found: Found = match touch.outcome {
    :hit => return touch
    :useful_guess => :here
    :late_guess | :shared_wait => :on_its_way
    :miss => :absent
  }

  state.streams.fault(page, found, region)
  @line.join(task.index, edit state.place, state.streams.has_room())
  touch
}

// This is `touch_now`, for `touch_watching`, which says why it can't be inline.
fn Pager.touch_out_of_line(edit self, task: TaskId, page: Page, region: Region) -> Touch {
  proved require task.index < @tasks.size and @tasks[task.index].regions.around(page) == region
  proved require not @memory.is_overdue(@link.now)

  @touch_now(task, page, region)
}

// Finds or fetches the page for a touch, and counts what it found.
inline fn Pager.serve(edit self, task: TaskId, page: Page) -> Touch {
  proved require @has_mapped(task, page) and not @memory.is_overdue(@link.now)
  claim @link.now == old @link.now and not @memory.is_overdue(@link.now)
  claim @memory.is_ready_at(page, result.ready_at, @link.now)
  claim @has_counted(old self, task, result) and @keeps_predictors_of(old self)
  claim @keeps_names_of(old self)

  var slot = @memory.find(page)
  if @memory.is_in_plan(slot) {
    @catch_up()
    slot = @memory.find(page)
  }

  @tasks[task.index].report.touches += 1
  Visit { ready_at, guesser } = @memory.visit(page, slot, @link.now) else {
    fetch = @request(task, page, slot, is_guess: false)
    prove @has_added_counts(old self, task.index, task.index, :miss)
    return Touch { outcome: :miss, ready_at: fetch.arrives_at }
  }

  is_here = ready_at == @link.now
  var outcome: Outcome = if is_here { :hit } else { :shared_wait }
  if guesser is some(index) {
    outcome = if is_here { :useful_guess } else { :late_guess }
    count_guess(edit @tasks, index, is_here)
  }

  prove @has_added_counts(old self, task.index, guesser else task.index, outcome)
  Touch { outcome, ready_at }
}

inline fn drop_namings(edit named: List<Page>, page: Page) {
  claim identical(named, without(old named, page))

  if not named.is_empty() { named.retain(other => other != page) }
}

inline fn count_guess(edit tasks: List<Task>, guesser: u32, is_here: Bool) {
  proved require guesser < tasks.size

  edit counts = tasks[guesser].report
  if is_here { counts.useful += 1 } else { counts.late += 1 }
}

// The short way through `touch_now`, for a steady scan that comes to one of its own guesses.
// Returns false, with nothing touched, if it isn't that simple.
inline fn Pager.take_step(edit self, task: TaskId, page: Page) -> Bool {
  proved require task.index < @tasks.size and not @memory.is_overdue(@link.now)
  claim @link.now == old @link.now and not @memory.is_overdue(@link.now) and @maps_same_as(old self)
  claim if result { @has_dropped_names(old self, task, page) } else { @keeps_names_of(old self) }
  claim if result {
    @memory.is_ready_at(page, @link.now, @link.now) and Predictor.step called
  }

  claim if result {
    touch = Touch { outcome: :useful_guess, ready_at: @link.now }
    @has_counted(old self, task, touch) and @has_learned(old self, task, page, touch)
  } else {
    @keeps_tasks_of(old self)
  }

  edit state = @tasks[task.index]
  if not state.streams.only.can_step(page) { return false }

  slot = @memory.find_near(page, edit state.last_step)
  if not @memory.use_own_guess(page, slot, task.index, @link.now) { return false }

  state.report.touches += 1
  state.report.useful += 1
  state.streams.step(page)
  drop_namings(edit state.named, page)
  @line.join(task.index, edit state.place, true)
  true
}

inline fn Pager.wait_until(edit self, time: Time) {
  proved require time >= @link.now
  claim identical(self, Pager { ..old self, link: @link })
  claim @link.now == time and @link.idle_at() == max(time, (old @link).idle_at())

  @link.wait_until(time)
}

// Gives tasks their turns at the idle link until one has a guess. Those that don't leave the line.
inline fn Pager.send_next_guess(edit self) -> Fetch? {
  proved require @link.idle_at() == @link.now
  claim @keeps_tasks_of(old self) and @link.now == old @link.now
  claim if result is not none { @link.idle_at() == @link.now + @link.transfer }
  claim are_guesses_counted(@tasks, @memory) and @line.is_for_tasks(@tasks.size)

  // The line's capacity bounds the loop, since it's quicker to find than its length.
  var index = try @line.next()
  spec waiting = @line.length()
  for turn in 0..@line.capacity() {
    invariant @keeps_tasks_of(old self) and identical(@link, old @link) and index < @tasks.size
    invariant @line.length() == waiting - turn >= 0

    if @send_guess(TaskId { index }) is some(fetch) { return fetch }
    index = try @line.next()
  }

  never
}

// Sends a task's next guess, if it has one, and then puts it back in line.
inline fn Pager.send_guess(edit self, task: TaskId) -> Fetch? {
  proved require task.index < @tasks.size and @link.idle_at() == @link.now
  claim @keeps_tasks_of(old self) and @link.now == old @link.now
  claim if result is none {
    identical(@link, old @link) and @line == old @line
  } else {
    @link.idle_at() == @link.now + @link.transfer
  }

  // A turn in which a named page is sent changes no stream.
  claim if Pager.send_named returned some(_) { @keeps_predictors_of(old self) }

  if not @tasks[task.index].named.is_empty() and @send_named(task) is some(fetch) { return fetch }

  (page, slot, has_room) = try @take_guess(task)
  fetch = @request(task, page, slot, is_guess: true)
  @tasks[task.index].place = @line.rejoin(task.index, has_room)
  fetch
}

// This is `send_guess`, for the oldest named page that's absent. Any before that one are dropped.
// It's `simd` only so that it isn't inlined, which would crowd the registers in `touch`.
simd fn Pager.send_named(edit self, task: TaskId) -> Fetch? {
  proved require task.index < @tasks.size and @link.idle_at() == @link.now
  claim @keeps_tasks_of(old self) and @keeps_predictors_of(old self) and @link.now == old @link.now
  claim if result is none {
    identical(@link, old @link) and @line == old @line and @tasks[task.index].named.is_empty()
  } else {
    @link.idle_at() == @link.now + @link.transfer
  }

  // The page that's sent stops waiting, and no later one does.
  spec named = (old @tasks)[task.index].named

  claim if result is some(fetch) {
    named.get(named.size - @tasks[task.index].named.size - 1) == fetch.page
  }

  page = try @skip_to_absent_named(task)
  fetch = @request(task, page, @memory.find(page), is_guess: true)
  edit state = @tasks[task.index]
  state.named.remove(0)
  state.place = @line.rejoin(task.index, not state.named.is_empty() or state.streams.has_room())
  fetch
}

// Drops a task's oldest named pages while they're here or on their way, and returns the next.
fn Pager.skip_to_absent_named(edit self, task: TaskId) -> Page? {
  proved require task.index < @tasks.size
  claim result == @tasks[task.index].named.first()
  claim if result is some(page) { not @memory.has_page(page) }
  claim identical(@link, old @link) and @line == old @line
  claim @keeps_tasks_of(old self) and @keeps_predictors_of(old self)

  // No page is dropped because it only seems to be here, its eviction having been put off.
  spec were_waiting = (old @tasks)[task.index].named

  claim @memory.is_caught_up(@link.now)
  claim every at in 0..were_waiting.size - @tasks[task.index].named.size {
    @memory.has_page(were_waiting[at])
  }

  @catch_up()
  edit named = @tasks[task.index].named
  present = named.find_where(page => not @memory.has(@memory.find(page))) else named.size
  named.remove_range(0, present)
  try named.first()
}

// Has a task give out its next guess, and says whether it has room for another.
inline fn Pager.take_guess(edit self, task: TaskId) -> (Page, Slot, Bool)? {
  proved require task.index < @tasks.size
  claim if result is some((page, slot, _)) {
    @has_mapped(task, page)
      and slot == @memory.slot_of(page)
      and not @memory.has_page(page)
      and @tasks[task.index].streams.has_guessed(page)
  }

  claim identical(@link, old @link) and @line == old @line and @keeps_tasks_of(old self)
  claim @keeps_names_of(old self)

  // A single stream's guess is usually the first page that it considers.
  edit state = @tasks[task.index]
  if state.streams.only.candidate() is some(candidate) {
    slot = @memory.find_near(candidate, edit state.last_guess)
    if not @memory.has(slot) {
      state.streams.guess_candidate()
      return (candidate, slot, state.streams.only.has_room())
    }
  } else if state.streams.is_single() {
    return none
  }

  page = try @search_for_guess(task)
  (page, @memory.find(page), @tasks[task.index].streams.has_room())
}

// This is `simd` for the same reason as `send_named`.
simd fn Pager.search_for_guess(edit self, task: TaskId) -> Page? {
  proved require task.index < @tasks.size
  claim if result is some(page) {
    @has_mapped(task, page)
      and not @memory.has_page(page)
      and @tasks[task.index].streams.has_guessed(page)
  }

  claim identical(@link, old @link) and @line == old @line and @keeps_tasks_of(old self)
  claim @keeps_names_of(old self)

  @catch_up()
  @tasks[task.index].streams.next_guess(page => not @memory.has(@memory.find(page)))
}

// Every fetch comes through here, for a real fault or a guess.
inline fn Pager.request(edit self, task: TaskId, page: Page, slot: Slot, is_guess: Bool) -> Fetch {
  proved require @has_mapped(task, page)
  proved require slot == @memory.slot_of(page) and not @memory.has_page(page)
  proved require if is_guess {
    @link.idle_at() == @link.now and @tasks[task.index].is_next_guess(page)
  }

  claim @keeps_predictors_of(old self) and every i in 0..@tasks.size {
    (state, was) = (@tasks[i], (old @tasks)[i])
    state.report
        == Report { ..was.report, guesses: state.report.guesses, misses: state.report.misses }
      and state.report.guesses == was.report.guesses + Int(i == task.index and is_guess)
      and state.report.misses == was.report.misses + Int(i == task.index and not is_guess)
  }

  claim @keeps_names_of(old self)
  claim @memory.arrival_of(page) == result.arrives_at > @link.now == old @link.now
  claim if is_guess { @link.idle_at() == @link.now + @link.transfer }
  claim @memory.is_overdue(@link.now) == (old @memory).is_overdue(@link.now)

  trip = if is_guess { @link.send_guess() } else { @link.queue_fault() }
  @memory.add(page, slot, trip.arrives_at, if is_guess { task.index } else { none })
  edit counts = @tasks[task.index].report
  if is_guess { counts.guesses += 1 } else { counts.misses += 1 }
  Fetch { task, page, sent_at: trip.sent_at, arrives_at: trip.arrives_at }
}

// Carries out the evictions that have been put off.
simd fn Pager.catch_up(edit self) {
  claim @memory.is_caught_up(@link.now)
  claim identical(self, Pager { ..old self, memory: @memory })

  @memory.receive(@link.now, false, _ => {})
}

// This is `catch_up`, which also lists each eviction.
inline fn Pager.receive(edit self, edit events: List<Event>) {
  claim @memory.is_caught_up(@link.now)
  claim identical(self, Pager { ..old self, memory: @memory })

  if not @memory.has_arrivals(@link.now) { return }
  @memory.receive(@link.now, true, page => events.push(:evicted(page)))
}
