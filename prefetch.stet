// A remote-memory pager that finds the majority stride in each task's recent faults, and fetches
// ahead over a simulated link. Times are nanoseconds on a clock that the caller moves.

pub module

import ./block { Slot }
import ./line { Line, Place }
import ./link { Link }
import ./memory { Memory, Visit }
import ./page_table { Hint }
import ./pages
import ./predictor
import ./regions { Regions }
import ./report
import ./trend

pub type Page = pages.Page
pub type Gap = pages.Gap
pub type Region = pages.Region
pub type Time = link.Time
pub type TransferTime = link.TransferTime
pub type FrameCount = memory.FrameCount
pub type Report = report.Report

// For a pager with a link and a memory of its own.
pub type Predictor = predictor.Predictor
pub type Found = predictor.Found
pub type Majority = trend.Majority

// The defaults are for pages of 4 KiB, on a link of about 40 Gbit/s.
pub data Options {
  frames: FrameCount,  // How many pages fit in local memory.
  transfer: TransferTime = 800,  // How long the link is busy with each page.
  latency: u32 = 4000,  // How much longer the page takes to arrive.
  max_reach: Size = 32,  // The most strides to guess ahead of a task. Zero turns guessing off.
}

// Use an id only with the pager that it came from.
pub type TaskId { index: u32 }
pub TaskId is Equal

// What a touch found.
pub type Outcome =
  | hit           // The page was here.
  | useful_guess  // It was here because of a guess, and this is its first touch.
  | late_guess    // It was on its way because of a guess, and this is its first touch.
  | shared_wait   // It was on its way, and an earlier touch was already waiting for it.
  | miss          // It had to be fetched.

// The task can go on at `ready_at`. Nothing that happens later changes that time.
pub data Touch { outcome: Outcome, ready_at: Int }

// A call that's refused changes nothing.
pub type Refusal = not_mapped(Page) | time_went_back

Refusal is Shown {
  fn text(self) -> Text {
    match self {
      :not_mapped(page) => "the task hasn't mapped page {page}"
      :time_went_back => "the time is earlier than that of an earlier call"
    }
  }
}

// A request for a page, on behalf of a task.
pub data Fetch { task: TaskId, page: Page, sent_at: Int, arrives_at: Int }

// A real fault's fetch is reported as it's queued, and a guess as it's sent.
pub type Event = fault(Fetch) | guess(Fetch) | evicted(Page)

type Task {
  regions: Regions,
  predictor: Predictor,
  report: Report = Report {},  // The memory counts the wasted guesses.
  place: Place = Place.new(),
  last_step: Hint = Hint.new(),
  last_guess: Hint = Hint.new(),
}
  claim every page: Page {
    if @predictor.may_guess(page) { @regions.has(page) }
  }

pub type Pager {
  link: Link,
  memory: Memory,
  max_reach: Size,
  tasks: List<Task>,
  line: Line,  // Tasks take turns at the idle link, one page each.
}
  claim @memory.all_arrive_by(@link.last_arrival())
  claim @tasks.size == @memory.task_count() <= 1 << 32

  // Each guess has been counted as useful or as late, or else no touch has come to it.
  claim every index in 0..@tasks.size {
    counts = @tasks[index].report
    counts.guesses == counts.useful + counts.late + @memory.unused_by(index)
  }

  // A page that has been requested is on its way until the time that it was to arrive.
  claim every method {
    @link.now >= old @link.now and @memory.still_awaits(old @memory, @link.now)
  }

  // Between calls, the plan has room for every eviction that's put off. Reports depend on that.
  claim every pub method {
    if not (old @memory).is_overdue(old @link.now) { not @memory.is_overdue(@link.now) }
  }

// So the link sends nothing that doesn't meet the conditions on `request`.
claim never uses Link.queue_fault except [Pager.request]
claim never uses Link.send_guess except [Pager.request]

pub fn Pager.new(options: Options) -> Pager {
  claim not result.memory.is_overdue(result.link.now)

  Pager {
    link: Link.new(options.transfer, options.latency),
    memory: Memory.new(options.frames),
    max_reach: options.max_reach,
    tasks: [],
    line: Line.new(),
  }
}

// Adds a task, with nothing mapped.
pub fn Pager.add_task(edit self) -> TaskId {
  index = u32.of(@tasks.size) else panic("the pager has no task ids left")
  @tasks.push(Task { regions: Regions.new(), predictor: Predictor.new(@max_reach) })
  @memory.add_task()
  TaskId { index }
}

// Lets a task touch these pages. Tasks that map the same page share it.
pub fn Pager.map(edit self, task: TaskId, region: Region) {
  claim every page: Page {
    @has_mapped(task, page) == ((old self).has_mapped(task, page) or region.has(page))
  }

  edit state = @tasks[task.index]
  state.regions.add(region)
  state.predictor.expect_nothing()  // Its next fault has to tell it if its region has grown.
}

// Takes pages away from a task, as of the latest touch or advance. Any that are here or on their
// way stay until they're evicted.
pub fn Pager.unmap(edit self, task: TaskId, region: Region) {
  claim every page: Page {
    @has_mapped(task, page) == ((old self).has_mapped(task, page) and not region.has(page))
  }

  edit state = @tasks[task.index]
  state.regions.remove(region)
  state.predictor.unmap(region)
}

// Moves the clock to `now`, and has a task touch a page.
pub inline fn Pager.touch(edit self, task: TaskId, page: Page, now: Time) -> Touch fails Refusal {
  claim succeeds == ((old self).has_mapped(task, page) and now >= old @link.now)
  claim if fails { identical(self, old self) }
  claim if succeeds {
    @link.now == now and @memory.is_ready_at(page, result.ready_at, now)
  }

  if @tasks[task.index].predictor.expects(page) {
    @advance(now)
    if @take_step(task, page) { return Touch { outcome: :useful_guess, ready_at: now } }
  }

  @memory.preload(page)
  region = @tasks[task.index].regions.around(page) else fail :not_mapped(page)
  @advance(now)
  @touch_now(task, page, region, _ => {})
}

// Moves the clock to `now` without a touch. Guesses are sent and pages arrive in the meantime.
pub inline fn Pager.advance(edit self, now: Time) fails Refusal {
  claim Link.queue_fault never called  // A guess never takes a place in the faults' queue.
  claim fails == (now < old @link.now)
  claim if fails { identical(self, old self) }
  claim @maps_same_as(old self) and if succeeds { @link.now == now and not @memory.is_overdue(now) }

  if now < @link.now { fail :time_went_back }

  while @next_turn(now) is some(task) {
    @send_guess(task, _ => {})
  }

  @link.wait_until(now)
  if @memory.is_overdue(now) { @catch_up() }
}

// This is `touch`, which also tells `watch` of each fetch and eviction, in order.
pub fn Pager.touch_watching(
  edit self,
  task: TaskId,
  page: Page,
  now: Time,
  watch: fn(Event),
) -> Touch fails Refusal {
  claim succeeds == ((old self).has_mapped(task, page) and now >= old @link.now)
  claim if fails { identical(self, old self) }
  claim if succeeds {
    @link.now == now and @memory.is_ready_at(page, result.ready_at, now)
  }

  region = @tasks[task.index].regions.around(page) else fail :not_mapped(page)
  @advance_watching(now, watch)
  @touch_now(task, page, region, watch)
}

// This is `advance`, which also tells `watch` of each fetch and eviction, in order.
pub fn Pager.advance_watching(edit self, now: Time, watch: fn(Event)) fails Refusal {
  claim Link.queue_fault never called  // A guess never takes a place in the faults' queue.
  claim fails == (now < old @link.now)
  claim if fails { identical(self, old self) }
  claim @maps_same_as(old self) and if succeeds { @link.now == now and not @memory.is_overdue(now) }

  if now < @link.now { fail :time_went_back }

  // Evictions that an earlier call put off aren't this call's events.
  @catch_up()
  while @next_turn(now) is some(task) {
    @receive(watch)
    @send_guess(task, watch)
  }

  @link.wait_until(now)
  @receive(watch)
}

pub fn Pager.task_report(self, task: TaskId) -> Report {
  // What's pending is counted here from the pages themselves, and not by subtraction.
  claim result.pending() == @memory.pending_for(task.index, @link.now)

  @check_id(task)
  wasted = @memory.waste_of(task.index) + @memory.foresee_waste(@link.now, task.index)
  Report { ..@tasks[task.index].report, wasted }
}

// Adds up the reports of all the tasks.
pub fn Pager.report(self) -> Report {
  var total = Report { wasted: @memory.foresee_waste(@link.now, none) }
  for index, task in @tasks {
    total = total.plus(Report { ..task.report, wasted: @memory.waste_of(u32(index)) })
  }

  total
}

pub spec fn Pager.has_mapped(self, task: TaskId, page: Page) -> Bool {
  task.index < @tasks.size and @tasks[task.index].regions.has(page)
}

spec fn Pager.maps_same_as(self, other: Pager) -> Bool {
  @tasks.size == other.tasks.size
    and every i in 0..@tasks.size { identical(@tasks[i].regions, other.tasks[i].regions) }
}

inline fn Pager.check_id(self, task: TaskId) {
  if task.index >= @tasks.size { panic("the task's id came from another pager") }
}

inline fn Pager.touch_now(
  edit self,
  task: TaskId,
  page: Page,
  region: Region,
  watch: fn(Event),
) -> Touch {
  proved require task.index < @tasks.size and @tasks[task.index].regions.around(page) == region
  proved require not @memory.is_overdue(@link.now)
  claim not @memory.is_overdue(@link.now)
  claim @link.now == old @link.now and @memory.is_ready_at(page, result.ready_at, @link.now)

  var slot = @memory.find(page)
  if @memory.is_in_plan(slot) {
    @catch_up()
    slot = @memory.find(page)
  }

  @tasks[task.index].regions.remember(region)
  @tasks[task.index].report.touches += 1
  Visit { ready_at, guesser } = @memory.visit(page, slot, @link.now) else {
    touch = @fetch(task, page, slot, watch)
    @learn(task, page, :absent, region)
    return touch
  }

  is_here = ready_at == @link.now
  if guesser is none and is_here { return Touch { outcome: :hit, ready_at } }

  if guesser is some(index) {
    edit counts = @tasks[index].report
    if is_here { counts.useful += 1 } else { counts.late += 1 }
  }

  @learn(task, page, if is_here { :here } else { :on_its_way }, region)
  if guesser is none { return Touch { outcome: :shared_wait, ready_at } }
  Touch { outcome: if is_here { :useful_guess } else { :late_guess }, ready_at }
}

// The short way through `touch_now`, for a steady scan that comes to one of its own guesses.
// Returns false, with nothing touched, if it isn't that simple.
inline fn Pager.take_step(edit self, task: TaskId, page: Page) -> Bool {
  proved require not @memory.is_overdue(@link.now)

  edit state = @tasks[task.index]
  if not state.predictor.can_step(page) { return false }

  slot = @memory.find_near(page, edit state.last_step)
  if not @memory.use_own_guess(page, slot, task.index, @link.now) { return false }

  state.report.touches += 1
  state.report.useful += 1
  state.predictor.step(page)
  @line.join(task.index, edit state.place, true)
  true
}

inline fn Pager.learn(edit self, task: TaskId, page: Page, found: Found, region: Region) {
  proved require every other in region.first..region.end { @has_mapped(task, other) }

  edit state = @tasks[task.index]
  state.predictor.fault(page, found, region)
  @line.join(task.index, edit state.place, state.predictor.has_room())
}

// Fetches an absent page for a real fault.
inline fn Pager.fetch(edit self, task: TaskId, page: Page, slot: Slot, watch: fn(Event)) -> Touch {
  proved require @has_mapped(task, page)
  proved require slot == @memory.slot_of(page) and not @memory.has_page(page)
  claim @link.now == old @link.now and @memory.is_ready_at(page, result.ready_at, @link.now)
  claim @memory.is_overdue(@link.now) == (old @memory).is_overdue(@link.now)

  sent = @request(task, page, slot, is_guess: false)
  watch(:fault(sent))
  Touch { outcome: :miss, ready_at: sent.arrives_at }
}

// Moves the clock to the next task's turn at the idle link. No guess is sent at `end` itself,
// because a real fault may yet come at that moment.
inline fn Pager.next_turn(edit self, end: Time) -> TaskId? {
  idle_at = @link.idle_at()
  if idle_at >= end { return none }

  index = try @line.next()
  @link.wait_until(idle_at)
  TaskId { index }
}

// Sends a task's next guess, if it has one, and then puts it back in line.
inline fn Pager.send_guess(edit self, task: TaskId, watch: fn(Event)) {
  proved require @link.idle_at() == @link.now

  var page = @tasks[task.index].predictor.candidate() else return
  var slot = @memory.find_near(page, edit @tasks[task.index].last_guess)
  if @memory.has(slot) {
    page = @search_for_guess(task) else return
    slot = @memory.find(page)
  } else {
    @tasks[task.index].predictor.guess_candidate()
  }

  watch(:guess(@request(task, page, slot, is_guess: true)))
  place = @line.rejoin(task.index, @tasks[task.index].predictor.has_room())
  @tasks[task.index].place = place
}

fn Pager.search_for_guess(edit self, task: TaskId) -> Page? {
  claim if result is some(page) { @has_mapped(task, page) and not @memory.has_page(page) }

  claim identical(@link, old @link) and @maps_same_as(old self)

  @catch_up()
  @tasks[task.index].predictor.next_guess(page => not @memory.has(@memory.find(page)))
}

// Every fetch comes through here, for a real fault or a guess.
inline fn Pager.request(edit self, task: TaskId, page: Page, slot: Slot, is_guess: Bool) -> Fetch {
  proved require @has_mapped(task, page)
  proved require slot == @memory.slot_of(page) and not @memory.has_page(page)
  proved require if is_guess { @link.idle_at() == @link.now }
  claim @memory.arrival_of(page) == result.arrives_at > @link.now == old @link.now
  claim @memory.is_overdue(@link.now) == (old @memory).is_overdue(@link.now)

  trip = if is_guess { @link.send_guess() } else { @link.queue_fault() }
  @memory.add(page, slot, trip.arrives_at, if is_guess { task.index } else { none })
  edit counts = @tasks[task.index].report
  if is_guess { counts.guesses += 1 } else { counts.misses += 1 }
  Fetch { task, page, sent_at: trip.sent_at, arrives_at: trip.arrives_at }
}

// Carries out the evictions that have been put off.
simd fn Pager.catch_up(edit self) {
  claim @memory.is_caught_up(@link.now)
  claim identical(@link, old @link) and @maps_same_as(old self)

  @memory.receive(@link.now, false, _ => {})
}

inline fn Pager.receive(edit self, watch: fn(Event)) {
  @memory.receive(@link.now, true, page => watch(:evicted(page)))
}
