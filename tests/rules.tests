// Audits the rules in NOTES.md from outside, by what the pager is seen to fetch and evict. It knows
// nothing of how guesses are chosen, so it should outlast a change of policy.
//
// The plain `touch` tells nobody what it fetches, and takes short ways that a watched one doesn't.
// So a second pager makes the same touches unwatched, and has to give the audited answers and
// reports.

import prefetch {
  Event, Fetch, Options, Outcome, Page, Pager, Region, Report, StreamSummary, TaskId, Time, Touch,
}
import ./helpers { try_naming }
import ./scripts { Script, Step }

// Once a named page has been here or on its way, the pager may have dropped it unseen.
type Named { page: Page, may_be_dropped: Bool }

// `faults` has a list for each stream.
type TaskRecord {
  mapped: Set<Int> = Set(),
  faults: List<List<Page>>,
  streams: List<StreamSummary>,
  named: List<Named> = [],  // Those that may still be waiting, oldest first.
  report: Report = Report {},
}

type Audit {
  options: Options,
  ids: List<TaskId>,
  tasks: List<TaskRecord>,
  arrivals: Map<Page, Int> = Map(),    // Each page that's been requested, and not evicted since.
  untouched: Map<Page, Size> = Map(),  // Each guess that's pending, and its task.
  link_free_at: Int = 0,
  faults_sent_by: Int = 0,
}

fn Audit.see(edit self, event: Event, now: Int) {
  match event {
    :fault(fetch) => {
      // It waits only for earlier faults, or for the rest of a guess that was begun before it came.
      expect now <= fetch.sent_at <= max(@faults_sent_by, now + @options.transfer - 1)
      @faults_sent_by = fetch.sent_at + @options.transfer
      task = @see_request(fetch)
      @tasks[task].report.misses += 1
    }
    :guess(fetch) => {
      is_named = @tasks[@task_of(fetch)].see_guess(fetch.page)
      task = @see_request(fetch)
      expect @faults_sent_by <= fetch.sent_at < now
      expect @tasks[task].mapped.has(fetch.page)
      expect is_named
        or @tasks[task].faults.any(own => follows_a_majority(own, fetch.page, @options.max_reach))
      @untouched[fetch.page] = task
      @tasks[task].report.guesses += 1
    }
    :evicted(page) => {
      expect @arrivals.swap_remove(page) is some(arrives_at) and arrives_at <= now
      if @untouched.swap_remove(page) is some(task) { @tasks[task].report.wasted += 1 }
    }
  }
}

fn Audit.see_request(edit self, fetch: Fetch) -> Size {
  expect not @arrivals.has(fetch.page)
  expect fetch.sent_at >= @link_free_at
  @link_free_at = fetch.sent_at + @options.transfer
  expect fetch.arrives_at == @link_free_at + @options.latency
  @arrivals[fetch.page] = fetch.arrives_at
  for edit task in @tasks {
    for edit named in task.named { named.may_be_dropped |= named.page == fetch.page }
  }

  @task_of(fetch)
}

fn Audit.task_of(self, fetch: Fetch) -> Size {
  @ids.find(fetch.task) else panic("only the script's tasks fetch")
}

// Returns whether the page was named. No guess may overtake a named page that's sure to be waiting.
fn TaskRecord.see_guess(edit self, page: Page) -> Bool {
  while not @named.is_empty() {
    oldest = @named.remove(0)
    if oldest.page == page { return true }
    expect oldest.may_be_dropped
  }

  false
}

// Returns what a touch would find, going by the events so far.
fn Audit.outcome(self, page: Page, now: Int) -> Outcome {
  is_here = (@arrivals.get(page) else return :miss) <= now
  if @untouched.has(page) {
    return if is_here { :useful_guess } else { :late_guess }
  }

  if is_here { :hit } else { :shared_wait }
}

fn Audit.see_touch(edit self, task: Size, page: Page, now: Int, touch: Touch, pager: Pager) {
  expect touch.ready_at == max(now, @arrivals[page])
  @tasks[task].report.touches += 1
  @tasks[task].named.retain(named => named.page != page)  // Nothing may be sent for these now.
  guesser = @untouched.swap_remove(page)
  if guesser is some(owner) {
    edit report = @tasks[owner].report
    if touch.ready_at > now { report.late += 1 } else { report.useful += 1 }
  }

  is_fault = guesser is not none or touch.ready_at > now
  if is_fault { @tasks[task].see_fault(page, pager.task_streams(@ids[task])) }
}

// Finds the stream that took a fault. `check_reports` then sees that no other has changed.
fn TaskRecord.see_fault(edit self, page: Page, after: [StreamSummary]) {
  for i, stream in after {
    if stream == @streams[i] { continue }
    expect stream.faults == @streams[i].faults + 1 and stream.latest_page == page
    @streams[i] = stream
    if @faults[i].last() != page { @faults[i].push(page) }
    return
  }

  panic("the fault went to no stream")
}

fn Audit.check_reports(self, pager: Pager) {
  expect @ids.map(task => pager.task_report(task)) == @tasks.map(task => task.report)
  expect @ids.map(task => pager.task_streams(task)) == @tasks.map(task => task.streams)
  expect pager.report().pending() == @untouched.size
}

// Whether some window has a majority, and the page is a few such strides on from a recent fault.
fn follows_a_majority(faults: [Page], page: Page, max_reach: Size) -> Bool {
  recent = faults.last_items(33)
  gaps = List.filled_by(max(recent.size - 1, 0), i => recent[i + 1] - recent[i])
  [4, 8, 16, 32].any(window => {
    examined = gaps.last_items(window)
    examined.any(stride => {
      2 * examined.count(gap => gap == stride) > window and recent.any(from => {
        (page - from) % stride == 0 and 1 <= (page - from) / stride <= max_reach
      })
    })
  })
}

// The pager that's audited, and its unwatched twin.
type Audited { watched: Pager, unwatched: Pager, seen: Audit }

fn Audited.new(script: Script) -> Audited {
  var pager = Pager.new(script.options), ids = List<TaskId>(), tasks = List<TaskRecord>()
  for sorting in script.sortings {
    id = pager.add_task(sorting.streams, sorting.nearness)
    ids.push(id)
    faults = List.filled(sorting.streams, List<Page>())
    tasks.push(TaskRecord { faults, streams: pager.task_streams(id) })
  }

  Audited { watched: pager, unwatched: pager, seen: Audit { options: script.options, ids, tasks } }
}

fn Audited.take_step(edit self, step: Step) {
  Step { now, task, action } = step
  @watched.advance_watching(now, event => @seen.see(event, now))

  // The unwatched pager's touches have to move its clock themselves.
  if action is not :touch(_) { @unwatched.advance(now) }
  match action {
    :touch(page) => if @seen.tasks[task].mapped.has(page) {
      @touch(task, page, now)
    } else {
      @touch_unmapped(task, page, now)
    }
    :map(region) => @map(task, region)
    :unmap(region) => @unmap(task, region)
    :name(page) => @name_page(task, page)
    :wait => {}
  }

  @seen.check_reports(@watched)
  @seen.check_reports(@unwatched)
  expect @seen.arrivals.count((_, arrives_at) => arrives_at <= now) <= @seen.options.frames
}

fn Audited.touch(edit self, task: Size, page: Page, now: Time) {
  id = @seen.ids[task]
  outcome = @seen.outcome(page, now)
  touch = @watched.touch_watching(id, page, now, event => @seen.see(event, now))
  @seen.see_touch(task, page, now, touch, @watched)
  expect touch.outcome == outcome
  expect @unwatched.touch(id, page, now) == touch
}

fn Audited.touch_unmapped(edit self, task: Size, page: Page, now: Time) {
  id = @seen.ids[task]
  expect @watched.touch_watching(id, page, now, event => @seen.see(event, now)) fails :not_mapped(_)
  expect @unwatched.touch(id, page, now) fails :not_mapped(_)
  @unwatched.advance(now)
}

fn Audited.map(edit self, task: Size, region: Region) {
  @watched.map(@seen.ids[task], region)
  @unwatched.map(@seen.ids[task], region)
  for page in region.first..region.end { @seen.tasks[task].mapped.add(page) }
}

fn Audited.unmap(edit self, task: Size, region: Region) {
  @watched.unmap(@seen.ids[task], region)
  @unwatched.unmap(@seen.ids[task], region)
  for page in region.first..region.end { @seen.tasks[task].mapped.swap_remove(page) }
  @seen.tasks[task].named.retain(named => not region.has(named.page))
}

fn Audited.name_page(edit self, task: Size, page: Page) {
  refusal = try_naming(edit @watched, @seen.ids[task], page)
  expect try_naming(edit @unwatched, @seen.ids[task], page) == refusal
  if refusal is none {
    @seen.tasks[task].named.push(Named { page, may_be_dropped: @seen.arrivals.has(page) })
  }
}

// Given time, every named page that has to be sent is.
fn Audited.finish(edit self, now: Time) {
  end = @seen.link_free_at + now + 10_000
  @watched.advance_watching(end, event => @seen.see(event, end))
  expect @seen.tasks.all(task => task.named.all(named => named.may_be_dropped))
}

// Returns the report as of the last step.
fn audit(script: Script) -> Report {
  var audited = Audited.new(script)
  for step in script.steps { audited.take_step(step) }

  report = audited.watched.report()
  audited.finish(script.steps.last()?.now else 0)
  report
}

test "the rules hold for tasks that run at the same time" (seed: u64) {
  _ = audit(scripts.from_seed(seed, 200))
}

test "the rules hold with any number of streams" (seed: u64) {
  _ = audit(scripts.from_seed(seed, 200, is_merging: true))
}

test "the rules hold when tasks name pages" (seed: u64) {
  _ = audit(scripts.with_named_pages(seed, 200))
}

test "the rules hold in long runs with named pages" {
  set_time_limit(120s)
  _ = audit(scripts.with_named_pages(u64(each(0..40)), 1000))
}

test "the rules hold in long runs, which have plenty of every kind of guess" {
  set_time_limit(120s)
  is_merging = each(false, true)
  var total = Report {}
  for seed in 0..90 {
    total = total.plus(audit(scripts.from_seed(u64(seed), 1000, is_merging)))
  }

  expect total.useful > 500 and total.late > 500 and total.wasted > 500
}
