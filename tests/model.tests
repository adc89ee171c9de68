// Compares the pager with a plain model that shares none of its code. The TickingPager steps
// through every nanosecond, keeps a real queue of faults, and counts each vote afresh.

import prefetch { NamingRefusal, Options, Outcome, Page, Pager, Report, StreamSummary, TaskId }
import ./helpers { try_naming }
import ./scripts { Script }

// `ahead` has the pages past `position` that have been considered as guesses.
type PlainScan { stride: Int, position: Int, low: Int, high: Int, ahead: List<Int>, unused: Int }

type PlainStream {
  faults: List<Int> = [],
  scan: PlainScan? = none,
  max_reach: Int,
  reach: Int,
  credit: Int = 0,
  trials: Int = 0,
}

fn PlainStream.stride(self) -> Int? {
  recent = @faults.last_items(33)
  gaps = List.filled_by(max(recent.size - 1, 0), i => recent[i + 1] - recent[i])
  for window in [4, 8, 16, 32] {
    examined = gaps.last_items(window)
    for stride in examined {
      if examined.count(gap => gap == stride) > window / 2 { return stride }
    }
  }

  none
}

fn PlainStream.set_reach(edit self, reach: Int) {
  @reach = min(reach, min(@max_reach, 4096))
  @credit = 0
}

fn PlainStream.earn(edit self, price: Int) {
  @credit += 1
  if @credit >= price { @set_reach(@reach + 1) }
}

fn PlainStream.earn_trial(edit self) {
  @earn([8, 7][@trials % 2])
  @trials += @reach
}

fn PlainStream.fault(edit self, page: Int, outcome: Outcome, mapped: Set<Int>) {
  previous = @faults.last()
  if previous == page { return }
  @faults.push(page)
  gap = page - (previous else return)

  var low = page, high = page
  while mapped.has(low - 1) { low -= 1 }
  while mapped.has(high + 1) { high += 1 }

  is_expected = @follow_scan(page, outcome, low, high)
  stride = @stride()
  if @scan is some(scan) and (scan.stride != stride or (gap == stride and not is_expected)) {
    if scan.unused > 0 { @set_reach(@reach / 2) }
    @scan = none
  }

  if @scan is none and gap == stride {
    @scan = PlainScan { stride: gap, position: page, low, high, ahead: [], unused: 0 }
    if @reach == 0 and not is_expected { @earn_trial() }
  }
}

fn PlainStream.follow_scan(edit self, page: Int, outcome: Outcome, low: Int, high: Int) -> Bool {
  scan = @scan else return false
  var ahead = List<Int>(), unused = scan.unused
  if scan.ahead.find(page) is some(at) {
    ahead = copy scan.ahead[at + 1..]
    unused = max(unused - 1, 0)
    match outcome {
      :useful_guess => @earn(@reach)
      :miss => @set_reach(@reach / 2)
      else => @set_reach(@reach + 1)
    }
  } else if page == (scan.ahead.last() else scan.position) + scan.stride {
    if @reach == 0 { @earn_trial() }
  } else {
    return false
  }

  if unused > ahead.size { @set_reach(@reach / 2) }
  unused = min(unused, ahead.size)
  @scan = PlainScan { stride: scan.stride, position: page, low, high, ahead, unused }
  true
}

fn PlainStream.unmap(edit self, page: Int) {
  edit scan = @scan else return
  next = scan.position + scan.stride
  if page <= next { scan.low = max(scan.low, page + 1) }
  if page >= next { scan.high = min(scan.high, page - 1) }
}

fn PlainStream.guess(edit self, requested: [Int]) -> Int? {
  edit scan = try @scan
  while scan.ahead.size < @reach {
    page = scan.position + (scan.ahead.size + 1) * scan.stride
    if page < scan.low or page > scan.high { break }
    scan.ahead.push(page)
    if not requested.has(page) {
      scan.unused += 1
      return page
    }
  }

  none
}

fn PlainStream.expects(self, page: Int) -> Bool {
  scan = @scan else return false
  scan.ahead.has(page) or page == (scan.ahead.last() else scan.position) + scan.stride
}

type PlainTask {
  mapped: Set<Int> = Set(),
  streams: List<PlainStream>,
  nearness: Int,
  sorted_to: List<Int> = [],  // The stream that each fault went to.
  first_to_ask: Int = 0,
  named: List<Int> = [],
  report: Report = Report {},
}

fn PlainTask.stream_for(self, page: Int) -> Int {
  var latest_first = List<Int>()
  for stream in reverse @sorted_to { latest_first.push_unique(stream) }

  for stream in latest_first {
    if @streams[stream].expects(page) { return stream }
  }

  distances = latest_first.filter_map(i => @streams[i].faults.last()).map(at => (page - at).abs())
  for i, distance in distances {
    if distance == distances.min() and distance <= @nearness { return latest_first[i] }
  }

  @streams.find_where(stream => stream.faults.is_empty()) else latest_first[@streams.size - 1]
}

fn PlainTask.fault(edit self, page: Int, outcome: Outcome) {
  stream = @stream_for(page)
  @sorted_to.push(stream)
  @streams[stream].fault(page, outcome, @mapped)
}

fn PlainTask.guess(edit self, requested: [Int]) -> Int? {
  while not @named.is_empty() {
    oldest = @named.remove(0)
    if not requested.has(oldest) { return oldest }
  }

  for turn in @first_to_ask..@first_to_ask + @streams.size {
    page = @streams[turn % @streams.size].guess(requested) else continue
    @first_to_ask = turn + 1
    return page
  }

  none
}

fn PlainTask.unmap(edit self, page: Int) {
  @mapped.swap_remove(page)
  @named.retain(named => named != page)
  for edit stream in @streams { stream.unmap(page) }
}

fn PlainTask.check_streams(self, summaries: [StreamSummary]) {
  expect summaries.size == @streams.size
  for i, stream in @streams {
    StreamSummary { faults, latest_page, trend, reach } = summaries[i]
    expect faults == @sorted_to.count(to => to == i) and latest_page == stream.faults.last()
    expect trend?.stride == stream.stride() and reach == stream.reach
  }
}

type TickingPager {
  options: Options,
  tasks: List<PlainTask>,
  now: Int = 0,
  busy_for: Int = 0,
  queued: List<Int> = [],
  flying: List<(Int, Int)> = [],  // Each page, and when it arrives.
  resident: List<Int> = [],
  second_chances: Set<Int> = Set(),
  guessers: Map<Int, Size> = Map(),
  line: List<Size> = [],
}

fn TickingPager.is_on_its_way(self, page: Int) -> Bool {
  @queued.has(page) or @flying.any(flight => flight.0 == page)
}

fn TickingPager.touch(edit self, task: Size, page: Int) -> Outcome {
  guesser = @guessers.swap_remove(page)
  outcome: Outcome = if @resident.has(page) {
    if guesser is none { :hit } else { :useful_guess }
  } else if @is_on_its_way(page) {
    if guesser is none { :shared_wait } else { :late_guess }
  } else {
    :miss
  }

  @tasks[task].report.touches += 1
  while @tasks[task].named.find(page) is some(at) { @tasks[task].named.remove(at) }
  if guesser is some(owner) {
    @tasks[owner].report.useful += Int(outcome == :useful_guess)
    @tasks[owner].report.late += Int(outcome == :late_guess)
  }

  if outcome == :miss {
    @queued.push(page)
    @tasks[task].report.misses += 1
  }

  if outcome == :hit {
    @second_chances.add(page)
  } else {
    @tasks[task].fault(page, outcome)
    @line.push_unique(task)
  }

  outcome
}

fn TickingPager.name(edit self, task: Size, page: Page) -> NamingRefusal? {
  if not @tasks[task].mapped.has(page) { return :not_mapped(page) }
  if @tasks[task].named.size == 8 { return :too_many_waiting }

  @tasks[task].named.push(page)
  @line.push_unique(task)
  none
}

fn TickingPager.guess(edit self) -> Int? {
  while not @line.is_empty() {
    task = @line.remove(0)
    requested = @resident + @queued + @flying.map(flight => flight.0)
    guess = @tasks[task].guess(requested) else continue
    @guessers[guess] = task
    @tasks[task].report.guesses += 1
    @line.push(task)
    return guess
  }

  none
}

// Returns the page that arrived in this nanosecond, if one did.
fn TickingPager.tick(edit self) -> Int? {
  if @busy_for == 0 {
    next = if @queued.is_empty() { @guess() } else { some(@queued.remove(0)) }
    if next is some(page) {
      @flying.push((page, @now + @options.transfer + @options.latency))
      @busy_for = @options.transfer
    }
  }

  @now += 1
  @busy_for = max(@busy_for - 1, 0)
  if (try @flying.first()).1 > @now { return none }

  while @resident.size == @options.frames {
    oldest = @resident.remove(0)
    if @second_chances.swap_remove(oldest) { @resident.push(oldest) }
    if @guessers.swap_remove(oldest) is some(task) { @tasks[task].report.wasted += 1 }
  }

  arrived = @flying.remove(0).0
  @resident.push(arrived)
  arrived
}

// `promised` has the time at which the real pager said that each awaited page would be ready.
fn TickingPager.run_until(edit self, time: Int, edit promised: Map<Int, Int>) {
  while @now < time {
    if @tick() is some(page) and promised.swap_remove(page) is some(at) { expect at == @now }
  }
}

fn compare(script: Script) {
  options = script.options
  var pager = Pager.new(options), ids = List<TaskId>(), promised = Map<Int, Int>()
  fresh = PlainStream { max_reach: options.max_reach, reach: min(1, options.max_reach) }
  var plain = TickingPager { options, tasks: [] }
  for sorting in script.sortings {
    ids.push(pager.add_task(sorting.streams, sorting.nearness))
    streams = List.filled(sorting.streams, fresh)
    plain.tasks.push(PlainTask { streams, nearness: sorting.nearness })
  }

  for step in script.steps {
    plain.run_until(step.now, edit promised)
    id = ids[step.task]
    match step.action {
      :touch(page) => {
        if not plain.tasks[step.task].mapped.has(page) { continue }
        touch = pager.touch(id, page, step.now)
        expect touch.outcome == plain.touch(step.task, page)
        if plain.resident.has(page) {
          expect touch.ready_at == step.now
        } else {
          expect promised.get_or_insert(page, touch.ready_at) == touch.ready_at
        }
      }
      :map(region) => {
        pager.advance(step.now)
        pager.map(id, region)
        for page in region.first..region.end { plain.tasks[step.task].mapped.add(page) }
      }
      :unmap(region) => {
        pager.advance(step.now)
        pager.unmap(id, region)
        for page in region.first..region.end { plain.tasks[step.task].unmap(page) }
      }
      :name(page) => {
        pager.advance(step.now)
        expect try_naming(edit pager, id, page) == plain.name(step.task, page)
      }
      :wait => pager.advance(step.now)
    }

    expect ids.map(task => pager.task_report(task)) == plain.tasks.map(task => task.report)
    plain.tasks[step.task].check_streams(pager.task_streams(id))
  }

  plain.run_until(promised.values().max() else 0, edit promised)
  expect promised.is_empty()
}

test "the pager agrees with the plain one" (seed: u64) { compare(scripts.from_seed(seed, 200)) }

test "the pager agrees with the plain one in long runs" {
  compare(scripts.from_seed(u64(each(0..40)), 1000))
}

test "the pager agrees with the plain one on merges" (seed: u64) {
  compare(scripts.from_seed(seed, 200, is_merging: true))
}

test "the pager agrees with the plain one on long merges" {
  compare(scripts.from_seed(u64(each(0..40)), 1000, is_merging: true))
}

test "the pager agrees with the plain one when tasks name pages" (seed: u64) {
  compare(scripts.with_named_pages(seed, 200))
}

test "the pager agrees with the plain one in long runs with named pages" {
  set_time_limit(120s)
  compare(scripts.with_named_pages(u64(each(0..40)), 1000))
}
