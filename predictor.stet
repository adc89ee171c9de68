// Turns the faults of one task, or of one of its streams, into guesses. It knows nothing of links
// or clocks, so a real pager can use it too.
//
// Guesses aren't queued. The pager asks for one when its link has nothing better to do, and gets
// the best one as of that moment. So there's never a stale guess to find and cancel.

import ./pages { Gap, Page, Region }
import ./reach { Reach }
import ./trend { History, Majority }

const no_page = -1

// Where a page was when the task faulted on it. The first touch of a page that was fetched ahead
// has to count as a fault, with `here`, or good guesses would hide the trend that led to them.
pub type Found = absent | on_its_way | here

pub type Predictor {
  history: History,
  faults: Int = 0,
  last_fault: Page?,
  reach: Reach,
  run: Run?,
  // A scan is steady while its last two gaps were its stride. This is then its next page.
  steady_page: Int = no_page,
}
  // There's a run only while its stride holds the majority.
  claim if @run is some(run) {
    @history.majority() is some(found) and found.stride == run.stride
  }
  claim if @run is some(run) { run.frontier == run.position + run.ahead * run.stride }
  claim if @run is some(run) { 0 <= run.unused <= run.ahead }
  claim if @steady_page != no_page and @run is some(run) {
    @history.is_repeating(run.stride)
      and @last_fault == run.position
      and @steady_page == run.position + run.stride
  }

  // Only a fault adjusts the reach, so nothing else may lose track of a guess.
  claim every method except [fault, step] { @keeps_run_of(old self) }

// Whether the predictor could guess this page without being told of another fault.
pub spec fn Predictor.may_guess(self, page: Int) -> Bool {
  @run is some(run) and run.region.first <= page < run.region.end
}

// Whether it has just given out this page, which is within its reach along the majority stride.
internal spec fn Predictor.has_guessed(self, page: Page) -> Bool {
  @trend() is some(majority)
    and @run is some(run)
    and page == run.position + run.ahead * majority.stride
    and 1 <= run.ahead <= @reach.pages
}

// Whether the only fault that it has been told of since `before` was on this page.
internal spec fn Predictor.has_added_fault(self, before: Predictor, page: Page) -> Bool {
  gaps = before.history.recent()
  @last_fault == page
    and @faults == before.faults + 1
    and @history.recent()
      == if before.last_fault is some(last) and last != page {
        [page - last] + gaps[..31]
      } else {
        gaps
      }
}

// Whether nothing has happened to it since `before` but guessing, or a change of mappings.
internal spec fn Predictor.has_learned_nothing(self, before: Predictor) -> Bool {
  identical(@history, before.history)
    and @faults == before.faults
    and @last_fault == before.last_fault
    and @reach == before.reach
}

// Returns it without the parts that guessing or a change of mappings can affect.
internal spec fn Predictor.learned(self) -> Predictor {
  Predictor { ..self, run: none, steady_page: no_page }
}

// Whether the run is where it was `before`, and still has all the guesses that it had then.
internal spec fn Predictor.keeps_run_of(self, before: Predictor) -> Bool {
  was = before.run else return @run is none
  @run is some(run)
    and run.position == was.position
    and run.ahead >= was.ahead
    and run.unused >= was.unused
}

internal spec fn Predictor.has_run(self) -> Bool { @run is not none }

internal spec fn Predictor.unused(self) -> Int { @run?.unused else 0 }

internal spec fn Predictor.max_reach(self) -> Size { @reach.limit }

// Returns how many strides past the task a page is, if it has been considered as a guess.
spec fn Predictor.strides_to_guess(self, page: Page) -> Int? {
  run = try @run
  strides = (page - run.position) / run.stride
  if (page - run.position) % run.stride == 0 and 1 <= strides <= run.ahead { strides } else { none }
}

// A stretch of faults along one stride, and the guesses ahead of it.
type Run {
  stride: Gap,
  region: Region,
  position: Page,   // The task's latest fault along the run.
  frontier: Page,   // The furthest page that has been considered as a guess.
  ahead: Int = 0,   // The strides from position to frontier.
  unused: Int = 0,  // The guesses that were given out and that the task hasn't come to.
} where stride != 0

// `max_reach` is the most strides that a guess can be ahead of the task. Zero turns guessing off,
// and more than 4,096 acts as 4,096.
pub fn Predictor.new(max_reach: Size) -> Predictor {
  claim result.run is none and result.reach.limit == min(max_reach, 4096)
  claim result.faults == 0 and result.last_fault is none and result.reach.trial_price == 8
  claim every page: Page { not result.may_guess(page) }

  Predictor { history: History.new(), last_fault: none, reach: Reach.new(max_reach), run: none }
}

// Returns the stride that holds a majority of the task's recent gaps, if one does.
pub fn Predictor.trend(self) -> Majority? { @history.majority() }

// Returns how many strides ahead of the task a guess may be now.
pub fn Predictor.current_reach(self) -> Size { @reach.pages }

internal fn Predictor.fault_count(self) -> Int { @faults }

internal fn Predictor.latest_page(self) -> Page? { @last_fault }

// Whether the run has looked ahead to this page, or it's the next along the stride after those.
internal fn Predictor.expects(self, page: Page) -> Bool {
  claim result
    == (@strides_to_guess(page) is not none
      or (@run is some(run) and page == run.frontier + run.stride))

  @run is some(run) and run.strides_to(page) is not none
}

// Learns from a fault. `region` is the stretch of mapped pages that the page is in.
pub fn Predictor.fault(edit self, page: Page, found: Found, region: Region) {
  require region.has(page)
  claim never allocates
  claim terminates
  claim @has_added_fault(old self, page) and @reach.limit == old @reach.limit
  claim if @run is some(run) { run.position == page or run.position == (old @run)?.position }

  // A step along the majority stride is always followed.
  claim if old @last_fault is some(last) and @trend()?.stride == page - last {
    @run is some(run) and run.position == page
  }

  claim every other: Page {
    if @may_guess(other) {
      (old self).may_guess(other) or region.first <= other < region.end
    }
  }

  spec pages = old @reach.pages
  spec strides = (old self).strides_to_guess(page)
  spec is_a_gap = old @last_fault is some(last) and last != page
  spec stride = (old @run)?.stride

  // The reach widens by at most a page, and only for a guess that was used or for a trial.
  claim @reach.pages <= pages + Int(pages == 0 or (strides is not none and found != :absent))

  // If the task comes to its next guess, the reach goes by where that guess was.
  claim if is_a_gap and @trend()?.stride == stride and strides == 1 {
    match found {
      :here => @reach.has_earned(old @reach, pages)
      :on_its_way => @reach.pages == min(pages + 1, @reach.limit)
      :absent => @reach.pages == pages / 2
    }
  }

  // Unless it's halved, the only guess that stops being unused is one that the task has come to.
  claim @reach.pages <= (pages + 1) / 2
    or @unused() == max((old self).unused() - Int(is_a_gap and strides is not none), 0)

  // An interruption costs nothing while the trend holds.
  claim if old @run is some(run)
      and old @last_fault is some(last)
      and @trend()?.stride == run.stride
      and page - last != run.stride
      and strides is none
      and page != run.frontier + run.stride {
    @run == run and @reach == old @reach
  }

  // It's halved if the task skips so far that the pages ahead can't hold all its unused guesses,
  // though the one that it came to may add a page first.
  claim if is_a_gap
      and old @run is some(run)
      and strides is some(count)
      and run.unused - 1 > run.ahead - count {
    @reach.pages <= (pages + 1) / 2
  }

  // It's halved if the run moves on or ends, and leaves its guesses behind.
  claim if old @run is some(run)
      and run.unused > 0
      and strides is none
      and @run?.position != run.position {
    @reach.pages <= pages / 2
  }

  // A reach of zero earns its trial by faults along the stride, on its run or a new one.
  claim if pages == 0
      and ((old @run)?.ahead else 0) == 0
      and old @last_fault is some(last)
      and last != page {
    is_next = old @run is some(run) and page == run.position + run.stride
    if is_next or @trend()?.stride == page - last {
      @reach.has_neared_trial(old @reach)
    } else {
      @reach == old @reach
    }
  }

  // The trials' turns never start over, however far the reach recovers.
  claim if pages > 0 { @reach.trial_price == old @reach.trial_price }

  @faults += 1
  previous = replace(edit @last_fault, page) else return
  gap = page - previous
  if gap == 0 { return }
  @history.record(gap)
  @steady_page = no_page

  var is_expected = false
  if edit @run is some(run) and run.strides_to(page) is some(strides) {
    run.move_to(page, strides, found, edit @reach)
    run.region = region
    is_expected = true
  }

  majority = @history.majority() else {
    abandon(edit @run, edit @reach)
    return
  }

  // A fault that's off the stride is taken for an interruption. Nothing is guessed from it, and the
  // run is kept for when the task comes back.
  starts_run = gap == majority.stride and not is_expected
  if starts_run or @run?.stride != majority.stride { abandon(edit @run, edit @reach) }
  if gap == majority.stride and @run is none {
    @run = Run { stride: gap, region, position: page, frontier: page }
    if not is_expected { @reach.note_unguessed() }
  }

  if gap == majority.stride and @history.is_repeating(gap) { @steady_page = page + gap }
}

// This lets a claim say what `fault` would do.
internal fn Predictor.after_fault(self, page: Page, found: Found, region: Region) -> Predictor {
  require region.has(page)

  var after = copy self
  after.fault(page, found, region)
  after
}

// Whether this is the next page of a steady scan, and is in its region.
internal inline fn Predictor.is_steady_at(self, page: Page) -> Bool {
  page == @steady_page and @run is some(run) and run.region.has(page)
}

// Keeps it off the short way until its next fault.
internal fn Predictor.end_steadiness(edit self) { @steady_page = no_page }

// Whether this is the next page of a steady scan, and a guess is waiting for the task.
internal inline fn Predictor.can_step(self, page: Page) -> Bool {
  page == @steady_page and @run is some(run) and run.unused > 0
}

// This is `fault`, for a steady scan's next page, which was guessed and is here.
internal inline fn Predictor.step(edit self, page: Page) {
  proved require @can_step(page)
  claim never allocates
  claim @has_added_fault(old self, page) and @run?.position == page
  claim if old @run is some(run) and run.region.has(page) {
    self == (old self).after_fault(page, :here, run.region)
  }

  claim every other: Page { @may_guess(other) == (old self).may_guess(other) }
  claim @reach.has_earned(old @reach, old @reach.pages)

  edit run = @run else panic("the caller has seen that there's a run")
  @history.repeat()
  @faults += 1
  @last_fault = page
  @steady_page = page + run.stride
  run.position = page
  run.ahead -= 1
  run.unused -= 1
  @reach.reward()
}

// Returns the nearest page along the stride that's within reach, in the region and absent, and that
// hasn't been returned for this run before. The caller is expected to fetch it.
pub fn Predictor.next_guess(edit self, is_absent: pure fn(Page) -> Bool) -> Page? {
  claim never allocates
  claim if result is some(page) { is_absent(page) and @may_guess(page) and @has_guessed(page) }
  claim @unused() == (old self).unused() + Int(result is not none)

  // It gives up only at the end of the reach or of the region.
  claim if result is none and @run is some(run) {
    run.ahead >= @reach.pages or not @may_guess(run.frontier + run.stride)
  }

  claim @has_learned_nothing(old self)
  claim every page: Page { @may_guess(page) == (old self).may_guess(page) }

  edit run = try @run
  while run.ahead < @reach.pages and run.region.has(run.frontier + run.stride) {
    run.frontier += run.stride
    run.ahead += 1
    if is_absent(run.frontier) {
      run.unused += 1
      return run.frontier
    }
  }

  none
}

// Whether `next_guess` has any page to consider. Only a fault can make this true.
internal inline fn Predictor.has_room(self) -> Bool {
  @run is some(run) and run.ahead < @reach.pages
}

// Returns the page that `next_guess` would consider first.
internal inline fn Predictor.candidate(self) -> Page? {
  run = try @run
  page = run.frontier + run.stride
  if run.ahead < @reach.pages and run.region.has(page) { page } else { none }
}

// This is `next_guess`, for when there's a candidate and it's absent.
internal inline fn Predictor.guess_candidate(edit self) {
  proved require @candidate() is not none
  claim never allocates
  claim (old self).candidate() is some(page) and @has_guessed(page)
  claim @unused() == (old self).unused() + 1
  claim @has_learned_nothing(old self)
  claim every page: Page { @may_guess(page) == (old self).may_guess(page) }

  edit run = @run else panic("the caller has seen that there's a run")
  run.frontier += run.stride
  run.ahead += 1
  run.unused += 1
}

// Call this when the task unmaps pages. If they split the run's region, its guesses keep to the
// part that has its next page.
pub fn Predictor.unmap(edit self, removed: Region) {
  claim @has_learned_nothing(old self)
  claim every page: Page {
    if @may_guess(page) {
      (old self).may_guess(page) and not removed.first <= page < removed.end
    }
  }

  // Guesses go on from the run's next page, until they come to a page that was removed.
  claim if old @run is some(run) and (old self).may_guess(run.position + run.stride) {
    next = run.position + run.stride
    every page in run.region.first..run.region.end {
      is_cut_off = max(removed.first, min(next, page)) < min(removed.end, max(next, page) + 1)
      @may_guess(page) == not is_cut_off
    }
  }

  if edit @run is some(run) and run.region.overlaps(removed) { run.cut(removed) }
}

// This lets a claim say what `unmap` would do.
internal fn Predictor.after_unmap(self, removed: Region) -> Predictor {
  var after = copy self
  after.unmap(removed)
  after
}

fn abandon(edit run: Run?, edit reach: Reach) {
  if run.take() is some(abandoned) and abandoned.unused > 0 { reach.narrow() }
}

// Leaves the part of the region that's on the same side of a hole as the run's next page.
fn Run.cut(edit self, hole: Region) {
  next = @position + @stride
  Region { first, end } = @region
  @region = if first <= next < hole.first {
    Region { first, end: min(end, hole.first) }
  } else if hole.end <= next < end {
    Region { first: max(first, hole.end), end }
  } else {
    Region { first, end: first }
  }
}

// Returns how many strides ahead a page is, if it has been considered or is the next that would be.
fn Run.strides_to(self, page: Page) -> Size? {
  distance = page - @position
  if distance == @stride { return 1 }  // The usual case needs no division.

  strides = distance / @stride
  if distance % @stride == 0 and strides >= 1 and strides - 1 <= @ahead { strides } else { none }
}

// Moves the run on to a fault, and adjusts the reach by what the task found and what it passed.
fn Run.move_to(edit self, page: Page, strides: Size, found: Found, edit reach: Reach) {
  @position = page
  if strides > @ahead {
    @frontier = page
    @ahead = 0
    reach.note_unguessed()
  } else {
    @ahead -= strides
    if @unused > 0 { @unused -= 1 }  // It's zero if the page was fetched for another task.
    match found {
      :here => reach.reward()
      :on_its_way => reach.widen()
      :absent => reach.narrow()  // It was evicted before the task got to it.
    }
  }

  // If there are more unused guesses than places ahead of the task, it has skipped some.
  if @unused > @ahead {
    @unused = @ahead
    reach.narrow()
  }
}
