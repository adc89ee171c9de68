// Turns one task's faults into guesses. It knows nothing of links or clocks, so a real pager can
// use it too.
//
// Guesses aren't queued. The pager asks for one when its link has nothing better to do, and gets
// the best one as of that moment. So there's never a stale guess to find and cancel.

import ./pages { Gap, Page, Region }
import ./reach { Reach }
import ./trend { History, Majority }

// Where a page was when the task faulted on it. The first touch of a page that was fetched ahead
// has to count as a fault, with `here`, or good guesses would hide the trend that led to them.
pub type Found = absent | on_its_way | here

pub type Predictor { history: History, last_fault: Page?, reach: Reach, run: Run? }

// A stretch of faults along one stride, and the guesses ahead of it.
type Run {
  stride: Gap,
  region: Region,
  position: Page,    // The task's latest fault along the run.
  frontier: Page,    // The furthest page that has been considered as a guess.
  ahead: Size = 0,   // The strides from position to frontier.
  unused: Size = 0,  // The guesses that were given out and that the task hasn't come to.
} where stride != 0

// `max_reach` is the most strides that a guess can be ahead of the task. Zero turns guessing off.
pub fn Predictor.new(max_reach: Size) -> Predictor {
  Predictor { history: History.new(), last_fault: none, reach: Reach.new(max_reach), run: none }
}

// Returns the stride that holds a majority of the task's recent gaps, if one does.
pub fn Predictor.trend(self) -> Majority? { @history.majority() }

// Returns how many strides ahead of the task a guess may be now.
pub fn Predictor.current_reach(self) -> Size { @reach.pages }

// Learns from a fault. `region` is the stretch of mapped pages that the page is in.
pub fn Predictor.fault(edit self, page: Page, found: Found, region: Region) {
  require region.has(page)

  previous = replace(edit @last_fault, page) else return
  gap = page - previous
  if gap == 0 { return }
  @history.record(gap)

  var is_on_run = false
  if edit @run is some(run) and run.strides_to(page) is some(strides) {
    run.move_to(page, strides, found, edit @reach)
    run.region = region
    is_on_run = true
  }

  majority = @history.majority() else {
    @abandon_run()
    return
  }

  // A fault that's off the stride is taken for an interruption. Nothing is guessed from it, and the
  // run is kept for when the task comes back.
  starts_run = gap == majority.stride and not is_on_run
  if starts_run or @run?.stride != majority.stride { @abandon_run() }
  if gap == majority.stride and @run is none {
    @run = Run { stride: gap, region, position: page, frontier: page }
    @reach.note_unguessed()
  }
}

// Returns the nearest page along the stride that's within reach, in the region and absent, and that
// hasn't been returned for this run before. The caller is expected to fetch it.
pub fn Predictor.next_guess(edit self, is_absent: pure fn(Page) -> Bool) -> Page? {
  edit run = try @run
  while run.ahead < @reach.pages and run.region.has(run.frontier + run.stride) {
    run.frontier += run.stride
    run.ahead += 1
    if is_absent(run.frontier) {
      run.unused += 1
      return run.frontier
    }
  }

  none
}

// Call this when the task unmaps pages. If they're in the run's region, guessing stops until the
// next fault along the stride says what's left of it.
pub fn Predictor.unmap(edit self, removed: Region) {
  if @run is some(run) and run.region.overlaps(removed) { @run = none }
}

fn Predictor.abandon_run(edit self) {
  if @run.take() is some(run) and run.unused > 0 { @reach.narrow() }
}

// Returns how many strides ahead a page is, if it has been considered or is the next that would be.
fn Run.strides_to(self, page: Page) -> Size? {
  distance = page - @position
  if distance == @stride { return 1 }  // The usual case needs no division.

  strides = distance / @stride
  if distance % @stride == 0 and 1 <= strides <= @ahead + 1 { strides } else { none }
}

// Moves the run on to a fault, and adjusts the reach by what the task found and what it passed.
fn Run.move_to(edit self, page: Page, strides: Size, found: Found, edit reach: Reach) {
  @position = page
  if strides > @ahead {
    @frontier = page
    @ahead = 0
    reach.note_unguessed()
  } else {
    @ahead -= strides
    if @unused > 0 { @unused -= 1 }  // It's zero if the page was fetched for another task.
    match found {
      :here => reach.reward()
      :on_its_way => reach.widen()
      :absent => reach.narrow()  // It was evicted before the task got to it.
    }
  }

  // If there are more unused guesses than places ahead of the task, it has skipped some.
  if @unused > @ahead {
    @unused = @ahead
    reach.narrow()
  }
}
