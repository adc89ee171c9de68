// Turns one stream's faults into guesses. Used alone, it's the only stream of its task. It knows
// nothing of links or clocks, so a real pager can use it too.
//
// Guesses aren't queued. The pager asks for one when its link has nothing better to do, and gets
// the best one as of that moment. So there's never a stale guess to find and cancel.

import ./pages { Gap, Page, Region }
import ./reach { Reach }
import ./trend { History, Majority }

const no_page = -1

// Where a page was when the task faulted on it. The first touch of a page that was fetched ahead
// has to count as a fault, with `here`, or good guesses would hide the trend that led to them.
pub type Found = absent | on_its_way | here

pub type Predictor {
  history: History,
  faults: Int = 0,
  last_fault: Page?,
  reach: Reach,
  scan: Scan?,
  // A scan is steady while its last two gaps were its stride. This is then its next page.
  steady_page: Int = no_page,
}
  // There's a scan only while its stride holds the majority.
  claim if @scan is some(scan) {
    @history.majority() is some(found) and found.stride == scan.stride
  }
  claim if @scan is some(scan) { scan.frontier == scan.position + scan.ahead * scan.stride }
  claim if @scan is some(scan) { 0 <= scan.unused <= scan.ahead }
  claim if @steady_page != no_page and @scan is some(scan) {
    @history.is_repeating(scan.stride)
      and @last_fault == scan.position
      and @steady_page == scan.position + scan.stride
  }

  // Only a fault adjusts the reach, so nothing else may lose track of a guess.
  claim every method except [fault, step] { @keeps_scan_of(old self) }

// Whether the predictor could guess this page without being told of another fault.
pub spec fn Predictor.may_guess(self, page: Int) -> Bool {
  @scan is some(scan) and scan.region.first <= page < scan.region.end
}

// Whether it has just given out this page, which is within its reach along the majority stride.
internal spec fn Predictor.has_guessed(self, page: Page) -> Bool {
  @trend() is some(majority)
    and @scan is some(scan)
    and page == scan.position + scan.ahead * majority.stride
    and 1 <= scan.ahead <= @reach.pages
}

// Whether the only fault that it has been told of since `before` was on this page.
internal spec fn Predictor.has_added_fault(self, before: Predictor, page: Page) -> Bool {
  gaps = before.history.recent()
  @last_fault == page
    and @faults == before.faults + 1
    and @history.recent()
      == if before.last_fault is some(last) and last != page {
        [page - last] + gaps[..31]
      } else {
        gaps
      }
}

// Whether nothing has happened to it since `before` but guessing, or a change of mappings.
internal spec fn Predictor.has_learned_nothing(self, before: Predictor) -> Bool {
  identical(@history, before.history)
    and @faults == before.faults
    and @last_fault == before.last_fault
    and @reach == before.reach
}

// Returns it without the parts that guessing or a change of mappings can affect.
internal spec fn Predictor.learned(self) -> Predictor {
  Predictor { ..self, scan: none, steady_page: no_page }
}

// Whether the scan is where it was `before`, and still has all the guesses that it had then.
internal spec fn Predictor.keeps_scan_of(self, before: Predictor) -> Bool {
  was = before.scan else return @scan is none
  @scan is some(scan)
    and scan.position == was.position
    and scan.ahead >= was.ahead
    and scan.unused >= was.unused
}

internal spec fn Predictor.has_scan(self) -> Bool { @scan is not none }

internal spec fn Predictor.unused(self) -> Int { @scan?.unused else 0 }

internal spec fn Predictor.max_reach(self) -> Size { @reach.limit }

// Returns how many strides past the scan's position a page is, if it has been considered as a
// guess.
spec fn Predictor.strides_to_guess(self, page: Page) -> Int? {
  scan = try @scan
  strides = (page - scan.position) / scan.stride
  if (page - scan.position) % scan.stride == 0 and 1 <= strides <= scan.ahead {
    strides
  } else {
    none
  }
}

// A stretch of faults along one stride, and the guesses ahead of it. It counts those, but doesn't
// remember which of the pages ahead they are. With a bit for each page, four tasks that scanned the
// same pages waited about seven times as long.
type Scan {
  stride: Gap,
  region: Region,
  position: Page,   // The stream's latest fault along the scan.
  frontier: Page,   // The furthest page that has been considered as a guess.
  ahead: Int = 0,   // The strides from position to frontier.
  unused: Int = 0,  // The guesses that were given out and that the task hasn't come to.
} where stride != 0

// `max_reach` is the most strides that a guess can be ahead of the scan. Zero turns guessing off,
// and more than 4,096 acts as 4,096.
pub fn Predictor.new(max_reach: Size) -> Predictor {
  claim result.scan is none and result.reach.limit == min(max_reach, 4096)
  claim result.faults == 0 and result.last_fault is none and result.reach.trial_price == 8
  claim every page: Page { not result.may_guess(page) }

  Predictor { history: History.new(), last_fault: none, reach: Reach.new(max_reach), scan: none }
}

// Returns the stride that holds a majority of the stream's recent gaps, if one does.
pub fn Predictor.trend(self) -> Majority? { @history.majority() }

// Returns how many strides ahead of the scan a guess may be now.
pub fn Predictor.current_reach(self) -> Size { @reach.pages }

internal fn Predictor.fault_count(self) -> Int { @faults }

internal fn Predictor.latest_page(self) -> Page? { @last_fault }

// Whether the scan has looked ahead to this page, or it's the next along the stride after those.
internal fn Predictor.expects(self, page: Page) -> Bool {
  claim result
    == (@strides_to_guess(page) is not none
      or (@scan is some(scan) and page == scan.frontier + scan.stride))

  @scan is some(scan) and scan.strides_to(page) is not none
}

// Learns from a fault. `region` is the stretch of mapped pages that the page is in.
pub fn Predictor.fault(edit self, page: Page, found: Found, region: Region) {
  require region.has(page)
  claim never allocates
  claim terminates
  claim @has_added_fault(old self, page) and @reach.limit == old @reach.limit
  claim if @scan is some(scan) {
    scan.position == page or scan.position == (old @scan)?.position
  }

  // A step along the majority stride is always followed.
  claim if old @last_fault is some(last) and @trend()?.stride == page - last {
    @scan is some(scan) and scan.position == page
  }

  claim every other: Page {
    if @may_guess(other) {
      (old self).may_guess(other) or region.first <= other < region.end
    }
  }

  spec pages = old @reach.pages
  spec strides = (old self).strides_to_guess(page)
  spec is_a_gap = old @last_fault is some(last) and last != page
  spec stride = (old @scan)?.stride

  // The reach widens by at most a page, and only for a guess that was used or for a trial.
  claim @reach.pages <= pages + Int(pages == 0 or (strides is not none and found != :absent))

  // If the task comes to its next guess, the reach goes by where that guess was.
  claim if is_a_gap and @trend()?.stride == stride and strides == 1 {
    match found {
      :here => @reach.has_earned(old @reach, pages)
      :on_its_way => @reach.pages == min(pages + 1, @reach.limit)
      :absent => @reach.pages == pages / 2
    }
  }

  // Unless it's halved, the only guess that stops being unused is one that the task has come to.
  claim @reach.pages <= (pages + 1) / 2
    or @unused() == max((old self).unused() - Int(is_a_gap and strides is not none), 0)

  // An interruption costs nothing while the trend holds.
  claim if old @scan is some(scan)
      and old @last_fault is some(last)
      and @trend()?.stride == scan.stride
      and page - last != scan.stride
      and strides is none
      and page != scan.frontier + scan.stride {
    @scan == scan and @reach == old @reach
  }

  // It's halved if the task skips so far that the pages ahead can't hold all its unused guesses,
  // though the one that it came to may add a page first.
  claim if is_a_gap
      and old @scan is some(scan)
      and strides is some(count)
      and scan.unused - 1 > scan.ahead - count {
    @reach.pages <= (pages + 1) / 2
  }

  // It's halved if the scan moves on or ends, and leaves its guesses behind.
  claim if old @scan is some(scan)
      and scan.unused > 0
      and strides is none
      and @scan?.position != scan.position {
    @reach.pages <= pages / 2
  }

  // A reach of zero earns its trial by faults along the stride, on its scan or a new one.
  claim if pages == 0
      and ((old @scan)?.ahead else 0) == 0
      and old @last_fault is some(last)
      and last != page {
    is_next = old @scan is some(scan) and page == scan.position + scan.stride
    if is_next or @trend()?.stride == page - last {
      @reach.has_neared_trial(old @reach)
    } else {
      @reach == old @reach
    }
  }

  // The trials' turns never start over, however far the reach recovers.
  claim if pages > 0 { @reach.trial_price == old @reach.trial_price }

  @faults += 1
  previous = replace(edit @last_fault, page) else return
  gap = page - previous
  if gap == 0 { return }
  @history.record(gap)
  @steady_page = no_page

  var is_expected = false
  if edit @scan is some(scan) and scan.strides_to(page) is some(strides) {
    scan.move_to(page, strides, found, edit @reach)
    scan.region = region
    is_expected = true
  }

  majority = @history.majority() else {
    abandon(edit @scan, edit @reach)
    return
  }

  // A fault that's off the stride is taken for an interruption. Nothing is guessed from it, and the
  // scan is kept for when the task comes back.
  starts_scan = gap == majority.stride and not is_expected
  if starts_scan or @scan?.stride != majority.stride { abandon(edit @scan, edit @reach) }
  if gap == majority.stride and @scan is none {
    @scan = Scan { stride: gap, region, position: page, frontier: page }
    if not is_expected { @reach.note_unguessed() }
  }

  if gap == majority.stride and @history.is_repeating(gap) { @steady_page = page + gap }
}

// This lets a claim say what `fault` would do.
internal fn Predictor.after_fault(self, page: Page, found: Found, region: Region) -> Predictor {
  require region.has(page)

  var after = copy self
  after.fault(page, found, region)
  after
}

// Whether this is the next page of a steady scan, and is in its region.
internal inline fn Predictor.is_steady_at(self, page: Page) -> Bool {
  page == @steady_page and @scan is some(scan) and scan.region.has(page)
}

// Keeps it off the short way until its next fault.
internal fn Predictor.end_steadiness(edit self) { @steady_page = no_page }

// Whether this is the next page of a steady scan, and a guess is waiting for the task.
internal inline fn Predictor.can_step(self, page: Page) -> Bool {
  page == @steady_page and @scan is some(scan) and scan.unused > 0
}

// This is `fault`, for a steady scan's next page, which was guessed and is here.
internal inline fn Predictor.step(edit self, page: Page) {
  proved require @can_step(page)
  claim never allocates
  claim @has_added_fault(old self, page) and @scan?.position == page
  claim if old @scan is some(scan) and scan.region.has(page) {
    self == (old self).after_fault(page, :here, scan.region)
  }

  claim every other: Page { @may_guess(other) == (old self).may_guess(other) }
  claim @reach.has_earned(old @reach, old @reach.pages)

  edit scan = @scan else panic("the caller has seen that there's a scan")
  @history.repeat()
  @faults += 1
  @last_fault = page
  @steady_page = page + scan.stride
  scan.position = page
  scan.ahead -= 1
  scan.unused -= 1
  @reach.reward()
}

// Returns the nearest page along the stride that's within reach, in the region and absent, and that
// hasn't been returned for this scan before. The caller is expected to fetch it.
pub fn Predictor.next_guess(edit self, is_absent: pure fn(Page) -> Bool) -> Page? {
  claim never allocates
  claim if result is some(page) { is_absent(page) and @may_guess(page) and @has_guessed(page) }
  claim @unused() == (old self).unused() + Int(result is not none)

  // It gives up only at the end of the reach or of the region.
  claim if result is none and @scan is some(scan) {
    scan.ahead >= @reach.pages or not @may_guess(scan.frontier + scan.stride)
  }

  claim @has_learned_nothing(old self)
  claim every page: Page { @may_guess(page) == (old self).may_guess(page) }

  edit scan = try @scan
  while scan.ahead < @reach.pages and scan.region.has(scan.frontier + scan.stride) {
    scan.frontier += scan.stride
    scan.ahead += 1
    if is_absent(scan.frontier) {
      scan.unused += 1
      return scan.frontier
    }
  }

  none
}

// Whether `next_guess` has any page to consider. Only a fault can make this true.
internal inline fn Predictor.has_room(self) -> Bool {
  @scan is some(scan) and scan.ahead < @reach.pages
}

// Returns the page that `next_guess` would consider first.
internal inline fn Predictor.candidate(self) -> Page? {
  scan = try @scan
  page = scan.frontier + scan.stride
  if scan.ahead < @reach.pages and scan.region.has(page) { page } else { none }
}

// This is `next_guess`, for when there's a candidate and it's absent.
internal inline fn Predictor.guess_candidate(edit self) {
  proved require @candidate() is not none
  claim never allocates
  claim (old self).candidate() is some(page) and @has_guessed(page)
  claim @unused() == (old self).unused() + 1
  claim @has_learned_nothing(old self)
  claim every page: Page { @may_guess(page) == (old self).may_guess(page) }

  edit scan = @scan else panic("the caller has seen that there's a scan")
  scan.frontier += scan.stride
  scan.ahead += 1
  scan.unused += 1
}

// Call this when the task unmaps pages. If they split the scan's region, its guesses keep to the
// part that has its next page.
pub fn Predictor.unmap(edit self, removed: Region) {
  claim @has_learned_nothing(old self)
  claim every page: Page {
    if @may_guess(page) {
      (old self).may_guess(page) and not removed.first <= page < removed.end
    }
  }

  // Guesses go on from the scan's next page, until they come to a page that was removed.
  claim if old @scan is some(scan) and (old self).may_guess(scan.position + scan.stride) {
    next = scan.position + scan.stride
    every page in scan.region.first..scan.region.end {
      is_cut_off = max(removed.first, min(next, page)) < min(removed.end, max(next, page) + 1)
      @may_guess(page) == not is_cut_off
    }
  }

  if edit @scan is some(scan) and scan.region.overlaps(removed) { scan.cut(removed) }
}

// This lets a claim say what `unmap` would do.
internal fn Predictor.after_unmap(self, removed: Region) -> Predictor {
  var after = copy self
  after.unmap(removed)
  after
}

fn abandon(edit scan: Scan?, edit reach: Reach) {
  if scan.take() is some(abandoned) and abandoned.unused > 0 { reach.narrow() }
}

// Leaves the part of the region that's on the same side of a hole as the scan's next page.
fn Scan.cut(edit self, hole: Region) {
  next = @position + @stride
  Region { first, end } = @region
  @region = if first <= next < hole.first {
    Region { first, end: min(end, hole.first) }
  } else if hole.end <= next < end {
    Region { first: max(first, hole.end), end }
  } else {
    Region { first, end: first }
  }
}

// Returns how many strides ahead a page is, if it has been considered or is the next that would be.
fn Scan.strides_to(self, page: Page) -> Size? {
  distance = page - @position
  if distance == @stride { return 1 }  // The usual case needs no division.

  strides = distance / @stride
  if distance % @stride == 0 and strides >= 1 and strides - 1 <= @ahead { strides } else { none }
}

// Moves the scan on to a fault, and adjusts the reach by what the task found and what it passed.
fn Scan.move_to(edit self, page: Page, strides: Size, found: Found, edit reach: Reach) {
  @position = page
  if strides > @ahead {
    @frontier = page
    @ahead = 0
    reach.note_unguessed()
  } else {
    @ahead -= strides
    if @unused > 0 { @unused -= 1 }  // It's zero if the page was fetched for another task.
    match found {
      :here => reach.reward()
      :on_its_way => reach.widen()
      :absent => reach.narrow()  // It was evicted before the task got to it.
    }
  }

  // If there are more unused guesses than places ahead of the scan, the task has skipped some.
  if @unused > @ahead {
    @unused = @ahead
    reach.narrow()
  }
}
