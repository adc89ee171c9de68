// Sorts one task's faults into streams, so that scans which take turns each have their own vote.
// A stream is a Predictor that's told of only some of the faults.

import ./pages { Page, Region }
import ./predictor { Found, Predictor }
import ./trend { Majority }

pub const default_nearness = 64

pub type StreamCount = Int where 1 <= it <= 8

// The most pages that a fault can be from a stream's latest, and go to that stream for being near.
pub type Nearness = Int where it >= 0

// What a user can see of a stream.
pub data StreamSummary { faults: Int, latest_page: Page?, trend: Majority?, reach: Size }

// A single stream is `only`, and then the lists are empty. Otherwise `only` is never told of a
// fault, so the short ways needn't ask how many streams there are. Keeping a single stream in the
// list made the pager about 7% slower.
pub type Streams {
  only: Predictor,
  several: List<Predictor>,
  idle_for: List<Size>,  // How many faults in a row each stream has gone without.
  last_guesser: Int,     // The stream that gave the last guess. At the start it's the last stream.
  nearness: Nearness,
} where idle_for.size == several.size <= 8 and 0 <= last_guesser < max(several.size, 1)
  claim @several.is_empty() or not @only.has_scan()
  claim every stream in @several { stream.max_reach() == @only.max_reach() }
  claim every method except [stream] { @has_settings_of(old self) }
  claim every method except [fault, step, stream] { @keeps_scans_of(old self) }

// Whether any stream could guess this page without being told of another fault.
pub spec fn Streams.may_guess(self, page: Int) -> Bool {
  opaque

  claim if @only.may_guess(page) { result }

  any i in 0..@count() { @stream(i).may_guess(page) }
}

// Whether a stream has just given out this page, which is within its reach along its own majority.
internal spec fn Streams.has_guessed(self, page: Page) -> Bool {
  @stream(@last_guesser).has_guessed(page)
}

// Whether the only fault since `before` was on this page, and just one stream was told of it.
internal spec fn Streams.has_added_fault(self, before: Streams, page: Page) -> Bool {
  @nearness == before.nearness and has_one_added_fault(@learned(), before.learned(), page)
}

spec fn has_one_added_fault(now: [Predictor], before: [Predictor], page: Page) -> Bool {
  opaque

  now.size == before.size and any chosen in 0..now.size {
    now[chosen].has_added_fault(before[chosen], page)
      and every i in 0..now.size { i == chosen or identical(now[i], before[i]) }
  }
}

proof fn adding_a_fault(now: Streams, before: Streams, page: Page, chosen: Int) {
  require now.has_settings_of(before) and 0 <= chosen < now.count()
  require now.stream(chosen).has_added_fault(before.stream(chosen), page)
  require every i in 0..now.count() { i == chosen or identical(now.stream(i), before.stream(i)) }
  claim now.has_added_fault(before, page)

  // This names the stream that the claim says exists.
  prove now.learned()[chosen].has_added_fault(before.learned()[chosen], page)
}

// Whether nothing has happened since `before` but guessing, or a change of mappings.
internal spec fn Streams.has_learned_nothing(self, before: Streams) -> Bool {
  identical(@learned(), before.learned())
    and identical(@idle_for, before.idle_for)
    and @nearness == before.nearness
}

// The pager's proofs are much quicker with this one value than with a fact about each stream.
spec fn Streams.learned(self) -> [Predictor] {
  opaque

  range_list(0, @count()).map(i => @stream(i).learned())
}

// Whether each scan is where it was `before`, and still has all the guesses that it had then.
internal spec fn Streams.keeps_scans_of(self, before: Streams) -> Bool {
  @has_settings_of(before) and every i in 0..@count() { @stream(i).keeps_scan_of(before.stream(i)) }
}

internal spec fn Streams.max_reach(self) -> Size { @only.max_reach() }

spec fn Streams.has_settings_of(self, other: Streams) -> Bool {
  @count() == other.count() and @nearness == other.nearness and @max_reach() == other.max_reach()
}

// Whether the rules of sorting send a fault on this page to the chosen stream.
spec fn Streams.sorts_to(self, page: Page, chosen: Int) -> Bool {
  if not 0 <= chosen < @several.size { return false }

  if any i in 0..@several.size { @several[i].expects(page) } {
    return @several[chosen].expects(page) and every i in 0..@several.size {
      if @several[i].expects(page) { @idle_for[chosen] <= @idle_for[i] }
    }
  }

  if any i in 0..@several.size {
    distance_to(@several[i], page) is some(pages) and pages <= @nearness
  } {
    return distance_to(@several[chosen], page) is some(least) and every i in 0..@several.size {
      if distance_to(@several[i], page) is some(pages) {
        least < pages or (least == pages and @idle_for[chosen] <= @idle_for[i])
      }
    }
  }

  if any i in 0..@several.size { @several[i].latest_page() is none } {
    return @several[chosen].latest_page() is none
      and every i in 0..chosen { @several[i].latest_page() is not none }
  }

  every i in 0..@several.size { @idle_for[chosen] >= @idle_for[i] }
}

// How many streams are asked for a guess before this one.
spec fn Streams.turn_of(self, index: Int) -> Int {
  index - @last_guesser - 1 + if index > @last_guesser { 0 } else { @count() }
}

spec fn distance_to(stream: Predictor, page: Page) -> Int? {
  (page - try stream.latest_page()).abs()
}

// `max_reach` applies to each stream separately.
pub fn Streams.new(
  max_reach: Size,
  streams: StreamCount = 1,
  nearness: Nearness = default_nearness,
) -> Streams {
  claim result.count() == streams
    and result.nearness == nearness
    and result.max_reach() == min(max_reach, 4096)
  claim every page: Page { not result.may_guess(page) }

  listed = if streams == 1 { 0 } else { streams }
  Streams {
    only: Predictor.new(max_reach),
    several: List.filled(listed, Predictor.new(max_reach)),
    idle_for: List.filled(listed, 0),
    last_guesser: streams - 1,
    nearness,
  }
}

// Describes each stream, in order.
pub fn Streams.summaries(self) -> List<StreamSummary> {
  claim result.size == @count() and every i in 0..@count() { result[i] == summary_of(@stream(i)) }

  List.filled_by(@count(), index => summary_of(@stream(index)))
}

// Gives a fault to one stream. `region` is the stretch of mapped pages that the page is in.
pub inline fn Streams.fault(edit self, page: Page, found: Found, region: Region) {
  require region.has(page)
  claim never allocates
  claim @has_added_fault(old self, page) and @last_guesser == old @last_guesser

  // The chosen stream does just what a Predictor would, and the others don't change at all.
  spec chosen = if (old self).is_single() { 0 } else { (old self).choose(page) }

  claim @stream(chosen) == (old self).stream(chosen).after_fault(page, found, region)
  claim every i in 0..@count() { i == chosen or identical(@stream(i), (old self).stream(i)) }
  claim every i in 0..@several.size {
    @idle_for[i] == if i == chosen { 0 } else { (old @idle_for)[i] + 1 }
  }

  claim every other: Page {
    if @may_guess(other) {
      (old self).may_guess(other) or region.first <= other < region.end
    }
  }

  index = if @is_single() { 0 } else { @assign(page) }
  @stream(index).fault(page, found, region)
  proof adding_a_fault(self, old self, page, index)
}

// This lets a claim say what `fault` would do.
internal fn Streams.after_fault(self, page: Page, found: Found, region: Region) -> Streams {
  require region.has(page)

  var after = copy self
  after.fault(page, found, region)
  after
}

// Returns the next guess of the first stream that has one, counting round from the stream after the
// one that gave the last. The caller is expected to fetch it, so that it's no longer absent when
// another stream comes to it.
pub fn Streams.next_guess(edit self, is_absent: pure fn(Page) -> Bool) -> Page? {
  claim never allocates
  claim if result is some(page) { is_absent(page) and @may_guess(page) and @has_guessed(page) }
  claim if result is none { @last_guesser == old @last_guesser }
  claim @has_learned_nothing(old self)
  claim every page: Page { @may_guess(page) == (old self).may_guess(page) }

  // The streams before the one that gives a guess have none, and those after it aren't asked.
  claim every i in 0..@count() {
    if result is none or (old self).turn_of(i) < (old self).turn_of(@last_guesser) {
      @stream(i).candidate() is none and @stream(i).unused() == (old self).stream(i).unused()
    } else {
      i == @last_guesser or identical(@stream(i), (old self).stream(i))
    }
  }

  for turn in 0..@count() {
    invariant @has_learned_nothing(old self) and @keeps_scans_of(old self)

    invariant every i in 0..@count() {
      if @turn_of(i) < turn {
        @stream(i).candidate() is none and @stream(i).unused() == (old self).stream(i).unused()
      } else {
        identical(@stream(i), (old self).stream(i))
      }
    }

    index = @in_turn(turn)
    if @stream(index).next_guess(is_absent) is some(page) {
      @last_guesser = index
      return page
    }
  }

  none
}

// Call this when the task unmaps pages.
pub fn Streams.unmap(edit self, removed: Region) {
  claim @has_learned_nothing(old self) and @last_guesser == old @last_guesser
  claim every i in 0..@count() { @stream(i) == (old self).stream(i).after_unmap(removed) }
  claim every page: Page {
    if @may_guess(page) {
      (old self).may_guess(page) and not removed.first <= page < removed.end
    }
  }

  @only.unmap(removed)
  for edit stream in @several { stream.unmap(removed) }
}

// Whether `next_guess` has any page to consider. Only a fault can make this true.
internal inline fn Streams.has_room(self) -> Bool {
  @only.has_room() or @several.any(stream => stream.has_room())
}

// The next six are the Predictor's short ways, which only a single stream takes. They're safe to
// try with several: `only` then has no scan, so the three that ask say no, and the caller goes the
// long way, by `fault` or `next_guess`.

// Whether this is the next page of a single stream's steady scan, and is in that scan's region.
internal inline fn Streams.is_steady_at(self, page: Page) -> Bool {
  claim if result { @is_single() and @may_guess(page) }

  @only.is_steady_at(page)
}

// Keeps it off the short way until its next fault.
internal fn Streams.end_steadiness(edit self) { @only.end_steadiness() }

internal inline fn Streams.can_step(self, page: Page) -> Bool { @only.can_step(page) }

// This is `fault`, for a steady scan's next page, which was guessed and is here.
internal inline fn Streams.step(edit self, page: Page) {
  proved require @can_step(page)
  claim @is_single() and @has_added_fault(old self, page)
  claim every other: Page { @may_guess(other) == (old self).may_guess(other) }

  @only.step(page)
  proof adding_a_fault(self, old self, page, 0)
}

// Returns the page that a single stream would consider first. If it has none, it has no guess.
internal inline fn Streams.candidate(self) -> Page? { @only.candidate() }

// This is `next_guess`, for when there's a candidate and it's absent. Returns `has_room`, which is
// quicker to find here, where there's known to be one stream.
internal inline fn Streams.guess_candidate(edit self) -> Bool {
  proved require @candidate() is not none
  claim (old self).candidate() is some(page) and @may_guess(page) and @has_guessed(page)
  claim @is_single() and @has_learned_nothing(old self) and result == @has_room()
  claim every page: Page { @may_guess(page) == (old self).may_guess(page) }

  @only.guess_candidate()
  @only.has_room()
}

internal inline fn Streams.is_single(self) -> Bool { @several.is_empty() }

inline fn Streams.count(self) -> StreamCount { max(@several.size, 1) }

inline fn Streams.stream(self, index: Int) -> edit Predictor {
  require 0 <= index < @count()

  if @is_single() { @only } else { @several[index] }
}

// Returns the stream that's asked for a guess once `turn` others have had none.
inline fn Streams.in_turn(self, turn: Int) -> Int {
  proved require 0 <= turn < @count()

  index = @last_guesser + 1 + turn
  if index < @count() { index } else { index - @count() }
}

// Returns the stream that a fault goes to, and notes that the others went without it.
fn Streams.assign(edit self, page: Page) -> Int {
  proved require not @is_single()
  claim result == (old self).choose(page) and 0 <= result < @several.size
  claim identical(self, Streams { ..old self, idle_for: @idle_for })
  claim every i in 0..@several.size {
    @idle_for[i] == if i == result { 0 } else { (old @idle_for)[i] + 1 }
  }

  chosen = @choose(page)
  for edit faults in @idle_for { faults += 1 }
  @idle_for[chosen] = 0
  chosen
}

// Returns the stream that fits a fault best.
fn Streams.choose(self, page: Page) -> Int {
  proved require not @is_single()
  claim 0 <= result < @several.size
  claim @sorts_to(page, result)

  var chosen = 0, best = @fit(0, page)
  for index in 1..@several.size {
    invariant 0 <= chosen < index and best == @fit(chosen, page)
    invariant every i in 0..index { best <= @fit(i, page) }

    fit = @fit(index, page)
    if fit < best { (chosen, best) = (index, fit) }
  }

  chosen
}

// How well a stream fits a fault, where less is better. `rule` is 1 if it expects the page, 2 if
// it's near, 3 if it has had no fault, and otherwise 4.
type Fit { rule: Int, distance: Int = 0, tie_break: Int }
Fit is Ordered

inline fn Streams.fit(self, index: Int, page: Page) -> Fit {
  proved require 0 <= index < @several.size

  stream = @several[index]
  idle_for = @idle_for[index]
  if stream.expects(page) { return Fit { rule: 1, tie_break: idle_for } }
  latest = stream.latest_page() else return Fit { rule: 3, tie_break: index }
  distance = (page - latest).abs()
  if distance <= @nearness { return Fit { rule: 2, distance, tie_break: idle_for } }
  Fit { rule: 4, tie_break: -idle_for }
}

fn summary_of(stream: Predictor) -> StreamSummary {
  StreamSummary {
    faults: stream.fault_count(),
    latest_page: stream.latest_page(),
    trend: stream.trend(),
    reach: stream.current_reach(),
  }
}
