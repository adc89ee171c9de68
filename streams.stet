// Sorts one task's faults into streams, so that scans which take turns each have their own vote.
// A stream is a Predictor that's told of only some of the faults.

import hint
import ./pages { Page, Region }
import ./predictor { Found, Predictor }
import ./trend { Majority }

pub const default_nearness = 64

pub type StreamCount = Int where 1 <= it <= 8

// The most pages that a fault can be from a stream's latest, and go to that stream for being near.
pub type Nearness = Int where it >= 0

// What a user can see of a stream.
pub data StreamSummary { faults: Int, latest_page: Page?, trend: Majority?, reach: Size }

// A single stream is `only`, and then the lists are empty. Otherwise `only` is never told of a
// fault, so the pager can try its short ways without asking how many streams there are. Keeping a
// single stream in the list made the pager about 7% slower.
pub type Streams {
  internal readonly only: Predictor,
  several: List<Predictor>,
  idle_for: List<Size>,  // How many faults in a row each stream has gone without.
  last_guesser: Int,     // The stream that gave the last guess. At the start it's the last stream.
  nearness: Nearness,
} where idle_for.size == several.size <= 8 and 0 <= last_guesser < max(several.size, 1)

// Whether any stream could guess this page without being told of another fault.
pub spec fn Streams.may_guess(self, page: Int) -> Bool {
  any i in 0..@count() { @stream(i).may_guess(page) }
}

// Whether a stream has just given out this page, which is within its reach along its own majority.
internal spec fn Streams.has_guessed(self, page: Page) -> Bool {
  @stream(@last_guesser).has_guessed(page)
}

// Whether the only fault since `before` was on this page, and just one stream was told of it.
internal spec fn Streams.has_added_fault(self, before: Streams, page: Page) -> Bool {
  @has_settings_of(before) and any chosen in 0..@count() {
    @stream(chosen).has_added_fault(before.stream(chosen), page) and every i in 0..@count() {
      i == chosen or @stream(i).has_learned_nothing(before.stream(i))
    }
  }
}

// Whether nothing has happened since `before` but guessing, or a change of mappings.
internal spec fn Streams.has_learned_nothing(self, before: Streams) -> Bool {
  @has_settings_of(before)
    and @idle_for == before.idle_for
    and every i in 0..@count() { @stream(i).has_learned_nothing(before.stream(i)) }
}

// Whether each run is where it was `before`, and still has all the guesses that it had then.
internal spec fn Streams.keeps_runs_of(self, before: Streams) -> Bool {
  @has_settings_of(before) and every i in 0..@count() { @stream(i).keeps_run_of(before.stream(i)) }
}

internal spec fn Streams.max_reach(self) -> Size { @only.max_reach() }

spec fn Streams.has_settings_of(self, other: Streams) -> Bool {
  @count() == other.count() and @nearness == other.nearness and @max_reach() == other.max_reach()
}

// `max_reach` applies to each stream separately.
pub fn Streams.new(
  max_reach: Size,
  streams: StreamCount = 1,
  nearness: Nearness = default_nearness,
) -> Streams {
  listed = if streams == 1 { 0 } else { streams }
  Streams {
    only: Predictor.new(max_reach),
    several: List.filled(listed, Predictor.new(max_reach)),
    idle_for: List.filled(listed, 0),
    last_guesser: streams - 1,
    nearness,
  }
}

// Describes each stream, in order.
pub fn Streams.summaries(self) -> List<StreamSummary> {
  List.filled_by(@count(), index => summary_of(@stream(index)))
}

// Gives a fault to one stream. `region` is the stretch of mapped pages that the page is in.
pub inline fn Streams.fault(edit self, page: Page, found: Found, region: Region) {
  require region.has(page)

  index = if @is_single() { 0 } else { @assign(page) }
  @stream(index).fault(page, found, region)
}

// This lets a claim say what `fault` would do.
internal fn Streams.after_fault(self, page: Page, found: Found, region: Region) -> Streams {
  require region.has(page)

  var after = copy self
  after.fault(page, found, region)
  after
}

// Returns the next guess of the first stream that has one, counting round from the stream after the
// one that gave the last. The caller is expected to fetch it, so that it's no longer absent when
// another stream comes to it.
pub fn Streams.next_guess(edit self, is_absent: pure fn(Page) -> Bool) -> Page? {
  for turn in 0..@count() {
    index = @in_turn(turn)
    if @stream(index).next_guess(is_absent) is some(page) {
      @last_guesser = index
      return page
    }
  }

  none
}

// Call this when the task unmaps pages.
pub fn Streams.unmap(edit self, removed: Region) {
  for index in 0..@count() { @stream(index).unmap(removed) }
}

// Whether `next_guess` has any page to consider. Only a fault can make this true.
internal inline fn Streams.has_room(self) -> Bool {
  @only.has_room() or @several.any(stream => stream.has_room())
}

// These three are the Predictor's short ways, which only a single stream can take.
internal fn Streams.expect_nothing(edit self) { @only.expect_nothing() }

internal inline fn Streams.step(edit self, page: Page) {
  proved require @only.can_step(page)

  @only.step(page)
}

internal inline fn Streams.guess_candidate(edit self) {
  proved require @only.candidate() is not none

  @only.guess_candidate()
}

internal inline fn Streams.is_single(self) -> Bool { @several.is_empty() }

inline fn Streams.count(self) -> StreamCount { max(@several.size, 1) }

inline fn Streams.stream(self, index: Int) -> edit Predictor {
  require 0 <= index < @count()

  if @is_single() { @only } else { @several[index] }
}

// Returns the stream that's asked for a guess once `turn` others have had none.
inline fn Streams.in_turn(self, turn: Int) -> Int {
  proved require 0 <= turn < @count()

  index = @last_guesser + 1 + turn
  if index < @count() { index } else { index - @count() }
}

// Returns the stream that a fault goes to, and notes that the others went without it.
fn Streams.assign(edit self, page: Page) -> Int {
  hint.no_inline()
  chosen = @choose(page)
  for edit faults in @idle_for { faults += 1 }
  @idle_for[chosen] = 0
  chosen
}

// Returns the first of the streams that fit a fault best.
fn Streams.choose(self, page: Page) -> Int {
  var chosen = 0, best = @fit(0, page)
  for index in 1..@count() {
    fit = @fit(index, page)
    if fit < best { (chosen, best) = (index, fit) }
  }

  chosen
}

// How well a stream fits a fault, where less is better. `rule` is 1 if it expects the page, 2 if
// it's near, and otherwise 3.
type Fit { rule: Int, distance: Int = 0, tie_break: Int }
Fit is Ordered

inline fn Streams.fit(self, index: Int, page: Page) -> Fit {
  proved require 0 <= index < @count()

  idle_for = @idle_for[index]
  if @stream(index).is_on_run(page) { return Fit { rule: 1, tie_break: idle_for } }
  if @stream(index).latest_page() is some(last) and (page - last).abs() <= @nearness {
    return Fit { rule: 2, distance: (page - last).abs(), tie_break: idle_for }
  }

  // A stream that has had no fault has gone longest without one.
  Fit { rule: 3, tie_break: -idle_for }
}

fn summary_of(stream: Predictor) -> StreamSummary {
  StreamSummary {
    faults: stream.fault_count(),
    latest_page: stream.latest_page(),
    trend: stream.trend(),
    reach: stream.current_reach(),
  }
}
