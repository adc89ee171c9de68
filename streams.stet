// Sorts one task's faults into streams, so that scans which take turns each have their own vote.
// A stream is a Predictor that's told of only some of the faults.

import ./pages { Page, Region }
import ./predictor { Found, Predictor }
import ./trend { Majority }

pub const default_nearness = 64

pub type StreamCount = Int where 1 <= it <= 8

// The most pages that a fault can be from a stream's latest, and go to that stream for being near.
pub type Nearness = Int where it >= 0

// What a user can see of a stream.
pub data StreamSummary { faults: Int, latest_page: Page?, trend: Majority?, reach: Size }

// `latest` says which of the task's faults was this stream's latest. They're numbered from 1.
type Stream { predictor: Predictor, faults: Size = 0, latest: Size = 0 }

// The first stream isn't in the list, since that made tasks with only one about 7% slower.
pub type Streams {
  first: Stream,
  faults: Size = 0,
  last_guesser: Int,  // The stream that gave the last guess. At the start it's the last stream.
  others: List<Stream>,
  nearness: Nearness,
} where 0 <= last_guesser <= others.size < 8

// Whether any stream could guess this page without being told of another fault.
pub spec fn Streams.may_guess(self, page: Int) -> Bool {
  any i in 0..@count() { @stream(i).predictor.may_guess(page) }
}

// Whether a stream has just given out this page, which is within its reach along its own majority.
internal spec fn Streams.has_guessed(self, page: Page) -> Bool {
  @stream(@last_guesser).predictor.has_guessed(page)
}

// Whether the only fault since `before` was on this page, and just one stream was told of it.
internal spec fn Streams.has_added_fault(self, before: Streams, page: Page) -> Bool {
  @has_settings_of(before) and any chosen in 0..@count() {
    (now, was) = (@stream(chosen), before.stream(chosen))
    now.predictor.has_added_fault(was.predictor, page)
      and now.faults == was.faults + 1
      and every i in 0..@count() {
        i == chosen or @stream(i).has_learned_nothing(before.stream(i))
      }
  }
}

// Whether nothing has happened since `before` but guessing, or a change of mappings.
internal spec fn Streams.has_learned_nothing(self, before: Streams) -> Bool {
  @has_settings_of(before)
    and every i in 0..@count() { @stream(i).has_learned_nothing(before.stream(i)) }
}

// Whether each run is where it was `before`, and still has all the guesses that it had then.
internal spec fn Streams.keeps_runs_of(self, before: Streams) -> Bool {
  @has_settings_of(before) and every i in 0..@count() {
    @stream(i).predictor.keeps_run_of(before.stream(i).predictor)
  }
}

internal spec fn Streams.max_reach(self) -> Size { @first.predictor.max_reach() }

spec fn Streams.has_settings_of(self, other: Streams) -> Bool {
  @count() == other.count() and @nearness == other.nearness and @max_reach() == other.max_reach()
}

spec fn Stream.has_learned_nothing(self, before: Stream) -> Bool {
  @predictor.has_learned_nothing(before.predictor)
    and @faults == before.faults
    and @latest == before.latest
}

// `max_reach` applies to each stream separately.
pub fn Streams.new(
  max_reach: Size,
  streams: StreamCount = 1,
  nearness: Nearness = default_nearness,
) -> Streams {
  unused = Stream { predictor: Predictor.new(max_reach) }
  others = List.filled(streams - 1, unused)
  Streams { first: unused, last_guesser: streams - 1, others, nearness }
}

// Describes each stream, in order.
pub fn Streams.summaries(self) -> List<StreamSummary> {
  List.filled_by(@count(), index => @stream(index).summary())
}

// Gives a fault to one stream. `region` is the stretch of mapped pages that the page is in.
pub inline fn Streams.fault(edit self, page: Page, found: Found, region: Region) {
  require region.has(page)

  index = if @others.is_empty() { 0 } else { @choose(page) }
  @count_fault(index)
  @stream(index).predictor.fault(page, found, region)
}

// This lets a claim say what `fault` would do.
internal fn Streams.after_fault(self, page: Page, found: Found, region: Region) -> Streams {
  require region.has(page)

  var after = copy self
  after.fault(page, found, region)
  after
}

// These four are the Predictor's short way for a steady scan. It sorts nothing, so it's only for a
// task with one stream.
internal inline fn Streams.expects(self, page: Page) -> Bool {
  @first.predictor.expects(page) and @others.is_empty()
}

internal fn Streams.expect_nothing(edit self) { @first.predictor.expect_nothing() }

internal inline fn Streams.can_step(self, page: Page) -> Bool {
  @first.predictor.can_step(page) and @others.is_empty()
}

internal inline fn Streams.step(edit self, page: Page) {
  proved require @can_step(page)

  @count_fault(0)
  @first.predictor.step(page)
}

// Returns the next guess of the first stream that has one, counting round from the stream after the
// one that gave the last. The caller is expected to fetch it, so that it's no longer absent when
// another stream comes to it.
pub fn Streams.next_guess(edit self, is_absent: pure fn(Page) -> Bool) -> Page? {
  for turn in 0..@count() {
    index = @in_turn(turn)
    if @stream(index).predictor.next_guess(is_absent) is some(page) {
      @last_guesser = index
      return page
    }
  }

  none
}

// Whether `next_guess` has any page to consider. Only a fault can make this true.
internal inline fn Streams.has_room(self) -> Bool {
  @first.predictor.has_room() or @others.any(stream => stream.predictor.has_room())
}

// Returns the page that `next_guess` would consider first.
internal inline fn Streams.candidate(self) -> Page? {
  if @others.is_empty() { return @first.predictor.candidate() }
  @stream(try @next_guesser()).predictor.candidate()
}

// This is `next_guess`, for when there's a candidate and it's absent.
internal inline fn Streams.guess_candidate(edit self) {
  proved require @candidate() is not none

  if @others.is_empty() { return @first.predictor.guess_candidate() }
  index = @next_guesser() else never
  @last_guesser = index
  @stream(index).predictor.guess_candidate()
}

// Call this when the task unmaps pages.
pub fn Streams.unmap(edit self, removed: Region) {
  for index in 0..@count() { @stream(index).predictor.unmap(removed) }
}

inline fn Streams.count(self) -> StreamCount { @others.size + 1 }

inline fn Streams.stream(self, index: Int) -> edit Stream {
  require 0 <= index < @count()

  if index == 0 { @first } else { @others[index - 1] }
}

// Returns the stream that's asked for a guess once `turn` others have had none.
inline fn Streams.in_turn(self, turn: Int) -> Int {
  proved require 0 <= turn < @count()

  index = @last_guesser + 1 + turn
  if index < @count() { index } else { index - @count() }
}

// Returns the first stream in turn that has a page to consider.
fn Streams.next_guesser(self) -> Int? {
  for turn in 0..@count() {
    index = @in_turn(turn)
    if @stream(index).predictor.candidate() is not none { return index }
  }

  none
}

inline fn Streams.count_fault(edit self, index: Int) {
  proved require 0 <= index < @count()

  @faults += 1
  @stream(index).faults += 1
  @stream(index).latest = @faults
}

// Returns the first of the streams that fit a fault best.
fn Streams.choose(self, page: Page) -> Int {
  var chosen = 0, best = @first.fit(page, @nearness)
  for index in 1..@count() {
    fit = @stream(index).fit(page, @nearness)
    if fit < best { (chosen, best) = (index, fit) }
  }

  chosen
}

// How well a stream fits a fault, where less is better. `rule` is 1 if it expects the page, 2 if
// it's near, and otherwise 3.
type Fit { rule: Int, distance: Int = 0, tie_break: Int }
Fit is Ordered

inline fn Stream.fit(self, page: Page, nearness: Nearness) -> Fit {
  if @predictor.is_on_run(page) { return Fit { rule: 1, tie_break: -@latest } }
  if @predictor.latest_page() is some(last) and (page - last).abs() <= nearness {
    return Fit { rule: 2, distance: (page - last).abs(), tie_break: -@latest }
  }

  // A stream that has had no fault has gone longest without one.
  Fit { rule: 3, tie_break: @latest }
}

fn Stream.summary(self) -> StreamSummary {
  StreamSummary {
    faults: @faults,
    latest_page: @predictor.latest_page(),
    trend: @predictor.trend(),
    reach: @predictor.current_reach(),
  }
}
