// Compares the tuned pager with the UnbatchedPager, in every answer, refusal, event and report.

import prefetch { Event, Options, Page, Pager, Refusal, Region, Report, TaskId, Time, Touch }
import random
import ../bench/feed_load { Load, Shape }
import ./helpers { pick, try_naming }
import ./scripts { Sorting }
import ./unbatched_pager { UnbatchedPager }

const page_count = 1 << 52

type Answer = touched(Touch) | refused(Refusal)

type Both { tuned: Pager, plain: UnbatchedPager, ids: List<TaskId> }

fn Both.new(options: Options, sortings: [Sorting]) -> Both {
  var tuned = Pager.new(options), ids = List<TaskId>()
  for sorting in sortings { ids.push(tuned.add_task(sorting.streams, sorting.nearness)) }
  Both { tuned, plain: UnbatchedPager.new(options, ids, sortings), ids }
}

fn Both.map(edit self, task: Size, region: Region) {
  @tuned.map(@ids[task], region)
  @plain.map(task, region)
}

fn Both.unmap(edit self, task: Size, region: Region) {
  @tuned.unmap(@ids[task], region)
  @plain.unmap(task, region)
}

fn Both.name_page(edit self, task: Size, page: Page) {
  expect try_naming(edit @tuned, @ids[task], page) == @plain.name_page(task, page)
}

fn Both.touch(edit self, task: Size, page: Page, now: Time, is_watched: Bool) {
  var events = List<Event>(), seen = List<Event>()
  expected = Answer.touched(@plain.touch(task, page, now, edit events)) catch e { :refused(e) }
  id = @ids[task]
  answer = Answer.touched(
    if is_watched {
      @tuned.touch_watching(id, page, now, event => seen.push(event))
    } else {
      @tuned.touch(id, page, now)
    }
  ) catch e {
    :refused(e)
  }

  expect answer == expected
  if is_watched { expect seen == events }
}

fn Both.advance(edit self, now: Time, is_watched: Bool) {
  var events = List<Event>(), seen = List<Event>()
  @plain.advance(now, edit events)
  if is_watched {
    @tuned.advance_watching(now, event => seen.push(event))
    expect seen == events
  } else {
    @tuned.advance(now)
  }
}

fn Both.compare_reports(self) {
  reports = @plain.reports()
  expect @ids.map(id => @tuned.task_report(id)) == reports

  var total = Report {}
  for report in reports { total = total.plus(report) }
  expect @tuned.report() == total
}

// Tasks wander over `places` pages, which are `spacing` apart from `base` on. So they may be packed
// together or far apart, and anywhere in the address space.
type Wandering {
  options: Options,
  tasks: Size,
  places: Size,
  spacing: Int,
  base: Page,
  pace: Int,  // Steps are less than this far apart in time.
  calm: Int,  // Of this many steps, all but eight go on with a scan.
  watched_percent: Int,
}

fn any_wandering(edit rng: random.Rng, is_naming: Bool) -> Wandering {
  options = Options {
    frames: pick(edit rng, [1, 3, 40, 300, 1100, 2500]),
    transfer: u32(pick(edit rng, [1, 5, 20])),
    latency: u32(pick(edit rng, [0, 30, 3000])),
    max_reach: pick(edit rng, [0, 2, 32, 32, 500]),
  }

  // With more than 32 tasks, the line stops holding places for those that have nothing to send.
  tasks = pick(edit rng, [1, 3, if is_naming { 50 } else { 20 }])
  places = pick(edit rng, [options.frames + 20, 2 * options.frames + 5, 50_000])
  spacing = pick(edit rng, [1, 1, 1, 9, 256, 1 << 20, (1 << 35) + 1])
  base = pick(edit rng, [0, 1 << 31, page_count - places * spacing])
  pace = pick(edit rng, [2, 15, 60])
  calm = pick(edit rng, [10, 40, 400])
  watched_percent = pick(edit rng, [0, 0, 1, 50, 100])
  Wandering { options, tasks, places, spacing, base, pace, calm, watched_percent }
}

fn Wandering.page_at(self, place: Int) -> Page { @base + place.floor_mod(@places) * @spacing }

fn Wandering.everything(self) -> Region { Region { first: @base, end: @base + @places * @spacing } }

type Scan { task: Size, place: Int, stride: Int = 1 }

// One run of a Wandering, on both pagers.
type Wanderers { shape: Wandering, rng: random.Rng, both: Both, scans: List<Scan>, now: Int = 1 }

fn Wanderers.new(seed: u64, has_streams: Bool, is_naming: Bool) -> Wanderers {
  var rng = random.new(seed)
  shape = any_wandering(edit rng, is_naming)
  var sortings = List.filled(shape.tasks, Sorting {})
  if has_streams {
    for edit sorting in sortings { sorting = scripts.any_sorting(edit rng) }
  }

  var both = Both.new(shape.options, sortings)
  for task in 0..shape.tasks { both.map(task, shape.everything()) }
  count = if has_streams { 3 * shape.tasks } else { shape.tasks }
  scans = List.filled_by(count, i => Scan { task: i % shape.tasks, place: rng.below(shape.places) })
  Wanderers { shape, rng, both, scans }
}

// Usually touches a scan's next page, and otherwise disturbs that scan or its task.
fn Wanderers.step(edit self, scan: Size) {
  task = @scans[scan].task
  is_watched = @rng.below(100) < @shape.watched_percent
  anywhere = @shape.page_at(@rng.below(@shape.places))
  match @rng.below(@shape.calm) {
    0 => @scans[scan].stride = pick(edit @rng, [-7, -1, 0, 1, 1, 3])
    1 => @scans[scan].place = @rng.below(@shape.places)
    2 => @scans[scan].place = @scans[@rng.below(@scans.size)].place + @rng.below(4)
    3 | 4 => @both.touch(task, anywhere, @now - @rng.below(2), is_watched)
    5 => @both.unmap(task, Region { first: anywhere, end: anywhere + 1 })
    6 => @both.map(task, @shape.everything())
    7 => {
      @now += @rng.below(50 * @shape.pace)
      @both.advance(@now, is_watched)
    }
    else => {
      @scans[scan].place += @scans[scan].stride
      @both.touch(task, @shape.page_at(@scans[scan].place), @now, is_watched)
    }
  }
}

// The scan's task, or any other, names a page that the scan is about to reach, or one anywhere.
fn Wanderers.name_a_page(edit self, scan: Size) {
  soon = @scans[scan].place + @rng.below(5) * @scans[scan].stride
  place = if @rng.chance(0.5) { soon } else { @rng.below(@shape.places) }
  task = if @rng.chance(0.5) { @scans[scan].task } else { @rng.below(@shape.tasks) }
  @both.name_page(task, @shape.page_at(place))
}

fn compare_wandering(seed: u64, steps: Size, has_streams: Bool = false, is_naming: Bool = false) {
  var run = Wanderers.new(seed, has_streams, is_naming)
  for _ in 0..steps {
    run.now += run.rng.below(run.shape.pace)
    scan = run.rng.below(run.scans.size)
    run.step(scan)
    while is_naming and run.rng.below(4) == 0 { run.name_a_page(scan) }
    if run.rng.below(20) == 0 { run.both.compare_reports() }
  }
}

test "they agree on made-up runs" (seed: u64) { compare_wandering(seed, 1500) }

test "they agree on long made-up runs" {
  set_time_limit(120s)
  compare_wandering(u64(each(0..60)), 10_000)
}

test "they agree when tasks have several streams" (seed: u64) {
  compare_wandering(seed, 1500, has_streams: true)
}

test "they agree on long runs with several streams" {
  set_time_limit(120s)
  compare_wandering(u64(each(0..40)), 10_000, has_streams: true)
}

test "they agree when tasks name pages" (seed: u64, has_streams: Bool) {
  compare_wandering(seed, 1500, has_streams, is_naming: true)
}

test "they agree on long runs with named pages" {
  set_time_limit(120s)
  compare_wandering(u64(each(0..20)), 10_000, each(false, true), is_naming: true)
}

test "they agree on a small feed builder's load" {
  set_time_limit(120s)
  shape = Shape {
    tasks: 16,
    remote_pages: 1 << 17,
    profiles: 1 << 14,
    popular_profiles: 200,
    longest_region: 512,
  }

  var load = Load.new(shape, 1)
  var both = Both.new(Options { frames: 1 << 13 }, List.filled(shape.tasks, Sorting {}))
  for task in 0..shape.tasks {
    for region in load.regions_of(task) { both.map(task, region) }
  }

  for _ in 0..200 {
    for _ in 0..300 {
      step = load.next_step()
      both.touch(step.task, step.page, step.now, false)
    }

    remap = load.next_remap()
    both.unmap(remap.task, remap.unmapped)
    both.map(remap.task, remap.mapped)
    both.compare_reports()
  }
}

// Nearly every lookup is in a block of its own, so these pagers outgrow the frames' short slots:
// one after its hand has moved, and the other while it's still filling up.
test "they agree when there are too many blocks for short slots" {
  set_time_limit(120s)
  frames = each(65_535, 90_000)
  var rng = random.new(u64(frames))
  var both = Both.new(Options { frames }, List.filled(2, Sorting {}))
  var lookups = List<Page>(), now = 0
  for task in 0..2 { both.map(task, Region { first: 0, end: page_count }) }
  for step in 0..2 * frames {
    now += 1000 + rng.below(1000)

    // A repeat is of a page that's about to be evicted, or has just been, or was touched lately.
    age = pick(edit rng, [20, frames * 3 / 4, frames]) + rng.below(frames / 20)
    is_repeat = rng.below(5) == 0 and age <= lookups.size
    lookups.push(if is_repeat { lookups[lookups.size - age] } else { rng.below(page_count) })
    both.touch(0, lookups[step], now, step % 5000 == 0)

    // The scan leaves guesses behind now and then, so that the reports have waste to foresee.
    if step % 8 == 0 {
      both.touch(1, 100 * (step / 8 + step / 200 * 50), now, false)
    }

    if rng.below(20) == 0 { both.compare_reports() }
  }

  expect both.tuned.report().wasted > 100
}
