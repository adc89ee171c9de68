// A plain model of the pager that puts nothing off and takes no short ways, with a Map for its page
// table. Unlike the TickingPager in model.tests it's quick enough for large runs, but it relies on
// the package's streams.

import prefetch {
  Event, Fetch, Found, NamingRefusal, Options, Page, Refusal, Region, Report, Streams, TaskId, Time,
  Touch,
}
import ./scripts { Sorting }

type Status = guessed | used | used_again

type Entry { arrives_at: Int, task: Size, status: Status }

type Task {
  id: TaskId,
  regions: List<Region>,
  streams: Streams,
  named: List<Page> = [],
  report: Report = Report {},
}

pub type UnbatchedPager {
  options: Options,
  now: Int = 0,
  link_free_at: Int = 0,
  tasks: List<Task>,
  entries: Map<Page, Entry> = Map(),
  arriving: Deque<Page> = Deque(),
  resident: Deque<Page> = Deque(),
  line: Deque<Size> = Deque(),
}

// Tasks are known by their positions in `ids`.
pub fn UnbatchedPager.new(options: Options, ids: [TaskId], sortings: [Sorting]) -> UnbatchedPager {
  var tasks = List<Task>()
  for i, id in ids {
    streams = Streams.new(options.max_reach, sortings[i].streams, sortings[i].nearness)
    tasks.push(Task { id, regions: [], streams })
  }

  UnbatchedPager { options, tasks }
}

pub fn UnbatchedPager.map(edit self, task: Size, region: Region) {
  var first = region.first, end = region.end
  for other in @tasks[task].regions {
    if other.first <= region.end and region.first <= other.end {
      (first, end) = (min(first, other.first), max(end, other.end))
    }
  }

  joined = Region { first, end }
  @tasks[task].regions = without(@tasks[task].regions, joined) + [joined]
}

pub fn UnbatchedPager.unmap(edit self, task: Size, region: Region) {
  @tasks[task].regions = without(@tasks[task].regions, region)
  @tasks[task].streams.unmap(region)
  @tasks[task].named.retain(page => not region.has(page))
}

pub fn UnbatchedPager.name_page(edit self, task: Size, page: Page) -> NamingRefusal? {
  if not @tasks[task].regions.any(mapped => mapped.has(page)) { return :not_mapped(page) }
  if @tasks[task].named.size == 8 { return :too_many_waiting }

  @tasks[task].named.push(page)
  if not @line.has(task) { @line.push_back(task) }
  none
}

pub fn UnbatchedPager.reports(self) -> List<Report> { @tasks.map(task => task.report) }

pub fn UnbatchedPager.touch(
  edit self,
  task: Size,
  page: Page,
  now: Time,
  edit events: List<Event>,
) -> Touch fails Refusal {
  region = @tasks[task].regions.first_where(mapped => mapped.has(page)) else fail :not_mapped(page)
  @advance(now, edit events)

  touch = @find(page) else {
    events.push(:fault(@request(task, page, :used)))
    @tasks[task].report.misses += 1
    Touch { outcome: :miss, ready_at: @entries[page].arrives_at }
  }

  @tasks[task].report.touches += 1
  @tasks[task].named.retain(named => named != page)
  found: Found = match touch.outcome {
    :hit => return touch
    :useful_guess => :here
    :late_guess | :shared_wait => :on_its_way
    :miss => :absent
  }

  @tasks[task].streams.fault(page, found, region)
  if not @line.has(task) { @line.push_back(task) }
  touch
}

pub fn UnbatchedPager.advance(edit self, now: Time, edit events: List<Event>) fails Refusal {
  if now < @now { fail :time_went_back }

  while @idle_at() < now and @line.pop_front() is some(task) {
    @wait_until(@idle_at(), edit events)
    page = @next_guess(task) else continue
    events.push(:guess(@request(task, page, :guessed)))
    @tasks[task].report.guesses += 1
    @line.push_back(task)
  }

  @wait_until(now, edit events)
}

fn UnbatchedPager.next_guess(edit self, task: Size) -> Page? {
  while not @tasks[task].named.is_empty() {
    oldest = @tasks[task].named.remove(0)
    if not @entries.has(oldest) { return oldest }
  }

  @tasks[task].streams.next_guess(page => not @entries.has(page))
}

fn UnbatchedPager.idle_at(self) -> Int { max(@now, @link_free_at) }

fn UnbatchedPager.find(edit self, page: Page) -> Touch? {
  edit entry = try @entries.get(page)
  is_here = entry.arrives_at <= @now
  ready_at = max(entry.arrives_at, @now)

  if entry.status == :guessed {
    entry.status = :used
    edit counts = @tasks[entry.task].report
    if is_here { counts.useful += 1 } else { counts.late += 1 }
    return Touch { outcome: if is_here { :useful_guess } else { :late_guess }, ready_at }
  }

  if is_here { entry.status = :used_again }
  Touch { outcome: if is_here { :hit } else { :shared_wait }, ready_at }
}

fn UnbatchedPager.request(edit self, task: Size, page: Page, status: Status) -> Fetch {
  sent_at = @idle_at()
  @link_free_at = sent_at + @options.transfer
  arrives_at = @link_free_at + @options.latency
  @entries[page] = Entry { arrives_at, task, status }
  @arriving.push_back(page)
  Fetch { task: @tasks[task].id, page, sent_at, arrives_at }
}

fn UnbatchedPager.wait_until(edit self, time: Time, edit events: List<Event>) {
  @now = time
  while @arriving.first() is some(page) and @entries[page].arrives_at <= time {
    @arriving.pop_front()
    if @resident.size == @options.frames { events.push(:evicted(@evict())) }
    @resident.push_back(page)
  }
}

fn UnbatchedPager.evict(edit self) -> Page {
  loop {
    page = @resident.pop_front() else panic("memory is full, so it isn't empty")
    entry = @entries[page]
    if entry.status != :used_again {
      if entry.status == :guessed { @tasks[entry.task].report.wasted += 1 }
      @entries.swap_remove(page)
      return page
    }

    @entries[page].status = :used
    @resident.push_back(page)
  }
}

fn without(regions: [Region], removed: Region) -> List<Region> {
  var left = List<Region>()
  for region in regions {
    if not region.overlaps(removed) {
      left.push(region)
      continue
    }

    if region.first < removed.first {
      left.push(Region { first: region.first, end: removed.first })
    }

    if removed.end < region.end { left.push(Region { first: removed.end, end: region.end }) }
  }

  left
}
