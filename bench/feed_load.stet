// Makes up a feed builder's touches, a few at a time, so that they take no memory to speak of.

import prefetch { Page, Region, Time }
import random

const regions_per_task = 50
const long_strides = [1, 3, -7, 1, 2, -1]

// The default link is then busy about two thirds of the time.
const mean_pause = 1000

// The profiles are the first pages of the remote memory.
pub data Shape {
  tasks: Size = 256,
  remote_pages: Size = 1 << 26,
  profiles: Size = 1 << 22,
  popular_profiles: Size = 50_000,
  longest_region: Size = 16_384,
}

pub data Step { task: Size, page: Page, now: Time }

pub data Remap { task: Size, unmapped: Region, mapped: Region }

type Job = long_scans | posts | short_scans | profiles

// `left` is how many touches remain of the scan that's at `page`.
type Worker { job: Job, regions: List<Region>, page: Int = 0, stride: Int = 1, left: Int = 0 }

pub type Load {
  shape: Shape,
  rng: random.Rng,
  workers: List<Worker>,
  popular: List<u32>,
  pub readonly now: Time = 0,
}

pub fn Load.new(shape: Shape, seed: u64) -> Load {
  var rng = random.new(seed), workers = List<Worker>()
  for task in 0..shape.tasks {
    var regions = List<Region>()
    for _ in 1..regions_per_task { regions.push(free_region(edit rng, shape, regions)) }
    workers.push(Worker { job: Job.all[task % 4], regions })
  }

  popular = List.filled_by(shape.popular_profiles, _ => u32(rng.below(shape.profiles)))
  Load { shape, rng, workers, popular }
}

// Returns what a task has to have mapped.
pub fn Load.regions_of(self, task: Size) -> List<Region> {
  @workers[task].regions + [Region { first: 0, end: @shape.profiles }]
}

// Any task may be next, after a pause of any length up to twice the mean.
pub fn Load.next_step(edit self) -> Step {
  @now += @rng.below(2 * mean_pause)
  task = @rng.below(@shape.tasks)
  job = @workers[task].job
  is_lookup = job == :profiles or (job == :posts and @rng.below(10) == 0)
  page = if is_lookup { @any_profile() } else { @workers[task].scan(edit @rng) }
  Step { task, page, now: @now }
}

// Swaps one of a task's regions for a new one.
pub fn Load.next_remap(edit self) -> Remap {
  task = @rng.below(@shape.tasks)
  edit worker = @workers[task]
  mapped = free_region(edit @rng, @shape, worker.regions)
  at = @rng.below(worker.regions.size)
  unmapped = replace(edit worker.regions[at], mapped)
  if unmapped.has(worker.page) { worker.left = 0 }
  Remap { task, unmapped, mapped }
}

fn Load.any_profile(edit self) -> Page {
  if @rng.below(5) == 0 { return @rng.below(@shape.profiles) }
  @popular[@rng.below(@popular.size)]
}

fn Worker.scan(edit self, edit rng: random.Rng) -> Page {
  if @left == 0 { @begin_scan(edit rng) }
  @left -= 1
  replace(edit @page, @page + @stride)
}

fn Worker.begin_scan(edit self, edit rng: random.Rng) {
  region = @regions[rng.below(@regions.size)]
  if @job == :short_scans {
    @left = 5 + rng.below(36)
    @page = region.first + rng.below(region.end - region.first - @left)
    return
  }

  if @job == :long_scans { @stride = long_strides[rng.below(long_strides.size)] }
  @page = if @stride > 0 { region.first } else { region.end - 1 }
  @left = (region.end - region.first) / @stride.abs()
}

// A task's own regions don't overlap, but those of different tasks may.
fn free_region(edit rng: random.Rng, shape: Shape, taken: [Region]) -> Region {
  loop {
    size = rng.between(shape.longest_region / 8, shape.longest_region)
    first = rng.between(shape.profiles, shape.remote_pages - size)
    region = Region { first, end: first + size }
    if not taken.any(other => other.overlaps(region)) { return region }
  }
}
