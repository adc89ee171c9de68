// Makes up busy little worlds, in which several tasks scan, jump, share pages and change their
// mappings at the same time.

import prefetch { Nearness, Options, Page, Region, StreamCount, Time }
import random
import ./helpers { pick }

pub const task_count = 3

const page_limit = 300

pub type Action = touch(Page) | map(Region) | unmap(Region) | name(Page) | wait

pub data Step { now: Time, task: Size, action: Action }

pub data Sorting { streams: StreamCount = 1, nearness: Nearness = 64 }

pub data Script { options: Options, sortings: List<Sorting>, steps: List<Step> }

pub fn any_sorting(edit rng: random.Rng) -> Sorting {
  Sorting { streams: 1 + rng.below(8), nearness: pick(edit rng, [0, 2, 7, 7, 64, 1 << 40]) }
}

// With `is_merging`, each task has several scans going, and any number of streams.
pub fn from_seed(seed: u64, length: Size, is_merging: Bool = false) -> Script {
  var rng = random.new(seed)
  options = Options {
    frames: pick(edit rng, [1, 2, 5, 20, 60, 400]),
    transfer: u32(pick(edit rng, [1, 2, 5])),
    latency: u32(pick(edit rng, [0, 1, 7, 30])),
    max_reach: pick(edit rng, [0, 1, 3, 8, 32, 32]),
  }

  pace = pick(edit rng, [2, 6, 20])
  calm = pick(edit rng, [20, 60, 200])
  everything = Region { first: 0, end: page_limit }
  var steps = List.filled_by(task_count, task => Step { now: 0, task, action: :map(everything) })
  var now = 0, positions: List<Int> = [0, 10, 200], strides: List<Int> = [1, 1, -2]
  var sortings = List.filled(task_count, Sorting {})
  if is_merging {
    for edit sorting in sortings { sorting = any_sorting(edit rng) }
    for _ in 0..rng.below(10) {
      positions.push(rng.below(page_limit))
      strides.push(pick(edit rng, [-3, -1, 1, 2]))
    }
  }

  // Unless they come in bursts, each of many scans is so slow that its guesses are seldom late.
  burst = if is_merging { pick(edit rng, [1, 3, 10]) } else { 1 }
  var scan = 0
  for step in 0..length {
    now += rng.below(pace)
    if step % burst == 0 { scan = rng.below(positions.size) }
    anywhere = rng.below(page_limit)
    nearby = Region { first: positions[scan], end: positions[scan] + rng.below(12) }
    roll = rng.below(calm)
    match roll {
      0 => strides[scan] = pick(edit rng, [-3, -1, 0, 1, 1, 2, 7])
      1 => positions[scan] = anywhere
      2 => positions[scan] = positions[rng.below(positions.size)]
      3 => positions[scan] += strides[scan] * rng.below(5)
      else => {}
    }

    action: Action = match roll {
      4 | 5 => :touch(anywhere)
      6 => :unmap(Region { first: max(nearby.first, nearby.end - 2), end: nearby.end })
      7 => :map(if rng.chance(0.5) { nearby } else { everything })
      8 => :wait
      else => {
        positions[scan] = (positions[scan] + strides[scan]).floor_mod(page_limit)
        :touch(positions[scan])
      }
    }

    steps.push(Step { now, task: scan % task_count, action })
  }

  Script { options, sortings, steps }
}

// This is `from_seed`, with tasks that also name pages. Most are pages that are about to be
// touched. Some come in bursts that are too long to wait, and some are unmapped straight away.
pub fn with_named_pages(seed: u64, length: Size) -> Script {
  var rng = random.new(~seed), steps = List<Step>()
  script = from_seed(seed, length, is_merging: rng.chance(0.5))
  rarity = pick(edit rng, [2, 5, 20])
  for at, step in script.steps {
    steps.push(step)
    if rng.below(rarity) > 0 { continue }

    for _ in 0..pick(edit rng, [1, 1, 1, 3, 10]) {
      later = script.steps.get(at + rng.below(12)) else step
      page = if later.action is :touch(soon) and rng.chance(0.7) {
        soon
      } else {
        rng.below(page_limit)
      }

      steps.push(Step { now: step.now, task: later.task, action: :name(page) })
      if rng.below(20) > 0 { continue }

      hole = Region { first: page, end: page + 1 }
      steps.push(Step { now: step.now, task: later.task, action: :unmap(hole) })
      if rng.chance(0.5) {
        steps.push(Step { now: step.now, task: later.task, action: :map(hole) })
      }
    }
  }

  Script { ..script, steps }
}
