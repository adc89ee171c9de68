// Makes up busy little worlds, in which several tasks scan, jump, share pages and change their
// mappings at the same time.

import prefetch { Options, Page, Region, Time }
import random

pub const task_count = 3

const page_limit = 300

pub type Action = touch(Page) | map(Region) | unmap(Region) | wait

pub data Step { now: Time, task: Size, action: Action }

pub data Script { options: Options, steps: List<Step> }

pub fn from_seed(seed: u64, length: Size) -> Script {
  var rng = random.new(seed)
  options = Options {
    frames: pick(edit rng, [1, 2, 5, 20, 60, 400]),
    transfer: u32(pick(edit rng, [1, 2, 5])),
    latency: u32(pick(edit rng, [0, 1, 7, 30])),
    max_reach: pick(edit rng, [0, 1, 3, 8, 32, 32]),
  }

  pace = pick(edit rng, [2, 6, 20])
  calm = pick(edit rng, [20, 60, 200])
  everything = Region { first: 0, end: page_limit }
  var steps = List.filled_by(task_count, task => Step { now: 0, task, action: :map(everything) })
  var now = 0, positions = [0, 10, 200], strides = [1, 1, -2]
  for _ in 0..length {
    now += rng.below(pace)
    task = rng.below(task_count)
    anywhere = rng.below(page_limit)
    nearby = Region { first: positions[task], end: positions[task] + rng.below(12) }
    roll = rng.below(calm)
    match roll {
      0 => strides[task] = pick(edit rng, [-3, -1, 0, 1, 1, 2, 7])
      1 => positions[task] = anywhere
      2 => positions[task] = positions[rng.below(task_count)]
      3 => positions[task] += strides[task] * rng.below(5)
      else => {}
    }

    action: Action = match roll {
      4 | 5 => :touch(anywhere)
      6 => :unmap(Region { first: max(nearby.first, nearby.end - 2), end: nearby.end })
      7 => :map(if rng.chance(0.5) { nearby } else { everything })
      8 => :wait
      else => {
        positions[task] = (positions[task] + strides[task]).floor_mod(page_limit)
        :touch(positions[task])
      }
    }

    steps.push(Step { now, task, action })
  }

  Script { options, steps }
}

fn pick(edit rng: random.Rng, choices: [Int]) -> Int { choices[rng.below(choices.size)] }
