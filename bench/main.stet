// Times the pager and the predictor on millions of touches. Its argument is how many to make.

import prefetch { Options, Page, Pager, Predictor, Region, TaskId }
import random

const everything = Region { first: 0, end: 1 << 52 }

// The pages of 4 KiB in 4 GiB of local memory.
const frames = 1 << 20

// Each task has this much of the address space to itself.
const task_spacing = 1 << 32

// A merge takes a page from each of this many lists in turn, and has a stream for each.
const merged_lists = 8

type Pattern = scan | interrupted | scattered | resident | merge

// Returns the pages that `tasks` tasks touch in turn.
fn trace_of(pattern: Pattern, touches: Size, tasks: Size) -> List<Page> {
  var rng = random.new(1), pages = List<Page>(), positions = List.filled(tasks, 0)
  for i in 0..touches {
    task = i % tasks
    is_stray = pattern == :scattered or (pattern == :interrupted and rng.below(10) == 0)
    if not is_stray { positions[task] += 1 }
    offset = if pattern == :resident {
      rng.below(frames / tasks / 2)
    } else if pattern == :merge {
      list = positions[task] % merged_lists
      list * (task_spacing / merged_lists) + positions[task] / merged_lists
    } else if is_stray {
      rng.below(task_spacing)
    } else {
      positions[task]
    }

    pages.push(task * task_spacing + offset)
  }

  pages
}

fn time_pager(pattern: Pattern, touches: Size, tasks: Size) {
  pages = trace_of(pattern, touches, tasks)
  var pager = Pager.new(Options { frames }), ids = List<TaskId>(), turn = 0
  streams = if pattern == :merge { merged_lists } else { 1 }
  for _ in 0..tasks { ids.push(pager.add_task(streams)) }
  for id in ids { pager.map(id, everything) }

  start = Clock.monotonic()
  for i, page in pages {
    _ = pager.touch(ids[turn], page, i * 2000)
    turn = if turn + 1 == tasks { 0 } else { turn + 1 }
  }

  took = each_of(touches, start)
  report = pager.report().settled()
  counts =
    "{report.misses} misses, {report.useful} useful, {report.late} late, {report.wasted} wasted"
  Console.print("pager, {pattern.name}, {tasks.with_noun("task", "tasks")}: {counts}; {took}")
}

fn time_predictor(pattern: Pattern, faults: Size) {
  pages = trace_of(pattern, faults, 1)
  var predictor = Predictor.new(32), guesses = 0
  start = Clock.monotonic()
  for page in pages {
    predictor.fault(page, :here, everything)
    while predictor.next_guess(_ => true) is not none { guesses += 1 }
  }

  Console.print("predictor, {pattern.name}: {guesses} guesses; {each_of(faults, start)}")
}

fn each_of(count: Size, start: MonotonicTime) -> Text {
  "{(F64((Clock.monotonic() - start).micros()) * 1000.0 / F64(count)).to_fixed(1)} ns each"
}

fn main() -> u8 {
  args = Env.args()
  touches = if args.is_empty() { some(20_000_000) } else { args[0].to_int() }
  count = Size.of(touches else 0) else 0
  if count == 0 or args.size > 1 {
    Log.line("usage: bench [TOUCHES]")
    return 2
  }

  for pattern in [Pattern.scan, :interrupted, :scattered] { time_predictor(pattern, count) }
  for tasks in [1, 1000] {
    for pattern in Pattern.all { time_pager(pattern, count, tasks) }
  }

  0
}
