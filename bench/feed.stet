// Times the pager under a feed builder's load. Its argument is how many touches to make.

import prefetch { Options, Pager, Report, TaskId }
import ./feed_load { Load, Shape, Step }

const options = Options { frames: 1 << 20 }
const touches_per_remap = 10_000
const touches_per_report = 1_000_000

// `digest` depends on every answer that the pager gave. `took` leaves out making up the touches.
pub data Result { report: Report, digest: u64, busy_percent: Int, took: Duration }

pub fn run(touches: Size) -> Result {
  shape = Shape {}
  var load = Load.new(shape, 2027), pager = Pager.new(options), ids = List<TaskId>()
  for task in 0..shape.tasks {
    ids.push(pager.add_task())
    for region in load.regions_of(task) { pager.map(ids[task], region) }
  }

  var steps = List<Step>(), digest: u64 = 0, took = 0s, done = 0
  while done < touches {
    steps.clear()
    for _ in 0..min(touches_per_remap, touches - done) { steps.push(load.next_step()) }
    remap = load.next_remap()
    done += steps.size

    start = Clock.monotonic()
    for step in steps {
      touch = pager.touch(ids[step.task], step.page, step.now)
      digest = mix(digest, 8 * touch.ready_at + Int(touch.outcome))
    }

    pager.unmap(ids[remap.task], remap.unmapped)
    pager.map(ids[remap.task], remap.mapped)
    if done % touches_per_report == 0 {
      for id in ids { digest = mix_report(digest, pager.task_report(id)) }
      digest = mix_report(digest, pager.report())
    }

    took += Clock.monotonic() - start
  }

  report = pager.report()
  busy_for = (report.misses + report.guesses) * options.transfer
  Result { report, digest, busy_percent: 100 * busy_for / max(load.now, 1), took }
}

fn mix(digest: u64, n: Int) -> u64 { (digest.rotate_left(5) ^ u64(n)) *% 0x517c_c1b7_2722_0a95 }

fn mix_report(digest: u64, report: Report) -> u64 {
  Report { touches, misses, guesses, useful, late, wasted } = report
  var mixed = digest
  for count in [touches, misses, guesses, useful, late, wasted] { mixed = mix(mixed, count) }
  mixed
}

fn main() -> u8 {
  args = Env.args()
  asked = if args.is_empty() { some(50_000_000) } else { args[0].to_int() }
  touches = Size.of(asked else 0) else 0
  if touches == 0 or args.size > 1 {
    Log.line("usage: feed [TOUCHES]")
    return 2
  }

  Result { report, digest, busy_percent, took } = run(touches)
  Console.print("{report}\nthe link was {busy_percent}% busy; digest {digest.hex(16)}")
  Log.line("{took.ms()} ms in the pager")
  0
}
