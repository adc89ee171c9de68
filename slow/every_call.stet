// Makes every call that the package offers. release.sh releases this as an importer's program.

must terminate

import prefetch { Options, Pager, Predictor, Region, Streams }

const mapped = Region { first: 0, end: 1000 }
const hole = Region { first: 900, end: 1000 }

fn use_pager() {
  var pager = Pager.new(Options { frames: 2 }), events = 0
  task = pager.add_task(streams: 2)
  pager.map(task, mapped)
  pager.unmap(task, hole)
  pager.name_page(task, 500)
  pager.advance(10_000)
  _ = pager.touch(task, 500, 10_000)
  _ = pager.touch_watching(task, 7, 10_000, _ => { events += 1 })
  pager.advance_watching(20_000, _ => { events += 1 })

  Console.print("{events} event, {pager.task_streams(task).size} streams")
  Console.print("{pager.report().settled().useful} useful")
  Console.print("{pager.task_report(task).plus(pager.report()).pending()} pending")
}

fn use_predictor() {
  var predictor = Predictor.new(32)
  for page in 0..4 { predictor.fault(page, :absent, mapped) }
  predictor.unmap(hole)
  Console.print("stride {predictor.trend()?.stride else 0}, reach {predictor.current_reach()}")
  if predictor.next_guess(_ => true) is some(page) { Console.print("fetch {page}") }
}

fn use_streams() {
  var streams = Streams.new(32, streams: 2)
  for page in 10..14 { streams.fault(page, :absent, mapped) }
  streams.unmap(hole)
  Console.print("{streams.summaries()[0].faults} faults")
  if streams.next_guess(_ => true) is some(page) { Console.print("fetch {page}") }
}

fn main() {
  use_pager()
  use_predictor()
  use_streams()
}
