// Runs tasks that take a page from each of several scans in turn.

import prefetch { Nearness, Options, Page, Pager, StreamCount, StreamSummary }
import ./helpers { Reader, usual_region }

// `counts` has the misses, and the useful, late and wasted guesses.
type Result {
  counts: (Int, Int, Int, Int),
  streams: List<StreamSummary>,
  fetched: List<Page>,
  waited: Int,
}

// The task works on each page for 1,000 ns. It has to get the same answers watched and unwatched.
// Straight after touching a page that's a key of `to_name`, it names the value.
fn run(
  pages: [Page],
  streams: StreamCount,
  nearness: Nearness = 64,
  to_name: Map<Page, Page> = Map(),
) -> Result {
  var pager = Pager.new(Options { frames: 4096 }), fetched = List<Page>()
  task = pager.add_task(streams, nearness)
  pager.map(task, usual_region)
  var watched = copy pager, reader = Reader { task }
  for page in pages {
    touch = watched.touch_watching(task, page, reader.now, event => {
      if event is :fault(fetch) | :guess(fetch) { fetched.push(fetch.page) }
    })

    expect reader.read(edit pager, page) == touch
    if to_name.get(page) is some(named) {
      pager.name_page(task, named)
      watched.name_page(task, named)
    }
  }

  report = pager.report().settled()
  counts = (report.misses, report.useful, report.late, report.wasted)
  Result { counts, streams: pager.task_streams(task), fetched, waited: reader.waited }
}

fn rounds(count: Size, pages_of: fn(Int) -> List<Page>) -> List<Page> {
  var pages = List<Page>()
  for i in 0..count { pages.append(pages_of(i)) }
  pages
}

test "three scans need three streams" {
  pages = rounds(1000, i => [i, 100_000 + 2 * i, 900_000 - 3 * i])
  three = run(pages, streams: 3)
  expect three.counts == (12, 2986, 2, 95)
  expect three.streams.all(stream => stream.faults == 1000 and stream.reach == 32)
  expect three.streams.filter_map(stream => stream.trend?.stride) == [1, 2, -3]
  for streams in 1..=2 { expect run(pages, streams).counts == (3000, 0, 0, 0) }
}

test "lookups go to a stream of their own" {
  pages = rounds(1000, i => [i, 1_000_000 + 1000 * i * i])
  two = run(pages, streams: 2)
  expect two.counts == (1004, 996, 0, 32) and two.streams[1].trend is none
  expect run(pages, streams: 1).counts.0 == 2000
}

fn profile_of(round: Int) -> Page { 10_000_000 + 1000 * round * round }

test "a merge that names each profile a round ahead hardly waits" {
  pages = rounds(1000, i => [i, 1_000_000 + i, 2_000_000 + i, 3_000_000 + i, profile_of(i)])
  unnamed = run(pages, streams: 5)
  expect unnamed.counts == (1016, 3984, 0, 128) and unnamed.waited == 4_876_800

  var to_name = Map<Page, Page>()
  for i in 0..999 { to_name[profile_of(i)] = profile_of(i + 1) }
  named = run(pages, streams: 5, to_name: to_name)
  expect named.counts == (17, 4951, 32, 128) and named.waited == 94_400
}

test "two scans that meet fetch each page once" {
  two = run(rounds(500, i => [i, 999 - i]), streams: 2)
  expect two.counts == (8, 989, 3, 0)
  expect two.fetched.sorted() == rounds(1000, i => [i])
}

test "a stride that's longer than the nearness is shared out among the streams" {
  pages = rounds(1000, i => [1000 * i])
  split = run(pages, streams: 2)
  expect split.counts == (8, 989, 3, 62)
  expect split.streams.all(stream => stream.faults == 500 and stream.trend?.stride == 2000)

  whole = run(pages, streams: 2, nearness: 1000)
  expect whole.counts == (4, 994, 2, 31) and whole.streams[0].faults == 1000
  expect whole.streams[1] == StreamSummary { faults: 0, latest_page: none, trend: none, reach: 1 }
}

test "scans within the nearness of each other aren't told apart" {
  pages = rounds(30, i => [i, 40 + i])
  expect run(pages, streams: 2).counts == (60, 0, 0, 0)
  expect run(pages, streams: 2, nearness: 8).counts.0 == 8
}
