import ./pages { page_count }

const mapped = Region { first: 0, end: 10_000 }

// Returns the stream that each miss went to, numbered from 1.
fn Streams.miss(edit self, pages: [Page], region: Region = mapped) -> List<Int> {
  var numbers = List<Int>()
  for page in pages {
    before = @summaries()
    @fault(page, :absent, region)
    for index, summary in @summaries() {
      if summary != before[index] { numbers.push(index + 1) }
    }
  }

  numbers
}

test "a fault goes to the nearest stream, or else an unused one, or else the stalest" {
  var three = Streams.new(32, streams: 3)
  expect three.miss([1000, 1064, 1129, 1128, 1096, 5000, 9000]) == [1, 1, 2, 2, 2, 3, 1]
  expect three.summaries().map(stream => stream.faults) == [3, 3, 1]
  expect three.summaries().filter_map(stream => stream.latest_page) == [9000, 1096, 5000]
}

test "a stream that expects a page gets it, though another is nearer" {
  var two = Streams.new(32, streams: 2)
  expect two.miss([1000, 1050, 1100, 1150, 1215, 1200]) == [1, 1, 1, 1, 2, 1]
}

test "a stream expects its next page with no reach, and outside its region" {
  var two = Streams.new(0, streams: 2)
  _ = two.miss([1000, 1050, 1100, 1150], Region { first: 1000, end: 1151 })
  expect two.miss([1215, 1200]) == [2, 1]
}

test "of two streams that expect a page, the later to fault gets it, however far it is" {
  var two = Streams.new(32, streams: 2, nearness: 20)
  expect two.miss([420, 440, 460, 504, 503, 502]) == [1, 1, 1, 2, 2, 2]

  var other = copy two
  expect two.miss([501, 480, 500]) == [2, 1, 1]
  expect other.miss([480, 501, 500]) == [1, 2, 2]
}

test "a stream isn't reset when it's given a far fault" {
  var two = Streams.new(32, streams: 2)
  expect two.miss([0, 1, 2, 3, 5000, 9000]) == [1, 1, 1, 1, 2, 1]
  expect two.summaries()[0].trend == Majority { stride: 1, votes: 3, window: 4 }
  expect two.miss([4]) == [1]
}

test "a repeated fault is counted, and makes its stream the latest" {
  var two = Streams.new(32, streams: 2, nearness: 0)
  expect two.miss([7, 8, 7, 9]) == [1, 2, 1, 2]
}

test "the largest nearness spans all pages" {
  var two = Streams.new(32, streams: 2, nearness: Int.max_value())
  expect two.miss([0, page_count - 1, 0], Region { first: 0, end: page_count }) == [1, 1, 1]
  expect two.summaries()[1] == StreamSummary { faults: 0, latest_page: none, trend: none, reach: 1 }
}

test "there are from 1 to 8 streams, and the nearness isn't negative" {
  expect [0, 1, 8, 9].filter_map(count => StreamCount.of(count)) == [1, 8]
  expect [-1, 0].filter_map(pages => Nearness.of(pages)) == [0]
}
