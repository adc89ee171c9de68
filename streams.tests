import ./pages { page_count }

const mapped = Region { first: 0, end: 10_000 }

// Returns the stream that each miss went to, numbered from 1.
fn Streams.miss(edit self, pages: [Page], region: Region = mapped) -> List<Int> {
  var numbers = List<Int>()
  for page in pages {
    before = @summaries()
    @fault(page, :absent, region)
    for index, summary in @summaries() {
      if summary != before[index] { numbers.push(index + 1) }
    }
  }

  numbers
}

fn Streams.guesses(edit self) -> List<Page> {
  var guesses = List<Page>()
  while @next_guess(_ => true) is some(page) { guesses.push(page) }
  guesses
}

// One scan has gone up to page 103, and another down to 897.
fn two_scans() -> Streams {
  var two = Streams.new(32, streams: 2)
  _ = two.miss([100, 900, 101, 899, 102, 898, 103, 897])
  two
}

test "a fault goes to the nearest stream, or else an unused one, or else the stalest" {
  var three = Streams.new(32, streams: 3)
  expect three.miss([1000, 1064, 1129, 1128, 1096, 5000, 9000]) == [1, 1, 2, 2, 2, 3, 1]
  expect three.summaries().map(stream => stream.faults) == [3, 3, 1]
  expect three.summaries().filter_map(stream => stream.latest_page) == [9000, 1096, 5000]
}

test "a stream that expects a page gets it, though another is nearer" {
  var two = Streams.new(32, streams: 2)
  expect two.miss([1000, 1050, 1100, 1150, 1215, 1200]) == [1, 1, 1, 1, 2, 1]
  expect two.guesses() == [1250]
}

test "a stream expects the pages that it has looked ahead to, and just one more" {
  (page, stream) = each((1400, 1), (1500, 1), (1600, 2), (1450, 2))
  var two = Streams.new(32, streams: 2, nearness: 100)
  expect two.miss([1000, 1100, 1200, 1300, 1650, 1550, 1501]) == [1, 1, 1, 1, 2, 2, 2]
  expect two.guesses() == [1400]

  // The second stream comes up close, so it's the nearer.
  expect two.miss([page + 1, page]) == [2, stream]
}

test "a stream expects its next page with no reach, and outside its region" {
  var two = Streams.new(0, streams: 2)
  _ = two.miss([1000, 1050, 1100, 1150], Region { first: 1000, end: 1151 })
  expect two.miss([1215, 1200]) == [2, 1]
}

test "of two streams that expect a page, the later to fault gets it, however far it is" {
  var two = Streams.new(32, streams: 2, nearness: 20)
  expect two.miss([420, 440, 460, 504, 503, 502]) == [1, 1, 1, 2, 2, 2]

  var other = copy two
  expect two.miss([501, 480, 500]) == [2, 1, 1]
  expect other.miss([480, 501, 500]) == [1, 2, 2]
}

test "a stream isn't reset when it's given a far fault" {
  var two = Streams.new(32, streams: 2)
  expect two.miss([0, 1, 2, 3, 5000, 9000]) == [1, 1, 1, 1, 2, 1]
  expect two.summaries()[0].trend == Majority { stride: 1, votes: 3, window: 4 }
  expect two.miss([4]) == [1]
}

test "a repeated fault is counted, and makes its stream the latest" {
  var two = Streams.new(32, streams: 2, nearness: 0)
  expect two.miss([7, 8, 7, 9]) == [1, 2, 1, 2]
}

test "the largest nearness spans all pages" {
  var two = Streams.new(32, streams: 2, nearness: Int.max_value())
  expect two.miss([0, page_count - 1, 0], Region { first: 0, end: page_count }) == [1, 1, 1]
  expect two.summaries()[1] == StreamSummary { faults: 0, latest_page: none, trend: none, reach: 1 }
}

test "streams take turns to guess, and each has its own reach" {
  var two = two_scans()
  expect two.guesses() == [104, 896]
  for page in [104, 896] { two.fault(page, :on_its_way, mapped) }
  expect two.guesses() == [105, 895, 106, 894]
  two.fault(105, :absent, mapped)
  expect two.summaries().map(stream => stream.reach) == [1, 2]
}

test "only a guess moves the turn on" {
  var two = two_scans()
  expect two.next_guess(_ => true) == 104
  expect two.next_guess(_ => false) is none
  for page in [896, 104] { two.fault(page, :on_its_way, mapped) }
  expect two.guesses() == [895, 105, 894, 106]
}

test "an unmap applies to every stream" {
  var up = two_scans(), down = two_scans(), both = two_scans()
  up.unmap(Region { first: 104, end: 105 })
  down.unmap(Region { first: 896, end: 897 })
  both.unmap(Region { first: 104, end: 897 })
  expect up.guesses() == [896] and down.guesses() == [104] and both.guesses() == []
}

type Move = Int where -2 <= it <= 9

test "one stream is just a Predictor, whatever its nearness" (
  moves: List<(Move, Found)>,
  nearness: Nearness,
) {
  everywhere = Region { first: 0, end: page_count }
  var one = Streams.new(4, nearness: nearness), lone = Predictor.new(4), page = 0
  for (move, found) in moves {
    page = max(page + if move > 3 { 1 } else { 100 * move }, 0)
    one.fault(page, found, everywhere)
    lone.fault(page, found, everywhere)
    expect one.next_guess(guess => guess % 5 != 0) == lone.next_guess(guess => guess % 5 != 0)
    expect one.only == lone
  }

  expect one.summaries().map(stream => stream.faults) == [moves.size]
}

test "only a single stream offers the short ways" {
  count = each(1..=8)
  var streams = Streams.new(32, count)
  _ = streams.miss([0, 1, 2, 3])
  expect (streams.candidate() == 4) == (count == 1) and streams.guesses() == [4]
  expect streams.is_steady_at(4) == (count == 1) and streams.can_step(4) == (count == 1)
}

test "there are from 1 to 8 streams, and the nearness isn't negative" {
  expect [0, 1, 8, 9].filter_map(count => StreamCount.of(count)) == [1, 8]
  expect [-1, 0].filter_map(pages => Nearness.of(pages)) == [0]
}

test "a reach widens to its maximum or to 4,096, whichever is less" {
  max_reach = each(0, 1, 4095, 4096, 4097, 1 << 20, 1 << 56)
  var predictor = Predictor.new(max_reach), streams = Streams.new(max_reach, each(1, 2))
  for page in 0..5000 {
    predictor.fault(page, :on_its_way, mapped)
    streams.fault(page, :on_its_way, mapped)
    _ = (predictor.next_guess(_ => true), streams.next_guess(_ => true))
  }

  expect predictor.current_reach() == min(max_reach, 4096)
  expect streams.summaries()[0].reach == min(max_reach, 4096)
}
