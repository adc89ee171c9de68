// Each page arrives at the time that's its number.
fn expecting(frames: FrameCount, pages: [Page]) -> Memory {
  require every i in 1..pages.size { pages[i - 1] < pages[i] }

  var memory = Memory.new(frames)
  for page in pages { memory.add(page, memory.find(page), page, none) }

  memory
}

fn Memory.evicted_by(edit self, now: Int) -> List<Page> {
  var pages = List<Page>()
  @receive(now, true, page => pages.push(page))
  pages
}

fn Memory.holds(self, page: Page) -> Bool { @has(@find(page)) }

fn Memory.touch_again(edit self, page: Page) { _ = @visit(page, @find(page), page) }

test "a page needs no frame until it arrives" {
  var memory = expecting(1, [10, 20, 30])
  expect memory.evicted_by(19) == []
  expect memory.holds(10) and memory.holds(20) and memory.holds(30)
  expect memory.evicted_by(20) == [10]
  expect not memory.holds(10)
}

test "a page that's touched again is spared once" {
  var memory = expecting(2, [1, 2, 3, 4, 5])
  expect memory.evicted_by(2) == []
  memory.touch_again(1)
  expect memory.evicted_by(5) == [2, 1, 3]
}

test "if every page has a second chance, the oldest goes" {
  var memory = expecting(2, [1, 2, 3])
  expect memory.evicted_by(2) == []
  for page in 1..=2 { memory.touch_again(page) }
  expect memory.evicted_by(3) == [1]
}
