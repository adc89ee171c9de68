import ./pages { page_count }

test "regions that touch are joined, and a hole splits one" {
  var regions = Regions.new()
  regions.add(Region { first: 10, end: 20 })
  regions.add(Region { first: 20, end: 30 })
  expect regions.around(10) == Region { first: 10, end: 30 }

  regions.remove(Region { first: 15, end: 16 })
  expect regions.around(14) == Region { first: 10, end: 15 }
  expect regions.around(15) is none
  expect regions.around(16) == Region { first: 16, end: 30 }
}

test "every page can be mapped at once" {
  var regions = Regions.new()
  everything = Region { first: 0, end: page_count }
  regions.add(everything)
  expect regions.around(0) == everything and regions.around(page_count - 1) == everything

  regions.remove(everything)
  expect regions.around(0) is none
}

type SmallPage = Int where 0 <= it < 24
type Length = Int where 0 <= it <= 9

test "it agrees with a set of pages" (steps: List<(Bool, SmallPage, Length)>) {
  var regions = Regions.new(), mapped = Set<Int>()
  for (is_add, first, length) in steps {
    region = Region { first, end: first + length }
    if is_add { regions.add(region) } else { regions.remove(region) }
    for page in first..first + length {
      if is_add { mapped.add(page) } else { mapped.swap_remove(page) }
    }

    for page in 0..34 { expect regions.around(page) == stretch_around(mapped, page) }
    for page in [first, 23 - first] {
      if regions.around(page) is some(found) { regions.remember(found) }
    }
  }
}

fn stretch_around(mapped: Set<Int>, page: Int) -> Region? {
  if not mapped.has(page) { return none }

  var first = page, end = page
  while mapped.has(first - 1) { first -= 1 }
  while mapped.has(end) { end += 1 }
  Region { first, end }
}
