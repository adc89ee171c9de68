fn named(pages: [Page]) -> NamedPages {
  var all = NamedPages.new()
  for page in pages {
    if not all.is_full() { all.add(page) }
  }

  all
}

test "eight pages fill it, even if they're all the same" {
  expect not named(List.filled(7, 5)).is_full() and named(List.filled(8, 5)).is_full()
}

test "it skips only the oldest pages, and the absent one still waits" {
  var pages = named([2, 4, 5, 6, 7])
  expect pages.skip_to_absent(page => page % 2 == 1) == 5 and pages.waiting == [5, 6, 7]
  expect pages.skip_to_absent(_ => false) is none and pages.is_empty()
}

test "dropping pages leaves the rest in order" {
  var pages = named([9, 1, 20, 9, 21, 3])
  pages.drop_page(9)
  expect pages.waiting == [1, 20, 21, 3]
  pages.drop_region(Region { first: 3, end: 21 })
  expect pages.waiting == [1, 21]
}
