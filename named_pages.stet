// The pages that one task has named, and that are still waiting for a turn at the link.

import ./pages { Page, Region }

// How many can be waiting.
pub const most_named = 8

// The oldest is first. A page that's named twice is here twice.
pub type NamedPages { pub readonly waiting: List<Page> = [] }
  claim @waiting.size <= 8

pub fn NamedPages.new() -> NamedPages {
  claim result.waiting.is_empty()

  NamedPages {}
}

pub inline fn NamedPages.is_empty(self) -> Bool { @waiting.is_empty() }

pub inline fn NamedPages.is_full(self) -> Bool { @waiting.size >= most_named }

pub inline fn NamedPages.add(edit self, page: Page) {
  proved require not @is_full()
  claim @waiting == old @waiting + [page]

  @waiting.push(page)
}

// Drops the oldest pages until it comes to one that's absent. Returns that one, which still waits.
pub inline fn NamedPages.skip_to_absent(edit self, is_absent: pure fn(Page) -> Bool) -> Page? {
  claim result == @waiting.first() and is_end_of(@waiting, old @waiting)
  claim if result is some(page) { is_absent(page) }
  claim every at in 0..(old @waiting).size - @waiting.size { not is_absent((old @waiting)[at]) }

  @waiting.remove_range(0, @waiting.find_where(is_absent) else @waiting.size)
  try @waiting.first()
}

// Call this when the oldest page has been sent.
pub inline fn NamedPages.remove_oldest(edit self) {
  proved require not @is_empty()
  claim @waiting == (old @waiting)[1..]

  @waiting.remove(0)
}

// Call this when the task touches a page.
pub inline fn NamedPages.drop_page(edit self, page: Page) {
  claim identical(@waiting, without(old @waiting, page))

  if not @is_empty() { @waiting.retain(other => other != page) }
}

// Call this when the task unmaps pages.
pub inline fn NamedPages.drop_region(edit self, region: Region) {
  claim @waiting == (old @waiting).filter(page => not region.has(page))

  @waiting.retain(page => not region.has(page))
}

// Whether `rest` is what's left of `all` once some of the oldest have gone, if any have.
pub spec fn is_end_of(rest: [Page], all: [Page]) -> Bool {
  rest.size <= all.size and every at in 0..rest.size { rest[at] == all[all.size - rest.size + at] }
}

pub spec fn without(pages: [Page], page: Page) -> [Page] {
  opaque

  claim not result.has(page)

  pages.filter(other => other != page)
}

pub proof fn dropping_from_an_end(rest: [Page], all: [Page], page: Page) {
  require is_end_of(rest, all)
  claim is_end_of(without(rest, page), without(all, page))

  spec sent = all[..all.size - rest.size]
  prove all == sent + rest
}
