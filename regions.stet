// The pages that one task has mapped.

import sorted { SortedMap }
import ./pages { Page, Region }

const nowhere = Region { first: 0, end: 0 }

// Each region's key is its end.
type ByEnd = SortedMap<Int, Region>

// Any regions that touch are joined, so that a scan's guesses carry on from one mapping into the
// next. The two that were used last are found without a search.
pub type Regions { latest: Region = nowhere, previous: Region = nowhere, all: ByEnd }
  claim are_apart(@all)
  claim @latest == nowhere or holds(@all, @latest)
  claim @previous == nowhere or holds(@all, @previous)

pub spec fn Regions.has(self, page: Int) -> Bool { covers(@all, page) }

spec fn covers(all: ByEnd, page: Int) -> Bool {
  any entry in all.entries() { entry.value.first <= page < entry.value.end }
}

spec fn holds(all: ByEnd, region: Region) -> Bool {
  any entry in all.entries() { entry.value == region }
}

// Whether no region is empty, and no two touch.
spec fn are_apart(all: ByEnd) -> Bool {
  all.is_valid()
    and (every entry in all.entries() { entry.value.first < entry.value.end == entry.key })
    and every low in all.entries() {
      every high in all.entries() {
        if low.key < high.key { low.key < high.value.first }
      }
    }
}

pub fn Regions.new() -> Regions {
  claim every page: Page { not result.has(page) }

  Regions { all: SortedMap.new() }
}

// Returns the whole unbroken stretch of mapped pages that a page is in.
pub inline fn Regions.around(self, page: Page) -> Region? {
  claim (result is not none) == @has(page)
  claim if result is some(found) {
    found.first <= page < found.end and every other in found.first..found.end { @has(other) }
  }

  if @latest.has(page) { return @latest }
  if @previous.has(page) { return @previous }
  region = try first_ending_after(@all, page)
  if region.has(page) { region } else { none }
}

// Makes a region that `around` has just returned quick to find again.
pub inline fn Regions.remember(edit self, region: Region) {
  proved require holds(@all, region)

  if region.end != @latest.end { @previous = replace(edit @latest, region) }
}

// Maps the pages, whether or not some of them already were.
pub fn Regions.add(edit self, added: Region) {
  claim every page: Page {
    @has(page) == ((old self).has(page) or added.first <= page < added.end)
  }

  if added.is_empty() { return }
  (@latest, @previous) = (nowhere, nowhere)

  joined = take_touching(edit @all, added)
  insert(edit @all, joined)
}

// Unmaps whichever of the pages are mapped.
pub fn Regions.remove(edit self, removed: Region) {
  claim every page: Page {
    @has(page) == ((old self).has(page) and not removed.first <= page < removed.end)
  }

  if removed.is_empty() { return }
  (@latest, @previous) = (nowhere, nowhere)

  joined = take_touching(edit @all, removed)
  insert(edit @all, Region { first: joined.first, end: removed.first })
  insert(edit @all, Region { first: removed.end, end: joined.end })
}

fn first_ending_after(all: ByEnd, page: Int) -> Region? {
  proved require are_apart(all)
  claim if result is some(found) { holds(all, found) and page < found.end }
  claim every entry in all.entries() {
    if page < entry.key {
      result is some(found) and (found == entry.value or found.end < entry.value.first)
    }
  }

  var later = all.iter().greater_than(page)
  (try later.next()).value
}

// Takes out the regions that overlap or touch this one, and returns it joined with them.
fn take_touching(edit all: ByEnd, region: Region) -> Region {
  proved require are_apart(all)
  claim are_apart(all) and is_clear_of(all, result)
  claim result.first <= region.first and region.end <= result.end
  claim every page: Page {
    (covers(all, page) or result.has(page)) == (covers(old all, page) or region.has(page))
  }

  var joined = region
  for taken in 0..all.size {
    invariant all.size == (old all).size - taken

    // Pages only move from `all` to `joined`.
    invariant every page: Page {
      (covers(all, page) or joined.has(page)) == (covers(old all, page) or region.has(page))
    }

    next = first_ending_after(all, joined.first - 1) else break
    if next.first > joined.end { break }
    _ = all.remove(next.end)
    joined = Region { first: min(joined.first, next.first), end: max(joined.end, next.end) }
  }

  joined
}

fn insert(edit all: ByEnd, region: Region) {
  proved require are_apart(all) and is_clear_of(all, region)
  claim are_apart(all)
  claim every page: Page {
    covers(all, page) == (covers(old all, page) or region.has(page))
  }

  if not region.is_empty() { _ = all.put(region.end, region) }
}

spec fn is_clear_of(all: ByEnd, region: Region) -> Bool {
  every entry in all.entries() {
    entry.value.end < region.first or region.end < entry.value.first
  }
}
