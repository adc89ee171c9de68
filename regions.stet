// The pages that one task has mapped.

import ./pages { Page, Region }

// The regions are in order, and none is empty. Any that touch are joined, so that a scan's guesses
// carry on from one mapping into the next.
pub type Regions { sorted: List<Region> }

pub fn Regions.new() -> Regions { Regions { sorted: [] } }

// Returns the whole unbroken stretch of mapped pages that a page is in.
pub fn Regions.around(self, page: Page) -> Region? {
  region = try @sorted.get(@sorted.partition_point(region => region.end <= page))
  if region.has(page) { region } else { none }
}

// Maps the pages, whether or not some of them already were.
pub fn Regions.add(edit self, added: Region) {
  if added.is_empty() { return }

  from = @sorted.partition_point(region => region.end < added.first)
  to = @sorted.partition_point(region => region.first <= added.end)
  if from == to {
    @sorted.insert(from, added)
    return
  }

  @sorted[from] = Region {
    first: min(added.first, @sorted[from].first),
    end: max(added.end, @sorted[to - 1].end),
  }

  @sorted.remove_range(from + 1, to)
}

// Unmaps whichever of the pages are mapped.
pub fn Regions.remove(edit self, removed: Region) {
  if removed.is_empty() { return }

  from = @sorted.partition_point(region => region.end <= removed.first)
  to = @sorted.partition_point(region => region.first < removed.end)
  if from == to { return }

  first = @sorted[from].first
  end = @sorted[to - 1].end
  @sorted.remove_range(from, to)
  if removed.end < end { @sorted.insert(from, Region { first: removed.end, end }) }
  if first < removed.first { @sorted.insert(from, Region { first, end: removed.first }) }
}
