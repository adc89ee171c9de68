// The pages that one task has mapped.

import ./pages { Page, Region }

const nowhere = Region { first: 0, end: 0 }

// The regions are in order, and none is empty. Any that touch are joined, so that a scan's guesses
// carry on from one mapping into the next. The two that were used last are found without a search.
pub type Regions { latest: Region = nowhere, previous: Region = nowhere, sorted: List<Region> }
  claim @latest == nowhere or @sorted.has(@latest)
  claim @previous == nowhere or @sorted.has(@previous)
  claim every region in @sorted { region.first < region.end }
  claim every j in 0..@sorted.size {
    every i in 0..j { @sorted[i].end < @sorted[j].first }
  }

pub spec fn Regions.has(self, page: Int) -> Bool { covers(@sorted, page) }

spec fn covers(regions: [Region], page: Int) -> Bool {
  any region in regions { region.first <= page < region.end }
}

pub fn Regions.new() -> Regions {
  claim every page: Page { not result.has(page) }

  Regions { sorted: [] }
}

// Returns the whole unbroken stretch of mapped pages that a page is in.
pub inline fn Regions.around(self, page: Page) -> Region? {
  claim (result is not none) == @has(page)
  claim if result is some(found) {
    found.first <= page < found.end and every other in found.first..found.end { @has(other) }
  }

  if @latest.has(page) { return @latest }
  if @previous.has(page) { return @previous }
  region = try @sorted.get(@sorted.partition_point(region => region.end <= page))
  if region.has(page) { region } else { none }
}

// Makes a region that `around` has just returned quick to find again.
pub inline fn Regions.remember(edit self, region: Region) {
  proved require @sorted.has(region)

  if region.end != @latest.end { @previous = replace(edit @latest, region) }
}

// Maps the pages, whether or not some of them already were.
pub fn Regions.add(edit self, added: Region) {
  claim every page: Page {
    @has(page) == ((old self).has(page) or added.first <= page < added.end)
  }

  if added.is_empty() { return }
  (@latest, @previous) = (nowhere, nowhere)

  from = @sorted.partition_point(region => region.end < added.first)
  to = @sorted.partition_point(region => region.first <= added.end)
  if from == to {
    @sorted.insert(from, added)
    return
  }

  @sorted[from] = Region {
    first: min(added.first, @sorted[from].first),
    end: max(added.end, @sorted[to - 1].end),
  }

  @sorted.remove_range(from + 1, to)
}

// Unmaps whichever of the pages are mapped.
pub fn Regions.remove(edit self, removed: Region) {
  claim every page: Page {
    @has(page) == ((old self).has(page) and not removed.first <= page < removed.end)
  }

  if removed.is_empty() { return }
  (@latest, @previous) = (nowhere, nowhere)

  from = @sorted.partition_point(region => region.end <= removed.first)
  to = @sorted.partition_point(region => region.first < removed.end)
  if from == to { return }

  first = @sorted[from].first
  end = @sorted[to - 1].end
  @sorted.remove_range(from, to)
  spec rest = @sorted

  if removed.end < end { @sorted.insert(from, Region { first: removed.end, end }) }
  prove every page: Page {
    covers(@sorted, page) == (covers(rest, page) or removed.end <= page < end)
  }

  if first < removed.first { @sorted.insert(from, Region { first, end: removed.first }) }
}
