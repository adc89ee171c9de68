// Page numbers, and stretches of them.

// A 64-bit address space has this many pages of 4 KiB.
pub const page_count = 1 << 52

// Names one page of the remote machine's memory.
pub type Page = Int where 0 <= it < page_count

// The distance from one page to another, which is negative going down.
pub type Gap = Int where -page_count < it < page_count

// The pages from `first` up to `end`, which isn't one of them.
pub data Region { first: Int, end: Int } where 0 <= first <= end <= page_count

pub fn Region.has(self, page: Int) -> Bool { @first <= page < @end }

pub fn Region.is_empty(self) -> Bool { @first == @end }

pub fn Region.overlaps(self, other: Region) -> Bool {
  max(@first, other.first) < min(@end, other.end)
}
