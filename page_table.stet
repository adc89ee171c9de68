// A hash table of pages, chained through numbered slots as in an inverted page table.
//
// It's faster for scans than a Map, for two reasons. A page keeps its slot, so a queue of
// slots reaches its pages with no lookup. And neighboring pages get neighboring buckets, so a scan
// stays within a cache line.

import ./pages { Page }

// Sixteen buckets fill a cache line.
const neighbor_bits = 4
const first_bucket_count = 64
const mixer: u64 = 0x9e37_79b9_7f4a_7c15
const no_slot: u32 = 0xffff_ffff

pub type SlotId = u32

// `next` is the next slot in the same bucket, or in the free list.
type Slot<T: Plain> { page: Page, next: SlotId, value: T }

// The number of buckets is a power of two, and at least four times the number of slots.
pub type PageTable<T: Plain> { slots: List<Slot<T>>, buckets: List<SlotId>, first_free: SlotId }

pub fn PageTable.new() -> PageTable<T> {
  PageTable { slots: [], buckets: List.filled(first_bucket_count, no_slot), first_free: no_slot }
}

pub fn PageTable.find(self, page: Page) -> SlotId? {
  var id = @buckets[@bucket_of(page)]
  while id != no_slot {
    if @slots[id].page == page { return id }
    id = @slots[id].next
  }

  none
}

pub fn PageTable.page(self, id: SlotId) -> Page { @slots[id].page }

pub fn PageTable.value(self, id: SlotId) -> edit T { @slots[id].value }

// Adds a page that isn't in the table.
pub fn PageTable.insert(edit self, page: Page, value: T) -> SlotId {
  if @first_free == no_slot and 4 * @slots.size == @buckets.size { @grow() }

  bucket = @bucket_of(page)
  slot = Slot { page, next: @buckets[bucket], value }
  var id = @first_free
  if id == no_slot {
    if @slots.size == no_slot { panic("the page table has no slots left") }
    id = u32(@slots.size)
    @slots.push(slot)
  } else {
    @first_free = @slots[id].next
    @slots[id] = slot
  }

  @buckets[bucket] = id
  id
}

// Frees a slot that's in use.
pub fn PageTable.remove(edit self, id: SlotId) {
  bucket = @bucket_of(@slots[id].page)
  var before = @buckets[bucket]
  if before == id {
    @buckets[bucket] = @slots[id].next
  } else {
    while @slots[before].next != id { before = @slots[before].next }
    @slots[before].next = @slots[id].next
  }

  @slots[id].next = @first_free
  @first_free = id
}

// Start loading what `remove` will need, by calling these in turn a little ahead of it.
pub fn PageTable.preload_slot(self, id: SlotId) { @slots.prefetch(id) }
pub fn PageTable.preload_bucket(self, id: SlotId) { @buckets.prefetch(@bucket_of(@slots[id].page)) }

// This chains every slot, so it's only right while none is free.
fn PageTable.grow(edit self) {
  @buckets = List.filled(2 * @buckets.size, no_slot)
  for id in 0..@slots.size {
    bucket = @bucket_of(@slots[id].page)
    @slots[id].next = replace(edit @buckets[bucket], u32(id))
  }
}

// One multiplication isn't enough, since some strides would crowd into a few buckets.
fn PageTable.bucket_of(self, page: Page) -> Int {
  var mixed = u64(page >> neighbor_bits) *% mixer
  mixed = (mixed ^ (mixed >> 32)) *% mixer
  (Int(mixed >> 24) ^ (page % (1 << neighbor_bits))) & (@buckets.size - 1)
}
