// Gives a small id to each block of pages that's in use, and finds it by the block's number.
//
// It's a chained hash table that's laid out to miss the cache as seldom as it can. Neighboring
// blocks get neighboring buckets, a bit says if a bucket is empty, and a bucket names its first
// block in full, so that most lookups read no entry.

const first_bucket_bits = 6
const mixer: u64 = 0x9e37_79b9_7f4a_7c15
const unused = -1

pub type BlockId = u32

// This id is never given out. It ends every chain.
pub const no_block: BlockId = 0

// `next` is the next block in the same bucket, or in the free list.
type Entry { number: Int, next: BlockId }

// There are at least four times as many buckets as entries, so an id fits in a bucket's low
// `bucket_bits`. The bits above those are the same as in the block's number.
pub type Directory {
  entries: List<Entry>,
  buckets: List<u32>,
  occupied: List<u64>,
  bucket_bits: Int = first_bucket_bits,
  do_numbers_fit: Bool = true,  // Whether every number so far has had at most 32 bits.
  first_free: BlockId = no_block,
} where 0 <= bucket_bits < 64

pub fn Directory.new() -> Directory {
  Directory {
    entries: [Entry { number: unused, next: no_block }],
    buckets: List.filled(1 << first_bucket_bits, no_block),
    occupied: [0],
  }
}

// Returns `no_block` if the block isn't in use.
pub inline fn Directory.find(self, number: Size) -> BlockId {
  bucket = @bucket_of(number)
  if not @is_occupied(bucket) { return no_block }

  first = Int(@buckets[bucket]) ^ @high_bits(number)
  if first < @buckets.size and @do_numbers_fit { return u32(first) }

  var id = @first_in(bucket)
  while id != no_block and @entries[id].number != number { id = @entries[id].next }
  id
}

// It's negative if the id isn't in use.
pub inline fn Directory.number_of(self, id: BlockId) -> Int { @entries[id].number }

pub spec fn Directory.names(self, id: BlockId, number: Int) -> Bool {
  id < @entries.size and @entries[id].number == number
}

// Adds a block that isn't in use. It gets the id that was freed last, or else the lowest new one.
pub fn Directory.add(edit self, number: Size) -> BlockId {
  var id = @first_free
  if id == no_block {
    if 4 * @entries.size == @buckets.size { @grow() }
    id = u32.of(@entries.size) else panic("the page table has no blocks left")
    @entries.push(Entry { number, next: no_block })
  } else {
    @first_free = @entries[id].next
    @entries[id].number = number
  }

  if number > u32.max_value() { @do_numbers_fit = false }
  @chain(id)
  id
}

pub fn Directory.remove(edit self, id: BlockId) {
  Entry { number, next } = replace(edit @entries[id], Entry { number: unused, next: @first_free })
  @first_free = id

  bucket = @bucket_of(number)
  var before = @first_in(bucket)
  if before == id {
    @set_first(bucket, next)
  } else {
    while @entries[before].next != id { before = @entries[before].next }
    @entries[before].next = next
  }
}

// Start loading what `remove` will need, by calling these in turn a little ahead of it.
pub fn Directory.preload_entry(self, id: BlockId) { @entries.prefetch(id) }
pub fn Directory.preload_bucket(self, id: BlockId) { @buckets.prefetch(@bucket_of(@number_of(id))) }

// This chains every entry, so it's only right while none is free.
fn Directory.grow(edit self) {
  @bucket_bits += 1
  @buckets.grow_to(1 << @bucket_bits, no_block)
  @occupied = List.filled(@buckets.size / 64, u64(0))
  for id in 1..@entries.size { @chain(u32(id)) }
}

fn Directory.chain(edit self, id: BlockId) {
  bucket = @bucket_of(@entries[id].number)
  @entries[id].next = if @is_occupied(bucket) { @first_in(bucket) } else { no_block }
  @set_first(bucket, id)
}

fn Directory.set_first(edit self, bucket: Size, id: BlockId) {
  bit = u64(1) << (bucket % 64)
  if id == no_block {
    @occupied[bucket / 64] &= ~bit
  } else {
    @occupied[bucket / 64] |= bit
    @buckets[bucket] = u32.wrap(@high_bits(@entries[id].number)) | id
  }
}

inline fn Directory.is_occupied(self, bucket: Size) -> Bool {
  (@occupied[bucket / 64] >> (bucket % 64)) & 1 == 1
}

// The bucket has to be occupied.
inline fn Directory.first_in(self, bucket: Size) -> BlockId {
  u32(Int(@buckets[bucket]) & (@buckets.size - 1))
}

inline fn Directory.high_bits(self, number: Int) -> Int { number & -@buckets.size }

// Only the high bits are mixed, so a bucket and those bits determine the number. One multiplication
// isn't enough, since some strides would crowd into a few buckets.
inline fn Directory.bucket_of(self, number: Size) -> Size {
  if number < @buckets.size { return number }  // Zero would be mixed to zero.

  var mixed = u64(number >> @bucket_bits) *% mixer
  mixed = (mixed ^ (mixed >> 32)) *% mixer
  (Int(mixed >> 24) ^ number) & (@buckets.size - 1)
}
