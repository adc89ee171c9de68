// The buckets of the directory's hash table, each of which holds the first block of its chain.
//
// They're laid out to miss the cache as seldom as they can. Neighboring blocks get neighboring
// buckets, a bit says if a bucket is empty, and a bucket names its first block in full.

part proofs/buckets

const mixer: u64 = 0x9e37_79b9_7f4a_7c15

pub type BlockId = u32

// This id is never given out. It ends every chain.
pub const no_block: BlockId = 0

// The most is enough for four buckets to each id.
pub type BucketBits = Int where 6 <= it <= 34

// An id is in the low `bits` of its head. The bits above those are the same as in the block's
// number.
pub type Buckets { heads: List<u32>, occupied: List<u64>, pub readonly bits: BucketBits }
  claim @heads.size == 1 << @bits and 64 * @occupied.size == @heads.size
  claim every bucket in 0..@heads.size {
    if has_bit_for(@occupied, bucket) { id_in(@heads[bucket], @heads.size) != no_block }
  }

pub fn Buckets.new() -> Buckets {
  claim result.count() == 64 and result.is_empty()

  Buckets { heads: List.filled(64, no_block), occupied: [0], bits: 6 }
}

pub inline fn Buckets.count(self) -> Size { @heads.size }

pub spec fn Buckets.is_empty(self) -> Bool {
  every bucket in 0..@count() { @first(bucket) == no_block }
}

// Returns the first block in a bucket, or `no_block`.
pub spec fn Buckets.first(self, bucket: Int) -> BlockId {
  opaque
  if 0 <= bucket < @count() and has_bit_for(@occupied, bucket) {
    id_in(@heads[bucket], @count())
  } else {
    no_block
  }
}

// Whether a bucket was told that its first block has this number.
pub spec fn Buckets.is_tagged(self, bucket: Int, number: Size) -> Bool {
  opaque
  @first(bucket) != no_block
    and 0 <= bucket < @count()
    and @heads[bucket] == head_of(@first(bucket), number, @count())
}

pub inline fn Buckets.is_occupied(self, bucket: Size) -> Bool {
  proved require bucket < @count()
  claim result == (@first(bucket) != no_block)

  has_bit_at(@occupied[bucket / 64], bucket % 64)
}

pub inline fn Buckets.first_in(self, bucket: Size) -> BlockId {
  proved require bucket < @count()
  claim result == @first(bucket)

  if @is_occupied(bucket) { id_in(@heads[bucket], @count()) } else { no_block }
}

// Returns the first block in a number's bucket, if the bucket alone shows that it has that number.
// That's only right if the first block's own number has at most 32 bits.
pub inline fn Buckets.match_first(self, bucket: Size, number: Size) -> BlockId? {
  proved require bucket == bucket_of(number, @bits) and bucket < @count()
  claim if result is some(id) {
    every stored: Size {
      if @is_tagged(bucket, stored) and stored < 1 << 32 and bucket_of(stored, @bits) == bucket {
        stored == number and id == @first(bucket)
      }
    }
  }

  prove every stored: Size {
    if @is_tagged(bucket, stored) and stored < 1 << 32 and bucket_of(stored, @bits) == bucket {
      spec first = Int(@heads[bucket]) ^ (number & -@count())
      if first < @count() { first == @first(bucket) and stored == number }
    }
  } by {
    head_names_its_block(@first(bucket), stored, number, @bits)
  }

  first = Int(@heads[bucket]) ^ (number & -@count())
  if first >= @count() { return none }
  u32(first)
}

pub fn Buckets.set_first(edit self, bucket: Size, id: BlockId, number: Size) {
  proved require bucket < @count() and no_block < id < @count()
  claim @bits == old @bits and @first(bucket) == id and @is_tagged(bucket, number)
  claim @is_same_except(old self, bucket)

  // Without these steps the search is so long that an importer's release may give it up.
  proof head_holds_its_id(id, number, @bits)
  proof setting_a_bit(@occupied[bucket / 64], bucket % 64)
  @heads[bucket] = head_of(id, number, @heads.size)
  @occupied[bucket / 64] |= u64(1) << (bucket % 64)
}

pub fn Buckets.clear(edit self, bucket: Size) {
  proved require bucket < @count()
  claim @bits == old @bits and @first(bucket) == no_block
  claim @is_same_except(old self, bucket)

  @occupied[bucket / 64] &= ~(u64(1) << (bucket % 64))
}

// Leaves twice as many buckets, which are all empty.
pub fn Buckets.double(edit self) {
  proved require @bits < 34
  claim @count() == 2 * (old self).count() and @is_empty()

  @bits += 1
  @heads.grow_to(1 << @bits, no_block)
  @occupied = List.filled(@heads.size / 64, u64(0))
}

pub inline fn Buckets.preload(self, bucket: Size) { @heads.prefetch(bucket) }

pub spec fn Buckets.is_same_except(self, before: Buckets, changed: Int) -> Bool {
  (every bucket: Int { bucket == changed or @first(bucket) == before.first(bucket) })
    and every bucket: Int {
      every number: Size {
        bucket == changed or @is_tagged(bucket, number) == before.is_tagged(bucket, number)
      }
    }
}

// Only the high bits are mixed, so a bucket and those bits determine the number.
pub inline fn bucket_of(number: Size, bits: BucketBits) -> Size {
  claim result < 1 << bits

  if number < 1 << bits { return number }  // Zero would be mixed to zero.
  (mixed(number >> bits) ^ number) & ((1 << bits) - 1)
}

// One multiplication isn't enough, since some strides would crowd into a few buckets.
inline fn mixed(high: Size) -> Size {
  once = u64(high) *% mixer
  Int(((once ^ (once >> 32)) *% mixer) >> 24)
}

inline fn head_of(id: BlockId, number: Size, count: Size) -> u32 { u32.wrap(number & -count) | id }

inline fn id_in(head: u32, count: Size) -> BlockId { u32(Int(head) & (count - 1)) }

inline fn has_bit_at(word: u64, at: Int) -> Bool { (word >> at) & 1 == 1 }

spec fn has_bit_for(words: [u64], at: Int) -> Bool {
  0 <= at < 64 * words.size and has_bit_at(words[at / 64], at % 64)
}
