// Gives a small id to each block of pages that's in use, and finds it by the block's number.
//
// It's a chained hash table, whose buckets answer most lookups without reading an entry.

part proofs/directory

import ./buckets { BlockId, BucketBits, Buckets, bucket_of, no_block }

const unused = -1

// `next` is the next block in the same bucket, or in the free list.
type Entry { number: Int, next: BlockId } where unused <= number <= 1 << 56

// There are at least four times as many buckets as entries, so an id fits in a bucket.
pub type Directory {
  entries: List<Entry>,
  buckets: Buckets,
  do_numbers_fit: Bool = true,  // Whether every number so far has had at most 32 bits.
  first_free: BlockId = no_block,
  order: ProofOnly<Order>,
}
  claim 1 <= @entries.size <= 1 << 32 and 4 * @entries.size <= @buckets.count()
  claim @entries[no_block].number == unused
  claim are_numbers_distinct(@entries)
  claim if @do_numbers_fit {
    every id in 0..@entries.size { @entries[id].number < 1 << 32 }
  }
  claim is_chained(@entries, @entries.size, @buckets, @first_free, @order)

pub fn Directory.new() -> Directory {
  claim result.id_count() == 1

  Directory {
    entries: [Entry { number: unused, next: no_block }],
    buckets: Buckets.new(),
    order: proof_only(Order { ranks: [0], latest: 0 }),
  }
}

// Every id is less than this.
pub spec fn Directory.id_count(self) -> Int { @entries.size }

// Whether this id is in use for the block with this number.
pub inline fn Directory.names(self, id: BlockId, number: Size) -> Bool {
  claim result == (@number_at(id) == number)

  id < @entries.size and @entries[id].number == number
}

// Returns the id of the block with this number, or `no_block`.
pub spec fn Directory.id_of(self, number: Size) -> BlockId {
  opaque

  claim result == no_block or @number_at(result) == number
  claim every id: Int {
    if @number_at(id) == number { id == result }
  }

  u32(@entries.find_where(entry => entry.number == number) else 0)
}

// It's negative if the id isn't in use.
pub spec fn Directory.number_at(self, id: Int) -> Int {
  if 0 <= id < @entries.size { @entries[id].number } else { unused }
}

// Returns `no_block` if the block isn't in use.
pub inline fn Directory.find(self, number: Size) -> BlockId {
  claim result == @id_of(number)

  bucket = bucket_of(number, @buckets.bits)
  prove chain_of(number, @buckets.bits) == bucket
  if not @buckets.is_occupied(bucket) { return no_block }
  spec first = @buckets.first(bucket)
  prove @buckets.is_tagged(bucket, @entries[first].number)
    and bucket_of(@entries[first].number, @buckets.bits) == bucket
  if @buckets.match_first(bucket, number) is some(id) and @do_numbers_fit { return id }

  // No chain has more blocks than there are entries. An importer's `stet check` can see from that
  // bound that the loop ends, where it couldn't from the ranks.
  var id = @buckets.first_in(bucket)
  for passed in 0..@entries.size {
    invariant id < @entries.size
      and (id == no_block or chain_of(@entries[id].number, @buckets.bits) == bucket)
    invariant every other in 1..@entries.size {
      if @entries[other].number == number { @order.ranks[other] <= @order.ranks[id] }
    }

    invariant 1 <= count_up_to(@order.ranks, @order.ranks[id]) <= @entries.size - passed

    if id == no_block or @entries[id].number == number { return id }
    proof going_down(@order.ranks, id, @entries[id].next)
    id = @entries[id].next
  }

  never
}

pub inline fn Directory.number_of(self, id: BlockId) -> Int {
  proved require id < @id_count()

  @entries[id].number
}

// Adds a block that isn't in use. It gets the id that was freed last, or else the lowest new one.
pub fn Directory.add(edit self, number: Size) -> BlockId {
  proved require @id_of(number) == no_block
  claim result != no_block and (old self).number_at(result) < 0 and @number_at(result) == number
  claim result <= (old self).id_count() and @id_count() == max((old self).id_count(), result + 1)
  claim every id: Int { id == result or @number_at(id) == (old self).number_at(id) }

  var id = @first_free
  if id == no_block {
    id = u32.of(@entries.size) else panic("the page table has no blocks left")
    if 4 * @entries.size == @buckets.count() { @grow() }
    @entries.push(Entry { number, next: no_block })
  } else {
    @first_free = @entries[id].next
    @entries[id].number = number
  }

  if number > u32.max_value() { @do_numbers_fit = false }
  chain(edit @entries, edit @buckets, id)
  @order = proof_only(@order.with_first(id))
  prove chain_of(number, @buckets.bits) == bucket_of(number, @buckets.bits)
  prove @order.is_strict()
  prove are_links_in_order(@entries, @entries.size, @buckets.bits, @order)
  id
}

pub fn Directory.remove(edit self, id: BlockId) {
  proved require @number_at(id) >= 0
  claim @number_at(id) < 0 and @id_count() == (old self).id_count()
  claim every other: Int {
    other == id or @number_at(other) == (old self).number_at(other)
  }

  Entry { number, next } = @entries[id]
  bucket = bucket_of(number, @buckets.bits)
  first = @buckets.first_in(bucket)
  if first != id {
    before = @find_before(id, first)
    @entries[before].next = next
  } else if next == no_block {
    @buckets.clear(bucket)
  } else {
    @buckets.set_first(bucket, next, @entries[next].number)
  }

  @entries[id] = Entry { number: unused, next: @first_free }
  @first_free = id
  @order = proof_only(@order.with_first(id))
}

// Returns the block whose `next` is this id, starting from an earlier one in its chain.
inline fn Directory.find_before(self, id: BlockId, start: BlockId) -> BlockId {
  proved require @is_ahead_of(start, id)
  claim @is_ahead_of(result, id) and @entries[result].next == id

  // This has the same bound as the loop in `find`, for the same reason.
  var before = start
  for passed in 0..@entries.size {
    invariant @is_ahead_of(before, id)  // So the chain can't end before it comes to the id.
    invariant 1 <= count_up_to(@order.ranks, @order.ranks[before]) <= @entries.size - passed

    if @entries[before].next == id { return before }
    proof going_down(@order.ranks, before, @entries[before].next)
    before = @entries[before].next
  }

  never
}

// Start loading what `remove` will need, by calling these in turn a little ahead of it.
pub fn Directory.preload_entry(self, id: BlockId) { @entries.prefetch(id) }

pub fn Directory.preload_bucket(self, id: BlockId) {
  proved require @number_at(id) >= 0

  @buckets.preload(bucket_of(@number_of(id), @buckets.bits))
}

// This chains every entry, so it's only right while none is free.
fn Directory.grow(edit self) {
  proved require @first_free == no_block and @buckets.bits < 34
  claim @buckets.count() == 2 * (old @buckets).count() and @first_free == no_block
  claim @entries.size == old @entries.size and @do_numbers_fit == old @do_numbers_fit
  claim every id in 0..@entries.size { @entries[id].number == (old @entries)[id].number }

  prove every id in 1..@entries.size { @entries[id].number >= 0 }
  @buckets.double()
  @order = proof_only(Order { ranks: [0], latest: 0 })
  for id in 1..@entries.size {
    invariant every other in 0..@entries.size {
      @entries[other].number == (old @entries)[other].number
    }

    invariant is_chained(@entries, id, @buckets, no_block, @order)

    chain(edit @entries, edit @buckets, u32(id))
    @order = proof_only(@order.with_first(id))
  }
}

// Puts a block first in its bucket.
inline fn chain(edit entries: List<Entry>, edit buckets: Buckets, id: BlockId) {
  proved require no_block < id < entries.size <= buckets.count() and entries[id].number >= 0

  number = entries[id].number
  bucket = bucket_of(number, buckets.bits)
  entries[id].next = buckets.first_in(bucket)
  buckets.set_first(bucket, id, number)
}

spec fn are_numbers_distinct(entries: [Entry]) -> Bool {
  every a in 0..entries.size {
    every b in 0..entries.size {
      if entries[a].number == entries[b].number >= 0 { a == b }
    }
  }
}
