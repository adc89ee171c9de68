// What it means for the directory's chains to be right.
//
// An id gets the highest rank so far whenever it's put first in a chain. So a chain is right if it
// goes through all of its ids in falling order of rank, and that also shows that it ends.

part of directory

// The free list counts as one more chain.
const free_chain = -1

// `no_block` has rank 0, which is below every other id's.
spec data Order { ranks: List<Int>, latest: Int }

spec fn Order.with_first(self, id: Int) -> Order {
  Order {
    ranks: if 0 <= id < @ranks.size {
      @ranks.with_item_at(id, @latest + 1)
    } else {
      @ranks + [@latest + 1]
    },
    latest: @latest + 1,
  }
}

spec fn Order.is_strict(self) -> Bool {
  @ranks.size > 0
    and @ranks[0] == 0
    and (every id in 0..@ranks.size { 0 <= @ranks[id] <= @latest })
    and every a in 0..@ranks.size {
      every b in 0..@ranks.size {
        if @ranks[a] == @ranks[b] { a == b }
      }
    }
}

spec fn chain_of(number: Int, bits: BucketBits) -> Int {
  opaque

  claim if 0 <= number <= 1 << 56 { 0 <= result < 1 << bits } else { result == free_chain }

  if 0 <= number <= 1 << 56 { bucket_of(number, bits) } else { free_chain }
}

// Whether the first `count` entries are all in the chains that they belong to.
spec fn is_chained(
  entries: [Entry],
  count: Int,
  buckets: Buckets,
  first_free: Int,
  order: Order,
) -> Bool {
  order.is_strict()
    and are_links_in_order(entries, count, buckets.bits, order)
    and are_heads_right(entries, count, buckets, first_free, order)
}

// Each entry is followed by the next in rank of those in its chain.
spec fn are_links_in_order(entries: [Entry], count: Int, bits: BucketBits, order: Order) -> Bool {
  order.ranks.size == count <= entries.size
    and (every id in 1..count {
      next = entries[id].next
      next < count
        and order.ranks[next] < order.ranks[id]
        and (next == no_block
          or chain_of(entries[next].number, bits) == chain_of(entries[id].number, bits))
    })
    and every id in 1..count {
      every other in 1..count {
        if chain_of(entries[other].number, bits) == chain_of(entries[id].number, bits)
            and order.ranks[other] < order.ranks[id] {
          order.ranks[other] <= order.ranks[entries[id].next]
        }
      }
    }
}

// Each chain begins with its highest rank.
spec fn are_heads_right(
  entries: [Entry],
  count: Int,
  buckets: Buckets,
  first_free: Int,
  order: Order,
) -> Bool {
  order.ranks.size == count <= entries.size
    and 0 <= first_free < count
    and entries[first_free].number == unused
    and (every bucket in 0..buckets.count() {
      first = buckets.first(bucket)
      first < count
        and if first != no_block {
          chain_of(entries[first].number, buckets.bits) == bucket
            and buckets.is_tagged(bucket, entries[first].number)
        }
    })
    and every id in 1..count {
      chain = chain_of(entries[id].number, buckets.bits)
      order.ranks[id]
        <= order.ranks[if chain == free_chain { first_free } else { buckets.first(chain) }]
    }
}

// Whether two blocks are in the same chain, in this order.
spec fn Directory.is_ahead_of(self, earlier: Int, later: Int) -> Bool {
  0 < earlier < @entries.size
    and 0 < later < @entries.size
    and chain_of(@entries[earlier].number, @buckets.bits)
      == chain_of(@entries[later].number, @buckets.bits)
    and @order.ranks[later] < @order.ranks[earlier]
}

spec fn count_up_to(ranks: [Int], highest: Int) -> Int { ranks.count(rank => rank <= highest) }

proof fn going_down(ranks: [Int], from: Int, to: Int) {
  require 0 <= from < ranks.size, 0 <= to < ranks.size, ranks[to] < ranks[from]
  claim 1 <= count_up_to(ranks, ranks[to]) < count_up_to(ranks, ranks[from])
}
