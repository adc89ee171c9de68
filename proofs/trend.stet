// Why the running tallies stay true as gaps come and go.

part of trend

// The tally is true, except that `gap` may have won a majority without being made the leader.
spec fn Tally.is_true_but_for(self, gap: Gap, examined: [Gap]) -> Bool {
  @votes == examined.count_of(@leader) and every stride: Gap {
    stride == @leader or stride == gap or 2 * examined.count_of(stride) <= examined.size
  }
}

// A new gap adds one vote to a window, and pushes one out.
proof fn slide(before: [Gap], window: Int, gap: Gap) {
  require before.size == 32, 1 <= window <= 32
  claim every stride: Gap {
    ([gap] + before[..31])[..window].count_of(stride)
      == before[..window].count_of(stride) + Int(gap == stride) - Int(before[window - 1] == stride)
  }
}

// The new gap can't have won if it's rare, or if the leader still has a majority.
proof fn settle(tally: Tally, gap: Gap, recent: [Gap], window: Int) {
  require 0 <= window <= recent.size, tally.is_true_but_for(gap, recent[..window])
  claim if gap == tally.leader or 2 * tally.votes > window or 2 * recent.count_of(gap) <= window {
    tally.is_true_of(recent[..window])
  }
}
