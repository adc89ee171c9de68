// A simulated link to the remote machine, and its clock. Times are in nanoseconds, since a fast
// link sends a page in less than the microsecond that a Duration counts.
//
// The link sends one page at a time, but several can be in flight. A real fault books the link's
// next free turn at once, so its queue is just `free_at`. A guess can't book anything, and is only
// sent at a moment when the link is idle.

// The clock starts at 0, and has room for 146 years.
pub type Time = Int where 0 <= it <= 1 << 62

// How long the link is busy with one page.
pub type TransferTime = u32 where it >= 1

pub data Trip { sent_at: Int, arrives_at: Int }

pub type Link {
  pub readonly transfer: TransferTime,
  pub readonly latency: u32,
  pub readonly now: Time,
  free_at: Int,
  fault_times: ProofOnly<List<Int>> = proof_only([]),  // When each real fault so far is sent.
}
  claim every sent_at in @fault_times { sent_at + @transfer <= @free_at }

  // Whatever holds the link up for more than one page is a real fault.
  claim @free_at <= @now + @transfer or @fault_times.has(@free_at - @transfer)

// A page arrives `latency` after the link has finished sending it.
pub fn Link.new(transfer: TransferTime, latency: u32) -> Link {
  Link { transfer, latency, now: 0, free_at: 0 }
}

// Returns the first moment from now on at which nothing is being sent or is queued.
pub fn Link.idle_at(self) -> Int { max(@now, @free_at) }

// No page that has been sent or queued arrives later than this.
pub spec fn Link.last_arrival(self) -> Int { @free_at + @latency }

pub fn Link.wait_until(edit self, time: Time) {
  proved require time >= @now

  @now = time
}

pub fn Link.queue_fault(edit self) -> Trip {
  claim @fault_times == old @fault_times + [result.sent_at]
  claim result.arrives_at == @last_arrival() > max((old self).last_arrival(), @now)
  claim result.sent_at == (old self).idle_at()
    and result.arrives_at == result.sent_at + @transfer + @latency

  // It waits only for an earlier fault, or for one page that was already being sent.
  claim result.sent_at <= @now + @transfer or (old @fault_times).has(result.sent_at - @transfer)

  trip = @trip_from(@idle_at())
  @free_at = trip.sent_at + @transfer
  @fault_times = proof_only(@fault_times + [trip.sent_at])
  trip
}

pub fn Link.send_guess(edit self) -> Trip {
  proved require @idle_at() == @now

  // Every real fault so far has been sent in full, and the guess books nothing in advance.
  claim every sent_at in @fault_times { sent_at + @transfer <= result.sent_at }
  claim result.sent_at == @now and @idle_at() == @now + @transfer
  claim result.arrives_at == @last_arrival() > max((old self).last_arrival(), @now)
  claim result.arrives_at == result.sent_at + @transfer + @latency

  trip = @trip_from(@now)
  @free_at = trip.sent_at + @transfer
  trip
}

fn Link.trip_from(self, sent_at: Int) -> Trip {
  arrives_at = sent_at.checked_add(Int(@transfer) + @latency)
  Trip { sent_at, arrives_at: arrives_at else panic("the link is booked for more than 146 years") }
}
