// A simulated link to the remote machine, and its clock. Times are in nanoseconds, since a fast
// link sends a page in less than the microsecond that a Duration counts.
//
// The link sends one page at a time, but several can be in flight. A real fault books the link's
// next free turn at once, so its queue is just `free_at`. A guess can't book anything, and is only
// sent at a moment when the link is idle.

// The clock starts at 0, and has room for 146 years.
pub type Time = Int where 0 <= it <= 1 << 62

// How long the link is busy with one page.
pub type TransferTime = u32 where it >= 1

pub data Trip { sent_at: Int, arrives_at: Int }

pub type Link { transfer: TransferTime, latency: u32, pub readonly now: Time, free_at: Int }

// A page arrives `latency` after the link has finished sending it.
pub fn Link.new(transfer: TransferTime, latency: u32) -> Link {
  Link { transfer, latency, now: 0, free_at: 0 }
}

// Returns the first moment from now on at which nothing is being sent or is queued.
pub fn Link.idle_at(self) -> Int { max(@now, @free_at) }

pub fn Link.wait_until(edit self, time: Time) {
  require time >= @now

  @now = time
}

pub fn Link.queue_fault(edit self) -> Trip { @book() }

pub fn Link.send_guess(edit self) -> Trip {
  require @idle_at() == @now

  @book()
}

fn Link.book(edit self) -> Trip {
  sent_at = @idle_at()
  @free_at = sent_at + @transfer
  Trip { sent_at, arrives_at: @free_at + @latency }
}
