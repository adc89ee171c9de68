// Decides how far ahead of its scan a stream may guess, from what became of its earlier guesses.

// Each new scan may look this far ahead over pages that are all here, so it bounds a call's time.
const longest_reach = 4096

// `pages` is how many guesses may be ahead of the scan. `credit` counts toward the next one.
pub type Reach {
  pub readonly pages: Size,
  pub readonly limit: Size,
  credit: Size,
  pub readonly trial_price: TrialPrice = 8,
} where pages <= limit
  claim @pages <= @limit <= 4096
  claim every method except [note_unguessed] { @trial_price == old @trial_price }

// Once the reach has been withdrawn, this many faults along a stride earn one trial guess. It's 8
// and 7 by turns. With just one number, every trial could fall on the last page of a record.
pub type TrialPrice = Int where 7 <= it <= 8

pub fn Reach.new(max_reach: Size) -> Reach {
  claim result.limit == min(max_reach, 4096) and result.trial_price == 8

  limit = min(max_reach, longest_reach)
  Reach { pages: min(1, limit), limit, credit: 0 }
}

// A guess was right but late, so the reach is too short for the link.
pub fn Reach.widen(edit self) {
  claim @pages == min(old @pages + 1, @limit) and @credit == 0

  if @pages < @limit { @pages += 1 }
  @credit = 0
}

// A guess was right and in time. More reach would only be a margin, and it's all wasted when the
// scan ends, so it takes a whole reach of these to add one page.
pub fn Reach.reward(edit self) {
  claim @has_earned(old self, old @pages)

  @earn(@pages)
}

// Guesses went unused.
pub fn Reach.narrow(edit self) {
  claim @pages == old @pages / 2 and @credit == 0

  @pages /= 2
  @credit = 0
}

// The stream had a fault along its stride, on a page that wasn't guessed. Without a trial now and
// then, a reach of zero could never recover.
pub fn Reach.note_unguessed(edit self) {
  claim if old @pages == 0 { @has_neared_trial(old self) } else { self == old self }

  if @pages > 0 { return }
  @earn(@trial_price)
  if @pages > 0 {
    @trial_price = if @trial_price == 8 { 7 } else { 8 }
  }
}

// Whether this is one step on from `before` toward a trial. If it earned one, the next has the
// other price.
pub spec fn Reach.has_neared_trial(self, before: Reach) -> Bool {
  @has_earned(before, before.trial_price) and (@trial_price != before.trial_price) == (@pages > 0)
}

// Whether this is one step on from `before`, of the `price` steps that add a page.
pub spec fn Reach.has_earned(self, before: Reach, price: Int) -> Bool {
  @limit == before.limit
    and if before.credit + 1 >= price {
      @pages == min(before.pages + 1, @limit) and @credit == 0
    } else {
      @pages == before.pages and @credit == before.credit + 1
    }
}

// This has no branch, since it would be hard to predict.
inline fn Reach.earn(edit self, price: Size) {
  is_paid = @credit + 1 >= price
  @pages += Int(is_paid & (@pages < @limit))
  @credit = (@credit + 1) * Int(not is_paid)
}
