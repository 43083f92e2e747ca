// Notices when sales ask a link for replies, and nothing at all comes back.

import ./timing { round_trip_limit }

// Fewer than this may just have been unlucky.
const telling_sales = 3

pub type SaleCount = Int where 0 <= it <= telling_sales

// It starts anew with each answer.
pub type Silence {
  pub readonly sales: SaleCount = 0,
  pub readonly since: Moment? = none,  // When the third of them went out.
}
  claim (@since is none) == (@sales < telling_sales)

pub fn Silence.new() -> Silence { Silence {} }

pub fn Silence.record_sale(edit self, now: Moment) {
  if @sales == telling_sales { return }
  @sales += 1
  if @sales == telling_sales { @since = now }
}

// Whether even the slowest reply would have come by now. A clock that's set back starts the wait
// again: to end it early, as `is_recent` does, would condemn a link whose replies are on their way.
pub fn Silence.has_lasted(edit self, now: Moment) -> Bool {
  since = @since else return false
  @since = min(since, now)
  now - since >= round_trip_limit
}
