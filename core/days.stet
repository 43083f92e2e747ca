// Tallies each day's sales, to find the month's busiest day.

import ./plan { Month }

// A refund for yesterday's sale can make today's negative.
pub type Growth = Int where -(1 << 56) <= it <= 1 << 56

// A day's sales are what the count for sales grew by, in bytes.
pub data DailySales {
  today_ends_at: Moment? = none,  // It's none until a day begins.
  today: Growth = 0,
  busiest_before_today: Size = 0,
}

pub fn DailySales.busiest(self) -> Size { max(@busiest_before_today, @today) }

// Starts a new day if this one has ended. It never goes back to an earlier day, or a clock that was
// reset and then corrected would split a busy day into two quiet ones.
pub fn DailySales.advance(edit self, month: Month, now: Moment) {
  claim @busiest() == (old self).busiest()

  if @today_ends_at is some(end) and now < end { return }
  today_ends_at = month.end - 24h * (month.days_left(now) - 1)
  self = DailySales { today_ends_at, busiest_before_today: @busiest() }
}

// Moves today's end as far as the month's has moved. A checkpoint that was mended after a wrong
// clock may have a day of a later month, which would never end, so that one ends here.
pub fn DailySales.align(self, saved: Month, month: Month) -> DailySales {
  claim result.busiest() == @busiest()

  if @today_ends_at is some(end) and end <= saved.end {
    DailySales { ..self, today_ends_at: end + (month.end - saved.end) }
  } else {
    DailySales { busiest_before_today: @busiest() }
  }
}
