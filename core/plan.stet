// The cellular contract, and its billing months.

import time

pub const longest_month = 24h * 31

// Amounts are in bytes, and cover both directions together.
pub data Plan {
  allowance: Size,
  reserve: Size,              // The last part of the allowance, which only sales may spend.
  billing_day: time.Day = 1,  // A month that's too short for this day renews on its last one.
  utc_offset: Duration = 0s,  // Of the midnight at which the carrier renews the allowance.
  packet_overhead: u8 = 28,   // What's billed on top of each frame. This default is IPv4 and UDP.
} where reserve <= allowance and -24h < utc_offset < 24h

pub type UtcOffset = Duration where -24h < it < 24h

// It includes its start, and not its end.
pub data Month { start: Moment, end: Moment } where start < end and end - start <= longest_month

// Today counts as a whole day. A clock that's before the month leaves all of its days.
pub fn Month.days_left(self, now: Moment) -> Int {
  claim 0 <= result <= 31
  claim if @start <= now < @end { 24h * (result - 1) < @end - now <= 24h * result }

  if now >= @end { 0 } else { (@end - max(now, @start) - 1us) / 24h + 1 }
}

// The most that heartbeats and their echoes may spend in a month.
pub fn Plan.heartbeat_share(self) -> Size { @allowance / 100 }

// What the carrier bills for one frame.
pub fn Plan.cost(self, frame_size: Size) -> Int { frame_size + @packet_overhead }

// Returns none if the month isn't within the years 0 to 9999, which means that the clock is wrong.
pub fn Plan.month_at(self, now: Moment) -> Month? {
  claim if result is some(month) { month.start <= now < month.end }

  today = time.date(now + @utc_offset)
  first = if today.is_before(today.with_day(@billing_day)) { -1 } else { 0 }
  start = try @renewal(today, first)
  end = try @renewal(today, first + 1)
  if start <= now < end { Month { start, end } } else { none }
}

// Moves a saved month to this plan's midnights. That's exact if the saved offset tells its dates,
// and a guess otherwise. A new billing day doesn't move the month's end, since only the carrier
// knows when it takes effect.
pub fn Plan.align(self, saved: Month, saved_offset: UtcOffset? = none) -> Month {
  claim if saved_offset is some(offset) and saved.ends_at_midnight(offset) {
    result.start + @utc_offset == saved.start + offset
      and result.end + @utc_offset == saved.end + offset
  } else {
    -24h < result.end - saved.end < 24h
  }

  if saved_offset is some(offset) and saved.ends_at_midnight(offset) {
    saved.on_same_dates(offset, @utc_offset)
  } else {
    @guess_dates(saved)
  }
}

fn Month.on_same_dates(self, old_offset: UtcOffset, new_offset: UtcOffset) -> Month {
  shift = old_offset - new_offset
  Month { start: @start + shift, end: @end + shift }
}

// An old checkpoint has no offset, and a mended one may have the wrong one. So this takes the
// plan's own month, unless that ends a day or more from the saved one.
fn Plan.guess_dates(self, saved: Month) -> Month {
  month = @month_at(saved.start + (saved.end - saved.start) / 2) else return saved
  if (month.end - saved.end).abs() < 24h { month } else { saved }
}

fn Month.ends_at_midnight(self, offset: UtcOffset) -> Bool {
  spec local = (@end + offset).micros()

  claim result == (local % 24h.micros() == 0 and time.min_millis <= local / 1000 <= time.max_millis)

  time.date(@end + offset).start_of_day() == @end + offset
}

fn Plan.renewal(self, today: time.Date, months_ahead: Int) -> Moment? {
  date = try today.plus_months(months_ahead)
  date.with_day(@billing_day).start_of_day() - @utc_offset
}
