// Counts a month's cellular bytes and each day's sales, and refuses any bytes that would break one
// of the plan's limits.

import ./days { DailySales }
import ./plan { Month, Plan }
import ./timing { transit_limit }

pub type Account = sales | other | heartbeats

// Billed bytes, with their headers. Stray ones arrived without having been asked for.
pub data Usage { sales: Size = 0, other: Size = 0, heartbeats: Size = 0, stray: Size = 0 }

pub fn Usage.total(self) -> Int {
  claim result == @sales + @other + @heartbeats + @stray  // The limits' claims all rest on this.

  @sales + @other + @heartbeats + @stray
}

internal fn Usage.of(self, account: Account) -> Size {
  match account {
    :sales => @sales
    :other => @other
    :heartbeats => @heartbeats
  }
}

fn Usage.add(edit self, account: Account, bytes: Int) {
  match account {
    :sales => @sales += bytes
    :other => @other += bytes
    :heartbeats => @heartbeats += bytes
  }
}

pub type Meter {
  pub readonly plan: Plan,
  pub readonly month: Month,
  pub readonly used: Usage,
  // The part of `used` that might only be billed next month. It opens that month.
  pub readonly carried: Usage,
  pub readonly daily_sales: DailySales,
}
  // The day began with a count that was in range, so no refund can make today's sales overflow.
  claim @used.sales - @daily_sales.today <= 1 << 56

  // Today's sales move with the count for sales, and only `advance` ends a day.
  claim every method except [advance] {
    before = old @daily_sales
    @daily_sales.today - before.today == @used.sales - old @used.sales
      and @daily_sales == DailySales { ..before, today: @daily_sales.today }
  }

pub fn Meter.new(
  plan: Plan,
  month: Month,
  used: Usage = Usage {},
  carried: Usage = Usage {},
  daily_sales: DailySales = DailySales {},
) -> Meter {
  require used.sales - daily_sales.today <= 1 << 56

  Meter { plan, month, used, carried, daily_sales }
}

// This is negative if stray bytes have overrun the allowance.
pub fn Meter.left(self) -> Int { @plan.allowance - @used.total() }

pub fn Meter.can_spend(self, account: Account, bytes: Size) -> Bool {
  match account {
    :sales => bytes <= @left()
    :other => bytes <= @left() - @plan.reserve
    :heartbeats => bytes <= min(@left() - @plan.reserve, @heartbeats_left())
  }
}

pub fn Meter.heartbeats_left(self) -> Int { @plan.heartbeat_share() - @used.heartbeats }

// Counts the bytes, or returns false if they mustn't be sent.
pub fn Meter.spend(edit self, account: Account, bytes: Size) -> Bool {
  claim @used.total() == old @used.total() + if result { bytes } else { 0 }
  claim if result { @used.total() <= @plan.allowance }
  claim if result and account != :sales { @plan.allowance - @used.total() >= @plan.reserve }
  claim if result and account == :heartbeats { 100 * @used.heartbeats <= @plan.allowance }
  claim if account == :sales and old @used.total() + bytes <= @plan.allowance { result }

  if not @can_spend(account, bytes) { return false }
  @count(account, bytes)
  true
}

// Gives back bytes that were paid for in advance, and are now known not to have been sent.
pub fn Meter.refund(edit self, account: Account, bytes: Size) {
  require bytes <= @used.of(account)

  @count(account, -bytes)
}

// Every change to an account goes through here, so today's sales keep in step with the month's.
fn Meter.count(edit self, account: Account, bytes: Int) {
  @used.add(account, bytes)
  if account == :sales { @daily_sales.today += bytes }
}

pub fn Meter.count_stray(edit self, bytes: Size) { @used.stray += bytes }

// Has bytes that were spent this month count in the next one too.
pub fn Meter.carry(edit self, account: Account, bytes: Size) { @carried.add(account, bytes) }

// The carrier may bill a frame that's sent now when it arrives, which may be in the next month.
pub fn Meter.carry_if_late(edit self, account: Account, frame_size: Size, now: Moment) {
  if now + transit_limit >= @month.end { @carry(account, @plan.cost(frame_size)) }
}

pub fn Meter.cancel_carry(edit self, account: Account, bytes: Size) {
  require bytes <= @carried.of(account)

  @carried.add(account, -bytes)
}

// Starts a new day or month if this one has ended, and returns whether the month is new. It never
// goes back to an earlier month, or a clock that was reset and then corrected would bring a second
// allowance.
pub fn Meter.advance(edit self, now: Moment) -> Bool {
  claim if result { now >= old @month.end and @month.start <= now < @month.end }
  claim if result {
    @used == old @carried
  } else {
    self == Meter { ..old self, daily_sales: @daily_sales }
  }

  claim @daily_sales.busiest() == if result { 0 } else { (old @daily_sales).busiest() }

  has_ended = now >= @month.end
  if has_ended {
    month = @plan.month_at(now) else return false
    self = Meter.new(@plan, month, used: @carried)
  }

  @daily_sales.advance(@month, now)
  has_ended
}
