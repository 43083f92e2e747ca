// Projects the month's use, and decides which classes of traffic may spend the allowance.

import ./meter { Account, Meter }
import ./traffic { Class }

// A month's first hours say little about its pace, so they're spread over a whole day.
const shortest_sample = 24h

// Why a packet has to wait.
pub type Wait =
  | broadband_only  // Its class never moves to cellular.
  | allowance_spent
  | held_back  // What's left is needed for sales and heartbeats.
  | over_pace  // At this pace, the month would end in the reserve.
  | cellular_down

pub table account_of(class: Class) -> Account {
  :sales                      => :sales
  :orders or :office or :bulk => :other
}

// What these bytes would grow to by the month's end, at the pace of the month so far.
pub fn project(meter: Meter, bytes: Int, now: Moment) -> Int {
  elapsed = max(now - meter.month.start, shortest_sample)
  remaining = (meter.month.end - meter.month.start - elapsed).micros()
  if remaining <= 0 { return bytes }
  bytes + (bytes.mul_div(remaining, elapsed.micros(), :ceiling) else panic("a month is too long"))
}

// What other traffic has to leave alone. It's more than the reserve if sales would need more, at
// the month's pace or with each day like its busiest, and has room for the rest of its heartbeats.
pub fn held_back(meter: Meter, now: Moment) -> Int {
  claim result >= meter.plan.reserve

  at_this_pace = project(meter, meter.used.sales, now) - meter.used.sales
  at_busiest = meter.daily_sales.busiest() * meter.month.days_left(now)
  max(meter.plan.reserve, max(at_this_pace, at_busiest)) + max(meter.heartbeats_left(), 0)
}

// Returns none if a packet that costs this much may move to cellular.
pub fn refusal(meter: Meter, class: Class, cost: Size, now: Moment) -> Wait? {
  claim if class == :bulk { result is not none }
  claim if class == :sales { (result is none) == (cost <= meter.left()) }

  if class == :bulk { return :broadband_only }
  if cost > meter.left() { return :allowance_spent }
  if class == :sales { return none }
  if meter.left() - cost < held_back(meter, now) { return :held_back }
  if class == :orders { return none }
  projected = project(meter, meter.used.total() + cost, now)
  if projected > meter.plan.allowance - meter.plan.reserve { :over_pace } else { none }
}
