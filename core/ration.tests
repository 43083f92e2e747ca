import ./meter { Usage }
import ./plan { Month, Plan }

const start = Moment.epoch()

// A month of 30 days, with 1000 bytes for heartbeats.
fn meter_with(sales: Size, other: Size) -> Meter {
  month = Month { start, end: start + 24h * 30 }
  Meter.new(Plan { allowance: 100_000, reserve: 10_000 }, month, Usage { sales, other })
}

fn projected_after(elapsed: Duration) -> Int { project(meter_with(0, 0), 1000, start + elapsed) }

test projected_after {
  -1h   => 30_000
  0s    => 30_000
  24h   => 30_000
  240h  => 3000
  719h  => 1002
  720h  => 1000
  9000h => 1000
}

fn refusal_on_day(day: Int, sales: Size, other: Size, class: Class, cost: Size) -> Wait? {
  refusal(meter_with(sales, other), class, cost, start + 24h * day)
}

test refusal_on_day {
  10, 0, 0, :bulk, 1                => :broadband_only
  // A third of the way through the month, the office may bring it to a third of 90,000.
  10, 0, 20_000, :office, 10_000    => none
  10, 0, 20_000, :office, 10_001    => :over_pace
  11, 0, 20_000, :office, 10_001    => none
  // Sales count toward that pace too.
  10, 5000, 15_000, :office, 10_000 => none
  10, 5000, 15_000, :office, 10_001 => :over_pace
  // Orders ignore the pace, but leave the reserve and the heartbeats' share.
  10, 0, 20_000, :orders, 69_000    => none
  10, 0, 20_000, :orders, 69_001    => :held_back
  30, 0, 20_000, :office, 69_001    => :held_back
  // These sales are on course to need 40,000 more.
  10, 20_000, 0, :orders, 39_000    => none
  10, 20_000, 0, :orders, 39_001    => :held_back
  10, 0, 90_000, :sales, 10_000     => none
  10, 0, 90_000, :sales, 10_001     => :allowance_spent
}

test "every account's bytes count toward the month's pace" {
  used = each(Usage { heartbeats: 500 }, Usage { stray: 500 })
  books = Meter.new(meter_with(0, 0).plan, meter_with(0, 0).month, used)
  expect refusal(books, :office, 29_500, start + 240h) is none
  expect refusal(books, :office, 29_501, start + 240h) == :over_pace
}

// A router that resumes on a smaller plan can find itself there.
test "heartbeats that are past their share don't shrink the reserve" {
  books = Meter.new(meter_with(0, 0).plan, meter_with(0, 0).month, Usage { heartbeats: 5000 })
  expect refusal(books, :orders, 85_000, start) is none
  expect refusal(books, :orders, 85_001, start) == :held_back
}

test "what a class may send, a more important one may too" (
  day: u8,
  sales: u16,
  other: u16,
  cost: u16,
) {
  may_send = Class.all.map(class => refusal_on_day(day % 31, sales, other, class, cost) is none)
  expect may_send.reversed().is_sorted()
}
