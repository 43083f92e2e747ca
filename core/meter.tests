const small_plan = Plan { allowance: 10_000, reserve: 3000 }
const now = Moment.from_seconds(1_800_000_000)

fn fresh() -> Meter {
  Meter.new(small_plan, small_plan.month_at(now) else panic("now has a month"))
}

test "other traffic stops at the reserve, and sales at the allowance" {
  var meter = fresh()
  expect meter.spend(:sales, 1000)
  expect not meter.spend(:other, 6001) and meter.spend(:other, 6000)
  expect not meter.spend(:other, 1) and not meter.spend(:heartbeats, 1)
  expect not meter.spend(:sales, 3001) and meter.spend(:sales, 3000)
  expect meter.used == Usage { sales: 4000, other: 6000 } and meter.left() == 0
}

test "heartbeats stop at a hundredth of the allowance" {
  var meter = fresh()
  expect meter.spend(:heartbeats, 100) and not meter.spend(:heartbeats, 1)
}

test "stray bytes are counted even past the allowance" {
  var meter = fresh()
  meter.count_stray(10_001)
  expect meter.left() == -1 and not meter.spend(:sales, 0)
}

test "a new month opens with what was carried, and setting the clock back doesn't renew it" {
  var meter = fresh()
  end = meter.month.end
  expect meter.spend(:sales, 900)
  meter.carry(:sales, 500)
  meter.cancel_carry(:sales, 200)
  meter.refund(:sales, 50)
  expect not meter.advance(end - 1us) and meter.used == Usage { sales: 850 }
  expect meter.advance(end) and meter.used == Usage { sales: 300 } and meter.carried == Usage {}
  expect not meter.advance(Moment.epoch()) and not meter.advance(end + 1h)
  expect meter.month.start == end and meter.used == Usage { sales: 300 }
}
