fn at(text: Str) -> Moment { time.parse(text) else panic("not a time") }

fn month_of(now: Str, billing_day: time.Day, utc_offset: Duration) -> Text {
  month =
    Plan { allowance: 0, reserve: 0, billing_day, utc_offset }.month_at(at(now)) else return "none"
  "{time.format(month.start)[..13]} {time.format(month.end)[..13]}"
}

test month_of {
  "2027-01-01T00:00:00Z", 1, 0s  => "2027-01-01T00 2027-02-01T00"
  "2026-12-31T23:59:59Z", 1, 0s  => "2026-12-01T00 2027-01-01T00"
  "2027-01-06T12:00:00Z", 15, 0s => "2026-12-15T00 2027-01-15T00"
  "2027-02-27T12:00:00Z", 31, 0s => "2027-01-31T00 2027-02-28T00"
  "2028-02-29T12:00:00Z", 31, 0s => "2028-02-29T00 2028-03-31T00"
  "2027-02-01T04:59:59Z", 1, -5h => "2027-01-01T05 2027-02-01T05"
  "2027-01-31T15:00:00Z", 1, 9h  => "2027-01-31T15 2027-02-28T15"
  "1969-12-31T12:00:00Z", 1, 0s  => "1969-12-01T00 1970-01-01T00"
  "2500-02-10T12:00:00Z", 1, 0s  => "2500-02-01T00 2500-03-01T00"
}

test "months hold their moments, and follow each other with no gap" (plan: Plan, now: Moment) {
  month = plan.month_at(now) else {
    expect now < at("0000-03-01T00:00:00Z") or now > at("9999-11-01T00:00:00Z")
    return
  }

  expect month.start <= now < month.end
  expect 24h * 28 <= month.end - month.start <= 24h * 31
  if plan.month_at(month.end) is some(next) { expect next.start == month.end }
}

test "the clock's last moment has no month" {
  expect Plan { allowance: 0, reserve: 0 }.month_at(Moment.epoch() + 1us * (1 << 59)) is none
}

test "a month that's saved with its offset follows any new one, and no new billing day" (
  plan: Plan,
  other: Plan,
  now: Moment,
) {
  saved = plan.month_at(now) else return
  shift = plan.utc_offset - other.utc_offset
  expect other.align(saved, plan.utc_offset)
    == Month { start: saved.start + shift, end: saved.end + shift }
}

test "a month whose dates are guessed follows a nearby offset, but not a new billing day" (
  plan: Plan,
  other: Plan,
  now: Moment,
) {
  saved = plan.month_at(now) else return
  expect plan.align(saved) == saved
  expect Plan { ..plan, billing_day: other.billing_day }.align(saved).end == saved.end

  shift = plan.utc_offset - other.utc_offset
  if shift.abs() < 24h {
    moved = Month { start: saved.start + shift, end: saved.end + shift }
    expect Plan { ..plan, utc_offset: other.utc_offset }.align(saved) == moved
  }
}
