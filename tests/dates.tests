// Changes the billing day and the offset while a month is running.

import time
import ../uplink { Checkpoint, Month, Plan, Route, Router, Settings, Usage }
import ./helpers/setup {
  bakery, failed_over, held_for_sales, january, penalized, restarted, send_plain_sales,
}

fn at(text: Str) -> Moment { time.parse("2027-{text}:00Z") else panic("not a time") }

fn settings(billing_day: time.Day, utc_offset: Duration) -> Settings {
  Settings { plan: Plan { ..bakery.plan, billing_day, utc_offset } }
}

fn Router.sell(edit self, now: Moment) -> Route {
  var frame = List<u8>()
  @send(now, :sales, "2 baguettes", 200, edit frame)
}

test "a new billing day and a new offset, in any order, don't renew the allowance early" {
  (day, new_day, waits_at, goes_at) = each(
    (1, 15, at("10-31T23:30"), at("11-01T00:00")),
    (2, 1, at("11-01T00:30"), at("11-02T00:00")),
  )

  var router = penalized(at("10-20T12:00"), settings(day, 1h), Usage { sales: 50_000_000 })
  router = restarted(router, each(settings(new_day, 1h), settings(day, 0s), settings(day, 1h)))
  router = restarted(router, settings(new_day, 0s))
  expect router.sell(waits_at) == :wait(:allowance_spent)
  expect router.sell(goes_at) == :transmit(:cellular)
}

test "a new billing day leaves the running month's dates, projection and what's held back alone" {
  now = at("02-01T00:00")
  router = penalized(now, settings(28, 0s), Usage { sales: 4_000_000 })
  changed = restarted(router, settings(31, 0s))
  expect changed.month() == Month { start: at("01-28T00:00"), end: at("02-28T00:00") }
  expect changed.projected(now) == 31_000_000 and changed.held_back(now) == 27_500_000
  expect router.projected(now) == 31_000_000 and router.held_back(now) == 27_500_000
}

test "a month that's mended for a new day and offset is taken as it is" {
  saved = penalized(at("10-20T12:00"), settings(1, 1h)).checkpoint()
  next = settings(15, each(0s, 1h, 2h))
  month = next.plan.month_at(at("10-20T12:00")) else panic("it has a month")
  expect Router.resume(next, Checkpoint { ..saved, month }).month() == month
}

test "a month that was saved without its offset still follows a new one" {
  saved = penalized(at("10-20T12:00"), settings(1, 1h)).checkpoint()
  router = Router.resume(settings(1, 0s), Checkpoint { ..saved, utc_offset: none })
  expect router.month() == Month { start: at("10-01T00:00"), end: at("11-01T00:00") }
}

type OffsetMinutes = Int where -24 * 60 < it < 24 * 60

data Terms { billing_day: time.Day, offset_minutes: OffsetMinutes }

fn Terms.offset(self) -> Duration { 1m * @offset_minutes }

fn Terms.settings(self) -> Settings { settings(@billing_day, @offset()) }

test "whatever the settings become, each month keeps its dates and its count until they're over" (
  first: Terms,
  months: List<List<Terms>>,
  start_hour: u16,
) {
  var terms = first
  var router =
    penalized(at("01-01T00:00") + 1h * start_hour, terms.settings(), Usage { sales: 1000 })
  for changes in months.first_items(4) {
    used = router.used()
    first_date = time.date(router.month().start + terms.offset())
    renewal_date = time.date(router.month().end + terms.offset())
    for change in changes.first_items(4) {
      terms = change
      router = restarted(router, terms.settings())
    }

    start = first_date.start_of_day() - terms.offset()
    end = renewal_date.start_of_day() - terms.offset()
    expect router.sell(end - 1us) == :transmit(:cellular) and router.used().sales > used.sales
    expect router.month() == Month { start, end }
    expect router.sell(end) == :transmit(:cellular) and router.month().end > end
    expect router.month() == terms.settings().plan.month_at(end)
  }
}

test "a change to winter time doesn't bring a second allowance for the month's last hour" {
  saved = Checkpoint { ..failed_over().checkpoint(), used: Usage { sales: 50_000_000 } }
  winter = Settings { plan: Plan { ..bakery.plan, utc_offset: -1h } }
  var router = Router.resume(winter, saved), frame = List<u8>()
  expect router.send(saved.month.end, :sales, "", 0, edit frame) == :wait(:allowance_spent)
  expect router.send(saved.month.end + 1h, :sales, "", 0, edit frame) == :transmit(:cellular)
}

test "a new billing day takes effect when the saved month ends" {
  saved = Checkpoint { ..failed_over().checkpoint(), used: Usage { sales: 50_000_000 } }
  moved = Settings { plan: Plan { ..bakery.plan, billing_day: 20 } }
  var router = Router.resume(moved, saved), frame = List<u8>()
  expect router.send(saved.month.end - 1s, :sales, "", 0, edit frame) == :wait(:allowance_spent)
  expect router.send(saved.month.end, :sales, "", 0, edit frame) == :transmit(:cellular)
  expect router.used() == Usage { sales: 33 } and router.month().end == saved.month.end + 24h * 19
}

test "a new offset moves today's end to the new midnight" {
  var router = penalized(january(1))
  send_plain_sales(edit router, january(10, 12h), 500)
  utc_offset = each(1h, -1h)
  router = Router.resume(Settings { plan: Plan { ..bakery.plan, utc_offset } }, router.checkpoint())
  midnight = january(11) - utc_offset
  send_plain_sales(edit router, midnight - 1us, 500)
  send_plain_sales(edit router, midnight, 500)
  expect held_for_sales(router, midnight) == 21_000_000
}
