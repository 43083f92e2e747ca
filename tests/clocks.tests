// A router whose clock is wrong, and the ways that README.md gives to mend its checkpoint.

import ../uplink { Checkpoint, DailySales, Link, Outcome, Router, Usage, WrongClock }
import ./helpers/by_hand { tries_at }
import ./helpers/setup {
  bakery, failed_over, held_for_sales, january, keep_polling, morning, penalized, restarted,
  send_plain_sales,
}

test "a jump of the clock doesn't shorten the penalty" {
  var router = failed_over()
  keep_polling(edit router, 4s, 20s, true)
  keep_polling(edit router, 5h, 5h + 2s, true)
  expect router.active_link() == :cellular
}

test "a clock that's beyond the calendar is refused" {
  expect Router.new(bakery, morning + 24h * 365 * 9000) fails WrongClock {}
}

test "a router that boots in 1970 doesn't get a second allowance" {
  var router = restarted(failed_over()), frame = List<u8>()
  before = router.used().total()
  expect router.send(Moment.epoch(), :sales, "", 0, edit frame) == :transmit(:cellular)
  expect router.send(morning + 1h, :sales, "", 0, edit frame) == :transmit(:cellular)
  expect router.used().total() == before + 2 * 33
}

test "a clock that runs off the calendar doesn't renew the allowance" {
  var router = failed_over(), frame = List<u8>()
  before = router.used().total()
  _ = router.send(morning + 24h * 365 * 9000, :sales, "", 0, edit frame)
  expect router.used().total() == before + 33
}

test "a clock past the month's end renews the allowance, until the checkpoint is mended" {
  var router = failed_over(), frame = List<u8>()
  real_month = router.month()
  before = router.used().total()
  used = Usage { ..router.used(), sales: 2 * 33 }
  _ = router.send(real_month.end + 1h, :sales, "", 0, edit frame)
  _ = router.send(morning + 5s, :sales, "", 0, edit frame)
  expect router.month().start == real_month.end and router.used() == Usage { sales: 2 * 33 }

  // As README.md says to.
  month = bakery.plan.month_at(morning + 5s) else panic("the clock is right again")
  var mended = Router.resume(bakery, Checkpoint { ..router.checkpoint(), month, used, awaited: [] })
  expect mended.send(morning + 5s, :sales, "", 0, edit frame) == :transmit(:cellular)
  expect mended.month() == real_month and mended.used().total() == before + 3 * 33
}

test "a clock that's set back doesn't split a day" {
  var router = penalized(january(1))
  send_plain_sales(edit router, january(10, 12h), 500)
  send_plain_sales(edit router, each(Moment.epoch(), january(9, 23h)), 1)
  send_plain_sales(edit router, january(10, 13h), 499)
  expect held_for_sales(router, january(10, 13h)) == 22_000_000
}

test "days end again once a checkpoint from a later month has been mended" {
  var router = penalized(january(1))
  month = router.month()
  send_plain_sales(edit router, january(50), 1)
  router = Router.resume(bakery, Checkpoint { ..router.checkpoint(), month, awaited: [] })
  for day in [10, 11] { send_plain_sales(edit router, january(day), 1000) }
  expect held_for_sales(router, january(11)) == 21_000_000
}

test "a clock that was days ahead makes one day of several, until the checkpoint is mended" {
  var router = penalized(january(10))
  expect tries_at(edit router, january(20, 12h), Link.broadband) == []
  for day in [10, 11] { send_plain_sales(edit router, january(day, 12h), 1000) }
  now = january(11, 12h)
  expect held_for_sales(router, now) == 42_000_000

  mended = Router.resume(bakery, Checkpoint { ..router.checkpoint(), daily_sales: DailySales {} })
  expect held_for_sales(mended, now) == 10_000_000 and mended.used().sales == 2_000_000
}

test "a router that boots in 1970 tries a saved sale, until its clock reaches the lifetime's end" {
  noon = january(15, 12h)
  var router = Router.new(bakery, noon)
  number = router.hand_in(noon, :sales, "2 baguettes", 200, 2m)
  router = restarted(router)
  expect tries_at(edit router, Moment.epoch()) == [(number, :broadband)]
  for now in [Moment.epoch() + 1h, noon + 2m - 1us] {
    _ = tries_at(edit router, now)
    expect router.next_outcome() is none
  }

  expect tries_at(edit router, noon + 2m) == []
  expect router.collect() == Outcome { number, class: :sales, ending: :unknown }
}
