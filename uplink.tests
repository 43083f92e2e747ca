import codec
import ./tests/answers { reply_to }
import ./tests/setup { bakery, decoded, failed_over, keep_polling, morning, restarted }

test "everything takes broadband while it's well, and costs nothing" {
  var router = Router.new(bakery, morning), frame = List<u8>()
  class = each(Class.all)
  expect router.send(morning, class, "hi", 9, edit frame) == :transmit(:broadband)
  expect frame == [4 + u8(Int(class)), 0, 0, 0, 9, 'h', 'i']
  expect router.receive(morning, :broadband, answers.reply(0, "ok")) == some("ok".bytes)
  expect router.used() == Usage {}
}

test "traffic leaves after three silent seconds, and returns once the penalty is below 800" {
  var router = Router.new(bakery, morning), frame = List<u8>()
  keep_polling(edit router, 0s, 3s, false)
  expect router.active_link() == :broadband
  keep_polling(edit router, 3s, 4s, false)
  expect router.active_link() == :cellular and not router.is_healthy(:broadband)

  keep_polling(edit router, 4s, 105s, true)
  expect router.is_healthy(:broadband) and router.penalty() == 801
  expect router.send(morning + 105s, :sales, "", 0, edit frame) == :transmit(:cellular)
  keep_polling(edit router, 105s, 106s, true)
  expect router.send(morning + 106s, :sales, "", 0, edit frame) == :transmit(:broadband)
}

test "after a failover, bulk traffic waits and the rest moves" {
  var router = failed_over(), frame = List<u8>()
  for class in [Class.sales, :orders, :office] {
    expect router.send(morning + 4s, class, "hi", 9, edit frame) == :transmit(:cellular)
  }

  expect router.send(morning + 4s, :bulk, "hi", 9, edit frame) == :wait(:broadband_only)
  expect frame.is_empty()
  expect router.used() == Usage { sales: 75, other: 150, heartbeats: 62 }
  expect router.held_back(morning + 4s) == 10_000_000 + 500_000 - 62
  expect router.projected(morning + 4s) == 621  // 287 bytes, in 14 and a third days out of 31.
}

test "a packet that would be fragmented is refused on either link" {
  var router = if each(true, false) { failed_over() } else { Router.new(bakery, morning) }
  var frame = List<u8>()
  expect router.send(morning, :sales, [0; 1395], 1397, edit frame) is :transmit(_)
  expect router.send(morning, :sales, [0; 1396], 0, edit frame) fails :payload
  expect router.send(morning, :sales, [], 1398, edit frame) fails :reply_room
}

test "a jump of the clock doesn't shorten the penalty" {
  var router = failed_over()
  keep_polling(edit router, 4s, 20s, true)
  keep_polling(edit router, 5h, 5h + 2s, true)
  expect router.active_link() == :cellular
}

test "a clock that's beyond the calendar is refused" {
  expect Router.new(bakery, morning + 24h * 365 * 9000) fails WrongClock {}
}

test "a power cut forgets neither the bytes, the ids nor the penalty" {
  var router = failed_over(), frame = List<u8>()
  keep_polling(edit router, 4s, 30s, true)
  expect router.send(morning + 30s, :sales, "hi", 9, edit frame) == :transmit(:cellular)
  last_id = frame[2]

  var resumed = restarted(router)
  expect resumed.used() == router.used()
  expect router.penalty() == 952 and resumed.penalty() == 1000
  expect resumed.send(morning + 90s, :sales, "hi", 9, edit frame) == :transmit(:cellular)
  expect frame[2] == last_id + 1
}

test "a sale and reply that may cross midnight are in the new month even after a power cut" {
  var router = failed_over(), frame = List<u8>()
  midnight = router.month().end
  expect router.send(midnight - 1s, :sales, "hi", 9, edit frame) == :transmit(:cellular)
  var resumed = restarted(router)
  _ = resumed.send(midnight, :sales, "hi", 0, edit frame)
  expect resumed.month().start == midnight and resumed.used() == Usage { sales: 35 + 40 + 35 }
}

test "a router that boots in 1970 doesn't get a second allowance" {
  var router = restarted(failed_over()), frame = List<u8>()
  before = router.used().total()
  expect router.send(Moment.epoch(), :sales, "", 0, edit frame) == :transmit(:cellular)
  expect router.send(morning + 1h, :sales, "", 0, edit frame) == :transmit(:cellular)
  expect router.used().total() == before + 2 * 33
}

test "a quiet line doesn't wear out the disk" {
  var router = Router.new(bakery, morning)
  keep_polling(edit router, 0s, 1s, true)
  saved = router.checkpoint()
  keep_polling(edit router, 1s, 10m, true)
  expect router.checkpoint() == saved
}

test "a clock that runs off the calendar doesn't renew the allowance" {
  var router = failed_over(), frame = List<u8>()
  before = router.used().total()
  _ = router.send(morning + 24h * 365 * 9000, :sales, "", 0, edit frame)
  expect router.used().total() == before + 33
}

expect "{TooLarge.payload}" == "the payload and its header are larger than max_frame_size"

test "a clock past the month's end renews the allowance, until the checkpoint is mended" {
  var router = failed_over(), frame = List<u8>()
  real_month = router.month()
  before = router.used().total()
  used = Usage { ..router.used(), sales: 2 * 33 }
  _ = router.send(real_month.end + 1h, :sales, "", 0, edit frame)
  _ = router.send(morning + 5s, :sales, "", 0, edit frame)
  expect router.month().start == real_month.end and router.used() == Usage { sales: 2 * 33 }

  // As README.md says to.
  month = bakery.plan.month_at(morning + 5s) else panic("the clock is right again")
  var mended = Router.resume(bakery, Checkpoint { ..router.checkpoint(), month, used, awaited: [] })
  expect mended.send(morning + 5s, :sales, "", 0, edit frame) == :transmit(:cellular)
  expect mended.month() == real_month and mended.used().total() == before + 3 * 33
}

test "cellular gets a heartbeat every 15 seconds for as long as traffic is on it" {
  var router = failed_over()
  keep_polling(edit router, 4s, 10m, true)

  // Traffic returns after 105 seconds, so they go out at 0, 15 and so on up to 90.
  expect router.used() == Usage { heartbeats: 7 * 62 }
}

test "a checkpoint has the line's health, and its penalty to the next 100 points" {
  var router = failed_over()
  expect not restarted(router).is_healthy(:broadband)
  keep_polling(edit router, 4s, 40s, true)
  expect router.penalty() == 930 and restarted(router).penalty() == 1000
  expect restarted(router).is_healthy(:broadband)
}

test "sales go through straight after a power cut, before cellular has answered" {
  var router = restarted(failed_over()), frame = List<u8>()
  for _ in 0..2 {
    expect router.send(morning + 1m, :sales, "", 0, edit frame) == :transmit(:cellular)
  }
}

test "no more is held back than is left" {
  (stray, held_back) = each((49_000_000, 1_000_000), (60_000_000, 0))
  saved = Checkpoint { ..Router.new(bakery, morning).checkpoint(), used: Usage { stray } }
  expect Router.resume(bakery, saved).held_back(morning) == held_back
}

test "a change to winter time doesn't bring a second allowance for the month's last hour" {
  saved = Checkpoint { ..failed_over().checkpoint(), used: Usage { sales: 50_000_000 } }
  winter = Settings { plan: Plan { ..bakery.plan, utc_offset: -1h } }
  var router = Router.resume(winter, saved), frame = List<u8>()
  expect router.send(saved.month.end, :sales, "", 0, edit frame) == :wait(:allowance_spent)
  expect router.send(saved.month.end + 1h, :sales, "", 0, edit frame) == :transmit(:cellular)
}

test "a new billing day takes effect when the saved month ends" {
  saved = Checkpoint { ..failed_over().checkpoint(), used: Usage { sales: 50_000_000 } }
  moved = Settings { plan: Plan { ..bakery.plan, billing_day: 20 } }
  var router = Router.resume(moved, saved), frame = List<u8>()
  expect router.send(saved.month.end - 1s, :sales, "", 0, edit frame) == :wait(:allowance_spent)
  expect router.send(saved.month.end, :sales, "", 0, edit frame) == :transmit(:cellular)
  expect router.used() == Usage { sales: 33 } and router.month().end == saved.month.end + 24h * 19
}

test "a reply is awaited through any number of restarts, and accepted once" {
  var router = failed_over(), frame = List<u8>()
  expect router.send(morning + 4s, :sales, "", 9, edit frame) == :transmit(:cellular)
  reply = reply_to(frame, "ok")
  for second in 5..8 {
    router = restarted(router)
    expect router.send(morning + 1s * second, :sales, "", 0, edit frame) == :transmit(:cellular)
  }

  used = router.used()
  expect router.receive(morning + 9s, :cellular, reply) == some("ok".bytes)
    and router.used() == used
  router = restarted(router)
  expect router.receive(morning + 9s, :cellular, reply) is none and router.used().stray == 33
}

test "the checkpoint doesn't grow with replies that were lost" {
  var router = failed_over(), frame = List<u8>()
  for second in 0..1000 {
    expect router.send(morning + 1s * second, :sales, "", 9, edit frame) == :transmit(:cellular)
    expect router.checkpoint().awaited.size == min(second + 1, 120)
  }
}

test "a reply isn't taken as paid for if the count has been edited to leave it out" {
  var router = failed_over(), frame = List<u8>()
  expect router.send(morning + 4s, :sales, "", 9, edit frame) == :transmit(:cellular)
  router = Router.resume(bakery, Checkpoint { ..router.checkpoint(), used: Usage { other: 39 } })
  expect router.receive(morning + 5s, :cellular, reply_to(frame)) is none
  expect router.used() == Usage { other: 39, stray: 31 }
}

test "a checkpoint from before it listed the awaited answers still opens" {
  hex = "86c8043f1d0b3c8a917fd025d6848845e9762b9049eb0000186e00000219e803"
    + "82241ff4611e00c0486f6666061e002034d2f66306848845e9762b9049eb00000000"
  saved = decoded(codec.from_hex(hex) else panic("it's hex"))
  router = Router.resume(bakery, saved)
  expect router.used() == Usage { sales: 110 } and router.penalty() == 1000
  expect router.month().start <= morning < router.month().end
}
