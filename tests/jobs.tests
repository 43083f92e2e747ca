// A router's jobs, with no gateway.

import ../uplink { Checkpoint, Class, JobRefused, Link, Outcome, Router, Settings, Usage }
import ./helpers/answers
import ./helpers/by_hand { answered, outcomes, poll_once, seconds_tried, take_reply, tries_at }
import ./helpers/setup { bakery, morning, penalized, restarted }

test "a job that's out of range is refused, and changes nothing" {
  var router = Router.new(bakery, morning)
  before = router.checkpoint()
  expect router.hand_in(morning, :sales, "", each(0, -1), 2m) fails :no_reply_room
  expect router.hand_in(
    morning,
    :sales,
    "",
    1,
    each(0s, 1s - 1us, 24h + 1us, 25h),
  ) fails :bad_lifetime
  expect router.hand_in(morning, :sales, [0; 1385], 1, 2m) fails :too_large(:payload)
  for room in [1393, Int.max_value()] {
    expect router.hand_in(morning, :sales, "", room, 2m) fails :too_large(:reply_room)
  }

  expect router.checkpoint() == before
  expect router.hand_in(morning, :sales, "", 1, 1s) == 0
  expect router.hand_in(morning, :sales, [0; 1384], 1392, 24h) == 1
}

expect "{JobRefused.too_large(:payload)}"
  == "the payload and its header are larger than max_frame_size"

test "a class has 64 jobs at most, and each counts until its outcome is collected" {
  var router = Router.new(bakery, morning)
  for _ in 0..64 { _ = router.hand_in(morning, :bulk, "", 1, 1s) }
  expect router.hand_in(morning, :bulk, "", 1, 1s) fails :class_full
  expect router.hand_in(morning, :sales, "", 1, 1s) == 64

  poll_once(edit router, morning + 1s)
  expect router.hand_in(morning + 1s, :bulk, "", 1, 1s) fails :class_full
  expect router.collect() == Outcome { number: 0, class: :bulk, ending: :unsent }
  expect router.hand_in(morning + 1s, :bulk, "", 1, 1s) == 65
  expect router.hand_in(morning + 1s, :bulk, "", 1, 1s) fails :class_full
}

test "lifetimes run out at a poll, from the earliest end and then the oldest job" {
  var router = Router.new(bakery, morning)
  jobs: [(Class, Duration); 4] = [(:sales, 3s), (:bulk, 2s), (:sales, 2s), (:office, 1s)]
  for (class, lifetime) in jobs { _ = router.hand_in(morning, class, "", 1, lifetime) }

  poll_once(edit router, morning + 1s - 1us)
  expect router.collect() is none
  poll_once(edit router, morning + 3s)
  expect outcomes(edit router).map(outcome => outcome.number) == [3, 1, 2, 0]
}

test "jobs, outcomes and the next number survive a restart" {
  var router = Router.new(bakery, morning)
  for lifetime in [1s, 1s, 2s] { _ = router.hand_in(morning, :sales, "hi", 9, lifetime) }
  poll_once(edit router, morning + 1s)
  expect router.collect()?.number == 0

  router = restarted(router)
  expect outcomes(edit router) == [Outcome { number: 1, class: :sales, ending: :unsent }]
  poll_once(edit router, morning + 2s)
  expect outcomes(edit router) == [Outcome { number: 2, class: :sales, ending: :unsent }]
  router = restarted(router)
  expect router.hand_in(morning + 2s, :sales, "hi", 9, 1s) == 3
}

test "each wait is twice the one before, across restarts too" {
  var router = Router.new(bakery, morning)
  _ = router.hand_in(morning, :sales, "hi", 9, 155s)
  expect seconds_tried(edit router, 0, 20) == [0, 5, 15]
  if each(true, false) { router = restarted(router) }
  expect seconds_tried(edit router, 20, 155) == [35, 75] and router.collect() is none
  expect seconds_tried(edit router, 155, 156) == []
  expect outcomes(edit router) == [Outcome { number: 0, class: :sales, ending: :unknown }]
}

test "a wait runs from when the try before it was really made" {
  var router = Router.new(bakery, morning)
  _ = router.hand_in(morning, :sales, "hi", 9, 1h)
  expect seconds_tried(edit router, 2, 3) == [2]
  expect seconds_tried(edit router, 100, 140) == [100, 110, 130]
}

test "a clock that's set back to before the latest try makes the next one due" {
  var router = Router.new(bakery, morning)
  _ = router.hand_in(morning, :sales, "hi", 9, 1h)
  expect seconds_tried(edit router, 0, 10) == [0, 5]
  expect seconds_tried(edit router, 5, 10) == []
  expect seconds_tried(edit router, 4, 30) == [4, 24]
  for second in 1..=300 {
    expect seconds_tried(edit router, -second, 1 - second) == [-second]
  }

  expect restarted(router).checkpoint().jobs == router.checkpoint().jobs
}

test "a try that's due stays due while it waits, whatever the clock does" {
  var router = Router.new(bakery, morning)
  _ = router.hand_in(morning, :bulk, "hi", 9, 1h)
  expect seconds_tried(edit router, 0, 1) == [0]
  saved = router.checkpoint()
  router = Router.resume(bakery, Checkpoint { ..saved, penalty: 8000 })
  expect tries_at(edit router, morning + each(-1s, 5s)) == []
  router = Router.resume(bakery, Checkpoint { ..router.checkpoint(), penalty: 0 })
  expect seconds_tried(edit router, 2, 3) == [2]
}

test "tries follow the heartbeats, by class and then from the oldest" {
  var router = Router.new(bakery, morning)
  for class in [Class.bulk, :office, :sales, :orders, :bulk, :sales] {
    _ = router.hand_in(morning, class, "hi", 9, 1h)
  }

  expect tries_at(edit router, morning).map(item => item.0) == [2, 5, 3, 1, 0, 4]
  expect router.used() == Usage { heartbeats: 62 }
}

test "a try that has to wait costs nothing, isn't made, and holds up no other" {
  var router = penalized(used: Usage { other: 49_999_000 })
  _ = router.hand_in(morning, :sales, [0; 796], 125, 1m)
  _ = router.hand_in(morning, :orders, "", 1, 1m)
  _ = router.hand_in(morning, :sales, [0; 796], 124, 1m)
  expect tries_at(edit router, morning) == [(2, :cellular)]
  expect seconds_tried(edit router, 1, 61) == [] and router.used().sales == 1000
  expect outcomes(edit router).map(outcome => outcome.ending) == [:unsent, :unsent, :unknown]
}

test "a sale's tries count as unanswered sales, and a sick link gets one in 30 seconds" {
  var router = penalized(used: Usage { other: 40_000_000 })
  _ = router.hand_in(morning, :sales, "hi", 9, 1h)
  expect seconds_tried(edit router, 0, 135, Link.broadband) == [0, 5, 15, 35, 75]
  expect router.is_healthy(:cellular)
  for _ in 0..3 { _ = router.hand_in(morning + 135s, :sales, "hi", 9, 1h) }
  expect seconds_tried(edit router, 135, 200, Link.broadband) == [135, 165, 195]
  expect not router.is_healthy(:cellular)
}

test "a try and its reply that may cross midnight count in both months" {
  var router = penalized(used: Usage { other: 40_000_000 })
  midnight = router.month().end
  _ = router.hand_in(midnight - 1s, :sales, "hi", 9, 1h)
  expect tries_at(edit router, midnight - 1s) == [(0, :cellular)]
  expect tries_at(edit router, midnight) == []
    and router.used().sales == (16 + 2 + 28) + (8 + 9 + 28)
}

test "a saved job that no longer fits in a frame isn't tried" {
  var router = Router.new(bakery, morning)
  _ = router.hand_in(morning, :sales, [0; 485], 1, 1m)
  _ = router.hand_in(morning, :sales, "", 493, 1m)
  _ = router.hand_in(morning, :sales, [0; 484], 492, 1m)
  router = restarted(router, Settings { ..bakery, max_frame_size: 500 })
  expect tries_at(edit router, morning) == [(2, :broadband)]
  router = restarted(router)
  expect tries_at(edit router, morning) == [(0, :broadband), (1, :broadband)]
}

test "a job ends with the first reply to any of its tries, and is tried no more" {
  var router = Router.new(bakery, morning)
  for _ in 0..2 { _ = router.hand_in(morning, :sales, "hi", 9, 1h) }
  expect seconds_tried(edit router, 0, 6) == [0, 0, 5, 5]
  take_reply(edit router, morning + 6s, :broadband, 0, 1, "second")
  take_reply(edit router, morning + 6s, :broadband, 0, 1, "again")
  take_reply(edit router, morning + 6s, :broadband, 0, 0, "")
  if each(true, false) { router = restarted(router) }
  expect seconds_tried(edit router, 6, 60) == []
  expect outcomes(edit router) == [answered(1, "second"), answered(0, "")]
}

test "a reply is in time until the poll at which the lifetime runs out, and is counted even then" {
  var router = penalized(used: Usage { other: 40_000_000 })
  for _ in 0..2 { _ = router.hand_in(morning, :sales, "hi", 9, 1s) }
  expect seconds_tried(edit router, 0, 1) == [0, 0] and router.used().sales == 2 * (46 + 45)
  take_reply(edit router, morning + 2s, :cellular, 1, 1, "ok")
  poll_once(edit router, morning + 2s)
  take_reply(edit router, morning + 2s, :cellular, 0, 0, "ok")
  expect outcomes(edit router)
    == [answered(1, "ok"), Outcome { number: 0, class: :sales, ending: :unknown }]
  expect router.used() == Usage { sales: 2 * (46 + 38), other: 40_000_000 }
}

test "a reply that no try asked for answers nothing" {
  var router = penalized(used: Usage { other: 40_000_000 })
  _ = router.hand_in(morning, :sales, "hi", 2, 1h)
  _ = router.hand_in(morning, :bulk, "hi", 2, 1h)
  expect tries_at(edit router, morning) == [(0, :cellular)]
  take_reply(edit router, morning, :cellular, 9, 0, "ok")
  take_reply(edit router, morning, :broadband, 0, 0, "too long")
  take_reply(edit router, morning, :broadband, 0, each(1, 2), "ok")
  expect router.receive(morning, :broadband, answers.reply(0, "ok")) == some("ok".bytes)
  expect router.collect() is none and router.used().stray == 38
}

test "a number is skipped while an open job of its class has its seat" {
  var router = Router.new(bakery, morning)
  for number in 0..64 {
    _ = router.hand_in(morning, :sales, "", 1, if number == 9 { 1s } else { 1h })
  }

  poll_once(edit router, morning + 1s)
  expect router.collect()?.number == 9
  expect router.hand_in(morning + 1s, :sales, "", 1, 1h) == 64 + 9
}
