import ./tests/helpers/answers
import ./tests/helpers/setup { bakery, failed_over, keep_polling, morning }

test "everything takes broadband while it's well, and costs nothing" {
  var router = Router.new(bakery, morning), frame = List<u8>()
  class = each(Class.all)
  expect router.send(morning, class, "hi", 9, edit frame) == :transmit(:broadband)
  expect frame == [4 + u8(Int(class)), 0, 0, 0, 9, 'h', 'i']
  expect router.receive(morning, :broadband, answers.reply(0, "ok")) == some("ok".bytes)
  expect router.used() == Usage {}
}

test "traffic leaves after three silent seconds, and returns once the penalty is below 800" {
  var router = Router.new(bakery, morning), frame = List<u8>()
  keep_polling(edit router, 0s, 3s, false)
  expect router.active_link() == :broadband
  keep_polling(edit router, 3s, 4s, false)
  expect router.active_link() == :cellular and not router.is_healthy(:broadband)

  keep_polling(edit router, 4s, 105s, true)
  expect router.is_healthy(:broadband) and router.penalty() == 801
  expect router.send(morning + 105s, :sales, "", 0, edit frame) == :transmit(:cellular)
  keep_polling(edit router, 105s, 106s, true)
  expect router.send(morning + 106s, :sales, "", 0, edit frame) == :transmit(:broadband)
}

test "after a failover, bulk traffic waits and the rest moves" {
  var router = failed_over(), frame = List<u8>()
  for class in [Class.sales, :orders, :office] {
    expect router.send(morning + 4s, class, "hi", 9, edit frame) == :transmit(:cellular)
  }

  expect router.send(morning + 4s, :bulk, "hi", 9, edit frame) == :wait(:broadband_only)
  expect frame.is_empty()
  expect router.used() == Usage { sales: 75, other: 150, heartbeats: 62 }
  expect router.held_back(morning + 4s) == 10_000_000 + 500_000 - 62
  expect router.projected(morning + 4s) == 621  // 287 bytes, in 14 and a third days out of 31.
}

test "a packet that would be fragmented is refused on either link" {
  var router = if each(true, false) { failed_over() } else { Router.new(bakery, morning) }
  var frame = List<u8>()
  expect router.send(morning, :sales, [0; 1395], 1397, edit frame) is :transmit(_)
  expect router.send(morning, :sales, [0; 1396], 0, edit frame) fails :payload
  expect router.send(morning, :sales, [], 1398, edit frame) fails :reply_room
}

expect "{TooLarge.payload}" == "the payload and its header are larger than max_frame_size"

test "cellular gets a heartbeat every 15 seconds for as long as traffic is on it" {
  var router = failed_over()
  keep_polling(edit router, 4s, 10m, true)

  // Traffic returns after 105 seconds, so they go out at 0, 15 and so on up to 90.
  expect router.used() == Usage { heartbeats: 7 * 62 }
}

test "no more is held back than is left" {
  (stray, held_back) = each((49_000_000, 1_000_000), (60_000_000, 0))
  saved = Checkpoint { ..Router.new(bakery, morning).checkpoint(), used: Usage { stray } }
  expect Router.resume(bakery, saved).held_back(morning) == held_back
}
