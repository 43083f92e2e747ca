// What a checkpoint keeps through a restart, and the checkpoints that older versions wrote.

import bytes
import codec
import ../uplink { Link, Router, Usage }
import ./helpers/by_hand { tries_at }
import ./helpers/setup {
  bakery, decoded, failed_over, held_for_sales, january, keep_polling, morning, restarted,
  send_plain_sales,
}

test "a power cut forgets neither the bytes, the ids nor the penalty" {
  var router = failed_over(), frame = List<u8>()
  keep_polling(edit router, 4s, 30s, true)
  expect router.send(morning + 30s, :sales, "hi", 9, edit frame) == :transmit(:cellular)
  last_id = frame[2]

  var resumed = restarted(router)
  expect resumed.used() == router.used()
  expect router.penalty() == 952 and resumed.penalty() == 1000
  expect resumed.send(morning + 90s, :sales, "hi", 9, edit frame) == :transmit(:cellular)
  expect frame[2] == last_id + 1
}

test "a checkpoint has the line's health, and its penalty to the next 100 points" {
  var router = failed_over()
  expect not restarted(router).is_healthy(:broadband)
  keep_polling(edit router, 4s, 40s, true)
  expect router.penalty() == 930 and restarted(router).penalty() == 1000
  expect restarted(router).is_healthy(:broadband)
}

test "sales go through straight after a power cut, before cellular has answered" {
  var router = restarted(failed_over()), frame = List<u8>()
  for _ in 0..2 {
    expect router.send(morning + 1m, :sales, "", 0, edit frame) == :transmit(:cellular)
  }
}

test "a quiet line doesn't wear out the disk" {
  var router = Router.new(bakery, morning)
  keep_polling(edit router, 0s, 1s, true)
  saved = router.checkpoint()
  keep_polling(edit router, 1s, 10m, true)
  expect router.checkpoint() == saved
}

fn unhex(hex: Str) -> List<u8> { codec.from_hex(hex) else panic("it's hex") }

test "a checkpoint of this version opens, and is written again as the same bytes" {
  hex = "8ac8043f1d71220b3cc2908a917fd025d675f17af4848845e9762b9049eb00001a9b420f187c000019eb03a1"
    + "056c28d85db69d25d643f90119ea031e0030b2edb5640600182d19e80382241ff4611e00c0486f6666061e00"
    + "2034d2f66306848845e9762b9049eb0000000083bd3028632ee71a9b420f1e00e09dfcbf6406008397170ba5"
    + "5fe9a10847327c33aa442660766bc1a03bb62ad7091e0090890bca64064268691e0030b2edb5640600c02b90"
    + "011a404b4c6001"
  var router = Router.resume(bakery, decoded(unhex(hex)))
  expect bytes.encode(router.checkpoint()) == unhex(hex)

  noon = january(10, 12h)
  expect router.used().sales == 1_000_091 and router.penalty() == 1000
  expect held_for_sales(router, noon) == 22_002_002
  expect tries_at(edit router, noon + 4s, Link.broadband) == []
  expect tries_at(edit router, noon + 5s, Link.broadband) == [(0, :cellular)]
}

test "a checkpoint from before it listed the awaited answers still opens" {
  hex = "86c8043f1d0b3c8a917fd025d6848845e9762b9049eb0000186e00000219e803"
    + "82241ff4611e00c0486f6666061e002034d2f66306848845e9762b9049eb00000000"
  saved = decoded(unhex(hex))
  router = Router.resume(bakery, saved)
  expect router.used() == Usage { sales: 110 } and router.penalty() == 1000
  expect router.month().start <= morning < router.month().end
}

test "a checkpoint from before there were jobs still opens" {
  hex = "87c8043f1d0b3cc2908a917fd025d6848845e9762b9049eb0000184b000101a1056c28d85db69d25d643"
    + "f901001e0080982817650600182819e80382241ff4611e00c0486f6666061e002034d2f66306848845e9"
    + "762b9049eb00000000"
  saved = decoded(unhex(hex))
  var router = Router.resume(bakery, saved)
  expect router.used() == Usage { sales: 75 } and router.checkpoint().awaited.size == 1
  expect router.collect() is none and router.hand_in(morning, :sales, "", 1, 1s) == 0
}

test "a checkpoint from before there was a busiest day opens with none" {
  hex = "88c8043f1d0b3cc2908a917fd025d67af4848845e9762b9049eb00001a40420f000119e8036019e80382241ff4"
    + "611e00c0486f6666061e002034d2f66306848845e9762b9049eb000000008397170ba55fe9a10847327c33aa4426"
    + "60766bc1a03bb62ad7091e00242cff176506426869e000c02b9000006001"
  saved = decoded(unhex(hex))
  var router = Router.resume(bakery, saved)
  now = january(15, 9h)
  expect router.used().sales == 1_000_000 and held_for_sales(router, now) == 10_000_000
  expect router.checkpoint().jobs.open.size == 1
  send_plain_sales(edit router, now, 1000)
  expect held_for_sales(router, now) == 17_000_000
}
