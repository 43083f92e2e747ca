// A router's jobs, with no gateway.

import bytes
import codec
import ../uplink { Checkpoint, Class, JobRefused, Outcome, Plan, Router, Settings, Usage }

const noon = Moment.from_seconds(1_800_000_000)
const bakery = Settings { plan: Plan { allowance: 50_000_000, reserve: 10_000_000 } }

fn Router.rebooted(self, settings: Settings = bakery) -> Router {
  saved = bytes.try_decode<Checkpoint>(bytes.encode(@checkpoint())) else panic("it reads back")
  Router.resume(settings, saved)
}

fn Router.poll_once(edit self, now: Moment) {
  var frame = List<u8>()
  _ = @poll(now, edit frame)
}

fn Router.outcomes(edit self) -> List<Outcome> {
  var outcomes = List<Outcome>()
  while @collect() is some(outcome) { outcomes.push(outcome) }
  outcomes
}

test "a job that's out of range is refused, and changes nothing" {
  var router = Router.new(bakery, noon)
  before = router.checkpoint()
  expect router.hand_in(noon, :sales, "", each(0, -1), 2m) fails :no_reply_room
  expect router.hand_in(noon, :sales, "", 1, each(0s, 1s - 1us, 24h + 1us, 25h)) fails :bad_lifetime
  expect router.hand_in(noon, :sales, [0; 1389], 1, 2m) fails :too_large(:payload)
  for room in [1393, Int.max_value()] {
    expect router.hand_in(noon, :sales, "", room, 2m) fails :too_large(:reply_room)
  }

  expect router.checkpoint() == before
  expect router.hand_in(noon, :sales, "", 1, 1s) == 0
  expect router.hand_in(noon, :sales, [0; 1388], 1392, 24h) == 1
}

expect "{JobRefused.too_large(:payload)}"
  == "the payload and its header are larger than max_frame_size"

test "a class has 64 jobs at most, and each counts until its outcome is collected" {
  var router = Router.new(bakery, noon)
  for _ in 0..64 { _ = router.hand_in(noon, :bulk, "", 1, 1s) }
  expect router.hand_in(noon, :bulk, "", 1, 1s) fails :class_full
  expect router.hand_in(noon, :sales, "", 1, 1s) == 64

  router.poll_once(noon + 1s)
  expect router.hand_in(noon + 1s, :bulk, "", 1, 1s) fails :class_full
  expect router.collect() == Outcome { number: 0, class: :bulk, ending: :unsent }
  expect router.hand_in(noon + 1s, :bulk, "", 1, 1s) == 65
  expect router.hand_in(noon + 1s, :bulk, "", 1, 1s) fails :class_full
}

test "lifetimes run out at a poll, from the earliest end and then the oldest job" {
  var router = Router.new(bakery, noon)
  jobs: [(Class, Duration); 4] = [(:sales, 3s), (:bulk, 2s), (:sales, 2s), (:office, 1s)]
  for (class, lifetime) in jobs { _ = router.hand_in(noon, class, "", 1, lifetime) }

  router.poll_once(noon + 1s - 1us)
  expect router.collect() is none
  router.poll_once(noon + 3s)
  expect router.outcomes().map(outcome => outcome.number) == [3, 1, 2, 0]
}

test "jobs, outcomes and the next number survive a restart" {
  var router = Router.new(bakery, noon)
  for lifetime in [1s, 1s, 2s] { _ = router.hand_in(noon, :sales, "hi", 9, lifetime) }
  router.poll_once(noon + 1s)
  expect router.collect()?.number == 0

  router = router.rebooted()
  expect router.outcomes() == [Outcome { number: 1, class: :sales, ending: :unsent }]
  router.poll_once(noon + 2s)
  expect router.outcomes() == [Outcome { number: 2, class: :sales, ending: :unsent }]
  router = router.rebooted()
  expect router.hand_in(noon + 2s, :sales, "hi", 9, 1s) == 3
}

test "a checkpoint from before there were jobs still opens" {
  hex = "87c8043f1d0b3cc2908a917fd025d6848845e9762b9049eb0000184b000101a1056c28d85db69d25d643"
    + "f901001e0080982817650600182819e80382241ff4611e00c0486f6666061e002034d2f66306848845e9"
    + "762b9049eb00000000"
  encoded = codec.from_hex(hex) else panic("it's hex")
  saved = bytes.try_decode<Checkpoint>(encoded) else panic("it reads back")
  var router = Router.resume(bakery, saved)
  expect router.used() == Usage { sales: 75 } and router.checkpoint().awaited.size == 1
  expect router.collect() is none and router.hand_in(noon, :sales, "", 1, 1s) == 0
}
