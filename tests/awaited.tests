// Replies that are awaited while the router restarts, or its clock is set back.

import ../uplink { Checkpoint, Router, Usage }
import ./helpers/answers { echo_to, reply_to }
import ./helpers/setup { bakery, failed_over, january, morning, penalized, restarted }

const noon = january(15, 12h)

test "a reply is awaited through any number of restarts, and accepted once" {
  var router = failed_over(), frame = List<u8>()
  expect router.send(morning + 4s, :sales, "", 9, edit frame) == :transmit(:cellular)
  reply = reply_to(frame, "ok")
  for second in 5..8 {
    router = restarted(router)
    expect router.send(morning + 1s * second, :sales, "", 0, edit frame) == :transmit(:cellular)
  }

  used = router.used()
  expect router.receive(morning + 9s, :cellular, reply) == some("ok".bytes)
    and router.used() == used
  router = restarted(router)
  expect router.receive(morning + 9s, :cellular, reply) is none and router.used().stray == 33
}

test "the checkpoint doesn't grow with replies that were lost" {
  var router = failed_over(), frame = List<u8>()
  for second in 0..1000 {
    expect router.send(morning + 1s * second, :sales, "", 9, edit frame) == :transmit(:cellular)
    expect router.checkpoint().awaited.size == min(second + 1, 120)
  }
}

test "a reply isn't taken as paid for if the count has been edited to leave it out" {
  var router = failed_over(), frame = List<u8>()
  expect router.send(morning + 4s, :sales, "", 9, edit frame) == :transmit(:cellular)
  router = Router.resume(bakery, Checkpoint { ..router.checkpoint(), used: Usage { other: 39 } })
  expect router.receive(morning + 5s, :cellular, reply_to(frame)) is none
  expect router.used() == Usage { other: 39, stray: 31 }
}

// Returns the reply that the sale will get.
fn Router.sell(edit self, now: Moment) -> List<u8> {
  var frame = List<u8>()
  expect @send(now, :sales, [0; 800], 200, edit frame) == :transmit(:cellular)
  reply_to(frame, [7; 50])
}

test "a reply is accepted once, though the clock was set back before a restart" {
  (set_back_to, arrives_at) = each((noon - 1s, noon + 28s), (noon - 1h, noon - 1h + 28s))
  var router = penalized(noon)
  reply = router.sell(noon)
  _ = router.sell(set_back_to)
  router = restarted(router)

  expect router.receive(arrives_at, :cellular, reply) == some(reply[3..])
  expect router.used() == Usage { sales: 2128 }
  expect router.receive(arrives_at, :cellular, reply) is none
  expect router.used() == Usage { sales: 2128, stray: 81 }
}

test "the checkpoint doesn't grow with lost replies while the clock is behind" {
  var router = penalized(noon)
  _ = router.sell(noon)
  for second in 0..1000 {
    _ = router.sell(Moment.epoch() + 1s * second)
    expect router.checkpoint().awaited.size == 1 + min(second + 1, 120)
  }
}

type Step = sell | hand_in | poll | wait(u8) | set_back(u16) | restart | answer(u8)

data Owed { asked_at: Duration, frame: List<u8> }

test "each answer that comes in time is accepted once, however the clock is set back" (
  steps: List<Step>,
) {
  var router = penalized(noon), frame = List<u8>(), now = noon, elapsed = 0s, owed = List<Owed>()
  for step in steps.first_items(60) + [:restart] + List.filled(200, Step.answer(0)) {
    match step {
      :sell => if router.is_healthy(:cellular) {
        owed.push(Owed { asked_at: elapsed, frame: router.sell(now) })
      }
      :hand_in => _ = router.hand_in(now, :orders, "", 1, 1s)
      :poll => while router.poll(now, edit frame) is some(link) {
        if link == :cellular { owed.push(Owed { asked_at: elapsed, frame: echo_to(frame) }) }
      }
      :wait(seconds) => {
        now += 1s * (seconds % 64)
        elapsed += 1s * (seconds % 64)
      }
      :set_back(seconds) => now -= 1s * seconds
      :restart => router = restarted(router)
      :answer(choice) => {
        owed.retain(item => elapsed - item.asked_at < 2m)
        if owed.is_empty() { continue }
        answer = owed.remove(choice % owed.size).frame
        strays = router.used().stray
        is_passed_on = router.receive(now, :cellular, answer) is not none
        expect router.used().stray == strays and is_passed_on == (answer.size > 3)
        expect router.receive(now, :cellular, answer) is none
        expect router.used().stray == strays + answer.size + 28
      }
    }
  }
}
