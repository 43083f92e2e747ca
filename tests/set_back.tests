// Replies that are awaited while the router's clock is set back and it restarts.

import bytes
import ../core/wire
import ../uplink { Checkpoint, Plan, Router, Settings, Usage }

const noon = Moment.from_seconds(1_800_014_400)
const bakery = Settings { plan: Plan { allowance: 50_000_000, reserve: 10_000_000 } }

fn failed_over() -> Router {
  Router.resume(bakery, Checkpoint { ..Router.new(bakery, noon).checkpoint(), penalty: 8000 })
}

fn Router.rebooted(self) -> Router {
  saved = bytes.try_decode<Checkpoint>(bytes.encode(@checkpoint())) else panic("it reads back")
  Router.resume(bakery, saved)
}

// Returns the reply that the sale will get.
fn Router.sell(edit self, now: Moment) -> List<u8> {
  var frame = List<u8>(), reply = List<u8>()
  expect @send(now, :sales, [0; 800], 200, edit frame) == :transmit(:cellular)
  wire.write_reply(frame.be16(1) else panic("it has an id"), [7; 50], edit reply)
  reply
}

test "a reply is accepted once, though the clock was set back before a restart" {
  (set_back_to, arrives_at) = each((noon - 1s, noon + 28s), (noon - 1h, noon - 1h + 28s))
  var router = failed_over()
  reply = router.sell(noon)
  _ = router.sell(set_back_to)
  router = router.rebooted()

  expect router.receive(arrives_at, :cellular, reply) == some(reply[3..])
  expect router.used() == Usage { sales: 2128 }
  expect router.receive(arrives_at, :cellular, reply) is none
  expect router.used() == Usage { sales: 2128, stray: 81 }
}
