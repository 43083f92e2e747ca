// The settings, the times, the routers and the networks that tests start from.

import bytes
import ../../simulation { Network, dead }
import ../../uplink { Checkpoint, Plan, Router, Settings, Usage }
import ./answers { echo_to }

pub const bakery = Settings { plan: Plan { allowance: 50_000_000, reserve: 10_000_000 } }

pub const morning = january(15, 8h)

// In 2027, and in UTC. The 32nd is 1 February.
pub fn january(day: Int, time_of_day: Duration = 0s) -> Moment {
  Moment.from_seconds(1_798_761_600) + 24h * (day - 1) + time_of_day
}

pub fn decoded(saved: [u8]) -> Checkpoint {
  bytes.try_decode<Checkpoint>(saved) else panic("it isn't a checkpoint")
}

// The checkpoint as it would be read back from a disk.
pub fn through_bytes(saved: Checkpoint) -> Checkpoint { decoded(bytes.encode(saved)) }

pub fn restarted(router: Router, settings: Settings = bakery) -> Router {
  Router.resume(settings, through_bytes(router.checkpoint()))
}

// Polls each second between these two times after `morning`. Heartbeats are answered on cellular,
// and on broadband only if it's up.
pub fn keep_polling(edit router: Router, from: Duration, to: Duration, is_broadband_up: Bool) {
  var frame = List<u8>()
  for second in from.seconds()..to.seconds() {
    now = morning + 1s * second
    while router.poll(now, edit frame) is some(link) {
      if link == :cellular or is_broadband_up {
        expect router.receive(now, link, echo_to(frame)) is none
      }
    }
  }
}

// Broadband has been silent for the 4 seconds from `morning`, so it has failed once.
pub fn failed_over() -> Router {
  var router = Router.new(bakery, morning)
  keep_polling(edit router, 0s, 4s, false)
  router
}

// Broadband has the highest penalty, so traffic is on cellular before the first poll.
pub fn penalized(
  now: Moment = morning,
  settings: Settings = bakery,
  used: Usage = Usage {},
) -> Router {
  Router.resume(settings, Checkpoint {
    ..Router.new(settings, now).checkpoint(),
    used,
    penalty: 8000,
  })
}

// Broadband has been dead for `span`, since the network started.
pub fn in_outage(start: Moment, span: Duration, settings: Settings = bakery) -> Network {
  var network = Network.new(settings, start)
  network.broadband = dead
  network.run(span)
  network
}

// Restarts the router with all but the reserve of `bakery` used, which stops cellular's heartbeats.
pub fn with_only_the_reserve(take network: Network) -> Network {
  used = Usage { other: 40_000_000 }
  network.resume_router(Checkpoint { ..network.router.checkpoint(), used })
  network
}

// A plain sale asks for no reply, and costs 1000 bytes.
pub fn send_plain_sales(edit router: Router, now: Moment, count: Int) {
  var frame = List<u8>()
  for _ in 0..count {
    expect router.send(now, :sales, [0; 967], 0, edit frame) == :transmit(:cellular)
  }
}

// What a router on the plan of `bakery` holds back, without the heartbeats' unspent share.
pub fn held_for_sales(router: Router, now: Moment) -> Int {
  router.held_back(now) - (500_000 - router.used().heartbeats)
}
