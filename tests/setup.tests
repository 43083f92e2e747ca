// The settings, the times and the routers that tests start from. It has no tests of its own.

import bytes
import ../uplink { Checkpoint, Plan, Router, Settings }

pub const bakery = Settings { plan: Plan { allowance: 50_000_000, reserve: 10_000_000 } }

pub const morning = january(15, 8h)

// In 2027, and in UTC. The 32nd is 1 February.
pub fn january(day: Int, time_of_day: Duration = 0s) -> Moment {
  Moment.from_seconds(1_798_761_600) + 24h * (day - 1) + time_of_day
}

pub fn decoded(saved: [u8]) -> Checkpoint {
  bytes.try_decode<Checkpoint>(saved) else panic("it isn't a checkpoint")
}

// The checkpoint as it would be read back from a disk.
pub fn through_bytes(saved: Checkpoint) -> Checkpoint { decoded(bytes.encode(saved)) }

pub fn restarted(router: Router, settings: Settings = bakery) -> Router {
  Router.resume(settings, through_bytes(router.checkpoint()))
}
