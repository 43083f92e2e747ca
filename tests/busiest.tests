// What's held back for sales in a long outage, by the month's busiest day.

import bytes
import ../simulation { Conditions, Network, Server, dead }
import ../uplink { Checkpoint, Plan, Router, Settings }

const new_year = Moment.from_seconds(1_798_761_600)
const bakery = Settings { plan: Plan { allowance: 50_000_000, reserve: 10_000_000 } }

// The 32nd is 1 February.
fn january(day: Int, time_of_day: Duration = 0s) -> Moment {
  new_year + 24h * (day - 1) + time_of_day
}

fn Router.held_for_sales(self, now: Moment) -> Int {
  @held_back(now) - (500_000 - @used().heartbeats)
}

fn reread(saved: Checkpoint) -> Checkpoint {
  bytes.try_decode<Checkpoint>(bytes.encode(saved)) else panic("it reads back")
}

// Traffic has left broadband, and nothing has used cellular.
fn cut_off(now: Moment) -> Network {
  var network = Network.new(bakery, now)
  network.broadband = dead
  network.server = Server { percent_of_room: 100 }
  saved = network.router.checkpoint()
  network.resume_router(Checkpoint { ..saved, is_broadband_healthy: false, penalty: 1000 })
  network
}

fn Network.run_to(edit self, now: Moment) { @run(now - @now) }

fn Network.round(edit self) {
  _ = @offer(:sales, 1200, 200)
  for _ in 0..5 { _ = @offer(:orders, 1200, 200) }
}

test "orders leave sales enough in an outage that begins on the 5th" {
  var network = cut_off(january(5))
  while network.now < january(32) {
    if network.now == january(6) {
      expect network.router.held_for_sales(network.now) == 27_406_080
    }

    network.round()
    network.run(2m)
  }

  expect network.tally(:sales).waited == 0 and network.tally(:sales).answered == 19_440
  expect network.tally(:orders).on_cellular >= 14_000
}

test "no sale waits in a shop that's open by day, whenever the outage begins" {
  first_dead_day = each(11, 1)
  var network = cut_off(january(1))
  for day in 1..=31 {
    network.broadband = if day >= first_dead_day { dead } else { Conditions {} }
    for minute in 6 * 60..18 * 60 {
      network.run_to(january(day, 1m * minute))
      network.round()
      is_dead = day >= first_dead_day or (day == 2 and 9 * 60 <= minute < 9 * 60 + 10)
      network.broadband = if is_dead { dead } else { Conditions {} }
    }

    network.run_to(january(day + 1))
  }

  expect network.tally(:sales).waited == 0
  expect network.tally(:sales).on_cellular >= 720 * (32 - first_dead_day)
}

test "one busy day is held back for each day that's left, until the month ends" {
  var network = cut_off(january(10, 12h))
  for _ in 0..1000 { expect network.offer(:sales, 967, 0) == :transmit(:cellular) }
  expect network.router.held_for_sales(network.now) == 22_000_000

  network.run_to(january(15))
  if each(true, false) { network.resume_router(reread(network.router.checkpoint())) }
  for (day, held) in [(20, 12_000_000), (25, 10_000_000), (32, 10_000_000)] {
    network.run_to(january(day, 12h))
    expect network.router.held_for_sales(network.now) == held
  }
}
