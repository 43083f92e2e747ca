// Checks the rules in NOTES.md against the simulated carrier's bill, across the end of a month.

import ../simulation { Conditions, Network, Purpose, dead }
import ../uplink { Class, Plan, Settings }

const midnight = Moment.from_seconds(1_801_440_000)  // 1 February 2027.

// It's small enough that a few bursts use it up.
const allowance = 40_000
const reserve = 10_000
const tight = Settings { plan: Plan { allowance, reserve } }

table Weather | conditions: Conditions {
  clear       | Conditions {}
  down        | dead
  lossy       | Conditions { loss: 0.3 }
  slow        | Conditions { delay: 3s, jitter: 25s }
  echoing     | Conditions { jitter: 2s, copies: 0.5 }
}

type Step =
  | offer(Class, u8, u8)
  | flood(Class, u8, u8)
  | run(u8)
  | broadband(Weather)
  | cellular(Weather)
  | reboot

fn billed(network: Network, is_february: Bool, matches: fn(Purpose) -> Bool) -> Int {
  network.bill.sum(charge => {
    if (charge.at >= midnight) == is_february and matches(charge.purpose) {
      charge.bytes
    } else {
      0
    }
  })
}

fn billed_this_month(network: Network) -> Int {
  billed(network, network.now >= midnight, _ => true)
}

fn check_bill(network: Network) {
  expect billed_this_month(network) <= network.router.used().total()
  for is_february in [false, true] {
    expect billed(network, is_february, purpose => purpose != :unasked) <= allowance
    expect billed(network, is_february, purpose => purpose == :heartbeat) <= allowance / 100
    not_sales =
      billed(network, is_february, purpose => purpose != :unasked and purpose != :traffic(:sales))
    expect not_sales <= allowance - reserve
  }
}

fn offer_and_check(edit network: Network, class: Class, size: Size, reply_room: Size) {
  match network.offer(class, size, reply_room) {
    :transmit(:broadband) => {
      expect network.router.is_healthy(:broadband) and network.router.penalty() < 800
    }
    :transmit(:cellular) => {
      expect class != :bulk
      if class != :sales { expect billed_this_month(network) <= allowance - reserve }
    }
    :wait(_) => if class == :sales and network.router.is_healthy(:cellular) {
      cost = 33 + size + if reply_room == 0 { 0 } else { 31 + reply_room }
      expect network.router.used().total() + cost > allowance
    }
  }
}

fn play(steps: [Step], seconds_to_midnight: u8, seed: Int) {
  var network = Network.new(tight, midnight - 1s * (Int(seconds_to_midnight) + 5), seed)
  network.broadband = dead
  network.run(4s)
  for step in steps {
    match step {
      :offer(class, size, room) => offer_and_check(edit network, class, size, room)
      :flood(class, size, room) => for _ in 0..30 {
        offer_and_check(edit network, class, 5 * Int(size), 5 * Int(room))
      }
      :run(seconds) => network.run(1s * (seconds % 64))
      :broadband(weather) => network.broadband = weather.conditions
      :cellular(weather) => network.cellular = weather.conditions
      :reboot => network.reboot_router()
    }

    check_bill(network)
  }

  network.run(2m)
  check_bill(network)
}

test "the rules hold whatever the traffic and the links do" (
  steps: List<Step>,
  lead: u8,
  seed: Int,
) {
  play(steps, lead, seed)
}

test "replies that cross midnight don't overdraw the new month" {
  class = each(Class.sales, :orders, :office)
  flood = Step.flood(class, 1, 250)
  play([:cellular(:slow), flood, flood, :run(2), flood, flood, :run(60), flood, :run(60)], 0, 1)
}

test "after other traffic has taken all that it can, the reserve is still there for sales" {
  var network = Network.new(tight, midnight - 1h)
  network.broadband = dead
  network.run(4s)
  class = each(Class.orders, :office)
  for size in [1000, 100, 0] {
    while network.offer(class, size, size) is :transmit(_) { network.run(1s) }
  }

  network.run(10m)
  for _ in 0..reserve / 1000 {
    expect network.offer(:sales, 500, 436) == :transmit(:cellular)
  }

  network.run(1s)
  expect network.tally(:sales).answered == 10
}

test "a copy that overtakes its original is counted once" {
  play([:run(1), :cellular(:echoing), :flood(:sales, 0, 1), :run(2)], 0, 0)
}
