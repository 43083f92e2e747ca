// Runs the demo's month, with a heartbeat every second, and checks the carrier's bill.

import ../demo/bakery

fn insist(holds: Bool, rule: Str) {
  if not holds { panic("broken: {rule}") }
}

fn main() {
  var network = bakery.open()
  for day in 1..=bakery.days { bakery.run_day(edit network, day) }

  allowance = bakery.plan.allowance
  billed = network.bill.sum(charge => charge.bytes)
  heartbeats = network.bill.filter(charge => charge.purpose == :heartbeat)
  heartbeat_bytes = heartbeats.sum(charge => charge.bytes)
  header_bytes = 5 * (network.bill.size - heartbeats.size)

  // The last heartbeat's echo may be paid for and not yet sent.
  insist(network.router.used().total() - billed is 0 | 31, "every byte is counted")
  insist(billed <= allowance, "the allowance isn't exceeded")
  insist(network.tally(:office).waited > 0, "the month is hard enough to need rationing")
  insist(network.tally(:sales).waited == 0, "no sale waits")
  insist(network.tally(:bulk).on_cellular == 0, "bulk traffic never moves")
  insist(heartbeat_bytes <= allowance / 100, "heartbeats take at most 1%")
  insist(header_bytes <= allowance / 100, "tunnel headers take at most 1%")
  insist(network.router.active_link() == :broadband, "traffic returns")
}
