// Sales go unanswered on cellular, while broadband is dead and heartbeats are few or have stopped.

import ../simulation { Conditions, Network, Server, Tally, dead }
import ./helpers/setup { in_outage, january, with_only_the_reserve }

const working = Conditions { delay: 60ms }

// Offers a sale that costs 1064 bytes in each second.
fn Network.sell_for(edit self, span: Duration) {
  for _ in 0..span / 1s {
    _ = @offer(:sales, 800, 200)
    @run(1s)
  }
}

test "a sale that's retried on a dead link leaves the reserve for when the link is back" {
  var network = with_only_the_reserve(in_outage(january(2), 5s))
  network.cellular = dead
  network.sell_for(120s)
  expect network.router.is_healthy(:cellular)
  network.sell_for(4s)
  expect not network.router.is_healthy(:cellular)
  network.sell_for(3h - 124s)
  expect network.router.used().total() - 40_000_000 <= 520_000

  network.cellular = working
  network.sell_for(32s)
  expect network.tally(:sales).answered > 0 and network.router.is_healthy(:cellular)
}

test "a day into a failover, sales show within 124 seconds that cellular has died" {
  var network = in_outage(january(2), 24h)
  network.cellular = dead
  network.sell_for(124s)
  expect not network.router.is_healthy(:cellular)
}

test "a server that takes 59 seconds keeps no sale waiting" {
  var network = with_only_the_reserve(in_outage(january(2), 5s))
  network.server = Server { delay: 59s }
  network.sell_for(10m)
  network.run(1m)
  expect network.tally(:sales) == Tally { on_cellular: 600, answered: 600 }
}

test "the third lost sale makes the link sick after 2 minutes, unless a later one is answered" {
  var network = with_only_the_reserve(in_outage(january(2), 5s))
  network.cellular = dead
  network.sell_for(2s)
  network.run(1h)
  expect network.router.is_healthy(:cellular)

  network.sell_for(1s)
  network.run(59s)
  is_answered = each(true, false)
  if is_answered { network.cellular = working }
  network.sell_for(1s)
  network.run(58s)
  expect network.router.is_healthy(:cellular)
  for span in [2s, 1h] {
    network.run(span)
    expect network.router.is_healthy(:cellular) == is_answered
  }
}

test "a silent server keeps no sale waiting while heartbeats are echoed" {
  var network = in_outage(january(2), 1m)
  network.server = Server { delay: 1h }
  network.sell_for(10m)
  expect network.tally(:sales) == Tally { on_cellular: 600 }
}
