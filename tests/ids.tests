// Sends so fast that the 16-bit ids come round while a slow server still owes replies.

import ../simulation { Network, Server }
import ../uplink { Class, Plan, Settings }
import ./helpers/setup { in_outage, morning }

const id_count = 65_536

fn with_slow_server(plan: Plan) -> Network {
  var network = in_outage(morning, 4s, Settings { plan })
  network.server = Server { delay: 59s }
  network
}

// Offers 5000 packets a second, and returns how many were sent.
fn flood(edit network: Network, class: Class, count: Int, size: Size, reply_room: Size) -> Int {
  var sent = 0
  for _ in 0..count {
    if network.offer(class, size, reply_room) is :transmit(_) { sent += 1 }
    network.run(200us)
  }

  sent
}

test "a small reply doesn't refund a large one that has the same id" {
  plan = Plan { allowance: 2_200_000, reserve: 0 }
  var network = with_slow_server(plan)
  expect flood(edit network, :sales, 100, 0, 1) == 100
  expect flood(edit network, :sales, id_count - 110, 0, 0) == id_count - 110
  expect flood(edit network, :sales, 20, 0, 1300) == 20

  // The small replies arrive, and whatever they left of the allowance is spent.
  network.run(50s)
  expect flood(edit network, :sales, 2000, 0, 0) < 2000
  network.run(1m)
  expect network.bill.sum(charge => charge.bytes) <= plan.allowance
  expect network.tally(:sales).answered == 120
}

test "a flood of orders takes neither a sale's reply nor the reserve" {
  plan = Plan { allowance: 14_000_000, reserve: 1_000_000 }
  var network = with_slow_server(plan)
  expect flood(edit network, :sales, 1, 0, 400) == 1
  orders = flood(edit network, :orders, 80_000, 0, 100)
  expect id_count < orders < 80_000
  network.run(2m)

  expect network.tally(:sales).answered == 1 and network.tally(:orders).answered == orders
  expect network.router.used().stray == 0
  expect network.bill.sum(charge => charge.bytes) <= network.router.used().total()
  expect flood(edit network, :sales, 1000, 967, 0) == 1000
}

test "a restart keeps every awaited reply, even while the ids are coming round" {
  var network = with_slow_server(Plan { allowance: 14_000_000, reserve: 1_000_000 })
  expect flood(edit network, :orders, id_count + 100, 0, 10) == id_count + 100
  network.cut_power(1s)
  network.run(2m)
  expect network.tally(:orders).answered == id_count + 100 and network.router.used().stray == 0
}
