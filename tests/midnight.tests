// Sends requests in the last moments of a month, which the carrier may bill in the next.

import ../simulation { Network, dead }
import ../uplink { Class, Plan, Router, Settings, Usage }
import ./helpers/answers { reply_to }
import ./helpers/setup { failed_over, in_outage, january, restarted, through_bytes }

const midnight = january(32)
const small = Settings { plan: Plan { allowance: 100_000, reserve: 20_000 } }

// Broadband is dead, and the latest heartbeat on cellular was answered long ago.
fn before_midnight(time_left: Duration) -> Network {
  in_outage(midnight - 1h, 1h - time_left, small)
}

// Returns what the new month opens with. Its first poll may have added a heartbeat to that.
fn Network.run_to_midnight(edit self) -> Usage {
  @run(midnight - @now)
  expect @router.month().start == midnight
  heartbeats = @bill.count(charge => charge.at == midnight and charge.purpose == :heartbeat)
  Usage { ..@router.used(), heartbeats: @router.used().heartbeats - 62 * heartbeats }
}

test "a sale that arrives just after midnight doesn't overdraw the new month" {
  var network = before_midnight(50ms)
  expect network.offer(:sales, 1000, 0) == :transmit(:cellular)
  if each(true, false) {
    network.resume_router(through_bytes(network.router.checkpoint()))
  }

  opening = network.run_to_midnight()
  for class in [each(Class.all), :sales] {
    for size in [1000, 100, 0] {
      while network.offer(class, size, 0) is :transmit(_) {}
    }
  }

  network.run(1s)  // By when the echo of midnight's heartbeat is on the bill too.
  billed = network.bill.sum(charge => if charge.arrives_at >= midnight { charge.bytes } else { 0 })
  expect 100_000 - 33 < billed <= 100_000
  expect opening == Usage { sales: 1033 }
}

test "a request counts in both months if it's sent 30 seconds or less before midnight" {
  (time_left, carried) = each((1us, 1033), (30s, 1033), (30s + 1us, 0), (31s, 0))
  var network = before_midnight(time_left)
  expect network.offer(:sales, 1000, 0) == :transmit(:cellular)
  expect network.offer(:orders, 1000, 0) == :transmit(:cellular)
  expect network.router.used().sales == 1033 and network.router.used().other == 1033
  expect network.run_to_midnight() == Usage { sales: carried, other: carried }
}

test "a reply that comes before midnight takes back its own room, and not its request" {
  saved = before_midnight(10s).router.checkpoint()
  var router = Router.resume(small, saved), frame = List<u8>()
  expect router.send(midnight - 10s, :sales, [0; 800], 200, edit frame) == :transmit(:cellular)
  reply = reply_to(frame, [0; 50])
  expect router.receive(midnight - 10s, :cellular, reply) is not none
  expect router.used().sales == 914
  expect router.send(midnight, :bulk, "", 0, edit frame) == :wait(:broadband_only)
  expect router.used() == Usage { sales: 833 }
}

test "a heartbeat counts in both months too, and so does its echo if that hasn't come" {
  (time_left, heartbeat) = each((30s, 31), (31s, 0))
  var network = Network.new(small, midnight - time_left)
  is_lost = each(true, false)
  if is_lost { network.cellular = dead }
  network.run(1s)
  expect network.router.checkpoint().carried
    == Usage { heartbeats: heartbeat + if is_lost { 31 } else { 0 } }
}

test "a sale and reply that may cross midnight are in the new month even after a power cut" {
  var router = failed_over(), frame = List<u8>()
  expect router.send(midnight - 1s, :sales, "hi", 9, edit frame) == :transmit(:cellular)
  var resumed = restarted(router)
  _ = resumed.send(midnight, :sales, "hi", 0, edit frame)
  expect resumed.month().start == midnight and resumed.used() == Usage { sales: 35 + 40 + 35 }
}
