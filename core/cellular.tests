import ../tests/helpers/answers { echo_to, reply_to }
import ./meter { Usage }
import ./plan { Month }

const start = Moment.epoch()

fn cellular_with(allowance: Size, packet_overhead: u8 = 28) -> Cellular {
  month = Month { start, end: start + longest_month }
  Cellular.new(Meter.new(Plan { allowance, reserve: allowance / 5, packet_overhead }, month))
}

// Polls every five seconds, and returns when each heartbeat was sent.
fn Cellular.heartbeats(
  edit self,
  span: Duration,
  is_needed: Bool,
  is_answered: Bool,
) -> List<Moment> {
  var times = List<Moment>(), frame = List<u8>()
  for step in 0..span / 5s {
    now = start + 5s * step
    if not @poll(now, is_needed, edit frame) { continue }
    times.push(now)
    if is_answered { expect not @receive(now, echo_to(frame)) }
  }

  times
}

test "a request and its reply are counted with their headers" {
  var link = cellular_with(1_000_000), frame = List<u8>()
  expect link.send(start, :sales, "pay", 100, edit frame) is none
  expect frame == [4, 0, 0, 0, 100, 'p', 'a', 'y']
  expect link.meter.used == Usage { sales: (28 + 5 + 3) + (28 + 3 + 100) }
  expect link.receive(start, answers.reply(0, "ok"))
  expect link.meter.used == Usage { sales: (28 + 5 + 3) + (28 + 3 + 2) }
}

test "a copy of a reply, and noise, are counted and dropped" {
  var link = cellular_with(1_000_000), frame = List<u8>()
  expect link.send(start, :orders, "", 10, edit frame) is none
  expect link.receive(start, answers.reply(0, "x"))
  expect not link.receive(start, answers.reply(0, "x")) and not link.receive(start, "?")
  expect link.meter.used == Usage { other: 33 + 32, stray: 32 + 29 }
}

test "every kind of datagram is counted with the plan's own overhead" {
  overhead = each(0, 48, 255)
  var link = cellular_with(1_000_000, u8(overhead)), frame = List<u8>()
  expect link.poll(start, false, edit frame) and not link.receive(start, answers.echo(0))
  expect link.send(start, :sales, "pay", 100, edit frame) is none
  expect link.receive(start, answers.reply(1, "ok"))
  expect not link.receive(start, "?") and not link.receive(start, [])
  expect link.meter.used == Usage {
    sales: 8 + 5 + 2 * overhead,
    heartbeats: 3 + 3 + 2 * overhead,
    stray: 1 + 0 + 2 * overhead,
  }
}

test "a datagram that's the first thing to happen in a month is counted in that month" {
  var link = cellular_with(1_000_000), frame = List<u8>()
  midnight = link.meter.month.end
  expect link.send(midnight - 1s, :sales, "pay", 100, edit frame) is none
  request = 28 + 5 + 3
  if each(true, false) {
    expect link.receive(midnight, answers.reply(0, "ok"))
    expect link.meter.used == Usage { sales: request + 28 + 3 + 2 }
  } else {
    expect not link.receive(midnight, "?")
    expect link.meter.used == Usage { sales: request + 28 + 3 + 100, stray: 29 }
  }

  expect link.meter.month.start == midnight
}

test "a reply stands in for a heartbeat, and a copy of it doesn't" {
  var link = cellular_with(1_000_000), frame = List<u8>()
  expect link.heartbeats(5s, true, true) == [start]
  expect link.send(start + 9s, :sales, "", 10, edit frame) is none
  expect link.receive(start + 10s, answers.reply(1))
    and not link.receive(start + 20s, answers.reply(1))
  expect not link.poll(start + 24s, true, edit frame)
  expect link.poll(start + 25s, true, edit frame)
}

test "a reply stands in for an echo that's lost" {
  var link = cellular_with(1_000_000), frame = List<u8>()
  expect link.heartbeats(5s, false, false) == [start]
  expect link.send(start + 1s, :sales, "", 10, edit frame) is none
  expect link.receive(start + 2s, answers.reply(1))
  expect not link.poll(start + 1m, false, edit frame) and not link.health.missed_latest()
}

test "on standby, heartbeats take half a percent of the allowance" {
  var link = cellular_with(1_000_000)
  expect link.heartbeats(longest_month, false, true).size == 80
  expect link.meter.used == Usage { heartbeats: 80 * 62 }
}

test "in a month-long outage, heartbeats start fast and still last to the end" {
  var link = cellular_with(1_000_000)
  times = link.heartbeats(longest_month, true, true)
  expect times[..3] == [start, start + 15s, start + 30s]
  expect times[times.size - 1] > start + longest_month - 10h
  expect link.meter.used.heartbeats <= 10_000
}

test "a miss on standby is followed up at once, until the link is known to be down" {
  var link = cellular_with(1_000_000)
  expect link.heartbeats(1h, false, false) == [start, start + 15s, start + 30s]
  expect not link.health.is_healthy
}

test "only an occasional sale tries a dead link, and its reply revives the link" {
  var link = cellular_with(1_000_000), frame = List<u8>()
  _ = link.heartbeats(1m, false, false)
  now = start + 1m
  expect link.send(now, :orders, "", 10, edit frame) == :cellular_down
  expect link.send(now, :sales, "", 10, edit frame) is none
  expect link.send(now + 29s, :sales, "", 10, edit frame) == :cellular_down
  expect link.send(now + 30s, :sales, "", 10, edit frame) is none
  expect link.receive(now + 31s, reply_to(frame))
  expect link.send(now + 31s, :orders, "", 10, edit frame) is none
}

test "a sale that wants no reply stays off a dead link only while that's being tried" {
  var link = cellular_with(1_000_000), frame = List<u8>()
  expect link.heartbeats(1m, false, false).last() == start + 30s
  expect link.send(start + 59s, :sales, "", 0, edit frame) == :cellular_down
  for _ in 0..2 {
    expect link.send(start + 60s, :sales, "", 0, edit frame) is none
  }

  expect link.send(start + 60s, :orders, "", 0, edit frame) == :cellular_down
  expect link.send(start + 60s, :sales, "", 10, edit frame) is none
  expect link.send(start + 89s, :sales, "", 0, edit frame) == :cellular_down
}

test "a plan too small for heartbeats sends none, and still carries a sale" {
  var link = cellular_with(6000), frame = List<u8>()
  expect link.heartbeats(1h, true, true).is_empty()
  expect link.send(start + 1h, :sales, "pay", 100, edit frame) is none
}

test "an echo revives a dead link, unless it takes five seconds" {
  var link = cellular_with(1_000_000), frame = List<u8>()
  _ = link.heartbeats(1m, false, false)
  expect not link.health.is_healthy and link.poll(start + 1m, true, edit frame)
  delay = each(4999ms, 5s)
  expect not link.receive(start + 1m + delay, echo_to(frame))
  expect link.health.is_healthy == (delay < 5s) and link.meter.used.stray == 0
}

test "routine heartbeats are a minute apart on the largest plan" {
  var link = cellular_with(1 << 40)
  expect link.heartbeats(3m, false, true) == [start, start + 1m, start + 2m]
}

test "a clock that's set back to before the month doesn't slow a failover's heartbeats" {
  var link = cellular_with(1_000_000), frame = List<u8>()
  long_ago = start - 24h * 365
  expect link.poll(long_ago, true, edit frame) and link.poll(long_ago + 15s, true, edit frame)
}
