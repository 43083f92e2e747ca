// Times a packet's round trip through the router and the gateway, on each link.

import gateway { Gateway }
import uplink { Class, Link, Plan, Router, Settings }

const round_trips = 5_000_000

fn time_round_trips(link: Link, class: Class, size: Size) {
  var now = Moment.from_seconds(1_800_000_000), frame = List<u8>(), answer = List<u8>()
  var router = Router.new(Settings { plan: Plan { allowance: 1 << 40, reserve: 1 << 30 } }, now)
  var far_end = Gateway.new(), received = 0

  // No heartbeat is answered, so broadband soon counts as sick.
  while router.active_link() != link {
    now += 1s
    _ = router.poll(now, edit frame)
  }

  payload = List.filled(size, u8(7))
  start = Clock.monotonic()
  for _ in 0..round_trips {
    route = router.send(now, class, payload, size, edit frame)
    if route != :transmit(link) { panic("the packet took the wrong route") }
    :request(ticket, request) =
      take far_end.receive(now, link, frame, edit answer) else panic("the request was dropped")
    _ = ticket.reply(now, request, edit answer)
    reply = router.receive(now, link, answer) else panic("the reply was dropped")
    received += reply.size
  }

  nanoseconds = (Clock.monotonic() - start).micros() * 1000 / round_trips
  Console.print("{link}, {class}, {received / round_trips} bytes each way: {nanoseconds} ns")
}

fn main() {
  for size in [64, 1395] {
    time_round_trips(:broadband, :sales, size)
    time_round_trips(:cellular, :sales, size)
    time_round_trips(:cellular, :office, size)
  }
}
