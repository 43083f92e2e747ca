// Datagrams that reach the gateway by accident, and aren't the tunnel's.

import codec
import random
import ../gateway { Gateway }
import ../uplink { Link, Outcome, Router }
import ./helpers/setup { bakery, morning }

// For example.com.
fn dns_query() -> List<u8> {
  codec.from_hex("082a01000001000000000000076578616d706c6503636f6d0000010001")
    else panic("it's hex")
}

fn Gateway.passes_on(edit self, datagram: [u8]) -> Bool {
  var answer = List<u8>()
  @receive(morning, :broadband, datagram, edit answer) is :job(_, _)
}

// Hands a new router this many sales, one at a time, and returns how many were answered.
fn Gateway.sales_answered(edit self, count: Int) -> Int {
  var router = Router.new(bakery, morning), frame = List<u8>(), answer = List<u8>(), answered = 0
  for _ in 0..count {
    number = router.hand_in(morning, :sales, "2 baguettes", 200, 2m)
    while router.poll(morning, edit frame) is some(link) {
      :job(job, _) = take @receive(morning, link, frame, edit answer) else continue
      expect @reply(morning, job, "approved", edit answer) == :transmit(link)
      _ = router.receive(morning, link, answer)
    }

    if router.collect() == Outcome { number, class: :sales, ending: :answered("approved".bytes) } {
      answered += 1
    } else {
      router.cancel(number)
      _ = router.collect()
    }
  }

  answered
}

test "a DNS query is ignored, and the sales after it are all answered" {
  var far_end = Gateway.new(), answer = List<u8>()
  is_ignored = far_end.receive(morning, :broadband, dns_query(), edit answer) is :ignored
  expect far_end.sales_answered(640) == 640
  expect is_ignored
}

test "a DNS query isn't a job, whatever its id" {
  var far_end = Gateway.new()
  rest = copy dns_query()[2..]
  for id in 0..=0xffff {
    expect not far_end.passes_on(concat([u16(id).be_bytes(), rest]))
  }
}

test "none of a million random datagrams is a job" {
  var far_end = Gateway.new(), rng = random.new(1)
  for _ in 0..1_000_000 { expect not far_end.passes_on(rng.bytes(rng.below(64))) }
}

// Generated bytes lean toward the small numbers that real protocols are full of.
test "no stray datagram costs a sale" (strays: List<(Link, u8, [u8; 16], List<u8>)>) {
  var far_end = Gateway.new(), answer = List<u8>()
  for (link, first, middle, rest) in strays {
    _ = far_end.receive(morning, link, concat([[first % 16], middle, rest]), edit answer)
  }

  expect far_end.sales_answered(64) == 64
}
