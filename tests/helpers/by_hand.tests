// Drives a router's jobs by hand, with no gateway.

import ../../core/wire
import ../../uplink { Link, Outcome, Router }
import ./answers { echo_to }
import ./setup { morning }

pub fn poll_once(edit router: Router, now: Moment) {
  var frame = List<u8>()
  _ = router.poll(now, edit frame)
}

// Polls until there's nothing more, and returns each try's job and link. Heartbeats are echoed,
// unless they're on the dead link.
pub fn tries_at(edit router: Router, now: Moment, dead: Link? = none) -> List<(Int, Link)> {
  var tries = List<(Int, Link)>(), frame = List<u8>()
  while router.poll(now, edit frame) is some(link) {
    if wire.read_header(frame) is some(:job_try(header)) {
      expect uplink.is_try(frame)
      tries.push((header.job, link))
    } else {
      expect tries.is_empty() and not uplink.is_try(frame)
      if dead != link { _ = router.receive(now, link, echo_to(frame)) }
    }
  }

  tries
}

// The seconds after `morning` at which there was a try.
pub fn seconds_tried(edit router: Router, from: Int, to: Int, dead: Link? = none) -> List<Int> {
  var seconds = List<Int>()
  for second in from..to {
    for _ in tries_at(edit router, morning + 1s * second, dead) { seconds.push(second) }
  }

  seconds
}

pub fn outcomes(edit router: Router) -> List<Outcome> {
  var found = List<Outcome>()
  while router.collect() is some(outcome) { found.push(outcome) }
  found
}

pub fn take_reply(edit router: Router, now: Moment, link: Link, id: u16, job: Int, payload: [u8]) {
  var frame = List<u8>()
  wire.write_job_reply(id, job, payload, edit frame)
  expect router.receive(now, link, frame) is none
}

pub fn answered(number: Int, reply: [u8]) -> Outcome {
  Outcome { number, class: :sales, ending: :answered(reply) }
}
