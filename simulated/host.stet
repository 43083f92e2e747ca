// The simulated computer that runs the router: when it saves the checkpoint, and what a power cut
// makes it lose.
//
// It saves only before each try or transmission on cellular, and when it's told to. That keeps the
// count and the jobs safe, but it's less than README.md asks of a real host, which saves whenever
// the checkpoint has changed. So a power cut here can forget the penalty.

import ../uplink { Checkpoint, Class, Link, Route, Router }
import ./carrier { Charge }

pub type Host {
  has_power: Bool = true,
  // This is none while it's the same as the router's, so that a burst doesn't have to list the
  // awaited answers for each packet.
  on_disk: Checkpoint? = none,
  // What has come down on cellular since the last save: the bill's lines for what came unasked, and
  // the pairs of the answers that have a copy on its way.
  unsaved_lines: List<Size> = [],
  unsaved_pairs: List<Int> = [],
  forgotten_pairs: Set<Int> = Set(),  // Those that were unsaved at a power cut.
}

pub fn Host.new() -> Host { Host {} }

pub fn Host.save(edit self) {
  @on_disk = none
  @unsaved_lines.clear()
  @unsaved_pairs.clear()
}

// Call this before the router changes in a way that won't be saved.
fn Host.keep_last_save(edit self, router: Router) {
  if @on_disk is none { @on_disk = router.checkpoint() }
}

pub fn Host.send(
  edit self,
  edit router: Router,
  now: Moment,
  class: Class,
  payload: [u8],
  reply_room: Size,
  edit frame: List<u8>,
) -> Route fails uplink.TooLarge {
  if now >= router.month().end { @keep_last_save(router) }  // Even a packet that waits renews it.
  route = router.send(now, class, payload, reply_room, edit frame)
  if route == :transmit(:cellular) { @save() }
  route
}

// Polls until there's nothing more, and returns the frames to transmit.
pub fn Host.poll(edit self, edit router: Router, now: Moment) -> List<(Link, List<u8>)> {
  var frames = List<(Link, List<u8>)>()
  if not @has_power { return frames }
  @keep_last_save(router)
  loop {
    var frame = List<u8>()
    link = router.poll(now, edit frame) else return frames
    if link == :cellular or uplink.is_try(frame) { @save() }
    frames.push((link, frame))
  }
}

pub fn Host.receive(edit self, edit router: Router, now: Moment, link: Link, frame: [u8]) -> [u8]? {
  if not @has_power { return none }
  @keep_last_save(router)
  router.receive(now, link, frame)
}

// An answer has come down on cellular, and its copy will follow.
pub fn Host.note_original(edit self, pair: Int) { @unsaved_pairs.push(pair) }

// Something has come down on cellular unasked, and is the bill's last line. If it's the copy of an
// answer that a power cut hid, it takes that answer's place. The two are alike, so it's as though
// the copy had come first, and been missed.
pub fn Host.note_unasked(edit self, pair: Int?, edit bill: List<Charge>) {
  line = bill.size - 1
  @unsaved_lines.push(line)
  bill[line].is_missed = pair is some(number) and @forgotten_pairs.has(number)
}

pub fn Host.power_off(edit self) { @has_power = false }

// Returns the checkpoint to resume from, and marks the lines of the bill that it has missed.
pub fn Host.power_on(edit self, router: Router, edit bill: List<Charge>) -> Checkpoint {
  @has_power = true
  for line in @unsaved_lines { bill[line].is_missed = true }
  @forgotten_pairs.extend(@unsaved_pairs)
  @on_disk else router.checkpoint()
}
