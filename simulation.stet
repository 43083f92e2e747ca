// A Router and a Gateway, joined by two simulated links. Use it to try a plan against outages.
//
// The simulated carrier keeps its own bill, from the datagrams that it carries and nothing else.

pub module

import random
import ./core/wire
import ./gateway { Gateway, Ticket }
import ./uplink { Checkpoint, Class, Link, Route, Router, Settings }

// How a link treats each datagram, in either direction. `loss` and `copies` are probabilities.
pub data Conditions {
  delay: Duration = 20ms,
  jitter: Duration = 0s,  // Up to this much is added to the delay, which reorders datagrams.
  loss: F64 = 0.0,
  copies: F64 = 0.0,
} where delay >= 0s and jitter >= 0s and 0.0 <= loss <= 1.0 and 0.0 <= copies <= 1.0

pub const dead: Conditions = Conditions { loss: 1.0 }

// How the server behind the gateway answers. The gateway refuses a reply that takes a minute.
pub data Server {
  delay: Duration = 0s,
  jitter: Duration = 0s,         // Up to this much is added to the delay.
  is_size_random: Bool = false,  // Otherwise a reply fills three quarters of its room.
} where delay >= 0s and jitter >= 0s

pub type Purpose = traffic(Class) | heartbeat | unasked

// A line of the carrier's bill. A datagram is billed even if it's then lost.
pub data Charge {
  at: Moment,          // When it was sent, which is when some carriers bill it.
  arrives_at: Moment,  // When the others do. One that's lost takes the link's delay.
  purpose: Purpose,
  bytes: Int,
  is_missed: Bool = false,  // It came unasked, and a power cut kept it out of the checkpoint.
}

pub data Tally { on_broadband: Int = 0, on_cellular: Int = 0, waited: Int = 0, answered: Int = 0 }

// A reply waits at the server until it's time to send it down.
type Leg = up | at_server | down

type Datagram {
  arrives_at: Moment,
  link: Link,
  leg: Leg,
  purpose: Purpose,
  frame: List<u8>,
  pair: Int? = none,  // A copy and its original have the same number.
}

pub type Network {
  pub broadband: Conditions = Conditions {},
  pub cellular: Conditions = Conditions { delay: 60ms },
  pub server: Server = Server {},
  pub readonly now: Moment,
  pub readonly router: Router,
  pub readonly bill: List<Charge> = [],
  tallies: [Tally; 4] = [Tally {}; 4],
  settings: Settings,
  // The checkpoint is saved only before each transmission on cellular, which is the least that
  // keeps the allowance safe. It's none while it's the same as the router's, so that a burst of
  // packets doesn't have to list the awaited answers again for each.
  saved: Checkpoint? = none,
  charges_when_saved: Size = 0,
  pair_count: Int = 0,
  // The pairs whose original has come down since the last save, or was forgotten in a power cut.
  unsaved_pairs: List<Int> = [],
  forgotten_pairs: Set<Int> = Set(),
  has_power: Bool = true,
  gateway: Gateway = Gateway.new(),
  next_poll_at: Moment,
  in_flight: Heap<Datagram> = Heap(),
  rng: random.Rng,
}

pub fn Network.new(settings: Settings, now: Moment, seed: Int = 0) -> Network
    fails uplink.WrongClock {
  router = Router.new(settings, now)
  Network { now, router, settings, next_poll_at: now, rng: random.new(seed) }
}

// What has become of a class's packets so far.
pub fn Network.tally(self, class: Class) -> Tally { @tallies[Int(class)] }

// Whether nothing is on its way over cellular.
pub fn Network.is_quiet(self) -> Bool {
  @in_flight.unordered().all(datagram => datagram.link == :broadband)
}

// Offers the router a packet.
pub fn Network.offer(edit self, class: Class, size: Size, reply_room: Size) -> Route
    fails uplink.TooLarge {
  var frame = List<u8>()
  if @now >= @router.month().end { @keep_saved() }  // Even a packet that waits renews the month.
  route = @router.send(@now, class, List.filled(size, u8(0)), reply_room, edit frame)
  edit tally = @tallies[Int(class)]
  match route {
    :transmit(:broadband) => tally.on_broadband += 1
    :transmit(:cellular) => tally.on_cellular += 1
    :wait(_) => tally.waited += 1
  }

  if route is :transmit(link) { @transmit(link, :up, :traffic(class), frame) }
  route
}

// Someone else sends the router a datagram on cellular, as a port scan would. It arrives at once.
pub fn Network.scan(edit self, size: Size) {
  frame = List.filled(size, u8(0xff))
  @deliver(Datagram { arrives_at: @now, link: :cellular, leg: :down, purpose: :unasked, frame })
}

// Cuts the router's power. It starts again at once, from its checkpoint.
pub fn Network.reboot_router(edit self) { @resume_router(@router.checkpoint()) }

// Cuts the router's power without warning. After `span` it starts again from what was last saved.
pub fn Network.cut_power(edit self, span: Duration) {
  @has_power = false
  @run(span)
  @has_power = true
  for edit charge in @bill[@charges_when_saved..] { charge.is_missed = charge.purpose == :unasked }
  @forgotten_pairs.extend(@unsaved_pairs)
  @resume_router(@saved else @router.checkpoint())
}

// The gateway forgets which frames it has seen, so it may answer the copies that are on their way
// to it. Returns the most that those answers can add to the bill.
pub fn Network.restart_gateway(edit self) -> Int {
  @gateway = Gateway.new()
  @in_flight.unordered().sum(datagram => {
    is_copy = datagram.link == :cellular and datagram.leg == :up and datagram.purpose == :unasked
    if is_copy {
      largest_answer(datagram.frame) + @settings.plan.packet_overhead
    } else {
      0
    }
  })
}

fn largest_answer(frame: [u8]) -> Int {
  some(:request(request)) = wire.read_header(frame) else return wire.heartbeat_size
  wire.reply_header_size + request.reply_room
}

// Starts the router again from any checkpoint.
pub fn Network.resume_router(edit self, checkpoint: Checkpoint) {
  @router = Router.resume(@settings, checkpoint)
  @save()
}

fn Network.save(edit self) {
  @saved = none
  @charges_when_saved = @bill.size
  @unsaved_pairs.clear()
}

// Call this before the router changes in a way that won't be saved.
fn Network.keep_saved(edit self) {
  if @saved is none { @saved = @router.checkpoint() }
}

pub fn Network.run(edit self, span: Duration) {
  end = @now + span
  loop {
    if @in_flight.peek() is some(first) and first.arrives_at <= min(@next_poll_at, end) {
      @deliver(@in_flight.pop(is_sooner) else panic("it was just seen"))
    } else if @next_poll_at <= end {
      @poll()
    } else {
      break
    }
  }

  @now = max(@now, end)
}

fn Network.poll(edit self) {
  @now = @next_poll_at
  @next_poll_at += @settings.heartbeat_interval
  if not @has_power { return }
  @keep_saved()
  var frame = List<u8>()
  while @router.poll(@now, edit frame) is some(link) { @transmit(link, :up, :heartbeat, frame) }
}

fn Network.deliver(edit self, take datagram: Datagram) {
  @now = datagram.arrives_at
  match datagram.leg {
    :up => @serve(datagram.link, datagram.frame)
    :at_server => @transmit(datagram.link, :down, datagram.purpose, datagram.frame)
    :down => {
      if datagram.link == :cellular { @note_arrival(datagram) }
      if not @has_power { return }
      @keep_saved()
      if @router.receive(@now, datagram.link, datagram.frame) is some([class, ..]) {
        @tallies[class].answered += 1
      }
    }
  }
}

// If a power cut kept an answer from the router, its copy takes its place. The two are alike, so
// it's as though the copy had come first, and been missed.
fn Network.note_arrival(edit self, datagram: Datagram) {
  if datagram.purpose == :unasked {
    @charge(:cellular, :unasked, datagram.frame, @now)
    @bill[@bill.size - 1].is_missed = datagram.pair is some(pair) and @forgotten_pairs.has(pair)
  } else if datagram.pair is some(pair) {
    @unsaved_pairs.push(pair)
  }
}

fn Network.serve(edit self, link: Link, frame: [u8]) {
  var answer = List<u8>()
  match take @gateway.receive(@now, link, frame, edit answer) {
    :ignored => {}
    :echo => @transmit(link, :down, :heartbeat, answer)
    :request(ticket, _) => if ticket.reply_room > 0 { @reply(ticket) }
    :job(_, _) | :answer(_) => panic("the simulation has no jobs")
  }
}

// Each byte of a reply is its request's class, so that the bakery can tell whose it is.
fn Network.reply(edit self, take ticket: Ticket) {
  class = ticket.class
  room = Int(ticket.reply_room)
  size = if @server.is_size_random { @rng.between(1, room) } else { (3 * room).ceil_div(4) }
  var ready_at = @now + @server.delay, frame = List<u8>()
  if @server.jitter > 0s { ready_at += @up_to(@server.jitter) }
  link = ticket.reply(ready_at, List.filled(size, u8(Int(class))), edit frame) catch refusal {
    if refusal == :too_late { return }
    panic("the reply fits its room")
  }

  @in_flight.push(
    Datagram { arrives_at: ready_at, link, leg: :at_server, purpose: :traffic(class), frame },
    is_sooner,
  )
}

// Copies are made on the Internet, so the carrier only bills those that come down to the bakery.
fn Network.transmit(edit self, link: Link, leg: Leg, purpose: Purpose, frame: [u8]) {
  if link == :cellular and leg == :up { @save() }
  conditions = match link {
    :broadband => @broadband
    :cellular => @cellular
  }

  if @rng.chance(conditions.loss) {
    @charge(link, purpose, frame, @now + conditions.delay)
    return
  }

  var arrives_at = @arrival_time(conditions), pair: Int? = none
  if @rng.chance(conditions.copies) {
    // The two are alike, so the one that nobody asked for is whichever comes second.
    other = @arrival_time(conditions)
    second = max(arrives_at, other) + 1us
    @pair_count += 1
    pair = @pair_count
    @in_flight.push(
      Datagram { arrives_at: second, link, leg, purpose: :unasked, frame, pair },
      is_sooner,
    )
    arrives_at = min(arrives_at, other)
  }

  @charge(link, purpose, frame, arrives_at)
  @in_flight.push(Datagram { arrives_at, link, leg, purpose, frame, pair }, is_sooner)
}

fn Network.arrival_time(edit self, conditions: Conditions) -> Moment {
  @now + conditions.delay + @up_to(conditions.jitter)
}

fn Network.up_to(edit self, longest: Duration) -> Duration {
  1us * @rng.below(longest.micros() + 1)
}

fn Network.charge(edit self, link: Link, purpose: Purpose, frame: [u8], arrives_at: Moment) {
  if link == :broadband { return }
  bytes = frame.size + @settings.plan.packet_overhead
  @bill.push(Charge { at: @now, arrives_at, purpose, bytes })
}

fn is_sooner(a: Datagram, b: Datagram) -> Bool { a.arrives_at < b.arrives_at }
