// A Router and a Gateway, joined by two simulated links. Use it to try a plan against outages.
//
// The simulated carrier keeps its own bill, from the datagrams that it carries and nothing else.

pub module

import random
import ./core/wire
import ./gateway { Gateway, Ticket }
import ./uplink { Checkpoint, Class, JobNumber, Link, Outcome, Route, Router, Settings }

// How a link treats each datagram, in either direction. `loss` and `copies` are probabilities.
pub data Conditions {
  delay: Duration = 20ms,
  jitter: Duration = 0s,  // Up to this much is added to the delay, which reorders datagrams.
  loss: F64 = 0.0,
  copies: F64 = 0.0,
} where delay >= 0s and jitter >= 0s and 0.0 <= loss <= 1.0 and 0.0 <= copies <= 1.0

pub const dead: Conditions = Conditions { loss: 1.0 }

// How the server behind the gateway answers. The gateway refuses a reply that takes a minute,
// unless it's a job's.
pub data Server {
  delay: Duration = 0s,
  jitter: Duration = 0s,         // Up to this much is added to the delay.
  is_size_random: Bool = false,  // Otherwise a reply fills `percent_of_room`, rounded up.
  percent_of_room: Int = 75,
} where delay >= 0s and jitter >= 0s and 0 < percent_of_room <= 100

pub type Purpose = traffic(Class) | heartbeat | unasked

// A line of the carrier's bill. A datagram is billed even if it's then lost.
pub data Charge {
  at: Moment,          // When it was sent, which is when some carriers bill it.
  arrives_at: Moment,  // When the others do. One that's lost takes the link's delay.
  purpose: Purpose,
  bytes: Int,
  is_missed: Bool = false,  // It came unasked, and a power cut kept it out of the checkpoint.
}

pub data Tally { on_broadband: Int = 0, on_cellular: Int = 0, waited: Int = 0, answered: Int = 0 }

// A try that the router transmitted.
pub data JobTry { at: Moment, job: JobNumber, link: Link }

// A job that the server was given. Its reply is random bytes, so that two can be told apart.
pub data Serving { at: Moment, job: JobNumber, reply: List<u8> }

// A reply waits at the server until it's time to send it down. A job's has no header until then.
type Leg = up | at_server | serving(gateway.Job) | down

type Datagram {
  arrives_at: Moment,
  link: Link,
  leg: Leg,
  purpose: Purpose,
  frame: List<u8>,
  pair: Int? = none,  // A copy and its original have the same number.
}

pub type Network {
  pub broadband: Conditions = Conditions {},
  pub cellular: Conditions = Conditions { delay: 60ms },
  pub server: Server = Server {},
  pub readonly now: Moment,
  pub readonly router: Router,
  pub readonly bill: List<Charge> = [],
  pub readonly tries: List<JobTry> = [],
  pub readonly served: List<Serving> = [],
  tallies: [Tally; 4] = [Tally {}; 4],
  own_servers: Map<Int, Server> = Map(),  // By job.
  settings: Settings,
  // The checkpoint is saved only before each try or transmission on cellular, and after handing
  // in, cancelling or collecting a job, which is the least that's safe. It's none while it's the
  // same as the router's, so that a burst doesn't have to list the awaited answers for each packet.
  saved: Checkpoint? = none,
  charges_when_saved: Size = 0,
  pair_count: Int = 0,
  // The pairs whose original has come down since the last save, or was forgotten in a power cut.
  unsaved_pairs: List<Int> = [],
  forgotten_pairs: Set<Int> = Set(),
  has_power: Bool = true,
  gateway: Gateway = Gateway.new(),
  next_poll_at: Moment,
  in_flight: Heap<Datagram> = Heap(),
  rng: random.Rng,
}

pub fn Network.new(settings: Settings, now: Moment, seed: Int = 0) -> Network
    fails uplink.WrongClock {
  router = Router.new(settings, now)
  Network { now, router, settings, next_poll_at: now, rng: random.new(seed) }
}

// What has become of a class's plain packets so far.
pub fn Network.tally(self, class: Class) -> Tally { @tallies[Int(class)] }

// Whether nothing is on its way over cellular.
pub fn Network.is_quiet(self) -> Bool {
  @in_flight.unordered().all(datagram => datagram.link == :broadband)
}

// Offers the router a packet.
pub fn Network.offer(edit self, class: Class, size: Size, reply_room: Size) -> Route
    fails uplink.TooLarge {
  var frame = List<u8>()
  if @now >= @router.month().end { @keep_saved() }  // Even a packet that waits renews the month.
  route = @router.send(@now, class, List.filled(size, u8(0)), reply_room, edit frame)
  edit tally = @tallies[Int(class)]
  match route {
    :transmit(:broadband) => tally.on_broadband += 1
    :transmit(:cellular) => tally.on_cellular += 1
    :wait(_) => tally.waited += 1
  }

  if route is :transmit(link) { @transmit(link, :up, :traffic(class), frame) }
  route
}

// Hands the router a job. With `server`, it's served in that way and not as the others are.
pub fn Network.hand_in(
  edit self,
  class: Class,
  size: Size,
  reply_room: Int,
  lifetime: Duration,
  server: Server? = none,
) -> JobNumber fails uplink.JobRefused {
  job = @router.hand_in(@now, class, List.filled(size, u8(0)), reply_room, lifetime)
  @save()
  if server is some(own) { @own_servers[job] = own }
  job
}

pub fn Network.cancel(edit self, job: Int) fails uplink.CancelRefused {
  @router.cancel(job)
  @save()
}

pub fn Network.collect(edit self) -> Outcome? {
  outcome = try @router.collect()
  @save()
  outcome
}

// Someone else sends the router a datagram on cellular, as a port scan would. It arrives at once.
pub fn Network.scan(edit self, size: Size) {
  frame = List.filled(size, u8(0xff))
  @deliver(Datagram { arrives_at: @now, link: :cellular, leg: :down, purpose: :unasked, frame })
}

// Cuts the router's power. It starts again at once, from its checkpoint.
pub fn Network.reboot_router(edit self) { @resume_router(@router.checkpoint()) }

// Cuts the router's power without warning. After `span` it starts again from what was last saved.
pub fn Network.cut_power(edit self, span: Duration) {
  @has_power = false
  @run(span)
  @has_power = true
  for edit charge in @bill[@charges_when_saved..] { charge.is_missed = charge.purpose == :unasked }
  @forgotten_pairs.extend(@unsaved_pairs)
  @resume_router(@saved else @router.checkpoint())
}

// The gateway forgets its jobs and frames, so it may answer the copies that are on their way
// to it. Returns the most that those answers can add to the bill.
pub fn Network.restart_gateway(edit self) -> Int {
  @gateway = Gateway.new()
  @in_flight.unordered().sum(datagram => {
    is_copy = datagram.link == :cellular and datagram.leg == :up and datagram.purpose == :unasked
    if is_copy {
      largest_answer(datagram.frame) + @settings.plan.packet_overhead
    } else {
      0
    }
  })
}

fn largest_answer(frame: [u8]) -> Int {
  match wire.read_header(frame) {
    some(:request(request)) => wire.reply_header_size + request.reply_room
    some(:job_try(sent)) => wire.job_reply_header_size + sent.reply_room
    else => wire.heartbeat_size
  }
}

// Starts the router again from any checkpoint.
pub fn Network.resume_router(edit self, checkpoint: Checkpoint) {
  @router = Router.resume(@settings, checkpoint)
  @save()
}

fn Network.save(edit self) {
  @saved = none
  @charges_when_saved = @bill.size
  @unsaved_pairs.clear()
}

// Call this before the router changes in a way that won't be saved.
fn Network.keep_saved(edit self) {
  if @saved is none { @saved = @router.checkpoint() }
}

pub fn Network.run(edit self, span: Duration) {
  end = @now + span
  loop {
    if @in_flight.peek() is some(first) and first.arrives_at <= min(@next_poll_at, end) {
      @deliver(@in_flight.pop(is_sooner) else panic("it was just seen"))
    } else if @next_poll_at <= end {
      @poll()
    } else {
      break
    }
  }

  @now = max(@now, end)
}

fn Network.poll(edit self) {
  @now = @next_poll_at
  @next_poll_at += @settings.heartbeat_interval
  if not @has_power { return }
  @keep_saved()
  var frame = List<u8>()
  while @router.poll(@now, edit frame) is some(link) {
    if wire.read_header(frame) is some(:job_try(sent)) {
      @save()
      @tries.push(JobTry { at: @now, job: sent.job, link })
    }

    @transmit(link, :up, purpose_of(frame), frame)
  }
}

// Of a frame that `poll` wrote.
fn purpose_of(frame: [u8]) -> Purpose {
  if wire.read_header(frame) is some(:job_try(sent)) { :traffic(sent.class) } else { :heartbeat }
}

fn Network.deliver(edit self, take datagram: Datagram) {
  @now = datagram.arrives_at
  match datagram.leg {
    :up => @serve(datagram.link, datagram.frame)
    :at_server => @transmit(datagram.link, :down, datagram.purpose, datagram.frame)
    :serving(job) => @reply_to_job(job, datagram.frame)
    :down => {
      if datagram.link == :cellular { @note_arrival(datagram) }
      if not @has_power { return }
      @keep_saved()
      if @router.receive(@now, datagram.link, datagram.frame) is some([class, ..]) {
        @tallies[class].answered += 1
      }
    }
  }
}

// If a power cut kept an answer from the router, its copy takes its place. The two are alike, so
// it's as though the copy had come first, and been missed.
fn Network.note_arrival(edit self, datagram: Datagram) {
  if datagram.purpose == :unasked {
    @charge(:cellular, :unasked, datagram.frame, @now)
    @bill[@bill.size - 1].is_missed = datagram.pair is some(pair) and @forgotten_pairs.has(pair)
  } else if datagram.pair is some(pair) {
    @unsaved_pairs.push(pair)
  }
}

fn Network.serve(edit self, link: Link, frame: [u8]) {
  var answer = List<u8>()
  match take @gateway.receive(@now, link, frame, edit answer) {
    :ignored => {}
    :echo => @transmit(link, :down, :heartbeat, answer)
    :request(ticket, _) => if ticket.reply_room > 0 { @reply(ticket) }
    :job(job, _) => @start_job(job, link)
    :answer(answer_link) => @transmit(answer_link, :down, purpose_of(frame), answer)
  }
}

// Each byte of a reply is its request's class, so that the bakery can tell whose it is.
fn Network.reply(edit self, take ticket: Ticket) {
  class = ticket.class
  (size, ready_at) = @plan_reply(@server, ticket.reply_room)
  var frame = List<u8>()
  link = ticket.reply(ready_at, List.filled(size, u8(Int(class))), edit frame) catch refusal {
    if refusal == :too_late { return }
    panic("the reply fits its room")
  }

  @in_flight.push(
    Datagram { arrives_at: ready_at, link, leg: :at_server, purpose: :traffic(class), frame },
    is_sooner,
  )
}

fn Network.start_job(edit self, job: gateway.Job, link: Link) {
  (size, ready_at) = @plan_reply(@own_servers.get(job.number) else @server, job.reply_room)
  reply = @rng.bytes(size)
  @served.push(Serving { at: @now, job: job.number, reply })
  purpose = Purpose.traffic(job.class)
  @in_flight.push(
    Datagram { arrives_at: ready_at, link, leg: :serving(job), purpose, frame: reply },
    is_sooner,
  )
}

fn Network.reply_to_job(edit self, job: gateway.Job, reply: [u8]) {
  var frame = List<u8>()
  delivery = @gateway.reply(@now, job, reply, edit frame) catch _ { panic("it fits its room") }
  if delivery is :transmit(link) { @transmit(link, :down, :traffic(job.class), frame) }
}

// How large the server's reply will be, and when it will be ready.
fn Network.plan_reply(edit self, server: Server, room: Size) -> (Size, Moment) {
  share = (server.percent_of_room * room).ceil_div(100)
  size = if server.is_size_random { @rng.between(1, room) } else { share }
  (size, @now + server.delay + if server.jitter > 0s { @up_to(server.jitter) } else { 0s })
}

// Copies are made on the Internet, so the carrier only bills those that come down to the bakery.
fn Network.transmit(edit self, link: Link, leg: Leg, purpose: Purpose, frame: [u8]) {
  if link == :cellular and leg == :up { @save() }
  conditions = match link {
    :broadband => @broadband
    :cellular => @cellular
  }

  if @rng.chance(conditions.loss) {
    @charge(link, purpose, frame, @now + conditions.delay)
    return
  }

  var arrives_at = @arrival_time(conditions), pair: Int? = none
  if @rng.chance(conditions.copies) {
    // The two are alike, so the one that nobody asked for is whichever comes second.
    other = @arrival_time(conditions)
    second = max(arrives_at, other) + 1us
    @pair_count += 1
    pair = @pair_count
    @in_flight.push(
      Datagram { arrives_at: second, link, leg, purpose: :unasked, frame, pair },
      is_sooner,
    )
    arrives_at = min(arrives_at, other)
  }

  @charge(link, purpose, frame, arrives_at)
  @in_flight.push(Datagram { arrives_at, link, leg, purpose, frame, pair }, is_sooner)
}

fn Network.arrival_time(edit self, conditions: Conditions) -> Moment {
  @now + conditions.delay + @up_to(conditions.jitter)
}

fn Network.up_to(edit self, longest: Duration) -> Duration {
  1us * @rng.below(longest.micros() + 1)
}

fn Network.charge(edit self, link: Link, purpose: Purpose, frame: [u8], arrives_at: Moment) {
  if link == :broadband { return }
  bytes = frame.size + @settings.plan.packet_overhead
  @bill.push(Charge { at: @now, arrives_at, purpose, bytes })
}

fn is_sooner(a: Datagram, b: Datagram) -> Bool { a.arrives_at < b.arrives_at }
