// A Router and a Gateway, joined by two simulated links. Use it to try a plan against outages.
//
// A Network keeps the time, and moves each datagram to its next stop. What the router's host, the
// links, the server and the carrier do with it is in simulated/.

pub module

import random
import ./core/wire
import ./gateway { Gateway, Ticket }
import ./simulated/carrier
import ./simulated/host { Host }
import ./simulated/links
import ./simulated/servers
import ./uplink { Checkpoint, Class, JobNumber, Link, Outcome, Route, Router, Settings }

pub type Conditions = links.Conditions
pub type Server = servers.Server
pub type Purpose = carrier.Purpose
pub type Charge = carrier.Charge

pub const dead: Conditions = Conditions { loss: 1.0 }

// `answered` counts each reply that reaches the bakery, so broadband's copies count too.
pub data Tally { on_broadband: Int = 0, on_cellular: Int = 0, waited: Int = 0, answered: Int = 0 }

// A try that the router transmitted.
pub data JobTry { at: Moment, job: JobNumber, link: Link }

// A job that the server was given. Its reply is random bytes, so that two can be told apart.
pub data Serving { at: Moment, job: JobNumber, reply: List<u8> }

type Stop =
  | gateway
  | router
  | plain_reply_ready      // The server holds a reply until then.
  | job_done(gateway.Job)  // The datagram is the server's reply, which has no header yet.

type Datagram {
  next_stop: Stop,
  arrives_at: Moment,
  link: Link,
  purpose: Purpose,
  frame: List<u8>,
  pair: Int? = none,  // A copy and its original have the same number.
}

pub type Network {
  pub broadband: Conditions = Conditions {},
  pub cellular: Conditions = Conditions { delay: 60ms },
  pub server: Server = Server {},
  pub readonly now: Moment,
  pub readonly router: Router,
  pub readonly bill: List<Charge> = [],
  pub readonly tries: List<JobTry> = [],
  pub readonly served: List<Serving> = [],
  tallies: [Tally; 4] = [Tally {}; 4],
  own_servers: Map<Int, Server> = Map(),  // By job.
  settings: Settings,
  host: Host = Host.new(),
  gateway: Gateway = Gateway.new(),
  next_poll_at: Moment,
  in_flight: Heap<Datagram> = Heap(),
  pair_count: Int = 0,
  rng: random.Rng,
}

pub fn Network.new(settings: Settings, now: Moment, seed: Int = 0) -> Network
    fails uplink.WrongClock {
  router = Router.new(settings, now)
  Network { now, router, settings, next_poll_at: now, rng: random.new(seed) }
}

// What has become of a class's plain packets so far.
pub fn Network.tally(self, class: Class) -> Tally { @tallies[Int(class)] }

// Whether nothing is on its way over cellular.
pub fn Network.is_quiet(self) -> Bool {
  @in_flight.unordered().all(datagram => datagram.link == :broadband)
}

// Offers the router a packet.
pub fn Network.offer(edit self, class: Class, size: Size, reply_room: Size) -> Route
    fails uplink.TooLarge {
  var frame = List<u8>()
  payload = List.filled(size, u8(0))
  route = @host.send(edit @router, @now, class, payload, reply_room, edit frame)
  edit tally = @tallies[Int(class)]
  match route {
    :transmit(:broadband) => tally.on_broadband += 1
    :transmit(:cellular) => tally.on_cellular += 1
    :wait(_) => tally.waited += 1
  }

  if route is :transmit(link) { @transmit(link, :gateway, :traffic(class), frame) }
  route
}

// Hands the router a job. With `server`, it's served in that way and not as the others are.
pub fn Network.hand_in(
  edit self,
  class: Class,
  size: Size,
  reply_room: Int,
  lifetime: Duration,
  server: Server? = none,
) -> JobNumber fails uplink.JobRefused {
  job = @router.hand_in(@now, class, List.filled(size, u8(0)), reply_room, lifetime)
  @host.save()
  if server is some(own) { @own_servers[job] = own }
  job
}

pub fn Network.cancel(edit self, job: Int) fails uplink.CancelRefused {
  @router.cancel(job)
  @host.save()
}

pub fn Network.collect(edit self) -> Outcome? {
  outcome = try @router.collect()
  @host.save()
  outcome
}

// Someone else sends the router a datagram on cellular, as a port scan would. It arrives at once.
pub fn Network.scan(edit self, size: Size) {
  frame = List.filled(size, u8(0xff))
  @deliver(Datagram {
    next_stop: :router,
    arrives_at: @now,
    link: :cellular,
    purpose: :unasked,
    frame,
  })
}

// Saves the router's checkpoint, and starts it again from that at once.
pub fn Network.reboot_router(edit self) { @resume_router(@router.checkpoint()) }

// Cuts the router's power without warning. After `span` it starts again from what was last saved,
// which was at the latest try, transmission on cellular, restart or call about a job. A real host
// saves more often, so it wouldn't forget the penalty as this can.
pub fn Network.cut_power(edit self, span: Duration) {
  @host.power_off()
  @run(span)
  @resume_router(@host.power_on(@router, edit @bill))
}

// The gateway forgets its jobs and frames, so it may answer the copies that are on their way
// to it. Returns the most that those answers can add to the bill.
pub fn Network.restart_gateway(edit self) -> Int {
  @gateway = Gateway.new()
  @in_flight.unordered().sum(datagram => {
    is_copy =
      datagram.link == :cellular and datagram.next_stop == :gateway and datagram.purpose == :unasked
    if is_copy {
      carrier.billed_size(@settings.plan, carrier.largest_answer_size(datagram.frame))
    } else {
      0
    }
  })
}

// Starts the router again from any checkpoint.
pub fn Network.resume_router(edit self, checkpoint: Checkpoint) {
  @router = Router.resume(@settings, checkpoint)
  @host.save()
}

pub fn Network.run(edit self, span: Duration) {
  end = @now + span
  loop {
    if @in_flight.peek() is some(first) and first.arrives_at <= min(@next_poll_at, end) {
      @deliver(@in_flight.pop(is_sooner) else panic("it was just seen"))
    } else if @next_poll_at <= end {
      @poll()
    } else {
      break
    }
  }

  @now = max(@now, end)
}

fn Network.poll(edit self) {
  @now = @next_poll_at
  @next_poll_at += @settings.heartbeat_interval
  for (link, frame) in take @host.poll(edit @router, @now) {
    if wire.read_header(frame) is some(:job_try(sent)) {
      @tries.push(JobTry { at: @now, job: sent.job, link })
    }

    @transmit(link, :gateway, carrier.purpose_of(frame), frame)
  }
}

fn Network.deliver(edit self, take datagram: Datagram) {
  @now = datagram.arrives_at
  match datagram.next_stop {
    :gateway => @reach_gateway(datagram.link, datagram.frame)
    :router => @reach_router(datagram)
    :plain_reply_ready => @transmit(datagram.link, :router, datagram.purpose, datagram.frame)
    :job_done(job) => @finish_job(job, datagram.frame)
  }
}

fn Network.reach_router(edit self, datagram: Datagram) {
  Datagram { link, purpose, frame, pair, .. } = datagram
  if link == :cellular and purpose == :unasked {
    @charge(link, purpose, frame, @now)
    @host.note_unasked(pair, edit @bill)
  } else if link == :cellular and pair is some(number) {
    @host.note_original(number)
  }

  if @host.receive(edit @router, @now, link, frame) is some([class, ..]) {
    @tallies[class].answered += 1
  }
}

fn Network.reach_gateway(edit self, link: Link, frame: [u8]) {
  var answer = List<u8>()
  match take @gateway.receive(@now, link, frame, edit answer) {
    :ignored => {}
    :echo => @transmit(link, :router, :heartbeat, answer)
    :answer(answer_link) => @transmit(answer_link, :router, carrier.purpose_of(frame), answer)
    :request(ticket, _) => @start_request(ticket)
    :job(job, _) => @start_job(job, link)
  }
}

fn Network.start_request(edit self, take ticket: Ticket) {
  (link, purpose) = (ticket.link, Purpose.traffic(ticket.class))
  (arrives_at, frame) = servers.serve_request(@server, ticket, @now, edit @rng) else return
  @schedule(Datagram { next_stop: :plain_reply_ready, arrives_at, link, purpose, frame })
}

fn Network.start_job(edit self, job: gateway.Job, link: Link) {
  server = @own_servers.get(job.number) else @server
  (arrives_at, reply) = servers.serve_job(server, job, @now, edit @rng)
  @served.push(Serving { at: @now, job: job.number, reply })
  purpose = Purpose.traffic(job.class)
  @schedule(Datagram { next_stop: :job_done(job), arrives_at, link, purpose, frame: reply })
}

fn Network.finish_job(edit self, job: gateway.Job, reply: [u8]) {
  var frame = List<u8>()
  delivery = @gateway.reply(@now, job, reply, edit frame) catch _ { panic("it fits its room") }
  if delivery is :transmit(link) { @transmit(link, :router, :traffic(job.class), frame) }
}

// Copies are made on the Internet, so the carrier only bills those that come down to the bakery.
fn Network.transmit(
  edit self,
  link: Link,
  next_stop: Stop,
  purpose: Purpose,
  take frame: List<u8>,
) {
  conditions = match link {
    :broadband => @broadband
    :cellular => @cellular
  }

  match links.draw_fate(conditions, @now, edit @rng) {
    :lost => @charge(link, purpose, frame, @now + conditions.delay)
    :arrives(arrives_at) => {
      @charge(link, purpose, frame, arrives_at)
      @schedule(Datagram { next_stop, arrives_at, link, purpose, frame })
    }
    :arrives_twice(arrives_at, again_at) => {
      @charge(link, purpose, frame, arrives_at)
      @pair_count += 1
      original = Datagram { next_stop, arrives_at, link, purpose, frame, pair: @pair_count }
      @schedule(Datagram { ..original, arrives_at: again_at, purpose: :unasked })
      @schedule(original)
    }
  }
}

fn Network.charge(edit self, link: Link, purpose: Purpose, frame: [u8], arrives_at: Moment) {
  if link == :broadband { return }
  bytes = carrier.billed_size(@settings.plan, frame.size)
  @bill.push(Charge { at: @now, arrives_at, purpose, bytes })
}

fn Network.schedule(edit self, take datagram: Datagram) { @in_flight.push(datagram, is_sooner) }

fn is_sooner(a: Datagram, b: Datagram) -> Bool { a.arrives_at < b.arrives_at }
