// Checks jobs against a plain model, on a network that can deliver any frame at any later time and
// any number of times, while both clocks jump and the router loses power.

import bytes
import ../core/wire { Try }
import ../gateway { Gateway }
import ../uplink { Checkpoint, Class, Ending, Link, Outcome, Plan, Router, Settings }
import ./helpers/answers { echo_to }
import ./helpers/setup { decoded, morning }

const roomy = Settings { plan: Plan { allowance: 1 << 40, reserve: 0 } }

// A frame or a job is chosen by counting back from the latest.
type Step =
  | hand_in(Class, u8)
  | fill(Class, u8)
  | wait(u8)
  | set_back(u8)
  | set_gateway_clock(i8)
  | deliver(u8)
  | deliver_all
  | reply(u8)
  | reply_to_all
  | cancel(u8)
  | collect(u8)
  | cut_power(Link)  // Traffic then takes this link.

data OpenJob {
  number: Int,
  class: Class,
  ends_at: Moment,
  tries: List<Moment> = [],
  is_due: Bool = true,
}

// What the router should hold.
data Model { open: List<OpenJob> = [], ended: List<Outcome> = [] }

fn Model.end(edit self, job: OpenJob, take ending: Ending) {
  @open.retain(other => other.number != job.number)
  @ended.push(Outcome { number: job.number, class: job.class, ending })
}

fn Model.advance(edit self, now: Moment) {
  for job in @open.sorted_by(job => job.ends_at) {
    if now >= job.ends_at {
      @end(job, if job.tries.is_empty() { :unsent } else { :unknown })
    }
  }

  for edit job in @open {
    latest = job.tries.last() else continue
    var wait = 5s
    for _ in 1..job.tries.size { wait += wait }
    if now < latest or now >= latest + wait { job.is_due = true }
  }
}

data Sent { header: Try, link: Link }

type World {
  router: Router,
  far_end: Gateway = Gateway.new(),
  now: Moment = morning,
  gateway_now: Moment = morning,
  model: Model = Model {},
  saved: (List<u8>, Model),
  frames: List<(Link, List<u8>)> = [],
  delivered: Size = 0,
  numbers: Set<Int> = Set(),
  cancelled: Set<Int> = Set(),
  collected: Map<Int, Ending> = Map(),
  served: Set<Int> = Set(),
  owed: List<gateway.Job> = [],
  arrived: List<(Sent, Moment)> = [],  // Without the copies.
  answered: List<Sent> = [],
}

fn World.new() -> World {
  router = Router.new(roomy, morning)
  saved = (bytes.encode(router.checkpoint()), Model {})
  World { router, saved }
}

fn World.save(edit self) { @saved = (bytes.encode(@router.checkpoint()), @model) }

fn World.is_open(self, number: Int) -> Bool { @model.open.any(job => job.number == number) }

fn World.hand_in(edit self, class: Class, lifetime: Duration) {
  held =
    @model.open.count(job => job.class == class) + @model.ended.count(job => job.class == class)
  if held == 64 {
    expect @router.hand_in(@now, class, "?", 20, lifetime) fails :class_full
    return
  }

  number = @router.hand_in(@now, class, "?", 20, lifetime)
  expect not @numbers.has(number)
  @numbers.add(number)
  @model.open.push(OpenJob { number, class, ends_at: @now + lifetime })
}

// The number may be one that was skipped, or the one after the latest.
fn World.cancel(edit self, age: u8) {
  unused = (@numbers.keys().max() else -1) + 1
  number = unused - age % (unused + 1)
  if @model.open.first_where(job => job.number == number) is some(job) {
    @router.cancel(number)
    @model.end(job, if job.tries.is_empty() { :unsent } else { :unknown })
    @cancelled.add(number)
    @save()
  } else if @model.ended.any(outcome => outcome.number == number) {
    expect @router.cancel(number) fails :already_ended
  } else {
    expect @router.cancel(number) fails :no_such_job
  }
}

fn World.poll(edit self) {
  var frame = List<u8>(), tried = List<Int>()
  while @router.poll(@now, edit frame) is some(link) {
    if wire.read_header(frame) is some(:job_try(header)) {
      expect link == @router.active_link() and not @cancelled.has(header.job)
      tried.push(header.job)
      @frames.push((link, frame))
    } else {
      _ = @router.receive(@now, link, echo_to(frame))
    }
  }

  @model.advance(@now)
  var due = @model.open.filter(job => job.is_due).sorted_by(job => Int(job.class))
  if @router.active_link() == :cellular {
    due.retain(job => job.class != :bulk)

    // Other tests say when a sick link takes its one sale.
    if not @router.is_healthy(:cellular) { due.truncate(min(tried.size, 1)) }
  }

  expect tried == due.map(job => job.number)
  for edit job in @model.open {
    if not tried.has(job.number) { continue }
    job.tries.push(@now)
    job.is_due = false
  }

  if not tried.is_empty() { @save() }
}

fn World.deliver(edit self, at: Size) {
  (link, frame) = @frames[at]
  header = wire.read_header(frame)
  if header is some(:job_try(sent)) {
    @serve(Sent { header: sent, link }, frame)
    return
  }

  strays = @router.used().stray
  expect @router.receive(@now, link, frame) is none
  if header is some(:job_reply(_, number))
      and @router.used().stray == strays
      and @model.open.first_where(job => job.number == number) is some(job) {
    @model.end(job, :answered("for {number}".bytes))
  }
}

fn World.serve(edit self, sent: Sent, frame: [u8]) {
  number = sent.header.job
  is_new = not @arrived.any(((earlier, _)) => earlier == sent)
  if is_new { @arrived.push((sent, @gateway_now)) }

  var answer = List<u8>()
  match take @far_end.receive(@gateway_now, sent.link, frame, edit answer) {
    :job(job, _) => {
      expect job.number == number and not @served.has(number)
      @served.add(number)
      @owed.push(job)
    }
    :answer(link) => @send_answer(link, answer, number)
    :ignored => {}
    :echo | :request(_, _) => panic("it's a try")
  }

  if is_new and @is_open(number) {
    expect @served.has(number)
    expect @answered.has(sent) or @owed.any(job => job.number == number)
  }
}

fn World.latest_try(self, number: Int) -> (Sent, Moment) {
  @arrived.last_where(((sent, _)) => sent.header.job == number) else panic("it was served")
}

fn World.send_answer(edit self, link: Link, frame: [u8], number: Int) {
  var (asker, _) = @latest_try(number)
  if wire.read_header(frame) is some(:echo(id)) {
    (asker, _) = @arrived.last_where(((sent, _)) => sent.link == :cellular and sent.header.id == id)
      else panic("nothing asked for it")
  } else {
    expect wire.read_header(frame) == :job_reply(asker.header.id, number)
  }

  expect link == asker.link and not @answered.has(asker)
  @answered.push(asker)
  @frames.push((link, frame))
}

fn World.reply(edit self, at: Size) {
  job = @owed.remove(at)
  (_, arrived_at) = @latest_try(job.number)
  is_in_time = 0s <= @gateway_now - arrived_at < 1m
  var frame = List<u8>()
  match @far_end.reply(@gateway_now, job, "for {job.number}", edit frame) {
    :transmit(link) => {
      expect is_in_time
      @send_answer(link, frame, job.number)
    }
    :kept => expect not is_in_time
    :dropped => expect not @is_open(job.number)
  }
}

fn World.collect(edit self) {
  expect @router.collect() == @model.ended.first()
  if @model.ended.is_empty() { return }
  outcome = @model.ended.remove(0)
  expect not @collected.has(outcome.number)
  @collected[outcome.number] = outcome.ending
}

fn World.play(edit self, step: Step) {
  match step {
    :hand_in(class, seconds) => @hand_in(class, 1s * seconds + 1s)
    :fill(class, seconds) => for _ in 0..64 { @hand_in(class, 1s * seconds + 1s) }
    :wait(seconds) => {
      @now += 1s * (seconds % 64)
      @gateway_now += 1s * (seconds % 64)
    }
    :set_back(seconds) => @now -= 1s * seconds
    :set_gateway_clock(minutes) => @gateway_now += 1m * minutes
    :deliver(age) => if not @frames.is_empty() { @deliver(@frames.size - 1 - age % @frames.size) }
    :deliver_all => for at in replace(edit @delivered, @frames.size)..@frames.size { @deliver(at) }
    :reply(age) => if not @owed.is_empty() { @reply(@owed.size - 1 - age % @owed.size) }
    :reply_to_all => while not @owed.is_empty() { @reply(0) }
    :cancel(age) => @cancel(age)
    :collect(count) => for _ in 0..=count { @collect() }
    :cut_power(link) => {
      penalty = if link == :cellular { 8000 } else { 0 }
      @router = Router.resume(roomy, Checkpoint { ..decoded(@saved.0), penalty })
      @model = @saved.1
    }
  }

  if step is :hand_in(_, _) | :fill(_, _) | :collect(_) { @save() }
  if step is :hand_in(_, _) | :wait(_) | :set_back(_) { @poll() }
}

test "each job is served at most once and gets one true outcome, whatever happens" (
  steps: List<Step>,
) {
  var world = World.new()
  for step in steps.first_items(40) { world.play(step) }

  // Every frame arrives once more, after all of the outcomes are known.
  world.now += 24h
  world.poll()
  world.play(:collect(255))
  for at in 0..world.frames.size { world.deliver(at) }

  expect world.collected.size == world.numbers.size and world.router.collect() is none
  for number, ending in world.collected {
    if ending is :answered(reply) {
      expect world.served.has(number) and reply == "for {number}".bytes
    }

    if ending == :unsent { expect not world.served.has(number) }
  }
}
