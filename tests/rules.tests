// Checks the rules in NOTES.md against the simulated carrier's bill, across the end of a month.

import time
import ../simulation { Conditions, Network, Purpose, Server, dead }
import ../uplink { Checkpoint, Class, Damping, Month, Plan, Settings, Usage }

// These are small enough that a few bursts use them up.
type Allowance = Int where 0 <= it <= 200_000
type Percent = Int where 0 <= it <= 100
type OffsetMinutes = Int where -24 * 60 < it < 24 * 60

data Terms {
  allowance: Allowance = 40_000,
  reserve_percent: Percent = 25,
  packet_overhead: u8 = 28,
  billing_day: time.Day = 1,
  offset_minutes: OffsetMinutes = 0,
}

const tight = Terms {}

fn Terms.reserve(self) -> Size { @allowance * @reserve_percent / 100 }

// When the allowance is renewed in February 2027, worked out without the plan's calendar.
fn Terms.midnight(self) -> Moment {
  Moment.from_seconds(1_801_440_000) + 24h * (min(Int(@billing_day), 28) - 1) - 1m * @offset_minutes
}

table Weather | conditions: Conditions {
  clear       | Conditions {}
  down        | dead
  lossy       | Conditions { loss: 0.3 }
  slow        | Conditions { delay: 3s, jitter: 25s }
  slowest     | Conditions { delay: 29_999ms }
  echoing     | Conditions { jitter: 2s, copies: 0.5 }
}

table Load   | server: Server {
  idle       | Server {}
  busy       | Server { jitter: 59s, is_size_random: true }
  swamped    | Server { delay: 59_999ms }
  overloaded | Server { delay: 50s, jitter: 1m }
}

type Step =
  | offer(Class, u8, u8)
  | flood(Class, u8, u8)
  | hand_in(Class, u8, u8, u8)
  | cancel(u8)
  | run(u8)
  | broadband(Weather)
  | cellular(Weather)
  | server(Load)
  | scan(u8)
  | reboot
  | cut_power(u8)
  | restart_gateway

type Trial {
  terms: Terms,
  network: Network,
  // What a restarted gateway may have sent in answer to the network's copies. Nobody paid for it.
  unpaid: Int = 0,
}

// Traffic has just left broadband, the ids are about to wrap, and the month has `time_left` to run.
fn Trial.new(terms: Terms, time_left: Duration, seed: Int = 0) -> Trial {
  plan = Plan {
    allowance: terms.allowance,
    reserve: terms.reserve(),
    billing_day: terms.billing_day,
    utc_offset: 1m * terms.offset_minutes,
    packet_overhead: terms.packet_overhead,
  }

  var network = Network.new(Settings { plan }, terms.midnight() - time_left - 4s, seed)
  network.resume_router(Checkpoint { ..network.router.checkpoint(), next_id: 65_530 })
  network.broadband = dead
  network.run(4s)
  Trial { terms, network }
}

fn Trial.leave_only_the_reserve(edit self) {
  while @network.router.used().total() < @terms.allowance - @terms.reserve() { @network.scan(100) }
}

// One carrier bills a datagram when it's sent, and another when it arrives. One that's on its way
// at midnight is in both months here, so a limit that holds of this holds of either carrier's bill.
fn Trial.billed(self, is_new_month: Bool, matches: fn(Purpose) -> Bool) -> Int {
  midnight = @terms.midnight()
  @network.bill.sum(charge => {
    is_in_month = if is_new_month { charge.arrives_at >= midnight } else { charge.at < midnight }
    if is_in_month and not charge.is_missed and matches(charge.purpose) { charge.bytes } else { 0 }
  })
}

fn Trial.billed_this_month(self, matches: fn(Purpose) -> Bool) -> Int {
  @billed(@network.now >= @terms.midnight(), matches)
}

fn Trial.check_bill(self) {
  expect @billed_this_month(_ => true) - @unpaid <= @network.router.used().total()
  for is_new_month in [false, true] {
    asked = @billed(is_new_month, purpose => purpose != :unasked) - @unpaid
    expect asked <= @terms.allowance
    sales = @billed(is_new_month, purpose => purpose == :traffic(:sales))
    expect asked - sales <= @terms.allowance - @terms.reserve()
    heartbeats = @billed(is_new_month, purpose => purpose == :heartbeat) - @unpaid
    expect heartbeats <= @terms.allowance / 100
  }

  // An answer that was taken for a stray would be counted twice, and could eat into the reserve.
  is_new_month = @network.router.month().start == @terms.midnight()
  unasked = @billed(is_new_month, purpose => purpose == :unasked)
  expect @network.router.used().stray <= unasked + @unpaid
}

fn Trial.offer(edit self, class: Class, size: Size, reply_room: Size) {
  route = @network.offer(class, size, reply_room)
  router = @network.router
  match route {
    :transmit(:broadband) => {
      expect router.is_healthy(:broadband) and router.penalty() < 800
    }
    :transmit(:cellular) => {
      expect class != :bulk
      if class != :sales {
        expect @billed_this_month(_ => true) - @unpaid <= @terms.allowance - @terms.reserve()
      }
    }
    :wait(_) => if class == :sales and router.is_healthy(:cellular) {
      overhead = Int(@terms.packet_overhead)
      cost = overhead + 5 + size + if reply_room == 0 { 0 } else { overhead + 3 + reply_room }
      expect router.used().total() + cost > @terms.allowance
    }
  }
}

fn Trial.hand_in(edit self, class: Class, size: Size, reply_room: Size, lifetime: Duration) {
  while @network.collect() is not none {}
  for _ in 0..4 {
    _ = @network.hand_in(class, size, reply_room, lifetime) catch :class_full { return }
  }
}

fn Trial.cancel(edit self, choice: u8) {
  open = @network.router.checkpoint().jobs.open
  if not open.is_empty() { @network.cancel(open[choice % open.size].number) }
}

fn Trial.play(edit self, steps: [Step]) {
  for step in steps {
    match step {
      :offer(class, size, room) => @offer(class, size, room)
      :flood(class, size, room) => for _ in 0..30 { @offer(class, 5 * Int(size), 5 * Int(room)) }
      :hand_in(class, size, room, seconds) => {
        @hand_in(class, 5 * Int(size), 5 * Int(room) + 1, 1s * seconds + 1s)
      }
      :cancel(choice) => @cancel(choice)
      :run(seconds) => @network.run(1s * (seconds % 64))
      :broadband(weather) => @network.broadband = weather.conditions
      :cellular(weather) => @network.cellular = weather.conditions
      :server(load) => @network.server = load.server
      :scan(size) => @network.scan(size)
      :reboot => @network.reboot_router()
      :cut_power(seconds) => @network.cut_power(1s * seconds)
      :restart_gateway => @unpaid += @network.restart_gateway()
    }

    @check_bill()
  }

  @network.run(2m)
  @check_bill()
}

fn play(terms: Terms, steps: [Step], seconds_to_midnight: u8, seed: Int) {
  var trial = Trial.new(terms, 1s * (Int(seconds_to_midnight) + 1), seed)
  trial.play(steps)
}

test "the rules hold whatever the traffic and the links do" (
  steps: List<Step>,
  lead: u8,
  seed: Int,
) {
  play(tight, steps, lead, seed)
}

test "the rules hold on any plan" (terms: Terms, steps: List<Step>, lead: u8, seed: Int) {
  play(terms, steps, lead, seed)
}

// Few of the runs above have much on its way at midnight, and then spend the whole new month.
test "what's on its way at midnight doesn't overdraw the new month" (
  terms: Terms,
  weather: Weather,
  load: Load,
  last_steps: List<Step>,
  class: Class,
  lead: u16,
  seed: Int,
) {
  var trial = Trial.new(terms, 1ms * (Int(lead) % 32_000 + 1), seed)
  early = [Step.cellular(weather), :server(load), :offer(class, 200, 0), :offer(:sales, 0, 200)]
  trial.play(early + last_steps.first_items(4))
  trial.play([:cellular(:clear), :offer(:sales, 0, 1)])
  for spender in [class, :sales] {
    for size in [1000, 100, 0] {
      while trial.network.offer(spender, size, 0) == :transmit(:cellular) {}
    }

    trial.check_bill()
  }
}

// Plays the steps from a checkpoint that has this offset, and a month that's out by `shift`.
fn Trial.play_shifted(edit self, utc_offset: Duration, shift: Duration, steps: [Step]) {
  saved = @network.router.checkpoint()
  month = Month { start: saved.month.start + shift, end: saved.month.end + shift }
  @network.resume_router(Checkpoint { ..saved, month, utc_offset })
  @play(steps)
  @network.run(5m)
  expect @network.router.month().start == @terms.midnight()
}

test "the rules hold when the month was begun with another offset" (
  terms: Terms,
  first_offset_minutes: OffsetMinutes,
  steps: List<Step>,
  lead: u8,
  seed: Int,
) {
  var trial = Trial.new(terms, 1s * (Int(lead) + 1), seed)
  shift = 1m * (terms.offset_minutes - first_offset_minutes)
  trial.play_shifted(1m * first_offset_minutes, shift, steps)
}

test "the rules hold when the month doesn't fit its saved offset, so that its dates are guessed" (
  terms: Terms,
  shift_minutes: OffsetMinutes,
  steps: List<Step>,
  lead: u8,
  seed: Int,
) {
  var trial = Trial.new(terms, 1s * (Int(lead) + 1), seed)
  trial.play_shifted(1m * terms.offset_minutes, 1m * shift_minutes, steps)
}

fn may_lose_something(step: Step) -> Bool {
  step is :reboot
    | :cut_power(_)
    | :hand_in(_, _, _, _)  // A try gets no answer if the next arrives before the server's reply.
    | :cellular(:down | :lossy | :slow | :slowest)
    | :server(:overloaded)
}

// The tests above would pass if the router counted too much, which would keep sales waiting.
test "if nothing is lost, each account comes to the carrier's figure" (
  terms: Terms,
  steps: List<Step>,
  seed: Int,
) {
  var trial = Trial.new(terms, 240h, seed)
  trial.play(steps.filter(step => not may_lose_something(step)))
  while not trial.network.is_quiet() { trial.network.run(100ms) }

  used = trial.network.router.used()
  expect used.total() == trial.billed(false, _ => true)
  if trial.unpaid > 0 { return }  // A second answer is counted, but as a stray.
  expect used.sales == trial.billed(false, purpose => purpose == :traffic(:sales))
  expect used.other == trial.billed(false, purpose => purpose is :traffic(:orders | :office))
  expect used.heartbeats == trial.billed(false, purpose => purpose == :heartbeat)
  expect used.stray == trial.billed(false, purpose => purpose == :unasked)
}

// The proofs only say that a sale goes while cellular is judged healthy. This is about the link.
test "whatever has happened, sales are answered once cellular works again" (
  steps: List<Step>,
  lead: u8,
  seed: Int,
) {
  var trial = Trial.new(tight, 1s * (Int(lead) + 1), seed)
  trial.play(steps)
  trial.play([:broadband(:down), :cellular(:clear), :server(:idle)])
  for _ in 0..3 {
    if trial.network.router.used().total() + 33 + 32 > tight.allowance { return }
    answered = trial.network.tally(:sales).answered
    expect trial.network.offer(:sales, 0, 1) == :transmit(:cellular)
    trial.network.run(1s)
    expect trial.network.tally(:sales).answered == answered + 1
  }
}

test "sales of any kind stop waiting within 32 seconds of cellular's return, on any plan" (
  terms: Terms,
  outage_seconds: u8,
  strays: u8,
  wants_reply: [Bool; 3],
) {
  var trial = Trial.new(terms, 1h)
  trial.network.cellular = dead
  trial.network.run(1s * outage_seconds)
  for _ in 0..strays { trial.network.scan(200) }
  trial.network.cellular = Conditions {}
  trial.network.run(500ms)  // By when a heartbeat of that second has had its echo.
  for second in 0..70 {
    for is_asking in wants_reply {
      route = trial.network.offer(:sales, 0, if is_asking { 1 } else { 0 })
      if second >= 32 {
        expect route is :transmit(:cellular) | :wait(:allowance_spent)
      }
    }

    trial.network.run(1s)
  }
}

test "whatever has happened, a dead link soon gets only one sale in 30 seconds" (
  steps: List<Step>,
  has_heartbeats: Bool,
  lead: u8,
  seed: Int,
) {
  var trial = Trial.new(tight, 1s * (Int(lead) + 1), seed)
  trial.play(steps)
  trial.play([:broadband(:down), :cellular(:down)])
  if not has_heartbeats { trial.leave_only_the_reserve() }

  var tries = List<Moment>()
  for _ in 0..240 {
    if trial.network.offer(:sales, 0, 1) == :transmit(:cellular) { tries.push(trial.network.now) }
    trial.network.run(1s)
  }

  for at in 3..tries.size {
    if tries[at] - tries[2] > 121s { expect tries[at] - tries[at - 1] >= 30s }
  }
}

test "sales that are answered never wait, however slow the server and the link are" (
  stretches: List<(Load, Weather, u8)>,
  lead: u8,
  seed: Int,
) {
  var trial = Trial.new(Terms { allowance: 200_000, reserve_percent: 100 }, 1s * lead + 1s, seed)
  for (load, weather, seconds) in stretches.first_items(20) {
    if load == :overloaded or weather is :down | :lossy { continue }
    trial.network.server = load.server
    trial.network.cellular = weather.conditions
    for _ in 0..3 {
      expect trial.network.offer(:sales, 0, 1) == :transmit(:cellular)
    }

    for _ in 0..seconds {
      trial.network.run(1s)
      expect trial.network.router.is_healthy(:cellular)
    }
  }
}

test "jobs that are answered never make cellular sick, whichever links their tries take" (
  stretches: List<(Load, Weather, Bool, u8)>,
  lead: u8,
  seed: Int,
) {
  // There are no heartbeats on cellular, and traffic returns as soon as broadband is healthy.
  plan = Plan { allowance: 10_000_000, reserve: 10_000_000 }
  settings = Settings { plan, damping: Damping { per_failure: 0 } }
  var network = Network.new(settings, tight.midnight() - 1s * lead - 1s, seed)
  for (load, weather, is_line_up, seconds) in stretches.first_items(12)
      + [(:idle, :clear, true, 255)] {
    if load == :overloaded or weather is :down | :lossy { continue }
    network.server = load.server
    network.cellular = weather.conditions
    network.broadband = if is_line_up { Conditions {} } else { dead }
    for second in 0..seconds {
      if second == 0 {
        for _ in 0..3 { _ = network.hand_in(:sales, 0, 1, 1h) }
      }

      network.run(1s)
      expect network.router.is_healthy(:cellular)
    }
  }
}

test "jobs that are each answered at the first try are counted just as they're billed" (
  jobs: List<(Class, u8, u8)>,
  terms: Terms,
  seed: Int,
) {
  var trial = Trial.new(terms, 240h, seed)
  trial.network.server = Server { jitter: 4s, is_size_random: true }
  trial.play(jobs.map(((class, size, room)) => Step.hand_in(class, size, room, 60)))
  while not trial.network.is_quiet() { trial.network.run(100ms) }

  used = trial.network.router.used()
  expect used.total() == trial.billed(false, _ => true) and used.stray == 0
  expect used.sales == trial.billed(false, purpose => purpose == :traffic(:sales))
  expect used.other == trial.billed(false, purpose => purpose is :traffic(:orders | :office))
}

test "a sale that wants no reply doesn't keep the others waiting once heartbeats have stopped" {
  var trial = Trial.new(tight, 1h)
  trial.play([:cellular(:down), :run(60)])
  for _ in 0..30 { trial.network.scan(1000) }  // Now only the reserve is left.
  expect not trial.network.router.is_healthy(:cellular)

  trial.play([:cellular(:clear)])
  expect trial.network.offer(:sales, 0, 0) == :transmit(:cellular)
  expect trial.network.offer(:sales, 0, 1) == :transmit(:cellular)
  trial.network.run(1s)
  expect trial.network.router.is_healthy(:cellular)
}

test "replies that cross midnight don't overdraw the new month" {
  class = each(Class.sales, :orders, :office)
  flood = Step.flood(class, 1, 250)
  steps = [Step.cellular(:slow), flood, flood, :run(2), flood, flood, :run(60), flood, :run(60)]
  play(tight, steps, 0, 1)
}

test "the latest reply that there can be is counted in the month that bills it" {
  var trial = Trial.new(tight, each(1s, 89s, 90s, 119s, 120s, 121s))
  trial.play([:cellular(:slowest), :server(:swamped), :offer(:sales, 0, 200), :run(60)])
  expect trial.network.tally(:sales).answered == 1 and trial.network.router.used().stray == 0
}

test "a power cut through midnight doesn't lose the replies that the new month is billed for" {
  flood = Step.flood(each(Class.sales, :orders), 1, 250)
  play(tight, [:server(:swamped), flood, :cut_power(each(u8(5), 30, 200)), :run(4), flood], 9, 1)
}

test "after other traffic has taken all that it can, the reserve is still there for sales" {
  var network = Trial.new(tight, 1h).network
  class = each(Class.orders, :office)
  for size in [1000, 100, 0] {
    while network.offer(class, size, size) is :transmit(_) { network.run(1s) }
  }

  network.run(10m)
  for _ in 0..tight.reserve() / 1000 {
    expect network.offer(:sales, 500, 436) == :transmit(:cellular)
  }

  network.run(1s)
  expect network.tally(:sales).answered == 10
}

test "replies that outlive a power cut are counted once, and leave the reserve for sales" {
  var trial = Trial.new(tight, 1h)
  trial.network.server = Server { delay: 10s }
  while trial.network.offer(:orders, 0, 1000) is :transmit(_) {}
  trial.network.cut_power(5s)
  trial.network.run(10s)

  // There were 27 orders, each with a reply of 750 bytes, and two heartbeats.
  expect trial.billed_this_month(_ => true) == 27 * (33 + 781) + 124
  expect trial.network.router.used() == Usage { other: 27 * 1064, heartbeats: 124 }
  expect trial.network.tally(:orders).answered == 27
  for _ in 0..tight.reserve() / 1000 {
    expect trial.network.offer(:sales, 967, 0) == :transmit(:cellular)
  }
}

test "a power cut that hides a reply loses its copy's bytes, and no others" {
  var trial = Trial.new(tight, 1h)
  trial.play([:run(1), :cellular(:echoing), :flood(:orders, 0, 1), :run(1), :cut_power(0)])
  expect trial.network.bill.any(
    charge => charge.is_missed and charge.at > trial.terms.midnight() - 1h + 2s
  )
  expect trial.network.router.used().stray == trial.billed(false, purpose => purpose == :unasked)
}

test "a sale that's overtaken by a burst of orders is still answered" {
  var network = Trial.new(tight, 1h).network
  network.cellular = Conditions { delay: 70ms }
  expect network.offer(:sales, 0, 100) == :transmit(:cellular)
  network.cellular = Conditions { delay: 60ms }
  for _ in 0..64 { expect network.offer(:orders, 0, 0) == :transmit(:cellular) }
  network.run(1s)
  expect network.tally(:sales).answered == 1
}

test "a copy that overtakes its original is counted once" {
  play(tight, [:run(1), :cellular(:echoing), :flood(:sales, 0, 1), :run(2)], 0, 0)
}

test "a restarted gateway answers copies again, and the router counts and drops those answers" {
  var trial = Trial.new(tight, 1h)
  trial.network.cellular = Conditions { delay: 1s, jitter: 5s, copies: 1.0 }
  for _ in 0..10 { trial.offer(:sales, 0, 100) }
  trial.network.run(4s)
  trial.play([:restart_gateway])

  once_each = 10 * (33 + 106)
  expect trial.billed(false, purpose => purpose == :traffic(:sales)) > once_each
  expect trial.network.tally(:sales).answered == 10
  expect trial.network.router.used().sales == once_each
  expect trial.network.router.used().total() == trial.billed(false, _ => true)
}
