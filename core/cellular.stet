// The cellular link. Every frame that crosses it passes through here, and is counted.

part cellular_rules, cellular_terms

import ./days { DailySales }
import ./health { Health }
import ./jobs { Job, Jobs, fits_in_frame, has_room_in_frames }
import ./meter { Account, Meter, Usage }
import ./plan { Month, Plan, longest_month }
import ./prepaid { Awaited, Entry, Prepaid }
import ./promised
import ./pulse { Pulse }
import ./ration { Wait }
import ./silence { Silence }
import ./timing { is_recent }
import ./traffic { Class }
import ./wire

const echo_timeout = 5s
const urgent_interval = 15s
const shortest_routine_interval = 1m
const trial_interval = 30s

// Heartbeats are dear here, so a single answer has to be enough.
const answers_to_recover: u8 = 1

// A reply's frame is its payload and a header, and its size has to fit in 16 bits.
pub type ReplyRoom = Int where 0 <= it <= 0xffff - wire.reply_header_size

pub type Cellular {
  pub readonly meter: Meter,
  pub readonly health: Health,
  pub readonly prepaid: Prepaid,
  pub readonly silence: Silence = Silence.new(),
  pub readonly pulse: Pulse,
  // When the latest request that has room for a reply went out.
  pub readonly last_asked_at: Moment? = none,
}
  // So an answer that's accepted as paid for has been counted, and a refund takes nothing else.
  claim @prepaid.is_covered_by(@meter)
  claim @health.answers_to_recover == 1

pub fn Cellular.new(meter: Meter, next_id: u16 = 0, awaited: [Awaited] = []) -> Cellular {
  claim result.meter == meter

  Cellular {
    meter,
    health: Health.new(true, answers_to_recover),
    prepaid: Prepaid.resume(awaited, next_id, meter),
    pulse: Pulse.new(echo_timeout),
  }
}

// Pays for a request and its reply, and writes the request to `frame`. Or returns why it can't.
pub fn Cellular.send(
  edit self,
  now: Moment,
  class: Class,
  payload: [u8],
  reply_room: ReplyRoom,
  edit frame: List<u8>,
) -> Wait? {
  claim follows_cellular_rules(old self, self, now, result is none, frame)

  @advance(now)
  request_size = wire.request_header_size + payload.size
  reply_size = if reply_room == 0 { 0 } else { u16(wire.reply_header_size + reply_room) }
  if @refusal(now, class, request_size, reply_size) is some(reason) { return reason }

  id = @pay_for_request(now, class, request_size, reply_size)
  wire.write_request(wire.Request { id, class, reply_room: u16(reply_room) }, payload, edit frame)
  none
}

// Pays for the next try that's due and may go, and writes it to `frame`. Or returns false.
pub fn Cellular.send_try(
  edit self,
  now: Moment,
  edit jobs: Jobs,
  max_frame_size: u16,
  edit frame: List<u8>,
) -> Bool {
  claim follows_cellular_rules(old self, self, now, result, frame)
  claim @meter.plan == old @meter.plan and @meter.month == (old self).month_at(now)
  claim if (old self).third_sale_at() is some(third) { @third_sale_at() == some(third) }
  claim if not result {
    every job in jobs.open {
      job.resting_since is not none or not @has_way_for(job, max_frame_size)
    }
  }

  @advance(now)
  at = jobs.next_to_try(job => @may_try(job, max_frame_size, now)) else return false
  job = jobs.open[at]
  prove @health.is_healthy or (job.class == :sales and not @was_asked_lately(now))
  id = @pay_for_request(now, job.class, job.try_size(), u16(job.reply_size()))

  // The prover takes the rules one at a time.
  spec overhead = @meter.plan.packet_overhead
  spec sent = Sent.request(id, job.class, job.try_size() + overhead, job.reply_size() + overhead)
  prove sent.is_paid_for(old self, self, now)
  prove sent.is_within_limits(self, now)
  prove sent.is_counted_as_unanswered(old self, self, now)
  prove sent.spares_a_sick_link(old self, self, now)

  jobs.write_try(at, id, now, edit frame)
  prove read_sent(frame, overhead) == some(sent)
  true
}

fn Cellular.may_try(self, job: Job, max_frame_size: u16, now: Moment) -> Bool {
  claim if @has_way_for(job, max_frame_size) { result }

  fits_in_frame(job, max_frame_size)
    and @refusal(now, job.class, job.try_size(), u16(job.reply_size())) is none
}

// Returns none if a request may go. The sizes are of whole frames, and 0 stands for no reply.
fn Cellular.refusal(self, now: Moment, class: Class, request_size: Size, reply_size: u16) -> Wait? {
  claim if result is none {
    @meter.can_spend(ration.account_of(class), @cost(request_size, reply_size))
  }

  cost = @cost(request_size, reply_size)
  if ration.refusal(@meter, class, cost, now) is some(reason) { return reason }
  if @is_worth_trying(class, reply_size > 0, now) { none } else { :cellular_down }
}

// Pays for a request that has no refusal, and notes that the link has been asked for a reply.
inline fn Cellular.pay_for_request(
  edit self,
  now: Moment,
  class: Class,
  request_size: Size,
  reply_size: u16,
) -> u16 {
  proved require @meter.can_spend(ration.account_of(class), @cost(request_size, reply_size))

  spec overhead = old @meter.plan.packet_overhead
  spec reply_cost = if reply_size == 0 { 0 } else { Int(reply_size) + overhead }
  spec sent = Sent.request(result, class, request_size + overhead, reply_cost)

  claim sent.is_paid_for(old self, self, now) and sent.is_counted_as_unanswered(old self, self, now)
  claim if (old self).third_sale_at() is some(third) { @third_sale_at() == some(third) }

  if reply_size > 0 {
    @last_asked_at = now
    if class == :sales { @silence.record_sale(now) }
  }

  @pay(now, ration.account_of(class), request_size, reply_size)
}

// Every frame that's sent is paid for here, with its largest answer. Returns the frame's id.
inline fn Cellular.pay(
  edit self,
  now: Moment,
  account: Account,
  frame_size: Size,
  answer_size: u16,
) -> u16 {
  // Claims say nothing of a call that panics, so this shows that the panic can't be reached.
  proved require @meter.can_spend(account, @cost(frame_size, answer_size))

  spec overhead = old @meter.plan.packet_overhead
  spec answer_cost = if answer_size == 0 { 0 } else { Int(answer_size) + overhead }
  spec sent = Sent { id: result, payer: account, cost: frame_size + overhead, answer_cost }

  claim sent.is_paid_for(old self, self, now)

  if not @meter.spend(account, @cost(frame_size, answer_size)) { panic("the caller found room") }
  @meter.carry_if_late(account, frame_size, now)
  id = @prepaid.take_id(now)
  if answer_size > 0 { @prepaid.open(edit @meter, id, account, answer_size, now) }
  id
}

fn Cellular.cost(self, frame_size: Size, answer_size: u16) -> Int {
  @meter.plan.cost(frame_size) + if answer_size == 0 { 0 } else { @meter.plan.cost(answer_size) }
}

// Sending into a dead link wastes the allowance. But heartbeats may have run out, so now and then a
// sale is let through to find out whether the link is back. One with no reply can't find that out,
// so it waits only while something else is trying to.
fn Cellular.is_worth_trying(self, class: Class, wants_reply: Bool, now: Moment) -> Bool {
  if @health.is_healthy { return true }
  if class != :sales or is_recent(@last_asked_at, trial_interval, now) { return false }
  wants_reply or not is_recent(@pulse.last_at, trial_interval, now)
}

// Writes a heartbeat to `frame` and returns true, if one is due and can be paid for.
pub fn Cellular.poll(edit self, now: Moment, is_needed: Bool, edit frame: List<u8>) -> Bool {
  claim follows_cellular_rules(old self, self, now, result, frame)
  claim @meter.month == (old self).month_at(now) and @month_at(now) == @meter.month
  claim if result {
    wire.read_header(frame) is some(:heartbeat(_)) and frame.size == promised.heartbeat_size
  } else {
    frame == old frame
  }

  @advance(now)
  if @pulse.take_miss(now) { @health.record_miss() }
  if @silence.has_lasted(now) { @health.condemn() }
  if not @pulse.is_due(urgent_interval, now) { return false }

  is_in_doubt = @health.is_healthy and @health.missed_latest()
  is_urgent = (is_needed or is_in_doubt) and @can_spare_heartbeat(now)
  if not is_urgent and not @pulse.is_due(routine_interval(@meter.plan), now) { return false }
  if not @meter.can_spend(:heartbeats, heartbeat_cost(@meter.plan)) { return false }

  id = @pay(now, :heartbeats, wire.heartbeat_size, wire.heartbeat_size)
  @pulse.start(id, now)
  wire.write_heartbeat(id, edit frame)
  true
}

// With its echo.
fn heartbeat_cost(terms: Plan) -> Int { 2 * terms.cost(wire.heartbeat_size) }

// Routine heartbeats take half of the heartbeats' share, and leave the rest for outages.
fn routine_interval(terms: Plan) -> Duration {
  per_month = terms.heartbeat_share() / 2 / heartbeat_cost(terms)
  if per_month == 0 { return longest_month }
  max(longest_month / per_month, shortest_routine_interval)
}

// Whether an extra heartbeat would leave enough for the rest of the month's routine ones.
fn Cellular.can_spare_heartbeat(self, now: Moment) -> Bool {
  remaining = @meter.month.end - max(now, @meter.month.start)
  routine_to_come = remaining / routine_interval(@meter.plan) + 1
  @meter.heartbeats_left() / heartbeat_cost(@meter.plan) > routine_to_come
}

// Counts a datagram that arrived, and returns true if it's a reply to pass on.
pub fn Cellular.receive(edit self, now: Moment, frame: [u8]) -> Bool {
  claim if result { frame.size >= wire.reply_header_size }

  @advance(now)
  header = wire.read_header(frame)
  if header is some(:echo(id)) and @prepaid.settle(edit @meter, id, frame.size) {
    @silence = Silence.new()
    if @pulse.take_echo(id, now) { @health.record_answer() }
    return false
  }

  if header is some(:reply(id) | :job_reply(id, _))
      and @prepaid.settle(edit @meter, id, frame.size) {
    @silence = Silence.new()
    @health.record_answer()
    @pulse.postpone(now)
    return true
  }

  @meter.count_stray(@meter.plan.cost(frame.size))
  false
}

// Each call that may count a byte begins with this, so that it counts in the right day and month.
inline fn Cellular.advance(edit self, now: Moment) {
  claim @meter.month == (old self).month_at(now) and pays_for_nothing(old self, self, now)

  if @meter.advance(now) { @prepaid.start_month() }
}
