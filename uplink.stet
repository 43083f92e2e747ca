// The bakery's end of the tunnel. A Router chooses a link for each packet, and rations the cellular
// allowance. It does no input or output: its caller passes in the time and the datagrams that
// arrive, and transmits the frames that it writes. The other end is in gateway.stet.

pub module

part laws, terms

import bytes { Bytes }
import ./core/cellular {
  Cellular, Change, added, answer_id, busiest_of, carried_over, charge, follows_cellular_rules,
  keeps_counted, keeps_counted_next_month, keeps_payments,
}
import ./core/damper { Damper }
import ./core/days
import ./core/jobs
import ./core/meter { Meter }
import ./core/plan
import ./core/prepaid
import ./core/promised
import ./core/pulse { Pulse }
import ./core/ration
import ./core/traffic
import ./core/wire

pub type Growth = days.Growth

pub type Link = traffic.Link
pub type Class = traffic.Class
pub type Plan = plan.Plan
pub type Month = plan.Month
pub type UtcOffset = plan.UtcOffset
pub type Usage = meter.Usage
pub type DailySales = days.DailySales
pub type Awaited = prepaid.Awaited
pub type Damping = damper.Damping
pub type Points = damper.Points
pub type Wait = ration.Wait
pub type Jobs = jobs.Jobs
pub type Job = jobs.Job
pub type JobNumber = wire.JobNumber
pub type Outcome = jobs.Outcome
pub type Ending = jobs.Ending
pub type CancelRefused = jobs.CancelRefused

pub data Settings {
  plan: Plan,
  damping: Damping = Damping {},
  heartbeat_interval: Duration = 1s,  // On broadband. An echo that takes this long is a miss.
  // The largest datagram that both links carry whole. Fragments would bring uncounted headers.
  max_frame_size: u16 = 1400,
} where heartbeat_interval > 0s and max_frame_size >= wire.request_header_size

pub type Route = transmit(Link) | wait(Wait)

pub type TooLarge = payload | reply_room

TooLarge is Shown {
  fn text(self) -> Text { "the {@name} and its header are larger than max_frame_size" }
}

pub type JobRefused = no_reply_room | bad_lifetime | too_large(TooLarge) | class_full

JobRefused is Shown {
  fn text(self) -> Text {
    match self {
      :no_reply_room => "a job needs a reply room of at least 1"
      :bad_lifetime => "a job's lifetime has to be from 1 second to 24 hours"
      :too_large(part) => "{part}"
      :class_full => "the class has {jobs.jobs_per_class} jobs whose outcomes aren't yet collected"
    }
  }
}

pub data WrongClock {}

WrongClock is Shown {
  fn text(self) -> Text { "the billing month isn't within the years 0 to 9999" }
}

// What a Router has to remember through a power cut. It only changes when cellular is used, when
// a day ends, when a job moves on, and a few times for each failure of the broadband line.
pub data Checkpoint {
  month: Month,
  used: Usage,
  carried: Usage,  // The part of `used` that will count in the next month too.
  next_id: u16,
  is_broadband_healthy: Bool,
  penalty: Points,
  awaited: List<Awaited> = [],  // The answers that `used` has paid for, and that may yet come.
  jobs: Jobs = Jobs.new(),
  daily_sales: DailySales = DailySales {},
  utc_offset: UtcOffset? = none,  // The plan's, which says what dates the month has.
}

pub Checkpoint is Bytes

// A copy would spend the same allowance a second time.
pub unique type Router {
  heartbeat_interval: Duration,
  max_frame_size: u16,
  damper: Damper,
  pulse: Pulse,
  heartbeat_id: u16 = 0,
  cellular: Cellular,
  jobs: Jobs,
}
  claim @pulse.timeout == @heartbeat_interval and @heartbeat_interval > 0s
  claim @damper.health.answers_to_recover == 5

  // No call changes the settings.
  claim every method {
    @cellular.meter.plan == old @cellular.meter.plan
      and @damper.damping == old @damper.damping
      and @heartbeat_interval == old @heartbeat_interval
      and @max_frame_size == old @max_frame_size
  }

  // No call makes a job unsent once it has been tried, or opens one that has ended.
  claim every pub method {
    every number: JobNumber {
      (not @jobs.may_end_unsent(number) or (old @jobs).may_end_unsent(number))
        and (not @jobs.may_be_tried(number) or (old @jobs).may_be_tried(number))
    }
  }

  // The next outcome stays as it is until it's collected.
  claim every pub method except [collect] {
    if (old @jobs).ended.first() is some(outcome) { @jobs.ended.first() == some(outcome) }
  }

// Starts with the whole of this month's allowance. Use it once, and `resume` ever after.
pub fn Router.new(settings: Settings, now: Moment) -> Router fails WrongClock {
  unused = Checkpoint {
    month: settings.plan.month_at(now) else fail WrongClock {},
    used: Usage {},
    carried: Usage {},
    next_id: 0,
    is_broadband_healthy: true,
    penalty: 0,
  }

  Router.resume(settings, unused)
}

pub fn Router.resume(settings: Settings, saved: Checkpoint) -> Router {
  claim result.month() == settings.plan.align(saved.month, saved.utc_offset)
  claim result.used() == saved.used
  claim result.cellular.meter.carried == saved.carried
    and result.cellular.prepaid.next_id == saved.next_id
  claim result.penalty() == saved.penalty
  claim result.is_healthy(:broadband) == saved.is_broadband_healthy
  claim result.is_healthy(:cellular) and result.cellular.unanswered_sales() == 0
  claim result.cellular.meter.plan == settings.plan and result.damper.damping == settings.damping
  claim result.heartbeat_interval == settings.heartbeat_interval
  claim result.max_frame_size == settings.max_frame_size
  claim result.jobs == saved.jobs
  claim result.cellular.busiest_day() == busiest_of(saved.daily_sales)

  month = settings.plan.align(saved.month, saved.utc_offset)
  daily_sales = saved.daily_sales.align(saved.month, month)
  interval = settings.heartbeat_interval
  Router {
    heartbeat_interval: interval,
    max_frame_size: settings.max_frame_size,
    damper: Damper.new(settings.damping, interval, saved.is_broadband_healthy, saved.penalty),
    pulse: Pulse.new(interval),
    cellular: Cellular.new(
      Meter.new(settings.plan, month, saved.used, saved.carried, daily_sales),
      saved.next_id,
      saved.awaited,
    ),
    jobs: saved.jobs,
  }
}

// Save this whenever it has changed, and before you transmit a try or anything on cellular.
// Otherwise a power cut would lose the count of bytes that have been sent, or call a job unsent.
pub fn Router.checkpoint(self) -> Checkpoint {
  claim result.month == @month() and result.used == @used()
  claim result.carried == @cellular.meter.carried and result.next_id == @cellular.prepaid.next_id
  claim result.is_broadband_healthy == @is_healthy(:broadband) and result.jobs == @jobs
  claim result.utc_offset == some(@cellular.meter.plan.utc_offset)
  claim result.daily_sales == @cellular.meter.daily_sales
  claim @damper.is_penalty_at_most(result.penalty) and result.penalty <= @penalty() + 100

  // A restart mustn't send traffic away again, or for longer than the ceiling says. Only the last
  // fraction of a point is rounded up to the threshold.
  spec damping = @damper.damping

  claim if @penalty() < damping.threshold { result.penalty <= damping.threshold }
  claim if @damper.is_penalty_at_most(damping.threshold - 1) { result.penalty < damping.threshold }
  claim if @damper.is_penalty_at_most(damping.ceiling) { result.penalty <= damping.ceiling }

  Checkpoint {
    month: @month(),
    used: @used(),
    carried: @cellular.meter.carried,
    next_id: @cellular.prepaid.next_id,
    is_broadband_healthy: @is_healthy(:broadband),
    penalty: @damper.penalty_to_save(),
    awaited: @cellular.prepaid.awaited(),
    jobs: copy @jobs,
    daily_sales: @cellular.meter.daily_sales,
    utc_offset: @cellular.meter.plan.utc_offset,
  }
}

// Chooses a link for a packet, and writes its datagram to `frame`. A packet that has to wait isn't
// kept, so offer it again later. reply_room is the largest reply that it may get, or 0 for none.
pub fn Router.send(
  edit self,
  now: Moment,
  class: Class,
  payload: [u8],
  reply_room: Size,
  edit frame: List<u8>,
) -> Route fails TooLarge {
  spec link = if succeeds and result is :transmit(chosen) { some(chosen) } else { none }
  spec request_size = promised.request_header_size + payload.size
  spec reply_size = promised.reply_header_size + reply_room

  claim fails == (max(request_size, reply_size) > @max_frame_size)
  claim @damper == old @damper and @jobs == old @jobs
  claim if succeeds { (link == some(:broadband)) == @may_use_broadband() }
  claim follows_cellular_rules(old @cellular, @cellular, now, link == some(:cellular), frame)
  claim @month()
    == if fails or link == some(:broadband) { old @month() } else { (old @cellular).month_at(now) }

  // The frame is this packet, so what's paid for is the room that was asked for.
  claim if link is none {
    frame.is_empty()
  } else {
    wire.read_header(frame) is some(:request(request))
      and request.class == class
      and request.reply_room == reply_room
      and frame[promised.request_header_size..] == payload
  }

  // Only a poll judges cellular by its unanswered sales.
  claim @is_healthy(:cellular) == old @is_healthy(:cellular)
  claim if (old @cellular).third_sale_at() is some(at) { @cellular.third_sale_at() == some(at) }

  // A sale never waits while there's a working link and room for it.
  claim if succeeds and class == :sales and @is_healthy(:cellular) {
    terms = @cellular.meter.plan
    reply_cost = if reply_room == 0 { 0 } else { reply_size + terms.packet_overhead }
    cost = request_size + terms.packet_overhead + reply_cost
    link is not none or cellular.opening(old @cellular, @cellular).total() + cost > terms.allowance
  }

  frame.clear()
  if wire.request_header_size + payload.size > @max_frame_size { fail :payload }
  if wire.reply_header_size + reply_room > @max_frame_size { fail :reply_room }

  if @damper.is_usable() {
    // Nothing is refunded on broadband, so its requests don't have to be told apart.
    wire.write_request(
      wire.Request { id: 0, class, reply_room: u16(reply_room) },
      payload,
      edit frame,
    )
    return :transmit(:broadband)
  }

  match @cellular.send(now, class, payload, reply_room, edit frame) {
    some(reason) => :wait(reason)
    none => :transmit(:cellular)
  }
}

// Takes a request that `poll` will try until it's answered or its lifetime runs out, and returns
// the job's number. Save the checkpoint before you rely on that.
pub fn Router.hand_in(
  edit self,
  now: Moment,
  class: Class,
  payload: [u8],
  reply_room: Int,
  lifetime: Duration,
) -> JobNumber fails JobRefused {
  spec before = old @jobs
  spec held = before.open.count(job => job.class == class)
    + before.ended.count(outcome => outcome.class == class)

  claim succeeds
    == (reply_room >= 1
      and 1s <= lifetime <= 24h
      and max(promised.try_header_size + payload.size, promised.job_reply_header_size + reply_room)
        <= @max_frame_size
      and held < 64)

  claim identical(@cellular, old @cellular) and @damper == old @damper and @pulse == old @pulse
  claim if fails { @jobs == before }

  // The number is higher than any before it, and the job is due at once.
  claim if succeeds {
    job = Job {
      number: result,
      class,
      payload,
      reply_room: u16(reply_room),
      ends_at: now + lifetime,
    }

    before.next_number <= result < @jobs.next_number
      and @jobs.open == before.open + [job]
      and @jobs.ended == before.ended
  }

  if reply_room < 1 { fail :no_reply_room }
  if lifetime < 1s or lifetime > 24h { fail :bad_lifetime }
  if @oversized_part(payload.size, reply_room) is some(part) { fail :too_large(part) }
  if @jobs.is_full(class) { fail :class_full }
  @jobs.add(class, payload, u16(reply_room), now + lifetime)
}

// The part of a job that wouldn't fit in a frame.
fn Router.oversized_part(self, payload_size: Size, reply_room: Int) -> TooLarge? {
  if payload_size > Int(@max_frame_size) - wire.try_header_size { return :payload }
  if reply_room > Int(@max_frame_size) - wire.job_reply_header_size { :reply_room } else { none }
}

// Ends an open job at once, so that it's never tried again. Save the checkpoint, and go by the
// job's outcome, which is unsent only if the job was never tried, and else unknown.
pub fn Router.cancel(edit self, number: Int) fails CancelRefused {
  spec before = old @jobs

  claim if before.open.any(job => job.number == number) {
    succeeds
  } else if before.ended.any(outcome => outcome.number == number) {
    fails :already_ended
  } else {
    fails :no_such_job
  }

  claim identical(self, Router { ..old self, jobs: @jobs })
  claim if succeeds { @jobs.has_cancelled(before, number) } else { @jobs == before }

  // The job is never tried again, and nobody is told to take cash for one that was tried before.
  claim if succeeds {
    not @jobs.may_be_tried(number) and @jobs.may_end_unsent(number) == before.may_end_unsent(number)
  }

  @jobs.cancel(number)
}

// The outcome that `collect` will return. Save the checkpoint so that a power cut can't change it,
// and then write it in your own record. After a cut you may be given the same one again.
pub fn Router.next_outcome(self) -> Outcome? {
  claim result == @jobs.ended.first()
  claim if result is some(outcome) { not @jobs.may_be_tried(outcome.number) }

  @jobs.ended.first()
}

// Returns each job's outcome once, in the order that they ended, and forgets it. So record
// `next_outcome` first, or a power cut could lose it.
pub fn Router.collect(edit self) -> Outcome? {
  spec before = old @jobs

  claim identical(@cellular, old @cellular) and @damper == old @damper and @pulse == old @pulse
  claim @jobs.open == before.open and @jobs.next_number == before.next_number
  claim result == before.ended.first() and @jobs.ended == before.ended[min(1, before.ended.size)..]

  // So it's safe to take cash instead of a job that's unsent.
  claim if result is some(outcome) {
    not @jobs.may_be_tried(outcome.number)
      and (outcome.ending != :unsent or before.may_end_unsent(outcome.number))
  }

  @jobs.collect()
}

// Writes a heartbeat to `frame` if one is due, or else a job's try, and returns the link to
// transmit it on. Call it until it returns none, at least once in each heartbeat_interval, or up to
// 5% later.
pub fn Router.poll(edit self, now: Moment, edit frame: List<u8>) -> Link? {
  claim is_polled_frame(self, result, frame)
  claim advances_jobs(old @jobs, @jobs, now, frame)
  claim paces_broadband(old self, self, now, result, frame)
  claim judges_broadband(old self, self, now)
  claim judges_cellular(old self, self, now)
  claim follows_cellular_rules(old @cellular, @cellular, now, result == some(:cellular), frame)
  claim @month()
    == if (old self).looks_at_cellular(now) { (old @cellular).month_at(now) } else { old @month() }

  // Only an echo lowers the penalty, so neither silence nor the clock alone can.
  claim @penalty() >= old @penalty()

  // No job that's due waits on broadband, and no sale while there's a working link and room for it.
  claim if result is none {
    every job in @jobs.open { job.resting_since is not none or not @has_way_for(job) }
  }

  frame.clear()
  if not @jobs.open.is_empty() { @jobs.advance(now) }
  if @poll_broadband(now, edit frame) { return :broadband }
  if @cellular.poll(now, not @damper.is_usable(), edit frame) { return :cellular }
  if @jobs.open.is_empty() { none } else { @send_try(now, edit frame) }
}

// Writes a heartbeat to `frame` and returns true, if one is due.
fn Router.poll_broadband(edit self, now: Moment, edit frame: List<u8>) -> Bool {
  if @pulse.take_miss(now) { @damper.record_miss() }
  if not @pulse.is_due(@heartbeat_interval, now) { return false }

  @heartbeat_id = @heartbeat_id +% 1
  @pulse.start(@heartbeat_id, now)
  wire.write_heartbeat(@heartbeat_id, edit frame)
  true
}

// Writes the next try that's due and may go, and returns its link.
fn Router.send_try(edit self, now: Moment, edit frame: List<u8>) -> Link? {
  // If this poll has already brought the month up to date, it doesn't change again.
  claim if (old @cellular).month_at(now) == old @month() { @month() == old @month() }

  if @damper.is_usable() {
    at = try @jobs.next_to_try(job => jobs.fits_in_frame(job, @max_frame_size))
    @jobs.write_try(at, 0, now, edit frame)
    return :broadband
  }

  if @cellular.send_try(now, edit @jobs, @max_frame_size, edit frame) { :cellular } else { none }
}

// Whether `poll` wrote a try, which mustn't leave on either link until the checkpoint is saved.
pub fn is_try(frame: [u8]) -> Bool { wire.read_header(frame) is some(:job_try(_)) }

// Takes a datagram that arrived on a link, and returns its payload if it's a plain packet's reply.
// A job's is left for `collect`. Pass in all that arrives on cellular, whoever sent it, since the
// carrier bills it.
pub fn Router.receive(edit self, now: Moment, link: Link, frame: [u8]) -> [u8]? {
  spec header = wire.read_header(frame)
  spec cost = if link == :cellular {
    frame.size + old @cellular.meter.plan.packet_overhead
  } else {
    0
  }

  spec payment = if link == :cellular { (old @cellular).payment_for(now, frame) } else { none }

  claim @month() == if link == :cellular { (old @cellular).month_at(now) } else { old @month() }
  claim keeps_counted(old @cellular, @cellular, cost)
  claim keeps_counted_next_month(old @cellular, @cellular, now, 0)
  claim @cellular.prepaid.next_id == old @cellular.prepaid.next_id
  claim @cellular.last_asked_at == old @cellular.last_asked_at
  claim if link == :broadband { identical(@cellular, old @cellular) }

  // An answer that was paid for gives back the room that it didn't use. All else is a stray.
  claim if payment is some(entry) {
    if entry.refund_to is some(account) {
      added(old @cellular, @cellular) == charge(account, cost - entry.paid)
        and carried_over(old @cellular, @cellular) == charge(account, -Int(entry.carried))
    } else {
      added(old @cellular, @cellular) == Change {}
        and carried_over(old @cellular, @cellular) == Change {}
    }
  } else {
    added(old @cellular, @cellular) == Change { stray: cost }
      and carried_over(old @cellular, @cellular) == Change {}
  }

  // Each payment is used once, so a copy is a stray.
  claim keeps_payments(
    old @cellular,
    @cellular,
    if payment is none { none } else { answer_id(frame) },
  )
  claim if payment is some(entry) and answer_id(frame) is some(id) {
    @cellular.prepaid.entries[id].answers < entry.answers
  }

  // A reply is passed on whole, unless it came over cellular and nobody paid for it.
  spec is_accepted = link == :broadband or payment is not none

  claim (result is not none) == (header is some(:reply(_)) and is_accepted)
  claim if result is some(payload) { payload == frame[promised.reply_header_size..] }

  // A job's reply is accepted in the same way, and goes to the job whose number it has.
  claim if header is some(:job_reply(_, number)) and is_accepted {
    @jobs.has_taken_reply(old @jobs, number, frame[promised.job_reply_header_size..])
  } else {
    @jobs == old @jobs
  }

  // Such a reply shows that cellular works, and nothing that arrives counts against it.
  claim if old @is_healthy(:cellular)
      or (payment is not none and header is some(:reply(_) | :job_reply(_, _))) {
    @is_healthy(:cellular)
  }

  // Any answer that was paid for, however late, clears the unanswered sales. A stray doesn't.
  claim if payment is none {
    @cellular.silence == old @cellular.silence and @cellular.health == old @cellular.health
  } else {
    @cellular.unanswered_sales() == 0 and @cellular.third_sale_at() is none
  }

  // Only the awaited echo, on broadband and in time, speaks for the line, and it does so once.
  spec is_answer = link == :broadband and header is some(:echo(id)) and (old @pulse).awaits(id, now)

  claim if not is_answer { @damper == old @damper and @pulse == old @pulse }
  claim if is_answer {
    every id: u16 { not @pulse.awaits(id, now) }
  }

  claim @is_healthy(:broadband)
    == (old @is_healthy(:broadband) or (is_answer and old @damper.health.answers_in_a_row >= 4))

  claim if old @is_healthy(:broadband) {
    @penalty() <= old @penalty()
  } else {
    @penalty() == old @penalty()
  }

  is_reply = match link {
    :broadband => @receive_broadband(now, frame)
    :cellular => @cellular.receive(now, frame)
  }

  if not is_reply { return none }
  if wire.read_header(frame) is some(:job_reply(_, number)) {
    @jobs.answer(number, frame[wire.job_reply_header_size..])
    return none
  }

  frame[wire.reply_header_size..]
}

fn Router.receive_broadband(edit self, now: Moment, frame: [u8]) -> Bool {
  header = wire.read_header(frame)
  if header is some(:echo(id)) and @pulse.take_echo(id, now) { @damper.record_answer(@pulse.gap) }
  header is some(:reply(_) | :job_reply(_, _))
}

// The link that traffic takes now, if it may move at all.
pub fn Router.active_link(self) -> Link {
  if @damper.is_usable() { :broadband } else { :cellular }
}

pub fn Router.is_healthy(self, link: Link) -> Bool {
  match link {
    :broadband => @damper.health.is_healthy
    :cellular => @cellular.health.is_healthy
  }
}

// The broadband line's penalty, in points.
pub fn Router.penalty(self) -> Int { @damper.penalty() }

// The billing month, as of the latest call of `poll`.
pub fn Router.month(self) -> Month { @cellular.meter.month }

// That month's cellular bytes, including replies that are paid for and haven't arrived.
pub fn Router.used(self) -> Usage { @cellular.meter.used }

// The bytes that the month would end with at its pace so far, if nothing were rationed.
pub fn Router.projected(self, now: Moment) -> Int {
  ration.project(@cellular.meter, @used().total(), now)
}

// The bytes that are being kept for sales and heartbeats.
pub fn Router.held_back(self, now: Moment) -> Int {
  ration.held_back(@cellular.meter, now).clamp(0, max(@cellular.meter.left(), 0))
}
