// The bakery's end of the tunnel. A Router chooses a link for each packet, and rations the cellular
// allowance. It does no input or output: its caller passes in the time and the datagrams that
// arrive, and transmits the frames that it writes. The other end is in gateway.stet.

pub module

part laws, terms

import bytes { Bytes }
import ./core/cellular { Cellular }
import ./core/damper { Damper }
import ./core/days
import ./core/jobs
import ./core/meter { Account, Meter }
import ./core/plan
import ./core/prepaid
import ./core/promised
import ./core/pulse { Pulse }
import ./core/ration
import ./core/traffic
import ./core/wire

pub type Growth = days.Growth

pub type Link = traffic.Link
pub type Class = traffic.Class
pub type Plan = plan.Plan
pub type Month = plan.Month
pub type UtcOffset = plan.UtcOffset
pub type Usage = meter.Usage
pub type DailySales = days.DailySales
pub type Awaited = prepaid.Awaited
pub type Damping = damper.Damping
pub type Points = damper.Points
pub type Wait = ration.Wait
pub type Jobs = jobs.Jobs
pub type Job = jobs.Job
pub type JobNumber = wire.JobNumber
pub type Outcome = jobs.Outcome
pub type Ending = jobs.Ending
pub type CancelRefused = jobs.CancelRefused

pub data Settings {
  plan: Plan,
  damping: Damping = Damping {},
  heartbeat_interval: Duration = 1s,  // On broadband. An echo that takes this long is a miss.
  // The largest datagram that both links carry whole. Fragments would bring uncounted headers.
  max_frame_size: u16 = 1400,
} where heartbeat_interval > 0s and max_frame_size >= wire.request_header_size

pub type Route = transmit(Link) | wait(Wait)

pub type TooLarge = payload | reply_room

TooLarge is Shown {
  fn text(self) -> Text { "the {@name} and its header are larger than max_frame_size" }
}

pub type JobRefused = no_reply_room | bad_lifetime | too_large(TooLarge) | class_full

JobRefused is Shown {
  fn text(self) -> Text {
    match self {
      :no_reply_room => "a job needs a reply room of at least 1"
      :bad_lifetime => "a job's lifetime has to be from 1 second to 24 hours"
      :too_large(part) => "{part}"
      :class_full => "the class has {jobs.jobs_per_class} jobs whose outcomes aren't yet collected"
    }
  }
}

pub data WrongClock {}

WrongClock is Shown {
  fn text(self) -> Text { "the billing month isn't within the years 0 to 9999" }
}

// What a Router has to remember through a power cut. It only changes when cellular is used, when
// a day ends, when a job moves on, and a few times for each failure of the broadband line.
pub data Checkpoint {
  month: Month,
  used: Usage,
  carried: Usage,  // The part of `used` that will count in the next month too.
  next_id: u16,
  is_broadband_healthy: Bool,
  penalty: Points,
  awaited: List<Awaited> = [],  // The answers that `used` has paid for, and that may yet come.
  jobs: Jobs = Jobs.new(),
  daily_sales: DailySales = DailySales {},
  utc_offset: UtcOffset? = none,  // The plan's, which says what dates the month has.
}

pub Checkpoint is Bytes

// A copy would spend the same allowance a second time.
pub unique type Router {
  heartbeat_interval: Duration,
  max_frame_size: u16,
  damper: Damper,
  pulse: Pulse,
  heartbeat_id: u16 = 0,
  cellular: Cellular,
  jobs: Jobs,
}
  claim @pulse.timeout == @heartbeat_interval and @heartbeat_interval > 0s
  claim @damper.health.answers_to_recover == 5

  // No call changes the settings.
  claim every method {
    @cellular.meter.plan == old @cellular.meter.plan
      and @damper.damping == old @damper.damping
      and @heartbeat_interval == old @heartbeat_interval
      and @max_frame_size == old @max_frame_size
  }

  // No call makes a job unsent once it has been tried, or opens one that has ended.
  claim every pub method {
    every number: JobNumber {
      (not @jobs.may_end_unsent(number) or (old @jobs).may_end_unsent(number))
        and (not @jobs.may_be_tried(number) or (old @jobs).may_be_tried(number))
    }
  }

  // The next outcome stays as it is until it's collected.
  claim every pub method except [collect] {
    if (old @jobs).ended.first() is some(outcome) { @jobs.ended.first() == some(outcome) }
  }

// Starts with the whole of this month's allowance. Use it once, and `resume` ever after.
pub fn Router.new(settings: Settings, now: Moment) -> Router fails WrongClock {
  unused = Checkpoint {
    month: settings.plan.month_at(now) else fail WrongClock {},
    used: Usage {},
    carried: Usage {},
    next_id: 0,
    is_broadband_healthy: true,
    penalty: 0,
  }

  Router.resume(settings, unused)
}

pub fn Router.resume(settings: Settings, saved: Checkpoint) -> Router {
  claim result.month() == settings.plan.align(saved.month, saved.utc_offset)
  claim result.used() == saved.used
  claim result.cellular.meter.carried == saved.carried
    and result.cellular.prepaid.next_id == saved.next_id
  claim result.penalty() == saved.penalty
  claim result.is_healthy(:broadband) == saved.is_broadband_healthy
  claim result.is_healthy(:cellular) and result.unanswered_sales() == 0
  claim result.cellular.meter.plan == settings.plan and result.damper.damping == settings.damping
  claim result.heartbeat_interval == settings.heartbeat_interval
  claim result.max_frame_size == settings.max_frame_size
  claim result.jobs == saved.jobs
  claim result.busiest_day() == busiest_of(saved.daily_sales)

  month = settings.plan.align(saved.month, saved.utc_offset)
  daily_sales = saved.daily_sales.align(saved.month, month)
  interval = settings.heartbeat_interval
  Router {
    heartbeat_interval: interval,
    max_frame_size: settings.max_frame_size,
    damper: Damper.new(settings.damping, interval, saved.is_broadband_healthy, saved.penalty),
    pulse: Pulse.new(interval),
    cellular: Cellular.new(
      Meter.new(settings.plan, month, saved.used, saved.carried, daily_sales),
      saved.next_id,
      saved.awaited,
    ),
    jobs: saved.jobs,
  }
}

// Save this whenever it has changed, and before you transmit a try or anything on cellular.
// Otherwise a power cut would lose the count of bytes that have been sent, or call a job unsent.
pub fn Router.checkpoint(self) -> Checkpoint {
  claim result.month == @month() and result.used == @used()
  claim result.carried == @cellular.meter.carried and result.next_id == @cellular.prepaid.next_id
  claim result.is_broadband_healthy == @is_healthy(:broadband) and result.jobs == @jobs
  claim result.utc_offset == some(@cellular.meter.plan.utc_offset)
  claim result.daily_sales == @cellular.meter.daily_sales
  claim @damper.is_penalty_at_most(result.penalty) and result.penalty <= @penalty() + 100

  // A restart mustn't send traffic away again, or for longer than the ceiling says. Only the last
  // fraction of a point is rounded up to the threshold.
  spec damping = @damper.damping

  claim if @penalty() < damping.threshold { result.penalty <= damping.threshold }
  claim if @damper.is_penalty_at_most(damping.threshold - 1) { result.penalty < damping.threshold }
  claim if @damper.is_penalty_at_most(damping.ceiling) { result.penalty <= damping.ceiling }

  Checkpoint {
    month: @month(),
    used: @used(),
    carried: @cellular.meter.carried,
    next_id: @cellular.prepaid.next_id,
    is_broadband_healthy: @is_healthy(:broadband),
    penalty: @damper.penalty_to_save(),
    awaited: @cellular.prepaid.awaited(),
    jobs: copy @jobs,
    daily_sales: @cellular.meter.daily_sales,
    utc_offset: @cellular.meter.plan.utc_offset,
  }
}

// Chooses a link for a packet, and writes its datagram to `frame`. A packet that has to wait isn't
// kept, so offer it again later. reply_room is the largest reply that it may get, or 0 for none.
pub fn Router.send(
  edit self,
  now: Moment,
  class: Class,
  payload: [u8],
  reply_room: Size,
  edit frame: List<u8>,
) -> Route fails TooLarge {
  spec terms = old @cellular.meter.plan
  spec reply_cost = if reply_room == 0 {
    0
  } else {
    promised.reply_header_size + reply_room + terms.packet_overhead
  }

  spec cost = promised.request_header_size + payload.size + terms.packet_overhead + reply_cost

  claim fails
    == (max(promised.request_header_size + payload.size, promised.reply_header_size + reply_room)
      > @max_frame_size)
  claim @cellular.meter.plan == terms and @damper == old @damper and @jobs == old @jobs
  claim frame.size
    == if succeeds and result is :transmit(_) {
      promised.request_header_size + payload.size
    } else {
      0
    }

  // Broadband is taken exactly when it's healthy and its penalty is below the threshold.
  claim if succeeds {
    (result == :transmit(:broadband))
      == (@is_healthy(:broadband) and @penalty() < @damper.damping.threshold)
  }

  // A cellular packet is counted with its largest reply, and both fit.
  claim if succeeds and result == :transmit(:cellular) {
    @used().total() == opening_total(old self, self) + cost
      and @used().total() <= terms.allowance - if class == :sales { 0 } else { terms.reserve }
      and class != :bulk
  } else {
    @used().total() == opening_total(old self, self)
  }

  // It's charged to its class's account in the month that's running, and nothing else is charged.
  spec is_cellular = succeeds and result == :transmit(:cellular)
  spec account = if class == :sales { Account.sales } else { :other }

  claim @month()
    == if fails or result == :transmit(:broadband) {
      old @month()
    } else {
      (old self).month_at(now)
    }

  claim added(old self, self) == charge(account, if is_cellular { cost } else { 0 })
  claim carried_over(old self, self)
    == charge(account, if is_cellular { @to_carry(now, cost - reply_cost, reply_cost) } else { 0 })

  claim if is_cellular and class != :sales { @has_enough_for_sales(now) }

  // The frame asks for the room that was paid for, and its reply will be expected.
  claim if succeeds and result is :transmit(link) {
    wire.read_header(frame) is some(:request(request))
      and request.class == class
      and request.reply_room == reply_room
      and frame[promised.request_header_size..] == payload
      and if link == :cellular {
        request.id == old @cellular.prepaid.next_id
          and if reply_room > 0 { @awaits(request.id, account, reply_cost) }
      }
  }

  claim if is_cellular and reply_room > 0 {
    adds_payment(old self, self, now, reply_cost)
  } else {
    keeps_payments(old self, self, none)
  }

  claim @cellular.prepaid.next_id
    == old @cellular.prepaid.next_id +% if is_cellular { 1 } else { 0 }

  // Whichever month the carrier bills the frame in has counted it for good.
  spec sent = if is_cellular {
    promised.request_header_size + payload.size + terms.packet_overhead
  } else {
    0
  }

  claim keeps_counted(old self, self, sent)
  claim keeps_counted_next_month(old self, self, now, sent)

  // Only a sale that asks cellular for a reply can count against it, and not before a poll.
  spec is_asking = is_cellular and class == :sales and reply_room > 0
  spec unanswered = (old self).unanswered_sales()

  claim @unanswered_sales() == if is_asking { min(unanswered + 1, 3) } else { unanswered }
  claim @third_sale_at()
    == if is_asking and unanswered == 2 { some(now) } else { (old self).third_sale_at() }
  claim @is_healthy(:cellular) == old @is_healthy(:cellular)

  // A sick link takes only sales, and none within 30 seconds of one that asked for a reply.
  claim @cellular.last_asked_at
    == if is_cellular and reply_room > 0 { some(now) } else { old @cellular.last_asked_at }
  claim if is_cellular and not @is_healthy(:cellular) {
    class == :sales and not (old @cellular.last_asked_at is some(at) and 0s <= now - at < 30s)
  }

  // A sale never waits while there's a working link and room for it.
  claim if succeeds
      and class == :sales
      and @is_healthy(:cellular)
      and opening_total(old self, self) + cost <= terms.allowance {
    result is :transmit(_)
  }

  frame.clear()
  if wire.request_header_size + payload.size > @max_frame_size { fail :payload }
  if wire.reply_header_size + reply_room > @max_frame_size { fail :reply_room }

  if @damper.is_usable() {
    // Nothing is refunded on broadband, so its requests don't have to be told apart.
    wire.write_request(
      wire.Request { id: 0, class, reply_room: u16(reply_room) },
      payload,
      edit frame,
    )
    return :transmit(:broadband)
  }

  match @cellular.send(now, class, payload, reply_room, edit frame) {
    some(reason) => :wait(reason)
    none => :transmit(:cellular)
  }
}

// Takes a request that `poll` will try until it's answered or its lifetime runs out, and returns
// the job's number. Save the checkpoint before you rely on that.
pub fn Router.hand_in(
  edit self,
  now: Moment,
  class: Class,
  payload: [u8],
  reply_room: Int,
  lifetime: Duration,
) -> JobNumber fails JobRefused {
  spec before = old @jobs
  spec held = before.open.count(job => job.class == class)
    + before.ended.count(outcome => outcome.class == class)

  claim succeeds
    == (reply_room >= 1
      and 1s <= lifetime <= 24h
      and max(promised.try_header_size + payload.size, promised.job_reply_header_size + reply_room)
        <= @max_frame_size
      and held < 64)

  claim identical(@cellular, old @cellular) and @damper == old @damper and @pulse == old @pulse
  claim if fails { @jobs == before }

  // The number is higher than any before it, and the job is due at once.
  claim if succeeds {
    job = Job {
      number: result,
      class,
      payload,
      reply_room: u16(reply_room),
      ends_at: now + lifetime,
    }

    before.next_number <= result < @jobs.next_number
      and @jobs.open == before.open + [job]
      and @jobs.ended == before.ended
  }

  if reply_room < 1 { fail :no_reply_room }
  if lifetime < 1s or lifetime > 24h { fail :bad_lifetime }
  if @oversized_part(payload.size, reply_room) is some(part) { fail :too_large(part) }
  if @jobs.is_full(class) { fail :class_full }
  @jobs.add(class, payload, u16(reply_room), now + lifetime)
}

// The part of a job that wouldn't fit in a frame.
fn Router.oversized_part(self, payload_size: Size, reply_room: Int) -> TooLarge? {
  if payload_size > Int(@max_frame_size) - wire.try_header_size { return :payload }
  if reply_room > Int(@max_frame_size) - wire.job_reply_header_size { :reply_room } else { none }
}

// Ends an open job at once, so that it's never tried again. Save the checkpoint, and go by the
// job's outcome, which is unsent only if the job was never tried, and else unknown.
pub fn Router.cancel(edit self, number: Int) fails CancelRefused {
  spec before = old @jobs

  claim if before.open.any(job => job.number == number) {
    succeeds
  } else if before.ended.any(outcome => outcome.number == number) {
    fails :already_ended
  } else {
    fails :no_such_job
  }

  claim identical(self, Router { ..old self, jobs: @jobs })
  claim if succeeds { @jobs.has_cancelled(before, number) } else { @jobs == before }

  // The job is never tried again, and nobody is told to take cash for one that was tried before.
  claim if succeeds {
    not @jobs.may_be_tried(number) and @jobs.may_end_unsent(number) == before.may_end_unsent(number)
  }

  @jobs.cancel(number)
}

// The outcome that `collect` will return. Save the checkpoint so that a power cut can't change it,
// and then write it in your own record. After a cut you may be given the same one again.
pub fn Router.next_outcome(self) -> Outcome? {
  claim result == @jobs.ended.first()
  claim if result is some(outcome) { not @jobs.may_be_tried(outcome.number) }

  @jobs.ended.first()
}

// Returns each job's outcome once, in the order that they ended, and forgets it. So record
// `next_outcome` first, or a power cut could lose it.
pub fn Router.collect(edit self) -> Outcome? {
  spec before = old @jobs

  claim identical(@cellular, old @cellular) and @damper == old @damper and @pulse == old @pulse
  claim @jobs.open == before.open and @jobs.next_number == before.next_number
  claim result == before.ended.first() and @jobs.ended == before.ended[min(1, before.ended.size)..]

  // So it's safe to take cash instead of a job that's unsent.
  claim if result is some(outcome) {
    not @jobs.may_be_tried(outcome.number)
      and (outcome.ending != :unsent or before.may_end_unsent(outcome.number))
  }

  @jobs.collect()
}

// Writes a heartbeat to `frame` if one is due, or else a job's try, and returns the link to
// transmit it on. Call it until it returns none, at least once in each heartbeat_interval, or up to
// 5% later.
pub fn Router.poll(edit self, now: Moment, edit frame: List<u8>) -> Link? {
  spec terms = old @cellular.meter.plan
  spec is_cellular = result == some(:cellular)
  spec is_heartbeat_due = not (old @pulse).is_in_time(now)  // On broadband.

  claim @cellular.meter.plan == terms
  claim if try_in(frame) is none {
    frame.size == if result is none { 0 } else { promised.heartbeat_size }
  }

  // A try takes broadband exactly when a plain packet would, and it fits in a frame.
  claim if try_in(frame) is some(header) {
    is_usable = @is_healthy(:broadband) and @penalty() < @damper.damping.threshold
    result == some(if is_usable { Link.broadband } else { :cellular })
      and max(frame.size, promised.job_reply_header_size + header.reply_room) <= @max_frame_size
  }

  // Only an echo lowers the penalty, so neither silence nor the clock alone can.
  claim @penalty() >= old @penalty()

  // The line fails when it misses once too often, and each failure is penalized once.
  spec is_miss = (old @pulse).is_overdue(now)
  spec has_failed =
    is_miss and old @is_healthy(:broadband) and old @damper.health.is_on_last_chance()
  spec damping = old @damper.damping

  claim if not is_miss { @damper == old @damper }
  claim @is_healthy(:broadband) == (old @is_healthy(:broadband) and not has_failed)
  claim @penalty()
    == if has_failed {
      max(min(old @penalty() + damping.per_failure, damping.ceiling), old @penalty())
    } else {
      old @penalty()
    }

  claim if is_miss {
    @damper.health.chances() <= max(old @damper.health.chances() - 1, 0)
  }

  // A heartbeat goes out on broadband once the last one is an interval old, and no sooner.
  claim (result == some(:broadband) and try_in(frame) is none) == is_heartbeat_due
  claim if is_heartbeat_due {
    wire.read_header(frame) is some(:heartbeat(id))
      and @pulse.awaited == some(id)
      and @pulse.last_at == some(now)
  } else {
    @pulse == old @pulse
  }

  // Cellular turns sick when the third unanswered sale is 2 minutes old, or else only by missing a
  // heartbeat. Setting the clock back to before that sale starts the 2 minutes again.
  spec looks_at_cellular = not is_heartbeat_due
  spec third_at = (old self).third_sale_at()
  spec is_silent = looks_at_cellular and third_at is some(at) and now - at >= 2m

  claim if is_silent or not old @is_healthy(:cellular) {
    not @is_healthy(:cellular)
  } else {
    @is_healthy(:cellular) or (old @cellular.pulse).is_overdue(now)
  }

  // A sale's try counts among the unanswered sales, and a sick link takes one as it would a packet.
  spec unanswered = (old self).unanswered_sales()

  claim @unanswered_sales()
    == if is_cellular and payer_of(frame) == :sales { min(unanswered + 1, 3) } else { unanswered }
  claim @third_sale_at()
    == if looks_at_cellular and third_at is some(at) {
      some(min(at, now))
    } else if is_cellular and payer_of(frame) == :sales and unanswered == 2 {
      some(now)
    } else {
      third_at
    }

  claim @cellular.last_asked_at
    == if is_cellular and try_in(frame) is not none {
      some(now)
    } else {
      old @cellular.last_asked_at
    }

  claim if is_cellular and try_in(frame) is some(header) and not @is_healthy(:cellular) {
    header.class == :sales
      and not (old @cellular.last_asked_at is some(at) and 0s <= now - at < 30s)
  }

  // A cellular frame is counted with its largest answer, and only a sale takes from the reserve.
  claim if is_cellular {
    account = payer_of(frame)
    cost = frame.size + answer_size(frame) + 2 * terms.packet_overhead
    @used().total() == opening_total(old self, self) + cost
      and @used().total() <= terms.allowance - if account == :sales { 0 } else { terms.reserve }
      and (account != :heartbeats or 100 * @used().heartbeats <= terms.allowance)
      and try_in(frame)?.class != some(:bulk)
  } else {
    @used().total() == opening_total(old self, self)
  }

  claim if is_cellular and payer_of(frame) == :other { @has_enough_for_sales(now) }

  // It's charged to its own account in the month that's running, and nothing else is charged.
  claim @month() == if looks_at_cellular { (old self).month_at(now) } else { old @month() }
  claim {
    sent = if is_cellular { frame.size + terms.packet_overhead } else { 0 }
    answer = if is_cellular { answer_size(frame) + terms.packet_overhead } else { 0 }
    added(old self, self) == charge(payer_of(frame), sent + answer)
      and carried_over(old self, self) == charge(payer_of(frame), @to_carry(now, sent, answer))
      and keeps_counted(old self, self, sent)
      and keeps_counted_next_month(old self, self, now, sent)
  }

  claim if is_cellular {
    id = old @cellular.prepaid.next_id
    answer = answer_size(frame) + terms.packet_overhead
    (wire.read_header(frame) == some(:heartbeat(id)) or try_in(frame)?.id == some(id))
      and @awaits(id, payer_of(frame), answer)
      and adds_payment(old self, self, now, answer)
  } else {
    keeps_payments(old self, self, none)
  }

  claim @cellular.prepaid.next_id
    == old @cellular.prepaid.next_id +% if is_cellular { 1 } else { 0 }

  // Lifetimes run out first, and then at most one job that's due is tried.
  spec found = (old @jobs).open_at(now)

  claim @jobs.has_expired(old @jobs, now)
  claim if try_in(frame) is some(header) {
    @jobs.has_tried(found, frame, now)
      and (old @jobs).may_be_tried(header.job)
      and not @jobs.may_end_unsent(header.job)
  } else {
    @jobs.open == found
  }

  // No job that's due waits on broadband, and no sale while there's a working link and room for it.
  claim if result is none {
    every job in @jobs.open { job.resting_since is not none or not @has_way_for(job) }
  }

  frame.clear()
  if not @jobs.open.is_empty() { @jobs.advance(now) }
  if @poll_broadband(now, edit frame) { return :broadband }
  if @cellular.poll(now, not @damper.is_usable(), edit frame) { return :cellular }
  if @jobs.open.is_empty() { none } else { @send_try(now, edit frame) }
}

// Writes a heartbeat to `frame` and returns true, if one is due.
fn Router.poll_broadband(edit self, now: Moment, edit frame: List<u8>) -> Bool {
  if @pulse.take_miss(now) { @damper.record_miss() }
  if not @pulse.is_due(@heartbeat_interval, now) { return false }

  @heartbeat_id = @heartbeat_id +% 1
  @pulse.start(@heartbeat_id, now)
  wire.write_heartbeat(@heartbeat_id, edit frame)
  true
}

// Writes the next try that's due and may go, and returns its link.
fn Router.send_try(edit self, now: Moment, edit frame: List<u8>) -> Link? {
  if @damper.is_usable() {
    at = try @jobs.next_to_try(job => jobs.fits_in_frame(job, @max_frame_size))
    @jobs.write_try(at, 0, now, edit frame)
    return :broadband
  }

  if @cellular.send_try(now, edit @jobs, @max_frame_size, edit frame) { :cellular } else { none }
}

// Whether `poll` wrote a try, which mustn't leave on either link until the checkpoint is saved.
pub fn is_try(frame: [u8]) -> Bool { wire.read_header(frame) is some(:job_try(_)) }

// Takes a datagram that arrived on a link, and returns its payload if it's a plain packet's reply.
// A job's is left for `collect`. Pass in all that arrives on cellular, whoever sent it, since the
// carrier bills it.
pub fn Router.receive(edit self, now: Moment, link: Link, frame: [u8]) -> [u8]? {
  spec header = wire.read_header(frame)
  spec cost = if link == :cellular {
    frame.size + old @cellular.meter.plan.packet_overhead
  } else {
    0
  }

  spec payment = if link == :cellular { (old self).payment_for(now, frame) } else { none }

  claim @month() == if link == :cellular { (old self).month_at(now) } else { old @month() }
  claim keeps_counted(old self, self, cost)
  claim keeps_counted_next_month(old self, self, now, 0)
  claim @cellular.prepaid.next_id == old @cellular.prepaid.next_id
  claim @cellular.last_asked_at == old @cellular.last_asked_at
  claim if link == :broadband { identical(@cellular, old @cellular) }

  // An answer that was paid for gives back the room that it didn't use. All else is a stray.
  claim if payment is some(entry) {
    if entry.refund_to is some(account) {
      added(old self, self) == charge(account, cost - entry.paid)
        and carried_over(old self, self) == charge(account, -Int(entry.carried))
    } else {
      added(old self, self) == Change {} and carried_over(old self, self) == Change {}
    }
  } else {
    added(old self, self) == Change { stray: cost } and carried_over(old self, self) == Change {}
  }

  // Each payment is used once, so a copy is a stray.
  claim keeps_payments(old self, self, if payment is none { none } else { answer_id(frame) })
  claim if payment is some(entry) and answer_id(frame) is some(id) {
    @cellular.prepaid.entries[id].answers < entry.answers
  }

  // A reply is passed on whole, unless it came over cellular and nobody paid for it.
  spec is_accepted = link == :broadband or payment is not none

  claim (result is not none) == (header is some(:reply(_)) and is_accepted)
  claim if result is some(payload) { payload == frame[promised.reply_header_size..] }

  // A job's reply is accepted in the same way, and goes to the job whose number it has.
  claim if header is some(:job_reply(_, number)) and is_accepted {
    @jobs.has_taken_reply(old @jobs, number, frame[promised.job_reply_header_size..])
  } else {
    @jobs == old @jobs
  }

  // Such a reply shows that cellular works, and nothing that arrives counts against it.
  claim if old @is_healthy(:cellular)
      or (payment is not none and header is some(:reply(_) | :job_reply(_, _))) {
    @is_healthy(:cellular)
  }

  // Any answer that was paid for, however late, clears the unanswered sales. A stray doesn't.
  claim if payment is none {
    @cellular.silence == old @cellular.silence and @cellular.health == old @cellular.health
  } else {
    @unanswered_sales() == 0 and @third_sale_at() is none
  }

  // Only the awaited echo, on broadband and in time, speaks for the line, and it does so once.
  spec is_answer = link == :broadband and header is some(:echo(id)) and (old @pulse).awaits(id, now)

  claim if not is_answer { @damper == old @damper and @pulse == old @pulse }
  claim if is_answer {
    every id: u16 { not @pulse.awaits(id, now) }
  }

  claim @is_healthy(:broadband)
    == (old @is_healthy(:broadband) or (is_answer and old @damper.health.answers_in_a_row >= 4))

  claim if old @is_healthy(:broadband) {
    @penalty() <= old @penalty()
  } else {
    @penalty() == old @penalty()
  }

  is_reply = match link {
    :broadband => @receive_broadband(now, frame)
    :cellular => @cellular.receive(now, frame)
  }

  if not is_reply { return none }
  if wire.read_header(frame) is some(:job_reply(_, number)) {
    @jobs.answer(number, frame[wire.job_reply_header_size..])
    return none
  }

  frame[wire.reply_header_size..]
}

fn Router.receive_broadband(edit self, now: Moment, frame: [u8]) -> Bool {
  header = wire.read_header(frame)
  if header is some(:echo(id)) and @pulse.take_echo(id, now) { @damper.record_answer(@pulse.gap) }
  header is some(:reply(_) | :job_reply(_, _))
}

// The link that traffic takes now, if it may move at all.
pub fn Router.active_link(self) -> Link {
  if @damper.is_usable() { :broadband } else { :cellular }
}

pub fn Router.is_healthy(self, link: Link) -> Bool {
  match link {
    :broadband => @damper.health.is_healthy
    :cellular => @cellular.health.is_healthy
  }
}

// The broadband line's penalty, in points.
pub fn Router.penalty(self) -> Int { @damper.penalty() }

// The billing month, as of the latest call of `poll`.
pub fn Router.month(self) -> Month { @cellular.meter.month }

// That month's cellular bytes, including replies that are paid for and haven't arrived.
pub fn Router.used(self) -> Usage { @cellular.meter.used }

// The bytes that the month would end with at its pace so far, if nothing were rationed.
pub fn Router.projected(self, now: Moment) -> Int {
  ration.project(@cellular.meter, @used().total(), now)
}

// The bytes that are being kept for sales and heartbeats.
pub fn Router.held_back(self, now: Moment) -> Int {
  ration.held_back(@cellular.meter, now).clamp(0, max(@cellular.meter.left(), 0))
}
