// The router's jobs, from when they're handed in until their outcomes are collected.

part job_terms

import bytes { Bytes }
import ./promised
import ./timing { is_recent }
import ./traffic { Class }
import ./wire { JobNumber }

pub const jobs_per_class = 64
const first_wait = 5s

pub data Job {
  number: JobNumber,
  class: Class,
  payload: List<u8>,
  reply_room: u16,
  ends_at: Moment,
  tries: Size = 0,
  // When the latest try was written, until the next is due. It's none from then on, so that a try
  // which has to wait stays due whatever the clock does.
  resting_since: Moment? = none,
  rest: Duration = 0s,  // How long after the latest try the next is due.
}

pub fn Job.try_size(self) -> Int { wire.try_header_size + @payload.size }

// Of the largest frame that may answer a try.
pub fn Job.reply_size(self) -> Int { wire.job_reply_header_size + Int(@reply_room) }

// A job may have been handed in before a restart, when max_frame_size was larger.
pub fn fits_in_frame(job: Job, max_frame_size: u16) -> Bool {
  max(job.try_size(), job.reply_size()) <= max_frame_size
}

// Where the gateway remembers a job. See seats.stet.
pub fn seat_of(class: Class, number: Size) -> Size {
  Int(class) * jobs_per_class + number % jobs_per_class
}

pub type Ending =
  | answered(List<u8>)
  | unsent   // No try was ever written, so the server hasn't seen it and never will.
  | unknown  // The server may have served it, or may yet.

pub data Outcome { number: JobNumber, class: Class, ending: Ending }

pub type CancelRefused = already_ended | no_such_job

CancelRefused is Shown {
  fn text(self) -> Text {
    match self {
      :already_ended => "the job has already ended, and its outcome is waiting to be collected"
      :no_such_job => "the router has no job with that number"
    }
  }
}

pub type Jobs {
  pub readonly next_number: Size = 0,
  pub readonly open: List<Job> = [],       // From the oldest.
  pub readonly ended: List<Outcome> = [],  // From the first to end.
}
  claim every class in Class.all {
    @open.count(job => job.class == class) + @ended.count(outcome => outcome.class == class) <= 64
  }

  claim every job in @open { job.number < @next_number }
  claim every outcome in @ended { outcome.number < @next_number }

  // A number belongs to one job, which is either open or has one outcome. No two open jobs have one
  // seat, so the gateway has room for them all.
  // allow(slow-guard): there are at most 256 jobs.
  claim every i in 0..@open.size {
    every j in 0..i {
      @open[j].number < @open[i].number
        and (@open[j].class != @open[i].class or @open[j].number % 64 != @open[i].number % 64)
    }
  }

  // allow(slow-guard): there are at most 256 jobs.
  claim every i in 0..@ended.size {
    every j in 0..i { @ended[j].number != @ended[i].number }
      and every job in @open { job.number != @ended[i].number }
  }

pub Jobs is Bytes
Jobs is Equal

pub fn Jobs.new() -> Jobs { Jobs {} }

pub fn Jobs.is_full(self, class: Class) -> Bool {
  @open.count(job => job.class == class) + @ended.count(outcome => outcome.class == class)
    >= jobs_per_class
}

pub fn Jobs.add(
  edit self,
  class: Class,
  payload: [u8],
  reply_room: u16,
  ends_at: Moment,
) -> JobNumber {
  require not @is_full(class)

  // The class isn't full, so one of the next 64 numbers has a free seat.
  var number = @next_number
  while @open.any(job => seat_of(job.class, job.number) == seat_of(class, number)) { number += 1 }
  @open.push(Job { number, class, payload, reply_room, ends_at })
  @next_number = number + 1
  number
}

// Ends the jobs whose lifetimes have run out, from the earliest, and finds which others are due.
pub fn Jobs.advance(edit self, now: Moment) {
  claim @has_expired(old self, now)
  claim @open == (old self).open_at(now)

  while @open.find_min_by(job => job.ends_at) is some(at) and @open[at].ends_at <= now {
    // Each job is still open as it was, or has ended because its lifetime ran out.
    invariant @has_only_expired(old self, now)
    invariant every job in @open { (old @open).has(job) }
    invariant every job in old @open { @open.has(job) or @ended.has(job.given_up()) }
    invariant @open_at(now) == (old self).open_at(now)

    @give_up(at)
  }

  for edit job in @open {
    if not is_recent(job.resting_since, job.rest, now) { job.resting_since = none }
  }
}

// The position of the job to try next, out of those that are due and may go.
pub fn Jobs.next_to_try(self, may_go: pure fn(Job) -> Bool) -> Size? {
  claim if result is some(at) {
    at < @open.size and @open[at].resting_since is none and may_go(@open[at])
  } else {
    every job in @open { job.resting_since is not none or not may_go(job) }
  }

  for class in Class.all {
    found =
      @open.find_where(job => job.class == class and job.resting_since is none and may_go(job))
    if found is some(at) { return at }
  }

  none
}

pub fn Jobs.write_try(edit self, at: Size, id: u16, now: Moment, edit frame: List<u8>) {
  require at < @open.size

  spec tried = (old @open)[at]

  claim if tried.resting_since is none { @has_tried(old @open, frame, now) }
  claim frame.size == tried.try_size()

  edit job = @open[at]

  // Only a clock that's set back again and again could make the index come round.
  header = wire.Try {
    id,
    class: job.class,
    reply_room: job.reply_room,
    job: job.number,
    index: u16.wrap(job.tries),
  }

  wire.write_try(header, job.payload, edit frame)
  job.rest = if job.tries == 0 { first_wait } else { job.rest * 2 }
  job.resting_since = now
  job.tries += 1
}

// Drops the reply if its job has ended, or couldn't have asked for it.
pub fn Jobs.answer(edit self, number: JobNumber, reply: [u8]) {
  at = @open.find_where(job => job.number == number) else return
  if @open[at].tries > 0 and reply.size <= @open[at].reply_room { @end(at, :answered(reply)) }
}

pub fn Jobs.cancel(edit self, number: Int) fails CancelRefused {
  if @ended.any(outcome => outcome.number == number) { fail :already_ended }
  at = @open.find_where(job => job.number == number) else fail :no_such_job
  @give_up(at)
}

// A try can't be called back, so only a job that has had none is unsent.
fn Jobs.give_up(edit self, at: Size) {
  @end(at, if @open[at].tries == 0 { :unsent } else { :unknown })
}

fn Jobs.end(edit self, at: Size, take ending: Ending) {
  Job { number, class, .. } = @open.remove(at)
  @ended.push(Outcome { number, class, ending })
}

pub fn Jobs.collect(edit self) -> Outcome? {
  if @ended.is_empty() { none } else { @ended.remove(0) }
}
