// The terms that claims about jobs use. `before` is the jobs as they were before a call.

part of jobs

// Whether a job with this number could yet be collected as unsent.
pub spec fn Jobs.may_end_unsent(self, number: Int) -> Bool {
  number >= @next_number
    or any job in @open { job.number == number and job.tries == 0 }
    or any outcome in @ended { outcome.number == number and outcome.ending == :unsent }
}

// Whether a job with this number could yet be tried.
pub spec fn Jobs.may_be_tried(self, number: Int) -> Bool {
  number >= @next_number or any job in @open { job.number == number }
}

// Whether the jobs that have ended are just those whose lifetimes' ends `now` has reached.
pub spec fn Jobs.has_expired(self, before: Jobs, now: Moment) -> Bool {
  @has_only_expired(before, now) and every job in before.open {
    if job.ends_at <= now { @ended.has(job.given_up()) }
  }
}

spec fn Jobs.has_only_expired(self, before: Jobs, now: Moment) -> Bool {
  earlier = before.ended.size
  @next_number == before.next_number
    and earlier <= @ended.size
    and @ended[..earlier] == before.ended
    and every at in earlier..@ended.size {
      any job in before.open { job.ends_at <= now and @ended[at] == job.given_up() }
    }
}

// The outcome of a job whose lifetime runs out, or that's cancelled.
spec fn Job.given_up(self) -> Outcome {
  Outcome { number: @number, class: @class, ending: if @tries == 0 { :unsent } else { :unknown } }
}

// The jobs that are still open at `now`, as a poll finds them.
pub spec fn Jobs.open_at(self, now: Moment) -> [Job] {
  @open.filter(job => now < job.ends_at).map(job => job.at(now))
}

spec fn Job.at(self, now: Moment) -> Job {
  is_resting = @resting_since is some(then) and 0s <= now - then < @rest
  if is_resting { self } else { Job { ..self, resting_since: none } }
}

// Whether the frame is a try of one of these jobs that was due, and only that job has changed.
pub spec fn Jobs.has_tried(self, found: [Job], frame: [u8], now: Moment) -> Bool {
  some(:job_try(header)) = wire.read_header(frame) else return false
  @open.size == found.size and any at in 0..found.size {
    job = found[at]
    rest = if job.tries == 0 { 5s } else { job.rest * 2 }
    job.resting_since is none
      and (header.job, header.class, header.reply_room) == (job.number, job.class, job.reply_room)
      and header.index == job.tries % 0x1_0000
      and frame[promised.try_header_size..] == job.payload
      and @open[at].tries == job.tries + 1
      and @open[at] == Job { ..job, tries: @open[at].tries, resting_since: now, rest }
      and every other in 0..found.size { other == at or @open[other] == found[other] }
  }
}

// Whether the reply has ended the job that asked for it, if there is one, and changed nothing else.
pub spec fn Jobs.has_taken_reply(self, before: Jobs, number: JobNumber, reply: [u8]) -> Bool {
  at = before.open.find_where(job => job.number == number) else return self == before
  job = before.open[at]
  if job.tries == 0 or reply.size > job.reply_room { return self == before }
  @next_number == before.next_number
    and @open == before.open[..at] + before.open[at + 1..]
    and @ended == before.ended + [Outcome { number, class: job.class, ending: :answered(reply) }]
}

// Whether this job was open and is now the latest to have ended, and nothing else has changed.
pub spec fn Jobs.has_cancelled(self, before: Jobs, number: Int) -> Bool {
  at = before.open.find_where(job => job.number == number) else return false
  @next_number == before.next_number
    and @open == before.open[..at] + before.open[at + 1..]
    and @ended == before.ended + [before.open[at].given_up()]
}

// Whether a job's try and its largest reply are both within this size.
pub spec fn has_room_in_frames(job: Job, max_frame_size: Int) -> Bool {
  promised.try_header_size + job.payload.size <= max_frame_size
    and promised.job_reply_header_size + job.reply_room <= max_frame_size
}
