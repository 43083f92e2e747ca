// The terms that the Router's claims use. `before` and `after` are a router on each side of a call.
// Those about the cellular link are in core/cellular_terms.stet and core/cellular_rules.stet.

part of uplink

// Whether the line is judged healthy, and its penalty is below the threshold.
spec fn Router.may_use_broadband(self) -> Bool {
  @is_healthy(:broadband) and @penalty() < @damper.damping.threshold
}

// Whether a job fits in a frame while broadband is in use, or else has a way on cellular.
spec fn Router.has_way_for(self, job: Job) -> Bool {
  if @active_link() == :broadband {
    jobs.has_room_in_frames(job, @max_frame_size)
  } else {
    @cellular.has_way_for(job, @max_frame_size)
  }
}

spec fn try_in(frame: [u8]) -> wire.Try? {
  if wire.read_header(frame) is some(:job_try(header)) { header } else { none }
}

// The rest are what `poll` claims.

// It writes a try, a heartbeat or nothing. A try takes broadband exactly when a plain packet would,
// and both it and its reply fit in a frame.
spec fn is_polled_frame(after: Router, link: Link?, frame: [u8]) -> Bool {
  if try_in(frame) is some(header) {
    largest = max(frame.size, promised.job_reply_header_size + header.reply_room)
    link == some(if after.may_use_broadband() { Link.broadband } else { :cellular })
      and largest <= after.max_frame_size
  } else if link is none {
    frame.is_empty()
  } else {
    wire.read_header(frame) is some(:heartbeat(_)) and frame.size == promised.heartbeat_size
  }
}

// A heartbeat goes out on broadband once the last one is an interval old, and no sooner.
spec fn paces_broadband(
  before: Router,
  after: Router,
  now: Moment,
  link: Link?,
  frame: [u8],
) -> Bool {
  is_sent = link == some(:broadband) and try_in(frame) is none
  if before.pulse.is_in_time(now) { return not is_sent and after.pulse == before.pulse }
  is_sent
    and wire.read_header(frame) is some(:heartbeat(id))
    and after.pulse.awaited == some(id)
    and after.pulse.last_at == some(now)
}

// The line fails when it misses once too often, and each failure is penalized once.
spec fn judges_broadband(before: Router, after: Router, now: Moment) -> Bool {
  if not before.pulse.is_overdue(now) { return after.damper == before.damper }
  has_failed = before.is_healthy(:broadband) and before.damper.health.is_on_last_chance()
  damping = before.damper.damping
  raised = max(min(before.penalty() + damping.per_failure, damping.ceiling), before.penalty())
  after.is_healthy(:broadband) == (before.is_healthy(:broadband) and not has_failed)
    and after.penalty() == if has_failed { raised } else { before.penalty() }
    and after.damper.health.chances() <= max(before.damper.health.chances() - 1, 0)
}

// A poll that writes a heartbeat for broadband goes no further.
spec fn Router.looks_at_cellular(self, now: Moment) -> Bool { @pulse.is_in_time(now) }

// Cellular turns sick when the third unanswered sale is 2 minutes old, or else only by missing a
// heartbeat. Setting the clock back to before that sale starts the 2 minutes again.
spec fn judges_cellular(before: Router, after: Router, now: Moment) -> Bool {
  is_looking = before.looks_at_cellular(now)
  is_silent = is_looking and before.cellular.third_sale_at() is some(third) and now - third >= 2m
  is_judged = if is_silent or not before.is_healthy(:cellular) {
    not after.is_healthy(:cellular)
  } else {
    after.is_healthy(:cellular) or before.cellular.pulse.is_overdue(now)
  }

  is_judged
    and if before.cellular.third_sale_at() is some(at) {
      after.cellular.third_sale_at() == some(if is_looking { min(at, now) } else { at })
    }
}

// Lifetimes run out first, and then at most one job that's due is tried.
spec fn advances_jobs(before: Jobs, after: Jobs, now: Moment, frame: [u8]) -> Bool {
  after.has_expired(before, now)
    and if try_in(frame) is some(header) {
      after.has_tried(before.open_at(now), frame, now)
        and before.may_be_tried(header.job)
        and not after.may_end_unsent(header.job)
    } else {
      after.open == before.open_at(now)
    }
}
