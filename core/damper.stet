// Keeps traffic off a broadband line that bounces, much as BGP damps a route that flaps.
//
// Each failure adds to a penalty, which decays exponentially. It decays only when a heartbeat is
// answered, and by no more time than can lie between two of them. So a line earns its way back by
// working, and an outage or a jump of the clock can hardly shorten the wait.

import ./health { Health }

// The penalty is kept in fractions of a point, since one point can take many heartbeats to decay.
const parts_per_point = 1 << 20
const max_points = 1_000_000
const answers_to_recover: u8 = 5
const saved_penalty_step = 100

pub type Points = Int where 0 <= it <= max_points
type Parts = Int where 0 <= it <= max_points * parts_per_point

pub data Damping {
  per_failure: Points = 1000,
  threshold: Points = 800,  // The line carries traffic only while its penalty is below this.
  ceiling: Points = 8000,   // The penalty stops here, which limits the wait.
  half_life: Duration = 5m,
} where 0 < threshold <= ceiling and half_life > 0s

pub type Damper {
  pub readonly damping: Damping,
  pub readonly health: Health,
  heartbeat_interval: Duration,
  parts: Parts,
  // `parts` is worked out afresh from these two, so that rounding doesn't add up.
  peak: Parts,  // The penalty at the latest failure or restart.
  worked_since_peak: Duration = 0s,
}

pub fn Damper.new(
  damping: Damping,
  heartbeat_interval: Duration,
  is_healthy: Bool = true,
  penalty: Points = 0,
) -> Damper {
  require heartbeat_interval > 0s

  claim result.penalty() == penalty and result.health.is_healthy == is_healthy

  Damper {
    damping,
    health: Health.new(is_healthy, answers_to_recover),
    heartbeat_interval,
    parts: penalty * parts_per_point,
    peak: penalty * parts_per_point,
  }
}

// The working time that an answered heartbeat shows, if it went out `gap` after the one before.
// A heartbeat waits for the first poll after its interval, and polls may be 105% of an interval
// apart. Any other gap means a restart, a pause or a jump of the clock, and counts as one interval.
fn time_worked(gap: Duration?, interval: Duration) -> Duration {
  require interval > 0s

  claim interval <= result <= 3 * interval

  longest = interval + (interval + interval / 20)
  if gap is some(span) and interval <= span <= longest { span } else { interval }
}

// In whole points, rounded down.
pub fn Damper.penalty(self) -> Points { @parts / parts_per_point }

// This is rounded up, so that it needn't be saved again at each step of decay, but not so far that
// it would reach the threshold or pass the ceiling.
pub fn Damper.penalty_to_save(self) -> Points {
  points = @parts.ceil_div(parts_per_point)
  rounded = points.round_up(saved_penalty_step)
  if points <= @damping.threshold { return max(points, min(rounded, @damping.threshold - 1)) }
  if points <= @damping.ceiling { min(rounded, @damping.ceiling) } else { rounded }
}

// Unlike `penalty`, this doesn't overlook a fraction of a point.
pub spec fn Damper.is_penalty_at_most(self, points: Int) -> Bool {
  @parts <= points * parts_per_point
}

pub fn Damper.is_usable(self) -> Bool {
  claim result == (@health.is_healthy and @penalty() < @damping.threshold)

  @health.is_healthy and @parts < @damping.threshold * parts_per_point
}

pub fn Damper.record_miss(edit self) {
  // A failure is penalized once, when it begins, and a miss never brings traffic back.
  claim @penalty()
    == if old @health.is_healthy and not @health.is_healthy {
      max(min(old @penalty() + @damping.per_failure, @damping.ceiling), old @penalty())
    } else {
      old @penalty()
    }

  claim if @is_usable() { old @is_usable() }

  was_healthy = @health.is_healthy
  @health.record_miss()
  if was_healthy and not @health.is_healthy {
    // A penalty from a checkpoint may be above the ceiling already.
    room = max(@damping.ceiling * parts_per_point - @parts, 0)
    @parts += min(@damping.per_failure * parts_per_point, room)
    @peak = @parts
    @worked_since_peak = 0s
  }
}

pub fn Damper.record_answer(edit self, gap: Duration?) {
  claim if not old @health.is_healthy { @penalty() == old @penalty() }

  if @health.is_healthy and @parts > 0 {
    @worked_since_peak += time_worked(gap, @heartbeat_interval)
    halvings = @worked_since_peak.float_seconds() / @damping.half_life.float_seconds()
    @parts = (F64(@peak) * F64(0.5).pow(halvings)).to_int_clamped(0, @parts)
  }

  @health.record_answer()
}
