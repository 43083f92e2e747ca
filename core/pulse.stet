// Times one link's heartbeats, of which at most one is awaited at a time.

import ./timing { is_recent }

pub type Pulse {
  pub readonly timeout: Duration,
  pub readonly last_at: Moment? = none,
  pub readonly awaited: u16? = none,
  pub readonly gap: Duration? = none,  // Between the last two heartbeats, by the caller's clock.
}

pub fn Pulse.new(timeout: Duration) -> Pulse { Pulse { timeout } }

// Whether the latest heartbeat went out less than `timeout` ago.
pub spec fn Pulse.is_in_time(self, now: Moment) -> Bool {
  @last_at is some(sent_at) and 0s <= now - sent_at < @timeout
}

// Whether an echo with this id would answer the latest heartbeat, and in time.
pub spec fn Pulse.awaits(self, id: u16, now: Moment) -> Bool {
  @awaited == some(id) and @is_in_time(now)
}

// Whether the latest heartbeat's time has run out, and it hasn't yet been counted as a miss.
pub spec fn Pulse.is_overdue(self, now: Moment) -> Bool {
  @awaited is not none and not @is_in_time(now)
}

pub fn Pulse.is_due(self, interval: Duration, now: Moment) -> Bool {
  @awaited is none and not is_recent(@last_at, interval, now)
}

pub fn Pulse.start(edit self, id: u16, now: Moment) {
  @awaited = id
  @gap = @last_at.map(last => now - last)
  @last_at = now
}

// Returns true, once, if the awaited heartbeat has run out of time.
pub fn Pulse.take_miss(edit self, now: Moment) -> Bool {
  if @awaited is none or is_recent(@last_at, @timeout, now) { return false }
  @awaited = none
  true
}

// Returns true, once, if this is the awaited echo and it's on time. A link that's very slow is as
// bad as one that's dead.
pub fn Pulse.take_echo(edit self, id: u16, now: Moment) -> Bool {
  if @awaited != id or not is_recent(@last_at, @timeout, now) { return false }
  @awaited = none
  true
}

// Other traffic has shown that the link works, which saves a heartbeat.
pub fn Pulse.postpone(edit self, now: Moment) {
  @awaited = none
  @last_at = now
}
