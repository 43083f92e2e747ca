// Spans of time that both ends of the tunnel rely on.

// The gateway sends no reply later than this after its request arrived.
pub const reply_limit = 1m

// No datagram is expected to spend this long on its way.
pub const transit_limit = 30s

// So a frame and its answer are over within this long.
pub const round_trip_limit = 2m

// Whether less than `span` has passed since `then`. A time in the future isn't recent, so setting
// the clock back ends a wait early and can't make one last for hours.
pub fn is_recent(then: Moment?, span: Duration, now: Moment) -> Bool {
  then is some(start) and start <= now and now - start < span
}
