// Whether less than `span` has passed since `then`. A time in the future isn't recent, so setting
// the clock back ends a wait early and can't make one last for hours.
pub fn is_recent(then: Moment?, span: Duration, now: Moment) -> Bool {
  then is some(start) and start <= now and now - start < span
}
