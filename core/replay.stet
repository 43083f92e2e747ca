// Recognizes copies of a cellular frame, since answering one would send bytes that nobody paid for.

import ./timing { is_recent, round_trip_limit }

const window_size = 64

// Bit n of `seen` stands for the id n before `newest`. Ids wrap around.
pub type ReplayWindow { newest: u16 = 0, seen: u64 = 0, accepted_at: Moment? = none }

pub fn ReplayWindow.new() -> ReplayWindow { ReplayWindow {} }

// Returns false for an id that has been seen, or is too old to tell.
pub fn ReplayWindow.accept(edit self, id: u16, now: Moment) -> Bool {
  behind = @newest -% id
  ahead = id -% @newest
  if not is_recent(@accepted_at, round_trip_limit, now) {
    // No copy can still be on its way. Starting over lets in a router that has lost its place.
    (@newest, @seen) = (id, 1)
  } else if 0 < ahead < 0x8000 {
    (@newest, @seen) = (id, if ahead < window_size { (@seen <<% ahead) | 1 } else { 1 })
  } else if behind < window_size and (@seen >> behind) & 1 == 0 {
    @seen |= u64(1) << behind
  } else {
    return false
  }

  @accepted_at = now
  true
}
