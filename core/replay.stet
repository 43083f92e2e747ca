// Recognizes copies of a cellular frame, since answering one would send bytes that nobody paid for.

import ./timing { is_recent, round_trip_limit }

const window_size = 64

// Bit n of `seen` stands for the id n before `newest`. Ids wrap around.
pub type ReplayWindow { newest: u16 = 0, seen: u64 = 0, accepted_at: Moment? = none }

pub fn ReplayWindow.new() -> ReplayWindow { ReplayWindow {} }

// Whether it has accepted an id within the last two minutes.
pub spec fn ReplayWindow.remembers(self, now: Moment) -> Bool {
  @accepted_at is some(then) and 0s <= now - then < 2m
}

// How far an id is behind the newest. More than half of the way round counts as ahead.
pub spec fn ReplayWindow.age(self, id: u16) -> Int { @newest -% id }

// Whether an id has been seen, or is too old to tell.
pub spec fn ReplayWindow.is_stale(self, id: u16) -> Bool {
  if @age(id) < 64 { (@seen >> @age(id)) & 1 == 1 } else { @age(id) <= 0x8000 }
}

// Whether each id that was stale still is, unless the ids have gone half of the way round since.
pub spec fn ReplayWindow.still_refuses(self, before: ReplayWindow) -> Bool {
  every id: u16 {
    if before.is_stale(id) and before.age(id) + @age(before.newest) <= 0x8000 { @is_stale(id) }
  }
}

// Returns false for an id that has been seen, or is too old to tell.
pub fn ReplayWindow.accept(edit self, id: u16, now: Moment) -> Bool {
  spec before = old self

  claim result == not (before.remembers(now) and before.is_stale(id))
  claim if result { @is_stale(id) and @accepted_at == some(now) } else { self == before }
  claim if before.remembers(now) { @still_refuses(before) }

  // No other frame is shut out, however late it is. So only a copy is ever refused.
  claim every other: u16 {
    if other != id and @is_stale(other) { before.remembers(now) and before.is_stale(other) }
  }

  behind = @newest -% id
  ahead = id -% @newest
  if not is_recent(@accepted_at, round_trip_limit, now) {
    // No copy can still be on its way. Starting over lets in a router that has lost its place.
    (@newest, @seen) = (id, 1)
  } else if 0 < ahead < 0x8000 {
    (@newest, @seen) = (id, if ahead < window_size { (@seen <<% ahead) | 1 } else { 1 })
  } else if behind < window_size and (@seen >> behind) & 1 == 0 {
    @seen |= u64(1) << behind
  } else {
    return false
  }

  @accepted_at = now
  true
}
