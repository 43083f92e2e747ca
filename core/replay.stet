// Recognizes copies of a cellular frame, since answering one would send bytes that nobody paid for.

import ./timing { is_recent, round_trip_limit }
import ./wire { id_count }

// Ids wrap around, so each is remembered with the lap in which it was last seen.
pub type ReplayWindow {
  laps: List<Int>,
  newest: u16 = 0,
  lap: Int = 0,  // The newest id's.
  newest_at: Moment? = none,
} where laps.size == id_count
  claim every id: u16 {
    @laps[id] <= if id <= @newest { @lap } else { @lap - 1 }
  }

pub fn ReplayWindow.new() -> ReplayWindow { ReplayWindow { laps: List.filled(id_count, -1) } }

// Whether the clock has yet to reach two minutes after the newest id arrived.
pub spec fn ReplayWindow.remembers(self, now: Moment) -> Bool {
  @newest_at is some(then) and now - then < 2m
}

// How far an id is behind the newest. More than half of the way round counts as ahead.
pub spec fn ReplayWindow.age(self, id: u16) -> Int { @newest -% id }

// Whether an id has been seen, and the ids haven't gone half of the way round since.
pub spec fn ReplayWindow.is_stale(self, id: u16) -> Bool {
  @age(id) <= 0x8000 and @laps[id] == if id <= @newest { @lap } else { @lap - 1 }
}

// Whether each id that was stale still is, unless the ids have gone half of the way round since.
pub spec fn ReplayWindow.still_refuses(self, before: ReplayWindow) -> Bool {
  every id: u16 {
    if before.is_stale(id) and before.age(id) + @age(before.newest) <= 0x8000 { @is_stale(id) }
  }
}

// Returns false for an id that has been seen.
pub fn ReplayWindow.accept(edit self, id: u16, now: Moment) -> Bool {
  spec before = old self

  claim result == not (before.remembers(now) and before.is_stale(id))
  claim @is_stale(id) and @remembers(now)
  claim if not result { self == ReplayWindow { ..before, newest_at: @newest_at } }
  claim @newest_at
    == if before.remembers(now) and @newest == before.newest and before.newest_at is some(then) {
      some(min(then, now))
    } else {
      some(now)
    }

  claim if before.remembers(now) { @still_refuses(before) }

  // No other frame is shut out, however late it is. So only a copy is ever refused.
  claim every other: u16 {
    if other != id and @is_stale(other) { before.remembers(now) and before.is_stale(other) }
  }

  @move_to(id, now)
  lap = @lap_of(id)
  replace(edit @laps[id], lap) != lap
}

// Remembers an id as `accept` does, for a caller that has its own way to tell a copy.
pub fn ReplayWindow.record(edit self, id: u16, now: Moment) {
  @move_to(id, now)
  @laps[id] = @lap_of(id)
}

// Makes this id the newest, unless it's behind one that's still remembered.
fn ReplayWindow.move_to(edit self, id: u16, now: Moment) {
  // A clock that's set back doesn't say how long it has been, so the wait starts again.
  @newest_at = @newest_at.map(then => min(then, now))
  if not is_recent(@newest_at, round_trip_limit, now) {
    // No copy can still be on its way. Starting over lets in a router that has lost its place.
    (@newest, @lap, @newest_at) = (id, @lap + 2, now)
  } else if 0 < id -% @newest < 0x8000 {
    (@newest, @lap, @newest_at) = (id, if id > @newest { @lap } else { @lap + 1 }, now)
  }
}

fn ReplayWindow.lap_of(self, id: u16) -> Int {
  if id <= @newest { @lap } else { @lap - 1 }
}
