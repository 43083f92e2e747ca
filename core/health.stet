// Judges a link by which of its heartbeats were answered.

// A link is sick if it's silent, or if it loses so much that it's of little use.
const silent_mask: u16 = 0b111  // The last three heartbeats.
const lossy_misses = 6          // Out of the last sixteen.

pub type Health {
  pub readonly is_healthy: Bool,
  pub readonly answers_to_recover: u8,
  pub readonly answers_in_a_row: u8 = 0,  // These are only counted while the link is sick.
  misses: u16 = 0,  // A bit for each recent heartbeat, with the latest lowest.
}

pub fn Health.new(is_healthy: Bool, answers_to_recover: u8) -> Health {
  Health { is_healthy, answers_to_recover }
}

// Whether one more miss would be the third in a row, or the sixth of the last sixteen.
pub spec fn Health.is_on_last_chance(self) -> Bool {
  @misses % 4 == 3 or (@misses & 0x7fff).count_ones() >= 5
}

// It's sick after this many more misses in a row, if not sooner.
pub spec fn Health.chances(self) -> Int {
  if not @is_healthy { return 0 }
  if @misses % 4 == 3 { 1 } else if @misses % 2 == 1 { 2 } else { 3 }
}

pub fn Health.record_miss(edit self) {
  claim @is_healthy == (old @is_healthy and not old @is_on_last_chance())
  claim @chances() <= max(old @chances() - 1, 0) and @answers_in_a_row == 0

  @misses = (@misses <<% 1) | 1
  @answers_in_a_row = 0
  if @misses & silent_mask == silent_mask or @misses.count_ones() >= lossy_misses {
    @is_healthy = false
  }
}

// Something other than heartbeats has shown that the link is sick.
pub fn Health.condemn(edit self) {
  @is_healthy = false
  @answers_in_a_row = 0
}

pub fn Health.record_answer(edit self) {
  claim @is_healthy == (old @is_healthy or old @answers_in_a_row + 1 >= @answers_to_recover)
  claim if not @is_healthy { @answers_in_a_row == old @answers_in_a_row + 1 }

  @misses = @misses <<% 1
  if @is_healthy { return }
  if Int(@answers_in_a_row) + 1 < @answers_to_recover {
    @answers_in_a_row += 1
  } else {
    // The outage's misses are forgotten, or a single new one would condemn the link again.
    self = Health.new(true, @answers_to_recover)
  }
}

pub fn Health.missed_latest(self) -> Bool { @misses & 1 == 1 }
