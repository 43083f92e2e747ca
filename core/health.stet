// Judges a link by which of its heartbeats were answered.

// A link is sick if it's silent, or if it loses so much that it's of little use.
const silent_mask: u16 = 0b111  // The last three heartbeats.
const lossy_misses = 6          // Out of the last sixteen.

pub type Health {
  pub readonly is_healthy: Bool,
  pub readonly answers_to_recover: u8,
  answers_in_a_row: u8 = 0,  // These are only counted while the link is sick.
  misses: u16 = 0,           // A bit for each recent heartbeat, with the latest lowest.
}

pub fn Health.new(is_healthy: Bool, answers_to_recover: u8) -> Health {
  Health { is_healthy, answers_to_recover }
}

pub fn Health.record_miss(edit self) {
  claim if @is_healthy { old @is_healthy }

  @misses = (@misses <<% 1) | 1
  @answers_in_a_row = 0
  if @misses & silent_mask == silent_mask or @misses.count_ones() >= lossy_misses {
    @is_healthy = false
  }
}

pub fn Health.record_answer(edit self) {
  claim if old @is_healthy { @is_healthy }

  @misses = @misses <<% 1
  if @is_healthy { return }
  if Int(@answers_in_a_row) + 1 < @answers_to_recover {
    @answers_in_a_row += 1
  } else {
    // The outage's misses are forgotten, or a single new one would condemn the link again.
    self = Health.new(true, @answers_to_recover)
  }
}

pub fn Health.missed_latest(self) -> Bool { @misses & 1 == 1 }
