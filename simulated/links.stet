// What a simulated link does to each datagram.

import random

// How a link treats each datagram, in either direction. `loss` and `copies` are probabilities.
pub data Conditions {
  delay: Duration = 20ms,
  jitter: Duration = 0s,  // Up to this much is added to the delay, which reorders datagrams.
  loss: F64 = 0.0,
  copies: F64 = 0.0,
} where delay >= 0s and jitter >= 0s and 0.0 <= loss <= 1.0 and 0.0 <= copies <= 1.0

// A datagram and its copy are alike, so the copy is whichever comes second.
pub type Fate = lost | arrives(Moment) | arrives_twice(Moment, Moment)

pub fn draw_fate(conditions: Conditions, now: Moment, edit rng: random.Rng) -> Fate {
  if rng.chance(conditions.loss) { return :lost }
  one = now + conditions.delay + up_to(conditions.jitter, edit rng)
  if not rng.chance(conditions.copies) { return :arrives(one) }
  other = now + conditions.delay + up_to(conditions.jitter, edit rng)
  :arrives_twice(min(one, other), max(one, other) + 1us)
}

pub fn up_to(longest: Duration, edit rng: random.Rng) -> Duration {
  1us * rng.below(longest.micros() + 1)
}
