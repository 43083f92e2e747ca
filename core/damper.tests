fn Damper.go_silent(edit self) {
  for _ in 0..3 { @record_miss() }
}

fn Damper.answers_until_usable(edit self) -> Int {
  var answers = 0
  while not @is_usable() {
    @record_answer(1s)
    answers += 1
  }

  answers
}

test "one failure keeps traffic away for under two minutes" {
  var damper = Damper.new(Damping {}, 1s)
  expect damper.is_usable()
  damper.go_silent()
  expect damper.penalty() == 1000

  // Five answers to be healthy, and then 300 * log2(1000 / 800) = 96.6.
  expect damper.answers_until_usable() == 5 + 97
}

test "a long outage is one failure, and its penalty doesn't decay meanwhile" {
  var damper = Damper.new(Damping {}, 1s)
  for _ in 0..1000 { damper.record_miss() }
  expect damper.penalty() == 1000
}

test "a line that keeps bouncing is never used, and then waits no longer than the ceiling says" {
  var damper = Damper.new(Damping {}, 1s)
  for _ in 0..50 {
    damper.go_silent()
    for _ in 0..30 {
      damper.record_answer(1s)
      expect not damper.is_usable()
    }
  }

  damper.go_silent()
  expect damper.penalty() == 8000
  expect damper.answers_until_usable() == 5 + 997  // 300 * log2(8000 / 800) = 996.6.
}

test "a penalty that equals the threshold isn't below it" {
  expect not Damper.new(Damping {}, 1s, penalty: 800).is_usable()
  expect Damper.new(Damping {}, 1s, penalty: 799).is_usable()
}

test "the penalty halves in each half-life" (penalty: Points, steps: u8) {
  per_half_life = Int(steps) + 1
  var damper = Damper.new(Damping { half_life: 250ms * per_half_life }, 250ms, penalty: penalty)
  for halvings in 1..=4 {
    for _ in 0..per_half_life { damper.record_answer(250ms) }
    expect (penalty >> halvings) - 1 <= damper.penalty() <= penalty >> halvings
  }
}

test time_worked {
  some(1s), 1s     => 1s
  some(1998ms), 1s => 1998ms
  some(2050ms), 1s => 2050ms
  some(2051ms), 1s => 1s
  some(5h), 1s     => 1s
  some(-5h), 1s    => 1s
  none, 1s         => 1s
}

type Threshold = Int where 1 <= it <= max_points / 2

test "rounding doesn't add up over a long half-life" (threshold: Threshold, steps: u16) {
  per_half_life = Int(steps) + 1
  damping = Damping { threshold, ceiling: max_points, half_life: 1s * per_half_life }
  var damper = Damper.new(damping, 1s, penalty: 2 * threshold)

  // One half-life brings the penalty to the threshold, and one more answer takes it below.
  expect per_half_life <= damper.answers_until_usable() <= per_half_life + 1
}

test "a failure adds to what's left of the penalty, and the sum decays from there" {
  var damper = Damper.new(Damping {}, 1s, penalty: 4000)
  for _ in 0..300 { damper.record_answer(1s) }
  damper.go_silent()
  expect damper.penalty() == 3000
  for _ in 0..5 + 150 { damper.record_answer(2s) }
  expect damper.penalty() == 1500
}
