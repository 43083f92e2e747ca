// Each character is a heartbeat, which was answered if it's a dot.
fn is_healthy_after(heartbeats: Str) -> Bool {
  var health = Health.new(true, 5)
  for mark in heartbeats.bytes {
    if mark == '.' { health.record_answer() } else { health.record_miss() }
  }

  health.is_healthy
}

test is_healthy_after {
  ""                  => true
  "xx"                => true
  "xxx"               => false
  "xx.xx.x"           => true
  "xx.xx.xx"          => false
  "x..x..x..x..x..x"  => false
  "x..x..x..x..x...x" => true
  "xxx...."           => false
  "xxx....."          => true
  "xxx....x...."      => false
  "xxxxxxxxx.....x"   => true
}

test "it agrees with a plain list of heartbeats" (answers: List<Bool>, to_recover: u8) {
  needed = to_recover % 5 + 1
  var health = Health.new(true, needed), is_healthy = true, history = List<Bool>()
  for is_answered in answers {
    if is_answered { health.record_answer() } else { health.record_miss() }
    history.push(is_answered)
    if is_healthy {
      is_healthy = history.last_items(3).count(answer => not answer) < 3
        and history.last_items(16).count(answer => not answer) < 6
    } else if history.last_items(needed).count(answer => answer) == needed {
      is_healthy = true
      history.clear()
    }

    expect health.is_healthy == is_healthy
    expect health.missed_latest() == not is_answered
  }
}
