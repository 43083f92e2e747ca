const noon = Moment.from_seconds(1_800_000_000)

fn started() -> Pulse {
  var pulse = Pulse.new(2s)
  pulse.start(7, noon)
  pulse
}

test "only the awaited echo counts, and only once" {
  var pulse = started()
  expect not pulse.take_echo(6, noon + 1s)
  expect pulse.take_echo(7, noon + 1s)
  expect not pulse.take_echo(7, noon + 1s)
  expect not pulse.take_miss(noon + 2s)
}

test "a late echo is a miss" {
  var pulse = started()
  expect not pulse.take_miss(noon + 1999ms)
  expect not pulse.take_echo(7, noon + 2s)
  expect pulse.take_miss(noon + 2s)
  expect not pulse.take_miss(noon + 3s)
}

test "the next heartbeat waits for the last one's verdict, and for the interval" {
  expect Pulse.new(2s).is_due(10s, noon)
  var pulse = started()
  expect not pulse.is_due(1s, noon + 1s)
  pulse.postpone(noon + 1s)
  expect not pulse.is_due(10s, noon + 10s) and pulse.is_due(10s, noon + 11s)
}

test "heartbeats go on when the clock is set back" {
  var pulse = started()
  expect pulse.take_miss(noon - 1h) and pulse.is_due(10s, noon - 1h)
}
