const start = Moment.from_seconds(1_800_000_000)

fn started() -> Pulse {
  var pulse = Pulse.new(2s)
  pulse.start(7, start)
  pulse
}

test "only the awaited echo counts, and only once" {
  var pulse = started()
  expect not pulse.take_echo(6, start + 1s)
  expect pulse.take_echo(7, start + 1s)
  expect not pulse.take_echo(7, start + 1s)
  expect not pulse.take_miss(start + 2s)
}

test "a late echo is a miss" {
  var pulse = started()
  expect not pulse.take_miss(start + 1999ms)
  expect not pulse.take_echo(7, start + 2s)
  expect pulse.take_miss(start + 2s)
  expect not pulse.take_miss(start + 3s)
}

test "the next heartbeat waits for the last one's verdict, and for the interval" {
  expect Pulse.new(2s).is_due(10s, start)
  var pulse = started()
  expect not pulse.is_due(1s, start + 1s)
  pulse.postpone(start + 1s)
  expect not pulse.is_due(10s, start + 10s) and pulse.is_due(10s, start + 11s)
}

test "heartbeats go on when the clock is set back" {
  var pulse = started()
  expect pulse.take_miss(start - 1h) and pulse.is_due(10s, start - 1h)
}
