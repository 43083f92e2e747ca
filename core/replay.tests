const start = Moment.from_seconds(1_800_000_000)

// A frame is some way from the newest, or is a copy of a recent one.
type Move = by(i16) | again(u8)

test "it agrees with a set of ids that never wrap" (first: u16, moves: List<Move>) {
  var window = ReplayWindow.new(), seen = List<Int>(), newest = Int(first)
  for move in moves {
    number = match move {
      :by(distance) => newest + distance
      :again(at) => seen.get(at % 8) else newest
    }

    if number < newest - 32_768 { continue }
    expect window.accept(u16.wrap(number), start) == not seen.has(number)
    newest = if seen.is_empty() { number } else { max(newest, number) }
    seen.insert(0, number)
  }
}

test "the window's edge, across the wrap" {
  var window = ReplayWindow.new()
  expect window.accept(65_534, start) and window.accept(65_535, start)
  expect window.accept(100, start) and window.accept(32_767, start)
  expect not window.accept(65_535, start) and window.accept(0, start)
  expect window.accept(65_534, start)
}

test "a router that starts its ids again is shut out for two minutes at most" {
  var window = ReplayWindow.new()
  for id in [u16(0), 2, 3, 500] { expect window.accept(id, start) }
  expect not window.accept(0, start + 119s)

  // An id that was lost the first time gets in, and that doesn't start the two minutes again.
  expect window.accept(1, start + 119s)
  expect window.accept(2, start + 120s) and window.accept(3, start + 120s)
}

test "a clock that's set back doesn't shut a router out until it has caught up" {
  var window = ReplayWindow.new()
  expect window.accept(500, start)
  expect window.accept(0, start - 1h) and not window.accept(0, start - 1h)
  expect not window.accept(500, start - 1h + 119s) and window.accept(500, start - 1h + 120s)
}
