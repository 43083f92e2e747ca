const noon = Moment.from_seconds(1_800_000_000)

test "it agrees with a set of ids that never wrap" (first: u16, offsets: List<u8>) {
  var window = ReplayWindow.new(), seen = Set<Int>(), newest = 0
  for offset in offsets {
    is_fresh = not seen.has(offset) and offset > newest - 64
    expect window.accept(first +% u16(offset), noon) == is_fresh
    seen.add(offset)
    newest = max(newest, offset)
  }
}

test "the window's edge, across the wrap" {
  var window = ReplayWindow.new()
  expect window.accept(65_535, noon) and window.accept(62, noon)
  expect not window.accept(65_535, noon) and not window.accept(65_534, noon)
  expect window.accept(0, noon)
}

test "a router that starts its ids again is shut out for two minutes at most" {
  var window = ReplayWindow.new()
  expect window.accept(500, noon)
  expect not window.accept(0, noon + 119s)
  expect window.accept(1, noon + 120s)
}

test "a clock that's set back doesn't shut a router out until it has caught up" {
  var window = ReplayWindow.new()
  expect window.accept(500, noon)
  expect window.accept(0, noon - 1h) and not window.accept(0, noon - 1h)
}
