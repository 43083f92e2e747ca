import ./meter { Usage }
import ./plan { Month, Plan }

const month = Month { start: Moment.epoch(), end: Moment.from_seconds(31 * 86_400) }

// A sale with id 7 has paid for a frame of 100 bytes, which costs 128.
fn opened_at(now: Moment) -> (Prepaid, Meter) {
  var prepaid = Prepaid.new(), books = Meter.new(Plan { allowance: 1000, reserve: 0 }, month)
  expect books.spend(:sales, 128)
  prepaid.open(edit books, 7, :sales, 100, now)
  (prepaid, books)
}

test "an answer is settled once, at its real size" {
  var (prepaid, books) = opened_at(month.start)
  expect not prepaid.settle(edit books, 8, 40) and not prepaid.settle(edit books, 7, 101)
  expect prepaid.settle(edit books, 7, 40) and not prepaid.settle(edit books, 7, 40)
  expect books.used.sales == 68
}

test "an answer that comes before midnight costs the next month nothing" {
  var (prepaid, books) = opened_at(month.end - 1s)
  expect prepaid.settle(edit books, 7, 40)
  expect books.advance(month.end) and books.used.sales == 0
}

test "an answer that comes after midnight is counted in the new month" {
  var (prepaid, books) = opened_at(month.end - 2m)
  expect books.advance(month.end) and books.used.sales == 128
  prepaid.start_month()
  expect prepaid.settle(edit books, 7, 40) and books.used.sales == 68
}

test "an answer that was lost long before midnight is forgotten" {
  var (prepaid, books) = opened_at(month.end - 121s)
  expect books.advance(month.end) and books.used.sales == 0
  prepaid.start_month()
  expect not prepaid.settle(edit books, 7, 40)
}

test "answers that share an id are each accepted once, and stay counted in full" {
  var (prepaid, books) = opened_at(month.end - 2m)
  expect books.spend(:other, 38)
  prepaid.open(edit books, 7, :other, 10, month.end - 1us)
  if each(true, false) {
    expect books.advance(month.end)
    prepaid.start_month()
  }

  (first, second) = each((10, 100), (100, 10), (3, 3))
  expect prepaid.settle(edit books, 7, first) and prepaid.settle(edit books, 7, second)
  expect not prepaid.settle(edit books, 7, 3)
  expect books.used == Usage { sales: 128, other: 38 }
}

test "a clock that's set back doesn't make an id as good as new" {
  var (prepaid, books) = opened_at(month.start + 2h)
  expect books.spend(:other, 38)
  prepaid.open(edit books, 7, :other, 10, month.start + 2h - each(1us, 1h))
  expect prepaid.settle(edit books, 7, 100) and prepaid.settle(edit books, 7, 10)
}

test "answers that share an id can't take more than their month has paid" {
  var (prepaid, books) = opened_at(month.end - 3m)
  expect books.spend(:other, 38)
  prepaid.open(edit books, 7, :other, 10, month.end - 90s)
  if each(true, false) {
    expect books.advance(month.end) and books.used == Usage { other: 38 }
    prepaid.start_month()
  } else {
    expect prepaid.settle(edit books, 7, 100)
  }

  expect not prepaid.settle(edit books, 7, 11) and prepaid.settle(edit books, 7, 10)
}

test "an id is as good as new once its answer has come, or can't come any more" {
  var (prepaid, books) = opened_at(month.start)
  has_come = each(true, false)
  if has_come { expect prepaid.settle(edit books, 7, 100) }
  expect books.spend(:other, 38)
  prepaid.open(edit books, 7, :other, 10, month.start + if has_come { 0s } else { 2m })
  expect not prepaid.settle(edit books, 7, 11)
  expect prepaid.settle(edit books, 7, 3) and not prepaid.settle(edit books, 7, 3)
  expect books.used == Usage { sales: 128, other: 31 }
}

test "an id can come round again and again, with less than two minutes between" {
  var (prepaid, books) = opened_at(month.start)
  for lap in 1..=3 {
    expect books.spend(:sales, 128)
    prepaid.open(edit books, 7, :sales, 100, month.start + 119s * lap)
  }

  for _ in 0..4 { expect prepaid.settle(edit books, 7, 3) }
  expect not prepaid.settle(edit books, 7, 3) and books.used.sales == 4 * 128
}

test "midnight doesn't give back what answers that share an id have used" {
  var (prepaid, books) = opened_at(month.end - 2s)
  expect books.spend(:other, 38)
  prepaid.open(edit books, 7, :other, 10, month.end - 1s)
  expect prepaid.settle(edit books, 7, 100) and books.advance(month.end)
  prepaid.start_month()
  expect not prepaid.settle(edit books, 7, 11) and prepaid.settle(edit books, 7, 10)
}
