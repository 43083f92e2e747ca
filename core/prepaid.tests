import ./plan { Month, Plan }

const month = Month { start: Moment.epoch(), end: Moment.from_seconds(31 * 86_400) }

// A sale with id 7 has paid for a frame of 100 bytes, which costs 128.
fn opened_at(now: Moment) -> (Prepaid, Meter) {
  var prepaid = Prepaid.new(), books = Meter.new(Plan { allowance: 1000, reserve: 0 }, month)
  expect books.spend(:sales, 128)
  prepaid.open(edit books, 7, :sales, 100, now)
  (prepaid, books)
}

test "an answer is settled once, at its real size" {
  var (prepaid, books) = opened_at(month.start)
  expect not prepaid.settle(edit books, 8, 40) and not prepaid.settle(edit books, 7, 101)
  expect prepaid.settle(edit books, 7, 40) and not prepaid.settle(edit books, 7, 40)
  expect books.used.sales == 68
}

test "an answer that comes before midnight costs the next month nothing" {
  var (prepaid, books) = opened_at(month.end - 1s)
  expect prepaid.settle(edit books, 7, 40)
  expect books.renew(month.end) and books.used.sales == 0
}

test "an answer that comes after midnight is counted in the new month" {
  var (prepaid, books) = opened_at(month.end - 2m)
  expect books.renew(month.end) and books.used.sales == 128
  prepaid.start_month()
  expect prepaid.settle(edit books, 7, 40) and books.used.sales == 68
}

test "an answer that was lost long before midnight is forgotten" {
  var (prepaid, books) = opened_at(month.end - 121s)
  expect books.renew(month.end) and books.used.sales == 0
  prepaid.start_month()
  expect not prepaid.settle(edit books, 7, 40)
}
