// The terms that claims about cellular use. `before` and `after` are the link on each side of a
// call.

part of cellular

// A change in each account, which is negative for a refund.
pub spec data Change { sales: Int = 0, other: Int = 0, heartbeats: Int = 0, stray: Int = 0 }

pub spec fn charge(account: Account, amount: Int) -> Change {
  match account {
    :sales => Change { sales: amount }
    :other => Change { other: amount }
    :heartbeats => Change { heartbeats: amount }
  }
}

spec fn difference(before: Usage, after: Usage) -> Change {
  Change {
    sales: after.sales - before.sales,
    other: after.other - before.other,
    heartbeats: after.heartbeats - before.heartbeats,
    stray: after.stray - before.stray,
  }
}

// The month to count in. It changes only once it has ended, and then to the plan's month for `now`.
pub spec fn Cellular.month_at(self, now: Moment) -> Month {
  if now < @meter.month.end { @meter.month } else { @meter.plan.month_at(now) else @meter.month }
}

// The count that a call starts from, which is what was carried over if it began a new month.
pub spec fn opening(before: Cellular, after: Cellular) -> Usage {
  if after.meter.month == before.meter.month { before.meter.used } else { before.meter.carried }
}

// What a call added to this month's count.
pub spec fn added(before: Cellular, after: Cellular) -> Change {
  difference(opening(before, after), after.meter.used)
}

// What a call added to the count that the next month will start from.
pub spec fn carried_over(before: Cellular, after: Cellular) -> Change {
  start = if after.meter.month == before.meter.month { before.meter.carried } else { Usage {} }
  difference(start, after.meter.carried)
}

// The most that the count for sales has grown by in one of this month's days, today included.
pub spec fn Cellular.busiest_day(self) -> Int { busiest_of(@meter.daily_sales) }

pub spec fn busiest_of(sales: DailySales) -> Int { max(sales.busiest_before_today, sales.today) }

// Whether what's left would pay for the heartbeats' share, and for each remaining day's sales if it
// were like the busiest.
spec fn Cellular.has_enough_for_sales(self, now: Moment) -> Bool {
  allowance = @meter.plan.allowance
  heartbeats_to_come = max(allowance / 100 - @meter.used.heartbeats, 0)
  @meter.used.total() + heartbeats_to_come + @busiest_day() * @meter.month.days_left(now)
    <= allowance
}

// Whether an answer to what's sent now might be billed in the next month.
spec fn Cellular.is_near_month_end(self, now: Moment) -> Bool { now + 2m >= @meter.month.end }

// Whether what's sent now might itself arrive in the next month.
spec fn Cellular.may_arrive_next_month(self, now: Moment) -> Bool { now + 30s >= @meter.month.end }

// How much of a frame that's sent now, and of its answer, counts in the next month too.
spec fn Cellular.to_carry(self, now: Moment, frame_cost: Int, answer_cost: Int) -> Int {
  frame = if @may_arrive_next_month(now) { frame_cost } else { 0 }
  answer = if @is_near_month_end(now) { answer_cost } else { 0 }
  frame + answer
}

// Whether an answer with this id is still to come, and this much has been paid for it.
spec fn Cellular.awaits(self, id: u16, account: Account, cost: Int) -> Bool {
  entry = @prepaid.entries[id]
  is_shared = entry.answers > 1 and entry.refund_to is none and entry.paid >= cost
  is_shared or (entry.answers == 1 and entry.refund_to == some(account) and entry.paid == cost)
}

// Whether a call left alone the payments for every id but one. A new month drops some of them.
pub spec fn keeps_payments(before: Cellular, after: Cellular, except_id: u16?) -> Bool {
  after.meter.month != before.meter.month or every id: u16 {
    some(id) == except_id or after.prepaid.entries[id] == before.prepaid.entries[id]
  }
}

// Whether a call that paid for one more answer still awaits any others that may come with its id.
spec fn adds_payment(before: Cellular, after: Cellular, now: Moment, cost: Int) -> Bool {
  id = before.prepaid.next_id
  earlier = before.prepaid.entries[id]
  entry = after.prepaid.entries[id]
  may_come =
    after.meter.month == before.meter.month and earlier.answers > 0 and now - earlier.opened_at < 2m
  keeps_payments(before, after, id)
    and entry.opened_at == now
    and if may_come {
      entry.answers == earlier.answers + 1 and entry.paid == earlier.paid + cost
    }
}

pub spec fn answer_id(frame: [u8]) -> u16? {
  match wire.read_header(frame) {
    some(:echo(id) | :reply(id) | :job_reply(id, _)) => id
    some(:heartbeat(_) | :request(_) | :job_try(_)) | none => none
  }
}

// Whether a job is a sale that fits in a frame, and that the link is healthy enough for and has
// room for.
pub spec fn Cellular.has_way_for(self, job: Job, max_frame_size: Int) -> Bool {
  headers =
    promised.try_header_size + promised.job_reply_header_size + 2 * @meter.plan.packet_overhead
  cost = headers + job.payload.size + job.reply_room
  job.class == :sales
    and has_room_in_frames(job, max_frame_size)
    and @health.is_healthy
    and @meter.used.total() + cost <= @meter.plan.allowance
}

// What had been paid for a datagram that arrives on cellular, or none if it's a stray.
pub spec fn Cellular.payment_for(self, now: Moment, frame: [u8]) -> Entry? {
  id = answer_id(frame) else return none
  saved = @prepaid.entries[id]
  entry = if @month_at(now) == @meter.month { saved } else { saved.in_next_month() }
  cost = frame.size + @meter.plan.packet_overhead
  if entry.answers > 0 and cost <= entry.paid { entry } else { none }
}

// How many sales have asked cellular for a reply since an answer last came, counting up to three.
pub spec fn Cellular.unanswered_sales(self) -> Int { @silence.sales }

// When the third of them went out, or the earliest that a poll's clock has read since.
pub spec fn Cellular.third_sale_at(self) -> Moment? { @silence.since }

// The part of the count that no refund can take back, and no later answer can use.
spec fn Cellular.spent(self) -> Int { @meter.used.total() - @prepaid.paid() }

// The same part of the count that the next month will start from.
spec fn Cellular.spent_next_month(self) -> Int { @meter.carried.total() - @prepaid.carried() }

// Whether a call that saw these bytes cross the link counted them for good, and lost no others.
pub spec fn keeps_counted(before: Cellular, after: Cellular, crossed: Int) -> Bool {
  earlier = if after.meter.month == before.meter.month {
    before.spent()
  } else {
    before.spent_next_month()
  }

  after.spent() >= earlier + crossed
}

// The same for the next month, of a call that sent these bytes and can't know which will be billed.
pub spec fn keeps_counted_next_month(
  before: Cellular,
  after: Cellular,
  now: Moment,
  sent: Int,
) -> Bool {
  earlier = if after.meter.month == before.meter.month { before.spent_next_month() } else { 0 }
  after.spent_next_month() >= earlier + if after.may_arrive_next_month(now) { sent } else { 0 }
}
