// The terms that the Router's claims use. `before` and `after` are a router on each side of a call.

part of uplink

// A change in each account, which is negative for a refund.
spec data Change { sales: Int = 0, other: Int = 0, heartbeats: Int = 0, stray: Int = 0 }

spec fn charge(account: Account, amount: Int) -> Change {
  match account {
    :sales => Change { sales: amount }
    :other => Change { other: amount }
    :heartbeats => Change { heartbeats: amount }
  }
}

spec fn difference(before: Usage, after: Usage) -> Change {
  Change {
    sales: after.sales - before.sales,
    other: after.other - before.other,
    heartbeats: after.heartbeats - before.heartbeats,
    stray: after.stray - before.stray,
  }
}

// The month to count in. It changes only once it has ended, and then to the plan's month for `now`.
spec fn Router.month_at(self, now: Moment) -> Month {
  if now < @month().end { @month() } else { @cellular.meter.plan.month_at(now) else @month() }
}

// The count that a call starts from, which is what was carried over if it began a new month.
spec fn opening(before: Router, after: Router) -> Usage {
  if after.month() == before.month() { before.used() } else { before.cellular.meter.carried }
}

spec fn opening_total(before: Router, after: Router) -> Int { opening(before, after).total() }

// What a call added to this month's count.
spec fn added(before: Router, after: Router) -> Change {
  difference(opening(before, after), after.used())
}

// What a call added to the count that the next month will start from.
spec fn carried_over(before: Router, after: Router) -> Change {
  start = if after.month() == before.month() { before.cellular.meter.carried } else { Usage {} }
  difference(start, after.cellular.meter.carried)
}

// The most that the count for sales has grown by in one of this month's days, today included.
spec fn Router.busiest_day(self) -> Int { busiest_of(@cellular.meter.daily_sales) }

spec fn busiest_of(sales: DailySales) -> Int { max(sales.busiest_before_today, sales.today) }

// Whether what's left would pay for the heartbeats' share, and for each remaining day's sales if it
// were like the busiest.
spec fn Router.has_enough_for_sales(self, now: Moment) -> Bool {
  allowance = @cellular.meter.plan.allowance
  heartbeats_to_come = max(allowance / 100 - @used().heartbeats, 0)
  @used().total() + heartbeats_to_come + @busiest_day() * @month().days_left(now) <= allowance
}

// Whether an answer to what's sent now might be billed in the next month.
spec fn Router.is_near_month_end(self, now: Moment) -> Bool { now + 2m >= @month().end }

// Whether what's sent now might itself arrive in the next month.
spec fn Router.may_arrive_next_month(self, now: Moment) -> Bool { now + 30s >= @month().end }

// How much of a frame that's sent now, and of its answer, counts in the next month too.
spec fn Router.to_carry(self, now: Moment, frame_cost: Int, answer_cost: Int) -> Int {
  frame = if @may_arrive_next_month(now) { frame_cost } else { 0 }
  answer = if @is_near_month_end(now) { answer_cost } else { 0 }
  frame + answer
}

// Whether an answer with this id is still to come, and this much has been paid for it.
spec fn Router.awaits(self, id: u16, account: Account, cost: Int) -> Bool {
  entry = @cellular.prepaid.entries[id]
  is_shared = entry.answers > 1 and entry.refund_to is none and entry.paid >= cost
  is_shared or (entry.answers == 1 and entry.refund_to == some(account) and entry.paid == cost)
}

// Whether a call left alone the payments for every id but one. A new month drops some of them.
spec fn keeps_payments(before: Router, after: Router, except_id: u16?) -> Bool {
  after.month() != before.month() or every id: u16 {
    some(id) == except_id
      or after.cellular.prepaid.entries[id] == before.cellular.prepaid.entries[id]
  }
}

// Whether a call that paid for one more answer still awaits any others that may come with its id.
spec fn adds_payment(before: Router, after: Router, now: Moment, cost: Int) -> Bool {
  id = before.cellular.prepaid.next_id
  earlier = before.cellular.prepaid.entries[id]
  entry = after.cellular.prepaid.entries[id]
  may_come =
    after.month() == before.month() and earlier.answers > 0 and now - earlier.opened_at < 2m
  keeps_payments(before, after, id)
    and entry.opened_at == now
    and if may_come {
      entry.answers == earlier.answers + 1 and entry.paid == earlier.paid + cost
    }
}

spec fn answer_id(frame: [u8]) -> u16? {
  match wire.read_header(frame) {
    some(:echo(id) | :reply(id) | :job_reply(id, _)) => id
    some(:heartbeat(_) | :request(_) | :job_try(_)) | none => none
  }
}

spec fn try_in(frame: [u8]) -> wire.Try? {
  if wire.read_header(frame) is some(:job_try(header)) { header } else { none }
}

// Of a frame that `poll` wrote, the account that should pay, and the largest answer that it allows.
spec fn payer_of(frame: [u8]) -> Account {
  header = try_in(frame) else return :heartbeats
  if header.class == :sales { :sales } else { :other }
}

spec fn answer_size(frame: [u8]) -> Int {
  if try_in(frame) is some(header) {
    promised.job_reply_header_size + Int(header.reply_room)
  } else {
    promised.echo_size
  }
}

// Whether a job fits in a frame, and either broadband is in use or it's a sale that cellular is
// healthy enough for and has room for.
spec fn Router.has_way_for(self, job: Job) -> Bool {
  terms = @cellular.meter.plan
  cost = promised.try_header_size
    + job.payload.size
    + promised.job_reply_header_size
    + job.reply_room
    + 2 * terms.packet_overhead
  has_room = @used().total() + cost <= terms.allowance
  max(promised.try_header_size + job.payload.size, promised.job_reply_header_size + job.reply_room)
      <= @max_frame_size
    and (@active_link() == :broadband
      or (job.class == :sales and @is_healthy(:cellular) and has_room))
}

// What had been paid for a datagram that arrives on cellular, or none if it's a stray.
spec fn Router.payment_for(self, now: Moment, frame: [u8]) -> prepaid.Entry? {
  id = answer_id(frame) else return none
  saved = @cellular.prepaid.entries[id]
  entry = if @month_at(now) == @month() { saved } else { saved.in_next_month() }
  cost = frame.size + @cellular.meter.plan.packet_overhead
  if entry.answers > 0 and cost <= entry.paid { entry } else { none }
}

// How many sales have asked cellular for a reply since an answer last came, counting up to three.
spec fn Router.unanswered_sales(self) -> Int { @cellular.silence.sales }

// When the third of them went out, or the earliest that a poll's clock has read since.
spec fn Router.third_sale_at(self) -> Moment? { @cellular.silence.since }

// The part of the count that no refund can take back, and no later answer can use.
spec fn Router.spent(self) -> Int { @used().total() - @cellular.prepaid.paid() }

// The same part of the count that the next month will start from.
spec fn Router.spent_next_month(self) -> Int {
  @cellular.meter.carried.total() - @cellular.prepaid.carried()
}

// Whether a call that saw these bytes cross the link counted them for good, and lost no others.
spec fn keeps_counted(before: Router, after: Router, crossed: Int) -> Bool {
  earlier = if after.month() == before.month() { before.spent() } else { before.spent_next_month() }
  after.spent() >= earlier + crossed
}

// The same for the next month, of a call that sent these bytes and can't know which will be billed.
spec fn keeps_counted_next_month(before: Router, after: Router, now: Moment, sent: Int) -> Bool {
  earlier = if after.month() == before.month() { before.spent_next_month() } else { 0 }
  after.spent_next_month() >= earlier + if after.may_arrive_next_month(now) { sent } else { 0 }
}
