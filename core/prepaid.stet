// Gives each cellular frame its id, and remembers which answers have been paid for, so that each is
// counted once, at its real size.
//
// An answer that never arrives stays counted in full, since the carrier may have billed it.

import ./meter { Account, Meter }
import ./timing { round_trip_limit }
import ./wire { id_count }

// The answers that are awaited with one id. There's at most one, unless the ids came round before
// it could arrive. Then they can't be told apart, so they share what was paid and get no refund.
pub data Entry {
  opened_at: Moment = Moment.epoch(),
  paid: u32 = 0,     // In billed bytes.
  carried: u32 = 0,  // What the next month has paid too.
  answers: u16 = 0,
  refund_to: Account? = none,
}

// What a checkpoint keeps of an entry. It has no account, so it gets no refund after a restart.
pub data Awaited { id: u16, opened_at: Moment, paid: u32, carried: u32, answers: u16 }

pub type Prepaid {
  // There's one for every id, so no amount of other traffic can leave a sale without one.
  pub readonly entries: List<Entry>,
  pub readonly next_id: u16,
  // No frame that's older than this may still be answered, so a checkpoint needn't look at them
  // all.
  oldest_age: Size = 0,
  last_sent_at: Moment? = none,
} where entries.size == id_count

pub fn Prepaid.new(next_id: u16 = 0) -> Prepaid {
  Prepaid { entries: List.filled(id_count, Entry {}), next_id }
}

// A caller may have edited the checkpoint, so this leaves out what the meter hasn't counted.
pub fn Prepaid.resume(saved: [Awaited], next_id: u16, meter: Meter) -> Prepaid {
  claim result.is_covered_by(meter) and result.next_id == next_id

  var prepaid = Prepaid.new(next_id), used = meter.used.total(), carried = meter.carried.total()
  prepaid.oldest_age = saved.map(item => prepaid.age_of(item.id)).max() else 0
  for item in saved {
    invariant used >= 0 and prepaid.paid() + used <= meter.used.total()
    invariant carried >= 0 and prepaid.carried() + carried <= meter.carried.total()

    if item.paid > used or item.carried > carried { continue }
    used -= item.paid
    carried -= item.carried
    prepaid.entries[item.id] = Entry {
      opened_at: item.opened_at,
      paid: item.paid,
      carried: item.carried,
      answers: item.answers,
    }
  }

  prepaid
}

// A frame's age counts back from the latest, whose age is 1. Ids wrap around, so the oldest frame
// that can be told apart has `next_id` itself, and its age is id_count and not 0.
fn Prepaid.age_of(self, id: u16) -> Size {
  latest = @next_id -% 1
  Int(latest -% id) + 1
}

fn Prepaid.id_at(self, age: Size) -> u16 { @next_id -% u16.wrap(age) }

// Returns the id for a frame that's about to be sent, which makes every other frame one older.
pub fn Prepaid.take_id(edit self, now: Moment) -> u16 {
  claim @entries == old @entries

  @oldest_age = min(@oldest_answerable_age(now) + 1, id_count)
  @last_sent_at = now
  replace(edit @next_id, @next_id +% 1)
}

// It's 0 if no answer can still come.
fn Prepaid.oldest_answerable_age(self, now: Moment) -> Size {
  for age in reverse 1..=@oldest_age {
    if @entries[@id_at(age)].may_be_answered(now) { return age }
  }

  0
}

// The answers that could still come when the latest frame was sent, from the oldest. One from
// before the clock was set back stays the oldest until the clock catches up, so later ones may have
// run out.
pub fn Prepaid.awaited(self) -> List<Awaited> {
  var found = List<Awaited>()
  for age in reverse 1..=@oldest_age {
    id = @id_at(age)
    if @last_sent_at is some(now) and not @entries[id].may_be_answered(now) { continue }
    Entry { opened_at, paid, carried, answers, .. } = @entries[id]
    if answers > 0 {
      found.push(Awaited { id, opened_at, paid, carried, answers })
    }
  }

  found
}

// The most that all the awaited answers may cost.
pub spec fn Prepaid.paid(self) -> Int { @entries.sum(entry => Int(entry.paid)) }

pub spec fn Prepaid.carried(self) -> Int { @entries.sum(entry => Int(entry.carried)) }

spec fn Prepaid.paid_by(self, account: Account) -> Int {
  @entries.sum(entry => if entry.refund_to == some(account) { Int(entry.paid) } else { 0 })
}

spec fn Prepaid.carried_by(self, account: Account) -> Int {
  @entries.sum(entry => if entry.refund_to == some(account) { Int(entry.carried) } else { 0 })
}

// Whether the meter has counted all that's awaited, this month and next. Each account also holds
// all that it may have to give back.
pub spec fn Prepaid.is_covered_by(self, meter: Meter) -> Bool {
  @paid() <= meter.used.total() and @carried() <= meter.carried.total() and every account: Account {
    @paid_by(account) <= meter.used.of(account)
      and @carried_by(account) <= meter.carried.of(account)
  }
}

// Records that an answer of up to frame_size bytes has just been paid for. If it might be sent
// after the month has ended, the next month has to have room for it too.
pub fn Prepaid.open(
  edit self,
  edit meter: Meter,
  id: u16,
  account: Account,
  frame_size: u16,
  now: Moment,
) {
  claim @paid() <= old @paid() + meter.plan.cost(frame_size)

  paid = u32(meter.plan.cost(frame_size))
  carried = if now + round_trip_limit >= meter.month.end { paid } else { 0 }
  if carried > 0 { meter.carry(account, carried) }

  earlier = @entries[id]
  @entries[id] = if earlier.may_be_answered(now) {
    Entry {
      opened_at: now,
      paid: earlier.paid + paid,
      carried: earlier.carried + carried,
      answers: earlier.answers + 1,
    }
  } else {
    Entry { opened_at: now, paid, carried, answers: 1, refund_to: account }
  }
}

// Gives back the room that an answer didn't use. Returns false if it hadn't been paid for.
pub fn Prepaid.settle(edit self, edit meter: Meter, id: u16, frame_size: Size) -> Bool {
  proved require @is_covered_by(meter)

  claim @is_covered_by(meter)
  claim if not result { meter == old meter }
  claim if result {
    meter.used.total() - @paid()
      == old meter.used.total() - old @paid() + meter.plan.cost(frame_size)
  }

  claim never panics

  entry = @entries[id]
  cost = meter.plan.cost(frame_size)
  if entry.answers == 0 or cost > entry.paid { return false }

  if entry.refund_to is some(account) {
    meter.refund(account, entry.paid - cost)
    if entry.carried > 0 { meter.cancel_carry(account, entry.carried) }
    @entries[id] = Entry {}
  } else {
    @entries[id] = Entry { ..entry, paid: entry.paid - u32(cost), answers: entry.answers - 1 }
  }

  true
}

// Keeps only the answers that the new month has paid for, since no others can be refunded from it.
pub fn Prepaid.start_month(edit self) {
  claim @entries == (old @entries).map(entry => entry.in_next_month())
  claim @paid() <= old @carried() and @carried() == 0
  claim every account: Account {
    @paid_by(account) <= (old self).carried_by(account) and @carried_by(account) == 0
  }

  for edit entry in @entries { entry = entry.in_next_month() }
}

pub fn Entry.in_next_month(self) -> Entry {
  if @carried == 0 { Entry {} } else { Entry { ..self, paid: min(@paid, @carried), carried: 0 } }
}

// If the clock has been set back to before the payment, its answer may well be on its way. So this
// can't use `is_recent`.
pub fn Entry.may_be_answered(self, now: Moment) -> Bool {
  @answers > 0 and now - @opened_at < round_trip_limit
}
