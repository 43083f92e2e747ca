// The rules for writing a frame for cellular, which are the same for a plain request, a try and a
// heartbeat. `Router.send` and `Router.poll` both claim them.

part of cellular

// Whether a call kept all of the rules. `is_sent` says whether it wrote `frame` for cellular.
pub spec fn follows_cellular_rules(
  before: Cellular,
  after: Cellular,
  now: Moment,
  is_sent: Bool,
  frame: [u8],
) -> Bool {
  if not is_sent { return pays_for_nothing(before, after, now) }
  read_sent(frame, before.meter.plan.packet_overhead) is some(sent)
    and sent.is_paid_for(before, after, now)
    and sent.is_within_limits(after, now)
    and sent.is_counted_as_unanswered(before, after, now)
    and sent.spares_a_sick_link(before, after, now)
}

// A frame for cellular, as its own bytes describe it. Its costs are what the carrier bills.
spec data Sent {
  id: u16,
  payer: Account,
  cost: Int,
  answer_cost: Int,  // Of the largest answer that it allows, or 0 if it allows none.
  is_bulk: Bool = false,
}

spec fn read_sent(frame: [u8], overhead: Int) -> Sent? {
  cost = frame.size + overhead
  match wire.read_header(frame) {
    some(:heartbeat(id)) => {
      Sent { id, payer: :heartbeats, cost, answer_cost: promised.echo_size + overhead }
    }
    some(:request(wire.Request { id, class, reply_room })) => {
      reply_cost = promised.reply_header_size + Int(reply_room) + overhead
      Sent.request(id, class, cost, if reply_room == 0 { 0 } else { reply_cost })
    }
    some(:job_try(wire.Try { id, class, reply_room, .. })) => {
      Sent.request(id, class, cost, promised.job_reply_header_size + Int(reply_room) + overhead)
    }
    some(:echo(_) | :reply(_) | :job_reply(_, _)) | none => none
  }
}

spec fn Sent.request(id: u16, class: Class, cost: Int, answer_cost: Int) -> Sent {
  payer = if class == :sales { Account.sales } else { :other }
  Sent { id, payer, cost, answer_cost, is_bulk: class == :bulk }
}

spec fn Sent.asks_for_reply(self) -> Bool { @payer != :heartbeats and @answer_cost > 0 }

spec fn Sent.is_paid_for(self, before: Cellular, after: Cellular, now: Moment) -> Bool {
  @is_counted(before, after)
    and @is_carried_over(before, after, now)
    and @is_awaited(before, after, now)
}

// The frame and its largest answer are charged to its own account, and nothing else is charged. No
// refund can take back the frame itself.
spec fn Sent.is_counted(self, before: Cellular, after: Cellular) -> Bool {
  added(before, after) == charge(@payer, @cost + @answer_cost)
    and keeps_counted(before, after, @cost)
}

// Whichever month the carrier bills the frame or its answer in has counted it.
spec fn Sent.is_carried_over(self, before: Cellular, after: Cellular, now: Moment) -> Bool {
  carried_over(before, after) == charge(@payer, after.to_carry(now, @cost, @answer_cost))
    and keeps_counted_next_month(before, after, now, @cost)
}

// It has the next id, and its answer will be accepted. No other answer's payment is lost.
spec fn Sent.is_awaited(self, before: Cellular, after: Cellular, now: Moment) -> Bool {
  @id == before.prepaid.next_id
    and after.prepaid.next_id == @id +% 1
    and if @answer_cost > 0 {
      after.awaits(@id, @payer, @answer_cost) and adds_payment(before, after, now, @answer_cost)
    } else {
      keeps_payments(before, after, none)
    }
}

// The count stays within the allowance, and only a sale takes from the reserve.
spec fn Sent.is_within_limits(self, after: Cellular, now: Moment) -> Bool {
  terms = after.meter.plan
  after.meter.used.total() <= terms.allowance - if @payer == :sales { 0 } else { terms.reserve }
    and not @is_bulk
    and (@payer != :other or after.has_enough_for_sales(now))
    and (@payer != :heartbeats or 100 * after.meter.used.heartbeats <= terms.allowance)
}

// Only a sale that asks for a reply counts against the link, and the third starts the 2 minutes.
spec fn Sent.is_counted_as_unanswered(
  self,
  before: Cellular,
  after: Cellular,
  now: Moment,
) -> Bool {
  earlier = before.unanswered_sales()
  if @payer == :sales and @asks_for_reply() {
    after.unanswered_sales() == min(earlier + 1, 3)
      and if earlier == 2 { after.third_sale_at() == some(now) }
  } else {
    after.unanswered_sales() == earlier
  }
}

// Besides heartbeats, a sick link takes only sales, and none within 30 seconds of a request that
// asked for a reply.
spec fn Sent.spares_a_sick_link(self, before: Cellular, after: Cellular, now: Moment) -> Bool {
  is_trial = @payer == :sales and not before.was_asked_lately(now)
  after.last_asked_at == if @asks_for_reply() { some(now) } else { before.last_asked_at }
    and (after.health.is_healthy or @payer == :heartbeats or is_trial)
}

spec fn Cellular.was_asked_lately(self, now: Moment) -> Bool {
  @last_asked_at is some(at) and 0s <= now - at < 30s
}

// A call that writes nothing for cellular changes no count and no payment, unless a month begins.
spec fn pays_for_nothing(before: Cellular, after: Cellular, now: Moment) -> Bool {
  added(before, after) == Change {}
    and carried_over(before, after) == Change {}
    and keeps_counted(before, after, 0)
    and keeps_counted_next_month(before, after, now, 0)
    and keeps_payments(before, after, none)
    and after.prepaid.next_id == before.prepaid.next_id
    and after.last_asked_at == before.last_asked_at
    and after.unanswered_sales() == before.unanswered_sales()
}
