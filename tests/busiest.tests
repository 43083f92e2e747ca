// What's held back for sales in a long outage, by the month's busiest day.

import time
import ../simulation { Conditions, Network, Server, dead }
import ../uplink { Checkpoint, Class, Link, Plan, Router, Settings }
import ./helpers/answers { echo_to, reply_to }
import ./helpers/by_hand { tries_at }
import ./helpers/setup {
  bakery, held_for_sales, january, penalized, restarted, send_plain_sales, through_bytes,
}

// Traffic has left broadband, nothing has used cellular, and each reply will fill its room.
fn with_sick_line(now: Moment) -> Network {
  var network = Network.new(bakery, now)
  network.broadband = dead
  network.server = Server { percent_of_room: 100 }
  saved = network.router.checkpoint()
  network.resume_router(Checkpoint { ..saved, is_broadband_healthy: false, penalty: 1000 })
  network
}

fn Network.run_until(edit self, now: Moment) { @run(now - @now) }

fn Network.round(edit self) {
  _ = @offer(:sales, 1200, 200)
  for _ in 0..5 { _ = @offer(:orders, 1200, 200) }
}

test "orders leave sales enough in an outage that begins on the 5th" {
  var network = with_sick_line(january(5))
  while network.now < january(32) {
    if network.now == january(6) {
      expect held_for_sales(network.router, network.now) == 27_406_080
    }

    network.round()
    network.run(2m)
  }

  expect network.tally(:sales).waited == 0 and network.tally(:sales).answered == 19_440
  expect network.tally(:orders).on_cellular >= 14_000
}

test "no sale waits in a shop that's open by day, whenever the outage begins" {
  first_dead_day = each(11, 1)
  var network = with_sick_line(january(1))
  for day in 1..=31 {
    network.broadband = if day >= first_dead_day { dead } else { Conditions {} }
    for minute in 6 * 60..18 * 60 {
      network.run_until(january(day, 1m * minute))
      network.round()
      is_dead = day >= first_dead_day or (day == 2 and 9 * 60 <= minute < 9 * 60 + 10)
      network.broadband = if is_dead { dead } else { Conditions {} }
    }

    network.run_until(january(day + 1))
  }

  expect network.tally(:sales).waited == 0
  expect network.tally(:sales).on_cellular >= 720 * (32 - first_dead_day)
}

test "one busy day is held back for each day that's left, until the month ends" {
  var network = with_sick_line(january(10, 12h))
  for _ in 0..1000 { expect network.offer(:sales, 967, 0) == :transmit(:cellular) }
  expect held_for_sales(network.router, network.now) == 22_000_000

  network.run_until(january(15))
  if each(true, false) {
    network.resume_router(through_bytes(network.router.checkpoint()))
  }

  for (day, held) in [(20, 12_000_000), (25, 10_000_000), (32, 10_000_000)] {
    network.run_until(january(day, 12h))
    expect held_for_sales(network.router, network.now) == held
  }
}

test "an order that's held back after a busy day is tried at midnight, when a day fewer is left" {
  noon = january(10, 12h)
  var router = penalized(noon)
  send_plain_sales(edit router, noon, 2200)
  order = router.hand_in(noon, :orders, [0; 800], 200, 24h)
  for now in [noon, january(11) - 1s] { expect tries_at(edit router, now, Link.broadband) == [] }
  expect tries_at(edit router, january(11), Link.broadband) == [(order, :cellular)]
  expect router.used().other == 1080
}

test "refunds that come after midnight come off the new day's sales, and not the busiest day's" {
  sent_at = january(11) - 10s
  var router = penalized(sent_at), frame = List<u8>(), replies = List<List<u8>>()
  for _ in 0..1000 {
    expect router.send(sent_at, :sales, "", 936, edit frame) == :transmit(:cellular)
    replies.push(reply_to(frame))
  }

  for reply in replies {
    expect router.receive(sent_at + 20s, :cellular, reply) is not none
  }

  expect router.used().sales == 64_000 and held_for_sales(router, sent_at + 20s) == 21_000_000

  noon = january(11, 12h)
  send_plain_sales(edit router, noon, 1936)
  expect held_for_sales(router, noon) == 21_000_000
  send_plain_sales(edit router, noon, 1)
  expect held_for_sales(router, noon) == 21_021_000
}

type OffsetMinutes = Int where -24 * 60 < it < 24 * 60

type Step =
  | sell(u8, u8)  // This many sales, with this much room for each reply.
  | hand_in(Class)
  | reply(u8)  // To the latest sales, with nothing, so that their room is refunded.
  | flood(Class)
  | poll
  | wait_hours(u8)
  | near_midnight(i8)
  | restart

// A router in a long outage, beside a diary of its count for sales at each of the carrier's
// midnights.
type Outage {
  settings: Settings,
  router: Router,
  now: Moment,
  at_midnights: List<Int> = [0],  // This month's.
  replies: List<List<u8>> = [],
}

fn Outage.local_time(self) -> Moment { @now + @settings.plan.utc_offset }

fn Outage.next_midnight(self) -> Moment {
  @local_time().round_down(24h) + 24h - @settings.plan.utc_offset
}

fn Outage.is_billing_day(self, days_ahead: Int) -> Bool {
  date = time.date(@local_time() + 24h * days_ahead)
  date.day == min(Int(@settings.plan.billing_day), time.days_in_month(date.year, date.month))
}

fn Outage.days_left(self) -> Int {
  var days = 1
  while not @is_billing_day(days) { days += 1 }
  days
}

// The router only finds out that a month has ended at its next call.
fn Outage.sales(self) -> Int {
  if @now < @router.month().end { @router.used().sales } else { @router.checkpoint().carried.sales }
}

fn Outage.wait(edit self, span: Duration) {
  end = @now + span
  while @next_midnight() <= end {
    @now = @next_midnight()
    if @is_billing_day(0) { @at_midnights.clear() }
    @at_midnights.push(@sales())
  }

  @now = end
}

fn Outage.sales_need(self) -> Int {
  counts = @at_midnights + [@sales()]
  var busiest = 0
  for day in 1..counts.size { busiest = max(busiest, counts[day] - counts[day - 1]) }
  busiest * @days_left()
}

fn Outage.left(self) -> Int { @settings.plan.allowance - @router.used().total() }

fn Outage.heartbeats_unspent(self) -> Int {
  @settings.plan.allowance / 100 - @router.used().heartbeats
}

fn Outage.play(edit self, step: Step) {
  var frame = List<u8>()
  match step {
    :sell(count, room) => for _ in 0..=count % 16 {
      if @router.send(@now, :sales, [0; 100], room, edit frame) is :transmit(_) {
        @replies.push(reply_to(frame))
      }
    }
    :hand_in(class) => _ = @router.hand_in(@now, class, [0; 1000], 1000, 24h)
    :reply(count) => for _ in 0..=count {
      if @replies.pop() is some(reply) { _ = @router.receive(@now, :cellular, reply) }
    }
    :flood(class) => for _ in 0..if class == :sales { 5 } else { 100 } {
      route = @router.send(@now, class, [0; 1000], 0, edit frame)
      if route is :transmit(_) and class != :sales { @check_sales_have_enough() }
    }
    :poll => loop {
      other = @router.used().other
      link = @router.poll(@now, edit frame) else break
      if uplink.is_try(frame) and @router.used().other > other { @check_sales_have_enough() }
      if link == :cellular { _ = @router.receive(@now, link, echo_to(frame)) }
    }
    :wait_hours(hours) => @wait(1h * (hours % 100))
    :near_midnight(seconds) => @wait(max(@next_midnight() + 1s * (seconds % 40) - @now, 0s))
    :restart => @router = restarted(@router, @settings)
  }

  if @now < @router.month().end { @check_held_back() }
}

fn Outage.check_sales_have_enough(self) { expect @left() >= @sales_need() + @heartbeats_unspent() }

// Holding back too much would keep orders waiting for nothing.
fn Outage.check_held_back(self) {
  month = @router.month()
  elapsed = max(@now - month.start, 24h).ms()
  at_this_pace = (@sales() * ((month.end - month.start).ms() - elapsed)).ceil_div(elapsed)
  for_sales = max(max(@settings.plan.reserve, at_this_pace), @sales_need())
  expect @router.held_back(@now) == min(for_sales + @heartbeats_unspent(), max(@left(), 0))
}

test "other traffic leaves what sales would need if each day were like the busiest" (
  steps: List<Step>,
  billing_day: time.Day,
  offset_minutes: OffsetMinutes,
  start_hour: u16,
) {
  plan = Plan { allowance: 400_000, reserve: 1000, billing_day, utc_offset: 1m * offset_minutes }
  settings = Settings { plan }
  now = january(1) + 1h * start_hour
  var outage = Outage { settings, router: penalized(now, settings), now }
  for step in steps.first_items(60) { outage.play(step) }
}
