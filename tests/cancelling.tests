// Cancels jobs, first on a router alone and then across the simulated links.

import ../simulation { Conditions, Network }
import ../uplink { CancelRefused, Class, Link, Outcome, Plan, Router, Settings, Usage }
import ./helpers/by_hand { answered, outcomes, poll_once, seconds_tried, take_reply, tries_at }
import ./helpers/setup { bakery, morning, penalized, restarted, with_only_the_reserve }
import ./helpers/timeline {
  add_job, billed_for_sales, is_answered_at, open_shop, own_reply, run_to, seconds_of_tries,
  shop_in_outage, taking, zero,
}

test "a job of any class that's cancelled before its first try ends unsent, on either link" {
  class = each(Class.all)
  var router = if each(true, false) {
    Router.new(bakery, morning)
  } else {
    penalized(used: Usage { other: 30_000_000 })
  }

  used = router.used()
  number = router.hand_in(morning, class, "hi", 9, 1h)
  router.cancel(number)
  expect router.used() == used
  if each(true, false) { router = restarted(router) }
  expect seconds_tried(edit router, 0, 60) == []
  expect outcomes(edit router) == [Outcome { number, class, ending: :unsent }]
}

test "a job that's cancelled after a try ends unknown, and its reply is counted and dropped" {
  var router = penalized(used: Usage { other: 40_000_000 })
  number = router.hand_in(morning, :sales, "hi", 9, 1h)
  expect tries_at(edit router, morning) == [(number, :cellular)]
  router.cancel(number)
  expect router.used().sales == 46 + 45
  take_reply(edit router, morning, :cellular, 0, number, "ok")
  expect router.used() == Usage { sales: 46 + 38, other: 40_000_000 }
  if each(true, false) { router = restarted(router) }
  expect seconds_tried(edit router, 1, 60) == []
  expect outcomes(edit router) == [Outcome { number, class: :sales, ending: :unknown }]
}

test "a job that was tried before a restart isn't unsent when it's cancelled after it" {
  var router = Router.new(bakery, morning)
  number = router.hand_in(morning, :sales, "hi", 9, 1h)
  expect seconds_tried(edit router, 0, 1) == [0]
  router = restarted(router)
  router.cancel(number)
  expect router.collect()?.ending == :unknown
}

test "cancelling a job leaves the others' outcomes and the times of their tries as they were" {
  var router = Router.new(bakery, morning)
  for _ in 0..3 { _ = router.hand_in(morning, :sales, "hi", 9, 1h) }
  expect seconds_tried(edit router, 0, 2) == [0, 0, 0]
  take_reply(edit router, morning + 2s, :broadband, 0, 2, "ok")
  router.cancel(0)
  expect seconds_tried(edit router, 2, 20) == [5, 15]
  expect outcomes(edit router)
    == [answered(2, "ok"), Outcome { number: 0, class: :sales, ending: :unknown }]
}

test "a cancelled sale keeps its class full while its outcome is only looked at" {
  var router = Router.new(bakery, morning)
  for _ in 0..64 { _ = router.hand_in(morning, :sales, "hi", 9, 2m) }
  router.cancel(5)
  saved = router.checkpoint()
  for _ in 0..2 { expect router.next_outcome() == unsent(5) }
  expect router.checkpoint() == saved
  expect router.hand_in(morning, :sales, "hi", 9, 2m) fails :class_full

  expect router.collect() == unsent(5) and router.next_outcome() is none
  expect router.hand_in(morning, :sales, "hi", 9, 2m) succeeds
}

test "a cancellation that's refused says why, and changes nothing" {
  var router = Router.new(bakery, morning)
  for lifetime in [1s, 1s, 1h] { _ = router.hand_in(morning, :sales, "hi", 9, lifetime) }
  poll_once(edit router, morning + 1s)
  expect router.collect()?.number == 0
  before = router.checkpoint()
  expect router.cancel(1) fails :already_ended
  for number in [0, 3, 2 + 64, 2 + (1 << 40), -1, Int.min_value(), Int.max_value()] {
    expect router.cancel(number) fails :no_such_job
  }

  expect router.checkpoint() == before
}

expect "{CancelRefused.no_such_job}" == "the router has no job with that number"

test "sales that are tried and then cancelled still show that cellular is dead" {
  var router = penalized(used: Usage { other: 40_000_000 }), tried = List<Int>()
  for second in 0..200 by 10 {
    number = router.hand_in(morning + 1s * second, :sales, "hi", 9, 1h)
    tried.extend(seconds_tried(edit router, second, second + 4, Link.broadband))
    router.cancel(number)
  }

  expect not router.is_healthy(:cellular)
  expect tried.filter(second => second >= 130) == [130, 160, 190]
}

const no_allowance = Settings { plan: Plan { allowance: 0, reserve: 0 } }

fn Network.mend_broadband_at_30(edit self) {
  run_to(edit self, 30s - 1us)
  @broadband = Conditions {}
}

fn unsent(number: Int, class: Class = :sales) -> Outcome {
  Outcome { number, class, ending: :unsent }
}

test "a sale that's waiting for broadband is charged when it returns, unless it's cancelled" {
  var network = shop_in_outage(no_allowance)
  job = add_job(edit network, lifetime: 5m)
  run_to(edit network, 20_500ms)
  if each(true, false) {
    network.cancel(job)
    expect network.collect() == unsent(job)
    network.mend_broadband_at_30()
    run_to(edit network, 400s)
    expect network.tries.is_empty() and network.served.is_empty() and network.collect() is none
  } else {
    network.mend_broadband_at_30()
    expect is_answered_at(edit network, 132_040ms, job)
  }
}

test "the sales before and after a cancelled one are answered" {
  var network = shop_in_outage(no_allowance)
  first = add_job(edit network, lifetime: 5m)
  second = add_job(edit network, lifetime: 5m)
  third = add_job(edit network, lifetime: 5m)
  run_to(edit network, 20_500ms)
  network.cancel(second)
  expect network.collect() == unsent(second)
  network.mend_broadband_at_30()
  expect is_answered_at(edit network, 132_040ms, first)
  expect network.collect()
    == Outcome { number: third, class: :sales, ending: own_reply(network, third) }
  expect network.served.size == 2
}

test "a job that's cancelled between two polls is never tried" {
  var network = open_shop()
  run_to(edit network, 200ms)
  job = add_job(edit network, lifetime: 5m)
  run_to(edit network, 700ms)
  network.cancel(job)
  run_to(edit network, 1s)
  expect network.tries.is_empty() and network.collect() == unsent(job)
}

test "a job that has been answered can't be cancelled, and keeps its reply" {
  var network = open_shop()
  job = add_job(edit network, lifetime: 5m)
  run_to(edit network, 500ms)
  expect network.cancel(job) fails :already_ended
  expect network.collect()?.ending == own_reply(network, job)
  expect network.cancel(each(job, 1_000_000)) fails :no_such_job
}

test "a cancelled job counts towards its class's 64 until its outcome is collected" {
  var network = shop_in_outage(no_allowance), numbers = List<Int>()
  for _ in 0..64 { numbers.push(add_job(edit network, :bulk, 5m)) }
  job = numbers[each(0, 9, 63)]
  run_to(edit network, 20_500ms)
  network.cancel(job)
  expect network.cancel(job) fails :already_ended
  expect add_job(edit network, :bulk, 5m) fails :class_full
  expect network.collect() == unsent(job, :bulk)
  expect not numbers.has(add_job(edit network, :bulk, 5m))
}

test "a cancelled job stays cancelled through a power cut" {
  var network = shop_in_outage(no_allowance)
  first = add_job(edit network, lifetime: 5m)
  second = add_job(edit network, lifetime: 5m)
  run_to(edit network, 20_500ms)
  network.cancel(first)
  network.cut_power(4500ms - 1us)
  expect network.collect() == unsent(first)
  network.mend_broadband_at_30()
  expect is_answered_at(edit network, 132_040ms, second)
  run_to(edit network, 400s)
  expect seconds_of_tries(network, first) == [] and network.collect() is none
}

test "a job can be cancelled after its lifetime's end, until a poll ends it" {
  var network = shop_in_outage(no_allowance)
  first = add_job(edit network, lifetime: 10s)
  second = add_job(edit network, lifetime: 10s)
  run_to(edit network, 9s)

  // The network would poll on each second, so its router is carried on by hand.
  var router = Router.resume(no_allowance, network.router.checkpoint()), frame = List<u8>()
  router.cancel(second)
  while router.poll(zero + 12s, edit frame) is not none { expect not uplink.is_try(frame) }
  for job in [second, first] { expect router.collect() == unsent(job) }
}

test "a sale that's cancelled while its try is on its way is still charged, so it isn't unsent" {
  var network = if each(true, false) {
    open_shop()
  } else {
    with_only_the_reserve(shop_in_outage())
  }

  job = add_job(edit network, lifetime: 5m)
  run_to(edit network, 10ms)
  network.cancel(job)
  expect network.collect()?.ending == :unknown and network.served.is_empty()
  run_to(edit network, 400s)
  expect seconds_of_tries(network, job) == [0] and network.served.size == 1
  expect network.collect() is none
}

test "sales that are cancelled while a slow server has them don't leave cellular looking dead" {
  var network = with_only_the_reserve(shop_in_outage())
  network.server = taking(59s)
  for _ in 0..3 { _ = add_job(edit network, lifetime: 5m) }
  run_to(edit network, 500ms)
  for job in 0..3 { network.cancel(job) }
  run_to(edit network, 400s)
  expect network.router.is_healthy(:cellular) and network.tries.size == 3
  expect network.router.used().sales == 3 * 930 and billed_for_sales(network) == 3 * 930
}
