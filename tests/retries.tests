// Jobs that cross the simulated links. Times are from second 0, when the first job is handed in.

import ../gateway { Gateway }
import ../simulation { Conditions, Network, dead }
import ../uplink { Checkpoint, Link, Outcome, Plan, Router, Settings, Usage }
import ./helpers/setup { with_only_the_reserve }
import ./helpers/timeline {
  add_job, billed_for_sales, ending_at, is_answered_at, open_shop, own_reply, run_to,
  seconds_of_tries, shop_in_outage, taking, zero,
}

test "two jobs get their own replies, in the order that the server finishes them" {
  var network = open_shop()
  first = network.hand_in(:sales, 800, 200, 2m, taking(3s))
  second = network.hand_in(:sales, 800, 200, 2m, taking(1s))
  expect is_answered_at(edit network, 1040ms, second)
    and is_answered_at(edit network, 3040ms, first)
  network.run(5m)
  expect own_reply(network, first) != own_reply(network, second)
  expect seconds_of_tries(network, first) == [0] and seconds_of_tries(network, second) == [0]
  expect network.router.used().sales == 0
}

test "a job that's lost as broadband dies is answered on cellular, and counted as it's billed" {
  var network = open_shop()
  network.broadband = dead
  job = add_job(edit network)
  expect is_answered_at(edit network, 5120ms, job)
  expect seconds_of_tries(network, job) == [0, 5]
  expect network.tries.map(sent => sent.link) == [:broadband, :cellular]
  expect network.router.used().sales == 906 + 16 + 8 and billed_for_sales(network) == 906 + 16 + 8
}

test "a reply that was lost answers the next try" {
  var network = open_shop()
  job = add_job(edit network)
  run_to(edit network, 10ms)
  network.broadband = dead
  run_to(edit network, 30ms)
  network.broadband = Conditions {}
  expect is_answered_at(edit network, 5040ms, job)
  expect seconds_of_tries(network, job) == [0, 5] and network.served[0].at == zero + 20ms
}

test "a line that delivers everything twice gives a job one try and one outcome" {
  var network = open_shop()
  network.broadband = Conditions { copies: 1.0 }
  job = add_job(edit network)
  expect is_answered_at(edit network, 40ms, job)
  network.run(5m)
  expect seconds_of_tries(network, job) == [0] and network.served.size == 1
  expect network.collect() is none
}

test "a slow server's reply comes back on the link of the latest try" {
  var network = open_shop()
  network.server = taking(10s)
  job = add_job(edit network)
  run_to(edit network, 500ms)
  network.broadband = dead
  expect is_answered_at(edit network, 10_080ms, job)
  network.run(5m)
  expect seconds_of_tries(network, job) == [0, 5] and network.tries[1].link == :cellular
  expect billed_for_sales(network) == 906 + 16 + 8
}

test "a reply that's ready over a minute after the latest try waits for the next" {
  var network = open_shop()
  network.server = taking(140s)
  job = add_job(edit network, lifetime: 5m)
  expect is_answered_at(edit network, 155_040ms, job)
  expect seconds_of_tries(network, job) == [0, 5, 15, 35, 75, 155]
}

test "a job that the server never answers ends unknown" {
  (lifetime, tries) = each((2m, 5), (24h, 15))
  var network = open_shop()
  network.server = taking(1000h)
  job = add_job(edit network, lifetime: lifetime)
  expect ending_at(edit network, lifetime, job) == :unknown
  expect seconds_of_tries(network, job)[..5] == [0, 5, 15, 35, 75]
  expect network.tries.size == tries and network.served.size == 1
}

test "with only the reserve left a sale is answered, and the other jobs end unsent" {
  var network = with_only_the_reserve(shop_in_outage())
  bulk = add_job(edit network, :bulk)
  orders = add_job(edit network, :orders)
  sale = add_job(edit network)
  expect is_answered_at(edit network, 120ms, sale)
  expect ending_at(edit network, 120s, bulk) == :unsent
  expect network.collect() == Outcome { number: orders, class: :orders, ending: :unsent }
  expect network.router.used() == Usage { other: 40_000_000, sales: 930 }
  expect network.tries.size == 1 and network.served.size == 1
}

test "jobs that had to wait are tried as soon as traffic returns to broadband" {
  var network = with_only_the_reserve(shop_in_outage())
  bulk = add_job(edit network, :bulk, 1h)
  orders = add_job(edit network, :orders, 1h)
  run_to(edit network, 10m)
  network.broadband = Conditions {}
  while network.router.active_link() == :cellular { network.run(1s) }
  expect network.tries.map(sent => (sent.job, sent.at, sent.link))
    == [(orders, network.now, :broadband), (bulk, network.now, :broadband)]
  network.run(1s)
  for _ in 0..2 {
    expect network.collect() is some(outcome)
      and outcome.ending == own_reply(network, outcome.number)
  }
}

test "a job whose reply is lost in a power cut is tried again at once, and served only once" {
  var network = open_shop()
  job = add_job(edit network)
  run_to(edit network, 30ms)
  network.cut_power(20s - 30ms - 1us)
  expect is_answered_at(edit network, 20_040ms, job)
  expect seconds_of_tries(network, job) == [0, 20]
  network.cut_power(1s)
  expect network.collect() is none and add_job(edit network) > job
}

test "a job that outlives its lifetime in a power cut ends unknown, with no second try" {
  var network = open_shop()
  job = add_job(edit network)
  run_to(edit network, 30ms)
  network.cut_power(3m)
  expect ending_at(edit network, 181s, job) == :unknown
  expect seconds_of_tries(network, job) == [0] and network.served.size == 1
}

test "a gateway that restarts passes a job on again" {
  var network = open_shop()
  network.server = taking(10s)
  job = add_job(edit network)
  run_to(edit network, 1s)
  _ = network.restart_gateway()
  expect ending_at(edit network, 10_040ms, job) == :answered(network.served[0].reply)
  expect network.served.map(serving => serving.job) == [job, job]
}

test "on a line that loses 3% each way, 720 sales are all answered and each is served once" {
  var network = open_shop()
  network.broadband = Conditions { loss: 0.03 }
  for _ in 0..720 {
    job = add_job(edit network)
    while network.router.checkpoint().jobs.ended.is_empty() { network.run(1s) }
    expect network.collect()?.ending == own_reply(network, job)
  }

  expect network.tries.size > 720
}

// The router's next try. Any heartbeats before it are lost.
fn Router.next_try(edit self, now: Moment, link: Link) -> List<u8> {
  var frame = List<u8>()
  while @poll(now, edit frame) is some(chosen) {
    if not uplink.is_try(frame) { continue }
    expect chosen == link
    return frame
  }

  panic("no try is due")
}

test "a job's reply outlasts 100,000 other jobs, and so does the memory of the first of them" {
  link = each(Link.all)
  settings = Settings { plan: Plan { allowance: 2_000_000_000, reserve: 0 } }
  penalty = if link == :cellular { 1000 } else { 0 }
  saved = Checkpoint { ..Router.new(settings, zero).checkpoint(), penalty }
  var router = Router.resume(settings, saved), far_end = Gateway.new(), answer = List<u8>()

  order = router.hand_in(zero, :orders, "cake", 200, 2m)
  first_try = router.next_try(zero, link)
  :job(job, _) = take far_end.receive(zero, link, first_try, edit answer) else panic("it's new")
  expect far_end.reply(zero, job, "lost at first", edit answer) == :transmit(link)

  var first_sale = List<u8>()
  for count in 0..100_000 {
    number = router.hand_in(zero + 1s, :sales, [0; 800], 200, 2m)
    frame = router.next_try(zero + 1s, link)
    if count == 0 { first_sale = frame }
    :job(sale, _) = take far_end.receive(zero + 1s, link, frame, edit answer) else panic("it's new")
    reply = "sale {count}"
    expect far_end.reply(zero + 1s, sale, reply, edit answer) == :transmit(link)
    expect router.receive(zero + 1s, link, answer) is none
    expect router.collect() == Outcome { number, class: :sales, ending: :answered(reply.bytes) }
  }

  second_try = router.next_try(zero + 5s, link)
  expect far_end.receive(zero + 5s, link, second_try, edit answer) is :answer(_)
  expect router.receive(zero + 5s, link, answer) is none
  expect router.collect()
    == Outcome { number: order, class: :orders, ending: :answered("lost at first".bytes) }
  for now in [zero + 5s, zero + 1000h] {
    expect far_end.receive(now, link, first_sale, edit answer) is :ignored
  }
}

// Nothing but jobs can show whether cellular works, and broadband is back at the poll of second 1.
fn about_to_return() -> Network {
  var network = open_shop()
  used = Usage { other: 40_000_000 }
  network.resume_router(Checkpoint { ..network.router.checkpoint(), used, penalty: 800 })
  network
}

test "sales that move to broadband while they're served don't leave cellular looking dead" {
  is_cellular_dead = each(false, true)
  var network = about_to_return()
  if is_cellular_dead { network.cellular = dead }
  network.server = taking(10s)
  for _ in 0..3 { _ = add_job(edit network) }
  run_to(edit network, 5m)

  for job in 0..3 {
    expect network.tries.filter(sent => sent.job == job).map(sent => sent.link)[..2]
      == [:cellular, :broadband]
    expect network.collect() is some(outcome)
      and outcome.ending == own_reply(network, outcome.number)
  }

  expect network.router.is_healthy(:cellular) == not is_cellular_dead
  if not is_cellular_dead {
    expect network.router.used().sales == 3 * (844 + 31) and billed_for_sales(network) == 3 * 875
  }
}

test "nor do sales whose cellular tries arrive after later jobs have taken their seats" {
  var network = about_to_return()
  network.cellular = Conditions { delay: 20s, copies: 1.0 }
  for second in [6s, 8s] {
    for _ in 0..64 { _ = add_job(edit network) }
    run_to(edit network, second)
    for _ in 0..64 { expect network.collect()?.ending is some(:answered(_)) }
  }

  run_to(edit network, 5m)
  expect network.router.is_healthy(:cellular) and network.served.size == 128
  expect network.router.used().sales == 64 * 875 and billed_for_sales(network) == 64 * 875
}

test "a router that starts afresh needs a new gateway, or it can get an earlier job's reply" {
  is_gateway_new = each(true, false)
  var network = open_shop()
  afresh = network.router.checkpoint()
  _ = add_job(edit network)
  run_to(edit network, 2m)

  if is_gateway_new { _ = network.restart_gateway() }
  network.resume_router(afresh)
  _ = add_job(edit network)
  network.run(10s)
  expect network.served.size == if is_gateway_new { 2 } else { 1 }
  expect network.collect()?.ending == :answered(network.served[network.served.size - 1].reply)
}
