// Checks when traffic returns to broadband, however the host polls.

import ../uplink { Damping, Plan, Settings }
import ./shop { Polling, Shop, regular }

const bakery = Settings { plan: Plan { allowance: 50_000_000, reserve: 10_000_000 } }

fn after_one_failure(settings: Settings, polling: Polling) -> Shop {
  var shop = Shop.new(settings, polling)
  shop.outage(30s)
  expect shop.router.penalty() == 1000
  shop
}

test "one failure keeps traffic away for about 102 seconds" {
  polling = each(
    regular(1s),
    regular(999ms),
    regular(900ms),
    regular(700ms),
    regular(10ms),
    regular(1050ms),
    Polling { ..regular(1s), lateness: 2ms },
    Polling { shortest: 1ms, longest: 1s },
  )

  var shop = after_one_failure(bakery, polling)
  expect 98s <= shop.time_to_return() <= 115s
}

test "many failures keep traffic away for at most 17 minutes" {
  var shop = Shop.new(bakery, regular(999ms))
  while shop.router.penalty() < 8000 {
    shop.run(15s)
    shop.outage(15s)
  }

  expect shop.router.penalty() == 8000 and not shop.router.is_healthy(:broadband)
  expect 16m + 30s <= shop.time_to_return() <= 17m
}

test "the wait follows the half-life and the interval that are set" {
  settings = Settings { ..bakery, heartbeat_interval: 2s, damping: Damping { half_life: 1m } }
  var shop = after_one_failure(settings, regular(1900ms))
  expect 22s <= shop.time_to_return() <= 50s
}

test "an hour's pause or a jump of the clock neither ends the wait nor starts it again" {
  var shop = after_one_failure(bakery, regular(999ms))
  shop.run(30s)
  if each(true, false) { shop.pause(1h) } else { shop.clock_error = each(5h, -5h) }
  expect 60s <= shop.time_to_return() <= 90s
}

test "the penalty stands still from the failover until the line is healthy again" {
  var shop = Shop.new(bakery, regular(999ms))
  shop.is_line_up = false
  _ = shop.run_until(router => router.active_link() == :cellular)
  for _ in 0..3600 {
    expect shop.router.penalty() == 1000
    shop.run(1s)
  }

  shop.is_line_up = true
  _ = shop.run_until(router => {
    expect router.penalty() == 1000
    router.is_healthy(:broadband)
  })
}

test "polling often sends no more heartbeats" {
  var shop = Shop.new(bakery, regular(10ms))
  shop.run(10m)
  expect shop.broadband_heartbeats == 601
}
