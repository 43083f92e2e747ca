// Checks when traffic returns to broadband, however the host polls.

import ../uplink { Checkpoint, Damping, Settings }
import ./helpers/setup { bakery }
import ./helpers/shop { Polling, Shop, regular }

fn after_one_failure(settings: Settings, polling: Polling) -> Shop {
  var shop = Shop.new(settings, polling)
  shop.outage(30s)
  expect shop.router.penalty() == 1000
  shop
}

test "one failure keeps traffic away for about 102 seconds" {
  polling = each(
    regular(1s),
    regular(999ms),
    regular(900ms),
    regular(700ms),
    regular(10ms),
    regular(1050ms),
    Polling { ..regular(1s), lateness: 2ms },
    Polling { shortest: 1ms, longest: 1s },
  )

  var shop = after_one_failure(bakery, polling)
  expect 98s <= shop.time_to_return() <= 115s
}

test "many failures keep traffic away for at most 17 minutes" {
  var shop = Shop.new(bakery, regular(999ms))
  while shop.router.penalty() < 8000 {
    shop.run(15s)
    shop.outage(15s)
  }

  expect shop.router.penalty() == 8000 and not shop.router.is_healthy(:broadband)
  expect 16m + 30s <= shop.time_to_return() <= 17m
}

test "the wait follows the half-life and the interval that are set" {
  settings = Settings { ..bakery, heartbeat_interval: 2s, damping: Damping { half_life: 1m } }
  var shop = after_one_failure(settings, regular(1900ms))
  expect 22s <= shop.time_to_return() <= 50s
}

test "an hour's pause or a jump of the clock neither ends the wait nor starts it again" {
  var shop = after_one_failure(bakery, regular(999ms))
  shop.run(30s)
  if each(true, false) { shop.pause(1h) } else { shop.clock_error = each(5h, -5h) }
  expect 60s <= shop.time_to_return() <= 90s
}

test "the penalty stands still from the failover until the line is healthy again" {
  var shop = Shop.new(bakery, regular(999ms))
  shop.is_line_up = false
  _ = shop.run_until(router => router.active_link() == :cellular)
  for _ in 0..3600 {
    expect shop.router.penalty() == 1000
    shop.run(1s)
  }

  shop.is_line_up = true
  _ = shop.run_until(router => {
    expect router.penalty() == 1000
    router.is_healthy(:broadband)
  })
}

test "polling often sends no more heartbeats" {
  var shop = Shop.new(bakery, regular(10ms))
  shop.run(10m)
  expect shop.broadband_heartbeats == 601
}

// Lengths of time are drawn as percentages of the heartbeat interval, which keeps the runs short.
type Interval = Duration where 1ms <= it <= 1h
type PollPercent = Int where 10 <= it <= 105
type HalfLifePercent = Int where 1 <= it <= 20_000
type Threshold = Int where 1 <= it <= 2000
type Excess = Int where 0 <= it <= 6000

// A line that has failed, and works from now on.
data Recovery {
  interval: Interval,
  half_life_percent: HalfLifePercent,
  poll_percents: (PollPercent, PollPercent),
  threshold: Threshold,
  excess: Excess,  // Of the penalty over the threshold.
  seed: Int,
}

fn Recovery.percent(self, percent: Int) -> Duration { @interval * percent / 100 }

fn Recovery.half_life(self) -> Duration { @percent(@half_life_percent) }

// The working time that brings the penalty down to the threshold.
fn Recovery.wait(self) -> Duration {
  halvings = (F64(@threshold + @excess) / F64(@threshold)).log2()
  Duration.from_float_seconds(halvings * @half_life().float_seconds()) else panic("it's finite")
}

// Runs the shop until its line is judged healthy, which takes five heartbeats.
fn Recovery.start(self) -> Shop {
  damping = Damping { threshold: @threshold, half_life: @half_life() }
  (a, b) = @poll_percents
  polling = Polling { shortest: @percent(min(a, b)), longest: @percent(max(a, b)) }
  var shop = Shop.new(Settings { ..bakery, heartbeat_interval: @interval, damping }, polling, @seed)
  penalty = @threshold + @excess
  shop.resume(Checkpoint { ..shop.router.checkpoint(), is_broadband_healthy: false, penalty })
  expect shop.run_until(router => router.is_healthy(:broadband)) < 9 * @interval
  shop
}

test "traffic returns when the half-life says, however the host polls" (recovery: Recovery) {
  var shop = recovery.start()
  expect -recovery.interval <= shop.time_to_return() - recovery.wait() <= 3 * recovery.interval
  expect shop.router.penalty() < recovery.threshold
}

type Upset = outage | power_cut | pause | jump_ahead | jump_back

// An upset of a few intervals is the hardest to tell from an uneven poll.
type UpsetPercent = Int where 0 <= it <= 600

test "an upset brings the return forward by three heartbeat intervals at most" (
  recovery: Recovery,
  upset: Upset,
  length_percent: UpsetPercent,
  is_long: Bool,
  share_before: u8,
) {
  var shop = recovery.start()
  before = recovery.wait() * Int(share_before) / 256
  shop.run(before)
  length = recovery.percent(length_percent) * if is_long { 100 } else { 1 }
  match upset {
    :outage => shop.outage(length)
    :power_cut => shop.power_cut(length)
    :pause => shop.pause(length)
    :jump_ahead => shop.clock_error = length
    :jump_back => shop.clock_error = -length
  }

  expect before + shop.time_to_return() >= recovery.wait() - 3 * recovery.interval
}

test "a power cut doesn't forgive a fraction of a point" {
  settings = Settings { ..bakery, damping: Damping { half_life: 2h } }
  var steady = after_one_failure(settings, regular(1s))
  var cut = after_one_failure(settings, regular(1s))
  _ = steady.run_until(router => router.penalty() == 900)
  _ = cut.run_until(router => router.penalty() == 900)
  cut.power_cut(0s)
  expect cut.time_to_return() >= steady.time_to_return() - 3s
}

test "a half-life of many heartbeats isn't cut short" {
  damping = Damping { half_life: 12h }
  settings = Settings { ..bakery, heartbeat_interval: 100ms, damping }
  var shop = after_one_failure(settings, regular(100ms))
  _ = shop.run_until(router => router.is_healthy(:broadband))

  // 43,200 * log2(1000 / 800) = 13,907.29.
  expect shop.time_to_return() == 13_907_300ms
}

test "an outage doesn't shorten a wait that was saved under a higher ceiling" {
  var shop = Shop.new(Settings { ..bakery, damping: Damping { ceiling: 2000 } }, regular(1s))
  shop.resume(Checkpoint { ..shop.router.checkpoint(), penalty: 8000 })
  shop.outage(5s)
  expect shop.time_to_return() >= 996s  // 300 * log2(8000 / 800) = 996.6.
}

test "a power cut doesn't send traffic away again once it has returned" {
  damping = each(
    Damping {},
    Damping { threshold: 50 },
    Damping { per_failure: 100, threshold: 80, ceiling: 800 },
  )

  var shop = Shop.new(Settings { ..bakery, damping }, regular(1s))
  shop.outage(30s)
  _ = shop.time_to_return()
  shop.run(30s)
  shop.power_cut(0s)
  expect shop.router.active_link() == :broadband
}
