// A router whose host polls it at uneven times, and whose clock and power can be upset.

import random
import ../../uplink { Checkpoint, Link, Router, Settings }
import ./answers { echo_to }
import ./setup { morning, restarted }

// A timer whose ticks are from `shortest` to `longest` apart, and which may wake late for each.
pub data Polling { shortest: Duration, longest: Duration, lateness: Duration = 0s }

pub fn regular(gap: Duration) -> Polling { Polling { shortest: gap, longest: gap } }

type Echo { arrives_at: Moment, link: Link, frame: List<u8> }

// Cellular always works. An echo takes a 25th of the heartbeat interval, which is 40 ms by default.
pub type Shop {
  pub readonly router: Router,
  pub readonly now: Moment = morning,  // The true time.
  pub readonly broadband_heartbeats: Int = 0,
  pub is_line_up: Bool = true,
  pub clock_error: Duration = 0s,
  settings: Settings,
  polling: Polling,
  tick_at: Moment = morning,
  poll_at: Moment = morning,
  echoes: Deque<Echo> = Deque(),
  rng: random.Rng,
}

pub fn Shop.new(settings: Settings, polling: Polling, seed: Int = 0) -> Shop {
  Shop { router: Router.new(settings, morning), settings, polling, rng: random.new(seed) }
}

pub fn Shop.run(edit self, span: Duration) {
  end = @now + span
  while @next_event_at() <= end { @step() }
  @now = end
}

// Returns how long it took.
pub fn Shop.run_until(edit self, is_done: fn(Router) -> Bool) -> Duration {
  start = @now
  while not is_done(@router) { @step() }
  @now - start
}

pub fn Shop.time_to_return(edit self) -> Duration {
  @run_until(router => router.active_link() == :broadband)
}

pub fn Shop.outage(edit self, span: Duration) {
  @is_line_up = false
  @run(span)
  @is_line_up = true
}

// Nothing is polled, and the echoes that were on their way are lost.
pub fn Shop.pause(edit self, span: Duration) {
  @now += span
  @tick_at += span
  @poll_at += span
  @echoes.clear()
}

pub fn Shop.resume(edit self, saved: Checkpoint) { @router = Router.resume(@settings, saved) }

pub fn Shop.power_cut(edit self, span: Duration) {
  @pause(span)
  @router = restarted(@router, @settings)
}

fn Shop.next_event_at(self) -> Moment {
  if @echoes.first() is some(echo) { min(echo.arrives_at, @poll_at) } else { @poll_at }
}

fn Shop.step(edit self) {
  @now = @next_event_at()
  if @echoes.first() is some(echo) and echo.arrives_at == @now {
    expect @router.receive(@now + @clock_error, echo.link, echo.frame) is none
    _ = @echoes.pop_front()
  } else {
    @poll()
  }
}

fn Shop.poll(edit self) {
  var frame = List<u8>()
  while @router.poll(@now + @clock_error, edit frame) is some(link) {
    if link == :broadband { @broadband_heartbeats += 1 }
    if link == :cellular or @is_line_up {
      arrives_at = @now + @settings.heartbeat_interval / 25
      @echoes.push_back(Echo { arrives_at, link, frame: echo_to(frame) })
    }
  }

  @tick_at += @draw(@polling.shortest, @polling.longest)
  @poll_at = @tick_at + @draw(0s, @polling.lateness)
}

fn Shop.draw(edit self, low: Duration, high: Duration) -> Duration {
  low + 1us * @rng.below((high - low).micros() + 1)
}
