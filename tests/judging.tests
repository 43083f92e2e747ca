// Checks when unanswered sales make cellular sick, against a plain list of their ages.

import ../uplink { Checkpoint, Class, Router, Usage }
import ./helpers/answers { echo_to, reply_to }
import ./helpers/setup { bakery, morning }

type Step =
  | sales(u8)
  | offer(Class, Bool)  // With room for a reply, or without.
  | run(u8)
  | answer(u8)  // One of the answers that are owed, however late it is.
  | copy_answer
  | noise
  | set_clock_back(u8)
  | restart

// These are in true time. The clock hasn't been set back for the last `steady` of the sale's age.
type Sale { age: Duration = 0s, steady: Duration = 0s }

type Watch {
  router: Router,
  clock: Moment = morning,
  unanswered: List<Sale> = [],
  owed: List<List<u8>> = [],
  last_answer: List<u8> = [],
}

// Broadband is dead. Two heartbeats are left, so there are echoes, but too few misses to matter.
fn Watch.new() -> Watch {
  saved = Checkpoint {
    ..Router.new(bakery, morning).checkpoint(),
    used: Usage { heartbeats: 500_000 - 2 * 62 },
    is_broadband_healthy: false,
  }

  Watch { router: Router.resume(bakery, saved) }
}

fn Watch.offer(edit self, class: Class, wants_reply: Bool) {
  var frame = List<u8>()
  route = @router.send(@clock, class, "", if wants_reply { 1 } else { 0 }, edit frame)
  if route != :transmit(:cellular) or not wants_reply { return }
  @owed.push(reply_to(frame))
  if class == :sales { @unanswered.push(Sale {}) }
}

fn Watch.poll(edit self) {
  var frame = List<u8>()
  was_healthy = @router.is_healthy(:cellular)
  while @router.poll(@clock, edit frame) is some(link) {
    if link == :cellular { @owed.push(echo_to(frame)) }
  }

  third = @unanswered.get(2) else Sale {}
  if third.steady >= 2m { expect not @router.is_healthy(:cellular) }
  if third.age < 2m { expect @router.is_healthy(:cellular) == was_healthy }
}

fn Watch.run(edit self, seconds: Int) {
  for _ in 0..seconds {
    @clock += 1s
    for edit sale in @unanswered { sale = Sale { age: sale.age + 1s, steady: sale.steady + 1s } }
    @poll()
  }
}

fn Watch.take_step(edit self, step: Step) {
  was_healthy = @router.is_healthy(:cellular)
  match step {
    :sales(count) => for _ in 0..=count % 4 { @offer(:sales, true) }
    :offer(class, wants_reply) => @offer(class, wants_reply)
    :run(seconds) => @run(seconds)
    :answer(choice) => if not @owed.is_empty() {
      @last_answer = @owed.remove(Int(choice) % @owed.size)
      _ = @router.receive(@clock, :cellular, @last_answer)
      @unanswered.clear()
    }
    :copy_answer => _ = @router.receive(@clock, :cellular, @last_answer)
    :noise => _ = @router.receive(@clock, :cellular, "?")
    :set_clock_back(seconds) => {
      @clock -= 1s * seconds * seconds
      for edit sale in @unanswered { sale.steady = 0s }
      @poll()
    }
    :restart => {
      @router = Router.resume(bakery, @router.checkpoint())
      @unanswered.clear()
      @owed.clear()
    }
  }

  if was_healthy and step is not :run(_) | :set_clock_back(_) {
    expect @router.is_healthy(:cellular)
  }
}

test "cellular turns sick once the third unanswered sale is 2 minutes old, and no sooner" (
  steps: List<Step>,
) {
  var watch = Watch.new()
  watch.poll()
  for step in steps { watch.take_step(step) }
  watch.run(121)
}
