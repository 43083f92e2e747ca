// Runs the most and the largest jobs that there can be through both ends and a restart, on each
// link, and cancels as many.

import bytes
import gateway { Gateway }
import uplink { Checkpoint, Class, Link, Outcome, Plan, Router, Settings }

const start = Moment.from_seconds(1_800_000_000)
const largest = Settings { plan: Plan { allowance: 1 << 40, reserve: 0 }, max_frame_size: 0xffff }

fn insist(holds: Bool, rule: Str) {
  if not holds { panic("broken: {rule}") }
}

fn reply_to(number: Int) -> List<u8> { List.filled(0xffff - 8, u8.wrap(number)) }

fn restarted(saved: Checkpoint) -> Router {
  Router.resume(largest, bytes.try_decode<Checkpoint>(bytes.encode(saved)) else panic("it reads"))
}

fn full_router() -> Router {
  var router = Router.new(largest, start)
  for class in Class.all {
    for _ in 0..64 {
      _ = router.hand_in(start, class, List.filled(0xffff - 16, u8(7)), 0xffff - 8, 24h)
    }
  }

  router
}

fn run_on(link: Link) {
  var router = full_router(), far_end = Gateway.new()
  var frame = List<u8>(), answer = List<u8>(), served = 0, outcomes = List<Outcome>()

  // The first replies are all lost in a power cut.
  penalty = if link == :cellular { 1000 } else { 0 }
  for now in [start, start + 5s, start + 24h] {
    router = restarted(Checkpoint { ..router.checkpoint(), penalty })
    while router.poll(now, edit frame) is some(chosen) {
      match take far_end.receive(now, chosen, frame, edit answer) {
        :job(job, _) => {
          served += 1
          _ = far_end.reply(now, job, reply_to(job.number), edit answer)
        }
        :answer(back) => _ = router.receive(now, back, answer)
        :ignored | :echo | :request(_, _) => {}
      }
    }
  }

  while router.collect() is some(outcome) { outcomes.push(outcome) }
  insist(outcomes.size == 256, "each job has an outcome")
  insist(served == if link == :cellular { 192 } else { 256 }, "each is served once, if it may move")
  for outcome in outcomes {
    may_move = link == :broadband or outcome.class != :bulk
    is_true = outcome.ending == if may_move { :answered(reply_to(outcome.number)) } else { :unsent }
    insist(is_true, "each outcome is true")
  }
}

// On cellular, all but the bulk jobs have been tried.
fn cancel_all() {
  var router = restarted(Checkpoint { ..full_router().checkpoint(), penalty: 1000 })
  var frame = List<u8>()
  while router.poll(start, edit frame) is not none {}
  for number in reverse 0..256 { router.cancel(number) }

  router = restarted(Checkpoint { ..router.checkpoint(), penalty: 0 })
  while router.poll(start + 5s, edit frame) is not none {
    insist(not uplink.is_try(frame), "no cancelled job is tried")
  }

  for number in reverse 0..256 {
    outcome = router.collect() else panic("broken: each cancelled job has an outcome")
    insist(outcome.number == number, "outcomes come in the order of cancelling")
    is_true = outcome.ending == if outcome.class == :bulk { :unsent } else { :unknown }
    insist(is_true, "only a job that wasn't tried is unsent")
  }
}

fn main() {
  for link in Link.all { run_on(link) }
  cancel_all()
}
