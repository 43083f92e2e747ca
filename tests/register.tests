// A register that does as README.md says, while the power is cut between any two of its steps.

import bytes
import ../core/wire
import ../gateway { Gateway }
import ../uplink { Checkpoint, Ending, Outcome, Router }
import ./helpers/setup { bakery, decoded, morning }

type Fate = answered | cancelled | runs_out

// It comes this many steps after the one before.
data Cut { steps: u8, seconds: u8 }

type Till {
  router: Router,
  fates: List<Fate>,             // By job.
  cuts: List<Cut>,               // Those to come.
  extra_saves: List<Bool> = [],  // Whether the checkpoint is also saved after each step to come.
  far_end: Gateway = Gateway.new(),
  now: Moment = morning,
  steps: Int = 0,
  served: Set<Int> = Set(),
  // Only these two outlast a cut.
  saved: List<u8>,
  record: Map<Int, Ending> = Map(),
}

// The sales have been handed in and saved.
fn Till.new(fates: [Fate], cuts: [Cut]) -> Till {
  var router = Router.new(bakery, morning)
  for _ in fates { _ = router.hand_in(morning, :sales, "2 baguettes", 200, 7s) }
  saved = bytes.encode(router.checkpoint())
  Till { router, fates, cuts, saved }
}

fn Till.end_step(edit self) fails Cut {
  if @extra_saves.pop() == true { @saved = bytes.encode(@router.checkpoint()) }
  @steps += 1
  if @cuts.first() is some(cut) and @steps > cut.steps {
    @steps = 0
    fail @cuts.remove(0)
  }
}

fn Till.save(edit self) {
  @saved = bytes.encode(@router.checkpoint())
  @end_step()
}

fn Till.cancel(edit self, number: Int) {
  @router.cancel(number) catch _ { return }
  @end_step()
  @save()
}

fn Till.poll(edit self) {
  var frame = List<u8>(), answer = List<u8>()
  while @router.poll(@now, edit frame) is some(link) {
    if wire.read_header(frame) is some(:job_try(sent)) { expect not @record.has(sent.job) }
    @end_step()
    if uplink.is_try(frame) or link == :cellular { @save() }
    if @far_end.receive(@now, link, frame, edit answer) is :job(job, _) {
      @served.add(job.number)
      if @fates[job.number] != :runs_out { _ = @far_end.reply(@now, job, "ok", edit answer) }
    }

    @end_step()
    if not answer.is_empty() { _ = @router.receive(@now, link, answer) }
    @end_step()
  }

  @end_step()
}

fn Till.take_outcomes(edit self) {
  while @router.next_outcome() is some(outcome) {
    @save()
    @write_down(outcome)
    expect @router.collect() == outcome
    @end_step()
  }

  @save()
}

fn Till.write_down(edit self, outcome: Outcome) {
  expect @record.get_or_insert(outcome.number, outcome.ending) == outcome.ending
  @end_step()
}

fn Till.run_second(edit self, second: Int) {
  for number, fate in copy @fates {
    if fate == :cancelled and second == 0 { @cancel(number) }
  }

  @poll()
  @take_outcomes()
}

// Each cut may take up a second's turn, and the rest are enough for every lifetime to run out.
fn Till.run(edit self) {
  for second in 0..@cuts.size + 10 {
    @run_second(second) catch Cut(cut) {
      @now += 1s * cut.seconds
      @router = Router.resume(bakery, decoded(@saved))
    }

    @now += 1s
  }

  expect @record.size == @fates.size
  for number, ending in @record {
    if ending == :unsent { expect not @served.has(number) }
    if ending is :answered(reply) { expect @served.has(number) and reply == "ok".bytes }
  }
}

test "each of three sales gets one outcome in the register's record, wherever the power is cut" {
  fates = [Fate.answered, :cancelled, :runs_out]
  var uncut = Till.new(fates, [])
  uncut.run()
  expect [0, 1, 2].map(number => uncut.record[number]) == [:answered("ok".bytes), :unsent, :unknown]

  // The longer cut outlasts the sales' lifetimes.
  seconds = each(u8(0), 60)
  for steps in 0..uncut.steps {
    var till = Till.new(fates, [Cut { steps: u8(steps), seconds }])
    till.run()
    expect till.cuts.is_empty()
  }
}

// A router that's busy with other traffic may have to save at any step.
test "no power cuts lose or change an outcome, whatever else is saved" (
  fates: List<Fate>,
  cuts: List<Cut>,
  extra_saves: [Bool; 200],
  is_on_cellular: Bool,
) {
  var till = Till.new(fates.first_items(8), cuts.map(cut => Cut { ..cut, steps: cut.steps % 32 }))
  till.extra_saves = copy extra_saves[..]
  if is_on_cellular {
    till.router = Router.resume(bakery, Checkpoint { ..till.router.checkpoint(), penalty: 8000 })
  }

  till.run()
}
