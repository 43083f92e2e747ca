# uplink
Moves a bakery's traffic to a metered cellular link when its broadband is sick. It judges both links by heartbeats of 3 bytes, keeps traffic off a line that bounces, projects the allowance to the month's end, and holds back a reserve for the registers. A request that's handed in as a job is retried until it's answered, and served only once.

The package does no input or output. You pass in the time and the datagrams that arrive, and transmit the frames that it writes.

| Module | What it has |
|-|-|
| uplink | `Router`, the bakery's end of the tunnel |
| gateway | `Gateway`, the far end, which sends only what the router has paid for |
| simulation | `Network`, which joins the two by simulated links, with a carrier that keeps its own bill, of when each datagram is sent and when it arrives. It can also carry jobs, slow the server, cut the power and restart the gateway |

## A sale during an outage
Add the package with `stet add DIR bakery/uplink`.

```stet
import bakery/uplink { Plan, Router, Settings }
import bakery/uplink/gateway { Gateway }

fn main() {
  var now = Clock.now(), frame = List<u8>(), answer = List<u8>()
  var router = Router.new(Settings { plan: Plan { allowance: 50_000_000, reserve: 10_000_000 } }, now)
  var far_end = Gateway.new()

  // Broadband is dead, so only the heartbeats on cellular get through.
  for _ in 0..4 {
    now += 1s
    while router.poll(now, edit frame) is some(link) {
      if link == :cellular and far_end.receive(now, link, frame, edit answer) is :echo {
        _ = router.receive(now, link, answer)
      }
    }
  }

  // The sale pays for a reply of up to 200 bytes, and gets back what the reply doesn't use.
  :transmit(link) = router.send(now, :sales, "2 baguettes", 200, edit frame) else return
  // A real router saves router.checkpoint() here, before the frame leaves.
  :request(ticket, _) = take far_end.receive(now, link, frame, edit answer) else return
  _ = ticket.reply(now, "approved", edit answer)
  reply = router.receive(now, link, answer) else return
  Console.print("{reply.utf8_lossy()} by {link}, {router.used().total()} bytes used")
}
```
It prints `approved by cellular, 145 bytes used`. In a real router:
- Call `poll` until it returns none, at least once in each `heartbeat_interval`, which is a second by default. Polls may be uneven, and up to 5% further apart than that. Transmit each frame as soon as you can after it's written.
- Give `receive` every datagram that arrives, whoever sent it.
- Save `checkpoint()` whenever it has changed, and always before you transmit on cellular. `bytes.encode` writes it, in about 120 bytes and 16 more for each answer that's awaited, so a burst is cheaper with one save before it's all transmitted. After a restart, call `Router.resume` and not `new`.
- Keep a packet that's told to `:wait`, and offer it again later. The router doesn't queue or retransmit plain packets. If you resend one, the server may see it twice, so make a card payment a job.
- The tunnel neither encrypts nor authenticates, so run it on a private network. If you wrap it in something that does, add those bytes to the plan's `packet_overhead`.
- **A stray datagram can pass for a plain packet or its reply by accident.** About 1 random datagram in 70 does at the gateway, and 1 in 260 at the router on broadband, so check what they hold. Fewer than one in a billion passes for a job's try.

## A sale as a job
```stet
import bakery/uplink { Ending, Plan, Router, Settings }
import bakery/uplink/gateway { Gateway }

fn main() {
  var now = Clock.now(), frame = List<u8>(), answer = List<u8>()
  var router = Router.new(Settings { plan: Plan { allowance: 50_000_000, reserve: 10_000_000 } }, now)
  var far_end = Gateway.new()
  var record = Map<Int, Ending>()  // The register's own. A real one keeps it on disk.

  // Its reply may have up to 200 bytes, and it's tried for 2 minutes.
  _ = router.hand_in(now, :sales, "2 baguettes", 200, 2m)
  // A real router saves router.checkpoint() here.

  for second in 0..=5 {
    while router.poll(now, edit frame) is some(link) {
      // And here, if uplink.is_try(frame) or the link is cellular.
      back = match take far_end.receive(now, link, frame, edit answer) {
        :echo => link
        :answer(answer_link) => answer_link
        :job(job, order) => {
          Console.print("the server charges job {job.number} for {order.utf8_lossy()}")
          :transmit(reply_link) = far_end.reply(now, job, "approved", edit answer) else continue
          reply_link
        }
        :request(_, _) | :ignored => continue
      }

      // The first reply is lost, so it's the try at second 5 that's answered.
      if second > 0 { _ = router.receive(now, back, answer) }
    }

    now += 1s
  }

  while router.next_outcome() is some(outcome) {
    // 1. Save router.checkpoint() here, so that a power cut can't change the outcome.
    // 2. Record the outcome, and wait until that's on disk. After a cut, it may be there already.
    if not record.has(outcome.number) { record[outcome.number] = outcome.ending }

    // 3. Only now let the router forget it, and save the checkpoint again.
    _ = router.collect()
  }

  for number, ending in record {
    match ending {
      :answered(reply) => Console.print("job {number}: {reply.utf8_lossy()}")
      :unsent => Console.print("job {number} never left, so take cash")
      :unknown => Console.print("job {number} may have been charged, so look it up")
    }
  }
}
```
It prints `the server charges job 0 for 2 baguettes`, once, and then `job 0: approved`.
- A job needs a reply room of at least 1, and a lifetime from 1 second to 24 hours. A class holds 64 jobs, and each counts until you collect its outcome. Numbers only grow, and may skip.
- `poll` writes the first try at once, the second 5 seconds later, and then doubles the wait. A try is routed, rationed and counted like any packet of its class. If it has to wait, it goes at the first poll that allows it.
- **A try's header is 16 bytes, and its reply's is 8,** where a plain packet's are 5 and 3. So by default a job's payload has at most 1384 bytes, and its reply room 1392.
- **Save the checkpoint after handing in, cancelling or collecting a job, and before transmitting a try on either link.** Otherwise a power cut can bring a number, a cancelled job or an outcome back, or call a job unsent that the server has seen. The checkpoint holds each open job's payload and each uncollected reply, which by default is 365 KB at most.
- **Take each outcome in the example's three steps: save, record and only then collect.** Act on your record, and not on what `collect` returns. After a power cut you may be given an outcome again, but it's the same one, and its job is never tried again. The router may be polled and saved at any point in between.
- The server may take any time to give `Gateway.reply` its reply. That answers the try which arrived last, if it came less than a minute before, and is kept for the later ones. The gateway remembers at most 256 jobs.
- Older checkpoints still open, but an older version of this package can't open a new one. **Update both ends together,** since a gateway ignores the tries of a version whose header has another size. A job that an older version saved with a payload which no longer fits isn't tried again, and runs out.
- An unknown job may still reach the server after it has ended, if its try was delayed.
- Each cellular try pays for a reply. So a slow server costs the full reply room of each try that's left unanswered.

**A gateway that restarts forgets its jobs, so it may pass one on again.** If that matters, have the server remember the numbers that it has served. The gateway drops a reply to a job that it has forgotten.

**A router that starts afresh gives out its numbers again.** That's `Router.new`, or `resume` from an out-of-date checkpoint. A gateway that kept running would ignore the new jobs, or answer them with the old jobs' replies. So stop the old router and the gateway, wait 2 minutes for their datagrams to die out, and start with a new `Gateway`. Throw away the replies that the server still owes, and have it forget the numbers that it has served. The register has to start a new record too, or it would take the new outcomes for ones that it has.

## When the customer won't wait
```stet fragment
router.cancel(number) catch refusal { Console.print("{refusal}") }
// A real router saves router.checkpoint() here, and then takes the outcome as above.
```
`cancel` ends an open job of any class at once, and it's never tried again. That writes no frame and costs no bytes. **It doesn't take back a try that has already been made, so don't take cash just because `cancel` succeeded.** Save, record and collect the job's outcome, which comes after those of any jobs that ended earlier, and go by that:

| Outcome | What happened | What the cashier does |
|-|-|-|
| `:unsent` | It was cancelled before any try | Take cash. The card will never be charged |
| `:unknown` | It had been tried, so the card may have been charged, or may yet be | Look the sale up on the server, and void it there before taking cash. If that can't be done now, note the job's number, so that a charge can be refunded |
| `:answered(reply)` | The reply came first, so cancelling was refused | Go by the reply |

- Cancelling is refused with `:already_ended` if the job's outcome is waiting to be collected, and with `:no_such_job` if it has been collected or the number was never given out. A refusal changes nothing.
- A job whose lifetime's end has passed can be cancelled until a poll ends it.
- A cancelled job counts towards its class's 64 until you collect its outcome. A reply that comes for it is counted, and dropped.

## Set the clock first
**The router trusts its clock. One call with a clock that's set past the month's end renews the allowance,** so the carrier's real one can be overrun. Putting the clock right doesn't undo that: the router stays in the later month, and doesn't renew again until that month ends.

To mend it, put the clock right, resume from a checkpoint with the right `month` and `used`, and save the new checkpoint:
```stet fragment
month = settings.plan.month_at(now) else panic("the clock is still wrong")
router = Router.resume(settings, Checkpoint { ..router.checkpoint(), month, used, awaited: [] })
```
`used` is a `Usage` with all that the real month has spent. Add what's been counted since the jump to the last count from before it. If that's lost, take the carrier's figure, as `Usage { other: bytes }`. The jump also forgot the busiest day, so put back `daily_sales` if you have a checkpoint from before it.

A clock that's set ahead within the month starts that later day. If it's then put right, all the sales until that day ends count as one day's, so too much is held back from other traffic. To mend that, resume with `daily_sales` from before the jump, or with `DailySales {}` for no busiest day.

If the carrier follows summer time, resume with the new `utc_offset` when the clocks change, and the month moves to the same dates' new midnights. A new `billing_day` leaves the running month's dates alone, whether it comes before the offset, after it or with it. It takes effect when that month ends, and the count then starts again. That's right if the carrier grants a short month in between. If the carrier is already using that day, mend the checkpoint as above, or its month can get two allowances.

A checkpoint from an older version doesn't have its offset, so its month's dates are guessed from the plan. Resume it with the settings that it had, and save a new checkpoint, before you change either.

## What moves to cellular
| Class | Moves |
|-|-|
| `sales` | While any of the allowance is left |
| `orders` | While it leaves what's held back: the reserve, or what sales will need if that's more, and the heartbeats' unspent share |
| `office` | As `orders`, and only while the month is projected to end outside the reserve |
| `bulk` | Never |

What sales will need is the larger of two guesses: the rest of the month at their average pace so far, and the month's busiest day of sales times the days that are left. Both the busiest day and the days left include today. A day's sales are what the count for sales grew by between two of the carrier's midnights. The busiest day survives a restart, and each month starts with none. **Sales can still wait if they get busier after other traffic has had its share.**

By default each failure of the broadband line adds 1000 points to its penalty, up to 8000. The penalty halves in every 5 minutes that the line works, and traffic returns below 800. So one failure keeps traffic away for 102 seconds after the line is back, and many for at most 17 minutes. Uneven polls add a few heartbeats to the 102 seconds.

While broadband is penalized, sales stay off it even if cellular is dead or spent. That wait has no limit while the line keeps failing. NOTES.md has the finer rules, and core/wire.stet the format.

## When cellular dies
Cellular's heartbeats slow down in a long failover, and stop when only the reserve is left. So sales count too: if three ask for a reply, and no echo or reply has come when the third is 2 minutes old, cellular is sick. Traffic then waits, and one such sale is tried every 30 seconds until an answer comes.
- **A silent server looks like a dead link** when no echo shows otherwise, so it holds up traffic in the same way.
- **Sales that ask for no reply can still drain the reserve unnoticed.** Give a sale room for a reply, even of one byte.
- Such a sale is also sent on a sick link that nothing is checking, which is when no heartbeat or request for a reply has gone out for 30 seconds. It's lost if the link is still dead.
- Each try of a sale's job counts as a sale. If the job moves to broadband while the server has it, the gateway echoes its cellular try, so that a working link doesn't look dead. A sick link's one try goes to the oldest sale that's due, even if the server is stuck on that one.
- A try still counts after its job is cancelled or runs out. If a later job replaces that one at the gateway before the server has replied, the try gets no answer, so three such tries can make a working link look dead until its next echo or reply.
- A restart forgets the unanswered sales, and a clock that jumps ahead makes them look older.

## The demo
    stet build demo/main.stet -o tmp/demo && tmp/demo

It prints a month with a day of bouncing, a day of loss and a cable that's cut for 13 days. No sale waits, and the month uses 33.6 of its 50 MB. Heartbeats take under 1% of the allowance, and so do tunnel headers.

bench/main.stet, built the same way, times a request and its reply through both ends. On one core that took from 9 to about 140 ns, depending on the machine, the link, the class and the size. That leaves out the checkpoint.

## How sure it is
### Proved
These hold for each call that returns, at one end of the tunnel, with times as that end's clock gives them. They don't reach across a restart unless they say so: a router then knows only the checkpoint that you last saved, and a gateway knows nothing.

**The count**
- `send` and `poll` add each cellular frame that they write to the count, with its headers and the largest answer that it allows. They write one only if the count then stays within the allowance. The frame asks for just the room that was paid for.
- Unless that frame is a sale, the count also leaves the whole reserve. The count of heartbeats stays within 1% of the allowance. Sales, other traffic and heartbeats are each charged to their own account.
- A packet or a try that isn't a sale takes cellular only if it also leaves the heartbeats' unspent share, and the busiest day's sales for each day that's left. Today's sales move with the count for sales. The end of a day or a restart keeps the busiest day, and a new month has none. That days end at the carrier's midnights is only tested.
- `receive` accepts a cellular reply exactly when it was paid for. Each payment is used once, and refunds at most the room that its answer left unused, to the account that paid. A cellular datagram that wasn't paid for is counted as stray, with the plan's overhead.
- For 2 minutes, no other packet cancels the payment for an answer, even if it reuses the same id or the clock is set back. That payments last into a new month, and that several answers with one id are all accepted, is only tested.
- The count includes all that was paid for the answers that are still awaited. No refund is more than was counted, or takes back a byte that the router has sent or received.
- The month changes only once it has ended, and before anything more is counted. It opens with what was carried over, which includes each request and heartbeat of the last 30 seconds, and each answer that was paid for in the last 2 minutes and hasn't arrived. No refund takes those requests and heartbeats back. Which dates a month has is only tested.

**The choice of link**
- A sale that fits in a frame never waits if cellular is judged healthy and the count has room for it, and nor does a sale's try that's due. Bulk traffic never takes cellular.
- If three sales ask cellular for a reply, and no answer has come when the third is 2 minutes old, cellular is sick by the time that `poll` next returns none. Setting the clock back can only start the 2 minutes again. Nothing else makes it sick, except a heartbeat that's overdue.
- While cellular is sick it takes only heartbeats and sales, and at most one sale that asks for a reply in any 30 seconds.
- A packet or a try takes broadband exactly when the line is judged healthy and its penalty is below the threshold.
- Traffic leaves a silent line within five polls that are an interval or more apart. The line turns sick only when a heartbeat is overdue, and that adds one failure's points, up to the ceiling.
- Only a timely echo of broadband's latest heartbeat can lower the penalty or make the line healthy. The penalty never falls while the line is sick. How fast it falls is only tested.

**The gateway, the frames and restarts**
- Each frame reads back as it was written. The gateway echoes only a heartbeat or a cellular try, and gives a ticket only for a request, with that request's room.
- A datagram is read as a try only if 38 of its bits are right, and no other datagram changes which jobs the gateway remembers.
- A plain reply is written exactly when it fits its ticket and its request arrived less than a minute before. The compiler lets a ticket be used only once.
- The gateway ignores a plain request or a heartbeat only on cellular, and exactly when it remembers that frame's id. It remembers an id until 2 minutes pass with no newer one, or the ids move on by more than 32,768. So a late frame is taken, but a new one can be mistaken for a copy if the router has started afresh, or about 32,768 frames in a row were lost.
- A checkpoint and `resume` keep the count, what's carried over, the next id, the jobs and their outcomes, and the broadband line's health, and cellular starts out healthy. Keeping the answers that are awaited, and writing a checkpoint as bytes, are only tested.
- A month that ends at a midnight of the checkpoint's offset keeps its dates, whatever billing day and offset it's resumed with. That the router's months do end at midnight is only tested (tests/dates.tests). The end of any other month moves by less than a day.
- A restart never lowers the penalty, or takes it past the ceiling. A penalty that's a point or more below the threshold stays below it.

**Jobs**
- A job is refused exactly when it's out of range, too large or its class has 64. Otherwise it gets a number that's higher than any before.
- A job is open until it gets its one outcome, and outcomes are collected in the order that they came. A poll ends just the jobs whose lifetimes it has reached, before it writes a try.
- `next_outcome` is the outcome that `collect` will return, and its job is never tried again. No other call changes it, and nor does resuming from a checkpoint that was taken while it was next.
- A job that has been tried never ends unsent, and one that has ended is never tried. One that was never tried ends unsent.
- Cancelling succeeds exactly when the job is open. It ends that job at once, as unsent if it was never tried and as unknown if it was, and changes nothing else in the router. A refusal gives the right reason, and changes nothing.
- A try has its job's number, class, room and payload, and is written only when it's due. None that's due and fits in a frame waits while broadband is in use.
- A job's reply that's accepted ends the open job whose number it has, if that job has been tried and has room for it. It changes no other job, and never comes out of `receive`.
- A gateway that keeps running passes a job on at the first try that arrives, and never again, whatever its clock says. It skips a job only if a later one has replaced it, which is one of the same class whose number is higher by a multiple of 64. The router never has two such jobs open.
- The gateway keeps a job's first reply until the job is replaced. It sends that reply only with that job's number and within a try's room, and answers each later try with it, unless it takes the try for a copy. Telling a new try from a copy is only tested.

### Only tested
- **That the two ends together serve each job at most once and give it one true outcome,** that no try gets two answers, that a reply goes to the try which arrived last, and the order of the tries. tests/once.tests compares both ends with a model, while any frame can arrive at any time, both clocks jump, jobs are cancelled and the router loses power. tests/retries.tests has jobs on the simulated links, and test/most_jobs.stet the largest load.
- **That a register which takes outcomes as the example does gets each one into its record,** wherever the power is cut (tests/register.tests).
- **That the count covers the carrier's bill,** whether it bills a datagram when it's sent or when it arrives, so that neither bill passes the allowance. Away from the month's end, the count equals the bill if nothing is lost. The proofs are about one end at a time, and don't join the two. tests/rules.tests generates plans, jobs, cancellations, loss, delay, copies, port scans, slow servers, power cuts and restarts of the gateway, across the end of a month and a wrap of the ids. tests/ids.tests sends so fast that ids are used again while their replies are awaited.
- **That what's held back is just what the rules say,** and no more. tests/busiest.tests compares it with a diary of the count at each midnight, among refunds, jobs and restarts, and plays three long outages in which no sale waits.
- **That a reply is accepted, and isn't counted twice, after a restart** (tests/rules.tests and tests/ids.tests), even if the clock was set back (tests/awaited.tests).
- **That sales stop waiting, and are answered, once cellular works again** (tests/rules.tests).
- **That a slow server's replies come in time to keep cellular healthy,** even if a job changes links (tests/rules.tests, tests/unanswered.tests and tests/retries.tests). tests/judging.tests checks the 2 minutes against the sales' true ages.
- **That traffic returns when the half-life says,** and at most three heartbeat intervals sooner after an outage, a power cut, a pause or a jump of the clock. tests/returning.tests generates settings and polling.
- Pacing cellular's heartbeats and judging that link by them, counting a line's misses out of 16, the calendar, the projection, and the other rules on when `orders` and `office` may move.

### Checked at run time
That settings and checkpoints are in range, and that no count overflows. Job numbers have 40 bits, which is enough for at least 17 billion jobs.

### Assumed
- The router's clock agrees with the carrier's, the gateway's doesn't jump, and no datagram arrives 30 seconds or more after it was written.
- The carrier bills a datagram between when it's written and when it arrives.
- The gateway is this package's, and nobody else sends frames that pass for the tunnel's, whether on purpose or by accident.
- No datagram, or copy of one, is overtaken by 32,768 later cellular frames.
- No job has more than 65,536 tries, or the gateway may take the later ones for copies. It has at most 15 unless the router's clock is set back.

### Where the count and the bill can differ
- Bytes that arrive unasked are counted, but can't be stopped. Those that arrive during a power cut, or just before it and unsaved, aren't counted. If a power cut hides an answer and its copy comes later, only one of the two is counted.
- A gateway that has just started answers at once. So it may pass a network's copy of a request or a try to the server a second time, and answer it again. One whose clock has jumped ahead may do that with a plain request. Nobody paid for that answer, so it can pass the allowance, and if either answer is lost, the count may miss it.
- What's sent in a month's last 30 seconds is counted in both months, and billed in one. That goes by the month's end as it was known then, so don't change `utc_offset` within 2 minutes of the new midnight.
- A clock that jumps ahead makes the awaited answers look older. The checkpoint leaves out those that look 2 minutes old, so after a restart they're dropped, and counted again as stray.
- A reply that's lost, or that's awaited across a restart of the router, stays counted at its largest size. So does one that a try paid for and didn't get, as when its job has ended and the gateway has replaced it with a later one.
