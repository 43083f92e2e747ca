# uplink
When a bakery's broadband fails, its registers have to move to a cellular link with a small monthly allowance. This package decides when to move, and what may move. It judges both links by tiny heartbeats, keeps traffic off a line that bounces, counts every cellular byte, and holds back a reserve for sales.

It is a tunnel with two ends, and it does no input or output. Your program, the *host*, passes in the time and the datagrams that arrive, and transmits the frames that the package writes.

| Module | What it has |
|-|-|
| uplink | `Router` is the bakery's end. |
| gateway | `Gateway` is the far end, beside your server. It sends only what the router has paid for. |
| simulation | `Network` joins the two by simulated links, so that you can try a plan against outages and power cuts. |

Start with [the example](#send-a-sale-through-an-outage), and then read what [a host](#what-a-host-must-do) and [a register](#what-a-register-must-do) must do. Read [the limits](#limits) before you rely on it. [How sure it is](#how-sure-it-is) says what is proved and what is only tested.

## Send a sale through an outage
Hand a sale to the router as a *job*. The router tries it until it's answered or its lifetime runs out, and the gateway passes it to the server only once. Add the package with `stet add DIR bakery/uplink`, and run this program.

```stet
import bakery/uplink { Ending, Plan, Router, Settings }
import bakery/uplink/gateway { Gateway }

fn main() {
  var now = Clock.now(), frame = List<u8>(), answer = List<u8>()
  plan = Plan { allowance: 50_000_000, reserve: 10_000_000 }
  var router = Router.new(Settings { plan }, now), far_end = Gateway.new()
  var record = Map<Int, Ending>()  // The register's own. A real one keeps it on disk.

  // The reply may have up to 200 bytes, and the sale is tried for 2 minutes.
  _ = router.hand_in(now, :sales, "2 baguettes", 200, 2m)
  // A real host saves router.checkpoint() here.

  for _ in 0..10 {
    while router.poll(now, edit frame) is some(link) {
      // It also saves here, if uplink.is_try(frame) or the link is cellular.
      if link == :broadband { continue }  // The line is dead, so the frame is lost.

      back = match take far_end.receive(now, link, frame, edit answer) {
        :echo => link
        :answer(answer_link) => answer_link
        :job(job, order) => {
          Console.print("the server charges job {job.number} for {order.utf8_lossy()}, by {link}")
          :transmit(reply_link) = far_end.reply(now, job, "approved", edit answer) else continue
          reply_link
        }
        :request(_, _) | :ignored => continue
      }

      _ = router.receive(now, back, answer)
    }

    now += 1s
  }

  while router.next_outcome() is some(outcome) {
    // 1. Save router.checkpoint() here, so that a power cut can't change the outcome.
    // 2. Record the outcome, and wait until that's on disk. After a cut, it may be there already.
    if not record.has(outcome.number) { record[outcome.number] = outcome.ending }

    // 3. Only now let the router forget it, and save the checkpoint again.
    _ = router.collect()
  }

  for number, ending in record {
    match ending {
      :answered(reply) => Console.print("job {number}: {reply.utf8_lossy()}")
      :unsent => Console.print("job {number} never left, so take cash")
      :unknown => Console.print("job {number} may have been charged, so look it up")
    }
  }
}
```
The first try is lost on broadband. The router finds the line sick after 3 seconds, so the second try takes cellular, and the program prints this:
```text
the server charges job 0 for 2 baguettes, by cellular
job 0: approved
```

Traffic that doesn't need retries can go as a *plain packet*. `Router.send` writes its frame and names the link, or tells it to wait. The gateway gives the server a ticket for one reply, and `Router.receive` returns that reply. The server sees a plain packet twice if you send it twice, so make a card payment a job.

## What a host must do
1. **Set the clock first,** because the router trusts it.
2. **Call `poll` until it returns none,** at least once in each `heartbeat_interval`, which is a second by default. Polls may be uneven, and up to 5% further apart than that. Transmit each frame as soon as you can.
3. **Call `receive` as each datagram arrives,** whoever sent it.
4. **Save `checkpoint()` whenever it has changed.** Always save it before you transmit a try or anything on cellular, and after handing in, cancelling or collecting a job. Otherwise a power cut can lose the count, bring back a job or its number, or call a job unsent that the server has seen. `bytes.encode` writes it, and one save is enough for a burst of frames.
5. **After a restart, call `Router.resume`** and not `Router.new`.
6. **Keep a plain packet that's told to wait,** and offer it again later. Give a sale room for a reply, even of one byte, and have a server with nothing to say send an empty one.
7. **Run the tunnel on a private network,** because it neither encrypts nor authenticates. If you wrap it in something that does, add those bytes to the plan's `packet_overhead`.
8. **Update both ends together.**

At the far end, give every datagram to `Gateway.receive`, and transmit each answer that it writes. The server has a minute to reply to a plain packet with `Ticket.reply`. It may take any time to reply to a job with `Gateway.reply`.

## What a register must do
**Take each outcome in three steps, as the example does: save the checkpoint, record the outcome, and only then collect it.** Act on your record, and not on what `collect` returns. After a power cut you may be given an outcome again, but it's the same one, and its job is never tried again. The router may be polled and saved between the steps.

| Outcome | What happened | What the cashier does |
|-|-|-|
| `:answered(reply)` | The server replied. | Go by the reply. |
| `:unsent` | The job was never tried, so the card will never be charged. | Take cash. |
| `:unknown` | The job was tried, so the card may have been charged, or may yet be. | Void the sale on the server before taking cash. If that can't be done now, note the job's number for a refund. |

If the customer won't wait, call `router.cancel(number)`. It ends an open job at once, at no cost in bytes, and the job is never tried again. **Don't take cash just because `cancel` succeeded,** since it can't take back a try. Take the job's outcome in the same three steps, after those of any jobs that ended earlier, and go by that.

## How the router decides
By default each failure of the broadband line adds 1000 points to its penalty, up to 8000. The penalty halves in every 5 minutes that the line works, and traffic returns below 800. So one failure keeps traffic away for about 102 seconds after the line is back, and many failures for at most 17 minutes. Until then, traffic moves to cellular by its class.

| Class | When it moves to cellular |
|-|-|
| `sales` | It moves while any of the allowance is left. |
| `orders` | It moves while it leaves what's held back. |
| `office` | It moves as `orders` does, but only while the month is projected to end outside the reserve. |
| `bulk` | It never moves. |

The router holds back the reserve, or more if the month's pace or its busiest day says that sales will need more. It also holds back the heartbeats' unspent share. A cellular packet pays in advance for its largest reply, and gets back what the reply doesn't use.

Cellular's heartbeats slow down in a long outage, and stop when only the reserve is left, so three unanswered sales also make that link sick. Traffic then waits, and one sale is tried every 30 seconds until an answer comes. NOTES.md has the finer rules.

## Changing and mending a router
**When the clocks change for summer time,** resume with the carrier's new `utc_offset`. The month keeps its dates and its count, and moves to the new midnights.

**A new `billing_day`** takes effect when the running month ends, and the count then starts again. That's right if the carrier grants a short month in between. If the carrier is already using the new day, mend the checkpoint as below, or its month can get two allowances.

**If the clock was set past the month's end,** put it right, resume with the right `month` and `used`, and save the new checkpoint.
```stet fragment
month = settings.plan.month_at(now) else panic("the clock is still wrong")
router = Router.resume(settings, Checkpoint { ..router.checkpoint(), month, used, awaited: [] })
```
`used` is a `Usage` with all that the real month has spent, which is the last count from before the jump plus what's been counted since. If that's lost, take the carrier's figure, as `Usage { other: bytes }`. Put back `daily_sales` too, if you have a checkpoint from before the jump.

**If the clock was set ahead within the month,** resume with `daily_sales` from before the jump, or with `DailySales {}` for no busiest day.

**A checkpoint from an older version** still opens, but it may not have its offset, and its month's dates are then guessed. Resume it with the settings that it had, and save it, before you change the offset or the billing day.

**To start afresh,** with `Router.new` or an out-of-date checkpoint, first stop the old router and the gateway, and wait 2 minutes. Then start a new `Gateway`, throw away the replies that the server still owes, have the server forget the numbers that it has served, and start a new record in the register.

## Limits
### Sizes and versions
- A packet or a reply room that wouldn't fit in `max_frame_size`, which is 1400 bytes by default, is refused. A plain packet's header takes 5 bytes and its reply's takes 3. A try's takes 16 and its reply's takes 8, so by default a job's payload has at most 1384 bytes, and its reply room at most 1392.
- A job needs a reply room of at least 1, and a lifetime from 1 second to 24 hours. A class holds 64 jobs, and each counts until you collect its outcome, even if it was cancelled. There are enough numbers for at least 17 billion jobs.
- A checkpoint takes about 120 bytes, and 16 more for each answer that's awaited. It also holds each open job's payload and each uncollected reply, which by default come to 365 KB at most.
- An older version can't open a new checkpoint, and a gateway ignores the tries of a version whose header has another size. A saved job that no longer fits in a frame is kept, but isn't tried.

### Charging a card
- A gateway that restarts forgets its jobs, so it drops their replies and may pass them on again. To prevent a second charge, have the server remember the numbers that it has served.
- A router that starts afresh gives out its numbers again. A gateway that kept running would ignore the new jobs, or answer them with the old jobs' replies.
- An unknown job may still reach the server after it has ended, if its try was delayed. A reply to a job that has ended is counted, and dropped.
- A stray datagram can pass for a plain packet or its reply, so check what those hold. About 1 random datagram in 70 does at the gateway, and 1 in 260 at the router on broadband. Fewer than one in a billion passes for a try.

### Judging broadband
- `receive` has to be called as datagrams arrive. If they're read only at each poll, every echo is late, and broadband looks sick.
- A line that drops only large datagrams is never left, because the heartbeats get through.
- While broadband is penalized, sales stay off it even if cellular is dead or spent. That wait has no limit while the line keeps failing.
- A restart rounds the penalty up to the next 100 points. If your `Damping` uses small numbers, that can turn a small penalty into the longest wait.

### Judging cellular
- Orders don't count against a dead cellular link, so once heartbeats are rare they can pour into it for hours.
- Sales that ask for no reply don't count against it either, so they can drain the reserve unnoticed.
- A silent server looks like a dead link when no echo shows otherwise. A sick link's one try goes to the oldest sale that's due, even if the server is stuck on that one.
- A try still counts as an unanswered sale after its job is cancelled or runs out. If a later job replaces that one at the gateway before the server replies, three such tries can make a working link look dead until its next echo or reply.
- A restart forgets the unanswered sales.
- The gateway can mistake a new heartbeat or plain request for a copy if the router has started afresh, or about 32,768 frames in a row were lost.

### Rationing
- Sales can still wait if they get busier after other traffic has had its share.
- Each cellular try pays for a reply, so a slow server costs the full reply room of each try that's left unanswered.
- After a new billing day, the short month's start and projection go by a whole month. So the projection is too low, and other traffic may get too much.

### A wrong clock
- One call with a clock that's past the month's end renews the allowance and forgets the busiest day, so the carrier's real allowance can be overrun. Until you mend the checkpoint, the router stays in the later month.
- If a clock is set ahead within the month and then put right, all the sales until that later day ends count as one day's, so too much is held back.
- A wrong clock can lengthen a job's lifetime, and mending the checkpoint doesn't mend that. A card can then be charged after the customer has left.
- A clock that jumps ahead makes unanswered sales and awaited answers look older. The checkpoint leaves out answers that look 2 minutes old, so after a restart they're dropped, and counted again as stray.

### Where the count and the bill can differ
- Bytes that arrive unasked are counted, but can't be stopped, so they can eat into the reserve or pass the allowance. Those that arrive during a power cut, or just before it and unsaved, aren't counted. If a cut hides an answer and its copy comes later, only one of the two is counted.
- A gateway that has just started may take a network's copy for a new frame, pass it on and answer it again. One whose clock has jumped ahead may do that with a plain request. Nobody paid for that answer, so it can pass the allowance, and the count may miss it if either answer is lost.
- What's sent in a month's last 30 seconds is counted in both months, and billed in one. That goes by the month's end as it was known then, so don't change `utc_offset` within 2 minutes of the new midnight.
- A reply that never arrives, or that's awaited across a restart of the router, stays counted at its largest size.

### The simulation
- A tally's `answered` counts copies, so on a broadband line that makes them it can pass the number that were sent.
- `cut_power` can forget the penalty, because the simulation saves less often than a real host must. So a plan can look better there than it is. `reboot_router` saves first, and keeps it.

## How sure it is
### Proved
These hold for each call that returns, at one end of the tunnel, by that end's clock. They don't reach across a restart unless they say so. `stet prove --list-claims` gives the exact claims.
- Each cellular frame that the router writes is counted with its headers and its largest answer, and is written only if the count stays within the allowance. What arrives unpaid is counted too, and no refund takes back a byte that was sent or received.
- Only a sale takes from the reserve, and heartbeats stay within 1% of the allowance. Other packets also leave the busiest day's sales for each day that's left, and bulk traffic never takes cellular.
- The count starts again only when its month has ended, and opens with the last 30 seconds' frames and the last 2 minutes' awaited answers.
- A sale that fits in a frame never waits while cellular is judged healthy and the count has room for it.
- Three sales that ask for a reply make cellular sick if no answer comes within 2 minutes of the third. A sick link takes only heartbeats and sales, and at most one sale that asks for a reply in 30 seconds.
- Traffic takes broadband exactly when the line is judged healthy and its penalty is below the threshold. It leaves a silent line within five polls that are an interval or more apart, and only a timely echo lowers the penalty.
- The router gives each job at most one outcome, which doesn't change before it's collected. A job that has been tried never ends unsent, and one that has ended is never tried. Cancelling ends just its own job.
- A gateway that keeps running never passes a job on twice. It sends a job's reply only with that job's number, and any reply only within the room that was asked for.
- Each frame reads back as it was written, and a datagram is read as a try only if 38 of its bits are right.
- Resuming from a checkpoint keeps the count and the jobs, and never lowers the penalty. A month that ends at midnight keeps its dates, whatever the new billing day and offset are.

### Only tested
- The count covers the carrier's bill, so that the bill never passes the allowance (tests/rules.tests). The proofs don't join the two ends.
- The two ends together serve each job at most once, and give it one true outcome, whatever is lost, copied or delayed (tests/once.tests).
- A register that follows this page gets each outcome, wherever the power is cut (tests/register.tests).
- A checkpoint survives as bytes, older ones still open, and an awaited reply is accepted once after a restart (tests/checkpoints.tests and tests/awaited.tests).
- Sales are answered once cellular works again, and a slow server doesn't make it look dead (tests/rules.tests and tests/unanswered.tests).
- The penalty falls as fast as the half-life says (tests/returning.tests).
- Days and months end at the carrier's midnights, and no more is held back than this page says (tests/dates.tests and tests/busiest.tests).
- Tests alone also cover the order of the tries, pacing cellular's heartbeats and judging that link by them, the projection, and when `office` may move.

### Checked at run time
The package checks that settings and checkpoints are in range, and that no count overflows.

### Assumed
- The router's clock agrees with the carrier's, the gateway's doesn't jump, and no datagram arrives 30 seconds or more after it was written.
- The carrier bills a datagram between when it's written and when it arrives.
- The gateway is this package's, and nobody else sends frames that pass for the tunnel's, whether on purpose or by accident.
- No datagram, or copy of one, is overtaken by 32,768 later cellular frames.
- No job has more than 65,536 tries, or the gateway may take the later ones for copies. It has at most 15 unless the router's clock is set back.

## Working on the package
The three public modules are at the top. The router's and the gateway's parts are in core/, where wire.stet gives the format, and the simulation's are in simulated/. Each module's tests are beside it, and those of the whole tunnel are in tests/, by subject.

    stet prove --thorough && stet test --thorough --scripts
    stet build demo/main.stet -o tmp/demo && tmp/demo

The demo plays a month in which the cable is cut for 13 days. No sale waits, the month uses 33.6 of its 50 MB, and heartbeats and tunnel headers each take under 1%. bench/main.stet times a request and its reply through both ends, which takes from 8 to about 140 ns without the checkpoint.
