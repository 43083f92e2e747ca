# Reviews

## 2027-01-07, at 8de8641
Three bugs, none of them in cancelling. Unless given, the plan is 50,000,000 with a reserve of 10,000,000, the other settings are the defaults, and times are UTC.

### What was tried
All of it ran from a separate program that imports the package.
- README.md's two examples and the demo, which print what it says.
- 3,000 random runs on links of the review's own, with 1.7 million jobs, cancelling, loss, copies, delay, slow servers, power cuts and a month's end. No job was served twice, tried after it ended or given a false outcome, and neither the allowance nor the reserve was overrun.
- A checkpoint that's cut short at each byte (never opens), has each bit flipped (no panic), or holds 256 full jobs (364 KB).
- Cancelling numbers that are negative or huge, setting the clock back 200 times under one job, and changing the billing day and the offset.
- The gaps that README.md and NOTES.md name, which are listed last.

### Bug 1: after a change of billing day, the projection is far too low, and orders spend what sales need
**Input.** Take January 2027's checkpoint from a plan with `billing_day: 1`, and resume it with `billing_day: 22`. The count starts again on 1 February, for a month that runs to the 22nd. Broadband is dead throughout. Every 2 minutes, offer one sale and five orders, each of 1200 bytes with a reply room of 200, which the server fills.

**Right answer.** The projection "continues the month's average pace" (NOTES.md), and orders leave "what sales are projected to need" (README.md). On 3 February, two days have used 12,995,664 bytes, and 2,108,160 of those are sales. So the 21 days should be projected at about 136 MB, and about 20 MB held back. No sale should wait, since they need only 22 MB in all. With the billing day left at 1, none does.

**What it did.** `projected` gave 33,572,132 and `held_back` 10,153,296, and `month()` said that the month began on 22 January. The allowance ran out on 16 February at 20:19, and 3,711 of the 15,120 sales had to wait.

### Bug 2: a new billing day and a new offset in one month renew the allowance early
**Input.** It's 20 October 2027, `utc_offset` is 1h, broadband is down and all 50,000,000 bytes are used. Resume with a new billing day, and later resume with `utc_offset: 0s` as the clocks change. Then send a sale.

**Right answer.** The month's end moves with the offset, and "a new billing day takes effect when the saved month ends" (README.md and NOTES.md). So the sale waits with `:allowance_spent`, as it does if only the offset changes.

**What it did.** It renewed the count and sent the sale on cellular, in a month whose allowance was spent, which breaks rule 2.

| Billing day | The month should end | It ended | The sale that was sent |
|-|-|-|-|
| From 1 to 15 | 1 November, 00:00 | 31 October, 23:00 | 31 October, 23:30 |
| From 2 to 1 | 2 November, 00:00 | 1 November, 00:00 | 1 November, 00:30 |

### Bug 3: a reply is lost if the clock is set back a little before a restart
**Input.** On cellular, send a plain sale of 800 bytes with a reply room of 200 at 12:00:00. A second later the clock is set back by 2 seconds, and another such sale is sent, at 11:59:59. Save the checkpoint and resume from it. The first sale's reply, of 50 bytes, then arrives at 12:00:28.

**Right answer.** `receive` returns the reply, and counts nothing more. "An answer that was awaited when the checkpoint was saved is still accepted once after a restart" (NOTES.md). It's accepted if either the restart or the change of the clock is left out.

**What it did.** The checkpoint listed only one awaited answer. `receive` returned none, and counted 81 stray bytes on top of what had been paid for that reply.

### For the owner to decide
These look deliberate, but each could hurt a user, and each was seen.
1. **Cancelling doesn't always make it safe to take cash.** A sale that was cancelled a second after its try was still served, and ended unknown, where the ticket says unsent. That's the safer answer. But the server's reply came 2 seconds later and was dropped, so the cashier has to look up what the router was told.
2. **A gateway's restart can charge a card twice.** With a server that takes 3 seconds and a restart at second 1, the job was served twice and ended answered, with no warning. Only the server can prevent that.
3. **A router that starts afresh can get another sale's approval.** With the gateway left running, a new card's job was answered with the old card's reply, and the server never saw it.
4. **A wrong clock can charge a customer who has left, or overrun the allowance.** A router that booted in 1970 tried a saved sale with a lifetime of 2 minutes, as it would however long the power had been off. One poll with the clock a month ahead renewed a spent allowance.
5. **Sales can wait for hours beside a line that mostly works.** With no allowance, and broadband down for 5 seconds in every 2 minutes, none of 6,900 sales went in 2 hours.
6. **Sales that ask for no reply can drain the reserve.** With only the reserve left and cellular dead, 12,004 were sent and lost, which spent all of it.
7. **One sale can make a working cellular link look dead,** once heartbeats have stopped. It did when the server was stuck on that sale, and the next one, with a lifetime of 20 seconds, ended unsent. It also did when a sale was cancelled after three tries, and the job 64 numbers later replaced it at the gateway. That's NOTES.md's second open question, and the 63 jobs in between can be of any class.
8. **The simulation's `cut_power` can forget the penalty,** because `Network` saves less often than README.md tells a real router to. With only the reserve left, a penalty of 7,926 became 0, and traffic returned at once. After `reboot_router` it took 998 seconds. So a plan that's tried there can look better than it is.
