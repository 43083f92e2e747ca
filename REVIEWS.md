# Reviews
Bugs 2, 3 and 4 and gaps 9, 10 and 12 have since been fixed. The other findings stay as they are, at the owner's wish.

## 2027-01-07, at 8de8641
Three bugs, none of them in cancelling. Unless given, the plan is 50,000,000 with a reserve of 10,000,000, the other settings are the defaults, and times are UTC.

### What was tried
All of it ran from a separate program that imports the package.
- README.md's two examples and the demo, which print what it says.
- 3,000 random runs on links of the review's own, with 1.7 million jobs, cancelling, loss, copies, delay, slow servers, power cuts and a month's end. No job was served twice, tried after it ended or given a false outcome, and neither the allowance nor the reserve was overrun.
- A checkpoint that's cut short at each byte (never opens), has each bit flipped (no panic), or holds 256 full jobs (364 KB).
- Cancelling numbers that are negative or huge, setting the clock back 200 times under one job, and changing the billing day and the offset.
- The gaps that README.md and NOTES.md name, which are listed last.

### Bug 1: after a change of billing day, the projection is far too low, and orders spend what sales need
**Input.** Take January 2027's checkpoint from a plan with `billing_day: 1`, and resume it with `billing_day: 22`. The count starts again on 1 February, for a month that runs to the 22nd. Broadband is dead throughout. Every 2 minutes, offer one sale and five orders, each of 1200 bytes with a reply room of 200, which the server fills.

**Right answer.** The projection "continues the month's average pace" (NOTES.md), and orders leave "what sales are projected to need" (README.md). On 3 February, two days have used 12,995,664 bytes, and 2,108,160 of those are sales. So the 21 days should be projected at about 136 MB, and about 20 MB held back. No sale should wait, since they need only 22 MB in all. With the billing day left at 1, none does.

**What it did.** `projected` gave 33,572,132 and `held_back` 10,153,296, and `month()` said that the month began on 22 January. The allowance ran out on 16 February at 20:19, and 3,711 of the 15,120 sales had to wait.

### Bug 2: a new billing day and a new offset in one month renew the allowance early
**Input.** It's 20 October 2027, `utc_offset` is 1h, broadband is down and all 50,000,000 bytes are used. Resume with a new billing day, and later resume with `utc_offset: 0s` as the clocks change. Then send a sale.

**Right answer.** The month's end moves with the offset, and "a new billing day takes effect when the saved month ends" (README.md and NOTES.md). So the sale waits with `:allowance_spent`, as it does if only the offset changes.

**What it did.** It renewed the count and sent the sale on cellular, in a month whose allowance was spent, which breaks rule 2.

| Billing day | The month should end | It ended | The sale that was sent |
|-|-|-|-|
| From 1 to 15 | 1 November, 00:00 | 31 October, 23:00 | 31 October, 23:30 |
| From 2 to 1 | 2 November, 00:00 | 1 November, 00:00 | 1 November, 00:30 |

### Bug 3: a reply is lost if the clock is set back a little before a restart
**Input.** On cellular, send a plain sale of 800 bytes with a reply room of 200 at 12:00:00. A second later the clock is set back by 2 seconds, and another such sale is sent, at 11:59:59. Save the checkpoint and resume from it. The first sale's reply, of 50 bytes, then arrives at 12:00:28.

**Right answer.** `receive` returns the reply, and counts nothing more. "An answer that was awaited when the checkpoint was saved is still accepted once after a restart" (NOTES.md). It's accepted if either the restart or the change of the clock is left out.

**What it did.** The checkpoint listed only one awaited answer. `receive` returned none, and counted 81 stray bytes on top of what had been paid for that reply.

### For the owner to decide
These look deliberate, but each could hurt a user, and each was seen.
1. **Cancelling doesn't always make it safe to take cash.** A sale that was cancelled a second after its try was still served, and ended unknown, where the ticket says unsent. That's the safer answer. But the server's reply came 2 seconds later and was dropped, so the cashier has to look up what the router was told.
2. **A gateway's restart can charge a card twice.** With a server that takes 3 seconds and a restart at second 1, the job was served twice and ended answered, with no warning. Only the server can prevent that.
3. **A router that starts afresh can get another sale's approval.** With the gateway left running, a new card's job was answered with the old card's reply, and the server never saw it.
4. **A wrong clock can charge a customer who has left, or overrun the allowance.** A router that booted in 1970 tried a saved sale with a lifetime of 2 minutes, as it would however long the power had been off. One poll with the clock a month ahead renewed a spent allowance.
5. **Sales can wait for hours beside a line that mostly works.** With no allowance, and broadband down for 5 seconds in every 2 minutes, none of 6,900 sales went in 2 hours.
6. **Sales that ask for no reply can drain the reserve.** With only the reserve left and cellular dead, 12,004 were sent and lost, which spent all of it.
7. **One sale can make a working cellular link look dead,** once heartbeats have stopped. It did when the server was stuck on that sale, and the next one, with a lifetime of 20 seconds, ended unsent. It also did when a sale was cancelled after three tries, and the job 64 numbers later replaced it at the gateway. That's NOTES.md's second open question, and the 63 jobs in between can be of any class.
8. **The simulation's `cut_power` can forget the penalty,** because `Network` saves less often than README.md tells a real router to. With only the reserve left, a penalty of 7,926 became 0, and traffic returned at once. After `reboot_router` it took 998 seconds. So a plan that's tried there can look better than it is.

## 2027-01-07, a second review, at 604c98a
Two small bugs, neither of which overruns the allowance or serves a job twice. The first two gaps below could do more harm than either. The code is the same as in the review above, so its three bugs are still open, and its defaults apply here too.

### What was tried
All of it ran from separate programs that import the package, and looked where the first review didn't.
- 1,500 random runs with 30,000 restarts, each of which drew every setting afresh, from the smallest to very large, among jobs, late replies and a clock that's set back. There was no panic, nothing was sent past the allowance or the reserve, no job was served twice, and each restart kept the count, the jobs and the awaited answers.
- Checkpoints that were written by the package as it was at f245847 and 9ce8d2b, which open with nothing lost. Both of those gateways ignore tries, as README.md says.
- The largest checkpoint, with 256 jobs of 64 KB and 65,536 awaited answers (18 MB, written and read back in 30 ms), and checkpoints with clocks beyond both ends of the calendar.
- Every change from one billing day to another, on each day of 2027, and 54,000 changes of offset over four years. The offsets were all right.
- A million random datagrams at each end, outages that begin on different days, slow servers, other scales of penalty, and following README.md's own advice to the letter.

### Bug 4: a new billing day can change the month that's running
**Input.** It's 1 February 2027, `billing_day` is 28 and broadband is down. Sales have used 4,000,000 bytes since 28 January. Resume with `billing_day: 31`, and send a small order.

**Right answer.** "A new billing day takes effect when the saved month ends" (README.md and NOTES.md). So the month still began on 28 January, `projected` is 31,000,000, `held_back` is 27,500,000 and the order goes, as it does with the day left at 28.

**What it did.** `month()` began on 31 January, with the four days' count. `projected` gave 112,000,000 and `held_back` 46,000,000, and the order waited with `:held_back`. The start moved for every change among days 28 to 31 in the month that ends in February, and between 30 and 31 in those that end in April, June, September and November.

### Bug 5: the simulation counts more sales answered than were sent
**Input.** On a `Network` with the default seed, set broadband to `Conditions { loss: 0.02, copies: 0.05 }`. Offer a sale of 800 bytes with a reply room of 200 in each second for 1,000 seconds, and run for a minute more.

**Right answer.** `tally` says "what has become of a class's plain packets", so `answered` can't pass the 1,000 that were sent, and should show that some were lost. With no copies it's 971.

**What it did.** It gave `on_broadband: 1000` and `answered: 1070`, which hides the loss from someone who's trying a plan. With `copies: 1.0` and no loss, one sale counts as 4 answered.

### More for the owner to decide
These look deliberate, but each could hurt a user, and each was seen. They're numbered on from the list above.

9. **In an outage that begins after the month's first days, orders spend what sales need.** The pace is averaged over the days when broadband worked too. With bug 1's traffic, and broadband dead from 5 January to the month's end, the allowance ran out on the 23rd and 6,185 sales waited, after orders had taken 30 MB. From the 11th, 3,709 waited, and from the 1st, none did. So fixing bug 1 won't end that harm.
10. **One stray datagram at the gateway can lose every 64th sale until it restarts.** An ordinary DNS query for example.com, with the id 0x082a, was passed to the server as sale number 4,294,967,296. Of the next 640 sales, numbers 0, 64, 128 and so on never reached the server and ended unknown, on a line that worked. About 1 random datagram in 70 passes for a request at the gateway, and 1 in 260 for a reply at the router on broadband. README.md assumes that nobody sends such frames, but doesn't say that an accident is enough, or that the harm lasts.
11. **A slow server can stop sales with most of the real allowance unspent.** With 10,000,000 bytes, all of them reserve, sales were handed in one at a time, with 300 bytes, a reply room of 1392 and a reply of 56. A server that took 6 seconds had sales stop after 4,548, when the carrier had billed 3.5 MB. At 20 seconds they stopped after 2,522 and 2.8 MB. One that answered at once served 10,000 for 4.3 MB.
12. **A power cut can lose the outcome of a sale that was charged.** README.md says to collect, save and then act. With a cut after the save, the server had served the job, `collect` gave nothing, and `cancel` said that there's no such job. README.md doesn't tell a register to record the outcome itself before that save.
13. **A line that drops only large datagrams is never left.** With broadband losing all frames over 1200 bytes, 30 sales of 1300 bytes all ended unknown. The penalty stayed at 0, and the working cellular link carried none of them.
14. **A host that reads its sockets only when it polls, once a second, never uses broadband.** Each echo is then a whole interval late, so a perfect line was off for all but 3 seconds of a day. README.md says how often to poll, and not how soon to call `receive`.
15. **Mending a wrong clock doesn't mend the jobs.** A sale with a lifetime of 2 minutes was handed in with the clock a month ahead, and the checkpoint was then mended as README.md says. With no allowance, its card was charged 6 hours later, when broadband came back.
16. **Orders can pour into a dead cellular link for hours.** After a day of failover with no traffic, on a plan of 5,000,000 with a reserve of 1,000,000, cellular died and an order was offered each second. It was judged healthy for 3.7 hours, and 2,698 orders were lost, which spent nearly all but the reserve. On the usual plan that took 33 minutes and 2.9 MB.
17. **With small penalties, a restart turns one failure into the longest wait.** It rounds up to 100 points whatever the scale. With `per_failure: 10`, `threshold: 8` and `ceiling: 80`, traffic returned after 103 seconds, or after 1,003 if the router had restarted during the outage.
