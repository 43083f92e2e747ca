# Notes

## Open questions about the spec
None.

## Rules that must always hold
README.md's limits say where these stop.
1. Every byte that crosses the cellular link is counted, in both directions, with its headers, and heartbeats too.
2. Our own traffic never takes a month's bill past the allowance, whether the carrier bills a datagram when it's sent or when it arrives. That holds through a power cut, and no change of the billing day or the offset renews the allowance before the running month's last date is over.
3. Nothing but a sale spends the registers' reserve. Nor does other traffic spend what the rest of the month's sales would need, if each day were like the busiest so far. The heartbeats' share is held back on top of that.
4. A sale goes through whenever cellular works and the allowance has room for it. A silent server counts as a dead link when no echo shows otherwise.
5. Traffic leaves a sick broadband line, and returns only after its penalty has decayed below the threshold.
6. Once the line works and keeps working, traffic returns as soon as the half-life says, give or take a few heartbeats. That goes for any half-life and heartbeat interval, with polls up to 105% of an interval apart. An outage, a power cut, a pause in polling or a jump of the clock brings the return forward by three intervals at most.
7. Heartbeats and tunnel headers take very little of the allowance: at most 1% for heartbeats, 5 bytes for a plain packet, 16 for a job's try and 8 for its reply.
8. Sales that ask for a reply can't drain the reserve into a dead link: about 2 minutes after the third goes unanswered, only one is tried in each 30 seconds.
9. Sales that are answered in time never make cellular sick, however slow the server is within its minute. That doesn't cover a sale that's cancelled, or runs out, while the server has it.
10. A gateway that keeps running never passes a job to the server twice, whatever is lost, copied or delayed, and whatever the clocks do.
11. Each job gets one true outcome: an answered job has its own reply, and the server never sees an unsent one. For a register that follows README.md, no power cut loses or changes it.
12. Once a job is cancelled, the router never tries it again, and no other job or outcome changes.
13. Fewer than one random datagram in a billion passes for a try, and an older gateway ignores a try rather than misread it.

## Other rules
### The links
- A link is sick after 3 missed heartbeats in a row, or 6 of the last 16. Broadband is healthy again after 5 answers in a row, and cellular after one echo or reply. Both start out healthy.
- An echo is missed if it takes a whole heartbeat interval on broadband, or 5 seconds on cellular.
- The penalty decays only as heartbeats are answered on a healthy line. Each answer counts for the time since the heartbeat before it. If that's unknown, or isn't from 1 to 2.05 intervals, it counts for one interval.
- A restart's rounding of the penalty stops below the threshold, or at the ceiling. A penalty that's less than a point below the threshold becomes the threshold, and traffic returns at the next echo. A saved penalty that's above the ceiling is kept, and a failure leaves it as it is.
- Routine cellular heartbeats are spaced to use half of their share, and at least a minute apart. The other half pays for one every 15 seconds during a failover or after a miss. A reply stands in for a heartbeat.
- The unanswered sales are those with room for a reply, and each try of a sale's job, that have gone out on cellular since the last paid-for answer arrived there. That answer may be a reply to any class, or an echo that's too late to revive the link. Once the third is 2 minutes old, the next poll that looks at cellular finds it sick. A poll whose clock has been set back to before the third starts the 2 minutes again.
- A sale that asks for no reply waits on a sick link only if a heartbeat or a request for a reply has gone out in the last 30 seconds. Otherwise it's sent, and may be lost.

### The count
- Each packet out pays for at most one packet back, on the same link. So the far end can't start a conversation, and a download takes a request for each packet.
- The reserve is the month's last bytes. Sales draw on the rest of the allowance first.
- What sales will need is the larger of two guesses: the rest of the month at their average pace so far, and the month's busiest day of sales times the days that are left. Both of those include today. The busiest day survives a restart, and each month starts with none.
- The projection continues the month's average pace, and treats less than a day as a whole day.
- A day's sales are what the count for sales grew by between two of the carrier's midnights. So they include the replies that are paid for, less that day's refunds, even those for yesterday's sales. What's carried into a month belongs to none of its days, and nor do the sales in a checkpoint from before there was a busiest day.
- Setting the clock back never returns to an earlier day or month. The days that are left go by the clock, and are at most the month's. A new offset moves today's end with the month's.
- A request or heartbeat that's written 30 seconds or less before the month's end counts in both months, to the same account, whether or not it's answered. So does an answer that was paid for in the last 2 minutes, and hasn't arrived by midnight. That survives a restart. If the router is off for all of the next month, what's carried over opens the month in which it starts again.
- Cellular ids come round after 65,536 frames. If an answer is still awaited then, and was paid for less than 2 minutes before, both answers with that id are accepted, and neither is refunded.
- The checkpoint keeps an awaited answer until a cellular frame is written 2 minutes or more after its payment, by the clock. After a restart, that answer stays counted in each month that paid for it.
- A saved month's dates are guessed if the checkpoint has no offset, or one that doesn't fit the month. It becomes the new plan's month if their ends are less than a day apart, and else stays as it is.

### Jobs
- Jobs' numbers only grow, and some are skipped. A try is routed, rationed and counted like any packet of its class.
- A job's first try is due at once, its second 5 seconds after the first, and each later wait is twice the one before. A poll whose clock is set back to before the latest try makes the next one due. A try stays due until it's made, whatever the clock then does.
- Tries are written after any heartbeats, in the order sales, orders, office, bulk, and oldest first within a class. One that has to wait costs nothing, isn't counted as made, holds up no other job, and goes at the first poll that allows it.
- A job stays open, and can be cancelled or answered, until a poll's clock has reached its lifetime's end. Jobs that run out at one poll end in the order of their lifetimes' ends, and then oldest first.
- Cancelling is refused, and changes nothing, with `:already_ended` if the job's outcome is waiting to be collected, and with `:no_such_job` if it has been collected or the number was never given out.
- A job is answered by the first reply that's accepted for it, which on cellular has to have been paid for.
- An outcome is final once it's saved. After a cut before that, the job is open again, and may end in another way.

### The gateway
- The server's reply to a job answers the try that arrived last, on its link, if that was less than a minute before. The gateway keeps a job's first reply, and answers each later try with it. No try gets two answers, and a copy of a try isn't a later try.
- A sale's cellular try gets an echo as its answer if a try on broadband takes its place within a minute, or if it's the first to arrive there for a job that the gateway has since replaced. Otherwise a sale that's answered on broadband would count against a working link, and break rule 9.
- The gateway remembers at most 256 jobs, one for each class and each remainder of its number by 64. A later job in that place shows that the earlier one has ended, so the gateway no longer passes that one on or sends its reply.
- The gateway drops a cellular heartbeat or plain request that's a copy. It forgets the ids when it restarts, and 2 minutes after the newest frame by its own clock. Setting that back to before the frame starts the 2 minutes again. It takes a frame that's more than 32,768 behind for a new one.
