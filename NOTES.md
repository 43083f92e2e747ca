# Notes

## Open questions about the spec
None.

## Rules that must always hold
1. Every byte that crosses the cellular link is counted, in both directions, with its headers, and heartbeats too.
2. We never go over the month's allowance, even after a power cut. No month's bill passes it through our own traffic, whether the carrier bills a datagram when it's sent or when it arrives.
3. Nothing but a sale spends the registers' reserve.
4. A sale goes through whenever cellular works and the allowance has room for it. A silent server counts as a dead link when no echo shows otherwise.
5. Traffic leaves a sick broadband line, and returns only after its penalty has decayed below the threshold.
6. Heartbeats and tunnel headers take very little of the allowance: at most 1% for heartbeats, 5 bytes a plain packet, 16 for a job's try and 8 for its reply.
7. Once the line works and keeps working, traffic returns as soon as the half-life says, give or take a few heartbeats. That goes for any half-life and heartbeat interval, with polls up to 105% of an interval apart.
8. An outage, a power cut, a pause in polling or a jump of the clock brings the return forward by three heartbeat intervals at most.
9. Sales that ask for a reply can't drain the reserve into a dead link: about 2 minutes after the third goes unanswered, only one is tried in each 30 seconds.
10. Sales that are answered in time never make cellular sick, however slow the server is within its minute. That doesn't cover a sale that's cancelled, or runs out, while the server has it.
11. A gateway that keeps running never passes a job to the server twice, whatever is lost, copied or delayed, and whatever the clocks do.
12. Each job gets one true outcome: an answered job has its own reply, and the server never sees an unsent one.
13. Once a job is cancelled, the router never tries it again.
14. Cancelling one job changes no other job or outcome.
15. Other traffic never spends what the rest of the month's sales would need, if each day were like the busiest so far. Heartbeats have their own share, which is held back on top of that.
16. Fewer than one random datagram in a billion passes for a try, and an older gateway ignores a try rather than misread it.
17. A power cut never loses or changes a job's outcome, for a register that follows README.md.
18. Changing the billing day or the offset never renews the allowance before the running month's last date is over.

## Other rules
- While broadband is penalized, sales stay off it even if cellular is dead or spent. That has no limit while the line keeps failing.
- Replies are prepaid: each packet out pays for at most one packet back. The far end can't start a conversation, and a download takes a request for each packet.
- Bytes that nobody asked for, such as a port scan or a copy made by the network, are only counted. They alone can eat into the reserve or pass the allowance. A power cut loses the count of those that weren't yet saved, or that arrive while it lasts. If it hides an answer in that way, a later copy is taken for the answer, so only one of the two is counted.
- The reserve is the month's last bytes. Sales draw on the rest of the allowance first, and everything else stops while the whole reserve is still there.
- The router's clock is trusted, and ends the month at a fixed offset from UTC. Setting it back never renews the allowance. Setting it past the month's end does, and README.md says how to mend that.
- A link is sick after 3 missed heartbeats in a row, or 6 of the last 16. Broadband is healthy again after 5 answers in a row, and cellular after one echo or reply. Both start out healthy.
- Unanswered sales are those with room for a reply, and each try of a sale's job, that have gone out on cellular since the last paid-for answer arrived there. That answer may be a reply to any class, or an echo that's too late to revive the link. Once the third is 2 minutes old, the next poll that looks at cellular finds it sick. A restart forgets them. A poll whose clock has been set back to before the third starts the 2 minutes again.
- An echo is missed if it takes a whole heartbeat interval on broadband, or 5 seconds on cellular.
- The penalty decays only as heartbeats are answered on a healthy line, so it stands still during an outage or a power cut. Each answer counts for the time since the heartbeat before it. If that's unknown, or isn't from 1 to 2.05 intervals, it counts for one interval.
- A restart rounds the penalty up to the next 100 points, but stops below the threshold, or at the ceiling. A penalty that's less than a point below the threshold becomes the threshold, and traffic returns at the next echo. A saved penalty that's above the ceiling is kept, and a failure leaves it as it is.
- Routine cellular heartbeats are spaced to use half of their share, and at least a minute apart. The other half pays for one every 15 seconds during a failover or after a miss. A reply stands in for a heartbeat. They stop when only the reserve is left.
- While cellular is sick, traffic waits, but one sale that asks for a reply is tried every 30 seconds. A sale that asks for none can't show that the link is back, so it waits only if a heartbeat or a request for a reply has gone out in the last 30 seconds. If nothing is checking the link in that way, it's sent, and may be lost.
- The projection continues the month's average pace, and treats less than a day as a whole day.
- A day's sales include the replies that are paid for, less that day's refunds, even those for yesterday's sales. What's carried into a month belongs to none of its days, and nor do the sales in a checkpoint from before there was a busiest day.
- Setting the clock back never returns to an earlier day, so sales go on counting in the later one. The days that are left go by the clock, and are at most the month's. A new offset moves today's end with the month's.
- A plain packet's reply has to be sent within a minute of its request's arrival, on the same link. One that never arrives stays counted at its largest size, so a server with nothing to say should send an empty one.
- A request or heartbeat that's written for cellular 30 seconds or less before the month's end counts in both months, with its headers and to the same account, whether or not it's answered. That survives a restart. If the router is off for all of the next month, what's carried over opens the month in which it starts again.
- An answer that was paid for in a month's last 2 minutes, and hasn't arrived by midnight, counts in both months.
- Cellular ids come round after 65,536 frames. If an answer is still awaited then, and was paid for less than 2 minutes before, both answers with that id are accepted, and neither is refunded.
- An answer that was awaited when the checkpoint was saved is still accepted once after a restart. It stays counted at its largest size, in each month that paid for it.
- The checkpoint keeps an awaited answer until a cellular frame is written 2 minutes or more after its payment, by the clock. So setting the clock back keeps it for longer, and setting it ahead can drop it early.
- A gateway that has just started answers at once, even if a frame is a copy of one that it answered before.
- The gateway drops a cellular heartbeat or plain request that's a copy. It forgets when it restarts, and 2 minutes after the newest frame by its own clock. Setting that back to before the frame starts the 2 minutes again. It takes a frame that's more than 32,768 behind for a new one.
- A packet or a reply room that wouldn't fit in `max_frame_size` is refused, on either link.
- A change of offset moves the saved month to the same dates' new midnights, and keeps its count. An old checkpoint has no offset, and a mended one's may not fit its month. Such a month becomes the new plan's if their ends are less than a day apart, and else stays as it is.
- A new billing day takes effect when the saved month ends. The count then starts again, for a month that runs to the new day.
- A job has a reply room of at least 1 and a lifetime from 1 second to 24 hours. A class has at most 64 jobs, and each counts until its outcome is collected. No number is given out twice, and some are skipped.
- A job's first try is due at once, its second 5 seconds after the first, and each later wait is twice the one before. A poll whose clock is set back to before the latest try makes the next one due. It stays due until it's made, whatever the clock then does.
- Tries are written after any heartbeats, in the order sales, orders, office, bulk, and oldest first within a class. Each is routed, rationed and counted like any packet of its class. One that has to wait costs nothing, isn't counted as made, and holds up no other job.
- A saved job that no longer fits in `max_frame_size` is kept, and its tries wait.
- A lifetime runs out at the first poll whose clock has reached its end, before any try, so setting the clock back lengthens it. Jobs that run out at one poll end in the order of their lifetimes' ends, and then oldest first.
- Cancelling ends an open job at once, even if its lifetime's end has passed. It ends unsent if it was never tried, and unknown if it was, since its card may have been charged. Its outcome is collected like any other, and counts towards its class's 64 until then.
- Cancelling is refused, and changes nothing, if the job's outcome is waiting to be collected, or if the router has no job with that number.
- Cancelling writes no frame, and neither costs nor refunds a byte. Tries that were already made stay counted, among the unanswered sales too, or cancelling each sale would hide a dead link and break rule 9.
- A job is answered by the first reply that's accepted for it, which on cellular has to have been paid for. A later one is counted like any reply, and dropped.
- The server's reply to a job answers the try that arrived last, on its link, if that was less than a minute before. The gateway keeps it, and answers each later try with it. No try gets two answers, and a copy of a try isn't a later try.
- A sale's cellular try gets an echo as its answer if a try on broadband takes its place within a minute, or if it's the first to arrive there for a job that the gateway has since replaced. Otherwise a sale that's answered on broadband would count against a working link, and break rule 10. Any other try that's left unanswered stays counted at its largest size.
- The gateway remembers one job for each class and each remainder of its number by 64. A later job in that place shows that the earlier one has ended, so the gateway no longer passes that one on or sends its reply. A restart forgets them all.
- Jobs and uncollected outcomes survive the router's restart as they were. An outcome is final once it's saved: after a cut before that, the job is open again, and may end in another way.
- A router that starts afresh gives out its numbers again, so it needs a new gateway, as README.md says.
