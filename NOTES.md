# Notes

## Open questions about the spec
- **What if cellular is dead or spent while broadband works but is still penalized?** The spec says that traffic returns only after the penalty has decayed, so it waits, sales included. With the default settings that's at most 17 minutes of a healthy line.
- **Who limits the bytes that come down?** The carrier bills both ways, and a router can't refuse a packet that has arrived. So the package has both ends of the tunnel, and each packet out pays in advance for at most one packet back. The far end can't start a conversation, and a download takes a request for each packet.
- **What about bytes that nobody asked for,** such as a port scan or a copy made by the network? They're counted, but nothing here can stop them, so they alone can eat into the reserve or pass the allowance. A private APN keeps strangers out.
- **Is the reserve a share for sales, or the last bytes of the month?** The last bytes, which is the safer reading: sales draw on the rest of the allowance first, and everything else stops while the whole reserve is still there.
- **Whose clock ends the month?** The router's, at a fixed offset from UTC. Setting it back never renews the allowance. But a clock that's wrongly set ahead starts that later month, and stays in it. To mend that, resume from a checkpoint with the right `month` and `used`.
- **How little is "very little"?** Heartbeats get at most 1% of the allowance, and the tunnel adds at most 5 bytes to a packet.

## Rules that must always hold
1. Every byte that crosses the cellular link is counted, in both directions, with its headers, and heartbeats too.
2. We never go over the month's allowance, even after a power cut.
3. Nothing but a sale spends the registers' reserve.
4. A sale goes through whenever cellular works and the allowance has room for it.
5. Traffic leaves a sick broadband line, and returns only after its penalty has decayed below the threshold.
6. Heartbeats and tunnel headers take very little of the allowance.

## Other rules
- A link is sick after 3 missed heartbeats in a row, or 6 of the last 16. Broadband is healthy again after 5 answers in a row, and cellular after one echo or reply. Both start out healthy.
- An echo is missed if it takes a whole heartbeat interval on broadband, or 5 seconds on cellular.
- The penalty decays only as heartbeats are answered on a healthy line, so it stands still during an outage or a power cut. Each answer counts for the time since the heartbeat before it. If that's unknown, or isn't from 1 to 2.05 intervals, it counts for one interval.
- A restart rounds the penalty up to the next 100 points. A saved penalty that's above the ceiling is kept, and a failure leaves it as it is.
- Routine cellular heartbeats are spaced to use half of their share, and at least a minute apart. The other half pays for one every 15 seconds during a failover or after a miss. A reply stands in for a heartbeat. They stop when only the reserve is left.
- While cellular is sick, traffic waits, but one sale is tried every 30 seconds.
- The projection continues the month's average pace, and treats less than a day as a whole day.
- A reply has to be sent within a minute of its request's arrival, on the same link. One that never arrives stays counted at its largest size, so a server with nothing to say should send an empty one.
- An answer that was paid for in a month's last 2 minutes, and hasn't arrived by midnight, counts in both months.
- An answer to something that was sent on cellular before a restart is dropped, and counted again as stray.
- The gateway drops a cellular frame that's a copy, or is 64 or more behind the newest. It forgets after 2 quiet minutes or a restart.
- A packet or a reply room that wouldn't fit in `max_frame_size` is refused, on either link.
- A change of billing day or offset takes effect when the saved month ends.
