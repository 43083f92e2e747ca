# Notes

## Open questions about the spec
- **What if cellular is dead or spent while broadband works but is still penalized?** The spec says that traffic returns only after the penalty has decayed, so it waits, sales included. With the default settings that's at most 17 minutes of a healthy line.
- **Who limits the bytes that come down?** The carrier bills both ways, and a router can't refuse a packet that has arrived. So the package has both ends of the tunnel, and each packet out pays in advance for at most one packet back. The far end can't start a conversation, and a download takes a request for each packet.
- **What about bytes that nobody asked for,** such as a port scan or a copy made by the network? They're counted, but nothing here can stop them, so they alone can eat into the reserve or pass the allowance. A private APN keeps strangers out.
- **Is the reserve a share for sales, or the last bytes of the month?** The last bytes, which is the safer reading: sales draw on the rest of the allowance first, and everything else stops while the whole reserve is still there.
- **How little is "very little"?** Heartbeats get at most 1% of the allowance, and the tunnel adds at most 5 bytes to a packet.

## Rules that must always hold
1. Every byte that crosses the cellular link is counted, in both directions, with its headers, and heartbeats too.
2. We never go over the month's allowance, even after a power cut.
3. Nothing but a sale spends the registers' reserve.
4. A sale goes through whenever cellular works and the allowance has room for it.
5. Traffic leaves a sick broadband line, and returns only after its penalty has decayed below the threshold.
6. Heartbeats and tunnel headers take very little of the allowance.
