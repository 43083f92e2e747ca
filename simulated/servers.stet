// The simulated server behind the gateway, which decides what each reply is and when it's ready.

import random
import ../gateway { Job, Ticket }
import ./links { up_to }

// How the server behind the gateway answers. The gateway refuses a reply that takes a minute,
// unless it's a job's.
pub data Server {
  delay: Duration = 0s,
  jitter: Duration = 0s,         // Up to this much is added to the delay.
  is_size_random: Bool = false,  // Otherwise a reply fills `percent_of_room`, rounded up.
  percent_of_room: Int = 75,
} where delay >= 0s and jitter >= 0s and 0 < percent_of_room <= 100

// Returns when the reply to a plain packet is ready, and its frame, or none if it gets no reply.
// Each byte of the payload is the request's class, so that the bakery can tell whose it is.
pub fn serve_request(
  server: Server,
  take ticket: Ticket,
  now: Moment,
  edit rng: random.Rng,
) -> (Moment, List<u8>)? {
  if ticket.reply_room == 0 { return none }
  (size, ready_at) = plan_reply(server, ticket.reply_room, now, edit rng)
  payload = List.filled(size, u8(Int(ticket.class)))
  var frame = List<u8>()
  _ = ticket.reply(ready_at, payload, edit frame) catch refusal {
    if refusal == :too_late { return none }
    panic("the reply fits its room")
  }

  (ready_at, frame)
}

// Returns when a job is done, and its reply, which has no header until the gateway is given it.
pub fn serve_job(
  server: Server,
  job: Job,
  now: Moment,
  edit rng: random.Rng,
) -> (Moment, List<u8>) {
  (size, ready_at) = plan_reply(server, job.reply_room, now, edit rng)
  (ready_at, rng.bytes(size))
}

// How large a reply will be, and when it will be ready.
fn plan_reply(server: Server, room: Size, now: Moment, edit rng: random.Rng) -> (Size, Moment) {
  share = (server.percent_of_room * room).ceil_div(100)
  size = if server.is_size_random { rng.between(1, room) } else { share }
  (size, now + server.delay + if server.jitter > 0s { up_to(server.jitter, edit rng) } else { 0s })
}
