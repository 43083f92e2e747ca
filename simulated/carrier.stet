// The simulated carrier's bill. It goes by the datagrams that it carries, and shares none of the
// router's counting.

import ../core/plan { Plan }
import ../core/traffic { Class }
import ../core/wire

pub type Purpose = traffic(Class) | heartbeat | unasked

// A line of the carrier's bill. A datagram is billed even if it's then lost.
pub data Charge {
  at: Moment,          // When it was sent, which is when some carriers bill it.
  arrives_at: Moment,  // When the others do. One that's lost takes the link's delay.
  purpose: Purpose,
  bytes: Int,
  is_missed: Bool = false,  // It came unasked, and a power cut kept it out of the checkpoint.
}

pub fn billed_size(terms: Plan, frame_size: Size) -> Int { frame_size + terms.packet_overhead }

// Of a frame that `poll` wrote.
pub fn purpose_of(frame: [u8]) -> Purpose {
  if wire.read_header(frame) is some(:job_try(sent)) { :traffic(sent.class) } else { :heartbeat }
}

pub fn largest_answer_size(frame: [u8]) -> Size {
  match wire.read_header(frame) {
    some(:request(request)) => wire.reply_header_size + request.reply_room
    some(:job_try(sent)) => wire.job_reply_header_size + sent.reply_room
    else => wire.heartbeat_size
  }
}
