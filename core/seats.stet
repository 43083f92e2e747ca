// The gateway's memory of jobs, which has a fixed size and doesn't depend on any clock.
//
// A job's class and number give it a seat. The router's numbers only grow, and it never has two
// open jobs with one seat. So a seat need only remember its highest number: the others have ended.

import ./jobs { jobs_per_class, seat_of }
import ./timing { is_recent, reply_limit }
import ./traffic { Class, Link }
import ./wire { JobNumber, Try }

const seat_count = 4 * jobs_per_class

pub data ArrivedTry { header: Try, link: Link, arrived_at: Moment }

pub type Progress =
  | serving(ArrivedTry)  // The try that arrived last, which the server's reply will answer.
  | replied(List<u8>)

pub data Seat { job: JobNumber, tries_seen: Set<u16>, progress: Progress }

pub type Seats { seats: List<Seat?> } where seats.size == seat_count

// What to do about a try.
pub type Verdict = nothing | pass_on | transmit(Link)

// What has become of the server's reply.
pub type Delivery =
  | transmit(Link)
  | kept     // No try can take it now, so it will answer the next.
  | dropped  // The job has ended, has a reply already, or was forgotten in a restart.

pub fn Seats.new() -> Seats { Seats { seats: List.filled(seat_count, none) } }

pub fn Seats.receive(edit self, arrival: ArrivedTry, edit answer: List<u8>) -> Verdict {
  header = arrival.header
  edit place = @seats[seat_of(header.class, header.job)]
  if edit place is some(seat) and seat.job >= header.job {
    if seat.job > header.job or seat.tries_seen.has(header.index) { return :nothing }
    seat.tries_seen.add(header.index)
    return seat.take_later_try(arrival, edit answer)
  }

  place = Seat { job: header.job, tries_seen: Set.of([header.index]), progress: :serving(arrival) }
  :pass_on
}

fn Seat.take_later_try(edit self, later: ArrivedTry, edit answer: List<u8>) -> Verdict {
  match @progress {
    :serving(_) => {
      @progress = :serving(later)
      :nothing
    }
    :replied(reply) => if later.answer(reply, edit answer) {
      :transmit(later.link)
    } else {
      :nothing
    }
  }
}

pub fn Seats.reply(
  edit self,
  now: Moment,
  class: Class,
  job: JobNumber,
  reply: [u8],
  edit frame: List<u8>,
) -> Delivery {
  edit seat = @seats[seat_of(class, job)] else return :dropped
  :serving(last) = seat.progress else return :dropped
  if seat.job != job { return :dropped }

  seat.progress = :replied(reply)
  is_sent = is_recent(last.arrived_at, reply_limit, now) and last.answer(reply, edit frame)
  if is_sent { :transmit(last.link) } else { :kept }
}

// A job's tries all have the same room, unless a router has started afresh and used its number
// again. Even then nothing is sent that wasn't paid for.
fn ArrivedTry.answer(self, reply: [u8], edit frame: List<u8>) -> Bool {
  if reply.size > @header.reply_room { return false }
  wire.write_job_reply(@header.id, @header.job, reply, edit frame)
  true
}
