// The gateway's memory of jobs, which has a fixed size and doesn't depend on any clock.
//
// A job's class and number give it a seat. The router's numbers only grow, and it never has two
// open jobs with one seat. So a seat need only remember its highest number: the others have ended.

import ./jobs { jobs_per_class, seat_of }
import ./promised
import ./timing { is_recent, reply_limit }
import ./traffic { Class, Link }
import ./wire { JobNumber, Try }

const seat_count = 4 * jobs_per_class

pub data ArrivedTry { header: Try, link: Link, arrived_at: Moment }

pub type Progress =
  | serving(ArrivedTry)  // The try that arrived last, which the server's reply will answer.
  | replied(List<u8>)

pub data Seat { job: JobNumber, tries_seen: Set<u16>, progress: Progress }

pub type Seats {
  seats: List<Seat?>,
  // For each seat, the highest job that a try has come for on cellular.
  newest_on_cellular: List<JobNumber?>,
} where seats.size == seat_count and newest_on_cellular.size == seat_count
  claim every place in @seats {
    if place is some(seat) and seat.progress is :serving(last) { last.header.job == seat.job }
  }

// What to do about a try.
pub type Verdict = nothing | pass_on | transmit(Link)

// What has become of the server's reply.
pub type Delivery =
  | transmit(Link)
  | kept     // No try can take it now, so it will answer the next.
  | dropped  // The job has ended, has a reply already, or was forgotten in a restart.

pub fn Seats.new() -> Seats {
  Seats { seats: List.filled(seat_count, none), newest_on_cellular: List.filled(seat_count, none) }
}

// Whether this job, or a later one with its seat, has been passed to the server.
pub spec fn Seats.has_passed(self, class: Class, job: JobNumber) -> Bool {
  @seats[seat_of(class, job)] is some(seat) and seat.job >= job
}

spec fn Seats.seat(self, class: Class, job: JobNumber) -> Seat? {
  if @seats[seat_of(class, job)] is some(seat) and seat.job == job { seat } else { none }
}

pub spec fn Seats.has_seen(self, header: Try) -> Bool {
  @seat(header.class, header.job) is some(seat) and seat.tries_seen.has(header.index)
}

pub spec fn Seats.waiting_try(self, class: Class, job: JobNumber) -> ArrivedTry? {
  if @seat(class, job)?.progress is some(:serving(last)) { last } else { none }
}

pub spec fn Seats.kept_reply(self, class: Class, job: JobNumber) -> List<u8>? {
  if @seat(class, job)?.progress is some(:replied(reply)) { reply } else { none }
}

// Whether the frame is this reply to the try, and within the room that the try paid for.
pub spec fn is_reply_to(header: Try, reply: [u8], frame: [u8]) -> Bool {
  wire.read_header(frame) == some(:job_reply(header.id, header.job))
    and frame[promised.job_reply_header_size..] == reply
    and reply.size <= header.reply_room
}

pub fn Seats.receive(edit self, arrival: ArrivedTry, edit answer: List<u8>) -> Verdict {
  Try { class, job, index, .. } = arrival.header
  at = seat_of(class, job)

  // A job is passed on when it takes its seat, and a seat never goes back to an earlier job.
  verdict = match edit @seats[at] {
    some(seat) if seat.job == job => seat.take_later_try(arrival, edit answer)
    some(seat) if seat.job > job => @take_forgotten_try(at, arrival, edit answer)
    some(_) | none => {
      @seats[at] = Seat { job, tries_seen: Set.of([index]), progress: :serving(arrival) }
      :pass_on
    }
  }

  if @is_first_on_cellular(at, arrival) { @newest_on_cellular[at] = job }
  verdict
}

// The seat has forgotten this job's tries, so only its first on cellular is known not to be a copy.
fn Seats.take_forgotten_try(self, at: Size, arrival: ArrivedTry, edit answer: List<u8>) -> Verdict {
  if not @is_first_on_cellular(at, arrival) { return :nothing }
  arrival.echo_if_cellular_sale(edit answer)
}

fn Seats.is_first_on_cellular(self, at: Size, arrival: ArrivedTry) -> Bool {
  arrival.link == :cellular
    and not (@newest_on_cellular[at] is some(newest) and newest >= arrival.header.job)
}

fn Seat.take_later_try(edit self, later: ArrivedTry, edit answer: List<u8>) -> Verdict {
  if @tries_seen.has(later.header.index) { return :nothing }
  @tries_seen.add(later.header.index)
  match @progress {
    :serving(earlier) => {
      @progress = :serving(later)
      is_in_time = is_recent(earlier.arrived_at, reply_limit, later.arrived_at)
      if later.link != :broadband or not is_in_time { return :nothing }
      earlier.echo_if_cellular_sale(edit answer)
    }
    :replied(reply) => if later.answer(reply, edit answer) {
      :transmit(later.link)
    } else {
      :nothing
    }
  }
}

// The router counts a sale's try against cellular until some answer comes there. So one whose job
// is answered on broadband gets an echo, out of the room that it paid for.
fn ArrivedTry.echo_if_cellular_sale(self, edit frame: List<u8>) -> Verdict {
  if @link != :cellular or @header.class != :sales { return :nothing }
  wire.write_echo(@header.id, edit frame)
  :transmit(:cellular)
}

pub fn Seats.reply(
  edit self,
  now: Moment,
  class: Class,
  job: JobNumber,
  reply: [u8],
  edit frame: List<u8>,
) -> Delivery {
  edit seat = @seats[seat_of(class, job)] else return :dropped
  :serving(last) = seat.progress else return :dropped
  if seat.job != job { return :dropped }

  seat.progress = :replied(reply)
  is_sent = is_recent(last.arrived_at, reply_limit, now) and last.answer(reply, edit frame)
  if is_sent { :transmit(last.link) } else { :kept }
}

// A job's tries all have the same room, unless a router has started afresh and used its number
// again. Even then nothing is sent that wasn't paid for.
fn ArrivedTry.answer(self, reply: [u8], edit frame: List<u8>) -> Bool {
  if reply.size > @header.reply_room { return false }
  wire.write_job_reply(@header.id, @header.job, reply, edit frame)
  true
}
