// The tunnel's far end, which runs on a server that the bakery can reach by either link. It sends
// only what the router has already paid for, which is how the allowance covers both directions.

pub module

import ./core/promised
import ./core/replay { ReplayWindow }
import ./core/seats { ArrivedTry, Seats }
import ./core/timing { is_recent, reply_limit }
import ./core/traffic
import ./core/wire

pub type Link = traffic.Link

pub type Class = traffic.Class

pub type JobNumber = wire.JobNumber

pub type Delivery = seats.Delivery

// It serves one router.
pub type Gateway { cellular_ids: ReplayWindow, seats: Seats }
  // No call and no clock makes it forget that a job was passed on.
  claim every method {
    every class: Class {
      every job: JobNumber {
        if (old @seats).has_passed(class, job) { @seats.has_passed(class, job) }
      }
    }
  }

// The right to answer one request, once.
pub unique type Ticket {
  pub readonly link: Link,
  pub readonly class: Class,
  // The largest payload that the reply may have. With 0, there's none.
  pub readonly reply_room: u16,
  id: u16,
  arrived_at: Moment,
}

// A job that's passed to the server. Give it back to `Gateway.reply`, however long that takes.
pub data Job { number: JobNumber, class: Class, reply_room: u16 }

pub type Arrival =
  | ignored  // It's a copy, isn't from a router, or is a try that can't be answered yet.
  | echo     // Transmit `answer` on the same link.
  | request(Ticket, [u8])
  | job(Job, [u8])
  | answer(Link)  // Transmit `answer` on this link, which may not be the one that the try took.

pub type ReplyRefused = no_room | too_late

ReplyRefused is Shown {
  fn text(self) -> Text {
    match self {
      :no_room => "the request didn't leave room for this reply"
      :too_late => "the request arrived more than {reply_limit} ago"
    }
  }
}

pub fn Gateway.new() -> Gateway {
  Gateway { cellular_ids: ReplayWindow.new(), seats: Seats.new() }
}

// Takes a datagram that arrived on a link. A payload is a view of `frame`.
pub fn Gateway.receive(
  edit self,
  now: Moment,
  link: Link,
  frame: [u8],
  edit answer: List<u8>,
) -> Arrival {
  spec header = wire.read_header(frame)
  spec window = old @cellular_ids
  spec before = old @seats

  claim if result is not :answer(_) {
    answer.size == if result is :echo { wire.heartbeat_size } else { 0 }
  }

  // It answers just what was asked, and a ticket has the room that the router paid for.
  claim match result {
    :ignored => true
    :echo => header is some(:heartbeat(id)) and wire.read_header(answer) == some(:echo(id))
    :request(ticket, payload) => {
      header is some(:request(request))
        and (ticket.id, ticket.class, ticket.reply_room)
          == (request.id, request.class, request.reply_room)
        and ticket.link == link
        and ticket.arrived_at == now
        and payload == frame[promised.request_header_size..]
    }
    :job(job, payload) => {
      header is some(:job_try(sent))
        and job == Job { number: sent.job, class: sent.class, reply_room: sent.reply_room }
        and payload == frame[promised.try_header_size..]
    }
    :answer(answer_link) => {
      header is some(:job_try(sent))
        and not before.has_seen(sent)
        and if before.kept_reply(sent.class, sent.job) is some(reply) {
          answer_link == link and seats.is_reply_to(sent, reply, answer)
        } else {
          asker = before.waiting_try(sent.class, sent.job)
            else ArrivedTry { header: sent, link, arrived_at: now }
          (answer_link, asker.link) == (:cellular, :cellular)
            and wire.read_header(answer) == some(:echo(asker.header.id))
        }
    }
  }

  // A job is passed on at its first try and at no other. Only a later job in its seat prevents
  // that.
  claim if header is some(:job_try(sent)) {
    (result is :job(_, _)) == not before.has_passed(sent.class, sent.job)
      and @seats.has_passed(sent.class, sent.job)
      and every class: Class {
        every job: JobNumber {
          if @seats.has_passed(class, job) and not before.has_passed(class, job) {
            class == sent.class and job % 64 == sent.job % 64 and job <= sent.job
          }
        }
      }
  } else {
    identical(@seats, before)
  }

  // A reply is kept until a later job takes its seat, and answers each try that isn't a copy.
  claim every class: Class {
    every job: JobNumber {
      @seats.kept_reply(class, job) == before.kept_reply(class, job)
        or (@seats.kept_reply(class, job) is none
          and result is :job(later, _)
          and later.class == class
          and later.number > job
          and later.number % 64 == job % 64)
    }
  }

  claim if header is some(:job_try(sent))
      and not before.has_seen(sent)
      and before.kept_reply(sent.class, sent.job) is some(reply)
      and reply.size <= sent.reply_room {
    result is :answer(_) and @seats.has_seen(sent)
  }

  // Of the heartbeats and plain requests it ignores just those that it has already seen on
  // cellular.
  claim if asking_id(header) is some(id) {
    is_copy = link == :cellular and window.remembers(now) and window.is_stale(id)
    (header is some(:job_try(_)) or (result is :ignored) == is_copy)
      and if link == :cellular { @cellular_ids.remembers(now) and @cellular_ids.is_stale(id) }
  }

  claim if link == :broadband or asking_id(header) is none { @cellular_ids == window }
  claim if window.remembers(now) { @cellular_ids.still_refuses(window) }
  claim every id: u16 {
    if @cellular_ids.is_stale(id) { window.is_stale(id) or asking_id(header) == some(id) }
  }

  answer.clear()
  match wire.read_header(frame) {
    some(:heartbeat(id)) => {
      if not @accept_id(link, id, now) { return :ignored }
      wire.write_echo(id, edit answer)
      :echo
    }
    some(:request(wire.Request { id, class, reply_room })) => {
      if not @accept_id(link, id, now) { return :ignored }
      ticket = Ticket { link, class, reply_room, id, arrived_at: now }
      :request(ticket, frame[wire.request_header_size..])
    }
    some(:job_try(sent)) => {
      // The window has to see the ids go by, but a seat knows better which tries are copies.
      if link == :cellular { @cellular_ids.record(sent.id, now) }
      match @seats.receive(ArrivedTry { header: sent, link, arrived_at: now }, edit answer) {
        :nothing => :ignored
        :transmit(answer_link) => :answer(answer_link)
        :pass_on => {
          job = Job { number: sent.job, class: sent.class, reply_room: sent.reply_room }
          :job(job, frame[wire.try_header_size..])
        }
      }
    }
    some(:echo(_) | :reply(_) | :job_reply(_, _)) | none => :ignored
  }
}

spec fn asking_id(header: wire.Header?) -> u16? {
  match header {
    some(:heartbeat(id)) => id
    some(:request(request)) => request.id
    some(:job_try(sent)) => sent.id
    some(:echo(_) | :reply(_) | :job_reply(_, _)) | none => none
  }
}

// Remembers a cellular frame's id, and returns false for a copy. A copy on broadband costs nothing,
// so it's passed on as any IP link would pass it.
fn Gateway.accept_id(edit self, link: Link, id: u16, now: Moment) -> Bool {
  link == :broadband or @cellular_ids.accept(id, now)
}

// Keeps the server's reply to a job, and writes it to `frame` if a try can take it now. One that's
// too large changes nothing, so the server can give a shorter one.
pub fn Gateway.reply(
  edit self,
  now: Moment,
  job: Job,
  payload: [u8],
  edit frame: List<u8>,
) -> Delivery fails ReplyRefused {
  spec before = old @seats
  spec waiting = before.waiting_try(job.class, job.number)

  claim fails == (payload.size > job.reply_room)
  claim @cellular_ids == old @cellular_ids

  // It's kept for this job and no other, if it's the first.
  claim every class: Class {
    every number: JobNumber {
      is_kept = succeeds and waiting is not none and (class, number) == (job.class, job.number)
      if is_kept {
        @seats.kept_reply(class, number) is some(reply) and reply == payload
      } else {
        @seats.kept_reply(class, number) == before.kept_reply(class, number)
      }
    }
  }

  // It answers the waiting try exactly when that arrived less than a minute before, and has room.
  claim if succeeds
      and waiting is some(last)
      and 0s <= now - last.arrived_at < 1m
      and payload.size <= last.header.reply_room {
    result == :transmit(last.link)
      and last.header.job == job.number
      and seats.is_reply_to(last.header, payload, frame)
  } else {
    frame.is_empty()
      and if succeeds {
        result == if waiting is none { Delivery.dropped } else { :kept }
      }
  }

  frame.clear()
  if payload.size > job.reply_room { fail :no_room }
  @seats.reply(now, job.class, job.number, payload, edit frame)
}

// Writes the reply to `frame`, and returns the link to transmit it on, which is the request's.
pub fn Ticket.reply(take self, now: Moment, payload: [u8], edit frame: List<u8>) -> Link
    fails ReplyRefused {
  claim if succeeds {
    0 < old @reply_room and frame.size <= wire.reply_header_size + old @reply_room
  }

  claim if fails { frame.is_empty() }
  claim succeeds
    == (0 < old @reply_room
      and payload.size <= old @reply_room
      and 0s <= now - old @arrived_at < 1m)

  claim if succeeds {
    result == old @link
      and wire.read_header(frame) == some(:reply(old @id))
      and frame[promised.reply_header_size..] == payload
  }

  frame.clear()
  if @reply_room == 0 or payload.size > @reply_room { fail :no_room }
  if not is_recent(@arrived_at, reply_limit, now) { fail :too_late }
  wire.write_reply(@id, payload, edit frame)
  @link
}
