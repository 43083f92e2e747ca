import ./tests/helpers/setup { morning }

fn ticket_with_room(room: u8) -> Ticket {
  var gateway = Gateway.new(), answer = List<u8>()
  frame: List<u8> = [4, 0, 7, 0, room, 'h', 'i']
  :request(ticket, payload) = gateway.receive(morning, :cellular, frame, edit answer) else {
    panic("not a request")
  }

  expect ticket.class == :sales and payload == "hi".bytes
  ticket
}

test "a heartbeat is echoed, but on cellular its copy isn't" {
  var gateway = Gateway.new(), answer = List<u8>()
  link = each(Link.all)
  expect gateway.receive(morning, link, [0, 0, 9], edit answer) is :echo
  expect answer == [1, 0, 9]
  is_echoed = gateway.receive(morning, link, [0, 0, 9], edit answer) is :echo
  expect is_echoed == (link == :broadband)
}

test "a copy of a cellular request gets no second ticket" {
  var gateway = Gateway.new(), answer = List<u8>()
  expect gateway.receive(morning, :cellular, [4, 0, 7, 0, 9], edit answer) is :request(_, _)
  expect gateway.receive(morning, :cellular, [4, 0, 7, 0, 9], edit answer) is :ignored
}

test "a copy gets no second ticket when the clock has just been set back" {
  var gateway = Gateway.new(), answer = List<u8>()
  expect gateway.receive(morning, :cellular, [4, 0, 7, 0, 9], edit answer) is :request(_, _)
  expect gateway.receive(morning - each(1ms, 1h), :cellular, [4, 0, 7, 0, 9], edit answer)
    is :ignored
}

test "answers and noise are ignored" {
  var gateway = Gateway.new(), answer = List<u8>()
  expect gateway.receive(morning, :cellular, [each(u8(1), 2, 3), 0, 9], edit answer) is :ignored
}

test "a reply has to fit its room, and be on time" {
  var frame = List<u8>()
  expect ticket_with_room(2).reply(morning + 59s, "ok", edit frame) == :cellular
  expect frame == [2, 0, 7, 'o', 'k']
  expect ticket_with_room(1).reply(morning, "ok", edit frame) fails :no_room
  expect ticket_with_room(0).reply(morning, "", edit frame) fails :no_room
  expect ticket_with_room(2).reply(morning + 60s, "ok", edit frame) fails :too_late
}

const sale = Job { number: 5, class: :sales, reply_room: 2 }

// Each try's id is 100 more than its index.
fn try_of(job: Job, index: u16) -> List<u8> {
  var frame = List<u8>()
  header = wire.Try {
    id: 100 + index,
    class: job.class,
    reply_room: job.reply_room,
    job: job.number,
    index,
  }

  wire.write_try(header, "hi", edit frame)
  frame
}

fn Gateway.passes_on(edit self, now: Moment, link: Link, job: Job, index: u16) -> Bool {
  var answer = List<u8>()
  frame = try_of(job, index)
  @receive(now, link, frame, edit answer) is :job(passed, payload)
    and passed == job
    and payload == "hi".bytes
}

fn Gateway.ignores(edit self, now: Moment, link: Link, job: Job, index: u16) -> Bool {
  var answer = List<u8>()
  @receive(now, link, try_of(job, index), edit answer) is :ignored and answer.is_empty()
}

fn Gateway.answers(edit self, now: Moment, link: Link, job: Job, index: u16) -> (Link, List<u8>)? {
  var answer = List<u8>()
  :answer(answer_link) = @receive(now, link, try_of(job, index), edit answer) else return none
  (answer_link, answer)
}

fn serving_a_sale(link: Link) -> Gateway {
  var gateway = Gateway.new()
  expect gateway.passes_on(morning, link, sale, 0)
  gateway
}

test "a job's reply answers the try that arrived last, and a copy isn't that" {
  var gateway = serving_a_sale(:broadband), frame = List<u8>()
  expect gateway.ignores(morning + 15s, :broadband, sale, 2)
  expect gateway.ignores(morning + 20s, :cellular, sale, 1)
  expect gateway.ignores(morning + 25s, :broadband, sale, 2)
  expect gateway.reply(morning + 80s - 1us, sale, "ok", edit frame) == :transmit(:cellular)
  expect frame == [3, 0, 101, 0, 0, 0, 0, 5, 'o', 'k']
}

test "a reply that no try can take is kept, and answers each later try once" {
  link = each(Link.all)
  var gateway = serving_a_sale(link), frame = List<u8>()
  expect gateway.ignores(morning + 30s, link, sale, 0)
  expect gateway.reply(morning + each(1m, -1us), sale, "ok", edit frame) == :kept
    and frame.is_empty()
  for (index, now) in [(u8(2), morning + 1000h), (u8(1), morning - 1000h)] {
    expect gateway.answers(now, link, sale, index)
      == (link, [3, 0, 100 + index, 0, 0, 0, 0, 5, 'o', 'k'])
    expect gateway.ignores(now + 1h, link, sale, index)
  }
}

test "a job keeps the first reply that fits its room" {
  var gateway = serving_a_sale(:broadband), frame = List<u8>()
  expect gateway.reply(morning, sale, "yes", edit frame) fails :no_room
  expect gateway.reply(morning, sale, "ok", edit frame) == :transmit(:broadband)
  expect gateway.reply(morning, sale, "no", edit frame) == :dropped and frame.is_empty()
  expect gateway.answers(morning, :broadband, sale, 1) is some((_, answer))
    and answer.ends_with("ok")
  expect gateway.ignores(morning, :cellular, Job { ..sale, reply_room: 1 }, 2)
}

test "a later job takes an earlier one's seat, and never gets its reply" {
  var gateway = serving_a_sale(:broadband), frame = List<u8>()
  later = Job { ..sale, number: 5 + 128 }
  expect gateway.passes_on(morning, :broadband, Job { ..sale, number: 5 + 64 * 3, class: :bulk }, 0)
  expect gateway.passes_on(morning, :broadband, later, 0)
  expect gateway.reply(morning, sale, "no", edit frame) == :dropped
  expect gateway.ignores(
    morning,
    :broadband,
    Job { ..sale, number: each(5, 5 + 64) },
    each(u16(0), 1),
  )
  expect gateway.reply(morning, later, "ok", edit frame) == :transmit(:broadband)
}

test "a gateway that has restarted drops the replies to jobs that it hasn't seen" {
  var gateway = Gateway.new(), frame = List<u8>()
  expect gateway.reply(morning, sale, "ok", edit frame) == :dropped
  expect gateway.passes_on(morning, :broadband, sale, 1)
}

test "a plain request isn't taken for a copy after tries have brought the ids round" {
  var gateway = Gateway.new(), frame = List<u8>(), answer = List<u8>()
  expect gateway.receive(morning, :cellular, [4, 0, 0, 0, 9], edit answer) is :request(_, _)
  for id in 1..=0xffff {
    header = wire.Try { id: u16(id), class: :orders, reply_room: 1, job: id, index: 0 }
    wire.write_try(header, "", edit frame)
    expect gateway.receive(morning, :cellular, frame, edit answer) is :job(_, _)
  }

  expect gateway.receive(morning, :cellular, [4, 0, 0, 0, 9], edit answer) is :request(_, _)
}

test "a sale's cellular try gets an echo if a broadband try takes its place within a minute" {
  var gateway = serving_a_sale(:cellular), frame = List<u8>()
  expect gateway.answers(morning + 59s, :broadband, sale, 1) == (Link.cellular, [1, 0, 100])
  expect gateway.ignores(morning + 59s, :cellular, sale, 0)
  expect gateway.reply(morning + 59s, sale, "ok", edit frame) == :transmit(:broadband)

  gateway = serving_a_sale(:cellular)
  expect gateway.ignores(morning + 1m, :broadband, sale, 1)

  order = Job { ..sale, class: :orders }
  expect gateway.passes_on(morning, :cellular, order, 0)
  expect gateway.ignores(morning, :broadband, order, 1)
}

test "a forgotten sale's cellular try gets an echo, unless it could be a copy" {
  link = each(Link.all)
  var gateway = serving_a_sale(link)
  expect gateway.passes_on(morning, :broadband, Job { ..sale, number: 5 + 64 }, 0)
  if link == :broadband {
    expect gateway.answers(morning, :cellular, sale, 1) == (Link.cellular, [1, 0, 101])
    expect gateway.ignores(morning + 1h, :cellular, sale, 1)
  } else {
    expect gateway.ignores(morning + 1h, :cellular, sale, 0)
  }
}
