const noon = Moment.from_seconds(1_800_000_000)

fn ticket_with_room(room: u8) -> Ticket {
  var gateway = Gateway.new(), answer = List<u8>()
  frame: List<u8> = [4, 0, 7, 0, room, 'h', 'i']
  :request(ticket, payload) = gateway.receive(noon, :cellular, frame, edit answer) else {
    panic("not a request")
  }

  expect ticket.class == :sales and payload == "hi".bytes
  ticket
}

test "a heartbeat is echoed, but on cellular its copy isn't" {
  var gateway = Gateway.new(), answer = List<u8>()
  link = each(Link.all)
  expect gateway.receive(noon, link, [0, 0, 9], edit answer) is :echo
  expect answer == [1, 0, 9]
  is_echoed = gateway.receive(noon, link, [0, 0, 9], edit answer) is :echo
  expect is_echoed == (link == :broadband)
}

test "a copy of a cellular request gets no second ticket" {
  var gateway = Gateway.new(), answer = List<u8>()
  expect gateway.receive(noon, :cellular, [4, 0, 7, 0, 9], edit answer) is :request(_, _)
  expect gateway.receive(noon, :cellular, [4, 0, 7, 0, 9], edit answer) is :ignored
}

test "a copy gets no second ticket when the clock has just been set back" {
  var gateway = Gateway.new(), answer = List<u8>()
  expect gateway.receive(noon, :cellular, [4, 0, 7, 0, 9], edit answer) is :request(_, _)
  expect gateway.receive(noon - each(1ms, 1h), :cellular, [4, 0, 7, 0, 9], edit answer) is :ignored
}

test "answers and noise are ignored" {
  var gateway = Gateway.new(), answer = List<u8>()
  expect gateway.receive(noon, :cellular, [each(u8(1), 2, 3), 0, 9], edit answer) is :ignored
}

test "a reply has to fit its room, and be on time" {
  var frame = List<u8>()
  expect ticket_with_room(2).reply(noon + 59s, "ok", edit frame) == :cellular
  expect frame == [2, 0, 7, 'o', 'k']
  expect ticket_with_room(1).reply(noon, "ok", edit frame) fails :no_room
  expect ticket_with_room(0).reply(noon, "", edit frame) fails :no_room
  expect ticket_with_room(2).reply(noon + 60s, "ok", edit frame) fails :too_late
}
