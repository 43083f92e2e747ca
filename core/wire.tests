test "the format, worked by hand" {
  var frame = List<u8>()
  write_heartbeat(0x0102, edit frame)
  expect frame == [0, 1, 2]
  write_echo(0x0102, edit frame)
  expect frame == [1, 1, 2]
  write_reply(7, "ok", edit frame)
  expect frame == [2, 0, 7, 'o', 'k']
  write_request(Request { id: 7, class: :office, reply_room: 300 }, "hi", edit frame)
  expect frame == [6, 0, 7, 1, 44, 'h', 'i']
}

test "every frame reads back" (request: Request, payload: List<u8>) {
  var frame = List<u8>()
  write_request(request, payload, edit frame)
  expect read_header(frame) == :request(request) and frame[request_header_size..] == payload
  write_reply(request.id, payload, edit frame)
  expect read_header(frame) == :reply(request.id) and frame[reply_header_size..] == payload
  write_heartbeat(request.id, edit frame)
  expect read_header(frame) == :heartbeat(request.id)
  write_echo(request.id, edit frame)
  expect read_header(frame) == :echo(request.id)
}

test "what's short, padded or of an unknown kind isn't a frame" {
  expect read_header([]) is none
  expect read_header([2, 0]) is none
  expect read_header([4, 0, 0, 0]) is none
  expect read_header([each(u8(0), 1, 3, 8, 255), 0, 0, 0, 0]) is none
}
