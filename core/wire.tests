test "the format, worked by hand" {
  var frame = List<u8>()
  write_heartbeat(0x0102, edit frame)
  expect frame == [0, 1, 2]
  write_echo(0x0102, edit frame)
  expect frame == [1, 1, 2]
  write_reply(7, "ok", edit frame)
  expect frame == [2, 0, 7, 'o', 'k']
  write_request(Request { id: 7, class: :office, reply_room: 300 }, "hi", edit frame)
  expect frame == [6, 0, 7, 1, 44, 'h', 'i']
}

test "every frame reads back" (request: Request, payload: List<u8>) {
  var frame = List<u8>()
  write_request(request, payload, edit frame)
  expect read_header(frame) == :request(request) and frame[request_header_size..] == payload
  write_reply(request.id, payload, edit frame)
  expect read_header(frame) == :reply(request.id) and frame[reply_header_size..] == payload
  write_heartbeat(request.id, edit frame)
  expect read_header(frame) == :heartbeat(request.id)
  write_echo(request.id, edit frame)
  expect read_header(frame) == :echo(request.id)
}

test "what's short, padded or of an unknown kind isn't a frame" {
  expect read_header([]) is none
  expect read_header([2, 0]) is none
  expect read_header([4, 0, 0, 0]) is none
  expect read_header([each(u8(0), 1, 3, 8, 255), 0, 0, 0, 0]) is none
}

test "a job's frames, worked by hand" {
  var frame = List<u8>()
  job = 0x01_0203_0405
  write_try(Try { id: 7, class: :office, reply_room: 300, job, index: 258 }, "hi", edit frame)
  expect frame == [14, 0, 7, 1, 44, 1, 2, 3, 4, 5, 1, 2, 0xb5, 0xd2, 0x8a, 0xe7, 'h', 'i']
  write_job_reply(7, job, "ok", edit frame)
  expect frame == [3, 0, 7, 1, 2, 3, 4, 5, 'o', 'k']
}

test "a job's frames read back" (header: Try, payload: List<u8>) {
  var frame = List<u8>()
  write_try(header, payload, edit frame)
  expect read_header(frame) == :job_try(header) and frame[16..] == payload
  write_job_reply(header.id, header.job, payload, edit frame)
  expect read_header(frame) == :job_reply(header.id, header.job) and frame[8..] == payload
}

test "a job's reply isn't one if its header is cut short" {
  expect read_header(List.filled(each(0..8), u8(3))) is none
}

test "a datagram with no mark isn't a try, at any size up to the header's" {
  expect read_header(List.filled(each(0..=16), each(u8(8), 12, 255))) is none
}

test "a try isn't one if it's cut short, or has an older release's tag or one with no class" {
  var frame = List<u8>()
  write_try(Try { id: 7, class: :sales, reply_room: 9, job: 5, index: 0 }, "", edit frame)
  for size in 0..16 { expect read_header(frame[..size]) is none }
  frame[0] = each(u8(8), 11, 16, 255)
  expect read_header(frame) is none
}

// Each byte is judged by itself, so the share of datagrams that pass is the product of the bytes'.
test "fewer than one random datagram in a billion passes for a try" (header: Try, size: u8) {
  var frame = List<u8>(), share = 1.0
  write_try(header, List.filled(size % 8, u8(0)), edit frame)
  for at in 0..frame.size {
    var changed = copy frame, passing = 0
    for byte in 0..256 {
      changed[at] = u8(byte)
      if read_header(changed) is some(:job_try(_)) { passing += 1 }
    }

    share *= F64(passing) / 256.0
  }

  expect 0.0 < share < 1e-9
}
