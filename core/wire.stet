// The tunnel's frames. Each is one datagram, whose numbers are big-endian.
//
//   heartbeat   0           id:2
//   echo        1           id:2
//   reply       2           id:2                 payload
//   job reply   3           id:2                 job:5                   payload
//   request     4 + class   id:2  reply_room:2   payload
//   try         12 + class  id:2  reply_room:2   job:5  index:2  mark:4  payload
//
// An echo or a reply repeats the id of what it answers. reply_room is the largest payload that the
// reply may have, or 0 if there mustn't be one. The datagram gives the length and the checksum.
// `job` is a job's number, and `index` counts its earlier tries, which tells a try from a copy.
// `mark` is a constant that tells it from a stray datagram, which could take a job's seat for good.

must not panic

import ./traffic { Class }

pub const heartbeat_size = 3  // An echo is the same size.
pub const reply_header_size = 3
pub const request_header_size = 5
pub const job_reply_header_size = 8
pub const try_header_size = 16

// An id has 16 bits, so each comes round again after this many frames.
pub const id_count = 1 << 16

const heartbeat_tag: u8 = 0
const echo_tag: u8 = 1
const reply_tag: u8 = 2
const job_reply_tag: u8 = 3
const first_request_tag: u8 = 4
const first_try_tag: u8 = 12       // An older gateway takes 8 to 11 for tries that have no mark.
const try_mark: u32 = 0xb5d2_8ae7  // It's arbitrary, but isn't text or a small number.

pub type JobNumber = Int where 0 <= it < 1 << 40

pub data Request { id: u16, class: Class, reply_room: u16 }
pub data Try { id: u16, class: Class, reply_room: u16, job: JobNumber, index: u16 }

pub type Header =
  | heartbeat(u16)
  | echo(u16)
  | reply(u16)
  | request(Request)
  | job_reply(u16, JobNumber)
  | job_try(Try)

// Each writer replaces what the frame held, so one buffer can serve for every packet.
pub fn write_heartbeat(id: u16, edit frame: List<u8>) {
  claim frame.size == heartbeat_size and read_header(frame) == some(:heartbeat(id))

  start(heartbeat_tag, id, edit frame)
}

pub fn write_echo(id: u16, edit frame: List<u8>) {
  claim frame.size == heartbeat_size and read_header(frame) == some(:echo(id))

  start(echo_tag, id, edit frame)
}

pub fn write_reply(id: u16, payload: [u8], edit frame: List<u8>) {
  claim frame.size == reply_header_size + payload.size
  claim read_header(frame) == some(:reply(id)) and frame[reply_header_size..] == payload

  start(reply_tag, id, edit frame)
  frame.extend(payload)
}

pub fn write_request(request: Request, payload: [u8], edit frame: List<u8>) {
  claim frame.size == request_header_size + payload.size
  claim read_header(frame) == some(:request(request)) and frame[request_header_size..] == payload

  start(first_request_tag + u8(Int(request.class)), request.id, edit frame)
  frame.put_be16(request.reply_room)
  frame.extend(payload)
}

pub fn write_job_reply(id: u16, job: JobNumber, payload: [u8], edit frame: List<u8>) {
  claim frame.size == job_reply_header_size + payload.size
  claim read_header(frame) == some(:job_reply(id, job))
  claim frame[job_reply_header_size..] == payload

  start(job_reply_tag, id, edit frame)
  put_job_number(job, edit frame)
  frame.extend(payload)
}

pub fn write_try(header: Try, payload: [u8], edit frame: List<u8>) {
  claim frame.size == try_header_size + payload.size
  claim read_header(frame) == some(:job_try(header)) and frame[try_header_size..] == payload

  start(first_try_tag + u8(Int(header.class)), header.id, edit frame)
  frame.put_be16(header.reply_room)
  put_job_number(header.job, edit frame)
  frame.put_be16(header.index)
  frame.put_be32(try_mark)
  frame.extend(payload)
}

fn put_job_number(job: JobNumber, edit frame: List<u8>) {
  frame.put_be32(u32(job / 256))
  frame.push(u8(job % 256))
}

fn start(tag: u8, id: u16, edit frame: List<u8>) {
  frame.clear()
  frame.push(tag)
  frame.put_be16(id)
}

// Returns none if the bytes aren't a frame. Any payload is what follows the header.
pub fn read_header(frame: [u8]) -> Header? {
  claim if result is some(:reply(_)) { frame.size >= reply_header_size }
  claim if result is some(:request(_)) { frame.size >= request_header_size }
  claim if result is some(:job_reply(_, _)) { frame.size >= job_reply_header_size }
  claim if result is some(:job_try(_)) { frame.size >= try_header_size }

  // A try has 38 fixed bits, and a first byte that every older gateway ignores.
  claim if result is some(:job_try(_)) { 12 <= frame[0] < 16 and frame.be32(12) == some(try_mark) }

  id = try frame.be16(1)
  match frame[0] {
    wire.heartbeat_tag if frame.size == heartbeat_size => :heartbeat(id)
    wire.echo_tag if frame.size == heartbeat_size => :echo(id)
    wire.reply_tag => :reply(id)
    wire.job_reply_tag => :job_reply(id, try read_job_number(frame, 3))
    tag if tag >= first_try_tag and frame.be32(12) == try_mark => {
      class = try Class.all.get(tag - first_try_tag)
      job = try read_job_number(frame, 5)
      :job_try(Try { id, class, reply_room: try frame.be16(3), job, index: try frame.be16(10) })
    }
    tag => {
      class = try Class.all.get(Int(tag) - first_request_tag)
      :request(Request { id, class, reply_room: try frame.be16(3) })
    }
  }
}

fn read_job_number(frame: [u8], at: u8) -> JobNumber? {
  256 * Int(try frame.be32(at)) + try frame.get(Int(at) + 4)
}
