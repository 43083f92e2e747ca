// The router's jobs, from when they're handed in until their outcomes are collected.

import bytes { Bytes }
import ./traffic { Class }
import ./wire { JobNumber }

pub const jobs_per_class = 64

pub data Job {
  number: JobNumber,
  class: Class,
  payload: List<u8>,
  reply_room: u16,
  ends_at: Moment,
}

pub type Ending =
  | answered(List<u8>)
  | unsent   // No try was ever written, so the server hasn't seen it and never will.
  | unknown  // The server may have served it, or may yet.

pub data Outcome { number: JobNumber, class: Class, ending: Ending }

pub type Jobs {
  pub readonly next_number: Size = 0,
  pub readonly open: List<Job> = [],       // From the oldest.
  pub readonly ended: List<Outcome> = [],  // From the first to end.
}

pub Jobs is Bytes
Jobs is Equal

pub fn Jobs.new() -> Jobs { Jobs {} }

pub fn Jobs.is_full(self, class: Class) -> Bool {
  @open.count(job => job.class == class) + @ended.count(outcome => outcome.class == class)
    >= jobs_per_class
}

pub fn Jobs.add(
  edit self,
  class: Class,
  payload: [u8],
  reply_room: u16,
  ends_at: Moment,
) -> JobNumber {
  require not @is_full(class)

  number = @next_number
  @open.push(Job { number, class, payload, reply_room, ends_at })
  @next_number = number + 1
  number
}

// Ends the jobs whose lifetimes have run out, from the earliest.
pub fn Jobs.expire(edit self, now: Moment) {
  while @open.find_min_by(job => job.ends_at) is some(at) and @open[at].ends_at <= now {
    @end(at, :unsent)
  }
}

fn Jobs.end(edit self, at: Size, take ending: Ending) {
  Job { number, class, .. } = @open.remove(at)
  @ended.push(Outcome { number, class, ending })
}

pub fn Jobs.collect(edit self) -> Outcome? {
  if @ended.is_empty() { none } else { @ended.remove(0) }
}
