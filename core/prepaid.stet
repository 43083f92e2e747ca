// Remembers which answers have been paid for, so that each is counted once, at its real size.
//
// An answer that never arrives stays counted in full, since the carrier may have billed it.

import ./meter { Account, Meter }
import ./timing { round_trip_limit }

const id_count = 1 << 16

// A frame_size of 0 means that no answer is expected.
type Entry { frame_size: u16 = 0, account: Account = :other, is_carried: Bool = false }

// There's an entry for every id, so no amount of other traffic can leave a sale without one.
pub type Prepaid { entries: List<Entry> } where entries.size == id_count

pub fn Prepaid.new() -> Prepaid { Prepaid { entries: List.filled(id_count, Entry {}) } }

// Records that an answer of up to frame_size bytes has just been paid for. If it might be sent
// after the month has ended, the next month has to have room for it too.
pub fn Prepaid.open(
  edit self,
  edit meter: Meter,
  id: u16,
  account: Account,
  frame_size: u16,
  now: Moment,
) {
  require frame_size > 0

  is_carried = now + round_trip_limit >= meter.month.end
  if is_carried { meter.carry(account, meter.plan.cost(frame_size)) }
  @entries[id] = Entry { frame_size, account, is_carried }
}

// Gives back the room that an answer didn't use. Returns false if it hadn't been paid for.
pub fn Prepaid.settle(edit self, edit meter: Meter, id: u16, frame_size: Size) -> Bool {
  claim if not result { meter == old meter }

  entry = @entries[id]
  if entry.frame_size == 0 or frame_size > entry.frame_size { return false }
  meter.refund(entry.account, entry.frame_size - frame_size)
  if entry.is_carried {
    meter.cancel_carry(entry.account, meter.plan.cost(entry.frame_size))
  }

  @entries[id] = Entry {}
  true
}

// Keeps only the answers that the new month has paid for, since no others can be refunded from it.
pub fn Prepaid.start_month(edit self) {
  for edit entry in @entries {
    entry = if entry.is_carried { Entry { ..entry, is_carried: false } } else { Entry {} }
  }
}
