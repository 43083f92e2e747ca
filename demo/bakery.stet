// A bad January at a bakery, a minute at a time.

import simulation { Conditions, Network, dead }
import uplink { Class, Plan, Settings }

pub const plan = Plan { allowance: 50_000_000, reserve: 10_000_000 }
pub const new_year = Moment.from_seconds(1_798_761_600)

// The story stops on the 30th, while the router still has January's count.
pub const days = 30

pub type Trouble = fine | bouncing | lossy | cable_cut

pub table trouble_on(day: Int) -> Trouble {
  4       => :bouncing
  9       => :lossy
  14..=26 => :cable_cut
  else    => :fine
}

pub fn open() -> Network { Network.new(Settings { plan }, new_year) }

// The shop is open from six to six. Packets that are told to wait aren't offered again.
pub fn run_day(edit network: Network, day: Int) {
  for minute in 0..24 * 60 {
    is_open = 6 * 60 <= minute < 18 * 60
    network.broadband = match trouble_on(day) {
      :bouncing if is_open and minute % 5 == 0 => dead
      :lossy if is_open => Conditions { loss: 0.3 }
      :cable_cut => dead
      :fine | :bouncing | :lossy => Conditions {}
    }

    network.run(30s)
    if is_open { offer(edit network, :sales, 1, 600, 400) }
    if minute % 5 == 0 { offer(edit network, :orders, 1, 200, 1200) }
    if is_open { offer(edit network, :office, 6, 300, 1300) }
    offer(edit network, :bulk, 10, 1300, 0)
    network.run(30s)
  }
}

fn offer(edit network: Network, class: Class, count: Int, size: Size, reply_room: Size) {
  for _ in 0..count { _ = network.offer(class, size, reply_room) }
}
