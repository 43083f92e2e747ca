// Drives jobs across the simulated links. Times are from second 0, when the first job is handed
// in.

import ../../simulation { Network, Server }
import ../../uplink { Class, Ending, Settings }
import ./setup { bakery, in_outage, morning }

pub const zero = morning

// It replies with 50 bytes.
pub fn taking(delay: Duration) -> Server { Server { delay, percent_of_room: 25 } }

pub fn open_shop() -> Network {
  var network = Network.new(bakery, zero)
  network.server = taking(0s)
  network
}

// Broadband has been dead for a minute, and the poll of second 0 is about to happen.
pub fn shop_in_outage(settings: Settings = bakery) -> Network {
  var network = in_outage(zero - 1m, 1m - 1us, settings)
  network.server = taking(0s)
  network
}

pub fn run_to(edit network: Network, time: Duration) { network.run(zero + time - network.now) }

pub fn add_job(edit network: Network, class: Class = :sales, lifetime: Duration = 2m) -> Int {
  network.hand_in(class, 800, 200, lifetime)
}

pub fn seconds_of_tries(network: Network, job: Int) -> List<Int> {
  network.tries.filter(sent => sent.job == job).map(sent => (sent.at - zero).seconds())
}

pub fn billed_for_sales(network: Network) -> Int {
  network.bill.sum(charge => if charge.purpose == :traffic(:sales) { charge.bytes } else { 0 })
}

// The ending that the server's one reply to this job would give it.
pub fn own_reply(network: Network, job: Int) -> Ending {
  [serving] =
    network.served.filter(serving => serving.job == job) else panic("it wasn't served once")
  expect serving.reply.size == 50
  :answered(serving.reply)
}

// Expects the next outcome to be this job's, and to come at just this time.
pub fn ending_at(edit network: Network, time: Duration, job: Int) -> Ending {
  run_to(edit network, time - 1us)
  expect network.collect() is none
  run_to(edit network, time)
  outcome = network.collect() else panic("no job has ended")
  expect outcome.number == job
  outcome.ending
}

pub fn is_answered_at(edit network: Network, time: Duration, job: Int) -> Bool {
  ending = ending_at(edit network, time, job)
  ending == own_reply(network, job)
}
