// Prints how a 50 MB allowance carries a bakery through a month of broadband trouble.

import simulation { Network, Tally }
import uplink { Class }
import ./bakery

fn megabytes(bytes: Int) -> Text { (F64(bytes) / 1e6).to_fixed(2) }

fn columns(cells: [Text]) -> Text { cells.map(cell => cell.pad_start(11)).join("") }

// What became of a class's packets between two tallies.
fn outcome(before: Tally, after: Tally) -> Text {
  moved = after.on_cellular - before.on_cellular
  waited = after.waited - before.waited
  if moved + waited == 0 { "." } else { "{moved}/{waited}" }
}

fn print_bill(network: Network) {
  total = network.bill.sum(charge => charge.bytes)
  heartbeats =
    network.bill.sum(charge => if charge.purpose == :heartbeat { charge.bytes } else { 0 })
  Console.print(
    "\nThe carrier billed {total.with_commas()} of {bakery.plan.allowance.with_commas()} bytes."
  )
  Console.print("Heartbeats took {heartbeats.with_commas()} of them.")
  Console.print("{network.tally(:sales).waited.with_noun("sale", "sales")} had to wait.")
}

fn main() {
  Console.print("Each class shows the packets that moved to cellular / that had to wait.\n")
  Console.print(
    "day" + columns(["broadband", "sales", "orders", "office", "bulk", "used MB", "projected"])
  )
  var network = bakery.open()
  for day in 1..=bakery.days {
    before = Class.all.map(class => network.tally(class))
    bakery.run_day(edit network, day)

    var cells: List<Text> = [bakery.trouble_on(day).name]
    for class in Class.all {
      cells.push(outcome(before[Int(class)], network.tally(class)))
    }

    cells.push(megabytes(network.router.used().total()))
    cells.push(megabytes(network.router.projected(network.now)))
    Console.print("{day}".pad_start(3) + columns(cells))
  }

  print_bill(network)
}
