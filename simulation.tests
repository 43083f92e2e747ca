import ./tests/helpers/setup { bakery, in_outage, morning }
import ./uplink { Plan, Usage }

test "a sale crosses either link, and the count matches the carrier's bill to the byte" {
  var network = Network.new(bakery, morning)
  expect network.offer(:sales, 300, 400) == :transmit(:broadband)
  network.broadband = dead
  network.run(5s)
  expect network.offer(:sales, 300, 400) == :transmit(:cellular)
  network.run(5s)
  expect network.tally(:sales) == Tally { on_broadband: 1, on_cellular: 1, answered: 1 }
  expect network.bill.map(charge => charge.bytes) == [31, 31, 333, 331]
  expect network.router.used().total() == 726
}

test "a slow server's reply is billed when it's sent, unless it took a minute" {
  var network = in_outage(morning, 5s)
  for delay in [59s, 60s] {
    network.server = Server { delay }
    expect network.offer(:sales, 300, 400) == :transmit(:cellular)
    network.run(2m)
  }

  sales = network.bill.filter(charge => charge.purpose == :traffic(:sales))
  expect sales.map(charge => charge.at - morning) == [5s, 64_060ms, 125s]
  expect network.tally(:sales).answered == 1
}

test "the bill says when each datagram arrives, even one that's lost" {
  var network = in_outage(morning, 5s)
  for loss in [0.0, 1.0] {
    network.cellular = Conditions { delay: 1s, loss }
    expect network.offer(:sales, 300, 400) == :transmit(:cellular)
    network.run(3s)
  }

  sales = network.bill.filter(charge => charge.purpose == :traffic(:sales))
  expect sales.map(charge => charge.at - morning) == [5s, 6s, 8s]
  expect sales.map(charge => charge.arrives_at - morning) == [6s, 7s, 9s]
}

test "a power cut loses the refunds and the strays since the last transmission, and no more" {
  var network = in_outage(morning, 5s)
  network.scan(10)
  expect network.offer(:sales, 300, 400) == :transmit(:cellular)
  network.run(1s)
  network.scan(20)
  network.cut_power(1h)
  expect network.bill.map(charge => charge.bytes) == [31, 31, 38, 333, 331, 48]
  expect network.bill.filter(charge => charge.is_missed).map(charge => charge.bytes) == [48]
  expect network.router.used() == Usage { heartbeats: 62, stray: 38, sales: 333 + 431 }
}

test "a reboot keeps the penalty, and a power cut forgets it if nothing has been saved since" {
  var network = in_outage(morning, 10s, Settings { plan: Plan { allowance: 1000, reserve: 1000 } })
  if each(true, false) {
    network.reboot_router()
    expect network.router.penalty() == 1000
  } else {
    network.cut_power(1s)
    expect network.router.penalty() == 0
  }
}

test "a line that's slow or lossy is as sick as a dead one" {
  var network = Network.new(bakery, morning)
  network.broadband = each(Conditions { delay: 600ms }, Conditions { loss: 0.3 })
  network.run(1m)
  expect network.router.active_link() == :cellular
}

test "a line that loses a packet now and then is kept" {
  var network = Network.new(bakery, morning)
  network.broadband = Conditions { loss: 0.005, jitter: 100ms }
  for _ in 0..60 {
    network.run(1m)
    expect network.router.penalty() == 0
  }
}

test "a line that bounces twenty times moves the traffic only twice" {
  var network = Network.new(bakery, morning), links: List<Link> = [:broadband]
  for second in 0..3000 {
    network.broadband = if second < 1200 and second % 60 < 10 { dead } else { Conditions {} }
    network.run(1s)
    links.push(network.router.active_link())
  }

  links.dedup()
  expect links == [:broadband, :cellular, :broadband]
}

test "sales stay off a line that keeps failing, even with cellular dead or spent" {
  is_spent = each(true, false)
  settings = if is_spent { Settings { plan: Plan { allowance: 0, reserve: 0 } } } else { bakery }
  var network = Network.new(settings, morning)
  if not is_spent { network.cellular = dead }
  for _ in 0..60 {
    network.broadband = dead
    network.run(5s)
    network.broadband = Conditions {}
    network.run(55s)
    expect network.router.is_healthy(:broadband)
    expect network.offer(:sales, 300, 400) != :transmit(:broadband)
  }
}
