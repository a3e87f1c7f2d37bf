import ./problems { Refusal }
import ./samples { call, delay, detour, even_split, fee, home, job, ship, skip }
import ./voyage { Entry }
import ../resettle { Settlement, settle }

const usual_log: List<Entry> = [
  call("A", job("tide", 200)),
  detour("X", :request("wave"), job("wave", 100)),
  call("B", job("wave", 300)),
  skip("C"),
  home,
]

// By the usual log alone, the ship's cost is 2,300.00. Tide's bill is 800.00, of which 600.00 is
// sailing, and wave's is 1,500.00, of which 1,100.00 is sailing.
fn invoiced(take invoice: List<Line>?, take log: List<Entry> = usual_log) -> Voyage {
  var voyage = even_split(["A", "B", "C", "Port"], log)
  voyage.stops[0].work = job("tide", 200)
  voyage.stops[1].work = job("wave", 300)
  voyage.stops[2].work = job("tide", 400)
  Voyage { ..voyage, invoice }
}

fn totals(settled: Settlement) -> List<Money> { settled.bills.map(bill => bill.total) }

fn adjustments(settled: Settlement) -> List<Money> { settled.bills.map(bill => bill.adjustment) }

fn fees(settled: Settlement) -> List<Money> { settled.bills.map(bill => bill.fees) }

fn invoice_of(settled: Settlement) -> SettledInvoice {
  settled.invoice else panic("the voyage has an invoice")
}

fn outcomes(settled: Settlement) -> List<LineOutcome> {
  invoice_of(settled).lines.map(line => line.outcome)
}

const most: Money = Money.units(Int.max_value())

test "without an invoice, the log's cost is billed" {
  settled = settle(invoiced(none))
  expect (settled.cost, settled.invoice) == (2300, none)
  expect totals(settled) == [800, 1500]
  expect adjustments(settled) == [0, 0]
  expect fees(settled) == [0, 0]
  expect settled.bills.map(bill => bill.paid) == [1300, 1000]
}

test "ship lines that come to the log's cost change no bill" {
  expect settle(invoiced([ship(2300)])).bills == settle(invoiced(none)).bills
}

test "an adjustment is divided by each program's sailing" {
  settled = settle(invoiced([ship(2700), ship(-60)]))
  expect (settled.cost, invoice_of(settled).logged) == (2640, 2300)
  expect adjustments(settled) == [120, 220]
  expect totals(settled) == [920, 1720]
  expect settled.bills.map(bill => (bill.due, bill.credit)) == [(0, 380), (720, 0)]
}

test "a negative adjustment can take off all of the sailing, but no work or requested delay" {
  log = usual_log + [delay(:request("tide"), 0, 1000)]

  a_cent_less = settle(invoiced([ship(3299.99)], log))
  expect adjustments(a_cent_less) == [0, -0.01]
  expect totals(a_cent_less) == [1800, 1499.99]

  lowest = settle(invoiced([ship(1600)], log))
  expect adjustments(lowest) == [-600, -1100]
  expect totals(lowest) == [1200, 400]

  expect settle(invoiced([ship(1599.99)], log)) fails Refusal {
    problem: :invoice_too_low,
    entry: none,
    line: none,
  }
}

test "if nobody has any sailing, an adjustment goes by the agreed shares" {
  settled = settle(Voyage { ..invoiced([ship(700.01)]), cost_per_mile: 0 })
  expect adjustments(settled) == [50.01, 50]
  expect totals(settled) == [250.01, 450]

  expect settle(Voyage { ..invoiced([ship(599.99)]), cost_per_mile: 0 }) fails Refusal {
    problem: :invoice_too_low,
    entry: none,
    line: none,
  }
}

test "a refund comes off the sailing that an adjustment is divided by" {
  // Wave is charged 700.00 for its detour and refunded 250.00. Tide only pays for its wait.
  skips: List<Entry> = [skip("A"), skip("B"), skip("C"), skip("Port")]
  log = [detour("X", :request("wave")), delay(:request("tide"), 0, 100)] + skips
  settled = settle(invoiced([ship(100)], log))
  expect settled.bills.map(bill => bill.refund) == [0, 250]
  expect adjustments(settled) == [0, -450]
  expect totals(settled) == [100, 0]
}

const with_fees: List<Line> = [ship(2300), fee(50.01), fee(80, 2), fee(30.01, 4), fee(0.01, 5)]

test "a fee goes to whoever requested its entry, and the others are added up and shared" {
  settled = settle(invoiced(with_fees))
  expect outcomes(settled) == [:ship, :shared, :charged("wave"), :shared, :shared]
  expect fees(settled) == [40.02, 120.01]
  expect totals(settled) == [840.02, 1620.01]
}

test "a fee for a requested entry is charged even if the entry was a saving" {
  var voyage = invoiced(with_fees)
  voyage.log[3] = skip("C", :request("tide"))
  settled = settle(voyage)
  expect settled.departures[1].outcome == :saving
  expect outcomes(settled)[3] == :charged("tide")
  expect fees(settled) == [55.02, 105.01]
}

test "a fee's entry has to be in the log" {
  number = each(0, 6, -1, Int.min_value(), Int.max_value())
  expect settle(invoiced([ship(2300), fee(1, number)])) fails Refusal {
    problem: :unknown_entry(number),
    entry: none,
    line: 2,
  }
}

test "fees can't make up for ship lines that are too low" {
  expect settle(invoiced([ship(599.99), fee(5000)])) fails Refusal {
    problem: :invoice_too_low,
    entry: none,
    line: none,
  }
}

test "an invoice needs a ship line" {
  expect settle(invoiced(each([], [fee(2300)]))) fails Refusal {
    problem: :no_ship_line,
    entry: none,
    line: none,
  }
}

test "the log is refused before its invoice" {
  expect settle(invoiced([], usual_log[..4])) fails Refusal {
    problem: :unfinished("Port"),
    entry: none,
    line: none,
  }
}

test "the largest invoice that fits is settled, and a cent more is refused" {
  expect totals(settle(invoiced([ship(most)]))).sum() == most
  expect settle(invoiced([ship(most), each(ship(0.01), fee(0.01), fee(0.01, 2))])) fails Refusal {
    problem: :too_large,
    entry: none,
    line: none,
  }
}

test "only an invoice's whole total has to fit" {
  lines = [ship(most), ship(most), ship(2300), ship(-most), ship(-most)]
  expect totals(settle(invoiced(lines))) == [800, 1500]
}

test "the lowest invoice that fits is too low, and a cent less is too large" {
  lowest = ship(Money.units(Int.min_value()))
  expect settle(invoiced([lowest])) fails Refusal {
    problem: :invoice_too_low,
    entry: none,
    line: none,
  }

  expect settle(invoiced([lowest, ship(-0.01)])) fails Refusal {
    problem: :too_large,
    entry: none,
    line: none,
  }
}
