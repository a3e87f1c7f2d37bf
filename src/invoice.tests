import ./problems { Refusal }
import ./samples {
  adjustments, call, delay, detour, even_split, fee, home, invoiced, job, refusal_of, ship, skip,
  stormy, totals, usual_log, work,
}
import ./voyage { Entry }
import ../resettle { Settlement, settle }

fn work_billed(settled: Settlement) -> List<Money> { settled.bills.map(bill => bill.work) }

fn fees(settled: Settlement) -> List<Money> { settled.bills.map(bill => bill.fees) }

fn invoice_of(settled: Settlement) -> SettledInvoice {
  settled.invoice else panic("the voyage has an invoice")
}

fn outcomes(settled: Settlement) -> List<LineOutcome> {
  invoice_of(settled).lines.map(line => line.outcome)
}

const most: Money = Money.units(Int.max_value())

test "without an invoice, the log's cost is billed" {
  settled = settle(invoiced(none))
  expect (settled.cost, settled.invoice) == (2300, none)
  expect totals(settled) == [800, 1500]
  expect adjustments(settled) == [0, 0]
  expect fees(settled) == [0, 0]
  expect settled.bills.map(bill => bill.paid) == [1300, 1000]
}

test "ship lines that come to the log's cost change no bill" {
  expect settle(invoiced([ship(2300)])).bills == settle(invoiced(none)).bills
}

test "an adjustment is divided by each program's sailing" {
  settled = settle(invoiced([ship(2700), ship(-60)]))
  expect (settled.cost, invoice_of(settled).logged) == (2640, 2300)
  expect adjustments(settled) == [120, 220]
  expect totals(settled) == [920, 1720]
  expect settled.bills.map(bill => (bill.due, bill.credit)) == [(0, 380), (720, 0)]
}

test "a negative adjustment can take off all of the sailing, but no work or requested delay" {
  log = usual_log + [delay(:request("tide"), 0, 1000)]

  a_cent_less = settle(invoiced([ship(3299.99)], log))
  expect adjustments(a_cent_less) == [0, -0.01]
  expect totals(a_cent_less) == [1800, 1499.99]

  lowest = settle(invoiced([ship(1600)], log))
  expect adjustments(lowest) == [-600, -1100]
  expect totals(lowest) == [1200, 400]

  expect refusal_of(invoiced([ship(1599.99)], log)) == Refusal { problem: :invoice_too_low }
}

test "if nobody has any sailing, an adjustment goes by the agreed shares" {
  settled = settle(Voyage { ..invoiced([ship(700.01)]), cost_per_mile: 0 })
  expect adjustments(settled) == [50.01, 50]
  expect totals(settled) == [250.01, 450]

  expect refusal_of(Voyage { ..invoiced([ship(599.99)]), cost_per_mile: 0 })
    == Refusal { problem: :invoice_too_low }
}

// Weather calls off a voyage of tide, wave and surf, whose shares are 2, 1 and 1. The only sailing
// is wave's detour of 20.00.
fn called_off(charter: Money) -> Voyage {
  log = [skip("A"), detour("Y", :request("wave")), home]
  Voyage { ..stormy(), log, invoice: [ship(charter)] }
}

test "what an adjustment comes to beyond all of the sailing goes by the agreed shares" {
  settled = settle(called_off(5020))
  expect adjustments(settled) == [2490, 1265, 1245]
  expect totals(settled) == [2490, 1285, 1245]
}

test "a program with no share takes no more of an adjustment than its own sailing" {
  var voyage = called_off(5020)
  voyage.programs[1].share = 0
  expect totals(settle(voyage)) == [3320, 40, 1660]
}

test "a charter that wasn't sailed at all goes by the agreed shares" {
  expect totals(settle(Voyage { ..called_off(5000), log: [skip("A"), home] })) == [2500, 1250, 1250]
}

test "an adjustment goes by the sailing up to the last cent of it, and no further" {
  expect adjustments(settle(called_off(0))) == [0, -20, 0]
  expect adjustments(settle(called_off(30))) == [0, 10, 0]
  expect adjustments(settle(called_off(40))) == [0, 20, 0]
  expect adjustments(settle(called_off(40.01))) == [0.01, 20, 0]
}

test "a refund comes off the sailing that an adjustment is divided by" {
  // Wave is charged 700.00 for its detour and refunded 250.00. Tide only pays for its wait.
  skips: List<Entry> = [skip("A"), skip("B"), skip("C"), skip("Port")]
  log = [detour("X", :request("wave")), delay(:request("tide"), 0, 100)] + skips
  settled = settle(invoiced([ship(100)], log))
  expect settled.bills.map(bill => bill.refund) == [0, 250]
  expect adjustments(settled) == [0, -450]
  expect totals(settled) == [100, 0]
}

test "work lines that match the log change no bill" {
  lines = [ship(1700), work("tide", "A", 200), work("wave", "X", 100), work("wave", "B", 300)]
  expect settle(invoiced(lines)).bills == settle(invoiced(none)).bills
}

test "a work line replaces the logged work, unless it's at a skipped station" {
  lines = [ship(2100), work("tide", "A", 260), work("tide", "C", 400), work("wave", "Port", 40)]
  settled = settle(invoiced(lines))
  expect outcomes(settled) == [:ship, :charged("tide"), :disputed, :charged("wave")]
  expect (invoice_of(settled).total, invoice_of(settled).disputed, settled.cost)
    == (2800, 400, 2400)
  expect adjustments(settled) == [0, 0]
  expect work_billed(settled) == [260, 440]
  expect totals(settled) == [860, 1540]
}

test "a detour to a skipped station lets a line stand only for the program that had work there" {
  log = usual_log[..4] + [detour("C", :request("wave"), job("wave", 50)), home]
  settled = settle(invoiced([ship(2500), work("tide", "C", 400), work("wave", "C", 70)], log))
  expect outcomes(settled) == [:ship, :disputed, :charged("wave")]
  expect (invoice_of(settled).logged, settled.cost) == (2550, 2570)
  expect adjustments(settled) == [0, 0]
  expect totals(settled) == [800, 1770]
}

test "a program's lines at a place replace its work on every visit there, and nobody else's" {
  var log = usual_log
  log.insert(1, detour("A", :weather, job("tide", 30) + job("wave", 7) + job("tide", 5)))
  settled = settle(invoiced([work("tide", "A", 0), ship(2107), work("tide", "A", 90)], log))
  expect work_billed(settled) == [90, 407]
  expect adjustments(settled) == [0, 0]
}

test "work at the start is charged, unless the return there was skipped" {
  lines = [ship(400), work("tide", "Port", 40)]
  one_way = Voyage { ..even_split(["A"], [call("A")]), invoice: lines }
  expect work_billed(settle(one_way)) == [40, 0]
  cut_short = Voyage { ..even_split(["A", "Port"], [call("A"), skip("Port")]), invoice: lines }
  expect outcomes(settle(cut_short)) == [:ship, :disputed]
}

test "a work line needs a known program, and a place that's the start or in the log" {
  (line, problem) = each(
    (work("surf", "C", 1), Problem.unknown_program("surf")),
    (work("tide", "Y", 1), Problem.unknown_place("Y")),
    (work("surf", "Y", 1), Problem.unknown_program("surf")),
  )
  expect refusal_of(invoiced([ship(2300), line])) == Refusal { problem, line: 2 }
}

test "the first wrong line is refused before anything else about the invoice" {
  first = each(fee(most), ship(most), ship(0))
  lines = [first, first, work("tide", "Y", 1), fee(1, 6)]
  expect refusal_of(invoiced(lines)) == Refusal { problem: :unknown_place("Y"), line: 3 }
}

const with_fees: List<Line> = [ship(2300), fee(50.01), fee(80, 2), fee(30.01, 4), fee(0.01, 5)]

test "a fee goes to whoever requested its entry, and the others are added up and shared" {
  settled = settle(invoiced(with_fees))
  expect outcomes(settled) == [:ship, :shared, :charged("wave"), :shared, :shared]
  expect fees(settled) == [40.02, 120.01]
  expect totals(settled) == [840.02, 1620.01]
}

test "a fee for a requested entry is charged even if the entry was a saving" {
  var voyage = invoiced(with_fees)
  voyage.log[3] = skip("C", :request("tide"))
  settled = settle(voyage)
  expect settled.departures[1].outcome == :saving
  expect outcomes(settled)[3] == :charged("tide")
  expect fees(settled) == [55.02, 105.01]
}

test "a fee's entry has to be in the log" {
  number = each(0, 6, -1, Int.min_value(), Int.max_value())
  expect refusal_of(invoiced([ship(2300), fee(1, number)]))
    == Refusal { problem: :unknown_entry(number), line: 2 }
}

test "fees can't make up for ship lines that are too low" {
  expect refusal_of(invoiced([ship(599.99), fee(5000)])) == Refusal { problem: :invoice_too_low }
}

test "an invoice needs a ship line" {
  expect refusal_of(invoiced(each([], [fee(2300)]))) == Refusal { problem: :no_ship_line }
}

test "the log is refused before its invoice" {
  expect refusal_of(invoiced([], usual_log[..4])) == Refusal { problem: :unfinished("Port") }
}

test "the largest invoice that fits is settled, and a cent more is refused" {
  expect totals(settle(invoiced([ship(most)]))).sum() == most
  cent = each(ship(0.01), fee(0.01), fee(0.01, 2), work("tide", "A", 0.01), work("tide", "C", 0.01))
  expect refusal_of(invoiced([ship(most), cent])) == Refusal { problem: :too_large }
}

test "only an invoice's whole total has to fit" {
  lines = [ship(most), ship(most), ship(2300), ship(-most), ship(-most)]
  expect totals(settle(invoiced(lines))) == [800, 1500]
}

test "the lowest invoice that fits is too low, and a cent less is too large" {
  lowest = ship(Money.units(Int.min_value()))
  expect refusal_of(invoiced([lowest])) == Refusal { problem: :invoice_too_low }

  expect refusal_of(invoiced([lowest, ship(-0.01)])) == Refusal { problem: :too_large }
}
