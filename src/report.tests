// Reads the figures back from the printed report, as someone who checks a bill would.
import ./caps_model { Grant, with_caps }
import ./problems { Refusal }
import ./samples { capped, circuit_with, delay, even_split, fee, ship, stormy, with_detour }
import ./trips { Trip }
import ./voyage { ShipLine }
import ../resettle { settle }

type Row = List<Text>

// Cells are two or more spaces apart.
fn rows_of(table: Str) -> List<Row> {
  table.lines().map(
    line => line.split_text("  ").map(cell => Text(cell.trim())).filter(cell => not cell.is_empty())
  )
}

fn figure(cell: Str) -> Money {
  Money.read(cell.replace(",", "")) else panic("it's a number")
}

fn column_total(rows: [Row], column: Size) -> Money { rows.sum(row => figure(row[column])) }

fn expect_departures(table: Str, departures: [Departure]) {
  rows = rows_of(table)[1..]
  expect rows.map(row => (row[0], row[2].replace(",", ""), figure(row[3])))
    == departures.map(departure => ("{departure.entry}", "{departure.miles}", departure.amount))
}

fn expect_bills(rows: [Row], bills: [Bill], has_invoice: Bool, has_caps: Bool = false) {
  expect rows.map(row => row[0]) == bills.map(bill => bill.program)
  for at, row in rows {
    var figures = row[1..].map(cell => figure(cell))
    (adjustment, fees) = if has_invoice { (figures.remove(4), figures.remove(4)) } else { (0, 0) }
    transfer = if has_caps { figures.remove(4) } else { 0 }
    [shared, requested, refund, work, total, paid, due, credit] =
      figures else panic("a bill has eight other figures")
    expect shared + requested + refund + work + adjustment + fees + transfer == total
    expect paid + due - credit == total

    bill = bills[at]
    expect (shared, requested, -refund, work)
      == (bill.shared, bill.requested, bill.refund, bill.work)
    expect (adjustment, fees, transfer) == (bill.adjustment, bill.fees, bill.transfer)
    expect (paid, due, credit) == (bill.paid, bill.due, bill.credit)
  }
}

fn expect_costs(table: Str, bills: [Row], settled: Settlement) {
  costs = Map.of(rows_of(table), row => (row[0], figure(row[1])))
  expect costs.has("Savings refunded") == (settled.refund > 0)
  refunded = costs.get("Savings refunded") else 0
  has_invoice = settled.invoice is not none
  expect (costs.has("Adjustment"), costs.has("Fees")) == (has_invoice, has_invoice)
  (adjustment, fees) = (costs.get("Adjustment") else 0, costs.get("Fees") else 0)

  // The table adds up from top to bottom.
  expect costs["Planned sailing"] + costs["Weather losses"] + costs["Savings"] + refunded
    == costs["Shared by all"]
  expect costs["Shared by all"]
      + costs["Requested, less refunds"]
      + costs["Work"]
      + adjustment
      + fees
    == costs["Ship's cost"]

  // Its lines are the totals of the bills' columns.
  expect costs["Shared by all"] == column_total(bills, 1)
  expect costs["Requested, less refunds"] == column_total(bills, 2) + column_total(bills, 3)
  expect refunded == -column_total(bills, 3)
  expect costs["Work"] == column_total(bills, 4)
  if has_invoice {
    expect (adjustment, fees) == (column_total(bills, 5), column_total(bills, 6))
  }

  expect costs["Ship's cost"] == column_total(bills, if has_invoice { 7 } else { 5 })

  expect (costs["Planned sailing"], costs["Weather losses"], -costs["Savings"])
    == (settled.planned, settled.weather, settled.savings)
}

test "the printed figures are the settlement's, and add up" (trip: Trip) {
  voyage = trip.without_invoice()
  settled = settle(voyage)
  printed = report(settled, voyage)
  tables = printed.split_text("\n\n").list()
  expect tables.size == if settled.departures.is_empty() { 2 } else { 3 }

  if tables.size == 3 { expect_departures(tables[0], settled.departures) }
  bills = rows_of(tables[tables.size - 1])[1..]
  expect_bills(bills, settled.bills, has_invoice: false)
  expect_costs(tables[tables.size - 2], bills, settled)
}

test "with an invoice, the printed bills add up to its undisputed lines" (trip: Trip) {
  voyage = trip.with_invoice()
  settled = settle(voyage)
  invoice = settled.invoice else panic("the voyage has an invoice")
  printed = report(settled, voyage)
  tables = printed.split_text("\n\n").list()
  expect tables.size == if settled.departures.is_empty() { 4 } else { 5 }

  if tables.size == 5 { expect_departures(tables[0], settled.departures) }
  bills = rows_of(tables[tables.size - 1])[1..]
  expect_bills(bills, settled.bills, has_invoice: true)
  expect_costs(tables[tables.size - 2], bills, settled)

  lines = rows_of(tables[tables.size - 4])[1..]
  expect lines.map(row => (row[0], figure(row[2]), row[3] == "disputed"))
    == invoice.lines.map(line => ("{line.line}", line.amount, line.outcome is :disputed))
  disputed = column_total(lines.filter(row => row[3] == "disputed"), 2)
  expect rows_of(tables[tables.size - 3]).map(row => figure(row[1]))
    == [column_total(lines, 2), disputed, invoice.logged]
  expect column_total(bills, 7) == column_total(lines, 2) - disputed
}

test "with caps, the printed bills add up, and the transfers cancel out" (
  trip: Trip,
  grants: [Grant; 3],
) {
  voyage = with_caps(trip, grants)
  settled = settle(voyage) catch Refusal { problem: :nobody_takes_cuts, .. } { return }
  has_caps = grants.any(grant => grant is not :open)
  rows = printed_bills(voyage)
  expect_bills(rows[1..], settled.bills, has_invoice: trip.has_invoice, has_caps)

  final = rows[0].find("Final bill") else panic("the bills have that column")
  expect column_total(rows[1..], final) == settled.cost
  expect (rows[0][final - 1] == "Transfer") == has_caps
  if has_caps { expect column_total(rows[1..], final - 1) == 0 }
}

// The table of bills, and all that's printed after it.
fn printed_ending(voyage: Voyage) -> (Text, Text?) {
  printed = report(settle(voyage), voyage)
  (_, after_cost) = printed.cut_text("Ship's cost")
  (_, bills) = (after_cost else panic("the report has that line")).cut_text("\n\n")
  (table, rest) = (bills else panic("the bills come next")).cut_text("\n\n")
  (table, rest)
}

fn printed_bills(voyage: Voyage) -> List<Row> { rows_of(printed_ending(voyage).0) }

test "the report ends by naming each bill that's over its cap, and no other" (
  trip: Trip,
  grants: [Grant; 3],
) {
  voyage = with_caps(trip, grants)
  settled = settle(voyage) catch Refusal { problem: :nobody_takes_cuts, .. } { return }
  var expected = ""
  for at, bill in settled.bills {
    if voyage.programs[at].cap is some(cap) and bill.total > cap {
      expected.add("{bill.program} is {bill.total - cap} over its cap of {cap}\n")
    }
  }

  ending = printed_ending(voyage).1.map(lines => lines.replace(",", ""))
  expect ending == if expected.is_empty() { none } else { expected }
}

test "each bill that's over its cap has one line, whatever its program's name" {
  var voyage = Voyage { ..with_detour(capped(tide: 1000, surf: 0)), invoice: [ship(3300), fee(40)] }
  voyage.programs[2].name = "surf\nwave"
  expect printed_ending(voyage).1
    == "tide is 1,500.00 over its cap of 1,000.00\nsurf\u{fffd}wave is 10.00 over its cap of 0.00\n"
}

test "any cap adds a column of transfers, even if nothing is cut" {
  without_caps = printed_bills(stormy())
  expect not without_caps[0].has("Transfer")

  var rows = printed_bills(each(capped(tide: 1000), capped(tide: 5000), capped(surf: 400)))
  expect rows.map(row => row[5]) == ["Transfer", "0.00", "0.00", "0.00"]
  for edit row in rows { _ = row.remove(5) }
  expect rows == without_caps
}

test "with an invoice, the transfers come between the fees and the final bills" {
  rows = printed_bills(Voyage { ..capped(tide: 900), invoice: [ship(2200), fee(40)] })
  expect rows.map(row => copy row[6..9]) == [
    ["Fees", "Transfer", "Final bill"],
    ["20.00", "-320.00", "900.00"],
    ["10.00", "160.00", "670.00"],
    ["10.00", "160.00", "670.00"],
  ]
}

test "the operator's words can't add a row to the report" {
  line = ShipLine { item: "Fuel\n2  Credit", amount: 5 }
  voyage = Voyage { ..even_split([], []), invoice: [:ship(line)] }
  expect rows_of(report(settle(voyage), voyage))[1..3]
    == [["1", "Fuel\u{fffd}2", "Credit", "5.00", "ship"], []]
}

test "the largest and the lowest line are printed in full" {
  (most, least) = (ship(Money.units(Int.max_value())), ship(Money.units(Int.min_value())))
  voyage = Voyage { ..even_split([], []), invoice: [most, least, most, ship(0.01)] }
  rows = rows_of(report(settle(voyage), voyage))
  expect rows[2] == ["2", "Charter", "-92,233,720,368,547,758.08", "ship"]
  for name in ["Invoice's total", "Adjustment", "Ship's cost"] {
    expect rows.has([name, "92,233,720,368,547,758.07"])
  }
}

test "the largest figures are printed in full" {
  most = Int.max_value()
  var voyage = circuit_with([delay(:request("wave"), most, 0)])
  voyage.stops = []
  voyage.cost_per_mile = 0.01
  voyage.programs[0].paid = Money.units(most)

  largest = "92,233,720,368,547,758.07"
  rows = rows_of(report(settle(voyage), voyage))
  expect rows[1]
    == ["1", "delay (for wave)", "9,223,372,036,854,775,807", largest, "charge to wave"]
  expect rows.has(["Ship's cost", largest])
  expect rows.has(["tide", "0.00", "0.00", "0.00", "0.00", "0.00", largest, "0.00", largest])
  expect rows.has(["wave", "0.00", largest, "0.00", "0.00", largest, "0.00", largest, "0.00"])
}
