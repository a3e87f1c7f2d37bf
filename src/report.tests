// Reads the figures back from the printed report, as someone who checks a bill would.
import ./caps_model { Grant, with_caps }
import ./problems { Refusal }
import ./samples { capped, circuit_with, delay, even_split, fee, ship, stormy, with_detour }
import ./trips { Trip }
import ./voyage { ShipLine }
import ../resettle { settle }

type Row = List<Text>

// Cells are two or more spaces apart.
fn rows_of(table: Str) -> List<Row> {
  table.lines().map(
    line => line.split_text("  ").map(cell => Text(cell.trim())).filter(cell => not cell.is_empty())
  )
}

fn figure(cell: Str) -> Money {
  Money.read(cell.replace(",", "")) else panic("it's a number")
}

data Table { headings: Row, rows: List<Row> }

fn table_of(section: Str) -> Table {
  var rows = rows_of(section)
  headings = rows.remove(0)
  expect rows.all(row => row.size == headings.size)
  Table { headings, rows }
}

fn Table.cells(self, heading: Str) -> List<Text> {
  column = @headings.find(heading) else panic("the table has that column")
  @rows.map(row => row[column])
}

// A column that isn't printed counts as 0.00.
fn Table.figures(self, heading: Str) -> List<Money> {
  if @headings.has(heading) {
    @cells(heading).map(cell => figure(cell))
  } else {
    List.filled(@rows.size, Money(0))
  }
}

fn Table.total(self, heading: Str) -> Money { @figures(heading).sum() }

// Reads a section in which each line has a label and an amount.
fn summary_of(section: Str) -> Map<Text, Money> {
  Map.of(rows_of(section), row => {
    [label, cell] = row else panic("the line has two cells")
    (label, figure(cell))
  })
}

// The sections of a report, in their order.
data Printed {
  departures: Table?,
  invoice: (Table, Map<Text, Money>)?,  // its lines, and their totals
  costs: Map<Text, Money>,
  bills: Table,
  ending: Text?,
}

fn printed(voyage: Voyage) -> Printed {
  settled = settle(voyage)
  var sections = report(settled, voyage).split_text("\n\n").map(section => Text(section))
  departures = if settled.departures.is_empty() { none } else { table_of(sections.remove(0)) }
  invoice = if voyage.invoice is none {
    none
  } else {
    (table_of(sections.remove(0)), summary_of(sections.remove(0)))
  }

  costs = summary_of(sections.remove(0))
  bills = table_of(sections.remove(0))
  ending = sections.pop()
  expect sections.is_empty()
  Printed { departures, invoice, costs, bills, ending }
}

fn expect_departures(listed: Table, departures: [Departure]) {
  expect listed.headings == ["Entry", "Departure", "Miles", "Amount", "Settled as"]
  expect listed.cells("Entry") == departures.map(departure => "{departure.entry}")
  expect listed.cells("Miles").map(cell => cell.replace(",", ""))
    == departures.map(departure => "{departure.miles}")
  expect listed.figures("Amount") == departures.map(departure => departure.amount)
}

fn expect_invoice(lines: Table, summary: Map<Text, Money>, bills: Table, invoice: SettledInvoice) {
  expect lines.headings == ["Line", "Item", "Amount", "Settled as"]
  expect lines.cells("Line") == invoice.lines.map(line => "{line.line}")
  expect lines.figures("Amount") == invoice.lines.map(line => line.amount)
  expect lines.cells("Settled as").map(cell => cell == "disputed")
    == invoice.lines.map(line => line.outcome is :disputed)

  // The bills add up to the undisputed lines.
  total = lines.total("Amount")
  disputed =
    Table { ..lines, rows: lines.rows.filter(row => row.last() == "disputed") }.total("Amount")
  expect summary.keys() == ["Invoice's total", "Disputed", "Log's cost"]
  expect summary.values() == [total, disputed, invoice.logged]
  expect bills.total("Final bill") == total - disputed
}

fn expect_bills(listed: Table, bills: [Bill], voyage: Voyage) {
  var parts: Row = ["Shared", "Requested", "Refund", "Work"]
  if voyage.invoice is not none { parts.extend(["Adjustment", "Fees"]) }
  if voyage.programs.any(program => program.cap is not none) { parts.push("Transfer") }
  expect listed.headings == ["Program"] + parts + ["Final bill", "Paid", "Due", "Credit"]
  expect listed.cells("Program") == bills.map(bill => bill.program)
  expect listed.total("Transfer") == 0

  for at, bill in bills {
    row = Table { ..listed, rows: [listed.rows[at]] }
    expect parts.sum(part => row.total(part)) == row.total("Final bill")
    expect row.total("Paid") + row.total("Due") - row.total("Credit") == row.total("Final bill")
  }

  expect listed.figures("Shared") == bills.map(bill => bill.shared)
  expect listed.figures("Requested") == bills.map(bill => bill.requested)
  expect listed.figures("Refund") == bills.map(bill => -bill.refund)
  expect listed.figures("Work") == bills.map(bill => bill.work)
  expect listed.figures("Adjustment") == bills.map(bill => bill.adjustment)
  expect listed.figures("Fees") == bills.map(bill => bill.fees)
  expect listed.figures("Transfer") == bills.map(bill => bill.transfer)
  expect listed.figures("Paid") == bills.map(bill => bill.paid)
  expect listed.figures("Due") == bills.map(bill => bill.due)
  expect listed.figures("Credit") == bills.map(bill => bill.credit)
}

fn expect_costs(costs: Map<Text, Money>, bills: Table, settled: Settlement) {
  expect costs.has("Savings refunded") == (settled.refund > 0)
  refunded = costs.get("Savings refunded") else 0
  has_invoice = settled.invoice is not none
  expect (costs.has("Adjustment"), costs.has("Fees")) == (has_invoice, has_invoice)
  (adjustment, fees) = (costs.get("Adjustment") else 0, costs.get("Fees") else 0)

  // The table adds up from top to bottom.
  expect costs["Planned sailing"] + costs["Weather losses"] + costs["Savings"] + refunded
    == costs["Shared by all"]
  expect costs["Shared by all"]
      + costs["Requested, less refunds"]
      + costs["Work"]
      + adjustment
      + fees
    == costs["Ship's cost"]

  // Its lines are the totals of the bills' columns.
  expect costs["Shared by all"] == bills.total("Shared")
  expect costs["Requested, less refunds"] == bills.total("Requested") + bills.total("Refund")
  expect refunded == -bills.total("Refund")
  expect costs["Work"] == bills.total("Work")
  expect (adjustment, fees) == (bills.total("Adjustment"), bills.total("Fees"))
  expect costs["Ship's cost"] == bills.total("Final bill")

  expect (
    costs["Planned sailing"],
    costs["Weather losses"],
    -costs["Savings"],
    costs["Ship's cost"],
  ) == (settled.planned, settled.weather, settled.savings, settled.cost)
}

test "the printed figures are the settlement's, and add up" (trip: Trip, grants: [Grant; 3]) {
  voyage = each(trip.without_invoice(), trip.with_invoice(), with_caps(trip, grants))
  settled = settle(voyage) catch Refusal { problem: :nobody_takes_cuts, .. } { return }
  page = printed(voyage)
  if page.departures is some(listed) { expect_departures(listed, settled.departures) }
  if page.invoice is some((lines, summary)) {
    expect_invoice(lines, summary, page.bills, settled.invoice else panic("the voyage has one"))
  }

  expect_costs(page.costs, page.bills, settled)
  expect_bills(page.bills, settled.bills, voyage)
  expect (page.ending is not none) == settled.bills.any(bill => bill.over_cap > 0)
}

test "the report ends by naming each bill that's over its cap, and no other" (
  trip: Trip,
  grants: [Grant; 3],
) {
  voyage = with_caps(trip, grants)
  settled = settle(voyage) catch Refusal { problem: :nobody_takes_cuts, .. } { return }
  var expected = ""
  for at, bill in settled.bills {
    if voyage.programs[at].cap is some(cap) and bill.total > cap {
      expected.add("{bill.program} is {bill.total - cap} over its cap of {cap}\n")
    }
  }

  ending = printed(voyage).ending.map(lines => lines.replace(",", ""))
  expect ending == if expected.is_empty() { none } else { expected }
}

test "each bill that's over its cap has one line, whatever its program's name" {
  var voyage = Voyage { ..with_detour(capped(tide: 1000, surf: 0)), invoice: [ship(3300), fee(40)] }
  voyage.programs[2].name = "surf\nwave"
  expect printed(voyage).ending
    == "tide is 1,500.00 over its cap of 1,000.00\nsurf\u{fffd}wave is 10.00 over its cap of 0.00\n"
}

test "any cap adds a column of transfers, even if nothing is cut" {
  without_caps = printed(stormy()).bills
  expect not without_caps.headings.has("Transfer")

  bills = printed(each(capped(tide: 1000), capped(tide: 5000), capped(surf: 400))).bills
  expect bills.cells("Transfer") == ["0.00", "0.00", "0.00"]
  expect bills.headings.join(", ")
    == without_caps.headings.join(", ").replace("Work", "Work, Transfer")
  for heading in without_caps.headings {
    expect bills.cells(heading) == without_caps.cells(heading)
  }
}

test "with an invoice, the transfers come between the fees and the final bills" {
  bills = printed(Voyage { ..capped(tide: 900), invoice: [ship(2200), fee(40)] }).bills
  expect bills.headings.join(", ").contains("Fees, Transfer, Final bill")
  expect bills.cells("Fees") == ["20.00", "10.00", "10.00"]
  expect bills.cells("Transfer") == ["-320.00", "160.00", "160.00"]
  expect bills.cells("Final bill") == ["900.00", "670.00", "670.00"]
}

test "the operator's words can't add a row to the report" {
  line = ShipLine { item: "Fuel\n2  Credit", amount: 5 }
  voyage = Voyage { ..even_split([], []), invoice: [:ship(line)] }
  expect rows_of(report(settle(voyage), voyage))[1..3]
    == [["1", "Fuel\u{fffd}2", "Credit", "5.00", "ship"], []]
}

test "the largest and the lowest line are printed in full" {
  (most, least) = (ship(Money.units(Int.max_value())), ship(Money.units(Int.min_value())))
  voyage = Voyage { ..even_split([], []), invoice: [most, least, most, ship(0.01)] }
  rows = rows_of(report(settle(voyage), voyage))
  expect rows[2] == ["2", "Charter", "-92,233,720,368,547,758.08", "ship"]
  for name in ["Invoice's total", "Adjustment", "Ship's cost"] {
    expect rows.has([name, "92,233,720,368,547,758.07"])
  }
}

test "the largest figures are printed in full" {
  most = Int.max_value()
  var voyage = circuit_with([delay(:request("wave"), most, 0)])
  voyage.stops = []
  voyage.cost_per_mile = 0.01
  voyage.programs[0].paid = Money.units(most)

  largest = "92,233,720,368,547,758.07"
  rows = rows_of(report(settle(voyage), voyage))
  expect rows[1]
    == ["1", "delay (for wave)", "9,223,372,036,854,775,807", largest, "charge to wave"]
  expect rows.has(["Ship's cost", largest])
  expect rows.has(["tide", "0.00", "0.00", "0.00", "0.00", "0.00", largest, "0.00", largest])
  expect rows.has(["wave", "0.00", largest, "0.00", "0.00", largest, "0.00", largest, "0.00"])
}
