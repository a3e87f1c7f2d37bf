// Reads the figures back from the printed report, as someone who checks a bill would.
import ./model { Plan, Step, model_of }
import ./samples { circuit_with, delay }
import ../resettle { settle }

type Row = List<Text>

// Cells are two or more spaces apart.
fn rows_of(table: Str) -> List<Row> {
  table.lines().map(
    line => line.split_text("  ").map(cell => Text(cell.trim())).filter(cell => not cell.is_empty())
  )
}

fn figure(cell: Str) -> Money {
  Money.read(cell.replace(",", "")) else panic("it's a number")
}

fn column_total(rows: [Row], column: Size) -> Money { rows.sum(row => figure(row[column])) }

fn expect_departures(table: Str, departures: [Departure]) {
  rows = rows_of(table)[1..]
  expect rows.map(row => (row[0], row[2].replace(",", ""), figure(row[3])))
    == departures.map(departure => ("{departure.entry}", "{departure.miles}", departure.amount))
}

fn expect_bills(rows: [Row], bills: [Bill]) {
  expect rows.map(row => row[0]) == bills.map(bill => bill.program)
  for at, row in rows {
    [shared, requested, refund, work, total, paid, due, credit] =
      row[1..].map(cell => figure(cell)) else panic("a bill has eight figures")
    expect shared + requested + refund + work == total
    expect paid + due - credit == total

    bill = bills[at]
    expect (shared, requested, -refund, work)
      == (bill.shared, bill.requested, bill.refund, bill.work)
    expect (paid, due, credit) == (bill.paid, bill.due, bill.credit)
  }
}

fn expect_costs(table: Str, bills: [Row], settled: Settlement) {
  costs = Map.of(rows_of(table), row => (row[0], figure(row[1])))
  expect costs.has("Savings refunded") == (settled.refund > 0)
  refunded = costs.get("Savings refunded") else 0

  // The table adds up from top to bottom.
  expect costs["Planned sailing"] + costs["Weather losses"] + costs["Savings"] + refunded
    == costs["Shared by all"]
  expect costs["Shared by all"] + costs["Requested, less refunds"] + costs["Work"]
    == costs["Ship's cost"]

  // Its lines are the totals of the bills' columns.
  expect costs["Shared by all"] == column_total(bills, 1)
  expect costs["Requested, less refunds"] == column_total(bills, 2) + column_total(bills, 3)
  expect refunded == -column_total(bills, 3)
  expect costs["Work"] == column_total(bills, 4)
  expect costs["Ship's cost"] == column_total(bills, 5)

  expect (costs["Planned sailing"], costs["Weather losses"], -costs["Savings"])
    == (settled.planned, settled.weather, settled.savings)
}

test "the printed figures are the settlement's, and add up" (
  plan: Plan,
  steps: List<Step>,
  turns_back: Bool,
) {
  voyage = model_of(plan, steps, turns_back).voyage()
  settled = settle(voyage)
  printed = report(settled, voyage.log)
  tables = printed.split_text("\n\n").list()
  expect tables.size == if settled.departures.is_empty() { 2 } else { 3 }

  if tables.size == 3 { expect_departures(tables[0], settled.departures) }
  bills = rows_of(tables[tables.size - 1])[1..]
  expect_bills(bills, settled.bills)
  expect_costs(tables[tables.size - 2], bills, settled)
}

test "the largest figures are printed in full" {
  most = Int.max_value()
  var voyage = circuit_with([delay(:request("wave"), most, 0)])
  voyage.stops = []
  voyage.cost_per_mile = 0.01
  voyage.programs[0].paid = Money.units(most)

  largest = "92,233,720,368,547,758.07"
  rows = rows_of(report(settle(voyage), voyage.log))
  expect rows[1]
    == ["1", "delay (for wave)", "9,223,372,036,854,775,807", largest, "charge to wave"]
  expect rows.has(["Ship's cost", largest])
  expect rows.has(["tide", "0.00", "0.00", "0.00", "0.00", "0.00", largest, "0.00", largest])
  expect rows.has(["wave", "0.00", largest, "0.00", "0.00", largest, "0.00", largest, "0.00"])
}
