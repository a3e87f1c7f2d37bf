// A settlement as text for people to read.
import unicode { Align, format_table }
import ./bills { Bill }
import ./charges { Departure, Outcome }
import ./invoice { LineOutcome, SettledInvoice, SettledLine }
import ./money { Money }
import ./settlement { Settlement }
import ./voyage { Entry, Line, Program, Voyage }

// `voyage` is the one that was settled.
pub fn report(settlement: Settlement, voyage: Voyage) -> Text {
  var sections = List<Text>()
  if not settlement.departures.is_empty() {
    sections.push(departure_table(settlement.departures, voyage.log))
  }

  if settlement.invoice is some(invoice) and voyage.invoice is some(lines) {
    sections.push(line_table(invoice.lines, lines))
    sections.push(invoice_table(invoice))
  }

  sections.push(cost_table(settlement))
  sections.push(bill_table(settlement, voyage.programs.any(program => program.cap is not none)))
  if settlement.bills.any(bill => bill.over_cap > 0) {
    sections.push(over_cap_lines(settlement.bills, voyage.programs))
  }

  sections.join("\n")
}

fn departure_table(departures: [Departure], log: [Entry]) -> Text {
  var rows: List<List<Text>> = [["Entry", "Departure", "Miles", "Amount", "Settled as"]]
  for departure in departures {
    rows.push([
      "{departure.entry}",
      describe_entry(log[departure.entry - 1]),
      departure.miles.with_commas(),
      amount(departure.amount),
      describe_outcome(departure.outcome),
    ])
  }

  format_table(rows, [:right, :left, :right, :right, :left])
}

fn describe_entry(entry: Entry) -> Text {
  action: Text = match entry {
    :call(stop) => "call at {stop.place}"
    :detour(visit) => "detour to {visit.place}"
    :early_call(visit) => "early call at {visit.place}"
    :skip(skip) => "skip of {skip.place}"
    :delay(_) => "delay"
  }

  reason = entry.reason() else return action
  match reason {
    :weather => "{action} (weather)"
    :request(program) => "{action} (for {program})"
  }
}

fn describe_outcome(outcome: Outcome) -> Text {
  match outcome {
    :charged(program) => "charge to {program}"
    :weather_loss => "shared loss"
    :saving => "shared saving"
  }
}

fn line_table(settled: [SettledLine], lines: [Line]) -> Text {
  var rows: List<List<Text>> = [["Line", "Item", "Amount", "Settled as"]]
  for line in settled {
    rows.push([
      "{line.line}",
      lines[line.line - 1].item(),
      amount(line.amount),
      describe_line_outcome(line.outcome),
    ])
  }

  format_table(rows, [:right, :left, :right, :left])
}

fn describe_line_outcome(outcome: LineOutcome) -> Text {
  match outcome {
    :ship => "ship"
    :shared => "shared"
    :disputed => "disputed"
    :charged(program) => "charge to {program}"
  }
}

fn invoice_table(invoice: SettledInvoice) -> Text {
  rows: List<List<Text>> = [
    ["Invoice's total", amount(invoice.total)],
    ["Disputed", amount(invoice.disputed)],
    ["Log's cost", amount(invoice.logged)],
  ]
  format_table(rows, [:left, :right])
}

fn cost_table(settlement: Settlement) -> Text {
  var rows: List<List<Text>> = [
    ["Planned sailing", amount(settlement.planned)],
    ["Weather losses", amount(settlement.weather)],
    ["Savings", amount(-settlement.savings)],
  ]
  if settlement.refund > 0 { rows.push(["Savings refunded", amount(settlement.refund)]) }
  rows.push(["Shared by all", amount(settlement.shared)])
  rows.push([
    "Requested, less refunds",
    amount(settlement.bills.sum(bill => bill.requested - bill.refund)),
  ])
  rows.push(["Work", amount(settlement.bills.sum(bill => bill.work))])
  if settlement.invoice is not none {
    rows.push(["Adjustment", amount(settlement.bills.sum(bill => bill.adjustment))])
    rows.push(["Fees", amount(settlement.bills.sum(bill => bill.fees))])
  }

  rows.push(["Ship's cost", amount(settlement.cost)])
  format_table(rows, [:left, :right])
}

fn bill_table(settlement: Settlement, has_caps: Bool) -> Text {
  bills = settlement.bills
  var rows: List<List<Text>> = [["Program"]]
  for bill in bills { rows.push([bill.program]) }

  add_column(edit rows, "Shared", bills.map(bill => bill.shared))
  add_column(edit rows, "Requested", bills.map(bill => bill.requested))
  add_column(edit rows, "Refund", bills.map(bill => -bill.refund))
  add_column(edit rows, "Work", bills.map(bill => bill.work))
  if settlement.invoice is not none {
    add_column(edit rows, "Adjustment", bills.map(bill => bill.adjustment))
    add_column(edit rows, "Fees", bills.map(bill => bill.fees))
  }

  if has_caps {
    add_column(edit rows, "Transfer", bills.map(bill => bill.transfer))
  }

  add_column(edit rows, "Final bill", bills.map(bill => bill.total))
  add_column(edit rows, "Paid", bills.map(bill => bill.paid))
  add_column(edit rows, "Due", bills.map(bill => bill.due))
  add_column(edit rows, "Credit", bills.map(bill => bill.credit))

  format_table(rows, [Align.left] + List.filled(rows[0].size - 1, Align.right))
}

// The first row has the headings, and each other row gets one of the amounts.
fn add_column(edit rows: List<List<Text>>, heading: Str, amounts: [Money]) {
  rows[0].push(heading)
  for at, money in amounts { rows[at + 1].push(amount(money)) }
}

// These are a table of one column, so that a name is made safe to print as it is in the others.
fn over_cap_lines(bills: [Bill], programs: [Program]) -> Text {
  var rows = List<List<Text>>()
  for at, bill in bills {
    if programs[at].cap is some(cap) and bill.over_cap > 0 {
      rows.push(["{bill.program} is {amount(bill.over_cap)} over its cap of {amount(cap)}"])
    }
  }

  format_table(rows, [:left])
}

fn amount(money: Money) -> Text { money.text().with_commas() }
