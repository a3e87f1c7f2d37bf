// A settlement as text for people to read.
import unicode { format_table }
import ./charges { Departure, Outcome }
import ./money { Money }
import ./settlement { Bill, Settlement }
import ./voyage { Entry }

// `log` is the log of the voyage that was settled.
pub fn report(settlement: Settlement, log: [Entry]) -> Text {
  var sections = List<Text>()
  if not settlement.departures.is_empty() {
    sections.push(departure_table(settlement.departures, log))
  }

  sections.push(cost_table(settlement))
  sections.push(bill_table(settlement))
  sections.join("\n")
}

fn departure_table(departures: [Departure], log: [Entry]) -> Text {
  var rows: List<List<Text>> = [["Entry", "Departure", "Miles", "Amount", "Settled as"]]
  for departure in departures {
    rows.push([
      "{departure.entry}",
      describe_entry(log[departure.entry - 1]),
      departure.miles.with_commas(),
      amount(departure.amount),
      describe_outcome(departure.outcome),
    ])
  }

  format_table(rows, [:right, :left, :right, :right, :left])
}

fn describe_entry(entry: Entry) -> Text {
  action: Text = match entry {
    :call(stop) => "call at {stop.place}"
    :detour(visit) => "detour to {visit.place}"
    :early_call(visit) => "early call at {visit.place}"
    :skip(skip) => "skip of {skip.place}"
    :delay(_) => "delay"
  }

  reason = entry.reason() else return action
  match reason {
    :weather => "{action} (weather)"
    :request(program) => "{action} (for {program})"
  }
}

fn describe_outcome(outcome: Outcome) -> Text {
  match outcome {
    :charged(program) => "charge to {program}"
    :weather_loss => "shared loss"
    :saving => "shared saving"
  }
}

fn cost_table(settlement: Settlement) -> Text {
  var rows: List<List<Text>> = [
    ["Planned sailing", amount(settlement.planned)],
    ["Weather losses", amount(settlement.weather)],
    ["Savings", amount(-settlement.savings)],
  ]
  if settlement.refund > 0 { rows.push(["Savings refunded", amount(settlement.refund)]) }
  rows.push(["Shared by all", amount(settlement.shared)])
  rows.push([
    "Requested, less refunds",
    amount(settlement.bills.sum(bill => bill.requested - bill.refund)),
  ])
  rows.push(["Work", amount(settlement.bills.sum(bill => bill.work))])
  rows.push(["Ship's cost", amount(settlement.cost)])
  format_table(rows, [:left, :right])
}

fn bill_table(settlement: Settlement) -> Text {
  var rows: List<List<Text>> = [
    ["Program", "Shared", "Requested", "Refund", "Work", "Final bill", "Paid", "Due", "Credit"],
  ]
  for bill in settlement.bills { rows.push(bill_row(bill)) }
  format_table(rows, [:left, :right, :right, :right, :right, :right, :right, :right, :right])
}

fn bill_row(bill: Bill) -> List<Text> {
  amounts = [
    bill.shared,
    bill.requested,
    -bill.refund,
    bill.work,
    bill.total,
    bill.paid,
    bill.due,
    bill.credit,
  ]
  [bill.program] + amounts.map(amount)
}

fn amount(money: Money) -> Text { money.text().with_commas() }
