// Compares the library with a slow model of the invoice, which starts from the model of the log.
import ./invoice { LineOutcome, SettledInvoice, SettledLine }
import ./model { Member, Model, Place, apportion }
import ./money { Money }
import ./problems { Refusal }
import ./samples { fee, refusal_of, ship, work }
import ./trips { Trip }
import ./voyage { Line, Voyage }
import ../resettle { Bill, Settlement, settle }

// A u8 picks one of the log's places or entries.
pub type Item = ship(cents: i16) | work(Member, place: u8, cents: u16) | fee(entry: u8?, cents: u16)

// Amounts are in cents.
data Tally {
  lines: List<Line> = [],
  outcomes: List<(Int, LineOutcome)> = [],  // each line's amount, and what becomes of it
  ship: Int = 0,
  shared_fees: Int = 0,
  disputed: Int = 0,
  fees: [Int; 3] = [0; 3],
  work: [Int; 3] = [0; 3],
  jobs_left: List<(Member, Place, Int)>,  // the logged work that no line has replaced
}

fn Tally.add_ship(edit self, cents: Int) {
  @lines.push(ship(Money.units(cents)))
  @outcomes.push((cents, :ship))
  @ship += cents
}

fn Tally.add_work(edit self, model: Model, member: Member, place: Place, cents: Size) {
  @lines.push(work(member.name, place.name, Money.units(cents)))
  if model.skipped.has(place) and not model.jobs.any(job => (job.0, job.1) == (member, place)) {
    @outcomes.push((cents, :disputed))
    @disputed += cents
  } else {
    @outcomes.push((cents, :charged(member.name)))
    @work[Int(member)] += cents
    @jobs_left.retain(job => (job.0, job.1) != (member, place))
  }
}

fn Tally.add_fee(edit self, model: Model, entry: Int?, cents: Size) {
  @lines.push(fee(Money.units(cents), entry))
  if entry is some(number) and model.askers[number - 1] is some(member) {
    @outcomes.push((cents, :charged(member.name)))
    @fees[Int(member)] += cents
  } else {
    @outcomes.push((cents, :shared))
    @shared_fees += cents
  }
}

// What the ship lines have to cover.
fn Tally.covered(self, model: Model) -> Int { model.forecast() + @jobs_left.sum(job => job.2) }

// Ends with a ship line that makes the adjustment come to this much.
fn tally_of(model: Model, items: [Item], adjustment: Int) -> Tally {
  var tally = Tally { jobs_left: model.jobs }
  places = model.behind + model.skipped
  for item in items {
    match item {
      :ship(cents) => tally.add_ship(cents)
      :work(member, choice, cents) =>
        tally.add_work(model, member, places[Int(choice) % places.size], cents)
      :fee(some(choice), cents) if not model.log.is_empty() =>
        tally.add_fee(model, Int(choice) % model.log.size + 1, cents)
      :fee(_, cents) => tally.add_fee(model, none, cents)
    }
  }

  tally.add_ship(tally.covered(model) + adjustment - tally.ship)
  tally
}

fn sailing_of(model: Model) -> List<Int> {
  (shared, refunds) = model.shared_and_refunds()
  List.filled_by(
    3,
    at => shared[at] + model.requested[at] - refunds[at] - model.requested_delays[at],
  )
}

// The voyage, with an invoice that's never too low.
pub fn with_invoice(model: Model, items: [Item], adjustment: Int) -> Voyage {
  lowest = -sailing_of(model).sum()
  Voyage { ..model.voyage(), invoice: tally_of(model, items, max(adjustment, lowest)).lines }
}

test "any invoice is settled, or refused as too low, as the model has it" (trip: Trip) {
  model = trip.model()
  sailing = sailing_of(model)

  // The rules change where the adjustment passes all of the sailing, either way.
  adjustment = Int(trip.adjustment) + each(0, -sailing.sum(), sailing.sum())
  tally = tally_of(model, trip.items, adjustment)
  voyage = Voyage { ..model.voyage(), invoice: tally.lines }
  if -adjustment > sailing.sum() {
    expect refusal_of(voyage) == Refusal { problem: :invoice_too_low }
    return
  }

  settled = settle(voyage)
  total = tally.outcomes.sum(line => line.0)
  expect settled.cost.units == total - tally.disputed
  expect settled.invoice == SettledInvoice {
    total: Money.units(total),
    disputed: Money.units(tally.disputed),
    logged: Money.units(model.forecast() + model.work.sum()),
    lines: List.filled_by(tally.lines.size, at => SettledLine {
      line: at + 1,
      amount: Money.units(tally.outcomes[at].0),
      outcome: tally.outcomes[at].1,
    }),
  }

  shares = trip.plan.shares.map(share => Int(share))
  beyond = adjustment - sailing.sum()
  by_log = settle(model.voyage())
  expect Settlement { ..settled, cost: by_log.cost, bills: by_log.bills, invoice: none } == by_log
  for at, bill in by_log.bills {
    own_work = tally.work[at] + tally.jobs_left.filter(job => Int(job.0) == at).sum(job => job.2)
    fees = tally.fees[at] + apportion(tally.shared_fees, shares)[at]
    adjusted = if beyond > 0 {
      sailing[at] + apportion(beyond, shares)[at]
    } else {
      adjustment.sign() * apportion(adjustment.abs(), sailing)[at]
    }

    owed = Money.units(sailing[at] + model.requested_delays[at] + own_work + adjusted + fees)
    expect settled.bills[at] == Bill {
      ..bill,
      work: Money.units(own_work),
      adjustment: Money.units(adjusted),
      fees: Money.units(fees),
      total: owed,
      due: max(owed - bill.paid, 0),
      credit: max(bill.paid - owed, 0),
    }
  }
}

test "any ship lines that come to the log's cost change no bill" (trip: Trip, amounts: List<i16>) {
  model = trip.model()
  voyage = with_invoice(model, amounts.map(cents => Item.ship(cents)), 0)
  expect settle(voyage).bills == settle(model.voyage()).bills
}
