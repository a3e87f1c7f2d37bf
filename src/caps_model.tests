// Compares the library with a slow model of the caps, which starts from the same voyage with none.
import ./model { apportion }
import ./money { Money }
import ./problems { Refusal }
import ./samples { refusal_of }
import ./trips { Trip }
import ./voyage { Voyage }
import ../resettle { Bill, Settlement, settle }

// A cap is drawn in terms of the program's bill, so that it's often close enough to matter.
pub type Grant =
  | open
  | near_bill(cents: i8)
  | near_rest(cents: i8)
  | near_own_costs(cents: i8)
  | part_of_bill(u8)

// What a cap applies to, in cents.
fn rest_of(bill: Bill) -> Int {
  (bill.shared + bill.work + bill.fees + bill.adjustment).units
}

fn own_costs(bill: Bill) -> Int { (bill.work + bill.fees).units }

pub fn with_caps(trip: Trip, grants: [Grant; 3]) -> Voyage {
  var voyage = trip.voyage()
  bills = settle(voyage).bills
  for at, grant in grants {
    cents = match grant {
      :open => continue
      :near_bill(offset) => bills[at].total.units + offset
      :near_rest(offset) => rest_of(bills[at]) + offset
      :near_own_costs(offset) => own_costs(bills[at]) + offset
      :part_of_bill(part) => bills[at].total.units * part / 255
    }

    voyage.programs[at].cap = Money.units(max(cents, 0))
  }

  voyage
}

test "any caps are applied, or refused, as the model has it" (trip: Trip, grants: [Grant; 3]) {
  before = settle(trip.voyage())
  voyage = with_caps(trip, grants)
  var owed = before.bills.map(bill => bill.total.units), shares = [0, 0, 0]
  for at, program in voyage.programs {
    if program.cap is some(cap) {
      bill = before.bills[at]
      if rest_of(bill) > cap.units and rest_of(bill) > own_costs(bill) {
        owed[at] = (bill.requested - bill.refund).units + max(cap.units, own_costs(bill))
      }
    } else {
      shares[at] = program.share
    }
  }

  cuts = before.cost.units - owed.sum()
  if cuts > 0 and shares.sum() == 0 {
    expect refusal_of(voyage) == Refusal { problem: :nobody_takes_cuts }
    return
  }

  settled = settle(voyage)
  expect Settlement { ..settled, bills: before.bills } == before
  for at, bill in before.bills {
    total = Money.units(owed[at] + apportion(cuts, shares)[at])
    expect settled.bills[at] == Bill {
      ..bill,
      transfer: total - bill.total,
      total,
      due: max(total - bill.paid, 0),
      credit: max(bill.paid - total, 0),
      over_cap: if voyage.programs[at].cap is some(cap) { max(total - cap, 0) } else { 0 },
    }
  }
}

test "caps that no bill is over change nothing" (trip: Trip, room: [u8?; 3]) {
  var voyage = trip.voyage()
  before = settle(voyage)
  for at, bill in before.bills {
    if room[at] is some(cents) { voyage.programs[at].cap = bill.total + Money.units(cents) }
  }

  expect settle(voyage) == before
}

test "a program with a cap never pays more for any program's cap" (trip: Trip, grants: [Grant; 3]) {
  voyage = with_caps(trip, grants)
  settled = settle(voyage) catch Refusal { problem: :nobody_takes_cuts, .. } { return }
  var lifted = copy voyage
  lifted.programs[each(0..3)].cap = none
  others = [settle(trip.voyage()), settle(lifted)]
  for at, program in voyage.programs {
    if program.cap is none { continue }
    expect others.all(other => settled.bills[at].total <= other.bills[at].total)
  }
}
