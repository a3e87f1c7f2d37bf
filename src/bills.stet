// What each program has to pay, and how that's made up.
import ./cap_rules
import ./costs { Costs }
import ./money { Cost, Money, add_up, cents, excess }
import ./rules
import ./sharing { Sharing }
import ./voyage { Program }

pub data Bill {
  program: Text,
  shared: Money,      // its share of the shared costs
  requested: Money,   // the departures that it asked for
  refund: Money,      // its part of the settlement's refund
  work: Money,        // the work that was done for it, as any invoice leaves it
  adjustment: Money,  // its part of what the invoice's ship lines came to beyond the log
  fees: Money,        // the fees for its own requests, and its share of the others
  transfer: Money,    // its part of what caps cut from other bills, or if negative, its own cut
  total: Money,       // shared + requested - refund + work + adjustment + fees + transfer
  agreed: Money,      // what the total would have been if all had gone to plan
  paid: Money,
  due: Money,
  credit: Money,  // toward the next voyage

  // What the total comes to beyond the program's cap, if it has one. The default is only there so
  // that a settlement's JSON can still be read if it was saved before bills had this field.
  over_cap: Money = 0,
}

// Adds up the bill's parts, and sets the total against what was paid and against the program's cap.
internal fn Bill.totaled(take self, cap: Cost?) -> Bill {
  claim if succeeds { result.total.units == rules.sum_of_parts(old self) }

  total = add_up([@shared, @requested, -@refund, @work, @adjustment, @fees, @transfer])
  Bill {
    ..self,
    total,
    due: excess(total, @paid),
    credit: excess(@paid, total),
    over_cap: if cap is some(limit) { excess(total, limit) } else { 0 },
  }
}

// The bills as they are before any cap. Each list has one amount for each program.
pub fn write_bills(
  programs: [Program],
  agreed: [Money],
  requested: [Money],
  sharing: Sharing,
  costs: Costs,
) -> List<Bill> {
  spec shared = sharing.parts
  spec refunds = sharing.refunds
  spec work = costs.work
  spec adjustments = costs.adjustments
  spec fees = costs.fees

  proved require programs.size == shared.size == refunds.size == agreed.size
  proved require programs.size == requested.size == work.size == adjustments.size == fees.size
  proved require every i in 0..programs.size { 0 <= refunds[i] <= requested[i] }
  proved require every i in 0..programs.size { shared[i] >= 0 and work[i] >= 0 and agreed[i] >= 0 }
  proved require every i in 0..programs.size {
    fees[i] >= 0
      and shared[i].units + requested[i].units - refunds[i].units + adjustments[i].units >= 0
  }

  proved require costs.total.units
    == cents(shared)
      + cents(requested)
      - cents(refunds)
      + cents(work)
      + cents(adjustments)
      + cents(fees)

  claim succeeds
  claim if succeeds {
    result.size == programs.size
      and result.sum(bill => bill.requested.units) == cents(requested)
      and result.sum(bill => bill.refund.units) == cents(refunds)
      and result.sum(bill => bill.agreed.units) == cents(agreed)
      and result.sum(bill => bill.adjustment.units) == cents(adjustments)
      and result.sum(bill => bill.total.units) == costs.total.units
  }

  claim if succeeds {
    every i, bill in result {
      bill.program == programs[i].name
        and (bill.shared, bill.refund, bill.agreed) == (shared[i], refunds[i], agreed[i])
        and (bill.requested, bill.work) == (requested[i], work[i])
        and (bill.adjustment, bill.fees) == (adjustments[i], fees[i])
        and bill.transfer == 0
        and bill.paid == (programs[i].paid else bill.agreed)
        and bill.total.units == rules.sum_of_parts(bill)
        and rules.is_balanced(bill)
        and cap_rules.shows_over_cap(programs[i], bill)
    }
  }

  var bills = List<Bill>()
  for at, program in programs {
    invariant bills.size == at
    invariant bills.sum(bill => bill.total.units)
      == cents(shared[..at])
        + cents(requested[..at])
        - cents(refunds[..at])
        + cents(work[..at])
        + cents(adjustments[..at])
        + cents(fees[..at])

    // No bill is negative, so none is more than the ship's cost.
    prove shared[at].units + requested[at].units - refunds[at].units + adjustments[at].units
      <= cents(shared) + cents(requested) - cents(refunds) + cents(adjustments)
    prove work[at].units <= cents(work) and fees[at].units <= cents(fees)
    bill = Bill {
      program: program.name,
      shared: sharing.parts[at],
      requested: requested[at],
      refund: sharing.refunds[at],
      work: costs.work[at],
      adjustment: costs.adjustments[at],
      fees: costs.fees[at],
      transfer: 0,
      agreed: agreed[at],
      paid: program.paid else agreed[at],

      // `totaled` works these out.
      total: 0,
      due: 0,
      credit: 0,
    }

    bills.push(bill.totaled(program.cap))
  }

  bills
}
