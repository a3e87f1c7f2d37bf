// Applies the programs' caps, once the rest of the voyage has been settled.
import ./bills { Bill }
import ./cap_rules
import ./money { Cost, Money, add_up, cents, minus, plus, split }
import ./problems { Problem }
import ./rules
import ./voyage { Program }

// Cuts each bill that's over its cap, apart from its requests, and divides the cuts among the
// programs that have no cap.
pub fn apply_caps(programs: [Program], bills: [Bill]) -> List<Bill> {
  spec cost = bills.sum(bill => bill.total.units)

  proved require programs.size == bills.size
  proved require cost <= Int.max_value()
  proved require every i, bill in bills {
    0 <= bill.refund <= bill.requested
      and bill.work >= 0
      and bill.fees >= 0
      and bill.work.units + bill.fees.units <= bill.total.units
      and bill.transfer == 0
      and bill.paid >= 0
      and bill.total.units == rules.sum_of_parts(bill)
      and rules.is_balanced(bill)
      and cap_rules.shows_over_cap(programs[i], bill)
  }

  spec has_cut = any i in 0..bills.size { cap_rules.cut_due(programs[i], bills[i]) > 0 }

  claim if has_cut
      and (every program in programs { program.share == 0 or program.cap is not none }) {
    fails :nobody_takes_cuts
  } else {
    succeeds
  }

  claim if succeeds and not has_cut { result == bills }

  // Only the transfers change, along with what follows from them.
  claim if succeeds {
    result.size == bills.size and every i, bill in result {
      before = bills[i]
      Bill {
        ..bill,
        transfer: 0,
        total: before.total,
        due: before.due,
        credit: before.credit,
        over_cap: before.over_cap,
      } == before
        and cap_rules.before_caps(bill) == before.total.units
        and bill.total.units == rules.sum_of_parts(bill)
        and rules.is_balanced(bill)
        and cap_rules.shows_over_cap(programs[i], bill)
    }
  }

  claim if succeeds {
    result.sum(bill => bill.transfer.units) == 0
      and result.sum(bill => bill.total.units) == cost
      and result.sum(bill => bill.requested.units) == bills.sum(bill => bill.requested.units)
      and result.sum(bill => bill.refund.units) == bills.sum(bill => bill.refund.units)
      and result.sum(bill => bill.adjustment.units) == bills.sum(bill => bill.adjustment.units)
      and result.sum(bill => bill.agreed.units) == bills.sum(bill => bill.agreed.units)
  }

  claim if succeeds {
    every i in 0..bills.size {
      cap_rules.has_its_transfer(programs, result, i)
        and (if programs[i].cap is none { result[i].transfer >= 0 })
    }
  }

  cuts = List.filled_by(bills.size, at => cut_from(bills[at], programs[at].cap))
  prove every i, bill in bills { 0 <= cuts[i] <= bill.total }
  prove 0 <= cents(cuts) <= cost
  prove every i, bill in bills { cuts[i].units == cap_rules.cut_due(programs[i], bill) }
  prove has_cut == (cents(cuts) > 0)
  all_cuts = add_up(cuts)
  if all_cuts == 0 { return bills }

  shares = programs.map(program => if program.cap is none { Int(program.share) } else { 0 })
  if not shares.any(share => share > 0) { fail Problem.nobody_takes_cuts }
  parts = split(all_cuts, shares)
  prove shares.sum() == cap_rules.open_shares(programs)

  // No program is both cut and given a part, and no new total is more than the ship's cost.
  prove every i, program in programs {
    if program.cap is none { cuts[i] == 0 } else { parts[i] == 0 }
  }

  prove every i, bill in bills {
    bill.total.units - cuts[i].units <= cost - cents(cuts) and parts[i].units <= cents(parts)
  }

  transfers = List.filled_by(bills.size, at => minus(parts[at], cuts[at]))
  prove every i, transfer in transfers { transfer.units == parts[i].units - cuts[i].units }
  prove cents(transfers) == cents(parts) - cents(cuts)
  capped = with_transfers(programs, bills, transfers)
  prove every i, bill in capped { max(-bill.transfer.units, 0) == cuts[i].units }
  prove cap_rules.all_cuts(capped) == cents(cuts)

  capped
}

// The program pays its requests in full, so they're set aside. The rest is cut to the cap, but
// never below the work and the fees.
fn cut_from(bill: Bill, cap: Cost?) -> Money {
  most = max(cap else return 0, plus(bill.work, bill.fees))
  rest = minus(bill.total, minus(bill.requested, bill.refund))
  if rest > most { minus(rest, most) } else { 0 }
}

fn with_transfers(programs: [Program], bills: [Bill], transfers: [Money]) -> List<Bill> {
  proved require programs.size == bills.size == transfers.size
  proved require every i, bill in bills {
    bill.transfer == 0
      and bill.paid >= 0
      and bill.total.units == rules.sum_of_parts(bill)
      and 0 <= bill.total.units + transfers[i].units <= Int.max_value()
  }

  claim succeeds and result.size == bills.size and every i, bill in result {
    bill.transfer == transfers[i] and bill.total.units == bills[i].total.units + transfers[i].units
  }

  claim succeeds
    and result.sum(bill => bill.transfer.units) == cents(transfers)
    and result.sum(bill => bill.total.units)
      == bills.sum(bill => bill.total.units) + cents(transfers)

  var capped = List<Bill>()
  for at, bill in bills {
    capped.push(Bill { ..bill, transfer: transfers[at] }.totaled(programs[at].cap))
  }

  capped
}
