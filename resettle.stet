// Resettles a shared service voyage. Describe it as a Voyage, and pass that to `settle`.
pub module

import ./src/bills
import ./src/cap_rules
import ./src/caps { apply_caps }
import ./src/charges
import ./src/distances
import ./src/invoice
import ./src/invoice_rules
import ./src/lemmas
import ./src/money { is_within_a_cent }
import ./src/problems
import ./src/rules
import ./src/settlement
import ./src/voyage

// What goes in.
pub type Voyage = voyage.Voyage
pub type Program = voyage.Program
pub type Share = voyage.Share
pub type Stop = voyage.Stop
pub type Job = voyage.Job
pub type Entry = voyage.Entry
pub type Visit = voyage.Visit
pub type Skip = voyage.Skip
pub type Delay = voyage.Delay
pub type Reason = voyage.Reason
pub type Line = voyage.Line
pub type ShipLine = voyage.ShipLine
pub type WorkLine = voyage.WorkLine
pub type FeeLine = voyage.FeeLine
pub type Distances = distances.Distances
pub type Miles = distances.Miles
pub type Cost = money.Cost

// What comes out.
pub type Settlement = settlement.Settlement
pub type Bill = bills.Bill
pub type Departure = charges.Departure
pub type Outcome = charges.Outcome
pub type SettledInvoice = invoice.SettledInvoice
pub type SettledLine = invoice.SettledLine
pub type LineOutcome = invoice.LineOutcome
pub type Money = money.Money
pub type Refusal = problems.Refusal
pub type Problem = problems.Problem

// Works out each program's final bill and credit. The claims have the numbers and the order of the
// list in README.md. Their terms are in src/rules.stet, src/invoice_rules.stet and
// src/cap_rules.stet.
pub fn settle(trip: Voyage) -> Settlement fails Refusal {
  spec log = trip.log
  spec programs = trip.programs
  spec all_shares = programs.sum(program => program.share)
  spec planned_work = rules.work_planned(trip.stops)
  spec is_sound = rules.is_sound(trip)
    and if trip.invoice is some(lines) { invoice_rules.is_sound(lines, trip) }

  // 1. Bills

  // Each program gets one bill, and the bills add up to the ship's cost.
  claim if succeeds {
    result.bills.size == programs.size
      and every i, bill in result.bills { bill.program == programs[i].name }
  }

  claim if succeeds {
    result.bills.sum(bill => bill.total.units) == result.cost.units
  }

  // A bill is the sum of its parts. What was paid beyond it is credit, and any shortfall is due.
  claim if succeeds {
    every i, bill in result.bills {
      bill.total.units == rules.sum_of_parts(bill)
        and bill.paid == (programs[i].paid else bill.agreed)
        and rules.is_balanced(bill)
    }
  }

  // Whatever is refunded, adjusted or cut, a bill covers the program's work, its fees and the
  // delays that it asked for. So nobody makes money from the voyage.
  claim if succeeds {
    every bill in result.bills {
      0 <= bill.work <= bill.total
        and bill.fees >= 0
        and bill.total.units
          >= bill.work.units + bill.fees.units + rules.delays_for(trip, log, bill.program)
    }
  }

  // 2. The plan

  // The agreed amount is the program's share of the planned sailing, and its own planned work.
  claim if succeeds {
    result.planned.units == rules.cost_ahead(trip, []) and every i, bill in result.bills {
      part = bill.agreed.units - rules.cost_to(bill.program, planned_work)
      is_within_a_cent(part, result.planned.units, programs[i].share, all_shares)
    }
  }

  // The agreed amounts fund the plan to the cent, so no credit or debt is made by rounding them.
  claim if succeeds {
    result.bills.sum(bill => bill.agreed.units)
      == result.planned.units + rules.cost_of(planned_work)
  }

  // 3. Departures

  // A program is charged just what its own diversions, skips and delays added.
  claim if succeeds {
    every bill in result.bills {
      bill.requested.units == rules.requested_by(trip, log, bill.program)
    }
  }

  // Each departure from the plan is listed once, with what it added and who bears that.
  claim if succeeds { rules.itemizes(result.departures, trip, log) }

  // A program that adds up the list gets its own charge, the weather losses and the savings.
  claim if succeeds {
    result.weather.units == rules.listed_losses(result.departures)
      and result.savings.units == rules.listed_savings(result.departures)
      and every bill in result.bills {
        bill.requested.units == rules.listed_charges(result.departures, bill.program)
      }
  }

  // However many entries one change of course takes, it's billed at what the voyage went over its
  // plan. So it can't move money between programs on a voyage that cost just what was agreed.
  claim if succeeds and rules.strays_once(log) {
    overrun = rules.cost_behind(trip, log) - result.planned.units
    result.weather.units + result.bills.sum(bill => bill.requested.units) == max(overrun, 0)
      and result.savings.units == max(-overrun, 0)
  } by {
    lemmas.one_stray_is_one_diversion(trip, log)
  }

  // 4. Weather, savings and refunds

  // Weather losses and savings go into the shared costs, which are divided by the agreed shares.
  claim if succeeds {
    result.weather.units == rules.lost_to_weather(trip, log)
      and result.savings.units == rules.saved(trip, log)
      and result.shared == max(result.planned + result.weather - result.savings, 0)
      and every i, bill in result.bills {
        is_within_a_cent(bill.shared.units, result.shared.units, programs[i].share, all_shares)
      }
  }

  // Only the savings beyond those costs are refunded, and nobody gets more than it was charged.
  claim if succeeds {
    result.refund == max(result.savings - result.planned - result.weather, 0)
      and result.bills.sum(bill => bill.refund.units) == result.refund.units
      and every bill in result.bills { 0 <= bill.refund <= bill.requested }
  }

  // A refund is divided in proportion to what each program was charged for diversions and skips.
  claim if succeeds and result.refund > 0 {
    every bill in result.bills {
      is_within_a_cent(
        bill.refund.units,
        result.refund.units,
        rules.refundable_to(trip, log, bill.program),
        programs.sum(program => rules.refundable_to(trip, log, program.name)),
      )
    }
  }

  // If the ship kept to the plan, nobody's part of the planned sailing moves by even a cent.
  claim if succeeds and result.departures.is_empty() {
    every bill in result.bills {
      cap_rules.before_caps(bill) - bill.work.units - bill.adjustment.units - bill.fees.units
        == bill.agreed.units - rules.cost_to(bill.program, planned_work)
    }
  }

  // 5. Work

  // Without an invoice, the ship's cost is the log's, and each program pays for its logged work.
  claim if succeeds and trip.invoice is none {
    result.invoice is none
      and result.cost.units == rules.ship_cost(trip, log)
      and every bill in result.bills { rules.is_as_logged(bill, log) }
  }

  // Each agreed stop was made or skipped, and never both. So no call, early or not, can bring work
  // at a skipped stop onto a bill.
  claim if succeeds {
    every place: Text {
      rules.calls_at(place, log) + rules.skips_of(place, log) == rules.stops_at(place, trip.stops)
    }
  } by {
    lemmas.no_stop_is_used_twice(trip, log, place)
  }

  // Work that's invoiced at a place where the ship never was is disputed, so nobody pays for it.
  claim if succeeds and trip.invoice is some(lines) and result.invoice is some(listed) {
    every at, line in lines {
      if line is :work(work) and not invoice_rules.was_ever_at(work.place, trip) {
        listed.lines[at].outcome is :disputed
      }
    }
  } by {
    if trip.invoice is some(lines) { lemmas.unvisited_work_is_disputed(lines, trip) }
  }

  // 6. The invoice

  // Each line is listed with what became of it, and the ship's cost is those that aren't disputed.
  claim if succeeds and trip.invoice is some(lines) {
    result.invoice is some(listed)
      and invoice_rules.describes(listed, lines, trip)
      and result.cost.units == listed.total.units - listed.disputed.units
  }

  // A program pays its own work lines and fees, its work that no line replaced, and its share of
  // the other fees.
  claim if succeeds and trip.invoice is some(lines) {
    every i, bill in result.bills {
      bill.work.units == invoice_rules.work_billed_to(bill.program, lines, log)
        and is_within_a_cent(
          bill.fees.units - invoice_rules.fees_charged_to(bill.program, lines, log),
          invoice_rules.total_with(:shared, lines, log),
          programs[i].share,
          all_shares,
        )
    }
  }

  // The adjustment is divided by each program's sailing, and any of it beyond that by the shares.
  // So however little was sailed, a program's part is at most its own sailing and its agreed share
  // of the whole, to within a cent.
  claim if succeeds and trip.invoice is some(lines) {
    whole = invoice_rules.adjustment(lines, trip)
    all_sailing = invoice_rules.all_sailing(trip)
    result.bills.sum(bill => bill.adjustment.units) == whole and every i, bill in result.bills {
      part = bill.adjustment.units
      sailing = invoice_rules.sailing_on(bill, trip)
      share = programs[i].share
      invoice_rules.is_part_of_adjustment(part, whole, sailing, all_sailing, share, all_shares)
        and invoice_rules.is_bearable(part, whole, sailing, share, all_shares)
    }
  }

  // Ship lines alone that come to the log's cost are accepted, and add nothing to any bill.
  claim if trip.invoice is some(lines) and invoice_rules.matches_log(lines, trip) {
    (if rules.is_sound(trip) and rules.always_fits(trip) {
      succeeds or fails Refusal { problem: :nobody_takes_cuts, .. }
    })
      and if succeeds {
        every bill in result.bills { rules.is_as_logged(bill, log) }
      }
  } by {
    if trip.invoice is some(lines) { lemmas.a_match_adds_nothing(lines, trip) }
  }

  // 7. Caps

  // A bill's requests are set aside, and the rest is cut to the cap, but not below the program's
  // work and fees. The programs that have no cap divide the cuts by their shares.
  claim if succeeds {
    every i in 0..result.bills.size { cap_rules.has_its_transfer(programs, result.bills, i) }
  }

  // No cut pays for a program's requests, its work or its fees.
  claim if succeeds {
    every bill in result.bills {
      requests = rules.requested_by(trip, log, bill.program) - bill.refund.units
      if bill.transfer < 0 {
        bill.total.units >= requests + bill.work.units + bill.fees.units
      }
    }
  }

  // Caps only move money between programs, and never onto one that has a cap.
  claim if succeeds {
    result.bills.sum(bill => bill.transfer.units) == 0 and every i, bill in result.bills {
      if programs[i].cap is none { bill.transfer >= 0 } else { bill.transfer <= 0 }
    }
  }

  // If no bill is over its cap before the cuts, nothing is moved.
  claim if succeeds
      and (every i, bill in result.bills {
        not cap_rules.is_over_cap_before_cuts(programs[i], bill)
      }) {
    every bill in result.bills { bill.transfer == 0 }
  }

  // Each bill says how far it's still over its cap.
  claim if succeeds {
    every i, bill in result.bills { cap_rules.shows_over_cap(programs[i], bill) }
  }

  // 8. Refusals

  // A voyage is refused if something is wrong with it, and otherwise only for its size or its caps.
  claim if is_sound {
    succeeds or fails Refusal { problem: :too_large | :nobody_takes_cuts, .. }
  } else {
    fails
  }

  // That size is what 64 bits hold.
  claim if is_sound
      and rules.always_fits(trip)
      and (if trip.invoice is some(lines) {
        invoice_rules.invoice_total(lines) <= Int.max_value()
      }) {
    succeeds or fails Refusal { problem: :nobody_takes_cuts, .. }
  }

  // The caps are only looked at if nothing else is wrong. They only get it refused if every program
  // that has a share has a cap, and the claims on `apply_caps` add that something has to be cut.
  claim if not is_sound { apply_caps never called }
  claim if is_sound and fails Refusal { problem: :nobody_takes_cuts, .. } {
    every program in programs { program.share == 0 or program.cap is not none }
  }

  // If a refusal blames a log entry, it's the first one that's wrong.
  claim if fails Refusal { problem: why, entry: some(number), .. } {
    why is :too_large or rules.is_first_fault(trip, number)
  }

  // If it blames an invoice line, that's the first one that's wrong, and the log is sound.
  claim if fails Refusal { line: some(number), .. } {
    rules.is_sound(trip)
      and trip.invoice is some(lines)
      and invoice_rules.is_first_wrong_line(number, lines, trip)
  }

  claim never panics

  settlement.work_out(trip) catch Problem(problem) { fail Refusal { problem } }
}
