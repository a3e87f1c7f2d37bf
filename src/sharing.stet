// Divides the shared costs among the programs, or refunds the savings that exceed them.
import ./charges { Charges }
import ./invoice_rules
import ./lemmas
import ./money { Cost, Money, cents, is_within_a_cent, minus, plus, split }
import ./rules
import ./voyage { Voyage }

// A list of amounts has one for each program, in the voyage's order.
pub data Sharing {
  shared: Money,         // the planned cost, plus weather losses, less savings, but not below 0
  refund: Money,         // the savings that were left over
  parts: List<Money>,    // of `shared`
  refunds: List<Money>,  // of `refund`
  sailing: List<Money>,  // the shared part and requests, less the refund and requested delays
}

// Whether the shared costs and the refund are the ones that the rules give, and are rightly
// divided.
pub spec fn Sharing.follows(self, voyage: Voyage) -> Bool {
  programs = voyage.programs
  log = voyage.log
  balance =
    rules.cost_ahead(voyage, []) + rules.lost_to_weather(voyage, log) - rules.saved(voyage, log)
  @shared.units == max(balance, 0)
    and @refund.units == max(-balance, 0)
    and @parts.size == @refunds.size == programs.size
    and cents(@parts) == @shared.units
    and cents(@refunds) == @refund.units
    and every i, program in programs {
      refundable = rules.refundable_to(voyage, log, program.name)
      @parts[i] >= 0
        and is_within_a_cent(
          @parts[i].units,
          @shared.units,
          program.share,
          programs.sum(other => other.share),
        )
        and 0 <= @refunds[i].units <= refundable
        and if @refund > 0 {
          is_within_a_cent(
            @refunds[i].units,
            @refund.units,
            refundable,
            programs.sum(other => rules.refundable_to(voyage, log, other.name)),
          )
        }
    }
}

pub fn share_costs(voyage: Voyage, planned: Money, charges: Charges) -> Sharing {
  spec programs = voyage.programs
  spec log = voyage.log

  proved require rules.is_sound(voyage) and rules.cost_behind(voyage, log) <= Int.max_value()
  proved require planned.units == rules.cost_ahead(voyage, [])
  proved require charges.follow(voyage, log) and charges.balance(voyage, log)

  claim succeeds and result.follows(voyage)

  // Together with the requests, these pay for all of the log's miles and delays.
  claim succeeds
    and cents(result.parts) + cents(charges.requested) - cents(result.refunds)
      == rules.cost_behind(voyage, log)
  claim succeeds
    and result.sailing.size == programs.size
    and cents(result.sailing) == invoice_rules.all_sailing(voyage)
    and every i, program in programs {
      result.sailing[i].units
        == result.parts[i].units
          + rules.refundable_to(voyage, log, program.name)
          - result.refunds[i].units
    }

  // The savings never exceed the other costs by more than what can be refunded.
  proof lemmas.whole_log_is_settled(voyage)
  prove charges.requested.all(charge => charge >= 0)

  // What's charged but can't be refunded is the requested delays, so the rest is all sailing.
  prove cents(charges.refundable)
    == programs.sum(program => rules.refundable_to(voyage, log, program.name))
  prove cents(charges.requested) - cents(charges.refundable)
    == programs.sum(program => rules.delays_for(voyage, log, program.name))

  // If this were shared when it's negative, programs would profit from other programs' detours.
  balance = plus(minus(planned, charges.savings), charges.weather)
  shared = max(balance, 0)
  refund = minus(shared, balance)

  parts = split(shared, voyage.shares())
  refunds = split_refund(refund, charges.refundable)
  Sharing {
    shared,
    refund,
    parts,
    refunds,
    sailing: sailing_of(parts, charges.refundable, refunds),
  }
}

fn split_refund(refund: Cost, refundable: [Money]) -> List<Money> {
  proved require every charge in refundable { charge >= 0 }
  proved require refund.units <= cents(refundable)

  claim result.size == refundable.size and cents(result) == refund.units
  claim every i in 0..refundable.size { 0 <= result[i] <= refundable[i] }
  claim if refund > 0 {
    every i in 0..refundable.size {
      is_within_a_cent(result[i].units, refund.units, refundable[i].units, cents(refundable))
    }
  }

  if refund == 0 { return List.filled(refundable.size, Money(0)) }
  split(refund, refundable.map(charge => charge.units))
}

// What each program pays for sailing. That leaves out its requested delays, as `refundable` does.
fn sailing_of(shared: [Money], refundable: [Money], refunds: [Money]) -> List<Money> {
  proved require shared.size == refundable.size == refunds.size
  proved require every i in 0..shared.size { shared[i] >= 0 and 0 <= refunds[i] <= refundable[i] }
  proved require cents(shared) + cents(refundable) - cents(refunds) <= Int.max_value()

  claim succeeds
    and result.size == shared.size
    and cents(result) == cents(shared) + cents(refundable) - cents(refunds)
    and every i, part in result {
      part.units == shared[i].units + refundable[i].units - refunds[i].units
    }

  var sailing = List<Money>()
  for at, part in shared {
    invariant sailing.size == at
      and cents(sailing) == cents(shared[..at]) + cents(refundable[..at]) - cents(refunds[..at])

    // No program's sailing is more than all of it, so each one fits.
    prove cents(refunds[..at]) <= cents(refundable[..at])
      and cents(refunds[at + 1..]) <= cents(refundable[at + 1..])
    prove part.units <= cents(shared)
    prove refundable[at].units - refunds[at].units <= cents(refundable) - cents(refunds)
    sailing.push(plus(part, minus(refundable[at], refunds[at])))
  }

  sailing
}
