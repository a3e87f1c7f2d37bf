// Decides who bears each departure from the plan, once the whole log has been measured.
import ./amounts { zero_amounts }
import ./ledger { Change }
import ./lemmas
import ./money { Money, cents, minus, plus }
import ./problems { Problem, Refusal }
import ./rules
import ./voyage { Entry, Program, Reason, Voyage, has_distinct_names }

// A list of amounts has one for each program, in the voyage's order.
pub data Charges {
  weather: Money = 0,
  savings: Money = 0,
  requested: List<Money>,
  refundable: List<Money>,  // the part of `requested` that's for diversions and skips
  departures: List<Departure> = [],
  diversion: Diversion? = none,  // the one that's under way
}

// A run of detours and early calls for one reason. It's assigned in full where it starts.
pub data Diversion { reason: Reason, outcome: Outcome }

// What one departure from the plan came to. The miles and the amount are its own, and may be
// negative. If it's part of a diversion, the outcome is that of the whole diversion.
pub data Departure {
  entry: Int,  // its place in the log, counting from 1
  miles: Int,
  amount: Money,
  outcome: Outcome,
}

pub type Outcome = charged(program: Text) | weather_loss | saving

// Whether these are the charges that the rules make of this much of the log.
pub spec fn Charges.follow(self, voyage: Voyage, log: [Entry]) -> Bool {
  @weather.units == rules.lost_to_weather(voyage, log)
    and @savings.units == rules.saved(voyage, log)
    and @requested.size == voyage.programs.size
    and @refundable.size == voyage.programs.size
    and (every i, program in voyage.programs {
      @requested[i].units == rules.requested_by(voyage, log, program.name)
        and @refundable[i].units == rules.refundable_to(voyage, log, program.name)
        and @refundable[i] >= 0
    })
    and if @diversion is some(current) {
      rules.diverted_for(log) == current.reason
        and rules.is_outcome_of(
          current.outcome,
          current.reason,
          rules.latest_diversion(voyage, log),
        )
    } else {
      rules.diverted_for(log) is none
    }
}

// Whether every extra cent is assigned to someone, and all that can't be refunded was really spent.
pub spec fn Charges.balance(self, voyage: Voyage, log: [Entry]) -> Bool {
  @weather.units + cents(@requested) == rules.net_extra_costs(voyage, log)
    and cents(@requested) - cents(@refundable) <= rules.cost_behind(voyage, log)
}

// Whether the departures are the log's, and will add up to the charges once the diversion ends.
pub spec fn Charges.are_itemized(self, voyage: Voyage, log: [Entry]) -> Bool {
  outcome = @diversion?.outcome
  rest = rules.still_to_come(voyage, log)
  rules.itemizes(@departures, voyage, log)
    and @weather.units
      == rules.listed_losses(@departures) + (if outcome is some(:weather_loss) { rest } else { 0 })
    and @savings.units
      == rules.listed_savings(@departures) - (if outcome is some(:saving) { rest } else { 0 })
    and @requested.size == voyage.programs.size
    and every i, program in voyage.programs {
      is_its_own = outcome is some(:charged(payer)) and payer == program.name
      @requested[i].units
        == rules.listed_charges(@departures, program.name) + (if is_its_own { rest } else { 0 })
    }
}

pub fn assign_changes(voyage: Voyage, changes: [Change]) -> Charges {
  proved require has_distinct_names(voyage.programs)
  proved require rules.measures(changes, voyage, voyage.log)
  proved require rules.is_sound_so_far(voyage, voyage.log)

  claim if succeeds {
    result.follow(voyage, voyage.log)
      and result.balance(voyage, voyage.log)
      and result.are_itemized(voyage, voyage.log)
  }

  claim succeeds or fails Refusal { problem: :too_large, entry: _, line: none }
  claim if rules.totals_fit(voyage, voyage.log) { succeeds }

  var charges = Charges {
    requested: zero_amounts(voyage.programs),
    refundable: zero_amounts(voyage.programs),
  }

  for at in 0..voyage.log.size {
    invariant charges.follow(voyage, voyage.log[..at]) and charges.balance(voyage, voyage.log[..at])
    invariant charges.are_itemized(voyage, voyage.log[..at])

    proof lemmas.totals_only_grow(voyage, voyage.log, at + 1)
    charges.post(voyage, changes, at) catch problem { fail Refusal { problem, entry: at + 1 } }
  }

  charges
}

// Adds the log entry at this position.
fn Charges.post(edit self, voyage: Voyage, changes: [Change], at: Size) {
  proved require at < voyage.log.size and has_distinct_names(voyage.programs)
  proved require rules.measures(changes, voyage, voyage.log)
  proved require rules.is_sound_so_far(voyage, voyage.log)
  proved require @follow(voyage, voyage.log[..at]) and @balance(voyage, voyage.log[..at])
  proved require @are_itemized(voyage, voyage.log[..at])

  claim if succeeds { @follow(voyage, voyage.log[..at + 1]) }
  claim if succeeds { @balance(voyage, voyage.log[..at + 1]) }
  claim if succeeds { @are_itemized(voyage, voyage.log[..at + 1]) }
  claim succeeds or fails :too_large
  claim if rules.totals_fit(voyage, voyage.log[..at + 1]) { succeeds }

  spec before = voyage.log[..at]
  spec after = voyage.log[..at + 1]
  prove after[..at] == before
  proof lemmas.stays_sound_when_cut(voyage, voyage.log, at + 1)
  proof lemmas.is_counted_once(voyage, at)
  prove rules.measures_last(changes[at], voyage, after)
  prove @requested.all(charge => charge >= 0)
  change = changes[at]
  outcome = match voyage.log[at] {
    :call(_) => {
      @diversion = none
      return
    }
    :detour(visit) | :early_call(visit) => @divert(voyage, changes, at, visit.reason)
    :skip(_) => @assign(voyage.programs, change.asker, change.amount)
    :delay(_) => @assign(voyage.programs, change.asker, change.amount, is_refundable: false)
  }

  @departures.push(Departure { entry: at + 1, miles: change.miles, amount: change.amount, outcome })
}

// Carries on the diversion that's under way, or starts one at this position.
fn Charges.divert(
  edit self,
  voyage: Voyage,
  changes: [Change],
  at: Size,
  reason: Reason,
) -> Outcome {
  proved require at < voyage.log.size and rules.measures(changes, voyage, voyage.log)

  if @diversion is some(current) and current.reason == reason { return current.outcome }
  amount = diversion_amount(voyage, changes, at, reason)
  outcome = @assign(voyage.programs, changes[at].asker, amount)
  @diversion = Diversion { reason, outcome }
  outcome
}

// Adds up the diversion that starts at this position.
fn diversion_amount(voyage: Voyage, changes: [Change], start: Size, reason: Reason) -> Money {
  proved require start < voyage.log.size and rules.measures(changes, voyage, voyage.log)

  spec whole = rules.diversion_from(voyage, start, reason)

  claim if Int.min_value() <= whole <= Int.max_value() {
    succeeds and result.units == whole
  } else {
    fails :too_large
  }

  var sum: i128 = 0  // Only the whole diversion has to fit in 64 bits.
  for at in start..voyage.log.size {
    // What's been added and what's left make the whole.
    invariant sum + rules.diversion_from(voyage, at, reason) == whole

    // No log is long enough to fill 128 bits.
    invariant at * Int.min_value() <= sum <= at * Int.max_value()

    match voyage.log[at] {
      :call(_) => break
      :detour(visit) | :early_call(visit) => {
        if visit.reason != reason { break }
        sum += changes[at].amount.units
      }
      :skip(_) | :delay(_) => {}
    }
  }

  Money.units(Int.of(sum) else fail Problem.too_large)
}

// An extra cost goes by its reason. A saving is shared whatever its reason, because everyone funded
// the miles that it saved.
fn Charges.assign(
  edit self,
  programs: [Program],
  asker: Size?,
  amount: Money,
  is_refundable: Bool = true,
) -> Outcome {
  if amount < 0 {
    @savings = minus(@savings, amount)
    :saving
  } else if asker is some(payer) {
    @requested[payer] = plus(@requested[payer], amount)
    if is_refundable { @refundable[payer] = plus(@refundable[payer], amount) }
    :charged(programs[payer].name)
  } else {
    @weather = plus(@weather, amount)
    :weather_loss
  }
}
