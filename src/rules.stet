// The billing rules, as the claims state them. They're worked out from the voyage alone, and use
// none of the code that they judge. Amounts are in cents, and `log` is the voyage's log so far.
import ./bills { Bill }
import ./charges { Departure, Outcome }
import ./distances { has_leg, leg }
import ./ledger { Change }
import ./route { is_charted, miles_through, without_stop }
import ./voyage { Entry, Job, Program, Reason, Stop, Voyage, has_distinct_names }

// Where the ship is.
pub spec fn place_after(voyage: Voyage, log: [Entry]) -> Str {
  entry = log.last() else return voyage.start
  match entry {
    :call(stop) => stop.place
    :detour(visit) | :early_call(visit) => visit.place
    :skip(_) | :delay(_) => place_after(voyage, all_but_last(log))
  }
}

// The stops that it still has to make.
pub spec fn stops_after(voyage: Voyage, log: [Entry]) -> [Text] {
  entry = log.last() else return voyage.stops.map(stop => stop.place)
  stops = stops_after(voyage, all_but_last(log))
  match entry {
    :call(stop) => without_stop(stops, stop.place)
    :early_call(visit) => without_stop(stops, visit.place)
    :skip(skip) => without_stop(stops, skip.place)
    :detour(_) | :delay(_) => stops
  }
}

// Whether each call was at the next stop, and each early call and skip was of a stop still ahead.
pub spec fn keeps_to_route(voyage: Voyage, log: [Entry]) -> Bool {
  entry = log.last() else return true
  before = all_but_last(log)
  ahead = stops_after(voyage, before)
  keeps_to_route(voyage, before) and match entry {
    :call(stop) => ahead.first() == stop.place
    :early_call(visit) => ahead.has(visit.place)
    :skip(skip) => ahead.has(skip.place)
    :detour(_) | :delay(_) => true
  }
}

// How often the ship called at this place, early or in turn. A detour isn't one of the agreed
// stops.
pub spec fn calls_at(place: Str, log: [Entry]) -> Int {
  log.count(entry => match entry {
    :call(stop) => stop.place == place
    :early_call(visit) => visit.place == place
    :detour(_) | :skip(_) | :delay(_) => false
  })
}

pub spec fn skips_of(place: Str, log: [Entry]) -> Int {
  log.count(entry => entry is :skip(skip) and skip.place == place)
}

pub spec fn stops_at(place: Str, stops: [Stop]) -> Int { stops.count(stop => stop.place == place) }

// Whether the table has every leg that was sailed, and every leg of the route as it stood at any
// time.
pub spec fn has_distances(voyage: Voyage, log: [Entry]) -> Bool {
  here = place_after(voyage, log)
  if not is_charted(voyage.distances, here, stops_after(voyage, log)) { return false }
  if log.is_empty() { return true }
  before = all_but_last(log)
  has_leg(voyage.distances, place_after(voyage, before), here) and has_distances(voyage, before)
}

// The length of the rest of the route as it stands.
pub spec fn miles_ahead(voyage: Voyage, log: [Entry]) -> Int {
  miles_through(voyage.distances, place_after(voyage, log), stops_after(voyage, log))
}

pub spec fn miles_behind(voyage: Voyage, log: [Entry]) -> Int {
  claim result >= 0

  entry = log.last() else return 0
  here = place_after(voyage, all_but_last(log))
  miles_behind(voyage, all_but_last(log)) + match entry {
    :call(stop) => leg(voyage.distances, here, stop.place)
    :detour(visit) | :early_call(visit) => leg(voyage.distances, here, visit.place)
    :skip(_) => 0
    :delay(delay) => delay.miles
  }
}

// How long the whole voyage will be, if nothing else changes.
pub spec fn miles_in_all(voyage: Voyage, log: [Entry]) -> Int {
  miles_behind(voyage, log) + miles_ahead(voyage, log)
}

pub spec fn cost_ahead(voyage: Voyage, log: [Entry]) -> Int {
  claim result >= 0

  voyage.cost_per_mile.units * miles_ahead(voyage, log)
}

// The cost of the miles sailed and the delays.
pub spec fn cost_behind(voyage: Voyage, log: [Entry]) -> Int {
  claim result >= 0

  entry = log.last() else return 0
  here = place_after(voyage, all_but_last(log))
  price = voyage.cost_per_mile.units
  cost_behind(voyage, all_but_last(log)) + match entry {
    :call(stop) => price * leg(voyage.distances, here, stop.place)
    :detour(visit) | :early_call(visit) => price * leg(voyage.distances, here, visit.place)
    :skip(_) => 0
    :delay(delay) => price * delay.miles + delay.cost.units
  }
}

// What the last entry added to the cost of the whole voyage, as the route stood just before it.
pub spec fn added_by_last(voyage: Voyage, log: [Entry]) -> Int {
  before = all_but_last(log)
  cost_behind(voyage, log)
    + cost_ahead(voyage, log)
    - (cost_behind(voyage, before) + cost_ahead(voyage, before))
}

pub spec fn reason_for(entry: Entry) -> Reason? {
  match entry {
    :call(_) => none
    :detour(visit) | :early_call(visit) => visit.reason
    :skip(skip) => skip.reason
    :delay(delay) => delay.reason
  }
}

// Whether the list has one change for each entry, with what it added and who asked for it.
pub spec fn measures(changes: [Change], voyage: Voyage, log: [Entry]) -> Bool {
  changes.size == log.size
    and every at in 0..log.size { measures_last(changes[at], voyage, log[..at + 1]) }
}

pub spec fn measures_last(change: Change, voyage: Voyage, log: [Entry]) -> Bool {
  entry = log.last() else return false
  change.miles == miles_in_all(voyage, log) - miles_in_all(voyage, all_but_last(log))
    and change.amount.units == added_by_last(voyage, log)
    and if reason_for(entry) is some(:request(asker)) {
      change.asker is some(at) and at < voyage.programs.size and voyage.programs[at].name == asker
    } else {
      change.asker is none
    }
}

// The reason for the diversion that's under way, if there is one.
pub spec fn diverted_for(log: [Entry]) -> Reason? {
  entry = log.last() else return none
  match entry {
    :call(_) => none
    :detour(visit) | :early_call(visit) => visit.reason
    :skip(_) | :delay(_) => diverted_for(all_but_last(log))
  }
}

// What a diversion for this reason adds, from this position in the voyage's log until it ends.
pub spec fn diversion_from(voyage: Voyage, at: Int, reason: Reason) -> Int {
  decreases voyage.log.size - at

  entry = voyage.log.get(at) else return 0
  match entry {
    :call(_) => 0
    :detour(visit) | :early_call(visit) => if visit.reason == reason {
      added_by_last(voyage, voyage.log[..at + 1]) + diversion_from(voyage, at + 1, reason)
    } else {
      0
    }
    :skip(_) | :delay(_) => diversion_from(voyage, at + 1, reason)
  }
}

// What the diversion that's under way has yet to add.
pub spec fn still_to_come(voyage: Voyage, log: [Entry]) -> Int {
  if diverted_for(log) is some(reason) { diversion_from(voyage, log.size, reason) } else { 0 }
}

// What the last entry brings to be settled. A diversion counts once, in full, where it starts.
pub spec fn counted_at_last(voyage: Voyage, log: [Entry]) -> Int {
  entry = log.last() else return 0
  match entry {
    :call(_) => 0
    :detour(visit) | :early_call(visit) => if diverted_for(all_but_last(log)) == visit.reason {
      0
    } else {
      diversion_from(voyage, log.size - 1, visit.reason)
    }
    :skip(_) | :delay(_) => added_by_last(voyage, log)
  }
}

// What the latest diversion to start adds in all, including any of its entries that are to come.
pub spec fn latest_diversion(voyage: Voyage, log: [Entry]) -> Int {
  entry = log.last() else return 0
  before = all_but_last(log)
  if is_diverting(entry) and diverted_for(before) != reason_for(entry) {
    counted_at_last(voyage, log)
  } else {
    latest_diversion(voyage, before)
  }
}

pub spec fn is_diverting(entry: Entry) -> Bool { entry is :detour(_) | :early_call(_) }

// Whether the ship kept to its plan but for one unbroken run of detours and early calls, all for
// one reason.
pub spec fn strays_once(log: [Entry]) -> Bool {
  entry = log.last() else return true
  before = all_but_last(log)
  strays_once(before) and match entry {
    :call(_) => true
    :detour(visit) | :early_call(visit) => before.all(earlier => earlier is :call(_))
      or (before.last() is some(previous) and reason_for(previous) == visit.reason)
    :skip(_) | :delay(_) => false
  }
}

pub spec fn requested_by(voyage: Voyage, log: [Entry], program: Str) -> Int {
  claim result >= 0

  entry = log.last() else return 0
  is_its_request = reason_for(entry) is some(:request(asker)) and asker == program
  requested_by(voyage, all_but_last(log), program)
    + if is_its_request { max(counted_at_last(voyage, log), 0) } else { 0 }
}

// The cost of the extra miles and the waits that this program asked for.
pub spec fn delays_for(voyage: Voyage, log: [Entry], program: Str) -> Int {
  claim result >= 0

  entry = log.last() else return 0
  delays_for(voyage, all_but_last(log), program)
    + if entry is :delay(delay) and delay.reason is :request(asker) and asker == program {
      voyage.cost_per_mile.units * delay.miles + delay.cost.units
    } else {
      0
    }
}

// What the program was charged for diversions and skips.
pub spec fn refundable_to(voyage: Voyage, log: [Entry], program: Str) -> Int {
  requested_by(voyage, log, program) - delays_for(voyage, log, program)
}

pub spec fn lost_to_weather(voyage: Voyage, log: [Entry]) -> Int {
  claim result >= 0

  entry = log.last() else return 0
  lost_to_weather(voyage, all_but_last(log))
    + if reason_for(entry) is some(:weather) { max(counted_at_last(voyage, log), 0) } else { 0 }
}

// All that the departures added, whoever bears it, and with no savings taken off, even
// within a diversion.
pub spec fn extra_costs(voyage: Voyage, log: [Entry]) -> Int {
  claim result >= 0
  claim cost_behind(voyage, log) + cost_ahead(voyage, log) <= cost_ahead(voyage, []) + result

  if log.is_empty() { return 0 }
  extra_costs(voyage, all_but_last(log)) + max(added_by_last(voyage, log), 0)
}

// The weather losses and everyone's requests together.
pub spec fn net_extra_costs(voyage: Voyage, log: [Entry]) -> Int {
  claim result >= 0

  if log.is_empty() { return 0 }
  net_extra_costs(voyage, all_but_last(log)) + max(counted_at_last(voyage, log), 0)
}

pub spec fn saved(voyage: Voyage, log: [Entry]) -> Int {
  claim result >= 0

  if log.is_empty() { return 0 }
  saved(voyage, all_but_last(log)) + max(-counted_at_last(voyage, log), 0)
}

// Whether the list has one item for each entry that has a reason, in order, and no others.
pub spec fn itemizes(departures: [Departure], voyage: Voyage, log: [Entry]) -> Bool {
  decreases log.size

  entry = log.last() else return departures.is_empty()
  if reason_for(entry) is none { return itemizes(departures, voyage, all_but_last(log)) }
  departure = departures.last() else return false
  describes_last(departure, voyage, log)
    and itemizes(departures[..departures.size - 1], voyage, all_but_last(log))
}

// Whether the item has the last entry's number, what that entry added, and who bears it.
pub spec fn describes_last(departure: Departure, voyage: Voyage, log: [Entry]) -> Bool {
  entry = log.last() else return false
  added = added_by_last(voyage, log)
  whole = if is_diverting(entry) { latest_diversion(voyage, log) } else { added }
  departure.entry == log.size
    and departure.miles == miles_in_all(voyage, log) - miles_in_all(voyage, all_but_last(log))
    and departure.amount.units == added
    and reason_for(entry) is some(reason)
    and is_outcome_of(departure.outcome, reason, whole)
}

// Whether this is who bears a diversion, a skip or a delay that added so much.
pub spec fn is_outcome_of(outcome: Outcome, reason: Reason, added: Int) -> Bool {
  match outcome {
    :saving => added < 0
    :weather_loss => added >= 0 and reason is :weather
    :charged(payer) => added >= 0 and reason is :request(asker) and asker == payer
  }
}

// What a reader of the list gets by adding up the items of one kind.
pub spec fn listed_charges(departures: [Departure], program: Str) -> Int {
  departures.sum(item => if item.outcome is :charged(payer) and payer == program {
    item.amount.units
  } else {
    0
  })
}

pub spec fn listed_losses(departures: [Departure]) -> Int {
  departures.sum(item => if item.outcome is :weather_loss { item.amount.units } else { 0 })
}

pub spec fn listed_savings(departures: [Departure]) -> Int {
  departures.sum(item => if item.outcome is :saving { -item.amount.units } else { 0 })
}

// The work that was logged where the ship stopped. The plan's work has no part in it.
pub spec fn work_done(log: [Entry]) -> [Job] {
  entry = log.last() else return []
  match entry {
    :call(stop) => work_done(all_but_last(log)) + stop.work
    :detour(visit) | :early_call(visit) => work_done(all_but_last(log)) + visit.work
    :skip(_) | :delay(_) => work_done(all_but_last(log))
  }
}

pub spec fn work_planned(stops: [Stop]) -> [Job] {
  stop = stops.last() else return []
  work_planned(stops[..stops.size - 1]) + stop.work
}

pub spec fn is_known(name: Str, programs: [Program]) -> Bool {
  programs.any(program => program.name == name)
}

pub spec fn are_for_known(jobs: [Job], programs: [Program]) -> Bool {
  every job in jobs { is_known(job.program, programs) }
}

// Whether all of the log's work and requests are from the voyage's programs.
pub spec fn knows_its_programs(voyage: Voyage, log: [Entry]) -> Bool {
  entry = log.last() else return true
  knows_its_programs(voyage, all_but_last(log))
    and (if reason_for(entry) is some(:request(asker)) { is_known(asker, voyage.programs) })
    and match entry {
      :call(stop) => are_for_known(stop.work, voyage.programs)
      :detour(visit) | :early_call(visit) => are_for_known(visit.work, voyage.programs)
      :skip(_) | :delay(_) => true
    }
}

pub spec fn is_sound_so_far(voyage: Voyage, log: [Entry]) -> Bool {
  keeps_to_route(voyage, log) and has_distances(voyage, log) and knows_its_programs(voyage, log)
}

// Whether there's nothing wrong with the voyage.
pub spec fn is_sound(voyage: Voyage) -> Bool {
  has_distinct_names(voyage.programs)
    and voyage.programs.any(program => program.share > 0)
    and (every stop in voyage.stops { are_for_known(stop.work, voyage.programs) })
    and is_sound_so_far(voyage, voyage.log)
    and stops_after(voyage, voyage.log).is_empty()
}

// Whether the log is sound before this entry, counting from 1, and isn't with it.
pub spec fn is_first_fault(voyage: Voyage, number: Int) -> Bool {
  1 <= number <= voyage.log.size
    and is_sound_so_far(voyage, voyage.log[..number - 1])
    and not is_sound_so_far(voyage, voyage.log[..number])
}

pub spec fn cost_of(jobs: [Job]) -> Int {
  claim result >= 0

  jobs.sum(job => job.cost.units)
}

pub spec fn cost_to(program: Str, jobs: [Job]) -> Int {
  claim result >= 0

  jobs.sum(job => if job.program == program { job.cost.units } else { 0 })
}

pub spec fn ship_cost(voyage: Voyage, log: [Entry]) -> Int {
  cost_behind(voyage, log) + cost_of(work_done(log))
}

// What the bill's total has to be.
pub spec fn sum_of_parts(bill: Bill) -> Int {
  bill.shared.units
    + bill.requested.units
    - bill.refund.units
    + bill.work.units
    + bill.adjustment.units
    + bill.fees.units
    + bill.transfer.units
}

// Whether what's due and the credit follow from the total and what was paid.
pub spec fn is_balanced(bill: Bill) -> Bool {
  bill.paid.units + bill.due.units - bill.credit.units == bill.total.units
    and min(bill.due, bill.credit) == 0
}

// Whether the bill has just the program's logged work, and no adjustment or fee.
pub spec fn is_as_logged(bill: Bill, log: [Entry]) -> Bool {
  bill.work.units == cost_to(bill.program, work_done(log))
    and bill.adjustment == 0
    and bill.fees == 0
}

// Whether 64 bits hold the voyage's miles, and the cents of the plan, the extra costs and the work.
pub spec fn fits(voyage: Voyage, log: [Entry]) -> Bool {
  plan = cost_ahead(voyage, []) + cost_of(work_planned(voyage.stops))
  miles_in_all(voyage, log) <= Int.max_value()
    and plan + extra_costs(voyage, log) + cost_of(work_done(log)) <= Int.max_value()
}

pub spec fn totals_fit(voyage: Voyage, log: [Entry]) -> Bool {
  net_extra_costs(voyage, log) <= Int.max_value() and saved(voyage, log) <= Int.max_value()
}

pub spec fn always_fits(voyage: Voyage) -> Bool {
  every size in 0..=voyage.log.size { fits(voyage, voyage.log[..size]) }
}

spec fn all_but_last(log: [Entry]) -> [Entry] { log[..max(log.size - 1, 0)] }
