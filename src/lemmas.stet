// What follows from the rules, whatever the code does. These only help the prover, and never run.
import ./distances { Distances, has_leg, leg }
import ./invoice_rules {
  adjustment, fees_charged_to, invoice_total, is_known_line, jobs_of, matches_log, outcome_of,
  total_charged, total_with, was_ever_at, work_billed_to, work_left,
}
import ./route { is_charted, miles_through }
import ./rules {
  added_by_last, always_fits, are_for_known, calls_at, cost_ahead, cost_behind, cost_of, cost_to,
  counted_at_last, diverted_for, extra_costs, fits, has_distances, is_known, is_sound,
  is_sound_so_far, keeps_to_route, knows_its_programs, latest_diversion, net_extra_costs,
  reason_for, saved, skips_of, still_to_come, stops_after, stops_at, strays_once, totals_fit,
  work_done,
}
import ./voyage { Entry, Line, Voyage }

// The route

// Removing a stop changes only the legs on either side of it.
pub proof fn removing_a_stop(distances: Distances, here: Str, stops: [Text], at: Int) {
  require 0 <= at < stops.size

  claim miles_through(distances, here, stops) - miles_through(distances, here, stops.without(at))
    == miles_by_way_of(distances, if at == 0 { here } else { stops[at - 1] }, stops[at..])

  if at > 0 { removing_a_stop(distances, stops[0], stops[1..], at - 1) }
}

// What it adds to go from `from` to the second of these stops by way of the first.
spec fn miles_by_way_of(distances: Distances, from: Str, stops: [Text]) -> Int {
  via = stops.first() else return 0
  to = stops.get(1) else return leg(distances, from, via)
  leg(distances, from, via) + leg(distances, via, to) - leg(distances, from, to)
}

// A charted route has the legs on either side of a stop, and without that stop needs just one more.
pub proof fn legs_around_a_stop(distances: Distances, here: Str, stops: [Text], at: Int) {
  require 0 <= at < stops.size

  spec from = if at == 0 { here } else { stops[at - 1] }
  spec is_last = at == stops.size - 1

  claim if is_charted(distances, here, stops) {
    has_leg(distances, from, stops[at])
      and (is_last or has_leg(distances, stops[at], stops[at + 1]))
      and is_charted(distances, here, stops.without(at))
        == (is_last or has_leg(distances, from, stops[at + 1]))
  }

  if at > 0 { legs_around_a_stop(distances, stops[0], stops[1..], at - 1) }
}

// The log

// Every agreed stop has been made, has been skipped or is still ahead.
pub proof fn no_stop_is_used_twice(voyage: Voyage, log: [Entry], place: Str) {
  require keeps_to_route(voyage, log)

  claim calls_at(place, log)
      + skips_of(place, log)
      + stops_after(voyage, log).count(stop => stop == place)
    == stops_at(place, voyage.stops)

  if not log.is_empty() { no_stop_is_used_twice(voyage, log[..log.size - 1], place) }
}

pub proof fn stays_sound_when_cut(voyage: Voyage, log: [Entry], size: Int) {
  require 0 <= size <= log.size
  decreases log.size

  claim if is_sound_so_far(voyage, log) { is_sound_so_far(voyage, log[..size]) }

  if size < log.size { stays_sound_when_cut(voyage, log[..log.size - 1], size) }
}

pub proof fn each_entry_is_known(voyage: Voyage, log: [Entry]) {
  require knows_its_programs(voyage, log)
  decreases log.size

  claim every entry in log {
    are_for_known(jobs_of(entry), voyage.programs)
      and if reason_for(entry) is some(:request(asker)) { is_known(asker, voyage.programs) }
  }

  if not log.is_empty() { each_entry_is_known(voyage, log[..log.size - 1]) }
}

// What holds all through a voyage holds before its first entry, and after its last.
pub proof fn holds_at_both_ends(voyage: Voyage) {
  claim if is_sound(voyage) { has_distances(voyage, []) }
  claim if always_fits(voyage) { fits(voyage, []) }
  claim if is_sound(voyage) and always_fits(voyage) { totals_fit(voyage, voyage.log) }

  stays_sound_when_cut(voyage, voyage.log, 0)
  if is_sound(voyage) { whole_log_is_settled(voyage) }
}

// Diversions

// Each entry's amount is counted once: at that entry, or earlier, where its diversion started.
pub proof fn is_counted_once(voyage: Voyage, at: Int) {
  require 0 <= at < voyage.log.size and keeps_to_route(voyage, voyage.log[..at + 1])

  spec before = voyage.log[..at]
  spec after = voyage.log[..at + 1]

  claim still_to_come(voyage, before) + counted_at_last(voyage, after)
    == added_by_last(voyage, after) + still_to_come(voyage, after)
  claim if voyage.log[at] is :call(_) { added_by_last(voyage, after) == 0 }
}

// Settling entries together loses no cent, and charges no more than settling each alone would.
pub proof fn netting_adds_nothing(voyage: Voyage, size: Int) {
  require 0 <= size <= voyage.log.size and keeps_to_route(voyage, voyage.log[..size])
  decreases size

  spec log = voyage.log[..size]
  spec whole = latest_diversion(voyage, log)
  spec rest = still_to_come(voyage, log)

  claim cost_behind(voyage, log) + cost_ahead(voyage, log) + rest
    == cost_ahead(voyage, []) + net_extra_costs(voyage, log) - saved(voyage, log)
  claim net_extra_costs(voyage, log) - max(whole, 0) + max(whole - rest, 0)
    <= extra_costs(voyage, log)

  if size > 0 {
    netting_adds_nothing(voyage, size - 1)
    is_counted_once(voyage, size - 1)
  }
}

// When the log ends, its miles and delays have cost just what was planned and added, less savings.
pub proof fn whole_log_is_settled(voyage: Voyage) {
  require is_sound(voyage)

  spec log = voyage.log

  claim cost_behind(voyage, log)
    == cost_ahead(voyage, []) + net_extra_costs(voyage, log) - saved(voyage, log)
  claim if always_fits(voyage) { totals_fit(voyage, log) }

  netting_adds_nothing(voyage, log.size)

  // No diversion has more to come, and no stop is left to sail to.
  prove log[..log.size] == log and still_to_come(voyage, log) == 0
  prove cost_ahead(voyage, log) == 0
}

pub proof fn totals_only_grow(voyage: Voyage, log: [Entry], size: Int) {
  require 0 <= size <= log.size
  decreases log.size

  claim net_extra_costs(voyage, log[..size]) <= net_extra_costs(voyage, log)
  claim saved(voyage, log[..size]) <= saved(voyage, log)

  if size < log.size { totals_only_grow(voyage, log[..log.size - 1], size) }
}

// If the ship strayed only once, that diversion is all that there is to settle.
pub proof fn one_stray_is_one_diversion(voyage: Voyage, log: [Entry]) {
  require strays_once(log)
  decreases log.size

  spec whole = latest_diversion(voyage, log)

  claim net_extra_costs(voyage, log) == max(whole, 0) and saved(voyage, log) == max(-whole, 0)
  claim if log.all(entry => entry is :call(_)) { whole == 0 and diverted_for(log) is none }

  if not log.is_empty() { one_stray_is_one_diversion(voyage, log[..log.size - 1]) }
}

// The invoice

proof fn ship_lines_replace_nothing(lines: [Line], log: [Entry]) {
  decreases log.size

  claim if lines.all(line => line is :ship(_)) { work_left(lines, log) == work_done(log) }

  if not log.is_empty() { ship_lines_replace_nothing(lines, log[..log.size - 1]) }
}

// An invoice that matches the log is sound line by line, and leaves nothing to divide or charge.
pub proof fn a_match_adds_nothing(lines: [Line], voyage: Voyage) {
  spec log = voyage.log

  claim if matches_log(lines, voyage) {
    adjustment(lines, voyage) == 0
      and total_with(:shared, lines, log) == 0
      and (every line in lines { is_known_line(line, voyage) })
      and lines.any(line => line is :ship(_))
      and every program: Text {
        work_billed_to(program, lines, log) == cost_to(program, work_done(log))
          and fees_charged_to(program, lines, log) == 0
      }
  }

  ship_lines_replace_nothing(lines, log)
}

pub proof fn unvisited_work_is_disputed(lines: [Line], voyage: Voyage) {
  claim every line in lines {
    if is_known_line(line, voyage) and line is :work(work) and not was_ever_at(work.place, voyage) {
      outcome_of(line, voyage.log) is :disputed
    }
  }
}

// What's left of any part of the log's work is no more than all of it.
pub proof fn work_left_is_logged(lines: [Line], log: [Entry], size: Int) {
  require 0 <= size <= log.size
  decreases log.size

  claim cost_of(work_left(lines, log[..size])) <= cost_of(work_done(log))

  if not log.is_empty() {
    work_left_is_logged(lines, log[..log.size - 1], min(size, log.size - 1))
  }
}

// Each line has one outcome, and only a ship line can be negative.
pub proof fn outcomes_add_up(lines: [Line], log: [Entry]) {
  decreases lines.size

  claim invoice_total(lines)
    == total_with(:ship, lines, log)
      + total_with(:shared, lines, log)
      + total_with(:disputed, lines, log)
      + total_charged(lines, log)
  claim total_with(:shared, lines, log) >= 0
    and total_with(:disputed, lines, log) >= 0
    and total_charged(lines, log) >= 0

  if not lines.is_empty() { outcomes_add_up(lines[..lines.size - 1], log) }
}
