// What follows from the rules for diversions, whatever the code does.
import ./rules {
  added_by_last, cost_ahead, cost_behind, counted_at_last, diverted_for, extra_costs,
  keeps_to_route, latest_diversion, net_extra_costs, saved, still_to_come, strays_once, always_fits,
  fits, has_distances, is_sound, stays_sound_when_cut, totals_fit,
}
import ./voyage { Entry, Voyage }

// Each entry's amount is counted once: at that entry, or earlier, where its diversion started.
pub proof fn is_counted_once(voyage: Voyage, at: Int) {
  require 0 <= at < voyage.log.size and keeps_to_route(voyage, voyage.log[..at + 1])

  spec before = voyage.log[..at]
  spec after = voyage.log[..at + 1]

  claim still_to_come(voyage, before) + counted_at_last(voyage, after)
    == added_by_last(voyage, after) + still_to_come(voyage, after)
  claim if voyage.log[at] is :call(_) { added_by_last(voyage, after) == 0 }
}

// Settling entries together loses no cent, and charges no more than settling each alone would.
pub proof fn netting_adds_nothing(voyage: Voyage, size: Int) {
  require 0 <= size <= voyage.log.size and keeps_to_route(voyage, voyage.log[..size])
  decreases size

  spec log = voyage.log[..size]
  spec whole = latest_diversion(voyage, log)
  spec rest = still_to_come(voyage, log)

  claim cost_behind(voyage, log) + cost_ahead(voyage, log) + rest
    == cost_ahead(voyage, []) + net_extra_costs(voyage, log) - saved(voyage, log)
  claim net_extra_costs(voyage, log) - max(whole, 0) + max(whole - rest, 0)
    <= extra_costs(voyage, log)

  if size > 0 {
    netting_adds_nothing(voyage, size - 1)
    is_counted_once(voyage, size - 1)
  }
}

// When the log ends, its miles and delays have cost just what was planned and added, less savings.
pub proof fn whole_log_is_settled(voyage: Voyage) {
  require is_sound(voyage)

  spec log = voyage.log

  claim cost_behind(voyage, log)
    == cost_ahead(voyage, []) + net_extra_costs(voyage, log) - saved(voyage, log)
  claim if always_fits(voyage) { totals_fit(voyage, log) }

  netting_adds_nothing(voyage, log.size)

  // No diversion has more to come, and no stop is left to sail to.
  prove log[..log.size] == log and still_to_come(voyage, log) == 0
  prove cost_ahead(voyage, log) == 0
}

// What holds all through a voyage holds before its first entry, and after its last.
pub proof fn holds_at_both_ends(voyage: Voyage) {
  claim if is_sound(voyage) { has_distances(voyage, []) }
  claim if always_fits(voyage) { fits(voyage, []) }
  claim if is_sound(voyage) and always_fits(voyage) { totals_fit(voyage, voyage.log) }

  stays_sound_when_cut(voyage, voyage.log, 0)
  if is_sound(voyage) { whole_log_is_settled(voyage) }
}

pub proof fn totals_only_grow(voyage: Voyage, log: [Entry], size: Int) {
  require 0 <= size <= log.size
  decreases log.size

  claim net_extra_costs(voyage, log[..size]) <= net_extra_costs(voyage, log)
  claim saved(voyage, log[..size]) <= saved(voyage, log)

  if size < log.size { totals_only_grow(voyage, log[..log.size - 1], size) }
}

// If the ship strayed only once, that diversion is all that there is to settle.
pub proof fn one_stray_is_one_diversion(voyage: Voyage, log: [Entry]) {
  require strays_once(log)
  decreases log.size

  spec whole = latest_diversion(voyage, log)

  claim net_extra_costs(voyage, log) == max(whole, 0) and saved(voyage, log) == max(-whole, 0)
  claim if log.all(entry => entry is :call(_)) { whole == 0 and diverted_for(log) is none }

  if not log.is_empty() { one_stray_is_one_diversion(voyage, log[..log.size - 1]) }
}
