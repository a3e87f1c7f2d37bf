// What the log says about each place, so that a long invoice needn't search it for every line.
import ./invoice_rules { has_work, is_in_log, is_skipped }
import ./voyage { Entry }

pub data Sites {
  named: Set<Text> = Set(),  // the places that are in the log at all
  skipped: Set<Text> = Set(),
  worked: Set<(Text, Text)> = Set(),  // each program, with a place where it has work
}

pub spec fn Sites.follow(self, log: [Entry]) -> Bool {
  (every place: Text { @named.has(place) == is_in_log(place, log) })
    and (every place: Text { @skipped.has(place) == is_skipped(place, log) })
    and every site: (Text, Text) { @worked.has(site) == has_work(site.0, site.1, log) }
}

pub fn sites_in(log: [Entry]) -> Sites {
  claim result.follow(log)

  var sites = Sites {}
  for at, entry in log {
    invariant sites.follow(log[..at])

    place = entry.place() else continue
    sites.named.add(place)
    if entry is :skip(_) { sites.skipped.add(place) }
    for job in entry.work() { sites.worked.add((job.program, place)) }
  }

  sites
}
