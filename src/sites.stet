// What the log says about each place, so that a long invoice needn't search it for every line.
import ./voyage { Entry }

pub data Sites {
  named: Set<Text> = Set(),  // the places that are in the log at all
  skipped: Set<Text> = Set(),
  worked: Set<(Text, Text)> = Set(),  // each program, with a place where it has work
}

pub fn sites_in(log: [Entry]) -> Sites {
  var sites = Sites {}
  for entry in log {
    place = entry.place() else continue
    sites.named.add(place)
    if entry is :skip(_) { sites.skipped.add(place) }
    for job in entry.work() { sites.worked.add((job.program, place)) }
  }

  sites
}
