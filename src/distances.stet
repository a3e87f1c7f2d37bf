// The distance table.
import ./problems { Problem }

pub type Miles = Int where it >= 0, "can't be negative"

// The miles from each place to others. A distance that's only given one way serves for both.
pub type Distances = Map<Text, Map<Text, Miles>>

pub fn between(distances: Distances, from: Str, to: Str) -> Miles {
  look_up(distances, from, to) else fail Problem.no_distance(from, to)
}

pub fn look_up(distances: Distances, from: Str, to: Str) -> Miles? {
  if from == to { return 0 }
  listed(distances, from, to) else listed(distances, to, from)
}

fn listed(distances: Distances, from: Str, to: Str) -> Miles? {
  row = try distances.get(from)
  try row.get(to)
}
