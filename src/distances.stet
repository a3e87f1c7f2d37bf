// The distance table.
import ./problems { Problem }

pub type Miles = Int where it >= 0, "can't be negative"

// The miles from each place to others. A distance that's only given one way serves for both.
pub type Distances = Map<Text, Map<Text, Miles>>

// Whether the table says how far it is from one place to the other.
pub spec fn has_leg(distances: Distances, from: Str, to: Str) -> Bool {
  opaque

  from == to
    or (distances.get(from) is some(from_row) and from_row.has(to))
    or (distances.get(to) is some(to_row) and to_row.has(from))
}

// The distance that claims go by. It only means something where `has_leg` holds.
pub spec fn leg(distances: Distances, from: Str, to: Str) -> Int {
  opaque

  claim result >= 0

  if from == to { return 0 }
  if distances.get(from) is some(row) and row.get(to) is some(miles) { return miles }
  if distances.get(to) is some(row) and row.get(from) is some(miles) { return miles }
  0
}

pub fn between(distances: Distances, from: Str, to: Str) -> Miles {
  claim succeeds == has_leg(distances, from, to)
  claim if succeeds { result == leg(distances, from, to) }

  if from == to { return 0 }
  listed(distances, from, to)
    else listed(distances, to, from)
    else fail Problem.no_distance(from, to)
}

fn listed(distances: Distances, from: Str, to: Str) -> Miles? {
  row = try distances.get(from)
  try row.get(to)
}
