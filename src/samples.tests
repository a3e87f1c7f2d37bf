// What the tests have in common.
import ./distances { Distances }

// A, B and C are the other corners of a rectangle of 30 by 40 miles that starts at Port, and X is
// at its center.
pub const sea: Distances = Map.of_pairs([
  ("Port", Map.of_pairs([("A", 30), ("B", 50), ("C", 40), ("X", 25)])),
  ("A", Map.of_pairs([("B", 40), ("C", 50), ("X", 25)])),
  ("B", Map.of_pairs([("C", 30), ("X", 25)])),
  ("C", Map.of_pairs([("X", 25)])),
])
