const strait: Distances = Map.of_pairs([
  ("East", Map.of_pairs([("West", 10), ("Rock", 4)])),
  ("West", Map.of_pairs([("East", 12)])),
])

test "a distance that's given one way serves for both" {
  expect between(strait, "East", "Rock") == 4
  expect between(strait, "Rock", "East") == 4
}

test "each way can have its own distance" {
  expect between(strait, "East", "West") == 10
  expect between(strait, "West", "East") == 12
}

test "a place is no distance from itself" { expect between(strait, "Rock", "Rock") == 0 }

test "a missing distance isn't guessed" {
  expect between(strait, "West", "Rock") fails Problem.no_distance("West", "Rock")
}
