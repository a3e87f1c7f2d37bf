import ./samples { sea }

fn circuit() -> Route { Route { here: "Port", ahead: ["A", "B", "C", "Port"] } }

test "a route's length is the sum of its legs" {
  expect circuit().length(sea) == 140
  expect Route { here: "Port", ahead: [] }.length(sea) == 0
}

test "a call has to be at the next stop" {
  var route = circuit()
  expect route.call(sea, "B") fails Problem.not_next("B", "A")
  expect route.call(sea, "X") fails Problem.not_ahead("X")
  expect route.call(sea, "A") == Move { sailed: 30, added: 0 }
  expect route == Route { here: "A", ahead: ["B", "C", "Port"] }
}

test "a detour adds the way there and on to the next stop, less the direct leg" {
  var route = circuit()
  expect route.detour(sea, "X") == Move { sailed: 25, added: 25 + 25 - 30 }
  expect route == Route { ..circuit(), here: "X" }
}

test "a detour after the last stop adds only the way there" {
  var route = Route { here: "Port", ahead: [] }
  expect route.detour(sea, "X") == Move { sailed: 25, added: 25 }
}

test "any stop ahead can be skipped, but only once" {
  var route = circuit()
  expect route.skip(sea, "B") == Move { sailed: 0, added: 50 - 40 - 30 }
  expect route.skip(sea, "B") fails Problem.not_ahead("B")
  expect route.skip(sea, "Port") == Move { sailed: 0, added: -40 }
  expect route == Route { here: "Port", ahead: ["A", "C"] }
}

test "a skip drops only the next of two stops at one place" {
  var route = Route { here: "Port", ahead: ["A", "B", "A"] }
  _ = route.skip(sea, "A")
  expect route.ahead == ["B", "A"]
}

test "an early call moves a stop to the front" {
  var route = circuit()
  expect route.call_early(sea, "B") == Move { sailed: 50, added: (50 + 40 + 50 + 40) - 140 }
  expect route == Route { here: "B", ahead: ["A", "C", "Port"] }
  expect route.call_early(sea, "A") == Move { sailed: 40, added: 0 }
}

test "a route that's too long to add up is refused" {
  far: Distances = Map.of_pairs([("Port", Map.of_pairs([("A", Int.max_value())]))])
  var route = Route { here: "Port", ahead: ["A", "Port"] }
  expect route.length(far) fails Problem.too_large
  expect route.skip(far, "A") fails Problem.too_large
}
