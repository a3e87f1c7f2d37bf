test "the README's example" {
  trip = Voyage {
    cost_per_mile: 10,
    programs: [Program { name: "tide", share: 1 }, Program { name: "wave", share: 1 }],
    start: "Port",
    stops: [Stop { place: "Port" }],
    distances: Map.of_pairs([("Port", Map.of_pairs([("X", 25)]))]),
    log: [:detour(Visit { place: "X", reason: :request("wave") }), :call(Stop { place: "Port" })],
  }

  expect settle(trip).bills.map(bill => bill.due) == [0, 500]
}
