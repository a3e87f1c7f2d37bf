// What the tests have in common.
import ./distances { Distances, Miles }
import ./money { Cost, Money }
import ./voyage {
  Delay, Entry, FeeLine, Job, Line, Program, Reason, ShipLine, Skip, Stop, Visit, Voyage, WorkLine,
}

// A, B and C are the other corners of a rectangle of 30 by 40 miles that starts at Port, and X is
// at its center.
pub const sea: Distances = Map.of_pairs([
  ("Port", Map.of_pairs([("A", 30), ("B", 50), ("C", 40), ("X", 25)])),
  ("A", Map.of_pairs([("B", 40), ("C", 50), ("X", 25)])),
  ("B", Map.of_pairs([("C", 30), ("X", 25)])),
  ("C", Map.of_pairs([("X", 25)])),
])

// The agreed route goes round the rectangle, which is 140 miles at 10.00 each. Each program has one
// station, and the agreed amounts are 800.00, 620.00 and 580.00.
pub fn circuit_with(take log: List<Entry>) -> Voyage {
  Voyage {
    cost_per_mile: 10,
    programs: [
      Program { name: "tide", share: 5 },
      Program { name: "wave", share: 3 },
      Program { name: "wind", share: 2 },
    ],
    start: "Port",
    stops: [
      Stop { place: "A", work: job("tide", 100) },
      Stop { place: "B", work: job("wave", 200) },
      Stop { place: "C", work: job("wind", 300) },
      Stop { place: "Port" },
    ],
    distances: sea,
    log,
  }
}

// Tide and wave have one share each of a voyage from Port that has no work. A mile costs 10.00,
// and X is close to C. The loop by way of A, B and C is 140 miles, and by A, C and B it's 160.
pub fn even_split(stops: [Str], take log: List<Entry>) -> Voyage {
  Voyage {
    cost_per_mile: 10,
    programs: [Program { name: "tide", share: 1 }, Program { name: "wave", share: 1 }],
    start: "Port",
    stops: stops.map(place => Stop { place }),
    distances: Map.of_pairs([
      ("Port", Map.of_pairs([("A", 30), ("B", 50), ("C", 40), ("X", 45)])),
      ("A", Map.of_pairs([("B", 40), ("C", 50), ("X", 55)])),
      ("B", Map.of_pairs([("C", 30), ("X", 35)])),
      ("C", Map.of_pairs([("X", 10)])),
    ]),
    log,
  }
}

pub fn job(program: Str, cost: Cost) -> List<Job> { [Job { program, cost }] }

pub fn call(place: Str, take work: List<Job> = []) -> Entry { :call(Stop { place, work }) }

pub fn detour(place: Str, take reason: Reason, take work: List<Job> = []) -> Entry {
  :detour(Visit { place, reason, work })
}

pub fn early_call(place: Str, take reason: Reason, take work: List<Job> = []) -> Entry {
  :early_call(Visit { place, reason, work })
}

pub fn skip(place: Str, take reason: Reason = :weather) -> Entry { :skip(Skip { place, reason }) }

pub fn delay(take reason: Reason, miles: Miles, cost: Cost) -> Entry {
  :delay(Delay { reason, miles, cost })
}

pub fn ship(amount: Money) -> Line { :ship(ShipLine { item: "Charter", amount }) }

pub fn work(program: Str, place: Str, amount: Cost) -> Line {
  :work(WorkLine { item: "Crane", amount, program, place })
}

pub fn fee(amount: Cost, entry: Int? = none) -> Line {
  :fee(FeeLine { item: "Pilot", amount, entry })
}

// The calls of the agreed route, with their planned work.
pub const at_a: Entry = call("A", job("tide", 100))
pub const at_b: Entry = call("B", job("wave", 200))
pub const at_c: Entry = call("C", job("wind", 300))
pub const home: Entry = call("Port")
