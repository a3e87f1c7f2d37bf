// What the tests have in common: a few voyages, the pieces to build others from, and ways to read
// the result.
import ./distances { Distances, Miles }
import ./money { Cost, Money }
import ./problems { Refusal }
import ./voyage {
  Delay, Entry, FeeLine, Job, Line, Program, Reason, ShipLine, Skip, Stop, Visit, Voyage, WorkLine,
}
import ../resettle { Settlement, settle }

// A, B and C are the other corners of a rectangle of 30 by 40 miles that starts at Port, and X is
// at its center.
pub const sea: Distances = Map.of_pairs([
  ("Port", Map.of_pairs([("A", 30), ("B", 50), ("C", 40), ("X", 25)])),
  ("A", Map.of_pairs([("B", 40), ("C", 50), ("X", 25)])),
  ("B", Map.of_pairs([("C", 30), ("X", 25)])),
  ("C", Map.of_pairs([("X", 25)])),
])

// The agreed route goes round the rectangle, which is 140 miles at 10.00 each. Each program has one
// station, and the agreed amounts are 800.00, 620.00 and 580.00.
pub fn circuit_with(take log: List<Entry>) -> Voyage {
  Voyage {
    cost_per_mile: 10,
    programs: [
      Program { name: "tide", share: 5 },
      Program { name: "wave", share: 3 },
      Program { name: "wind", share: 2 },
    ],
    start: "Port",
    stops: [
      Stop { place: "A", work: job("tide", 100) },
      Stop { place: "B", work: job("wave", 200) },
      Stop { place: "C", work: job("wind", 300) },
      Stop { place: "Port" },
    ],
    distances: sea,
    log,
  }
}

// The calls of the agreed route, with their planned work.
pub const at_a: Entry = call("A", job("tide", 100))
pub const at_b: Entry = call("B", job("wave", 200))
pub const at_c: Entry = call("C", job("wind", 300))
pub const home: Entry = call("Port")

// Tide and wave have one share each of a voyage from Port that has no work. A mile costs 10.00,
// and X is close to C. The loop by way of A, B and C is 140 miles, and by A, C and B it's 160.
pub fn even_split(stops: [Str], take log: List<Entry>) -> Voyage {
  Voyage {
    cost_per_mile: 10,
    programs: [Program { name: "tide", share: 1 }, Program { name: "wave", share: 1 }],
    start: "Port",
    stops: stops.map(place => Stop { place }),
    distances: Map.of_pairs([
      ("Port", Map.of_pairs([("A", 30), ("B", 50), ("C", 40), ("X", 45)])),
      ("A", Map.of_pairs([("B", 40), ("C", 50), ("X", 55)])),
      ("B", Map.of_pairs([("C", 30), ("X", 35)])),
      ("C", Map.of_pairs([("X", 10)])),
    ]),
    log,
  }
}

pub const usual_log: List<Entry> = [
  call("A", job("tide", 200)),
  detour("X", :request("wave"), job("wave", 100)),
  call("B", job("wave", 300)),
  skip("C"),
  home,
]

// By the usual log alone, the ship's cost is 2,300.00. Tide's bill is 800.00, of which 600.00 is
// sailing, and wave's is 1,500.00, of which 1,100.00 is sailing.
pub fn invoiced(take invoice: List<Line>?, take log: List<Entry> = usual_log) -> Voyage {
  var voyage = even_split(["A", "B", "C", "Port"], log)
  voyage.stops[0].work = job("tide", 200)
  voyage.stops[1].work = job("wave", 300)
  voyage.stops[2].work = job("tide", 400)
  Voyage { ..voyage, invoice }
}

// The ship goes to A and back, and waits out a storm. The bills of tide, wave and surf are
// 1,000.00, 400.00 and 400.00, and 200.00 of tide's is work. The agreed amounts are 700.00, 250.00
// and 250.00.
pub fn stormy() -> Voyage {
  Voyage {
    cost_per_mile: 10,
    programs: [
      Program { name: "tide", share: 2 },
      Program { name: "wave", share: 1 },
      Program { name: "surf", share: 1 },
    ],
    start: "Port",
    stops: [Stop { place: "A", work: job("tide", 200) }, Stop { place: "Port" }],
    distances: Map.of_pairs([
      ("Port", Map.of_pairs([("A", 50), ("X", 100), ("Y", 1)])),
      ("A", Map.of_pairs([("X", 100), ("Y", 50)])),
    ]),
    log: [call("A", job("tide", 200)), delay(:weather, 0, 600), home],
  }
}

// The stormy voyage, with these caps.
pub fn capped(tide: Cost? = none, wave: Cost? = none, surf: Cost? = none) -> Voyage {
  var voyage = stormy()
  for at, cap in [tide, wave, surf] { voyage.programs[at].cap = cap }
  voyage
}

// Gives a stormy voyage a detour of 1,500.00 for tide, after the call at A.
pub fn with_detour(take voyage: Voyage) -> Voyage {
  voyage.log.insert(1, detour("X", :request("tide")))
  voyage
}

pub fn job(program: Str, cost: Cost) -> List<Job> { [Job { program, cost }] }

pub fn call(place: Str, take work: List<Job> = []) -> Entry { :call(Stop { place, work }) }

pub fn detour(place: Str, take reason: Reason, take work: List<Job> = []) -> Entry {
  :detour(Visit { place, reason, work })
}

pub fn early_call(place: Str, take reason: Reason, take work: List<Job> = []) -> Entry {
  :early_call(Visit { place, reason, work })
}

pub fn skip(place: Str, take reason: Reason = :weather) -> Entry { :skip(Skip { place, reason }) }

pub fn delay(take reason: Reason, miles: Miles, cost: Cost) -> Entry {
  :delay(Delay { reason, miles, cost })
}

pub fn ship(amount: Money) -> Line { :ship(ShipLine { item: "Charter", amount }) }

pub fn work(program: Str, place: Str, amount: Cost) -> Line {
  :work(WorkLine { item: "Crane", amount, program, place })
}

pub fn fee(amount: Cost, entry: Int? = none) -> Line {
  :fee(FeeLine { item: "Pilot", amount, entry })
}

pub fn totals(settled: Settlement) -> List<Money> { settled.bills.map(bill => bill.total) }

pub fn adjustments(settled: Settlement) -> List<Money> {
  settled.bills.map(bill => bill.adjustment)
}

pub fn transfers(settled: Settlement) -> List<Money> { settled.bills.map(bill => bill.transfer) }

// Returns none if the voyage is settled.
pub fn refusal_of(voyage: Voyage) -> Refusal? {
  _ = settle(voyage) catch refusal { return refusal }
  none
}
