import ./problems { Refusal }
import ./samples {
  at_a, at_b, at_c, call, circuit_with, delay, detour, early_call, home, job, refusal_of, skip,
  totals,
}
import ./voyage { Reason }
import ../resettle { settle }

fn as_planned() -> Voyage { circuit_with([at_a, at_b, at_c, home]) }

test "a voyage that goes to plan costs each program what it agreed" {
  settled = settle(as_planned())
  expect settled.cost == 2000
  expect settled.bills.map(bill => bill.shared) == [700, 420, 280]
  expect settled.bills.map(bill => bill.total) == [800, 620, 580]
  expect settled.bills.all(bill => bill.agreed == bill.total and bill.due == 0 and bill.credit == 0)
}

test "work is billed as it was logged, and not as it was planned" {
  settled =
    settle(circuit_with([call("A", job("tide", 150) + job("wind", 5)), call("B"), at_c, home]))
  expect settled.bills.map(bill => bill.work) == [150, 0, 305]
  expect settled.bills.map(bill => bill.due) == [50, 0, 5]
  expect settled.bills.map(bill => bill.credit) == [0, 200, 0]
}

test "a bill is set against what was really paid" {
  var voyage = as_planned()
  voyage.programs[0].paid = 0
  voyage.programs[1].paid = 1000
  expect settle(voyage).bills.map(bill => (bill.due, bill.credit)) == [(800, 0), (0, 380), (0, 0)]
}

test "no cent is lost to rounding" {
  var voyage = as_planned()
  for edit program in voyage.programs { program.share = 1 }
  expect settle(voyage).bills.map(bill => bill.shared) == [466.67, 466.67, 466.66]
}

test "programs need their own names, and someone needs a share" {
  var voyage = as_planned()
  voyage.programs[2].name = "tide"
  expect refusal_of(voyage) == Refusal { problem: :repeated_program("tide") }

  for edit program in voyage.programs { program.share = 0 }
  expect refusal_of(voyage) == Refusal { problem: :no_shares }
  expect refusal_of(Voyage { ..voyage, programs: [] }) == Refusal { problem: :no_shares }
}

test "work has to be for a known program" {
  var voyage = circuit_with([at_a, call("B", job("kelp", 1))])
  expect refusal_of(voyage) == Refusal { problem: :unknown_program("kelp"), entry: 2 }
  voyage.stops[0].work = job("ice", 1)
  expect refusal_of(voyage) == Refusal { problem: :unknown_program("ice") }
}

test "the log has to account for every stop" {
  expect refusal_of(circuit_with([at_a, at_c]))
    == Refusal { problem: :not_next("C", "B"), entry: 2 }

  expect refusal_of(circuit_with([at_a, at_b, at_c])) == Refusal { problem: :unfinished("Port") }
}

test "a cost that's too large to add up is refused" {
  voyage = Voyage { ..as_planned(), cost_per_mile: Money.units(Int.max_value() / 100) }
  expect refusal_of(voyage) == Refusal { problem: :too_large }
}

test "a requested detour is charged to whoever asked, and to nobody else" {
  rescue = detour("X", :request("wind"), job("wind", 50) + job("wave", 7))
  settled = settle(circuit_with([at_a, rescue, at_b, at_c, home]))
  expect settled.departures
    == [Departure { entry: 2, miles: 10, amount: 100, outcome: :charged("wind") }]
  expect totals(settled) == [800, 620 + 7, 580 + 100 + 50]
  expect settled.cost == 2157
}

test "a detour is measured against the route as it then stood" {
  rescue = detour("X", :request("wind"))

  // Without B, the ship was going to pass X anyway.
  skipped_first = settle(circuit_with([at_a, skip("B"), rescue, at_c, home]))
  expect (skipped_first.bills[2].requested, skipped_first.savings) == (0, 200)

  skipped_later = settle(circuit_with([at_a, rescue, skip("B"), at_c, home]))
  expect (skipped_later.bills[2].requested, skipped_later.savings) == (100, 300)
  expect skipped_later.cost == skipped_first.cost
}

test "a second detour is measured from the first" {
  log = [detour("X", :request("wind")), detour("B", :request("wave")), at_a, at_b, at_c, home]
  expect settle(circuit_with(log)).bills.map(bill => bill.requested) == [0, 400, 200]
}

test "weather losses are shared" {
  settled =
    settle(circuit_with([at_a, delay(:weather, 6, 40), detour("X", :weather), at_b, at_c, home]))
  expect settled.weather == 60 + 40 + 100
  expect totals(settled) == [800 + 100, 620 + 60, 580 + 40]
}

test "a requested delay is charged to whoever asked" {
  settled = settle(circuit_with([at_a, delay(:request("tide"), 6, 40), at_b, at_c, home]))
  expect totals(settled) == [900, 620, 580]
}

test "a skipped station's work isn't billed, and its miles are a shared saving" {
  settled = settle(circuit_with([at_a, skip("B", each(:weather, :request("tide"))), at_c, home]))
  expect settled.departures == [Departure { entry: 2, miles: -20, amount: -200, outcome: :saving }]
  expect settled.bills.map(bill => bill.work) == [100, 0, 300]
  expect settled.bills.map(bill => bill.credit) == [100, 60 + 200, 40]
}

test "the ship can't call at a skipped station, but it can make a detour back there" {
  expect refusal_of(circuit_with([at_a, skip("B"), at_b]))
    == Refusal { problem: :not_ahead("B"), entry: 3 }

  back = detour("B", :request("wave"), job("wave", 200))
  wave = settle(circuit_with([at_a, skip("B"), at_c, back, home])).bills[1]
  expect (wave.requested, wave.work) == (400, 200)
}

test "only a stop that's still ahead can be made early or skipped" {
  // A was made, B was skipped and X was never planned.
  place = each("A", "B", "X")
  reason: Reason = each(:weather, :request("wave"))
  entry = each(early_call(place, reason, job("wave", 200)), skip(place, reason))
  expect refusal_of(circuit_with([at_a, skip("B"), entry, at_c, home]))
    == Refusal { problem: :not_ahead(place), entry: 3 }
}

test "an early call is charged for what the new order adds" {
  urgent = early_call("B", :request("wave"), job("wave", 200))
  expect totals(settle(circuit_with([urgent, at_a, at_c, home]))) == [800, 620 + 400, 580]
}

test "a requested shortcut is a shared saving" {
  var voyage = circuit_with([early_call("A", :request("tide"), job("tide", 100)), at_b, at_c, home])
  voyage.stops.swap(0, 1)
  settled = settle(voyage)
  expect settled.savings == 400
  expect totals(settled) == [800, 620, 580]
}

test "a skip that lengthens the voyage goes by its reason" {
  var voyage = circuit_with([at_a, skip("B", :request("wave")), at_c, home])
  voyage.distances["A"]["C"] = 71
  expect totals(settle(voyage)) == [800, 420 + 10, 580]
}

test "a voyage that never sails is all credit" {
  settled = settle(circuit_with([skip("B"), skip("Port"), skip("A"), skip("C")]))
  expect settled.cost == 0
  expect settled.bills.map(bill => bill.credit) == [800, 620, 580]
}

test "savings beyond the shared costs go back to those who paid for detours" {
  // Both detours are charged for a way back to A, which the ship then never sails.
  log = [
    detour("X", :request("wave")),
    detour("C", :request("wind")),
    skip("A"),
    skip("B"),
    skip("C"),
    skip("Port"),
  ]
  settled = settle(circuit_with(log))
  expect (settled.cost, settled.shared, settled.refund) == (500, 0, 200)
  expect settled.bills.map(bill => bill.requested) == [0, 200, 500]
  expect totals(settled) == [0, 142.86, 357.14]
}

test "a request has to come from a known program, even if it saves money" {
  entry = each(detour("X", :request("kelp")), skip("B", :request("kelp")))
  expect refusal_of(circuit_with([entry]))
    == Refusal { problem: :unknown_program("kelp"), entry: 1 }
}

test "the table needs each leg of the route as it stood, even one that was never sailed" {
  var voyage = circuit_with([at_a, skip("B"), skip("C"), home])
  _ = voyage.distances["A"].swap_remove("C")
  expect refusal_of(voyage) == Refusal { problem: :no_distance("A", "C"), entry: 2 }

  // In this order, the route never goes from A to C.
  voyage.log.swap(1, 2)
  expect settle(voyage).cost == 700

  _ = voyage.distances["B"].swap_remove("C")
  expect refusal_of(voyage) == Refusal { problem: :no_distance("B", "C") }
}

test "a detour needs its distances" {
  expect refusal_of(circuit_with([at_a, detour("Y", :weather)]))
    == Refusal { problem: :no_distance("A", "Y"), entry: 2 }
}

// A voyage that stays in port, so its only cost is the work done there.
fn with_work_costing(cents: Int) -> Voyage {
  Voyage {
    ..as_planned(),
    stops: [],
    log: [detour("Port", :weather, job("wave", Money.units(cents)))],
  }
}

test "the largest cost that fits is settled, and a cent more is refused" {
  var voyage = with_work_costing(Int.max_value())
  expect totals(settle(voyage)) == [0, Money.units(Int.max_value()), 0]
  voyage.log.push(delay(:weather, 0, 0.01))
  expect refusal_of(voyage) == Refusal { problem: :too_large, entry: 2 }
}
