import ./samples { at_a, at_b, at_c, call, circuit_with, home, job }

fn as_planned() -> Voyage { circuit_with([at_a, at_b, at_c, home]) }

test "a voyage that goes to plan costs each program what it agreed" {
  settled = settle(as_planned())
  expect settled.cost == 2000
  expect settled.bills.map(bill => bill.shared) == [700, 420, 280]
  expect settled.bills.map(bill => bill.total) == [800, 620, 580]
  expect settled.bills.all(bill => bill.agreed == bill.total and bill.due == 0 and bill.credit == 0)
}

test "work is billed as it was logged, and not as it was planned" {
  settled =
    settle(circuit_with([call("A", job("tide", 150) + job("wind", 5)), call("B"), at_c, home]))
  expect settled.bills.map(bill => bill.work) == [150, 0, 305]
  expect settled.bills.map(bill => bill.due) == [50, 0, 5]
  expect settled.bills.map(bill => bill.credit) == [0, 200, 0]
}

test "a bill is set against what was really paid" {
  var voyage = as_planned()
  voyage.programs[0].paid = 0
  voyage.programs[1].paid = 1000
  expect settle(voyage).bills.map(bill => (bill.due, bill.credit)) == [(800, 0), (0, 380), (0, 0)]
}

test "no cent is lost to rounding" {
  var voyage = as_planned()
  for edit program in voyage.programs { program.share = 1 }
  expect settle(voyage).bills.map(bill => bill.shared) == [466.67, 466.67, 466.66]
}

test "programs need their own names, and someone needs a share" {
  var voyage = as_planned()
  voyage.programs[2].name = "tide"
  expect settle(voyage) fails Refusal { problem: :repeated_program("tide"), entry: none }
  for edit program in voyage.programs { program.share = 0 }
  expect settle(voyage) fails Refusal { problem: :no_shares, entry: none }
  expect settle(Voyage { ..voyage, programs: [] }) fails Refusal {
    problem: :no_shares,
    entry: none,
  }
}

test "work has to be for a known program" {
  var voyage = circuit_with([at_a, call("B", job("kelp", 1))])
  expect settle(voyage) fails Refusal { problem: :unknown_program("kelp"), entry: 2 }
  voyage.stops[0].work = job("ice", 1)
  expect settle(voyage) fails Refusal { problem: :unknown_program("ice"), entry: none }
}

test "the log has to account for every stop" {
  expect settle(circuit_with([at_a, at_c])) fails Refusal { problem: :not_next("C", "B"), entry: 2 }
  expect settle(circuit_with([at_a, at_b, at_c])) fails Refusal {
    problem: :unfinished("Port"),
    entry: none,
  }
}

test "a cost that's too large to add up is refused" {
  voyage = Voyage { ..as_planned(), cost_per_mile: Money.units(Int.max_value() / 100) }
  expect settle(voyage) fails Refusal { problem: :too_large, entry: none }
}
