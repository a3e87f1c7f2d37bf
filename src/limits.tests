// Each of the limits that README.md gives, and the way to avoid it. Tide and wave have a share
// each.
import ./distances { Distances }
import ./samples {
  call, delay, detour, early_call, even_split, fee, home, job, ship, skip, totals, work,
}
import ./voyage { Entry, Line, Voyage }
import ../resettle { settle }

// Wave has the loop sailed backwards, which adds nothing, and the ship shelters on the way.
fn backwards(shelter: Entry) -> Voyage {
  log = [
    early_call("C", :request("wave")),
    shelter,
    early_call("B", :request("wave")),
    call("A"),
    home,
  ]
  var voyage = even_split(["A", "B", "C", "Port"], log)
  voyage.distances["Cove"] = Map.of_pairs([("A", 50), ("B", 30), ("C", 1)])
  voyage
}

test "a weather detour splits a requested diversion, and a delay doesn't" {
  expect totals(settle(backwards(detour("Cove", :weather)))) == [505, 905]
  expect totals(settle(backwards(delay(:weather, 1, 0)))) == [705, 705]
}

// The plan is to A and back, for 1,000.00. X is as far from Port, and a mile from A.
fn out_and_back(take log: List<Entry>, take invoice: List<Line>? = none) -> Voyage {
  distances: Distances =
    Map.of_pairs([("Port", Map.of_pairs([("A", 50), ("X", 50)])), ("A", Map.of_pairs([("X", 1)]))])
  Voyage { ..even_split(["A", "Port"], log), distances, invoice }
}

test "a skip only changes a detour's charge if it's logged first" {
  (to_x, skip_a) = (detour("X", :request("wave")), skip("A", :request("wave")))
  expect totals(settle(out_and_back([to_x, skip_a, home]))) == [495, 505]
  expect totals(settle(out_and_back([skip_a, to_x, home]))) == [0, 1000]
}

test "a work line replaces the work of every visit, so each needs a line" {
  log = [call("A"), call("Port", job("tide", 500))]
  (loading, unloading) = (work("tide", "Port", 40), work("tide", "Port", 500))
  expect totals(settle(out_and_back(log, [ship(1500), loading]))) == [790, 750]
  expect totals(settle(out_and_back(log, [ship(1000), loading, unloading]))) == [1040, 500]
}

test "a cost in a ship line is spread, unless it's logged or has a line of its own" {
  unpriced = [call("A"), delay(:request("wave"), 0, 0), home]
  priced = [call("A"), delay(:request("wave"), 0, 300), home]
  expect totals(settle(out_and_back(unpriced, [ship(1300)]))) == [650, 650]
  expect totals(settle(out_and_back(priced, [ship(1300)]))) == [500, 800]
  expect totals(settle(out_and_back(unpriced, [ship(1000), fee(300, 2)]))) == [500, 800]
  expect totals(settle(out_and_back(unpriced, [ship(1000), work("wave", "A", 300)]))) == [500, 800]
}
