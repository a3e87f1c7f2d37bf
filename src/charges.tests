import ./samples { call, delay, detour, early_call, even_split, home, refusal_of, skip, totals }
import ./voyage { Reason }
import ../resettle { Settlement, settle }

const short_loop: [Str] = ["A", "B", "C", "Port"]
const long_loop: [Str] = ["A", "C", "B", "Port"]
const for_tide: Reason = :request("tide")
const for_wave: Reason = :request("wave")
const to_tide: Outcome = :charged("tide")
const to_wave: Outcome = :charged("wave")

fn lines(settled: Settlement) -> List<(Money, Outcome)> {
  settled.departures.map(departure => (departure.amount, departure.outcome))
}

fn requests(settled: Settlement) -> List<Money> { settled.bills.map(bill => bill.requested) }

test "sailing the loop backwards costs nobody anything" {
  (reason, outcome) = each((for_wave, to_wave), (Reason.weather, Outcome.weather_loss))
  log = [early_call("C", reason), early_call("B", reason), call("A"), home]
  settled = settle(even_split(short_loop, log))
  expect lines(settled) == [(400, outcome), (-400, outcome)]
  expect (settled.weather, settled.savings) == (0, 0)
  expect requests(settled) == [0, 0]
  expect totals(settled) == [700, 700]
}

test "a diversion is charged for what its entries add together" {
  log = [
    detour("X", for_wave),
    early_call("C", for_wave),
    early_call("B", for_wave),
    call("A"),
    home,
  ]
  settled = settle(even_split(short_loop, log))
  expect lines(settled) == [(700, to_wave), (-150, to_wave), (-400, to_wave)]
  expect requests(settled) == [0, 150]
  expect totals(settled) == [700, 850]
}

test "a skip or a delay doesn't end a diversion, and is settled alone" {
  log = [
    detour("X", for_wave),
    skip("A", for_wave),
    delay(:weather, 0, 100),
    early_call("C", for_wave),
    call("B"),
    home,
  ]
  settled = settle(even_split(short_loop, log))
  expect lines(settled) == [(700, to_wave), (-600, :saving), (100, :weather_loss), (-150, to_wave)]
  expect requests(settled) == [0, 550]
  expect totals(settled) == [450, 1000]
}

test "another reason ends a diversion" {
  log = [early_call("C", for_wave), early_call("B", for_tide), call("A"), home]
  settled = settle(even_split(short_loop, log))
  expect lines(settled) == [(400, to_wave), (-400, :saving)]
  expect totals(settled) == [500, 900]
}

test "a call in turn ends a diversion" {
  log = [detour("X", for_wave), call("A"), early_call("B", for_wave), call("C"), home]
  settled = settle(even_split(long_loop, log))
  expect lines(settled) == [(700, to_wave), (-200, :saving)]
  expect totals(settled) == [700, 1400]
}

test "a diversion that shortens the voyage is a shared saving, in all of its lines" {
  log = [early_call("C", for_wave), early_call("B", for_wave), call("A"), home]
  settled = settle(even_split(long_loop, log))
  expect lines(settled) == [(200, :saving), (-400, :saving)]
  expect settled.savings == 200
  expect requests(settled) == [0, 0]
  expect totals(settled) == [700, 700]
}

test "an early call is part of a diversion even if it's at the next stop" {
  log = [
    detour("X", for_wave),
    early_call("A", for_wave),
    early_call("B", for_wave),
    call("C"),
    home,
  ]
  settled = settle(even_split(long_loop, log))
  expect lines(settled) == [(700, to_wave), (0, to_wave), (-200, to_wave)]
  expect requests(settled) == [0, 500]
}

test "the end of the log ends a diversion" {
  log = [detour("A", for_wave), early_call("C", for_wave), early_call("B", for_wave)]
  settled = settle(even_split(["B", "C"], log))
  expect lines(settled) == [(200, to_wave), (100, to_wave), (0, to_wave)]
  expect totals(settled) == [400, 700]
}

test "a diversion is too large only if its sum is" {
  // Each detour adds more than half of the largest amount, and the early call takes one off again.
  far = Int.max_value() / 1000 / 2 + 1
  log = [detour("X", for_wave), detour("Y", for_wave), early_call("B", for_wave), call("A")]
  var voyage = even_split(["A", "B"], log)
  voyage.distances = Map.of_pairs([
    ("Port", Map.of_pairs([("A", 0), ("X", far)])),
    ("X", Map.of_pairs([("A", 0), ("Y", 0)])),
    ("Y", Map.of_pairs([("A", far), ("B", 0)])),
    ("A", Map.of_pairs([("B", 0)])),
  ])
  expect totals(settle(voyage)) == [0, Money.units(far * 1000)]

  voyage.log[2] = skip("A")
  voyage.log[3] = call("B")
  expect refusal_of(voyage) == Refusal { problem: :too_large, entry: 1 }
}

test "a refund pays for no part of a requested delay" {
  wait_or_miles = each(delay(for_tide, 0, 1000), delay(for_tide, 100, 0))
  settled = settle(even_split(["A"], [wait_or_miles, detour("X", for_wave), skip("A")]))
  expect lines(settled) == [(1000, to_tide), (700, to_wave), (-550, :saving)]
  expect settled.bills.map(bill => bill.refund) == [0, 250]
  expect totals(settled) == [1000, 450]
}

test "a refund is divided by the charges for diversions and for skips" {
  log = [detour("X", for_wave), delay(for_wave, 0, 500), skip("A", for_tide), skip("B")]
  var voyage = even_split(["A", "B"], log)

  // It's now 30 miles shorter to go from X to B by way of A.
  voyage.distances["B"]["X"] = 125
  settled = settle(voyage)
  expect lines(settled) == [(700, to_wave), (500, to_wave), (300, to_tide), (-1250, :saving)]
  expect settled.bills.map(bill => bill.refund) == [165, 385]
}
