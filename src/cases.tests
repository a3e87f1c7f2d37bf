// Voyages in which several rules meet. Figures are for tide, wave and surf, in that order.
import ./samples {
  adjustments, call, capped, delay, detour, home, job, ship, skip, stormy, totals, transfers, work,
}
import ./voyage { Stop, Voyage }
import ../resettle { settle }

test "a bill can have both a refund and a cut" {
  log = [detour("X", :request("tide")), skip("A")]
  var voyage = Voyage { ..capped(tide: 400), log, invoice: [ship(1600)] }
  voyage.stops.truncate(1)
  settled = settle(voyage)
  tide = settled.bills[0]
  expect (tide.requested, tide.refund, tide.adjustment, tide.over_cap) == (1500, 500, 600, 1000)
  expect transfers(settled) == [-200, 100, 100]
  expect totals(settled) == [1400, 100, 100]
}

test "a cap covers a charter that wasn't sailed" {
  settled = settle(Voyage { ..capped(tide: 700), log: [skip("A"), home], invoice: [ship(5000)] })
  expect adjustments(settled) == [2500, 1250, 1250]
  expect transfers(settled) == [-1800, 900, 900]
  expect totals(settled) == [700, 2150, 2150]
}

test "a requested wait draws none of a charter that wasn't sailed" {
  log = [skip("A"), delay(:request("wave"), 0, 600), home]
  settled = settle(Voyage { ..stormy(), log, invoice: [ship(1600)] })
  expect adjustments(settled) == [500, 250, 250]
  expect totals(settled) == [500, 850, 250]
}

test "a tied cent of a negative adjustment goes to the program that's listed first" {
  settled = settle(Voyage { ..stormy(), invoice: [ship(1799.98)] })
  expect adjustments(settled) == [-0.01, -0.01, 0]
  expect totals(settled) == [999.99, 399.99, 400]
}

test "a cut is set against what was really paid" {
  var voyage = capped(tide: 700)
  voyage.programs[0].paid = 900
  voyage.programs[1].paid = 0
  settled = settle(voyage)
  expect totals(settled) == [700, 550, 550]
  expect settled.bills.map(bill => (bill.due, bill.credit)) == [(0, 200), (550, 0), (300, 0)]
}

test "logged work of 0.00 lets a work line stand" {
  log = [skip("A"), detour("A", :request("wave"), job("tide", 0)), home]
  var voyage = Voyage { ..stormy(), log, invoice: [ship(1000), work("tide", "A", 200)] }
  expect totals(settle(voyage)) == [200, 1000, 0]

  voyage.log[1] = detour("A", :request("wave"))
  settled = settle(voyage)
  expect settled.invoice?.disputed == 200
  expect totals(settled) == [0, 1000, 0]
}

test "a skip takes only the first of two stops at one place" {
  var voyage = Voyage { ..stormy(), log: [skip("A"), call("X"), call("A"), home] }
  voyage.stops.insert(1, Stop { place: "X" })
  voyage.stops.insert(2, Stop { place: "A" })
  settled = settle(voyage)
  expect settled.savings == 500
  expect totals(settled) == [1250, 625, 625]
  expect settled.bills.map(bill => bill.credit) == [450, 125, 125]
}

test "the way home can be longer than the way out" {
  var voyage = stormy()
  voyage.distances["A"]["Port"] = 70
  voyage.log.insert(1, detour("X", :request("tide")))
  settled = settle(voyage)
  expect (settled.planned, settled.bills[0].requested) == (1200, 1300)
  expect totals(settled) == [2400, 450, 450]
}
