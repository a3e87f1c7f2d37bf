import ./problems { Refusal }
import ./samples {
  call, capped, delay, detour, fee, job, refusal_of, ship, skip, stormy, totals, transfers,
  with_detour, work,
}
import ./voyage { Voyage }
import ../resettle { Settlement, settle }

fn over_caps(settled: Settlement) -> List<Money> { settled.bills.map(bill => bill.over_cap) }

const nobody_takes_cuts: Refusal = Refusal { problem: :nobody_takes_cuts }

test "with no caps, nothing is transferred" {
  settled = settle(stormy())
  expect totals(settled) == [1000, 400, 400]
  expect transfers(settled) == [0, 0, 0]
  expect settled.bills.map(bill => bill.paid) == [700, 250, 250]
}

test "a bill is cut to its cap, and the others make up the difference" {
  settled = settle(capped(tide: 700))
  expect transfers(settled) == [-300, 150, 150]
  expect totals(settled) == [700, 550, 550]
  expect settled.bills.map(bill => (bill.due, bill.credit)) == [(0, 0), (300, 0), (300, 0)]
  expect settled.bills.map(bill => (bill.agreed, bill.paid)) == [(700, 700), (250, 250), (250, 250)]
  expect settled.bills[0].shared == 800
}

test "a cap that no bill is over changes nothing" {
  voyage = each(capped(tide: 1000), capped(tide: 5000), capped(1000, 400, 400))
  expect settle(voyage) == settle(stormy())
}

test "a tied spare cent of the cuts goes to the program that's listed first" {
  expect transfers(settle(capped(tide: 999.99))) == [-0.01, 0.01, 0]
}

test "the cuts are divided by the agreed shares" {
  settled = settle(capped(surf: 300))
  expect transfers(settled) == [66.67, 33.33, -100]
  expect totals(settled) == [1066.67, 433.33, 300]
}

test "a program with a cap takes none of the cuts, even if it has room" {
  expect transfers(settle(capped(tide: 700, surf: 450))) == [-300, 300, 0]
}

test "several cuts are added up, and a cap below what was paid gives a credit" {
  settled = settle(capped(tide: 700, surf: 100))
  expect transfers(settled) == [-300, 600, -300]
  expect totals(settled) == [700, 1000, 100]
  expect settled.bills.map(bill => bill.credit) == [0, 0, 150]
}

test "a cap applies after the invoice" {
  settled = settle(Voyage { ..capped(tide: 900), invoice: [ship(2200), fee(40)] })
  expect settled.bills.map(bill => (bill.adjustment, bill.fees))
    == [(200, 20), (100, 10), (100, 10)]
  expect transfers(settled) == [-320, 160, 160]
  expect totals(settled) == [900, 670, 670]
}

test "a cut is refused if no program without a cap has a share" {
  expect refusal_of(capped(999.99, 400, 400)) == nobody_takes_cuts

  var voyage = capped(999.99, 400, 400)
  voyage.programs.push(Program { name: "kelp", share: 0 })
  expect refusal_of(voyage) == nobody_takes_cuts
}

test "any other refusal comes before one for the caps" {
  voyage = capped(0, 0, 0)
  most = Money.units(Int.max_value())
  expect refusal_of(Voyage { ..voyage, log: [] }) == Refusal { problem: :unfinished("A") }
  expect refusal_of(Voyage { ..voyage, invoice: [ship(199.99)] })
    == Refusal { problem: :invoice_too_low }
  expect refusal_of(Voyage { ..voyage, invoice: [ship(most), fee(0.01)] })
    == Refusal { problem: :too_large }
}

test "even a cap of 0.00 takes nothing off a requested detour" {
  var voyage = capped(wave: 0)
  voyage.log += [detour("A", :request("wave"))]
  settled = settle(voyage)
  expect settled.bills[1].requested == 500
  expect totals(settled) == [1266.67, 500, 533.33]
}

test "a program at its cap pays for its own detour" {
  settled = settle(with_detour(capped(tide: 700)))
  expect transfers(settled) == [-300, 150, 150]
  expect totals(settled) == [2200, 550, 550]
  expect over_caps(settled) == [1500, 0, 0]
}

test "a detour uses up none of a cap" {
  (cap, over): (Cost, Money) = each((1000, 1500), (2500, 0))
  settled = settle(with_detour(capped(tide: cap)))
  expect (totals(settled), over_caps(settled)) == ([2500, 400, 400], [over, 0, 0])
}

test "a requested delay uses up none of a cap, so nobody has to take a cut" {
  var voyage = each(capped(tide: 700), capped(700, 250, 250))
  voyage.log[1] = delay(:request("tide"), 0, 600)
  settled = settle(voyage)
  expect (totals(settled), transfers(settled)) == ([1300, 250, 250], [0, 0, 0])
  expect over_caps(settled) == [600, 0, 0]
}

test "a refund comes off the requests that are set aside" {
  var voyage = Voyage { ..capped(tide: 700), log: [detour("X", :request("tide")), skip("A")] }
  voyage.stops.truncate(1)
  settled = settle(voyage)
  expect (settled.bills[0].requested, settled.bills[0].refund) == (1500, 500)
  expect (totals(settled), transfers(settled)) == ([1000, 0, 0], [0, 0, 0])
  expect over_caps(settled) == [300, 0, 0]
}

test "a cap covers all of the adjustment, and the fee for a request counts toward it" {
  voyage = with_detour(capped(tide: 700, wave: 100))
  settled = settle(Voyage { ..voyage, invoice: [ship(3610), fee(40, 2)] })
  expect settled.bills.map(bill => bill.adjustment) == [230, 40, 40]
  expect transfers(settled) == [-570, -340, 910]
  expect totals(settled) == [2200, 100, 1350]
  expect over_caps(settled) == [1500, 0, 0]
}

test "nothing is cut if a negative adjustment takes off more than the shared part" {
  cap: Cost = each(0, 700, Money.units(Int.max_value()))
  settled = settle(Voyage { ..with_detour(capped(tide: cap)), invoice: [ship(1750)] })
  expect (settled.bills[0].shared, settled.bills[0].adjustment) == (800, -1150)
  expect (totals(settled), transfers(settled)) == ([1350, 200, 200], [0, 0, 0])
}

test "a bill isn't cut below the program's work" {
  expect totals(settle(capped(tide: 200.01))) == [200.01, 800, 799.99]
  expect totals(settle(capped(tide: each(200, 199.99, 0)))) == [200, 800, 800]
}

test "a bill isn't cut below the program's invoiced work, fees and requested delays" {
  var voyage = capped(tide: 100)
  voyage.log += [delay(:request("tide"), 1, 40)]
  voyage.invoice = [ship(each(1250, 2050)), work("tide", "A", 260), fee(40), fee(7, 4)]
  expect totals(settle(voyage))[0] == 260 + 20 + 7 + 50
}

test "a bill says how far its work or its fees took it over its cap" {
  var voyage = capped(tide: 700)
  expect over_caps(settle(voyage)) == [0, 0, 0]

  by_fees = settle(Voyage { ..voyage, invoice: [ship(1800), fee(1200)] })
  expect (totals(by_fees), over_caps(by_fees)) == ([800, 1100, 1100], [100, 0, 0])

  voyage.log[0] = call("A", job("tide", 900))
  by_work = settle(voyage)
  expect (totals(by_work), over_caps(by_work)) == ([900, 800, 800], [200, 0, 0])
}

test "a bill that's over its cap, with nothing to cut, needs nobody to take a cut" {
  settled = settle(Voyage { ..capped(0, 0, 0), invoice: [ship(200)] })
  expect (totals(settled), transfers(settled)) == ([200, 0, 0], [0, 0, 0])
}

test "the largest cost that fits can be moved to one program" {
  most = Money.units(Int.max_value())
  voyage = Voyage { ..capped(tide: 0, surf: 0), stops: [], log: [delay(:weather, 0, most)] }
  expect totals(settle(voyage)) == [0, most, 0]
}
