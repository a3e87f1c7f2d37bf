# Notes

## Open questions about the spec

- **Should the position in a refusal depend on how names are spelled?** A refusal should read the same
  however the JSON spells a name. But one for a syntax error or an unknown field may give a column or
  a byte's number, and an earlier escape moves that. It's kept as the true position in the input,
  since any other would send the reader to the wrong spot.

## Rules that must always hold

1. The final bills add up to the ship's cost, to the cent. With an invoice, that's the sum of its
   undisputed lines.
2. A program is charged for each diversion that it asked for just what the whole diversion added, and
   nothing if it added nothing. Each entry is measured against the route as it then stood.
3. A program never pays for work at a station that was skipped, even if it's on the invoice.
4. Weather losses and savings are shared by the agreed shares, and rounding moves less than a cent.
5. Nobody makes money from the voyage: no bill is negative.
6. Whatever a program paid beyond its bill comes back as credit, and nothing else does.
7. The itemized departures, and the figures in the printed report, add up to the bills.
8. A voyage is refused only if something is wrong with it or its invoice, its totals don't fit in 64
   bits, or a bill is cut and no program without a cap has a share.
9. No refund, adjustment or cap pays for a delay. A program's bill is never less than its work, its
   fees and its requested delays.
10. An invoice of ship lines alone that comes to the log's cost changes no bill.
11. If no bill is over its cap before the cuts, every bill is as it would be with no caps.
12. A program that has a cap never pays more because of anyone's cap.
13. No cut pays for a program's requests, work or fees, and whoever reads the result is told of each
    bill that's over its cap.
14. Whatever an adjustment comes to beyond all of the sailing is divided by the agreed shares, to
    within a cent.

## Other rules

The owner has decided these:

- Work on a detour is billed, even at a station whose stop was skipped, before the detour or after
  it. Rule 3 is about the stop that was given up, and a call or an early call for that is refused.
- "As it then stood" is when the ship turns aside. A later skip doesn't change a charge, even if it
  cancels the leg back, or the same program requested both.
- The log's cost is the miles sailed at the agreed price, the work done, and the cost of each delay.
  Without an invoice, that's the ship's cost.
- An early call at the next stop is what the log says it is. So it has a reason, is listed at 0.00,
  and carries on a diversion for that reason. Only a `call` is a call in turn.
- A credit is only an overpayment. A program whose station was skipped gets nothing beyond that.
- Everyone shares the miles that a skip saves. The work that wasn't done is saved by the program that
  would have paid for it.
- No bill is negative, so savings beyond all of the shared costs are refunded.
- The only reasons are weather and one program's request. A breakdown has to be logged as weather.
- A work line names a place and not a visit, so it replaces the program's work on every visit there,
  even if the ship also skipped that place. README.md gives that limit, and the next two.
- A weather detour splits a requested diversion, and a delay doesn't.
- The adjustment spreads any cost that's in a ship line and missing from the log.
- Any program may request a skip, even of another program's station.
- A cap never cuts a program's work, fees or requests, so a bill may stay over its cap.

These are the program's own choices:

- A spare cent goes to the program whose share rounding cut the most, and on a tie to the one listed
  first.
- A program may have a share of 0, and then pays only for its own requests and work, and the fees
  and the part of an adjustment that go with those requests.
- If the route stops at a place twice, a skip or an early call takes the next of those stops.
- A detour to a place that's still ahead is an extra visit, and the planned stop stays on the route.
- The last stop can be skipped too, so a voyage can end early or at another port.
- A table may make a roundabout way shorter than the direct one. A detour may then shorten the
  voyage, and a skip that lengthens it is an extra cost that goes by its reason.
- A diversion, a skip or a delay that adds nothing is still listed by its reason, as a charge or a
  shared loss.
- The table needs every leg of the route as it stood at any time, even one that was never sailed. A
  missing distance is refused, and never guessed. A place is always 0 miles from itself.
- Names have to match exactly, and an unknown JSON field is refused.
- A refusal puts each name of a program or a place between double quotes, and doesn't escape a quote
  inside one. If the name is part of a JSON path, the quotes go round the whole path.
- A refusal reads the same however the JSON spells a name, but for any position that it gives. A
  control character in a name, even a tab, is shown by its code, as in `\x0a`.
- If a diversion's sum is too large to settle, the refusal names its first entry.
- Log entries and invoice lines count from 1, except in a JSON path such as `log[2].miles`, which
  counts from 0.
- An `invoice` of null is the same as none.
- A work line that names both an unknown program and an unknown place is refused for the program.
- An invoice is refused as too large after it's checked for a wrong line and for a ship line, and
  before it's checked for being too low. Only whole totals have to fit, so the order of the lines
  doesn't matter.
- A cap of 0.00 is a cap.
- A settlement's JSON from before bills had `over_cap` is still read, with 0.00 for each. Settle its
  voyage again to get the real figures.
