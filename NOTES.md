# Notes

## Rules that must always hold

1. The final bills add up to the ship's cost, to the cent. With an invoice, that's the sum of its
   undisputed lines. The listed departures, and the figures in the report, add up to the bills.
2. A program is charged for each diversion that it asked for just what the whole diversion added, and
   nothing if it added nothing. Each entry is measured against the route as it then stood.
3. A program never pays for work at a station that was skipped, even if it's on the invoice.
4. Weather losses, savings, and whatever an adjustment comes to beyond all of the sailing are divided
   by the agreed shares, and rounding moves less than a cent.
5. No refund, adjustment or cap takes a bill below the program's work, fees and requested delays, so
   no bill is negative. No cut pays for any of the program's requests.
6. Whatever a program paid beyond its bill comes back as credit, and nothing else does.
7. An invoice of ship lines alone that comes to the log's cost changes no bill. Nor do caps, if no
   bill is over its cap before the cuts.
8. A program that has a cap never pays more because of anyone's cap, and whoever reads the result is
   told of each bill that's over its cap.
9. A voyage is refused only if something is wrong with it or its invoice, its totals don't fit in 64
   bits, or a bill is cut and no program without a cap has a share.

## Other rules

These are the ones that neither SPEC.md nor README.md gives. The owner has decided these:

- Work on a detour is billed, even at a station whose stop was skipped, before the detour or after
  it. Rule 3 is about the stop that was given up, and a call or an early call for that is refused.
- An early call at the next stop is what the log says it is. So it has a reason, is listed at 0.00,
  and carries on a diversion for that reason. Only a `call` is a call in turn.
- A breakdown has to be logged as weather.
- Any program may request a skip, even of another program's station.
- A line, a column or a byte in a refusal is the true position in the input, so an earlier escape
  moves it. All else in a refusal reads the same however the JSON spells a name.

The rest are the program's own choices.

### Shares and caps

- A spare cent goes to the program whose share rounding cut the most, and on a tie to the one listed
  first.
- A program may have a share of 0, and then pays only for its own requests and work, and the fees
  and the part of an adjustment that go with those requests.
- A cap of 0.00 is a cap.

### The route

- If the route stops at a place twice, a skip or an early call takes the next of those stops.
- A detour to a place that's still ahead is an extra visit, and the planned stop stays on the route.
- The last stop can be skipped too, so a voyage can end early or at another port.
- A table may make a roundabout way shorter than the direct one. A detour may then shorten the
  voyage, and a skip that lengthens it is an extra cost that goes by its reason.
- A diversion, a skip or a delay that adds nothing is still listed by its reason, as a charge or a
  shared loss.
- A place is always 0 miles from itself.

### JSON

- Names have to match exactly, and an unknown field is refused.
- An `invoice` of null is the same as none.
- A settlement's JSON from before bills had `over_cap` is read with 0.00 for each. Settle its voyage
  again to get the real figures.

### Refusals

- A refusal puts each name of a program or a place between double quotes, and doesn't escape a quote
  inside one. If the name is part of a JSON path, the quotes go round the whole path.
- A control character in a name, even a tab, is shown by its code, as in `\x0a`.
- Log entries and invoice lines count from 1, except in a JSON path such as `log[2].miles`, which
  counts from 0.
- If a diversion's sum is too large to settle, the refusal names its first entry.
- A work line that names both an unknown program and an unknown place is refused for the program.
- An invoice is refused as too large after it's checked for a wrong line and for a ship line, and
  before it's checked for being too low. Only whole totals have to fit, so the order of the lines
  doesn't matter.
