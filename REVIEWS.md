# Reviews

## 2027-01-09, at 4fbd08f (after caps)

**No bug was found.**

### What was tried

- 10,000 random voyages went through the built command, and were compared with a model written for
  this review. They mixed every kind of entry, repeated stops, one-way tables, refunds, invoices,
  caps, shares of 0 and tied cents. Every bill, as JSON and as printed, and every refusal matched.
- 5,000 more had amounts near the 64-bit limit. None panicked, and each that was settled had the
  model's final bills.
- Odd input: each number made negative, fractions of a cent, exponents, repeated and misplaced
  fields, names with control characters or in other scripts, a BOM, other encodings, the same voyage
  twice, and the command's own output. Each was read rightly or refused.
- A link, a folder, a full disk and a closed output gave the exit codes that README.md gives.
- A separate Stet project added the library, and got the right transfers and refusal from it. A
  negative cap stopped it with a panic, as README.md says.
- 2,000,000 log entries took 1 s. 100,000 stops skipped in reverse took 5 s, and 100,000 programs
  took 6 s. The time for those two is quadratic, which no real voyage would notice.

### For the owner to decide

These follow README.md and NOTES.md, but could hurt a program. Each starts from
examples/capped.json, where tide has a cap of 700.00 and has paid 700.00.

1. **A bill can stay over its cap, and nothing says so.** This is the open question in NOTES.md. The
   ticket says that "each bill that's over its cap is cut to the cap", and an earlier one says that
   no bill is less than its work, fees and requested delays. The program follows the earlier one.
   It doesn't take an oddly low cap: an ordinary overrun is enough. In each case below, the command
   exits with 0, and neither the report nor the JSON shows the cap or warns that it was passed.

   | Change | Tide's bill | Due from tide |
   |-|-|-|
   | The work logged at A costs 900.00, and not the planned 200.00 | 900.00 | 200.00 |
   | The delay is tide's request | 800.00 | 100.00 |
   | An invoice has a ship line of 1,800.00, and port dues of 1,200.00 as a fee with no entry | 800.00 | 100.00 |

   In the last, tide asked for nothing, and its part of a *shared* fee takes it over. If the same
   3,000.00 is one ship line, its bill is 700.00. Should the others pay in these cases? If not,
   should the result flag the bill?
2. **A program at its cap gets its detours for nothing.** Put X 100 miles from both A and Port, and
   log a detour to X for tide after the call at A. It's listed as 1,500.00, "charge to tide", but
   tide's bill stays at 700.00. Wave's and surf's each go from 550.00 to 1,300.00. The ticket asks
   for this, but SPEC.md says that a detour is charged to whoever asked for it. And tide's
   requested delay, above, can take it over its cap, while its requested detour can't.

The owner has already accepted the limit on work lines, and it's as README.md describes it. With A
skipped, and a detour there that logs 0.00 of work for tide, tide pays a line of 200.00 at A. With
the return to Port skipped, a line for loading at Port is disputed.

### Noticed

- If the JSON spells a place with an escape, as in `"Noum\u00e9a"`, and its distance is negative,
  the refusal's path is hard to read: `"distances.Noum\x5cu00e9a.A": can't be negative`.

## 2027-01-09, at 45bc491 (a second look)

**No bug was found.** This review looked where the one above didn't.

### What was tried

- 1,500 voyages built from a known answer, with up to 600 programs, many tied shares, and shares up
  to 3 × 10¹⁷. Every spare cent went to the right program in the agreed amounts, shared costs,
  refunds, adjustments, fees and transfers.
- 2,000 random voyages, each changed in ways that should move no bill, and none did. The changes
  were a matching invoice, caps equal to the bills, shuffled or split invoice lines, shuffled JSON
  fields, scaled shares, a table given both ways, and names such as `weather`, `event` and `""`.
  Adding caps changed no figure that comes before the transfer.
- Money in quotes or with huge exponents, misshapen reasons, a key repeated under an escape, an item
  that looks like JSON, and examples/invoiced.json cut short at every byte. Each was read rightly or
  refused.
- Pipes that stall for over two minutes on the way in or out, blocking or not, a FIFO, and odd file
  names and options. No output was lost.
- A Stet caller wrote each example's `Voyage` and `Settlement` as JSON, and read back the same. The
  command gave the same report for the voyage that it wrote.
- A full table of 3,000 places (120 MB), a row of 1,000,000 distances, and a mistake in the last of
  100,000 entries each took under 2 s.

### For the owner to decide

These follow README.md and NOTES.md, but could hurt a program, and the command exits with 0 for each.
In 1 to 5, a mile costs 10.00, and tide and wave have one share each. The ship starts at Port, and
the stops are A and Port. A is 50 miles from Port, and has 200.00 of work planned for tide.

1. **A tiny detour can bring the whole adjustment with it.** Weather skips A before the ship leaves,
   and the operator bills a ship line of 5,000.00 for the charter. Each program pays 2,500.00. Now
   add a detour for wave to a buoy 1 mile from Port, and its 20.00 to the line. That's the only
   sailing, so wave pays **5,020.00 and tide 0.00**, even if wave's share is 0. Should the agreed
   shares count when little or none of the plan was sailed?
2. **A program can swap another's station for its own, and have the other pay half.** X is 50 miles
   from Port and 1 from A. The log has a detour to X for wave, a skip of A *for wave*, and a call at
   Port. Tide pays 495.00 for a trip that served only wave, which pays 505.00. With the skip logged
   first, they pay 0.00 and 1,000.00. The owner decided that a later skip doesn't change a charge.
   But it's the program's own choice that anyone may request a skip of another's station.
3. **With an invoice, a cost that the log leaves out is shared.** A delay for wave with neither
   `miles` nor `cost` is accepted at 0.00. If the ship line has 3,000.00 for that wait, tide pays
   1,500.00 of it. Likewise, if the call at A lists no work and the ship line includes tide's
   200.00, wave pays 100.00 of that. Should an empty delay be refused?
4. **One work line replaces the work of every visit to its place.** The log has tide's work at A, and
   500.00 of unloading for tide on the return to Port. The ship line of 1,700.00 covers it all, and
   wave's bill is 500.00. Add a work line of 40.00 for tide's *loading* at Port. The unloading turns
   into an adjustment, so wave's bill goes up to 750.00, and tide's down from 1,200.00 to 990.00.
   The limit that the owner accepted is about a place that was skipped, and nothing is skipped here.
5. **Skipped work is paid for if it isn't on a work line,** as README.md says. With A skipped for
   weather, 200.00 for "Work at A" costs each program 100.00 as a ship line, or as a fee for the
   skip's entry. SPEC.md says that a program never pays for such work, so someone has to read the
   items.
6. **Sheltering from weather splits a requested diversion.** Take the loop of the ticket on
   diversions: Port to A 30, A to B 40, B to C 30, C to Port 40, Port to B 50 and A to C 50. Wave has
   it sailed backwards, by early calls at C and B, and each bill is 700.00. Between those two, add a
   weather detour that adds 1 mile, to a cove that's 1 from C, 30 from B and 50 from A. Wave now pays
   905.00 and tide 505.00, on a voyage that went 10.00 over its plan. The ticket's rule gives this,
   but it's the harm that the ticket set out to end. Logged as a delay, the shelter splits nothing.
