# Reviews

## 2027-01-09, at 4fbd08f (after caps)

**No bug was found.**

### What was tried

- 10,000 random voyages went through the built command, and were compared with a model written for
  this review. They mixed every kind of entry, repeated stops, one-way tables, refunds, invoices,
  caps, shares of 0 and tied cents. Every bill, as JSON and as printed, and every refusal matched.
- 5,000 more had amounts near the 64-bit limit. None panicked, and each that was settled had the
  model's final bills.
- Odd input: each number made negative, fractions of a cent, exponents, repeated and misplaced
  fields, names with control characters or in other scripts, a BOM, other encodings, the same voyage
  twice, and the command's own output. Each was read rightly or refused.
- A link, a folder, a full disk and a closed output gave the exit codes that README.md gives.
- A separate Stet project added the library, and got the right transfers and refusal from it. A
  negative cap stopped it with a panic, as README.md says.
- 2,000,000 log entries took 1 s. 100,000 stops skipped in reverse took 5 s, and 100,000 programs
  took 6 s. The time for those two is quadratic, which no real voyage would notice.

### For the owner to decide

These follow README.md and NOTES.md, but could hurt a program. Each starts from
examples/capped.json, where tide has a cap of 700.00 and has paid 700.00.

1. **A bill can stay over its cap, and nothing says so.** This is the open question in NOTES.md. The
   ticket says that "each bill that's over its cap is cut to the cap", and an earlier one says that
   no bill is less than its work, fees and requested delays. The program follows the earlier one.
   It doesn't take an oddly low cap: an ordinary overrun is enough. In each case below, the command
   exits with 0, and neither the report nor the JSON shows the cap or warns that it was passed.

   | Change | Tide's bill | Due from tide |
   |-|-|-|
   | The work logged at A costs 900.00, and not the planned 200.00 | 900.00 | 200.00 |
   | The delay is tide's request | 800.00 | 100.00 |
   | An invoice has a ship line of 1,800.00, and port dues of 1,200.00 as a fee with no entry | 800.00 | 100.00 |

   In the last, tide asked for nothing, and its part of a *shared* fee takes it over. If the same
   3,000.00 is one ship line, its bill is 700.00. Should the others pay in these cases? If not,
   should the result flag the bill?
2. **A program at its cap gets its detours for nothing.** Put X 100 miles from both A and Port, and
   log a detour to X for tide after the call at A. It's listed as 1,500.00, "charge to tide", but
   tide's bill stays at 700.00. Wave's and surf's each go from 550.00 to 1,300.00. The ticket asks
   for this, but SPEC.md says that a detour is charged to whoever asked for it. And tide's
   requested delay, above, can take it over its cap, while its requested detour can't.

The owner has already accepted the limit on work lines, and it's as README.md describes it. With A
skipped, and a detour there that logs 0.00 of work for tide, tide pays a line of 200.00 at A. With
the return to Port skipped, a line for loading at Port is disputed.

### Noticed

- If the JSON spells a place with an escape, as in `"Noum\u00e9a"`, and its distance is negative,
  the refusal's path is hard to read: `"distances.Noum\x5cu00e9a.A": can't be negative`.
