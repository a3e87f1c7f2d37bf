# resettle

Several ocean programs fund one ship to service their buoys, and the voyage rarely follows the plan.
This library takes what they agreed and what the ship's log says, and gives each program a final bill
and any credit toward the next voyage. A small command drives it.

## The command

Build it with `stet build`, and then run:

    tmp/main examples/spring.json           # or pass the voyage on standard input
    tmp/main --json examples/spring.json

The first prints:

    Entry  Departure                   Miles      Amount  Settled as
        2  detour to T9 (for tsunami)    110    9,350.00  charge to tsunami
        3  delay (weather)                35    9,175.00  shared loss
        5  skip of C4 (weather)         -150  -12,750.00  shared saving

    Planned sailing          135,150.00
    Weather losses             9,175.00
    Savings                  -12,750.00
    Shared by all            131,575.00
    Requested, less refunds    9,350.00
    Work                      35,950.50
    Ship's cost              176,875.50

    Program     Shared  Requested  Refund       Work  Final bill       Paid        Due    Credit
    tsunami  65,787.50   9,350.00    0.00  19,500.00   94,637.50  79,575.00  15,062.50      0.00
    climate  39,472.50       0.00    0.00  16,450.50   55,923.00  58,545.00       0.00  2,622.00
    carbon   26,315.00       0.00    0.00       0.00   26,315.00  36,030.00       0.00  9,715.00

[examples/recall.txt](examples/recall.txt) is the report of a voyage that has a refund.

It exits with 1 if the voyage is refused, 2 for a wrong option or unreadable input, and 3 if its
output was lost.

## A voyage

[examples/spring.json](examples/spring.json) is a whole one. Money has two decimal places, and miles
and shares are whole numbers. None may be negative.

| Field | What it holds |
|-|-|
| `cost_per_mile` | The ship's price for sailing |
| `programs` | Each one's `name` and `share`. Shares are weights, and needn't add up to 100. `paid` is what it paid ahead, if that wasn't the agreed amount: its share of the planned sailing, plus its own planned work |
| `start`, `stops` | The agreed route, including the port where it ends. A stop has a `place`, and may have `work`, a list of `program` and `cost` |
| `distances` | The miles from place to place. One direction serves for both, unless both are given |
| `log` | What happened, in order. It has to account for every stop |

| A log entry's `event` | The ship | Its other fields |
|-|-|-|
| `call` | made its next stop | `place`, `work` |
| `detour` | made an extra stop | `place`, `reason`, `work` |
| `early_call` | made a later stop ahead of its turn | `place`, `reason`, `work` |
| `skip` | gave up a stop ahead | `place`, `reason` |
| `delay` | sailed extra miles, or waited | `reason`, `miles`, and the wait's `cost` |

A reason is `"weather"` or `{"request": "PROGRAM"}`. A call that lists no work is billed for none.

## How it's settled

- Each departure from the plan is priced by how much it changed the whole voyage, as the route stood
  at that point in the log. So log a skip when it was decided.
- A *diversion* is a run of detours and early calls that have the same reason, or one alone. It ends
  at a call in turn, at a detour or early call with another reason, or at the end of the log. It's
  settled by the sum of its entries' amounts. Each entry is listed with its own amount and the
  diversion's outcome, so a charge or a loss may have a negative line, and a saving a positive one.
- A skip or a delay is settled alone. It doesn't end a diversion, and is no part of it.
- An extra cost goes to the program that requested it, or is shared if the reason was weather. A
  saving is shared, whatever its reason. So is the planned sailing.
- Each program pays for the work that the log says was done for it.
- If savings exceed all of the shared costs, the rest is refunded, in proportion to what each program
  was charged for diversions and skips. Its requested delays count for nothing in that.
- A program's credit is whatever it paid beyond its final bill.

[NOTES.md](NOTES.md) has what the spec left open, what its owner has decided, and the finer rules.

## The library

Add it with `stet add DIR ocean/resettle`, where DIR is this folder. [resettle.stet](resettle.stet)
lists its types. `settle` fails with a `Refusal`, which says what's wrong and in which log entry.

```stet
import ocean/resettle { Program, Stop, Visit, Voyage, settle }

fn main() {
  trip = Voyage {
    cost_per_mile: 10,
    programs: [Program { name: "tide", share: 1 }, Program { name: "wave", share: 1 }],
    start: "Port",
    stops: [Stop { place: "Port" }],
    distances: Map.of_pairs([("Port", Map.of_pairs([("X", 25)]))]),
    log: [:detour(Visit { place: "X", reason: :request("wave") }), :call(Stop { place: "Port" })],
  }

  for bill in settle(trip).bills { Console.print("{bill.program} owes {bill.due}") }
}
```

## What's proved, and what's tested

The claims are on `settle` in [resettle.stet](resettle.stet), which is the one that callers and the
command use. Most of their terms are in src/rules.stet.

**Proved of every settlement:**

- The final bills add up to the ship's cost, to the cent. That cost is the log's miles at the agreed
  price, plus its delays and work. A bill is the program's part of the shared costs, plus its
  requests and its work, less its refund.
- The requests on a program's bill are exactly what each of its own diversions, skips and delays
  added, with nothing for one that added nothing or saved. A diversion counts as a whole, and each
  entry is measured against the route as it then stood. Another program's request can still move its
  bill, by ending its diversion, by changing what a later departure adds or saves, or through a
  refund.
- If the ship kept to its plan but for one unbroken run of detours and early calls for one reason,
  the requests and weather losses come to just what the sailing went over its plan. The savings are
  just what it came in under.
- Each agreed stop was made or skipped, and never both. A program pays for just the work that was
  logged for it where the ship stopped. So it pays for none at a skipped stop, and can only pay for
  work at that place if the log has a detour there, or the route has another stop there.
- The list of departures has each of the log's departures once, in order, with its entry, miles,
  amount and who bears it. The items charged to a program add up to the requests on its bill, and
  the rest add up to the weather losses and the savings.
- The shared costs are the planned sailing, plus weather losses, less savings, and never below zero.
  Each program's part is less than a cent from its exact share. If there are no departures, it's
  exactly the part that was agreed.
- The agreed amounts add up to the planned sailing and the planned work, to the cent.
- There's a refund only when there are no shared costs left. It's divided in proportion to the
  charges for diversions and skips, to within a cent, and nobody gets back more than it was charged.
- A bill is never less than the program's work and its requested delays, so none is negative.
- What a program paid, plus what's due, less its credit, is its bill. It never both owes and has credit.

**Proved of which voyages are settled.** A voyage is *sound* if:

- its programs have different names, and at least one has a share
- all of its work and requests are from those programs
- each call is at the next stop, each early call or skip is of a stop that's still ahead, and no stop
  is left at the end
- the table has each leg that was sailed, and each leg of the route as it stood at any time

Every other voyage is refused, so a missing distance never counts as 0 miles. A sound one is settled
if its totals fit in 64 bits: the voyage's length in miles at every point, and in cents the planned
sailing, the planned work, the logged work and every entry's amount that's above zero, all added
together. Beyond that it's either settled by the same rules or refused as too large, which is found
at run time. If any other refusal names a log entry, that's the first entry that's wrong. `settle`
never panics.

**Where the proofs stop.** They start from a `Voyage` and end at a `Settlement` or a `Refusal`. They
assume the claims of Stet's standard library, and that memory and time don't run out. Negative money,
miles and shares are refused at run time, as the JSON is read. A caller in Stet that builds a `Voyage`
with one is stopped by a panic before it reaches `settle`.

**Only tested:** which problem a refusal names, its words, and that it names an entry when there is
one; who gets a spare cent; reading and writing JSON; the printed report; and the command's exit
codes. Generated voyages are compared with a slow model, and their reports are read back and added
up. A script settles a voyage of 30,000 stations, and a diversion of 60,000 entries.
