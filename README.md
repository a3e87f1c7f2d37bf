# resettle

Several ocean programs fund one ship to service their buoys, and the voyage rarely follows the plan.
This library takes what they agreed and what the ship's log says, and gives each program a final bill
and any credit toward the next voyage. A program pays for the detours that it asked for, everyone
shares the weather and the savings, and nobody pays for work at a station that was skipped. A small
command drives the library.

## Settling a voyage

Here is a whole voyage, which is in [examples/small.json](examples/small.json). The programs tide and
wave agreed to share a trip to the stations A and B, three parts to one. After the call at A, the
weather closed B. Wave then asked for a detour to its buoy at X, and the ship waited out a storm.

```json
{
  "cost_per_mile": 10.00,
  "programs": [{ "name": "tide", "share": 3 }, { "name": "wave", "share": 1 }],
  "start": "Port",
  "stops": [
    { "place": "A", "work": [{ "program": "tide", "cost": 200 }] },
    { "place": "B", "work": [{ "program": "tide", "cost": 300 }] },
    { "place": "Port" }
  ],
  "distances": { "Port": { "A": 30, "B": 50, "X": 45 }, "A": { "B": 40, "X": 25 } },
  "log": [
    { "event": "call", "place": "A", "work": [{ "program": "tide", "cost": 200 }] },
    { "event": "skip", "place": "B", "reason": "weather" },
    { "event": "detour", "place": "X", "reason": { "request": "wave" } },
    { "event": "delay", "reason": "weather", "cost": 200 },
    { "event": "call", "place": "Port" }
  ]
}
```

Build the command, and settle the voyage:

```sh
stet build
tmp/main examples/small.json
```

That prints this report:

```text
Entry  Departure               Miles   Amount  Settled as
    2  skip of B (weather)       -60  -600.00  shared saving
    3  detour to X (for wave)     40   400.00  charge to wave
    4  delay (weather)             0   200.00  shared loss

Planned sailing          1,200.00
Weather losses             200.00
Savings                   -600.00
Shared by all              800.00
Requested, less refunds    400.00
Work                       200.00
Ship's cost              1,400.00

Program  Shared  Requested  Refund    Work  Final bill      Paid     Due  Credit
tide     600.00       0.00    0.00  200.00      800.00  1,400.00    0.00  600.00
wave     200.00     400.00    0.00    0.00      600.00    300.00  300.00    0.00
```

Skipping B saved 600.00 and the storm cost 200.00, and both are shared. Wave alone pays the 400.00
that its detour added. Each program had paid ahead for the plan, so wave now owes 300.00. Tide has a
credit of 600.00, half of which is for the work that wasn't done at B.

The command reads standard input if you name no file, and prints the settlement as JSON if you add
`--json`. It exits with 0 if the voyage is settled, 1 if it's refused, 2 for a wrong option or
unreadable input, and 3 if its output was lost.

The folder [examples](examples) has more voyages, each with its report. There is a
[longer one](examples/spring.txt), the same one [with an invoice](examples/invoiced.txt), one
[with a refund](examples/recall.txt) and one [with a cap](examples/capped.txt).

## Writing a voyage

Money has two decimal places, and miles and shares are whole numbers. None may be negative, except an
invoice's ship line.

| Field | What it holds |
|-|-|
| `cost_per_mile` | This is the ship's price for each mile. |
| `programs` | Each has a `name` and a `share`. Shares are weights, and needn't add up to 100. Give `paid` if the program paid something other than the agreed amount, which is its share of the planned sailing plus its own planned work. Give a `cap` if it's on a fixed grant. |
| `start`, `stops` | These are the agreed route, including the port where it ends. A stop has a `place`, and may have `work`, which is a list of `program` and `cost`. |
| `distances` | These are the miles from place to place. One direction serves for both, unless both are given. |
| `log` | This is what happened, in order. It has to account for every stop. |
| `invoice` | These are the lines that the ship's operator billed, as in [examples/invoiced.json](examples/invoiced.json). You may leave it out. |

| A log entry's `event` | What happened | Its other fields |
|-|-|-|
| `call` | The ship made its next stop. | `place`, `work` |
| `detour` | It made an extra stop. | `place`, `reason`, `work` |
| `early_call` | It made a later stop ahead of its turn. | `place`, `reason`, `work` |
| `skip` | It gave up a stop ahead. | `place`, `reason` |
| `delay` | It sailed extra miles, or waited. | `reason`, `miles`, and the wait's `cost` |

Every entry but a `call` is a *departure* from the plan, and its reason is either `"weather"` or
`{"request": "PROGRAM"}`. An entry that lists no work is billed for none.

An invoice line has a `kind`, an `item`, which is the operator's words for it, and an `amount`.

| A line's `kind` | What it's for | Its other fields |
|-|-|-|
| `ship` | It's for the charter, the fuel or a credit. | |
| `work` | It's for one program's work at one place. | `program`, `place` |
| `fee` | It's for anything else, such as port dues. | `entry`, a log entry's number, if it's for one |

A voyage is refused unless it's *sound*, which means all of this:

- Its programs have different names, at least one has a share, and all work and requests are theirs.
- Each call is at the next stop, each early call or skip is of a stop that's still ahead, and no stop
  is left at the end.
- The table has each leg that was sailed, and each leg of the route as it stood at any time, even one
  that was never sailed. A missing distance is never guessed.
- Any invoice has a ship line, isn't too low, and names only the voyage's programs, its start, and
  the log's places and entries.

A sound voyage may still be refused for its caps, or as too large. It's never too large if 64 bits
hold its length in miles at every point in the log, any invoice's total, and the sum of the planned
sailing, the planned and logged work and each entry's extra cost. For money, that's about 92
quadrillion.

## How it's settled

The log is settled first, then any invoice applies, and then any caps. At the end, a program's credit
is whatever it paid beyond its final bill, and any shortfall is due. [NOTES.md](NOTES.md) has the
finer rules.

### The log

- Each departure is priced by how much it changed the whole voyage, as the route stood at that point
  in the log. So log a skip when it was decided.
- A *diversion* is a run of detours and early calls that have the same reason, or one alone. It ends
  at a call in turn, at a detour or early call with another reason, or at the end of the log. It's
  settled by the sum of its entries' amounts. Each entry is listed with its own amount and the
  diversion's outcome, so a charge or a loss may have a negative line, and a saving a positive one.
- A skip or a delay is settled alone. It doesn't end a diversion, and is no part of it.
- An extra cost goes to the program that requested it, or is shared if the reason was weather. A
  saving is shared, whatever its reason. So is the planned sailing.
- If savings exceed all of the shared costs, the rest is refunded, in proportion to what each program
  was charged for diversions and skips. Its requested delays count for nothing in that.
- Each program pays for the work that the log says was done for it.
- The log's cost is the miles sailed at the agreed price, plus the work done and the cost of each
  delay. Without an invoice, that's the ship's cost.

Nobody is charged for another program's request. But that request can still move your bill, by ending
your diversion, by changing what a later departure adds or saves, or through a refund, an adjustment
or a transfer.

### The invoice

- A program pays its work lines, and they replace any work that's logged for it at that place. But if
  the log skips the place and has no work there for the program, the line is *disputed*. It's listed,
  and nobody pays it.
- A work line names a place and not a visit. That matters where the ship both skipped a place and
  stopped there, on a detour or because the route has it twice. If the log has any work there for the
  program, even of 0.00, it pays all of its lines there, though one might be for the stop that was
  given up. If not, they're all disputed, as is work at the start if the return to that port was
  skipped.
- A fee for an entry that a program requested goes to that program, even if the entry was a saving.
  The other fees are added up, and divided by the agreed shares.
- The ship lines cover the log's miles and delays, and the logged work that no line replaced. What
  they come to beyond that is the *adjustment*, which may be negative. It's divided in proportion to
  each program's *sailing*, which is its shared part and requests, less its refund and its requested
  delays. But if it's more than all of the sailing, each program takes an amount equal to its own
  sailing, and the rest is divided by the agreed shares.
- An invoice is refused as too low if a negative adjustment is larger than all of the sailing.
- The ship's cost is the invoice's total, less its disputed lines. The agreed amounts and the
  departures don't change.

In the JSON, each bill has an `adjustment` and `fees`, which are 0.00 without an invoice. With one,
the settlement has an `invoice`, with its `total`, the `disputed` sum, the log's cost as `logged`, and
its `lines`. Each has its number as `line`, its `amount` and an `outcome`, which is `"ship"`,
`"shared"`, `"disputed"` or `{"charged": "PROGRAM"}`.

### Caps

- A cap covers none of a program's requests, whether diversions, skips or delays. Those are set
  aside, less its refund, and it pays them in full.
- The rest of its bill is its shared part, work, fees and adjustment. If that's over the cap, it's
  cut to the cap, but never below its work and fees. **So a bill may stay over its cap.**
- The cuts are added up, and divided among the programs that have no cap, by their agreed shares. A
  program with a cap takes none, even if it has room. A cap of null is the same as none.
- If something is cut, and no program without a cap has a share, the voyage is refused. Any other
  refusal comes first.

Each bill has a `transfer`, which is negative for a cut, positive for a part of the cuts, and otherwise
0.00. The final bill includes it, and the agreed amounts and what was paid don't change. The report
has a Transfer column if any program has a cap.

Each bill also has an `over_cap`, which is what its final bill comes to beyond its cap, and otherwise
0.00. If any bill is over its cap, the command still exits with 0, but the report ends with a blank
line, and then a line for each such bill, such as `tide is 200.00 over its cap of 700.00`.

## Limits, and how to avoid them

- **A weather detour splits a requested diversion, and a delay doesn't.** The parts are then settled
  apart, so the program may be charged for one while everyone shares what the other saves. If the
  ship shelters during a diversion, log that as a `delay` for weather, with its extra miles and cost.
- **A skip that's logged after a detour doesn't change its charge,** even if one program requested
  both. So a program that swaps a station for its own buoy may pay for only a few extra miles, while
  everyone shares the rest of the trip. If the two were decided together, log the skip first.
- **A work line replaces the program's logged work on every visit to that place.** If the rest of
  that work is still in a ship line, the adjustment spreads it. So invoice all of a program's work at
  a place as work lines, and leave it out of the ship lines. Or log all of it, and have no work line
  there.
- **The adjustment spreads any cost that's in a ship line and missing from the log,** such as a
  requested delay that was logged with no cost, or work that wasn't logged. So log each delay's miles
  and cost, and all of the work. Or take that cost out of the ship line, and invoice it as a work
  line, or as a fee with the `entry` of the request. Work at a skipped station has to be on a work
  line to be disputed.

## Calling the library

Add it with `stet add DIR ocean/resettle`, where DIR is this folder. [resettle.stet](resettle.stet)
lists its types, and `work_out` in [src/settlement.stet](src/settlement.stet) lists the steps of a
settlement. `settle` fails with a `Refusal`, which says what's wrong, and in which log entry or
invoice line. The command refuses a negative amount as it reads the JSON, but building a `Voyage` with
one in Stet panics.

```stet
import ocean/resettle { Program, Stop, Visit, Voyage, settle }

fn main() {
  trip = Voyage {
    cost_per_mile: 10,
    programs: [Program { name: "tide", share: 1 }, Program { name: "wave", share: 1 }],
    start: "Port",
    stops: [Stop { place: "Port" }],
    distances: Map.of_pairs([("Port", Map.of_pairs([("X", 25)]))]),
    log: [:detour(Visit { place: "X", reason: :request("wave") }), :call(Stop { place: "Port" })],
  }

  for bill in settle(trip).bills { Console.print("{bill.program} owes {bill.due}") }
}
```

## What's proved, and what's only tested

Stet's compiler proves the following of `settle`, for every voyage. The claims are in
[resettle.stet](resettle.stet), under the same numbers. Wherever an amount is divided, each part is
proved to be less than a cent from its exact share.

1. **Bills.** Each program gets one bill, and the bills add up to the ship's cost, to the cent. A bill
   is the sum of its parts, and what's due or the credit makes up the difference from what was paid.
   It's never less than the program's work, fees and requested delays.
2. **The plan.** An agreed amount is the program's share of the planned sailing, plus its planned
   work. The agreed amounts fund the plan to the cent.
3. **Departures.** A program is charged just what its own diversions, skips and delays added. Each
   departure is listed once, and the list adds up to the charges, weather losses and savings. If the
   only departure is one diversion, it comes to just what the ship went over or under its plan.
4. **Weather, savings and refunds.** These are shared or refunded as described above, and nobody gets
   back more than it was charged. With no departures, each shared part is exactly what was agreed.
5. **Work.** Without an invoice, the ship's cost is the log's, and a program pays for just its logged
   work. Each stop is made or skipped, and never both. Nobody pays a work line at a place where the
   ship never was, but such work is still paid for if the operator puts it in a ship line or a fee.
6. **The invoice.** Each line is listed with its outcome, and the ship's cost is the undisputed lines.
   The work, fees and adjustments are as described above. Ship lines alone that come to the log's
   cost leave the work as it was logged, and add no adjustment or fee.
7. **Caps.** The cuts and transfers are as described above, and no cut pays for requests, work or
   fees. The transfers add up to zero, and none adds to a bill that has a cap. Nothing moves unless a
   bill is over its cap before the cuts, and `over_cap` is exact.
8. **Refusals.** A voyage that isn't sound is refused. A sound one can only be refused if it's
   beyond the size given above, or if every program that has a share has a cap. A refusal that names
   an entry or a line names the first wrong one, unless it's for size. `settle` never panics.

The proofs start from a `Voyage` and end at a `Settlement` or a `Refusal`. They assume the claims of
Stet's standard library, and that memory and time don't run out. These things are only tested:

- Who gets a spare cent is tested. So is the rule that no spare cent moves if you add an invoice that
  matches the log, or caps that no bill is over.
- That caps only get a voyage refused when something has to be cut is proved of `apply_caps`, the
  step that applies them, but only tested of the whole.
- Which problem a refusal names is tested, as are its words and that it names an entry or a line.
- Reading and writing JSON, the printed report and the command's exit codes are tested.

The tests also compare generated voyages with a slow model, and add up their printed reports. A script
settles a voyage of 30,000 stations, an invoice of 50,001 lines and a diversion of 60,000 entries.
