# Notes

## Open questions about the spec

- **What is the ship's cost?** The spec gives no invoice, so it's what the log adds up to: the miles
  sailed at an agreed price per mile, the work done, and the cost of each delay.
- **What is a credit?** It's taken to be what a program paid ahead, less its final bill. A program
  whose station was skipped gets no compensation beyond that.
- **Who gets the saving on a skipped stop?** Everyone funded the sailing, so everyone shares the
  miles saved. The work that wasn't done is saved by the program that would have paid for it.
- **When is "as it then stood"?** It's when the ship turns aside, since the log doesn't say when a
  request was made. A later skip doesn't change the charge, even if it cancels the leg back.
- **May a bill be negative?** By the rule above, skips can save more than all of the shared costs,
  and programs would then profit from someone else's detour. So that excess is refunded to the
  programs that paid for detours, in proportion to their charges.
- **Are there other reasons?** Only weather and one program's request are known. A breakdown has to
  be logged as weather, which shares its cost. Two programs can't ask for a detour together.

## Rules that must always hold

1. The final bills add up to the ship's cost, to the cent.
2. A detour is charged to whoever asked for it, and is measured against the route as it then stood.
3. A program never pays for work at a station that was skipped.
4. Weather losses and savings are shared by the agreed shares, and rounding moves less than a cent.
5. Nobody makes money from the voyage: no bill is negative.
6. Whatever a program paid beyond its bill comes back as credit, and nothing else does.
