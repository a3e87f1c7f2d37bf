// Resettles a shared service voyage. Describe it as a Voyage, and pass that to `settle`.
pub module

import ./src/distances
import ./src/ledger
import ./src/money
import ./src/problems
import ./src/settlement
import ./src/voyage

// What goes in.
pub type Voyage = voyage.Voyage
pub type Program = voyage.Program
pub type Share = voyage.Share
pub type Stop = voyage.Stop
pub type Job = voyage.Job
pub type Entry = voyage.Entry
pub type Visit = voyage.Visit
pub type Skip = voyage.Skip
pub type Delay = voyage.Delay
pub type Reason = voyage.Reason
pub type Distances = distances.Distances
pub type Miles = distances.Miles
pub type Cost = money.Cost

// What comes out.
pub type Settlement = settlement.Settlement
pub type Bill = settlement.Bill
pub type Departure = ledger.Departure
pub type Outcome = ledger.Outcome
pub type Money = money.Money
pub type Refusal = problems.Refusal
pub type Problem = problems.Problem

// Works out each program's final bill and credit. The claims are in src/settlement.stet.
pub fn settle(trip: Voyage) -> Settlement fails Refusal { settlement.settle(trip) }
