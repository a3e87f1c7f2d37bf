// The reasons why a voyage can't be settled.

pub data Refusal {
  problem: Problem,
  entry: Int? = none,  // the log entry that has the problem, counting from 1
  line: Int? = none,   // or the invoice line that has it
}

Refusal is Shown {
  fn text(self) -> Text {
    if @entry is some(number) { return "log entry {number}: {@problem}" }
    if @line is some(number) { return "invoice line {number}: {@problem}" }
    "{@problem}"
  }
}

pub type Problem =
  | too_large
  | no_shares
  | repeated_program(name: Text)
  | unknown_program(name: Text)
  | no_distance(from: Text, to: Text)
  | not_next(place: Text, next: Text)
  | not_ahead(place: Text)
  | unfinished(next: Text)
  | unknown_place(place: Text)
  | unknown_entry(number: Int)
  | no_ship_line
  | invoice_too_low
  | nobody_takes_cuts

Problem is Shown {
  fn text(self) -> Text {
    match self {
      :too_large => "the amounts or distances are too large to add up"
      :no_shares => "at least one program needs a share above 0"
      :repeated_program(name) => "two programs are named {quoted(name)}"
      :unknown_program(name) => "no program is named {quoted(name)}"
      :no_distance(from, to) => "the table has no distance from {quoted(from)} to {quoted(to)}"
      :not_next(place, next) =>
        "the next stop is {quoted(next)}, so going to {quoted(place)} needs a reason"
      :not_ahead(place) => "{quoted(place)} isn't one of the stops that are left"
      :unfinished(next) => "the log ends without a call or a skip for {quoted(next)}"
      :unknown_place(place) => "{quoted(place)} is neither the start nor in the log"
      :unknown_entry(number) => "the log has no entry {number}"
      :no_ship_line => "the invoice needs at least one ship line"
      :invoice_too_low => "the invoice is too low to cover the work and requested delays"
      :nobody_takes_cuts => "nobody can take what's over the caps"
    }
  }
}

// The quotes show any space at either end of a name.
fn quoted(name: Str) -> Text { "\"{name}\"" }
