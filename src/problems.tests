fn message(take problem: Problem) -> Text { "{Refusal { problem }}" }

test message {
  :too_large                => "the amounts or distances are too large to add up"
  :no_shares                => "at least one program needs a share above 0"
  :repeated_program("tide") => `two programs are named "tide"`
  :unknown_program("kelp")  => `no program is named "kelp"`
  :no_distance("A", "B")    => `the table has no distance from "A" to "B"`
  :not_next("C", "B")       => `the next stop is "B", so going to "C" needs a reason`
  :not_ahead("B")           => `"B" isn't one of the stops that are left`
  :unfinished("Port")       => `the log ends without a call or a skip for "Port"`
  :unknown_place("Y")       => `"Y" is neither the start nor in the log`
  :unknown_entry(6)         => "the log has no entry 6"
  :no_ship_line             => "the invoice needs at least one ship line"
  :invoice_too_low          => "the invoice is too low to cover the work and requested delays"
  :nobody_takes_cuts        => "nobody can take what's over the caps"
}

fn names_in(problem: Problem) -> List<Text> {
  match problem {
    :too_large | :no_shares | :unknown_entry(_) | :no_ship_line | :invoice_too_low => []
    :nobody_takes_cuts => []
    :repeated_program(name) | :unknown_program(name) => [name]
    :not_ahead(place) | :unfinished(place) | :unknown_place(place) => [place]
    :no_distance(one, other) | :not_next(one, other) => [one, other]
  }
}

test "any refusal has each of its names, exactly, between double quotes" (refusal: Refusal) {
  words: Text = "{refusal}"
  for name in names_in(refusal.problem) { expect words.contains("\"{name}\"") }
}
