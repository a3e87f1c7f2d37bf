fn message(take problem: Problem) -> Text { "{Refusal { problem }}" }

test message {
  :too_large                => "the amounts or distances are too large to add up"
  :no_shares                => "at least one program needs a share above 0"
  :repeated_program("tide") => "two programs are named tide"
  :unknown_program("kelp")  => "no program is named kelp"
  :no_distance("A", "B")    => "the table has no distance from A to B"
  :not_next("C", "B")       => "the next stop is B, so going to C needs a reason"
  :not_ahead("B")           => "B isn't one of the stops that are left"
  :unfinished("Port")       => "the log ends without a call or a skip for Port"
}
