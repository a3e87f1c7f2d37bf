// The reasons why a voyage can't be settled.

pub type Problem =
  | too_large
  | no_distance(from: Text, to: Text)
  | not_next(place: Text, next: Text)
  | not_ahead(place: Text)

Problem is Shown {
  fn text(self) -> Text {
    match self {
      :too_large => "the amounts or distances are too large to add up"
      :no_distance(from, to) => "the table has no distance from {from} to {to}"
      :not_next(place, next) => "the next stop is {next}, so going to {place} needs a reason"
      :not_ahead(place) => "{place} isn't one of the stops that are left"
    }
  }
}
