// The route as it stands: where the ship is, and the stops that it still has to make.
import ./distances { Distances, Miles, between }
import ./problems { Problem }

pub data Route { here: Text, ahead: List<Text> }

// What one move of the ship, or one change of its route, did to the voyage.
pub data Move {
  sailed: Miles,
  added: Int,  // how many miles longer it made the whole voyage, or if negative, shorter
}

pub fn Route.length(self, distances: Distances) -> Miles {
  var miles: Miles = 0
  for at, stop in @ahead {
    miles =
      miles.checked_add(between(distances, @place_before(at), stop)) else fail Problem.too_large
  }

  miles
}

// Sails to the next stop, which has to be `place`.
pub fn Route.call(edit self, distances: Distances, place: Str) -> Move {
  if @find(place) != 0 { fail Problem.not_next(place, @ahead[0]) }
  sailed = between(distances, @here, place)
  @here = @ahead.remove(0)
  Move { sailed, added: 0 }
}

// Sails to `place`, and leaves all of the stops ahead.
pub fn Route.detour(edit self, distances: Distances, place: Str) -> Move {
  sailed = between(distances, @here, place)
  added = extra_miles(distances, @here, place, @ahead.first())
  @here = place
  Move { sailed, added }
}

// Drops the next stop at `place`.
pub fn Route.skip(edit self, distances: Distances, place: Str) -> Move {
  at = @find(place)
  saved = extra_miles(distances, @place_before(at), place, @ahead.get(at + 1))
  _ = @ahead.remove(at)
  Move { sailed: 0, added: -saved }
}

// Makes the next stop at `place` now, before any that were to come first.
pub fn Route.call_early(edit self, distances: Distances, place: Str) -> Move {
  if @find(place) == 0 { return @call(distances, place) }
  dropped = @skip(distances, place)
  visit = @detour(distances, place)
  Move {
    sailed: visit.sailed,
    added: visit.added.checked_add(dropped.added) else fail Problem.too_large,
  }
}

fn Route.find(self, place: Str) -> Size {
  @ahead.find_where(stop => stop == place) else fail Problem.not_ahead(place)
}

fn Route.place_before(self, at: Size) -> Str {
  if at == 0 { @here } else { @ahead[at - 1] }
}

// How much farther it is to go by way of `via`. `to` is none if the voyage ends at `via`.
fn extra_miles(distances: Distances, from: Str, via: Str, to: Str?) -> Int {
  outward = between(distances, from, via)
  next = to else return outward
  onward = between(distances, via, next)
  (outward - between(distances, from, next)).checked_add(onward) else fail Problem.too_large
}
