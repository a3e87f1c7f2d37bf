// The route as it stands: where the ship is, and the stops that it still has to make.
import ./distances { Distances, Miles, between, has_leg, leg }
import ./lemmas
import ./problems { Problem }

pub data Route { here: Text, ahead: List<Text> }

// What one move of the ship, or one change of its route, did to the voyage.
pub data Move {
  sailed: Miles,
  added: Int,  // how many miles longer it made the whole voyage, or if negative, shorter
}

// The miles from `here` through each of the stops in turn.
pub spec fn miles_through(distances: Distances, here: Str, stops: [Text]) -> Int {
  claim result >= 0

  next = stops.first() else return 0
  leg(distances, here, next) + miles_through(distances, next, stops[1..])
}

// Whether the table has every leg of that way.
pub spec fn is_charted(distances: Distances, here: Str, stops: [Text]) -> Bool {
  next = stops.first() else return true
  has_leg(distances, here, next) and is_charted(distances, next, stops[1..])
}

pub spec fn Route.has_legs(self, distances: Distances) -> Bool {
  is_charted(distances, @here, @ahead)
}

pub spec fn without_stop(stops: [Text], place: Str) -> [Text] {
  if stops.find_where(stop => stop == place) is some(at) { stops.without(at) } else { stops }
}

// Whether `move.added` is the difference between the whole voyage's miles after it and before it.
pub spec fn is_measured(move: Move, distances: Distances, before: Route, after: Route) -> Bool {
  move.added
    == move.sailed
      + miles_through(distances, after.here, after.ahead)
      - miles_through(distances, before.here, before.ahead)
}

// Whether the table has the leg that was sailed and the new route, given that it had the old one.
pub spec fn stays_charted(distances: Distances, before: Route, after: Route) -> Bool {
  if before.has_legs(distances) {
    has_leg(distances, before.here, after.here) and after.has_legs(distances)
  }
}

// Whether the table has this route, the leg to `place`, and the way from there through `stops`.
pub spec fn Route.can_sail(self, distances: Distances, place: Str, stops: [Text]) -> Bool {
  @has_legs(distances) and has_leg(distances, @here, place) and is_charted(distances, place, stops)
}

// Whether this route, or the way to `place` and on through `stops`, has too many miles for an Int.
pub spec fn Route.is_too_far(self, distances: Distances, place: Str, stops: [Text]) -> Bool {
  miles_through(distances, @here, @ahead) > Int.max_value()
    or leg(distances, @here, place) + miles_through(distances, place, stops) > Int.max_value()
}

pub fn Route.length(self, distances: Distances) -> Miles {
  claim if succeeds {
    result == miles_through(distances, @here, @ahead) and @has_legs(distances)
  }

  claim if @has_legs(distances) {
    succeeds or (fails :too_large and miles_through(distances, @here, @ahead) > Int.max_value())
  }

  var miles: Miles = 0
  for at, stop in @ahead {
    invariant miles + miles_through(distances, @place_before(at), @ahead[at..])
      == miles_through(distances, @here, @ahead)
    invariant is_charted(distances, @place_before(at), @ahead[at..]) == @has_legs(distances)

    miles =
      miles.checked_add(between(distances, @place_before(at), stop)) else fail Problem.too_large
  }

  miles
}

// Sails to the next stop, which has to be `place`.
pub fn Route.call(edit self, distances: Distances, place: Str) -> Move {
  claim if succeeds {
    @here == place
      and @ahead == without_stop(old @ahead, place)
      and result.sailed == leg(distances, old @here, place)
      and (old @ahead).first() == place
      and result.added == 0
      and is_measured(result, distances, old self, self)
  }

  claim if succeeds { stays_charted(distances, old self, self) }
  claim if (old @ahead).first() == place and (old self).has_legs(distances) { succeeds }

  if @find(place) != 0 { fail Problem.not_next(place, @ahead[0]) }
  sailed = between(distances, @here, place)
  @here = @ahead.remove(0)
  Move { sailed, added: 0 }
}

// Sails to `place`, and leaves all of the stops ahead.
pub fn Route.detour(edit self, distances: Distances, place: Str) -> Move {
  claim if succeeds {
    @here == place
      and @ahead == old @ahead
      and result.sailed == leg(distances, old @here, place)
      and is_measured(result, distances, old self, self)
  }

  claim if succeeds { stays_charted(distances, old self, self) }
  claim if (old self).can_sail(distances, place, old @ahead) {
    succeeds or (fails :too_large and (old self).is_too_far(distances, place, old @ahead))
  }

  sailed = between(distances, @here, place)
  added = extra_miles(distances, @here, place, @ahead.first())
  @here = place
  Move { sailed, added }
}

// Drops the next stop at `place`.
pub fn Route.skip(edit self, distances: Distances, place: Str) -> Move {
  claim if succeeds {
    (old @ahead).has(place)
      and @here == old @here
      and @ahead == without_stop(old @ahead, place)
      and result.sailed == 0
      and is_measured(result, distances, old self, self)
  }

  claim if succeeds { stays_charted(distances, old self, self) }
  claim if (old @ahead).has(place)
      and (old self).can_sail(distances, old @here, without_stop(old @ahead, place)) {
    succeeds
      or (fails :too_large and miles_through(distances, old @here, old @ahead) > Int.max_value())
  }

  at = @find(place)
  proof lemmas.removing_a_stop(distances, @here, @ahead, at)
  proof lemmas.legs_around_a_stop(distances, @here, @ahead, at)
  saved = extra_miles(distances, @place_before(at), place, @ahead.get(at + 1))
  _ = @ahead.remove(at)
  Move { sailed: 0, added: -saved }
}

// Makes the next stop at `place` now, before any that were to come first.
pub fn Route.call_early(edit self, distances: Distances, place: Str) -> Move {
  claim if succeeds {
    (old @ahead).has(place)
      and @here == place
      and @ahead == without_stop(old @ahead, place)
      and result.sailed == leg(distances, old @here, place)
      and is_measured(result, distances, old self, self)
  }

  claim if succeeds { stays_charted(distances, old self, self) }
  claim if (old @ahead).has(place)
      and (old self).can_sail(distances, place, without_stop(old @ahead, place)) {
    succeeds
      or (fails :too_large
        and (old self).is_too_far(distances, place, without_stop(old @ahead, place)))
  }

  if @find(place) == 0 { return @call(distances, place) }
  dropped = @skip(distances, place)
  visit = @detour(distances, place)
  Move {
    sailed: visit.sailed,
    added: visit.added.checked_add(dropped.added) else fail Problem.too_large,
  }
}

fn Route.find(self, place: Str) -> Size {
  @ahead.find_where(stop => stop == place) else fail Problem.not_ahead(place)
}

fn Route.place_before(self, at: Size) -> Str {
  if at == 0 { @here } else { @ahead[at - 1] }
}

// How much farther it is to go by way of `via`. `to` is none if the voyage ends at `via`.
fn extra_miles(distances: Distances, from: Str, via: Str, to: Str?) -> Int {
  outward = between(distances, from, via)
  next = to else return outward
  onward = between(distances, via, next)
  (outward - between(distances, from, next)).checked_add(onward) else fail Problem.too_large
}
