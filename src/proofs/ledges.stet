// Proves that a listed route can be flown as it's written (NOTES.md, rule 12).
part of ledges

// Whether the cave has such a ledge, and any route that's given leads there through open passages.
pub spec fn Ledge.is_true(self, cave: Cave, from: Spot) -> Bool {
  any spot, worth in cave.ledges {
    spot.x == from.x + @offset.x
      and spot.y == from.y + @offset.y
      and (@worth is none or @worth == worth)
      and if @route is some(route) { is_open_way(cave.passages, from, route, spot) } else { true }
  }
}

// Whether the view shows the ledge as free, and all of any route to it as open.
pub spec fn Ledge.is_shown(self, view: View) -> Bool {
  mark: Mark = if @worth is some(worth) { :ledge(worth) } else { :faint_ledge }
  any spot: Spot {
    spot.x == view.here.x + @offset.x
      and spot.y == view.here.y + @offset.y
      and view.mark_at(spot) == mark
      and if @route is some(route) {
        ends_at(view.here, route, spot)
          and every steps in 0..=route.size { ends_in_the_open(view, route[..steps]) }
      } else {
        true
      }
  }
}

spec fn ends_in_the_open(view: View, way: [Direction]) -> Bool {
  any spot: Spot {
    ends_at(view.here, way, spot) and view.mark_at(spot) is some(mark) and mark is not :rock
  }
}

// A chart never lies, so what it shows of a ledge and its route holds in the cave.
pub proof fn shown_is_true(ledge: Ledge, view: View, game: Game, seat: Seat) {
  require seat < game.birds.size, view.is_of(game.birds[seat]), ledge.is_shown(view)
  claim ledge.is_true(game.cave, game.birds[seat].spot)

  if ledge.route is some(route) {
    prove every steps in 0..=route.size {
      any spot in game.cave.passages { ends_at(game.birds[seat].spot, route[..steps], spot) }
    } by {
      open_in_the_cave(route[..steps], view, game, seat)
    }
  }
}

proof fn open_in_the_cave(way: [Direction], view: View, game: Game, seat: Seat) {
  require seat < game.birds.size, view.is_of(game.birds[seat]), ends_in_the_open(view, way)
  claim any spot in game.cave.passages { ends_at(game.birds[seat].spot, way, spot) }
}

// If I fly an open way in the flights that it's cut into, I end where it leads, in that many steps,
// and never bump into rock. Nothing calls this.
pub fn i_fly_the_way(
  passages: Passages,
  from: Spot,
  way: [Direction],
  to: Spot,
) -> ProofOnly<Bool> {
  claim result

  spec is_case = is_open_way(passages, from, way, to)
  var here = from, flown = 0, has_bumped = false
  for done, route in cut_into_flights(way) {
    invariant if is_case {
      not has_bumped and flown == min(6 * done, way.size) and ends_at(from, way[..flown], here)
    }

    flight = fly(passages, here, route)
    prove if is_case {
      flight.wall is none and ends_at(from, way[..flown + route.size], flight.trail[route.size])
    } by {
      keeps_to_the_way(flight, passages, from, way, flown, route, flight.trail.size - 1)
    }

    (here, flown) = (flight.trail[flight.steps()], flown + flight.steps())
    if flight.wall is not none { has_bumped = true }
  }

  proof_only(not is_case or (here == to and flown == way.size and not has_bumped))
}

// A flight that takes up a way after `flown` steps is still on it after this many more.
proof fn keeps_to_the_way(
  flight: Flight,
  passages: Passages,
  from: Spot,
  way: [Direction],
  flown: Size,
  route: [Direction],
  steps: Size,
) {
  require flown + route.size <= way.size, route == way[flown..flown + route.size]
  require steps < flight.trail.size, follows(flight, passages, flight.trail[0], route)
  require ends_at(from, way[..flown], flight.trail[0])
  decreases steps
  claim ends_at(from, way[..flown + steps], flight.trail[steps])

  if steps > 0 {
    keeps_to_the_way(flight, passages, from, way, flown, route, steps - 1)
  }
}
