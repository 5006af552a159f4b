// What a click tells the bird that makes it, and a bird that overhears it.
import ./cave { Cave }
import ./grid { Direction, Spot, are_neighbors, beside, is_ahead }
import ./paths { Passages, are_distances, distances, is_distance, is_within, within_more }

// A listener's scrap of map has this many of the steps that the sound took to reach it, and the
// ledges that are this close to the caller.
const scrap_steps = 4
const scrap_ledge_steps = 5

// The range is how many steps the sound travels in all.
pub table Click | range: Size {
  soft          | 10
  loud          | 22
}

// An echo has to get there and back.
pub fn Click.echo_reach(self) -> Size { @range / 2 }

// Whether the click gets to the spot, which may be a wall, and has enough range left to come back.
pub spec fn echoes(passages: Passages, caller: Spot, click: Click, spot: Spot) -> Bool {
  any via in passages {
    are_neighbors(via, spot) and is_within(passages, caller, via, click.range / 2 - 1)
  }
}

// Whether the spot is in the last 4 steps of a shortest path that the click takes to the listener.
pub spec fn is_last_stretch(
  passages: Passages,
  caller: Spot,
  click: Click,
  listener: Spot,
  spot: Spot,
) -> Bool {
  any direct in 0..=click.range {
    is_distance(passages, caller, listener, direct) and any back in 0..=4 {
      is_distance(passages, listener, spot, back)
        and is_distance(passages, caller, spot, direct - back)
    }
  }
}

// Whether the spot is a ledge within 5 steps of the caller, and its echo reaches the listener.
pub spec fn rings(cave: Cave, caller: Spot, click: Click, listener: Spot, spot: Spot) -> Bool {
  cave.ledges.has(spot) and any out in 0..=5 {
    is_within(cave.passages, caller, spot, out)
      and is_within(cave.passages, listener, spot, click.range - out)
  }
}

// All that a listener's scrap holds. These specs repeat the README's numbers and don't use the
// constants above, so that a scrap can't grow unnoticed.
pub spec fn is_in_scrap(
  cave: Cave,
  caller: Spot,
  click: Click,
  listener: Spot,
  spot: Spot,
) -> Bool {
  is_last_stretch(cave.passages, caller, click, listener, spot)
    or rings(cave, caller, click, listener, spot)
}

// Whether a shortest path from the caller comes to the listener from that side.
pub spec fn arrives_from(
  passages: Passages,
  caller: Spot,
  click: Click,
  listener: Spot,
  side: Direction,
) -> Bool {
  any via in passages {
    is_ahead(listener, side, 1, via) and any out in 0..click.range {
      is_within(passages, caller, via, out) and not is_within(passages, caller, listener, out)
    }
  }
}

pub spec fn is_bearing(
  bearing: Bearing,
  passages: Passages,
  caller: Spot,
  click: Click,
  listener: Spot,
) -> Bool {
  bearing == Direction.all.filter(side => arrives_from(passages, caller, click, listener, side))
}

pub spec fn is_open_ahead(
  passages: Passages,
  from: Spot,
  direction: Direction,
  steps: Int,
) -> Bool {
  any spot in passages { is_ahead(from, direction, steps, spot) }
}

// Whether `distance` counts the open spots in a straight line before the first rock, or is none
// because there's no rock as far as an echo reaches.
pub spec fn is_wall_distance(
  distance: Size?,
  passages: Passages,
  caller: Spot,
  click: Click,
  direction: Direction,
) -> Bool {
  open = distance else click.range / 2
  (every steps in 1..=open { is_open_ahead(passages, caller, direction, steps) })
    and (distance is none
      or (open < click.range / 2 and not is_open_ahead(passages, caller, direction, open + 1)))
}

// The passages and walls that the caller hears.
pub fn echo(passages: Passages, caller: Spot, click: Click) -> Set<Spot> {
  require passages.has(caller)
  claim every spot: Spot { result.has(spot) == echoes(passages, caller, click, spot) }

  near = distances(passages, caller, click.echo_reach() - 1)
  prove every via: Spot {
    near.has(via) == is_within(passages, caller, via, click.range / 2 - 1)
  }

  beside(Set.of(near.keys()))
}

// How many steps the caller could fly straight on, or none if the wall there is too far to echo.
pub fn wall_distance(
  passages: Passages,
  caller: Spot,
  click: Click,
  direction: Direction,
) -> Size? {
  claim is_wall_distance(result, passages, caller, click, direction)

  var spot = caller
  for steps in 0..click.echo_reach() {
    // `spot` is the end of a straight line.
    invariant is_ahead(caller, direction, steps, spot)

    // That line is open all the way.
    invariant every done in 1..=steps { is_open_ahead(passages, caller, direction, done) }

    spot = spot.step(direction)
    if not passages.has(spot) { return steps }
  }

  none
}

// Each side on which a sound arrives first, so it follows the passages. It's empty if the two birds
// are on the same spot.
pub type Bearing = List<Direction>

pub data Hearing { bearing: Bearing, scrap: Set<Spot> }

// `from_caller` is the same for every listener, and finding it is most of what a click costs.
pub fn overhear(
  cave: Cave,
  caller: Spot,
  click: Click,
  from_caller: Map<Spot, Size>,
  listener: Spot,
) -> Hearing? {
  require cave.passages.has(caller), cave.passages.has(listener)
  proved require are_distances(from_caller, cave.passages, caller, click.range)
  claim (result is not none) == is_within(cave.passages, caller, listener, click.range)
  claim if result is some(hearing) {
    every spot: Spot {
      hearing.scrap.has(spot) == is_in_scrap(cave, caller, click, listener, spot)
    }
  }

  claim if result is some(hearing) {
    is_bearing(hearing.bearing, cave.passages, caller, click, listener)
  }

  direct = try from_caller.get(listener)
  from_listener = if listener == caller {
    from_caller
  } else {
    distances(cave.passages, listener, click.range)
  }

  var scrap = Set<Spot>()
  for spot, out in from_caller {
    back = from_listener.get(spot) else continue
    is_on_the_way = out + back == direct and back <= scrap_steps
    is_ringing = cave.ledges.has(spot) and out <= scrap_ledge_steps and out + back <= click.range
    if is_on_the_way or is_ringing {
      proof within_more(cave.passages, listener, spot, back, click.range - out)
      scrap.add(spot)
    }
  }

  bearing =
    Direction.all.filter(side => from_caller.get(listener.step(side)) is some(out) and out < direct)
  prove every side: Direction {
    arrives_from(cave.passages, caller, click, listener, side)
      == (from_caller.get(listener.step(side)) is some(out) and out < direct)
  } by {
    spec via = listener.step(side)
    prove is_within(cave.passages, caller, via, direct - 1)
      == (from_caller.get(via) is some(out) and out < direct)
  }

  Hearing { bearing, scrap }
}
