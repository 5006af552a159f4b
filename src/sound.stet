// What a click tells the bird that makes it, and a bird that overhears it.
import ./cave { Cave }
import ./grid { Direction, Spot, are_neighbors, beside }
import ./paths { Passages, distances, is_within, within_more }

// A listener's scrap of map has this many of the steps that the sound took to reach it, and the
// ledges that are this close to the caller.
const scrap_steps = 4
const scrap_ledge_steps = 5

// The range is how many steps the sound travels in all.
pub table Click | range: Size {
  soft          | 10
  loud          | 22
}

// An echo has to get there and back.
pub fn Click.echo_reach(self) -> Size { @range / 2 }

// Whether the click gets to the spot, which may be a wall, and has enough range left to come back.
pub spec fn echoes(passages: Passages, caller: Spot, click: Click, spot: Spot) -> Bool {
  any via in passages {
    are_neighbors(via, spot) and is_within(passages, caller, via, click.range / 2 - 1)
  }
}

// Whether the click can pass by the spot, and still be in range when it gets to the listener.
pub spec fn carries(
  passages: Passages,
  caller: Spot,
  click: Click,
  listener: Spot,
  spot: Spot,
) -> Bool {
  any steps in 0..=click.range {
    is_within(passages, caller, spot, steps)
      and is_within(passages, listener, spot, click.range - steps)
  }
}

// The passages and walls that the caller hears.
pub fn echo(passages: Passages, caller: Spot, click: Click) -> Set<Spot> {
  require passages.has(caller)
  claim every spot: Spot { result.has(spot) == echoes(passages, caller, click, spot) }

  beside(Set.of(distances(passages, caller, click.echo_reach() - 1).keys()))
}

// How many steps the caller could fly straight on, or none if the wall there is too far to echo.
pub fn wall_distance(
  passages: Passages,
  caller: Spot,
  click: Click,
  direction: Direction,
) -> Size? {
  var spot = caller
  for steps in 0..click.echo_reach() {
    spot = spot.step(direction)
    if not passages.has(spot) { return steps }
  }

  none
}

// Each side on which a sound arrives first, so it follows the passages. It's empty if the two birds
// are on the same spot.
pub type Bearing = List<Direction>

pub data Hearing { bearing: Bearing, scrap: Set<Spot> }

pub fn overhear(cave: Cave, caller: Spot, click: Click, listener: Spot) -> Hearing? {
  require cave.passages.has(caller), cave.passages.has(listener)
  claim (result is not none) == is_within(cave.passages, caller, listener, click.range)
  claim if result is some(hearing) {
    every spot in hearing.scrap { carries(cave.passages, caller, click, listener, spot) }
  }

  from_caller = distances(cave.passages, caller, click.range)
  direct = try from_caller.get(listener)
  from_listener = distances(cave.passages, listener, click.range)
  var scrap = Set<Spot>()
  for spot, out in from_caller {
    back = from_listener.get(spot) else continue
    is_on_the_way = out + back == direct and back <= scrap_steps
    is_ringing = cave.ledges.has(spot) and out <= scrap_ledge_steps and out + back <= click.range
    if is_on_the_way or is_ringing {
      proof within_more(cave.passages, listener, spot, back, click.range - out)
      scrap.add(spot)
    }
  }

  bearing =
    Direction.all.filter(side => from_caller.get(listener.step(side)) is some(out) and out < direct)
  Hearing { bearing, scrap }
}
