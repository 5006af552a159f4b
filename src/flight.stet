// Where a flight takes a bird.
import ./grid { Direction, Spot }
import ./paths { Passages }

pub const max_flight = 6

pub type Route = List<Direction> where 1 <= it.size <= max_flight

// The trail runs from where the bird took off to where it stopped. If it stopped early, `wall` is
// the rock that it bumped into.
pub data Flight { trail: List<Spot>, wall: Spot? }

pub spec fn leads(from: Spot, direction: Direction, to: Spot) -> Bool {
  to.x == from.x + direction.dx and to.y == from.y + direction.dy
}

// Whether the flight follows the route through open passages, to its end or to the first rock.
pub spec fn follows(flight: Flight, passages: Passages, start: Spot, route: [Direction]) -> Bool {
  flown = flight.trail.size - 1
  if not 0 <= flown <= route.size or flight.trail[0] != start { return false }
  is_open = every step in 0..flown {
    leads(flight.trail[step], route[step], flight.trail[step + 1])
      and passages.has(flight.trail[step + 1])
  }

  is_open and match flight.wall {
    none => flown == route.size
    some(wall) => flown < route.size
      and leads(flight.trail[flown], route[flown], wall)
      and not passages.has(wall)
  }
}

pub fn fly(passages: Passages, start: Spot, route: Route) -> Flight {
  claim follows(result, passages, start, route)

  var trail: List<Spot> = [start]
  for flown, direction in route {
    next = trail[flown].step(direction)
    if not passages.has(next) { return Flight { trail, wall: next } }
    trail.push(next)
  }

  Flight { trail, wall: none }
}

// Cuts a way of any length into full flights, and a last one of what's left.
pub fn cut_into_flights(way: [Direction]) -> List<Route> {
  claim result.size == way.size.ceil_div(6)
  claim every i, route in result { route == way[6 * i..min(6 * i + 6, way.size)] }

  way.chunks(max_flight).map(steps => Route(steps))
}

pub fn Flight.steps(self) -> Int { @trail.size - 1 }

pub fn Flight.touched(self) -> Set<Spot> {
  claim every spot: Spot { result.has(spot) == (@trail.has(spot) or @wall == spot) }

  var spots = Set.of(@trail)
  if @wall is some(wall) { spots.add(wall) }
  spots
}
