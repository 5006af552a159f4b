// Shortest paths through open passages. Sound spreads along these, and birds fly along them.
import ./grid { Direction, Spot, are_neighbors, ends_at }

// The spots that are open. Every other spot is rock.
pub type Passages = Set<Spot>

// Whether a path of at most `steps` steps leads from `from` to `to`, with no rock anywhere on it.
pub spec fn is_within(passages: Passages, from: Spot, to: Spot, steps: Int) -> Bool {
  decreases steps

  if steps < 0 or not passages.has(to) { return false }
  to == from or any via in passages {
    steps > 0 and are_neighbors(via, to) and is_within(passages, from, via, steps - 1)
  }
}

// Whether the shortest open path from `from` to `to` has exactly this many steps.
pub spec fn is_distance(passages: Passages, from: Spot, to: Spot, steps: Int) -> Bool {
  is_within(passages, from, to, steps) and not is_within(passages, from, to, steps - 1)
}

// Whether those steps lead from `from` to `to`, with no rock anywhere on the way.
pub spec fn is_open_way(passages: Passages, from: Spot, way: [Direction], to: Spot) -> Bool {
  ends_at(from, way, to) and every steps in 0..=way.size {
    any spot in passages { ends_at(from, way[..steps], spot) }
  }
}

// A path that's short enough for one limit is short enough for a higher one.
pub proof fn within_more(passages: Passages, from: Spot, to: Spot, steps: Int, more: Int) {
  decreases steps
  claim if steps <= more and is_within(passages, from, to, steps) {
    is_within(passages, from, to, more)
  }

  if steps > 0 {
    prove every via in passages {
      if steps <= more and is_within(passages, from, via, steps - 1) {
        is_within(passages, from, via, more - 1)
      }
    } by {
      within_more(passages, from, via, steps - 1, more - 1)
    }
  }
}

// The length of a shortest path says which limits it's within.
pub proof fn within_by_distance(passages: Passages, from: Spot, to: Spot, steps: Int) {
  require is_distance(passages, from, to, steps)
  claim every limit: Int { is_within(passages, from, to, limit) == (steps <= limit) }

  prove every limit: Int { is_within(passages, from, to, limit) == (steps <= limit) } by {
    within_more(passages, from, to, steps, limit)
  }
}

// Whether this has the length of the shortest path to each spot that's within `range` steps of
// `from`, and no other spot.
pub spec fn are_distances(
  found: Map<Spot, Size>,
  passages: Passages,
  from: Spot,
  range: Size,
) -> Bool {
  (every spot, steps in found { steps <= range and is_distance(passages, from, spot, steps) })
    and every spot: Spot {
      every limit in 0..=range {
        is_within(passages, from, spot, limit)
          == (found.get(spot) is some(steps) and steps <= limit)
      }
    }
}

pub fn distances(passages: Passages, from: Spot, range: Size) -> Map<Spot, Size> {
  require passages.has(from)
  claim are_distances(result, passages, from, range)

  var reached = Map<Spot, Size>(), wave = Set<Spot>()
  reached[from] = 0
  wave.add(from)
  for done in 0..range {
    invariant every spot: Spot { reached.has(spot) == is_within(passages, from, spot, done) }
    invariant every spot: Spot {
      wave.has(spot) == (reached.has(spot) and not is_within(passages, from, spot, done - 1))
    }

    invariant every spot, steps in reached {
      steps <= done
        and is_within(passages, from, spot, steps)
        and not is_within(passages, from, spot, steps - 1)
    }

    prove every spot: Spot {
      if is_within(passages, from, spot, done) { is_within(passages, from, spot, done + 1) }
    } by {
      within_more(passages, from, spot, done, done + 1)
    }

    wave = next_wave(passages, reached, wave)
    prove every spot: Spot {
      wave.has(spot) == (is_within(passages, from, spot, done + 1) and not reached.has(spot))
    }

    record(edit reached, wave, done + 1)
  }

  prove every spot: Spot {
    every limit in 0..=range {
      is_within(passages, from, spot, limit)
        == (reached.get(spot) is some(steps) and steps <= limit)
    }
  } by {
    within_more(passages, from, spot, limit, range)
    if reached.get(spot) is some(steps) { within_by_distance(passages, from, spot, steps) }
  }

  reached
}

// The open spots beside the wave that haven't been reached yet.
fn next_wave(passages: Passages, reached: Map<Spot, Size>, wave: Set<Spot>) -> Set<Spot> {
  claim every spot: Spot {
    result.has(spot)
      == (passages.has(spot)
        and not reached.has(spot)
        and any via in wave { are_neighbors(via, spot) })
  }

  var next = Set<Spot>()
  for via in wave {
    invariant every spot: Spot {
      next.has(spot)
        == (passages.has(spot)
          and not reached.has(spot)
          and any done in wave { not _rest.has(done) and are_neighbors(done, spot) })
    }

    add_unreached(edit next, passages, reached, via.neighbors())
  }

  next
}

fn add_unreached(
  edit next: Set<Spot>,
  passages: Passages,
  reached: Map<Spot, Size>,
  spots: [Spot],
) {
  claim every spot: Spot {
    next.has(spot)
      == ((old next).has(spot)
        or (spots.has(spot) and passages.has(spot) and not reached.has(spot)))
  }

  for spot in spots {
    if passages.has(spot) and not reached.has(spot) { next.add(spot) }
  }
}

fn record(edit reached: Map<Spot, Size>, wave: Set<Spot>, steps: Size) {
  claim every spot: Spot {
    reached.get(spot) == if wave.has(spot) { steps } else { (old reached).get(spot) }
  }

  for spot in wave { reached[spot] = steps }
}

// A shortest route to each spot that can be reached. Where routes are equally short, each step
// prefers north, then east, south and west, starting with the first. `ledges` lists these.
pub fn shortest_routes(passages: Passages, from: Spot) -> Map<Spot, List<Direction>> {
  require passages.has(from)
  claim every spot, route in result { is_open_way(passages, from, route, spot) }

  var routes = Map<Spot, List<Direction>>(), wave: List<Spot> = [from]
  routes[from] = []
  while not wave.is_empty() {
    // A wave is in order of preference, so the first route to reach a spot is the one to keep.
    var next = List<Spot>()
    for via in wave {
      for direction in Direction.all {
        spot = via.step(direction)
        if passages.has(spot) and not routes.has(spot) {
          routes[spot] = routes[via] + [direction]
          next.push(spot)
        }
      }
    }

    wave = next
  }

  routes
}

// A shortest route to the goal, traced back through what `distances` found. Wild birds fly these.
// Ties go to north, east, south and west as above, but starting with the last step. So the two
// functions can give different routes, and swapping them would change how wild birds play.
pub fn retraced_route(steps_to: Map<Spot, Size>, goal: Spot) -> List<Direction> {
  var spot = goal, backward = List<Direction>()
  for steps in reverse 0..steps_to[goal] {
    direction = Direction.all.first_where(each => steps_to.get(step_back(spot, each)) == steps)
      else panic("a shortest path comes through a neighbor")
    backward.push(direction)
    spot = step_back(spot, direction)
  }

  backward.reversed()
}

fn step_back(spot: Spot, direction: Direction) -> Spot {
  Spot { x: spot.x - direction.dx, y: spot.y - direction.dy }
}
