// The rules of one night in the cave.
import ./bird { Bird, click_clarity, fits_cave, hears, notice_nest, spread_click }
import ./cave { Cave, Worth }
import ./chart { Chart, Clarity, Nests, Seat, gains_only_outline, has_charted, mark_for }
import ./flight { Flight, Route, follows }
import ./grid { Direction, Spot }
import ./paths { is_within }
import ./sound { Bearing, Click, is_bearing, is_wall_distance, wall_distance }
import ./turns { FlockSize, Rounds, Turns, one_bird_left, one_turn_passed }

pub type Move = fly(Route) | click(Click) | nest | rest
pub type Refusal = not_your_turn | no_ledge | ledge_taken

// What came of a move. For a click, `bearings` has an entry for each seat, which is none for the
// caller and for the birds that heard nothing.
pub type Outcome =
  | flew(Flight)
  | clicked(walls: List<(Direction, Size?)>, bearings: List<Bearing?>)
  | nested(Worth)
  | rested

pub type Game {
  pub readonly cave: Cave,
  pub readonly birds: List<Bird>,
  pub readonly nests: Nests,
  pub readonly turns: Turns,
}
  claim @birds.size == @turns.is_present.size
  claim every spot, _ in @nests { @cave.ledges.has(spot) }
  // No bird is ever inside rock, and no chart lies.
  claim every bird in @birds { fits_cave(bird, @cave, @nests) }
  // A bird's mark for its own spot is up to date, so a ledge that it's told is free really is.
  claim every bird in @birds {
    bird.chart.get(bird.spot) == mark_for(@cave, @nests, bird.spot, :clear)
  }

// Nobody has had a turn, and every bird is at the entrance and knows of no other spot.
pub spec fn Game.is_at_dusk(self) -> Bool {
  @nests.is_empty()
    and (every seat, is_present in @turns.is_present { is_present and @turns.had(seat) == 0 })
    and every bird in @birds {
      bird.spot == @cave.entrance and every spot: Spot {
        bird.chart.get(spot)
          == if spot == bird.spot { some(mark_for(@cave, @nests, spot, :clear)) } else { none }
      }
    }
}

pub fn Game.new(take cave: Cave, flock_size: FlockSize, rounds: Rounds) -> Game {
  claim result.is_at_dusk() and identical(result.cave, cave)
  claim result.turns.last_round == rounds and result.birds.size == flock_size

  var bird = Bird { spot: cave.entrance, chart: Chart() }
  bird.touch_ground(cave, Nests())
  Game {
    cave,
    birds: List.filled(flock_size, bird),
    nests: Nests(),
    turns: Turns(flock_size, rounds),
  }
}

// A move is refused only out of turn, or for a nest that isn't on a free ledge.
pub spec fn Game.refusal(self, mover: Int, move: Move) -> Refusal? {
  if @turns.current != mover { return :not_your_turn }
  here = @birds[mover].spot
  if move is not :nest { return none }
  if not @cave.ledges.has(here) {
    :no_ledge
  } else if @nests.has(here) {
    :ledge_taken
  } else {
    none
  }
}

// Whether these are the true distances to the walls, to the north, east, south and west.
pub spec fn are_walls(walls: [(Direction, Size?)], cave: Cave, from: Spot, click: Click) -> Bool {
  walls.size == 4 and every i, (side, steps) in walls {
    side == Direction.all[i] and is_wall_distance(steps, cave.passages, from, click, side)
  }
}

// Whether the bird at `seat` hears or touches the spot, when the one at `mover` makes this move.
spec fn senses(
  game: Game,
  mover: Seat,
  move: Move,
  outcome: Outcome,
  seat: Int,
  spot: Spot,
) -> Bool {
  (from, here) = (game.birds[mover].spot, game.birds[seat].spot)
  match move {
    :fly(_) =>
      seat == mover and outcome is :flew(flight) and (flight.trail.has(spot) or flight.wall == spot)
    :click(click) => hears(game.cave, from, click, here, seat == mover, spot)
    :nest => spot == from and spot == here
    :rest => false
  }
}

pub spec fn clarity_of(move: Move, is_mover: Bool) -> Clarity {
  if move is :click(click) { click_clarity(click, is_mover) } else { :clear }
}

// All that a move does to the game.
pub spec fn is_played(
  before: Game,
  after: Game,
  mover: Seat,
  move: Move,
  outcome: Outcome,
) -> Bool {
  identical(after.cave, before.cave)
    and one_turn_passed(before.turns, after.turns)
    and has_moved(before, after, mover, move, outcome)
    and has_built(before, after, mover, move)
    and has_sensed(before, after, mover, move, outcome)
}

// A bird moves only by its own flight, which follows its route and stops at rock.
spec fn has_moved(before: Game, after: Game, mover: Seat, move: Move, outcome: Outcome) -> Bool {
  every seat, bird in after.birds {
    if seat == mover and move is :fly(route) {
      outcome is :flew(flight)
        and follows(flight, before.cave.passages, before.birds[seat].spot, route)
        and flight.trail.last() == bird.spot
    } else {
      bird.spot == before.birds[seat].spot
    }
  }
}

// A nest is only added where the mover builds it, and the others stay as they were.
spec fn has_built(before: Game, after: Game, mover: Seat, move: Move) -> Bool {
  if move is not :nest { return identical(after.nests, before.nests) }
  here = before.birds[mover].spot
  after.nests.entry_list() == before.nests.entry_list() + [MapEntry { key: here, value: mover }]
    and every spot: Spot {
      after.nests.get(spot) == if spot == here { mover } else { before.nests.get(spot) }
    }
}

// A chart gains each spot that its owner heard or touched, and changes nowhere else.
spec fn has_sensed(before: Game, after: Game, mover: Seat, move: Move, outcome: Outcome) -> Bool {
  every seat, bird in after.birds {
    has_charted(
      before.birds[seat].chart,
      bird.chart,
      after.cave,
      after.nests,
      clarity_of(move, seat == mover),
      spot => senses(before, mover, move, outcome, seat, spot),
    )
  }
}

pub fn Game.play(edit self, mover: Seat, move: Move) -> Outcome {
  require mover < @birds.size

  claim match (old self).refusal(mover, move) {
    none => succeeds
    some(:not_your_turn) => fails :not_your_turn
    some(:no_ledge) => fails :no_ledge
    some(:ledge_taken) => fails :ledge_taken
  }

  claim if fails { identical(self, old self) } else { @turns.left() < (old @turns).left() }
  claim if succeeds { is_played(old self, self, mover, move, result) }

  // No mark is ever rubbed out, and a ledge whose worth or nest is known never fades to `?`.
  claim every seat, bird in @birds {
    every spot, mark in (old @birds)[seat].chart {
      bird.chart.get(spot) is some(kept) and (kept is not :faint_ledge or mark is :faint_ledge)
    }
  }

  // My click never tells a rival what a ledge is worth, or who has nested there.
  claim if move is :click(_) {
    every seat, bird in @birds {
      seat == mover or gains_only_outline((old @birds)[seat].chart, bird.chart)
    }
  }

  // A rival hears a click exactly when there's an open path within its range.
  claim if succeeds and move is :click(click) {
    result is :clicked(_, bearings)
      and bearings.size == @birds.size
      and every seat, bird in @birds {
        (bearings[seat] is not none)
          == (seat != mover
            and is_within(@cave.passages, @birds[mover].spot, bird.spot, click.range))
      }
  }

  // The caller gets the true distance to each wall, and a listener gets the true bearing.
  claim if succeeds and move is :click(click) and result is :clicked(walls, bearings) {
    from = @birds[mover].spot
    are_walls(walls, @cave, from, click) and every seat, bird in @birds {
      if bearings.get(seat) is some(some(sides)) {
        is_bearing(sides, @cave.passages, from, click, bird.spot)
      }
    }
  }

  claim if succeeds and move is :nest {
    result is :nested(worth) and @cave.ledges.get(@birds[mover].spot) == worth
  }

  claim if succeeds and move is :rest {
    result is :rested and identical(@birds, old @birds) and identical(@nests, old @nests)
  }

  // No nest is ever lost or taken.
  claim every spot, owner in old @nests { @nests.get(spot) == owner }

  if @turns.current != mover { fail Refusal.not_your_turn }
  here = @birds[mover].spot
  outcome: Outcome = match move {
    :fly(route) => :flew(@birds[mover].fly(@cave, @nests, route))
    :click(click) => :clicked(
      Direction.all.map(side => (side, wall_distance(@cave.passages, here, click, side))),
      spread_click(edit @birds, @cave, @nests, mover, click),
    )
    :nest => {
      worth = @cave.ledges.get(here) else fail Refusal.no_ledge
      if @nests.has(here) { fail Refusal.ledge_taken }
      @nests[here] = mover
      notice_nest(edit @birds, @cave, @nests, here)
      :nested(worth)
    }
    :rest => :rested
  }

  @turns.advance()
  outcome
}

// The bird's nests stay, and still score.
pub fn Game.leave(edit self, seat: Seat) {
  require seat < @birds.size
  claim identical(self, Game { ..old self, turns: @turns })
  claim if old @turns.current == seat { @turns.left() < (old @turns).left() }
  claim one_bird_left(old @turns, @turns, seat) and @turns.left() <= (old @turns).left()

  @turns.leave(seat)
}
