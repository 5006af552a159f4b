// Birds for tests. Each heads for ledges of its own, so a flock spreads out until only some of it
// can hear a click, which random routes would seldom manage.
import random { Rng }
import ./cave { Cave }
import ./game { Move }
import ./grid { Direction, Spot }
import ./referee { next_to, steps_from }

pub data Bot { goal: Spot? = none }

// The move may be one that's refused, or that ends at rock.
pub fn Bot.pick_move(edit self, edit rng: Rng, cave: Cave, here: Spot) -> Move {
  if @goal == here {
    @goal = none
    if rng.chance(0.8) { return :nest }
  }

  match rng.below(12) {
    0 | 1 => :click(:soft)
    2 | 3 => :click(:loud)
    4 => if rng.chance(0.5) { :nest } else { :rest }
    5 => :fly(List.filled_by(1 + rng.below(6), _ => Direction.all[rng.below(4)]))
    else => {
      goal = @goal else rng.choice(cave.ledges.keys()) else return :rest
      @goal = goal
      head_for(cave, here, goal)
    }
  }
}

fn head_for(cave: Cave, start: Spot, goal: Spot) -> Move {
  steps = steps_from(cave.passages, goal)
  var spot = start, route = List<Direction>()
  while spot != goal and route.size < 6 {
    side = [0, 1, 2, 3].first_where(each => {
      cave.passages.has(next_to(spot, each)) and steps[next_to(spot, each)] < steps[spot]
    }) else panic("a ledge can't be reached")

    route.push(Direction.all[side])
    spot = next_to(spot, side)
  }

  if route.is_empty() { :rest } else { :fly(route) }
}
