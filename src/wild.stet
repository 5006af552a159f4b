// How a wild bird chooses its move. Nothing here is given the cave or the game, or keeps anything
// between turns, so a wild bird goes only by what a person in its seat would have read.
import ./cave { Worth }
import ./chart { Mark }
import ./flight { max_flight }
import ./game { Move }
import ./grid { Direction, Spot }
import ./paths { distances, retraced_route }
import ./score { scoring_nests }
import ./sound { Click }
import ./view { View }

pub table Kind | title: Str | click: Click {
  bold         | "Bold"     | :loud
  shy          | "Shy"      | :soft
}

// Until its last few turns, a bird flies past a ledge that's worth no more than this.
const poor_worth = 3
const last_few_turns = 8

// Birds of one kind would choose alike, and fly in single file. So each number after the first
// leans toward one of the entrance's three ways out.
table leaning(number: Int) -> Direction? {
  2    => :west
  3    => :south
  4    => :east
  else => none
}

const lean_strength = 0.8  // It was found by trial. Under 1, it leaves every prospect some appeal.

// What a bird could do at a spot, the worth of the nest that it hopes for by that, and how many
// turns that nest would take once it's there.
data Prospect { move: Move, worth: F64, turns: Int }

// A bold bird clicks only loudly, and a shy one only softly. Neither tries to nest but on a ledge
// that it takes to be free.
pub spec fn is_fitting(move: Move, kind: Kind, perch: Mark?) -> Bool {
  match move {
    :click(:loud) => kind is :bold
    :click(:soft) => kind is :shy
    :nest => perch is some(:ledge(_) | :faint_ledge)
    :fly(_) | :rest => true
  }
}

// Goes for the prospect that adds the most to its score for each turn spent, weighed by its
// leaning, and rests if none adds anything before dawn. `number` is the one in its name, `nests`
// are those that count toward its score, best first, and `turns_left` includes this turn.
pub fn choose_move(kind: Kind, number: Int, view: View, nests: [Worth], turns_left: Int) -> Move
    uses nothing {
  claim is_fitting(result, kind, view.mark_at(view.here))

  passages = view.passages()
  steps_to = distances(passages, view.here, passages.size)
  depths = distances(passages, view.entrance, passages.size)
  to_beat = F64(worth_to_beat(nests, turns_left))
  var goal = view.here, move_there = Move.rest, best_rate = 0.0
  for spot, steps in steps_to {
    invariant is_fitting(move_there, kind, view.mark_at(goal))

    for prospect in prospects_at(kind, view, spot, depths[spot]) {
      turns = steps.ceil_div(max_flight) + prospect.turns
      rate = (prospect.worth - to_beat) / F64(turns) * appeal(number, spot.seen_from(view.entrance))
      if turns <= turns_left and rate > best_rate {
        (goal, move_there, best_rate) = (spot, prospect.move, rate)
      }
    }
  }

  if goal == view.here { return move_there }
  :fly(retraced_route(steps_to, goal).first_items(max_flight))
}

// This is over 1 on the side of the entrance that the bird leans toward, and under 1 on the other.
fn appeal(number: Int, offset: Spot) -> F64 {
  side = leaning(number) else return 1.0
  steps = offset.x.abs() + offset.y.abs()
  if steps == 0 { return 1.0 }
  1.0 + lean_strength * F64(offset.x * side.dx + offset.y * side.dy) / F64(steps)
}

fn worth_to_beat(nests: [Worth], turns_left: Int) -> Int {
  displaced = if nests.size < scoring_nests { 0 } else { nests[scoring_nests - 1] }
  if turns_left > last_few_turns { max(displaced, poor_worth) } else { displaced }
}

// A bird can nest on a ledge, or click at the chart's edge and then fly to what it finds. Its hopes
// grow with the depth from the entrance. The numbers were found by trial.
fn prospects_at(kind: Kind, view: View, spot: Spot, depth: Size) -> List<Prospect> {
  claim every prospect in result { is_fitting(prospect.move, kind, view.mark_at(spot)) }

  guess = 4.0 + F64(depth) / 8.0
  var prospects: List<Prospect> = match view.mark_at(spot) {
    some(:ledge(worth)) => [Prospect { move: :nest, worth: F64(worth), turns: 1 }]
    some(:faint_ledge) => [Prospect { move: :nest, worth: guess, turns: 1 }]
    else => []
  }

  if spot.neighbors().any(neighbor => view.mark_at(neighbor) is none) {
    prospects.push(Prospect { move: :click(kind.click), worth: guess + 1.0, turns: 3 })
  }

  prospects
}
