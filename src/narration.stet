// Puts the game into words.
import ./bird { Bird }
import ./flight { Flight, max_flight }
import ./game { Outcome, Refusal }
import ./grid { Direction }
import ./picture { legend }
import ./score { Score, scoring_nests, winners }
import ./sound { Bearing, Click }

pub fn help() -> Text {
  (soft, loud) = (Click.soft, Click.loud)
  """
    Find the best ledges and nest on them. Your best {scoring_nests} nests score at dawn.
    Ledges tend to be better further from the entrance. On your turn, do one of these:
      fly e3 n2   Fly a route of up to {max_flight} steps (n, e, s, w), silently. Rock stops you.
      soft        Chart {soft.echo_reach()} steps around, with each ledge's worth. Heard {soft.range} steps away.
      loud        Chart {loud.echo_reach()} steps around, but not the worths. Heard {loud.range} steps away.
      nest        Build on the ledge that you're on, if it's free.
      rest        Do nothing.
    A rival who hears you gets a bearing, and may learn of the ledges near you.
    At any time: chart, help, quit. Before the night begins: start.
    {legend}

    """
}

// What the bird that moved is told.
pub fn outcome_text(outcome: Outcome) -> Text {
  match outcome {
    :flew(flight) => flight_text(flight)
    :clicked(walls, _) =>
      "Steps to the wall: {walls.map(((side, steps)) => wall_text(side, steps)).join(", ")}."
    :nested(worth) => "You build a nest worth {worth}."
    :rested => "You rest."
  }
}

fn flight_text(flight: Flight) -> Text {
  steps = flight.steps().with_noun("step", "steps")
  if flight.wall is none { return "You fly {steps}." }
  if flight.steps() == 0 { "You bump into rock." } else { "You fly {steps}, and bump into rock." }
}

fn wall_text(side: Direction, distance: Size?) -> Text {
  if distance is some(steps) { "{side.name} {steps}" } else { "{side.name} too far to tell" }
}

pub fn overheard_text(caller: Str, click: Click, bearing: Bearing) -> Text {
  source: Text = match bearing {
    [] => "right beside you"
    [:north, :east] => "from the north-east"
    [:north, :west] => "from the north-west"
    [:east, :south] => "from the south-east"
    [:south, :west] => "from the south-west"
    else => "from the {bearing.map(side => side.name).join(" and ")}"
  }

  "You hear {caller}'s {click.name} click, {source}."
}

// The chart's `@` hides the ledge that a bird is on, so this says what's there.
pub fn perch_text(bird: Bird, names: [Text]) -> Text {
  match bird.chart[bird.spot] {
    :ledge(worth) => "You're on a free ledge worth {worth}.\n"
    :nest(owner) => "You're at {names[owner]}'s nest.\n"
    :passage | :faint_ledge | :rock => ""
  }
}

pub table refusal_text(refusal: Refusal) -> Str {
  :not_your_turn => "It isn't your turn."
  :no_ledge      => "There's no ledge here. It's still your turn."
  :ledge_taken   => "This ledge already has a nest. It's still your turn."
}

// The points, and the nests that make them up, as in "14 (9 + 5)".
pub fn score_text(score: Score) -> Text {
  if score.nests.size < 2 { return "{score.points()}" }
  "{score.points()} ({score.nests.map(worth => "{worth}").join(" + ")})"
}

pub fn verdict_text(scores: [Score], names: [Text]) -> Text {
  match winners(scores).map(seat => names[seat]) {
    [] => "Nobody nested, so nobody wins."
    [winner] => "{winner} wins!"
    several => "{several.join(" and ")} share the win!"
  }
}
