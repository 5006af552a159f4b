// Every sentence that a player reads, except for the hints in command.stet. Nothing here is given
// the cave or the game, so the words can't tell a player more than the news does.
import ./chart { Mark, Seat }
import ./command { spell }
import ./flight { Flight, cut_into_flights, max_flight }
import ./game { Move, Refusal }
import ./grid { Direction, Spot }
import ./ledges { Ledge }
import ./news { News, Setting }
import ./picture { draw_chart, legend, seat_letter }
import ./player { max_name_size }
import ./score { Score, scoring_nests, winners }
import ./sound { Bearing, Click }
import ./turns { Rounds, max_birds, min_birds }

// At the prompt for a name
pub const title = "Clicks in the Cave. "
pub const name_taken = "That name is taken. "
pub const ask_name = "What is your name?\n"

// Replies to a command that can't be carried out
pub const too_early = "The night hasn't begun yet.\n"
pub const too_late = "The night has already begun.\n"
pub const no_rival = "You need at least one rival.\n"
pub const no_wild_bird = "There's no wild bird here.\n"

// The last words on a connection
pub const goodbye = "Goodbye.\n"
pub const not_a_name = "A name is 1 to {max_name_size} plain letters or digits. Goodbye.\n"
pub const line_too_long = "That line is too long. Goodbye.\n"
pub const silent_too_long = "You were silent for too long. Goodbye.\n"
pub const too_far_behind = "You fell too far behind.\n"
pub const server_full = "The cave is full. Try again later.\n"
pub const shutting_down = "The server is shutting down.\n"

pub fn help() -> Text {
  (soft, loud) = (Click.soft, Click.loud)
  """
    Find the best ledges and nest on them. Your best {scoring_nests} nests score at dawn.
    Ledges tend to be better further from the entrance. On your turn, do one of these:
      fly e3 n2   Fly a route of up to {max_flight} steps (n, e, s, w), silently. Rock stops you.
      soft        Chart {soft.echo_reach()} steps around, with each ledge's worth. Heard {soft.range} steps away.
      loud        Chart {loud.echo_reach()} steps around, but not the worths. Heard {loud.range} steps away.
      nest        Build on the ledge that you're on, if it's free.
      rest        Do nothing.
    A rival who hears you gets a bearing, and may learn of the ledges near you.
    The order of turns reverses each round.
    `ledges` lists the free ledges on your chart, with a route to each. It costs no turn.
    It goes by your chart alone, so a rival may already have nested on one.
    At any time: chart, help, quit. Before the night begins: start.
    At the entrance, `call bold` or `call shy` adds a wild rival. `shoo` removes one.
    {legend}

    """
}

pub fn welcome(rounds: Rounds, turn_time: Duration) -> Text {
  length = rounds.with_noun("round", "rounds")
  "{help()}A night has {length}, and you have {turn_time} for each turn.\n"
}

// `names` are those who are at the entrance afterward.
pub fn arrival(name: Str, names: [Text]) -> Text { "{name} arrives. {entrance_text(names)}" }
pub fn departure(name: Str, names: [Text]) -> Text { "{name} leaves. {entrance_text(names)}" }

fn entrance_text(names: [Text]) -> Text {
  advice = if names.size < min_birds {
    "Waiting for a rival. Type `call` for a wild one.\n"
  } else if names.size < max_birds {
    "Type `start` to begin, or wait for more birds.\n"
  } else {
    ""
  }

  "At the entrance: {names.join(", ")}.\n{advice}"
}

pub fn narrate(news: News, setting: Setting) -> Text {
  names = setting.names
  match news {
    :dusk => dusk_text(names)
    :refused(refusal) => "{refusal_text(refusal)}\n"
    :flew(flight) => "{flight_text(flight)}\n"
    :clicked(walls) => walls_text(walls)
    :nested(worth) => "You build a nest worth {worth}.\n"
    :rested => "You rest.\n"
    :heard(caller, click, bearing) => "{overheard_text(names[caller], click, bearing)}\n"
    :chart(bird) => draw_chart(bird, setting.entrance)
    :ledges(ledges) => ledges_text(ledges)
    :your_turn(round, perch, score) => perch_text(perch, names)
      + "{round_text(round, setting)}. Your turn, with a score of {score_text(score)}.\n"
    :waiting(round, mover) => "{round_text(round, setting)}. Waiting for {names[mover]}.\n"
    :timed_out => "You ran out of time, so you rest.\n"
    :dropped(misses) => "You've missed {misses} turns in a row. Goodbye.\n"
    :left(seat) => "{names[seat]} has left the cave.\n"
    :dawn(picture, wild_moves, scores) => dawn_text(picture, wild_moves, scores, names)
  }
}

fn label(seat: Seat, names: [Text]) -> Text { "{names[seat]} ({seat_letter(seat)})" }

fn dusk_text(names: [Text]) -> Text {
  flock = List.filled_by(names.size, seat => label(seat, names)).join(", ")
  "Dusk. You're at the entrance, in the dark. The flock: {flock}.\n"
}

fn round_text(round: Rounds, setting: Setting) -> Text { "Round {round} of {setting.last_round}" }

fn flight_text(flight: Flight) -> Text {
  steps = flight.steps().with_noun("step", "steps")
  if flight.wall is none { return "You fly {steps}." }
  if flight.steps() == 0 { "You bump into rock." } else { "You fly {steps}, and bump into rock." }
}

fn walls_text(walls: [(Direction, Size?)]) -> Text {
  "Steps to the wall: {walls.map(((side, steps)) => wall_text(side, steps)).join(", ")}.\n"
}

fn wall_text(side: Direction, distance: Size?) -> Text {
  if distance is some(steps) { "{side.name} {steps}" } else { "{side.name} too far to tell" }
}

fn overheard_text(caller: Str, click: Click, bearing: Bearing) -> Text {
  source: Text = match bearing {
    [] => "right beside you"
    [:north, :east] => "from the north-east"
    [:north, :west] => "from the north-west"
    [:east, :south] => "from the south-east"
    [:south, :west] => "from the south-west"
    else => "from the {bearing.map(side => side.name).join(" and ")}"
  }

  "You hear {caller}'s {click.name} click, {source}."
}

fn ledges_text(ledges: [Ledge]) -> Text {
  if ledges.is_empty() { return "There's no free ledge on your chart.\n" }
  ledges.map(ledge => "{ledge_text(ledge)}\n").join("")
}

fn ledge_text(ledge: Ledge) -> Text {
  worth: Text = if ledge.worth is some(shown) { "{shown}" } else { "?" }
  label = "Worth {worth} ({offset_text(ledge.offset)})"
  route = ledge.route else return "{label}, no route."
  if route.is_empty() { return "{label}." }
  flights = cut_into_flights(route).map(flight => spell(:fly(flight)))
  "{label}, {route.size.with_noun("step", "steps")}: {flights.join(", ")}."
}

fn offset_text(offset: Spot) -> Text {
  var legs = List<Text>()
  if offset.x != 0 {
    legs.push("{offset.x.abs()} {if offset.x > 0 { "east" } else { "west" }}")
  }

  if offset.y != 0 {
    legs.push("{offset.y.abs()} {if offset.y > 0 { "south" } else { "north" }}")
  }

  if legs.is_empty() { "here" } else { legs.join(", ") }
}

// The chart's `@` hides the ledge that a bird is on, so this says what's there.
fn perch_text(perch: Mark, names: [Text]) -> Text {
  match perch {
    :ledge(worth) => "You're on a free ledge worth {worth}.\n"
    :nest(owner) => "You're at {names[owner]}'s nest.\n"
    :passage | :faint_ledge | :rock => ""
  }
}

table refusal_text(refusal: Refusal) -> Str {
  :not_your_turn => "It isn't your turn."
  :no_ledge      => "There's no ledge here. It's still your turn."
  :ledge_taken   => "This ledge already has a nest. It's still your turn."
}

// The points, and the nests that make them up, as in "14 (9 + 5)".
fn score_text(score: Score) -> Text {
  if score.nests.size < 2 { return "{score.points()}" }
  "{score.points()} ({score.nests.map(worth => "{worth}").join(" + ")})"
}

fn dawn_text(picture: Str, wild_moves: [List<Move>], scores: [Score], names: [Text]) -> Text {
  var text = "Dawn. Light fills the cave.\n{picture}"
  for seat, moves in wild_moves {
    if not moves.is_empty() {
      text.add("{names[seat]} played: {moves.map(spell).join(", ")}.\n")
    }
  }

  for score in scores {
    text.add("{label(score.seat, names)}: {score_text(score)}\n")
  }

  "{text}{verdict_text(scores, names)}\n"
}

fn verdict_text(scores: [Score], names: [Text]) -> Text {
  match winners(scores).map(seat => names[seat]) {
    [] => "Nobody nested, so nobody wins."
    [winner] => "{winner} wins!"
    several => "{several.join(" and ")} share the win!"
  }
}
