// One game and the people who play it. This decides who is told what.
import ./cave { Cave }
import ./chart { Seat }
import ./game { Game, Move }
import ./narration {
  outcome_text, overheard_text, perch_text, refusal_text, score_text, verdict_text,
}
import ./picture { draw_chart, draw_whole_cave, seat_letter }
import ./player { Player, PlayerId }
import ./score { score_of, standings }
import ./turns { Rounds }

// A player who misses this many turns in a row is taken out of the game.
const max_missed_turns = 3

// Text for one player. If `is_last` is set, that player's night is over.
pub data Message { to: PlayerId, text: Text, is_last: Bool = false }

pub type Night {
  game: Game,
  players: List<Player>,
  missed_turns: List<Size>,  // for each seat, since its last move
  turn_began: MonotonicTime,
  unsent: List<Message> = [],
}

pub fn Night.new(
  take cave: Cave,
  take players: List<Player>,
  rounds: Rounds,
  now: MonotonicTime,
) -> Night {
  var night = Night {
    game: Game(cave, players.size, rounds),
    missed_turns: List.filled(players.size, 0),
    players,
    turn_began: now,
  }

  flock = List.filled_by(players.size, seat => night.label(seat)).join(", ")
  night.tell_all("Dusk. You're at the entrance, in the dark. The flock: {flock}.\n")
  night.open_turn(now)
  night
}

pub fn Night.is_over(self) -> Bool { @game.turns.current is none }

pub fn Night.take_messages(edit self) -> List<Message> { replace(edit @unsent, []) }

pub fn Night.play(edit self, id: PlayerId, move: Move, now: MonotonicTime) {
  (mover, before) = (@seat_of(id), @game.birds)
  outcome = @game.play(mover, move) catch refusal {
    return @tell(mover, "{refusal_text(refusal)}\n")
  }

  @missed_turns[mover] = 0
  @tell(mover, "{outcome_text(outcome)}\n{@view(mover)}")
  if move is :click(click) and outcome is :clicked(_, bearings) {
    for seat, heard in bearings {
      bearing = heard else continue
      @tell(seat, "{overheard_text(@players[mover].name, click, bearing)}\n")
      if @game.birds[seat].chart != before[seat].chart { @tell(seat, @view(seat)) }
    }
  }

  @open_turn(now)
}

pub fn Night.is_late(self, turn_time: Duration, now: MonotonicTime) -> Bool {
  now - @turn_began >= turn_time
}

// Ends the turn of a player who has taken too long.
pub fn Night.time_out(edit self, now: MonotonicTime) {
  mover = @game.turns.current else panic("the night is over")
  @missed_turns[mover] += 1
  if @missed_turns[mover] == max_missed_turns {
    @tell(mover, "You've missed {max_missed_turns} turns in a row. Goodbye.\n", is_last: true)
    return @leave(@players[mover].id, now)
  }

  _ = @game.play(mover, :rest) catch _ { panic("a bird may always rest on its turn") }
  @tell(mover, "You ran out of time, so you rest.\n")
  @open_turn(now)
}

pub fn Night.show_chart(edit self, id: PlayerId) {
  seat = @seat_of(id)
  @tell(seat, @view(seat))
}

pub fn Night.leave(edit self, id: PlayerId, now: MonotonicTime) {
  seat = @seat_of(id)
  had_turn = @game.turns.current == seat
  @game.leave(seat)
  @tell_all("{@players[seat].name} has left the cave.\n")
  if had_turn { @open_turn(now) }
}

// Announces the next turn, or the dawn.
fn Night.open_turn(edit self, now: MonotonicTime) {
  @turn_began = now
  mover = @game.turns.current else return @announce_dawn()
  round = "Round {@game.turns.round} of {@game.turns.last_round}"
  for seat in 0..@players.size {
    if seat == mover {
      perch = perch_text(@game.birds[seat], @names())
      @tell(
        seat,
        "{perch}{round}. Your turn, with a score of {score_text(score_of(@game, seat))}.\n",
      )
    } else {
      @tell(seat, "{round}. Waiting for {@players[mover].name}.\n")
    }
  }
}

fn Night.announce_dawn(edit self) {
  scores = standings(@game)
  var text = "Dawn. Light fills the cave.\n{draw_whole_cave(@game.cave, @game.nests)}"
  for score in scores { text.add("{@label(score.seat)}: {score_text(score)}\n") }
  text.add("{verdict_text(scores, @names())}\n")
  for seat in 0..@players.size { @tell(seat, text, is_last: true) }
}

fn Night.view(self, seat: Seat) -> Text { draw_chart(@game.birds[seat], @game.cave.entrance) }

fn Night.label(self, seat: Seat) -> Text { "{@players[seat].name} ({seat_letter(seat)})" }

fn Night.names(self) -> List<Text> { @players.map(each => Text(each.name)) }

fn Night.seat_of(self, id: PlayerId) -> Seat {
  @players.find_where(each => each.id == id) else panic("the player isn't in this night")
}

fn Night.tell_all(edit self, text: Str) {
  for seat in 0..@players.size { @tell(seat, text) }
}

fn Night.tell(edit self, seat: Seat, text: Str, is_last: Bool = false) {
  if @game.turns.is_present[seat] {
    @unsent.push(Message { to: @players[seat].id, text, is_last })
  }
}
