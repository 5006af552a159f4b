// What a player can be told, before it's put into words, and the specs of who is owed what.
import ./bird { Bird }
import ./cave { Cave, Worth }
import ./chart { Mark, Seat }
import ./flight { Flight, follows }
import ./game { Game, Move, Refusal, are_walls }
import ./grid { Direction, Spot }
import ./ledges { Ledge }
import ./paths { is_within }
import ./score { Score, are_standings, is_earned }
import ./sound { Bearing, Click, is_bearing }
import ./turns { Rounds }

pub type News =
  | dusk
  | refused(Refusal)
  | flew(Flight)
  | clicked(walls: List<(Direction, Size?)>)
  | nested(Worth)
  | rested
  | heard(caller: Seat, click: Click, bearing: Bearing)
  | chart(Bird)
  | ledges(List<Ledge>)
  | your_turn(round: Rounds, perch: Mark, score: Score)
  | waiting(round: Rounds, mover: Seat)
  | timed_out
  | dropped(misses: Size)
  | left(Seat)
  | dawn(picture: Text, wild_moves: List<List<Move>>, scores: List<Score>)

// What every player of a night knows from its start.
pub data Setting { names: List<Text>, entrance: Spot, last_round: Rounds }

// Whether the player's night ends with this.
pub fn News.is_last(self) -> Bool { self is :dropped(_) | :dawn(_, _, _) }

// Whether this is the seat's news of the turn that's beginning, or of the dawn.
pub spec fn is_turn_news(news: News, game: Game, seat: Int) -> Bool {
  match news {
    :your_turn(round, perch, score) => game.turns.current == seat
      and round == game.turns.round
      and game.birds[seat].chart.get(game.birds[seat].spot) == perch
      and score.seat == seat
      and is_earned(score, game)
    :waiting(round, mover) =>
      game.turns.current == mover and mover != seat and round == game.turns.round
    :dawn(_, _, scores) => game.turns.current is none and are_standings(scores, game)
    else => false
  }
}

// Whether this is a true report to a bird of the move that it made from that spot.
pub spec fn is_report(news: News, cave: Cave, from: Spot, move: Move) -> Bool {
  match move {
    :fly(route) => news is :flew(flight) and follows(flight, cave.passages, from, route)
    :click(click) => news is :clicked(walls) and are_walls(walls, cave, from, click)
    :nest => news is :nested(worth) and cave.ledges.get(from) == worth
    :rest => news is :rested
  }
}

// Whether the move is a click that's in range of the seat's bird.
pub spec fn is_heard(game: Game, mover: Seat, move: Move, seat: Seat) -> Bool {
  move is :click(click)
    and is_within(game.cave.passages, game.birds[mover].spot, game.birds[seat].spot, click.range)
}

// Whether this is all of the seat's news of a move. The mover gets a report and its own chart. A
// rival who hears a click gets a bearing, and its own chart if that has changed. Any other rival
// gets nothing.
pub spec fn is_move_news(
  news: [News],
  before: Game,
  after: Game,
  mover: Seat,
  move: Move,
  seat: Seat,
) -> Bool {
  (from, bird) = (before.birds[mover].spot, after.birds[seat])
  if seat == mover {
    return news.size == 2
      and is_report(news[0], before.cave, from, move)
      and news[1] == :chart(bird)
  }

  if not is_heard(before, mover, move, seat) { return news.is_empty() }
  news.size == (if bird.chart == before.birds[seat].chart { 1 } else { 2 })
    and news[0] is :heard(caller, click, bearing)
    and caller == mover
    and move == :click(click)
    and is_bearing(bearing, before.cave.passages, from, click, bird.spot)
    and (news.size == 1 or news[1] == :chart(bird))
}
