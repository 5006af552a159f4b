// One game and the people who play it. This decides who is told what.
import ./bird { Bird }
import ./cave { Cave }
import ./chart { Seat }
import ./game { Game, Move, Outcome }
import ./narration { narrate }
import ./news { News, Setting }
import ./picture { draw_whole_cave }
import ./player { Player, PlayerId }
import ./score { score_of, standings }
import ./sound { Bearing, Click }
import ./turns { Rounds }

// A player who misses this many turns in a row is taken out of the game.
const max_missed_turns = 3

// Text for one player. If `is_last` is set, that player's night is over.
pub data Message { to: PlayerId, text: Text, is_last: Bool }

pub type Night {
  game: Game,
  players: List<Player>,
  missed_turns: List<Size>,  // for each seat, since its last move
  turn_began: MonotonicTime,
  unsent: List<List<News>>,  // for each seat
}

pub fn Night.new(
  take cave: Cave,
  take players: List<Player>,
  rounds: Rounds,
  now: MonotonicTime,
) -> Night {
  var night = Night {
    game: Game(cave, players.size, rounds),
    missed_turns: List.filled(players.size, 0),
    unsent: List.filled(players.size, []),
    players,
    turn_began: now,
  }

  night.tell_all(:dusk)
  night.open_turn(now)
  night
}

pub fn Night.is_over(self) -> Bool { @game.turns.current is none }

// One message for each player who has news.
pub fn Night.take_messages(edit self) -> List<Message> {
  setting = @setting()
  var messages = List<Message>()
  for seat in 0..@players.size {
    news = replace(edit @unsent[seat], [])
    if not news.is_empty() { messages.push(message_of(@players[seat].id, news, setting)) }
  }

  messages
}

fn message_of(to: PlayerId, news: [News], setting: Setting) -> Message {
  text = news.map(item => narrate(item, setting)).join("")
  Message { to, text, is_last: news.any(item => item.is_last()) }
}

pub fn Night.play(edit self, id: PlayerId, move: Move, now: MonotonicTime) {
  (mover, before) = (@seat_of(id), @game.birds)
  outcome = @game.play(mover, move) catch refusal { return @tell(mover, :refused(refusal)) }
  @missed_turns[mover] = 0
  @tell(mover, report(outcome))
  @tell(mover, :chart(@game.birds[mover]))
  if move is :click(click) and outcome is :clicked(_, bearings) {
    @tell_listeners(mover, click, bearings, before)
  }

  @open_turn(now)
}

// What the bird that moved is told. It doesn't learn who heard its click.
fn report(outcome: Outcome) -> News {
  match outcome {
    :flew(flight) => :flew(flight)
    :clicked(walls, _) => :clicked(walls)
    :nested(worth) => :nested(worth)
    :rested => :rested
  }
}

// A listener is shown its chart only if the click added to it.
fn Night.tell_listeners(
  edit self,
  caller: Seat,
  click: Click,
  bearings: [Bearing?],
  before: [Bird],
) {
  for seat, heard in bearings {
    bearing = heard else continue
    @tell(seat, :heard(caller, click, bearing))
    if @game.birds[seat].chart != before[seat].chart { @tell(seat, :chart(@game.birds[seat])) }
  }
}

pub fn Night.is_late(self, turn_time: Duration, now: MonotonicTime) -> Bool {
  now - @turn_began >= turn_time
}

// Ends the turn of a player who has taken too long.
pub fn Night.time_out(edit self, now: MonotonicTime) {
  mover = @game.turns.current else panic("the night is over")
  @missed_turns[mover] += 1
  if @missed_turns[mover] == max_missed_turns {
    @tell(mover, :dropped(max_missed_turns))
    return @vacate(mover, now)
  }

  _ = @game.play(mover, :rest) catch _ { panic("a bird may always rest on its turn") }
  @tell(mover, :timed_out)
  @open_turn(now)
}

pub fn Night.show_chart(edit self, id: PlayerId) {
  seat = @seat_of(id)
  @tell(seat, :chart(@game.birds[seat]))
}

pub fn Night.leave(edit self, id: PlayerId, now: MonotonicTime) { @vacate(@seat_of(id), now) }

fn Night.vacate(edit self, seat: Seat, now: MonotonicTime) {
  had_turn = @game.turns.current == seat
  @game.leave(seat)
  @tell_all(:left(seat))
  if had_turn { @open_turn(now) }
}

// Announces the next turn, or the dawn.
fn Night.open_turn(edit self, now: MonotonicTime) {
  @turn_began = now
  mover = @game.turns.current
    else return @tell_all(:dawn(draw_whole_cave(@game.cave, @game.nests), standings(@game)))

  (round, bird) = (@game.turns.round, @game.birds[mover])
  prompt: News = :your_turn(round, bird.chart[bird.spot], score_of(@game, mover))
  for seat in 0..@players.size {
    @tell(seat, if seat == mover { prompt } else { :waiting(round, mover) })
  }
}

fn Night.setting(self) -> Setting {
  names = @players.map(each => Text(each.name))
  Setting { names, entrance: @game.cave.entrance, last_round: @game.turns.last_round }
}

fn Night.seat_of(self, id: PlayerId) -> Seat {
  @players.find_where(each => each.id == id) else panic("the player isn't in this night")
}

fn Night.tell_all(edit self, news: News) {
  for seat in 0..@players.size { @tell(seat, news) }
}

fn Night.tell(edit self, seat: Seat, take news: News) {
  if @game.turns.is_present[seat] { @unsent[seat].push(news) }
}
