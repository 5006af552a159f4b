// One game and its players. This decides who is told what. Its game is private, so other
// modules can only pass on its messages.
part privacy, proofs/privacy

import ./bird { Bird }
import ./cave { Cave, Worth }
import ./chart { Chart, Clarity, Seat, mark_for }
import ./flight { Flight, follows }
import ./game { Game, Move, Outcome, clarity_of, is_played }
import ./grid { Direction, Spot, is_ahead }
import ./ledges { free_ledges, shown_is_true }
import ./narration { narrate }
import ./news { News, Setting, is_heard, is_move_news, is_report, is_turn_news }
import ./paths { Passages, is_within, within_more }
import ./picture { draw_whole_cave, same_picture }
import ./player { Player, PlayerId }
import ./score { nests_worth, score_of, standings }
import ./sound {
  Bearing, Click, arrives_from, echoes, is_in_scrap, is_open_ahead, is_wall_distance,
}
import ./turns { Rounds, Turns, one_bird_left, one_turn_passed }
import ./view { chart_alike, same_view, view_of }
import ./wild { Kind, choose_move }

// A player who misses this many turns in a row is taken out of the game.
const max_missed_turns = 3

// Text for one player. If `is_last` is set, that player's night is over.
pub data Message { to: PlayerId, text: Text, is_last: Bool }

pub type Night {
  game: Game,
  players: List<Player>,
  missed_turns: List<Size>,  // for each seat, since its last move
  turn_began: MonotonicTime,
  unsent: List<List<News>>,      // for each seat
  wild_moves: List<List<Move>>,  // for each seat, and empty for a person's
}
  claim @game.birds.size == @players.size == @missed_turns.size == @unsent.size == @wild_moves.size
  claim have_own_ids(@players)

spec fn have_own_ids(players: [Player]) -> Bool {
  every seat, each in players {
    every earlier in 0..seat { players[earlier].id != each.id }
  }
}

// Whether the player has been told news that passes the test, on top of what was unsent before. A
// player who has left is told nothing.
spec fn Night.has_told_seat(self, before: Night, seat: Seat, is_owed: fn([News]) -> Bool) -> Bool {
  (earlier, now) = (before.unsent[seat], @unsent[seat])
  if not @game.turns.is_present[seat] { return identical(now, earlier) }
  earlier.size <= now.size
    and identical(now[..earlier.size], earlier)
    and is_owed(now[earlier.size..])
}

spec fn Night.has_told(self, before: Night, is_owed: fn([News], Seat) -> Bool) -> Bool {
  @unsent.size == before.unsent.size
    and every seat in 0..@unsent.size { @has_told_seat(before, seat, news => is_owed(news, seat)) }
}

// Whether all but the last piece of news pass the test, and the last announces the turn.
spec fn then_turn(news: [News], game: Game, seat: Seat, is_owed: fn([News]) -> Bool) -> Bool {
  news.size > 0 and is_owed(news[..news.size - 1]) and is_turn_news(news[news.size - 1], game, seat)
}

pub fn Night.new(
  take cave: Cave,
  take players: List<Player>,
  rounds: Rounds,
  now: MonotonicTime,
) -> Night {
  require every seat, each in players {
    every earlier in 0..seat { players[earlier].id != each.id }
  }

  claim result.game.is_at_dusk() and identical(result.game.cave, cave)
  claim result.missed_turns == List.filled(players.size, 0) and result.turn_began == now
  claim every moves in result.wild_moves { moves.is_empty() }
  claim result.players == players and result.game.turns.last_round == rounds
  claim every seat, news in result.unsent {
    news.size == 2 and news[0] is :dusk and is_turn_news(news[1], result.game, seat)
  }

  var night = Night {
    game: Game(cave, players.size, rounds),
    missed_turns: List.filled(players.size, 0),
    unsent: List.filled(players.size, []),
    wild_moves: List.filled(players.size, []),
    players,
    turn_began: now,
  }

  night.tell_all(:dusk)
  night.open_turn(now)
  night
}

pub fn Night.is_over(self) -> Bool {
  // While a person stays, a night isn't forgotten if a bird that stayed is still owed a turn. It
  // isn't kept after that, or for wild birds alone.
  spec is_deserted = every seat, is_present in @game.turns.is_present {
    not is_present or @players[seat].identity is :wild(_, _)
  }

  claim result
    == (is_deserted or every seat, is_present in @game.turns.is_present {
      not is_present or @game.turns.had(seat) == @game.turns.last_round
    })

  for seat, each in @players {
    if @game.turns.is_present[seat] and not each.is_wild() { return @game.turns.current is none }
  }

  true
}

pub fn Night.has_wild_birds(self) -> Bool { @players.any(each => each.is_wild()) }

pub fn Night.is_wild(self, id: PlayerId) -> Bool { @players[@seat_of(id)].is_wild() }

// One message for each player who has news.
pub fn Night.take_messages(edit self) -> List<Message> {
  claim identical(self, Night { ..old self, unsent: @unsent })
    and every news in @unsent { news.is_empty() }

  // Each message is made from its own player's news and the setting, and nobody's news is lost.
  claim result.size == (old @unsent).count(news => not news.is_empty())
  claim every seat, news in old @unsent {
    news.is_empty() or result.has(message_of(@players[seat].id, news, @setting()))
  }

  claim every message in result {
    any seat, news in old @unsent { message == message_of(@players[seat].id, news, @setting()) }
  }

  (setting, unsent) = (@setting(), replace(edit @unsent, List.filled(@players.size, [])))
  var messages = List<Message>()
  for seat, news in unsent {
    if not news.is_empty() { messages.push(message_of(@players[seat].id, news, setting)) }
  }

  messages
}

fn message_of(to: PlayerId, news: [News], setting: Setting) -> Message {
  // My news is addressed to me, and only dawn or being dropped ends my night.
  claim result.to == to
  claim result.is_last == any item in news { item is :dropped(_) | :dawn(_, _, _) }

  text = news.map(item => narrate(item, setting)).join("")
  Message { to, text, is_last: news.any(item => item.is_last()) }
}

pub fn Night.play(edit self, id: PlayerId, move: Move, now: MonotonicTime) {
  spec player = (old self).seat_of(id)

  // A move that's refused costs nothing and buys no time, and no rival is told of it.
  claim if (old @game).refusal(player, move) is some(refusal) {
    identical(self, Night { ..old self, unsent: @unsent }) and @has_told(old self, (news, seat) => {
      if seat == player { news == [:refused(refusal)] } else { news.is_empty() }
    })
  }

  claim if (old @game).refusal(player, move) is none {
    (any outcome: Outcome { is_played(old @game, @game, player, move, outcome) })
      and @players == old @players
      and @turn_began == now
      and @missed_turns == (old @missed_turns).with_item_at(player, 0)
      and @has_told(old self, (news, seat) => {
        then_turn(
          news,
          @game,
          seat,
          first => is_move_news(first, old @game, @game, player, move, seat),
        )
      })
  }

  // Each move that a wild bird makes is kept for the dawn, and no person's is.
  spec is_kept =
    (old @game).refusal(player, move) is none and (old @players)[player].identity is :wild(_, _)
  claim every seat, moves in old @wild_moves {
    if is_kept and seat == player {
      @wild_moves[seat] == moves + [move]
    } else {
      @wild_moves[seat] == moves
    }
  }

  (mover, before) = (@seat_of(id), @game.birds)
  outcome = @game.play(mover, move) catch refusal { return @tell(mover, :refused(refusal)) }
  @missed_turns[mover] = 0
  if @players[mover].is_wild() { @wild_moves[mover].push(move) }
  @tell(mover, report(outcome))
  @tell(mover, :chart(@game.birds[mover]))
  if move is :click(click) and outcome is :clicked(_, bearings) {
    @tell_listeners(mover, click, bearings, before)
  }

  @open_turn(now)
}

// Whether nobody has left, no person has lost or missed a turn, and any new turn begins now.
spec fn Night.spares_people(self, before: Night, now: MonotonicTime) -> Bool {
  @players == before.players
    and @game.turns.is_present == before.game.turns.is_present
    and (@turn_began == now or identical(self, before))
    and every seat, each in @players {
      if each.identity is :person(_) and @game.turns.is_present[seat] {
        @game.turns.had(seat) == before.game.turns.had(seat)
          and @missed_turns[seat] == before.missed_turns[seat]
      }
    }
}

// Wild birds move through `play`, as people do, until it's a person's turn or the night is over.
pub fn Night.play_wild_turns(edit self, now: MonotonicTime) {
  // The night isn't left waiting on a wild bird.
  claim terminates
  claim @is_over() or (@game.turns.current is some(seat) and @players[seat].identity is :person(_))
  claim @spares_people(old self, now)

  while not @is_over() and @game.turns.current is some(seat) {
    invariant @spares_people(old self, now)
    decreases @game.turns.left()

    :wild(kind, number) = @players[seat].identity else return
    @play(@players[seat].id, wild_move(@game, seat, kind, number), now)
  }
}

// This is all of the game that a wild bird is given.
fn wild_move(game: Game, seat: Seat, kind: Kind, number: Int) -> Move {
  claim if game.turns.current == seat { game.refusal(seat, result) is none }
  claim result != :click(if kind is :bold { :soft } else { :loud })

  view = view_of(game.birds[seat], game.cave.entrance)
  turns_left = game.turns.last_round - game.turns.round + 1
  choose_move(kind, number, view, score_of(game, seat).nests, turns_left)
}

// What the bird that moved is told. It doesn't learn who heard its click.
fn report(outcome: Outcome) -> News {
  match outcome {
    :flew(flight) => :flew(flight)
    :clicked(walls, _) => :clicked(walls)
    :nested(worth) => :nested(worth)
    :rested => :rested
  }
}

// A listener is shown its chart only if the click added to it.
fn Night.tell_listeners(
  edit self,
  caller: Seat,
  click: Click,
  bearings: [Bearing?],
  before: [Bird],
) {
  proved require bearings.size == before.size == @players.size
  claim identical(self, Night { ..old self, unsent: @unsent })
  claim @has_told(old self, (news, seat) => {
    if bearings.get(seat) is some(some(bearing)) {
      news.size == (if @game.birds[seat].chart == before[seat].chart { 1 } else { 2 })
        and news[0] == :heard(caller, click, bearing)
        and (news.size == 1 or news[1] == :chart(@game.birds[seat]))
    } else {
      news.is_empty()
    }
  })

  for seat, heard in bearings {
    bearing = heard else continue
    @tell(seat, :heard(caller, click, bearing))
    if @game.birds[seat].chart != before[seat].chart { @tell(seat, :chart(@game.birds[seat])) }
  }
}

pub fn Night.is_late(self, turn_time: Duration, now: MonotonicTime) -> Bool {
  now - @turn_began >= turn_time
}

// Ends the turn of a player who has taken too long.
pub fn Night.time_out(edit self, now: MonotonicTime) {
  // Dawn comes closer, and nothing moves in the cave or changes on a chart.
  claim @game.turns.left() < (old @game.turns).left()
  claim identical(@game.cave, old @game.cave)
    and identical(@game.nests, old @game.nests)
    and identical(@game.birds, old @game.birds)
  claim @players == old @players and @turn_began == now
  claim @wild_moves == old @wild_moves

  // The player rests, which to rivals reads like any other silent move, or is dropped.
  claim if old @game.turns.current is some(late) {
    misses = (old @missed_turns)[late] + 1
    @missed_turns == (old @missed_turns).with_item_at(late, misses)
      and if misses == 3 {
        one_bird_left(old @game.turns, @game.turns, late)
          and @unsent[late] == (old @unsent)[late] + [:dropped(3)]
          and every seat in 0..@unsent.size {
            seat == late
              or @has_told_seat(
                old self,
                seat,
                news => then_turn(news, @game, seat, first => first == [:left(late)]),
              )
          }
      } else {
        one_turn_passed(old @game.turns, @game.turns)
          and @has_told(
            old self,
            (news, seat) => then_turn(news, @game, seat, first => if seat == late {
              first == [:timed_out]
            } else {
              first.is_empty()
            }),
          )
      }
  }

  mover = @game.turns.current else panic("the night is over")
  @missed_turns[mover] += 1
  if @missed_turns[mover] == max_missed_turns {
    @tell(mover, :dropped(max_missed_turns))
    return @vacate(mover, now)
  }

  _ = @game.play(mover, :rest) catch _ { panic("a bird may always rest on its turn") }
  @tell(mover, :timed_out)
  @open_turn(now)
}

pub fn Night.show_chart(edit self, id: PlayerId) {
  // It costs nothing and buys no time, and no rival is told of it.
  claim identical(self, Night { ..old self, unsent: @unsent })
  claim @has_told(old self, (news, seat) => {
    if seat == @seat_of(id) { news == [:chart(@game.birds[seat])] } else { news.is_empty() }
  })

  asker = @seat_of(id)
  @tell(asker, :chart(@game.birds[asker]))
}

pub fn Night.show_ledges(edit self, id: PlayerId) {
  // It costs nothing and buys no time.
  claim identical(self, Night { ..old self, unsent: @unsent })

  // Only the asker is told. Each ledge is where it's said to be, and its route leads there.
  claim @has_told(old self, (news, seat) => if seat == @seat_of(id) {
    news is [:ledges(listed)]
      and every ledge in listed { ledge.is_true(@game.cave, @game.birds[seat].spot) }
  } else {
    news.is_empty()
  })

  asker = @seat_of(id)
  view = view_of(@game.birds[asker], @game.cave.entrance)
  ledges = free_ledges(view)
  prove every ledge in ledges { ledge.is_true(@game.cave, @game.birds[asker].spot) } by {
    shown_is_true(ledge, view, @game, asker)
  }

  @tell(asker, :ledges(ledges))
}

pub fn Night.leave(edit self, id: PlayerId, now: MonotonicTime) {
  spec leaver = (old self).seat_of(id)
  claim one_bird_left(old @game.turns, @game.turns, leaver)
  claim identical(@game.cave, old @game.cave)
    and identical(@game.nests, old @game.nests)
    and identical(@game.birds, old @game.birds)
  claim @players == old @players and @missed_turns == old @missed_turns
  claim @wild_moves == old @wild_moves

  // The others are told who left. Only if it was that player's turn does a new one begin.
  claim if old @game.turns.current == leaver {
    @turn_began == now
      and @has_told(
        old self,
        (news, seat) => then_turn(news, @game, seat, first => first == [:left(leaver)]),
      )
  } else {
    @turn_began == old @turn_began and @has_told(old self, (news, _) => news == [:left(leaver)])
  }

  @vacate(@seat_of(id), now)
}

fn Night.vacate(edit self, seat: Seat, now: MonotonicTime) {
  had_turn = @game.turns.current == seat
  @game.leave(seat)
  @tell_all(:left(seat))
  if had_turn { @open_turn(now) }
}

// Announces the next turn, or the dawn.
fn Night.open_turn(edit self, now: MonotonicTime) {
  claim identical(self, Night { ..old self, unsent: @unsent, turn_began: now })
  claim @has_told(old self, (news, seat) => news.size == 1 and is_turn_news(news[0], @game, seat))
  claim if @game.turns.current is none {
    @has_told(old self, (news, _) => news is [:dawn(_, listed, _)] and listed == @wild_moves)
  }

  @turn_began = now
  mover = @game.turns.current else return @tell_all(
    :dawn(draw_whole_cave(@game.cave, @game.nests), @wild_moves, standings(@game))
  )

  (round, bird) = (@game.turns.round, @game.birds[mover])
  prompt: News = :your_turn(round, bird.chart[bird.spot], score_of(@game, mover))
  for seat in 0..@players.size {
    @tell(seat, if seat == mover { prompt } else { :waiting(round, mover) })
  }
}

fn Night.setting(self) -> Setting {
  names = @players.map(each => each.name())
  Setting { names, entrance: @game.cave.entrance, last_round: @game.turns.last_round }
}

fn Night.seat_of(self, id: PlayerId) -> Seat {
  claim result < @players.size and @players[result].id == id

  @players.find_where(each => each.id == id) else panic("the player isn't in this night")
}

fn Night.tell_all(edit self, news: News) {
  claim identical(self, Night { ..old self, unsent: @unsent })
  claim @has_told(old self, (told, _) => identical(told, [news]))

  for seat in 0..@players.size { @tell(seat, news) }
}

fn Night.tell(edit self, seat: Seat, take news: News) {
  if @game.turns.is_present[seat] { @unsent[seat].push(news) }
}
