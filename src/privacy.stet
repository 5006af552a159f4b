// Proves that until dawn, a player reads only what they hear or touch (NOTES.md, rules 2 and 4).
//
// Each proof takes two nights that look alike to one player, `me`, though their caves and their
// other birds may differ in any way. It has something happen in both, and shows that they still
// look alike, news included. Nothing calls this code.
part of night

// All that I may know of a game: whose turn it is, where the entrance is, my own spot and chart,
// and what my own nests are worth.
spec fn know_alike(a: Game, b: Game, me: Seat) -> Bool {
  a.turns == b.turns
    and a.cave.entrance == b.cave.entrance
    and me < a.birds.size
    and a.birds[me] == b.birds[me]
    and every bar: Worth { nests_worth(a, me, bar) == nests_worth(b, me, bar) }
}

// Who plays and who has run out of time are no secret either.
spec fn look_alike(a: Night, b: Night, me: Seat) -> Bool {
  a.game.turns.current is not none
    and know_alike(a.game, b.game, me)
    and a.players == b.players
    and a.missed_turns == b.missed_turns
    and a.unsent[me] == b.unsent[me]
}

// Dawn shows the whole cave, so then two nights need only agree that it has come.
spec fn look_alike_or_end(a: Night, b: Night, me: Seat) -> Bool {
  look_alike(a, b, me) or (a.game.turns.current is none and b.game.turns.current is none)
}

// Nights that look alike send me the same message, word for word.
pub fn i_read(a: Night, b: Night, me: Seat) -> ProofOnly<Bool> {
  claim result

  message_a = message_of(a.players[me].id, a.unsent[me], a.setting())
  message_b = message_of(b.players[me].id, b.unsent[me], b.setting())
  prove if look_alike(a, b, me) { message_a == message_b } by {
    same_message(a.players[me].id, a.unsent[me], b.unsent[me], a.setting())
  }

  proof_only(not look_alike(a, b, me) or message_a == message_b)
}

// Sending the messages changes nothing else.
pub fn messages_go_out(edit a: Night, edit b: Night, me: Seat) -> ProofOnly<Bool> {
  claim result

  spec is_case = look_alike(a, b, me)
  _ = a.take_messages()
  _ = b.take_messages()
  proof_only(not is_case or look_alike(a, b, me))
}

// At dusk, any two caves look alike if they have the same entrance, and it isn't a ledge.
pub fn dusk_falls(
  cave_a: Cave,
  cave_b: Cave,
  players: List<Player>,
  rounds: Rounds,
  me: Seat,
  now: MonotonicTime,
) -> ProofOnly<Bool> {
  claim result

  entrance = cave_a.entrance
  is_case = me < players.size
    and cave_b.entrance == entrance
    and not cave_a.ledges.has(entrance)
    and not cave_b.ledges.has(entrance)
  (a, b) = (Night(cave_a, players, rounds, now), Night(cave_b, players, rounds, now))
  prove if is_case { look_alike(a, b, me) } by { same_dusk(a.game, b.game, me) }

  proof_only(not is_case or look_alike(a, b, me))
}

// Whether the spot would be charted the same in both games.
spec fn agree_at(a: Game, b: Game, spot: Spot, clarity: Clarity) -> Bool {
  mark_for(a.cave, a.nests, spot, clarity) == mark_for(b.cave, b.nests, spot, clarity)
}

// Whether the rival's click comes to me from the same sides, with the same faint scrap.
spec fn sounds_alike(a: Game, b: Game, me: Seat, rival: Seat, click: Click) -> Bool {
  (here, from_a, from_b) = (a.birds[me].spot, a.birds[rival].spot, b.birds[rival].spot)
  (every side: Direction {
    arrives_from(a.cave.passages, from_a, click, here, side)
      == arrives_from(b.cave.passages, from_b, click, here, side)
  })
    and every spot: Spot {
      is_in_a = is_in_scrap(a.cave, from_a, click, here, spot)
      is_in_a == is_in_scrap(b.cave, from_b, click, here, spot)
        and (not is_in_a or agree_at(a, b, spot, :faint))
    }
}

spec fn nests_under_me(game: Game, rival: Seat, move: Move, me: Seat) -> Bool {
  move is :nest and game.birds[rival].spot == game.birds[me].spot
}

// Whether I hear and feel the same of the rival's two moves. That's so of any two that I can't
// hear, wherever they're made, unless just one is a nest on the ledge that I'm on.
spec fn seem_alike(a: Game, b: Game, me: Seat, rival: Seat, move_a: Move, move_b: Move) -> Bool {
  if is_heard(a, rival, move_a, me) and move_a is :click(click) {
    move_b == move_a and is_heard(b, rival, move_b, me) and sounds_alike(a, b, me, rival, click)
  } else {
    not is_heard(b, rival, move_b, me)
      and nests_under_me(a, rival, move_a, me) == nests_under_me(b, rival, move_b, me)
  }
}

// A rival's move tells me only what I hear or feel of it.
pub fn rival_moves(
  edit a: Night,
  edit b: Night,
  me: Seat,
  id: PlayerId,
  move_a: Move,
  move_b: Move,
  now: MonotonicTime,
) -> ProofOnly<Bool> {
  claim result

  rival = a.seat_of(id)
  spec (old_a, old_b) = (a, b)
  spec is_case = look_alike(a, b, me)
    and rival != me
    and a.game.refusal(rival, move_a) is none
    and b.game.refusal(rival, move_b) is none
    and seem_alike(a.game, b.game, me, rival, move_a, move_b)

  a.play(id, move_a, now)
  b.play(id, move_b, now)
  prove if is_case { look_alike_or_end(a, b, me) } by {
    prove old_b.seat_of(id) == rival
    rival_games_agree(old_a.game, old_b.game, a.game, b.game, me, rival, move_a, move_b)
    if a.game.turns.current is not none and a.game.turns.is_present[me] {
      same_rival_news(
        old_a.game,
        old_b.game,
        a.game,
        b.game,
        me,
        rival,
        move_a,
        move_b,
        before_turn(old_a, a, me),
        before_turn(old_b, b, me),
      )
    }

    still_alike(old_a, old_b, a, b, me)
  }

  proof_only(not is_case or look_alike_or_end(a, b, me))
}

// Whether I'd hear or touch the spot, if I made this move.
spec fn would_sense(game: Game, me: Seat, move: Move, spot: Spot) -> Bool {
  (passages, here) = (game.cave.passages, game.birds[me].spot)
  match move {
    :fly(route) => any flight: Flight {
      follows(flight, passages, here, route) and (flight.trail.has(spot) or flight.wall == spot)
    }
    :click(click) => echoes(passages, here, click, spot)
    :nest => spot == here
    :rest => false
  }
}

// Whether the caves differ only where my move wouldn't reach, or in what a faint echo leaves out.
spec fn agree_for(a: Game, b: Game, me: Seat, move: Move) -> Bool {
  every spot: Spot {
    not would_sense(a, me, move, spot) or agree_at(a, b, spot, clarity_of(move, true))
  }
}

// My own move, or its refusal, tells me only of the spots that it reaches. It doesn't tell me where
// my rivals are, or whether they heard me.
pub fn i_move(
  edit a: Night,
  edit b: Night,
  id: PlayerId,
  move: Move,
  now: MonotonicTime,
) -> ProofOnly<Bool> {
  claim result

  me = a.seat_of(id)
  spec (old_a, old_b) = (a, b)
  spec is_case = look_alike(a, b, me) and agree_for(a.game, b.game, me, move)
  a.play(id, move, now)
  b.play(id, move, now)
  prove if is_case { look_alike_or_end(a, b, me) } by {
    same_refusal(old_a.game, old_b.game, me, move)
    if old_a.game.refusal(me, move) is none {
      my_games_agree(old_a.game, old_b.game, a.game, b.game, me, move)
      if a.game.turns.current is not none {
        same_own_news(
          old_a.game,
          old_b.game,
          a.game,
          b.game,
          me,
          move,
          before_turn(old_a, a, me),
          before_turn(old_b, b, me),
        )
      }

      still_alike(old_a, old_b, a, b, me)
    }
  }

  proof_only(not is_case or look_alike_or_end(a, b, me))
}

// I can't tell that a rival tried a move and was refused, even if it was in just one of the nights.
pub fn rival_is_refused(
  edit a: Night,
  b: Night,
  me: Seat,
  id: PlayerId,
  move: Move,
  now: MonotonicTime,
) -> ProofOnly<Bool> {
  claim result

  rival = a.seat_of(id)
  spec is_case = look_alike(a, b, me) and rival != me and a.game.refusal(rival, move) is not none
  a.play(id, move, now)
  proof_only(not is_case or look_alike(a, b, me))
}

// Nor can I tell that a rival looked at a chart.
pub fn rival_looks(edit a: Night, b: Night, me: Seat, id: PlayerId) -> ProofOnly<Bool> {
  claim result

  rival = a.seat_of(id)
  spec is_case = look_alike(a, b, me) and rival != me
  a.show_chart(id)
  proof_only(not is_case or look_alike(a, b, me))
}

// Nor that a rival asked for the ledges.
pub fn rival_lists_ledges(edit a: Night, b: Night, me: Seat, id: PlayerId) -> ProofOnly<Bool> {
  claim result

  rival = a.seat_of(id)
  spec is_case = look_alike(a, b, me) and rival != me
  a.show_ledges(id)
  proof_only(not is_case or look_alike(a, b, me))
}

// Looking at my chart tells me nothing new.
pub fn i_look(edit a: Night, edit b: Night, id: PlayerId) -> ProofOnly<Bool> {
  claim result

  me = a.seat_of(id)
  spec (old_a, old_b) = (a, b)
  a.show_chart(id)
  b.show_chart(id)
  prove if look_alike(old_a, old_b, me) { look_alike(a, b, me) } by {
    if a.game.turns.is_present[me] {
      spec (new_a, new_b) =
        (a.unsent[me][old_a.unsent[me].size..], b.unsent[me][old_b.unsent[me].size..])
      same_chart_news(new_a[0], new_b[0], a.game.birds[me], b.game.birds[me])
    }
  }

  proof_only(not look_alike(old_a, old_b, me) or look_alike(a, b, me))
}

// My list of ledges tells me nothing new, such as a shorter way or a nest that I haven't found.
pub fn i_list_ledges(edit a: Night, edit b: Night, id: PlayerId) -> ProofOnly<Bool> {
  claim result

  me = a.seat_of(id)
  spec (old_a, old_b) = (a, b)
  a.show_ledges(id)
  b.show_ledges(id)
  prove if look_alike(old_a, old_b, me) { look_alike(a, b, me) } by {
    same_view(a.game.birds[me], b.game.birds[me], a.game.cave.entrance, b.game.cave.entrance)
  }

  proof_only(not look_alike(old_a, old_b, me) or look_alike(a, b, me))
}

// A player who leaves gives nothing else away.
pub fn player_leaves(
  edit a: Night,
  edit b: Night,
  me: Seat,
  id: PlayerId,
  now: MonotonicTime,
) -> ProofOnly<Bool> {
  claim result

  leaver = a.seat_of(id)
  spec (old_a, old_b) = (a, b)
  a.leave(id, now)
  b.leave(id, now)
  prove if look_alike(old_a, old_b, me) { look_alike_or_end(a, b, me) } by {
    same_turn_after_leaving(old_a.game.turns, a.game.turns, b.game.turns, leaver)
    if old_a.game.turns.current == leaver { still_alike(old_a, old_b, a, b, me) }
  }

  proof_only(not look_alike(old_a, old_b, me) or look_alike_or_end(a, b, me))
}

// Nor does one who runs out of time.
pub fn time_runs_out(
  edit a: Night,
  edit b: Night,
  me: Seat,
  now: MonotonicTime,
) -> ProofOnly<Bool> {
  claim result

  spec (old_a, old_b) = (a, b)
  a.time_out(now)
  b.time_out(now)
  prove if look_alike(old_a, old_b, me) { look_alike_or_end(a, b, me) } by {
    if old_a.game.turns.current is some(late) {
      spec is_dropped = old_a.missed_turns[late] + 1 == 3
      if is_dropped {
        same_turn_after_leaving(old_a.game.turns, a.game.turns, b.game.turns, late)
      } else {
        same_next_turn(old_a.game.turns, a.game.turns, b.game.turns)
      }

      if not (is_dropped and late == me) { still_alike(old_a, old_b, a, b, me) }
    }
  }

  proof_only(not look_alike(old_a, old_b, me) or look_alike_or_end(a, b, me))
}

// A wild bird can't cheat (rule 10). Its move depends only on its name, the round, what its own
// nests are worth, and its chart as seen from the entrance. Here even the entrances may be at
// different spots.
pub proof fn wild_bird_moves_alike(a: Game, b: Game, me: Seat, kind: Kind, number: Int) {
  require me < a.birds.size, me < b.birds.size
  require a.turns.round == b.turns.round, a.turns.last_round == b.turns.last_round
  require every bar: Worth { nests_worth(a, me, bar) == nests_worth(b, me, bar) }
  require chart_alike(a.birds[me], b.birds[me], a.cave.entrance, b.cave.entrance)
  claim if wild_move(a, me, kind, number) returns move_a
      and wild_move(b, me, kind, number) returns move_b {
    move_a == move_b
  }

  same_view(a.birds[me], b.birds[me], a.cave.entrance, b.cave.entrance)
  if score_of(a, me) returns score_a and score_of(b, me) returns score_b {
    prove identical(score_a.nests, score_b.nests)
  }
}

// So whatever the proofs above hide from a person is hidden from a wild bird too.
pub proof fn wild_bird_knows_no_more(a: Night, b: Night, me: Seat, kind: Kind, number: Int) {
  require look_alike(a, b, me)
  claim if wild_move(a.game, me, kind, number) returns move_a
      and wild_move(b.game, me, kind, number) returns move_b {
    move_a == move_b
  }

  wild_bird_moves_alike(a.game, b.game, me, kind, number)
}
