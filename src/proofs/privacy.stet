// The lemmas behind privacy.stet.
part of night

spec fn know_alike_or_end(a: Game, b: Game, me: Seat) -> Bool {
  if a.turns.current is none { b.turns.current is none } else { know_alike(a, b, me) }
}

proof fn same_next_turn(before: Turns, a: Turns, b: Turns) {
  require one_turn_passed(before, a), one_turn_passed(before, b)
  claim if a.current is none { b.current is none } else { a == b }
}

proof fn same_turn_news(a: Game, b: Game, me: Seat, news_a: News, news_b: News) {
  require know_alike(a, b, me), a.turns.current is not none
  require is_turn_news(news_a, a, me), is_turn_news(news_b, b, me)
  claim news_a == news_b
}

// My new news, without the announcement of the turn that ends it.
spec fn before_turn(before: Night, after: Night, me: Seat) -> [News] {
  (start, end) = (before.unsent[me].size, after.unsent[me].size - 1)
  if start <= end { after.unsent[me][start..end] } else { [] }
}

// If I've been told the same up to the announcement of a new turn, that's the same too.
proof fn still_alike(a: Night, b: Night, next_a: Night, next_b: Night, me: Seat) {
  require look_alike(a, b, me), know_alike_or_end(next_a.game, next_b.game, me)
  require next_a.players == a.players, next_b.players == b.players
  require next_a.missed_turns == next_b.missed_turns
  require next_a.has_told_seat(a, me, news => then_turn(news, next_a.game, me, _ => true))
  require next_b.has_told_seat(b, me, news => then_turn(news, next_b.game, me, _ => true))
  require next_a.game.turns.current is none
    or not next_a.game.turns.is_present[me]
    or before_turn(a, next_a, me) == before_turn(b, next_b, me)
  claim look_alike_or_end(next_a, next_b, me)

  if next_a.game.turns.current is not none and next_a.game.turns.is_present[me] {
    spec (news_a, news_b) = (next_a.unsent[me], next_b.unsent[me])
    spec (last_a, last_b) = (news_a[news_a.size - 1], news_b[news_b.size - 1])
    same_turn_news(next_a.game, next_b.game, me, last_a, last_b)
    prove identical(news_a, a.unsent[me] + before_turn(a, next_a, me) + [last_a])
    prove identical(news_b, b.unsent[me] + before_turn(b, next_b, me) + [last_b])
    prove news_a == news_b
  }
}

// Only my own nest adds to my nests.
proof fn nests_after(
  before: Game,
  after: Game,
  mover: Seat,
  move: Move,
  outcome: Outcome,
  me: Seat,
) {
  require mover < before.birds.size, is_played(before, after, mover, move, outcome)
  claim every bar: Worth {
    is_added = mover == me
      and move is :nest
      and before.cave.ledges.get(before.birds[mover].spot) is some(worth)
      and worth >= bar
    nests_worth(after, me, bar) == nests_worth(before, me, bar) + Int(is_added)
  }
}

proof fn rival_games_agree(
  a: Game,
  b: Game,
  next_a: Game,
  next_b: Game,
  me: Seat,
  rival: Seat,
  move_a: Move,
  move_b: Move,
) {
  require know_alike(a, b, me), rival != me, a.turns.current == rival
  require seem_alike(a, b, me, rival, move_a, move_b)
  require any outcome: Outcome { is_played(a, next_a, rival, move_a, outcome) }
  require any outcome: Outcome { is_played(b, next_b, rival, move_b, outcome) }
  claim know_alike_or_end(next_a, next_b, me)

  same_next_turn(a.turns, next_a.turns, next_b.turns)
  prove every outcome_a: Outcome {
    every outcome_b: Outcome {
      if is_played(a, next_a, rival, move_a, outcome_a)
          and is_played(b, next_b, rival, move_b, outcome_b) {
        know_alike_or_end(next_a, next_b, me)
      }
    }
  } by {
    nests_after(a, next_a, rival, move_a, outcome_a, me)
    nests_after(b, next_b, rival, move_b, outcome_b, me)
    prove every spot: Spot {
      next_a.birds[me].chart.get(spot) == next_b.birds[me].chart.get(spot)
    } by {
      cases move_a
    }

    prove next_a.birds[me] == next_b.birds[me]
  }
}

proof fn same_rival_news(
  a: Game,
  b: Game,
  next_a: Game,
  next_b: Game,
  me: Seat,
  rival: Seat,
  move_a: Move,
  move_b: Move,
  news_a: [News],
  news_b: [News],
) {
  require know_alike(a, b, me),
    know_alike(next_a, next_b, me),
    rival != me,
    a.turns.current == rival
  require seem_alike(a, b, me, rival, move_a, move_b), next_a.birds[me].spot == a.birds[me].spot
  require is_move_news(news_a, a, next_a, rival, move_a, me)
  require is_move_news(news_b, b, next_b, rival, move_b, me)
  claim news_a == news_b

  if is_heard(a, rival, move_a, me) {
    same_change(
      a.birds[me].chart,
      b.birds[me].chart,
      next_a.birds[me].chart,
      next_b.birds[me].chart,
    )
    prove news_a.size == news_b.size
    prove news_a[0] == news_b[0]
    if news_a.size == 2 {
      same_chart_news(news_a[1], news_b[1], next_a.birds[me], next_b.birds[me])
    }
  }
}

proof fn same_change(a: Chart, b: Chart, next_a: Chart, next_b: Chart) {
  require a == b, next_a == next_b
  claim (next_a == a) == (next_b == b)

  prove every spot: Spot {
    a.get(spot) == b.get(spot) and next_a.get(spot) == next_b.get(spot)
  }
}

proof fn same_chart_news(news_a: News, news_b: News, a: Bird, b: Bird) {
  require a == b, news_a == :chart(a), news_b == :chart(b)
  claim news_a == news_b

  if news_a is :chart(shown_a) and news_b is :chart(shown_b) {
    prove every spot: Spot { shown_a.chart.get(spot) == shown_b.chart.get(spot) }
  }
}

proof fn same_refusal(a: Game, b: Game, me: Seat, move: Move) {
  require know_alike(a, b, me), agree_for(a, b, me, move)
  claim a.refusal(me, move) == b.refusal(me, move)
}

// A flight is the same in any cave that has rock and passage in the same places along it.
proof fn same_flight(
  a: Passages,
  b: Passages,
  start: Spot,
  route: [Direction],
  flight_a: Flight,
  flight_b: Flight,
) {
  require follows(flight_a, a, start, route), follows(flight_b, b, start, route)
  require every spot: Spot {
    not (flight_a.trail.has(spot) or flight_a.wall == spot) or a.has(spot) == b.has(spot)
  }

  claim identical(flight_a, flight_b)

  prove every step in 0..min(flight_a.trail.size, flight_b.trail.size) {
    flight_a.trail[step] == flight_b.trail[step]
  }
}

// Whether two caves have rock and passage in the same places, as far as a click's echo reaches.
spec fn echo_alike(a: Passages, b: Passages, here: Spot, click: Click) -> Bool {
  a.has(here) and b.has(here) and every spot: Spot {
    not echoes(a, here, click, spot) or a.has(spot) == b.has(spot)
  }
}

proof fn same_paths(a: Passages, b: Passages, here: Spot, click: Click, steps: Int) {
  require echo_alike(a, b, here, click), steps < click.range / 2
  decreases steps
  claim every spot: Spot {
    is_within(a, here, spot, steps) == is_within(b, here, spot, steps)
  }

  if steps > 0 {
    same_paths(a, b, here, click, steps - 1)
    prove every via: Spot {
      if is_within(a, here, via, steps - 1) { is_within(a, here, via, click.range / 2 - 1) }
    } by {
      within_more(a, here, via, steps - 1, click.range / 2 - 1)
    }
  }
}

proof fn same_echo(a: Passages, b: Passages, here: Spot, click: Click) {
  require echo_alike(a, b, here, click)
  claim every spot: Spot { echoes(a, here, click, spot) == echoes(b, here, click, spot) }

  same_paths(a, b, here, click, click.range / 2 - 1)
}

// A spot at the end of a straight, open line is no further away than the line is long.
proof fn within_line(passages: Passages, here: Spot, side: Direction, steps: Int) {
  require passages.has(here), steps >= 0
  require every done in 1..=steps { is_open_ahead(passages, here, side, done) }
  decreases steps
  claim any end in passages {
    is_ahead(here, side, steps, end) and is_within(passages, here, end, steps)
  }

  if steps > 0 { within_line(passages, here, side, steps - 1) }
}

// The distance to a wall tells nothing that the echo doesn't.
proof fn same_line(a: Passages, b: Passages, here: Spot, click: Click, side: Direction, open: Int) {
  require echo_alike(a, b, here, click), 0 <= open < click.range / 2
  require every done in 1..=open { is_open_ahead(a, here, side, done) }
  claim is_open_ahead(a, here, side, open + 1) == is_open_ahead(b, here, side, open + 1)

  within_line(a, here, side, open)
  prove every end in a {
    if is_within(a, here, end, open) { is_within(a, here, end, click.range / 2 - 1) }
  } by {
    within_more(a, here, end, open, click.range / 2 - 1)
  }
}

proof fn same_wall(
  a: Passages,
  b: Passages,
  here: Spot,
  click: Click,
  side: Direction,
  wall_a: Size?,
  wall_b: Size?,
) {
  require echo_alike(a, b, here, click)
  require is_wall_distance(wall_a, a, here, click, side),
    is_wall_distance(wall_b, b, here, click, side)
  claim wall_a == wall_b

  spec open = min(wall_a else click.range / 2, wall_b else click.range / 2)
  if open < click.range / 2 { same_line(a, b, here, click, side, open) }
}

// What agree_for says of each kind of move.
proof fn same_flights(a: Game, b: Game, me: Seat, move: Move, flight_a: Flight, flight_b: Flight) {
  require know_alike(a, b, me), agree_for(a, b, me, move)
  require move is :fly(route)
    and follows(flight_a, a.cave.passages, a.birds[me].spot, route)
    and follows(flight_b, b.cave.passages, a.birds[me].spot, route)
  claim identical(flight_a, flight_b)
  claim every spot: Spot {
    not (flight_a.trail.has(spot) or flight_a.wall == spot) or agree_at(a, b, spot, :clear)
  }

  prove every spot: Spot {
    if flight_a.trail.has(spot) or flight_a.wall == spot { would_sense(a, me, move, spot) }
  }

  if move is :fly(route) {
    same_flight(a.cave.passages, b.cave.passages, a.birds[me].spot, route, flight_a, flight_b)
  }
}

proof fn echoes_agree(a: Game, b: Game, me: Seat, click: Click) {
  require know_alike(a, b, me), agree_for(a, b, me, :click(click))
  claim echo_alike(a.cave.passages, b.cave.passages, a.birds[me].spot, click)
}

proof fn my_games_agree(a: Game, b: Game, next_a: Game, next_b: Game, me: Seat, move: Move) {
  require know_alike(a, b, me), agree_for(a, b, me, move), a.refusal(me, move) is none
  require any outcome: Outcome { is_played(a, next_a, me, move, outcome) }
  require any outcome: Outcome { is_played(b, next_b, me, move, outcome) }
  claim know_alike_or_end(next_a, next_b, me)

  same_next_turn(a.turns, next_a.turns, next_b.turns)
  prove every outcome_a: Outcome {
    every outcome_b: Outcome {
      if is_played(a, next_a, me, move, outcome_a) and is_played(b, next_b, me, move, outcome_b) {
        know_alike_or_end(next_a, next_b, me)
      }
    }
  } by {
    nests_after(a, next_a, me, move, outcome_a, me)
    nests_after(b, next_b, me, move, outcome_b, me)
    if move is :fly(_) and outcome_a is :flew(flight_a) and outcome_b is :flew(flight_b) {
      same_flights(a, b, me, move, flight_a, flight_b)
    }

    if move is :click(click) {
      echoes_agree(a, b, me, click)
      same_echo(a.cave.passages, b.cave.passages, a.birds[me].spot, click)
    }

    if move is :nest { prove agree_at(a, b, a.birds[me].spot, :clear) }
    prove every spot: Spot {
      next_a.birds[me].chart.get(spot) == next_b.birds[me].chart.get(spot)
    } by {
      cases move
    }

    prove next_a.birds[me] == next_b.birds[me]
  }
}

proof fn same_report(a: Game, b: Game, me: Seat, move: Move, news_a: News, news_b: News) {
  require know_alike(a, b, me), agree_for(a, b, me, move), a.refusal(me, move) is none
  require is_report(news_a, a.cave, a.birds[me].spot, move),
    is_report(news_b, b.cave, a.birds[me].spot, move)
  claim news_a == news_b

  if news_a is :flew(flight_a) and news_b is :flew(flight_b) {
    same_flights(a, b, me, move, flight_a, flight_b)
  }

  if move is :click(click) and news_a is :clicked(walls_a) and news_b is :clicked(walls_b) {
    prove every i in 0..4 { walls_a[i] == walls_b[i] } by {
      same_wall(
        a.cave.passages,
        b.cave.passages,
        a.birds[me].spot,
        click,
        Direction.all[i],
        walls_a[i].1,
        walls_b[i].1,
      )
    }
  }
}

proof fn same_own_news(
  a: Game,
  b: Game,
  next_a: Game,
  next_b: Game,
  me: Seat,
  move: Move,
  news_a: [News],
  news_b: [News],
) {
  require know_alike(a, b, me), know_alike(next_a, next_b, me)
  require agree_for(a, b, me, move), a.refusal(me, move) is none
  require is_move_news(news_a, a, next_a, me, move, me),
    is_move_news(news_b, b, next_b, me, move, me)
  claim news_a == news_b

  same_report(a, b, me, move, news_a[0], news_b[0])
  same_chart_news(news_a[1], news_b[1], next_a.birds[me], next_b.birds[me])
}

proof fn same_turn_after_leaving(before: Turns, a: Turns, b: Turns, leaver: Seat) {
  require one_bird_left(before, a, leaver), one_bird_left(before, b, leaver)
  claim if a.current is none { b.current is none } else { a == b }
}

proof fn same_dusk(a: Game, b: Game, me: Seat) {
  require a.is_at_dusk(), b.is_at_dusk(), me < a.birds.size == b.birds.size
  require a.turns.last_round == b.turns.last_round, a.cave.entrance == b.cave.entrance
  require not a.cave.ledges.has(a.cave.entrance), not b.cave.ledges.has(b.cave.entrance)
  claim know_alike(a, b, me) and a.turns.current is not none
}

proof fn same_words(a: News, b: News, setting: Setting) {
  require a == b
  claim if narrate(a, setting) returns text_a and narrate(b, setting) returns text_b {
    text_a == text_b
  }

  if a is :chart(bird_a) and b is :chart(bird_b) { same_picture(bird_a, bird_b, setting.entrance) }
}

proof fn same_message(to: PlayerId, a: [News], b: [News], setting: Setting) {
  require a == b
  claim if message_of(to, a, setting) returns message_a
      and message_of(to, b, setting) returns message_b {
    message_a == message_b
  }

  prove every i in 0..a.size {
    if narrate(a[i], setting) returns text_a and narrate(b[i], setting) returns text_b {
      text_a == text_b
    }
  } by {
    same_words(a[i], b[i], setting)
  }
}
