// The lemmas behind privacy.stet.
part of privacy

spec fn know_alike_or_end(a: Game, b: Game, me: Seat) -> Bool {
  if a.turns.current is none { b.turns.current is none } else { know_alike(a, b, me) }
}

proof fn same_next_turn(before: Turns, a: Turns, b: Turns) {
  require one_turn_passed(before, a), one_turn_passed(before, b)
  claim if a.current is none { b.current is none } else { a == b }
}

proof fn same_turn_news(a: Game, b: Game, me: Seat, news_a: News, news_b: News) {
  require know_alike(a, b, me), a.turns.current is not none
  require is_turn_news(news_a, a, me), is_turn_news(news_b, b, me)
  claim news_a == news_b

  if news_a is :your_turn(_, _, score_a) and news_b is :your_turn(_, _, score_b) {
    prove every rank in 0..score_a.nests.size { score_a.nests[rank] == score_b.nests[rank] }
  }
}

// My new news, without the announcement of the turn that ends it.
spec fn before_turn(before: Night, after: Night, me: Seat) -> [News] {
  (start, end) = (before.unsent[me].size, after.unsent[me].size - 1)
  if start <= end { after.unsent[me][start..end] } else { [] }
}

// If I've been told the same up to the announcement of a new turn, that's the same too.
proof fn still_alike(a: Night, b: Night, next_a: Night, next_b: Night, me: Seat) {
  require look_alike(a, b, me), know_alike_or_end(next_a.game, next_b.game, me)
  require next_a.players == a.players, next_b.players == b.players
  require next_a.missed_turns == next_b.missed_turns
  require next_a.has_told_seat(a, me, news => then_turn(news, next_a.game, me, _ => true))
  require next_b.has_told_seat(b, me, news => then_turn(news, next_b.game, me, _ => true))
  require next_a.game.turns.current is none
    or not next_a.game.turns.is_present[me]
    or before_turn(a, next_a, me) == before_turn(b, next_b, me)
  claim look_alike_or_end(next_a, next_b, me)

  if next_a.game.turns.current is not none and next_a.game.turns.is_present[me] {
    spec (news_a, news_b) = (next_a.unsent[me], next_b.unsent[me])
    spec (last_a, last_b) = (news_a[news_a.size - 1], news_b[news_b.size - 1])
    same_turn_news(next_a.game, next_b.game, me, last_a, last_b)
    prove identical(news_a, a.unsent[me] + before_turn(a, next_a, me) + [last_a])
    prove identical(news_b, b.unsent[me] + before_turn(b, next_b, me) + [last_b])
    prove news_a == news_b
  }
}

// Only my own nest adds to my nests.
proof fn nests_after(
  before: Game,
  after: Game,
  mover: Seat,
  move: Move,
  outcome: Outcome,
  me: Seat,
) {
  require mover < before.birds.size, is_played(before, after, mover, move, outcome)
  claim every bar: Worth {
    is_added = mover == me
      and move is :nest
      and before.cave.ledges.get(before.birds[mover].spot) is some(worth)
      and worth >= bar
    nests_worth(after, me, bar) == nests_worth(before, me, bar) + Int(is_added)
  }
}

proof fn rival_games_agree(
  a: Game,
  b: Game,
  next_a: Game,
  next_b: Game,
  me: Seat,
  rival: Seat,
  move_a: Move,
  move_b: Move,
) {
  require know_alike(a, b, me), rival != me, a.turns.current == rival
  require seem_alike(a, b, me, rival, move_a, move_b)
  require any outcome: Outcome { is_played(a, next_a, rival, move_a, outcome) }
  require any outcome: Outcome { is_played(b, next_b, rival, move_b, outcome) }
  claim know_alike_or_end(next_a, next_b, me)

  same_next_turn(a.turns, next_a.turns, next_b.turns)
  prove every outcome_a: Outcome {
    every outcome_b: Outcome {
      if is_played(a, next_a, rival, move_a, outcome_a)
          and is_played(b, next_b, rival, move_b, outcome_b) {
        know_alike_or_end(next_a, next_b, me)
      }
    }
  } by {
    nests_after(a, next_a, rival, move_a, outcome_a, me)
    nests_after(b, next_b, rival, move_b, outcome_b, me)
    prove every spot: Spot {
      next_a.birds[me].chart.get(spot) == next_b.birds[me].chart.get(spot)
    } by {
      cases move_a
    }

    prove next_a.birds[me] == next_b.birds[me]
  }
}

proof fn same_rival_news(
  a: Game,
  b: Game,
  next_a: Game,
  next_b: Game,
  me: Seat,
  rival: Seat,
  move_a: Move,
  move_b: Move,
  news_a: [News],
  news_b: [News],
) {
  require know_alike(a, b, me),
    know_alike(next_a, next_b, me),
    rival != me,
    a.turns.current == rival
  require seem_alike(a, b, me, rival, move_a, move_b), next_a.birds[me].spot == a.birds[me].spot
  require is_move_news(news_a, a, next_a, rival, move_a, me)
  require is_move_news(news_b, b, next_b, rival, move_b, me)
  claim news_a == news_b

  if is_heard(a, rival, move_a, me) {
    same_change(
      a.birds[me].chart,
      b.birds[me].chart,
      next_a.birds[me].chart,
      next_b.birds[me].chart,
    )
    prove news_a.size == news_b.size
    prove news_a[0] == news_b[0]
    if news_a.size == 2 {
      same_chart_news(news_a[1], news_b[1], next_a.birds[me], next_b.birds[me])
    }
  }
}

proof fn same_change(a: Chart, b: Chart, next_a: Chart, next_b: Chart) {
  require a == b, next_a == next_b
  claim (next_a == a) == (next_b == b)

  prove every spot: Spot {
    a.get(spot) == b.get(spot) and next_a.get(spot) == next_b.get(spot)
  }
}

proof fn same_chart_news(news_a: News, news_b: News, a: Bird, b: Bird) {
  require a == b, news_a == :chart(a), news_b == :chart(b)
  claim news_a == news_b

  if news_a is :chart(shown_a) and news_b is :chart(shown_b) {
    prove every spot: Spot { shown_a.chart.get(spot) == shown_b.chart.get(spot) }
  }
}
