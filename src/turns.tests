fn until_dawn(take turns: Turns) -> List<(Int, Int)> {
  var order = List<(Int, Int)>()
  while turns.current is some(seat) {
    order.push((turns.round, seat))
    turns.advance()
  }

  order
}

test "every seat gets one turn in each round" {
  expect until_dawn(Turns(3, 2)) == [(1, 0), (1, 1), (1, 2), (2, 2), (2, 1), (2, 0)]
}

test "a player who leaves is skipped, and the others lose no turn" {
  var turns = Turns(3, 2)
  turns.leave(1)
  expect until_dawn(turns) == [(1, 0), (1, 2), (2, 2), (2, 0)]
  turns.leave(0)
  expect until_dawn(turns) == [(1, 2), (2, 2)]
  turns.leave(2)
  expect until_dawn(turns) == []
}

type Leaver = Int where 0 <= it < max_birds
type Step = advance | leave(Leaver)

test "whoever leaves, and whenever, each bird that stays moves once in every round" (
  flock_size: FlockSize,
  steps: List<Step>,
) {
  var turns = Turns(flock_size, 3), order = List<(Int, Int)>()
  for step in steps {
    match step {
      :advance => if turns.current is some(seat) {
        order.push((turns.round, seat))
        turns.advance()
      }
      :leave(seat) => if seat < flock_size { turns.leave(seat) }
    }
  }

  order.append(until_dawn(turns))
  for i in 1..order.size {
    ((last_round, last_seat), (round, seat)) = (order[i - 1], order[i])
    expect last_round <= round
    if last_round == round {
      expect if round == 2 { seat < last_seat } else { last_seat < seat }
    }
  }

  for seat, has_stayed in turns.is_present {
    if has_stayed {
      expect order.filter(turn => turn.1 == seat).map(turn => turn.0) == [1, 2, 3]
    }
  }
}
