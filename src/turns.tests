fn until_dawn(take turns: Turns) -> List<(Int, Int)> {
  var order = List<(Int, Int)>()
  while turns.current is some(seat) {
    order.push((turns.round, seat))
    turns.advance()
  }

  order
}

test "every seat gets one turn in each round" {
  expect until_dawn(Turns(3, 2)) == [(1, 0), (1, 1), (1, 2), (2, 0), (2, 1), (2, 2)]
}

test "a player who leaves is skipped, and the others lose no turn" {
  var turns = Turns(3, 2)
  turns.leave(1)
  expect until_dawn(turns) == [(1, 0), (1, 2), (2, 0), (2, 2)]
  turns.leave(0)
  expect until_dawn(turns) == [(1, 2), (2, 2)]
  turns.leave(2)
  expect until_dawn(turns) == []
}
