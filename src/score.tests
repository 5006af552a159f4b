import ./drawings { draw_cave }

// Three birds fly down a row of ledges. On each, the bird whose seat is listed for it nests.
fn game_with(ledges: Str, builders: [Int]) -> Game {
  var game = Game(draw_cave(["E{ledges}"]), 3, 100)
  for builder in builders {
    for seat in 0..3 { _ = game.play(seat, :fly([:east])) }
    for seat in reverse 0..3 {
      _ = game.play(seat, if seat == builder { :nest } else { :rest })
    }
  }

  game
}

test "a bird's three best nests count, whenever they were built" {
  scores = standings(game_with("29185", [1, 1, 1, 0, 1]))
  expect scores == [
    Score { seat: 1, nests: [9, 5, 2] },
    Score { seat: 0, nests: [8] },
    Score { seat: 2, nests: [] },
  ]
  expect scores.map(score => score.points()) == [16, 8, 0]
  expect winners(scores) == [1]
}

test "a tie is shared, unless nobody nested" {
  expect winners(standings(game_with("4373", [2, 2, 0, 1]))) == [0, 2]
  expect winners(standings(game_with("9", []))) == []
}

test "a bird that has left keeps its score" {
  var game = game_with("54", [2, 0])
  game.leave(2)
  expect winners(standings(game)) == [2]
}
