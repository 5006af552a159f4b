import ./cave as caves { Cave }
import ./drawings { draw_cave }
import ./game { Game }
import ./score { score_of }
import ./view { view_of }

// A wild bird's moves and points, against a rival who only rests.
fn play_alone(kind: Kind, cave: Cave, rounds: Int) -> (List<Move>, Int) {
  var game = Game(cave, 2, rounds), moves = List<Move>()
  while game.turns.current is some(seat) {
    var move = Move.rest
    if seat == 1 {
      view = view_of(game.birds[seat], cave.entrance)
      move = choose_move(kind, 1, view, score_of(game, seat).nests, rounds - moves.size)
      moves.push(move)
    }

    _ = game.play(seat, move) catch _ { panic("the move was refused") }
  }

  (moves, score_of(game, 1).points())
}

test "a wild bird is worth racing" {
  set_time_limit(120s)
  (kind, average) = each((Kind.bold, 19), (Kind.shy, 17))
  points = List.filled_by(100, i => play_alone(kind, caves.generate(i + 1), 24).1)
  expect points.sum() >= average * 100 and not points.has(0)
}

test "a wild bird clicks, flies to a ledge and nests, and rests when there's no more to gain" {
  (kind, click) = each((Kind.bold, Click.loud), (Kind.shy, Click.soft))
  expect play_alone(kind, draw_cave(["E..", "##7"]), 5).0
    == [:click(click), :fly([:east, :east, :south]), :nest, :rest, :rest]
}

test "a wild bird finds its way past a poor ledge that's at the edge of its chart" {
  expect play_alone(:shy, draw_cave(["E....1...9"]), 24).0.first_items(5) == [
    :click(:soft),
    :fly(List.filled(5, Direction.east)),
    :click(:soft),
    :fly(List.filled(4, Direction.east)),
    :nest,
  ]
}

test "a wild bird takes a poor ledge before dawn, if it has found no better" {
  expect play_alone(each(Kind.all), draw_cave(["E.1"]), 24).1 == 1
}
