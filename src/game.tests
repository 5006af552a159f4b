import ./drawings { at, draw_cave }

fn new_game(rows: [Str]) -> Game { Game(draw_cave(rows), 2, 100) }

// The other bird rests until it's this one's turn.
fn Game.make(edit self, seat: Seat, move: Move) -> Outcome {
  while @turns.current != seat { _ = @play(1 - seat, :rest) }
  @play(seat, move)
}

fn east(steps: Int) -> Move { :fly(List.filled(steps, Direction.east)) }

test "a flight charts what it touches, and tells a rival nothing" {
  var game = new_game(["E.5#9", "##..."])
  _ = game.play(0, east(4))
  expect game.birds[0].spot == at(2, 0)
  expect game.birds[0].chart.values() == [:passage, :passage, :ledge(5), :rock]
  expect game.birds[1].chart.keys() == [at(0, 0)]
}

test "a loud click finds ledges further off, and a soft one tells their worth" {
  var game = new_game(["E....56....78"])
  _ = game.make(0, :click(:loud))
  expect [5, 6, 11, 12].map(x => game.birds[0].chart.get(at(x, 0)))
    == [:faint_ledge, :faint_ledge, :faint_ledge, none]
  _ = game.make(0, :click(:soft))
  expect [5, 6].map(x => game.birds[0].chart[at(x, 0)]) == [:ledge(5), :faint_ledge]
}

test "a rival within range gets a bearing and a faint scrap, and one beyond it gets nothing" {
  var game = new_game(["E...........9"])
  _ = game.make(0, east(6))
  _ = game.make(0, east(5))
  expect game.make(0, :click(:soft)) is :clicked(_, [none, none])
  expect game.birds[1].chart.size == 1

  expect game.make(0, :click(:loud)) is :clicked(_, [none, some([:east])])
  expect game.birds[1].chart.keys().map(spot => spot.x).sorted() == [0, 1, 2, 3, 4, 12]
  expect game.birds[1].chart[at(12, 0)] == :faint_ledge
}

test "of two birds on one ledge, the first to build gets it" {
  var game = new_game(["E7"])
  expect game.play(0, :nest) fails :no_ledge
  expect game.play(1, east(1)) fails :not_your_turn
  _ = game.play(0, east(1))
  _ = game.play(1, east(1))
  expect game.play(1, :nest) == :nested(7)
  expect game.birds[0].chart[at(1, 0)] == :nest(1)
  expect game.play(0, :nest) fails :ledge_taken
  expect game.turns.current == 0
}

test "a nest that's built far off stays unknown until it's heard clearly" {
  var game = new_game(["E.7"])
  _ = game.make(1, :click(:soft))
  _ = game.make(0, east(2))
  _ = game.make(0, :nest)
  expect game.birds[1].chart[at(2, 0)] == :ledge(7)
  _ = game.make(1, :click(:soft))
  expect game.birds[1].chart[at(2, 0)] == :nest(0)
}
