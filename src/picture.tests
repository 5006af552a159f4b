import ./drawings { draw_cave }
import ./game { Game }

fn game_with_a_nest() -> Game {
  var game = Game(draw_cave(["E.7....8", "#3######"]), 2, 9)
  _ = game.play(0, :fly([:east]))
  _ = game.play(1, :fly([:east, :east]))
  _ = game.play(1, :nest)
  _ = game.play(0, :click(:loud))
  _ = game.play(0, :click(:soft))
  game
}

test "a chart shows what's known, and leaves the rest blank" {
  game = game_with_a_nest()
  expect draw_chart(game.birds[0], game.cave.entrance).lines()
    == ["    ################", "  ##^ @ B . . . . ? ##", "    ##3 ############", "      ##"]
}

test "the whole cave shows every ledge's worth, and who nested on it" {
  game = game_with_a_nest()
  expect draw_whole_cave(game.cave, game.nests).lines()
    == ["    ################", "  ##^ . B7. . . . 8 ##", "    ##3 ############", "      ##"]
}
