// The bots of roost.tests seldom stand where a sound comes around both sides of a pillar.
test "a sound from opposite sides, or from three, names each one" {
  expect overheard_text("bo", :soft, [:east, :west])
    == "You hear bo's soft click, from the east and west."
  expect overheard_text("bo", :loud, [:north, :east, :south])
    == "You hear bo's loud click, from the north and east and south."
}

test "the help warns that a listed ledge may be taken" {
  expect help().contains(
    "\nThe order of turns reverses each round.\n"
      + "`ledges` lists the free ledges on your chart, with a route to each. It costs no turn.\n"
      + "It goes by your chart alone, so a rival may already have nested on one.\n"
      + "At any time"
  )
}

expect help().contains(
  "begins: start.\nAt the entrance, `call bold` or `call shy` adds a wild rival. `shoo` removes one.\n"
)

expect ledges_text([]) == "There's no free ledge on your chart.\n"

test "a ledge's line has its worth, where it lies, and its route in flights of six steps" {
  ledges = [
    Ledge { worth: 3, offset: Spot { x: 0, y: 0 }, route: some([]) },
    Ledge { worth: 9, offset: Spot { x: 0, y: -1 }, route: [:north] },
    Ledge { worth: none, offset: Spot { x: -6, y: 0 }, route: List.filled(6, Direction.west) },
    Ledge { worth: 1, offset: Spot { x: 13, y: 0 }, route: List.filled(13, Direction.east) },
    Ledge { worth: none, offset: Spot { x: 0, y: 5 }, route: none },
    Ledge { worth: 2, offset: Spot { x: -2, y: 7 }, route: none },
  ]

  expect ledges_text(ledges).lines() == [
    "Worth 3 (here).",
    "Worth 9 (1 north), 1 step: fly n.",
    "Worth ? (6 west), 6 steps: fly wwwwww.",
    "Worth 1 (13 east), 13 steps: fly eeeeee, fly eeeeee, fly e.",
    "Worth ? (5 south), no route.",
    "Worth 2 (2 west, 7 south), no route.",
  ]
}
