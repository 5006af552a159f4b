// The bots of roost.tests seldom stand where a sound comes around both sides of a pillar.
test "a sound from opposite sides, or from three, names each one" {
  expect overheard_text("bo", :soft, [:east, :west])
    == "You hear bo's soft click, from the east and west."
  expect overheard_text("bo", :loud, [:north, :east, :south])
    == "You hear bo's loud click, from the north and east and south."
}

expect help().contains("\nThe order of turns reverses each round.\nAt any time")

expect help().contains(
  "begins: start.\nAt the entrance, `call bold` or `call shy` adds a wild rival. `shoo` removes one.\n"
)
