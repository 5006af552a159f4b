import ./drawings { draw_cave }
import ./grid { Direction }

const ann = PlayerId(10)
const bo = PlayerId(20)

fn now() -> MonotonicTime { Clock.monotonic() }

fn new_night(rows: [Str], rounds: Rounds) -> Night {
  Night(
    draw_cave(rows),
    [Player { id: ann, identity: :person("ann") }, Player { id: bo, identity: :person("bo") }],
    rounds,
    now(),
  )
}

// What ann and bo have been told since the last call.
fn Night.told(edit self) -> (List<Text>, List<Text>) {
  messages = @take_messages()
  (lines_to(messages, ann), lines_to(messages, bo))
}

fn lines_to(messages: [Message], id: PlayerId) -> List<Text> {
  text = messages.filter(message => message.to == id).map(message => message.text).join("")
  text.lines().map(line => copy line)
}

test "a short night, as each player reads it" {
  var night = new_night(["E.7"], 3)
  expect night.told().0 == [
    "Dusk. You're at the entrance, in the dark. The flock: ann (A), bo (B).",
    "Round 1 of 3. Your turn, with a score of 0.",
  ]

  night.play(ann, :fly([:east, :east, :east]), now())
  expect night.told()
    == (
      ["You fly 2 steps, and bump into rock.", "  ^ . @ ##", "Round 1 of 3. Waiting for bo."],
      ["Round 1 of 3. Your turn, with a score of 0."],
    )

  night.play(ann, :nest, now())
  night.play(bo, :nest, now())
  expect night.told() == (["It isn't your turn."], ["There's no ledge here. It's still your turn."])

  night.play(bo, :click(:loud), now())
  expect night.told()
    == (
      ["You hear bo's loud click, from the west.", "Round 2 of 3. Waiting for bo."],
      [
        "Steps to the wall: north 0, east 2, south 0, west 0.",
        "    ######",
        "  ##@ . ? ##",
        "    ######",
        "Round 2 of 3. Your turn, with a score of 0.",
      ],
    )

  night.play(bo, :rest, now())
  expect night.told()
    == (
      ["You're on a free ledge worth 7.", "Round 2 of 3. Your turn, with a score of 0."],
      ["You rest.", "    ######", "  ##@ . ? ##", "    ######", "Round 2 of 3. Waiting for ann."],
    )

  night.play(ann, :nest, now())
  night.play(ann, :rest, now())
  _ = night.told()
  night.play(bo, :rest, now())
  expect night.is_over()
  expect night.told().0 == [
    "Dawn. Light fills the cave.",
    "    ######",
    "  ##^ . A7##",
    "    ######",
    "ann (A): 7",
    "bo (B): 0",
    "ann wins!",
  ]
}

test "a listener is shown its chart when a scrap adds to it" {
  var night = new_night(["E.....", "#####.", "####3."], 9)
  night.play(ann, :fly([:east, :east, :east, :east, :east, :south]), now())
  for _ in 0..2 { night.play(bo, :rest, now()) }
  _ = night.told()
  night.play(ann, :click(:soft), now())
  expect night.told().1 == [
    "You hear ann's soft click, from the east.",
    "  @ . . . .",
    "",
    "          ?",
    "Round 3 of 9. Waiting for ann.",
  ]
}

// All that bo reads, if ann flies 24 steps away and then makes these moves.
fn told_to_distant_rival(moves: [Move]) -> List<Text> {
  var night = new_night(["E{".".repeat(23)}5.7..", "{"#".repeat(24)}.9..1"], 1000)
  far: Move = :fly(List.filled(6, Direction.east))
  for move in List.filled(4, far) + moves {
    turns = night.game.turns

    // Flying west could bring her back within range.
    night.play(ann, if move is :fly(route) and route.has(:west) { :rest } else { move }, now())
    if night.game.turns == turns { night.play(ann, :rest, now()) }  // Her move was refused.
    while night.game.turns.current == 1 { night.play(bo, :click(:loud), now()) }
  }

  night.told().1
}

test "a rival who is out of range reads the same, whatever I do" (moves: List<Move>) {
  some_moves = moves.first_items(20)
  expect told_to_distant_rival(some_moves) == told_to_distant_rival(some_moves.map(_ => Move.rest))
}

test "the night goes on without a player who leaves, and tells that player nothing more" {
  var night = new_night(["E.7"], 2)
  _ = night.told()
  night.leave(ann, now())
  expect night.told()
    == ([], ["ann has left the cave.", "Round 1 of 2. Your turn, with a score of 0."])
  night.play(bo, :click(:loud), now())
  night.play(bo, :rest, now())
  (to_ann, to_bo) = night.told()
  expect to_ann == [] and to_bo.last() == "Nobody nested, so nobody wins."
}

test "only a new turn gets more time" {
  var night = Night(
    draw_cave(["E"]),
    List.filled_by(3, i => Player { id: PlayerId(i), identity: :person("b{i}") }),
    9,
    now(),
  )
  night.play(PlayerId(0), :nest, now() + 20s)
  night.play(PlayerId(1), :rest, now() + 20s)
  night.leave(PlayerId(2), now() + 20s)
  expect not night.is_late(30s, now() + 29s) and night.is_late(30s, now() + 30s)
  night.play(PlayerId(0), :rest, now() + 25s)
  expect not night.is_late(30s, now() + 54s) and night.is_late(30s, now() + 55s)
}

test "only turns that are missed in a row count against a player" {
  var night = new_night(["E"], 9)
  for is_missed in [true, true, false, true, true] {
    if is_missed { night.time_out(now()) } else { night.play(ann, :rest, now()) }
    while night.game.turns.current == 1 { night.play(bo, :rest, now()) }
  }

  expect night.take_messages().all(message => not message.is_last)
  night.time_out(now())
  expect night.told()
    == (
      ["You've missed 3 turns in a row. Goodbye."],
      ["ann has left the cave.", "Round 7 of 9. Your turn, with a score of 0."],
    )
}

fn night_with_wild_bird() -> Night {
  players: List<Player> = [
    Player { id: PlayerId(30), identity: :wild(:shy, 1) },
    Player { id: ann, identity: :person("ann") },
  ]

  Night(draw_cave(["E.7"]), players, 3, now())
}

test "a wild bird's turns are announced and heard, and it can win" {
  var night = night_with_wild_bird()
  night.play_wild_turns(now())
  expect night.told().0 == [
    "Dusk. You're at the entrance, in the dark. The flock: Shy-1 (A), ann (B).",
    "Round 1 of 3. Waiting for Shy-1.",
    "You hear Shy-1's soft click, right beside you.",
    "  @   ?",
    "Round 1 of 3. Your turn, with a score of 0.",
  ]

  for _ in 0..3 {
    night.play(ann, :rest, now())
    night.play_wild_turns(now())
  }

  expect night.is_over()
  expect night.told().0.last_items(3) == ["Shy-1 (A): 7", "ann (B): 0", "Shy-1 wins!"]
}

test "a night is over when its last person leaves, and the wild birds don't play on" {
  var night = night_with_wild_bird()
  night.play_wild_turns(now())
  night.leave(ann, now())
  turns = night.game.turns
  night.play_wild_turns(now())
  expect night.is_over() and night.game.turns == turns
}
