// Nights with wild birds. Calling and shooing them is in entrance.tests.
import server/scenarios { wait, write_bytes }
import /src/dawns { listed_moves, listed_points }
import /src/main { with_server }
import ./clients { join, join_all, read_to_end, receive, send }

fn from_dusk(text: Str) -> Text { text.cut_text("Dusk.").1 else panic("dusk didn't fall") }

test "one person plays a night against a wild bird, from connecting to the verdict" with scenarios {
  with_server(rounds: 5, seed: 7, () => {
    _ = send("Ann", "Ann\ncall\nstart\nfly sswsss\nsoft\n")
    expect send("Ann", "ledges\n").lines()[1] == "Worth 5 (1 west, 1 south), 2 steps: fly sw."
    reply = write_bytes("Ann", "fly sw\nnest\nrest\n", 1s)
    expect reply.is_closed()
    expect reply.bytes().utf8_lossy().lines().last_items(4) == [
      "Bold-1 played: loud, fly eeenee, fly eeeee, nest, rest.",
      "Ann (A): 5",
      "Bold-1 (B): 2",
      "Ann wins!",
    ]
  })
}

test "a wild bird in the first seat moves at dusk" with scenarios {
  with_server(rounds: 24, () => {
    _ = send("Ann", "Ann\ncall\n")
    _ = join("Bo")
    _ = send("Ann", "quit\n")
    _ = receive("Bo")
    expect send("Bo", "start\n").lines() == [
      "Dusk. You're at the entrance, in the dark. The flock: Bold-1 (A), Bo (B).",
      "Round 1 of 24. Waiting for Bold-1.",
      "You hear Bold-1's loud click, right beside you.",
      "Round 1 of 24. Your turn, with a score of 0.",
    ]
  })
}

test "a wild bird moves at once when a person quits or runs out of time" with scenarios {
  with_server(rounds: 6, turn_time: 10s, () => {
    _ = send("Ann", "Ann\ncall\n")
    _ = send("Bo", "Bo\nstart\n")
    _ = send("Ann", "quit\n")
    expect receive("Bo").lines() == [
      "Ann has left the cave.",
      "Round 1 of 6. Waiting for Bold-1.",
      "You hear Bold-1's loud click, right beside you.",
      "Round 1 of 6. Your turn, with a score of 0.",
    ]
    wait(22s)
    expect receive("Bo")
        .lines()
        .filter(line => not line.starts_with("You hear") and not line.starts_with(" "))
      == [
        "You ran out of time, so you rest.",
        "Round 2 of 6. Your turn, with a score of 0.",
        "You ran out of time, so you rest.",
        "Round 2 of 6. Waiting for Bold-1.",
        "Round 3 of 6. Waiting for Bold-1.",
        "Round 3 of 6. Your turn, with a score of 0.",
      ]
    expect read_to_end("Bo") == "You've missed 3 turns in a row. Goodbye.\n"
  })
}

test "wild birds' moves are listed between the cave and the standings" with scenarios {
  with_server(rounds: 1, () => {
    text = read_to_end("Ann", "Ann\ncall\ncall shy\nstart\nrest\n")
    expect text.contains(
      "Round 1 of 1. Waiting for Bold-1.\nRound 1 of 1. Waiting for Shy-1.\nDawn."
    )
    ending = text.lines().last_items(7)
    expect ending[0].ends_with("##")
      and ending[1..] == [
        "Bold-1 played: rest.",
        "Shy-1 played: rest.",
        "Ann (A): 0",
        "Bold-1 (B): 0",
        "Shy-1 (C): 0",
        "Nobody nested, so nobody wins.",
      ]
  })
}

test "a seed fixes the moves and scores of two bold birds and two shy ones" with scenarios {
  with_server(rounds: 24, seed: 7, () => {
    night = read_to_end("Ann", "Ann\ncall\ncall\ncall shy\ncall shy\n{"rest\n".repeat(24)}")
    for opening in [
      "Bold-1 played: loud, fly eeenee, fly eeeee, loud, fly eeenn, fly ssee, nest,",
      "Bold-2 played: loud, fly wwwwww, fly wwws, nest, fly neeen, fly wwwsww, loud,",
      "Shy-1 played: soft, fly eeene, soft, fly eenne, soft, fly wsseee, fly e,",
      "Shy-2 played: soft, fly wwwww, soft, fly wwwws, soft, fly nwwnw, soft,",
    ] {
      expect night.contains("\n{opening}")
    }

    expect night.lines().last_items(6) == [
      "Bold-2 (C): 18 (7 + 6 + 5)",
      "Shy-1 (D): 8 (5 + 3)",
      "Bold-1 (B): 6",
      "Ann (A): 0",
      "Shy-2 (E): 0",
      "Bold-2 wins!",
    ]
  })
}

test "four shy birds go their own ways, each scores, and a seed repeats their night"
    with scenarios {
  with_server(rounds: 24, seed: 1, () => {
    typed = "Ann\n{"call shy\n".repeat(4)}{"rest\n".repeat(24)}"
    (night, names) = (read_to_end("first", typed), ["Shy-1", "Shy-2", "Shy-3", "Shy-4"])

    // There are three ways out, so two birds share a tunnel as far as its first ledge.
    for (moves, openings) in [(2, 3), (6, 4)] {
      expect Set.of(names.map(name => listed_moves(night, name)[..moves].join(", "))).size
        == openings
    }

    expect names.all(name => listed_points(night, name) > 0)
    expect read_to_end("second", typed) == night
  })
}

test "a night with wild birds repeats, and reads the same if people type their moves"
    with scenarios {
  set_time_limit(120s)
  with_server(rounds: 24, () => {
    typed = "Ann\ncall\ncall shy\nstart\n{"rest\n".repeat(24)}"
    first = read_to_end("first", typed)
    (bold, shy) = (listed_moves(first, "Bold-1"), listed_moves(first, "Shy-1"))
    expect bold.size == 24 and bold.has("loud") and not bold.has("soft")
    expect shy.size == 24 and shy.has("soft") and not shy.has("loud")
    expect read_to_end("second", typed) == first

    join_all(["Ann", "Bo", "Cy"])
    var to_ann = send("Ann", "start\n")
    for round in 0..24 {
      turns: List<(Text, Text)> = [("Ann", "rest"), ("Bo", bold[round]), ("Cy", shy[round])]
      for (name, move) in if round % 2 == 0 { turns } else { turns.reversed() } {
        reply = send(name, "{move}\n")
        expect not reply.contains("your turn.")
        if name == "Ann" { to_ann.add(reply) }
      }
    }

    renamed = from_dusk(first).replace("Bold-1", "Bo").replace("Shy-1", "Cy")
    expect from_dusk(to_ann).lines()
      == renamed.lines().filter(line => not line.contains(" played: "))
  })
}
