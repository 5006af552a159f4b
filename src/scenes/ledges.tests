// The `ledges` command.
import tasks
import server/scenarios { checkpoint, write_bytes_until }
import /src/main { with_server }
import ./clients { begin_night, gather, join, receive, rest_in_order, send }

const no_free_ledge = "There's no free ledge on your chart.\n"

const ledges_after_loud = """
  Worth ? (6 west, 1 north), 7 steps: fly wwwwww, fly n.
  Worth ? (5 south), 7 steps: fly sswsss, fly e.
  Worth ? (7 east, 1 north), 8 steps: fly eeenee, fly ee.
  Worth ? (2 west, 6 south), 8 steps: fly sswsss, fly sw.
  Worth ? (9 west, 1 south), 10 steps: fly wwwwww, fly wwws.
  Worth ? (10 east, 1 north), 11 steps: fly eeenee, fly eeeee.
  Worth ? (9 south), 11 steps: fly sswsss, fly essss.

  """

// Ann and Bo begin a night of 24 rounds in the cave of seed 7.
fn with_ann_and_bo(scenario: fn()) {
  with_server(rounds: 24, seed: 7, () => {
    begin_night(["Ann", "Bo"])
    scenario()
  })
}

// Each makes these moves as its turns come, so Ann's last move is the last of all.
fn take_turns(ann_moves: [Str], bo_moves: [Str]) {
  for round, move in ann_moves {
    if round % 2 == 1 {
      for bo_move in bo_moves[round - 1..round + 1] { _ = send("Bo", "{bo_move}\n") }
    }

    expect not send("Ann", "{move}\n").contains("your turn.")
  }

  _ = receive("Bo")
}

test "ledges can be a name, has nothing to list before a bird has looked, and costs no turn"
    with scenarios {
  with_server(rounds: 24, seed: 7, () => {
    expect join("ledges").contains("ledges arrives. At the entrance: ledges.\n")
    expect send("ledges", "quit\n") == "Goodbye.\n"
    _ = join("Ann")
    expect send("Ann", "ledges\n") == "The night hasn't begun yet.\n"
    _ = send("Bo", "Bo\nstart\n")
    _ = receive("Ann")
    expect send("Ann", "LEDGES\n") == no_free_ledge
    expect send("Ann", "ledges all\n") == "That isn't a command. Type `help` for the list.\n"
    expect receive("Bo") == ""
    expect send("Ann", "rest\n") == "You rest.\n  @\nRound 1 of 24. Waiting for Bo.\n"
  })
}

test "ledges works on a rival's turn, and the rival learns nothing from it" with scenarios {
  with_ann_and_bo(() => {
    take_turns(["loud"], [])
    expect send("Ann", "ledges\n") == ledges_after_loud
    expect receive("Bo") == ""
    expect send("Bo", "ledges\n") == no_free_ledge
  })
}

test "ledges begins with the one that I'm on until I nest, and its route can be flown"
    with scenarios {
  others = """
    Worth 5 (2 west, 1 south), 3 steps: fly sww.
    Worth 3 (4 south), 4 steps: fly ssss.
    Worth ? (6 west, 6 north), 12 steps: fly wnnnnn, fly wwwwwn.
    Worth ? (7 east, 6 north), 15 steps: fly wnnnnn, fly eeeene, fly eee.
    Worth ? (9 west, 4 north), 15 steps: fly wnnnnn, fly wwwwww, fly wws.
    Worth ? (10 east, 6 north), 18 steps: fly wnnnnn, fly eeeene, fly eeeeee.

    """
  with_ann_and_bo(() => {
    take_turns(["loud", "fly sswsss", "soft", "fly e"], ["rest"; 4])
    expect send("Ann", "ledges\n") == "Worth 3 (here).\n{others}"
    _ = send("Ann", "nest\n")
    expect send("Ann", "ledges\n") == others
    _ = rest_in_order(["Bo", "Bo"])
    _ = receive("Ann")
    reply = send("Ann", "fly sww\n")
    expect reply.starts_with("You fly 3 steps.\n")
    expect reply.ends_with(
      "You're on a free ledge worth 5.\nRound 7 of 24. Your turn, with a score of 3.\n"
    )
  })
}

test "ledges gives the worths that a soft click found" with scenarios {
  with_ann_and_bo(() => {
    take_turns(["fly sswsss", "soft"], ["rest"; 2])
    expect send("Ann", "ledges\n").lines() == [
      "Worth 3 (1 east), 1 step: fly e.",
      "Worth 5 (1 west, 1 south), 2 steps: fly sw.",
      "Worth 3 (1 east, 4 south), 5 steps: fly essss.",
    ]
  })
}

test "ledges has no route to a ledge that I've only overheard" with scenarios {
  with_ann_and_bo(() => {
    take_turns(["rest", "rest"], ["fly sswsss", "soft"])
    expect send("Ann", "ledges\n").lines()
      == ["Worth ? (5 south), no route.", "Worth ? (2 west, 6 south), no route."]
  })
}

test "ledges leaves out a rival's nest that I've found" with scenarios {
  with_ann_and_bo(() => {
    take_turns(["fly sswsss", "rest", "rest", "soft"], ["fly sswsss", "fly e", "nest", "rest"])
    expect send("Ann", "ledges\n").lines() == [
      "Worth 5 (1 west, 1 south), 2 steps: fly sw.",
      "Worth 3 (1 east, 4 south), 5 steps: fly essss.",
    ]
  })
}

test "ledges doesn't give away a rival's nest that I haven't found" with scenarios {
  with_ann_and_bo(() => {
    take_turns(["loud", "rest", "rest", "rest"], ["fly sswsss", "fly e", "nest", "rest"])
    expect send("Ann", "ledges\n") == ledges_after_loud
    _ = send("Ann", "rest\n")
    expect receive("Bo").starts_with("You're at Bo's nest.\n")
  })
}

test "a ledge that a rival has taken is listed until I find the nest" with scenarios {
  with_ann_and_bo(() => {
    take_turns(["fly sswsss", "soft", "rest"], ["fly sswsss", "fly e"])
    for move in ["nest", "rest"] { _ = send("Bo", "{move}\n") }
    _ = receive("Ann")
    expect send("Ann", "ledges\n").lines() == [
      "Worth 3 (1 east), 1 step: fly e.",
      "Worth 5 (1 west, 1 south), 2 steps: fly sw.",
      "Worth 3 (1 east, 4 south), 5 steps: fly essss.",
    ]
    expect send("Ann", "fly e\n").contains("You're at Bo's nest.\n")
    expect send("Ann", "ledges\n").lines()
      == ["Worth 5 (2 west, 1 south), 3 steps: fly sww.", "Worth 3 (4 south), 4 steps: fly ssss."]
  })
}

test "asking for ledges once a second buys no time" with scenarios {
  with_server(rounds: 24, turn_time: 10s, seed: 7, () => {
    gather(["Ann", "Bo"])
    (dusk, timed_out) = (checkpoint(), "You ran out of time, so you rest.\n")
    var read = send("Ann", "start\n")
    for _ in 0..11 {
      if read.contains(timed_out) { break }
      reply = write_bytes_until("Ann", "ledges\n", 1s, so_far => so_far.bytes().contains(timed_out))
      read.add(reply.bytes().utf8_lossy())
    }

    elapsed_ms = checkpoint().at - dusk.at
    expect read.contains(timed_out) and 10_000 <= elapsed_ms <= 11_000
    expect read.count(no_free_ledge) >= 10
  })
}

test "players who ask for ledges at once each get their own" with scenarios {
  with_ann_and_bo(() => {
    take_turns(["loud"], [])
    replies = simulate(only: [], () => tasks.map(["Ann", "Bo"], name => send(name, "ledges\n")))
    expect replies == [ledges_after_loud, no_free_ledge]
  })
}
