// These tests run the real main on a simulated network and clock.
import tasks
import server/scenarios { checkpoint, close, send_sigterm, wait, write_bytes, write_bytes_until }
import ./dawns { listed_moves, listed_points }
import ./scenes/clients {
  begin_night, ending_of, filler, gather, helps_held, join, join_all, read_to_end, receive,
  rest_in_order, send,
}

pub fn with_server(rounds: Int = 4, turn_time: Duration = 60s, seed: Int = 3, scenario: fn()) {
  scenarios.run(
    main,
    settings: [
      "--listen",
      "127.0.0.1:8090",
      "--rounds",
      "{rounds}",
      "--turn-time",
      "{turn_time}",
      "--seed",
      "{seed}",
    ],
    scenario,
  )
}

test "a shutdown tells the players, and doesn't wait for them" with scenarios {
  with_server(() => {
    _ = join("ann")
    since = checkpoint()
    send_sigterm()
    expect since.exit_codes() == [0]
    elapsed_ms = checkpoint().at - since.at
    expect elapsed_ms < 1000
    expect receive("ann") == "The server is shutting down.\n"
  })
}

const shutting_down = "The server is shutting down.\n"

test "a last move that's finished during a shutdown doesn't show the dawn to its mover alone"
    with scenarios {
  (before, pause, after) = each(("re", 500ms, "st\n"), ("", 5ms, "rest\n"))
  with_server(rounds: 1, () => {
    begin_night(["Ann", "Bo"])
    _ = send("Ann", "rest\n")
    _ = send("Bo", before)
    (_, to_bo) = tasks.all(send_sigterm, () => {
      _ = tasks.sleep(pause)
      read_to_end("Bo", after)
    })

    expect (read_to_end("Ann"), to_bo) == (shutting_down, shutting_down)
  })
}

type LastTurn = moves | finishes_a_move | quits | hangs_up | runs_out_of_time | never_ends
type Backlog = nothing | half_a_line | no_room_for_news | stuck_replies

// What a player types, without reading, to leave the connection in that state.
fn typed_for(backlog: Backlog) -> Text {
  match backlog {
    :nothing => ""
    :half_a_line => "he"
    :no_room_for_news => filler()
    :stuck_replies => "help\n".repeat(helps_held + 2)
  }
}

// Ends Bo's turn, and returns what he reads if he stays.
fn end_turn(how: LastTurn) -> Text? {
  match how {
    :moves => return read_to_end("Bo", "rest\n")
    :finishes_a_move => return read_to_end("Bo", "st\n")
    :runs_out_of_time | :never_ends => return read_to_end("Bo")
    :quits => _ = read_to_end("Bo", "quit\n")
    :hangs_up => close("Bo")
  }

  none
}

fn at<T>(time: MonotonicTime, act: fn() -> T) -> T {
  _ = tasks.sleep(time - Clock.monotonic())
  act()
}

// Bo has the last turn. Ann catches up half a second after the signal. Cy may send a line just
// after it, which has the server close that connection ahead of the others.
test "a night ends alike for all who stay, however and whenever its last turn meets a shutdown"
    with scenarios {
  (last_turn, backlog, by_cy) = (each(LastTurn.all), each(Backlog.all), each("", "chart\n"))
  signal_delay = each(-2s, -500ms, -5ms, -1ms, 0s, 1ms, 5ms, 500ms, 2s)  // after the turn's end
  with_server(rounds: 1, turn_time: 10s, () => {
    begin_night(["Ann", "Cy", "Bo"])
    for name in ["Ann", "Cy"] { _ = send(name, "rest\n") }
    turn_ends = Clock.monotonic() + (if last_turn is :runs_out_of_time { 10s } else { 5s })
    _ = send("Bo", if last_turn is :finishes_a_move { "re" } else { "" })
    _ = receive("Ann")
    _ = write_bytes("Ann", typed_for(backlog), 0s)
    (_, to_ann, to_cy, to_bo) = tasks.all(
      () => at(turn_ends + signal_delay, () => {
        since = checkpoint()
        send_sigterm()
        elapsed_ms = checkpoint().at - since.at
        expect since.exit_codes() == [0] and elapsed_ms <= 4000
      }),
      () => at(turn_ends + signal_delay + 500ms, () => read_to_end("Ann")),
      () => at(turn_ends + signal_delay + 50ms, () => read_to_end("Cy", by_cy)),
      () => at(turn_ends, () => end_turn(last_turn)),
    )

    ending = ending_of(to_cy)
    expect ending_of(to_ann) == ending
    if to_bo is some(text) { expect ending_of(text) == ending }
    if ending != shutting_down {
      expect ending.ends_with("\nNobody nested, so nobody wins.\n")
    }

    if signal_delay == 2s and last_turn is not :never_ends { expect ending != shutting_down }
  })
}

test "a night ends alike, in whatever order its last turn and a shutdown are handled"
    with scenarios {
  last_turn = each(LastTurn.moves, :quits, :hangs_up)
  with_server(rounds: 1, () => {
    begin_night(["Ann", "Cy", "Bo"])
    for name in ["Ann", "Cy"] { _ = send(name, "rest\n") }
    (_, to_bo) = simulate(only: [], () => tasks.all(send_sigterm, () => end_turn(last_turn)))
    ending = ending_of(read_to_end("Cy"))
    expect ending == shutting_down or ending.starts_with("Dawn.")
    expect ending_of(read_to_end("Ann")) == ending
    if to_bo is some(text) { expect ending_of(text) == ending }
  })
}

test "a wild bird in the first seat moves at dusk" with scenarios {
  with_server(rounds: 24, () => {
    _ = send("Ann", "Ann\ncall\n")
    _ = join("Bo")
    _ = send("Ann", "quit\n")
    _ = receive("Bo")
    expect send("Bo", "start\n").lines() == [
      "Dusk. You're at the entrance, in the dark. The flock: Bold-1 (A), Bo (B).",
      "Round 1 of 24. Waiting for Bold-1.",
      "You hear Bold-1's loud click, right beside you.",
      "Round 1 of 24. Your turn, with a score of 0.",
    ]
  })
}

test "a wild bird moves at once when a person quits or runs out of time" with scenarios {
  with_server(rounds: 6, turn_time: 10s, () => {
    _ = send("Ann", "Ann\ncall\n")
    _ = send("Bo", "Bo\nstart\n")
    _ = send("Ann", "quit\n")
    expect receive("Bo").lines() == [
      "Ann has left the cave.",
      "Round 1 of 6. Waiting for Bold-1.",
      "You hear Bold-1's loud click, right beside you.",
      "Round 1 of 6. Your turn, with a score of 0.",
    ]
    wait(22s)
    expect receive("Bo")
        .lines()
        .filter(line => not line.starts_with("You hear") and not line.starts_with(" "))
      == [
        "You ran out of time, so you rest.",
        "Round 2 of 6. Your turn, with a score of 0.",
        "You ran out of time, so you rest.",
        "Round 2 of 6. Waiting for Bold-1.",
        "Round 3 of 6. Waiting for Bold-1.",
        "Round 3 of 6. Your turn, with a score of 0.",
      ]
    expect read_to_end("Bo") == "You've missed 3 turns in a row. Goodbye.\n"
  })
}

test "wild birds' moves are listed between the cave and the standings" with scenarios {
  with_server(rounds: 1, () => {
    text = read_to_end("Ann", "Ann\ncall\ncall shy\nstart\nrest\n")
    expect text.contains(
      "Round 1 of 1. Waiting for Bold-1.\nRound 1 of 1. Waiting for Shy-1.\nDawn."
    )
    ending = text.lines().last_items(7)
    expect ending[0].ends_with("##")
      and ending[1..] == [
        "Bold-1 played: rest.",
        "Shy-1 played: rest.",
        "Ann (A): 0",
        "Bold-1 (B): 0",
        "Shy-1 (C): 0",
        "Nobody nested, so nobody wins.",
      ]
  })
}

test "four shy birds go their own ways, each scores, and a seed repeats their night"
    with scenarios {
  with_server(rounds: 24, seed: 1, () => {
    typed = "Ann\n{"call shy\n".repeat(4)}{"rest\n".repeat(24)}"
    (night, names) = (read_to_end("first", typed), ["Shy-1", "Shy-2", "Shy-3", "Shy-4"])

    // There are three ways out, so two birds share a tunnel as far as its first ledge.
    for (moves, openings) in [(2, 3), (6, 4)] {
      expect Set.of(names.map(name => listed_moves(night, name)[..moves].join(", "))).size
        == openings
    }

    expect names.all(name => listed_points(night, name) > 0)
    expect read_to_end("second", typed) == night
  })
}

fn from_dusk(text: Str) -> Text { text.cut_text("Dusk.").1 else panic("dusk didn't fall") }

test "a night with wild birds repeats, and reads the same if people type their moves"
    with scenarios {
  set_time_limit(120s)
  with_server(rounds: 24, () => {
    typed = "Ann\ncall\ncall shy\nstart\n{"rest\n".repeat(24)}"
    first = read_to_end("first", typed)
    (bold, shy) = (listed_moves(first, "Bold-1"), listed_moves(first, "Shy-1"))
    expect bold.size == 24 and bold.has("loud") and not bold.has("soft")
    expect shy.size == 24 and shy.has("soft") and not shy.has("loud")
    expect read_to_end("second", typed) == first

    join_all(["Ann", "Bo", "Cy"])
    var to_ann = send("Ann", "start\n")
    for round in 0..24 {
      turns: List<(Text, Text)> = [("Ann", "rest"), ("Bo", bold[round]), ("Cy", shy[round])]
      for (name, move) in if round % 2 == 0 { turns } else { turns.reversed() } {
        reply = send(name, "{move}\n")
        expect not reply.contains("your turn.")
        if name == "Ann" { to_ann.add(reply) }
      }
    }

    renamed = from_dusk(first).replace("Bold-1", "Bo").replace("Shy-1", "Cy")
    expect from_dusk(to_ann).lines()
      == renamed.lines().filter(line => not line.contains(" played: "))
  })
}

const no_free_ledge = "There's no free ledge on your chart.\n"
const ledges_warning = "It goes by your chart alone, so a rival may already have nested on one.\n"

// Ann and Bo begin a night of 24 rounds in the cave of seed 7.
fn with_ann_and_bo(scenario: fn()) {
  with_server(rounds: 24, seed: 7, () => {
    begin_night(["Ann", "Bo"])
    scenario()
  })
}

// Each makes these moves as its turns come, so Ann's last move is the last of all.
fn take_turns(ann_moves: [Str], bo_moves: [Str]) {
  for round, move in ann_moves {
    if round % 2 == 1 {
      for bo_move in bo_moves[round - 1..round + 1] { _ = send("Bo", "{bo_move}\n") }
    }

    expect not send("Ann", "{move}\n").contains("your turn.")
  }

  _ = receive("Bo")
}

test "ledges can be a name, has nothing to list before a bird has looked, and costs no turn"
    with scenarios {
  with_server(rounds: 24, seed: 7, () => {
    expect join("ledges").contains("ledges arrives. At the entrance: ledges.\n")
    expect send("ledges", "quit\n") == "Goodbye.\n"
    expect join("Ann")
      .contains("with a route to each. It costs no turn.\n{ledges_warning}At any time")
    expect send("Ann", "ledges\n") == "The night hasn't begun yet.\n"
    _ = send("Bo", "Bo\nstart\n")
    _ = receive("Ann")
    expect send("Ann", "LEDGES\n") == no_free_ledge
    expect send("Ann", "ledges all\n") == "That isn't a command. Type `help` for the list.\n"
    expect receive("Bo") == ""
    expect send("Ann", "rest\n") == "You rest.\n  @\nRound 1 of 24. Waiting for Bo.\n"
  })
}

const ledges_after_loud = """
  Worth ? (6 west, 1 north), 7 steps: fly wwwwww, fly n.
  Worth ? (5 south), 7 steps: fly sswsss, fly e.
  Worth ? (7 east, 1 north), 8 steps: fly eeenee, fly ee.
  Worth ? (2 west, 6 south), 8 steps: fly sswsss, fly sw.
  Worth ? (9 west, 1 south), 10 steps: fly wwwwww, fly wwws.
  Worth ? (10 east, 1 north), 11 steps: fly eeenee, fly eeeee.
  Worth ? (9 south), 11 steps: fly sswsss, fly essss.

  """

test "ledges works on a rival's turn, and the rival learns nothing from it" with scenarios {
  with_ann_and_bo(() => {
    take_turns(["loud"], [])
    expect send("Ann", "ledges\n") == ledges_after_loud
    expect receive("Bo") == ""
    expect send("Bo", "ledges\n") == no_free_ledge
  })
}

test "ledges begins with the one that I'm on until I nest, and its route can be flown"
    with scenarios {
  others = """
    Worth 5 (2 west, 1 south), 3 steps: fly sww.
    Worth 3 (4 south), 4 steps: fly ssss.
    Worth ? (6 west, 6 north), 12 steps: fly wnnnnn, fly wwwwwn.
    Worth ? (7 east, 6 north), 15 steps: fly wnnnnn, fly eeeene, fly eee.
    Worth ? (9 west, 4 north), 15 steps: fly wnnnnn, fly wwwwww, fly wws.
    Worth ? (10 east, 6 north), 18 steps: fly wnnnnn, fly eeeene, fly eeeeee.

    """
  with_ann_and_bo(() => {
    take_turns(["loud", "fly sswsss", "soft", "fly e"], ["rest"; 4])
    expect send("Ann", "ledges\n") == "Worth 3 (here).\n{others}"
    _ = send("Ann", "nest\n")
    expect send("Ann", "ledges\n") == others
    _ = rest_in_order(["Bo", "Bo"])
    _ = receive("Ann")
    reply = send("Ann", "fly sww\n")
    expect reply.starts_with("You fly 3 steps.\n")
    expect reply.ends_with(
      "You're on a free ledge worth 5.\nRound 7 of 24. Your turn, with a score of 3.\n"
    )
  })
}

test "ledges gives the worths that a soft click found" with scenarios {
  with_ann_and_bo(() => {
    take_turns(["fly sswsss", "soft"], ["rest"; 2])
    expect send("Ann", "ledges\n").lines() == [
      "Worth 3 (1 east), 1 step: fly e.",
      "Worth 5 (1 west, 1 south), 2 steps: fly sw.",
      "Worth 3 (1 east, 4 south), 5 steps: fly essss.",
    ]
  })
}

test "ledges leaves out a rival's nest that I've found" with scenarios {
  with_ann_and_bo(() => {
    take_turns(["fly sswsss", "rest", "rest", "soft"], ["fly sswsss", "fly e", "nest", "rest"])
    expect send("Ann", "ledges\n").lines() == [
      "Worth 5 (1 west, 1 south), 2 steps: fly sw.",
      "Worth 3 (1 east, 4 south), 5 steps: fly essss.",
    ]
  })
}

test "ledges doesn't give away a rival's nest that I haven't found" with scenarios {
  with_ann_and_bo(() => {
    take_turns(["loud", "rest", "rest", "rest"], ["fly sswsss", "fly e", "nest", "rest"])
    expect send("Ann", "ledges\n") == ledges_after_loud
    _ = send("Ann", "rest\n")
    expect receive("Bo").starts_with("You're at Bo's nest.\n")
  })
}

test "the help warns that a listed ledge may be taken, and it's listed until I find the nest"
    with scenarios {
  with_ann_and_bo(() => {
    take_turns(["fly sswsss", "soft", "rest"], ["fly sswsss", "fly e"])
    for move in ["nest", "rest"] { _ = send("Bo", "{move}\n") }
    _ = receive("Ann")
    expect send("Ann", "ledges\n").lines() == [
      "Worth 3 (1 east), 1 step: fly e.",
      "Worth 5 (1 west, 1 south), 2 steps: fly sw.",
      "Worth 3 (1 east, 4 south), 5 steps: fly essss.",
    ]
    expect send("Ann", "fly e\n").contains("You're at Bo's nest.\n")
    expect send("Ann", "ledges\n").lines()
      == ["Worth 5 (2 west, 1 south), 3 steps: fly sww.", "Worth 3 (4 south), 4 steps: fly ssss."]
    expect send("Ann", "help\n").contains("\n{ledges_warning}At any time")
  })
}

test "ledges has no route to a ledge that I've only overheard" with scenarios {
  with_ann_and_bo(() => {
    take_turns(["rest", "rest"], ["fly sswsss", "soft"])
    expect send("Ann", "ledges\n").lines()
      == ["Worth ? (5 south), no route.", "Worth ? (2 west, 6 south), no route."]
  })
}

test "asking for ledges once a second buys no time" with scenarios {
  with_server(rounds: 24, turn_time: 10s, seed: 7, () => {
    gather(["Ann", "Bo"])
    (dusk, timed_out) = (checkpoint(), "You ran out of time, so you rest.\n")
    var read = send("Ann", "start\n")
    for _ in 0..11 {
      if read.contains(timed_out) { break }
      reply = write_bytes_until("Ann", "ledges\n", 1s, so_far => so_far.bytes().contains(timed_out))
      read.add(reply.bytes().utf8_lossy())
    }

    elapsed_ms = checkpoint().at - dusk.at
    expect read.contains(timed_out) and 10_000 <= elapsed_ms <= 11_000
    expect read.count(no_free_ledge) >= 10
  })
}

test "players who ask for ledges at once each get their own" with scenarios {
  with_ann_and_bo(() => {
    take_turns(["loud"], [])
    replies = simulate(only: [], () => tasks.map(["Ann", "Bo"], name => send(name, "ledges\n")))
    expect replies == [ledges_after_loud, no_free_ledge]
  })
}
