// Gathering a flock: arrivals, departures, `start`, `call` and `shoo`.
import tasks
import server/scenarios { close, wait }
import /src/main { with_server }
import /src/narration { help }
import ./clients { greeting, join, join_all, receive, send, wait_or_call, welcome }

test "those who wait see who arrives and who leaves" with scenarios {
  with_server(() => {
    expect receive("ann") == greeting
    expect send("ann", " ann\r\n")
      == "{welcome()}ann arrives. At the entrance: ann.\n{wait_or_call}"
    wait(5m)
    _ = join("bo")
    expect receive("ann").starts_with("bo arrives. At the entrance: ann, bo.\n")
    close("bo")
    expect receive("ann").starts_with("bo leaves. At the entrance: ann.\n")
  })
}

test "the fifth of seven who join at once begins a night, and the rest wait" with scenarios {
  with_server(() => {
    replies = simulate(only: [], () => tasks.map_index(7, i => join("bird{i}")))
    texts = List.filled_by(7, i => replies[i] + receive("bird{i}"))
    expect texts.count(text => text.contains("Dusk.")) == 5
    expect texts.count(text => text.contains("Your turn")) == 1
  })
}

test "players who all start and move at once get one night, and move in turn" with scenarios {
  with_server(() => {
    names = ["ann", "bo", "cy"]
    join_all(names)
    replies = simulate(only: [], () => tasks.map(names, name => send(name, "start\nrest\n")))
    texts = List.filled_by(3, i => replies[i] + receive(names[i]))
    expect texts.all(text => text.count("Dusk.") == 1)
    rested = texts.map(text => text.contains("You rest."))
    expect rested is [true, false, false] | [true, true, _]
  })
}

test "someone who is alone can call a wild bird, and shoo it" with scenarios {
  with_server(() => {
    expect join("Ann").ends_with("Ann arrives. At the entrance: Ann.\n{wait_or_call}")
    expect send("Ann", "shoo\n") == "There's no wild bird here.\n"
    expect send("Ann", "call owl\ncall bold shy\n") == "Type `call bold` or `call shy`.\n".repeat(2)
    expect send("Ann", "CALL\n").lines() == [
      "Bold-1 arrives. At the entrance: Ann, Bold-1.",
      "Type `start` to begin, or wait for more birds.",
    ]
    expect send("Ann", "shoo\n") == "Bold-1 leaves. At the entrance: Ann.\n{wait_or_call}"
    expect send("Ann", "start\n") == "You need at least one rival.\n"
  })
}

test "wild birds take the lowest free number and the next seat, until dusk" with scenarios {
  with_server(() => {
    _ = join("Ann")
    expect send("Ann", "call shy\ncall bold\ncall shy\nshoo\n")
      .contains("Shy-2 leaves. At the entrance: Ann, Shy-1, Bold-1.\n")
    _ = join("Bo")
    _ = receive("Ann")
    dusk = """
      Shy-2 arrives. At the entrance: Ann, Shy-1, Bold-1, Bo, Shy-2.
      Dusk. You're at the entrance, in the dark. The flock: Ann (A), Shy-1 (B), Bold-1 (C), Bo (D), Shy-2 (E).
      """
    expect send("Bo", "call shy\n") == "{dusk}\nRound 1 of 4. Waiting for Ann.\n"
    expect receive("Ann") == "{dusk}\nRound 1 of 4. Your turn, with a score of 0.\n"
    expect send("Ann", "call\nshoo\n") == "The night has already begun.\n".repeat(2)
    expect receive("Bo") == "" and send("Ann", "rest\n").starts_with("You rest.")
  })
}

test "after dusk, a call is refused or gets its hint, and costs no turn" with scenarios {
  with_server(rounds: 1, turn_time: 90s, () => {
    expect join("start")
      == "{greeting}{help()}A night has 1 round, and you have 90s for each turn.\n"
        + "start arrives. At the entrance: start.\n{wait_or_call}"
    expect send("start", "call shy\nstart\n").contains("The flock: start (A), Shy-1 (B).\n")
    expect send("start", "call shy\n") == "The night has already begun.\n"
    expect send("start", "call owl\n") == "Type `call bold` or `call shy`.\n"
    expect send("start", "rest\n").starts_with("You rest.")
  })
}

test "wild birds leave the entrance with the last person" with scenarios {
  with_server(() => {
    _ = send("Ann", "Ann\ncall\nquit\n")
    expect join("Bo").ends_with("Bo arrives. At the entrance: Bo.\n{wait_or_call}")
  })
}

test "of three who call at once, two get a wild bird, and all get one night" with scenarios {
  with_server(() => {
    names = ["Ann", "Bo", "Cy"]
    join_all(names)
    replies = simulate(only: [], () => tasks.map(names, name => send(name, "call\n")))
    texts = List.filled_by(3, i => replies[i] + receive(names[i]))
    expect texts.all(text => text.count("Cy (C), Bold-1 (D), Bold-2 (E).\n") == 1)
    expect texts.count(text => text.contains("The night has already begun.")) == 1
    expect join("Di").contains("Di arrives. At the entrance: Di.\n")
  })
}
