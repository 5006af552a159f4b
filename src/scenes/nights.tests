// Nights among people: the order of turns, who hears what, and leaving.
import server/scenarios { close, write_bytes }
import /src/main { with_server }
import ./clients { begin_night, read_to_end, receive, rest_in_order, send }

test "a night is played until dawn, and then the connections close" with scenarios {
  with_server(() => {
    begin_night(["ann", "bo"])
    expect send("ann", "loud\n")
      .starts_with("Steps to the wall: north 1, east 2, south 2, west 9.\n")
    expect receive("bo").starts_with("You hear ann's loud click, right beside you.\n")
    _ = send("bo", "fly e s e4\nfly e5\n")
    _ = send("ann", "rest\nrest\n")
    _ = send("bo", "nest\nrest\n")
    reply = write_bytes("ann", "rest\nrest\n", 1s)
    expect reply.bytes().ends_with("bo (B): 2\nann (A): 0\nbo wins!\n") and reply.is_closed()
    expect write_bytes("bo", "", 1s).bytes().ends_with("bo wins!\n")
  })
}

test "the order of turns reverses each round" with scenarios {
  with_server(rounds: 3, () => {
    begin_night(["Ann", "Bo", "Cy"])
    expect rest_in_order(["Ann", "Bo", "Cy"])
      .ends_with("Round 2 of 3. Your turn, with a score of 0.\n")
    for name in ["Ann", "Bo"] {
      expect receive(name).ends_with("Round 2 of 3. Waiting for Cy.\n")
    }

    expect send("Ann", "rest\n") == "It isn't your turn.\n"
    expect rest_in_order(["Cy", "Bo", "Ann", "Ann", "Bo", "Cy"])
      .ends_with("Ann (A): 0\nBo (B): 0\nCy (C): 0\nNobody nested, so nobody wins.\n")
  })
}

test "the later seat wins a dead heat for a ledge in an even round" with scenarios {
  with_server(() => {
    begin_night(["Ann", "Bo"])
    _ = rest_in_order(["Ann", "Bo"])
    for name in ["Bo", "Ann"] { _ = send(name, "fly eeseee\n") }
    _ = send("Ann", "fly es\n")
    expect send("Bo", "fly es\n")
      .ends_with("You're on a free ledge worth 5.\nRound 4 of 4. Your turn, with a score of 0.\n")
    _ = send("Bo", "nest\n")
    expect receive("Ann")
      .ends_with("You're at Bo's nest.\nRound 4 of 4. Your turn, with a score of 0.\n")
    expect send("Ann", "nest\n") == "This ledge already has a nest. It's still your turn.\n"
    expect send("Ann", "rest\n").ends_with("Bo (B): 5\nAnn (A): 0\nBo wins!\n")
  })
}

test "the turn passes on when its player quits or is cut off" with scenarios {
  with_server(() => {
    begin_night(["ann", "bo", "cy"])
    reply = write_bytes("ann", "quit\nloud\n", 1s)
    expect reply.bytes() == "Goodbye.\n" and reply.is_closed()
    expect receive("cy") == "ann has left the cave.\nRound 1 of 4. Waiting for bo.\n"
    close("bo")
    expect receive("cy") == "bo has left the cave.\nRound 1 of 4. Your turn, with a score of 0.\n"
  })
}

test "a bird that quits between its two turns in a row is skipped" with scenarios {
  with_server(rounds: 3, () => {
    begin_night(["Ann", "Bo", "Cy"])
    _ = rest_in_order(["Ann", "Bo", "Cy"])
    _ = send("Cy", "quit\n")
    expect receive("Bo")
      .ends_with("Cy has left the cave.\nRound 2 of 3. Your turn, with a score of 0.\n")
    expect rest_in_order(["Bo", "Ann", "Ann", "Bo"]).contains("Dawn.")
  })
}

test "when the bird that would end a round has quit, the one before it begins the next"
    with scenarios {
  with_server(rounds: 3, () => {
    begin_night(["Ann", "Bo", "Cy"])
    _ = rest_in_order(["Ann", "Bo", "Cy", "Cy"])
    _ = send("Ann", "quit\n")
    expect rest_in_order(["Bo"]).ends_with("Round 3 of 3. Your turn, with a score of 0.\n")
    expect rest_in_order(["Bo", "Cy"]).contains("Dawn.")
  })
}

test "birds that have left keep their nests, and can share the win" with scenarios {
  with_server(rounds: 5, seed: 7, () => {
    begin_night(["Ann", "Bo", "Cy"])
    for name in ["Ann", "Bo", "Cy"] { _ = send(name, "fly sswsss\n") }
    _ = send("Cy", "fly sw\n")
    _ = send("Bo", "fly essss\n")
    _ = send("Ann", "fly e\nnest\n")
    _ = send("Bo", "nest\n")
    _ = send("Cy", "rest\n")
    for name in ["Ann", "Bo"] { _ = send(name, "quit\n") }
    expect read_to_end("Cy", "rest\nrest\n").lines().last_items(4)
      == ["Ann (A): 3", "Bo (B): 3", "Cy (C): 0", "Ann and Bo share the win!"]
  })
}

test "two nights don't hear each other, even if their players' names are the same" with scenarios {
  with_server(() => {
    begin_night(["ann", "bo"])
    _ = send("other ann", "ann\n")
    _ = send("other bo", "bo\nstart\n")
    _ = send("other ann", "loud\n")
    expect receive("other bo").contains("You hear ann's loud click")
    expect receive("ann") == "" and receive("bo") == ""
  })
}

// Ann flies 11 steps from the entrance and types `secret`. Bo follows for 6, and Cy stays behind.
// Returns all that Bo and Cy read after dusk.
fn read_by_rivals(night: Str, secret: Str) -> (Text, Text) {
  (ann, bo, cy) = ("{night} ann", "{night} bo", "{night} cy")
  _ = send(ann, "ann\n")
  _ = send(bo, "bo\n")
  _ = send(cy, "cy\nstart\n")
  _ = receive(bo)
  var to_bo = "", to_cy = ""
  _ = send(ann, "fly e s e4\n")
  to_bo.add(send(bo, "fly e s e4\n"))
  to_cy.add(send(cy, "rest\nrest\n"))
  to_bo.add(send(bo, "rest\n"))
  _ = send(ann, "fly e5\n{secret}\n")
  to_bo.add(send(bo, "rest\n"))
  to_cy.add(send(cy, "rest\n"))
  (to_bo, to_cy)
}

test "of two rivals, only the one in range can tell my click from a nest or a rest" with scenarios {
  with_server(() => {
    (bo_after_rest, cy_after_rest) = read_by_rivals("first", "rest")
    (bo_after_click, cy_after_click) = read_by_rivals("second", "soft")
    expect bo_after_click.contains("You hear ann's soft click, from the east.\n")
    expect cy_after_click == cy_after_rest and cy_after_rest.count("You rest.") == 3
    expect read_by_rivals("third", "chart\nfly e7\nnest") == (bo_after_rest, cy_after_rest)
  })
}
