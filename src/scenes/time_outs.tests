// Turns that run out.
import server/scenarios { checkpoint, wait, write_bytes, write_bytes_until }
import /src/main { with_server }
import ./clients { begin_night, read_to_end, receive, rest_in_order, send }

test "a silent player's turn passes after a minute, and the third miss ends the connection"
    with scenarios {
  with_server(() => {
    begin_night(["ann", "bo"])
    wait(55s)
    expect receive("bo") == ""
    wait(6s)
    expect receive("bo") == "Round 1 of 4. Your turn, with a score of 0.\n"
    expect receive("ann") == "You ran out of time, so you rest.\nRound 1 of 4. Waiting for bo.\n"
    expect send("bo", "rest\nrest\n").count("You rest.") == 2
    wait(62s)
    expect receive("bo") == "Round 3 of 4. Waiting for ann.\n"
    wait(61s)
    expect receive("bo") == "ann has left the cave.\nRound 3 of 4. Your turn, with a score of 0.\n"

    reply = write_bytes("ann", "", 1s)
    expect reply.bytes().ends_with("You've missed 3 turns in a row. Goodbye.\n")
      and reply.is_closed()
    expect send("bo", "rest\nrest\n").contains("Dawn.")
  })
}

test "each of two turns in a row has the full time, and is a miss of its own" with scenarios {
  with_server(rounds: 6, turn_time: 10s, () => {
    begin_night(["Ann", "Bo"])
    _ = rest_in_order(["Ann"])
    for _ in 0..2 {
      wait(8s)
      expect not rest_in_order(["Bo"]).contains("You ran out of time")
    }

    _ = rest_in_order(["Ann", "Ann"])
    wait(11s)
    expect receive("Ann") == "Round 4 of 6. Waiting for Bo.\n"
    wait(11s)
    expect receive("Ann") == "Round 4 of 6. Your turn, with a score of 0.\n"
    _ = rest_in_order(["Ann", "Ann"])
    to_bo = read_to_end("Bo")
    expect to_bo.count("You ran out of time, so you rest.\n") == 2
    expect to_bo.ends_with(
      "Round 5 of 6. Your turn, with a score of 0.\nYou've missed 3 turns in a row. Goodbye.\n"
    )
    expect receive("Ann") == "Bo has left the cave.\nRound 6 of 6. Your turn, with a score of 0.\n"
    expect rest_in_order(["Ann"]).contains("Dawn.")
  })
}

test "a player who keeps typing, but never makes a move, still runs out of time" with scenarios {
  with_server(() => {
    begin_night(["ann", "bo"])
    dusk = checkpoint()
    for _ in 0..6 {
      expect send("ann", "nest\nchart\nfly e7\nhelp\nstart\n").starts_with("There's no ledge here.")
      expect receive("bo") == ""
      wait(9s)
    }

    expect receive("bo") == "Round 1 of 4. Your turn, with a score of 0.\n"
    elapsed_ms = checkpoint().at - dusk.at
    expect elapsed_ms <= 61_000
  })
}

test "a night in which nobody moves still ends, and closes every connection" with scenarios {
  with_server(() => {
    names = ["ann", "bo", "cy", "di"]
    begin_night(names)
    wait(13m)
    for name in names {
      reply = write_bytes(name, "", 1s)
      expect reply.bytes().ends_with("You've missed 3 turns in a row. Goodbye.\n")
        and reply.is_closed()
    }
  })
}

type Millis = Int where 0 <= it < 1000

// Work takes no time here. On a real server, a prompt takes a while to reach its player, and a
// crowd's late turns take a while to end, so each end of the second needs room to spare.
test "whenever a turn begins, it runs out well inside the second after its time" (
  start: Millis,
  extra: Millis,
) with scenarios {
  turn_time = 1s + Duration.from_ms(extra)
  with_server(turn_time: turn_time, () => {
    _ = send("Ann", "Ann\ncall\n")
    wait(Duration.from_ms(start))
    _ = write_bytes_until("Ann", "start\n", 1s, so_far => so_far.bytes().contains("Your turn"))
    for _ in 0..3 {
      prompted = checkpoint().at
      reply = write_bytes_until("Ann", "", 5s, so_far => so_far.bytes().contains("You"))
      if reply.is_closed() { wait(100ms) }  // Every other read returns that long after its text.
      overrun_ms = checkpoint().at - prompted - turn_time.ms()
      expect 100 <= overrun_ms <= 400
    }
  })
}
