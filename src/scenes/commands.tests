// Lines that can be typed at any time, and mistakes.
import server/scenarios { write_bytes }
import /src/main { with_server }
import /src/narration { help }
import ./clients { join, receive, send, wait_or_call }

test "chart, help and quit work at any time, and rivals learn only of a player's leaving"
    with scenarios {
  // What I've typed so far, what my chart then shows, and what Ann reads if I quit.
  (no_chart, gone) = ("The night hasn't begun yet.\n", "bo has left the cave.\n")
  (typed, chart, leaving) = each(
    ("", no_chart, ""),
    ("ann\n", no_chart, ""),
    ("bo\n", no_chart, "bo leaves. At the entrance: ann.\n{wait_or_call}"),
    ("bo\nstart\n", "  @\n", gone),
  )
  (line, answer) =
    each(("chart\n", Text(chart)), ("help\n", help()), ("quit\n", Text("Goodbye.\n")))
  spelling = each(Text(line), " {line.upper_ascii()}")
  with_server(() => {
    _ = join("ann")
    is_asked_name = send("me", typed).ends_with("What is your name?\n")
    _ = receive("ann")
    (reply, is_quit) = (write_bytes("me", spelling, 1s), line == "quit\n")
    prompt = if is_asked_name and not is_quit { "What is your name?\n" } else { "" }
    expect reply.bytes() == answer + prompt and reply.is_closed() == is_quit
    expect receive("ann") == if is_quit { leaving } else { "" }
  })
}

test "a night needs two players, and mistakes don't end a connection" with scenarios {
  with_server(() => {
    _ = join("ann")
    expect send("ann", "start\n") == "You need at least one rival.\n"
    expect send("ann", "loud\nchart\n") == "The night hasn't begun yet.\n".repeat(2)
    expect send("ann", "\nsing\n") == "That isn't a command. Type `help` for the list.\n"
    expect send("ann", "help\n") == help()
    _ = join("bo")
    expect send("bo", "start\nstart\n")
      .ends_with("Waiting for ann.\nThe night has already begun.\n")
    expect send("bo", "chart\n") == "  @\n"
  })
}

test "a line that's too long closes the connection" with scenarios {
  with_server(() => {
    _ = join("ann")
    reply = write_bytes("ann", "fly {"e".repeat(300)}\n", 1s)
    expect reply.bytes() == "That line is too long. Goodbye.\n" and reply.is_closed()
  })
}

test "a line may have 256 bytes, but not 257" with scenarios {
  with_server(() => {
    _ = join("Ann")
    expect send("Ann", "{"chart".pad_end(256)}\n") == "The night hasn't begun yet.\n"
    reply = write_bytes("Ann", "{"chart".pad_end(257)}\n", 1s)
    expect reply.bytes() == "That line is too long. Goodbye.\n" and reply.is_closed()
  })
}
