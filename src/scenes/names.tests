// The prompt for a name.
import tasks
import server/scenarios { wait, write_bytes }
import /src/main { with_server }
import ./clients { greeting, join, join_all, receive, send, welcome }

test "a name that's taken is asked for again" with scenarios {
  with_server(() => {
    _ = join("ann")
    expect join("ANN") == "{greeting}That name is taken. What is your name?\n"
    expect send("ANN", "bo\n").starts_with("{welcome()}bo arrives.")
  })
}

test "a player can't be called Nobody" with scenarios {
  with_server(() => {
    _ = join("ann")
    expect join("NOBODY") == "{greeting}That name is taken. What is your name?\n"
    expect receive("ann") == ""
    expect send("NOBODY", "Nobody2\n").contains("Nobody2 arrives. At the entrance: ann, Nobody2.\n")
  })
}

test "only one of several who ask for a name at once gets it" with scenarios {
  with_server(() => {
    replies = simulate(only: [], () => tasks.map_index(3, i => send("client-{i}", "ann\n")))
    expect replies.count(reply => reply.contains("ann arrives")) == 1
    expect replies.count(reply => reply.contains("That name is taken")) == 2
  })
}

test "a line that isn't a name closes the connection" with scenarios {
  line = each("ann wins", "")
  with_server(() => {
    reply = write_bytes("a", "{line}\nann\n", 1s)
    expect reply.bytes() == "{greeting}A name is 1 to 16 plain letters or digits. Goodbye.\n"
    expect reply.is_closed()
  })
}

test "a person can be called call or shoo, but not Bold-1" with scenarios {
  with_server(() => {
    expect join("Bold-1") == "{greeting}A name is 1 to 16 plain letters or digits. Goodbye.\n"
    _ = join("shoo")
    expect join("call").contains("call arrives. At the entrance: shoo, call.\n")
  })
}

test "typing quit in place of a name doesn't begin a night for four who are waiting"
    with scenarios {
  with_server(() => {
    join_all(["ann", "bo", "cy", "di"])
    _ = send("visitor", "quit\n")
    expect receive("di") == ""
  })
}

test "a minute's silence at the name prompt ends the connection" with scenarios {
  with_server(() => {
    expect receive("ann") == greeting
    wait(58s)
    expect not write_bytes("ann", "", 1s).is_closed()
    wait(2s)
    reply = write_bytes("ann", "", 1s)
    expect reply.bytes() == "You were silent for too long. Goodbye.\n" and reply.is_closed()
  })
}
