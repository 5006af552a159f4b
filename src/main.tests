// These tests run the real main on a simulated network and clock.
import tasks
import server/scenarios { checkpoint, close, send_sigterm, wait, write_bytes }

const greeting = "Clicks in the Cave. What is your name?\n"

fn with_server(scenario: fn()) {
  scenarios.run(main, settings: ["--listen", "127.0.0.1:8090"], scenario)
}

// Sends text on the named connection, which stays open, and returns what arrives within a second.
fn send(connection: Str, text: Str) -> Text {
  write_bytes(connection, text, 1s).bytes().utf8_lossy()
}

fn receive(connection: Str) -> Text { send(connection, "") }

fn join(name: Str) -> Text { send(name, "{name}\n") }

test "those who wait see who arrives and who leaves" with scenarios {
  with_server(() => {
    expect receive("ann") == greeting
    expect send("ann", " ann\r\n").starts_with("ann arrives. At the entrance: ann.\n")
    wait(5m)
    _ = join("bo")
    expect receive("ann").starts_with("bo arrives. At the entrance: ann, bo.\n")
    close("bo")
    expect receive("ann").starts_with("bo leaves. At the entrance: ann.\n")
  })
}

test "a name that's taken is asked for again" with scenarios {
  with_server(() => {
    _ = join("ann")
    expect join("ANN") == "{greeting}That name is taken. What is your name?\n"
    expect send("ANN", "bo\n").starts_with("bo arrives.")
  })
}

test "a line that isn't a name closes the connection" with scenarios {
  with_server(() => {
    reply = write_bytes("a", "ann wins\nann\n", 1s)
    expect reply.bytes() == "{greeting}A name is 1 to 16 plain letters or digits. Goodbye.\n"
    expect reply.is_closed()
  })
}

test "only one of several who ask for a name at once gets it" with scenarios {
  with_server(() => {
    replies = simulate(only: [], () => tasks.map_index(3, i => send("client-{i}", "ann\n")))
    expect replies.count(reply => reply.contains("ann arrives")) == 1
    expect replies.count(reply => reply.contains("That name is taken")) == 2
  })
}

test "a shutdown tells the players, and doesn't wait for them" with scenarios {
  with_server(() => {
    _ = join("ann")
    since = checkpoint()
    send_sigterm()
    expect since.exit_codes() == [0]
    elapsed_ms = checkpoint().at - since.at
    expect elapsed_ms < 1000
    expect receive("ann") == "The server is shutting down.\n"
  })
}
