// Stopping the server.
import tasks
import server/scenarios { checkpoint, close, send_sigterm, write_bytes }
import /src/main { with_server }
import ./clients { begin_night, ending_of, filler, helps_held, join, read_to_end, receive, send }

const shutting_down = "The server is shutting down.\n"

type LastTurn = moves | finishes_a_move | quits | hangs_up | runs_out_of_time | never_ends
type Backlog = nothing | half_a_line | no_room_for_news | stuck_replies

// What a player types, without reading, to leave the connection in that state.
fn typed_for(backlog: Backlog) -> Text {
  match backlog {
    :nothing => ""
    :half_a_line => "he"
    :no_room_for_news => filler()
    :stuck_replies => "help\n".repeat(helps_held + 2)
  }
}

// Ends Bo's turn, and returns what he reads if he stays.
fn end_turn(how: LastTurn) -> Text? {
  match how {
    :moves => return read_to_end("Bo", "rest\n")
    :finishes_a_move => return read_to_end("Bo", "st\n")
    :runs_out_of_time | :never_ends => return read_to_end("Bo")
    :quits => _ = read_to_end("Bo", "quit\n")
    :hangs_up => close("Bo")
  }

  none
}

fn at<T>(time: MonotonicTime, act: fn() -> T) -> T {
  _ = tasks.sleep(time - Clock.monotonic())
  act()
}

test "a shutdown tells the players, and doesn't wait for them" with scenarios {
  with_server(() => {
    _ = join("ann")
    since = checkpoint()
    send_sigterm()
    expect since.exit_codes() == [0]
    elapsed_ms = checkpoint().at - since.at
    expect elapsed_ms < 1000
    expect receive("ann") == shutting_down
  })
}

test "a last move that's finished during a shutdown doesn't show the dawn to its mover alone"
    with scenarios {
  (before, pause, after) = each(("re", 500ms, "st\n"), ("", 5ms, "rest\n"))
  with_server(rounds: 1, () => {
    begin_night(["Ann", "Bo"])
    _ = send("Ann", "rest\n")
    _ = send("Bo", before)
    (_, to_bo) = tasks.all(send_sigterm, () => {
      _ = tasks.sleep(pause)
      read_to_end("Bo", after)
    })

    expect (read_to_end("Ann"), to_bo) == (shutting_down, shutting_down)
  })
}

// Bo has the last turn. Ann catches up half a second after the signal. Cy may send a line just
// after it, which has the server close that connection ahead of the others.
test "a night ends alike for all who stay, however and whenever its last turn meets a shutdown"
    with scenarios {
  (last_turn, backlog, by_cy) = (each(LastTurn.all), each(Backlog.all), each("", "chart\n"))
  signal_delay = each(-2s, -500ms, -5ms, -1ms, 0s, 1ms, 5ms, 500ms, 2s)  // after the turn's end
  with_server(rounds: 1, turn_time: 10s, () => {
    begin_night(["Ann", "Cy", "Bo"])
    for name in ["Ann", "Cy"] { _ = send(name, "rest\n") }
    turn_ends = Clock.monotonic() + (if last_turn is :runs_out_of_time { 10s } else { 5s })
    _ = send("Bo", if last_turn is :finishes_a_move { "re" } else { "" })
    _ = receive("Ann")
    _ = write_bytes("Ann", typed_for(backlog), 0s)
    (_, to_ann, to_cy, to_bo) = tasks.all(
      () => at(turn_ends + signal_delay, () => {
        since = checkpoint()
        send_sigterm()
        elapsed_ms = checkpoint().at - since.at
        expect since.exit_codes() == [0] and elapsed_ms <= 4000
      }),
      () => at(turn_ends + signal_delay + 500ms, () => read_to_end("Ann")),
      () => at(turn_ends + signal_delay + 50ms, () => read_to_end("Cy", by_cy)),
      () => at(turn_ends, () => end_turn(last_turn)),
    )

    ending = ending_of(to_cy)
    expect ending_of(to_ann) == ending
    if to_bo is some(text) { expect ending_of(text) == ending }
    if ending != shutting_down {
      expect ending.ends_with("\nNobody nested, so nobody wins.\n")
    }

    if signal_delay == 2s and last_turn is not :never_ends { expect ending != shutting_down }
  })
}

test "a night ends alike, in whatever order its last turn and a shutdown are handled"
    with scenarios {
  last_turn = each(LastTurn.moves, :quits, :hangs_up)
  with_server(rounds: 1, () => {
    begin_night(["Ann", "Cy", "Bo"])
    for name in ["Ann", "Cy"] { _ = send(name, "rest\n") }
    (_, to_bo) = simulate(only: [], () => tasks.all(send_sigterm, () => end_turn(last_turn)))
    ending = ending_of(read_to_end("Cy"))
    expect ending == shutting_down or ending.starts_with("Dawn.")
    expect ending_of(read_to_end("Ann")) == ending
    if to_bo is some(text) { expect ending_of(text) == ending }
  })
}
