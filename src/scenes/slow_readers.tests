// Players who fall behind, or stop reading.
import server/scenarios { checkpoint, close, wait, write_bytes, write_bytes_until }
import /src/main { with_server }
import /src/narration { help }
import ./clients {
  begin_night, ending_of, filler, gather, helps_held, join_all, read_to_end, receive, send,
  wait_or_call,
}

fn strangers_come_and_go(count: Int) {
  for _ in 0..count {
    _ = read_to_end("stranger", "AStrangerPassing\nquit\n")
    close("stranger")
  }
}

// Strangers come and go until `reader`, who is waiting too, has read this much of them.
fn crowd_the_entrance(reader: Str, size: Size) -> Text {
  var bulletins = ""
  while bulletins.size < size {
    strangers_come_and_go(20)
    bulletins.add(receive(reader))
  }

  bulletins
}

test "a player who pauses, but is under 64 KB behind, stays and misses nothing" with scenarios {
  unread = each(0, helps_held, helps_held + 2, 150, 500)
  with_server(() => {
    gather(["ann", "bo"])
    _ = write_bytes("ann", "help\n".repeat(unread), 0s)
    bulletins = crowd_the_entrance("bo", 56 << 10)
    wait(45s)
    read = receive("ann")
    expect read.count(help()) == unread and read.replace(help(), "") == bulletins
    expect send("bo", "start\n").ends_with("Waiting for ann.\n")
  })
}

test "a player who reads nothing for a minute, with replies waiting, leaves" with scenarios {
  with_server(() => {
    join_all(["ann", "bo"])
    _ = write_bytes("ann", "help\n".repeat(500), 0s)
    wait(58s)
    expect receive("bo") == ""
    wait(3s)
    expect receive("bo") == "ann leaves. At the entrance: bo.\n{wait_or_call}"
  })
}

test "a player who has read nothing for a minute of a flood isn't given a seat" with scenarios {
  with_server(() => {
    join_all(["ann", "bo"])
    _ = write_bytes("ann", "help\n".repeat(500), 0s)
    _ = crowd_the_entrance("bo", 65 << 10)
    wait(1m)
    expect send("bo", "start\n").ends_with("You need at least one rival.\n")
  })
}

// These leave the server waiting for a line, or stuck in a reply, in a bulletin or in the goodbye.
test "a player who will be told nothing more leaves, wherever the connection is stuck"
    with scenarios {
  lines = each("", filler(), "help\n".repeat(helps_held + 2), "help\n".repeat(500))
  ending = each("", "he", "quit\n", "quit\nhe")
  with_server(() => {
    gather(["ann", "bo"])
    _ = write_bytes("ann", lines + ending, 0s)
    is_quit_read = ending.starts_with("quit") and lines.count("help") <= helps_held
    bulletins = crowd_the_entrance("bo", if is_quit_read { 0 } else { 130 << 10 })
    wait(if is_quit_read { 2s } else { 1m })
    expect (bulletins + receive("bo")).count("ann leaves.") == 1
    expect send("new ann", "ann\n").contains("ann arrives. At the entrance: bo, ann.\n")
  })
}

test "a player who floods the server and reads nothing doesn't hold up a rival" with scenarios {
  with_server(() => {
    begin_night(["ann", "bo"])

    // The replies are far more than the 64 KB that a connection holds, so the server's sends wait.
    expect write_bytes("bo", "help\n".repeat(500), 0s).bytes().size < 64 << 10
    expect send("ann", "soft\n").starts_with("Steps to the wall")
    wait(62s)
    expect receive("ann").contains("Round 2 of 4. Your turn")
  })
}

test "a turn doesn't wait for its player to read through a flood" with scenarios {
  with_server(rounds: 24, turn_time: 5s, () => {
    join_all(["Ann", "Mal"])
    expect send("Mal", "{"call\nshoo\n".repeat(5000)}start\n")
      .ends_with("Round 1 of 24. Waiting for Ann.\n")
    dusk = checkpoint()
    reply = write_bytes_until("Mal", "", 10s, so_far => so_far.bytes().ends_with("\n"))
    elapsed_ms = checkpoint().at - dusk.at
    expect reply.bytes() == "Round 1 of 24. Your turn, with a score of 0.\n"
    expect 5000 <= elapsed_ms <= 6000
  })
}

test "the turn passes on when its player quits with replies still unread" with scenarios {
  with_server(() => {
    begin_night(["ann", "bo"])
    _ = write_bytes("ann", "{filler()}quit\n", 0s)
    wait(2s)
    expect receive("bo") == "ann has left the cave.\nRound 1 of 4. Your turn, with a score of 0.\n"
  })
}

// The server is stuck in the last reply to `help` when dawn comes.
test "a dawn that's waiting for me isn't lost to a line that's too long" with scenarios {
  with_server(rounds: 1, () => {
    begin_night(["Ann", "Bo"])
    _ = send("Ann", "rest\n")
    _ = write_bytes("Ann", "help\n".repeat(helps_held + 1) + "e".repeat(300), 0s)
    dawn = ending_of(read_to_end("Bo", "rest\n"))
    expect dawn.starts_with("Dawn.") and ending_of(read_to_end("Ann")) == dawn
  })
}

// A count of events, from a few to several times the 64 KB of bulletins that a connection holds.
table Crowding | count: Int {
  slight       | 2
  heavy        | 300
  flood        | 1000
}

type MyLine = help | chart | call_and_shoo

type AtTheEntrance =
  | mal_calls_and_shoos(Crowding)
  | strangers_come_and_go(Crowding)
  | i_type(MyLine)
  | i_read
  | i_pause

const start_or_wait = "Type `start` to begin, or wait for more birds.\n"

// What Ann and Mal read when a third bird arrives and leaves.
fn visit_by(name: Str) -> Text {
  "{name} arrives. At the entrance: Ann, Mal, {name}.\n{start_or_wait}"
    + "{name} leaves. At the entrance: Ann, Mal.\n{start_or_wait}"
}

// Takes a step. Returns what Ann reads in it, and what she's owed for it if she's spared nothing.
fn at_the_entrance(step: AtTheEntrance) -> (Text, Text) {
  match step {
    :mal_calls_and_shoos(crowding) => {
      bulletins = visit_by("Bold-1").repeat(crowding.count)
      expect send("Mal", "call\nshoo\n".repeat(crowding.count)).ends_with(bulletins)
      ("", bulletins)
    }
    :strangers_come_and_go(crowding) => {
      strangers_come_and_go(crowding.count / 2)
      ("", visit_by("AStrangerPassing").repeat(crowding.count / 2))
    }
    :i_type(:help) => (send("Ann", "help\n"), help())
    :i_type(:chart) => (send("Ann", "chart\n"), "The night hasn't begun yet.\n")
    :i_type(:call_and_shoo) => (send("Ann", "call shy\nshoo\n"), visit_by("Shy-1"))
    :i_read => (receive("Ann"), "")
    :i_pause => {
      wait(5s)
      ("", "")
    }
  }
}

fn without_bulletins(text: Str) -> List<Text> {
  text.lines().filter_map(line => {
    is_bulletin =
      ["Bold-1 ", "AStrangerPassing ", "Type `start`"].any(start => line.starts_with(start))
    if is_bulletin { none } else { some(copy line) }
  })
}

fn last_list(text: Str) -> Text? {
  text.lines()
    .filter_map(line => line.cut_text("At the entrance: ").1)
    .last()
    .map(list => copy list)
}

test "whatever others do at the entrance, I keep my place, and lose nothing but old news" (
  steps: [AtTheEntrance; 4],
  is_started_at_once: Bool,
) with scenarios {
  set_time_limit(120s)
  with_server(() => {
    gather(["Ann", "Mal"])
    var read = "", owed = ""
    for step in steps {
      (read_now, owed_now) = at_the_entrance(step)
      read.add(read_now)
      owed.add(owed_now)
    }

    if not is_started_at_once {
      read.add(receive("Ann") + receive("Ann"))
      expect send("newcomer", "Ann\n").contains("That name is taken.")
    }

    _ = send("Mal", "start\n")
    (before, night) = (read + receive("Ann")).cut_text("Dusk.")
    expect night is some(text)
      and text.lines() == [
        " You're at the entrance, in the dark. The flock: Ann (A), Mal (B).",
        "Round 1 of 4. Your turn, with a score of 0.",
      ]
    expect is_started_at_once or before == read
    expect without_bulletins(before) == without_bulletins(owed)
    expect last_list(before) == last_list(owed)
    if owed.size <= 64 << 10 { expect before == owed }
    expect send("Ann", "rest\n").starts_with("You rest.")
  })
}
