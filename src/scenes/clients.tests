// What the scenes share: clients that type and read, and the words that many of them expect.
import server/scenarios { write_bytes, write_bytes_until }
import /src/narration { help }

pub const greeting = "Clicks in the Cave. What is your name?\n"
pub const wait_or_call = "Waiting for a rival. Type `call` for a wild one.\n"

pub fn welcome() -> Text {
  "{help()}A night has 4 rounds, and you have 60s for each turn.\n"
}

// Sends text on the named connection, which stays open, and returns what arrives within a second.
pub fn send(connection: Str, text: Str) -> Text {
  write_bytes(connection, text, 1s).bytes().utf8_lossy()
}

pub fn receive(connection: Str) -> Text { send(connection, "") }

// Sends text, and returns all that arrives until the server closes the connection.
pub fn read_to_end(connection: Str, text: Str = "") -> Text {
  write_bytes_until(connection, text, 20s, _ => false).bytes().utf8_lossy()
}

pub fn join(name: Str) -> Text { send(name, "{name}\n") }

pub fn join_all(names: [Str]) {
  for name in names { _ = join(name) }
}

// These players join, and read all that they've been sent.
pub fn gather(names: [Str]) {
  join_all(names)
  for name in names[..names.size - 1] { _ = receive(name) }
}

// Begins a night for these players, and reads all that they've been sent.
pub fn begin_night(names: [Str]) {
  join_all(names)
  _ = send(names[0], "start\n")
  for name in names[1..] { _ = receive(name) }
}

// These players rest, one after another, and none of them is refused. Returns the last reply.
pub fn rest_in_order(names: [Str]) -> Text {
  var reply = ""
  for name in names {
    reply = send(name, "rest\n")
    expect reply.contains("You rest.") and not reply.contains("It isn't your turn.")
  }

  reply
}

// All that was read from the dawn on, or else the last line.
pub fn ending_of(text: Str) -> Text {
  if text.cut_text("Dawn.").1 is some(dawn) {
    "Dawn.{dawn}"
  } else {
    "{text.lines().last() else ""}\n"
  }
}

// How many replies to `help` a connection holds.
pub const helps_held = (64 << 10) / help().size

// Lines whose replies fill a connection, with too little room left for a goodbye. With any more,
// the server would wait before it had read what follows.
pub fn filler() -> Text {
  (room, hint) = (64 << 10, "That isn't a command. Type `help` for the list.\n")
  var hints = 0
  while (room - hints * hint.size) % help().size >= "Goodbye.\n".size { hints += 1 }
  "sing\n".repeat(hints) + "help\n".repeat((room - hints * hint.size) / help().size)
}
