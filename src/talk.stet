// Handles one connection: it asks for a name, and then passes lines in and the outbox out.
import net
import shared_state
import tasks
import server/listener
import ./command
import ./narration
import ./outbox { catch_up_interval, max_stall, reading_time, stuck_leaver_time }
import ./player { Name, PlayerId }
import ./roost { Shared }

const max_line_size = 256
const poll_time = 100ms  // between looks at how much of its last message a client has received

pub const options: listener.Options = listener.Options {
  shutdown_timeout: 4s,
  write_timeout: max_stall,
  close_wait: reading_time,
  files_per_connection: 0,
  memory_per_connection: 256 << 10,  // a full chart, a full outbox and a share of the cave
  limits: tasks.Limits { cpu: :per_slice(10s), memory: 16 << 20 },
}

// However the connection ends, its Guest is dropped, and the player leaves.
unique type Guest { id: PlayerId } cleanup leave(id)

fn leave(id: PlayerId) {
  if roost.is_closing() { return }
  shared_state.change(Shared, (state, tx) => state.leave(edit tx, id))
}

pub fn handle_connection(edit connection: listener.Connection) {
  host_player(edit connection)
  connection.flush()
  Net.shutdown(connection.socket)
  ignore_input_while_receiving(connection.socket)
}

fn host_player(edit connection: listener.Connection) {
  guest = admit(edit connection) else return
  connection.idle_timeout = forever  // A player may wait in silence for rivals.
  socket = connection.socket
  tasks.cancel_when(
    () => converse(edit connection, guest.id),
    () => {
      pace_bulletins(socket, guest.id)
      outwait_stuck_leaver(guest.id)
    },
  )
}

fn converse(edit connection: listener.Connection, id: PlayerId) {
  loop {
    output = shared_state.change(Shared, (state, _) => state.take_output(id))
    connection.send(output.text)
    if output.is_last { return }

    connection.mark_idle()
    line = read_line_or_output(edit connection, id) else continue

    if not line.trim().is_empty() { obey(id, line.utf8_lossy()) }
  }
}

// Returns none if there's something to send first. A failed read doesn't cost the player a last
// message that's already waiting, which may be the dawn.
fn read_line_or_output(edit connection: listener.Connection, id: PlayerId) -> List<u8>? {
  connection.read_line_or(
    max_line_size,
    roost.output_signal(id),
    () => shared_state.read(Shared, state => state.has_output(id)),
  ) catch reason {
    if shared_state.read(Shared, state => state.has_last_message(id)) { return none }
    fail reason
  }
}

// Runs while the player waits at the entrance. A flood there mustn't fill the system's buffers
// either, or the dusk would be stuck behind it, and a write could stall for long enough to fail.
fn pace_bulletins(socket: net.ConnId, id: PlayerId) {
  while tasks.sleep(catch_up_interval) is :woke
      and shared_state.read(Shared, state => state.is_waiting(id) and not state.is_leaving(id)) {
    if Net.unacked_bytes(socket) == 0 {
      shared_state.change(Shared, (state, tx) => state.catch_up(edit tx, id))
    }
  }
}

// `converse` can be stuck in a write to a client that isn't reading. If that player has quit or
// fallen too far behind, rivals shouldn't have to wait for the write to time out.
fn outwait_stuck_leaver(id: PlayerId) {
  is_leaving = roost.output_signal(id)
    .wait_until(forever, () => shared_state.read(Shared, state => state.is_leaving(id)))
  if is_leaving { _ = tasks.sleep(stuck_leaver_time) }
}

// The listener's `close_wait` follows this, and doesn't allow for a client that's still receiving.
// In a shutdown it does, so the waiting is then left to it.
fn ignore_input_while_receiving(socket: net.ConnId) {
  var unacked = Net.unacked_bytes(socket), progressed = Clock.monotonic()
  while unacked > 0 and Clock.monotonic() - progressed < reading_time and not roost.is_closing() {
    var ignored = List<u8>()
    read = tasks.limit_waits(poll_time, () => Net.read(socket, edit ignored, 64 << 10))
    if read is not :ok(_) | :timed_out { return }

    before = replace(edit unacked, Net.unacked_bytes(socket))
    if unacked < before { progressed = Clock.monotonic() }
  }
}

// Every reply goes through the outbox, so that it stays in order with the rest.
fn obey(id: PlayerId, line: Str) {
  is_closing = roost.is_closing()
  shared_state.change(Shared, (state, tx) => {
    parsed = command.parse(line) catch mistake { return state.tell(edit tx, id, "{mistake}\n") }
    match parsed {
      :move(move) => if not is_closing { state.play(edit tx, id, move) }
      :start => state.start(edit tx, id)
      :call(kind) => state.call(edit tx, id, kind)
      :shoo => state.shoo(edit tx, id)
      :chart => state.show_chart(edit tx, id)
      :ledges => state.show_ledges(edit tx, id)
      :help => state.tell(edit tx, id, narration.help())
      :quit => state.tell_last(edit tx, id, narration.goodbye)
    }
  })
}

// Asks until it gets a free name. A line that isn't a name ends the connection, since the client
// may be speaking some other protocol.
fn admit(edit connection: listener.Connection) -> Guest? {
  connection.send("{narration.title}{narration.ask_name}")
  loop {
    connection.mark_idle()
    name = Name.of(connection.read_line(max_line_size).trim().utf8_lossy()) else {
      connection.send(narration.not_a_name)
      return none
    }

    // These three commands work here too, so they can't be names.
    reply: Text = match some(command.parse(name)) catch _ { none } {
      some(:chart) => narration.too_early
      some(:help) => narration.help()
      some(:quit) => {
        connection.send(narration.goodbye)
        return none
      }
      else => match shared_state.change(Shared, (state, tx) => state.join(edit tx, name)) {
        some(id) => return Guest { id }
        none => narration.name_taken
      }
    }

    connection.send("{reply}{narration.ask_name}")
  }
}

// The listener calls this whenever a connection ends, unless handle_connection returned normally.
pub fn send_goodbye(socket: net.Conn, reason: listener.EndReason) {
  match reason {
    :full => _ = Net.write(socket, narration.server_full)
    :draining => _ = Net.write(socket, narration.shutting_down)
    :idle => _ = Net.write(socket, narration.silent_too_long)
    :too_long => _ = Net.write(socket, narration.line_too_long)
    :stopped(_) | :closed | :aborted => {}
  }
}
