// The state that all connections share: who is waiting for a night, and what each player has yet to
// be sent. A change runs on a draft, so one that fails or panics leaves the state as it was.
import shared_state { SharedState, Table, Tx, Visitor }
import tasks
import ./player { Name, Player, PlayerId }

const max_outbox_size = 64 << 10  // A player who falls further behind than this is disconnected.
const output_added = tasks.Notify.new()

pub shared port Shared = SharedState<Roost>

// What a player has yet to be sent. If `is_last` is set, the connection ends after that.
pub data Outbox { text: Text = "", is_last: Bool = false }

pub type Roost {
  next_id: Int = 0,
  outboxes: Table<PlayerId, Outbox> = Table(),
  waiting: List<Player> = [],
}

fn Roost.visit_tables(edit self, edit visitor: Visitor) { @outboxes.visit(edit visitor) }

pub fn new() -> SharedState<Roost> { shared_state.new(Roost {}, Roost.visit_tables) }

// Adds a player to the flock that's gathering. Returns none if someone in it has that name.
pub fn Roost.join(edit self, edit tx: Tx, name: Name) -> PlayerId? {
  if @waiting.any(other => other.name.equals_no_case_ascii(name)) { return none }
  id = PlayerId(@next_id)
  @next_id += 1
  @outboxes.put(id, Outbox {})
  @waiting.push(Player { id, name })
  @tell_waiting(edit tx, "{name} arrives.")
  id
}

pub fn Roost.leave(edit self, edit tx: Tx, id: PlayerId) {
  @outboxes.remove(id)
  if @waiting.find_where(other => other.id == id) is some(position) {
    leaver = @waiting.remove(position)
    @tell_waiting(edit tx, "{leaver.name} leaves.")
  }
}

fn Roost.tell_waiting(edit self, edit tx: Tx, news: Str) {
  names = @waiting.map(other => other.name).join(", ")
  for other in copy @waiting {
    @tell(edit tx, other.id, "{news} At the entrance: {names}.\n")
  }
}

fn Roost.tell(edit self, edit tx: Tx, id: PlayerId, text: Str) {
  edit outbox = @outboxes.at_to_edit(id)
  if outbox.is_last { return }
  outbox.is_last = outbox.text.size + text.size > max_outbox_size
  outbox.text.add(if outbox.is_last { "You fell too far behind.\n" } else { text })
  tx.wake_all(output_signal(id))
}

// This is woken whenever the player's outbox changes.
pub fn output_signal(id: PlayerId) -> tasks.Notify { output_added.derive(Int(id)) }

pub fn Roost.has_output(self, id: PlayerId) -> Bool { @outboxes.at(id) != Outbox {} }

pub fn Roost.take_outbox(edit self, id: PlayerId) -> Outbox {
  edit outbox = @outboxes.at_to_edit(id)
  Outbox { text: replace(edit outbox.text, ""), is_last: outbox.is_last }
}
