// The state that all connections share: the entrance, the nights under way, and each person's
// outbox. It takes a command to the entrance or to a night, and their words to the outboxes. A
// change runs on a draft, so one that panics changes nothing.
import shared_state { SharedState, Table, Tx, Visitor }
import tasks
import server/listener
import ./cave
import ./entrance { Entrance }
import ./game { Move }
import ./narration
import ./night { Message, Night }
import ./outbox { Outbox, Output }
import ./player { Name, Player, PlayerId }
import ./turns { Rounds }
import ./wild { Kind }

const output_added = tasks.Notify.new()

pub shared port Shared = SharedState<Roost>

// With a seed, every night has the same cave.
pub data Settings { rounds: Rounds, turn_time: Duration, seed: Int? }

pub type NightId = distinct Int
type Place = waiting | playing(NightId) | finished
type Client { place: Place = :waiting, outbox: Outbox = Outbox() }

pub type Roost {
  settings: Settings,
  next_player: Int = 0,
  next_night: Int = 0,
  clients: Table<PlayerId, Client> = Table(),  // A wild bird has none.
  nights: Table<NightId, Night> = Table(),
  entrance: Entrance = Entrance(),
}

fn Roost.visit_tables(edit self, edit visitor: Visitor) {
  @clients.visit(edit visitor)
  @nights.visit(edit visitor)
}

pub fn new(settings: Settings) -> SharedState<Roost> {
  shared_state.new(Roost { settings }, Roost.visit_tables)
}

// Whether a shutdown has begun to close connections. From then on, no move, time-out or departure
// may end a turn, since the dawn that it brought would reach only those who were still connected.
// Ask just before the change, with no wait between.
pub fn is_closing() -> Bool { listener.is_draining() }

// Adds a person to the flock that's gathering. Returns none if the name isn't free.
pub fn Roost.join(edit self, edit tx: Tx, name: Name) -> PlayerId? {
  if not @entrance.is_free(name) { return none }
  id = @new_player_id()
  @clients.put(id, Client {})
  @tell(edit tx, id, narration.welcome(@settings.rounds, @settings.turn_time))
  @arrive(edit tx, Player { id, identity: :person(name) }, id)
  id
}

pub fn Roost.call(edit self, edit tx: Tx, caller: PlayerId, kind: Kind) {
  if not @is_waiting(caller) { return @tell(edit tx, caller, narration.too_late) }
  id = @new_player_id()
  @arrive(edit tx, Player { id, identity: @entrance.next_wild_bird(kind) }, caller)
}

pub fn Roost.shoo(edit self, edit tx: Tx, id: PlayerId) {
  if not @is_waiting(id) { return @tell(edit tx, id, narration.too_late) }
  bird = @entrance.last_wild_bird() else return @tell(edit tx, id, narration.no_wild_bird)
  @depart(edit tx, bird, id)
}

pub fn Roost.start(edit self, edit tx: Tx, id: PlayerId) {
  if not @is_waiting(id) { return @tell(edit tx, id, narration.too_late) }
  if not @entrance.has_rivals() { return @tell(edit tx, id, narration.no_rival) }
  @begin_night(edit tx)
}

pub fn Roost.play(edit self, edit tx: Tx, id: PlayerId, move: Move) {
  @change_night_of(edit tx, id, night => night.play(id, move, Clock.monotonic()))
}

pub fn Roost.show_chart(edit self, edit tx: Tx, id: PlayerId) {
  @change_night_of(edit tx, id, night => night.show_chart(id))
}

pub fn Roost.show_ledges(edit self, edit tx: Tx, id: PlayerId) {
  @change_night_of(edit tx, id, night => night.show_ledges(id))
}

pub fn Roost.leave(edit self, edit tx: Tx, id: PlayerId) {
  match @clients.at(id).place {
    :waiting => @depart(edit tx, id, id)
    :playing(night_id) =>
      @change_night(edit tx, night_id, night => night.leave(id, Clock.monotonic()))
    :finished => {}
  }

  @clients.remove(id)
}

pub fn Roost.late_nights(self, now: MonotonicTime) -> List<NightId> {
  @nights.keys_where((_, night) => night.is_late(@settings.turn_time, now))
}

// This looks at the time again, since the player may have moved after the night was found late.
pub fn Roost.time_out(edit self, edit tx: Tx, night_id: NightId) {
  now = Clock.monotonic()
  if @nights.get(night_id) is some(night) and night.is_late(@settings.turn_time, now) {
    @change_night(edit tx, night_id, late => late.time_out(now))
  }
}

pub fn Roost.is_waiting(self, id: PlayerId) -> Bool { @clients.at(id).place is :waiting }

fn Roost.new_player_id(edit self) -> PlayerId {
  @next_player += 1
  PlayerId(@next_player - 1)
}

fn Roost.arrive(edit self, edit tx: Tx, newcomer: Player, doer: PlayerId) {
  announcement = @entrance.arrive(newcomer)
  @tell_entrance(edit tx, announcement, doer)
  if @entrance.is_full() { @begin_night(edit tx) }
}

fn Roost.depart(edit self, edit tx: Tx, leaver: PlayerId, doer: PlayerId) {
  announcement = @entrance.depart(leaver)
  @tell_entrance(edit tx, announcement, doer)
}

// To `doer`, this is the reply to a line. To the others, it's a bulletin.
fn Roost.tell_entrance(edit self, edit tx: Tx, text: Str, doer: PlayerId) {
  for id in @entrance.people() {
    @change_outbox(edit tx, id, outbox => {
      if id == doer { outbox.add(text) } else { outbox.add_bulletin(text) }
    })
  }
}

fn Roost.begin_night(edit self, edit tx: Tx) {
  night_id = NightId(@next_night)
  @next_night += 1
  for id in @entrance.people() { @clients.at_to_edit(id).place = :playing(night_id) }
  players = @entrance.take_flock()
  seed = @settings.seed else Random.below(Int.max_value())
  @nights.put(night_id, Night(cave.generate(seed), players, @settings.rounds, Clock.monotonic()))
  @carry_on(edit tx, night_id)
}

fn Roost.change_night_of(edit self, edit tx: Tx, id: PlayerId, change: fn(edit Night)) {
  match @clients.at(id).place {
    :waiting => @tell(edit tx, id, narration.too_early)
    :playing(night_id) => @change_night(edit tx, night_id, change)
    :finished => {}  // The line crossed with the player's last message.
  }
}

fn Roost.change_night(edit self, edit tx: Tx, night_id: NightId, change: fn(edit Night)) {
  change(edit @nights.at_to_edit(night_id))
  @carry_on(edit tx, night_id)
}

// Follows whatever has happened in a night. It plays the wild birds' turns that have come, delivers
// the people's messages, and forgets the night if it's over.
fn Roost.carry_on(edit self, edit tx: Tx, night_id: NightId) {
  @nights.at_to_edit(night_id).play_wild_turns(Clock.monotonic())
  for message in @nights.at_to_edit(night_id).take_messages() {
    if not @nights.at(night_id).is_wild(message.to) { @deliver(edit tx, night_id, message) }
  }

  if @nights.at(night_id).is_over() { @nights.remove(night_id) }
}

fn Roost.deliver(edit self, edit tx: Tx, night_id: NightId, message: Message) {
  if not message.is_last { return @tell(edit tx, message.to, message.text) }
  @clients.at_to_edit(message.to).place = :finished
  if @nights.at(night_id).has_wild_birds() {
    @change_outbox(edit tx, message.to, outbox => outbox.end_with_whole(message.text))
  } else {
    @tell_last(edit tx, message.to, message.text)
  }
}

pub fn Roost.tell(edit self, edit tx: Tx, id: PlayerId, text: Str) {
  @change_outbox(edit tx, id, outbox => outbox.add(text))
}

// The connection ends once this has been sent.
pub fn Roost.tell_last(edit self, edit tx: Tx, id: PlayerId, text: Str) {
  @change_outbox(edit tx, id, outbox => outbox.end_with(text))
}

pub fn Roost.catch_up(edit self, edit tx: Tx, id: PlayerId) {
  @change_outbox(edit tx, id, outbox => outbox.catch_up())
}

fn Roost.change_outbox(edit self, edit tx: Tx, id: PlayerId, change: fn(edit Outbox)) {
  edit outbox = @clients.at_to_edit(id).outbox
  change(edit outbox)
  if outbox.has_output() { tx.wake_all(output_signal(id)) }
}

// This is woken whenever the player has more to be sent.
pub fn output_signal(id: PlayerId) -> tasks.Notify { output_added.derive(Int(id)) }

pub fn Roost.has_output(self, id: PlayerId) -> Bool { @clients.at(id).outbox.has_output() }

pub fn Roost.has_last_message(self, id: PlayerId) -> Bool { @clients.at(id).outbox.has_ended }

// Whether the player will be told nothing more, but still has a place in a flock.
pub fn Roost.is_leaving(self, id: PlayerId) -> Bool {
  @has_last_message(id) and @clients.at(id).place is not :finished
}

pub fn Roost.take_output(edit self, id: PlayerId) -> Output {
  @clients.at_to_edit(id).outbox.take_output()
}
