// The state that all connections share: the flock that's gathering, the nights under way, and what
// each player has yet to be sent. A change runs on a draft, so one that panics changes nothing.
import shared_state { SharedState, Table, Tx, Visitor }
import tasks
import server/listener
import ./cave
import ./game { Move }
import ./narration
import ./night { Night }
import ./player { Name, Player, PlayerId }
import ./turns { Rounds, max_birds, min_birds }
import ./wild { Kind }

const max_outbox_size = 64 << 10  // A player who falls further behind than this is disconnected.
const output_added = tasks.Notify.new()

// A turn may run a second over its time. `grace` lets its prompt reach the player, so that it never
// seems short, and what's left after a tick is for the work of ending a crowd's turns.
const grace = 200ms
const tick = 50ms

// How far ahead of a person the news of others at the entrance may get, and how much of it she's
// taken to have read at each `catch_up`.
const max_unread_news = 64 << 10
const news_per_catch_up = 1 << 10

pub shared port Shared = SharedState<Roost>

// With a seed, every night has the same cave.
pub data Settings { rounds: Rounds, turn_time: Duration, seed: Int? }

// What a player has yet to be sent. If `is_last` is set, the connection ends after that.
pub data Outbox { text: Text = "", is_last: Bool = false }

pub type NightId = distinct Int
type Place = waiting | playing(NightId) | finished

type Client {
  place: Place = :waiting,
  outbox: Outbox = Outbox {},
  unread_news: Size = 0,  // of what others did at the entrance, as far as the server can tell
  held_news: Text = "",   // the latest such news, if she was too far behind to be told it
}

pub type Roost {
  settings: Settings,
  next_player: Int = 0,
  next_night: Int = 0,
  clients: Table<PlayerId, Client> = Table(),  // A wild bird has none.
  nights: Table<NightId, Night> = Table(),
  waiting: List<Player> = [],
}

fn Roost.visit_tables(edit self, edit visitor: Visitor) {
  @clients.visit(edit visitor)
  @nights.visit(edit visitor)
}

pub fn new(settings: Settings) -> SharedState<Roost> {
  shared_state.new(Roost { settings }, Roost.visit_tables)
}

// Adds a person to the flock that's gathering. Returns none if someone in it has that name, or if
// it's "nobody", which would make "Nobody wins!" of a win.
pub fn Roost.join(edit self, edit tx: Tx, name: Name) -> PlayerId? {
  if name.equals_no_case_ascii("nobody") { return none }
  if @waiting.any(other => other.name().equals_no_case_ascii(name)) { return none }
  id = @new_player_id()
  @clients.put(id, Client {})
  @tell(edit tx, id, narration.welcome(@settings.rounds, @settings.turn_time))
  @arrive(edit tx, Player { id, identity: :person(name) }, id)
  id
}

pub fn Roost.call(edit self, edit tx: Tx, caller: PlayerId, kind: Kind) {
  if not @is_waiting(caller) { return @tell(edit tx, caller, narration.too_late) }
  var number = 1
  while @waiting.any(other => other.identity == :wild(kind, number)) { number += 1 }
  id = @new_player_id()
  @arrive(edit tx, Player { id, identity: :wild(kind, number) }, caller)
}

pub fn Roost.shoo(edit self, edit tx: Tx, id: PlayerId) {
  if not @is_waiting(id) { return @tell(edit tx, id, narration.too_late) }
  position = @waiting.find_last_where(other => other.is_wild())
    else return @tell(edit tx, id, narration.no_wild_bird)
  @depart(edit tx, position, id)
}

fn Roost.new_player_id(edit self) -> PlayerId {
  @next_player += 1
  PlayerId(@next_player - 1)
}

pub fn Roost.is_waiting(self, id: PlayerId) -> Bool { @clients.at(id).place is :waiting }

fn Roost.arrive(edit self, edit tx: Tx, newcomer: Player, doer: PlayerId) {
  @waiting.push(newcomer)
  @tell_waiting(edit tx, narration.arrival(newcomer.name(), @waiting_names()), doer)
  if @waiting.size == max_birds { @begin_night(edit tx) }
}

fn Roost.depart(edit self, edit tx: Tx, position: Size, doer: PlayerId) {
  leaver = @waiting.remove(position)
  @tell_waiting(edit tx, narration.departure(leaver.name(), @waiting_names()), doer)
  if @waiting_people().is_empty() { @waiting.clear() }
}

fn Roost.waiting_names(self) -> List<Text> { @waiting.map(each => each.name()) }

fn Roost.waiting_people(self) -> List<PlayerId> {
  @waiting.filter(each => not each.is_wild()).map(each => each.id)
}

pub fn Roost.leave(edit self, edit tx: Tx, id: PlayerId) {
  match @clients.at(id).place {
    :waiting => {
      position = @waiting.find_where(other => other.id == id) else panic("the player isn't waiting")
      @depart(edit tx, position, id)
    }
    :playing(night_id) =>
      @change_night(edit tx, night_id, night => night.leave(id, Clock.monotonic()))
    :finished => {}
  }

  @clients.remove(id)
}

pub fn Roost.start(edit self, edit tx: Tx, id: PlayerId) {
  if not @is_waiting(id) {
    @tell(edit tx, id, narration.too_late)
  } else if @waiting.size < min_birds {
    @tell(edit tx, id, narration.no_rival)
  } else {
    @begin_night(edit tx)
  }
}

pub fn Roost.play(edit self, edit tx: Tx, id: PlayerId, move: Move) {
  @change_night_of(edit tx, id, night => night.play(id, move, Clock.monotonic()))
}

pub fn Roost.show_chart(edit self, edit tx: Tx, id: PlayerId) {
  @change_night_of(edit tx, id, night => night.show_chart(id))
}

pub fn Roost.show_ledges(edit self, edit tx: Tx, id: PlayerId) {
  @change_night_of(edit tx, id, night => night.show_ledges(id))
}

// Whether a shutdown has begun to close connections. From then on, no move, time-out or departure
// may end a turn, since the dawn that it brought would reach only those who were still connected.
// Ask just before the change, with no wait between.
pub fn is_closing() -> Bool { listener.is_draining() }

// Runs until the server stops, and ends the turns that have taken too long.
pub fn keep_time() {
  while tasks.sleep(tick) is :woke {
    late = shared_state.read(Shared, state => state.late_nights(Clock.monotonic() - grace))
    for night_id in late {
      tasks.isolated(() => {
        if is_closing() { return }
        shared_state.change(Shared, (state, tx) => state.time_out(edit tx, night_id))
      }) catch why {
        Log.line("couldn't end a late turn: {why}")
      }
    }
  }
}

fn Roost.late_nights(self, now: MonotonicTime) -> List<NightId> {
  @nights.keys_where((_, night) => night.is_late(@settings.turn_time, now))
}

// This looks at the time again, since the player may have moved after the night was found late.
fn Roost.time_out(edit self, edit tx: Tx, night_id: NightId) {
  now = Clock.monotonic()
  if @nights.get(night_id) is some(night) and night.is_late(@settings.turn_time, now) {
    @change_night(edit tx, night_id, late => late.time_out(now))
  }
}

fn Roost.begin_night(edit self, edit tx: Tx) {
  night_id = NightId(@next_night)
  @next_night += 1
  for id in @waiting_people() { @clients.at_to_edit(id).place = :playing(night_id) }
  players = replace(edit @waiting, [])
  seed = @settings.seed else Random.below(Int.max_value())
  @nights.put(night_id, Night(cave.generate(seed), players, @settings.rounds, Clock.monotonic()))
  @carry_on(edit tx, night_id)
}

fn Roost.change_night_of(edit self, edit tx: Tx, id: PlayerId, change: fn(edit Night)) {
  match @clients.at(id).place {
    :waiting => @tell(edit tx, id, narration.too_early)
    :playing(night_id) => @change_night(edit tx, night_id, change)
    :finished => {}  // The line crossed with the player's last message.
  }
}

fn Roost.change_night(edit self, edit tx: Tx, night_id: NightId, change: fn(edit Night)) {
  change(edit @nights.at_to_edit(night_id))
  @carry_on(edit tx, night_id)
}

// Follows whatever has happened in a night. It plays the wild birds' turns that have come, delivers
// the people's messages, and forgets the night if it's over.
fn Roost.carry_on(edit self, edit tx: Tx, night_id: NightId) {
  @nights.at_to_edit(night_id).play_wild_turns(Clock.monotonic())
  for message in @nights.at_to_edit(night_id).take_messages() {
    if @nights.at(night_id).is_wild(message.to) { continue }
    if message.is_last {
      // Wild birds' moves can make a dawn long, and that doesn't mean that its reader is behind.
      is_limited = not @nights.at(night_id).has_wild_birds()
      @tell_last(edit tx, message.to, message.text, is_limited)
      @clients.at_to_edit(message.to).place = :finished
    } else {
      @tell(edit tx, message.to, message.text)
    }
  }

  if @nights.at(night_id).is_over() { @nights.remove(night_id) }
}

// To `doer`, the news is the reply to a line, so it's never spared.
fn Roost.tell_waiting(edit self, edit tx: Tx, text: Str, doer: PlayerId) {
  for id in @waiting_people() {
    if id == doer { @tell(edit tx, id, text) } else { @tell_or_hold(edit tx, id, text) }
  }
}

// Others can make news faster than anyone reads it. Each piece lists who's at the entrance, so a
// person who is far behind needs only the latest.
fn Roost.tell_or_hold(edit self, edit tx: Tx, id: PlayerId, news: Str) {
  edit client = @clients.at_to_edit(id)
  if client.unread_news + news.size > max_unread_news {
    client.held_news = news
  } else {
    client.unread_news += news.size
    @tell(edit tx, id, news)
  }
}

// Call this at intervals, whenever all that was taken from the outbox has reached the person.
pub fn Roost.catch_up(edit self, edit tx: Tx, id: PlayerId) {
  if @has_output(id) { return }
  edit client = @clients.at_to_edit(id)
  client.unread_news = max(client.unread_news - news_per_catch_up, 0)
  if not client.held_news.is_empty() { @tell(edit tx, id, "") }
}

// Any news that's held goes first. What others did at the entrance doesn't count toward the limit.
pub fn Roost.tell(edit self, edit tx: Tx, id: PlayerId, text: Str, is_limited: Bool = true) {
  edit client = @clients.at_to_edit(id)
  edit outbox = client.outbox
  if outbox.is_last { return }
  outbox.text.add(replace(edit client.held_news, ""))
  outbox.is_last =
    is_limited and outbox.text.size + text.size > max_outbox_size + client.unread_news
  outbox.text.add(if outbox.is_last { narration.too_far_behind } else { text })
  tx.wake_all(output_signal(id))
}

// The connection ends once this has been sent.
pub fn Roost.tell_last(edit self, edit tx: Tx, id: PlayerId, text: Str, is_limited: Bool = true) {
  @tell(edit tx, id, text, is_limited)
  @clients.at_to_edit(id).outbox.is_last = true
}

// This is woken whenever the player's outbox changes.
pub fn output_signal(id: PlayerId) -> tasks.Notify { output_added.derive(Int(id)) }

pub fn Roost.has_output(self, id: PlayerId) -> Bool { @clients.at(id).outbox != Outbox {} }

pub fn Roost.has_last_message(self, id: PlayerId) -> Bool { @clients.at(id).outbox.is_last }

// Whether the player will be told nothing more, but still has a place in a flock.
pub fn Roost.is_leaving(self, id: PlayerId) -> Bool {
  client = @clients.at(id)
  client.outbox.is_last and client.place is not :finished
}

pub fn Roost.take_outbox(edit self, id: PlayerId) -> Outbox {
  edit outbox = @clients.at_to_edit(id).outbox
  Outbox { text: replace(edit outbox.text, ""), is_last: outbox.is_last }
}
