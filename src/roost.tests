import random { Rng }
import ./bots { Bot }
import ./dawns { listed_moves, listed_points }
import ./outbox { max_backlog }
import ./reader { move_from_words }
import ./referee { Referee }
import ./turns { max_birds }

type Who = Int where 0 <= it < 7

fn new_roost(rounds: Rounds = 2, turn_time: Duration = 0s, seed: Int? = 1) -> Roost {
  Roost { settings: Settings { rounds, turn_time, seed } }
}

fn Roost.admit(edit self, edit tx: Tx, name: Name) -> PlayerId {
  @join(edit tx, name) else panic("the name is taken")
}

// Two people begin a night. They're returned in the order of their seats.
fn Roost.begin_pair(edit self, edit tx: Tx) -> List<PlayerId> {
  players = ["ann", "bo"].map(name => @admit(edit tx, name))
  @start(edit tx, players[0])
  players
}

// Names

// The word that stands in place of a winner's name, at a dawn that has no winner.
fn word_for_no_bird() -> Text {
  var state = new_roost(rounds: 1), tx = Tx.for_test()
  players = state.begin_pair(edit tx)
  for player in players { state.play(edit tx, player, :rest) }
  text = state.take_output(players[0]).text
  [.., word, "wins."] = text.words().list() else panic("the verdict has a winner")
  word
}

test "a name is refused just when it could be read as a rival's, or as no bird's" (
  capitals: u8,
  rivals: Who,
) {
  no_bird = word_for_no_bird()
  for word in [no_bird, "{no_bird}2", "a{no_bird}", no_bird[1..], "bird0", "bird3", "bird"] {
    var state = new_roost(), tx = Tx.for_test(), name = ""
    for i, letter in word.bytes {
      name.push(if (capitals >> i) & 1 == 1 { letter.upper_ascii() } else { letter })
    }

    names = List.filled_by(rivals % max_birds, i => "bird{i}")
    players = names.map(rival => state.admit(edit tx, rival))
    for player in players { _ = state.take_output(player) }
    is_refused = state.join(edit tx, name) is none
    expect is_refused == (word == no_bird or names.has(word))
    expect players.all(player => state.has_output(player) != is_refused)
  }
}

// Nights, and what's left after them

// Dawn shows the cave, so one that came again would be no secret.
test "without a seed, each night has a new cave" {
  var state = new_roost(rounds: 1, seed: none), tx = Tx.for_test(), dawns = Set<Text>()
  for _ in 0..3 {
    players = state.begin_pair(edit tx)
    for player in players { state.play(edit tx, player, :rest) }
    text = state.take_output(players[0]).text
    dawns.add(text.cut_text("Dawn.").1 else panic("dawn didn't come"))
  }

  expect dawns.size == 3
}

test "a move made just after a night was found late doesn't cost the next bird its turn" {
  var state = new_roost(turn_time: 60s), tx = Tx.for_test()
  players = state.begin_pair(edit tx)
  _ = tasks.sleep(60s)
  [late] = state.late_nights(Clock.monotonic()) else panic("the night isn't late")
  state.play(edit tx, players[0], :rest)
  state.time_out(edit tx, late)
  expect state.take_output(players[1]).text
    .ends_with("Round 1 of 2. Your turn, with a score of 0.\n")
}

test "nothing is kept of a night whose last person is dropped" {
  var state = new_roost(rounds: 6), tx = Tx.for_test()
  id = state.admit(edit tx, "ann")
  state.call(edit tx, id, :bold)
  state.start(edit tx, id)
  for _ in 0..3 { state.time_out(edit tx, NightId(0)) }
  expect state.nights.is_empty() and not state.take_output(id).text.contains("Dawn.")
}

type Event =
  | join
  | call(Who, Kind)
  | shoo(Who)
  | start(Who)
  | move(Who, Move)
  | chart(Who)
  | ledges(Who)
  | leave(Who)
  | time_out(Who)

test "whatever players do, in any order, nothing is kept once they've all gone" (
  events: List<Event>,
) {
  var state = new_roost(), tx = Tx.for_test(), online = List<PlayerId>()
  for number, event in [Event.join, :join, :start(0), :join] + events {
    match event {
      :join => online.push(state.admit(edit tx, "bird{number}"))
      :call(who, kind) if who < online.size => state.call(edit tx, online[who], kind)
      :shoo(who) if who < online.size => state.shoo(edit tx, online[who])
      :start(who) if who < online.size => state.start(edit tx, online[who])
      :move(who, move) if who < online.size => state.play(edit tx, online[who], move)
      :chart(who) if who < online.size => state.show_chart(edit tx, online[who])
      :ledges(who) if who < online.size => state.show_ledges(edit tx, online[who])
      :leave(who) if who < online.size => state.leave(edit tx, online.remove(who))
      :time_out(which) => state.time_out(edit tx, NightId(which))
      else => {}
    }
  }

  for id in online { state.leave(edit tx, id) }
  expect state.clients.is_empty() and state.nights.is_empty() and state.entrance == Entrance()
}

// Slow readers

test "an outbox that nobody reads stops growing, and ends its connection" {
  var state = new_roost(), tx = Tx.for_test()
  id = state.admit(edit tx, "ann")
  for _ in 0..1000 { state.tell(edit tx, id, "x".repeat(100)) }
  output = state.take_output(id)
  expect output.is_last and output.text.ends_with("xYou fell too far behind.\n")
  expect output.text.size < max_backlog + 100
}

test "a flood at the entrance doesn't fill the memory for someone who reads none of it" {
  var state = new_roost(), tx = Tx.for_test()
  ann = state.admit(edit tx, "ann")
  mal = state.admit(edit tx, "mal")
  _ = state.take_output(ann)
  for _ in 0..2000 {
    state.call(edit tx, mal, :bold)
    state.shoo(edit tx, mal)
    _ = state.take_output(mal)
    state.catch_up(edit tx, ann)
  }

  state.shoo(edit tx, ann)  // Its reply brings out any bulletin that's held.
  output = state.take_output(ann)
  expect not output.is_last and output.text.size < 65 << 10
}

test "a dawn with wild birds is sent whole, even if it overfills the outbox" {
  var state = new_roost(), tx = Tx.for_test()
  id = state.admit(edit tx, "ann")
  for _ in 0..4 { state.call(edit tx, id, :bold) }
  state.play(edit tx, id, :rest)
  _ = state.take_output(id)
  state.tell(edit tx, id, "x".repeat(max_backlog))
  state.play(edit tx, id, :rest)
  output = state.take_output(id)
  expect output.is_last and output.text.count(" played: ") == 4
  expect output.text.ends_with("Nobody nested, so nobody wins.\n")
}

// Every word, against the referee

// One of the roost's nights, with a referee that's given the same moves.
data Mirror { id: NightId, players: List<PlayerId>, bots: List<Bot>, referee: Referee }

// `flock` has the kind of each wild bird, and none for each person. It begins with a person.
fn Roost.begin_mirror(edit self, edit tx: Tx, flock: [Kind?], seed: Int) -> Mirror {
  @settings.seed = seed
  id = NightId(@next_night)
  var names = List<Text>(), players = List<PlayerId>()
  for seat, wild in flock {
    players.push(PlayerId(@next_player))
    if wild is some(kind) {
      names.push("{kind.title}-{flock[..seat + 1].count(other => other == kind)}")
      @call(edit tx, players[0], kind)
    } else {
      names.push("bird{seat}of{flock.size}")
      expect @join(edit tx, names[seat]) == players[seat]
    }
  }

  if flock.size < max_birds { @start(edit tx, players[0]) }
  var referee = Referee(cave.generate(seed), names, @settings.rounds)
  for seat, player in players {
    if flock[seat] is not none { continue }  // A wild bird has no outbox.
    expect @take_output(player).text.ends_with(replace(edit referee.flyers[seat].unread, ""))
  }

  Mirror { id, players, bots: List.filled(flock.size, Bot {}), referee }
}

// Something happens in both. Mostly, the bird whose turn it is moves, but a sleepy one seldom does.
fn Roost.act(edit self, edit tx: Tx, edit mirror: Mirror, edit rng: Rng, sleepy_seat: Int) {
  mover = mirror.referee.mover() else return
  seat = if rng.chance(0.85) { mover } else { rng.below(mirror.players.size) }
  (player, flyer) = (mirror.players[seat], mirror.referee.flyers[seat])
  if flyer.has_left or flyer.is_wild() { return }
  if rng.chance(if mover == sleepy_seat { 0.5 } else { 0.02 }) {
    @time_out(edit tx, mirror.id)
    mirror.referee.time_out()
  } else if rng.chance(0.05) {
    @show_chart(edit tx, player)
    mirror.referee.show_chart(seat)
    @show_ledges(edit tx, player)
    mirror.referee.show_ledges(seat)
  } else if rng.chance(0.01) {
    @leave(edit tx, player)
    mirror.referee.leave(seat)
  } else {
    move = mirror.bots[seat].pick_move(edit rng, mirror.referee.cave, flyer.spot)
    @play(edit tx, player, move)
    mirror.referee.play(seat, move)
  }

  play_from_words(edit mirror.referee)
}

// The referee's wild birds know only the words that it has sent to their seats.
fn play_from_words(edit referee: Referee) {
  while referee.mover() is some(seat) and referee.flyers[seat].is_wild() {
    referee.play(seat, move_from_words(referee.flyers[seat].name, referee.flyers[seat].unread))
  }
}

fn pick_flock(edit rng: Rng, size: Int, has_wild_birds: Bool) -> List<Kind?> {
  List.filled_by(size, seat => if has_wild_birds and seat > 0 {
    Kind.all.get(rng.below(3))
  } else {
    none
  })
}

// Plays nights of two to five birds side by side until dawn, and returns all that was read.
fn refereed_nights(seed: Int, has_wild_birds: Bool = false) -> Text {
  var state = new_roost(rounds: 20, seed: none), tx = Tx.for_test()
  var rng = random.new(seed), read = ""
  var mirrors = [2, 3, 4, 5].map(size => {
    flock = pick_flock(edit rng, size, has_wild_birds)
    state.begin_mirror(edit tx, flock, rng.below(1 << 40))
  })

  while not state.nights.is_empty() {
    state.act(edit tx, edit mirrors[rng.below(4)], edit rng, sleepy_seat: 2)
    for edit mirror in mirrors {
      is_dawn = mirror.referee.mover() is none
      for seat, edit flyer in mirror.referee.flyers {
        if not state.clients.has(mirror.players[seat]) { continue }
        text = replace(edit flyer.unread, "")
        expect state.take_output(mirror.players[seat])
          == Output { text, is_last: is_dawn or flyer.has_left }
        read.add(text)
      }
    }
  }

  expect mirrors.all(mirror => mirror.referee.mover() is none)
  read
}

test "each player of four nights at once reads just what the referee says" (seed: Int) {
  set_time_limit(120s)
  _ = refereed_nights(seed)
}

test "wild birds play at once, by the same rules, and go only by what a person would read" (
  seed: Int,
) {
  set_time_limit(120s)
  _ = refereed_nights(seed, has_wild_birds: true)
}

test "the refereed nights reach every kind of news" {
  set_time_limit(120s)
  read = List.filled_by(12, seed => refereed_nights(seed)).join("")
  missing = [
    "north-east", "north-west", "south-east", "south-west", "right beside you",
    "You bump", "and bump", "isn't your turn", "no ledge here", "already has a nest", "'s nest",
    "free ledge", "ran out of time", "missed 3 turns", "has left", "wins!", "share the win",
    "no free ledge", "(here).", "1 step: fly", ", fly ", "no route",
  ].filter(words => not read.contains(words))
  expect missing == []
}

test "the refereed nights with wild birds reach dawn, and have people who leave or miss turns" {
  set_time_limit(120s)
  read = List.filled_by(6, seed => refereed_nights(seed, has_wild_birds: true)).join("")
  missing = [
    "Bold-2 played", "Shy-2 played", "-1 wins!", "-1's nest", "-1's soft click", "-1's loud click",
    "ran out of time", "missed 3 turns", "has left",
  ].filter(words => not read.contains(words))
  expect missing == []
}

// Flocks of wild birds

// Each wild bird's points and its first five moves, in 24 rounds with a person who only rests.
fn wild_flock_night(kind: Kind, size: Int, seed: Int) -> List<(Int, Text)> {
  var state = new_roost(rounds: 24, seed: seed), tx = Tx.for_test()
  id = state.admit(edit tx, "Ann")
  for _ in 0..size { state.call(edit tx, id, kind) }
  state.start(edit tx, id)
  for _ in 0..24 { state.play(edit tx, id, :rest) }
  text = state.take_output(id).text
  List.filled_by(size, i => {
    name = "{kind.title}-{i + 1}"
    (listed_points(text, name), listed_moves(text, name)[..5].join(", "))
  })
}

// The least sum for four birds is what they averaged in single file. Fewer must do as well each.
test "however many wild birds are of one kind, they part ways, and each is a rival" {
  set_time_limit(120s)
  (kind, sum_for_four) = each((Kind.bold, 44), (Kind.shy, 32))
  size = each(2..5)
  nights = List.filled_by(100, i => wild_flock_night(kind, size, i + 1))
  expect nights.sum(birds => birds.sum(bird => bird.0)) >= 100 * sum_for_four * size / 4
  for i in 0..size {
    expect nights.count(birds => birds[i].0 == 0) <= 5
    for other in 0..i {
      expect nights.count(birds => birds[i].1 == birds[other].1) <= 25
    }
  }
}
