// The same rule as the proofs, over whole nights, with cases picked by the referee's plain search
// and not by the specs. Each test plays two nights, and compares all that one player reads.
import random { Rng }
import ./bots { Bot }
import ./cave as caves
import ./chart { Mark }
import ./drawings { draw_cave }
import ./referee { range_of, steps_from }

type Crowd = Int where 3 <= it <= 5

const rounds_played = 14

// A night that's far from dawn, and all that each seat has read of it.
data Watched { night: Night, read: List<Text>, bots: List<Bot> }

fn watch(cave: Cave, flock_size: Int) -> Watched {
  players = List.filled_by(flock_size, seat => Player {
    id: PlayerId(seat),
    identity: :person("bird{seat}"),
  })

  Watched {
    night: Night(cave, players, 100, Clock.monotonic()),
    read: List.filled(flock_size, ""),
    bots: List.filled(flock_size, Bot {}),
  }
}

fn Watched.mover(self) -> Seat { @night.game.turns.current else panic("the night is over") }

// Takes the next turn, and then lists the bird's ledges. It rests if its move is refused.
fn Watched.play(edit self, move: Move) {
  (seat, turns) = (@mover(), @night.game.turns)
  @night.play(PlayerId(seat), move, Clock.monotonic())
  if @night.game.turns == turns { @night.play(PlayerId(seat), :rest, Clock.monotonic()) }
  @night.show_ledges(PlayerId(seat))
  for message in @night.take_messages() { @read[Int(message.to)].add(message.text) }
}

fn Watched.spot(self, seat: Seat) -> Spot { @night.game.birds[seat].spot }

fn Watched.pick_move(edit self, edit rng: Rng, seat: Seat) -> Move {
  here = @spot(seat)
  @bots[seat].pick_move(edit rng, @night.game.cave, here)
}

fn Watched.would_hear(self, me: Seat, rival: Seat, move: Move) -> Bool {
  move is :click(click)
    and steps_from(@night.game.cave.passages, @spot(rival))[@spot(me)] <= range_of(click)
}

// A cave that has what's on the chart, and elsewhere is a different one altogether.
fn cave_that_fits(chart: Chart, entrance: Spot, edit rng: Rng) -> Cave {
  other = caves.generate(rng.below(1 << 40))
  var passages = other.passages.filter(spot => not chart.has(spot))
  var ledges = other.ledges.filter((spot, _) => not chart.has(spot))
  for spot, mark in chart {
    if mark is not :rock { passages.add(spot) }
    if mark is :ledge(worth) { ledges[spot] = worth }
    if mark is :faint_ledge { ledges[spot] = 1 + rng.below(9) }
  }

  reachable = steps_from(passages, entrance)
  Cave(passages, entrance, ledges.filter((spot, _) => reachable.has(spot)))
}

// A rival does as it likes, but out of my hearing, and doesn't nest where I could find it.
fn Watched.play_unheard(edit self, edit rng: Rng, me: Seat, rival: Seat, my_chart: Chart) {
  move = @pick_move(edit rng, rival)
  is_given_away = @would_hear(me, rival, move) or (move is :nest and my_chart.has(@spot(rival)))
  @play(if is_given_away { :rest } else { move })
}

test "I read the same in any cave that fits my chart, whatever my rivals do unheard" (
  seed: Int,
  flock_size: Crowd,
) {
  set_time_limit(120s)
  var rng = random.new(seed)
  (cave, me) = (caves.generate(rng.below(1 << 40)), rng.below(flock_size))

  // A night with resting rivals gives my moves, and all that they find.
  var quiet = watch(cave, flock_size), my_moves = List<Move>()
  for _ in 0..rounds_played * flock_size {
    seat = quiet.mover()
    move: Move = if seat == me { quiet.pick_move(edit rng, me) } else { :rest }
    if seat == me { my_moves.push(move) }
    quiet.play(move)
  }

  found = quiet.night.game.birds[me].chart
  worths: Chart = Map.of(found.entry_list(), entry => {
    (
      entry.key,
      if entry.value is :nest(_) { Mark.ledge(cave.ledges[entry.key]) } else { entry.value },
    )
  })

  var busy = watch(cave_that_fits(worths, cave.entrance, edit rng), flock_size)
  for turn in 0..rounds_played * flock_size {
    seat = busy.mover()
    if seat == me {
      busy.play(my_moves[turn / flock_size])
    } else {
      busy.play_unheard(edit rng, me, seat, found)
    }
  }

  expect busy.night.game.cave != cave
  expect busy.read[me] == quiet.read[me]
}

// Plays a night in which everyone clicks freely. Then plays it again with a rest for each click
// that I didn't hear, and another worth for each ledge that I didn't hear clearly or touch. Returns
// how many of those clicks were heard by another bird.
fn replay_without_secrets(seed: Int, flock_size: Crowd) -> Int {
  var rng = random.new(seed), moves = List<Move>(), heard_by_others = 0
  (cave, me) = (caves.generate(rng.below(1 << 40)), rng.below(flock_size))
  var first = watch(cave, flock_size)
  for _ in 0..rounds_played * flock_size {
    seat = first.mover()
    move = first.pick_move(edit rng, seat)
    is_secret = move is :click(_) and not first.would_hear(me, seat, move)
    moves.push(if is_secret { :rest } else { move })
    listeners =
      List.filled_by(flock_size, other => other != seat and first.would_hear(other, seat, move))
    if is_secret and listeners.has(true) { heard_by_others += 1 }
    first.play(move)
  }

  chart = first.night.game.birds[me].chart
  var ledges = copy cave.ledges
  for spot, worth in cave.ledges {
    if chart.get(spot) is none | some(:faint_ledge) { ledges[spot] = worth % 9 + 1 }
  }

  var second = watch(Cave(cave.passages, cave.entrance, ledges), flock_size)
  for move in moves { second.play(move) }
  expect second.read[me] == first.read[me]
  heard_by_others
}

test "I read nothing of the clicks that I don't hear, or of a faint ledge's worth" (
  seed: Int,
  flock_size: Crowd,
) {
  set_time_limit(120s)
  _ = replay_without_secrets(seed, flock_size)
}

test "those nights have clicks that some birds hear and I don't" {
  flock_size = each(3..=5)
  expect List.filled_by(6, seed => replay_without_secrets(seed, flock_size)).sum() > 0
}

// Birds 1 and 2 fly six and twelve steps from the entrance, and then bird 2 clicks softly.
fn read_of_far_click(rows: [Str], route: [Direction]) -> List<Text> {
  var watched = watch(draw_cave(rows), 3)
  east: Move = :fly(List.filled(6, Direction.east))
  for move in [Move.rest, east, east] { watched.play(move) }
  for move in [Move.fly(copy route), :rest, :rest] { watched.play(move) }  // from bird 2 back to 0
  for move in [Move.rest, :rest, :click(:soft)] { watched.play(move) }
  watched.read
}

test "a bearing and a scrap don't tell how far off the caller is, or what lies between" {
  straight =
    read_of_far_click(["E..............", "###############"], List.filled(6, Direction.east))
  bent = read_of_far_click(
    ["E..........####", "######.###.####", "######9###....."],
    [:east, :east, :east, :east, :south],
  )
  expect straight[1].contains("You hear bird2's soft click, from the east.")
  expect not straight[0].contains("You hear")
  expect bent[0] == straight[0] and bent[1] == straight[1]
}
