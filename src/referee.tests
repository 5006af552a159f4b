// A slow, plain version of a night, written from README.md and NOTES.md. It works out every word
// that each player should read. Keep it apart from the real rules: it calls none of them.
import ./cave { Cave }
import ./game { Move }
import ./grid { Direction, Spot }
import ./sound { Click }

const sides = [("north", 0, -1), ("east", 1, 0), ("south", 0, 1), ("west", -1, 0)]

pub fn next_to(spot: Spot, side: Int) -> Spot {
  Spot { x: spot.x + sides[side].1, y: spot.y + sides[side].2 }
}

// The steps to each spot that can be reached, and to the rock beside it.
pub fn steps_from(passages: Set<Spot>, start: Spot) -> Map<Spot, Int> {
  var steps = Map.of_pairs([(start, 0)]), queue = Deque<Spot>()
  queue.push_back(start)
  while queue.pop_front() is some(spot) {
    for side in 0..4 {
      next = next_to(spot, side)
      if steps.has(next) { continue }
      steps[next] = steps[spot] + 1
      if passages.has(next) { queue.push_back(next) }
    }
  }

  steps
}

pub fn range_of(click: Click) -> Int {
  if click is :soft { 10 } else { 22 }
}

// `chart` has the symbol that's drawn at each spot, and `unread` is all that the player is owed.
pub data Flyer {
  name: Text,
  spot: Spot,
  chart: Map<Spot, Text> = Map(),
  unread: Text = "",
  misses: Int = 0,
  has_left: Bool = false,
  moves: List<Text> = [],
}

pub fn Flyer.is_wild(self) -> Bool { @name.has('-') }

pub type Referee {
  pub cave: Cave,
  pub flyers: List<Flyer>,
  nests: Map<Spot, Int> = Map(),
  rounds: Int,
  schedule: List<(Int, Int)>,  // the round and the seat of each turn that's still to come
}

pub fn Referee.new(take cave: Cave, names: [Text], rounds: Int) -> Referee {
  var schedule = List<(Int, Int)>(), seats = List.filled_by(names.size, seat => seat)
  for round in 1..=rounds {
    for seat in seats { schedule.push((round, seat)) }
    seats.reverse()
  }

  var referee = Referee {
    flyers: names.map(name => Flyer { name, spot: cave.entrance }),
    schedule,
    cave,
    rounds,
  }

  flock = List.filled_by(names.size, seat => referee.label(seat)).join(", ")
  referee.tell_all("Dusk. You're at the entrance, in the dark. The flock: {flock}.\n")
  for seat in 0..names.size { referee.mark_clearly(seat, referee.cave.entrance) }
  referee.open_turn()
  referee
}

pub fn Referee.mover(self) -> Int? { @schedule.first().map(turn => turn.1) }

pub fn Referee.play(edit self, seat: Int, move: Move) {
  if @mover() != seat { return @tell(seat, "It isn't your turn.\n") }
  here = @flyers[seat].spot
  match move {
    :fly(route) => @fly(seat, route)
    :click(click) => @click(seat, click)
    :rest => @tell(seat, "You rest.\n")
    :nest => {
      worth = @cave.ledges.get(here)
        else return @tell(seat, "There's no ledge here. It's still your turn.\n")
      if @nests.has(here) {
        return @tell(seat, "This ledge already has a nest. It's still your turn.\n")
      }

      @nests[here] = seat
      for each in 0..@flyers.size {
        if @flyers[each].spot == here { @mark_clearly(each, here) }
      }

      @tell(seat, "You build a nest worth {worth}.\n")
    }
  }

  @show_chart(seat)
  @flyers[seat].misses = 0
  @flyers[seat].moves.push(move_text(move))
  @schedule.remove(0)
  @open_turn()
}

fn move_text(move: Move) -> Text {
  match move {
    :fly(route) => "fly {route.map(step => sides[Int(step)].0[..1]).join("")}"
    :click(:soft) => "soft"
    :click(:loud) => "loud"
    :nest => "nest"
    :rest => "rest"
  }
}

pub fn Referee.time_out(edit self) {
  seat = @mover() else return
  @flyers[seat].misses += 1
  if @flyers[seat].misses == 3 {
    @tell(seat, "You've missed 3 turns in a row. Goodbye.\n")
    return @leave(seat)
  }

  @tell(seat, "You ran out of time, so you rest.\n")
  @schedule.remove(0)
  @open_turn()
}

pub fn Referee.leave(edit self, seat: Int) {
  had_turn = @mover() == seat
  @flyers[seat].has_left = true
  if @flyers.all(flyer => flyer.has_left or flyer.is_wild()) { return @schedule.clear() }
  @schedule.retain(turn => turn.1 != seat)
  @tell_all("{@flyers[seat].name} has left the cave.\n")
  if had_turn { @open_turn() }
}

pub fn Referee.show_chart(edit self, seat: Int) {
  var chart = copy @flyers[seat].chart
  chart[@flyers[seat].spot] = "@"
  @tell(seat, picture(chart))
}

pub fn Referee.show_ledges(edit self, seat: Int) {
  (here, chart) = (@flyers[seat].spot, @flyers[seat].chart)
  open = Set.of(chart.keys().filter(spot => chart[spot] != "##"))
  var lines = List<(Int, Int, Int, Text)>()
  for ledge, symbol in chart {
    if not "?123456789".contains(symbol) { continue }
    to_go = steps_from(open, ledge)
    line = "Worth {symbol} ({place_text(here, ledge)}){way_text(open, to_go, here)}.\n"
    lines.push((to_go.get(here) else Int.max_value(), ledge.y, ledge.x, line))
  }

  if lines.is_empty() { @tell(seat, "There's no free ledge on your chart.\n") }
  for line in lines.sorted() { @tell(seat, line.3) }
}

fn place_text(here: Spot, ledge: Spot) -> Text {
  if ledge == here { return "here" }
  [1, 3, 0, 2]
    .filter_map(side => {
      steps = (ledge.x - here.x) * sides[side].1 + (ledge.y - here.y) * sides[side].2
      if steps > 0 { some("{steps} {sides[side].0}") } else { none }
    })
    .join(", ")
}

// Each step is to the first side that's nearer the ledge.
fn way_text(open: Set<Spot>, to_go: Map<Spot, Int>, start: Spot) -> Text {
  steps = to_go.get(start) else return ", no route"
  if steps == 0 { return "" }
  var text: Text = if steps == 1 { ", 1 step" } else { ", {steps} steps" }, spot = start
  for flown in 0..steps {
    if flown % 6 == 0 {
      text.add(if flown == 0 { ": fly " } else { ", fly " })
    }

    side = [0, 1, 2, 3].first_where(each => {
      open.has(next_to(spot, each)) and to_go[next_to(spot, each)] < to_go[spot]
    }) else panic("no side is nearer")

    text.add(sides[side].0[..1])
    spot = next_to(spot, side)
  }

  text
}

fn Referee.fly(edit self, seat: Int, route: [Direction]) {
  for flown, direction in route {
    next = next_to(@flyers[seat].spot, Int(direction))
    @mark_clearly(seat, next)
    if not @cave.passages.has(next) {
      if flown == 0 { return @tell(seat, "You bump into rock.\n") }
      return @tell(seat, "You fly {flown.with_noun("step", "steps")}, and bump into rock.\n")
    }

    @flyers[seat].spot = next
  }

  @tell(seat, "You fly {route.size.with_noun("step", "steps")}.\n")
}

fn Referee.click(edit self, caller: Int, click: Click) {
  (here, reach) = (@flyers[caller].spot, range_of(click) / 2)
  out = steps_from(@cave.passages, here)
  for spot, steps in out {
    if steps > reach { continue }
    if click is :soft { @mark_clearly(caller, spot) } else { @mark_faintly(caller, spot) }
  }

  walls = List.filled_by(4, side => {
    var spot = next_to(here, side), open = 0
    while @cave.passages.has(spot) { (spot, open) = (next_to(spot, side), open + 1) }
    if open < reach { "{sides[side].0} {open}" } else { "{sides[side].0} too far to tell" }
  })

  @tell(caller, "Steps to the wall: {walls.join(", ")}.\n")
  for seat in 0..@flyers.size {
    if seat != caller and out[@flyers[seat].spot] <= range_of(click) {
      @overhear(seat, caller, click, out)
    }
  }
}

fn Referee.overhear(edit self, seat: Int, caller: Int, click: Click, out: Map<Spot, Int>) {
  (here, known) = (@flyers[seat].spot, @flyers[seat].chart.size)
  for spot, back in steps_from(@cave.passages, here) {
    is_last_stretch = @cave.passages.has(spot) and back <= 4 and out[spot] + back == out[here]
    rings = @cave.ledges.has(spot) and out[spot] <= 5 and out[spot] + back <= range_of(click)
    if is_last_stretch or rings { @mark_faintly(seat, spot) }
  }

  nearer = [0, 1, 2, 3].filter(side => {
    @cave.passages.has(next_to(here, side)) and out[next_to(here, side)] < out[here]
  })

  names = nearer.map(side => sides[side].0)
  source: Text = match nearer {
    [] => "right beside you"
    [0, 1] | [0, 3] | [2, 3] => "from the {names[0]}-{names[1]}"
    [1, 2] => "from the south-east"
    else => "from the {names.join(" and ")}"
  }

  @tell(seat, "You hear {@flyers[caller].name}'s {click.name} click, {source}.\n")
  if @flyers[seat].chart.size > known { @show_chart(seat) }
}

fn Referee.open_turn(edit self) {
  (round, mover) = @schedule.first() else return @announce_dawn()
  here = @flyers[mover].spot
  if @nests.get(here) is some(owner) {
    @tell(mover, "You're at {@flyers[owner].name}'s nest.\n")
  } else if @cave.ledges.get(here) is some(worth) {
    @tell(mover, "You're on a free ledge worth {worth}.\n")
  }

  for seat in 0..@flyers.size {
    @tell(seat, "Round {round} of {@rounds}. ")
    if seat == mover {
      @tell(seat, "Your turn, with a score of {@score_text(seat)}.\n")
    } else {
      @tell(seat, "Waiting for {@flyers[mover].name}.\n")
    }
  }
}

fn Referee.announce_dawn(edit self) {
  var whole = Map<Spot, Text>(), winners = List<Text>()
  for spot, _ in steps_from(@cave.passages, @cave.entrance) { whole[spot] = @symbol(spot) }
  for spot, _ in @nests { whole[spot] = "{whole[spot]}{@cave.ledges[spot]}" }
  @tell_all("Dawn. Light fills the cave.\n{picture(whole)}")
  for flyer in copy @flyers {
    if flyer.is_wild() {
      @tell_all("{flyer.name} played: {flyer.moves.join(", ")}.\n")
    }
  }

  var is_top = true
  for points in reverse 0..=27 {
    for seat in 0..@flyers.size {
      if @best_nests(seat).sum() != points { continue }
      @tell_all("{@label(seat)}: {@score_text(seat)}\n")
      if is_top and points > 0 { winners.push(@flyers[seat].name) }
    }

    is_top = winners.is_empty()
  }

  @tell_all(match winners.size {
    0 => "Nobody nested, so nobody wins.\n"
    1 => "{winners[0]} wins!\n"
    else => "{winners.join(" and ")} share the win!\n"
  })
}

fn Referee.best_nests(self, seat: Int) -> List<Int> {
  var best = List<Int>()
  for worth in reverse 1..=9 {
    for spot, owner in @nests {
      if owner == seat and @cave.ledges[spot] == worth and best.size < 3 { best.push(worth) }
    }
  }

  best
}

fn Referee.score_text(self, seat: Int) -> Text {
  match @best_nests(seat) {
    [a, b, c] => "{a + b + c} ({a} + {b} + {c})"
    [a, b] => "{a + b} ({a} + {b})"
    fewer => "{fewer.sum()}"
  }
}

fn Referee.symbol(self, spot: Spot) -> Text {
  if @nests.get(spot) is some(owner) { return "ABCDE"[owner..owner + 1] }
  if @cave.ledges.get(spot) is some(worth) { return "{worth}" }
  if spot == @cave.entrance { "^" } else if @cave.passages.has(spot) { "." } else { "##" }
}

fn Referee.mark_clearly(edit self, seat: Int, spot: Spot) {
  @flyers[seat].chart[spot] = @symbol(spot)
}

fn Referee.mark_faintly(edit self, seat: Int, spot: Spot) {
  if @flyers[seat].chart.has(spot) { return }
  @flyers[seat].chart[spot] = if @cave.ledges.has(spot) { "?" } else { @symbol(spot) }
}

fn Referee.label(self, seat: Int) -> Text { "{@flyers[seat].name} ({"ABCDE"[seat..seat + 1]})" }

fn Referee.tell(edit self, seat: Int, text: Str) {
  if not @flyers[seat].has_left { @flyers[seat].unread.add(text) }
}

fn Referee.tell_all(edit self, text: Str) {
  for seat in 0..@flyers.size { @tell(seat, text) }
}

fn picture(symbols: Map<Spot, Text>) -> Text {
  xs = symbols.keys().map(spot => spot.x).sorted()
  ys = symbols.keys().map(spot => spot.y).sorted()
  var text = ""
  for y in ys[0]..=ys[ys.size - 1] {
    var row = "  "
    for x in xs[0]..=xs[xs.size - 1] { row.add((symbols.get(Spot { x, y }) else "").pad_end(2)) }
    text.add("{row.trim_end()}\n")
  }

  text
}
