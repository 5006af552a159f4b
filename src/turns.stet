// Whose turn it is, from dusk until dawn. Odd rounds run from the first seat to the last, and even
// rounds run back.
import ./chart { Seat }

pub const min_birds = 2
pub const max_birds = 5

pub type FlockSize = Int where min_birds <= it <= max_birds
pub type Rounds = Int where 1 <= it <= 1000

pub type Turns {
  pub readonly is_present: List<Bool>,  // for each seat, whether its player is still here
  pub readonly last_round: Rounds,
  pub readonly round: Rounds = 1,
  pub readonly current: Seat? = 0,  // none at dawn
}
  claim @round <= @last_round
  // The night never waits for a player who has left.
  claim if @current is some(seat) { seat < @is_present.size and @is_present[seat] }

pub fn Turns.new(flock_size: FlockSize, last_round: Rounds) -> Turns {
  claim result.is_present.size == flock_size and result.last_round == last_round
  claim every seat in 0..flock_size { result.is_present[seat] and result.had(seat) == 0 }

  Turns { is_present: List.filled(flock_size, true), last_round }
}

// How many seats come before this one in the current round.
pub spec fn Turns.place(self, seat: Int) -> Int {
  if @round % 2 == 1 { seat } else { @is_present.size - 1 - seat }
}

// No more turns than this are left before dawn.
pub spec fn Turns.left(self) -> Int {
  seat = @current else return 0
  (@last_round - @round + 1) * @is_present.size - @place(seat)
}

// How many turns a bird that's still present has had: one in each round that's over, and one in
// this round if its seat has been passed. At dawn, that's one for every round of the night.
pub spec fn Turns.had(self, seat: Int) -> Int {
  mover = @current else return @last_round
  if @place(seat) < @place(mover) { @round } else { @round - 1 }
}

// Of two birds, the one that's ahead has had just one more turn. If that was its turn of an odd
// round, it's the earlier seat, and otherwise it's the later. This is in terms of turns had, so it
// doesn't take `place` on trust.
pub proof fn first_to_move_alternates(turns: Turns, earlier: Seat, later: Seat) {
  require earlier < later < turns.is_present.size

  claim turns.had(earlier) <= turns.had(later)
    or (turns.had(earlier) == turns.had(later) + 1 and turns.had(earlier) % 2 == 1)
  claim turns.had(later) <= turns.had(earlier)
    or (turns.had(later) == turns.had(earlier) + 1 and turns.had(later) % 2 == 0)
}

// Whether one turn was taken, by the bird whose turn it was, and no other bird lost or gained one.
// So the turn can't skip a bird, come back early or jump to dawn.
pub spec fn one_turn_passed(before: Turns, after: Turns) -> Bool {
  after.is_present == before.is_present
    and after.last_round == before.last_round
    and every seat, is_present in after.is_present {
      not is_present or after.had(seat) == before.had(seat) + Int(before.current == seat)
    }
}

// Whether only this bird left, and none of those that stay lost or gained a turn.
pub spec fn one_bird_left(before: Turns, after: Turns, leaver: Int) -> Bool {
  0 <= leaver < before.is_present.size
    and after.is_present == before.is_present.with_item_at(leaver, false)
    and after.last_round == before.last_round
    and every seat, is_present in after.is_present {
      not is_present or after.had(seat) == before.had(seat)
    }
}

pub fn Turns.advance(edit self) {
  claim old @current is none or 0 <= @left() < (old self).left()
  claim one_turn_passed(old self, self)

  seat = @current else return
  (@round, @current) = turn_after(@is_present, @round, @last_round, seat)
}

pub fn Turns.leave(edit self, seat: Seat) {
  require seat < @is_present.size
  claim one_bird_left(old self, self, seat)
  claim @left() <= (old self).left()
  claim if old @current == seat {
    @left() < (old self).left()
  } else {
    @current == old @current and @round == old @round
  }

  @is_present[seat] = false
  if @current == seat {
    (@round, @current) = turn_after(@is_present, @round, @last_round, seat)
  }
}

fn turn_after(
  is_present: [Bool],
  round: Rounds,
  last_round: Rounds,
  seat: Seat,
) -> (Rounds, Seat?) {
  if next_present(is_present, round, seat) is some(next) { return (round, next) }
  if round < last_round and first_present(is_present, round + 1) is some(first) {
    return (round + 1, first)
  }

  (round, none)
}

fn first_present(is_present: [Bool], round: Rounds) -> Seat? {
  if round % 2 == 1 { is_present.find(true) } else { is_present.find_last_where(each => each) }
}

fn next_present(is_present: [Bool], round: Rounds, seat: Seat) -> Seat? {
  if round % 2 == 0 { return is_present[..seat].find_last_where(each => each) }
  is_present[seat + 1..].find(true).map(skipped => seat + 1 + skipped)
}
