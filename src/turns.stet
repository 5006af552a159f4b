// Whose turn it is, from dusk until dawn.
import ./chart { Seat }

pub const min_birds = 2
pub const max_birds = 5

pub type FlockSize = Int where min_birds <= it <= max_birds
pub type Rounds = Int where 1 <= it <= 1000

pub type Turns {
  pub readonly is_present: List<Bool>,  // for each seat, whether its player is still here
  pub readonly last_round: Rounds,
  pub readonly round: Rounds = 1,
  pub readonly current: Seat? = 0,  // none at dawn
}
  claim @round <= @last_round
  // The night never waits for a player who has left.
  claim if @current is some(seat) { seat < @is_present.size and @is_present[seat] }

pub fn Turns.new(flock_size: FlockSize, last_round: Rounds) -> Turns {
  claim result.is_present.size == flock_size

  Turns { is_present: List.filled(flock_size, true), last_round }
}

// No more turns than this are left before dawn.
pub spec fn Turns.left(self) -> Int {
  seat = @current else return 0
  (@last_round - @round + 1) * @is_present.size - seat
}

pub fn Turns.advance(edit self) {
  claim old @current is none or 0 <= @left() < (old self).left()
  claim @is_present == old @is_present

  seat = @current else return
  (@round, @current) = turn_after(@is_present, @round, @last_round, seat)
}

pub fn Turns.leave(edit self, seat: Seat) {
  require seat < @is_present.size
  claim @is_present == (old @is_present).with_item_at(seat, false)
  claim @left() <= (old self).left()

  @is_present[seat] = false
  if @current == seat {
    (@round, @current) = turn_after(@is_present, @round, @last_round, seat)
  }
}

fn turn_after(
  is_present: [Bool],
  round: Rounds,
  last_round: Rounds,
  seat: Seat,
) -> (Rounds, Seat?) {
  for next in seat + 1..is_present.size {
    if is_present[next] { return (round, next) }
  }

  if round < last_round and is_present.find(true) is some(first) { return (round + 1, first) }
  (round, none)
}
