// Scores the nests at dawn.
import ./cave { Worth }
import ./chart { Seat }
import ./game { Game }

// Only a bird's best nests count, so it pays to go on looking for better ledges.
pub const scoring_nests = 3

// `nests` has the worth of each nest that counts, best first.
pub data Score { seat: Seat, nests: List<Worth> }

pub fn Score.points(self) -> Int { @nests.sum(worth => Int(worth)) }

pub fn score_of(game: Game, seat: Seat) -> Score {
  worths = game.nests.filter_map((spot, owner) => if owner == seat {
    game.cave.ledges[spot]
  } else {
    none
  })

  Score { seat, nests: worths.sorted().reversed().first_items(scoring_nests) }
}

// Every bird's score, best first. Birds that tie are in the order of their seats.
pub fn standings(game: Game) -> List<Score> {
  List.filled_by(game.birds.size, seat => score_of(game, seat)).sorted_by(score => -score.points())
}

// Birds that tie share the win, but a bird with no nest never wins.
pub fn winners(scores: [Score]) -> List<Seat> {
  scores
    .filter(score => score.points() > 0 and scores.all(other => other.points() <= score.points()))
    .map(score => score.seat)
}
