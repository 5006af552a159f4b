// Scores the nests at dawn.
import ./cave { Worth }
import ./chart { Seat }
import ./game { Game }
import ./grid { Spot }

// Only a bird's best nests count, so it pays to go on looking for better ledges.
pub const scoring_nests = 3

// `nests` has the worth of each nest that counts, best first.
pub data Score { seat: Seat, nests: List<Worth> }

pub fn Score.points(self) -> Int {
  claim result == @nests.sum()

  @nests.sum(worth => Int(worth))
}

// How many of the bird's nests are on ledges that are worth this much or more.
pub spec fn nests_worth(game: Game, seat: Int, at_least: Int) -> Int {
  game.nests.entry_list().count(nest => {
    nest.value == seat and game.cave.ledges.get(nest.key) is some(worth) and worth >= at_least
  })
}

// Whether the score has its bird's three best nests, or all of them if there are fewer. The first
// is worth 7 or more exactly if the bird has one such nest, the second if it has two, and so on.
pub spec fn is_earned(score: Score, game: Game) -> Bool {
  score.nests.size == min(3, nests_worth(game, score.seat, 1))
    and every rank, worth in score.nests {
      every bar: Worth {
        (worth >= bar) == (rank < nests_worth(game, score.seat, bar))
      }
    }
}

pub fn score_of(game: Game, seat: Seat) -> Score {
  claim result.seat == seat and is_earned(result, game)

  // A bird scores nothing without a nest of its own, and something with one.
  claim (result.points() > 0) == any _, owner in game.nests { owner == seat }

  worths = game.nests.filter_map((spot, owner) => if owner == seat {
    game.cave.ledges[spot]
  } else {
    none
  })

  prove identical(worths, own_worths(game.nests.entry_list(), game.cave.ledges, seat))
  prove every bar: Worth {
    worths.count(worth => worth >= bar) == nests_worth(game, seat, bar)
  } by {
    count_own_worths(game.nests.entry_list(), game.cave.ledges, seat, bar)
  }

  best_first = worths.sorted().reversed()
  prove every bar: Worth {
    best_first.count(worth => worth >= bar) == nests_worth(game, seat, bar)
  }

  prove best_first.size == nests_worth(game, seat, 1)
  prove every rank, worth in best_first {
    every bar: Worth { (worth >= bar) == (rank < nests_worth(game, seat, bar)) }
  } by {
    rank_by_count(best_first, rank, bar)
  }

  Score { seat, nests: best_first.first_items(scoring_nests) }
}

spec fn own_worths(nests: [MapEntry<Spot, Seat>], ledges: Map<Spot, Worth>, seat: Seat) -> [Worth] {
  nests.filter_map(nest => if nest.value == seat { ledges.get(nest.key) } else { none })
}

proof fn count_own_worths(
  nests: [MapEntry<Spot, Seat>],
  ledges: Map<Spot, Worth>,
  seat: Seat,
  bar: Int,
) {
  decreases nests.size
  claim own_worths(nests, ledges, seat).count(worth => worth >= bar) == nests.count(nest => {
    nest.value == seat and ledges.get(nest.key) is some(worth) and worth >= bar
  })

  if nests.size > 0 { count_own_worths(nests[..nests.size - 1], ledges, seat, bar) }
}

// In a list that's best first, the worths that reach the bar come before all the others.
proof fn rank_by_count(worths: [Worth], rank: Int, bar: Int) {
  require 0 <= rank < worths.size
  require every i in 0..worths.size {
    every j in i..worths.size { worths[i] >= worths[j] }
  }

  claim (worths[rank] >= bar) == (rank < worths.count(worth => worth >= bar))
}

// Whether this is every bird's score, best first. Birds that tie are in the order of their seats.
pub spec fn are_standings(scores: [Score], game: Game) -> Bool {
  scores.size == game.birds.size
    and (every seat in 0..game.birds.size { scores.count(score => score.seat == seat) == 1 })
    and (every score in scores { is_earned(score, game) })
    and every place in 1..scores.size {
      (above, below) = (scores[place - 1], scores[place])
      above.nests.sum() > below.nests.sum()
        or (above.nests.sum() == below.nests.sum() and above.seat < below.seat)
    }
}

pub fn standings(game: Game) -> List<Score> {
  claim are_standings(result, game)

  scores = List.filled_by(game.birds.size, seat => score_of(game, seat))

  // The seats are counted before the sort, which keeps this proof quick.
  prove every seat in 0..scores.size { scores.count(score => score.seat == seat) == 1 }
  scores.sorted_by(score => -score.points())
}

// Birds that tie share the win, but a bird with no nest never wins.
pub fn winners(scores: [Score]) -> List<Seat> {
  claim every seat: Seat {
    result.has(seat) == any score in scores {
      score.seat == seat
        and score.nests.size > 0
        and every rival in scores { rival.nests.sum() <= score.nests.sum() }
    }
  }

  // Somebody wins, unless nobody nested.
  claim result.is_empty() == every score in scores { score.nests.is_empty() }

  spec best = scores.max_by(score => score.nests.sum())
  prove if best is some(top) {
    every rival in scores { rival.nests.sum() <= top.nests.sum() }
  }

  prove every score in scores { (score.nests.sum() > 0) == (score.nests.size > 0) }

  scores
    .filter(score => score.points() > 0 and scores.all(other => other.points() <= score.points()))
    .map(score => score.seat)
}
