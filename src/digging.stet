// Digs a cave's shape: a chamber in each square of a lattice, and winding tunnels between them.
import graph { UnionFind }
import random { Rng }
import ./grid { Direction, Spot }
import ./paths { Passages }

const columns = 5
const rows = 3
const square_size = 7
const loop_chance = 0.4  // of digging a tunnel between chambers that are already connected

// The middle of the top row has three ways out, so that rivals needn't follow each other.
const entrance_chamber = columns / 2

pub data Dig { passages: Passages, entrance: Spot }

pub fn dig(edit rng: Rng) -> Dig {
  claim result.passages.has(result.entrance)

  var passages = Passages()
  centers = List.filled_by(columns * rows, chamber => pick_center(edit rng, chamber))
  for center in centers { dig_chamber(edit passages, edit rng, center) }
  for (a, b) in pick_tunnels(edit rng) {
    dig_tunnel(edit passages, edit rng, centers[a], centers[b])
  }

  entrance = centers[entrance_chamber]
  passages.add(entrance)
  Dig { passages, entrance }
}

fn pick_center(edit rng: Rng, chamber: Int) -> Spot {
  Spot {
    x: chamber % columns * square_size + 3 + rng.below(2),
    y: chamber / columns * square_size + 3 + rng.below(2),
  }
}

// A chamber is a ragged blob, which grows from its center by short random walks.
fn dig_chamber(edit passages: Passages, edit rng: Rng, center: Spot) {
  for _ in 0..4 + rng.below(7) {
    var spot = center
    for _ in 0..7 {
      passages.add(spot)
      next = spot.step(Direction.all[rng.below(4)])
      if (next.x - center.x).abs() <= 2 and (next.y - center.y).abs() <= 2 { spot = next }
    }
  }
}

// Pairs of chambers to join: a random spanning tree, a few loops, and each way from the entrance.
fn pick_tunnels(edit rng: Rng) -> List<(Int, Int)> {
  var pairs = List<(Int, Int)>(), joined = UnionFind()
  for chamber in 0..columns * rows {
    if chamber % columns < columns - 1 { pairs.push((chamber, chamber + 1)) }
    if chamber / columns < rows - 1 { pairs.push((chamber, chamber + columns)) }
  }

  rng.shuffle(edit pairs)
  pairs.filter(((a, b)) => {
    joined.union(a, b) or a == entrance_chamber or b == entrance_chamber or rng.chance(loop_chance)
  })
}

fn dig_tunnel(edit passages: Passages, edit rng: Rng, from: Spot, to: Spot) {
  var spot = from
  while spot != to {
    (dx, dy) = (to.x - spot.x, to.y - spot.y)
    if rng.below(dx.abs() + dy.abs()) < dx.abs() {
      spot.x += dx.sign()
    } else {
      spot.y += dy.sign()
    }

    passages.add(spot)
  }
}
