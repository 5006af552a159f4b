// A cave: its passages, its entrance and its nesting ledges.
import random { Rng }
import ./digging
import ./grid { Spot }
import ./paths { Passages, distances, is_within }

const max_ledges = 24
const min_ledge_depth = 7  // in steps from the entrance
const min_ledge_spacing = 3

// The points that a nest on a ledge scores.
pub type Worth = Int where 1 <= it <= 9

pub type Cave {
  pub readonly passages: Passages,
  pub readonly entrance: Spot,
  pub readonly ledges: Map<Spot, Worth>,
}
  claim @passages.has(@entrance)
  // Every ledge is reachable from the entrance.
  claim every spot, _ in @ledges { is_within(@passages, @entrance, spot, @passages.size) }

pub fn Cave.new(take passages: Passages, entrance: Spot, take ledges: Map<Spot, Worth>) -> Cave {
  proved require passages.has(entrance)
  proved require every spot, _ in ledges { is_within(passages, entrance, spot, passages.size) }

  Cave { passages, entrance, ledges }
}

// The same seed always gives the same cave.
pub fn generate(seed: Int) -> Cave {
  claim not result.ledges.has(result.entrance)

  var rng = random.new(seed)
  digging.Dig { passages, entrance } = digging.dig(edit rng)
  ledges = pick_ledges(edit rng, distances(passages, entrance, passages.size))
  Cave(passages, entrance, ledges)
}

// `depths` has each spot that can be reached, and how far it is from the entrance.
fn pick_ledges(edit rng: Rng, depths: Map<Spot, Size>) -> Map<Spot, Worth> {
  claim every spot, _ in result { depths.get(spot) is some(depth) and depth > 0 }

  deepest = depths.values().max() else panic("the entrance can always be reached")
  var sites = depths.keys(), ledges = Map<Spot, Worth>()
  rng.shuffle(edit sites)
  for site in sites {
    depth = depths[site]
    if ledges.size < max_ledges
        and depth >= min_ledge_depth
        and is_chamber_wall(depths, site)
        and ledges.all((other, _) => are_apart(site, other)) {
      ledges[site] = pick_worth(edit rng, depth, deepest)
    }
  }

  ledges
}

// Whether the spot lies against rock, and in a wider place than a tunnel.
fn is_chamber_wall(open: Map<Spot, Size>, spot: Spot) -> Bool {
  var room = 0
  for y in spot.y - 1..=spot.y + 1 {
    for x in spot.x - 1..=spot.x + 1 {
      if open.has(Spot { x, y }) { room += 1 }
    }
  }

  room >= 5 and spot.neighbors().any(neighbor => not open.has(neighbor))
}

fn are_apart(a: Spot, b: Spot) -> Bool {
  (a.x - b.x).abs() + (a.y - b.y).abs() >= min_ledge_spacing
}

// Deeper ledges tend to be better, but luck counts for enough that it pays to listen.
fn pick_worth(edit rng: Rng, depth: Size, deepest: Size) -> Worth {
  1 + depth * 5 / (deepest + 1) + rng.below(5)
}
