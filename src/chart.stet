// One bird's chart of the cave.
import ./cave { Cave, Worth }
import ./grid { Spot }

// A bird's number in its flock, from 0 in order of arrival. turns.stet says which seat moves when.
pub type Seat = Size

// Whose nest is on each ledge that has one.
pub type Nests = Map<Spot, Seat>

pub type Mark = rock | passage | faint_ledge | ledge(Worth) | nest(owner: Seat)

// A faint sound tells a ledge from a passage, but not what it's worth or whether it's taken.
pub type Clarity = faint | clear

pub type Chart = Map<Spot, Mark>

// A ledge's mark can be out of date, since a rival may have nested there unheard.
pub spec fn is_true(mark: Mark, cave: Cave, nests: Nests, spot: Spot) -> Bool {
  match mark {
    :rock => not cave.passages.has(spot)
    :passage => cave.passages.has(spot) and not cave.ledges.has(spot)
    :faint_ledge => cave.ledges.has(spot)
    :ledge(worth) => cave.ledges.get(spot) == worth
    :nest(owner) => nests.get(spot) == owner
  }
}

pub spec fn is_truthful(chart: Chart, cave: Cave, nests: Nests) -> Bool {
  every spot, mark in chart { is_true(mark, cave, nests, spot) }
}

pub fn mark_for(cave: Cave, nests: Nests, spot: Spot, clarity: Clarity) -> Mark {
  claim is_true(result, cave, nests, spot)

  // A faint sound never tells a ledge's worth or its nest, and a clear one is up to date.
  claim if cave.ledges.has(spot) {
    (result is :faint_ledge) == (clarity is :faint)
      and (result is :nest(_)) == (clarity is :clear and nests.has(spot))
  }

  if not cave.passages.has(spot) { return :rock }
  worth = cave.ledges.get(spot) else return :passage
  if clarity is :faint { return :faint_ledge }
  if nests.get(spot) is some(owner) { :nest(owner) } else { :ledge(worth) }
}

// Whether each spot that was sensed is now marked, and every other spot is as it was. A faint mark
// never replaces one that's already there.
pub spec fn has_charted(
  before: Chart,
  after: Chart,
  cave: Cave,
  nests: Nests,
  clarity: Clarity,
  is_sensed: fn(Spot) -> Bool,
) -> Bool {
  every spot: Spot {
    if is_sensed(spot) and (clarity is :clear or not before.has(spot)) {
      after.get(spot) == mark_for(cave, nests, spot, clarity)
    } else {
      after.get(spot) == before.get(spot)
    }
  }
}

// Whether every mark that's new or changed is just a passage, or a ledge of unknown worth.
pub spec fn gains_only_outline(before: Chart, after: Chart) -> Bool {
  every spot, mark in after { mark is :passage | :faint_ledge or before.get(spot) == mark }
}

pub fn note(edit chart: Chart, cave: Cave, nests: Nests, spots: Set<Spot>, clarity: Clarity) {
  claim has_charted(old chart, chart, cave, nests, clarity, spot => spots.has(spot))
  claim if is_truthful(old chart, cave, nests) { is_truthful(chart, cave, nests) }

  for spot in spots {
    if clarity is :clear or not chart.has(spot) {
      chart[spot] = mark_for(cave, nests, spot, clarity)
    }
  }
}
