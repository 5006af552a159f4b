// A bird, and how what it hears and touches gets onto its chart.
import ./cave { Cave }
import ./chart { Chart, Clarity, Nests, Seat, gains_only_outline, has_charted, is_truthful, note }
import ./flight { Flight, Route, fly }
import ./grid { Spot }
import ./paths { are_distances, distances, is_within }
import ./sound { Bearing, Click, echo, echoes, is_bearing, is_in_scrap, overhear }

pub data Bird { spot: Spot, chart: Chart }

pub spec fn fits_cave(bird: Bird, cave: Cave, nests: Nests) -> Bool {
  cave.passages.has(bird.spot) and is_truthful(bird.chart, cave, nests)
}

// Whether a bird that's at `here` hears the spot, when a click is made at `from`.
pub spec fn hears(
  cave: Cave,
  from: Spot,
  click: Click,
  here: Spot,
  is_caller: Bool,
  spot: Spot,
) -> Bool {
  if is_caller { return echoes(cave.passages, from, click, spot) }
  is_within(cave.passages, from, here, click.range) and is_in_scrap(cave, from, click, here, spot)
}

// Only a bird's own soft click is clear.
pub spec fn click_clarity(click: Click, is_caller: Bool) -> Clarity {
  if is_caller and click is :soft { :clear } else { :faint }
}

pub fn Bird.touch_ground(edit self, cave: Cave, nests: Nests) {
  note(edit @chart, cave, nests, Set.of([@spot]), :clear)
}

pub fn Bird.fly(edit self, cave: Cave, nests: Nests, route: Route) -> Flight {
  flight = fly(cave.passages, @spot, route)
  @spot = flight.trail[flight.steps()]
  note(edit @chart, cave, nests, flight.touched(), :clear)
  flight
}

// Lets each bird hear the click, and returns the bearing that each one gets.
pub fn spread_click(
  edit birds: List<Bird>,
  cave: Cave,
  nests: Nests,
  caller: Seat,
  click: Click,
) -> List<Bearing?> {
  claim birds.size == (old birds).size == result.size
  claim every seat, bird in birds {
    has_heard(
      (old birds)[seat],
      bird,
      result[seat],
      cave,
      nests,
      (old birds)[caller].spot,
      click,
      seat == caller,
    )
  }

  from = birds[caller].spot
  from_caller = distances(cave.passages, from, click.range)
  var bearings = List<Bearing?>()
  for seat in 0..birds.size {
    invariant bearings.size == seat and birds.size == (old birds).size

    bearings.push(birds[seat].hear(cave, nests, from, click, from_caller, seat == caller))
  }

  bearings
}

pub spec fn has_heard(
  before: Bird,
  after: Bird,
  bearing: Bearing?,
  cave: Cave,
  nests: Nests,
  from: Spot,
  click: Click,
  is_caller: Bool,
) -> Bool {
  after.spot == before.spot
    and (fits_cave(after, cave, nests) or not fits_cave(before, cave, nests))
    and (bearing is not none)
      == (not is_caller and is_within(cave.passages, from, before.spot, click.range))
    and (if bearing is some(sides) {
      is_bearing(sides, cave.passages, from, click, before.spot)
    } else {
      true
    })
    and (is_caller or gains_only_outline(before.chart, after.chart))
    and has_charted(
      before.chart,
      after.chart,
      cave,
      nests,
      click_clarity(click, is_caller),
      spot => hears(cave, from, click, before.spot, is_caller, spot),
    )
}

fn Bird.hear(
  edit self,
  cave: Cave,
  nests: Nests,
  from: Spot,
  click: Click,
  from_caller: Map<Spot, Size>,
  is_caller: Bool,
) -> Bearing? {
  proved require are_distances(from_caller, cave.passages, from, click.range)
  claim has_heard(old self, self, result, cave, nests, from, click, is_caller)

  if is_caller {
    clarity: Clarity = if click is :soft { :clear } else { :faint }
    note(edit @chart, cave, nests, echo(cave.passages, from, click), clarity)
    return none
  }

  hearing = try overhear(cave, from, click, from_caller, @spot)
  note(edit @chart, cave, nests, hearing.scrap, :faint)
  hearing.bearing
}

// Every bird that's on the ledge feels the new nest.
pub fn notice_nest(edit birds: List<Bird>, cave: Cave, nests: Nests, ledge: Spot) {
  claim birds.size == (old birds).size
  claim every seat, bird in birds { has_noticed((old birds)[seat], bird, cave, nests, ledge) }

  for seat in 0..birds.size {
    if birds[seat].spot == ledge { birds[seat].touch_ground(cave, nests) }
  }
}

pub spec fn has_noticed(before: Bird, after: Bird, cave: Cave, nests: Nests, ledge: Spot) -> Bool {
  after.spot == before.spot
    and (fits_cave(after, cave, nests) or not fits_cave(before, cave, nests))
    and has_charted(
      before.chart,
      after.chart,
      cave,
      nests,
      :clear,
      spot => spot == ledge and spot == before.spot,
    )
}
