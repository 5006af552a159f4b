fn passages_of(rows: [Str]) -> Passages {
  var passages = Set<Spot>()
  for y, row in rows {
    for x, byte in row.bytes {
      if byte == '.' { passages.add(Spot { x, y }) }
    }
  }

  passages
}

const corner = Spot { x: 0, y: 0 }

test "a path goes around rock, and is out of range if it's one step too long" {
  passages = passages_of([".#.", ".#.", "..."])
  behind_wall = Spot { x: 2, y: 0 }
  expect distances(passages, corner, 6).get(behind_wall) == 6
  expect distances(passages, corner, 5).get(behind_wall) is none
}

test "the shorter of two ways is taken" {
  expect distances(passages_of(["...", ".#.", "..."]), corner, 9).get(Spot { x: 1, y: 2 }) == 3
}

test "nothing slips between corners" {
  expect distances(passages_of([".#", "#."]), corner, 9).keys() == [corner]
}

fn route_between(rows: [Str], from: (Int, Int), to: (Int, Int)) -> Text? {
  routes = shortest_routes(passages_of(rows), Spot { x: from.0, y: from.1 })
  route = try routes.get(Spot { x: to.0, y: to.1 })
  route.map(step => step.letter).utf8_lossy()
}

expect route_between(["."], (0, 0), (0, 0)) == ""
expect route_between([".#.", ".#.", "..."], (0, 0), (2, 0)) == "sseenn"
expect route_between([".#", "#."], (0, 0), (1, 1)) is none

test "of routes that are equally short, each step prefers north, then east, south and west" {
  (from, to, route) = each(
    ((0, 2), (2, 0), "nnee"),
    ((0, 0), (2, 2), "eess"),
    ((2, 0), (0, 2), "ssww"),
    ((2, 2), (0, 0), "nnww"),
    ((0, 1), (2, 1), "nees"),
    ((1, 0), (1, 2), "essw"),
  )
  expect route_between(["...", ".#.", "..."], from, to) == route
}

test "a route that's traced back has the same preferences, but for its last step first" {
  (from, to, route) = each(
    ((0, 2), (2, 0), "eenn"),
    ((0, 0), (2, 2), "ssee"),
    ((2, 0), (0, 2), "wwss"),
    ((2, 2), (0, 0), "wwnn"),
    ((0, 1), (2, 1), "seen"),
    ((1, 0), (1, 2), "wsse"),
  )
  steps_to = distances(passages_of(["...", ".#.", "..."]), Spot { x: from.0, y: from.1 }, 4)
  traced = retraced_route(steps_to, Spot { x: to.0, y: to.1 })
  expect traced.map(step => step.letter).utf8_lossy() == route
}
