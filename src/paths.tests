fn passages_of(rows: [Str]) -> Passages {
  var passages = Set<Spot>()
  for y, row in rows {
    for x, byte in row.bytes {
      if byte == '.' { passages.add(Spot { x, y }) }
    }
  }

  passages
}

const corner = Spot { x: 0, y: 0 }

test "a path goes around rock, and is out of range if it's one step too long" {
  passages = passages_of([".#.", ".#.", "..."])
  behind_wall = Spot { x: 2, y: 0 }
  expect distances(passages, corner, 6).get(behind_wall) == 6
  expect distances(passages, corner, 5).get(behind_wall) is none
}

test "the shorter of two ways is taken" {
  expect distances(passages_of(["...", ".#.", "..."]), corner, 9).get(Spot { x: 1, y: 2 }) == 3
}

test "nothing slips between corners" {
  expect distances(passages_of([".#", "#."]), corner, 9).keys() == [corner]
}
