import ./referee { steps_from }

// A flood fill that shares nothing with the code that places the ledges.
fn reachable(cave: Cave) -> Set<Spot> {
  var found = Set.of([cave.entrance]), pending: List<Spot> = [cave.entrance]
  while pending.pop() is some(spot) {
    for (dx, dy) in [(0, 1), (1, 0), (0, -1), (-1, 0)] {
      next = Spot { x: spot.x + dx, y: spot.y + dy }
      if cave.passages.has(next) and found.add(next) { pending.push(next) }
    }
  }

  found
}

test "a cave is in one piece, and has ledges enough for five birds" {
  cave = generate(each(0..40))
  expect reachable(cave) == cave.passages
  expect cave.ledges.all((spot, _) => cave.passages.has(spot))
  expect cave.ledges.size >= 15
}

test "the seed decides the cave" {
  expect generate(1) == generate(1)
  expect generate(1) != generate(2)
}

test "ledges tend to be better further in" {
  var near = 0, far = 0
  for seed in 0..40 {
    cave = generate(seed)
    depths = steps_from(cave.passages, cave.entrance)
    worths = cave.ledges.keys().sorted_by(spot => depths[spot]).map(spot => Int(cave.ledges[spot]))
    near += worths.first_items(5).sum()
    far += worths.last_items(5).sum()
  }

  expect far - near >= 40 * 5  // a point for each ledge, which luck alone wouldn't give
}
