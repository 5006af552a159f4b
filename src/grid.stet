// Places on a square grid, and the four ways to step between them.

// x grows to the east, and y to the south.
pub data Spot { x: Int, y: Int }

pub table Direction | letter: u8 | dx: Int | dy: Int {
  north             | 'n'        | 0       | -1
  east              | 'e'        | 1       | 0
  south             | 's'        | 0       | 1
  west              | 'w'        | -1      | 0
}

// Two spots are neighbors if they share a side. A shared corner isn't enough.
pub spec fn are_neighbors(a: Spot, b: Spot) -> Bool {
  (a.x == b.x and (a.y == b.y + 1 or b.y == a.y + 1))
    or (a.y == b.y and (a.x == b.x + 1 or b.x == a.x + 1))
}

// Whether `to` is that many steps from `from`, in a straight line.
pub spec fn is_ahead(from: Spot, direction: Direction, steps: Int, to: Spot) -> Bool {
  match direction {
    :north => to.x == from.x and to.y == from.y - steps
    :east => to.x == from.x + steps and to.y == from.y
    :south => to.x == from.x and to.y == from.y + steps
    :west => to.x == from.x - steps and to.y == from.y
  }
}

// Whether those steps lead from `from` to `to`.
pub spec fn ends_at(from: Spot, way: [Direction], to: Spot) -> Bool {
  to.x == from.x + way.sum(step => step.dx) and to.y == from.y + way.sum(step => step.dy)
}

pub fn Spot.step(self, direction: Direction) -> Spot {
  claim are_neighbors(self, result) and is_ahead(self, direction, 1, result)

  Spot { x: @x + direction.dx, y: @y + direction.dy }
}

// Where the spot is, counting from another.
pub fn Spot.seen_from(self, origin: Spot) -> Spot { Spot { x: @x - origin.x, y: @y - origin.y } }

pub fn Spot.neighbors(self) -> [Spot; 4] {
  claim every other: Spot { result.has(other) == are_neighbors(self, other) }

  [@step(:north), @step(:east), @step(:south), @step(:west)]
}

// Every spot that's a neighbor of one of these.
pub fn beside(spots: Set<Spot>) -> Set<Spot> {
  claim every spot: Spot {
    result.has(spot) == any via in spots { are_neighbors(via, spot) }
  }

  var found = Set<Spot>()
  for via in spots {
    invariant every spot: Spot {
      found.has(spot) == any done in spots { not _rest.has(done) and are_neighbors(done, spot) }
    }

    found.extend(via.neighbors())
  }

  found
}
