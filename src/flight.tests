import ./drawings { at, draw_cave }

fn flight_along(route: Route) -> Flight {
  fly(draw_cave(["E.#.", "#..."]).passages, at(0, 0), route)
}

test "a flight can turn corners" {
  expect flight_along([:east, :south, :east])
    == Flight { trail: [at(0, 0), at(1, 0), at(1, 1), at(2, 1)], wall: none }
}

test "a flight ends at the first rock, even if the route would come out beyond it" {
  expect flight_along([:east, :east, :east])
    == Flight { trail: [at(0, 0), at(1, 0)], wall: at(2, 0) }
  expect flight_along([:north, :south]) == Flight { trail: [at(0, 0)], wall: at(0, -1) }
}
