import ./drawings { at, draw_cave }

fn corridor() -> Cave { draw_cave(["E{".".repeat(30)}"]) }

fn hear(cave: Cave, caller: Spot, click: Click, listener: Spot) -> Hearing? {
  overhear(cave, caller, click, distances(cave.passages, caller, click.range), listener)
}

test "a soft click carries 10 steps, and a loud one 22" {
  (click, range) = each((Click.soft, 10), (Click.loud, 22))
  expect hear(corridor(), at(0, 0), click, at(range, 0)) is not none
  expect hear(corridor(), at(0, 0), click, at(range + 1, 0)) is none
}

test "an echo comes back from half as far" {
  heard = echo(corridor().passages, at(0, 0), :soft)
  expect heard.has(at(5, 0)) and not heard.has(at(6, 0))
  expect heard.has(at(4, 1)) and not heard.has(at(5, 1))
}

test "a wall's distance is given only if the wall echoes" {
  (passages, click, x) = (corridor().passages, each(Click.all), each(15..=30))
  expected = if echo(passages, at(x, 0), click).has(at(31, 0)) { some(30 - x) } else { none }
  expect wall_distance(passages, at(x, 0), click, :east) == expected
  expect wall_distance(passages, at(x, 0), click, :north) == 0
}

test "a thin wall stops a click, and the bearing follows the way around it" {
  cave = draw_cave(["E......", "######.", "......."])
  expect hear(cave, at(0, 0), :soft, at(0, 2)) is none
  expect not echo(cave.passages, at(0, 0), :loud).has(at(0, 2))

  hearing = hear(cave, at(0, 0), :loud, at(0, 2)) else panic("not heard")
  expect hearing.bearing == [:east]
  expect hearing.scrap == Set.of([at(0, 2), at(1, 2), at(2, 2), at(3, 2), at(4, 2)])
}

test "a sound can arrive on two sides at once, or on none" {
  cave = draw_cave(["E..", ".#.", "..."])
  expect hear(cave, at(0, 0), :soft, at(2, 2))?.bearing == [:north, :west]
  expect hear(cave, at(1, 0), :soft, at(1, 2))?.bearing == [:east, :west]
  expect hear(cave, at(0, 0), :soft, at(0, 0))?.bearing == []
}

fn ledges_overheard(click: Click, listener_x: Int) -> List<Int> {
  cave = draw_cave(["12..3.E................"])
  hearing = hear(cave, cave.entrance, click, at(listener_x, 0)) else panic("not heard")
  hearing.scrap.keys().filter_map(spot => cave.ledges.get(spot).map(worth => Int(worth))).sorted()
}

test "a click gives away the ledges near the caller, if their echo reaches the listener" {
  expect ledges_overheard(:loud, 7) == [2, 3]
  expect ledges_overheard(:loud, 18) == [2, 3]
  expect ledges_overheard(:loud, 19) == [3]
  expect ledges_overheard(:soft, 12) == [3]
  expect ledges_overheard(:soft, 13) == []
}
