import ./bird { Bird }
import ./chart { Chart }
import ./drawings { at }
import ./view { view_of }

// The rows are a chart, one character to a spot. `@` is the bird on a passage, and `A` is a nest.
fn ledges_on(rows: [Str]) -> List<Ledge> {
  var bird = Bird { spot: at(0, 0), chart: Chart() }
  for y, row in rows {
    for x, symbol in row.bytes {
      spot = at(x + 30, y - 7)
      if symbol == '@' { bird.spot = spot }
      bird.chart[spot] = match symbol {
        '@' | '.' => :passage
        '#' => :rock
        '?' => :faint_ledge
        '1'..='9' => :ledge(symbol - '0')
        'A' => :nest(0)
        else => continue
      }
    }
  }

  free_ledges(view_of(bird, bird.spot))
}

expect ledges_on(["@.A#"]) == []

test "a route may cross a nest or another ledge" {
  expect ledges_on(["@A?4"]) == [
    Ledge { worth: none, offset: at(2, 0), route: [:east, :east] },
    Ledge { worth: 4, offset: at(3, 0), route: [:east, :east, :east] },
  ]
}

test "a route crosses neither rock nor a spot that isn't charted" {
  row = each("@#5", "@ 5")
  expect ledges_on([row]) == [Ledge { worth: 5, offset: at(2, 0), route: none }]
  expect ledges_on([row, "..."])
    == [Ledge { worth: 5, offset: at(2, 0), route: [:south, :east, :east, :north] }]
}

test "fewest steps come first and no route last, and ties go north, then west" {
  ledges = ledges_on([
    "    7 8",
    "  2    ",
    "  .    ",
    "3.@.4 9",
    "  15   ",
    "  6    ",
  ])
  expect ledges.filter_map(ledge => ledge.worth) == [1, 2, 3, 4, 5, 6, 7, 8, 9]
}
