// Draws charts as text. A spot is two characters wide, so that it looks square.
import ./bird { Bird }
import ./chart { Chart, Mark, Nests, Seat, mark_for }
import ./cave { Cave }
import ./grid { Spot, beside }
import ./paths { Passages }

pub const legend = "@ you   . passage   ## rock   ^ entrance   ? ledge   1-9 its worth   A-E nest"

// The letter that marks a bird's nests.
pub fn seat_letter(seat: Seat) -> Str { ["A", "B", "C", "D", "E"][seat] }

// This isn't given the cave, so it can only draw what the bird knows.
pub fn draw_chart(bird: Bird, entrance: Spot) -> Text {
  draw(lay_out(bird.chart), (spot, mark) => if spot == bird.spot {
    "@"
  } else {
    symbol(spot, mark, entrance)
  })
}

// The whole cave, with each nest shown beside its ledge's worth.
pub fn draw_whole_cave(cave: Cave, nests: Nests) -> Text {
  chart = Map.of(beside(cave.passages).keys(), spot => (spot, mark_for(cave, nests, spot, :clear)))
  draw(lay_out(chart), (spot, mark) => {
    text = symbol(spot, mark, cave.entrance)
    if mark is :nest(_) { "{text}{cave.ledges[spot]}" } else { text }
  })
}

fn symbol(spot: Spot, mark: Mark, entrance: Spot) -> Text {
  match mark {
    :rock => "##"
    :passage => if spot == entrance { "^" } else { "." }
    :faint_ledge => "?"
    :ledge(worth) => "{worth}"
    :nest(owner) => seat_letter(owner)
  }
}

// A rectangle of marks, in rows from north to south. Its first spot is the north-west corner.
data Sheet { corner: Spot, rows: List<List<Mark?>> }

spec fn Sheet.width(self) -> Int {
  if @rows.size == 0 { 0 } else { @rows[0].size }
}

// Whether this is the smallest sheet that holds every mark, with each in its place and no others.
spec fn Sheet.shows(self, chart: Chart) -> Bool {
  (west, north) = (@corner.x, @corner.y)
  (east, south) = (west + @width() - 1, north + @rows.size - 1)
  (every marks in @rows { marks.size == @width() })
    and (every spot, _ in chart { west <= spot.x <= east and north <= spot.y <= south })
    and (any spot, _ in chart { spot.x == west })
    and (any spot, _ in chart { spot.x == east })
    and (any spot, _ in chart { spot.y == north })
    and (any spot, _ in chart { spot.y == south })
    and every row, marks in @rows {
      every column, known in marks {
        known == chart.get(Spot { x: west + column, y: north + row })
      }
    }
}

fn lay_out(chart: Chart) -> Sheet {
  claim result.shows(chart)

  (west, east) = span(chart.map((spot, _) => spot.x))
  (north, south) = span(chart.map((spot, _) => spot.y))
  rows = List.filled_by(south - north + 1, row => {
    List.filled_by(east - west + 1, column => chart.get(Spot { x: west + column, y: north + row }))
  })

  Sheet { corner: Spot { x: west, y: north }, rows }
}

// What a person can read from the picture of a bird's chart and the news of its perch. Unlike the
// chart, it doesn't hold where in the cave the marks are, or the order in which they were made.
// Its spots count columns and rows from the picture's corner.
pub data View { rows: List<List<Mark?>>, here: Spot, entrance: Spot }

// Whether each mark is on the bird's chart, as far from the bird as it's shown to be.
pub spec fn View.is_of(self, bird: Bird) -> Bool {
  every y, marks in @rows {
    every x, known in marks {
      known is none or any spot, mark in bird.chart {
        spot.x - bird.spot.x == x - @here.x
          and spot.y - bird.spot.y == y - @here.y
          and known == mark
      }
    }
  }
}

pub fn view_of(bird: Bird, entrance: Spot) -> View {
  claim result.mark_at(result.here) == bird.chart.get(bird.spot) and result.is_of(bird)

  Sheet { corner, rows } = lay_out(bird.chart)
  View { rows, here: bird.spot.seen_from(corner), entrance: entrance.seen_from(corner) }
}

pub fn View.mark_at(self, spot: Spot) -> Mark? {
  marks = try @rows.get(spot.y)
  try marks.get(spot.x)
}

// The spots that are shown to be open.
pub fn View.passages(self) -> Passages {
  claim every spot in result { @mark_at(spot) is some(mark) and mark is not :rock }

  var passages = Passages()
  for y, marks in @rows {
    for x, known in marks {
      if known is some(mark) and mark is not :rock { passages.add(Spot { x, y }) }
    }
  }

  passages
}

fn draw(sheet: Sheet, symbol_for: fn(Spot, Mark) -> Text) -> Text {
  var picture = ""
  for row, marks in sheet.rows {
    var line = "  "
    for column, known in marks {
      spot = Spot { x: sheet.corner.x + column, y: sheet.corner.y + row }
      line.add(if known is some(mark) { symbol_for(spot, mark).pad_end(2) } else { "  " })
    }

    picture.add("{line.trim_end()}\n")
  }

  picture
}

fn span(numbers: [Int]) -> (Int, Int) {
  claim numbers.has(result.0) and numbers.has(result.1)
  claim every number in numbers { result.0 <= number <= result.1 }

  sorted = numbers.sorted()
  (sorted[0], sorted[sorted.size - 1])
}

proof fn same_sheet(a: Sheet, b: Sheet, chart_a: Chart, chart_b: Chart) {
  require chart_a == chart_b, a.shows(chart_a), b.shows(chart_b)
  claim identical(a, b)

  prove a.corner == b.corner and a.width() == b.width() and a.rows.size == b.rows.size
  prove every row in 0..a.rows.size { a.rows[row] == b.rows[row] }
}

// A picture depends on a chart's marks, and not on the order in which they were made.
pub proof fn same_picture(a: Bird, b: Bird, entrance: Spot) {
  require a == b
  claim if draw_chart(a, entrance) returns picture_a and draw_chart(b, entrance) returns picture_b {
    picture_a == picture_b
  }

  if lay_out(a.chart) returns sheet_a and lay_out(b.chart) returns sheet_b {
    same_sheet(sheet_a, sheet_b, a.chart, b.chart)
  }
}

// Whether one chart is the other, moved this far east and south.
spec fn is_shifted(a: Chart, b: Chart, east: Int, south: Int) -> Bool {
  (every from, mark in a {
    any to, other in b {
      to.x == from.x + east and to.y == from.y + south and other == mark
    }
  })
    and every to, _ in b {
      any from, _ in a { to.x == from.x + east and to.y == from.y + south }
    }
}

// Whether two birds and their marks are in the same places, counting from each cave's entrance.
pub spec fn chart_alike(a: Bird, b: Bird, entrance_a: Spot, entrance_b: Spot) -> Bool {
  (east, south) = (entrance_b.x - entrance_a.x, entrance_b.y - entrance_a.y)
  b.spot.x == a.spot.x + east
    and b.spot.y == a.spot.y + south
    and is_shifted(a.chart, b.chart, east, south)
}

proof fn shifted_sheet(a: Sheet, b: Sheet, chart_a: Chart, chart_b: Chart, east: Int, south: Int) {
  require is_shifted(chart_a, chart_b, east, south), a.shows(chart_a), b.shows(chart_b)
  claim b.corner.x == a.corner.x + east and b.corner.y == a.corner.y + south
  claim identical(a.rows, b.rows)

  prove b.corner.x == a.corner.x + east and b.corner.y == a.corner.y + south
  prove a.width() == b.width() and a.rows.size == b.rows.size
  prove every row in 0..a.rows.size { a.rows[row] == b.rows[row] }
}

// A view doesn't tell where in the cave a chart lies, or the order of its marks.
pub proof fn same_view(a: Bird, b: Bird, entrance_a: Spot, entrance_b: Spot) {
  require chart_alike(a, b, entrance_a, entrance_b)
  claim if view_of(a, entrance_a) returns view_a and view_of(b, entrance_b) returns view_b {
    identical(view_a, view_b)
  }

  if lay_out(a.chart) returns sheet_a and lay_out(b.chart) returns sheet_b {
    shifted_sheet(
      sheet_a,
      sheet_b,
      a.chart,
      b.chart,
      entrance_b.x - entrance_a.x,
      entrance_b.y - entrance_a.y,
    )
  }
}
