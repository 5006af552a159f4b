// Lays a chart out in rows. A picture and a view are both made from this, so they show the same.
import ./chart { Chart, Mark }
import ./grid { Spot }

// A rectangle of marks, in rows from north to south. Its first spot is the north-west corner.
pub data Sheet { corner: Spot, rows: List<List<Mark?>> }

spec fn Sheet.width(self) -> Int {
  if @rows.size == 0 { 0 } else { @rows[0].size }
}

// Whether this is the smallest sheet that holds every mark, with each in its place and no others.
pub spec fn Sheet.shows(self, chart: Chart) -> Bool {
  (west, north) = (@corner.x, @corner.y)
  (east, south) = (west + @width() - 1, north + @rows.size - 1)
  (every marks in @rows { marks.size == @width() })
    and (every spot, _ in chart { west <= spot.x <= east and north <= spot.y <= south })
    and (any spot, _ in chart { spot.x == west })
    and (any spot, _ in chart { spot.x == east })
    and (any spot, _ in chart { spot.y == north })
    and (any spot, _ in chart { spot.y == south })
    and every row, marks in @rows {
      every column, known in marks {
        known == chart.get(Spot { x: west + column, y: north + row })
      }
    }
}

pub fn lay_out(chart: Chart) -> Sheet {
  claim result.shows(chart)

  (west, east) = span(chart.map((spot, _) => spot.x))
  (north, south) = span(chart.map((spot, _) => spot.y))
  rows = List.filled_by(south - north + 1, row => {
    List.filled_by(east - west + 1, column => chart.get(Spot { x: west + column, y: north + row }))
  })

  Sheet { corner: Spot { x: west, y: north }, rows }
}

fn span(numbers: [Int]) -> (Int, Int) {
  claim numbers.has(result.0) and numbers.has(result.1)
  claim every number in numbers { result.0 <= number <= result.1 }

  sorted = numbers.sorted()
  (sorted[0], sorted[sorted.size - 1])
}

// Equal charts are laid out alike, in whatever order their marks were made.
pub proof fn same_sheet(a: Sheet, b: Sheet, chart_a: Chart, chart_b: Chart) {
  require chart_a == chart_b, a.shows(chart_a), b.shows(chart_b)
  claim identical(a, b)

  prove a.corner == b.corner and a.width() == b.width() and a.rows.size == b.rows.size
  prove every row in 0..a.rows.size { a.rows[row] == b.rows[row] }
}

// Whether one chart is the other, moved this far east and south.
pub spec fn is_shifted(a: Chart, b: Chart, east: Int, south: Int) -> Bool {
  (every from, mark in a {
    any to, other in b {
      to.x == from.x + east and to.y == from.y + south and other == mark
    }
  })
    and every to, _ in b {
      any from, _ in a { to.x == from.x + east and to.y == from.y + south }
    }
}

pub proof fn shifted_sheet(
  a: Sheet,
  b: Sheet,
  chart_a: Chart,
  chart_b: Chart,
  east: Int,
  south: Int,
) {
  require is_shifted(chart_a, chart_b, east, south), a.shows(chart_a), b.shows(chart_b)
  claim b.corner.x == a.corner.x + east and b.corner.y == a.corner.y + south
  claim identical(a.rows, b.rows)

  prove b.corner.x == a.corner.x + east and b.corner.y == a.corner.y + south
  prove a.width() == b.width() and a.rows.size == b.rows.size
  prove every row in 0..a.rows.size { a.rows[row] == b.rows[row] }
}
