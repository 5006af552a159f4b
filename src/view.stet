// A bird's view, which is all that wild birds and `ledges` know of the cave.
import ./bird { Bird }
import ./chart { Mark }
import ./grid { Spot }
import ./paths { Passages }
import ./sheet { Sheet, is_shifted, lay_out, shifted_sheet }

// What a person can read from the picture of a bird's chart and the news of its perch. Unlike the
// chart, it doesn't hold where in the cave the marks are, or the order in which they were made.
// Its spots count columns and rows from the picture's corner.
pub data View { rows: List<List<Mark?>>, here: Spot, entrance: Spot }

// Whether each mark is on the bird's chart, as far from the bird as it's shown to be.
pub spec fn View.is_of(self, bird: Bird) -> Bool {
  every y, marks in @rows {
    every x, known in marks {
      known is none or any spot, mark in bird.chart {
        spot.x - bird.spot.x == x - @here.x
          and spot.y - bird.spot.y == y - @here.y
          and known == mark
      }
    }
  }
}

pub fn view_of(bird: Bird, entrance: Spot) -> View {
  claim result.mark_at(result.here) == bird.chart.get(bird.spot) and result.is_of(bird)

  Sheet { corner, rows } = lay_out(bird.chart)
  View { rows, here: bird.spot.seen_from(corner), entrance: entrance.seen_from(corner) }
}

pub fn View.mark_at(self, spot: Spot) -> Mark? {
  marks = try @rows.get(spot.y)
  try marks.get(spot.x)
}

// The spots that are shown to be open.
pub fn View.passages(self) -> Passages {
  claim every spot in result { @mark_at(spot) is some(mark) and mark is not :rock }

  var passages = Passages()
  for y, marks in @rows {
    for x, known in marks {
      if known is some(mark) and mark is not :rock { passages.add(Spot { x, y }) }
    }
  }

  passages
}

// Whether two birds and their marks are in the same places, counting from each cave's entrance.
pub spec fn chart_alike(a: Bird, b: Bird, entrance_a: Spot, entrance_b: Spot) -> Bool {
  (east, south) = (entrance_b.x - entrance_a.x, entrance_b.y - entrance_a.y)
  b.spot.x == a.spot.x + east
    and b.spot.y == a.spot.y + south
    and is_shifted(a.chart, b.chart, east, south)
}

// A view doesn't tell where in the cave a chart lies, or the order of its marks.
pub proof fn same_view(a: Bird, b: Bird, entrance_a: Spot, entrance_b: Spot) {
  require chart_alike(a, b, entrance_a, entrance_b)
  claim if view_of(a, entrance_a) returns view_a and view_of(b, entrance_b) returns view_b {
    identical(view_a, view_b)
  }

  if lay_out(a.chart) returns sheet_a and lay_out(b.chart) returns sheet_b {
    shifted_sheet(
      sheet_a,
      sheet_b,
      a.chart,
      b.chart,
      entrance_b.x - entrance_a.x,
      entrance_b.y - entrance_a.y,
    )
  }
}
