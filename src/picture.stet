// Draws charts as text. A spot is two characters wide, so that it looks square.
import ./bird { Bird }
import ./chart { Mark, Nests, Seat, mark_for }
import ./cave { Cave }
import ./grid { Spot, beside }
import ./sheet { Sheet, lay_out, same_sheet }

pub const legend = "@ you   . passage   ## rock   ^ entrance   ? ledge   1-9 its worth   A-E nest"

// The letter that marks a bird's nests.
pub fn seat_letter(seat: Seat) -> Str { ["A", "B", "C", "D", "E"][seat] }

// This isn't given the cave, so it can only draw what the bird knows.
pub fn draw_chart(bird: Bird, entrance: Spot) -> Text {
  draw(lay_out(bird.chart), (spot, mark) => if spot == bird.spot {
    "@"
  } else {
    symbol(spot, mark, entrance)
  })
}

// The whole cave, with each nest shown beside its ledge's worth.
pub fn draw_whole_cave(cave: Cave, nests: Nests) -> Text {
  chart = Map.of(beside(cave.passages).keys(), spot => (spot, mark_for(cave, nests, spot, :clear)))
  draw(lay_out(chart), (spot, mark) => {
    text = symbol(spot, mark, cave.entrance)
    if mark is :nest(_) { "{text}{cave.ledges[spot]}" } else { text }
  })
}

fn symbol(spot: Spot, mark: Mark, entrance: Spot) -> Text {
  match mark {
    :rock => "##"
    :passage => if spot == entrance { "^" } else { "." }
    :faint_ledge => "?"
    :ledge(worth) => "{worth}"
    :nest(owner) => seat_letter(owner)
  }
}

fn draw(sheet: Sheet, symbol_for: fn(Spot, Mark) -> Text) -> Text {
  var picture = ""
  for row, marks in sheet.rows {
    var line = "  "
    for column, known in marks {
      spot = Spot { x: sheet.corner.x + column, y: sheet.corner.y + row }
      line.add(if known is some(mark) { symbol_for(spot, mark).pad_end(2) } else { "  " })
    }

    picture.add("{line.trim_end()}\n")
  }

  picture
}

// A picture depends on a chart's marks, and not on the order in which they were made.
pub proof fn same_picture(a: Bird, b: Bird, entrance: Spot) {
  require a == b
  claim if draw_chart(a, entrance) returns picture_a and draw_chart(b, entrance) returns picture_b {
    picture_a == picture_b
  }

  if lay_out(a.chart) returns sheet_a and lay_out(b.chart) returns sheet_b {
    same_sheet(sheet_a, sheet_b, a.chart, b.chart)
  }
}
