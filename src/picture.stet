// Draws charts as text. A spot is two characters wide, so that it looks square.
import ./bird { Bird }
import ./chart { Chart, Mark, Nests, Seat, mark_for }
import ./cave { Cave }
import ./grid { Spot, beside }

pub const legend = "@ you   . passage   ## rock   ^ entrance   ? ledge   1-9 its worth   A-E nest"

// The letter that marks a bird's nests.
pub fn seat_letter(seat: Seat) -> Str { ["A", "B", "C", "D", "E"][seat] }

// This isn't given the cave, so it can only draw what the bird knows.
pub fn draw_chart(bird: Bird, entrance: Spot) -> Text {
  draw(bird.chart, (spot, mark) => if spot == bird.spot {
    "@"
  } else {
    symbol(spot, mark, entrance)
  })
}

// The whole cave, with each nest shown beside its ledge's worth.
pub fn draw_whole_cave(cave: Cave, nests: Nests) -> Text {
  chart = Map.of(beside(cave.passages).keys(), spot => (spot, mark_for(cave, nests, spot, :clear)))
  draw(chart, (spot, mark) => {
    text = symbol(spot, mark, cave.entrance)
    if mark is :nest(_) { "{text}{cave.ledges[spot]}" } else { text }
  })
}

fn symbol(spot: Spot, mark: Mark, entrance: Spot) -> Text {
  match mark {
    :rock => "##"
    :passage => if spot == entrance { "^" } else { "." }
    :faint_ledge => "?"
    :ledge(worth) => "{worth}"
    :nest(owner) => seat_letter(owner)
  }
}

// Draws the smallest rectangle that holds every mark, with north at the top.
fn draw(chart: Chart, symbol_for: fn(Spot, Mark) -> Text) -> Text {
  (west, east) = span(chart.map((spot, _) => spot.x))
  (north, south) = span(chart.map((spot, _) => spot.y))
  var picture = ""
  for y in north..=south {
    var row = "  "
    for x in west..=east {
      spot = Spot { x, y }
      row.add(if chart.get(spot) is some(mark) { symbol_for(spot, mark).pad_end(2) } else { "  " })
    }

    picture.add("{row.trim_end()}\n")
  }

  picture
}

fn span(numbers: [Int]) -> (Int, Int) {
  sorted = numbers.sorted()
  (sorted[0], sorted[sorted.size - 1])
}
