// Small caves for tests, drawn by hand.
import ./cave { Cave, Worth }
import ./grid { Spot }
import ./referee { steps_from }

// `E` is the entrance, `.` is a passage, a digit is a ledge, and anything else is rock.
pub fn draw_cave(rows: [Str]) -> Cave {
  var passages = Set<Spot>(), ledges = Map<Spot, Worth>(), entrance: Spot? = none
  for y, row in rows {
    for x, byte in row.bytes {
      spot = Spot { x, y }
      if byte is 'E' | '.' | '1'..='9' { passages.add(spot) }
      if byte == 'E' { entrance = spot }
      if byte is '1'..='9' { ledges[spot] = byte - '0' }
    }
  }

  // Nothing tests a `proved require`, so a bad drawing would make a Cave that breaks its claims.
  start = entrance else panic("the drawing has no entrance")
  reachable = steps_from(passages, start)
  if not ledges.all((spot, _) => reachable.has(spot)) { panic("a ledge can't be reached") }
  Cave(passages, start, ledges)
}

pub fn at(x: Int, y: Int) -> Spot { Spot { x, y } }
