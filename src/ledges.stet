// The free ledges on a bird's chart, and the way to each. The list is made without the cave, so
// it can't give away a passage or a nest that the bird hasn't found.
part proofs/ledges

import ./cave { Cave, Worth }
import ./chart { Mark, Seat }
import ./flight { Flight, cut_into_flights, fly, follows }
import ./game { Game }
import ./grid { Direction, Spot, ends_at }
import ./paths { Passages, is_open_way, shortest_routes }
import ./view { View }

// `worth` is none if the chart shows `?`, and `offset` is where the ledge lies from the bird. The
// route is empty if the bird is on the ledge, and none if the chart shows no way there.
pub data Ledge { worth: Worth?, offset: Spot, route: List<Direction>? }

pub fn free_ledges(view: View) -> List<Ledge> {
  claim every ledge in result { ledge.is_shown(view) }

  routes = shortest_routes(view.passages(), view.here)
  var ledges = List<Ledge>()
  for y, marks in view.rows {
    for x, known in marks {
      worth: Worth? = match known {
        some(:ledge(shown)) => shown
        some(:faint_ledge) => none
        some(:rock | :passage | :nest(_)) | none => continue
      }

      spot = Spot { x, y }
      ledges.push(Ledge { worth, offset: spot.seen_from(view.here), route: routes.get(spot) })
    }
  }

  ledges.sorted_by(rank)
}

// Fewest steps come first and no route last. Ties go to the ledge further north, then further west.
fn rank(ledge: Ledge) -> (Bool, Int, Int, Int) {
  (ledge.route is none, ledge.route?.size else 0, ledge.offset.y, ledge.offset.x)
}
