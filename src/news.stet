// What a player can be told, before it's put into words.
import ./bird { Bird }
import ./cave { Worth }
import ./chart { Mark, Seat }
import ./flight { Flight }
import ./game { Refusal }
import ./grid { Direction, Spot }
import ./score { Score }
import ./sound { Bearing, Click }
import ./turns { Rounds }

pub type News =
  | dusk
  | refused(Refusal)
  | flew(Flight)
  | clicked(walls: List<(Direction, Size?)>)
  | nested(Worth)
  | rested
  | heard(caller: Seat, click: Click, bearing: Bearing)
  | chart(Bird)
  | your_turn(round: Rounds, perch: Mark, score: Score)
  | waiting(round: Rounds, mover: Seat)
  | timed_out
  | dropped(misses: Size)
  | left(Seat)
  | dawn(picture: Text, scores: List<Score>)

// What every player of a night knows from its start.
pub data Setting { names: List<Text>, entrance: Spot, last_round: Rounds }

// Whether the player's night ends with this.
pub fn News.is_last(self) -> Bool { self is :dropped(_) | :dawn(_, _) }
