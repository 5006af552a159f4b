// The flock that's gathering for the next night, in order of arrival.
import ./narration
import ./player { Identity, Name, Player, PlayerId }
import ./turns { max_birds, min_birds }
import ./wild { Kind }

pub type Entrance { flock: List<Player> }

pub fn Entrance.new() -> Entrance { Entrance { flock: [] } }

pub fn Entrance.has_rivals(self) -> Bool { @flock.size >= min_birds }
pub fn Entrance.is_full(self) -> Bool { @flock.size == max_birds }

pub fn Entrance.people(self) -> List<PlayerId> {
  @flock.filter(each => not each.is_wild()).map(each => each.id)
}

pub fn Entrance.last_wild_bird(self) -> PlayerId? { @flock.last_where(each => each.is_wild())?.id }

// "nobody" is never free, since it would make "Nobody wins!" of a win.
pub fn Entrance.is_free(self, name: Name) -> Bool {
  not name.equals_no_case_ascii("nobody")
    and not @flock.any(other => other.name().equals_no_case_ascii(name))
}

// A wild bird takes the lowest number that's free for its kind.
pub fn Entrance.next_wild_bird(self, kind: Kind) -> Identity {
  var number = 1
  while @flock.any(other => other.identity == :wild(kind, number)) { number += 1 }
  :wild(kind, number)
}

// Returns the words that announce it.
pub fn Entrance.arrive(edit self, newcomer: Player) -> Text {
  @flock.push(newcomer)
  narration.arrival(newcomer.name(), @names())
}

// Returns the words that announce it. The wild birds go with the last person.
pub fn Entrance.depart(edit self, id: PlayerId) -> Text {
  position = @flock.find_where(each => each.id == id) else panic("the player isn't waiting")
  leaver = @flock.remove(position)
  if @flock.all(each => each.is_wild()) { @flock.clear() }
  narration.departure(leaver.name(), @names())
}

pub fn Entrance.take_flock(edit self) -> List<Player> { replace(edit @flock, []) }

fn Entrance.names(self) -> List<Text> { @flock.map(each => each.name()) }
