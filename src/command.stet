// The lines that a player can type.
import ./flight { Route, max_flight }
import ./game { Move }
import ./grid { Direction }
import ./wild { Kind }

pub type Command = move(Move) | start | call(Kind) | shoo | chart | ledges | help | quit
pub type BadCommand = unknown | bad_route | route_too_long | bad_call

pub BadCommand is Shown {
  fn text(self) -> Text {
    match self {
      :unknown => "That isn't a command. Type `help` for the list."
      :bad_route => "Give a route, such as `fly e3 n2`, `fly eeenn` or `fly east 3`."
      :route_too_long => "You can fly at most {max_flight} steps in a turn."
      :bad_call => "Type `call bold` or `call shy`."
    }
  }
}

pub fn parse(line: Str) -> Command {
  lower = line.lower_ascii()
  words = lower.words().list()
  match words {
    ["fly", ..] => :move(:fly(parse_route(words[1..])))
    ["soft"] => :move(:click(:soft))
    ["loud"] => :move(:click(:loud))
    ["nest"] => :move(:nest)
    ["rest"] => :move(:rest)
    ["start"] => :start
    ["call"] => :call(:bold)
    ["call", kind] => :call(Kind.from_name(kind) else fail BadCommand.bad_call)
    ["call", ..] => fail BadCommand.bad_call
    ["shoo"] => :shoo
    ["chart"] => :chart
    ["ledges"] => :ledges
    ["help"] => :help
    ["quit"] => :quit
    else => fail BadCommand.unknown
  }
}

// A line that makes this move.
pub fn spell(move: Move) -> Text {
  match move {
    :fly(route) => "fly {route.map(step => step.letter).utf8_lossy()}"
    :click(click) => click.name
    :nest => "nest"
    :rest => "rest"
  }
}

// A route is a series of legs, each a direction and perhaps a number of steps.
fn parse_route(words: [Str]) -> Route {
  text = words.join(" ")
  var rest = text[..], steps = List<Direction>()
  while not rest.is_empty() {
    direction =
      Direction.all.first_where(each => each.letter == rest[0]) else fail BadCommand.bad_route
    rest = (rest.strip_prefix(direction.name) else rest[1..]).trim_start()
    digits = rest[..rest.skip(0, digit)]
    rest = rest[digits.size..].trim_start()

    count = if digits.is_empty() { 1 } else { digits.to_int() else fail BadCommand.route_too_long }
    if count == 0 { fail BadCommand.bad_route }
    if count > max_flight - steps.size { fail BadCommand.route_too_long }
    steps.grow_by(count, direction)
  }

  Route.of(steps) else fail BadCommand.bad_route
}

const digit = ascii_set("0123456789")
