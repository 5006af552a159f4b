// Clicks in the Cave: a race through an unseen cave, for two to five players with line clients.

import cli
import net
import tasks
import server/listener
import ./roost { Shared }
import ./talk
import ./timekeeping
import ./turns { Rounds }

type TurnTime = Duration where it >= 1s

data Options is cli.Cli {
  listen: net.Address,        // where players connect, as HOST:PORT
  rounds: Rounds = 24,        // how many turns each bird gets before dawn
  turn_time: TurnTime = 60s,  // how long a player has for a turn
  seed: Int?,                 // gives every night the same cave
}

// The exit code is 2 for a bad option, and 1 for any other failure.
fn main() {
  Options { listen: address, rounds, turn_time, seed } = cli.read<Options>("cave")
  with Shared = roost.new(roost.Settings { rounds, turn_time, seed }) {
    has_listened = listener.serve(
      address.host,
      address.port,
      talk.options,
      port => Console.line("listening on {address.line_with_port(port)}"),
      connection => talk.handle_connection(edit connection),
      talk.send_goodbye,
      background: timekeeping.keep_time,
    )
    if not has_listened { tasks.quit(1) }
  }
}
