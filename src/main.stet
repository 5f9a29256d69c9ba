// Picking Teams at the Zoo: a drafting game for two to four captains, played line by line over TCP.

import cli
import net
import tasks
import server/listener
import ./game { Pace, TimeLimit }
import ./lobby { Shared }
import ./talk
import ./timekeeper

data Options is cli.Cli {
  listen: net.Address,          // where players connect
  pick_time: TimeLimit = 60s,   // how long a captain has for each pick
  lineup_time: TimeLimit = 4m,  // how long captains have for their lineups
}

// The exit code is 2 for a bad option, and 1 for any other failure.
fn main() {
  Options { listen: address, pick_time, lineup_time } = cli.read<Options>("zoo")
  with Shared = lobby.new(Pace { pick_time, lineup_time }) {
    has_listened = listener.serve(
      address.host,
      address.port,
      talk.options,
      port => Console.line("listening on {address.line_with_port(port)}"),
      connection => talk.handle_connection(edit connection),
      talk.send_goodbye,
      background: timekeeper.run,
    )
    if not has_listened { tasks.quit(1) }
  }
}
