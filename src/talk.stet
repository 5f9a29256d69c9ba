// Handles one connection: it passes each line to the lobby, and sends what's in its outbox.
import net
import shared_state
import tasks
import server/listener
import ./lobby { ClientId, Shared }

const max_line_size = 1024  // A wish list of the whole zoo takes about a quarter of this.

pub const options: listener.Options = listener.Options {
  idle_timeout: 15m,
  shutdown_timeout: 4s,
  files_per_connection: 0,
  memory_per_connection: 96 << 10,  // with a full outbox and a game
  limits: tasks.Limits { cpu: :per_slice(10s), memory: 4 << 20 },
}

// However the connection ends, even in a panic, its Visit is dropped, and that runs the cleanup.
unique type Visit { id: ClientId } cleanup disconnect(id)

fn disconnect(id: ClientId) {
  shared_state.change(Shared, (state, tx) => state.disconnect(edit tx, id))
}

pub fn handle_connection(edit connection: listener.Connection) {
  visit = Visit { id: shared_state.change(Shared, (state, tx) => state.connect(edit tx)) }
  var is_in_long_line = false
  loop {
    outbox = shared_state.change(Shared, (state, _) => state.take_outbox(visit.id))
    connection.send(outbox.text)
    if outbox.is_last { return }

    // A long line is dropped a piece at a time, since no output is sent while `skip_line` waits.
    input = next_line(edit connection, visit.id) catch :too_long {
      connection.skip(max_line_size)
      is_in_long_line = true
      continue
    }

    line = input else continue
    if is_in_long_line {
      is_in_long_line = false
      connection.send("That line is too long.\n")
    } else {
      shared_state.change(Shared, (state, tx) => state.handle_line(edit tx, visit.id, line))
    }
  }
}

// Returns none if there's output to send first.
fn next_line(edit connection: listener.Connection, id: ClientId) -> List<u8>? {
  // A captain may play a whole game by timeouts, without a word.
  is_in_room = shared_state.read(Shared, state => state.is_in_room(id))
  connection.idle_timeout = if is_in_room { forever } else { options.idle_timeout }
  connection.mark_idle()  // A shutdown doesn't wait for a connection that is between requests.
  connection.read_line_or(
    max_line_size,
    lobby.output_for(id),
    () => shared_state.read(Shared, state => state.has_output(id)),
  )
}

pub fn send_goodbye(socket: net.Conn, reason: listener.EndReason) {
  match reason {
    :full => _ = Net.write(socket, "The zoo is full. Try again later.\n")
    :draining => _ = Net.write(socket, "The zoo is closing. Goodbye!\n")
    :idle => _ = Net.write(socket, "You've been quiet for a long time. Goodbye!\n")
    :too_long | :stopped(_) | :closed | :aborted => {}
  }
}
