// Handles one connection: it reads each line and sends the reply.
import net
import tasks
import server/listener
import ./screens
import ./zoo { Animal }

const max_line_size = 1024  // A wish list of the whole zoo takes about a quarter of this.

pub const options: listener.Options = listener.Options {
  idle_timeout: 15m,
  shutdown_timeout: 4s,
  files_per_connection: 0,
  limits: tasks.Limits { cpu: :per_slice(10s), memory: 4 << 20 },
}

pub fn handle_connection(edit connection: listener.Connection) {
  connection.send(screens.welcome)
  loop {
    connection.mark_idle()  // A shutdown doesn't wait for a connection that is between requests.
    line = connection.read_line(max_line_size).utf8_lossy()
    connection.send(match line {
      "animals" => screens.animal_table(Animal.all, Animal.all)
      "events" => screens.all_events()
      else => "That isn't a command.\n"
    })
  }
}

pub fn send_goodbye(socket: net.Conn, reason: listener.EndReason) {
  match reason {
    :full => _ = Net.write(socket, "The zoo is full. Try again later.\n")
    :draining => _ = Net.write(socket, "The zoo is closing. Goodbye!\n")
    :idle => _ = Net.write(socket, "You've been quiet for a long time. Goodbye!\n")
    :too_long | :stopped(_) | :closed | :aborted => {}
  }
}
