// Runs the games' clocks in the background.
import shared_state
import tasks
import ./lobby { Shared }

const tick_interval = 250ms

pub fn run() {
  while tasks.sleep(tick_interval) is :woke {
    for room in shared_state.read(Shared, state => state.due_rooms(Clock.monotonic())) {
      // A panic in one game mustn't end the server.
      tasks.isolated(
        () => shared_state.change(Shared, (state, tx) => state.tick(edit tx, room))
      ) catch why {
        Log.line("couldn't run the clock of game {room}: {why}")
      }
    }
  }
}
