// The state that all connections share: who is connected, which game each is in, and what they have
// yet to be sent. A change runs on a draft, so a panic leaves the state as it was.
import shared_state { SharedState, Table, Tx, Visitor }
import tasks
import ./commands { Command, Refusal, refusal }
import ./draft { max_captains }
import ./screens
import ./zoo { Animal }

const max_outbox_size = 64 << 10  // A client that falls further behind than this is disconnected.
const max_games_listed = 20
const output_added = tasks.Notify.new()

pub shared port Shared = SharedState<Lobby>

pub type ClientId = Int

// What a client has yet to be sent. If `is_last` is set, its connection ends after that.
pub data Outbox { text: Text = "", is_last: Bool = false }

data Client { outbox: Outbox = Outbox {}, room: Text? = none }
data Captain { name: Text, client: ClientId }

// A room lasts only while one of its captains is connected, so the listener's limit on connections
// also limits the rooms.
data Room { captains: List<Captain> = [] }

pub type Lobby {
  clients: Table<ClientId, Client> = Table(),
  rooms: Table<Text, Room> = Table(),
  next_id: ClientId = 0,
}

fn Lobby.visit_tables(edit self, edit visitor: Visitor) {
  @clients.visit(edit visitor)
  @rooms.visit(edit visitor)
}

pub fn new() -> SharedState<Lobby> { shared_state.new(Lobby {}, Lobby.visit_tables) }

pub fn Lobby.connect(edit self, edit tx: Tx) -> ClientId {
  id = @next_id
  @next_id += 1
  @clients.put(id, Client {})
  @tell(edit tx, id, screens.welcome)
  id
}

// It's safe to call this twice, as a cleanup may.
pub fn Lobby.disconnect(edit self, edit tx: Tx, id: ClientId) {
  if @is_in_room(id) { @leave(edit tx, id) }
  @clients.remove(id)
}

pub fn Lobby.is_in_room(self, id: ClientId) -> Bool { @clients.get(id)?.room is not none }

// The key that's woken when there's something in a client's outbox.
pub fn output_for(id: ClientId) -> tasks.Notify { output_added.derive(id) }

pub fn Lobby.has_output(self, id: ClientId) -> Bool { @clients.at(id).outbox.text != "" }

pub fn Lobby.take_outbox(edit self, id: ClientId) -> Outbox {
  replace(edit @clients.at_to_edit(id).outbox, Outbox {})
}

pub fn Lobby.handle_line(edit self, edit tx: Tx, id: ClientId, line: [u8]) {
  {
    if commands.parse(line) is some(command) { @run(edit tx, id, command) }
  } catch refused {
    @tell(edit tx, id, "{refused.message}\n")
  }
}

// A command that's refused has to fail before it changes anything.
fn Lobby.run(edit self, edit tx: Tx, id: ClientId, command: Command) fails Refusal {
  match command {
    :help => @tell(edit tx, id, screens.help)
    :rules => @tell(edit tx, id, screens.rules)
    :animals => @tell(edit tx, id, screens.animal_table(Animal.all, Animal.all))
    :events => @tell(edit tx, id, screens.all_events())
    :games => @tell(edit tx, id, @open_games())
    :join(room, name) => @join(edit tx, id, room, name)
    :leave => {
      if not @is_in_room(id) { fail refusal(not_in_a_game) }
      @leave(edit tx, id)
      @tell(edit tx, id, "You've left the game.\n")
    }
    :quit => {
      if @is_in_room(id) { @leave(edit tx, id) }
      @dismiss(edit tx, id, "Goodbye!\n")
    }
  }
}

const not_in_a_game = "You aren't in a game. Type `join GAME NAME`, as in `join safari Ann`."

fn Lobby.open_games(self) -> Text {
  open = @rooms.keys_where((_, room) => room.captains.size < max_captains)
  if open.is_empty() {
    return "No game is waiting for captains. `join GAME NAME` opens one.\n"
  }

  var text = "Waiting for captains:\n"
  for name in open.first_items(max_games_listed) {
    text.add("  {name}: {@rooms.at(name).names().join(", ")}\n")
  }

  if open.size > max_games_listed { text.add("  and {open.size - max_games_listed} more\n") }
  text
}

fn Lobby.join(edit self, edit tx: Tx, id: ClientId, room_name: Str, name: Str) fails Refusal {
  if @is_in_room(id) {
    fail refusal("You're already in a game. Type `leave` first.")
  }

  if @rooms.get(room_name) is some(room) {
    if room.captains.size == max_captains { fail refusal("That game is full.") }
    if room.captains.any(captain => captain.name.equals_no_case_ascii(name)) {
      fail refusal("That game already has a captain called {name}.")
    }
  }

  @rooms.get_or_insert(room_name, Room {}).captains.push(Captain { name, client: id })
  @clients.at_to_edit(id).room = room_name
  @tell_room(edit tx, room_name, "{name} joins {room_name}.\n{@rooms.at(room_name).roll_call()}")
}

fn Lobby.leave(edit self, edit tx: Tx, id: ClientId) {
  room_name = @clients.at_to_edit(id).room.take() else panic("the client is in a room")
  edit room = @rooms.at_to_edit(room_name)
  captain = room.captains.remove(room.seat_of(id))
  if room.captains.is_empty() { return @rooms.remove(room_name) }
  @tell_room(edit tx, room_name, "{captain.name} leaves.\n{room.roll_call()}")
}

fn Room.names(self) -> List<Text> { @captains.map(captain => captain.name) }

fn Room.roll_call(self) -> Text { screens.roll_call(@names()) }

fn Room.seat_of(self, id: ClientId) -> Int {
  @captains.find_where(captain => captain.client == id) else panic("a client's room lists it")
}

fn Lobby.tell_room(edit self, edit tx: Tx, room_name: Str, text: Str) {
  for captain in copy @rooms.at(room_name).captains { @tell(edit tx, captain.client, text) }
}

fn Lobby.tell(edit self, edit tx: Tx, id: ClientId, text: Str) {
  edit outbox = @clients.at_to_edit(id).outbox
  if outbox.is_last { return }
  outbox.is_last = outbox.text.size + text.size > max_outbox_size
  outbox.text.add(if outbox.is_last { "You fell too far behind. Goodbye!\n" } else { text })
  tx.wake_all(output_for(id))
}

// Closes a client's connection, once it has been sent `text`.
fn Lobby.dismiss(edit self, edit tx: Tx, id: ClientId, text: Str) {
  @tell(edit tx, id, text)
  @clients.at_to_edit(id).outbox.is_last = true
}
