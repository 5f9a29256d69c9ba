// The state that all connections share: who is connected, which game each is in, and what they have
// yet to be sent. A change runs on a draft, so a panic leaves the state as it was.
import codec
import random
import sha256
import shared_state { KeyQueue, Queue, SharedState, Table, Tx, Visitor }
import tasks
import ./autoplay { Luck }
import ./captain { Captain }
import ./commands { Command, Move, Refusal, refusal }
import ./draft { CaptainCount, Draft, Seat, max_captains }
import ./events { Event }
import ./game { Game, Pace }
import ./program { Program }
import ./screens
import ./zoo { Animal }

const max_outbox_size = 64 << 10  // A client that falls further behind than this is disconnected.
const max_games_listed = 20
const max_reports = 1000 * max_captains  // Each takes up to about 3 KB.
const output_added = tasks.Notify.new()

pub shared port Shared = SharedState<Lobby>

pub type ClientId = Int

// What a client has yet to be sent. If `is_last` is set, its connection ends after that.
pub data Outbox { text: Text = "", is_last: Bool = false }

data Client { outbox: Outbox = Outbox {}, room: Text? = none }

// A captain, and how to reach them. One who is cut off has no `client`, and one who has left has no
// `code` either. A computer never has them, so it keeps no room open and is kept no report.
data Member { captain: Captain, client: ClientId? = none, code: Text? = none }

// All of the chance in one room's game. Each is drawn separately, so that none is a clue to
// another.
data Seeds {
  public: Int,  // for the order of the seats, and the animals
  program: Int,
  luck: Luck,
}

fn Seeds.draw() -> Seeds {
  var luck: Luck = [0; max_captains]
  for edit seed in luck { seed = new_seed() }
  Seeds { public: new_seed(), program: new_seed(), luck }
}

fn new_seed() -> Int { Random.below(Int.max_value()) }

// A room lasts while one of its captains is connected or has a code to come back with, until its
// game is over or too many are unattended. Once there's a game, the members are in the order of
// their seats.
data Room { seeds: Seeds, members: List<Member> = [], game: Game? = none }

// The results and advice that a captain was sent, or would have been, for `resume` to show them.
data Report { room: Text, code: Text, text: Text }

pub type Lobby {
  pace: Pace,
  clients: Table<ClientId, Client> = Table(),
  rooms: Table<Text, Room> = Table(),
  unattended: KeyQueue<Text> = KeyQueue(),  // rooms with nobody connected, longest first
  max_unattended: Size = 1000,
  reports: Queue<Report> = Queue(),  // with the oldest first
  next_id: ClientId = 0,
}

fn Lobby.visit_tables(edit self, edit visitor: Visitor) {
  @clients.visit(edit visitor)
  @rooms.visit(edit visitor)
  @unattended.visit(edit visitor)
  @reports.visit(edit visitor)
}

pub fn new(pace: Pace) -> SharedState<Lobby> {
  shared_state.new(Lobby { pace }, Lobby.visit_tables)
}

// Connections, and the lines that they send

pub fn Lobby.connect(edit self, edit tx: Tx) -> ClientId {
  id = @next_id
  @next_id += 1
  @clients.put(id, Client {})
  @tell(edit tx, id, screens.welcome)
  id
}

// A seat is kept only in a game that has started. It's safe to call this twice, as a cleanup may.
pub fn Lobby.disconnect(edit self, edit tx: Tx, id: ClientId) {
  if @clients.get(id)?.room is some(room_name) {
    if @rooms.at(room_name).has_started() { @step_away(edit tx, id) } else { @leave(edit tx, id) }
  }

  @clients.remove(id)
}

pub fn Lobby.is_in_room(self, id: ClientId) -> Bool { @clients.get(id)?.room is not none }

// The key that's woken when there's something in a client's outbox.
pub fn output_for(id: ClientId) -> tasks.Notify { output_added.derive(id) }

pub fn Lobby.has_output(self, id: ClientId) -> Bool { @clients.at(id).outbox.text != "" }

pub fn Lobby.take_outbox(edit self, id: ClientId) -> Outbox {
  replace(edit @clients.at_to_edit(id).outbox, Outbox {})
}

pub fn Lobby.handle_line(edit self, edit tx: Tx, id: ClientId, line: [u8]) {
  // A line may already have been on its way when its client was told goodbye.
  if @clients.at(id).outbox.is_last { return }

  @hear_from(id)
  {
    if commands.parse(line) is some(command) { @run(edit tx, id, command) }
  } catch refused {
    @tell(edit tx, id, "{refused.message}\n")
  }
}

// Any line counts, so the time at which a pause runs out says nothing of what was typed.
fn Lobby.hear_from(edit self, id: ClientId) {
  room_name = @clients.at(id).room else return
  edit room = @rooms.at_to_edit(room_name)
  seat = room.seat_of(id)
  if edit room.game is some(game) { game.hear_from(seat, Clock.monotonic()) }
}

// A command that's refused has to fail before it changes anything.
fn Lobby.run(edit self, edit tx: Tx, id: ClientId, command: Command) fails Refusal {
  match command {
    :help => @tell(edit tx, id, screens.help)
    :rules => @tell(edit tx, id, screens.rules)
    :animals => @tell(edit tx, id, @animals_screen(id))
    :events => @tell(edit tx, id, screens.event_table(Event.all))
    :games => @tell(edit tx, id, @games_screen())
    :join(room, name) => @join(edit tx, id, room, name)
    :bot(name) => @add_computer(edit tx, id, name)
    :unbot(name) => @remove_computer(edit tx, id, name)
    :start => @start(edit tx, id)
    :resume(room, code) => @resume(edit tx, id, room, code)
    :play(move) => @play(edit tx, id, move)
    :leave => {
      if not @is_in_room(id) { fail refusal(not_in_a_game) }
      @leave(edit tx, id)
      @tell(edit tx, id, "You've left the game.\n")
    }
    :quit => @quit(edit tx, id)
  }
}

const already_in_a_game = "You're already in a game. Type `leave` first."
const not_in_a_game = "You aren't in a game. Type `join GAME NAME`, as in `join safari Ann`."

fn Lobby.animals_screen(self, id: ClientId) -> Text {
  if @clients.at(id).room is some(name) and @rooms.at(name).game is some(game) {
    return game.animals()
  }

  screens.animal_table(Animal.all, Animal.all)
}

// Games that haven't started

fn Lobby.games_screen(self) -> Text {
  open = @rooms.keys_where((_, room) => not room.has_started() and room.members.size < max_captains)
  if open.is_empty() {
    return "No game is waiting for captains. `join GAME NAME` opens one.\n"
  }

  var text = "Waiting for captains:\n"
  for name in open.first_items(max_games_listed) {
    text.add(screens.captain_list("  {name}: ", @rooms.at(name).listed_names()))
  }

  if open.size > max_games_listed { text.add("  and {open.size - max_games_listed} more\n") }
  text
}

fn Lobby.join(edit self, edit tx: Tx, id: ClientId, room_name: Str, name: Str) fails Refusal {
  if @is_in_room(id) { fail refusal(already_in_a_game) }
  @add_to_waiting_room(edit tx, room_name, Member { captain: Captain { name }, client: id })
  @clients.at_to_edit(id).room = room_name
}

fn Lobby.add_computer(edit self, edit tx: Tx, id: ClientId, name: Str) fails Refusal {
  room_name = @waiting_room_of(id)
  @add_to_waiting_room(edit tx, room_name, Member { captain: Captain { name, is_computer: true } })
}

fn Lobby.add_to_waiting_room(edit self, edit tx: Tx, room_name: Str, newcomer: Member)
    fails Refusal {
  if @rooms.get(room_name) is some(room) {
    if room.has_started() { fail refusal("That game has already started.") }
    if room.members.size == max_captains { fail refusal("That game is full.") }
    name = newcomer.captain.name
    if room.captains().any(captain => captain.is_called(name)) {
      fail refusal("That game already has a captain called {name}.")
    }
  } else {
    @rooms.put(room_name, Room { seeds: Seeds.draw() })
  }

  @rooms.at_to_edit(room_name).members.push(newcomer)
  news = "{newcomer.captain.listed_name()} joins {room_name}.\n"
  @tell_room(edit tx, room_name, news + @rooms.at(room_name).roll_call())
}

fn Lobby.remove_computer(edit self, edit tx: Tx, id: ClientId, name: Str) fails Refusal {
  room_name = @waiting_room_of(id)
  seat = @rooms.at(room_name)
      .captains()
      .find_where(captain => captain.is_computer and captain.is_called(name))
    else fail refusal("There's no computer captain called {name}.")
  @remove_from_waiting_room(edit tx, room_name, seat)
}

fn Lobby.remove_from_waiting_room(edit self, edit tx: Tx, room_name: Str, seat: Seat) {
  name = @rooms.at_to_edit(room_name).members.remove(seat).captain.name
  @tell_room(edit tx, room_name, "{name} leaves.\n{@rooms.at(room_name).roll_call()}")
}

fn Lobby.start(edit self, edit tx: Tx, id: ClientId) fails Refusal {
  room_name = @waiting_room_of(id)
  edit room = @rooms.at_to_edit(room_name)
  count = CaptainCount.of(room.members.size) else fail refusal("It takes two captains to start.")

  var public = random.new(room.seeds.public), secret = random.new(room.seeds.program)
  public.shuffle(edit room.members)
  (draft, day) = (Draft(count, edit public), Program(count, edit secret))
  captains = room.captains()
  room.game = Game(captains, draft, day, @pace, Clock.monotonic())
  for seat, captain in captains {
    if not captain.is_computer { @issue_code(edit tx, room_name, seat) }
  }

  @finish_step(edit tx, room_name)
}

fn Lobby.issue_code(edit self, edit tx: Tx, room_name: Str, seat: Seat) {
  code = codec.hex(Random.bytes(16))
  edit member = @rooms.at_to_edit(room_name).members[seat]
  member.code = code
  id = member.client else panic("until a game starts, all of its people are connected")
  @tell(edit tx, id, "If you're cut off, {how_to_resume(room_name, code)}")
}

// Started games

fn Lobby.play(edit self, edit tx: Tx, id: ClientId, move: Move) fails Refusal {
  room_name = @room_of(id)
  edit room = @rooms.at_to_edit(room_name)
  seat = room.seat_of(id)
  edit game = room.game else fail refusal("The game hasn't started.\n{room.roll_call().trim_end()}")
  game.play(seat, move, Clock.monotonic())
  @finish_step(edit tx, room_name)
}

// Returns the rooms that need a `tick`.
pub fn Lobby.due_rooms(self, now: MonotonicTime) -> List<Text> {
  @rooms.keys_where((_, room) => room.game is some(game) and game.is_due(now))
}

// The room may have moved on or closed since `due_rooms` listed it.
pub fn Lobby.tick(edit self, edit tx: Tx, room_name: Str) {
  if @rooms.get(room_name)?.game is none { return }
  @game_in(room_name).tick(Clock.monotonic())
  @finish_step(edit tx, room_name)
}

// This follows every change to a game, so that it's never left waiting for a computer.
fn Lobby.finish_step(edit self, edit tx: Tx, room_name: Str) {
  luck = @rooms.at(room_name).seeds.luck
  autoplay.move_computers(edit @game_in(room_name), luck, Clock.monotonic())
  @deliver_mail(edit tx, room_name)
}

// Moves what the game has told its captains to their outboxes, and closes the room if it's over.
fn Lobby.deliver_mail(edit self, edit tx: Tx, room_name: Str) {
  is_over = @game_in(room_name).is_over()
  for seat, member in copy @rooms.at(room_name).members {
    var mail = @game_in(room_name).take_mail(seat)
    if is_over {
      mail.add("Type `join {room_name} NAME` to play again, or `quit`.\n")

      // Even a captain who seems to be connected may have been cut off.
      if member.code is some(code) { @keep_report(Report { room: room_name, code, text: mail }) }
    }

    if member.client is some(id) and mail != "" { @tell(edit tx, id, mail) }
  }

  if is_over { @close_room(room_name) }
}

fn Lobby.keep_report(edit self, take report: Report) {
  if @reports.size() == max_reports { @reports.pop_front() }
  @reports.push_back(report)
}

fn Lobby.find_report(self, room_name: Str, code: Str) -> Text? {
  for at in 0..@reports.size() {
    report = @reports.get(at) else panic("the position is in the queue")
    if report.room == room_name and sha256.constant_time_eq(report.code, code) {
      return report.text
    }
  }

  none
}

// Going and coming back

// A captain who has submitted has only the results to wait for, and can come back for them.
fn Lobby.quit(edit self, edit tx: Tx, id: ClientId) {
  if @clients.at(id).room is some(room_name) {
    room = @rooms.at(room_name)
    seat = room.seat_of(id)
    if room.game is some(game) and game.has_submitted(seat) {
      code = room.members[seat].code else panic("a seated captain has a code once the game starts")
      @tell(edit tx, id, "For the results, {how_to_resume(room_name, code)}")
      @step_away(edit tx, id)
    } else {
      @leave(edit tx, id)
    }
  }

  @dismiss(edit tx, id, "Goodbye!\n")
}

// The captain gives up their seat for good.
fn Lobby.leave(edit self, edit tx: Tx, id: ClientId) {
  (room_name, seat) = @detach(id)
  edit room = @rooms.at_to_edit(room_name)
  room.members[seat].code = none
  if room.is_deserted() { return @close_room(room_name) }
  if not room.has_started() { return @remove_from_waiting_room(edit tx, room_name, seat) }

  @game_in(room_name).leave(seat, Clock.monotonic())
  @finish_step(edit tx, room_name)

  // This comes last, since a game that the departure has just ended mustn't push another out.
  @apply_unattended_limit(room_name)
}

// The captain of a started game goes without a connection, but keeps their seat and their code.
fn Lobby.step_away(edit self, edit tx: Tx, id: ClientId) {
  (room_name, seat) = @detach(id)
  name = @rooms.at(room_name).members[seat].captain.name
  @tell_room(edit tx, room_name, "{name} was cut off, and may come back.\n")
  @apply_unattended_limit(room_name)
}

// Parts a client from its seat, and returns where that was.
fn Lobby.detach(edit self, id: ClientId) -> (Text, Seat) {
  room_name = @clients.at_to_edit(id).room.take() else panic("the client is in a room")
  edit room = @rooms.at_to_edit(room_name)
  seat = room.seat_of(id)
  room.members[seat].client = none
  (room_name, seat)
}

// A room that has just lost its last connection joins the unattended ones. If that makes too many,
// the one that has been so for longest is closed.
fn Lobby.apply_unattended_limit(edit self, room_name: Str) {
  room = @rooms.get(room_name) else return
  if not room.clients().is_empty() { return }
  @unattended.push_back(room_name)
  if @unattended.size() > @max_unattended {
    @close_room(@unattended.first() else panic("a room was just added"))
  }
}

fn Lobby.close_room(edit self, room_name: Str) {
  for id in @rooms.at(room_name).clients() { @clients.at_to_edit(id).room = none }
  @rooms.remove(room_name)
  @unattended.remove(room_name)
}

fn how_to_resume(room_name: Str, code: Str) -> Text {
  "connect again and type:\n  resume {room_name} {code}\n"
}

fn Lobby.resume(edit self, edit tx: Tx, id: ClientId, room_name: Str, code: Str) fails Refusal {
  if @is_in_room(id) { fail refusal(already_in_a_game) }
  if @find_report(room_name, code) is some(text) { return @tell(edit tx, id, text) }
  seat = @rooms.get(room_name)?.seat_with_code(code)
    else return @dismiss(edit tx, id, "That code is wrong, or the game is over. Goodbye!\n")

  // The server may not have noticed yet that the old connection is dead.
  if replace(edit @rooms.at_to_edit(room_name).members[seat].client, id) is some(previous) {
    @clients.at_to_edit(previous).room = none
    @dismiss(edit tx, previous, "Your seat was resumed from another connection. Goodbye!\n")
  }

  @clients.at_to_edit(id).room = room_name
  @unattended.remove(room_name)
  @hear_from(id)
  @tell_room(edit tx, room_name, "{@rooms.at(room_name).members[seat].captain.name} is back.\n")
  @tell(edit tx, id, @game_in(room_name).status(seat, Clock.monotonic()))
}

// Looking things up

fn Lobby.game_in(edit self, room_name: Str) -> edit Game {
  @rooms.at_to_edit(room_name).game else panic("the game has started")
}

fn Lobby.room_of(self, id: ClientId) -> Text fails Refusal {
  @clients.at(id).room else fail refusal(not_in_a_game)
}

fn Lobby.waiting_room_of(self, id: ClientId) -> Text fails Refusal {
  room_name = @room_of(id)
  if @rooms.at(room_name).has_started() { fail refusal("The game has already started.") }
  room_name
}

fn Room.captains(self) -> List<Captain> { @members.map(member => member.captain) }

fn Room.has_started(self) -> Bool { @game is not none }

fn Room.clients(self) -> List<ClientId> { @members.filter_map(member => member.client) }

// True if nobody is here, and nobody can come back.
fn Room.is_deserted(self) -> Bool {
  @members.all(member => member.client is none and member.code is none)
}

fn Room.listed_names(self) -> List<Text> { @members.map(member => member.captain.listed_name()) }

fn Room.roll_call(self) -> Text { screens.roll_call(@listed_names()) }

fn Room.seat_of(self, id: ClientId) -> Seat {
  @members.find_where(member => member.client == id) else panic("a client's room lists it")
}

fn Room.seat_with_code(self, code: Str) -> Seat? {
  try @members.find_where(member => member.code is some(own) and sha256.constant_time_eq(own, code))
}

// Output

fn Lobby.tell_room(edit self, edit tx: Tx, room_name: Str, text: Str) {
  for id in @rooms.at(room_name).clients() { @tell(edit tx, id, text) }
}

fn Lobby.tell(edit self, edit tx: Tx, id: ClientId, text: Str) {
  edit outbox = @clients.at_to_edit(id).outbox
  if outbox.is_last { return }
  outbox.is_last = outbox.text.size + text.size > max_outbox_size
  outbox.text.add(if outbox.is_last { "You fell too far behind. Goodbye!\n" } else { text })
  tx.wake_all(output_for(id))
}

// Closes a client's connection, once it has been sent `text`.
fn Lobby.dismiss(edit self, edit tx: Tx, id: ClientId, text: Str) {
  @tell(edit tx, id, text)
  @clients.at_to_edit(id).outbox.is_last = true
}
