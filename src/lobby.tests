import clock { FakeRandom }
import ./helpers { seed_with_same_hand }

// Random lines

// Every kind of line, with its share of all that are typed. `in_lobby` is for the tests in which
// games keep forming and breaking up, and `in_game` for those that play one game to its end.
table LineKind | in_lobby: Int | in_game: Int {
  join         | 40            | 6
  bot          | 10            | 2
  unbot        | 10            | 1
  start        | 10            | 4
  resume       | 20            | 4
  go           | 10            | 1
  look         | 24            | 30
  pick         | 100           | 30
  wish         | 3             | 20
  wish_none    | 1             | 4
  entry        | 4             | 40
  submit       | 4             | 6
  pause        | 20            | 3
  unpause      | 10            | 7
  nonsense     | 4             | 15
}

// What a random player's lines are made from, so that many of them are accepted.
data Context { room: Text, codes: List<Text> = [], team: List<Animal> = [] }

fn random_line(share: fn(LineKind) -> Int, context: Context, edit rng: random.Rng) -> Text {
  kinds = LineKind.all.flat_map(kind => List.filled(share(kind), kind))
  match kinds[rng.below(kinds.size)] {
    :join => "join {context.room} P{rng.below(6)}"
    :bot => "bot P{rng.below(6)}"
    :unbot => "unbot P{rng.below(6)}"
    :start => "start"
    :resume => "resume {context.room} {rng.choice(context.codes) else "0"}"
    :go => one_of(["leave", "quit"], edit rng)
    :look =>
      one_of(["animals", "events", "games", "help", "rules", "status", "teams", "wish"], edit rng)
    :pick => "pick {Animal.all[rng.below(30)].name}"
    :wish => random_wish(edit rng)
    :wish_none => "wish none"
    :entry => random_entry(context.team, edit rng)
    :submit => "submit"
    :pause => "pause"
    :unpause => "unpause"
    :nonsense => one_of(["pick yeti", "wish lion yeti", "enter chess lion", "dance"], edit rng)
  }
}

fn one_of(lines: [Str], edit rng: random.Rng) -> Text { lines[rng.below(lines.size)] }

fn random_wish(edit rng: random.Rng) -> Text {
  "wish {screens.names(rng.sample(Animal.all, rng.between(1, 6)))}"
}

fn random_entry(team: [Animal], edit rng: random.Rng) -> Text {
  event = Event.all[rng.below(14)].name
  animals = rng.sample(team + [Animal.lion], min(rng.below(4), team.size + 1))
  if animals.is_empty() { "clear {event}" } else { "enter {event} {screens.names(animals)}" }
}

// Five players come, go and type at random, in two rooms

// Anyone may try any code of the room that they name.
fn random_lobby_line(state: Lobby, edit rng: random.Rng) -> Text {
  room = if rng.chance(0.8) { "safari" } else { "jungle" }
  codes = state.rooms.get(room)?.members.filter_map(member => member.code) else []
  random_line(kind => kind.in_lobby, Context { room, codes }, edit rng)
}

test "clients and rooms always agree on who is where" (seed: u64) {
  var state = Lobby { pace: Pace { pick_time: 1s, lineup_time: 5s } }, tx = Tx.for_test()
  var rng = random.new(seed)
  var ids = List.filled_by(5, _ => state.connect(edit tx))
  for _ in 0..440 {
    at = rng.below(5)
    state.handle_line(edit tx, ids[at], random_lobby_line(state, edit rng))
    if state.take_outbox(ids[at]).is_last or rng.chance(0.03) {
      state.disconnect(edit tx, ids[at])
      state.disconnect(edit tx, ids[at])
      ids[at] = state.connect(edit tx)
    }

    _ = tasks.sleep(300ms)
    for name in state.due_rooms(Clock.monotonic()) { state.tick(edit tx, name) }

    var seated = List<(ClientId, Text)>()
    for name in state.rooms.keys() {
      room = state.rooms.at(name)
      expect not room.clients().is_empty()
        or (room.game is not none and room.members.any(member => member.code is not none))
      expect room.members.size <= 4 and Set.of(room.names()).size == room.members.size
      expect room.game?.awaited_computer() is none
      for id in room.clients() { seated.push((id, name)) }
    }

    expect state.unattended.keys().sorted()
      == state.rooms.keys_where((_, room) => room.clients().is_empty()).sorted()
    expect seated.sorted() == ids.filter_map(id => (id, try state.clients.at(id).room)).sorted()
  }

  // The clock ends the games that nobody comes back to, within a pause, 24 picks and the lineups.
  // Only those that their last person has paused are left to the limit.
  for id in ids { state.disconnect(edit tx, id) }
  kept = state.rooms.keys_where((_, room) => {
    room.is_paused() and room.members.count(member => member.code is not none) == 1
  })

  _ = tasks.sleep(5m)
  for _ in 0..26 {
    _ = tasks.sleep(5s)
    for name in state.due_rooms(Clock.monotonic()) { state.tick(edit tx, name) }
  }

  expect state.rooms.keys().sorted() == kept.sorted() and state.clients.is_empty()
  expect state.unattended.keys().sorted() == kept.sorted()
}

fn Room.names(self) -> List<Text> { @captains().map(captain => captain.name) }

fn Room.is_paused(self) -> Bool {
  @game is some(game) and game.status(0, Clock.monotonic()).ends_with(" has paused the clock.\n")
}

// Returns each captain's `status`, without the line that says who has paused.
fn Room.statuses(self) -> List<Text> {
  game = @game else return []
  List.filled_by(@members.size, seat => {
    screen = game.status(seat, Clock.monotonic())
    screen.lines().filter(line => not line.ends_with(" has paused the clock.")).join("\n")
  })
}

test "`pause` and `unpause` change no other game, and no team, list, lineup or time left" (
  seed: u64,
) {
  set_time_limit(120s)
  var state = Lobby { pace: Pace { pick_time: 5s, lineup_time: 30s } }, tx = Tx.for_test()
  var rng = random.new(seed)
  guests = state.start_for_two("safari") + state.start_for_two("jungle")
  while state.rooms.size() == 2 {
    at = rng.below(4)
    guest = guests[at]
    team = state.game_in(guest.room).clues(0).teams[at % 2]
    id = guest.id else panic("everyone is connected")
    state.handle_line(edit tx, id, random_wish(edit rng))
    state.handle_line(edit tx, id, random_entry(team, edit rng))

    other_name = if guest.room == "safari" { "jungle" } else { "safari" }
    (shown, other) = (state.rooms.at(guest.room).statuses(), copy state.rooms.at(other_name))
    state.handle_line(edit tx, id, if rng.chance(0.3) { "pause" } else { "unpause" })
    expect state.rooms.at(guest.room).statuses() == shown and state.rooms.at(other_name) == other
    expect not state.take_outbox(id).is_last

    _ = tasks.sleep(rng.below(8000) * 1ms)
    for name in state.due_rooms(Clock.monotonic()) { state.tick(edit tx, name) }
  }
}

fn Lobby.snapshot(self) -> (List<Room>, List<Client>) {
  (
    @rooms.keys().sorted().map(name => @rooms.at(name)),
    @clients.keys().sorted().map(id => @clients.at(id)),
  )
}

test "nothing that a client types after its goodbye has any effect" (seed: u64) {
  var state = Lobby { pace: Pace { pick_time: 1s, lineup_time: 5s } }, tx = Tx.for_test()
  var rng = random.new(seed)
  var ids = List.filled_by(5, _ => state.connect(edit tx))
  for _ in 0..220 {
    at = rng.below(5)
    if rng.chance(0.02) {
      state.tell(edit tx, ids[at], "x".repeat(max_outbox_size + 1))
    }

    (was_dismissed, before) = (state.clients.at(ids[at]).outbox.is_last, state.snapshot())
    state.handle_line(edit tx, ids[at], random_lobby_line(state, edit rng))
    if was_dismissed {
      expect state.snapshot() == before
      state.disconnect(edit tx, ids[at])
      ids[at] = state.connect(edit tx)
    }
  }
}

test "only the latest 4,000 reports are kept, and each needs its own game and code" {
  var state = Lobby { pace: Pace { pick_time: 1s, lineup_time: 5s } }
  for at in 0..=4000 {
    state.keep_report(Report { room: "safari", code: "{at}", text: "for {at}" })
  }

  expect state.find_report("safari", "0") is none
  expect state.find_report("safari", "1") == "for 1"
  expect state.find_report("safari", "4000") == "for 4000"
  expect state.find_report("jungle", "4000") is none
}

test "no seed is used twice, in one game or in the next of its name" {
  var state = Lobby { pace: Pace { pick_time: 1s, lineup_time: 1s } }, tx = Tx.for_test()
  var drawn = Set<Int>()
  id = state.connect(edit tx)
  for _ in 0..2 {
    for line in ["leave", "join safari Ann"] { state.handle_line(edit tx, id, line) }
    seeds = state.rooms.at("safari").seeds
    for seed in [seeds.public, seeds.program] + seeds.luck.list() { expect drawn.add(seed) }
  }
}

test "computers use up none of the kept results" {
  var state = Lobby { pace: Pace { pick_time: 1s, lineup_time: 1s } }, tx = Tx.for_test()
  id = state.connect(edit tx)
  for line in ["join safari Ann", "bot One", "bot Two", "bot Three", "start"] {
    state.handle_line(edit tx, id, line)
  }

  for _ in 0..7 {
    _ = tasks.sleep(2s)
    state.tick(edit tx, "safari")
  }

  expect state.rooms.is_empty() and state.reports.size() == 1
}

// The limit on games with nobody connected

// A captain of a game for two. `id` is none unless they're connected to it.
data Guest { room: Text, code: Text, id: ClientId?, has_left: Bool = false }

fn Lobby.start_for_two(edit self, room: Str) -> List<Guest> {
  var tx = Tx.for_test()
  ids = List.filled_by(2, _ => @connect(edit tx))
  for at, id in ids { @handle_line(edit tx, id, "join {room} P{at}") }
  @handle_line(edit tx, ids[0], "start")
  @rooms.at(room).members.map(member => Guest {
    room,
    code: member.code else panic("the game has started"),
    id: member.client,
  })
}

// Returns the new connection, and its reply.
fn Lobby.come_back(edit self, guest: Guest) -> (ClientId, Text) {
  var tx = Tx.for_test()
  id = @connect(edit tx)
  @handle_line(edit tx, id, "resume {guest.room} {guest.code}")
  (id, @take_outbox(id).text)
}

// The clock stands still, so a game ends only if both captains leave, or by the limit.
test "the limit ends just the game that has been without a connection longest" (seed: u64) {
  set_time_limit(120s)
  var state = Lobby { pace: Pace { pick_time: 1h, lineup_time: 1h }, max_unattended: 2 }
  var tx = Tx.for_test(), rng = random.new(seed)
  var games = Map<Text, List<Guest>>(), last_used = Map<Text, Int>()
  for step in 0..80 {
    (name, seat) = ("g{rng.below(5)}", rng.below(2))
    edit guests = games.get(name) else {
      games[name] = state.start_for_two(name)
      continue
    }

    edit guest = guests[seat]
    if guest.id.take() is some(id) {
      guest.has_left = rng.chance(0.2)
      if rng.chance(0.5) { state.handle_line(edit tx, id, "pause") }
      if guest.has_left { state.handle_line(edit tx, id, "leave") }
      state.disconnect(edit tx, id)
      last_used[name] = step
    } else if not guest.has_left and rng.chance(0.4) {
      (id, reply) = state.come_back(guest)
      expect reply.contains(" is back.\n")
      guest.id = id
    }

    games.retain((_, pair) => not pair.all(each => each.has_left))
    idle = games.keys()
      .filter(room => games.get(room)?.all(each => each.id is none) == true)
      .sorted_by(room => last_used.get(room) else panic("it had a connection"))
    if idle.size > 2 {
      ended = games.swap_remove(idle[0]) else panic("it's one of the games")
      for each in ended {
        expect state.come_back(each).1.ends_with("game is over. Goodbye!\n")
      }
    }

    expect state.rooms.keys().sorted() == games.keys().sorted()
  }
}

test "a game that's judged takes up no place under the limit" {
  var state = Lobby { pace: Pace { pick_time: 1s, lineup_time: 1s }, max_unattended: 1 }
  var tx = Tx.for_test()
  (safari, jungle) = (state.start_for_two("safari"), state.start_for_two("jungle"))
  for _ in 0..12 {
    _ = tasks.sleep(2s)
    state.tick(edit tx, "safari")
  }

  [ann, bob] = state.rooms.at("safari").clients() else panic("both are connected")
  state.handle_line(edit tx, ann, "submit")
  state.disconnect(edit tx, ann)

  // Either the clock judges it with nobody there, or its last connected captain does, by leaving.
  if each(true, false) {
    state.disconnect(edit tx, bob)
    _ = tasks.sleep(2s)
    state.tick(edit tx, "safari")
    expect state.unattended.is_empty()
  }

  for id in state.rooms.at("jungle").clients() { state.disconnect(edit tx, id) }
  if state.is_in_room(bob) { state.handle_line(edit tx, bob, "leave") }
  expect state.come_back(safari[0]).1.contains("== The results ==")
  expect state.come_back(jungle[0]).1.contains(" is back.\n")
}

// Whole games, with the clock running and captains who leave, are cut off and resume

// The first players are the captains of safari, called P0 and so on. The last two are outsiders.
// The captains after the first `people` are computers, whose players are outsiders with wrong
// codes.
type World {
  state: Lobby,
  people: Int,
  ids: List<ClientId> = [],
  codes: List<Text> = [],
  submitters: List<Int> = [],  // the players who were told that their `submit` counted
}

type Action = say(player: Int, line: Text) | cut_off(Int) | resume(Int) | tick | nothing

// Returns how many captains are people. The test runs once with all of them, and once with fewer.
fn each_mix(count: CaptainCount, seed: u32) -> Int { each(count, 1 + Int(seed) % (count - 1)) }

fn World.new(count: CaptainCount, people: Int, public_seed: Int, program_seed: Int) -> World {
  var world = World { state: Lobby { pace: Pace { pick_time: 30s, lineup_time: 2m } }, people }
  var tx = Tx.for_test()
  for _ in 0..count + 2 { world.ids.push(world.state.connect(edit tx)) }
  for at in 0..people {
    world.state.handle_line(edit tx, world.ids[at], "join safari P{at}")
  }

  for at in people..count { world.state.handle_line(edit tx, world.ids[0], "bot P{at}") }
  luck = [public_seed + 1, public_seed + 2, public_seed + 3, public_seed + 4]
  world.state.rooms.at_to_edit("safari").seeds = Seeds {
    public: public_seed,
    program: program_seed,
    luck,
  }

  world.state.handle_line(edit tx, world.ids[0], "start")
  for at in 0..count {
    code = world.state.rooms.at("safari").members[world.seat_of(at)].code
    expect (code is none) == (at >= people)
    world.codes.push(code else "f".repeat(32))
  }

  world
}

fn World.is_playing(self) -> Bool { @state.rooms.has("safari") }

fn World.seat_of(self, player: Int) -> Seat {
  @state.rooms.at("safari").names().find("P{player}") else panic("that isn't a captain")
}

// Returns what each player is sent. Their own code is masked, so that worlds can be compared.
fn World.act(edit self, action: Action) -> List<Text> {
  var tx = Tx.for_test(), sent = List.filled(@ids.size, Text())
  with Random = FakeRandom.new() {
    match action {
      :say(player, line) => @state.handle_line(edit tx, @ids[player], line)
      :cut_off(player) => @reconnect(player)
      :resume(player) => {
        previous = replace(edit @ids[player], @state.connect(edit tx))
        @state.handle_line(edit tx, @ids[player], "resume safari {@codes[player]}")
        sent[player] = @state.take_outbox(previous).text
        @state.disconnect(edit tx, previous)
      }
      :tick => for name in @state.due_rooms(Clock.monotonic()) { @state.tick(edit tx, name) }
      :nothing => {}
    }
  }

  for player in 0..@ids.size {
    outbox = @state.take_outbox(@ids[player])
    sent[player] = (sent[player] + outbox.text).replace(@codes.get(player) else "CODE", "CODE")
    if sent[player].contains("P{player} has submitted") { @submitters.push(player) }
    if outbox.is_last { @reconnect(player) }
  }

  sent
}

fn World.reconnect(edit self, player: Int) {
  var tx = Tx.for_test()
  @state.disconnect(edit tx, @ids[player])
  @ids[player] = @state.connect(edit tx)
}

data Pick { player: Int, animal: Animal, is_timeout: Bool }

// Returns the picks that safari's captains were told of.
fn picks_in(sent: [Text]) -> List<Pick> {
  for text in sent[..sent.size - 2] {
    picks = text.lines().filter_map(line => {
      (name, animal, is_timeout) = match line.words().list() {
        [who, "picks", "the", what, ..] => (who, what, false)
        [who, "is", "given", "the", what, ..] => (who, what, true)
        else => return none
      }

      some(Pick {
        player: try name[1..].to_int(),
        animal: try Animal.from_name(animal),
        is_timeout,
      })
    })

    if not picks.is_empty() { return picks }
  }

  []
}

// Returns the last action's picks, given the teams from before it. If nobody was connected to be
// told of them, they were timeouts or a computer's, and are read from the game's own teams.
fn World.latest_picks(self, sent: [Text], teams: [List<Animal>]) -> List<Pick> {
  room = @state.rooms.get("safari") else return picks_in(sent)
  if not room.clients().is_empty() { return picks_in(sent) }

  drafted = room.game?.clues(0).teams else panic("the game has started")
  draft.picks_in_turns(drafted, teams.sum(team => team.size), drafted.sum(team => team.size))
    .map(((seat, animal)) => {
      player = room.members[seat].captain.name[1..].to_int() else panic("a name is P and a number")
      Pick { player, animal, is_timeout: player < @people }
    })
}

// `teams` has each player's animals so far. Only the outsiders go to another room, so that all that
// the captains are sent is about safari.
fn random_action(teams: [List<Animal>], edit rng: random.Rng) -> Action {
  (player, captain) = (rng.below(teams.size), rng.below(teams.size - 2))
  match rng.below(214) {
    0..=1 => :cut_off(captain)
    2..=15 => :resume(captain)
    16..=40 => :tick
    else => {
      room = if player >= teams.size - 2 and rng.chance(0.8) { "jungle" } else { "safari" }
      context = Context { room, team: teams[player] }
      :say(player, random_line(kind => kind.in_game, context, edit rng))
    }
  }
}

type Presence = seated | cut_off | gone

fn World.presence_at_start(self) -> List<Presence> {
  List.filled_by(@ids.size, player => if player < @people { :seated } else { :gone })
}

fn World.track_presence(self, edit presence: List<Presence>, action: Action) {
  match action {
    :cut_off(player) if presence[player] is :seated => presence[player] = :cut_off
    :resume(player) if presence[player] is :cut_off => presence[player] = :seated
    :say(player, "quit") if presence[player] is :seated and @submitters.has(player) =>
      presence[player] = :cut_off
    :say(player, "leave" | "quit") if presence[player] is :seated => presence[player] = :gone
    else => {}
  }
}

test "a timeout gives the highest available animal on the list that its captain last typed" (
  count: CaptainCount,
  seed: u32,
) {
  set_time_limit(120s)
  var rng = random.stream(seed, 1), world = World(count, each_mix(count, seed), seed, seed)
  opening_picks = picks_in(world.act(:tick))
  listed = world.act(:say(0, "animals"))[0]
  var available = Animal.all.filter(animal => listed.contains("\n  {animal.name} "))
  var teams = List.filled(count + 2, List<Animal>()), wishes = List.filled(count, List<Animal>())
  for pick in opening_picks { teams[pick.player].push(pick.animal) }
  var presence = world.presence_at_start()
  while world.is_playing() and available.size > 4 {
    action = random_action(teams, edit rng)
    world.track_presence(edit presence, action)
    if action is :tick { _ = tasks.sleep(31s) }
    if action is :say(player, line) and presence[player] is :seated {
      if line.starts_with("wish ") and not line.contains("yeti") {
        wishes[player] = line.replace(",", "").words().filter_map(word => Animal.from_name(word))
      }
    }

    sent = world.act(action)
    for pick in world.latest_picks(sent, teams) {
      if pick.player >= world.people {
        expect not pick.is_timeout and available.has(pick.animal)
      } else if pick.is_timeout {
        expect action is :tick or presence[pick.player] is :gone
        all_rounders =
          available.sorted_by(animal => -(animal.speed + animal.strength + animal.swimming))
        expect (wishes[pick.player] + all_rounders).first_where(wish => available.has(wish))
          == pick.animal
      } else {
        expect action == :say(pick.player, "pick {pick.animal.name}")
        expect presence[pick.player] is :seated and available.has(pick.animal)
      }

      available.retain(animal => animal != pick.animal)
      teams[pick.player].push(pick.animal)
    }
  }
}

test "a connection that was replaced can't take its seat back as it closes" {
  var world = World(2, 2, 1, 1), tx = Tx.for_test()
  laptop = world.state.connect(edit tx)
  for id in [laptop, world.ids[0]] {
    world.state.handle_line(edit tx, id, "resume safari {world.codes[0]}")
  }

  expect world.state.take_outbox(world.ids[0]).is_last
  expect world.state.is_in_room(laptop) and not world.state.take_outbox(laptop).is_last
}

fn results_in(sent: Str) -> Text? { try sent.cut_text("== The results ==").1 }

// A connection may be dead before the server knows it, so even a seated captain may have to resume.
test "wherever a captain is at the judging, their code gets them their own results" (
  count: CaptainCount,
  seed: u32,
) {
  set_time_limit(120s)
  var rng = random.stream(seed, 1), world = World(count, each_mix(count, seed), seed, seed)
  var teams = List.filled(count + 2, List<Animal>()), last_sent = List<Text>()
  var presence = world.presence_at_start()
  while world.is_playing() {
    action = random_action(teams, edit rng)
    world.track_presence(edit presence, action)
    if action is :tick { _ = tasks.sleep(31s) }
    last_sent = world.act(action)
    for pick in world.latest_picks(last_sent, teams) { teams[pick.player].push(pick.animal) }
  }

  // A captain who has just quit has a new connection, with its welcome unread.
  _ = world.act(:tick)
  for player in 0..count {
    reply = world.act(:resume(player))[player]
    if presence[player] is :gone {
      expect reply == "{screens.welcome}That code is wrong, or the game is over. Goodbye!\n"
      continue
    }

    expect reply.contains("== Your best lineup ==")
    if presence[player] is :seated { expect results_in(reply) == results_in(last_sent[player]) }
    (results, advice) = (results_in(reply) else "").cut_text("== Your best lineup ==")
    expect results.contains("Final points:")
    if presence.has(:seated) { expect last_sent.any(sent => sent.contains(results)) }
    for animal in Animal.all {
      if (advice else "").contains(" {animal.name}") { expect teams[player].has(animal) }
    }
  }
}

// Both worlds take the same actions, except that where a captain of `world` submits and then quits,
// their twin is cut off.
test "from `submit` until the judging, `quit` is being cut off, and the code keeps working" (
  count: CaptainCount,
  seed: u32,
) {
  set_time_limit(120s)
  var rng = random.stream(seed, 1), world = World(count, each_mix(count, seed), seed, seed)
  while not world.act(:tick)[0].contains("== The program ==") { _ = tasks.sleep(61s) }
  var twin = copy world, presence = world.presence_at_start()
  while world.is_playing() {
    player = rng.below(world.people)
    action: Action = match rng.below(20) {
      0 => :say(player, "leave")
      1 => :cut_off(player)
      2 => :say(player, "pause")
      3 | 4 => :tick
      5..=9 => :resume(player)
      10 => :say(player, "quit")
      else => :say(player, if world.submitters.has(player) { "quit" } else { "submit" })
    }

    was_seated = presence[player] is :seated
    world.track_presence(edit presence, action)
    steps_out = action is :say(_, "quit") and was_seated and presence[player] is :cut_off
    if action is :tick { _ = tasks.sleep(31s) }
    (sent, twin_sent) =
      (world.act(action), twin.act(if steps_out { :cut_off(player) } else { action }))
    if steps_out {
      expect sent[player]
        == "For the results, connect again and type:\n  resume safari CODE\nGoodbye!\n"
      expect sent[..player] == twin_sent[..player] and sent[player + 1..] == twin_sent[player + 1..]
      expect world.state.take_outbox(world.ids[player]).text == screens.welcome
    }

    expect world.state.snapshot() == twin.state.snapshot()
    expect world.state.unattended.keys() == twin.state.unattended.keys()
  }

  for player in 0..count {
    reply = world.act(:resume(player))[player]
    expect reply.contains("== Your best lineup ==") == (presence[player] is not :gone)
  }
}

test "a pause ends five minutes after its captain's last line, on whichever connection" (
  count: CaptainCount,
  seed: u32,
) {
  set_time_limit(120s)
  var rng = random.stream(seed, 1), world = World(count, count, seed, seed)
  cue = each("Your turn", "== The program ==")
  while not world.act(:tick)[0].contains(cue) { _ = tasks.sleep(61s) }
  _ = world.act(:say(0, "pause"))

  var presence = world.presence_at_start(), silence = 0s, is_over = false
  for _ in 0..30 {
    wait = if is_over { 1s } else { rng.below(10) * 10s }
    _ = tasks.sleep(wait)
    _ = world.act(:tick)
    silence += wait
    if silence >= 5m { is_over = true }

    player = rng.below(count)
    action: Action = match rng.below(5) {
      0 => :cut_off(player)
      1 | 2 => :resume(player)
      3 => :say(rng.below(count + 2), "resume safari 0")
      else => :say(player, ["", "status", "dance"][rng.below(3)])
    }

    world.track_presence(edit presence, action)
    _ = world.act(action)
    if action is (:say(0, _) | :resume(0)) and presence[0] is :seated { silence = 0s }
    expect world.state.rooms.at("safari").is_paused() != is_over
  }
}

// Each captain of `steady` stays connected until they leave. Those of `flaky` type the same lines,
// but are cut off far more often than they come back.
test "who is connected makes no difference to a game, or to what its codes give" (
  count: CaptainCount,
  seed: u32,
) {
  set_time_limit(120s)
  var rng = random.stream(seed, 1)
  people = each_mix(count, seed)
  var steady = World(count, people, seed, seed), flaky = World(count, people, seed, seed)
  var teams = List.filled(count + 2, List<Animal>()), presence = steady.presence_at_start()
  for pick in picks_in(steady.act(:tick)) { teams[pick.player].push(pick.animal) }
  _ = flaky.act(:tick)
  while steady.is_playing() {
    var action = random_action(teams, edit rng)
    if rng.chance(0.1) { action = :cut_off(rng.below(count)) }
    if rng.chance(0.01) { action = :say(rng.below(count), "leave") }
    if action is :say(player, _) and presence[player] is :cut_off { continue }
    steady.track_presence(edit presence, action)
    if action is :tick { _ = tasks.sleep(31s) }

    sent = steady.act(if action is :cut_off(_) { :nothing } else { action })
    flaky_sent = flaky.act(action)
    for pick in picks_in(sent) { teams[pick.player].push(pick.animal) }

    expect flaky.state.rooms.get("safari")?.game == steady.state.rooms.get("safari")?.game
    expect flaky_sent[count..] == sent[count..]
    if action is :resume(player) and presence[player] is :seated {
      status = steady.state.game_in("safari").status(steady.seat_of(player), Clock.monotonic())
      expect flaky_sent[player].ends_with("P{player} is back.\n{status}")
    }
  }

  for player in 0..count {
    reply = flaky.act(:resume(player))[player]
    expect reply.contains("== Your best lineup ==") == (presence[player] is not :gone)
    expect results_in(reply) == results_in(steady.act(:resume(player))[player])
  }
}

// Each kind of secret, and the heading under which the captains are at last shown it.
table Secret | revealed_by: Str? {
  events     | "== The program =="
  lineups    | "== The results =="
  wishes     | none
}

// Two worlds differ in a secret of P0's rivals, and in their codes. The outsiders are sent the same
// in both, and so is P0 until the secret is revealed.
test "nothing that a captain or an outsider is sent depends on a secret" (
  count: CaptainCount,
  seed: u32,
) {
  set_time_limit(120s)
  secret = each(Secret.all)

  // A computer's picks follow its events, as they're meant to, so those differ only among people.
  people = if secret is :events { count } else { each_mix(count, seed) }
  var rng = random.stream(seed, 1), one = World(count, people, seed, seed)
  other_seed = if secret is :events {
    seed_with_same_hand(count, seed, one.seat_of(0))
  } else {
    Int(seed)
  }

  var other = World(count, people, seed, other_seed)
  var teams = List.filled(count + 2, List<Animal>()), is_revealed = false
  while one.is_playing() {
    action = random_action(teams, edit rng)
    if action is :tick { _ = tasks.sleep(11s) }
    sent = one.act(action)
    picks = one.latest_picks(sent, teams)
    for pick in picks { teams[pick.player].push(pick.animal) }

    if secret is :wishes { other.wish_for(picks, edit rng) }
    other_sent = other.act(with_other_secret(action, secret, teams, edit rng))
    expect sent[count..] == other_sent[count..]
    if is_revealed { continue }
    if secret.revealed_by is some(heading) and sent[0].contains(heading) {
      expect sent[0].cut_text(heading).0 == other_sent[0].cut_text(heading).0
      expect teams.sum(team => team.size) == 6 * count
      if secret is :events { expect sent[0] != other_sent[0] } else { expect not one.is_playing() }
      is_revealed = true
    } else {
      expect sent[0] == other_sent[0]
    }
  }

  expect not other.is_playing()
}

// Where a rival of P0 types a secret, they type another one instead, or nothing.
fn with_other_secret(
  action: Action,
  secret: Secret,
  teams: [List<Animal>],
  edit rng: random.Rng,
) -> Action {
  :say(player, line) = action else return action
  if player == 0 or player >= teams.size - 2 { return action }
  other_line = match (secret, line.cut(' ').0) {
    (:wishes, "wish") => random_wish(edit rng)
    (:lineups, "enter" | "clear") => random_entry(teams[player], edit rng)
    else => return action
  }

  :say(player, if rng.chance(0.3) { "" } else { other_line })
}

// The animal that a timeout gives is public. So this gives P0's rivals new wish lists that lead to
// the same animals, even if they're away, and even where the first world had no wish for them.
fn World.wish_for(edit self, picks: [Pick], edit rng: random.Rng) {
  for rival in 1..@codes.size {
    given = picks.filter(pick => pick.is_timeout and pick.player == rival).map(pick => pick.animal)
    if given.is_empty() { continue }
    (seat, wishes) = (@seat_of(rival), given + rng.sample(Animal.all, 3))
    @state.game_in("safari").play(seat, :wish(wishes), Clock.monotonic())
  }
}
