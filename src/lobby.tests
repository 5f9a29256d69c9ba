// Five players come, go and type at random, in two rooms.

// Returns a line that a player might type, and that often suits the state that they're in.
fn random_line(state: Lobby, edit rng: random.Rng) -> Text {
  room_name = if rng.chance(0.8) { "safari" } else { "jungle" }
  match rng.below(20) {
    0..=3 => "join {room_name} P{rng.below(6)}"
    4 => "start"
    5 => if rng.chance(0.5) { "leave" } else { "quit" }
    6 | 7 => {
      codes = state.rooms.get(room_name)?.captains.filter_map(captain => captain.code) else []
      "resume {room_name} {rng.choice(codes) else "0"}"
    }
    8 | 9 => ["games", "animals", "status", "teams", "submit"][rng.below(5)]
    else => "pick {Animal.all[rng.below(30)].name}"
  }
}

test "clients and rooms always agree on who is where" (seed: u64) {
  var state = Lobby { pace: Pace { pick_time: 1s, lineup_time: 5s } }, tx = Tx.for_test()
  var rng = random.new(seed)
  var ids = List.filled_by(5, _ => state.connect(edit tx))
  for _ in 0..400 {
    at = rng.below(5)
    state.handle_line(edit tx, ids[at], random_line(state, edit rng))
    if state.take_outbox(ids[at]).is_last or rng.chance(0.03) {
      state.disconnect(edit tx, ids[at])
      state.disconnect(edit tx, ids[at])
      ids[at] = state.connect(edit tx)
    }

    _ = tasks.sleep(300ms)
    for name in state.due_rooms(Clock.monotonic()) { state.tick(edit tx, name) }

    var seated = List<(ClientId, Text)>()
    for name in state.rooms.keys() {
      clients = state.rooms.at(name).clients()
      expect not clients.is_empty()
      for id in clients { seated.push((id, name)) }
    }

    expect seated.sorted() == ids.filter_map(id => (id, try state.clients.at(id).room)).sorted()
  }

  for id in ids { state.disconnect(edit tx, id) }
  expect state.rooms.is_empty() and state.clients.is_empty()
}
