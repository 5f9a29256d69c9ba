// These tests run the real main on a simulated network and clock, so a wait takes no time and a
// race can be repeated.
import tasks
import server/scenarios { checkpoint, close, wait, send_sigterm, write_bytes }

fn with_server(scenario: fn()) {
  scenarios.run(main, settings: ["--listen", "127.0.0.1:8090"], scenario)
}

// Sends a line on the named connection, and returns all that has arrived since its last call.
fn send(connection: Str, line: Str) -> Text {
  write_bytes(connection, "{line}\n", 200ms).bytes().utf8_lossy()
}

fn receive(connection: Str) -> Text { write_bytes(connection, "", 200ms).bytes().utf8_lossy() }

test "a visitor is welcomed, and can look at the animals and events" with scenarios {
  with_server(() => {
    expect receive("ann").starts_with("Welcome to Picking Teams at the Zoo!")
    expect send("ann", "animals")
      .contains("  lion           7         7         2  hyena, tiger, zebra\n")
    expect send("ann", "events")
      .contains("  polo       Water Polo             2  strength + swimming             -12\n")
  })
}

test "captains gather in a game, which goes when the last one does" with scenarios {
  with_server(() => {
    expect send("ann", "join safari Ann").ends_with("Waiting for someone else to join.\n")
    expect send("bob", "games").ends_with("Waiting for captains:\n  safari: Ann\n")
    expect send("bob", "join safari ANN") == "That game already has a captain called ANN.\n"
    expect send("bob", "join SAFARI Bob").contains("Captains: Ann, Bob\n")
    expect receive("ann").starts_with("Bob joins safari.\n")
    expect send("bob", "join other Bob") == "You're already in a game. Type `leave` first.\n"

    close("ann")
    expect receive("bob").starts_with("Ann leaves.\nCaptains: Bob\n")
    expect send("bob", "leave") == "You've left the game.\n"
    expect send("bob", "games").starts_with("No game is waiting")
    expect write_bytes("bob", "quit\n", 1s).is_closed()
  })
}

// With `only: []` there are no faults, and just the order of the server's tasks changes.
test "of six players who join at once, four get in" with scenarios {
  with_server(() => {
    for i in 0..6 { _ = receive("p{i}") }
    replies = simulate(only: [], () => tasks.map_index(6, i => send("p{i}", "join safari P{i}")))
    expect replies.count(reply => reply == "That game is full.\n") == 2
  })
}

test "a line that makes no sense is refused, and the connection stays open" with scenarios {
  with_server(() => {
    _ = receive("ann")
    expect send("ann", "dance") == "That isn't a command. Type `help` for the list.\n"
    expect send("ann", "x".repeat(5000)) == "That line is too long.\n"
    expect send("ann", "join safari Zoë").starts_with("Please type only plain letters")
    expect send("ann", "help\r").starts_with("Finding a game:")
  })
}

test "a quiet visitor is sent away, but a quiet captain isn't" with scenarios {
  with_server(() => {
    _ = send("ann", "join safari Ann")
    _ = send("bob", "games")
    wait(16m)
    expect receive("bob") == "You've been quiet for a long time. Goodbye!\n"
    expect send("ann", "games").contains("safari: Ann")
  })
}

test "a shutdown doesn't wait for an idle client" with scenarios {
  with_server(() => {
    _ = send("ann", "animals")
    since = checkpoint()
    send_sigterm()
    expect since.exit_codes() == [0]
    expect checkpoint().at - since.at < 1000
    expect receive("ann") == "The zoo is closing. Goodbye!\n"
  })
}
