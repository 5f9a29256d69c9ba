// These tests run the real main on a simulated network and clock, so a wait takes no time and a
// race can be repeated.
import server/scenarios { checkpoint, send_sigterm, write_bytes }

fn with_server(scenario: fn()) {
  scenarios.run(main, settings: ["--listen", "127.0.0.1:8090"], scenario)
}

// Sends a line on the named connection, and returns all that has arrived since its last call.
fn send(connection: Str, line: Str) -> Text {
  write_bytes(connection, "{line}\n", 200ms).bytes().utf8_lossy()
}

fn receive(connection: Str) -> Text { write_bytes(connection, "", 200ms).bytes().utf8_lossy() }

test "a visitor is welcomed, and can look at the animals and events" with scenarios {
  with_server(() => {
    expect receive("ann").starts_with("Welcome to Picking Teams at the Zoo!")
    expect send("ann", "animals")
      .contains("  lion           7         7         2  hyena, tiger, zebra\n")
    expect send("ann", "events")
      .contains("  polo       Water Polo             2  strength + swimming             -12\n")
  })
}

test "a shutdown doesn't wait for an idle client" with scenarios {
  with_server(() => {
    _ = send("ann", "animals")
    since = checkpoint()
    send_sigterm()
    expect since.exit_codes() == [0]
    expect checkpoint().at - since.at < 1000
    expect receive("ann") == "The zoo is closing. Goodbye!\n"
  })
}
