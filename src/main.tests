// These tests run the real main on a simulated network and clock, so a wait takes no time and a
// race can be repeated.
import tasks
import server/scenarios { checkpoint, close, run_command, wait, send_sigterm, write_bytes }
import ./helpers { pause_limit }

const not_in_a_game = "You aren't in a game. Type `join GAME NAME`, as in `join safari Ann`.\n"
const wrong_resume = "resume safari {"0".repeat(32)}"
const wrong_code = "That code is wrong, or the game is over. Goodbye!\n"

// Helpers: the server, and connections to it

fn with_server(scenario: fn()) { with_options([], scenario) }

fn with_options(options: [Str], scenario: fn()) {
  scenarios.run(main, settings: ["--listen", "127.0.0.1:8090"] + options, scenario)
}

// Sends a line on the named connection, and returns all that has arrived since its last call.
fn send(connection: Str, line: Str) -> Text {
  write_bytes(connection, "{line}\n", 200ms).bytes().utf8_lossy()
}

fn receive(connection: Str) -> Text { write_bytes(connection, "", 200ms).bytes().utf8_lossy() }

// Returns at `duration` after `start`, which is the time of a checkpoint.
fn wait_until(start: Int, duration: Duration) { wait(duration - (checkpoint().at - start) * 1ms) }

// Helpers: starting and playing games

// `name` is also the name of their connection, and `resume` is the line that they were given.
data Player { name: Text, resume: Text }

// Starts a game for two. Returns the players in the order of their seats, and the animals.
fn start_game(room: Str = "safari") -> (Player, Player, List<Text>) {
  (one, two) = ("{room}One", "{room}Two")
  for name in [one, two] { _ = send(name, "join {room} {name}") }
  (opening, other_opening) = (send(one, "start"), receive(two))
  starter = Player { name: one, resume: resume_line(opening) }
  guest = Player { name: two, resume: resume_line(other_opening) }
  expect not other_opening.contains(starter.resume) and not opening.contains(guest.resume)
  animals = available_totals(one).map(((animal, _)) => animal)
  if opening.contains("Your turn") { (starter, guest, animals) } else { (guest, starter, animals) }
}

// The same, for a test that runs once with Ann in each seat. Returns Ann and then Bob.
fn start_in_each_seat() -> (Player, Player) {
  (first, second, _) = start_game()
  each((first, second), (second, first))
}

// Ann starts games with Robo until the seats are in this order. Returns what she's told.
fn start_in_order(order: Str) -> Text {
  for _ in 0..30 {
    for line in ["leave", "join safari Ann", "bot Robo"] { _ = send("ann", line) }
    opening = send("ann", "start")
    if opening.contains("after each round:\n  {order}\n") { return opening }
  }

  panic("the seats were never in that order")
}

// Has each turn's captain pick the animal at that turn's position.
fn play_turns(first: Player, second: Player, animals: [Text], from: Size, to: Size) {
  for turn in from..to {
    _ = send(if turn % 4 is 0 | 3 { first.name } else { second.name }, "pick {animals[turn]}")
  }
}

// Has a player pick the first animal that's listed, and returns the reply.
fn pick_any(who: Str) -> Text { send(who, "pick {available_totals(who)[0].0}") }

// Lets all twelve turns of a draft for two time out, which takes 120 seconds for the first and 60
// for each of the others. Returns with three of the lineups' four minutes left.
fn time_out_the_draft() { wait(120s + 11 * 60s + 1m) }

// Drops the players' connections, and lets the server notice.
fn cut_off(players: [Player]) {
  for player in players { close(player.name) }
  wait(100ms)
}

// Helpers: reading screens

fn resume_line(opening: Str) -> Text {
  opening.lines().first_where(line => line.starts_with("  resume ")) else panic("there's no code")
}

// Returns the animals that are available, each with its speed + strength + swimming. The reply is
// the last table, since unread news may hold older ones.
fn available_totals(who: Str) -> List<(Text, Int)> {
  listing = send(who, "animals").split_text("feuds with\n").last() else panic("there's no table")
  listing.lines().map(row => {
    (row.words().list()[0].text(), row.words().filter_map(word => word.to_int()).sum())
  })
}

// Returns the items of the list on the line that begins with `label`.
fn listed_after(screen: Str, label: Str) -> List<Text> {
  rest = screen.cut_text("\n{label}").1 else panic("there's no {label}")
  rest.cut('\n').0.replace(",", "").words().map(word => word.text())
}

// Before a game starts

test "a visitor is welcomed, and can look at the animals and events" with scenarios {
  with_server(() => {
    expect receive("ann").starts_with("Welcome to Picking Teams at the Zoo!")
    expect send("ann", "animals")
      .contains("  lion           7         7         2  hyena, tiger, zebra\n")
    expect send("ann", "events")
      .contains("  polo       Water Polo             2  strength + swimming             -12\n")
  })
}

test "captains gather in a game, which goes when the last one does" with scenarios {
  with_server(() => {
    expect send("ann", "join safari Ann").ends_with("Waiting for someone else to join.\n")
    expect send("bob", "games").ends_with("Waiting for captains:\n  safari: Ann\n")
    expect send("bob", "join safari ANN") == "That game already has a captain called ANN.\n"
    expect send("bob", "join SAFARI Bob").contains("Captains: Ann, Bob\n")
    expect receive("ann").starts_with("Bob joins safari.\n")
    expect send("bob", "join other Bob") == "You're already in a game. Type `leave` first.\n"

    close("ann")
    expect receive("bob").starts_with("Ann leaves.\nCaptains: Bob\n")
    expect send("bob", "leave") == "You've left the game.\n"
    expect send("bob", "games").starts_with("No game is waiting")
    expect write_bytes("bob", "quit\n", 1s).is_closed()
  })
}

test "`games` lists 20 of the games that have room, and counts the rest" with scenarios {
  with_server(() => {
    _ = send("ann", "join full Ann\nbot One\nbot Two\nbot Three")
    _ = receive("visitor")
    var listed = "Waiting for captains:\n"
    for number in 1..=20 {
      _ = send("p{number}", "join g{number} P")
      listed.add("  g{number}: P\n")
    }

    expect send("visitor", "games") == listed
    for number in 21..=22 { _ = send("p{number}", "join g{number} P") }
    expect send("visitor", "games") == "{listed}  and 2 more\n"
  })
}

// With `only: []` there are no faults, and just the order of the server's tasks changes.
test "of six players who join at once, four get in" with scenarios {
  with_server(() => {
    for i in 0..6 { _ = receive("p{i}") }
    replies = simulate(only: [], () => tasks.map_index(6, i => send("p{i}", "join safari P{i}")))
    expect replies.count(reply => reply == "That game is full.\n") == 2
  })
}

test "a game needs two captains to start, and then takes no more" with scenarios {
  with_server(() => {
    expect send("cat", "start").contains("You aren't in a game.")
    _ = send("cat", "join other Cat")
    expect send("cat", "start") == "It takes two captains to start.\n"
    expect send("cat", "pick lion").starts_with("The game hasn't started.\n")
    _ = send("cat", "leave")

    (first, _, animals) = start_game()
    expect animals.size == 16
    expect send(first.name, "start") == "The game has already started.\n"
    expect send("cat", "join safari Cat") == "That game has already started.\n"
    expect send("cat", "games").starts_with("No game is waiting")
  })
}

// The draft, the lineups and their clocks

test "captains pick in turn, and see each other's picks" with scenarios {
  with_server(() => {
    (first, second, animals) = start_game()
    expect send(second.name, "pick {animals[0]}") == "It's {first.name}'s turn.\n"
    expect send(first.name, "pick {animals[0]}").ends_with("Waiting for {second.name} to pick.\n")
    expect receive(second.name).starts_with("{first.name} picks the {animals[0]} (speed ")
    expect send(second.name, "pick {animals[0]}").starts_with("The {animals[0]} isn't available.")
    expect send(second.name, "pick {animals[1]}").contains("Your turn, round 2 of 6")
  })
}

test "two captains who ask for one animal at once don't both get it" with scenarios {
  with_server(() => {
    (first, second, animals) = start_game()
    _ = simulate(
      only: [],
      () => tasks.map([first.name, second.name], who => send(who, "pick {animals[0]}")),
    )
    expect send(second.name, "teams").contains("{second.name}'s team: nobody\n")
    expect send(second.name, "teams").count("  {animals[0]} ") == 1
  })
}

test "captains who submit at once get the results once, and can then play again" with scenarios {
  with_server(() => {
    (first, second, animals) = start_game()
    play_turns(first, second, animals, 0, 12)
    expect receive(second.name).contains("== The program ==")

    replies =
      simulate(only: [], () => tasks.map([first.name, second.name], who => send(who, "submit")))
    for at, who in [first.name, second.name] {
      news = replies[at] + receive(who)
      expect news.count("== The results ==") == 1 and news.count("== Your best lineup ==") == 1
    }

    expect send(first.name, "join safari Ann").starts_with("Ann joins safari.\nCaptains: Ann\n")
  })
}

test "a game in which nobody says a word is played out by the clock" with scenarios {
  with_server(() => {
    (first, second, animals) = start_game()
    _ = send(first.name, "wish {animals[15]} {animals[0]}")
    _ = send(second.name, "wish {animals[15]} {animals[7]}")
    wait(110s)
    expect not receive(second.name).contains("ran out of time")
    wait(72s)
    news = receive(second.name)
    expect news.contains("{first.name} is given the {animals[15]} (")
    expect news.contains("{second.name} is given the {animals[7]} (")

    wait(7m)
    wait(8m)
    expect receive(second.name).contains("A tie: {first.name}, {second.name}.")
  })
}

test "a refused wish leaves the list alone, `wish none` empties it, and both end with the draft"
    with scenarios {
  with_server(() => {
    (ann, _, _) = start_game()
    totals = available_totals(ann.name)
    (weakest, _) = totals.min_by(((_, total)) => total) else panic("there are animals")
    (best, _) = totals.sorted_by(((name, total)) => (-total, name[..]))[0]
    expect send(ann.name, "wish {weakest}") == "Your wish list: {weakest}\n"
    expect send(ann.name, "wish bear yeti") == "There's no animal called yeti.\n"
    expect send(ann.name, "wish") == "Your wish list: {weakest}\n"
    expect send(ann.name, "wish none") == "Your wish list: nobody\n"
    wait(120s)
    expect receive(ann.name)
      .contains("{ann.name} ran out of time.\n{ann.name} is given the {best} (")

    wait(12m)  // The other 11 turns time out too.
    expect receive(ann.name).contains("== The program ==")
    for line in ["wish bear", "wish none"] { expect send(ann.name, line) == "The draft is over.\n" }
  })
}

test "only a turn of over ten seconds gets a warning" with scenarios {
  with_options(["--pick-time", "10s"], () => {
    (ann, bob, _) = start_game()
    started_at = checkpoint().at
    expect send(ann.name, "status").ends_with("You have 20 seconds to `pick ANIMAL`.\n")
    for (time, news) in [(9s, ""), (10.5s, "Hurry! You have 10 seconds.\n"), (19s, "")] {
      wait_until(started_at, time)
      expect receive(ann.name) == news
    }

    wait_until(started_at, 20.5s)
    news = receive(bob.name)
    expect news.starts_with("{ann.name} ran out of time.\n")
    expect news.ends_with("You have 10 seconds to `pick ANIMAL`.\n")
    wait_until(started_at, 29s)
    expect receive(bob.name) == ""
    wait_until(started_at, 30.5s)
    expect receive(bob.name).starts_with("{bob.name} ran out of time.\n")
  })
}

// Being cut off, and `resume`

test "a captain who is cut off keeps their seat, and the clock keeps running" with scenarios {
  with_server(() => {
    (ann, bob) = start_in_each_seat()
    close(ann.name)
    expect receive(bob.name) == "{ann.name} was cut off, and may come back.\n"
    wait(185s)
    expect receive(bob.name).contains("{ann.name} ran out of time.")
    news = send(ann.name, ann.resume)
    expect news.contains("{ann.name} is back.\n") and news.contains("Your team: ")
    expect not news.contains("Your team: nobody")
  })
}

test "a captain who is cut off at the judging gets the results by resuming" with scenarios {
  with_server(() => {
    (ann, bob) = start_in_each_seat()
    time_out_the_draft()
    expect send(ann.name, "submit").ends_with("Waiting for {bob.name}.\n")
    close(ann.name)
    expect receive(bob.name).ends_with("{ann.name} was cut off, and may come back.\n")
    expect send(bob.name, "submit").contains("== The results ==")

    news = send(ann.name, ann.resume)
    expect news.contains("== The results ==") and news.contains("== Your best lineup ==")
    expect send(ann.name, "join safari Ann").starts_with("Ann joins safari.\n")
  })
}

test "of the connections that resume one seat at once, only one keeps it" with scenarios {
  with_server(() => {
    (ann, bob) = start_in_each_seat()
    _ = simulate(only: [], () => tasks.map(["phone", "laptop"], who => send(who, ann.resume)))
    replies = [ann.name, "phone", "laptop"].map(who => send(who, "status"))
    expect replies.count(reply => reply.contains("Your team:")) == 1
    expect replies[0].contains("Your seat was resumed from another connection.")
    expect not receive(bob.name).contains("cut off")
  })
}

test "a seat can't be resumed with a wrong code, after leaving, or once all have left"
    with scenarios {
  with_server(() => {
    (ann, bob) = start_in_each_seat()
    var resume = copy ann.resume
    match each(0..3) {
      0 => resume = wrong_resume
      1 => _ = send(ann.name, "leave")
      else => for player in [ann, bob] { _ = send(player.name, "leave") }
    }

    _ = receive("eve")
    reply = write_bytes("eve", "{resume}\n", 1s)
    expect reply.bytes() == wrong_code
    expect reply.is_closed()
  })
}

test "a captain who has a seat can't resume another, and a wrong code costs them nothing"
    with scenarios {
  with_server(() => {
    (ann, bob, animals) = start_game()
    for line in [bob.resume, wrong_resume] {
      expect send(ann.name, line) == "You're already in a game. Type `leave` first.\n"
    }

    expect receive(bob.name) == ""
    expect send(ann.name, "pick {animals[0]}").starts_with("{ann.name} picks the ")
    expect send(bob.name, "pick {animals[1]}").contains("{bob.name} picks the ")
  })
}

test "captains who are all cut off come back to their game, and play it out" with scenarios {
  with_server(() => {
    (ann, bob, animals) = start_game()
    _ = send(ann.name, "pick {animals[0]}")
    cut_off([ann, bob])
    wait(20s)
    news = send(bob.name, bob.resume)
    expect news.contains("{ann.name} has: {animals[0]}\n")
    expect news.ends_with("Your turn, round 1 of 6. You have 40 seconds to `pick ANIMAL`.\n")
    expect send(ann.name, ann.resume).contains("Your team: {animals[0]}\n")

    play_turns(ann, bob, animals, 1, 12)
    _ = send(ann.name, "submit")
    expect send(bob.name, "submit").contains("== The results ==")
    expect receive(ann.name).contains("== The results ==")
  })
}

test "captains who resume just as their old connections close both get their seats" with scenarios {
  with_server(() => {
    (ann, bob, animals) = start_game()
    _ = simulate(only: [], () => tasks.map([ann, bob], player => {
      close(player.name)
      send("{player.name}Phone", player.resume)
    }))

    expect send("{ann.name}Phone", "pick {animals[0]}").contains("{ann.name} picks the ")
    expect send("{bob.name}Phone", "pick {animals[1]}").contains("{bob.name} picks the ")
  })
}

test "with nobody connected, a timeout follows the wish list and the game is judged"
    with scenarios {
  with_options(["--pick-time", "2s", "--lineup-time", "2s"], () => {
    (ann, bob, animals) = start_game()
    play_turns(ann, bob, animals, 0, 11)
    listing = send(ann.name, "animals")
    available = listing.lines().last_items(5).map(row => row.words().list())
    weakest = available.min_by(row => row.filter_map(word => word.to_int()).sum())
      else panic("five animals are left")
    _ = send(ann.name, "wish {weakest[0]}")
    cut_off([ann, bob])
    wait(6s)

    for player in [ann, bob] {
      news = send(player.name, player.resume)
      expect news.contains("A tie: {ann.name}, {bob.name}.")
      expect news.contains("this would have earned 12, to your 0.")
      expect news.contains(" {weakest[0]} ") == (player == ann)
    }
  })
}

// `quit` and `leave`

test "a captain who submits and quits can come back to their seat, and for the results"
    with scenarios {
  with_server(() => {
    (ann, bob) = start_in_each_seat()
    time_out_the_draft()
    _ = send(ann.name, "submit")
    for is_first in [true, false] {
      _ = receive(bob.name)
      reply = write_bytes(ann.name, "quit\n", 1s)
      expect reply.bytes() == "For the results, connect again and type:\n{ann.resume}\nGoodbye!\n"
      expect reply.is_closed()
      expect receive(bob.name) == "{ann.name} was cut off, and may come back.\n"
      close(ann.name)
      if is_first {
        expect send(ann.name, ann.resume).ends_with("Waiting for {bob.name}.\n")
      }
    }

    _ = send(bob.name, each("submit", "leave", "quit"))
    news = send(ann.name, ann.resume)
    expect news.contains("== The results ==") and news.contains("== Your best lineup ==")
  })
}

test "a captain who quits without submitting, or submits and leaves, can't come back"
    with scenarios {
  with_server(() => {
    (ann, bob) = start_in_each_seat()
    time_out_the_draft()
    (first_line, last_line, reply) =
      each(("status", "quit", "Goodbye!\n"), ("submit", "leave", "You've left the game.\n"))
    _ = send(ann.name, first_line)
    _ = receive(bob.name)
    expect send(ann.name, last_line) == reply
    expect receive(bob.name) == "{ann.name} has left the game.\n"
    expect send("phone", ann.resume).ends_with(wrong_code)
    _ = send(bob.name, "submit")
    expect send("laptop", ann.resume).ends_with(wrong_code)
  })
}

test "two captains who both submit and quit at once can both get the results" with scenarios {
  with_server(() => {
    (ann, bob, animals) = start_game()
    play_turns(ann, bob, animals, 0, 12)
    replies =
      simulate(only: [], () => tasks.map([ann, bob], player => send(player.name, "submit\nquit")))
    for at, player in [ann, bob] {
      expect replies[at].contains(player.resume) != replies[at].contains("== The results ==")
      expect send("{player.name}Phone", player.resume).contains("== Your best lineup ==")
    }
  })
}

test "after the results a captain is in no game, and `quit` doesn't lose them" with scenarios {
  with_server(() => {
    (ann, bob, animals) = start_game()
    play_turns(ann, bob, animals, 0, 12)
    _ = send(bob.name, "submit")
    results = send(ann.name, "submit").cut_text("== The results ==").1 else panic("it's over")
    for line in ["status", "submit", "leave"] { expect send(ann.name, line) == not_in_a_game }
    expect send(ann.name, "quit") == "Goodbye!\n"
    expect send("phone", ann.resume).ends_with("== The results =={results}")
  })
}

test "a captain who is cut off gets the results when the last one connected leaves" with scenarios {
  with_server(() => {
    (ann, bob, animals) = start_game()
    play_turns(ann, bob, animals, 0, 12)
    program = receive(bob.name).cut_text("== The program ==\n").1 else panic("the draft is over")
    _ = send(ann.name, "enter {program.lines()[1].words().list()[0]} {animals[0]}")
    _ = send(ann.name, "submit")
    cut_off([ann])
    _ = send(bob.name, "leave")

    news = send(ann.name, ann.resume)
    expect news.contains("Final points:\n  {ann.name}  2\n  {bob.name}  0\n")
    expect news.contains("this would have earned 12, to your 2.")
    expect send(bob.name, bob.resume) == wrong_code
  })
}

test "a game keeps its name, and goes on, when the last captain connected quits" with scenarios {
  with_server(() => {
    (ann, bob, animals) = start_game()
    _ = send(ann.name, "pick {animals[0]}")
    cut_off([ann])
    _ = send(bob.name, "quit")
    expect send("cat", "join safari Cat").ends_with("That game has already started.\n")

    news = send(ann.name, ann.resume)
    expect news.lines().any(line => line.starts_with("{bob.name} has: ") and line.count(",") == 1)
    expect news.contains("Your turn, round 2 of 6.")
  })
}

test "a game that all of its captains have left frees its name at once" with scenarios {
  with_server(() => {
    (ann, bob, _) = start_game()
    for player in [ann, bob] { _ = send(player.name, each("leave", "quit")) }
    expect send("cat", "join safari Cat").contains("Cat joins safari.\nCaptains: Cat\n")
    expect send("eve", bob.resume).ends_with(wrong_code)
  })
}

test "nobody waits for a captain who has left" with scenarios {
  with_server(() => {
    (first, second, _) = start_game()
    _ = send(first.name, "leave")
    news = receive(second.name)
    expect news.starts_with("{first.name} has left the game.\n{first.name} is given the ")
    expect news.contains("Your turn, round 1 of 6")
  })
}

// Computer captains

test "computers are added and removed until the start, under the rules for joining" with scenarios {
  with_server(() => {
    for line in ["bot Robo", "unbot Robo"] {
      expect send("ann", line).contains("You aren't in a game.")
    }

    expect send("ann", "join safari Ann").contains("`bot NAME`")
    expect send("ann", "bot Robo") == """
      Robo (computer) joins safari.
      Captains: Ann, Robo (computer)
      Anyone can type `start` when everyone is here.

      """
    expect send("bob", "games").ends_with("  safari: Ann, Robo (computer)\n")
    expect send("ann", "bot ann") == "That game already has a captain called ann.\n"
    expect send("bob", "join safari ROBO") == "That game already has a captain called ROBO.\n"
    expect send("ann", "unbot Ann") == "There's no computer captain called Ann.\n"

    for line in ["bot Two", "bot Three"] { _ = send("ann", line) }
    expect send("ann", "bot Four") == "That game is full.\n"
    expect send("bob", "join safari Bob") == "That game is full.\n"
    expect send("ann", "unbot two")
      .starts_with("Two leaves.\nCaptains: Ann, Robo (computer), Three (computer)\n")
    expect send("bob", "join safari Bob").starts_with("Bob joins safari.\n")

    expect send("ann", "start").contains(" Robo (computer)")
    for line in ["bot Four", "unbot Robo"] {
      expect send("ann", line) == "The game has already started.\n"
    }
  })
}

test "anyone can remove a computer, and everyone is told" with scenarios {
  with_server(() => {
    for line in ["join safari Ann", "bot Robo"] { _ = send("ann", line) }
    _ = send("bob", "join safari Bob")
    expect send("bob", "unbot Robo").starts_with("Robo leaves.\nCaptains: Ann, Bob\n")
    expect receive("ann").contains("Robo leaves.\nCaptains: Ann, Bob\n")
    _ = send("bob", "leave")
    expect receive("ann").contains("`bot NAME`")
  })
}

test "of the people and computers that ask for the last seat at once, one gets it" with scenarios {
  with_server(() => {
    for line in ["join safari Ann", "bot Robo"] { _ = send("ann", line) }
    _ = send("bob", "join safari Bob")
    lines = [("ann", "bot Two"), ("bob", "bot Three"), ("cat", "join safari Cat")]
    replies = simulate(only: [], () => tasks.map(lines, ((who, line)) => send(who, line)))
    expect replies.count(reply => reply.contains("That game is full.\n")) == 2
  })
}

test "one person plays a whole game against a computer, and never waits" with scenarios {
  with_server(() => {
    var news = start_in_order(each("Ann, Robo (computer)", "Robo (computer), Ann"))
    expect news.count("resume safari") == 1
    for round in 1..=6 {
      time = if round == 1 { 120 } else { 60 }
      expect news.ends_with("round {round} of 6. You have {time} seconds to `pick ANIMAL`.\n")
      news.add(pick_any("ann"))
    }

    expect news.count("Robo picks the ") == 6 and not news.contains("Waiting for")
    expect news.ends_with("Robo has submitted a lineup.\n")
    (known, guesses) = (listed_after(news, "Robo knew:"), listed_after(news, "Robo guessed:"))
    expect guesses.size == 3 and guesses.is_sorted() and not guesses.any(name => known.has(name))

    status = send("ann", "status")
    expect listed_after(status, "Robo guessed:") == guesses and status.count("Robo") == 2

    results = send("ann", "submit")
    rows = results.lines().filter_map(row => try row.cut_text(" Robo  ").1)[..6].list()
    entered = rows.count(row => not row.trim().starts_with("-"))
    expect results.lines()
      .map(line => line.words().list().join(" "))
      .join("\n")
      .contains("Final points:\nRobo {2 * entered}\nAnn 0\nRobo wins!")
    expect results.contains("== Your best lineup ==")
  })
}

test "a person who plays three computers and never pauses is told of no pause" with scenarios {
  with_server(() => {
    var news = send("ann", "join safari Ann\nbot One\nbot Two\nbot Three\nstart")
    for _ in 0..6 { news.add(pick_any("ann")) }
    news.add(send("ann", "submit"))
    expect news.count("Ann picks the ") == 6 and news.contains("== The results ==")
    expect not news.contains("pause")
  })
}

test "a late pick counts for the next turn, which has begun once the computer has picked"
    with scenarios {
  with_server(() => {
    _ = start_in_order("Ann, Robo (computer)")
    wait(121s)
    news = receive("ann")
    expect news.contains("Ann is given the ") and news.count("Robo picks the ") == 2
    expect news.ends_with("round 2 of 6. You have 60 seconds to `pick ANIMAL`.\n")
    expect pick_any("ann").contains("Your turn, round 3 of 6.")
  })
}

test "with a computer and a person who has left, nobody waits, and the last to leave ends it"
    with scenarios {
  with_server(() => {
    for line in ["join safari Ann", "bot Robo"] { _ = send("ann", line) }
    for line in ["join safari Bob", "start", "leave"] { _ = send("bob", line) }
    for _ in 0..each(0, 3, 6) { expect pick_any("ann").starts_with("Ann picks the ") }

    expect send("cat", "join safari Cat").ends_with("That game has already started.\n")
    _ = send("ann", each("leave", "quit"))
    expect send("cat", "join safari Cat").starts_with("Cat joins safari.\nCaptains: Cat\n")
  })
}

test "a waiting game goes with its last person, whatever computers it has" with scenarios {
  with_server(() => {
    for line in ["join safari Ann", "bot Robo", "bot Two"] { _ = send("ann", line) }
    if each(true, false) { _ = send("ann", "leave") } else { close("ann") }
    expect send("cat", "join safari Cat").contains("Cat joins safari.\nCaptains: Cat\n")
  })
}

test "a person who is cut off from a computer comes back to their turn, or to the results"
    with scenarios {
  with_server(() => {
    resume = resume_line(start_in_order("Robo (computer), Ann"))
    close("ann")
    wait(130s)
    expect send("ann", resume).contains("Your turn, round 2 of 6.")
    close("ann")
    wait(9m)
    expect send("ann", resume).contains("Robo wins!")
  })
}

// Pauses

test "before a game starts, `pause` and `unpause` are refused as `pick` is" with scenarios {
  with_server(() => {
    line = each("pause", "unpause")
    _ = receive("ann")
    expect send("ann", line) == not_in_a_game
    _ = send("ann", "join safari Ann")
    expect send("ann", line).starts_with("The game hasn't started.\nCaptains: Ann\n")
    expect send("ann", "help").contains("\n  {line} ")
  })
}

test "`resume` shows a pause, and the clock goes on when its captain leaves" with scenarios {
  with_server(() => {
    (ann, bob, animals) = start_game()
    play_turns(ann, bob, animals, 0, 12)
    wait(40s)
    _ = send(ann.name, "pause")
    wait(10s)
    screen = send("phone", bob.resume)
    expect screen.contains("You have 200 seconds")
    expect screen.ends_with("\n{ann.name} has paused the clock.\n")

    _ = send(ann.name, each("leave", "quit"))
    expect receive("phone") == "{ann.name}'s pause is over.\n{ann.name} has left the game.\n"
    wait(199s)
    expect receive("phone") == "Hurry! You have 10 seconds.\n"
    wait(1s)
    expect receive("phone").starts_with("{bob.name} ran out of time.\n\n== The results ==")
  })
}

test "a person can pause each turn against a computer, and other games go on" with scenarios {
  with_server(() => {
    (cat, _, _) = start_game("jungle")
    started_at = checkpoint().at
    _ = start_in_order("Ann, Robo (computer)")
    wait_until(started_at, 90s)
    expect send("ann", "pause") == "Ann pauses the clock.\n"
    expect send(cat.name, "status").ends_with("You have 30 seconds to `pick ANIMAL`.\n")
    wait(29s)
    expect receive(cat.name) == "Hurry! You have 10 seconds.\n"
    wait(1s)
    expect receive(cat.name).starts_with("{cat.name} ran out of time.\n")

    news = pick_any("ann")
    expect news.starts_with("Ann's pause is over.\nAnn picks the ")
    expect news.ends_with("round 2 of 6. You have 60 seconds to `pick ANIMAL`.\n")
    expect send("ann", "pause") == "Ann pauses the clock.\n"
  })
}

test "of two captains who pause at once, one does, and only that one can unpause" with scenarios {
  with_server(() => {
    (first, second, animals) = start_game()
    play_turns(first, second, animals, 0, 12)
    _ = receive(second.name)
    players = [first.name, second.name]
    replies = simulate(only: [], () => tasks.map(players, who => send(who, "pause")))
    expect replies.count(reply => reply.contains("The clock is already paused.\n")) == 1
    (pauser, other) = if replies[0].contains("already") {
      (second.name, first.name)
    } else {
      (first.name, second.name)
    }

    expect send(other, "unpause") == "You haven't paused the clock.\n"
    expect send(pauser, "unpause").starts_with("{pauser}'s pause is over.\n")
  })
}

test "only the captain who pauses is told of the five minutes" with scenarios {
  with_server(() => {
    (ann, bob, _) = start_game()
    expect send(bob.name, "pause") == "The game isn't waiting for you.\n"
    expect send(ann.name, "pause") == "{ann.name} pauses the clock.\n{pause_limit}"
    expect receive(bob.name) == "{ann.name} pauses the clock.\n"
    expect send(ann.name, "pause") == "The clock is already paused.\n"
  })
}

test "a pause has its five minutes if the rival is cut off or has submitted, but not if he left"
    with scenarios {
  with_server(() => {
    (ann, bob, animals) = start_game()
    play_turns(ann, bob, animals, 0, 12)
    line = each("", "submit", "leave")
    if line == "" { cut_off([bob]) } else { _ = send(bob.name, line) }
    _ = receive(ann.name)
    expect send(ann.name, "pause")
      == "{ann.name} pauses the clock.\n{if line == "leave" { "" } else { pause_limit }}"
  })
}

test "a captain who pauses, and goes silent or is cut off, doesn't stop the game" with scenarios {
  with_server(() => {
    (first, second, _) = start_game()
    wait(20s)
    _ = send(first.name, "pause")
    if each(true, false) { close(first.name) }
    wait(299s)
    expect send(second.name, "status").ends_with("{first.name} has paused the clock.\n")
    wait(2s)
    expect receive(second.name) == "{first.name}'s pause is over.\n"
    wait(97s)
    expect receive(second.name) == ""
    wait(2s)
    expect receive(second.name).starts_with("{first.name} ran out of time.\n")
  })
}

test "a silent captain's pause doesn't keep the results from one who submitted and was cut off"
    with scenarios {
  with_server(() => {
    (ann, bob, animals) = start_game()
    play_turns(ann, bob, animals, 0, 12)
    _ = send(ann.name, "pause")
    _ = send(bob.name, "submit")
    cut_off([bob])
    wait(5m + 4m + 1s)
    expect send(bob.name, bob.resume).contains("== The results ==")
  })
}

test "a pause lasts while its captain keeps typing, whatever they type" with scenarios {
  with_server(() => {
    (first, _, _) = start_game()
    for line in ["pause", "status", "help", "pick yeti", ""] {
      _ = send(first.name, line)
      wait(299s)
      expect receive(first.name) == ""
    }

    wait(2s)
    expect receive(first.name) == "{first.name}'s pause is over.\nYou have 120 seconds.\n"
  })
}

test "a captain's `resume` starts their pause's five minutes again" with scenarios {
  with_server(() => {
    (bob, ann, _) = start_game()
    wait(20s)
    paused_at = checkpoint().at
    _ = send(bob.name, "pause")
    close(bob.name)
    wait_until(paused_at, 290s)
    expect send(bob.name, bob.resume).ends_with("{bob.name} has paused the clock.\n")
    _ = receive(ann.name)
    wait_until(paused_at, 589.5s)
    expect receive(ann.name) == ""
    wait_until(paused_at, 590.5s)
    expect receive(ann.name) == "{bob.name}'s pause is over.\n"
    expect receive(bob.name) == "{bob.name}'s pause is over.\nYou have 100 seconds.\n"
  })
}

test "a rival's `resume`, a wrong code and a late `resume` do nothing to a pause" with scenarios {
  with_server(() => {
    (bob, ann, _) = start_game()
    paused_at = checkpoint().at
    _ = send(bob.name, "pause")
    wait_until(paused_at, 290s)
    expect send("phone", ann.resume).ends_with("{bob.name} has paused the clock.\n")
    expect send("eve", wrong_resume).ends_with(wrong_code)
    wait_until(paused_at, 299.5s)
    expect receive("phone") == ""
    wait_until(paused_at, 300.5s)
    expect receive("phone") == "{bob.name}'s pause is over.\n"

    wait_until(paused_at, 310.5s)
    expect send("laptop", bob.resume).ends_with("You have 110 seconds to `pick ANIMAL`.\n")
    wait_until(paused_at, 320.5s)
    expect send("laptop", "status").ends_with("You have 100 seconds to `pick ANIMAL`.\n")
  })
}

test "a pause that holds up no other person has no limit" with scenarios {
  with_server(() => {
    resume = if each(true, false) {
      resume_line(start_in_order("Ann, Robo (computer)"))
    } else {
      (first, second, _) = start_game()
      _ = send(second.name, "leave")
      first.resume
    }

    for line in [resume, "pause"] { _ = send("phone", line) }
    wait(10m)
    close("phone")
    wait(10m)
    expect send("phone", resume).ends_with(" has paused the clock.\n")
    expect send("phone", "unpause").ends_with("'s pause is over.\nYou have 120 seconds.\n")
  })
}

// Slow, quiet and unruly connections

test "a captain who stops reading is sent away, and doesn't hold up the others" with scenarios {
  with_server(() => {
    _ = send("ann", "join safari Ann")
    for _ in 0..8 {
      replies = send("bob", "join safari Bob\nleave\n".repeat(200))
      expect replies.count("You've left the game.\n") == 200
    }

    expect receive("ann").ends_with("You fell too far behind. Goodbye!\n")
    expect send("bob", "games").starts_with("No game is waiting")
  })
}

test "whatever bytes one captain sends, the other's game goes on" (lines: List<List<u8>>)
    with scenarios {
  with_server(() => {
    (first, second, _) = start_game()
    for line in lines.first_items(5) { _ = write_bytes(first.name, concat([line, "\n"]), 200ms) }
    expect send(second.name, "status").contains("Your team:")
  })
}

test "a line that makes no sense is refused, and the connection stays open" with scenarios {
  with_server(() => {
    _ = receive("ann")
    expect send("ann", "dance") == "That isn't a command. Type `help` for the list.\n"
    expect send("ann", "x".repeat(5000)) == "That line is too long.\n"
    expect send("ann", "join safari Zoë").starts_with("Please type only plain letters")
    expect send("ann", "help\r").starts_with("Finding a game:")
  })
}

test "a captain who is partway through a line that's too long is told of their turn"
    with scenarios {
  with_server(() => {
    (first, second, animals) = start_game()
    _ = write_bytes(second.name, "x".repeat(2000), 200ms)
    _ = send(first.name, "pick {animals[0]}")
    expect receive(second.name).contains("Your turn, round 1 of 6")
  })
}

// The line is spaces and then `quit`, so it's plain if the end of a long one is taken for a
// command.
test "wherever a line pauses, news still arrives, and the line gets one reply" with scenarios {
  with_server(() => {
    line = "quit".pad_start(each(1024, 1025, 1028, 2048, 2049, 5000)) + each("\n", "\r\n")
    pause_at = min(each(1, 1024, 1025, 2049, 6000), line.size - 1)
    _ = send("ann", "join safari Ann")
    expect write_bytes("ann", line[..pause_at], 200ms).bytes() == ""
    _ = send("bob", "join safari Bob")
    expect receive("ann").starts_with("Bob joins safari.\n")
    expect write_bytes("ann", line[pause_at..], 200ms).bytes()
      == if line.trim_end().size <= 1024 { "Goodbye!\n" } else { "That line is too long.\n" }
  })
}

test "a quiet visitor is sent away, but a quiet captain isn't" with scenarios {
  with_server(() => {
    _ = send("ann", "join safari Ann")
    _ = send("bob", "games")
    wait(16m)
    expect receive("bob") == "You've been quiet for a long time. Goodbye!\n"
    expect send("ann", "games").contains("safari: Ann")
  })
}

// Starting and stopping the server

test "a bad or missing option is named, and the exit code is 2" with scenarios {
  scenarios.run(main, autostart: false, () => {
    (arguments, option) = each(
      ("--listen 127.0.0.1:8090 --pick-time 999ms", "--pick-time"),
      ("--listen 127.0.0.1:8090 --lineup-time 0s", "--lineup-time"),
      ("", "--listen"),
    )
    result = run_command(arguments)
    expect result.exit_code == 2 and result.stdout == "" and result.stderr.contains(option)
  })
}

test "a shutdown doesn't wait for an idle client" with scenarios {
  with_server(() => {
    _ = send("ann", "animals")
    since = checkpoint()
    send_sigterm()
    expect since.exit_codes() == [0]
    expect checkpoint().at - since.at < 1000
    expect receive("ann") == "The zoo is closing. Goodbye!\n"
  })
}
