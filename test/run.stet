// Plays on the built server, for what a simulation can't show: real sockets, load and a real clock.
// It runs with the program's path in PROGRAM, and a free port in PORT.
import exec
import net
import settings
import tasks
import unix

const game_count = 100

type Player { socket: net.Conn, unread: Text = "" }

fn Player.say(self, line: Str) { @socket.add("{line}\n".bytes) }

// Waits for `marker`, and returns the text before it.
fn Player.read_until(edit self, marker: Str) -> Text {
  while not @unread.contains(marker) {
    @unread.add((@socket.next() else panic("the server hung up before {marker}")).utf8_lossy())
  }

  all = replace(edit @unread, "")
  (before, after) = all.cut_text(marker)
  @unread = after else panic("the marker is there")
  before
}

// Returns the first word of each line between `start` and `end`, apart from a table's heading.
fn Player.read_column(edit self, start: Str, end: Str) -> List<Text> {
  _ = @read_until(start)
  @read_until(end).lines()[1..].map(row => row.words().list()[0].text())
}

fn join(port: net.Port, room: Str, name: Str) -> Player {
  var player = Player { socket: net.connect("127.0.0.1", port) }
  player.say("join {room} {name}")
  _ = player.read_until("{name} joins")
  player
}

// One of four captains plays a whole game, and is shown a best lineup that's at least as good.
fn play(port: net.Port, room: Str, number: Int) {
  var player = join(port, room, "Captain{number}")
  if number == 0 {
    while player.read_until("\n").split(',').count() < 4 {}
    player.say("start")
  }

  var team = List<Text>()
  for _ in 0..6 {
    _ = player.read_until("Your turn")
    player.say("wish zebra tortoise tiger sloth seal rhino penguin panda otter ostrich mouse")
    player.say("status")
    available = player.read_column("Available:\n", "The events")
    _ = player.read_until("Your turn")
    team.push(available[number])
    player.say("pick {available[number]}")
  }

  events = player.read_column("== The program ==\n", "Captain")
  for at, animal in team { player.say("enter {events[at]} {animal}") }

  _ = player.read_until("On the bench: nobody")
  player.say("submit")
  _ = player.read_until("== Your best lineup ==\n")
  verdict = player.read_until(".\n")
  if verdict.replace(",", "").words().filter_map(word => word.to_int()) is [possible, earned] {
    if possible <= earned { panic("bad advice: {verdict}") }
  } else if not verdict.starts_with("You found it!") {
    panic("no advice: {verdict}")
  }
}

fn time_out(port: net.Port) {
  var ann = join(port, "quiet", "Ann"), bob = join(port, "quiet", "Bob")
  ann.say("start")
  _ = bob.read_until("ran out of time.\n")
  _ = bob.read_until(" is given the ")
}

// A pause outlasts the whole of a turn's time, and the turn then runs out.
fn pause_a_turn(port: net.Port) {
  var ann = start_alone(port, "doorbell", 1)
  _ = ann.ask("pause", "Ann pauses the clock.\n")
  _ = tasks.sleep(2500ms)
  meanwhile = ann.ask("unpause", "Ann's pause is over.\n")
  if meanwhile != "" { panic("the game went on: {meanwhile}") }
  _ = ann.read_until("Ann ran out of time.\n")
}

// Returns once the server has closed its side too, so that it knows that the player has gone.
fn Player.hang_up(self) {
  Net.shutdown(@socket)
  while @socket.next() is not none {}
}

// Starts a game whose captains are then both cut off, and returns their resume lines.
fn abandon(port: net.Port, room: Str) -> List<Text> {
  var ann = join(port, room, "Ann"), bob = join(port, room, "Bob")
  ann.say("start")
  lines = [ann.read_resume_line(), bob.read_resume_line()].list()
  ann.hang_up()
  bob.hang_up()
  lines
}

fn Player.read_resume_line(edit self) -> Text {
  _ = @read_until("connect again and type:\n")
  @read_until("\n")
}

// Types a line on a new connection, and hangs up once the first line of the reply has come.
fn expect_reply(port: net.Port, line: Str, expected: Str) {
  var player = Player { socket: net.connect("127.0.0.1", port) }
  _ = player.read_until("`help`.\n")
  player.say(line)
  reply = player.read_until("\n")
  if not reply.ends_with(expected) { panic("{line} got {reply}") }
  player.hang_up()
}

// Of 1,001 games with nobody connected, only the one that has been so for longest ends.
fn pass_the_limit(port: net.Port) {
  var ann = join(port, "safari", "Ann"), bob = join(port, "safari", "Bob")
  ann.say("start")
  _ = ann.read_resume_line()

  var resumes = Map<Int, List<Text>>()
  for number in 1..=1000 { resumes[number] = abandon(port, "g{number}") }
  expect_reply(port, resumes[1][0], " is back.")
  resumes[1001] = abandon(port, "g1001")

  for number, lines in resumes {
    expected = if number == 2 {
      "That code is wrong, or the game is over. Goodbye!"
    } else {
      " is back."
    }

    for line in lines { expect_reply(port, line, expected) }
  }

  expect_reply(port, "join g2 Cat", "Cat joins g2.")
  ann.say("leave")
  _ = bob.read_until("Ann has left the game.\n")
  bob.say("status")
  _ = bob.read_until("Your turn")
}

// Starts a game of one person and some computers.
fn start_alone(port: net.Port, room: Str, computers: Int) -> Player {
  var player = join(port, room, "Ann")
  for number in 0..computers { _ = player.ask("bot Robo{number}", "(computer) joins") }
  player.say("start")
  player
}

// Types a line and returns the reply up to `marker`, which has to come within a second.
fn Player.ask(edit self, line: Str, marker: Str) -> Text {
  @say(line)
  @read_promptly(marker)
}

fn Player.read_promptly(edit self, marker: Str) -> Text {
  since = Clock.monotonic()
  reply = @read_until(marker)
  waited = Clock.monotonic() - since
  if waited > 1s { panic("it took {waited} to get {marker}") }
  reply
}

fn play_three_computers(port: net.Port, room: Str) { play_promptly(start_alone(port, room, 3)) }

// Computers have the most to rehearse at this table.
fn play_two_computers_and_a_leaver(port: net.Port, room: Str) {
  var bob = join(port, room, "Bob")
  ann = start_alone(port, room, 2)
  _ = bob.read_resume_line()
  _ = bob.ask("leave", "You've left the game.")
  play_promptly(ann)
}

fn play_promptly(take player: Player) {
  var screen = player.read_promptly("Your turn")
  for round in 1..=6 {
    listing = screen.split_text("feuds with\n").last() else panic("there's no table of animals")
    next = if round < 6 { "Your turn" } else { "has submitted a lineup." }
    screen = player.ask("pick {listing.words().list()[0]}", next)
  }

  _ = player.ask("submit", "== Your best lineup ==")
}

// Computers don't count as connected, so the first of 1,001 such games ends.
fn pass_the_limit_with_computers(port: net.Port) {
  resumes = List.filled_by(1001, at => {
    var player = start_alone(port, "g{at + 1}", 1)
    line = player.read_resume_line()
    player.hang_up()
    line
  })

  expect_reply(port, resumes[0], "That code is wrong, or the game is over. Goodbye!")
  expect_reply(port, "join g1 Cat", "Cat joins g1.")
  var ann = Player { socket: net.connect("127.0.0.1", port) }
  _ = ann.ask(resumes[1], "Ann is back.")
  _ = ann.read_until("Your turn, round 1 of 6.")
}

fn with_server<E>(port: net.Port, pick_time: Str, scenario: fn() fails E) {
  program = Env.get("PROGRAM") else panic("PROGRAM isn't set")
  command = exec.any_program(program, ["--listen", "127.0.0.1:{port}", "--pick-time", pick_time])
  :started(server) = exec.start(command, exec.Start { output: :pipe, error: :inherit })
    else panic("the server didn't start")
  if Exec.stream(server, :output)?.next() is none { panic("the server didn't start") }

  if tasks.within(60s, scenario) is :cut_short(_) { panic("the games took too long") }

  // On Windows, :term is a kill.
  stopped = exec.stop(server, :term, 10s)
  if stopped is not :exited(0) and Process.system() is not :windows {
    panic("the server didn't stop cleanly")
  }
}

fn main() {
  port = settings.port("PORT") else panic("PORT isn't set")
  with_server(port, "60s", () => {
    _ = tasks.map_index(4 * game_count, at => play(port, "game{at / 4}", at % 4))
  })

  with_server(port, "60s", () => {
    _ = tasks.map_index(game_count, at => play_three_computers(port, "game{at}"))
    _ = tasks.map_index(game_count, at => play_two_computers_and_a_leaver(port, "game{at}"))
  })

  with_server(port, "1s", () => time_out(port))
  with_server(port, "1s", () => pause_a_turn(port))
  with_server(port, "1h", () => pass_the_limit(port))
  with_server(port, "1h", () => pass_the_limit_with_computers(port))
}
