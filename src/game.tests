import random
import tasks
import ./commands
import ./draft { CaptainCount }
import ./helpers { pause_limit, program_from, seed_with_same_hand }
import ./model

const pace = Pace { pick_time: 60s, lineup_time: 4m }

// Ann knows of dawdle, sand and tug, and Bob knows of canal, freestyle and pillows.
fn new_game() -> Game { game_of([person("Ann"), person("Bob")]) }

fn game_of(captains: [Captain]) -> Game {
  var rng = random.new(1)
  (opening, day) = (Draft(captains.size, edit rng), Program(captains.size, edit rng))
  Game(captains.list(), opening, day, pace, Clock.monotonic())
}

fn person(name: Str) -> Captain { Captain { name } }

fn bot(name: Str) -> Captain { Captain { name, is_computer: true } }

// Plays a line as the lobby would, and returns what that captain is told in reply.
fn Game.say(edit self, seat: Seat, line: Str) -> Text {
  _ = @take_mail(seat)
  {
    :play(move) = commands.parse(line) else panic("that isn't a move")
    @play(seat, move, Clock.monotonic())
  } catch refused {
    return refused.message
  }

  @take_mail(seat)
}

// Ann has the bear, crocodile, dolphin, gazelle, hare and mouse.
// Bob has the camel, cheetah, elephant, flamingo, hippo and hyena.
fn drafted_game() -> Game {
  var game = new_game()
  while game.draft.picker() is some(seat) {
    _ = game.say(seat, "pick {game.draft.available[0].name}")
  }

  game
}

test "a turn begins with the captain's own events, and everyone's picks so far" {
  var game = new_game()
  _ = game.say(0, "pick bear")
  expect game.say(1, "pick hare").ends_with("""
    The events that you know are on the program:
      event                      places  each animal adds  a feud
      canal      Canal Relay          3  swimming              -6
      freestyle  Freestyle Swim       1  swimming
      pillows    Pillow Fight         2  gentleness           +12
      Slowness is 10 - speed, gentleness is 10 - strength, dryness is 10 - swimming.
    Ann has: bear
    Your team: hare
    Your wish list: nobody
    Your turn, round 2 of 6. You have 60 seconds to `pick ANIMAL`.

    """)
}

test "during the draft, an entry is refused in the same way whether or not the event is on" {
  var game = new_game()
  expect game.say(0, "enter {each(Event.all).name} bear") == "Lineups are chosen after the draft."
}

test "a lineup is checked as it's entered, and can't change once it's submitted" {
  var game = drafted_game()
  expect game.say(0, "pick otter") == "The draft is over."
  expect game.say(0, "enter rugby bear") == "Mud Rugby isn't on the program."
  expect game.say(0, "enter tug elephant") == "The elephant isn't on your team."
  expect game.say(0, "enter dawdle bear mouse") == "Slow Race has only 1 place."
  expect game.say(0, "enter tug bear croc").ends_with("bench: dolphin, gazelle, hare, mouse\n")
  expect game.say(0, "enter canal bear").ends_with("bench: dolphin, gazelle, hare, mouse\n")
  expect game.say(0, "clear canal").ends_with("bench: bear, dolphin, gazelle, hare, mouse\n")
  expect game.say(0, "submit") == "Ann has submitted a lineup.\nWaiting for Bob.\n"
  expect game.say(0, "clear tug") == "You've already submitted your lineup."
}

test "the last submission brings the results, and each captain's own best lineup" {
  var game = drafted_game()
  for line in ["enter tug bear croc", "enter freestyle dolphin", "enter pillows hare", "submit"] {
    _ = game.say(0, line)
  }

  for line in ["enter tug elephant hippo", "enter dawdle flamingo", "enter pillows cheetah hyena"] {
    _ = game.say(1, line)
  }

  _ = game.take_mail(0)
  for_bob = game.say(1, "submit")
  expect for_bob.contains("this would have earned 9, to your 6.")
  expect game.is_over()
  expect game.take_mail(0) == """
    Bob has submitted a lineup.

    == The results ==
      event      captain  entrants                 mark  pts
      canal      Ann      -                           -    0
                 Bob      -                           -    0
      dawdle     Bob      flamingo                    5    2
                 Ann      -                           -    0
      freestyle  Ann      dolphin                     9    2
                 Bob      -                           -    0
      pillows    Bob      cheetah, hyena (1 feud)    23    2
                 Ann      hare                        9    0
      sand       Ann      -                           -    0
                 Bob      -                           -    0
      tug        Bob      elephant, hippo            17    2
                 Ann      bear, crocodile            15    0

    Final points:
      Bob  6
      Ann  2
    Bob wins!

    == Your best lineup ==
    Against what the others fielded, this would have earned 8, to your 2.
      event      entrants   mark  pts  you got
      canal      gazelle       3    2        0
      dawdle     mouse         7    2        0
      freestyle  dolphin       9    2        2
      pillows    hare          9    0        0
      sand       crocodile     2    2        0
      tug        bear          8    0        0

    """
}

test "the lineup of a captain who leaves counts as it stands" {
  var game = drafted_game()
  _ = game.say(0, "enter tug bear")
  _ = game.say(1, "enter canal hippo")
  _ = game.say(1, "submit")
  game.leave(0, Clock.monotonic())
  expect game.take_mail(1).contains("Final points:\n  Ann  2\n  Bob  2\nA tie: Ann, Bob.\n")
}

test "a captain is warned once, and then gets their own highest wish that's left" {
  var game = new_game()
  now = Clock.monotonic()
  _ = game.say(0, "wish camel hippo")
  expect game.say(1, "wish zebra hare hyena bear")
    == "Your wish list: hare, hyena, bear\nNot available: zebra\n"
  _ = game.say(0, "pick hare")
  _ = game.take_mail(1)

  game.tick(now + 49s)
  expect game.take_mail(1) == ""
  game.tick(now + 50s)
  game.tick(now + 59s)
  expect game.take_mail(1) == "Hurry! You have 10 seconds.\n"
  expect game.take_mail(0) == ""

  game.tick(now + 60s)
  expect game.take_mail(0).starts_with("Bob ran out of time.\nBob is given the hyena (")
  expect game.take_mail(1).ends_with("round 2 of 6. You have 60 seconds to `pick ANIMAL`.\n")
  expect game.draft.teams == [[:hare], [:hyena]]
}

test "the picks for a run of captains who are late or have left are announced in order" {
  var game = random_game(4, 1, 1)
  now = Clock.monotonic()
  animals = copy game.draft.available
  for seat in 0..4 { game.play(seat, :wish(animals[seat * 2..].list()), now) }
  for seat in 1..4 { game.leave(seat, now) }
  _ = game.take_mail(0)

  game.tick(now + 120s)
  announced = game.take_mail(0).lines().filter(line => line.contains(" is given "))
  expected = [(0, 0), (1, 2), (2, 4), (3, 6), (3, 7), (2, 5), (1, 3)].map(((seat, at)) => {
    "{game.names()[seat]} is given the {screens.with_abilities(animals[at])}."
  })

  expect announced.join("\n") == expected.join("\n")
}

test "when the time for lineups is up, each counts as it stands" {
  var game = drafted_game()
  _ = game.say(0, "enter tug bear")
  _ = game.say(1, "submit")
  game.tick(Clock.monotonic() + 239s)
  expect not game.is_over()
  game.tick(Clock.monotonic() + 240s)
  news = game.take_mail(1)
  expect news.starts_with("Ann ran out of time.\n\n== The results ==")
  expect news.contains("Ann wins!")
}

// Pauses

// Lets time pass, with a tick each second, and returns what Ann is told meanwhile.
fn Game.wait(edit self, duration: Duration) -> Text {
  _ = @take_mail(0)
  for _ in 0..duration / 1s {
    _ = tasks.sleep(1s)
    @tick(Clock.monotonic())
  }

  @take_mail(0)
}

test "a pause stops the clock, which then goes on from where it stopped" {
  var game = new_game()
  _ = game.wait(20s)
  _ = game.take_mail(1)
  expect game.say(0, "pause") == "Ann pauses the clock.\n{pause_limit}"
  expect game.wait(2m) == ""
  expect game.take_mail(1) == "Ann pauses the clock.\n"
  expect game.say(0, "status")
    .ends_with("You have 100 seconds to `pick ANIMAL`.\nAnn has paused the clock.\n")
  expect game.say(1, "status").ends_with("Waiting for Ann to pick.\nAnn has paused the clock.\n")

  expect game.say(0, "unpause") == "Ann's pause is over.\nYou have 100 seconds.\n"
  expect game.take_mail(1) == "Ann's pause is over.\n"
  expect not game.say(0, "status").contains("paused")
  expect game.wait(89s) == ""
  expect game.wait(1s) == "Hurry! You have 10 seconds.\n"
  expect game.wait(9s) == ""
  expect game.wait(1s).starts_with("Ann ran out of time.\n")
}

test "only a captain who is awaited can pause, and only they can unpause" {
  var game = new_game()
  expect game.say(1, "pause") == "The game isn't waiting for you."
  expect game.say(0, "unpause") == "You haven't paused the clock."
  _ = game.say(0, "pause")
  expect game.say(0, "pause") == "The clock is already paused."
  expect game.say(1, "pause") == "The game isn't waiting for you."
  expect game.say(1, "unpause") == "You haven't paused the clock."
  expect game.say(0, "unpause") == "Ann's pause is over.\nYou have 120 seconds.\n"
}

test "a pick ends a pause, but a wish or a refused pick doesn't" {
  var game = new_game()
  for line in ["pause", "wish hare", "pick zebra", "submit"] { _ = game.say(0, line) }
  expect game.say(1, "pick bear") == "It's Ann's turn."
  expect game.say(0, "status").ends_with("Ann has paused the clock.\n")
  for news in [game.say(0, "pick bear"), game.take_mail(1)] {
    expect news.starts_with("Ann's pause is over.\nAnn picks the bear (")
  }

  expect game.say(1, "status").ends_with("You have 60 seconds to `pick ANIMAL`.\n")
  expect game.wait(59s) == ""
  expect game.wait(1s).starts_with("Bob ran out of time.\n")
}

test "a warning from before a pause isn't given again" {
  var game = new_game()
  expect game.wait(115s) == "Hurry! You have 10 seconds.\n"
  _ = game.say(0, "pause")
  expect game.wait(30s) == ""
  expect game.say(0, "unpause") == "Ann's pause is over.\nYou have 5 seconds.\n"
  expect game.wait(4s) == ""
  expect game.wait(1s).starts_with("Ann ran out of time.\n")
}

test "a pause between the deadline and its tick counts, and adds no time" {
  var game = new_game()
  _ = tasks.sleep(120s + each(0ms, 200ms))
  expect game.say(0, "pause") == "Ann pauses the clock.\n{pause_limit}"
  expect game.wait(30s) == ""
  expect game.say(0, "unpause") == "Ann's pause is over.\nYou have 0 seconds.\n"
  game.tick(Clock.monotonic())
  expect game.take_mail(0).starts_with("Ann ran out of time.\n")
}

test "the lineups share one pause, which only its own captain's submission ends" {
  var game = drafted_game()
  _ = game.wait(40s)
  _ = game.say(0, "pause")
  expect game.wait(30s) == ""
  expect game.say(1, "pause") == "The clock is already paused."
  expect game.say(1, "enter tug hippo").starts_with("Your lineup:\n")
  expect game.say(1, "submit") == "Bob has submitted a lineup.\nWaiting for Ann.\n"
  expect game.say(1, "pause") == "The game isn't waiting for you."
  expect game.say(0, "status").ends_with("""
    You have 200 seconds, and after that your lineup counts as it stands.
    Ann has paused the clock.

    """)
  for news in [game.say(0, "submit"), game.take_mail(1)] {
    expect news.starts_with("Ann's pause is over.\nAnn has submitted a lineup.\n\n== The results")
  }
}

test "a captain who leaves on their turn ends their pause, and the next turn has its full time" {
  var game = new_game()
  _ = game.say(0, "pause")
  _ = game.take_mail(1)
  game.leave(0, Clock.monotonic())
  news = game.take_mail(1)
  expect news.starts_with("Ann's pause is over.\nAnn has left the game.\nAnn is given the ")
  expect news.ends_with("You have 60 seconds to `pick ANIMAL`.\n")
}

// Computers' seats, with their moves made by hand

test "the first person to pick gets the double time, and nobody is told to wait for a computer" {
  var game = game_of([bot("Robo"), bot("Two"), person("Ann"), person("Bob")])
  var news = game.take_mail(2)
  expect news.ends_with("after each round:\n  Robo (computer), Two (computer), Ann, Bob\n")
  while game.draft.picker() is some(seat) {
    game.play(seat, :pick(game.draft.available[0]), Clock.monotonic())
    news.add(game.take_mail(2))
  }

  expect news.contains("Your turn, round 1 of 6. You have 120 seconds")
  expect news.count("You have 60 seconds") == 5 and news.count("Available:") == 6
  expect game.take_mail(3).count("You have 60 seconds") == 6
  expect news.count("Waiting for ") == news.count("Waiting for Bob to pick.")
}

test "a computer's guesses follow who knew what, and aren't shown before that" {
  var game = game_of([person("Ann"), bot("Robo")])
  while game.draft.picker() is some(seat) {
    expect not (game.take_mail(0) + game.status(0, Clock.monotonic())).contains("guessed")
    event = game.program.known[seat][game.draft.teams[seat].size % 3]
    game.play(seat, :pick(guess.best_for(event, game.draft.available)[0]), Clock.monotonic())
  }

  for screen in [game.take_mail(0), game.say(0, "status")] {
    expect screen.contains("""
      Ann knew: dawdle, sand, tug
      Robo knew: canal, freestyle, pillows
      Robo guessed: dawdle, lifting, sand

      """)
  }
}

test "the clues say which animals came from timeouts" {
  var game = new_game()
  _ = game.say(0, "pick hare")
  game.leave(1, Clock.monotonic())
  expect game.clues(0).given == game.draft.teams[1] and game.draft.teams[1].size == 2
}

test "the widest order of the draft breaks between captains" {
  name = "W".repeat(16)
  var game = game_of([bot(name), bot(name), bot(name), person(name)])
  expect game.take_mail(3)
    .ends_with("  {name} (computer), {name} (computer),\n  {name} (computer), {name}\n")
}

// Whole games, played at random

// The names are as long as they can be, to make the widest tables.
fn random_game(count: CaptainCount, draft_seed: u64, program_seed: Int) -> Game {
  var public = random.new(draft_seed)
  captains = List.filled_by(count, seat => person("{seat}".pad_start(16, 'W')))
  Game(
    captains,
    Draft(count, edit public),
    program_from(count, program_seed),
    pace,
    Clock.monotonic(),
  )
}

// Returns any kind of move, which is often allowed and often not.
fn random_move(game: Game, seat: Seat, edit rng: random.Rng) -> Move {
  match rng.below(22) {
    0 => :status
    1 => :teams
    2 => :show_wishes
    3 => :submit
    4..=6 => :wish(rng.sample(Animal.all, rng.below(31)))
    7 => :enter(Event.all[rng.below(14)], rng.sample(Animal.all, rng.below(4)))
    8..=13 => {
      team = game.draft.teams[seat]
      :enter(game.program.events[rng.below(6)], rng.sample(team, rng.below(min(team.size, 3) + 1)))
    }
    14 => :pause
    15 => :unpause
    else => :pick(game.draft.pool[rng.below(game.draft.pool.size)])
  }
}

fn Game.attempt(edit self, seat: Seat, move: Move, now: MonotonicTime) {
  before = copy self
  @play(seat, move, now) catch refused {
    expect self == before
    @tell(seat, "{refused.message}\n")
  }
}

test "whatever captains do, the game ends, with each animal in at most one place" (
  count: CaptainCount,
  seed: u64,
) {
  var game = random_game(count, seed, Int(seed % 1000)), rng = random.stream(seed, 1)
  var now = Clock.monotonic(), running_time = 0s
  while not game.is_over() {
    seat: Seat = rng.below(count)
    match rng.below(100) {
      0 => if not game.progress[seat].has_left { game.leave(seat, now) }
      1..=20 => {
        now += 5s
        if game.countdown is :running(_) { running_time += 5s }
      }
      else => if not game.progress[seat].has_left {
        game.attempt(seat, random_move(game, seat, edit rng), now)
      }
    }

    game.tick(now)
    expect running_time <= 60s * (6 * count + 1) + 4m
  }

  expect Set.of(game.draft.teams.flatten()).size == 6 * count
  for seat in 0..count {
    lineup = game.lineups[seat]
    placed = List.filled_by(6, slot => lineup.entrants(slot)).flatten() + lineup.bench()
    expect placed.size == 6 and Set.of(placed) == Set.of(game.draft.teams[seat])

    transcript = game.take_mail(seat)
    expect transcript.count("== The results ==") == 1
    expect transcript.lines().filter(line => line.size > 80).is_empty()
  }
}

// Plays a game by typed lines, and returns who should be in each event, for each seat.
fn Game.play_to_the_end(edit self, edit rng: random.Rng) -> List<List<List<Animal>>> {
  while @draft.picker() is some(seat) {
    _ = @say(seat, "pick {@draft.available[rng.below(@draft.available.size)].name}")
  }

  var entries = List.filled(6, List.filled(@captains.size, List<Animal>()))
  for _ in 0..12 * @captains.size {
    (seat, slot) = (rng.below(@captains.size), rng.below(6))
    event = @program.events[slot]
    typed = rng.sample(@draft.teams[seat], rng.between(1, 3))
    _ = @say(seat, "enter {event.name} {screens.names(typed)}")
    if typed.size > model.places(event) { continue }
    for edit groups in entries { groups[seat].retain(animal => not typed.has(animal)) }
    entries[slot][seat] = @draft.teams[seat].filter(animal => typed.has(animal))
  }

  for seat in 0..@captains.size { @attempt(seat, :submit, Clock.monotonic()) }
  entries
}

// Returns the lines after a heading, with single spaces and without the notes on feuds.
fn lines_after(screen: Str, heading: Str) -> List<Text> {
  var text: Text = screen.cut_text("{heading}\n").1 else panic("there's no {heading}")
  for note in ["(1 feud)", "(2 feuds)"] { text = text.replace(note, "") }
  text.lines().map(line => line.words().list().join(" "))
}

fn group_and_mark(event: Event, group: [Animal]) -> Text {
  mark = model.mark(event, group) else return "- -"
  "{group.map(animal => animal.name).join(", ")} {mark}"
}

test "each captain is shown the model's results, and a lineup of their own that nothing beats" (
  seed: u64,
) {
  set_time_limit(120s)
  count: CaptainCount = each(2, 3, 4)
  var game = random_game(count, seed, Int(seed % 1000)), rng = random.stream(seed, 1)
  entries = game.play_to_the_end(edit rng)
  day = game.program.events
  var totals = List<Int>()
  for seat, name in game.names() {
    (screen, team) = (game.mail[seat], game.draft.teams[seat])
    results = lines_after(screen, "== The results ==")
    advice = lines_after(screen, "== Your best lineup ==")
    others = entries.map(groups => groups[..seat] + groups[seat + 1..])
    var earned = 0, possible = 0, used = Set<Animal>()
    for slot, event in day {
      points = model.points(event, entries[slot][seat], others[slot])
      rows = results[1 + slot * count..][..count]  // Only the first of these names the event.
      own_row = "{name} {group_and_mark(event, entries[slot][seat])} {points}"
      expect rows[0].starts_with("{event.name} ")
      expect rows.any(row => row.trim_prefix("{event.name} ") == own_row)
      earned += points

      row = advice[2 + slot]
      group = team.filter(animal => row.contains(" {animal.name}"))
      best_points = model.points(event, group, others[slot])
      expect row == "{event.name} {group_and_mark(event, group)} {best_points} {points}"
      expect group.size <= model.places(event)
      for animal in group { expect used.add(animal) }
      possible += best_points
    }

    expect results.has("{name} {earned}")
    expect possible == model.most_points(team, day, others)
    expect advice[0]
      == if possible == earned {
        "You found it! No lineup would have earned more than your {earned}."
      } else {
        "Against what the others fielded, this would have earned {possible}, to your {earned}."
      }

    totals.push(earned)
  }

  verdict = lines_after(game.mail[0], "Final points:")[count]
  for seat, name in game.names() {
    expect verdict.contains(name) == (totals[seat] == totals.max())
  }
}

// Two games differ in all that one captain mustn't know, and that captain is told the same in both.
// A rival's timeout is left out, since the animal that it gets is public, like any pick.
test "a captain learns nothing of the others' events or wishes during the draft" (
  count: CaptainCount,
  seed: u64,
) {
  var rng = random.stream(seed, 1), one = random_game(count, seed, 0)
  me: Seat = rng.below(count)
  var other = random_game(count, seed, seed_with_same_hand(count, 0, me))
  now = Clock.monotonic()
  while one.stage is :drafting {
    expect one.take_mail(me) == other.take_mail(me)
    seat: Seat = rng.below(count)
    move = random_move(one, seat, edit rng)
    one.attempt(seat, move, now)
    if seat == me or move is not :wish(_) { other.attempt(seat, move, now) }
  }
}

test "a captain learns nothing of the others' lineups or wishes before the judging" (
  count: CaptainCount,
  seed: u64,
) {
  var rng = random.stream(seed, 1), one = random_game(count, seed, 0), other = copy one
  me: Seat = rng.below(count)
  now = Clock.monotonic()
  while not one.is_over() {
    expect one.take_mail(me) == other.take_mail(me)
    seat: Seat = rng.below(count)
    move = random_move(one, seat, edit rng)
    one.attempt(seat, move, now)
    if seat == me or move is not (:wish(_) | :enter(_, _)) { other.attempt(seat, move, now) }
  }
}

test "a rival's wish list doesn't show in the results either" {
  var one = drafted_game(), other = drafted_game()
  one.draft.set_wishes(1, [:hyena, :camel])
  one.tick(Clock.monotonic() + 4m)
  other.tick(Clock.monotonic() + 4m)
  expect one.is_over() and one.take_mail(0) == other.take_mail(0)
}

test "the widest results fit in 80 columns" {
  var lineup = Lineup(
    [:capybara, :crocodile, :elephant, :flamingo, :kangaroo, :tortoise],
    [:canal, :freestyle, :pillows, :relay, :triathlon, :tug],
  )
  lineup.enter(:tug, [:capybara, :crocodile, :elephant])
  results = screens.results(["W".repeat(16), "Bob"], [lineup, lineup])
  expect results.lines().all(line => line.size <= 80)
}
