// The tables and longer texts that players read. Each is whole lines, of at most 80 columns.
import unicode
import unicode/wrapping
import ./draft { Seat, min_captains }
import ./events { Event }
import ./judge
import ./lineup { Lineup, Slot }
import ./program { Program }
import ./zoo { Animal }

const max_width = 80

pub const welcome = """
  Welcome to Picking Teams at the Zoo!
  Type `join GAME NAME` to play, as in `join safari Ann`, or `rules` or `help`.

  """

pub const help = """
  Finding a game:
    games                   list the games that are waiting for captains
    join GAME NAME          join a game, or open a new one, as captain NAME
    bot NAME                add a computer captain, before the start
    unbot NAME              remove one
    start                   begin, once 2 to 4 captains have joined
    resume GAME CODE        get your seat back, after a lost connection
  In the draft:
    pick ANIMAL             take an animal, on your turn
    wish ANIMAL...          set your secret wish list, with your favorite first
    wish, wish none         show it, or empty it
  After the draft:
    enter EVENT ANIMAL...   choose an event's entrants, in secret
    clear EVENT             take everyone out of an event
    submit                  hand in your lineup, for good
    Once you've submitted, you can `quit`, and `resume` later for the results.
  When the game is waiting for you:
    pause                   stop the clock, while you step away
    unpause                 start it again, as picking or submitting also does
    If it holds up other people, a pause ends when you're silent for 5 minutes.
    Typing anything starts them again, and so does coming back by `resume`.
  At any time:
    status                  where your game stands, and what you know
    teams                   every captain's animals
    animals                 the animals that are available, and their feuds
    events                  every event that a sports day can have
    rules, help, leave, quit
  The first few letters of an animal or an event are enough.

  """

pub const rules = """
  It's sports day at the zoo, with 6 events out of the 14 in `events`. Each
  captain has been told 3 of them, and nobody has been told the same 3.

  Take turns picking animals until everyone has 6. The order reverses after each
  round. Watch the others: why would anyone want the sloth? If you run out of
  time, you get the highest available animal on your wish list, or failing that
  the best all-rounder.

  Then the whole program is revealed, and you secretly enter your animals, each
  in at most one event. Your mark in an event is what your entrants add up to,
  and it changes for each pair of them that feuds. You get 2 points for each
  rival whose mark you beat or who entered nobody, and 1 for each tie. If you
  enter nobody, you get nothing. The captain with the most points wins.

  """

pub fn roll_call(captains: [Text]) -> Text {
  next = if captains.size < min_captains {
    "Type `bot NAME` to add a computer captain.\nWaiting for someone else to join."
  } else {
    "Anyone can type `start` when everyone is here."
  }

  "{captain_list("Captains: ", captains)}{next}\n"
}

pub fn draft_opening(captains: [Text]) -> Text {
  "\n== The draft ==\nThe order, which reverses after each round:\n{captain_list("  ", captains)}"
}

// A list that's too wide goes on to another line, and breaks only between captains.
pub fn captain_list(label: Str, captains: [Text]) -> Text {
  var text = "", line = label.text()
  for at, captain in captains {
    entry = if at + 1 < captains.size { "{captain}," } else { captain }
    if at == 0 {
      line.add(entry)
    } else if line.size + 1 + entry.size <= max_width {
      line.add(" {entry}")
    } else {
      text.add("{line}\n")
      line = " ".repeat(label.size) + entry
    }
  }

  "{text}{line}\n"
}

pub fn picks_so_far(captains: [Text], picks: [List<Animal>], reader: Seat) -> Text {
  var text = ""
  for seat, team in picks {
    if seat != reader { text.add(labeled("{captains[seat]} has:", team)) }
  }

  text + labeled("Your team:", picks[reader])
}

pub fn wish_list(wishes: [Animal], available: [Animal]) -> Text {
  labeled("Your wish list:", wishes.filter(animal => available.has(animal)))
}

pub fn missing_wishes(wishes: [Animal], available: [Animal]) -> Text {
  missing = wishes.filter(animal => not available.has(animal))
  if missing.is_empty() { "" } else { labeled("Not available:", missing) }
}

pub fn out_of_time(captains: [Text], late: [Seat]) -> Text {
  late.map(seat => "{captains[seat]} ran out of time.\n").join("")
}

pub fn given(captains: [Text], picks: [(Seat, Animal)]) -> Text {
  picks
    .map(((seat, animal)) => "{captains[seat]} is given the {with_abilities(animal)}.\n")
    .join("")
}

pub fn revealed_program(captains: [Text], day: Program) -> Text {
  var text = "\n== The program ==\n{event_table(day.events)}"
  for seat, known in day.known {
    text.add("{captains[seat]} knew: {known.map(event => event.name).join(", ")}\n")
  }

  text
}

pub fn guessed(computer: Str, guesses: [Event]) -> Text {
  "{computer} guessed: {guesses.map(event => event.name).join(", ")}\n"
}

pub fn teams(captains: [Text], picks: [List<Animal>]) -> Text {
  var text = ""
  for seat, team in picks {
    text.add("{captains[seat]}'s team:")
    text.add(if team.is_empty() { " nobody\n" } else { "\n{animal_table(team, team)}" })
  }

  text
}

// Shows what each of a captain's animals would add in each event.
pub fn ratings(own: Lineup) -> Text {
  var rows = [["animal".text()] + own.events.map(event => event.name.text())].list()
  for animal in own.team {
    rows.push([animal.name.text()] + own.events.map(event => "{event.rating(animal)}"))
  }

  "What each of your animals would add:\n"
    + indented_table(rows, [:left, :right, :right, :right, :right, :right, :right])
}

pub fn lineup_table(own: Lineup) -> Text {
  var rows: List<List<Text>> = [["event", "filled", "entrants", "mark"]]
  for slot, event in own.events {
    filled = "{own.entrants(slot).size} of {event.places}"
    rows.push([event.name, filled, entrants(own, slot), mark(own, slot)])
  }

  "Your lineup:\n{indented_table(rows, [:left, :left, :left, :right])}"
    + labeled("On the bench:", own.bench())
}

pub fn results(captains: [Text], lineups: [Lineup]) -> Text {
  var rows: List<List<Text>> = [["event", "captain", "entrants", "mark", "pts"]]
  for slot, event in lineups[0].events {
    points = List.filled_by(lineups.size, seat => {
      judge.event_points(lineups[seat], slot, judge.rivals_of(lineups, seat))
    })

    for place, seat in ranking(points) {
      (title, entered) = (if place == 0 { event.name } else { "" }, lineups[seat])
      rows.push([
        title,
        captains[seat],
        entrants(entered, slot),
        mark(entered, slot),
        "{points[seat]}",
      ])
    }
  }

  totals = List.filled_by(lineups.size, seat => {
    judge.total_points(lineups[seat], judge.rivals_of(lineups, seat))
  })

  "\n== The results ==\n{indented_table(rows, [:left, :left, :left, :right, :right])}"
    + standings(captains, totals)
}

fn standings(captains: [Text], totals: [Int]) -> Text {
  order = ranking(totals)
  winners = order.filter(seat => totals[seat] == totals[order[0]]).map(seat => captains[seat])
  verdict = if winners is [winner] { "{winner} wins!" } else { "A tie: {winners.join(", ")}." }
  rows: List<List<Text>> = order.map(seat => [captains[seat], "{totals[seat]}"])
  "\nFinal points:\n{indented_table(rows, [:left, :right])}{verdict}\n"
}

// Returns the seats, with the most points first.
fn ranking(points: [Int]) -> List<Int> {
  List.filled_by(points.size, seat => seat).sorted_by(seat => -points[seat])
}

pub fn advice(submitted: Lineup, best: Lineup, rivals: [Lineup]) -> Text {
  (earned, possible) = (judge.total_points(submitted, rivals), judge.total_points(best, rivals))
  var rows: List<List<Text>> = [["event", "entrants", "mark", "pts", "you got"]]
  for slot, event in best.events {
    rows.push([
      event.name,
      entrants(best, slot),
      mark(best, slot),
      "{judge.event_points(best, slot, rivals)}",
      "{judge.event_points(submitted, slot, rivals)}",
    ])
  }

  verdict = if possible == earned {
    "You found it! No lineup would have earned more than your {earned}."
  } else {
    "Against what the others fielded, this would have earned {possible}, to your {earned}."
  }

  "\n== Your best lineup ==\n{verdict}\n"
    + indented_table(rows, [:left, :left, :right, :right, :right])
}

fn entrants(entered: Lineup, slot: Slot) -> Text {
  group = entered.entrants(slot)
  if group.is_empty() { return "-" }
  feuds = events.count_feuds(group)
  if feuds == 0 { names(group) } else { "{names(group)} ({feuds.with_noun("feud", "feuds")})" }
}

fn mark(entered: Lineup, slot: Slot) -> Text {
  judge.mark(entered, slot).map(number => "{number}") else "-"
}

pub fn with_abilities(animal: Animal) -> Text {
  "{animal.name} (speed {animal.speed}, strength {animal.strength}, swimming {animal.swimming})"
}

pub fn labeled(label: Str, listed: [Animal]) -> Text {
  line = "{label} {if listed.is_empty() { "nobody" } else { names(listed) }}"
  wrapping.at_spaces(line, F64(max_width), part => F64(part.size)).join("\n") + "\n"
}

// Rounds up to whole seconds.
pub fn seconds(duration: Duration) -> Text {
  duration.ms().ceil_div(1000).with_noun("second", "seconds")
}

// Lists the animals in `shown`, each with those of its feuds that are in `in_play`.
pub fn animal_table(shown: [Animal], in_play: [Animal]) -> Text {
  var rows: List<List<Text>> = [["animal", "speed", "strength", "swimming", "feuds with"]]
  for animal in shown {
    foes = in_play.filter(other => animal.feuds_with(other))
    rows.push([
      animal.name,
      "{animal.speed}",
      "{animal.strength}",
      "{animal.swimming}",
      names(foes),
    ])
  }

  indented_table(rows, [:left, :right, :right, :right])
}

pub fn event_table(shown: [Event]) -> Text {
  var rows: List<List<Text>> = [["event", "", "places", "each animal adds", "a feud"]]
  for event in shown {
    skills = event.skills.map(skill => skill.name).join(" + ")
    feud = if event.places == 1 { "" } else { signed(event.per_feud) }
    rows.push([event.name, event.title, "{event.places}", skills, feud])
  }

  needs_key =
    shown.any(event => event.skills.any(skill => skill is :slowness | :gentleness | :dryness))
  indented_table(rows, [:left, :left, :right, :left, :right])
    + if needs_key { opposites } else { "" }
}

const opposites =
  "  Slowness is 10 - speed, gentleness is 10 - strength, dryness is 10 - swimming.\n"

fn signed(number: Int) -> Text {
  if number > 0 { "+{number}" } else { "{number}" }
}

pub fn names(listed: [Animal]) -> Text { listed.map(animal => animal.name).join(", ") }

fn indented_table(rows: [List<Text>], alignments: [unicode.Align] = []) -> Text {
  unicode.format_table(rows, alignments).lines().map(line => "  {line}\n").join("")
}
