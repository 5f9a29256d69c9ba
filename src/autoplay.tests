import random
import tasks
import ./captain { Captain }
import ./coach
import ./commands { Move }
import ./draft { CaptainCount, Draft }
import ./events { Event }
import ./game { Pace }
import ./helpers { program_from, seed_with_same_hand }
import ./judge
import ./model
import ./program { Program }

// A game whose computers move after each step, as they do in the lobby. Its captains are P0 and so
// on, and `news` is all that the first of its `people` has been told.
data Match {
  game: Game,
  people: List<Int>,
  luck: Luck,
  day: Program,
  news: Text = "",
  leavers: List<Int> = [],
}

// Computers have all of the seats but those of `people`.
fn Match.new(opening: Draft, day: Program, people: [Int], luck: Luck) -> Match {
  captains = List.filled_by(opening.captain_count, seat => Captain {
    name: "P{seat}",
    is_computer: not people.has(seat),
  })

  pace = Pace { pick_time: 60s, lineup_time: 4m }
  game = Game(captains, opening, day, pace, Clock.monotonic())
  var started = Match { game, people: people.list(), luck, day }
  started.catch_up()
  started
}

fn random_match(count: CaptainCount, people: [Int], edit rng: random.Rng) -> Match {
  var luck: Luck = [0; 4]
  for edit seed in luck { seed = rng.below(1 << 40) }
  Match(Draft(count, edit rng), Program(count, edit rng), people, luck)
}

// Returns every seat but `first`, going round the table from it.
fn seats_after(first: Seat, count: CaptainCount) -> List<Int> {
  List.filled_by(count - 1, at => (first + 1 + at) % count)
}

fn Match.catch_up(edit self) {
  move_computers(edit @game, @luck, Clock.monotonic())
  @news.add(@game.take_mail(@people[0]))
}

fn Match.play(edit self, seat: Seat, move: Move) {
  @game.play(seat, move, Clock.monotonic()) catch refused { panic("{refused.message}") }
  @catch_up()
}

fn Match.leave(edit self, seat: Seat) {
  @game.leave(seat, Clock.monotonic())
  @leavers.push(seat)
  @catch_up()
}

fn Match.time_out(edit self) {
  _ = tasks.sleep(2m)
  @game.tick(Clock.monotonic())
  @catch_up()
}

fn Match.is_drafting(self) -> Bool { @game.blank_lineups() is none }

fn Match.picker(self) -> Seat {
  teams = @game.clues(0).teams
  (count, turn) = (teams.size, teams.sum(team => team.size))
  if (turn / count) % 2 == 0 { turn % count } else { count - 1 - turn % count }
}

fn Match.lines_with(self, part: Str) -> List<Text> {
  @news.lines().filter(line => line.contains(part)).map(line => line.text())
}

test "computers never keep a person waiting or time out, whatever the people do" (
  count: CaptainCount,
  seed: u32,
) {
  set_time_limit(120s)
  var rng = random.stream(seed, 2)
  me: Seat = rng.below(count)
  people = [Int(me)] + seats_after(me, count).filter(_ => rng.chance(0.3))
  var playing = random_match(count, people, edit rng)
  while not playing.game.is_over() {
    seat: Seat = rng.below(count)
    if not people.has(seat) { continue }
    now = Clock.monotonic()
    move: Move = match rng.below(4) {
      0 => :submit
      1 => :wish(rng.sample(Animal.all, 5))
      else => :pick(Animal.all[rng.below(30)])
    }

    playing.game.play(seat, move, now) catch _ {}
    playing.catch_up()
    if seat != me and rng.chance(0.02) { playing.game.leave(seat, now) }
    playing.catch_up()
    _ = tasks.sleep(10s)
    playing.game.tick(Clock.monotonic())
    playing.catch_up()
  }

  expect playing.news.count("== Your best lineup ==") == 1
  for seat in 0..count {
    if people.has(seat) { continue }
    expect playing.news.count("P{seat} picks the ") == 6
    expect playing.news.count("P{seat} has submitted a lineup.") == 1
    expect playing.news.count("P{seat} guessed: ") == 1
    expect not playing.lines_with("Waiting for").any(line => line.contains("P{seat}"))
    expect not playing.news.contains("P{seat} ran out of time")
  }
}

// Returns the rows of the results that are about one captain, without the event and the points.
fn Match.entries_of(self, seat: Seat) -> List<Text> {
  results = @news.cut_text("== The results ==").1 else panic("the game is over")
  results.cut_text("Final points:").0.lines().filter_map(row => {
    words = (try row.cut_text(" P{seat} ").1).words().list()
    words[..words.size - 1].join(" ")
  })
}

// The people make the same picks in both games.
test "a computer's picks, guesses and lineup don't depend on the people's secrets" (
  count: CaptainCount,
  seed: u32,
) {
  set_time_limit(120s)
  is_same_program = each(true, false)
  var rng = random.stream(seed, 2)
  robo: Seat = rng.below(count)
  (opening, day) = (Draft(count, edit rng), program_from(count, seed))
  other_day = if is_same_program {
    day
  } else {
    program_from(count, seed_with_same_hand(count, seed, robo))
  }

  people = seats_after(robo, count)
  var pair = [day, other_day].map(each_day => Match(opening, each_day, people, [Int(seed); 4]))

  while pair[0].is_drafting() {
    clues = pair[0].game.clues(robo)
    seat = pair[0].picker()
    animal = clues.available[rng.below(clues.available.size)]
    for edit playing in pair {
      playing.play(seat, :wish(rng.sample(Animal.all, rng.below(10))))
      playing.play(seat, :pick(animal))
    }
  }

  expect pair[0].lines_with(" picks the ") == pair[1].lines_with(" picks the ")
  expect pair[0].lines_with(" guessed: ") == pair[1].lines_with(" guessed: ")
  if not is_same_program { return }

  for edit playing in pair {
    for seat, team in playing.game.clues(robo).teams {
      if seat == robo { continue }
      for animal in team {
        playing.play(seat, :enter(day.events[rng.below(6)], [animal]))
      }

      playing.play(seat, :submit)
    }
  }

  expect pair[0].entries_of(robo).size == 6
  expect pair[0].entries_of(robo) == pair[1].entries_of(robo)
}

test "a computer plays by its own seat's luck, and by no other's" {
  robo: Seat = each(0, 1, 2)
  lucks = List.filled_by(8, at => {
    var luck = [at; 4]
    luck[robo] = 99
    luck
  })

  expect Set.of(lucks.map(luck => news_with(robo, luck))).size == 1
  expect Set.of(List.filled_by(8, at => news_with(robo, [at; 4]))).size > 1
}

// Returns what a person is told in one game for three, in which the people only time out.
fn news_with(robo: Seat, luck: Luck) -> Text {
  var rng = random.new(1)
  var playing = Match(Draft(3, edit rng), Program(3, edit rng), seats_after(robo, 3), luck)
  while not playing.game.is_over() { playing.time_out() }
  playing.news
}

// How well a computer plays

// The people pick at random or time out, and each of `leaving` leaves at some point on the way.
fn Match.draft_at_random(edit self, leaving: [Int], edit rng: random.Rng) {
  while @is_drafting() {
    clues = @game.clues(@picker())
    is_last_chance = clues.teams[clues.seat].size == 5
    if leaving.get(@leavers.size) is some(seat) and (is_last_chance or rng.chance(0.15)) {
      @leave(seat)
    } else if rng.chance(0.2) {
      @time_out()
    } else {
      @play(clues.seat, :pick(clues.available[rng.below(clues.available.size)]))
    }
  }
}

// While an event is empty, some animal is on the bench or shares an event. Moving it there is sure
// of 2 points from each leaver, and risks at most 2 to each other rival, or nothing from the bench.
test "whoever leaves in the draft, and whenever, a computer passes up no sure gain" (seed: u32) {
  set_time_limit(120s)
  (count, leaver_count) = each((3, 1), (4, 1), (4, 2))
  var rng = random.stream(seed, 2)
  people = rng.sample(List.filled_by(count, seat => seat), 1 + leaver_count)
  var playing = random_match(count, people, edit rng)
  playing.draft_at_random(people[1..], edit rng)
  playing.play(people[0], :submit)

  for seat, team in playing.game.clues(0).teams {
    if people.has(seat) { continue }
    entries = playing.entries_of(seat)
    has_bench = team.any(animal => not entries.any(entry => entry.contains(animal.name)))
    risk = if has_bench { 0 } else { 2 * (count - 1 - leaver_count) }
    expect not entries.has("- -") or 2 * leaver_count <= risk
  }
}

test "a computer doesn't take a person who only times out for one who has left" {
  var rng = random.new(1)
  var playing = random_match(3, [0], edit rng)
  while playing.is_drafting() { playing.time_out() }
  expect playing.game.leavers().is_empty()
}

// A sly captain expects a plain lineup, and a wily one expects the best answer to her plain one.
// A wild one does everything at random.
type Style = plain | sly | wily | wild

// An all-rounder is what the triathlon asks for, and the animals are in order of name.
fn plain_pick(known: [Event], picks_made: Int, available: [Animal]) -> Animal {
  event = known.sorted_by(each_event => each_event.name).get(picks_made) else Event.triathlon
  available.sorted_by(animal => -model.rating(event, animal))[0]
}

// Tries every way to put one of the animals in each event, and returns the highest sum of marks.
fn best_spread(animals: [Animal], day: [Event]) -> (Int, List<Animal>) {
  event = day.first() else return (0, [])
  spreads = animals.map(animal => {
    (sum, rest) = best_spread(animals.filter(other => other != animal), day[1..])
    (sum + model.rating(event, animal), [animal] + rest)
  })

  spreads.max_by(spread => spread.0) else panic("there's an animal for each event")
}

fn plain_lineup(take blank: Lineup) -> Lineup {
  for slot, animal in best_spread(blank.team, blank.events).1 {
    blank.enter(blank.events[slot], [animal]) catch _ { panic("every event has a place") }
  }

  blank
}

fn lineup_for(
  style: Style,
  blanks: [Lineup],
  leavers: [Int],
  seat: Int,
  edit rng: random.Rng,
) -> Lineup {
  var own = plain_lineup(blanks[seat])
  match style {
    :plain => {}
    :sly | :wily => {
      expected = judge.rivals_of(blanks, seat).map(rival => {
        if leavers.any(leaver => blanks[leaver] == rival) {
          rival
        } else if style is :sly {
          plain_lineup(rival)
        } else {
          coach.best_lineup(plain_lineup(rival), [own])
        }
      })

      own = coach.best_lineup(own, expected)
    }
    :wild => for animal in copy own.team {
      slot = rng.below(6)
      own.enter(own.events[slot], own.entrants(slot) + [animal]) catch :too_many {}
    }
  }

  own
}

data Tally {
  wins: Int = 0,
  shares: Int = 0,
  losses: Int = 0,
  right_guesses: Int = 0,
  empty_events: Int = 0,
}

// Plays 200 drawn games of one computer against people of one style, and reads how it did.
// `leaving` is how many of the people leave at once.
fn play_series(style: Style, count: CaptainCount, seed: Int, leaving: Size = 0) -> Tally {
  var rng = random.stream(seed, 2), tally = Tally {}
  for _ in 0..200 {
    robo: Seat = rng.below(count)
    luck = [rng.below(1 << 40); 4]
    var people = seats_after(robo, count)
    if leaving > 0 { rng.shuffle(edit people) }
    var playing = Match(Draft(count, edit rng), Program(count, edit rng), people, luck)
    for seat in people.last_items(leaving) { playing.leave(seat) }
    playing.play_as(style, edit rng)

    tally.empty_events += playing.entries_of(robo).count(entry => entry == "- -")
    guessed = playing.lines_with("P{robo} guessed: ")[0]
    tally.right_guesses += playing.day.events.count(event => guessed.contains(" {event.name}"))
    if playing.news.contains("\nP{robo} wins!") {
      tally.wins += 1
    } else if playing.lines_with("A tie: ").any(line => line.contains("P{robo}")) {
      tally.shares += 1
    } else {
      tally.losses += 1
    }
  }

  tally
}

fn Match.play_as(edit self, style: Style, edit rng: random.Rng) {
  while @is_drafting() {
    clues = @game.clues(@picker())
    animal = if style is :wild {
      clues.available[rng.below(clues.available.size)]
    } else {
      plain_pick(clues.known, clues.teams[clues.seat].size, clues.available)
    }

    @play(clues.seat, :pick(animal))
  }

  blanks = @game.blank_lineups() else panic("the draft is over")
  for seat in 0..blanks.size {
    if not @people.has(seat) or @leavers.has(seat) { continue }
    chosen = lineup_for(style, blanks, @leavers, seat, edit rng)
    for slot, event in chosen.events { @play(seat, :enter(event, chosen.entrants(slot))) }
    @play(seat, :submit)
  }
}

test "a computer wins 120 of 200 games against a plain captain, and guesses 1.3 events" {
  set_time_limit(120s)
  tally = play_series(:plain, 2, 1)
  expect tally.wins >= 120 and tally.right_guesses >= 260
}

test "a computer wins or shares 100 of 200 games against three plain captains" {
  set_time_limit(120s)
  tally = play_series(:plain, 4, 1)
  expect tally.wins + tally.shares >= 100
}

test "a computer wins more often than it loses against a sly, a wily or a wild captain" {
  set_time_limit(120s)
  tally = play_series(each(:sly, :wily, :wild), 2, 1)
  expect tally.wins > tally.losses
}

test "once two people have left, a computer enters every event and beats a plain captain" {
  set_time_limit(120s)
  tally = play_series(:plain, 4, 1, leaving: 2)
  expect tally.empty_events == 0
  expect tally.wins >= 100 and tally.losses <= 40
}

test "once one person has left, a computer beats a plain captain" {
  set_time_limit(120s)
  tally = play_series(:plain, 3, 1, leaving: 1)
  expect tally.wins >= 100 and tally.losses <= 40
}

test "once the others have left, a computer wins more often than it loses against a sly captain" {
  set_time_limit(120s)
  leaving = each(1, 2)
  tally = play_series(:sly, 2 + leaving, 1, leaving)
  expect tally.wins > tally.losses
}
