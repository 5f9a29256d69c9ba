import random
import ./commands

const pace = Pace { pick_time: 60s, lineup_time: 4m }

// Ann knows of dawdle, sand and tug, and Bob knows of canal, freestyle and pillows.
fn new_game() -> Game {
  var rng = random.new(1)
  Game(["Ann", "Bob"], Draft(2, edit rng), Program(2, edit rng), pace, Clock.monotonic())
}

// Plays a line as the lobby would, and returns what that captain is told in reply.
fn Game.say(edit self, seat: Seat, line: Str) -> Text {
  _ = @take_mail(seat)
  {
    :play(move) = commands.parse(line) else panic("that isn't a move")
    @play(seat, move, Clock.monotonic())
  } catch refused {
    return refused.message
  }

  @take_mail(seat)
}

// Ann has the bear, crocodile, dolphin, gazelle, hare and mouse.
// Bob has the camel, cheetah, elephant, flamingo, hippo and hyena.
fn drafted_game() -> Game {
  var game = new_game()
  while game.draft.picker() is some(seat) {
    _ = game.say(seat, "pick {game.draft.available[0].name}")
  }

  game
}

test "during the draft, an entry is refused in the same way whether or not the event is on" {
  var game = new_game()
  expect game.say(0, "enter {each(Event.all).name} bear") == "Lineups are chosen after the draft."
}

test "a lineup is checked as it's entered, and can't change once it's submitted" {
  var game = drafted_game()
  expect game.say(0, "pick otter") == "The draft is over."
  expect game.say(0, "enter rugby bear") == "Mud Rugby isn't on the program."
  expect game.say(0, "enter tug elephant") == "The elephant isn't on your team."
  expect game.say(0, "enter dawdle bear mouse") == "Slow Race has only 1 place."
  expect game.say(0, "enter tug bear croc").ends_with("bench: dolphin, gazelle, hare, mouse\n")
  expect game.say(0, "enter canal bear").ends_with("bench: dolphin, gazelle, hare, mouse\n")
  expect game.say(0, "clear canal").ends_with("bench: bear, dolphin, gazelle, hare, mouse\n")
  expect game.say(0, "submit") == "Ann has submitted a lineup.\nWaiting for Bob.\n"
  expect game.say(0, "clear tug") == "You've already submitted your lineup."
}

test "the last submission brings the results, and each captain's own best lineup" {
  var game = drafted_game()
  for line in ["enter tug bear croc", "enter freestyle dolphin", "enter pillows hare", "submit"] {
    _ = game.say(0, line)
  }

  for line in ["enter tug elephant hippo", "enter dawdle flamingo", "enter pillows cheetah hyena"] {
    _ = game.say(1, line)
  }

  _ = game.take_mail(0)
  for_bob = game.say(1, "submit")
  expect for_bob.contains("this would have earned 9, to your 6.")
  expect game.is_over()
  expect game.take_mail(0) == """
    Bob has submitted a lineup.

    == The results ==
      event      captain  entrants                 mark  points
      canal      Ann      -                           -       0
                 Bob      -                           -       0
      dawdle     Bob      flamingo                    5       2
                 Ann      -                           -       0
      freestyle  Ann      dolphin                     9       2
                 Bob      -                           -       0
      pillows    Bob      cheetah, hyena (1 feud)    23       2
                 Ann      hare                        9       0
      sand       Ann      -                           -       0
                 Bob      -                           -       0
      tug        Bob      elephant, hippo            17       2
                 Ann      bear, crocodile            15       0

    Final points:
      Bob  6
      Ann  2
    Bob wins!

    == Your best lineup ==
    Against what the others fielded, this would have earned 8, to your 2.
      event      entrants   mark  points  you got
      canal      gazelle       3       2        0
      dawdle     mouse         7       2        0
      freestyle  dolphin       9       2        2
      pillows    hare          9       0        0
      sand       crocodile     2       2        0
      tug        bear          8       0        0

    """
}

test "the lineup of a captain who leaves counts as it stands" {
  var game = drafted_game()
  _ = game.say(0, "enter tug bear")
  _ = game.say(1, "enter canal hippo")
  _ = game.say(1, "submit")
  game.leave(0, Clock.monotonic())
  expect game.take_mail(1).contains("Final points:\n  Ann  2\n  Bob  2\nA tie: Ann, Bob.\n")
}

test "a captain is warned once, and then gets their own highest wish that's left" {
  var game = new_game()
  now = Clock.monotonic()
  _ = game.say(0, "wish camel hippo")
  expect game.say(1, "wish zebra hare hyena bear")
    == "Your wish list: hare, hyena, bear\nNot available: zebra\n"
  _ = game.say(0, "pick hare")
  _ = game.take_mail(1)

  game.tick(now + 49s)
  expect game.take_mail(1) == ""
  game.tick(now + 50s)
  game.tick(now + 59s)
  expect game.take_mail(1) == "Hurry! You have 10 seconds.\n"
  expect game.take_mail(0) == ""

  game.tick(now + 60s)
  expect game.take_mail(0).starts_with("Bob ran out of time.\nBob is given the hyena (")
  expect game.take_mail(1).ends_with("round 2 of 6. You have 60 seconds to `pick ANIMAL`.\n")
  expect game.draft.teams == [[:hare], [:hyena]]
}

test "when the time for lineups is up, each counts as it stands" {
  var game = drafted_game()
  _ = game.say(0, "enter tug bear")
  _ = game.say(1, "submit")
  game.tick(Clock.monotonic() + 239s)
  expect not game.is_over()
  game.tick(Clock.monotonic() + 240s)
  news = game.take_mail(1)
  expect news.starts_with("Ann ran out of time.\n\n== The results ==")
  expect news.contains("Ann wins!")
}
