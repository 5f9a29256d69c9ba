# Picking Teams at the Zoo

This is a server for a drafting game, which two to four captains play line by line over TCP. They
take turns picking zoo animals for a sports day. Each knows only half of the day's events, and has
to guess the rest from the others' picks. Computer captains can fill the other seats, so one person
is enough.

## A first game
Build the server and start it:

    stet build
    tmp/main --listen 127.0.0.1:9000

In another terminal, connect with a line client:

    nc 127.0.0.1 9000

Below is a real game of one person against a computer. Type the lines that begin with `>`, without
the `>`. A `...` stands for lines that are left out.

`join`, `bot`, `start`, `submit` and `quit` work just as shown. **The rest varies with the deal:** the
`resume` code, who picks first, the animals, the events, and so Robo's moves and the results. For
`pick` and `enter`, use the names on your own screen.

    Welcome to Picking Teams at the Zoo!
    Type `join GAME NAME` to play, as in `join safari Ann`, or `rules` or `help`.
    > join safari Ann
    Ann joins safari.
    ...
    > bot Robo
    Robo (computer) joins safari.
    Captains: Ann, Robo (computer)
    Anyone can type `start` when everyone is here.
    > start
    If you're cut off, connect again and type:
      resume safari def3028d66636d3d67897c17f8e97011
    ...
    Available:
      animal     speed  strength  swimming  feuds with
      beaver         2         4         8  otter
      camel          6         6         1  giraffe
    ...
      penguin        2         2         9  seal
    ...
    The events that you know are on the program:
      event                     places  each animal adds       a feud
      ballet  Water Ballet           2  swimming + gentleness     -12
      sand    Sandcastles            2  dryness                    -6
      sprint  Ice Cream Sprint       1  speed
      Slowness is 10 - speed, gentleness is 10 - strength, dryness is 10 - swimming.
    ...
    Your turn, round 1 of 6. You have 120 seconds to `pick ANIMAL`.
    > pick penguin
    Ann picks the penguin (speed 2, strength 2, swimming 9).
    Robo picks the otter (speed 5, strength 2, swimming 8).
    Robo picks the crocodile (speed 3, strength 7, swimming 8).
    ...

Ann goes on to pick the camel, gazelle, elephant, kangaroo and seal. The whole program is then
revealed, and she enters her animals in its events:

    ...
    Ann knew: ballet, sand, sprint
    Robo knew: canal, triathlon, tug
    Robo guessed: ballet, relay, sand
    ...
    > enter ballet penguin
    Your lineup:
      event      filled  entrants  mark
      ballet     1 of 2  penguin     17
      canal      0 of 3  -            -
    ...
    > enter canal seal
    ...
    > enter sand camel
    ...
    > enter sprint gazelle
    ...
    > enter triathlon kangaroo
    ...
    > enter tug elephant
    ...
    > submit
    ...
    == The results ==
      event      captain  entrants                mark  pts
      ballet     Robo     otter, beaver (1 feud)    18    2
                 Ann      penguin                   17    0
      canal      Ann      seal                       8    2
                 Robo     -                          -    0
    ...
    Final points:
      Robo  7
      Ann   5
    Robo wins!

    == Your best lineup ==
    Against what the others fielded, this would have earned 8, to your 5.
      event      entrants           mark  pts  you got
      ballet     penguin, kangaroo    26    2        0
    ...
    > quit
    Goodbye!

To play with friends, have each of them connect and `join` the same game before anyone types `start`.
The server is for people who trust each other, so first read [Running a server](#running-a-server).

## How to play
| Type | To |
|-|-|
| `join safari Ann` | open or join the game `safari`, as Ann. `games` lists those that are waiting |
| `bot Robo` | add a computer captain called Robo, before the start. `unbot Robo` removes it |
| `start` | begin, once two to four captains have joined |
| `pick otter` | take an available animal on your turn, until everyone has six |
| `wish sloth koala` | say what you want if you run out of time, with your favorite first |
| `enter tug bear rhino` | after the draft, secretly choose an event's entrants. `clear tug` undoes it |
| `submit` | hand in your lineup, for good |
| `pause` | stop the clock while the game is waiting for you. `unpause` starts it again |
| `status`, `teams`, `animals`, `events` | look around |
| `rules`, `help` | read the rules, or list the commands |
| `leave`, `quit` | leave the game, or close your connection |

### The draft
The program has 6 of the 14 events, and you know 3. Some reward being slow, gentle or dry, so a
rival who takes the tortoise probably knows something. The picking order reverses after each round.

Each pick has a time limit, which is doubled for the first turn that belongs to a person. If you run
out of time, you get the highest available animal on your wish list. With no wish left, you get the
best all-rounder, which is the available animal with the most speed + strength + swimming.

**A late pick can count for your next turn.** If your time has just run out and your next turn has
already begun, you get the timeout's animal and then the one that you typed. That happens where the
order reverses, or when only computers pick in between.

### The lineups and the points
Each animal enters at most one event, so entering it in a second takes it out of the first. An event
has one, two or three places for each captain. Your mark in it is what your entrants add up to. Two of
them that feud lower it, except in the Pillow Fight, where they raise it. If you don't submit in time,
your lineup counts as it stands.

In each event you get 2 points for each rival whose mark you beat or who entered nobody, and 1 for
each tie. If you enter nobody, you get nothing. The most points win. After the results, you're shown
the lineup that would have earned you the most against what the others really fielded.

### Leaving and coming back
**Save the `resume` line that you're given at the start.** It's the only way back to your seat, and
`status` doesn't repeat it. If you're cut off, connect again and type it. The game and its clocks go
on meanwhile as if you were there, even if nobody is connected. If the game has been judged, that
line shows you the results and your best lineup.

Once you've submitted, you needn't wait. Until the judging, `quit` then counts as being cut off, and
shows your `resume` line again. A `quit` before you submit gives up your seat and your results, and so
does `leave` at any point in the game. Your remaining turns then time out at once.

### Pausing
You can `pause` on your turn in the draft, or after the draft until you submit. The lineups share one
clock, so it stops for everyone. Nobody times out or is told to hurry meanwhile, and every other
command works as usual. `status` and `resume` say who has paused. Your pause ends when you `unpause`,
pick, submit or leave, and the clock goes on from where it stopped. No other captain can end it.

While another person is still in the game, your pause also ends once you've typed nothing for five
minutes, so that they aren't left waiting for good. You're told so when you pause. Any line that isn't
too long starts the five minutes again, and so does the `resume` that gives you your seat back. That
doesn't bring back a pause that's over, but you can always pause again. If you're the only person, a
pause has no limit.

### Computer captains
A computer counts toward the two to four captains, and knows only what a person in its seat would.
It picks and submits at once. Its first three picks are the best available for its own three events,
in any order. It guesses the other three from its rivals' picks, and each of its last three picks is
the best available for one of its guesses at the time. When the program is revealed, a line such as
`Robo guessed: ballet, relay, sand` shows what the picks gave away.

For its lineup, it allows for rivals who put one animal in each event, for those who expect that of
it, and for those who think further ahead, and it leaves some of the choice to chance. It knows that
a captain who left in the draft fields nobody, but still expects a lineup from one who is only cut
off or timing out.

Computers never keep a game alive. It ends when the last of its people leaves.

## Running a server
| Option | What it sets | Default |
|-|-|-|
| `--listen 127.0.0.1:9000` | the address where players connect | none, so it's required |
| `--pick-time 30s` | the time for each pick, of at least a second | `60s` |
| `--lineup-time 2m` | the time for the lineups, of at least a second | `4m` |

Games are kept in memory, so they end when the server stops. The results of the latest 4,000 people
are kept for `resume`.

At most 1,000 games go on with nobody connected, and computers don't count as connected. When there
would be one more, the one that has been without a connection longest ends, with no results, even if
it's paused. Its codes are refused and its name is free. A `resume` starts a game's count afresh.

**The server is for people who trust each other,** so run it where only they can reach it. It has no
passwords and no limits on pace, and nothing is encrypted. A stranger who reached it could:
- see the waiting games and their captains' names, and join, start or add computers to any of them.
- join and leave a waiting game so fast that a captain on a slow line falls behind and is
  disconnected. A rival can do the same in a started game, by resuming or pausing again and again.
- keep a game that they're in paused for as long as they keep typing.
- fill the server with idle connections, so that nobody else can connect, even to resume.
- start and abandon 1,000 games, which ends any game whose people are all cut off, or finish enough
  games to push out the results that are kept.
- take a captain's seat, if they can also read the network's traffic and so see a `resume` line.

## What's proved, and what's tested
`stet prove --thorough` checks the proofs, and `stet test --thorough --scripts` runs the tests. In
short, the rules of a single game are proved. The *lobby*, which connects players to their games, is
only tested, and so are the screens and how well a computer plays.

### Proved
These hold for every game of two to four captains, whether they're people or computers.

**Picks**
- No animal is drafted twice, and each of a game's animals stays available until someone gets it.
- A pick succeeds exactly when it's that captain's turn and the animal is available.
- Nobody picks while another captain has fewer animals.

**Wish lists and timeouts**
- A `wish` line that's understood gives the animals that it names, in that order and each once.
  During the draft, that becomes the captain's list. Nothing else changes any list.
- A timeout gives the highest available animal on that captain's own list, or else the best
  all-rounder (the first listed, in a tie).
- A captain who hasn't left is picked for only once the deadline has passed.

**Lineups**
- An animal enters at most one event, and only for the captain who drafted it.
- No event gets more of a captain's animals than it has places.
- From the end of the draft until the captain submits or the judging comes, `enter` accepts every such
  entry for an event on the program. That event then has exactly those animals, and the other events
  lose only those.
- Nothing else changes a lineup, and a move that's refused changes nothing.

**Scoring and advice**
- A mark is the entrants' ratings, plus the event's amount for each pair that feuds.
- Points follow from the marks as described above, so in an event a higher mark earns more.
- However a game reaches its results, the last thing that it tells each captain is their own best
  lineup against what the others fielded.
- That lineup is legal, and no legal lineup of that team earns more, including the submitted one.

**Secrets**
- Nothing that a game tells a captain depends on the events that they weren't dealt until the draft
  ends, on a rival's lineup until the judging, or ever on a rival's wish list. That includes refusals
  and the screen for `resume`.
- The one exception is the animal that a timeout gives, which is public like any pick.

**Computers**
- A computer's picks, guesses and lineup are chosen from only chance and what a person in its seat
  would know. So none of them depends on those secrets.
- None of its moves is refused.
- Once the computers have moved, the game waits for none of them, and none has left the clock paused.

**Clocks**
- A game never waits for a captain who has left, and it moves on whenever its clock is found to have
  run out.
- Each turn starts with its full time, and so do the lineups. The first turn that belongs to a person
  gets double. Only a pause moves a deadline.
- The lineups are judged early only if everyone has submitted or left, and nobody can submit or leave
  for another captain.

**Pauses**
- `pause` works exactly when the clock is running and the game is waiting for that captain. Nobody
  then times out or is warned.
- The pause ends when that captain unpauses, picks, submits or leaves, or is found to have been silent
  for five minutes while another person is still in the game. Nothing else ends it.
- Unless the turn is over, the clock then goes on with exactly the time that it had.
- `pause` and `unpause` change nothing in the game but its clock and what captains are told.
- The captain who pauses is told of the five minutes exactly when another person is still in the game,
  and nobody else is.

### Where the proofs stop
- They assume that the lobby gives a game the right captain, command and time, sends each message to
  the right captain, checks the clock, gives each computer its own random numbers, and has the
  computers move.
- They don't rule out an internal error, which cancels the command or the check of the clock that it
  happens in, and changes nothing in the game.
- Three things are checked on every call, and a failure is such an error: that a seat is in the game,
  that a timeout is for the seat whose turn it is, and that the draft is over before the program is
  revealed or the lineups are judged.
- The proof about secrets says nothing of how long a reply takes, or of guessing the random deal. A
  computer's picks show something of its events, as anyone's do, and a pause that runs out shows when
  its captain last typed.
- It isn't proved that a computer plays the move that it chose.

### Only tested
**Connections**
- Each connection acts for its own seat, even after `resume`, so a timeout follows the list that its
  player last typed.
- Once a game is judged, each captain who hasn't left gets their own results, by `resume` if they
  were cut off.
- Who is connected makes no difference to a game, and `quit` after `submit` is being cut off. For each,
  a random game is played both ways, and the two have to agree after every step.
- The limit on games with nobody connected ends the right game. It's compared with a model at a limit
  of two, and tried with 1,001 games on the built server.

**Secrets**
- The lobby keeps the secrets too, and the resume codes. Two lobbies that differ in a secret are played
  side by side, and have to send a captain and two outsiders the same text.
- The moves that a computer really plays don't depend on those secrets either.

**Events and screens**
- Each event has the right places, ratings and amount for a feud. Every possible group is compared
  with a model, which shares only the zoo's abilities and feuds with the server.
- The screens show the right things, including who won. The results and the advice are read back and
  compared with the model, which tries every lineup.
- Of equally good lineups, the one that's suggested is closest to the one submitted.
- The program is dealt evenly, and the animals are listed by name.

**Clocks and pauses**
- The server checks each game's clock, so a silent, slow or absent captain doesn't stop it.
- A pause changes no other game, and a warning isn't repeated after one.
- Only its captain's typing or `resume` starts a pause's five minutes again.

**Computers**
- The lobby has them move at once, so they never time out, and they keep no game alive.
- They pick and guess as described above. A tied guess goes to the first by name in 10,000 drawn drafts.
- They play well. The table has a computer's results in 200 drawn games against the *plain* and *sly*
  captains that NOTES.md describes. Against one plain captain, it guesses 2.1 events right on average.

| Against | Won | Shared | Lost |
|-|-:|-:|-:|
| one plain captain | 170 | 26 | 4 |
| three plain captains | 164 | 10 | 26 |
| one sly captain | 115 | 64 | 21 |
| one plain captain, after another person has left | 140 | 39 | 21 |
| one plain captain, after two other people have left | 131 | 41 | 28 |

**Load**
- The built server plays a hundred games of four people at once.
- It also plays a hundred with three computers each, and a hundred with two and a leaver. No reply in
  those may take over a second.

## The code
| In src/ | What it has |
|-|-|
| zoo, events, program | the animals, the events, and who knows which are on |
| captain | a captain's name, and whether they're a computer |
| draft, lineup, judge | the rules for picks, entries and points |
| coach | the search for a team's best lineup, for the advice and for computers |
| game | one game from start to finish: its state, its main claims and the way in for each move |
| game/clock, game/pauses | its deadlines and warnings, and stopping its clock |
| game/picks, game/lineups | its two stages, and who is told what in each |
| game/computers, game/mail | what it shows a computer, and what it has told each captain |
| game/secrecy, game/secrecy_lemmas | what it means that a game keeps its secrets, and the steps of the proof |
| guess, tactics, computer | a computer's guesses, lineup and picks, from only what its seat is shown |
| autoplay | the making of the computers' moves in a game |
| commands, screens | what players type and read |
| lobby, talk, timekeeper, main | the shared state, each connection, the clocks and the options |
| helpers.tests, model.tests | what the tests of several modules share, and the slow model of the scoring |

A module's tests are in the .tests file of the same name, or at its own end. src/main.tests runs the
whole server on a simulated network, and test/run.stet runs the built one. SPEC.md is the owner's
brief, and NOTES.md has the rules that must always hold and the details that this page leaves out.
