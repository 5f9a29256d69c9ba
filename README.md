# Picking Teams at the Zoo

A drafting game for two to four captains, played line by line over TCP. Each captain knows half of
the sports day's program, and has to guess the rest from the others' picks. Computer captains can
fill any seats, so one person is enough.

## Running it

    stet build
    tmp/main --listen 127.0.0.1:9000

`--pick-time 60s` and `--lineup-time 4m` are the defaults for the two clocks. Games are kept in
memory, so they end when the server stops. Nothing is encrypted.

At most 1,000 games go on with nobody connected. When there would be one more, the one that has been
without a connection longest ends, with no results. Its codes are refused and its name is free. A
`resume` starts a game's count afresh. Computers don't count as connected.

Each player connects with a line client, such as `nc 127.0.0.1 9000`.

**The server is for people who trust each other,** so run it where only they can reach it. It has no
passwords and no limits on pace. A stranger who reached it could:
- see the waiting games and their captains' names, and join, start or add computers to any of them.
- join and leave a waiting game so fast that a captain on a slow line falls behind and is
  disconnected. A rival can do the same in a started game, by resuming again and again.
- keep a game that they're in paused for as long as they keep typing.
- fill the server with idle captains in waiting or paused games, so that nobody can connect, even to
  resume.
- start and abandon 1,000 games, which ends any game whose people are all cut off, or finish enough
  games to push out the results that are kept for the latest 4,000 people.
- take a captain's seat, if they can also read the network's traffic and so see a `resume` line.

## Playing
| Type | To |
|-|-|
| `join safari Ann` | open or join the game `safari`, as Ann. `games` lists those that are waiting |
| `bot Robo` | add a computer captain called Robo, before the start. `unbot Robo` removes it |
| `start` | begin, once two to four captains have joined |
| `pick otter` | take an available animal on your turn, until everyone has six |
| `wish sloth koala` | say what you want if you run out of time, with your favorite first |
| `enter tug bear rhino` | after the draft, secretly choose an event's entrants. `clear tug` undoes it |
| `submit` | hand in your lineup |
| `pause` | stop the clock while the game is waiting for you. `unpause` starts it again |
| `status`, `teams`, `animals`, `events` | look around |
| `rules`, `help`, `leave`, `quit` | |

The program has 6 of the 14 events, and you know 3. Some reward being slow, gentle or dry, so a
rival who takes the tortoise probably knows something. The picking order reverses after each round.

Each animal enters at most one event, and an event takes up to three from each captain. Your mark is
what your entrants add up to. Teammates who feud lower it, except in the Pillow Fight. In each
event you get 2 points for each rival whose mark you beat or who entered nobody, and 1 for each tie.
If you enter nobody, you get nothing. After the results, you're shown the lineup that would have
earned you the most against what the others really fielded.

If you're cut off, connect again and type the `resume` line that you were given at the start.
The game and its clocks go on meanwhile as if you were there, even if nobody is connected. If it has
been judged, that line shows you the results and your best lineup.

Once you've submitted, you needn't wait. Until the judging, `quit` then counts as being cut off, and
shows your `resume` line again. A `quit` before you submit gives up your seat and your results, and so
does `leave` at any point in the game.

### Pausing
You can `pause` on your turn in the draft, or after the draft until you submit. The lineups share one
clock, so it stops for everyone. Nobody times out or is told to hurry meanwhile, and every other
command works as usual. `status` and `resume` say who has paused. Your pause ends when you `unpause`,
pick, submit or leave, and the clock goes on from where it stopped. No other captain can end it.

While another person is still in the game, your pause also ends once you've typed nothing for five
minutes, so that they aren't left waiting for good. You're told so when you pause. Any line that isn't
too long starts the five minutes again, and so does the `resume` that gives you your seat back. That
doesn't bring back a pause that's over, but you can always pause again. If you're the only person, a
pause has no limit.

### Computer captains
A computer counts toward the two to four captains, and knows only what a person in its seat would.
It picks and submits at once. Its first three picks are the best available for its own three events,
in any order. It guesses the other three from its rivals' picks, and each of its last three picks is
the best available for one of those guesses. When the program is revealed, a line such as
`Robo guessed: dawdle, egg, tug` shows what the picks gave away. Of equally likely events, it guesses
the first by name.

For its lineup, it allows for rivals who put one animal in each event, for those who expect that of
it, and for those who think further ahead, and it leaves some of the choice to chance. It knows that
a captain who left in the draft fields nobody, but still expects a lineup from one who is only cut
off or timing out.

Computers never keep a game alive. It ends when the last of its people leaves.

## What's proved, and what's tested
The proofs are about one game of two to four captains. They don't rule out an internal error, which
cancels the command or the check of the clock that it happens in. A "captain" below is a person or a
computer.

The proofs don't cover the *lobby*, the code that connects players to their games. They assume that
it gives the game the right captain, command and time, sends each message to the right captain,
checks the clock, gives each computer its own random numbers, and has the computers move.

Proved:
- **Picks.** No animal is drafted twice, and each of a game's animals stays available until someone
  gets it. A pick succeeds exactly when it's that seat's turn and the animal is available, and nobody
  picks while another captain has fewer animals.
- **Wish lists.** A `wish` line that's understood gives the animals that it names, in that order and
  each once. During the draft, that becomes the captain's list. Nothing else changes any list.
- **Timeouts.** A timeout gives the highest available animal on that captain's own list, or else the
  best all-rounder (the first listed, in a tie). A captain who hasn't left is picked for only once
  the deadline has passed.
- **Lineups.** An animal enters at most one event, only for the captain who drafted it, and no event
  gets more of a captain's animals than it has places. From the end of the draft until the captain
  submits or the judging comes, `enter` accepts every such entry for an event on the program. That
  event then has exactly those animals, and the other events lose only those. Nothing else changes a
  lineup, and a move that's refused changes nothing.
- **Scoring.** A mark is the entrants' ratings, plus the event's amount for each pair that feuds.
  Points follow from the marks as described above, so in an event a higher mark earns more.
- **Advice.** However a game reaches its results, the last thing that it tells each captain is their
  own best lineup against what the others fielded. That lineup is legal, and earns at least as much as
  the submitted one and as any other legal lineup of that team.
- **Secrecy.** A game keeps three things from a captain: the events that they weren't dealt until the
  draft ends, a rival's lineup until the judging, and a rival's wish list always. Nothing that it tells
  them depends on those, not even a refusal or the screen for `resume` (src/game/secrecy.stet). The one
  exception is the animal that a timeout gives, which is public like any pick. The proof says nothing
  of how long a reply takes, or of guessing the random deal. A computer's picks show something of its
  events, as anyone's do, and a pause that runs out shows when its captain last typed.
- **Computers.** A computer chooses its picks and lineup from only chance and what a person in its
  seat would know, and its guesses have only the same clues. So none of them depends on a rival's wish
  list or lineup or, until the draft ends, on the events that it wasn't dealt. That it then plays
  what it chose isn't proved, but tests check that its moves don't depend on those secrets either.
  None of its moves is refused. Once the computers have moved, the game waits for none of them, and
  none has left the clock paused.
- **Going on.** A game never waits for a captain who has left, and it moves on whenever its clock is
  found to have run out. Each turn starts with its full time, and so do the lineups. The first turn
  that belongs to a person gets double. Only a pause moves a deadline. The lineups are judged early
  only if everyone has submitted or left, and nobody can submit or leave for another captain.
- **Pauses.** `pause` works exactly when the clock is running and the game is waiting for that captain.
  Nobody then times out or is warned. The pause ends when that captain unpauses, picks, submits or
  leaves, or is found to have been silent for five minutes while another person is still in the game.
  Nothing else ends it. Unless the turn is over, the clock goes on with exactly the time that it had.
  `pause` and `unpause` change nothing in the game but its clock and what captains are told. The
  captain who pauses is told of the five minutes exactly when another person is still in the game, and
  nobody else is.

Only tested:
- That the lobby keeps the secrets too, and the resume codes. Two lobbies that differ in a secret are
  played side by side, with timeouts, departures and resumes, and have to send a captain and two
  outsiders the same text.
- That each connection acts for its own seat, including after `resume`, so that a timeout follows the
  list that this player last typed.
- That once a game is judged, each captain who hasn't left gets their own results, by `resume` if
  they were cut off.
- That `quit` after `submit` is being cut off. Two lobbies that differ only in that have to stay equal.
- That who is connected makes no difference to a game. Each random game is played twice, once with
  nobody cut off, and the two have to agree after every step.
- The limit on games with nobody connected, against a model with a limit of two, and with 1,001 games
  on the built server.
- Each event's places, ratings and amount for a feud. Every possible group is compared with a model
  (src/model.tests), which shares only the zoo's abilities and feuds with the server.
- That the screens show the right things, including who won. The results and the advice are read back
  and compared with the model, which tries every lineup, for two, three and four captains.
- That of equally good lineups, the one that's suggested is closest to the one submitted.
- The deal of the program, and that the animals are listed by name.
- That the server checks each game's clock, so that a silent, slow or absent captain doesn't stop it.
- That a pause changes no other game, that a warning isn't repeated after one, and that its captain's
  typing or `resume`, and nothing else, starts a pause's five minutes again.
- That the lobby has the computers move at once, so that they never time out, and that they keep no
  game alive. The lobby's random games are played with and without computers.
- Which animals a computer picks, what it guesses, and how well it plays. In 200 drawn games against
  a plain captain (see NOTES.md) it won 170, and guessed 2.1 events right on average. It won or shared
  174 against three of them, and won 115 and lost 21 against a sly one (src/autoplay.tests). Once
  one person has left, it averages 143 wins and 17 losses against a plain captain, and once two have,
  133 and 25.
- That a tied guess goes to the first by name, in 10,000 drawn drafts.
- A hundred games of four at once, on the built server (test/run.stet). Also a hundred with three
  computers each and a hundred with two and a leaver, in which no reply may take over a second.

Checked at run time: that a seat is in the game, that a timeout is for the seat whose turn it is,
and that the draft is over before the
program is revealed or the lineups are judged. A failure is an internal error, and changes
nothing in the game.

## The code
| In src/ | |
|-|-|
| zoo, events, program | the animals, the events, and who knows which are on |
| captain | a captain's name, and whether they're a computer |
| draft, lineup, judge, coach | the rules: picks, entries, points and the best lineup |
| game | one game from start to finish: its state, its main claims and the way in for each move |
| game/clock, game/pauses | its deadlines and warnings, and stopping its clock |
| game/picks, game/lineups | its two stages, and who is told what in each |
| game/computers, game/mail | what it shows a computer, and what it has told each captain |
| game/secrecy, game/secrecy_lemmas | what it means that a game keeps its secrets, and the steps of the proof |
| guess, tactics, computer | a computer's guesses, lineup and picks, from only what its seat is shown |
| autoplay | makes the computers' moves in a game |
| commands, screens | what players type and read |
| lobby, talk, timekeeper, main | the shared state, each connection, the clocks and the options |
| helpers.tests | what the tests of several modules share |
