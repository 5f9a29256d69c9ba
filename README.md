# Picking Teams at the Zoo

A drafting game for two to four captains, played line by line over TCP. Each captain knows half of
the sports day's program, and has to guess the rest from the others' picks.

## Running it

    stet build
    tmp/main --listen 127.0.0.1:9000

`--pick-time 60s` and `--lineup-time 4m` are the defaults for the two clocks. Games are kept in
memory, so they end when the server stops. Nothing is encrypted.

Each player connects with a line client, such as `nc 127.0.0.1 9000`.

## Playing
| Type | To |
|-|-|
| `join safari Ann` | open or join the game `safari`, as Ann. `games` lists those that are waiting |
| `start` | begin, once two to four captains have joined |
| `pick otter` | take an available animal on your turn, until everyone has six |
| `wish sloth koala` | say what you want if you run out of time, with your favorite first |
| `enter tug bear rhino` | after the draft, secretly choose an event's entrants. `clear tug` undoes it |
| `submit` | hand in your lineup |
| `status`, `teams`, `animals`, `events` | look around |
| `rules`, `help`, `leave`, `quit` | |

The program has 6 of the 14 events, and you know 3. Some reward being slow, gentle or dry, so a
rival who takes the tortoise probably knows something. The picking order reverses after each round.

Each animal enters at most one event, and an event takes up to three from each captain. Your mark is
what your entrants add up to. Teammates who feud lower it, except in the Pillow Fight. In each
event you get 2 points for each rival whose mark you beat or who entered nobody, and 1 for each tie.
If you enter nobody, you get nothing. After the results, you're shown the lineup that would have
earned you the most against what the others really fielded.

If you're cut off, connect again and type the `resume` line that you were given at the start.

## What's proved, and what's tested
Proved:
- No animal is drafted twice. A pick succeeds exactly when it's that seat's turn and the animal is
  available, and nobody picks while another captain has fewer animals.
- An animal enters at most one event, only for the captain who drafted it, and no event gets more
  of a captain's animals than it has places.
- The suggested lineup is legal. By the judge's scoring, it earns at least as much as the submitted
  one, and as much as any other legal lineup of that team.
- A pick that's made by a timeout is an available animal. If any on that captain's own wish list is
  available, it's the highest of those.

Only tested:
- The marks and points themselves, the deal of the program, and that `enter` does what was asked.
- That the clocks run out when they should, and that a silent, slow or absent captain doesn't stop
  the game.
- That nobody is shown another captain's events, lineup or wish list too soon.
- That each connection acts for its own seat, including after `resume`, and that the screens show
  the right lineups and numbers.
- A hundred games of four at once, on the built server (test/run.stet).

## The code
| In src/ | |
|-|-|
| zoo, events, program | the animals, the events, and who knows which are on |
| draft, lineup, judge, coach | the rules: picks, entries, points and the best lineup |
| game | one game from start to finish, and who is told what |
| commands, screens | what players type and read |
| lobby, talk, timekeeper, main | the shared state, each connection, the clocks and the options |
