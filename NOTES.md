# Notes

## Rules that must always hold
Each of these holds with computers at the table too.

1. No animal is drafted twice, and nobody picks out of turn.
2. An animal enters at most one event, and only for the captain who drafted it.
3. The best lineup that I'm shown is legal, and never scores less than the one I submitted. No other
   legal lineup would have scored more.
4. If I time out, I get the highest available animal on my own wish list.
5. Nobody is shown my events before the draft ends, my lineup before the judging, or my wish list
   ever.
6. A captain who goes silent or loses their connection can't stop the game for the others.
7. If I haven't left a game that has started, my `resume` line gives me my seat or my results, whatever
   the other captains or their connections do. Once I've submitted, only `leave` counts as leaving. The
   only exceptions are the limit on games with nobody connected, the limit on kept results, and the
   server stopping.
8. Games that nobody comes back to can't pile up without bound, but their limit never ends a game in
   which someone is connected. Short of that limit, who is connected makes no difference to a game's
   picks, deadlines or results.
9. A pause uses up nobody's time and adds none: the clock goes on from exactly where it stopped.
   `pause` and `unpause` change no team, wish list or lineup, and no other game's clock.
10. A computer never cheats. Its picks, guesses and lineup depend only on chance and on what a person
    in its seat would have been shown by then. They never depend on my wish list, my entries or, until
    the draft ends, my events, or on who is connected.
11. A computer never makes an illegal move, times out or keeps anyone waiting.
12. Of equally likely events, such as lifting and tug, a computer always guesses the first by name.

## Other rules that a player would notice
These are the ones that neither SPEC.md nor README.md gives.

### Starting a game
- Any person in a game can start it, and nobody can join after that. Until then, any of them can add a
  computer, under `join`'s rules for names and for a full game, or remove one, whoever added it.
- Someone who's the only captain of a waiting game is told about `bot`.
- `games` lists at most 20 of the waiting games that have room, and says how many more there are.
- A game has six animals for each captain and four to spare, drawn at random. The seats are shuffled.
- Every event is known to someone. Two captains share none, and with three or four, each pair shares
  exactly one.

### Playing it
- A captain is warned when ten seconds are left, if the limit is longer than that. That happens once
  for each turn or for the lineups. A move counts until the server announces that time is up.
- A wish list can be set or replaced at any point in the draft. The others see that a captain timed
  out and what they got, but aren't told whether it was a wish, though the animal may give that away.
- The best lineup is the one that earns that captain the most points, which isn't always the one that
  takes the most from a rival.
- Captains with equal points share the win.

### Pauses
- A rival who is cut off or has submitted is still in the game, so a pause has its five minutes. When
  they run out, it ends just as by `unpause`.
- Even a blank or refused line starts the five minutes again. Being cut off does nothing to a pause.
- A captain isn't told if their pause loses its limit because the last other person leaves.
- A pause that comes after the deadline, but before the server has announced it, stops the clock at 0
  seconds.

### Computers
- A computer is "Robo (computer)" in the list of captains, `games` and the draft's order, and just
  "Robo" elsewhere. Nobody is told to wait for one.
- The guesses that are shown with the program are those from the end of the draft, in alphabetical
  order. None is an event that the computer was dealt. A timeout that gives a best all-rounder is no
  clue to it.
- A computer has no `resume` line, and uses up none of the kept results.
- A computer has to play anyone sensibly. A *plain* captain picks the best for each of her events, then
  all-rounders, and enters one animal in each event for the highest sum of marks. Of 200 games, a
  computer wins at least 120 against one, with 1.3 guesses right on average, and wins or shares at
  least 100 against three. It wins more than it loses against a *sly* captain, who drafts in the same
  way but fields her best lineup against a plain one.
- When one or two people leave at once, it wins at least 100 of 200 games against the plain captain who
  remains, and loses at most 40. It wins more than it loses against a sly one. With two gone, it enters
  all six events.

### Connections
- Before the start, a captain who is cut off gives up their seat, and a game goes with its last person.
- A game that has started keeps its name until it's over, even if it's paused with nobody connected.
- The lineup of a captain who leaves counts as it stands.
- After the results, a captain is in no game, so `quit` doesn't lose them.
- `resume` closes the seat's old connection, and a wrong code closes the new one. A captain who is
  already in a game is only refused, whatever the code.
- Nothing that a connection types counts once the server has said goodbye to it.
- A visitor who isn't in a game and has been silent for 15 minutes is disconnected, and so is anyone
  with over 64 KB of output waiting on the server. Silence during a game counts once it's over.

### Lines and names
- Input is plain ASCII, in lines of up to 1,024 bytes. Case doesn't matter, and any start of an
  animal's or event's name will do if it fits only one. A line that makes no sense doesn't close the
  connection, since people are typing.
- Names of games and captains are up to 16 letters and digits. A list of captains that's wider than 80
  columns goes on to another line.
