# Notes

## Rules that must always hold
1. No animal is drafted twice, and nobody picks out of turn.
2. An animal enters at most one event, and only for the captain who drafted it.
3. The best lineup that I'm shown is legal, and never scores less than the one I submitted. No other
   legal lineup would have scored more.
4. If I time out, I get the highest available animal on my own wish list.
5. Nobody is shown my events before the draft ends, my lineup before the judging, or my wish list
   ever.
6. A captain who goes silent or loses their connection can't stop the game for the others.
7. If I haven't left a game that has started, my `resume` line gives me my seat or my results, whatever
   the other captains or their connections do. The only exceptions are the limit on games with nobody
   connected, the limit on kept results, and the server stopping.
8. Short of that first limit, who is connected makes no difference to a game's picks, deadlines or
   results. It never ends a game in which someone is connected.
9. Games that nobody comes back to can't pile up without bound.
10. A computer never cheats. Its picks, guesses and lineup depend only on chance and on what a person
    in its seat would have been shown by then. They never depend on my wish list, my entries or, until
    the draft ends, my events, or on who is connected.
11. A computer never makes an illegal move, times out or keeps anyone waiting.
12. All of these rules hold with computers at the table too.
13. A pause uses up nobody's time and adds none: the clock goes on from exactly where it stopped.
14. `pause` and `unpause` change no team, wish list or lineup, and no other game's clock.
15. If I've submitted and don't type `leave`, my `resume` line gives me my seat or my results, with only
    rule 7's exceptions.
16. Of equally likely events, such as lifting and tug, a computer always guesses the first by name.

## Other rules that a player would notice
- A game has six animals for each captain and four to spare, drawn at random. The seats are shuffled.
- Every event is known to someone. Two captains share none, and with three or four, each pair shares
  exactly one. Who knew what is shown with the program.
- A feud matters only between teammates who enter the same event.
- The first turn that belongs to a person gets twice the time. A captain is warned when ten seconds
  are left, if the limit is longer than that. A move counts until the server announces that time is up.
- A pick that's too late counts for that captain's next turn if it has already begun, as it has where
  the order reverses or only computers pick in between. They get the timeout's animal and then the one
  they typed.
- A pause ends by itself, just as by `unpause`, once its captain has typed nothing for 5 minutes, if
  the game has another person who hasn't left, even one who is cut off or has submitted. Any line from
  their seat starts the 5 minutes again, even a blank or refused one, unless it's too long. So does a
  `resume` that gives them their seat, though it never brings back a pause that's over. A wrong code, a
  rival's `resume` and being cut off do nothing to a pause. A captain can pause any number of times.
- When that limit applies, the captain who pauses is next told "Your pause ends if you type nothing for
  5 minutes." Nobody else is. They aren't told if it lapses because the last other person leaves.
- With no other person left in the game, a pause has no limit. If its captain is cut off, the game
  keeps its name until they come back or the limit on games with nobody connected ends it.
- A warning is given once for each turn or for the lineups, however they're paused. A pause that comes
  after the deadline, but before the server has announced it, stops the clock at 0 seconds.
- With no wish left, a timeout gives the best all-rounder: the available animal with the highest
  speed + strength + swimming, and the first by name in a tie.
- A wish list can be set or replaced at any point in the draft. The others see that a captain timed
  out and what they got, but aren't told whether it was a wish. That animal is public even though it
  may give that one wish away, as it does if it isn't the best all-rounder.
- Entering an animal in a second event takes it out of the first. A submitted lineup is final, and
  one that isn't submitted in time counts as it stands, even if it's empty.
- The best lineup is the one that earns that captain the most points, which isn't always the one that
  takes the most from a rival. Of equally good lineups, the one that's suggested differs least from
  the one submitted. Captains with equal points share the win.
- The server is for people who trust each other, so it has no passwords and no limits on pace.
- Any person in a game can start it, and nobody can join after that. Until then, any of them can add a
  computer, under `join`'s rules for names and for a full game, or remove one, whoever added it.
- A computer is "Robo (computer)" in the list of captains, `games` and the draft's order, and just
  "Robo" elsewhere. Someone who's the only captain of a waiting game is told about `bot`.
- A computer picks as soon as its turn comes, and submits as soon as the draft ends. Each of its first
  three picks adds the most in a different one of its own events. Its last three prepare for the three
  events that it guesses at the time, from its rivals' picks.
- After who knew what, the program shows each computer's three guesses as the draft ended, in
  alphabetical order. None is an event that it was dealt. A timeout that gives a best all-rounder is no
  clue to it.
- Nobody is told to wait for a computer. A list of captains that's wider than 80 columns goes on to
  another line.
- A computer has to play anyone sensibly. A *plain* captain picks the best for each of her events, then
  all-rounders, and enters one animal in each event for the highest sum of marks. Of 200 games, a
  computer wins at least 120 against one, with 1.3 guesses right on average, and wins or shares at
  least 100 against three. It wins more than it loses against a *sly* captain, who drafts in the same
  way but fields her best lineup against a plain one.
- A computer's lineup allows for captains who left in the draft fielding nobody. Someone who is only cut
  off or timing out may still field a lineup. When one or two people leave at once, it wins at least
  100 of 200 games against the plain captain who remains, and loses at most 40. It wins more than it
  loses against a sly one. With two gone, it enters all six events.
- A captain who is cut off keeps their seat and their clock. One who leaves, by `leave` or `quit`,
  can't come back, and their turns time out at once. Before the start, either gives up the seat.
- From a captain's `submit` until the judging, their `quit` counts in every way as being cut off, and
  not as leaving. They're shown their `resume` line before the goodbye.
- A game that has started keeps its name until it's over, even with nobody connected. If all of its
  people leave, it ends at once. One that hasn't started goes with its last person.
- A computer doesn't count as connected, has no `resume` line, and uses up none of the kept results.
- After the judging, `resume` shows a captain who hadn't left their results and best lineup. The latest
  4,000 people's are kept, which is at least 1,000 games.
- `resume` closes the seat's old connection. A wrong code closes the new one. Nothing that a
  connection types counts once the server has said goodbye to it.
- Input is plain ASCII, in lines of up to 1,024 bytes. Case doesn't matter, and any start of an
  animal's or event's name will do if it fits only one. A line that makes no sense doesn't close the
  connection, since people are typing.
- Names of games and captains are up to 16 letters and digits. `games` lists at most 20.
- A visitor who isn't in a game and has been silent for 15 minutes is disconnected, and so is anyone
  with over 64 KB of output waiting on the server. Silence during a game counts once it's over.
