# Notes

## Open questions
None.

## Rules that must always hold
1. No animal is drafted twice, and nobody picks out of turn.
2. An animal enters at most one event, and only for the captain who drafted it.
3. The best lineup that I'm shown is legal, and never scores less than the one I submitted. No other
   legal lineup would have scored more.
4. If I time out, I get the highest available animal on my own wish list.
5. Nobody is shown my events before the draft ends, my lineup before the judging, or my wish list
   ever.
6. A captain who goes silent or loses their connection can't stop the game for the others.
7. If I haven't left a game that has started, my `resume` line gives me my seat or my results, whatever
   the other captains or their connections do. The only exceptions are the limit on games with nobody
   connected, the limit on kept results, and the server stopping.
8. Short of that first limit, who is connected makes no difference to a game's picks, deadlines or
   results. It never ends a game in which someone is connected.
9. Games that nobody comes back to can't pile up without bound.

## Other rules that a player would notice
- A game has six animals for each captain and four to spare, drawn at random. The seats are shuffled.
- Every event is known to someone. Two captains share none, and with three or four, each pair shares
  exactly one. Who knew what is shown with the program.
- A feud matters only between teammates who enter the same event.
- The first pick of a game gets twice the time. A captain is warned when ten seconds are left, if the
  limit is longer than that. A move counts until the server announces that time is up.
- A pick that's too late counts for the next turn, if that turn is the same captain's, as it is where
  the order reverses. They get the timeout's animal and then the one they typed.
- With no wish left, a timeout gives the best all-rounder: the available animal with the highest
  speed + strength + swimming, and the first by name in a tie.
- A wish list can be set or replaced at any point in the draft. The others see that a captain timed
  out and what they got, but aren't told whether it was a wish. That animal is public even though it
  may give that one wish away, as it does if it isn't the best all-rounder.
- Entering an animal in a second event takes it out of the first. A submitted lineup is final, and
  one that isn't submitted in time counts as it stands, even if it's empty.
- The best lineup is the one that earns that captain the most points, which isn't always the one that
  takes the most from a rival. Of equally good lineups, the one that's suggested differs least from
  the one submitted. Captains with equal points share the win.
- The server is for people who trust each other, so it has no passwords and no limits on pace.
- Any captain in a game can start it, and nobody can join after that.
- A captain who is cut off keeps their seat and their clock. One who types `leave` or `quit` can't
  come back, and their turns time out at once. Before the start, either gives up the seat.
- A game that has started keeps its name until it's over, even with nobody connected. If all of its
  captains type `leave` or `quit`, it ends at once. One that hasn't started goes with its last captain.
- After the judging, `resume` shows a captain who hadn't left their results and best lineup. The latest
  4,000 captains' are kept, which is at least 1,000 games.
- `resume` closes the seat's old connection. A wrong code closes the new one. Nothing that a
  connection types counts once the server has said goodbye to it.
- Input is plain ASCII, in lines of up to 1,024 bytes. Case doesn't matter, and any start of an
  animal's or event's name will do if it fits only one. A line that makes no sense doesn't close the
  connection, since people are typing.
- Names of games and captains are up to 16 letters and digits. `games` lists at most 20.
- A visitor who isn't in a game and has been silent for 15 minutes is disconnected, and so is anyone
  with over 64 KB of output waiting on the server. Silence during a game counts once it's over.
