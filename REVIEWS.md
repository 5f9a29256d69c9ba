# Reviews

## 2027-01-08, at 3577e97
**No bug was found.** All of this was tried on the built server:
- 600 random games, 30 at a time, with two to four captains, computers, pauses, resumes, departures
  and 865 timeouts. The turns, timeouts, marks, points, winners and best lineups all agreed with a
  separate model, which took only the `animals` and `events` tables from the server.
- Pauses in real time, for 15 minutes: with the captain silent, typing, cut off and back, alone with a
  computer, and left by their rival, in the draft and the lineups. A pause after the warning. 300
  games in which three captains paused, unpaused and submitted at once.
- Lines of 1,023 to 100,000 bytes with either ending, a CRLF split at the limit, telnet's opening
  bytes, accents, capitals, words that look like HTTP, a half-closed connection, and clocks from 1
  second to 100,000 days.
- 1,000 abandoned games with three computers each, all timing out together (no reply took over 40
  ms), 4,010 people's results, 5,000 waiting games, 1,001 abandoned paused games, and a restart.

### For the owner to decide
These are known gaps that could hurt a player. Each did what NOTES.md or README.md says.
1. **A pause can run out while its captain is still away.** Bob paused on his first turn against Ann,
   and typed nothing. The pause ended at 300 seconds, and he lost his pick at 420. In the lineups, Ann
   was judged with an empty one in the same way. The ticket gives a pause no end, and only `help` and
   README.md tell a player of this one. It's the open question in NOTES.md.
2. **Coming back by `resume` doesn't restart those five minutes.** Bob paused, was cut off, and resumed
   at 290 seconds. His screen ended "Bob has paused the clock.", and 10 seconds later the pause was
   over. NOTES.md says so, but README.md said that any line restarts them.
3. **A late pick uses up the next turn.** Ann, against Robo, typed `pick zebra` just after she ran out
   of time. She got the timeout's kangaroo, and the zebra as her second round's pick, which she typed
   before she could see that round. With only computers as rivals, her next turn always begins at once.
4. **A rival can hold a game up, or knock a slow reader off.** A blank line renewed a pause, so it can
   last for good, and the others can only leave. Sending `pause` and `unpause` 150,000 times, in under 2
   seconds, disconnected a rival who wasn't reading. They could resume. README.md names this for
   `resume` and `join`, and says that players have to trust each other.
5. **A paused practice game can be lost without notice.** Ann paused against a computer and was cut
   off. After 1,000 more games were abandoned, her code was refused. A restart does the same. Paused
   games with one person never end by themselves, so they can reach that limit over time.

### What README.md calls proved
Two sentences about computers said more than their claims. In a scratch copy, the claims of
src/autoplay.stet were still proved with a computer that pauses before each pick, and with one that
plays a pick made from another seat's events in place of the one that it chose. The committed code
does neither.
