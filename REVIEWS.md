# Reviews

## 2027-01-08, at 3577e97
**No bug was found.** All of this was tried on the built server:
- 600 random games, 30 at a time, with two to four captains, computers, pauses, resumes, departures
  and 865 timeouts. The turns, timeouts, marks, points, winners and best lineups all agreed with a
  separate model, which took only the `animals` and `events` tables from the server.
- Pauses in real time, for 15 minutes: with the captain silent, typing, cut off and back, alone with a
  computer, and left by their rival, in the draft and the lineups. A pause after the warning. 300
  games in which three captains paused, unpaused and submitted at once.
- Lines of 1,023 to 100,000 bytes with either ending, a CRLF split at the limit, telnet's opening
  bytes, accents, capitals, words that look like HTTP, a half-closed connection, and clocks from 1
  second to 100,000 days.
- 1,000 abandoned games with three computers each, all timing out together (no reply took over 40
  ms), 4,010 people's results, 5,000 waiting games, 1,001 abandoned paused games, and a restart.

### For the owner to decide
These are known gaps that could hurt a player. Each did what NOTES.md or README.md says.
1. **A pause can run out while its captain is still away.** Bob paused on his first turn against Ann,
   and typed nothing. The pause ended at 300 seconds, and he lost his pick at 420. In the lineups, Ann
   was judged with an empty one in the same way. The ticket gives a pause no end, and only `help` and
   README.md tell a player of this one. It's the open question in NOTES.md.
2. **Coming back by `resume` doesn't restart those five minutes.** Bob paused, was cut off, and resumed
   at 290 seconds. His screen ended "Bob has paused the clock.", and 10 seconds later the pause was
   over. NOTES.md says so, but README.md said that any line restarts them.
3. **A late pick uses up the next turn.** Ann, against Robo, typed `pick zebra` just after she ran out
   of time. She got the timeout's kangaroo, and the zebra as her second round's pick, which she typed
   before she could see that round. With only computers as rivals, her next turn always begins at once.
4. **A rival can hold a game up, or knock a slow reader off.** A blank line renewed a pause, so it can
   last for good, and the others can only leave. Sending `pause` and `unpause` 150,000 times, in under 2
   seconds, disconnected a rival who wasn't reading. They could resume. README.md names this for
   `resume` and `join`, and says that players have to trust each other.
5. **A paused practice game can be lost without notice.** Ann paused against a computer and was cut
   off. After 1,000 more games were abandoned, her code was refused. A restart does the same. Paused
   games with one person never end by themselves, so they can reach that limit over time.

### What README.md calls proved
Two sentences about computers said more than their claims. In a scratch copy, the claims of
src/autoplay.stet were still proved with a computer that pauses before each pick, and with one that
plays a pick made from another seat's events in place of the one that it chose. The committed code
does neither.

## 2027-01-08, a second review, at cb93abb
**Two bugs were found, both in how a computer plays.** Neither touches the judging, the advice or the
secrets. This review looked where the first didn't, on the built server:
- 36,000 games against one to three computers, drafting in five ways, with 16-letter names. It checked
  the computers' picks, guesses and benches, that the deal is even, and that lines fit 80 columns.
  Another 3,000 games had none, one or two people leave.
- 17 minutes of real silence from visitors and captains, some with a line half typed.
- A full server, reset connections, a reader stalled for 70 seconds, floods of `status`, a server frozen
  for 12 seconds, SIGTERM in a game, bad options, and an old code once its game's name was used again.
- 1,000 abandoned games and 4,001 results together. Each code but the oldest result's gave back its
  seat or its results. That fits in `STET_MEMORY=32M`, though not in 16M.

### Bugs
1. **Once other people leave, a computer gives away sure points, and a plain captain can beat it.**
   - Input: Ann, Bob and Cat join, add `bot Robo` and start. Bob and Cat type `leave` at once. Ann
     plays as the *plain* captain of NOTES.md. The deal is random, so repeat this many times.
   - Right answer: Robo should still usually beat her. NOTES.md says that it "has to play anyone
     sensibly". It gives no number for this table, but asks for 60% wins against one plain captain, and
     50% won or shared against three. Everyone was told that Bob and Cat left in the draft, so their
     lineups are known to be empty, and any entry in any event is sure of 4 points.
   - What it did: Robo left one to three events empty in 956 of 1,000 games, and Ann won most of them.
     In one, it put two animals in each of canal and relay and none in lifting or tug, and lost 23 to
     29. It did far worse than a plain lineup of its own team would have:

     | People who left | Robo won | Tied | Ann won | Robo's wins with a plain lineup |
     |-|-|-|-|-|
     | none (just Ann and Robo) | 856 | 117 | 27 | 583 |
     | Bob | 392 | 351 | 257 | 528 |
     | Bob and Cat | 215 | 214 | 571 | 561 |
2. **Of two equally likely events, a computer sometimes guesses the later by name.** This is slight,
   and came up 3 times in about 36,000 games.
   - Input: a person has the first seat, and picks elephant, gazelle, hare, rhino, hyena and zebra. The
     computer knows dawdle, egg and polo, and picks bear, penguin, meerkat, ostrich, giraffe and
     dolphin. The spare animals are capybara, flamingo, mouse and otter, and nobody times out.
   - Right answer: "guessed: lifting, relay, sprint". NOTES.md says "Of equally likely events, such as
     lifting and tug, it guesses the first by name."
   - What it did: "guessed: relay, sprint, tug". A scratch test that gave these `Clues` to `Odds` got
     the same. Another game had sprint in place of relay.

### For the owner to decide
These add to the first review's five. Each did what NOTES.md or README.md says.

6. **`quit` after `submit` forfeits the results, without warning.** Ann submitted and typed `quit`
   while Bob was still choosing. She was told only "Goodbye!", and after the judging her code was
   refused. Closing the connection instead would have kept her results.
7. **The `resume` line is shown only once.** Neither `status` nor the screen after `resume` repeats
   it, so closing the terminal can lose it. Joining again under the same name got only "That game has
   already started."
8. **A full server turns away a captain who's resuming.** With few files allowed, 80 connections filled
   it, and Ann's `resume` got "The zoo is full." while her clock ran. README.md names idle captains as
   the risk, but visitors who had typed one line were enough.
9. **Someone in the wrong game can spoil it.** Eve joined Ann's waiting game, started it and left. Bob
   could no longer join, and the name stays taken until Ann leaves or finishes.
10. **A quiet captain is invited to play again and disconnected at once.** After a game in which they
    had been silent for over 15 minutes, the results ended "to play again, or `quit`." and then "You've
    been quiet for a long time. Goodbye!"
