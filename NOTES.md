# Notes

## Open questions
SPEC.md is a brief, so these were decided here. The owner may want other answers.

- **What does a captain who times out get if nothing on their wish list is left?** The available
  animal with the highest speed + strength + swimming, and the first by name in a tie. That uses no
  secret, so it gives nothing away.
- **What does a feud do?** It only matters between teammates who enter the same event.
- **What is the "best" lineup?** The one that earns that captain the most points, which isn't always
  the one that takes the most from a rival.

## Rules that must always hold
1. No animal is drafted twice, and nobody picks out of turn.
2. An animal enters at most one event, and only for the captain who drafted it.
3. The best lineup that I'm shown is legal, and never scores less than the one I submitted. No other
   legal lineup would have scored more.
4. If I time out, I get the highest available animal on my own wish list.
5. Nobody is shown my events before the draft ends, my lineup before the judging, or my wish list
   ever.
6. A captain who goes silent or loses their connection can't stop the game for the others.
