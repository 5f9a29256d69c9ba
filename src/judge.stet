// Turns the captains' lineups into points.
import ./draft { Seat, team_size }
import ./events { Event }
import ./lineup { Lineup, Slot, Squad, members }
import ./program { program_size }
import ./zoo { Animal }

// Returns what one mark earns against one rival's. A captain who entered nobody has no mark.
pub fn points_against(mine: Int?, theirs: Int?) -> Int {
  claim 0 <= result <= 2

  my_mark = mine else return 0
  their_mark = theirs else return 2
  if my_mark > their_mark { 2 } else if my_mark == their_mark { 1 } else { 0 }
}

// Two captains share exactly two points in an event that either of them entered.
pub proof fn points_are_shared(one: Int?, other: Int?) {
  claim points_against(one, other) + points_against(other, one)
    == if one is none and other is none { 0 } else { 2 }
}

// Entering earns 2 for each rival who is beaten or entered nobody, and 1 for each tie.
spec fn points_for(mine: Int?, others: [Int?]) -> Int {
  my_mark = mine else return 0
  2 * others.count(other => other is none or (other is some(theirs) and theirs < my_mark))
    + others.count(other => other == my_mark)
}

proof fn points_add_up(mine: Int?, others: [Int?]) {
  claim others.sum(other => points_against(mine, other)) == points_for(mine, others)
}

// However many captains there are, a higher mark earns more points, and equal marks earn the same.
pub proof fn points_follow_marks(marks: [Int?], one: Seat, other: Seat) {
  require one < marks.size, other < marks.size

  spec my_points = points_for(marks[one], marks.without(one))
  spec their_points = points_for(marks[other], marks.without(other))
  claim if marks[one] is some(mine) and marks[other] is some(theirs) {
    (my_points > their_points) == (mine > theirs)
  }
}

pub fn mark(lineup: Lineup, slot: Slot) -> Int? { lineup.events[slot].mark(lineup.entrants(slot)) }

// Returns what `squad` of `team` would earn in the event at `slot`.
pub fn squad_points(
  team: [Animal],
  squad: Squad,
  event: Event,
  slot: Slot,
  rivals: [Lineup],
) -> Int {
  require team.size == team_size
  claim never panics
  claim 0 <= result <= 2 * rivals.size

  mine = event.mark(members(team, squad))
  rivals.sum(rival => points_against(mine, mark(rival, slot)))
}

pub fn event_points(lineup: Lineup, slot: Slot, rivals: [Lineup]) -> Int {
  claim result == points_for(mark(lineup, slot), rivals.map(rival => mark(rival, slot)))

  proof points_add_up(mark(lineup, slot), rivals.map(rival => mark(rival, slot)))
  squad_points(lineup.team, lineup.squads[slot], lineup.events[slot], slot, rivals)
}

pub fn total_points(lineup: Lineup, rivals: [Lineup]) -> Int {
  claim result == range_list(0, program_size).sum(slot => event_points(lineup, slot, rivals))

  var total = 0
  for slot in 0..program_size { total += event_points(lineup, slot, rivals) }
  total
}

// Returns every lineup but the one at `seat`.
pub fn rivals_of(lineups: [Lineup], seat: Int) -> List<Lineup> {
  require 0 <= seat < lineups.size
  claim result == lineups.without(seat)

  lineups[..seat] + lineups[seat + 1..]
}
