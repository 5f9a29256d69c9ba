// Chooses a lineup without seeing the rivals'.
//
// Whatever a captain fields, some lineup does well against it. So this rehearses the day a few
// times. Everyone starts by putting one animal in each event, and in each later rehearsal fields
// what would have earned the most against all that their rivals have tried. The choice is what this
// captain fields when the rehearsals stop, which is at a random point, so that it's hard to
// foresee.
import random
import ./coach { squad_count }
import ./draft { Seat }
import ./judge
import ./lineup { Lineup, members, squad_size }
import ./program { program_size }

// With more rehearsals a computer is harder to outguess, and takes less from a plain captain.
const min_rehearsals = 7
const max_rehearsals = 14

// Many people do put one animal in each event, so that counts as this many rehearsals.
const plain_weight = 6

// Sure points from a leaver leave little reason to put two animals in an event, so a game turns on
// which of their equally good plain lineups a rival fields. This many are then drawn and rehearsed.
const plain_draws = 18

// A point outweighs any sum of marks, so that marks only break ties.
const point_worth = 1000

// What each of a team's squads would be marked in each event.
type Marks = List<List<Int?>>

// `blanks` has each seat's team, with nobody entered. `leavers` left in the draft, and so field
// nobody.
pub fn choose_lineup(
  blanks: [Lineup],
  leavers: [Seat],
  seat: Seat,
  edit rng: random.Rng,
) -> Lineup {
  claim result.team == blanks[seat].team and result.events == blanks[seat].events

  marks = blanks.map(blank => marks_of(blank))
  var worths = marks.map(own => own.map(row => row.map(mark => mark else 0)))
  if leavers.is_empty() {
    plain = List.filled_by(blanks.size, at => plain_lineup(blanks[at], marks[at]))
    rehearse(edit worths, marks, plain, plain_weight)
  } else {
    for _ in 0..plain_draws {
      plain =
        field(blanks, leavers, at => plain_lineup(blanks[at], break_ties(marks[at], edit rng)))
      rehearse(edit worths, marks, plain, 1)
    }
  }

  for _ in 1..rng.between(min_rehearsals, max_rehearsals) {
    fielded = field(blanks, leavers, at => coach.lineup_worth_most(blanks[at], worths[at]))
    rehearse(edit worths, marks, fielded, 1)
  }

  coach.lineup_worth_most(blanks[seat], worths[seat])
}

// Returns each seat's lineup for one rehearsal.
fn field(blanks: [Lineup], leavers: [Seat], lineup_for: fn(Seat) -> Lineup) -> List<Lineup> {
  List.filled_by(blanks.size, at => if leavers.has(Seat(at)) { blanks[at] } else { lineup_for(at) })
}

fn rehearse(edit worths: List<List<List<Int>>>, marks: [Marks], fielded: [Lineup], weight: Int) {
  for at, edit worth in worths {
    for rival in judge.rivals_of(fielded, at) { add_points(edit worth, marks[at], rival, weight) }
  }
}

// A squad that's too large has no mark.
fn marks_of(blank: Lineup) -> Marks {
  blank.events.map(event => List.filled_by(squad_count, squad => {
    if squad_size(u8(squad)) > event.places { return none }
    event.mark(members(blank.team, u8(squad)))
  }))
}

// Puts one animal in each event, for the highest sum of marks.
fn plain_lineup(blank: Lineup, marks: Marks) -> Lineup {
  worth = marks.map(row => List.filled_by(squad_count, squad => {
    if squad_size(u8(squad)) == 1 { row[squad] else panic("every event has a place") } else { 0 }
  }))

  coach.lineup_worth_most(blank, worth)
}

// Scales the marks up, and adds too little at random to change the order of any unequal sums.
fn break_ties(marks: Marks, edit rng: random.Rng) -> Marks {
  marks.map(
    row => row.map(mark => mark.map(exact => 1000 * exact + rng.below(1000 / program_size)))
  )
}

// Adds what each squad would earn against `rival` to its worth.
fn add_points(edit worth: List<List<Int>>, marks: Marks, rival: Lineup, weight: Int) {
  for slot, edit row in worth {
    theirs = judge.mark(rival, slot)
    for squad, mine in marks[slot] {
      row[squad] += weight * point_worth * judge.points_against(mine, theirs)
    }
  }
}
