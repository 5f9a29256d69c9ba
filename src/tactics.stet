// Chooses a lineup without seeing the rivals'.
//
// Whatever a captain fields, some lineup does well against it. So this rehearses the day a few
// times. Everyone starts by putting one animal in each event, and in each later rehearsal fields
// what would have earned the most against all that their rivals have tried. The choice is what this
// captain fields when the rehearsals stop, which is at a random point, so that it's hard to
// foresee.
import random
import ./coach { squad_count }
import ./draft { Seat }
import ./judge
import ./lineup { Lineup, members, squad_size }

// With more rehearsals a computer is harder to outguess, and takes less from a plain captain.
const min_rehearsals = 7
const max_rehearsals = 14

// Many people do put one animal in each event, so that counts as this many rehearsals.
const plain_weight = 6

// A point outweighs any sum of marks, so that marks only break ties.
const point_worth = 1000

// What each of a team's squads would be marked in each event.
type Marks = List<List<Int?>>

// `blanks` has each seat's team, with nobody entered.
pub fn choose_lineup(blanks: [Lineup], seat: Seat, edit rng: random.Rng) -> Lineup {
  claim result.team == blanks[seat].team and result.events == blanks[seat].events

  marks = blanks.map(blank => marks_of(blank))
  var worths = marks.map(own => own.map(row => row.map(mark => mark else 0)))
  var fielded = List.filled_by(blanks.size, at => plain_lineup(blanks[at], marks[at]))
  for rehearsal in 0..rng.between(min_rehearsals, max_rehearsals) {
    if rehearsal > 0 {
      fielded = List.filled_by(blanks.size, at => coach.lineup_worth_most(blanks[at], worths[at]))
    }

    for at, edit worth in worths {
      for rival in judge.rivals_of(fielded, at) {
        add_points(edit worth, marks[at], rival, if rehearsal == 0 { plain_weight } else { 1 })
      }
    }
  }

  coach.lineup_worth_most(blanks[seat], worths[seat])
}

// A squad that's too large has no mark.
fn marks_of(blank: Lineup) -> Marks {
  blank.events.map(event => List.filled_by(squad_count, squad => {
    if squad_size(u8(squad)) > event.places { return none }
    event.mark(members(blank.team, u8(squad)))
  }))
}

// Puts one animal in each event, for the highest sum of marks.
fn plain_lineup(blank: Lineup, marks: Marks) -> Lineup {
  worth = marks.map(row => List.filled_by(squad_count, squad => {
    if squad_size(u8(squad)) == 1 { row[squad] else panic("every event has a place") } else { 0 }
  }))

  coach.lineup_worth_most(blank, worth)
}

// Adds what each squad would earn against `rival` to its worth.
fn add_points(edit worth: List<List<Int>>, marks: Marks, rival: Lineup, weight: Int) {
  for slot, edit row in worth {
    theirs = judge.mark(rival, slot)
    for squad, mine in marks[slot] {
      row[squad] += weight * point_worth * judge.points_against(mine, theirs)
    }
  }
}
