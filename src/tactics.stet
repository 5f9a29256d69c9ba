// Chooses a lineup without seeing the rivals'.
//
// Whatever a captain fields, some lineup does well against it. So this rehearses the day a few
// times. It opens with plain lineups, which put one animal in each event. In each later rehearsal,
// everyone fields what would have earned the most against all that their rivals have tried. The
// choice is what this captain fields when the rehearsals stop, which is at a random point, so that
// it's hard to foresee. A captain who left in the draft fields nobody in any of them.
//
// There are two openings. With everyone still there, each captain fields one plain lineup. Once
// someone has left, the sure points leave little reason to put two animals in an event, so a game
// turns on which of their equally good plain lineups a rival fields. Several are then drawn.
import random
import ./coach { squad_count }
import ./draft { Seat }
import ./judge
import ./lineup { Lineup, members, squad_size }
import ./program { program_size }

// With more rehearsals a computer is harder to outguess, and takes less from a plain captain.
const min_rehearsals = 7
const max_rehearsals = 14

// Many people do field a plain lineup, so the one in the usual opening counts as this many
// rehearsals.
const plain_weight = 6

// The opening after someone has left has this many rehearsals, and each counts once.
const plain_draws = 18

// A point outweighs any sum of marks, so that marks only break ties.
const point_worth = 1000

// Where chance breaks the ties between plain lineups, it adds fractions of a mark in this many
// steps.
const steps_per_mark = 1000

// What each of a team's squads would be marked in each event. One that's empty or too large has no
// mark.
type Marks = List<List<Int?>>

// How much a captain wants each of their squads in each event. Only the order of sums matters.
type Worth = List<List<Int>>

// `blanks`, `marks` and `worths` have an entry for each seat.
type Rehearsals { blanks: [Lineup], leavers: [Seat], marks: List<Marks>, worths: List<Worth> }

// `blanks` has each seat's team, with nobody entered, and `leavers` left in the draft.
pub fn choose_lineup(
  blanks: [Lineup],
  leavers: [Seat],
  seat: Seat,
  edit rng: random.Rng,
) -> Lineup {
  claim result.team == blanks[seat].team and result.events == blanks[seat].events

  marks = blanks.map(blank => marks_of(blank))
  worths = marks.map(own => worth_by_marks(own))
  var rehearsals = Rehearsals { blanks, leavers, marks, worths }
  if leavers.is_empty() { rehearsals.open_as_usual() } else { rehearsals.open_with_draws(edit rng) }

  // Either opening counts as the first rehearsal.
  for _ in 1..rng.between(min_rehearsals, max_rehearsals) { rehearsals.answer_rivals() }
  coach.lineup_worth_most(blanks[seat], rehearsals.worths[seat])
}

fn Rehearsals.open_as_usual(edit self) {
  fielded = @field(seat => plain_lineup(@blanks[seat], worth_by_marks(@marks[seat])))
  @record(fielded, plain_weight)
}

fn Rehearsals.open_with_draws(edit self, edit rng: random.Rng) {
  for _ in 0..plain_draws {
    fielded =
      @field(seat => plain_lineup(@blanks[seat], worth_with_ties_broken(@marks[seat], edit rng)))
    @record(fielded, 1)
  }
}

fn Rehearsals.answer_rivals(edit self) {
  fielded = @field(seat => coach.lineup_worth_most(@blanks[seat], @worths[seat]))
  @record(fielded, 1)
}

// Returns each seat's lineup for one rehearsal, in which a leaver's stays blank.
fn Rehearsals.field(self, lineup_for: fn(Seat) -> Lineup) -> List<Lineup> {
  List.filled_by(@blanks.size, seat => {
    if @leavers.has(Seat(seat)) { @blanks[seat] } else { lineup_for(seat) }
  })
}

// Has each captain learn from what their rivals fielded, as if it had happened `weight` times.
fn Rehearsals.record(edit self, fielded: [Lineup], weight: Int) {
  for seat, edit worth in @worths {
    for rival in judge.rivals_of(fielded, seat) {
      add_points(edit worth, @marks[seat], rival, weight)
    }
  }
}

// Adds what each squad would earn against `rival` to its worth.
fn add_points(edit worth: Worth, marks: Marks, rival: Lineup, weight: Int) {
  for slot, edit row in worth {
    theirs = judge.mark(rival, slot)
    for squad, mine in marks[slot] {
      row[squad] += weight * point_worth * judge.points_against(mine, theirs)
    }
  }
}

fn marks_of(blank: Lineup) -> Marks {
  blank.events.map(event => List.filled_by(squad_count, squad => {
    if squad_size(u8(squad)) > event.places { return none }
    event.mark(members(blank.team, u8(squad)))
  }))
}

fn worth_by_marks(marks: Marks) -> Worth { marks.map(row => row.map(mark => mark else 0)) }

// Chance adds less than one mark over the whole program, so it only orders sums that were equal.
fn worth_with_ties_broken(marks: Marks, edit rng: random.Rng) -> Worth {
  marks.map(row => row.map(mark => {
    exact = mark else return 0
    exact * steps_per_mark + rng.below(steps_per_mark / program_size)
  }))
}

// Puts one animal in each event, for the highest total in `worth`.
fn plain_lineup(blank: Lineup, take worth: Worth) -> Lineup {
  for edit row in worth {
    for squad, edit value in row {
      if squad_size(u8(squad)) != 1 { value = 0 }
    }
  }

  coach.lineup_worth_most(blank, worth)
}
