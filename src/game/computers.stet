// What a game shows a computer, which is only what a person in its seat would have been shown.
part of game

// Returns a computer whose turn it is, or that has yet to submit.
pub fn Game.awaited_computer(self) -> Seat? {
  claim if result is some(seat) { @waits_for(seat) and @captains[seat].is_computer }
  claim if result is none {
    every seat, captain in @captains { not (captain.is_computer and @waits_for(seat)) }
  }

  match @stage {
    :drafting => if @draft.picker() is some(picker) and @captains[picker].is_computer {
      picker
    } else {
      none
    }
    :lining_up => yet_to_submit(@progress).first_where(seat => @captains[seat].is_computer)
    :over => none
  }
}

// What the captain at `seat` has been shown of the draft. It never has the rest of the program.
pub fn Game.clues(self, seat: Seat) -> Clues {
  Clues {
    seat,
    known: @program.known[seat],
    pool: @draft.pool,
    available: @draft.available,
    teams: @draft.teams,
    given: @given,
  }
}

// Returns each seat's team and the program, with nobody entered, or none until they're revealed.
pub fn Game.blank_lineups(self) -> List<Lineup>? {
  claim if result is some(blanks) {
    blanks.size == @captains.size
      and every seat, blank in blanks { @has_team_and_events_of(seat, blank) }
  }

  if @stage is :drafting { none } else { empty_lineups(@draft.teams, @program.events) }
}

// Returns the seats of the captains who have left, which everyone has been told.
pub fn Game.leavers(self) -> List<Seat> { @seats().filter(seat => @progress[seat].has_left) }

// Terms for the claims

pub spec fn Game.has_team_and_events_of(self, seat: Seat, other: Lineup) -> Bool {
  @lineups.get(seat) is some(own) and own.team == other.team and own.events == other.events
}
