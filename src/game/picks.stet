// The draft as the captains play it: turns, picks, wishes and timeouts.
part of game

fn Game.open_draft(edit self) {
  listed = @captains.map(captain => captain.listed_name())
  @tell_all(screens.draft_opening(listed))

  // The first person is briefed when their turn begins.
  @tell_each(@seats().map(seat => if @first_person() == seat { "" } else { @briefing(seat) }))
}

fn Game.first_person(self) -> Int? { @captains.find_where(captain => not captain.is_computer) }

fn Game.pick(edit self, seat: Seat, animal: Animal, now: MonotonicTime) fails Refusal {
  @record_pick(seat, animal, now)
  @continue_draft(now)
}

fn Game.record_pick(edit self, seat: Seat, animal: Animal, now: MonotonicTime) fails Refusal {
  claim succeeds == ((old @draft).picker() == seat and (old @draft).available.has(animal))
  claim if fails { identical(self, old self) }

  picker = @draft.picker() else fail refusal("The draft is over.")
  @draft.pick(seat, animal) catch reason {
    fail refusal(match reason {
      :not_your_turn => "It's {@captains[picker].name}'s turn."
      :not_available => "The {animal.name} isn't available. `animals` lists those that are."
    })
  }

  @end_pause(seat, now)
  @tell_all("{@captains[seat].name} picks the {screens.with_abilities(animal)}.\n")
}

fn Game.wish(edit self, seat: Seat, animals: [Animal]) fails Refusal {
  if @stage is not :drafting { fail refusal("The draft is over.") }
  @draft.set_wishes(seat, copy animals)
  @tell(seat, @wishes(seat) + screens.missing_wishes(animals, @draft.available))
}

fn Game.wishes(self, seat: Seat) -> Text {
  screens.wish_list(@draft.wishes_of(seat), @draft.available)
}

// Begins the next turn that has someone to take it, or else ends the draft.
fn Game.continue_draft(edit self, now: MonotonicTime) {
  claim @draft.turn >= old @draft.turn and @has_full_time(now)
  claim @can_go_on() and @has_drafted_only(old @draft, none)
  claim if (old @draft).picker() is some(seat) and @progress[seat].has_left {
    has_timed_out(old @draft, @draft, seat)
  }

  if @draft.picker() is some(picker) and @progress[picker].has_left {
    @time_out(picker, now)
  } else {
    @move_on(now)
  }
}

fn Game.time_out(edit self, seat: Seat, now: MonotonicTime) {
  claim @draft.turn > old @draft.turn and @has_full_time(now)

  @pick_for(seat)
  @move_on(now)
}

fn Game.move_on(edit self, now: MonotonicTime) {
  claim @has_full_time(now)
  claim @can_go_on() or (@draft.picker() is some(picker) and @progress[picker].has_left)

  if @draft.picker() is some(picker) { return @begin_turn(picker, now) }
  @reveal_program(now)
  @ask_for_lineups(now)
  @judge_if_ready()
}

fn Game.begin_turn(edit self, picker: Seat, now: MonotonicTime) {
  claim every seat in 0..@mail.size {
    before = (old @mail)[seat]
    @mail[seat]
      == if @captains[picker].is_computer {
        before
      } else if seat == picker {
        before + @briefing(seat) + @draft_prompt(seat, picker, now)
      } else {
        before + @draft_prompt(seat, picker, now)
      }
  }

  // A person's pick gets longer if it's the first, since there's a lot to read.
  is_first = @first_person() == @draft.turn
  @start_clock(if is_first { @pace.pick_time * 2 } else { @pace.pick_time }, now)

  // Nobody is asked to wait for a computer, whose pick comes at once.
  if @captains[picker].is_computer { return }
  @tell(picker, @briefing(picker))
  @tell_each(@seats().map(seat => @draft_prompt(seat, picker, now)))
}

// Picks for a captain, and then for any who are next and have left. The news is written from the
// teams alone, so it can't say whether an animal was on a wish list.
fn Game.pick_for(edit self, seat: Seat) {
  claim has_timed_out(old @draft, @draft, seat)
  claim @has_drafted_only(old @draft, seat)
  claim if @draft.picker() is some(picker) { not @progress[picker].has_left }
  claim every reader, before in old @mail {
    @mail[reader]
      == before
        + screens.given(@names(), picks_in_turns(@draft.teams, old @draft.turn, @draft.turn))
  }

  claim @given
    == old @given + animals_in(picks_in_turns(@draft.teams, old @draft.turn, @draft.turn))

  first_turn = @draft.turn
  _ = @draft.time_out(seat)
  while @draft.picker() is some(picker) and @progress[picker].has_left {
    // The later picks leave the first captain's animal where it is.
    invariant has_timed_out(old @draft, @draft, seat)

    _ = @draft.time_out(picker)
  }

  picks = picks_in_turns(@draft.teams, first_turn, @draft.turn)
  @given += animals_in(picks)
  @tell_all(screens.given(@names(), picks))
}

fn animals_in(picks: [(Seat, Animal)]) -> List<Animal> { picks.map(((_, animal)) => animal) }

// All that a captain needs to choose a pick, including the rivals' picks to draw conclusions from.
fn Game.briefing(self, seat: Seat) -> Text {
  "\nAvailable:\n{@animals()}The events that you know are on the program:\n"
    + screens.event_table(@program.known[seat])
    + screens.picks_so_far(@names(), @draft.teams, seat)
    + @wishes(seat)
}

pub fn Game.animals(self) -> Text { screens.animal_table(@draft.available, @draft.pool) }

fn Game.draft_prompt(self, seat: Seat, picker: Seat, now: MonotonicTime) -> Text {
  if seat != picker { return "Waiting for {@captains[picker].name} to pick.\n" }
  round = @draft.teams[seat].size + 1
  "Your turn, round {round} of {team_size}. You have {@time_left_text(now)} to `pick ANIMAL`.\n"
}

// Terms for the claims

// True if the captain's next animal after `before` is the one that a timeout should give them.
spec fn has_timed_out(before: Draft, after: Draft, seat: Seat) -> Bool {
  before.teams.get(seat) is some(team)
    and after.teams.get(seat)?.get(team.size) is some(animal)
    and before.is_timeout_pick(seat, animal)
}

// True if, of the captains who haven't left, `picker` has gained one animal and the rest none.
spec fn Game.has_drafted_only(self, before: Draft, picker: Seat?) -> Bool {
  before.captain_count == @draft.captain_count and every seat, own in @progress {
    own.has_left
      or @draft.teams[seat].size == before.teams[seat].size + if picker == seat { 1 } else { 0 }
  }
}
