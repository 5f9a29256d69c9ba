// The rest of a game once the draft is over: the program, the entries and the judging.
part of game

fn Game.reveal_program(edit self, now: MonotonicTime) {
  require @draft.picker() is none
  claim @stage is :lining_up and @lineups == empty_lineups(@draft.teams, @program.events)

  @start_clock(@pace.lineup_time, now)
  @stage = :lining_up
  @lineups = empty_lineups(@draft.teams, @program.events)
  @tell_all("\n== The teams ==\n{screens.teams(@names(), @draft.teams)}")
  @tell_all(@revealed_program())
}

// The clues don't change once the draft is over, so these are the guesses as it ended.
fn Game.revealed_program(self) -> Text {
  screens.revealed_program(@names(), @program)
    + show_guesses(@captains, @seats().map(seat => @clues(seat)))
}

fn show_guesses(captains: [Captain], clues: [Clues]) -> Text {
  var text = ""
  for seat, captain in captains {
    if captain.is_computer {
      text.add(screens.guessed(captain.name, Odds(clues[seat]).guesses()))
    }
  }

  text
}

fn empty_lineups(teams: [List<Animal>], day: [Event]) -> List<Lineup> {
  proved require every team in teams { team.size == team_size and draft.has_no_repeats(team) }
  proved require day.size == program_size

  teams.map(team => Lineup(team, day.list()))
}

fn Game.ask_for_lineups(edit self, now: MonotonicTime) {
  claim every seat in 0..@lineups.size {
    @mail[seat] == (old @mail)[seat] + (screens.ratings(@lineups[seat]) + @lineup_prompt(seat, now))
  }

  @tell_each(@seats().map(seat => screens.ratings(@lineups[seat]) + @lineup_prompt(seat, now)))
}

fn Game.lineup_prompt(self, seat: Seat, now: MonotonicTime) -> Text {
  if @progress[seat].has_submitted {
    return "Waiting for {@awaited_seats().map(other => @captains[other].name).join(", ")}.\n"
  }

  "Type `enter EVENT ANIMAL...` for each event that you want, and then `submit`.\n"
    + "You have {@time_left_text(now)}, and after that your lineup counts as it stands.\n"
}

fn Game.enter(edit self, seat: Seat, event: Event, animals: [Animal]) fails Refusal {
  claim succeeds == (old self).may_enter(seat, event, animals)
  claim if fails { identical(self, old self) }
  claim every other, before in old @mail { other == seat or @mail[other] == before }
  claim if succeeds {
    @lineups == (old @lineups).with_item_at(seat, @lineups[seat])
      and is_entered((old @lineups)[seat], @lineups[seat], event, animals)
  }

  @check_lineup_is_open(seat)
  @lineups[seat].enter(event, animals) catch reason {
    fail refusal(match reason {
      :not_on_program => "{event.title} isn't on the program."
      :not_on_team(animal) => "The {animal.name} isn't on your team."
      :too_many => "{event.title} has only {event.places.with_noun("place", "places")}."
    })
  }

  @tell(seat, screens.lineup_table(@lineups[seat]))
}

fn Game.submit(edit self, seat: Seat, now: MonotonicTime) fails Refusal {
  claim succeeds == (old self).is_lineup_open(seat)
  claim if fails {
    identical(self, old self)
  } else {
    @progress[seat].has_submitted and ((old self).has_stray_pause() or @can_go_on())
  }

  claim every other, before in old @progress { other == seat or @progress[other] == before }
  claim carries_on(old @countdown, @countdown, now)
  claim if succeeds { @has_ended_only_pause_of(seat, old self) }

  @check_lineup_is_open(seat)
  @record_submission(seat, now)
  @judge_if_ready()
}

fn Game.record_submission(edit self, seat: Seat, now: MonotonicTime) {
  @end_pause(seat, now)
  @progress[seat].has_submitted = true
  @tell_all("{@captains[seat].name} has submitted a lineup.\n")
  if not @awaited_seats().is_empty() { @tell(seat, @lineup_prompt(seat, now)) }
}

// This comes before any other check, since "isn't on the program" would give a secret away.
fn Game.check_lineup_is_open(self, seat: Seat) fails Refusal {
  if @stage is not :lining_up { fail refusal("Lineups are chosen after the draft.") }
  if @progress[seat].has_submitted { fail refusal("You've already submitted your lineup.") }
}

fn Game.judge_if_ready(edit self) {
  claim if old @stage is not :drafting and not (old self).has_stray_pause() { @can_go_on() }

  if @awaited_seats().is_empty() { @judge_contests() }
}

fn Game.judge_contests(edit self) {
  require @stage is not :drafting
  claim @is_over() and @has_advised_everyone()
  claim every seat, before in old @mail {
    @mail[seat] == before + screens.results(@names(), @lineups) + advice_for(@lineups, seat)
  }

  @stage = :over
  @tell_all(screens.results(@names(), @lineups))
  @tell_each(@seats().map(seat => advice_for(@lineups, seat)))
}

fn advice_for(lineups: [Lineup], seat: Seat) -> Text {
  require seat < lineups.size

  // The advice is for the captain's own lineup, against exactly the others'.
  spec others = lineups.without(seat)
  claim result == screens.advice(lineups[seat], coach.best_lineup(lineups[seat], others), others)

  rivals = judge.rivals_of(lineups, seat)
  screens.advice(lineups[seat], coach.best_lineup(lineups[seat], rivals), rivals)
}

// Terms for the claims

spec fn Game.is_lineup_open(self, seat: Seat) -> Bool {
  @stage is :lining_up and @progress.get(seat) is some(own) and not own.has_submitted
}

spec fn Game.may_enter(self, seat: Seat, event: Event, animals: [Animal]) -> Bool {
  @is_lineup_open(seat) and is_fair_entry(@lineups[seat], event, animals)
}

spec fn Game.has_advised_everyone(self) -> Bool {
  opaque
  every seat in 0..@lineups.size { @mail[seat].ends_with(advice_for(@lineups, seat)) }
}

// An animal that's in an event is in no other, and is there for only one captain.
pub proof fn enters_once(
  game: Game,
  animal: Animal,
  seat: Seat,
  slot: Slot,
  other_seat: Seat,
  other_slot: Slot,
) {
  require seat < game.lineups.size, other_seat < game.lineups.size
  require game.lineups[seat].entrants(slot).has(animal)
  claim game.draft.teams[seat].has(animal)
  claim if game.lineups[other_seat].entrants(other_slot).has(animal) {
    other_seat == seat and other_slot == slot
  }

  lineup.enters_at_most_one_event(game.lineups[seat], animal, slot, other_slot)
}
