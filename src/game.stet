// One game, from the first pick to the results. It decides who is told what, and uses no ports.
import ./coach
import ./commands { Move, Refusal, refusal }
import ./draft { Draft, Seat, team_size }
import ./events { Event }
import ./judge
import ./lineup { Lineup }
import ./program { Program }
import ./screens
import ./zoo { Animal }

type Stage = drafting | lining_up | over

data Captain { name: Text, has_left: Bool = false, has_submitted: Bool = false, unsent: Text = "" }

pub type Game {
  captains: List<Captain>,
  draft: Draft,
  program: Program,
  stage: Stage = :drafting,
  lineups: List<Lineup> = [],  // for each seat, once the draft is over
}

// `names` is in the order of the seats.
pub fn Game.new(names: [Text], take draft: Draft, take program: Program) -> Game {
  require names.size == draft.captain_count, program.known.size == draft.captain_count

  var game = Game { captains: names.map(name => Captain { name }), draft, program }
  game.tell_all(screens.draft_opening(names))

  // The first captain is briefed when their turn begins.
  for seat in 1..names.size { game.tell(seat, game.briefing(seat)) }
  game.continue_draft()
  game
}

pub fn Game.is_over(self) -> Bool { @stage is :over }

// Returns what a captain has been told since the last call.
pub fn Game.take_mail(edit self, seat: Seat) -> Text { replace(edit @captains[seat].unsent, "") }

// A move that's refused changes nothing.
pub fn Game.play(edit self, seat: Seat, move: Move) fails Refusal {
  match move {
    :status => @tell(seat, @status(seat))
    :teams => @tell(seat, screens.teams(@names(), @draft.teams))
    :pick(animal) => @pick(seat, animal)
    :enter(event, animals) => @enter(seat, event, animals)
    :submit => @submit(seat)
  }
}

// The others don't have to wait for a captain who has left, whose turns time out at once, and whose
// lineup counts as it stands.
pub fn Game.leave(edit self, seat: Seat) {
  @captains[seat].has_left = true
  @tell_all("{@captains[seat].name} has left the game.\n")
  match @stage {
    :drafting => if @draft.picker() == seat { @continue_draft() }
    :lining_up => @judge_if_ready()
    :over => {}
  }
}

pub fn Game.animals(self) -> Text { screens.animal_table(@draft.available, @draft.pool) }

fn Game.status(self, seat: Seat) -> Text {
  if @draft.picker() is some(picker) { return @briefing(seat) + @draft_prompt(seat, picker) }
  screens.revealed_program(@names(), @program)
    + screens.ratings(@lineups[seat])
    + screens.lineup_table(@lineups[seat])
    + @lineup_prompt(seat)
}

// The draft

fn Game.pick(edit self, seat: Seat, animal: Animal) fails Refusal {
  picker = @draft.picker() else fail refusal("The draft is over.")
  @draft.pick(seat, animal) catch reason {
    fail refusal(match reason {
      :not_your_turn => "It's {@captains[picker].name}'s turn."
      :not_available => "The {animal.name} isn't available. `animals` lists those that are."
    })
  }

  @tell_all("{@captains[seat].name} picks the {screens.with_abilities(animal)}.\n")
  @continue_draft()
}

// Begins the next turn that has someone to take it, or else ends the draft.
fn Game.continue_draft(edit self) {
  while @draft.picker() is some(picker) {
    if not @captains[picker].has_left {
      @tell(picker, @briefing(picker))
      for seat in 0..@captains.size { @tell(seat, @draft_prompt(seat, picker)) }
      return
    }

    @pick_for(picker)
  }

  @reveal_program()
}

// The others aren't told whether the animal was on the wish list.
fn Game.pick_for(edit self, seat: Seat) {
  animal = @draft.time_out(seat)
  @tell_all("{@captains[seat].name} is given the {screens.with_abilities(animal)}.\n")
}

fn Game.briefing(self, seat: Seat) -> Text {
  "\nAvailable:\n{@animals()}"
    + "The events that you know are on the program:\n{screens.event_table(@program.known[seat])}"
    + screens.labeled("Your team:", @draft.teams[seat])
}

fn Game.draft_prompt(self, seat: Seat, picker: Seat) -> Text {
  if seat != picker { return "Waiting for {@captains[picker].name} to pick.\n" }
  "Your turn, round {@draft.teams[seat].size + 1} of {team_size}. Type `pick ANIMAL`.\n"
}

// The lineups

fn Game.reveal_program(edit self) {
  @stage = :lining_up
  @lineups = @draft.teams.map(team => Lineup(team, @program.events))
  @tell_all("\n== The teams ==\n{screens.teams(@names(), @draft.teams)}")
  @tell_all(screens.revealed_program(@names(), @program))
  for seat in 0..@captains.size {
    @tell(seat, screens.ratings(@lineups[seat]) + @lineup_prompt(seat))
  }

  @judge_if_ready()
}

fn Game.lineup_prompt(self, seat: Seat) -> Text {
  if @captains[seat].has_submitted { return "Waiting for {@awaited().join(", ")}.\n" }
  "Type `enter EVENT ANIMAL...` for each event that you want, and then `submit`.\n"
}

fn Game.enter(edit self, seat: Seat, event: Event, animals: [Animal]) fails Refusal {
  @check_lineup_is_open(seat)
  @lineups[seat].enter(event, animals) catch reason {
    fail refusal(match reason {
      :not_on_program => "{event.title} isn't on the program."
      :not_on_team(animal) => "The {animal.name} isn't on your team."
      :too_many => "{event.title} has only {event.places.with_noun("place", "places")}."
    })
  }

  @tell(seat, screens.lineup_table(@lineups[seat]))
}

fn Game.submit(edit self, seat: Seat) fails Refusal {
  @check_lineup_is_open(seat)
  @captains[seat].has_submitted = true
  @tell_all("{@captains[seat].name} has submitted a lineup.\n")
  if not @awaited().is_empty() { @tell(seat, @lineup_prompt(seat)) }
  @judge_if_ready()
}

// This comes before any other check, since "isn't on the program" would give a secret away.
fn Game.check_lineup_is_open(self, seat: Seat) fails Refusal {
  if @stage is not :lining_up { fail refusal("Lineups are chosen after the draft.") }
  if @captains[seat].has_submitted { fail refusal("You've already submitted your lineup.") }
}

// Returns the names of the captains who are still choosing their lineups.
fn Game.awaited(self) -> List<Text> {
  @captains
    .filter(captain => not (captain.has_submitted or captain.has_left))
    .map(captain => captain.name)
}

fn Game.judge_if_ready(edit self) {
  if @awaited().is_empty() { @judge_contests() }
}

fn Game.judge_contests(edit self) {
  @stage = :over
  @tell_all(screens.results(@names(), @lineups))
  for seat in 0..@captains.size {
    rivals = judge.rivals_of(@lineups, seat)
    @tell(seat, screens.advice(@lineups[seat], coach.best_lineup(@lineups[seat], rivals), rivals))
  }
}

// Mail

fn Game.names(self) -> List<Text> { @captains.map(captain => captain.name) }

fn Game.tell(edit self, seat: Seat, text: Str) { @captains[seat].unsent.add(text) }

fn Game.tell_all(edit self, text: Str) {
  for edit captain in @captains { captain.unsent.add(text) }
}
