// One game, from the first pick to the results. It decides who is told what, and uses no ports.
part secrecy, secrecy_lemmas

import ./coach
import ./commands { Move, Refusal, refusal }
import ./draft { Draft, Seat, picks_in_turns, team_size }
import ./events { Event }
import ./guess { Clues, Odds }
import ./judge
import ./lineup { Lineup, Slot, is_entered, is_fair_entry }
import ./program { Program, program_size }
import ./screens
import ./zoo { Animal }

const warning_time = 10s
const max_silence = 5m  // from a captain whose pause holds up another person

pub type TimeLimit = Duration where it >= 1s

// How long a captain has for each pick, and for their lineup.
pub data Pace { pick_time: TimeLimit, lineup_time: TimeLimit }

type Stage = drafting | lining_up | over

// The clock for this pick, or for the lineups.
type Countdown = running(deadline: MonotonicTime) | paused(Pause)

// `heard_at` is when its captain last typed a line.
data Pause { seat: Seat, time_left: Duration, heard_at: MonotonicTime }

// This is negative once the deadline has passed.
fn Countdown.time_left(self, now: MonotonicTime) -> Duration {
  match self {
    :running(deadline) => deadline - now
    :paused(pause) => pause.time_left
  }
}

fn Countdown.pauser(self) -> Seat? {
  if self is :paused(pause) { pause.seat } else { none }
}

data Captain { name: Text, is_computer: Bool, has_left: Bool = false, has_submitted: Bool = false }

pub type Game {
  captains: List<Captain>,
  mail: List<Text>,  // what each seat has been told, and has yet to be sent
  draft: Draft,
  program: Program,
  pace: Pace,
  countdown: Countdown,
  needs_warning: Bool = false,
  stage: Stage = :drafting,
  given: List<Animal> = [],    // the animals that came from timeouts
  lineups: List<Lineup> = [],  // for each seat, once the draft is over
}
  claim @captains.size == @draft.captain_count and @program.known.size == @draft.captain_count
  claim @mail.size == @captains.size
  claim @lineups.is_empty() == (@stage is :drafting)

  // A wish list changes only when a captain types one, and a lineup only when they enter an event.
  claim every method except [play, wish] { @draft.has_wishes_of(old @draft) }
  claim every method except [play, enter, continue_draft, time_out, move_on, reveal_program] {
    if old @stage is not :drafting { @lineups == old @lineups }
  }

  // Nothing but their own move or departure marks a captain as having submitted or left.
  claim every pub method except [play, leave] { @captains == old @captains }
  claim every method { @pace == old @pace }

  // A submitted lineup is never opened again.
  claim every method {
    every seat, before in old @captains {
      if before.has_submitted { @captains[seat].has_submitted }
    }
  }

  // A captain keeps every animal that they've drafted.
  claim every method {
    every seat, team in old @draft.teams { team.is_prefix_of(@draft.teams[seat]) }
  }

  // The game never waits for a captain who has left, or for nobody, and it's only ever paused by a
  // captain that it waits for.
  claim every pub method {
    if (old self).can_go_on() { @can_go_on() }
  }

  // The lineups aren't judged until everyone has submitted or left, or their time is up.
  claim every method except [tick, judge_contests] {
    if @is_over() and not (old self).is_over() { are_all_done(@captains) }
  }

  // However the game ends, the last thing that each captain is told is their own advice.
  claim every method {
    if @is_over() and not (old self).is_over() { @has_advised_everyone() }
  }

  // Each captain fields the team that they drafted, in the day's events.
  claim @lineups.is_empty() or (@draft.picker() is none and @lineups.size == @draft.captain_count)
  claim every seat, own in @lineups {
    own.team == @draft.teams[seat] and own.events == @program.events
  }

spec fn Game.can_go_on(self) -> Bool {
  if @has_stray_pause() { return false }
  match @stage {
    :drafting => @draft.picker() is some(picker) and not @captains[picker].has_left
    :lining_up => not are_all_done(@captains)
    :over => true
  }
}

spec fn are_all_done(captains: [Captain]) -> Bool {
  every captain in captains { captain.has_submitted or captain.has_left }
}

// `names` is in the order of the seats. A computer makes its moves by `play`, as a person does.
pub fn Game.new(
  names: [Text],
  take draft: Draft,
  take program: Program,
  pace: Pace,
  now: MonotonicTime,
  computers: [Int] = [],
) -> Game {
  require names.size == draft.captain_count, program.known.size == draft.captain_count
  claim result.draft.has_wishes_of(draft) and result.can_go_on()
  claim every captain in result.captains { not (captain.has_left or captain.has_submitted) }
  claim result.pace == pace and result.draft.turn == draft.turn
  claim every seat, captain in result.captains { captain.is_computer == computers.has(seat) }
  claim result.has_full_time(now)

  var game = Game {
    captains: seat_captains(names, computers),
    mail: List.filled(names.size, Text()),
    draft,
    program,
    pace,
    countdown: :running(now),
  }

  game.open_draft()
  game.continue_draft(now)
  game
}

fn seat_captains(names: [Text], computers: [Int]) -> List<Captain> {
  List.filled_by(names.size, seat => Captain {
    name: names[seat],
    is_computer: computers.has(seat),
  })
}

pub fn Game.is_over(self) -> Bool { @stage is :over }

pub fn Game.has_submitted(self, seat: Seat) -> Bool { @captains[seat].has_submitted }

// Returns what a captain has been told since the last call.
pub fn Game.take_mail(edit self, seat: Seat) -> Text {
  // The other claims are about what's in the mail, and this is how it leaves the game.
  claim result == (old @mail)[seat]
  claim identical(self, Game { ..old self, mail: (old @mail).with_item_at(seat, "") })

  replace(edit @mail[seat], "")
}

pub fn Game.play(edit self, seat: Seat, move: Move, now: MonotonicTime) fails Refusal {
  require seat < @captains.size
  claim if fails { identical(self, old self) }

  // A captain can take any available animal on their turn, and gets the one that they asked for.
  claim if move is :pick(animal) {
    succeeds == ((old @draft).picker() == seat and (old @draft).available.has(animal))
      and if succeeds {
        @draft.teams[seat].get((old @draft).teams[seat].size) == animal
      }
  }

  claim @has_drafted_only(old @draft, if succeeds and move is :pick(_) { seat } else { none })

  // Each captain's wish list is the last that they gave during the draft, in their order.
  claim if move is :wish(_) { succeeds == (old @stage is :drafting) }
  claim every owner in 0..@captains.size {
    if succeeds and owner == seat and move is :wish(animals) {
      @draft.wishes_of(owner) == animals
    } else {
      @draft.wishes_of(owner) == (old @draft).wishes_of(owner)
    }
  }

  // Until they submit, a captain's every fair entry is made, and no other move changes a lineup.
  claim if move is :enter(event, animals) { succeeds == (old self).may_enter(seat, event, animals) }

  claim every owner, before in old @lineups {
    if succeeds and owner == seat and move is :enter(event, animals) {
      is_entered(before, @lineups[owner], event, animals)
    } else {
      @lineups[owner] == before
    }
  }

  claim if move is :submit {
    succeeds == (old self).is_lineup_open(seat) and not @is_lineup_open(seat)
  }

  // A captain that the game waits for can stop a running clock, and no other can start it again.
  claim if move is :pause and (old self).can_go_on() {
    succeeds == ((old self).waits_for(seat) and (old self).pauser() is none)
  }

  claim if move is :unpause { succeeds == ((old self).pauser() == seat) }
  claim if succeeds and (old self).can_go_on() {
    match move {
      :pause => @pauser() == seat
      :unpause | :pick(_) | :submit => @has_ended_only_pause_of(seat, old self)
      else => @countdown == old @countdown
    }
  }

  // A captain is told of the limit just when silence would end their pause, and nobody else is.
  claim if succeeds and move is :pause {
    every reader, before in old @mail {
      announced = before + "{@captains[seat].name} pauses the clock.\n"
      @mail[reader]
        == if reader == seat and @is_held_up_in_silence(now + 5m) {
          announced + "Your pause ends if you type nothing for 5 minutes.\n"
        } else {
          announced
        }
    }
  }

  claim move is :pause or @has_no_new_pause(old self)
  claim if move is (:pause | :unpause) {
    identical(self, Game { ..old self, countdown: @countdown, mail: @mail })
  }

  // Nobody submits for another captain, and only a pick resets the clock.
  claim every other, before in old @captains {
    (other == seat and move is :submit) or @captains[other] == before
  }

  claim move is :pick(_) or carries_on(old @countdown, @countdown, now)
  claim @has_fair_clock(old self, now)

  // Only a pick, a submission or a pause is news to the others.
  claim every other, before in old @mail {
    other == seat or move is (:pick(_) | :submit | :pause | :unpause) or @mail[other] == before
  }

  match move {
    :status => @tell(seat, @status(seat, now))
    :teams => @tell(seat, screens.teams(@names(), @draft.teams))
    :pick(animal) => @pick(seat, animal, now)
    :show_wishes => @tell(seat, @wishes(seat))
    :wish(animals) => @wish(seat, animals)
    :enter(event, animals) => @enter(seat, event, animals)
    :submit => @submit(seat, now)
    :pause => @pause(seat, now)
    :unpause => @unpause(seat, now)
  }
}

// The others don't have to wait for a captain who has left, whose turns time out at once, and whose
// lineup counts as it stands.
pub fn Game.leave(edit self, seat: Seat, now: MonotonicTime) {
  claim never uses Draft.pick except [Draft.time_out]
  claim @captains
    == (old @captains).with_item_at(seat, Captain { ..(old @captains)[seat], has_left: true })
  claim @has_fair_clock(old self, now)
  claim if (old self).can_go_on() { @has_ended_only_pause_of(seat, old self) }
  claim @has_drafted_only(old @draft, none)
  claim if old @stage is :drafting and (old @draft).picker() == seat {
    has_timed_out(old @draft, @draft, seat)
  }

  @record_departure(seat, now)
  match @stage {
    :drafting => if @draft.picker() == seat { @continue_draft(now) }
    :lining_up => @judge_if_ready()
    :over => {}
  }
}

fn Game.record_departure(edit self, seat: Seat, now: MonotonicTime) {
  @end_pause(seat, now)
  @captains[seat].has_left = true
  @tell_all("{@captains[seat].name} has left the game.\n")
}

// True if `tick` has something to do.
pub fn Game.is_due(self, now: MonotonicTime) -> Bool {
  claim if @countdown.has_run_out(now) or @is_held_up_in_silence(now) { result }

  match @countdown {
    :running(deadline) => now >= if @needs_warning { deadline - warning_time } else { deadline }
    :paused(pause) => now >= pause.heard_at + max_silence and @has_person_besides(pause.seat)
  }
}

// Warns the captains whose time is nearly up, or goes on without those whose time is up. It also
// ends a pause by which a silent captain would stop the game for the others.
pub fn Game.tick(edit self, now: MonotonicTime) {
  claim never uses Draft.pick except [Draft.time_out]
  claim @has_fair_clock(old self, now)
  claim if not (old @countdown).has_run_out(now) { @draft == old @draft and @stage == old @stage }

  // A silent captain can't stop the game for the others. Short of that, a pause stops everything.
  claim if (old self).pauser() is none or (old self).is_held_up_in_silence(now) {
    @pauser() is none
  } else {
    identical(self, old self)
  }

  // Once time is up, the game goes on, whatever the captains have or haven't done.
  claim if (old @countdown).has_run_out(now) and not (old self).is_over() {
    if (old @draft).picker() is some(seat) {
      has_timed_out(old @draft, @draft, seat)
        and @has_drafted_only(old @draft, seat)
        and (not @is_over() or are_all_done(@captains))
    } else {
      @is_over()
    }
  }

  if @is_over() or not @is_due(now) { return }
  if @countdown.pauser() is some(pauser) { return @restart_clock(pauser, now) }
  if @countdown.time_left(now) > 0s { return @warn(now) }
  @call_time()
  if @draft.picker() is some(picker) { @time_out(picker, now) } else { @judge_contests() }
}

fn Game.call_time(edit self) {
  @needs_warning = false
  @tell_all(screens.out_of_time(@names(), @awaited_seats()))
}

fn Game.warn(edit self, now: MonotonicTime) {
  @needs_warning = false
  @tell_some(@awaited_seats(), "Hurry! You have {@time_left(now)}.\n")
}

// True if the captain's next animal after `before` is the one that a timeout should give them.
spec fn has_timed_out(before: Draft, after: Draft, seat: Seat) -> Bool {
  before.teams.get(seat) is some(team)
    and after.teams.get(seat)?.get(team.size) is some(animal)
    and before.is_timeout_pick(seat, animal)
}

// True if, of the captains who haven't left, `picker` has gained one animal and the rest none.
spec fn Game.has_drafted_only(self, before: Draft, picker: Seat?) -> Bool {
  before.captain_count == @draft.captain_count and every seat, captain in @captains {
    captain.has_left
      or @draft.teams[seat].size == before.teams[seat].size + if picker == seat { 1 } else { 0 }
  }
}

// True if a turn or the lineups got their full time as they began, and otherwise the clock has
// neither gained nor lost any.
spec fn Game.has_fair_clock(self, before: Game, now: MonotonicTime) -> Bool {
  if @draft.turn == before.draft.turn {
    carries_on(before.countdown, @countdown, now)
  } else {
    @has_full_time(now)
  }
}

// A pause keeps the time that was left as it began, and gives back exactly that as it ends.
spec fn carries_on(before: Countdown, after: Countdown, now: MonotonicTime) -> Bool {
  match (before, after) {
    (:running(deadline), :running(next)) => next == deadline
    (:running(deadline), :paused(pause)) =>
      pause.time_left == deadline - now and pause.heard_at == now
    (:paused(pause), :paused(next)) => next == pause
    (:paused(pause), :running(deadline)) => deadline == now + pause.time_left
  }
}

spec fn Countdown.has_run_out(self, now: MonotonicTime) -> Bool {
  self is :running(deadline) and now >= deadline
}

spec fn Game.has_full_time(self, now: MonotonicTime) -> Bool {
  @countdown is :running(deadline)
    and deadline
      == now
        + if @draft.picker() is none {
          @pace.lineup_time
        } else if @is_first_turn_of_a_person() {
          @pace.pick_time * 2
        } else {
          @pace.pick_time
        }
}

// The first round goes in the order of the seats.
spec fn Game.is_first_turn_of_a_person(self) -> Bool {
  @captains.get(@draft.turn) is some(picker)
    and not picker.is_computer
    and every earlier in 0..@draft.turn { @captains[earlier].is_computer }
}

fn Game.first_person(self) -> Int? { @captains.find_where(captain => not captain.is_computer) }

fn Game.start_clock(edit self, allowed: Duration, now: MonotonicTime) {
  @countdown = :running(now + allowed)
  @needs_warning = allowed > warning_time
}

fn Game.time_left(self, now: MonotonicTime) -> Text {
  screens.seconds(max(@countdown.time_left(now), 0s))
}

// Returns the captains who still have to pick or to submit.
fn Game.awaited_seats(self) -> List<Seat> {
  if @draft.picker() is some(picker) { return [picker] }
  yet_to_submit(@captains)
}

fn yet_to_submit(captains: [Captain]) -> List<Seat> {
  claim result.is_empty() == are_all_done(captains)
  claim every seat in result { seat < captains.size }
  claim every seat, captain in captains {
    (any listed in result { listed == seat }) == not (captain.has_submitted or captain.has_left)
  }

  var seats = List<Seat>()
  for seat, captain in captains {
    if not (captain.has_submitted or captain.has_left) { seats.push(seat) }
  }

  seats
}

pub fn Game.animals(self) -> Text { screens.animal_table(@draft.available, @draft.pool) }

pub fn Game.status(self, seat: Seat, now: MonotonicTime) -> Text {
  screen = @stage_screen(seat, now)
  pauser = @countdown.pauser() else return screen
  screen + "{@captains[pauser].name} has paused the clock.\n"
}

fn Game.stage_screen(self, seat: Seat, now: MonotonicTime) -> Text {
  if @draft.picker() is some(picker) { return @briefing(seat) + @draft_prompt(seat, picker, now) }
  @revealed_program()
    + screens.ratings(@lineups[seat])
    + screens.lineup_table(@lineups[seat])
    + @lineup_prompt(seat, now)
}

// What the captain at `seat` has been shown of the draft. It never has the rest of the program.
pub fn Game.clues(self, seat: Seat) -> Clues {
  Clues {
    seat,
    known: @program.known[seat],
    pool: @draft.pool,
    available: @draft.available,
    teams: @draft.teams,
    given: @given,
  }
}

// Returns each seat's team and the program, with nobody entered, or none until they're revealed.
pub fn Game.blank_lineups(self) -> List<Lineup>? {
  claim if result is some(blanks) {
    blanks.size == @captains.size
      and every seat, blank in blanks { @has_team_and_events_of(seat, blank) }
  }

  if @stage is :drafting { none } else { empty_lineups(@draft.teams, @program.events) }
}

// Returns the seats of the captains who have left, which everyone has been told.
pub fn Game.leavers(self) -> List<Seat> { @seats().filter(seat => @captains[seat].has_left) }

// Returns a computer whose turn it is, or that has yet to submit.
pub fn Game.awaited_computer(self) -> Seat? {
  claim if result is some(seat) { @waits_for(seat) and @captains[seat].is_computer }
  claim if result is none {
    every seat, captain in @captains { not (captain.is_computer and @waits_for(seat)) }
  }

  match @stage {
    :drafting => if @draft.picker() is some(picker) and @captains[picker].is_computer {
      picker
    } else {
      none
    }
    :lining_up => yet_to_submit(@captains).first_where(seat => @captains[seat].is_computer)
    :over => none
  }
}

pub spec fn Game.waits_for(self, seat: Int) -> Bool {
  match @stage {
    :drafting => @draft.picker() == seat
    :lining_up =>
      @captains.get(seat) is some(captain) and not (captain.has_submitted or captain.has_left)
    :over => false
  }
}

pub spec fn Game.has_team_and_events_of(self, seat: Seat, other: Lineup) -> Bool {
  @lineups.get(seat) is some(own) and own.team == other.team and own.events == other.events
}

// Pauses

fn Game.pause(edit self, seat: Seat, now: MonotonicTime) fails Refusal {
  if @is_over() or not @awaited_seats().has(seat) {
    fail refusal("The game isn't waiting for you.")
  }

  if @countdown is :paused(_) { fail refusal("The clock is already paused.") }
  @countdown = :paused(Pause { seat, time_left: @countdown.time_left(now), heard_at: now })
  @tell_all("{@captains[seat].name} pauses the clock.\n")
  if @has_person_besides(seat) {
    @tell(seat, "Your pause ends if you type nothing for 5 minutes.\n")
  }
}

fn Game.unpause(edit self, seat: Seat, now: MonotonicTime) fails Refusal {
  if @countdown.pauser() != seat { fail refusal("You haven't paused the clock.") }
  @restart_clock(seat, now)
}

fn Game.restart_clock(edit self, seat: Seat, now: MonotonicTime) {
  @end_pause(seat, now)
  @tell(seat, "You have {@time_left(now)}.\n")
}

// Does nothing unless this captain has paused the clock.
fn Game.end_pause(edit self, seat: Seat, now: MonotonicTime) {
  if @countdown.pauser() != seat { return }
  @countdown = :running(now + @countdown.time_left(now))
  @tell_all("{@captains[seat].name}'s pause is over.\n")
}

// Notes that a captain has typed a line, and so hasn't gone silent.
pub fn Game.hear_from(edit self, seat: Seat, now: MonotonicTime) {
  // Nobody can prolong another captain's pause.
  claim identical(self, Game { ..old self, countdown: @countdown })
  claim @countdown == match old @countdown {
    :paused(pause) if pause.seat == seat => :paused(Pause { ..pause, heard_at: now })
    else => old @countdown
  }

  if @countdown is :paused(pause) and pause.seat == seat {
    @countdown = :paused(Pause { ..pause, heard_at: now })
  }
}

fn Game.has_person_besides(self, seat: Seat) -> Bool {
  for other, captain in @captains {
    if other != seat and not (captain.is_computer or captain.has_left) { return true }
  }

  false
}

spec fn Game.pauser(self) -> Seat? {
  if @countdown is :paused(pause) { pause.seat } else { none }
}

pub spec fn Game.has_no_new_pause(self, before: Game) -> Bool {
  @pauser() is none or @pauser() == before.pauser()
}

spec fn Game.has_stray_pause(self) -> Bool { @pauser() is some(seat) and not @waits_for(seat) }

spec fn Game.has_ended_only_pause_of(self, seat: Seat, before: Game) -> Bool {
  @pauser() == if before.pauser() == seat { none } else { before.pauser() }
}

spec fn Game.is_held_up_in_silence(self, now: MonotonicTime) -> Bool {
  not @is_over()
    and @countdown is :paused(pause)
    and now >= pause.heard_at + 5m
    and any seat, captain in @captains {
      seat != pause.seat and not captain.is_computer and not captain.has_left
    }
}

// The draft

fn Game.open_draft(edit self) {
  listed = @captains.map(captain => screens.listed_name(captain.name, captain.is_computer))
  @tell_all(screens.draft_opening(listed))

  // The first person is briefed when their turn begins.
  @tell_each(@seats().map(seat => if @first_person() == seat { "" } else { @briefing(seat) }))
}

fn Game.pick(edit self, seat: Seat, animal: Animal, now: MonotonicTime) fails Refusal {
  @record_pick(seat, animal, now)
  @continue_draft(now)
}

fn Game.record_pick(edit self, seat: Seat, animal: Animal, now: MonotonicTime) fails Refusal {
  claim succeeds == ((old @draft).picker() == seat and (old @draft).available.has(animal))
  claim if fails { identical(self, old self) }

  picker = @draft.picker() else fail refusal("The draft is over.")
  @draft.pick(seat, animal) catch reason {
    fail refusal(match reason {
      :not_your_turn => "It's {@captains[picker].name}'s turn."
      :not_available => "The {animal.name} isn't available. `animals` lists those that are."
    })
  }

  @end_pause(seat, now)
  @tell_all("{@captains[seat].name} picks the {screens.with_abilities(animal)}.\n")
}

fn Game.wish(edit self, seat: Seat, animals: [Animal]) fails Refusal {
  if @stage is not :drafting { fail refusal("The draft is over.") }
  @draft.set_wishes(seat, copy animals)
  @tell(seat, @wishes(seat) + screens.missing_wishes(animals, @draft.available))
}

fn Game.wishes(self, seat: Seat) -> Text {
  screens.wish_list(@draft.wishes_of(seat), @draft.available)
}

// Begins the next turn that has someone to take it, or else ends the draft.
fn Game.continue_draft(edit self, now: MonotonicTime) {
  claim @draft.turn >= old @draft.turn and @has_full_time(now)
  claim @can_go_on() and @has_drafted_only(old @draft, none)
  claim if (old @draft).picker() is some(seat) and @captains[seat].has_left {
    has_timed_out(old @draft, @draft, seat)
  }

  if @draft.picker() is some(picker) and @captains[picker].has_left {
    @time_out(picker, now)
  } else {
    @move_on(now)
  }
}

fn Game.time_out(edit self, seat: Seat, now: MonotonicTime) {
  claim @draft.turn > old @draft.turn and @has_full_time(now)

  @pick_for(seat)
  @move_on(now)
}

fn Game.move_on(edit self, now: MonotonicTime) {
  claim @has_full_time(now)
  claim @can_go_on() or (@draft.picker() is some(picker) and @captains[picker].has_left)

  if @draft.picker() is some(picker) { return @begin_turn(picker, now) }
  @reveal_program(now)
  @ask_for_lineups(now)
  @judge_if_ready()
}

fn Game.begin_turn(edit self, picker: Seat, now: MonotonicTime) {
  claim every seat in 0..@mail.size {
    before = (old @mail)[seat]
    @mail[seat]
      == if @captains[picker].is_computer {
        before
      } else if seat == picker {
        before + @briefing(seat) + @draft_prompt(seat, picker, now)
      } else {
        before + @draft_prompt(seat, picker, now)
      }
  }

  // A person's pick gets longer if it's the first, since there's a lot to read.
  is_first = @first_person() == @draft.turn
  @start_clock(if is_first { @pace.pick_time * 2 } else { @pace.pick_time }, now)

  // Nobody is asked to wait for a computer, whose pick comes at once.
  if @captains[picker].is_computer { return }
  @tell(picker, @briefing(picker))
  @tell_each(@seats().map(seat => @draft_prompt(seat, picker, now)))
}

// Picks for a captain, and then for any who are next and have left. The news is written from the
// teams alone, so it can't say whether an animal was on a wish list.
fn Game.pick_for(edit self, seat: Seat) {
  claim has_timed_out(old @draft, @draft, seat)
  claim @has_drafted_only(old @draft, seat)
  claim if @draft.picker() is some(picker) { not @captains[picker].has_left }
  claim every reader, before in old @mail {
    @mail[reader]
      == before
        + screens.given(@names(), picks_in_turns(@draft.teams, old @draft.turn, @draft.turn))
  }

  claim @given
    == old @given + animals_in(picks_in_turns(@draft.teams, old @draft.turn, @draft.turn))

  first_turn = @draft.turn
  _ = @draft.time_out(seat)
  while @draft.picker() is some(picker) and @captains[picker].has_left {
    // The later picks leave the first captain's animal where it is.
    invariant has_timed_out(old @draft, @draft, seat)

    _ = @draft.time_out(picker)
  }

  picks = picks_in_turns(@draft.teams, first_turn, @draft.turn)
  @given += animals_in(picks)
  @tell_all(screens.given(@names(), picks))
}

fn animals_in(picks: [(Seat, Animal)]) -> List<Animal> { picks.map(((_, animal)) => animal) }

// All that a captain needs to choose a pick, including the rivals' picks to draw conclusions from.
fn Game.briefing(self, seat: Seat) -> Text {
  "\nAvailable:\n{@animals()}The events that you know are on the program:\n"
    + screens.event_table(@program.known[seat])
    + screens.picks_so_far(@names(), @draft.teams, seat)
    + @wishes(seat)
}

fn Game.draft_prompt(self, seat: Seat, picker: Seat, now: MonotonicTime) -> Text {
  if seat != picker { return "Waiting for {@captains[picker].name} to pick.\n" }
  round = @draft.teams[seat].size + 1
  "Your turn, round {round} of {team_size}. You have {@time_left(now)} to `pick ANIMAL`.\n"
}

// The lineups

fn Game.reveal_program(edit self, now: MonotonicTime) {
  require @draft.picker() is none
  claim @stage is :lining_up and @lineups == empty_lineups(@draft.teams, @program.events)

  @start_clock(@pace.lineup_time, now)
  @stage = :lining_up
  @lineups = empty_lineups(@draft.teams, @program.events)
  @tell_all("\n== The teams ==\n{screens.teams(@names(), @draft.teams)}")
  @tell_all(@revealed_program())
}

// The clues don't change once the draft is over, so these are the guesses as it ended.
fn Game.revealed_program(self) -> Text {
  screens.revealed_program(@names(), @program)
    + show_guesses(@captains, @seats().map(seat => @clues(seat)))
}

fn show_guesses(captains: [Captain], clues: [Clues]) -> Text {
  var text = ""
  for seat, captain in captains {
    if captain.is_computer {
      text.add(screens.guessed(captain.name, Odds(clues[seat]).guesses()))
    }
  }

  text
}

fn empty_lineups(teams: [List<Animal>], day: [Event]) -> List<Lineup> {
  proved require every team in teams { team.size == team_size and draft.has_no_repeats(team) }
  proved require day.size == program_size

  teams.map(team => Lineup(team, day.list()))
}

fn Game.ask_for_lineups(edit self, now: MonotonicTime) {
  claim every seat in 0..@lineups.size {
    @mail[seat] == (old @mail)[seat] + (screens.ratings(@lineups[seat]) + @lineup_prompt(seat, now))
  }

  @tell_each(@seats().map(seat => screens.ratings(@lineups[seat]) + @lineup_prompt(seat, now)))
}

fn Game.lineup_prompt(self, seat: Seat, now: MonotonicTime) -> Text {
  if @captains[seat].has_submitted {
    return "Waiting for {@awaited_seats().map(other => @captains[other].name).join(", ")}.\n"
  }

  "Type `enter EVENT ANIMAL...` for each event that you want, and then `submit`.\n"
    + "You have {@time_left(now)}, and after that your lineup counts as it stands.\n"
}

fn Game.enter(edit self, seat: Seat, event: Event, animals: [Animal]) fails Refusal {
  claim succeeds == (old self).may_enter(seat, event, animals)
  claim if fails { identical(self, old self) }
  claim every other, before in old @mail { other == seat or @mail[other] == before }
  claim if succeeds {
    @lineups == (old @lineups).with_item_at(seat, @lineups[seat])
      and is_entered((old @lineups)[seat], @lineups[seat], event, animals)
  }

  @check_lineup_is_open(seat)
  @lineups[seat].enter(event, animals) catch reason {
    fail refusal(match reason {
      :not_on_program => "{event.title} isn't on the program."
      :not_on_team(animal) => "The {animal.name} isn't on your team."
      :too_many => "{event.title} has only {event.places.with_noun("place", "places")}."
    })
  }

  @tell(seat, screens.lineup_table(@lineups[seat]))
}

fn Game.submit(edit self, seat: Seat, now: MonotonicTime) fails Refusal {
  claim succeeds == (old self).is_lineup_open(seat)
  claim if fails {
    identical(self, old self)
  } else {
    @captains[seat].has_submitted and ((old self).has_stray_pause() or @can_go_on())
  }

  claim every other, before in old @captains { other == seat or @captains[other] == before }
  claim carries_on(old @countdown, @countdown, now)
  claim if succeeds { @has_ended_only_pause_of(seat, old self) }

  @check_lineup_is_open(seat)
  @record_submission(seat, now)
  @judge_if_ready()
}

fn Game.record_submission(edit self, seat: Seat, now: MonotonicTime) {
  @end_pause(seat, now)
  @captains[seat].has_submitted = true
  @tell_all("{@captains[seat].name} has submitted a lineup.\n")
  if not @awaited_seats().is_empty() { @tell(seat, @lineup_prompt(seat, now)) }
}

spec fn Game.is_lineup_open(self, seat: Seat) -> Bool {
  @stage is :lining_up and @captains.get(seat) is some(captain) and not captain.has_submitted
}

spec fn Game.may_enter(self, seat: Seat, event: Event, animals: [Animal]) -> Bool {
  @is_lineup_open(seat) and is_fair_entry(@lineups[seat], event, animals)
}

// This comes before any other check, since "isn't on the program" would give a secret away.
fn Game.check_lineup_is_open(self, seat: Seat) fails Refusal {
  if @stage is not :lining_up { fail refusal("Lineups are chosen after the draft.") }
  if @captains[seat].has_submitted { fail refusal("You've already submitted your lineup.") }
}

fn Game.judge_if_ready(edit self) {
  claim if old @stage is not :drafting and not (old self).has_stray_pause() { @can_go_on() }

  if @awaited_seats().is_empty() { @judge_contests() }
}

fn Game.judge_contests(edit self) {
  require @stage is not :drafting
  claim @is_over() and @has_advised_everyone()
  claim every seat, before in old @mail {
    @mail[seat] == before + screens.results(@names(), @lineups) + advice_for(@lineups, seat)
  }

  @stage = :over
  @tell_all(screens.results(@names(), @lineups))
  @tell_each(@seats().map(seat => advice_for(@lineups, seat)))
}

spec fn Game.has_advised_everyone(self) -> Bool {
  opaque
  every seat in 0..@lineups.size { @mail[seat].ends_with(advice_for(@lineups, seat)) }
}

fn advice_for(lineups: [Lineup], seat: Seat) -> Text {
  require seat < lineups.size

  // The advice is for the captain's own lineup, against exactly the others'.
  spec others = lineups.without(seat)
  claim result == screens.advice(lineups[seat], coach.best_lineup(lineups[seat], others), others)

  rivals = judge.rivals_of(lineups, seat)
  screens.advice(lineups[seat], coach.best_lineup(lineups[seat], rivals), rivals)
}

// Mail

fn Game.seats(self) -> List<Seat> { List.filled_by(@captains.size, seat => Seat(seat)) }

fn Game.names(self) -> List<Text> { @captains.map(captain => captain.name) }

fn Game.tell(edit self, seat: Seat, text: Str) { @mail[seat].add(text) }

fn Game.tell_some(edit self, readers: [Seat], text: Str) {
  claim every seat, unsent in old @mail {
    @mail[seat] == if readers.has(seat) { unsent + text } else { unsent }
  }

  @tell_each(@seats().map(seat => if readers.has(seat) { text.text() } else { "" }))
}

// `texts` has one for each seat.
fn Game.tell_each(edit self, texts: [Text]) {
  require texts.size == @mail.size
  claim every seat, text in texts { @mail[seat] == (old @mail)[seat] + text }

  for seat, edit unsent in @mail { unsent.add(texts[seat]) }
}

fn Game.tell_all(edit self, text: Str) {
  claim every seat, unsent in old @mail { @mail[seat] == unsent + text }

  for edit unsent in @mail { unsent.add(text) }
}

// An animal that's in an event is in no other, and is there for only one captain.
pub proof fn enters_once(
  game: Game,
  animal: Animal,
  seat: Seat,
  slot: Slot,
  other_seat: Seat,
  other_slot: Slot,
) {
  require seat < game.lineups.size, other_seat < game.lineups.size
  require game.lineups[seat].entrants(slot).has(animal)
  claim game.draft.teams[seat].has(animal)
  claim if game.lineups[other_seat].entrants(other_slot).has(animal) {
    other_seat == seat and other_slot == slot
  }

  lineup.enters_at_most_one_event(game.lineups[seat], animal, slot, other_slot)
}
