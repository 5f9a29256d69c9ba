// One game, from the first pick to the results. It decides who is told what, and uses no ports.
//
// This file has the state, the rules that always hold of it, and the way in for each move.
part game/clock, game/pauses, game/picks, game/lineups, game/computers, game/mail
part game/secrecy, game/secrecy_lemmas

import ./captain { Captain }
import ./coach
import ./commands { Move, Refusal, refusal }
import ./draft { Draft, Seat, picks_in_turns, team_size }
import ./events { Event }
import ./guess { Clues, Odds }
import ./judge
import ./lineup { Lineup, Slot, is_entered, is_fair_entry }
import ./program { Program, program_size }
import ./screens
import ./zoo { Animal }

type Stage = drafting | lining_up | over

// What a captain has done that can't be undone.
data Progress { has_left: Bool = false, has_submitted: Bool = false }

pub type Game {
  captains: List<Captain>,   // in the order of the seats
  progress: List<Progress>,  // for each seat
  mail: List<Text>,          // what each seat has been told, and has yet to be sent
  draft: Draft,
  program: Program,
  pace: Pace,
  countdown: Countdown,
  needs_warning: Bool = false,
  stage: Stage = :drafting,
  given: List<Animal> = [],    // the animals that came from timeouts
  lineups: List<Lineup> = [],  // for each seat, once the draft is over
}
  claim @captains.size == @draft.captain_count and @program.known.size == @draft.captain_count
  claim @progress.size == @captains.size and @mail.size == @captains.size
  claim @lineups.is_empty() == (@stage is :drafting)

  // A wish list changes only when a captain types one, and a lineup only when they enter an event.
  claim every method except [play, wish] { @draft.has_wishes_of(old @draft) }
  claim every method except [play, enter, continue_draft, time_out, move_on, reveal_program] {
    if old @stage is not :drafting { @lineups == old @lineups }
  }

  // Nothing but their own move or departure marks a captain as having submitted or left.
  claim every pub method except [play, leave] { @progress == old @progress }
  claim every method { @captains == old @captains and @pace == old @pace }

  // A submitted lineup is never opened again.
  claim every method {
    every seat, before in old @progress {
      if before.has_submitted { @progress[seat].has_submitted }
    }
  }

  // A captain keeps every animal that they've drafted.
  claim every method {
    every seat, team in old @draft.teams { team.is_prefix_of(@draft.teams[seat]) }
  }

  // The game never waits for a captain who has left, or for nobody, and it's only ever paused by a
  // captain that it waits for.
  claim every pub method {
    if (old self).can_go_on() { @can_go_on() }
  }

  // The lineups aren't judged until everyone has submitted or left, or their time is up.
  claim every method except [tick, judge_contests] {
    if @is_over() and not (old self).is_over() { are_all_done(@progress) }
  }

  // However the game ends, the last thing that each captain is told is their own advice.
  claim every method {
    if @is_over() and not (old self).is_over() { @has_advised_everyone() }
  }

  // Each captain fields the team that they drafted, in the day's events.
  claim @lineups.is_empty() or (@draft.picker() is none and @lineups.size == @draft.captain_count)
  claim every seat, own in @lineups {
    own.team == @draft.teams[seat] and own.events == @program.events
  }

// `captains` is in the order of the seats. A computer makes its moves by `play`, as a person does.
pub fn Game.new(
  take captains: List<Captain>,
  take draft: Draft,
  take program: Program,
  pace: Pace,
  now: MonotonicTime,
) -> Game {
  require captains.size == draft.captain_count, program.known.size == draft.captain_count
  claim result.draft.has_wishes_of(draft) and result.can_go_on()
  claim every own in result.progress { not (own.has_left or own.has_submitted) }
  claim result.pace == pace and result.draft.turn == draft.turn
  claim result.captains == captains
  claim result.has_full_time(now)

  var game = Game {
    progress: List.filled(captains.size, Progress {}),
    mail: List.filled(captains.size, Text()),
    captains,
    draft,
    program,
    pace,
    countdown: :running(now),
  }

  game.open_draft()
  game.continue_draft(now)
  game
}

pub fn Game.play(edit self, seat: Seat, move: Move, now: MonotonicTime) fails Refusal {
  require seat < @captains.size
  claim if fails { identical(self, old self) }

  // A captain can take any available animal on their turn, and gets the one that they asked for.
  claim if move is :pick(animal) {
    succeeds == ((old @draft).picker() == seat and (old @draft).available.has(animal))
      and if succeeds {
        @draft.teams[seat].get((old @draft).teams[seat].size) == animal
      }
  }

  claim @has_drafted_only(old @draft, if succeeds and move is :pick(_) { seat } else { none })

  // Each captain's wish list is the last that they gave during the draft, in their order.
  claim if move is :wish(_) { succeeds == (old @stage is :drafting) }
  claim every owner in 0..@captains.size {
    if succeeds and owner == seat and move is :wish(animals) {
      @draft.wishes_of(owner) == animals
    } else {
      @draft.wishes_of(owner) == (old @draft).wishes_of(owner)
    }
  }

  // Until they submit, a captain's every fair entry is made, and no other move changes a lineup.
  claim if move is :enter(event, animals) { succeeds == (old self).may_enter(seat, event, animals) }

  claim every owner, before in old @lineups {
    if succeeds and owner == seat and move is :enter(event, animals) {
      is_entered(before, @lineups[owner], event, animals)
    } else {
      @lineups[owner] == before
    }
  }

  claim if move is :submit {
    succeeds == (old self).is_lineup_open(seat) and not @is_lineup_open(seat)
  }

  // A captain that the game waits for can stop a running clock, and no other can start it again.
  claim if move is :pause and (old self).can_go_on() {
    succeeds == ((old self).waits_for(seat) and (old self).pauser() is none)
  }

  claim if move is :unpause { succeeds == ((old self).pauser() == seat) }
  claim if succeeds and (old self).can_go_on() {
    match move {
      :pause => @pauser() == seat
      :unpause | :pick(_) | :submit => @has_ended_only_pause_of(seat, old self)
      else => @countdown == old @countdown
    }
  }

  // A captain is told of the limit just when silence would end their pause, and nobody else is.
  // The five minutes are written out, so that this checks `max_silence` and its notice.
  claim if succeeds and move is :pause {
    every reader, before in old @mail {
      announced = before + "{@captains[seat].name} pauses the clock.\n"
      @mail[reader]
        == if reader == seat and @is_held_up_in_silence(now + 5m) {
          announced + "Your pause ends if you type nothing for 5 minutes.\n"
        } else {
          announced
        }
    }
  }

  claim move is :pause or @has_no_new_pause(old self)
  claim if move is (:pause | :unpause) {
    identical(self, Game { ..old self, countdown: @countdown, mail: @mail })
  }

  // Nobody submits for another captain, and only a pick resets the clock.
  claim every other, before in old @progress {
    (other == seat and move is :submit) or @progress[other] == before
  }

  claim move is :pick(_) or carries_on(old @countdown, @countdown, now)
  claim @has_fair_clock(old self, now)

  // Only a pick, a submission or a pause is news to the others.
  claim every other, before in old @mail {
    other == seat or move is (:pick(_) | :submit | :pause | :unpause) or @mail[other] == before
  }

  match move {
    :status => @tell(seat, @status(seat, now))
    :teams => @tell(seat, screens.teams(@names(), @draft.teams))
    :pick(animal) => @pick(seat, animal, now)
    :show_wishes => @tell(seat, @wishes(seat))
    :wish(animals) => @wish(seat, animals)
    :enter(event, animals) => @enter(seat, event, animals)
    :submit => @submit(seat, now)
    :pause => @pause(seat, now)
    :unpause => @unpause(seat, now)
  }
}

// The others don't have to wait for a captain who has left, whose turns time out at once, and whose
// lineup counts as it stands.
pub fn Game.leave(edit self, seat: Seat, now: MonotonicTime) {
  claim never uses Draft.pick except [Draft.time_out]
  claim @progress
    == (old @progress).with_item_at(seat, Progress { ..(old @progress)[seat], has_left: true })
  claim @has_fair_clock(old self, now)
  claim if (old self).can_go_on() { @has_ended_only_pause_of(seat, old self) }
  claim @has_drafted_only(old @draft, none)
  claim if old @stage is :drafting and (old @draft).picker() == seat {
    has_timed_out(old @draft, @draft, seat)
  }

  @record_departure(seat, now)
  match @stage {
    :drafting => if @draft.picker() == seat { @continue_draft(now) }
    :lining_up => @judge_if_ready()
    :over => {}
  }
}

fn Game.record_departure(edit self, seat: Seat, now: MonotonicTime) {
  @end_pause(seat, now)
  @progress[seat].has_left = true
  @tell_all("{@captains[seat].name} has left the game.\n")
}

// Where the game stands

pub fn Game.is_over(self) -> Bool { @stage is :over }

pub fn Game.has_submitted(self, seat: Seat) -> Bool { @progress[seat].has_submitted }

pub fn Game.status(self, seat: Seat, now: MonotonicTime) -> Text {
  screen = @stage_screen(seat, now)
  pauser = @countdown.pauser() else return screen
  screen + "{@captains[pauser].name} has paused the clock.\n"
}

fn Game.stage_screen(self, seat: Seat, now: MonotonicTime) -> Text {
  if @draft.picker() is some(picker) { return @briefing(seat) + @draft_prompt(seat, picker, now) }
  @revealed_program()
    + screens.ratings(@lineups[seat])
    + screens.lineup_table(@lineups[seat])
    + @lineup_prompt(seat, now)
}

fn Game.seats(self) -> List<Seat> { List.filled_by(@captains.size, seat => Seat(seat)) }

fn Game.names(self) -> List<Text> { @captains.map(captain => captain.name) }

// Returns the captains who still have to pick or to submit.
fn Game.awaited_seats(self) -> List<Seat> {
  if @draft.picker() is some(picker) { return [picker] }
  yet_to_submit(@progress)
}

fn yet_to_submit(progress: [Progress]) -> List<Seat> {
  claim result.is_empty() == are_all_done(progress)
  claim every seat in result { seat < progress.size }
  claim every seat, own in progress {
    (any listed in result { listed == seat }) == not (own.has_submitted or own.has_left)
  }

  var seats = List<Seat>()
  for seat, own in progress {
    if not (own.has_submitted or own.has_left) { seats.push(seat) }
  }

  seats
}

// Terms for the claims

spec fn Game.can_go_on(self) -> Bool {
  if @has_stray_pause() { return false }
  match @stage {
    :drafting => @draft.picker() is some(picker) and not @progress[picker].has_left
    :lining_up => not are_all_done(@progress)
    :over => true
  }
}

spec fn are_all_done(progress: [Progress]) -> Bool {
  every own in progress { own.has_submitted or own.has_left }
}

pub spec fn Game.waits_for(self, seat: Int) -> Bool {
  match @stage {
    :drafting => @draft.picker() == seat
    :lining_up => @progress.get(seat) is some(own) and not (own.has_submitted or own.has_left)
    :over => false
  }
}
