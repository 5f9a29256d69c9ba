// The clock for each pick and for the lineups, and what happens as it runs down.
part of game

const warning_time = 10s

pub type TimeLimit = Duration where it >= 1s

// How long a captain has for each pick, and for their lineup.
pub data Pace { pick_time: TimeLimit, lineup_time: TimeLimit }

// The clock for this pick, or for the lineups.
type Countdown = running(deadline: MonotonicTime) | paused(Pause)

// This is negative once the deadline has passed.
fn Countdown.time_left(self, now: MonotonicTime) -> Duration {
  match self {
    :running(deadline) => deadline - now
    :paused(pause) => pause.time_left
  }
}

fn Game.start_clock(edit self, allowed: Duration, now: MonotonicTime) {
  @countdown = :running(now + allowed)
  @needs_warning = allowed > warning_time
}

fn Game.time_left_text(self, now: MonotonicTime) -> Text {
  screens.seconds(max(@countdown.time_left(now), 0s))
}

// True if `tick` has something to do.
pub fn Game.is_due(self, now: MonotonicTime) -> Bool {
  claim if @countdown.has_run_out(now) or @is_held_up_in_silence(now) { result }

  match @countdown {
    :running(deadline) => now >= if @needs_warning { deadline - warning_time } else { deadline }
    :paused(pause) => now >= pause.heard_at + max_silence and @has_person_besides(pause.seat)
  }
}

// Warns the captains whose time is nearly up, or goes on without those whose time is up. It also
// ends a pause by which a silent captain would stop the game for the others.
pub fn Game.tick(edit self, now: MonotonicTime) {
  claim never uses Draft.pick except [Draft.time_out]
  claim @has_fair_clock(old self, now)
  claim if not (old @countdown).has_run_out(now) { @draft == old @draft and @stage == old @stage }

  // A silent captain can't stop the game for the others. Short of that, a pause stops everything.
  claim if (old self).pauser() is none or (old self).is_held_up_in_silence(now) {
    @pauser() is none
  } else {
    identical(self, old self)
  }

  // Once time is up, the game goes on, whatever the captains have or haven't done.
  claim if (old @countdown).has_run_out(now) and not (old self).is_over() {
    if (old @draft).picker() is some(seat) {
      has_timed_out(old @draft, @draft, seat)
        and @has_drafted_only(old @draft, seat)
        and (not @is_over() or are_all_done(@progress))
    } else {
      @is_over()
    }
  }

  if @is_over() or not @is_due(now) { return }
  if @countdown.pauser() is some(pauser) { return @restart_clock(pauser, now) }
  if @countdown.time_left(now) > 0s { return @warn(now) }
  @call_time()
  if @draft.picker() is some(picker) { @time_out(picker, now) } else { @judge_contests() }
}

fn Game.warn(edit self, now: MonotonicTime) {
  @needs_warning = false
  @tell_some(@awaited_seats(), "Hurry! You have {@time_left_text(now)}.\n")
}

fn Game.call_time(edit self) {
  @needs_warning = false
  @tell_all(screens.out_of_time(@names(), @awaited_seats()))
}

// Terms for the claims

// True if a turn or the lineups got their full time as they began, and otherwise the clock has
// neither gained nor lost any.
spec fn Game.has_fair_clock(self, before: Game, now: MonotonicTime) -> Bool {
  if @draft.turn == before.draft.turn {
    carries_on(before.countdown, @countdown, now)
  } else {
    @has_full_time(now)
  }
}

// A pause keeps the time that was left as it began, and gives back exactly that as it ends.
spec fn carries_on(before: Countdown, after: Countdown, now: MonotonicTime) -> Bool {
  match (before, after) {
    (:running(deadline), :running(next)) => next == deadline
    (:running(deadline), :paused(pause)) =>
      pause.time_left == deadline - now and pause.heard_at == now
    (:paused(pause), :paused(next)) => next == pause
    (:paused(pause), :running(deadline)) => deadline == now + pause.time_left
  }
}

spec fn Countdown.has_run_out(self, now: MonotonicTime) -> Bool {
  self is :running(deadline) and now >= deadline
}

spec fn Game.has_full_time(self, now: MonotonicTime) -> Bool {
  @countdown is :running(deadline)
    and deadline
      == now
        + if @draft.picker() is none {
          @pace.lineup_time
        } else if @is_first_turn_of_a_person() {
          @pace.pick_time * 2
        } else {
          @pace.pick_time
        }
}

// The first round goes in the order of the seats.
spec fn Game.is_first_turn_of_a_person(self) -> Bool {
  @captains.get(@draft.turn) is some(picker)
    and not picker.is_computer
    and every earlier in 0..@draft.turn { @captains[earlier].is_computer }
}
