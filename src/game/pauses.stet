// Stopping the clock and starting it again. `tick` ends a pause whose captain has gone silent.
part of game

// A pause that holds up another person ends once its captain has typed nothing for this long.
// `screens.help` mentions it too.
const max_silence = 5m
const silence_notice: Text = "Your pause ends if you type nothing for {max_silence / 1m} minutes.\n"

// `heard_at` is when its captain last typed a line.
data Pause { seat: Seat, time_left: Duration, heard_at: MonotonicTime }

fn Countdown.pauser(self) -> Seat? {
  if self is :paused(pause) { pause.seat } else { none }
}

fn Game.pause(edit self, seat: Seat, now: MonotonicTime) fails Refusal {
  if @is_over() or not @awaited_seats().has(seat) {
    fail refusal("The game isn't waiting for you.")
  }

  if @countdown is :paused(_) { fail refusal("The clock is already paused.") }
  @countdown = :paused(Pause { seat, time_left: @countdown.time_left(now), heard_at: now })
  @tell_all("{@captains[seat].name} pauses the clock.\n")
  if @has_person_besides(seat) { @tell(seat, silence_notice) }
}

fn Game.unpause(edit self, seat: Seat, now: MonotonicTime) fails Refusal {
  if @countdown.pauser() != seat { fail refusal("You haven't paused the clock.") }
  @restart_clock(seat, now)
}

fn Game.restart_clock(edit self, seat: Seat, now: MonotonicTime) {
  @end_pause(seat, now)
  @tell(seat, "You have {@time_left_text(now)}.\n")
}

// Does nothing unless this captain has paused the clock.
fn Game.end_pause(edit self, seat: Seat, now: MonotonicTime) {
  if @countdown.pauser() != seat { return }
  @countdown = :running(now + @countdown.time_left(now))
  @tell_all("{@captains[seat].name}'s pause is over.\n")
}

// Notes that a captain has typed a line, and so hasn't gone silent.
pub fn Game.hear_from(edit self, seat: Seat, now: MonotonicTime) {
  // Nobody can prolong another captain's pause.
  claim identical(self, Game { ..old self, countdown: @countdown })
  claim @countdown == match old @countdown {
    :paused(pause) if pause.seat == seat => :paused(Pause { ..pause, heard_at: now })
    else => old @countdown
  }

  if @countdown is :paused(pause) and pause.seat == seat {
    @countdown = :paused(Pause { ..pause, heard_at: now })
  }
}

fn Game.has_person_besides(self, seat: Seat) -> Bool {
  for other, captain in @captains {
    if other != seat and not (captain.is_computer or @progress[other].has_left) { return true }
  }

  false
}

// Terms for the claims. Where one repeats the code above, keep the two apart, so that a slip can't
// change both.

spec fn Game.pauser(self) -> Seat? {
  if @countdown is :paused(pause) { pause.seat } else { none }
}

pub spec fn Game.has_no_new_pause(self, before: Game) -> Bool {
  @pauser() is none or @pauser() == before.pauser()
}

spec fn Game.has_stray_pause(self) -> Bool { @pauser() is some(seat) and not @waits_for(seat) }

spec fn Game.has_ended_only_pause_of(self, seat: Seat, before: Game) -> Bool {
  @pauser() == if before.pauser() == seat { none } else { before.pauser() }
}

spec fn Game.is_held_up_in_silence(self, now: MonotonicTime) -> Bool {
  not @is_over()
    and @countdown is :paused(pause)
    and now >= pause.heard_at + 5m
    and any seat, captain in @captains {
      seat != pause.seat and not captain.is_computer and not @progress[seat].has_left
    }
}
