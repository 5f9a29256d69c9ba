// The steps of the proof in secrecy.stet, with a lemma for each part of a game. A claim can't call
// a method that edits, so each has a function here that returns the game after it. The lemma for a
// method that calls others cites theirs, in the same order.
part of game

fn after_open_draft(take game: Game) -> Game {
  game.open_draft()
  game
}

proof fn open_draft_keeps_secrets(one: Game, other: Game, me: Seat) {
  require look_alike(one, other, me)
  claim if after_open_draft(one) returns a and after_open_draft(other) returns b {
    look_alike(a, b, me)
  }
}

fn after_pause(take game: Game, seat: Seat, now: MonotonicTime) -> Game {
  game.pause(seat, now) catch refused { game.tell(seat, refused.message) }
  game
}

proof fn pause_keeps_secrets(one: Game, other: Game, me: Seat, seat: Seat, now: MonotonicTime) {
  require look_alike(one, other, me)
  claim if after_pause(one, seat, now) returns a and after_pause(other, seat, now) returns b {
    look_alike(a, b, me)
  }

  if after_pause(one, seat, now) returns a and after_pause(other, seat, now) returns b {
    prove one.awaited_seats() == other.awaited_seats()
    prove one.has_person_besides(seat) == other.has_person_besides(seat)
    prove a.mail[me] == b.mail[me] by { cases seat == me and one.has_person_besides(seat) }
  }
}

fn after_restart_clock(take game: Game, seat: Seat, now: MonotonicTime) -> Game {
  game.restart_clock(seat, now)
  game
}

proof fn restart_clock_keeps_secrets(
  one: Game,
  other: Game,
  me: Seat,
  seat: Seat,
  now: MonotonicTime,
) {
  require look_alike(one, other, me)
  claim if after_restart_clock(one, seat, now) returns a
      and after_restart_clock(other, seat, now) returns b {
    look_alike(a, b, me)
  }
}

fn after_unpause(take game: Game, seat: Seat, now: MonotonicTime) -> Game {
  game.unpause(seat, now) catch refused { game.tell(seat, refused.message) }
  game
}

proof fn unpause_keeps_secrets(one: Game, other: Game, me: Seat, seat: Seat, now: MonotonicTime) {
  require look_alike(one, other, me)
  claim if after_unpause(one, seat, now) returns a and after_unpause(other, seat, now) returns b {
    look_alike(a, b, me)
  }
}

fn after_record_pick(take game: Game, seat: Seat, animal: Animal, now: MonotonicTime) -> Game
    fails Refusal {
  game.record_pick(seat, animal, now)
  game
}

proof fn record_pick_keeps_secrets(
  one: Game,
  other: Game,
  me: Seat,
  seat: Seat,
  animal: Animal,
  now: MonotonicTime,
) {
  require look_alike(one, other, me)
  claim if after_record_pick(one, seat, animal, now) returns a
      and after_record_pick(other, seat, animal, now) returns b {
    look_alike(a, b, me)
  }

  claim if after_record_pick(one, seat, animal, now) fails a
      and after_record_pick(other, seat, animal, now) fails b {
    a == b
  }
}

fn after_wish(take game: Game, seat: Seat, animals: [Animal]) -> Game {
  game.wish(seat, animals) catch refused { game.tell(seat, refused.message) }
  game
}

proof fn wish_keeps_secrets(one: Game, other: Game, me: Seat, seat: Seat, animals: [Animal]) {
  require look_alike(one, other, me)
  claim if after_wish(one, seat, animals) returns a and after_wish(other, seat, animals) returns b {
    look_alike(a, b, me)
  }
}

fn after_begin_turn(take game: Game, seat: Seat, now: MonotonicTime) -> Game {
  game.begin_turn(seat, now)
  game
}

proof fn begin_turn_keeps_secrets(
  one: Game,
  other: Game,
  me: Seat,
  seat: Seat,
  now: MonotonicTime,
) {
  require look_alike(one, other, me)
  claim if after_begin_turn(one, seat, now) returns a
      and after_begin_turn(other, seat, now) returns b {
    look_alike(a, b, me)
  }
}

fn after_pick_for(take game: Game, seat: Seat) -> Game {
  game.pick_for(seat)
  game
}

proof fn pick_for_keeps_secrets(one: Game, other: Game, me: Seat, seat: Seat) {
  require look_alike(one, other, me)
  claim if after_pick_for(one, seat) returns a and after_pick_for(other, seat) returns b {
    stay_alike(a, b, me)
  }
}

fn after_reveal_program(take game: Game, now: MonotonicTime) -> Game {
  game.reveal_program(now)
  game
}

proof fn reveal_program_keeps_secrets(one: Game, other: Game, me: Seat, now: MonotonicTime) {
  require look_alike(one, other, me)
  claim if after_reveal_program(one, now) returns a and after_reveal_program(other, now) returns b {
    stay_alike(a, b, me)
  }

  if after_reveal_program(one, now) returns a
      and after_reveal_program(other, now) returns b
      and reveal_the_same(a, b) {
    prove one.program == other.program
    prove a.countdown == b.countdown
    prove a.lineups == b.lineups
    prove a.mail[me] == b.mail[me]
  }
}

fn after_tell(take game: Game, seat: Seat, text: Text) -> Game {
  game.tell(seat, text)
  game
}

proof fn tell_keeps_secrets(
  one: Game,
  other: Game,
  me: Seat,
  seat: Seat,
  text: Text,
  other_text: Text,
) {
  require look_alike(one, other, me), seat != me or text == other_text
  claim if after_tell(one, seat, text) returns a and after_tell(other, seat, other_text) returns b {
    look_alike(a, b, me)
  }
}

fn after_ask_for_lineups(take game: Game, now: MonotonicTime) -> Game {
  game.ask_for_lineups(now)
  game
}

proof fn ask_for_lineups_keeps_secrets(one: Game, other: Game, me: Seat, now: MonotonicTime) {
  require look_alike(one, other, me)
  claim if after_ask_for_lineups(one, now) returns a
      and after_ask_for_lineups(other, now) returns b {
    look_alike(a, b, me)
  }
}

fn after_enter(take game: Game, seat: Seat, event: Event, animals: [Animal]) -> Game {
  game.enter(seat, event, animals) catch refused { game.tell(seat, refused.message) }
  game
}

proof fn enter_keeps_secrets(
  one: Game,
  other: Game,
  me: Seat,
  seat: Seat,
  event: Event,
  animals: [Animal],
) {
  require look_alike(one, other, me)
  claim if after_enter(one, seat, event, animals) returns a
      and after_enter(other, seat, event, animals) returns b {
    look_alike(a, b, me)
  }
}

fn after_record_submission(take game: Game, seat: Seat, now: MonotonicTime) -> Game {
  game.record_submission(seat, now)
  game
}

proof fn record_submission_keeps_secrets(
  one: Game,
  other: Game,
  me: Seat,
  seat: Seat,
  now: MonotonicTime,
) {
  require look_alike(one, other, me)
  claim if after_record_submission(one, seat, now) returns a
      and after_record_submission(other, seat, now) returns b {
    look_alike(a, b, me)
  }
}

fn after_record_departure(take game: Game, seat: Seat, now: MonotonicTime) -> Game {
  game.record_departure(seat, now)
  game
}

proof fn record_departure_keeps_secrets(
  one: Game,
  other: Game,
  me: Seat,
  seat: Seat,
  now: MonotonicTime,
) {
  require look_alike(one, other, me)
  claim if after_record_departure(one, seat, now) returns a
      and after_record_departure(other, seat, now) returns b {
    look_alike(a, b, me)
  }
}

fn after_warn(take game: Game, now: MonotonicTime) -> Game {
  game.warn(now)
  game
}

proof fn warn_keeps_secrets(one: Game, other: Game, me: Seat, now: MonotonicTime) {
  require look_alike(one, other, me)
  claim if after_warn(one, now) returns a and after_warn(other, now) returns b {
    look_alike(a, b, me)
  }
}

fn after_call_time(take game: Game) -> Game {
  game.call_time()
  game
}

proof fn call_time_keeps_secrets(one: Game, other: Game, me: Seat) {
  require look_alike(one, other, me)
  claim if after_call_time(one) returns a and after_call_time(other) returns b {
    look_alike(a, b, me)
  }
}

fn after_judge_contests(take game: Game) -> Game {
  game.judge_contests()
  game
}

proof fn judge_contests_keeps_secrets(one: Game, other: Game, me: Seat) {
  require look_alike(one, other, me)
  claim if after_judge_contests(one) returns a and after_judge_contests(other) returns b {
    stay_alike(a, b, me)
  }
}

fn after_judge_if_ready(take game: Game) -> Game {
  game.judge_if_ready()
  game
}

proof fn judge_if_ready_keeps_secrets(one: Game, other: Game, me: Seat) {
  require look_alike(one, other, me)
  claim if after_judge_if_ready(one) returns a and after_judge_if_ready(other) returns b {
    stay_alike(a, b, me)
  }

  judge_contests_keeps_secrets(one, other, me)
}

fn after_move_on(take game: Game, now: MonotonicTime) -> Game {
  game.move_on(now)
  game
}

proof fn move_on_keeps_secrets(one: Game, other: Game, me: Seat, now: MonotonicTime) {
  require look_alike(one, other, me)
  claim if after_move_on(one, now) returns a and after_move_on(other, now) returns b {
    stay_alike(a, b, me)
  }

  if one.draft.picker() is some(picker) {
    begin_turn_keeps_secrets(one, other, me, picker, now)
  } else {
    reveal_program_keeps_secrets(one, other, me, now)
    if after_reveal_program(one, now) returns a
        and after_reveal_program(other, now) returns b
        and look_alike(a, b, me) {
      ask_for_lineups_keeps_secrets(a, b, me, now)
      if after_ask_for_lineups(a, now) returns next_a
          and after_ask_for_lineups(b, now) returns next_b {
        judge_if_ready_keeps_secrets(next_a, next_b, me)
      }
    }
  }
}

fn after_time_out(take game: Game, seat: Seat, now: MonotonicTime) -> Game {
  game.time_out(seat, now)
  game
}

proof fn time_out_keeps_secrets(one: Game, other: Game, me: Seat, seat: Seat, now: MonotonicTime) {
  require look_alike(one, other, me)
  claim if after_time_out(one, seat, now) returns a and after_time_out(other, seat, now) returns b {
    stay_alike(a, b, me)
  }

  pick_for_keeps_secrets(one, other, me, seat)
  if after_pick_for(one, seat) returns a
      and after_pick_for(other, seat) returns b
      and look_alike(a, b, me) {
    move_on_keeps_secrets(a, b, me, now)
  }
}

fn after_continue_draft(take game: Game, now: MonotonicTime) -> Game {
  game.continue_draft(now)
  game
}

proof fn continue_draft_keeps_secrets(one: Game, other: Game, me: Seat, now: MonotonicTime) {
  require look_alike(one, other, me)
  claim if after_continue_draft(one, now) returns a and after_continue_draft(other, now) returns b {
    stay_alike(a, b, me)
  }

  if one.draft.picker() is some(seat) and one.progress[seat].has_left {
    time_out_keeps_secrets(one, other, me, seat, now)
  } else {
    move_on_keeps_secrets(one, other, me, now)
  }
}

proof fn tick_keeps_secrets(one: Game, other: Game, me: Seat, now: MonotonicTime) {
  require look_alike(one, other, me)
  claim if after_tick(one, now) returns a and after_tick(other, now) returns b {
    stay_alike(a, b, me)
  }

  if one.is_over() or not one.is_due(now) { return }
  if one.pauser() is some(pauser) {
    restart_clock_keeps_secrets(one, other, me, pauser, now)
    return
  }

  if one.countdown.time_left(now) > 0s {
    warn_keeps_secrets(one, other, me, now)
    return
  }

  // Everyone is told that time is up before the game goes on.
  call_time_keeps_secrets(one, other, me)
  if after_call_time(one) returns a and after_call_time(other) returns b {
    if a.draft.picker() is some(seat) {
      prove one.draft.picker() == seat and other.draft.picker() == seat
      time_out_keeps_secrets(a, b, me, seat, now)
    } else {
      prove one.draft.picker() is none and other.draft.picker() is none
      judge_contests_keeps_secrets(a, b, me)
    }
  }
}

proof fn leave_keeps_secrets(one: Game, other: Game, me: Seat, seat: Seat, now: MonotonicTime) {
  require look_alike(one, other, me)
  claim if after_leave(one, seat, now) returns a and after_leave(other, seat, now) returns b {
    stay_alike(a, b, me)
  }

  record_departure_keeps_secrets(one, other, me, seat, now)
  if after_record_departure(one, seat, now) returns a
      and after_record_departure(other, seat, now) returns b {
    continue_draft_keeps_secrets(a, b, me, now)
    judge_if_ready_keeps_secrets(a, b, me)
  }
}

fn after_pick(take game: Game, seat: Seat, animal: Animal, now: MonotonicTime) -> Game {
  game.pick(seat, animal, now) catch refused { game.tell(seat, refused.message) }
  game
}

proof fn pick_keeps_secrets(
  one: Game,
  other: Game,
  me: Seat,
  seat: Seat,
  animal: Animal,
  now: MonotonicTime,
) {
  require look_alike(one, other, me)
  claim if after_pick(one, seat, animal, now) returns a
      and after_pick(other, seat, animal, now) returns b {
    stay_alike(a, b, me)
  }

  record_pick_keeps_secrets(one, other, me, seat, animal, now)
  if after_record_pick(one, seat, animal, now) returns a
      and after_record_pick(other, seat, animal, now) returns b {
    continue_draft_keeps_secrets(a, b, me, now)
  }

  if after_record_pick(one, seat, animal, now) fails a
      and after_record_pick(other, seat, animal, now) fails b {
    tell_keeps_secrets(one, other, me, seat, a.message, b.message)
  }
}

fn after_submit(take game: Game, seat: Seat, now: MonotonicTime) -> Game {
  game.submit(seat, now) catch refused { game.tell(seat, refused.message) }
  game
}

proof fn submit_keeps_secrets(one: Game, other: Game, me: Seat, seat: Seat, now: MonotonicTime) {
  require look_alike(one, other, me)
  claim if after_submit(one, seat, now) returns a and after_submit(other, seat, now) returns b {
    stay_alike(a, b, me)
  }

  record_submission_keeps_secrets(one, other, me, seat, now)
  if after_record_submission(one, seat, now) returns a
      and after_record_submission(other, seat, now) returns b {
    judge_if_ready_keeps_secrets(a, b, me)
  }
}

proof fn play_keeps_secrets(
  one: Game,
  other: Game,
  me: Seat,
  seat: Seat,
  move: Move,
  now: MonotonicTime,
) {
  require look_alike(one, other, me)
  claim if after_play(one, seat, move, now) returns a
      and after_play(other, seat, move, now) returns b {
    stay_alike(a, b, me)
  }

  if move is :pick(animal) { pick_keeps_secrets(one, other, me, seat, animal, now) }
  if move is :wish(animals) { wish_keeps_secrets(one, other, me, seat, animals) }
  if move is :enter(event, animals) { enter_keeps_secrets(one, other, me, seat, event, animals) }
  if move is :submit { submit_keeps_secrets(one, other, me, seat, now) }
  if move is :pause { pause_keeps_secrets(one, other, me, seat, now) }
  if move is :unpause { unpause_keeps_secrets(one, other, me, seat, now) }
  if move is :status and one.status(seat, now) returns a and other.status(seat, now) returns b {
    tell_keeps_secrets(one, other, me, seat, a, b)
  }

  if move is :show_wishes and one.wishes(seat) returns a and other.wishes(seat) returns b {
    tell_keeps_secrets(one, other, me, seat, a, b)
  }

  if move is :teams and screens.teams(one.names(), one.draft.teams) returns text {
    tell_keeps_secrets(one, other, me, seat, text, text)
  }
}

proof fn wish_is_unseen(game: Game, me: Seat, rival: Seat, animals: [Animal]) {
  require me < game.captains.size, rival != me
  claim if after_wish(game, rival, animals) returns next { look_alike(game, next, me) }
}
