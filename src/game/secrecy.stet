// Proves that a game tells a captain nothing that depends on what they mustn't know yet.
//
// Take two games that look alike to one captain, however their secrets differ. They still do after
// any step, unless that step reveals something that differs. Nothing here is run by the server.
part of game

// True if the games agree in all that the captain at `me` may know, and in what they've been told.
// They may differ in the rivals' events, wish lists, lineups and mail.
pub spec fn look_alike(one: Game, other: Game, me: Seat) -> Bool {
  me < one.captains.size
    and one.captains == other.captains
    and one.progress == other.progress
    and one.stage == other.stage
    and one.pace == other.pace
    and one.countdown == other.countdown
    and one.needs_warning == other.needs_warning
    and one.given == other.given
    and one.draft.pool == other.draft.pool
    and one.mail[me] == other.mail[me]
    and one.program.known[me] == other.program.known[me]
    and one.draft.wishes_of(me) == other.draft.wishes_of(me)
    and one.lineups.get(me) == other.lineups.get(me)
    and reveal_the_same(one, other)
}

// These are the only three ways in which a secret may show: the animal that a timeout gives is
// public like any pick, the program is revealed after the draft, and the lineups at the judging.
pub spec fn reveal_the_same(one: Game, other: Game) -> Bool {
  one.draft.teams == other.draft.teams
    and one.draft.turn == other.draft.turn
    and one.draft.available == other.draft.available
    and (one.stage is :drafting or other.stage is :drafting or one.program == other.program)
    and (one.stage is not :over or other.stage is not :over or one.lineups == other.lineups)
}

// All that the lobby can do to a game. Add a case for each new public method that changes one.
pub type Step =
  | play(seat: Seat, move: Move)
  | leave(Seat)
  | hear_from(Seat)
  | tick
  | take_mail(Seat)

// A refusal is told to the captain who made the move, so it's compared too.
fn after(game: Game, step: Step, now: MonotonicTime) -> Game {
  match step {
    :play(seat, move) => after_play(game, seat, move, now)
    :leave(seat) => after_leave(game, seat, now)
    :hear_from(seat) => after_hear_from(game, seat, now)
    :tick => after_tick(game, now)
    :take_mail(seat) => after_take_mail(game, seat)
  }
}

fn after_play(take game: Game, seat: Seat, move: Move, now: MonotonicTime) -> Game {
  game.play(seat, move, now) catch refused { game.tell(seat, refused.message) }
  game
}

fn after_leave(take game: Game, seat: Seat, now: MonotonicTime) -> Game {
  game.leave(seat, now)
  game
}

fn after_hear_from(take game: Game, seat: Seat, now: MonotonicTime) -> Game {
  game.hear_from(seat, now)
  game
}

fn after_tick(take game: Game, now: MonotonicTime) -> Game {
  game.tick(now)
  game
}

fn after_take_mail(take game: Game, seat: Seat) -> Game {
  _ = game.take_mail(seat)
  game
}

// The start of a game shows only the captain's own part of the program.
pub proof fn start_keeps_secrets(
  captains: List<Captain>,
  opening: Draft,
  day: Program,
  other_day: Program,
  pace: Pace,
  me: Seat,
  now: MonotonicTime,
) {
  require me < captains.size, captains.size == opening.captain_count, opening.turn == 0
  require day.known.size == captains.size, other_day.known.size == captains.size
  require day.known[me] == other_day.known[me]
  claim if Game(captains, opening, day, pace, now) returns one
      and Game(captains, opening, other_day, pace, now) returns other {
    look_alike(one, other, me)
  }

  progress = List.filled(captains.size, Progress {})
  mail = List.filled(captains.size, Text())
  a = Game {
    captains,
    progress,
    mail,
    draft: opening,
    program: day,
    pace,
    countdown: :running(now),
  }

  b = Game { ..a, program: other_day }
  open_draft_keeps_secrets(a, b, me)
  if after_open_draft(a) returns one and after_open_draft(b) returns other {
    continue_draft_keeps_secrets(one, other, me, now)
  }
}

// No move, refusal, departure or tick of the clock shows a secret.
pub proof fn step_keeps_secrets(one: Game, other: Game, me: Seat, step: Step, now: MonotonicTime) {
  require look_alike(one, other, me)
  claim if after(one, step, now) returns a and after(other, step, now) returns b {
    stay_alike(a, b, me)
  }

  if step is :play(seat, move) { play_keeps_secrets(one, other, me, seat, move, now) }
  if step is :leave(seat) { leave_keeps_secrets(one, other, me, seat, now) }
  if step is :tick { tick_keeps_secrets(one, other, me, now) }
}

pub spec fn stay_alike(one: Game, other: Game, me: Seat) -> Bool {
  look_alike(one, other, me) or not reveal_the_same(one, other)
}

// Unless a rival picks, submits, pauses or unpauses, a captain can't even tell that they made a
// move. A pause that runs out shows when its captain last typed a line, but not what it was.
pub proof fn private_move_is_unseen(
  game: Game,
  me: Seat,
  rival: Seat,
  move: Move,
  now: MonotonicTime,
) {
  require me < game.captains.size, rival != me, move is not (:pick(_) | :submit | :pause | :unpause)
  claim if after_play(game, rival, move, now) returns next { look_alike(game, next, me) }

  if move is :wish(animals) { wish_is_unseen(game, me, rival, animals) }
}

// Nor does a secret show in anything that the lobby can ask of a game.
pub proof fn queries_keep_secrets(one: Game, other: Game, me: Seat, now: MonotonicTime) {
  require look_alike(one, other, me)
  claim if one.status(me, now) returns a and other.status(me, now) returns b { a == b }
  claim one.animals() == other.animals()
  claim one.clues(me) == other.clues(me) and one.blank_lineups() == other.blank_lineups()
  claim one.awaited_computer() == other.awaited_computer() and one.leavers() == other.leavers()
  claim one.has_submitted(me) == other.has_submitted(me)
  claim one.is_due(now) == other.is_due(now) and one.is_over() == other.is_over()
}
