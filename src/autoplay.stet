// Makes the computers' moves. They go through `Game.play`, so they're checked and announced like a
// person's, and all that's proved of a game holds for them too.
import ./commands { Move }
import ./computer { Computer }
import ./draft { Seat }
import ./game { Game }
import ./program { program_size }

// Goes on until the game is over or waits only for people. `computers` has an entry for each seat.
pub fn move_computers(edit game: Game, computers: [Computer?], now: MonotonicTime) {
  claim game.awaited_computer() is none

  while game.awaited_computer() is some(seat) {
    computer = computers[seat] else panic("the game and its room agree on who is a computer")
    for move in choose_moves(game, seat, computer) {
      game.play(seat, move, now) catch _ { panic("a computer's moves are legal") }
    }
  }
}

// Returns a pick, or a whole lineup and its submission.
fn choose_moves(game: Game, seat: Seat, computer: Computer) -> List<Move> {
  blanks = game.blank_lineups() else return [:pick(computer.choose_pick(game.clues(seat)))]
  chosen = computer.choose_lineup(blanks, seat)
  List.filled_by(program_size, slot => Move.enter(chosen.events[slot], chosen.entrants(slot)))
    + [Move.submit]
}
