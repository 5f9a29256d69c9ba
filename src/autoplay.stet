// Makes the computers' moves. They go through `Game.play`, so they're checked and announced like a
// person's, and all that's proved of a game holds for them too.
import ./commands { Refusal }
import ./computer { Computer }
import ./draft { Seat, max_captains }
import ./game { Game, look_alike }
import ./lineup { Lineup }
import ./program { program_size }
import ./zoo { Animal }

// For each seat, the luck that a computer would play it with. The game says which seats computers
// have, but it's never given their luck, and so can't show one computer's to another.
pub type Luck = [Int; max_captains]

// Goes on until the game is over or waits only for people.
pub fn move_computers(edit game: Game, luck: Luck, now: MonotonicTime) {
  claim game.awaited_computer() is none

  // Computers never pause.
  claim game.has_no_new_pause(old game)

  while game.awaited_computer() is some(seat) {
    computer = Computer { luck: luck[seat] }
    move_computer(edit game, seat, computer, now) catch _ { panic("no move is refused") }
  }
}

fn move_computer(edit game: Game, seat: Seat, computer: Computer, now: MonotonicTime)
    fails Refusal {
  proved require game.waits_for(seat)

  // A computer never makes an illegal move.
  claim succeeds
  claim game.has_no_new_pause(old game)

  match choose(game, seat, computer) {
    :pick(animal) => game.play(seat, :pick(animal), now)
    :lineup(chosen) => {
      for slot in 0..program_size {
        invariant game.waits_for(seat) and game.has_team_and_events_of(seat, chosen)

        proof lineup.entrants_are_fair(chosen, slot)
        game.play(seat, :enter(chosen.events[slot], chosen.entrants(slot)), now)
      }

      game.play(seat, :submit, now)
    }
  }
}

type Choice = pick(Animal) | lineup(Lineup)

fn choose(game: Game, seat: Seat, computer: Computer) -> Choice {
  claim if game.waits_for(seat) and result is :lineup(chosen) {
    game.has_team_and_events_of(seat, chosen)
  }

  blanks = game.blank_lineups() else return :pick(computer.choose_pick(game.clues(seat)))

  // A computer chooses as soon as the draft ends, so nobody who has left has entered anything.
  :lineup(computer.choose_lineup(blanks, game.leavers(), seat))
}

// Whatever else differs between two games, a computer with the same luck makes the same moves in
// both if a person in its seat couldn't tell them apart. Its guesses come from the same clues.
pub proof fn computer_never_cheats(one: Game, other: Game, seat: Seat, computer: Computer) {
  require look_alike(one, other, seat)
  claim if choose(one, seat, computer) returns a and choose(other, seat, computer) returns b {
    a == b
  }
}
