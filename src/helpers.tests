// What the tests of several modules share.
import random
import ./draft { CaptainCount, Draft, Seat }
import ./events { Event }
import ./guess { Clues }
import ./program { Program }
import ./zoo { Animal }

// This is written out, so that it checks the game's own text.
pub const pause_limit = "Your pause ends if you type nothing for 5 minutes.\n"

pub fn program_from(count: CaptainCount, seed: Int) -> Program {
  var rng = random.new(seed)
  Program(count, edit rng)
}

// Returns the seed of another program, of which the captain at `seat` knows the same events.
pub fn seed_with_same_hand(count: CaptainCount, first_seed: Int, seat: Seat) -> Int {
  day = program_from(count, first_seed)
  var seed = first_seed
  loop {
    seed += 1
    other = program_from(count, seed)
    if other.known[seat] == day.known[seat] and other.events != day.events { return seed }
  }
}

pub fn clues_in(picking: Draft, seat: Seat, known: [Event], given: [Animal] = []) -> Clues {
  clues_from(picking.teams, seat, known, given, picking.pool)
}

// For teams that are written by hand, and so needn't come from a real draft.
pub fn clues_from(
  teams: [List<Animal>],
  seat: Seat,
  known: [Event],
  given: [Animal] = [],
  pool: [Animal] = Animal.all,
) -> Clues {
  Clues {
    seat,
    known: known.list(),
    pool: pool.list(),
    available: pool.filter(animal => not teams.any(team => team.has(animal))),
    teams: teams.list(),
    given: given.list(),
  }
}
