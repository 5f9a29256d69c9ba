// A computer captain's choices. It's given only what a person in its seat would have been shown,
// and has no way to reach the game itself.
import random
import ./draft { Seat }
import ./events { Event }
import ./guess { Clues, Odds, best_for }
import ./lineup { Lineup }
import ./program { hand_size }
import ./tactics
import ./zoo { Animal }

// Each computer needs luck of its own, so that no deal and no other computer's secrets can sway it.
pub data Computer { luck: Int }

// Every pick is the best for some event, so that a person can read it. Of those that are, this
// takes the one that's likeliest to help in the events that it wasn't dealt.
pub fn Computer.choose_pick(self, clues: Clues) -> Animal {
  claim clues.available.has(result)

  odds = Odds(clues)
  team = clues.teams[clues.seat]
  (targets, for_guesses) = if team.size < hand_size {
    ([@in_own_order(clues.known)[team.size]].list(), List<Animal>())
  } else {
    (odds.guesses(), team[hand_size..].list())
  }

  targets
      .flat_map(event => best_for(event, clues.available))
      .max_by(animal => expected_gain(animal, for_guesses, odds))
    else panic("the animals never run out")
}

// An order that a rival knew would say which of two similar events a pick was for.
fn Computer.in_own_order(self, known: [Event]) -> List<Event> {
  var rng = random.stream(@luck, 0), shuffled = known.list()
  rng.shuffle(edit shuffled)
  shuffled
}

// Returns how much `animal` improves on the best of `picked`, in each event by its odds.
fn expected_gain(animal: Animal, picked: [Animal], odds: Odds) -> F64 {
  Event.all.sum(event => {
    best = picked.map(other => event.rating(other)).max() else 0
    odds.of(event) * F64(max(event.rating(animal) - best, 0)) / F64(event.skills.size)
  })
}

// `blanks` has each seat's team, with nobody entered, and `leavers` left in the draft.
pub fn Computer.choose_lineup(self, blanks: [Lineup], leavers: [Seat], seat: Seat) -> Lineup {
  claim result.team == blanks[seat].team and result.events == blanks[seat].events

  var rng = random.stream(@luck, 1)
  tactics.choose_lineup(blanks, leavers, seat, edit rng)
}
