import random
import ./draft { CaptainCount, Draft }
import ./program { Program }

// The captain in seat 0 has the whole zoo to pick from, and knows three events for swimmers.
fn clues_for(teams: [List<Animal>], given: [Animal] = []) -> Clues {
  Clues {
    seat: 0,
    known: [:canal, :freestyle, :polo],
    pool: Animal.all.list(),
    available: Animal.all.filter(animal => not teams.flatten().has(animal)),
    teams: teams.list(),
    given: given.list(),
  }
}

const swimmers: List<Animal> = [:dolphin, :seal, :crocodile]

test "odd picks give their events away, in whatever order they come" {
  odd: List<Animal> = [:sloth, :penguin, :lion]
  picks = orders[each(0..6)].map(at => odd[at])
  expect Odds(clues_for([swimmers, picks])).guesses() == [:ballet, :dawdle, :rugby]
}

test "a timeout is a clue only if it gives something other than the best all-rounder" {
  blank = Odds(clues_for([[:bear], [:tiger]], given: [:tiger]))
  for event in blank.unknown { expect blank.of(event).is_near(3.0 / 11.0, 1e-9) }
  expect Odds(clues_for([[:bear], [:tiger]])).guesses().has(:triathlon)
  expect Odds(clues_for([[:bear], [:sloth]], given: [:sloth])).guesses().has(:dawdle)
}

test "a pick is judged by what was available at the time" {
  late = Odds(clues_for([[:sloth], [:tortoise, :koala]]))
  early = Odds(clues_for([[:dolphin], [:tortoise, :koala]]))
  expect late.of(:dawdle) > early.of(:dawdle)
}

test "a tie between lifting and tug goes to lifting" {
  teams: List<List<Animal>> = [
    [:elephant, :gazelle, :hare, :rhino, :hyena, :zebra],
    [:bear, :penguin, :meerkat, :ostrich, :giraffe, :dolphin],
  ]

  spare: List<Animal> = [:capybara, :flamingo, :mouse, :otter]
  odds = Odds(Clues {
    seat: 1,
    known: [:dawdle, :egg, :polo],
    pool: (teams.flatten() + spare).sorted_by(animal => animal.name),
    available: spare,
    teams,
    given: [],
  })

  expect odds.guesses() == [:lifting, :relay, :sprint]
}

test "whatever was picked, there are three guesses, in order, and none was dealt" (
  count: CaptainCount,
  seed: u64,
) {
  var rng = random.new(seed), picking = Draft(count, edit rng)
  for _ in 0..rng.between(0, 6 * count) {
    picker = picking.picker() else panic("there are turns left")
    picking.pick(picker, picking.available[rng.below(picking.available.size)])
  }

  seat: Seat = rng.below(count)
  known = Program(count, edit rng).known[seat]
  odds = Odds(Clues {
    seat,
    known,
    pool: picking.pool,
    available: picking.available,
    teams: picking.teams,
    given: picking.teams.flatten().filter(_ => rng.chance(0.3)),
  })

  guesses = odds.guesses()
  expect Set.of(guesses).size == 3 and guesses.is_sorted_by(event => event.name)
  expect not guesses.any(event => known.has(event))
  expect Event.all.sum(event => odds.of(event)).is_near(3.0, 1e-9)
  for other in Event.all.filter(event => not guesses.has(event)) {
    expect guesses.all(event => odds.of(event) >= odds.of(other))
  }
}
