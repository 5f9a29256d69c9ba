import random
import ./draft { CaptainCount, Draft }
import ./helpers { clues_from, clues_in }
import ./model
import ./program { Program }

// The captain in seat 0 has the whole zoo to pick from, and knows three events for swimmers.
fn clues_for(teams: [List<Animal>], given: [Animal] = []) -> Clues {
  clues_from(teams, 0, [:canal, :freestyle, :polo], given)
}

const swimmers: List<Animal> = [:dolphin, :seal, :crocodile]

test "odd picks give their events away, in whatever order they come" {
  odd: List<Animal> = [:sloth, :penguin, :lion]
  picks = orders[each(0..6)].map(at => odd[at])
  expect Odds(clues_for([swimmers, picks])).guesses() == [:ballet, :dawdle, :rugby]
}

test "a timeout is a clue only if it gives something other than the best all-rounder" {
  blank = Odds(clues_for([[:bear], [:tiger]], given: [:tiger]))
  for event in blank.unknown { expect blank.of(event).is_near(3.0 / 11.0, 1e-9) }
  expect Odds(clues_for([[:bear], [:tiger]])).guesses().has(:triathlon)
  expect Odds(clues_for([[:bear], [:sloth]], given: [:sloth])).guesses().has(:dawdle)
}

test "a pick is judged by what was available at the time" {
  late = Odds(clues_for([[:sloth], [:tortoise, :koala]]))
  early = Odds(clues_for([[:dolphin], [:tortoise, :koala]]))
  expect late.of(:dawdle) > early.of(:dawdle)
}

test "a tie between lifting and tug goes to lifting" {
  teams: List<List<Animal>> = [
    [:elephant, :gazelle, :hare, :rhino, :hyena, :zebra],
    [:bear, :penguin, :meerkat, :ostrich, :giraffe, :dolphin],
  ]

  spare: List<Animal> = [:capybara, :flamingo, :mouse, :otter]
  pool = (teams.flatten() + spare).sorted_by(animal => animal.name)
  odds = Odds(clues_from(teams, 1, [:dawdle, :egg, :polo], pool: pool))
  expect odds.guesses() == [:lifting, :relay, :sprint]
}

// What some captain has been shown, at some point of a draft in which everyone picks at random.
fn random_clues(count: CaptainCount, edit rng: random.Rng) -> Clues {
  var picking = Draft(count, edit rng)
  for _ in 0..rng.between(0, 6 * count) {
    picker = picking.picker() else panic("there are turns left")
    picking.pick(picker, picking.available[rng.below(picking.available.size)])
  }

  seat: Seat = rng.below(count)
  known = Program(count, edit rng).known[seat]
  clues_in(picking, seat, known, given: picking.teams.flatten().filter(_ => rng.chance(0.3)))
}

test "whatever was picked, there are three guesses, in order, and none was dealt" (
  count: CaptainCount,
  seed: u64,
) {
  var rng = random.new(seed)
  clues = random_clues(count, edit rng)
  odds = Odds(clues)
  guesses = odds.guesses()
  expect Set.of(guesses).size == 3 and guesses.is_sorted_by(event => event.name)
  expect not guesses.any(event => clues.known.has(event))
  expect Event.all.sum(event => odds.of(event)).is_near(3.0, 1e-9)
  for other in Event.all.filter(event => not guesses.has(event)) {
    expect guesses.all(event => odds.of(event) >= odds.of(other))
  }
}

// No pick can tell apart two events that rate every animal alike. A rounding error parts them in
// very few drafts, so this needs many.
test "of two events that no pick can tell apart, the later is never likelier or guessed alone" {
  set_time_limit(120s)
  twins = Event.all.flat_map(first => Event.all.filter_map(later => {
    are_alike = Animal.all.all(animal => model.rating(first, animal) == model.rating(later, animal))
    if first.name < later.name and are_alike { some((first, later)) } else { none }
  }))

  expect twins.size == 4
  var rng = random.new(1)
  for _ in 0..10_000 {
    clues = random_clues(rng.between(2, 4), edit rng)
    odds = Odds(clues)
    for (first, later) in twins {
      if clues.known.has(first) or clues.known.has(later) { continue }
      expect odds.of(first) == odds.of(later)
      expect odds.guesses().has(first) or not odds.guesses().has(later)
    }
  }
}

test "weights that only a rounding error parts are leveled, whatever else is near them" (
  seed: u64,
) {
  var rng = random.new(seed)
  base = 1.0 + rng.float()
  near = List.filled_by(6, _ => base * (1.0 + 1e-11 * rng.float()))
  leveled = level_ties(near + near.map(weight => weight * (1.0 + 4e-13)) + [base * (1.0 + 1e-10)])
  expect leveled[..6] == leveled[6..12]
  expect leveled[..12].all(weight => weight < leveled[12])
}
