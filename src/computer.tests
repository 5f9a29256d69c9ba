import ./draft { CaptainCount, Draft }
import ./helpers { clues_from, clues_in }
import ./model
import ./program { Program }

fn adds_most(event: Event, animal: Animal, available: [Animal]) -> Bool {
  available.has(animal)
    and available.all(other => model.rating(event, other) <= model.rating(event, animal))
}

test "three picks are the best for its own three events, and three for what it guesses then" (
  count: CaptainCount,
  seed: u32,
) {
  var rng = random.stream(seed, 2), picking = Draft(count, edit rng)
  me: Seat = rng.below(count)
  known = Program(count, edit rng).known[me]
  var suited = List<List<Event>>()  // for each of its first three picks
  while picking.picker() is some(seat) {
    if seat != me {
      picking.pick(seat, picking.available[rng.below(picking.available.size)])
      continue
    }

    clues = clues_in(picking, seat, known)
    animal = Computer { luck: seed }.choose_pick(clues)
    if suited.size < 3 {
      suited.push(known.filter(event => adds_most(event, animal, clues.available)))
    } else {
      expect Odds(clues).guesses().any(event => adds_most(event, animal, clues.available))
    }

    picking.pick(seat, animal)
  }

  expect suited[0].any(first => suited[1].any(second => {
    suited[2].any(third => Set.of([first, second, third]).size == 3)
  }))
}

test "its last three picks cover each event that a rival gave away" {
  var teams: List<List<Animal>> = [[:dolphin, :cheetah, :meerkat], [:sloth, :penguin, :lion]]
  for _ in 0..3 {
    clues = clues_from(teams, 0, [:freestyle, :sand, :sprint], given: teams[1][3..])
    teams[0].push(Computer { luck: 0 }.choose_pick(clues))
    available = Animal.all.filter(other => not teams.flatten().has(other))
    teams[1].push(best_for(:triathlon, available)[0])
  }

  expect teams[0][3..].has(:otter) and teams[0][3..].has(:tortoise)
  expect teams[0][3..].any(animal => model.rating(:rugby, animal) == 14)
}
