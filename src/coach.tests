import random
import ./program { Program }
import ./draft { CaptainCount }
import ./zoo { Animal }

// Deals a game, and gives each captain a lineup that was thrown together.
fn random_lineups(captain_count: CaptainCount, seed: u64) -> List<Lineup> {
  var rng = random.new(seed), animals = Animal.all, lineups = List<Lineup>()
  rng.shuffle(edit animals)
  day = Program(captain_count, edit rng).events
  for seat in 0..captain_count {
    var lineup = Lineup(animals[seat * 6..seat * 6 + 6].list(), day)
    for _ in 0..8 {
      event = day[rng.below(6)]
      lineup.enter(event, rng.sample(lineup.team, rng.between(1, event.places)))
    }

    lineups.push(lineup)
  }

  lineups
}

// The plain way: try each animal on the bench and in every event that has room, as a captain could.
fn most_points(lineup: Lineup, unplaced: [Animal], rivals: [Lineup]) -> Int {
  animal = unplaced.first() else return judge.total_points(lineup, rivals)
  var most = most_points(lineup, unplaced[1..], rivals)
  for slot, event in lineup.events {
    if lineup.entrants(slot).size == event.places { continue }
    var tried = copy lineup
    tried.enter(event, lineup.entrants(slot) + [animal]) catch _ { panic("there was room") }
    most = max(most, most_points(tried, unplaced[1..], rivals))
  }

  most
}

test "the best lineup scores as much as trying every lineup does" {
  lineups = random_lineups(each(2, 3, 4), each(1, 2))
  (submitted, rivals) = (lineups[0], lineups[1..])
  most = most_points(Lineup(submitted.team, submitted.events), submitted.team, rivals)
  expect judge.total_points(best_lineup(submitted, rivals), rivals) == most
}

test "a lineup that can't be beaten is left as it is" (captain_count: CaptainCount, seed: u64) {
  lineups = random_lineups(captain_count, seed)
  best = best_lineup(lineups[0], lineups[1..])
  expect best_lineup(best, lineups[1..]) == best
}

test "the advice changes no more than it has to" {
  day: List<Event> = [:dawdle, :freestyle, :lifting, :relay, :sprint, :triathlon]
  var mine = Lineup([:lion, :otter, :sloth, :hare, :rhino, :seal], day)
  var theirs = Lineup([:tortoise, :gazelle, :bear, :tiger, :mouse, :camel], day)
  for slot, event in day { mine.enter(event, [mine.team[slot]]) }
  theirs.enter(:dawdle, [:mouse])

  // Only the sloth is slower than the mouse, so it swaps with the lion.
  best = best_lineup(mine, [theirs])
  expect List.filled_by(6, slot => best.entrants(slot))
    == [[:sloth], [:otter], [:lion], [:hare], [:rhino], [:seal]]
}
