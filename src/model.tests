// The scoring rules, written again from what players are told, for tests to compare the real ones
// with. It reads the zoo's abilities and feuds, and must call nothing in events, lineup or judge.
import ./events { Event }
import ./zoo { Animal }

pub fn places(event: Event) -> Int {
  match event {
    :dawdle | :freestyle | :lifting | :sprint | :triathlon => 1
    :ballet | :egg | :pillows | :polo | :rugby | :sand => 2
    :canal | :relay | :tug => 3
  }
}

pub fn rating(event: Event, animal: Animal) -> Int {
  match event {
    :relay | :sprint => animal.speed
    :lifting | :tug => animal.strength
    :canal | :freestyle => animal.swimming
    :dawdle => 10 - animal.speed
    :egg | :pillows => 10 - animal.strength
    :sand => 10 - animal.swimming
    :ballet => animal.swimming + 10 - animal.strength
    :polo => animal.strength + animal.swimming
    :rugby => animal.speed + animal.strength
    :triathlon => animal.speed + animal.strength + animal.swimming
  }
}

fn per_feud(event: Event) -> Int {
  match event {
    :pillows => 12
    :ballet | :polo | :rugby => -12
    else => -6
  }
}

pub fn mark(event: Event, group: [Animal]) -> Int? {
  if group.is_empty() { return none }
  var total = 0
  for animal in group {
    total += rating(event, animal)
    for other in group {
      if animal.name < other.name and animal.feuds_with(other) { total += per_feud(event) }
    }
  }

  total
}

// Returns what `group` earns in an event where the rivals entered `others`.
pub fn points(event: Event, group: [Animal], others: [List<Animal>]) -> Int {
  mine = mark(event, group) else return 0
  var total = 2 * others.size
  for other in others {
    theirs = mark(event, other) else continue
    if theirs > mine { total -= 2 }
    if theirs == mine { total -= 1 }
  }

  total
}

// Returns the most that `team` could earn, by trying every lineup. `others` has the rivals'
// entrants for each event.
pub fn most_points(team: [Animal], day: [Event], others: [List<List<Animal>>]) -> Int {
  choices = List.filled_by(day.size, at => {
    groups(team, places(day[at])).map(group => (group, points(day[at], group, others[at])))
  })

  best_total(choices, [])
}

fn best_total(choices: [List<(List<Animal>, Int)>], used: [Animal]) -> Int {
  var most = 0
  first = choices.first() else return 0
  for (group, earned) in first {
    if not group.any(animal => used.has(animal)) {
      most = max(most, earned + best_total(choices[1..], used + group))
    }
  }

  most
}

// Returns every group of at most `size` of the animals, including the empty one.
pub fn groups(animals: [Animal], size: Int) -> List<List<Animal>> {
  var found: List<List<Animal>> = [[]]
  for animal in animals {
    found.append(found.filter(group => group.size < size).map(group => group + [animal]))
  }

  found
}

expect groups(Animal.all, 3).size == 1 + 30 + 435 + 4060
