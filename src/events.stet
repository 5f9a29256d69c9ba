// The events that a sports day can have, and the mark that a group of animals earns in each.
import ./draft { team_size }
import ./zoo { Ability, Animal }

// The last three are the opposites of the first three, so that a poor animal can be a good pick.
pub type Skill = speed | strength | swimming | slowness | gentleness | dryness

fn Skill.of(self, animal: Animal) -> Ability {
  match self {
    :speed => animal.speed
    :strength => animal.strength
    :swimming => animal.swimming
    :slowness => 10 - animal.speed
    :gentleness => 10 - animal.strength
    :dryness => 10 - animal.swimming
  }
}

pub type Places = Int where 1 <= it <= 3

// `places` is the most animals that one captain may enter. `per_feud` is added to the mark for each
// pair of them that feuds. No two names begin with the same three letters, to save typing.
pub table Event | title: Str         | places: Places | skills: List<Skill>            | per_feud: Int {
  ballet        | "Water Ballet"     | 2              | [:swimming, :gentleness]       | -12
  canal         | "Canal Relay"      | 3              | [:swimming]                    | -6
  dawdle        | "Slow Race"        | 1              | [:slowness]                    | 0
  egg           | "Egg and Spoon"    | 2              | [:gentleness]                  | -6
  freestyle     | "Freestyle Swim"   | 1              | [:swimming]                    | 0
  lifting       | "Log Lifting"      | 1              | [:strength]                    | 0
  pillows       | "Pillow Fight"     | 2              | [:gentleness]                  | 12
  polo          | "Water Polo"       | 2              | [:strength, :swimming]         | -12
  relay         | "Savanna Relay"    | 3              | [:speed]                       | -6
  rugby         | "Mud Rugby"        | 2              | [:speed, :strength]            | -12
  sand          | "Sandcastles"      | 2              | [:dryness]                     | -6
  sprint        | "Ice Cream Sprint" | 1              | [:speed]                       | 0
  triathlon     | "Triathlon"        | 1              | [:speed, :strength, :swimming] | 0
  tug           | "Tug of War"       | 3              | [:strength]                    | -6
}

// Returns what one animal adds to its group's mark.
pub fn Event.rating(self, animal: Animal) -> Int {
  claim never panics
  claim 1 <= result <= 27

  @skills.sum(skill => skill.of(animal))
}

// Returns the mark that `group` earns, which may be negative, or none if nobody is in it.
pub fn Event.mark(self, group: [Animal]) -> Int? {
  require group.size <= team_size
  claim never panics
  claim (result is none) == group.is_empty()

  // No event has more than three places, so these are all the groups that are ever judged.
  claim if group is [one] { result == @rating(one) }
  claim if group is [one, two] { result == @rating(one) + @rating(two) + @for_pair(one, two) }
  claim if group is [one, two, three] {
    result
      == @rating(one)
        + @rating(two)
        + @rating(three)
        + @for_pair(one, two)
        + @for_pair(one, three)
        + @for_pair(two, three)
  }

  if group.is_empty() { return none }
  group.sum(animal => @rating(animal)) + @per_feud * count_feuds(group)
}

spec fn Event.for_pair(self, one: Animal, other: Animal) -> Int {
  if one.feuds_with(other) { @per_feud } else { 0 }
}

pub fn count_feuds(group: [Animal]) -> Int {
  var count = 0
  for at, animal in group {
    count += group[..at].count(other => animal.feuds_with(other))
  }

  count
}

expect Event.sprint.mark([]) is none
expect Event.sprint.mark([:cheetah]) == 9
expect Event.dawdle.mark([:sloth]) == 9
expect Event.sand.mark([:camel, :dolphin]) == 9 + 1
expect Event.triathlon.mark([:bear]) == 5 + 8 + 6

test "each feuding pair costs its group, except in the pillow fight" {
  expect Event.relay.mark([:cheetah, :hare, :ostrich]) == 9 + 8 + 8
  expect Event.relay.mark([:cheetah, :hare, :gazelle]) == 9 + 8 + 8 - 6
  expect Event.relay.mark([:hyena, :cheetah, :gazelle]) == 7 + 9 + 8 - 12
  expect Event.pillows.mark([:hare, :tortoise]) == 9 + 6 + 12
}
