// The animals, what they're good at, and who can't stand whom.

pub type Ability = Int where 1 <= it <= 9

// Keep these in alphabetical order, since lists are shown in the order of this table.
pub table Animal | speed: Ability | strength: Ability | swimming: Ability {
  bear           | 5              | 8                 | 6
  beaver         | 2              | 4                 | 8
  camel          | 6              | 6                 | 1
  capybara       | 4              | 3                 | 7
  cheetah        | 9              | 4                 | 2
  crocodile      | 3              | 7                 | 8
  dolphin        | 4              | 4                 | 9
  elephant       | 3              | 9                 | 5
  flamingo       | 5              | 1                 | 4
  gazelle        | 8              | 2                 | 3
  giraffe        | 6              | 5                 | 1
  gorilla        | 4              | 8                 | 1
  hare           | 8              | 1                 | 2
  hippo          | 4              | 8                 | 6
  hyena          | 7              | 5                 | 3
  kangaroo       | 7              | 5                 | 4
  koala          | 2              | 2                 | 2
  lion           | 7              | 7                 | 2
  meerkat        | 5              | 1                 | 1
  mouse          | 3              | 1                 | 3
  ostrich        | 8              | 4                 | 1
  otter          | 5              | 2                 | 8
  panda          | 2              | 6                 | 3
  penguin        | 2              | 2                 | 9
  rhino          | 5              | 9                 | 2
  seal           | 3              | 4                 | 8
  sloth          | 1              | 2                 | 5
  tiger          | 7              | 7                 | 5
  tortoise       | 1              | 4                 | 1
  zebra          | 7              | 4                 | 3
}

// Most feuds are between animals that suit the same events, so that the obvious team has a catch.
const feuds: List<(Animal, Animal)> = [
  (:bear, :panda),
  (:bear, :tiger),
  (:beaver, :otter),
  (:camel, :giraffe),
  (:capybara, :crocodile),
  (:cheetah, :gazelle),
  (:cheetah, :hyena),
  (:crocodile, :hippo),
  (:dolphin, :seal),
  (:elephant, :mouse),
  (:elephant, :rhino),
  (:flamingo, :meerkat),
  (:gorilla, :hippo),
  (:gorilla, :rhino),
  (:hare, :tortoise),
  (:hyena, :lion),
  (:kangaroo, :ostrich),
  (:koala, :sloth),
  (:lion, :tiger),
  (:lion, :zebra),
  (:penguin, :seal),
]

pub fn Animal.feuds_with(self, other: Animal) -> Bool {
  feuds.has((self, other)) or feuds.has((other, self))
}

test "every animal has a feud, and never with itself" {
  for animal in Animal.all {
    expect Animal.all.any(other => animal.feuds_with(other))
    expect not animal.feuds_with(animal)
  }
}

expect Animal.all.map(animal => animal.name).is_sorted()
