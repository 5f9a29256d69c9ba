import ./draft { CaptainCount }
import ./events { Event }
import ./program { Program }
import ./zoo { Animal }

fn random_blanks(count: CaptainCount, edit rng: random.Rng) -> List<Lineup> {
  (animals, day) = (rng.sample(Animal.all, 6 * count), Program(count, edit rng).events)
  animals.chunks(6).map(team => Lineup(team.list(), day))
}

test "no animal sits on the bench if it could enter an empty event or raise a mark" (
  count: CaptainCount,
  seed: u64,
) {
  var rng = random.new(seed)
  blanks = random_blanks(count, edit rng)
  chosen = choose_lineup(blanks, [], rng.below(count), edit rng)
  for slot, event in chosen.events {
    group = chosen.entrants(slot)
    if group.size == event.places { continue }
    expect chosen.bench()
      .all(animal => judge.points_against(event.mark(group + [animal]), event.mark(group)) < 2)
  }
}

test "a team that wins every event with one animal in each does just that" (seed: u64) {
  day: List<Event> = [:dawdle, :freestyle, :lifting, :sand, :sprint, :triathlon]
  stars = Lineup([:sloth, :penguin, :rhino, :meerkat, :cheetah, :bear], day)
  others = Lineup([:zebra, :hyena, :capybara, :flamingo, :mouse, :otter], day)
  var rng = random.new(seed)
  chosen = choose_lineup([others, stars], [], 1, edit rng)
  for slot in 0..6 { expect chosen.entrants(slot).size == 1 }
}

test "the same teams and program usually lead to several lineups" {
  varied = List.filled_by(10, seed => {
    var rng = random.new(seed)
    blanks = random_blanks(2, edit rng)
    Set.of(List.filled_by(10, _ => choose_lineup(blanks, [], 0, edit rng).squads)).size
  })

  expect varied.count(choices => choices > 1) >= 8
}

test "a leaver's team makes no difference to the lineup" (seed: u64) {
  var rng = random.new(seed)
  [own, rival, one, other] = random_blanks(4, edit rng) else panic("there are four teams")
  chosen = [one, other].map(leaver => {
    var luck = random.stream(seed, 1)
    choose_lineup([own, leaver, rival], [1], 0, edit luck)
  })

  expect chosen[0] == chosen[1]
}
