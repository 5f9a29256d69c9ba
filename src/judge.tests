import random
import ./draft { CaptainCount }
import ./model

const day: List<Event> = [:dawdle, :egg, :polo, :relay, :sprint, :tug]

fn points_by_event(lineups: [Lineup], seat: Int) -> List<Int> {
  List.filled_by(6, slot => event_points(lineups[seat], slot, rivals_of(lineups, seat)))
}

test "an event gives two points for each rival beaten, and one for each tie" {
  var ann = Lineup([:lion, :otter, :sloth, :hare, :rhino, :seal], day)
  ann.enter(:dawdle, [:sloth])       // 9
  ann.enter(:sprint, [:hare])        // 8
  ann.enter(:tug, [:lion, :rhino])   // 16
  ann.enter(:polo, [:otter, :seal])  // 22

  var bob = Lineup([:tortoise, :gazelle, :bear, :tiger, :mouse, :camel], day)
  bob.enter(:dawdle, [:tortoise])   // 9
  bob.enter(:sprint, [:gazelle])    // 8
  bob.enter(:tug, [:bear, :tiger])  // 15, less 6 for their feud
  bob.enter(:egg, [:mouse])         // 9

  var cat = Lineup([:cheetah, :koala, :panda, :hippo, :zebra, :dolphin], day)
  cat.enter(:dawdle, [:koala])       // 8
  cat.enter(:sprint, [:cheetah])     // 9
  cat.enter(:tug, [:panda, :zebra])  // 10

  lineups = [ann, bob, cat]
  expect points_by_event(lineups, 0) == [3, 0, 4, 0, 1, 4]
  expect points_by_event(lineups, 1) == [3, 4, 0, 0, 1, 0]
  expect points_by_event(lineups, 2) == [0, 0, 0, 0, 4, 2]
  expect total_points(ann, [bob, cat]) == 12
}

test "even a negative mark beats not turning up" {
  expect points_against(-1, none) == 2
  expect points_against(none, -1) == 0
}

test "every group that could enter any event gets the model's mark" {
  event = each(Event.all)
  expect event.places == model.places(event)
  for group in model.groups(Animal.all, event.places) {
    expect event.mark(group) == model.mark(event, group)
    expect event.mark(group.reversed()) == model.mark(event, group)
  }
}

test "two, three or four captains get the model's points" (count: CaptainCount, seed: u64) {
  var rng = random.new(seed), lineups = List<Lineup>()
  on_program = rng.sample(Event.all, 6)
  animals = rng.sample(Animal.all, 6 * count)
  var entries = List.filled(6, List.filled(count, List<Animal>()))  // for each event and seat
  for seat in 0..count {
    team = animals[seat * 6..seat * 6 + 6]
    for animal in team {
      slot = rng.below(6)
      edit group = entries[slot][seat]
      if group.size < model.places(on_program[slot]) { group.push(animal) }
    }

    var lineup = Lineup(team.list(), on_program)
    for slot, event in on_program { lineup.enter(event, entries[slot][seat]) }
    lineups.push(lineup)
  }

  for seat in 0..count {
    expected = List.filled_by(6, slot => {
      groups = entries[slot]
      model.points(on_program[slot], groups[seat], groups[..seat] + groups[seat + 1..])
    })

    expect points_by_event(lineups, seat) == expected
    expect total_points(lineups[seat], rivals_of(lineups, seat)) == expected.sum()
  }
}
