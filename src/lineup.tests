fn empty_lineup() -> Lineup {
  Lineup(
    [:lion, :otter, :sloth, :hare, :rhino, :seal],
    [:dawdle, :egg, :polo, :relay, :sprint, :tug],
  )
}

test "entering an event replaces its entrants, and moves animals from other events" {
  var lineup = empty_lineup()
  lineup.enter(:relay, [:hare, :lion, :otter])
  lineup.enter(:sprint, [:rhino])
  lineup.enter(:sprint, [:hare])
  expect lineup.entrants(3) == [:lion, :otter]
  expect lineup.entrants(4) == [:hare]
  expect lineup.bench() == [:sloth, :rhino, :seal]

  lineup.enter(:relay, [])
  expect lineup.bench() == [:lion, :otter, :sloth, :rhino, :seal]
}

test "an animal that's named twice enters once" {
  var lineup = empty_lineup()
  lineup.enter(:tug, [:rhino, :rhino])
  expect lineup.entrants(5) == [:rhino]
}

test "an entry needs an event on the program, the captain's own animals and enough places" {
  var lineup = empty_lineup()
  expect lineup.enter(:rugby, [:lion]) fails :not_on_program
  expect lineup.enter(:tug, [:lion, :bear]) fails :not_on_team(:bear)
  expect lineup.enter(:egg, [:hare, :otter, :sloth]) fails :too_many
  expect lineup == empty_lineup()
}
