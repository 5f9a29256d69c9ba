fn new_draft(captain_count: CaptainCount, seed: Int = 1) -> Draft {
  var rng = random.new(seed)
  Draft(captain_count, edit rng)
}

// Builds a draft that has exactly these animals.
fn draft_of_two(pool: [Animal]) -> Draft {
  Draft { ..new_draft(2), pool: copy pool, available: copy pool }
}

test "the order reverses after each round, and every team ends up full" {
  var draft = new_draft(3), order = List<Int>()
  while draft.picker() is some(seat) {
    order.push(seat)
    draft.pick(seat, draft.available[0])
  }

  expect order == [0, 1, 2, 2, 1, 0, 0, 1, 2, 2, 1, 0, 0, 1, 2, 2, 1, 0]
  expect draft.teams.all(team => team.size == 6)
  expect draft.available.size == 4
  expect draft.pick(each(0, 1, 2), draft.available[0]) fails :not_your_turn
}

test "a pick is refused out of turn, or if the animal is taken or isn't in the game" {
  var draft = draft_of_two(Animal.all[..16])
  expect draft.pick(1, :bear) fails :not_your_turn
  draft.pick(0, :bear)
  expect draft.pick(1, :bear) fails :not_available
  expect draft.pick(1, :zebra) fails :not_available
  expect draft.teams == [[:bear], []]
}

test "a timeout skips the wishes that have gone, and ignores other captains' lists" {
  var draft = draft_of_two(Animal.all[..16])
  draft.set_wishes(0, [:hare, :camel])
  draft.set_wishes(1, [:zebra, :hare, :gazelle, :beaver])
  expect draft.time_out(0) == :hare
  expect draft.time_out(1) == :gazelle
  expect draft.time_out(1) == :beaver
  expect draft.time_out(0) == :camel
}

test "with no wish left, a timeout gets the best all-rounder, and the first by name in a tie" {
  var draft = draft_of_two(Animal.all[..16])
  draft.set_wishes(1, [:bear])
  expect draft.time_out(0) == :bear       // 19
  expect draft.time_out(1) == :crocodile  // 18, like the hippo
  expect draft.time_out(1) == :hippo
}

expect new_draft(4).pool.size == 28
expect new_draft(2, seed: 1).pool != new_draft(2, seed: 2).pool
