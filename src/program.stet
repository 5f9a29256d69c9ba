// The day's program, and the part of it that each captain knows during the draft.
import random
import ./draft { CaptainCount }
import ./events { Event }

pub const program_size = 6
pub const hand_size = 3  // how many events each captain is dealt

// Both kinds of list are in alphabetical order, so their order says nothing about the deal.
pub type Program {
  pub readonly events: List<Event>,
  pub readonly known: List<List<Event>>,  // for each seat
}
  claim @events.size == program_size

// The positions in the shuffled program that each seat knows. Everyone knows half, every event is
// known to someone, and any two captains have as much in common as any other two.
pub fn hands(captain_count: CaptainCount) -> List<[Size; hand_size]> {
  match captain_count {
    2 => [[0, 1, 2], [3, 4, 5]]
    3 => [[0, 1, 2], [2, 3, 4], [4, 5, 0]]
    else => [[0, 1, 2], [0, 3, 4], [1, 3, 5], [2, 4, 5]]
  }
}

pub fn Program.new(captain_count: CaptainCount, edit rng: random.Rng) -> Program {
  var deck = Event.all
  rng.shuffle(edit deck)
  Program {
    events: deck[..program_size].sorted_by(event => Int(event)),
    known: hands(captain_count)
      .map(hand => hand.map(at => deck[at]).sorted_by(event => Int(event))),
  }
}

test "the deal is even, and covers a program of different events" (count: CaptainCount, seed: u64) {
  var rng = random.new(seed)
  program = Program(count, edit rng)
  expect Set.of(program.events).size == 6
  expect Set.of(program.known.flatten()) == Set.of(program.events)
  expect program.known.size == count
  for seat, mine in program.known {
    expect Set.of(mine).size == 3
    expect mine.is_sorted_by(event => event.name)
    for theirs in program.known[..seat] {
      expect mine.count(event => theirs.has(event)) == if count == 2 { 0 } else { 1 }
    }
  }
}
