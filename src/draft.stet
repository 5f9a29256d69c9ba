// The draft: whose turn it is, which animals are left, and what a captain gets by timing out.
import random
import ./zoo { Animal }

pub const min_captains = 2
pub const max_captains = 4
pub const team_size = 6
const spare_animals = 4  // so that even the last pick is a choice

pub type CaptainCount = Int where min_captains <= it <= max_captains

// A captain's position in the first round, from 0.
pub type Seat = Int where 0 <= it < max_captains

pub type PickRefusal = not_your_turn | not_available

pub type Draft {
  pub readonly captain_count: CaptainCount,
  pub readonly pool: List<Animal>,  // every animal in this game, picked or not
  pub readonly available: List<Animal>,
  pub readonly teams: List<List<Animal>>,  // for each seat, in the order picked
  pub readonly turn: Size,                 // the number of picks so far
  wishes: List<List<Animal>>,              // for each seat, with the favorite first
}
  claim @teams.size == @captain_count and @wishes.size == @captain_count

  // No animal is drafted twice, whether by one captain or by two.
  claim every team in @teams { has_no_repeats(team) }
  claim every seat, team in @teams {
    every other in 0..seat {
      every animal in team { not @teams[other].has(animal) }
    }
  }
  claim has_no_repeats(@available)
  claim every team in @teams {
    every animal in team { not @available.has(animal) }
  }

  // No animal vanishes, and none comes from outside the game.
  claim every animal: Animal {
    @pool.has(animal) == (@available.has(animal) or any team in @teams { team.has(animal) })
  }
  claim every method { @pool == old @pool and @captain_count == old @captain_count }

  // Neither a pick nor a timeout changes anyone's wish list.
  claim every method except [set_wishes] { @wishes == old @wishes }

  // Each captain gets one animal in each round, and the animals never run out.
  claim @turn <= @captain_count * team_size
  claim every seat, team in @teams { team.size == picks_made(seat, @turn, @captain_count) }
  claim @available.size + @turn >= @captain_count * team_size

pub spec fn has_no_repeats(animals: [Animal]) -> Bool {
  every at in 0..animals.size {
    every before in 0..at { animals[before] != animals[at] }
  }
}

// The order reverses after each round, as in 0 1 2 2 1 0.
spec fn picks_made(seat: Int, turn: Int, captain_count: CaptainCount) -> Int {
  rounds = turn / captain_count
  place_in_round = if rounds % 2 == 0 { seat } else { captain_count - 1 - seat }
  if place_in_round < turn % captain_count { rounds + 1 } else { rounds }
}

// Draws a game's animals from the zoo.
pub fn Draft.new(captain_count: CaptainCount, edit rng: random.Rng) -> Draft {
  claim result.captain_count == captain_count and result.turn == 0
  claim every wishes in result.wishes { wishes.is_empty() }

  var pool = Animal.all.list()
  while pool.size > captain_count * team_size + spare_animals {
    _ = pool.remove(rng.below(pool.size))
  }

  Draft {
    captain_count,
    pool,
    available: pool,
    teams: List.filled(captain_count, List<Animal>()),
    turn: 0,
    wishes: List.filled(captain_count, List<Animal>()),
  }
}

// Returns the seat whose turn it is, or none once the teams are full.
pub fn Draft.picker(self) -> Seat? {
  claim (result is none) == @teams.all(team => team.size == team_size)

  // Nobody picks while another captain has fewer animals.
  claim if result is some(seat) {
    seat < @captain_count and @teams.all(team => team.size >= @teams[seat].size)
  }

  if @turn == @captain_count * team_size { return none }
  seat_at(@turn, @captain_count)
}

fn seat_at(turn: Size, captain_count: CaptainCount) -> Seat {
  place = turn % captain_count
  if (turn / captain_count) % 2 == 0 { place } else { captain_count - 1 - place }
}

// Returns who got which animal in each of the turns `from..to`.
pub fn picks_in_turns(teams: [List<Animal>], from: Size, to: Size) -> List<(Seat, Animal)> {
  List.filled_by(to - from, at => {
    seat = seat_at(from + at, teams.size)
    (seat, teams[seat][(from + at) / teams.size])
  })
}

pub fn Draft.pick(edit self, seat: Seat, animal: Animal) fails PickRefusal {
  claim succeeds == ((old self).picker() == seat and (old @available).has(animal))
  claim (fails :not_your_turn) == ((old self).picker() != seat)
  claim if fails { identical(self, old self) }
  claim if succeeds {
    @teams == (old @teams).with_item_at(seat, (old @teams)[seat] + [animal])
  }

  // Every other animal stays available.
  claim if succeeds {
    @available == (old @available).filter(other => other != animal)
  }

  if @picker() != seat { fail PickRefusal.not_your_turn }
  at = @available.find(animal) else fail PickRefusal.not_available
  _ = @available.remove(at)
  @teams[seat].push(animal)
  @turn += 1
}

// Returns a captain's wish list, including the animals that have gone.
pub fn Draft.wishes_of(self, seat: Seat) -> [Animal] { @wishes[seat] }

pub spec fn Draft.has_wishes_of(self, other: Draft) -> Bool { @wishes == other.wishes }

pub fn Draft.set_wishes(edit self, seat: Seat, take wishes: List<Animal>) {
  require seat < @captain_count
  claim identical(self, Draft { ..old self, wishes: (old @wishes).with_item_at(seat, wishes) })

  @wishes[seat] = wishes
}

// Picks for the captain whose turn it is, and returns the animal that they got.
pub fn Draft.time_out(edit self, seat: Seat) -> Animal {
  require @picker() == seat
  claim @teams == (old @teams).with_item_at(seat, (old @teams)[seat] + [result])
  claim @available == (old @available).filter(other => other != result)
  claim (old self).is_timeout_pick(seat, result)

  animal = @wishes[seat].first_where(wish => @available.has(wish)) else @best_all_rounder()
  @pick(seat, animal) catch _ { panic("it's their turn, and the animal is available") }
  animal
}

// If any wish on their own list is available, they get that one or a higher one. Otherwise they get
// the best all-rounder, and the first in a tie. That leaves no choice by which a secret could show.
pub spec fn Draft.is_timeout_pick(self, seat: Seat, animal: Animal) -> Bool {
  wishes = @wishes.get(seat) else return false
  @available.has(animal)
    and if wishes.any(wish => @available.has(wish)) {
      every rank, wish in wishes { not @available.has(wish) or wishes[..rank + 1].has(animal) }
    } else {
      best = animal.speed + animal.strength + animal.swimming
      every at, other in @available {
        total = other.speed + other.strength + other.swimming
        total < best or (total == best and @available[..at + 1].has(animal))
      }
    }
}

fn Draft.best_all_rounder(self) -> Animal {
  @available.max_by(animal => animal.speed + animal.strength + animal.swimming)
    else panic("the animals never run out")
}
