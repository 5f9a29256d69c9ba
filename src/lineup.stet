// A captain's choice of animals for each event. Every Lineup is legal.
import ./draft { has_no_repeats, team_size }
import ./events { Event }
import ./program { program_size }
import ./zoo { Animal }

// An event's position in the program.
pub type Slot = Int where 0 <= it < program_size

// Some of a team's animals, with a bit for each position in the team.
pub type Squad = u8 where it <= whole_team
pub const whole_team: u8 = (1 << team_size) - 1

pub type EntryRefusal = not_on_program | not_on_team(Animal) | too_many

pub type Lineup {
  pub readonly team: List<Animal>,
  pub readonly events: List<Event>,
  pub readonly squads: List<Squad>,  // for each event
}
  claim @team.size == team_size and @events.size == program_size and @squads.size == program_size
  claim is_legal(@squads, @events)

// No event has more animals than places, and no two events have an animal in common.
pub spec fn is_legal(squads: [Squad], events: [Event]) -> Bool {
  squads.size <= events.size and every slot in 0..squads.size {
    squad_size(squads[slot]) <= events[slot].places
      and every before in 0..slot { (squads[before] & squads[slot]) == 0 }
  }
}

pub fn squad_size(squad: Squad) -> Int { squad.count_ones() }

fn includes(squad: Squad, position: Int) -> Bool { ((squad >> position) & 1) == 1 }

// Returns a lineup in which nobody has entered anything.
pub fn Lineup.new(take team: List<Animal>, take events: List<Event>) -> Lineup {
  require team.size == team_size, events.size == program_size

  Lineup { team, events, squads: List.filled(program_size, Squad(0)) }
}

// Returns another lineup for the same team and program.
pub fn Lineup.with_squads(self, take squads: List<Squad>) -> Lineup {
  proved require squads.size == program_size and is_legal(squads, @events)

  Lineup { ..self, squads }
}

// Returns the animals that `squad` stands for, in the order of the team.
pub fn members(team: [Animal], squad: Squad) -> List<Animal> {
  require team.size == team_size
  claim result.size == squad_size(squad)
  claim every animal: Animal {
    result.has(animal) == any at in 0..team_size { includes(squad, at) and team[at] == animal }
  }

  var animals = List<Animal>()
  for at in 0..team_size {
    if includes(squad, at) { animals.push(team[at]) }
  }

  animals
}

pub fn Lineup.entrants(self, slot: Slot) -> List<Animal> { members(@team, @squads[slot]) }

// Returns the animals that aren't in any event.
pub fn Lineup.bench(self) -> List<Animal> {
  var unused: Squad = whole_team
  for squad in @squads { unused &= ~squad }
  members(@team, unused)
}

// Makes `animals` the event's only entrants, and takes them out of any other event.
pub fn Lineup.enter(edit self, event: Event, animals: [Animal]) fails EntryRefusal {
  claim @team == old @team and @events == old @events
  claim if fails { identical(self, old self) }

  slot = @events.find(event) else fail EntryRefusal.not_on_program
  var squad: Squad = 0
  for animal in animals {
    squad |= 1 << (@team.find(animal) else fail EntryRefusal.not_on_team(animal))
  }

  if squad_size(squad) > event.places { fail EntryRefusal.too_many }
  proof removing_keeps_legal(squad)
  @squads =
    List.filled_by(program_size, at => if at == slot { squad } else { @squads[at] & ~squad })
}

proof fn removing_keeps_legal(removed: Squad) {
  claim every squad: Squad { squad_size(squad & ~removed) <= squad_size(squad) }
}

// What legality means for the animals that the judge sees.
pub proof fn enters_at_most_one_event(lineup: Lineup, animal: Animal, slot: Slot, other: Slot) {
  require has_no_repeats(lineup.team)
  claim lineup.entrants(slot).size <= lineup.events[slot].places
  claim if lineup.entrants(slot).has(animal) { lineup.team.has(animal) }
  claim if lineup.entrants(slot).has(animal) and other != slot {
    not lineup.entrants(other).has(animal)
  }
}
