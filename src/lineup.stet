// A captain's choice of animals for each event. Every Lineup is legal.
import ./draft { has_no_repeats, team_size }
import ./events { Event }
import ./program { program_size }
import ./zoo { Animal }

// An event's position in the program.
pub type Slot = Int where 0 <= it < program_size

// Some of a team's animals, with a bit for each position in the team.
pub type Squad = u8 where it <= whole_team
pub const whole_team: u8 = (1 << team_size) - 1

pub type EntryRefusal = not_on_program | not_on_team(Animal) | too_many

pub type Lineup {
  pub readonly team: List<Animal>,
  pub readonly events: List<Event>,
  pub readonly squads: List<Squad>,  // for each event
}
  claim @team.size == team_size and @events.size == program_size and @squads.size == program_size
  claim has_no_repeats(@team)
  claim is_legal(@squads, @events)

// No event has more animals than places, and no two events have an animal in common.
pub spec fn is_legal(squads: [Squad], events: [Event]) -> Bool {
  squads.size <= events.size and every slot in 0..squads.size {
    squad_size(squads[slot]) <= events[slot].places
      and every before in 0..slot { (squads[before] & squads[slot]) == 0 }
  }
}

pub fn squad_size(squad: Squad) -> Int { squad.count_ones() }

fn includes(squad: Squad, position: Int) -> Bool { ((squad >> position) & 1) == 1 }

// Returns a lineup in which nobody has entered anything.
pub fn Lineup.new(take team: List<Animal>, take events: List<Event>) -> Lineup {
  require team.size == team_size, events.size == program_size
  proved require team.size == team_size, events.size == program_size, has_no_repeats(team)
  claim every slot: Slot { result.entrants(slot).is_empty() }

  Lineup { team, events, squads: List.filled(program_size, Squad(0)) }
}

// Returns another lineup for the same team and program.
pub fn Lineup.with_squads(self, take squads: List<Squad>) -> Lineup {
  proved require squads.size == program_size and is_legal(squads, @events)

  Lineup { ..self, squads }
}

// Returns the animals that `squad` stands for, in the order of the team.
pub fn members(team: [Animal], squad: Squad) -> List<Animal> {
  require team.size == team_size
  claim result.size == squad_size(squad)
  claim every animal: Animal {
    result.has(animal) == any at in 0..team_size { includes(squad, at) and team[at] == animal }
  }

  var animals = List<Animal>()
  for at in 0..team_size {
    if includes(squad, at) { animals.push(team[at]) }
  }

  animals
}

pub fn Lineup.entrants(self, slot: Slot) -> List<Animal> { members(@team, @squads[slot]) }

// Returns the animals that aren't in any event.
pub fn Lineup.bench(self) -> List<Animal> {
  var unused: Squad = whole_team
  for squad in @squads { unused &= ~squad }
  members(@team, unused)
}

// Makes `animals` the event's only entrants, and takes them out of any other event.
pub fn Lineup.enter(edit self, event: Event, animals: [Animal]) fails EntryRefusal {
  claim @team == old @team and @events == old @events
  claim if fails { identical(self, old self) }

  // Every fair entry is accepted. An animal that's named twice needs only one place.
  claim succeeds == is_fair_entry(old self, event, animals)

  // A refusal's reason is true.
  claim if fails :not_on_program { not @events.has(event) }
  claim if fails :not_on_team(stranger) { animals.has(stranger) and not @team.has(stranger) }
  claim if fails :too_many { @team.count(animal => animals.has(animal)) > event.places }

  claim if succeeds { is_entered(old self, self, event, animals) }

  slot = @events.find(event) else fail EntryRefusal.not_on_program
  squad = squad_of(@team, animals)
  if squad_size(squad) > event.places { fail EntryRefusal.too_many }
  @place(squad, slot)
  proof squad_stands_for(@team, squad, animals)
}

fn Lineup.place(edit self, squad: Squad, slot: Slot) {
  proved require squad_size(squad) <= @events[slot].places
  claim @team == old @team and @events == old @events
  claim @squads[slot] == squad
  claim every other: Slot {
    other == slot or @squads[other] == ((old @squads)[other] & ~squad)
  }

  proof removing_keeps_legal(squad)
  @squads =
    List.filled_by(program_size, at => if at == slot { squad } else { @squads[at] & ~squad })
}

fn squad_of(team: [Animal], animals: [Animal]) -> Squad fails EntryRefusal {
  require team.size == team_size
  proved require has_no_repeats(team)
  claim succeeds == animals.all(animal => team.has(animal))
  claim if fails reason {
    reason is :not_on_team(stranger) and animals.has(stranger) and not team.has(stranger)
  }

  claim if succeeds {
    every at in 0..team_size { includes(result, at) == animals.has(team[at]) }
  }

  claim if succeeds {
    squad_size(result) == team.count(animal => animals.has(animal))
  }

  var squad: Squad = 0
  for named, animal in animals {
    invariant every at in 0..team_size { includes(squad, at) == animals[..named].has(team[at]) }

    squad |= 1 << (team.find(animal) else fail EntryRefusal.not_on_team(animal))
  }

  squad
}

pub spec fn is_fair_entry(lineup: Lineup, event: Event, animals: [Animal]) -> Bool {
  lineup.events.has(event)
    and animals.all(animal => lineup.team.has(animal))
    and lineup.team.count(animal => animals.has(animal)) <= event.places
}

// True if the event now has exactly `animals`, and every other event has lost only those.
pub spec fn is_entered(before: Lineup, after: Lineup, event: Event, animals: [Animal]) -> Bool {
  every slot: Slot {
    every animal: Animal {
      after.entrants(slot).has(animal)
        == if before.events.find(event) == slot {
          animals.has(animal)
        } else {
          before.entrants(slot).has(animal) and not animals.has(animal)
        }
    }
  }
}

proof fn squad_stands_for(team: [Animal], squad: Squad, animals: [Animal]) {
  require team.size == team_size, animals.all(animal => team.has(animal))
  require every at in 0..team_size { includes(squad, at) == animals.has(team[at]) }
  claim every animal: Animal { members(team, squad).has(animal) == animals.has(animal) }
  claim every other: Squad {
    every animal: Animal {
      members(team, other & ~squad).has(animal)
        == (members(team, other).has(animal) and not animals.has(animal))
    }
  }
}

proof fn removing_keeps_legal(removed: Squad) {
  claim every squad: Squad { squad_size(squad & ~removed) <= squad_size(squad) }
}

// What legality means for the animals that the judge sees.
pub proof fn enters_at_most_one_event(lineup: Lineup, animal: Animal, slot: Slot, other: Slot) {
  claim lineup.entrants(slot).size <= lineup.events[slot].places
  claim if lineup.entrants(slot).has(animal) { lineup.team.has(animal) }
  claim if lineup.entrants(slot).has(animal) and other != slot {
    not lineup.entrants(other).has(animal)
  }
}

// What one lineup has in an event can be entered in any other for the same team and program.
pub proof fn entrants_are_fair(lineup: Lineup, slot: Slot) {
  claim is_fair_entry(lineup, lineup.events[slot], lineup.entrants(slot))

  count_members(lineup.team, lineup.squads[slot], lineup.entrants(slot))
}

proof fn count_members(team: [Animal], squad: Squad, animals: [Animal]) {
  require team.size == team_size
  require every at in 0..team_size { includes(squad, at) == animals.has(team[at]) }
  claim team.count(animal => animals.has(animal)) == squad_size(squad)
}
