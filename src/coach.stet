// Finds a team's best lineup, given what each squad is worth in each event. For the advice after a
// game, that's the points that it would have earned against what the rivals really fielded. A
// computer that's choosing its lineup brings its own estimates (tactics.stet).
//
// An event's worth depends only on who enters it. So this goes through the program one event at a
// time, and keeps the best plan so far for each of the 64 subsets of the team.
import ./events { Event }
import ./judge
import ./lineup { Lineup, Slot, Squad, is_legal, squad_size, whole_team }
import ./program { program_size }

pub const squad_count = Int(whole_team) + 1

// The squads for the first few events. `changes` counts how they differ from the current lineup's.
data Plan { squads: List<Squad>, points: Int, changes: Int }

// Of the best lineups, this returns one that's closest to `submitted`, so that the advice is short.
// It's legal, as every Lineup is.
pub fn best_lineup(submitted: Lineup, rivals: [Lineup]) -> Lineup {
  claim result.team == submitted.team and result.events == submitted.events
  claim judge.total_points(result, rivals) >= judge.total_points(submitted, rivals)
  claim every other: Lineup {
    if other.team == submitted.team and other.events == submitted.events {
      judge.total_points(result, rivals) >= judge.total_points(other, rivals)
    }
  }

  // What each squad would earn in each event.
  worth = List.filled_by(program_size, slot => List.filled_by(squad_count, squad => {
    judge.squad_points(submitted.team, u8(squad), submitted.events[slot], slot, rivals)
  }))

  best = submitted.with_squads(best_squads(submitted, worth))
  proof value_is_total(best, rivals, worth)
  prove every other: Lineup {
    if other.team == submitted.team and other.events == submitted.events {
      judge.total_points(best, rivals) >= judge.total_points(other, rivals)
    }
  } by {
    value_is_total(other, rivals, worth)
  }

  best
}

// Returns the lineup with the highest total in `worth`, which rates each squad in each event.
pub fn lineup_worth_most(current: Lineup, worth: [List<Int>]) -> Lineup {
  claim result.team == current.team and result.events == current.events

  current.with_squads(best_squads(current, worth))
}

// Of the plans that are worth the most, this takes one that differs least from `current`.
fn best_squads(current: Lineup, worth: [List<Int>]) -> List<Squad> {
  require worth.size == program_size, worth.all(row => row.size == squad_count)
  claim fits(result, program_size, whole_team, current.events)
  claim every other: List<Squad> {
    if fits(other, program_size, whole_team, current.events) {
      value(other, worth) <= value(result, worth)
    }
  }

  var plans = List.filled(squad_count, Plan { squads: [], points: 0, changes: 0 })
  for slot in 0..program_size {
    // Each subset of the team has its best plan for the events before this one.
    invariant are_best(plans, slot, current.events, worth)

    plans = extend_all(plans, slot, current, worth)
  }

  plans[whole_team].squads
}

fn extend_all(plans: [Plan], slot: Slot, current: Lineup, worth: [List<Int>]) -> List<Plan> {
  require worth.size == program_size, worth[slot].size == squad_count
  proved require are_best(plans, slot, current.events, worth)
  claim are_best(result, slot + 1, current.events, worth)

  List.filled_by(squad_count, free => extend(plans, u8(free), slot, current, worth))
}

// Returns the best plan for the animals in `free` up to and including `slot`, given the best plans
// for the events before it.
fn extend(plans: [Plan], free: Squad, slot: Slot, current: Lineup, worth: [List<Int>]) -> Plan {
  require worth.size == program_size, worth[slot].size == squad_count
  proved require are_best(plans, slot, current.events, worth)
  claim is_best(result, slot + 1, free, current.events, worth)

  places = current.events[slot].places
  var best: Squad = 0, points = plans[free].points + worth[slot][0]
  var changes = plans[free].changes + squad_size(current.squads[slot])
  for candidate in 1..squad_count {
    invariant points == plans[free & ~best].points + worth[slot][best]
    invariant every tried: Squad {
      if tried < candidate and can_enter(tried, free, places) {
        plans[free & ~tried].points + worth[slot][tried] <= points
      }
    }

    squad: Squad = u8(candidate)
    if not can_enter(squad, free, places) { continue }
    rest = plans[free & ~squad]
    new_points = rest.points + worth[slot][squad]
    new_changes = rest.changes + squad_size(squad ^ current.squads[slot])
    if new_points > points or (new_points == points and new_changes < changes) {
      best = squad
      points = new_points
      changes = new_changes
    }
  }

  // Any other plan is a squad for this event, after a plan that's no better than the one we kept.
  proof adding_fits(plans[free & ~best].squads, best, free, current.events)
  prove every other: List<Squad> {
    if fits(other, slot + 1, free, current.events) { value(other, worth) <= points }
  } by {
    removing_fits(other, slot, free, current.events)
  }

  Plan { squads: plans[free & ~best].squads + [best], points, changes }
}

fn can_enter(squad: Squad, free: Squad, places: Int) -> Bool {
  (squad & ~free) == 0 and squad_size(squad) <= places
}

// True if `squads` are legal for the first `count` events, and use only the animals in `free`.
spec fn fits(squads: [Squad], count: Int, free: Squad, events: [Event]) -> Bool {
  squads.size == count
    and is_legal(squads, events)
    and every squad in squads { (squad & ~free) == 0 }
}

// The points that `squads` earn in the first few events.
spec fn value(squads: [Squad], worth: [List<Int>]) -> Int {
  last = squads.last() else return 0
  value(squads[..squads.size - 1], worth) + (worth.get(squads.size - 1)?.get(last) else 0)
}

spec fn is_best(plan: Plan, count: Int, free: Squad, events: [Event], worth: [List<Int>]) -> Bool {
  fits(plan.squads, count, free, events)
    and plan.points == value(plan.squads, worth)
    and every other: List<Squad> {
      if fits(other, count, free, events) { value(other, worth) <= plan.points }
    }
}

spec fn are_best(plans: [Plan], count: Int, events: [Event], worth: [List<Int>]) -> Bool {
  plans.size == squad_count
    and every free: Squad { is_best(plans[free], count, free, events, worth) }
}

proof fn adding_fits(squads: [Squad], added: Squad, free: Squad, events: [Event]) {
  require squads.size < events.size, can_enter(added, free, events[squads.size].places)
  require fits(squads, squads.size, free & ~added, events)
  claim fits(squads + [added], squads.size + 1, free, events)
}

proof fn removing_fits(squads: [Squad], slot: Slot, free: Squad, events: [Event]) {
  claim if fits(squads, slot + 1, free, events) {
    can_enter(squads[slot], free, events[slot].places)
      and fits(squads[..slot], slot, free & ~squads[slot], events)
  }
}

proof fn value_is_total(lineup: Lineup, rivals: [Lineup], worth: [List<Int>]) {
  require worth.size == program_size, worth.all(row => row.size == squad_count)
  require every slot in 0..program_size {
    worth[slot][lineup.squads[slot]] == judge.event_points(lineup, slot, rivals)
  }

  claim value(lineup.squads, worth) == judge.total_points(lineup, rivals)
}
