// Guesses the events that a captain wasn't dealt, from their rivals' picks.
//
// It goes through every deal that fits the captain's own events, and weighs each by how likely the
// rivals would have been to pick as they did.
import ./draft { Seat, picks_in_turns }
import ./events { Event }
import ./program { hand_size, program_size }
import ./zoo { Animal }

// What the captain at `seat` has been shown of a draft.
pub data Clues {
  seat: Seat,
  known: List<Event>,
  pool: List<Animal>,
  available: List<Animal>,
  teams: List<List<Animal>>,
  given: List<Animal>,  // the animals that came from timeouts
}

// How often a rival's pick is taken to be for one of their own events. The first three picks
// usually are, and the rest are more often guesses or all-rounders.
const early_trust = 0.85
const late_trust = 0.3

// How strongly a captain who picks for an event is drawn to each animal.
const appeal: List<List<F64>> =
  Event.all.map(event => Animal.all.map(animal => F64(4).powi(event.rating(animal))))

// The triathlon adds up speed, strength and swimming, just as a timeout does to find the best
// all-rounder. So its ratings and its appeal stand for an all-rounder's, whether or not it's on.
const all_round_event = Event.triathlon

const event_count = Event.all.size

// The most by which rounding errors could part two equal weights, as a share of them. An event's
// weight has a term for each deal that it's in. The other 10 unknown events make 45 pairs to go
// with it, those three have 6 orders, and so does the captain's own hand. That makes
// 45 * 6 * 6 = 1,620 positive terms, and each addition is off by at most 1.2e-16 of the sum. So a
// weight is off by at most 2e-13, and two differ by at most 4e-13. The rest is room for the far
// smaller errors in the terms themselves.
const max_error = 1e-12

// The ways to order a hand.
const orders: List<[Size; hand_size]> = [
  [0, 1, 2],
  [0, 2, 1],
  [1, 0, 2],
  [1, 2, 0],
  [2, 0, 1],
  [2, 1, 0],
]

// The chance that each event is on the program without the captain having been dealt it.
pub type Odds { chances: List<F64>, unknown: List<Event> }

pub fn Odds.of(self, event: Event) -> F64 { @chances[Int(event)] }

// Returns the three likeliest events, in alphabetical order. A tie goes to the first by name.
pub fn Odds.guesses(self) -> List<Event> {
  likeliest = @unknown.sorted_by(event => -@of(event))
  likeliest[..program_size - hand_size].sorted_by(event => Int(event))
}

pub fn Odds.new(clues: Clues) -> Odds {
  fits = explain_picks(clues).map(picks => fit_hands(picks))
  hands = program.hands(clues.teams.size)
  hidden = List.filled_by(program_size, at => at).filter(at => not hands[clues.seat].has(at))
  unknown = Event.all.filter(event => not clues.known.has(event))

  var weights = List.filled(event_count, 0.0), total = 0.0, deck = [0; program_size]
  for order in orders {
    for at, position in hands[clues.seat] { deck[position] = Int(clues.known[order[at]]) }
    for_each_three(unknown, three => {
      for other_order in orders {
        for at, position in hidden { deck[position] = three[other_order[at]] }
        var weight = 1.0
        for seat, hand in hands { weight *= fits[seat][hand_index(deck, hand)] }
        for event in three { weights[event] += weight }
        total += weight
      }
    })
  }

  Odds { chances: level_ties(weights).map(weight => without_noise(weight / total)), unknown }
}

// This is for picks, as `level_ties` is for guesses. Leveled odds are equal, but their last digits
// still come from the order of the additions. A computer ranks animals by sums of odds, and between
// two that are equally good, those digits would decide.
fn without_noise(chance: F64) -> F64 { chance.round_to(12) }

// Equally likely events, such as those that want the same skills, have their weights added up in
// different orders, and have to come out exactly equal for a guess to go to the first by name.
// `without_noise` alone would part a pair that fell on either side of a digit. So this raises each
// weight to the top of its run, in which each is within `max_error` of the next.
fn level_ties(weights: [F64]) -> List<F64> {
  rising = weights.sorted_by(weight => weight)
  weights.map(weight => {
    var top = weight
    for next in rising {
      if top < next <= top * (1.0 + max_error) { top = next }
    }

    top
  })
}

// For each seat, pick and event, returns how likely that pick is from a captain who knows the
// event.
fn explain_picks(clues: Clues) -> List<List<List<F64>>> {
  var explained = List.filled(clues.teams.size, List<List<F64>>()), available = copy clues.pool
  for (seat, animal) in picks_in_turns(clues.teams, 0, clues.teams.sum(team => team.size)) {
    // A timeout says nothing unless it shows a wish.
    is_default = clues.given.has(animal) and best_for(all_round_event, available).has(animal)
    if seat != clues.seat and not is_default {
      trust = if explained[seat].size < hand_size { early_trust } else { late_trust }
      explained[seat].push(explain_pick(animal, available, trust))
    }

    available.retain(other => other != animal)
  }

  explained
}

fn explain_pick(animal: Animal, available: [Animal], trust: F64) -> List<F64> {
  on_purpose = appeal.map(row => row[Int(animal)] / available.sum(other => row[Int(other)]))

  // Any other pick is as likely to be for a good all-rounder as to be a whim or a bluff.
  otherwise = (on_purpose[Int(all_round_event)] + 1.0 / F64(available.size)) / 2.0
  on_purpose.map(chance => trust * chance + (1.0 - trust) * otherwise)
}

// Returns how well each hand fits one captain's picks, by `hand_index`. Their first three picks are
// for different events, in any order, and a later one is for any of them.
fn fit_hands(picks: [List<F64>]) -> List<F64> {
  early = picks.first_items(hand_size)
  var fits = List.filled(event_count.pow(hand_size), 0.0)
  for_each_three(Event.all, hand => {
    var fit = 0.0
    for order in orders {
      var chance = 1.0
      for at, pick in early { chance *= pick[hand[order[at]]] }
      fit += chance
    }

    for pick in picks[early.size..] { fit *= hand.sum(event => pick[event]) }
    for order in orders { fits[hand_index(hand, order)] = fit }
  })

  fits
}

// Numbers the hand that has the events at `positions` in `deck`.
fn hand_index(deck: [Int], positions: [Size; hand_size]) -> Int {
  (deck[positions[0]] * event_count + deck[positions[1]]) * event_count + deck[positions[2]]
}

// Calls `visit` with the numbers of each set of three of the events.
fn for_each_three(among: [Event], visit: fn([Int; 3])) {
  for at, first in among {
    for below, second in among[..at] {
      for third in among[..below] { visit([Int(first), Int(second), Int(third)]) }
    }
  }
}

// Returns the animals that add the most in an event.
pub fn best_for(event: Event, animals: [Animal]) -> List<Animal> {
  most = animals.map(animal => event.rating(animal)).max()
  animals.filter(animal => event.rating(animal) == most)
}
