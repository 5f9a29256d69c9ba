// Reads what a player typed.
import ./events { Event }
import ./zoo { Animal }

const max_name_size = 16

// A command that wasn't carried out, and what to tell the player.
pub data Refusal { message: Text }

pub fn refusal(take message: Text) -> Refusal { Refusal { message } }

pub type Command =
  | help
  | rules
  | animals
  | events
  | games
  | join(room: Text, name: Text)
  | bot(name: Text)
  | unbot(name: Text)
  | start
  | resume(room: Text, code: Text)
  | leave
  | quit
  | play(Move)

// The commands that only make sense once a game has started.
pub type Move =
  | status
  | teams
  | pick(Animal)
  | show_wishes
  | wish(List<Animal>)
  | enter(event: Event, animals: List<Animal>)
  | submit
  | pause
  | unpause

// Returns none for a blank line. Case doesn't matter, and commas count as spaces.
pub fn parse(line: [u8]) -> Command? fails Refusal {
  // A wish list is the animals that were typed after `wish`, in that order.
  claim if succeeds {
    typed_words = line.utf8_lossy().replace(",", " ").lower_ascii().words().list()
    match typed_words {
      ["wish", "none"] => result is some(:play(:wish([])))
      ["wish", _, ..] => result == :play(:wish(parse_animals(typed_words[1..])))
      else => result is not some(:play(:wish(_)))
    }
  }

  // Words are repeated back and shown to others, so they mustn't hold a terminal's control codes.
  if not line.all(byte => byte is ' '..='~' | '\t') {
    fail refusal("Please type only plain letters, digits and punctuation.")
  }

  typed = line.utf8_lossy().replace(",", " ")
  lowered = typed.lower_ascii()
  words = lowered.words().list()
  match words {
    [] => none
    ["help"] => :help
    ["rules"] => :rules
    ["animals"] => :animals
    ["events"] => :events
    ["games"] => :games
    ["join", room, _] => :join(parse_name(room), parse_name(typed.words().list()[2]))
    ["join", ..] => fail refusal("Type `join GAME NAME`, as in `join safari Ann`.")
    ["bot", _] => :bot(parse_name(typed.words().list()[1]))
    ["bot", ..] => fail refusal("Type `bot NAME`, as in `bot Robo`.")
    ["unbot", _] => :unbot(typed.words().list()[1])
    ["unbot", ..] => fail refusal("Type `unbot NAME`, as in `unbot Robo`.")
    ["start"] => :start
    ["resume", room, code] => :resume(room, code)
    ["resume", ..] => fail refusal("Type `resume GAME CODE`, as you were told when the game began.")
    ["leave"] => :leave
    ["quit"] => :quit
    ["status"] => :play(:status)
    ["teams"] => :play(:teams)
    ["pick", animal] => :play(:pick(parse_animal(animal)))
    ["pick", ..] => fail refusal("Type `pick` and one animal, as in `pick otter`.")
    ["wish"] => :play(:show_wishes)
    ["wish", "none"] => :play(:wish([]))
    ["wish", ..] => :play(:wish(parse_animals(words[1..])))
    ["enter", event, _, ..] => :play(:enter(parse_event(event), parse_animals(words[2..])))
    ["enter", ..] => fail refusal("Type `enter EVENT ANIMAL...`, as in `enter tug bear rhino`.")
    ["clear", event] => :play(:enter(parse_event(event), []))
    ["clear", ..] => fail refusal("Type `clear EVENT`, as in `clear tug`.")
    ["submit"] => :play(:submit)
    ["pause"] => :play(:pause)
    ["unpause"] => :play(:unpause)
    else => fail refusal("That isn't a command. Type `help` for the list.")
  }
}

fn parse_name(word: Str) -> Text fails Refusal {
  if word.size > max_name_size or not word.bytes.all(byte => byte.is_letter() or byte.is_digit()) {
    fail refusal("A name is up to {max_name_size} letters and digits.")
  }

  word
}

fn parse_animal(word: Str) -> Animal fails Refusal {
  claim if succeeds {
    every animal in Animal.all { animal.name.starts_with(word) == (animal == result) }
  }

  Animal.all[find_by_prefix(word, Animal.all.map(animal => animal.name), "animal")]
}

// An animal that's named twice counts once, where it first appears.
fn parse_animals(words: [Str]) -> List<Animal> fails Refusal {
  claim if succeeds {
    result == first_mentions(words.map(word => parse_animal(word)))
  }

  var animals = List<Animal>()
  for animal in words.map(word => parse_animal(word)) { animals.push_unique(animal) }
  animals
}

spec fn first_mentions(named: [Animal]) -> [Animal] {
  last = named.last() else return []
  earlier = first_mentions(named[..named.size - 1])
  if earlier.has(last) { earlier } else { earlier + [last] }
}

fn parse_event(word: Str) -> Event fails Refusal {
  Event.all[find_by_prefix(word, Event.all.map(event => event.name), "event")]
}

// Returns the position of the only name that begins with `word`.
fn find_by_prefix(word: Str, names: [Str], kind: Str) -> Int fails Refusal {
  at = names.find_where(name => name.starts_with(word))
    else fail refusal("There's no {kind} called {word}.")
  matches = names.filter(name => name.starts_with(word))
  if matches.size > 1 { fail refusal("Which {kind}: {matches.join(", ")}?") }
  at
}

test "an animal's name can be shortened" {
  animal = each(Animal.all)
  expect parse("pick {animal.name}") == :play(:pick(animal))
  if animal is not (:bear | :beaver) {
    expect parse("pick {animal.name[..3]}") == :play(:pick(animal))
  }
}

test "an event's name can be shortened" {
  event = each(Event.all)
  expect parse("enter {event.name[..3]} lion, hare") == :play(:enter(event, [:lion, :hare]))
}

expect parse("wish otter lion ott") == :play(:wish([:otter, :lion]))
expect parse("pick bea") fails Refusal { message: "Which animal: bear, beaver?" }
expect parse("pick yeti") fails Refusal { message: "There's no animal called yeti." }
expect parse(" \t") is none
expect parse("JOIN Safari, McKay") == :join("safari", "McKay")
expect parse("join safari") fails Refusal { .. }
expect parse("join safari Ann:") fails Refusal { .. }
expect parse("join safari {"a".repeat(17)}") fails Refusal { .. }
expect parse("join safari Ann\rBob") fails Refusal { .. }
expect parse("BOT Robo") == :bot("Robo")
expect parse("bot") fails Refusal { message: "Type `bot NAME`, as in `bot Robo`." }
expect parse("bot R2-D2") fails Refusal { message: "A name is up to 16 letters and digits." }
expect parse("unbot R2-D2") == :unbot("R2-D2")
