// The tables and longer texts that players read. Each is whole lines, of at most 80 columns.
import unicode
import ./events { Event }
import ./zoo { Animal }

pub const welcome = "Welcome to Picking Teams at the Zoo! Type `help` for the commands.\n"

// Lists the animals in `shown`, each with those of its feuds that are in `in_play`.
pub fn animal_table(shown: [Animal], in_play: [Animal]) -> Text {
  var rows: List<List<Text>> = [["animal", "speed", "strength", "swimming", "feuds with"]]
  for animal in shown {
    foes = in_play.filter(other => animal.feuds_with(other))
    rows.push([
      animal.name,
      "{animal.speed}",
      "{animal.strength}",
      "{animal.swimming}",
      names(foes),
    ])
  }

  indented_table(rows, [:left, :right, :right, :right])
}

pub fn event_table(shown: [Event]) -> Text {
  var rows: List<List<Text>> = [["event", "", "places", "each animal adds", "a feud"]]
  for event in shown {
    skills = event.skills.map(skill => skill.name).join(" + ")
    feud = if event.places == 1 { "" } else { signed(event.per_feud) }
    rows.push([event.name, event.title, "{event.places}", skills, feud])
  }

  indented_table(rows, [:left, :left, :right, :left, :right])
}

pub fn all_events() -> Text { event_table(Event.all) + opposites }

const opposites = "Slowness is 10 - speed, gentleness is 10 - strength, dryness is 10 - swimming.\n"

fn signed(number: Int) -> Text {
  if number > 0 { "+{number}" } else { "{number}" }
}

pub fn names(listed: [Animal]) -> Text { listed.map(animal => animal.name).join(", ") }

fn indented_table(rows: [List<Text>], alignments: [unicode.Align] = []) -> Text {
  unicode.format_table(rows, alignments).lines().map(line => "  {line}\n").join("")
}
