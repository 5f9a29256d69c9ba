// The tables and longer texts that players read. Each is whole lines, of at most 80 columns.
import unicode
import ./zoo { Animal }

pub const welcome = "Welcome to Picking Teams at the Zoo! Type `help` for the commands.\n"

// Lists the animals in `shown`, each with those of its feuds that are in `in_play`.
pub fn animals(shown: [Animal], in_play: [Animal]) -> Text {
  var rows: List<List<Text>> = [["animal", "speed", "strength", "swimming", "feuds with"]]
  for animal in shown {
    foes = in_play.filter(other => animal.feuds_with(other))
    rows.push([
      animal.name,
      "{animal.speed}",
      "{animal.strength}",
      "{animal.swimming}",
      names(foes),
    ])
  }

  indented_table(rows, [:left, :right, :right, :right])
}

pub fn names(listed: [Animal]) -> Text { listed.map(animal => animal.name).join(", ") }

fn indented_table(rows: [List<Text>], alignments: [unicode.Align] = []) -> Text {
  unicode.format_table(rows, alignments).lines().map(line => "  {line}\n").join("")
}
