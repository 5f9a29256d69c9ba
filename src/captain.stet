// Who plays a seat. The lobby makes a Captain as a person joins or a computer is added, and hands
// it to the game at the start. It never changes.

pub data Captain { name: Text, is_computer: Bool = false }

pub fn Captain.is_called(self, name: Str) -> Bool { @name.equals_no_case_ascii(name) }

// How a captain appears in a list of a game's captains.
pub fn Captain.listed_name(self) -> Text {
  if @is_computer { "{@name} (computer)" } else { @name }
}
