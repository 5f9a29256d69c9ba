// What each captain is told. It waits in the game until the lobby takes it.
part of game

// Returns what a captain has been told since the last call.
pub fn Game.take_mail(edit self, seat: Seat) -> Text {
  // The other claims are about what's in the mail, and this is how it leaves the game.
  claim result == (old @mail)[seat]
  claim identical(self, Game { ..old self, mail: (old @mail).with_item_at(seat, "") })

  replace(edit @mail[seat], "")
}

fn Game.tell(edit self, seat: Seat, text: Str) { @mail[seat].add(text) }

fn Game.tell_some(edit self, readers: [Seat], text: Str) {
  claim every seat, unsent in old @mail {
    @mail[seat] == if readers.has(seat) { unsent + text } else { unsent }
  }

  @tell_each(@seats().map(seat => if readers.has(seat) { text.text() } else { "" }))
}

// `texts` has one for each seat.
fn Game.tell_each(edit self, texts: [Text]) {
  require texts.size == @mail.size
  claim every seat, text in texts { @mail[seat] == (old @mail)[seat] + text }

  for seat, edit unsent in @mail { unsent.add(texts[seat]) }
}

fn Game.tell_all(edit self, text: Str) {
  claim every seat, unsent in old @mail { @mail[seat] == unsent + text }

  for edit unsent in @mail { unsent.add(text) }
}
