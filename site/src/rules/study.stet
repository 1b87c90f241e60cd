// What a player has learned about one breed.
import ./parts { Rule }
import ./pasture { Pasture }

// A pasture whose count the player has been told. The count isn't stored, but worked out from the
// true rule whenever it's shown.
pub data Note { pasture: Pasture }

pub data Study { notes: List<Note> = [], theory: Rule = Rule {} }

pub fn Study.note_on(self, pasture: Pasture) -> Size? {
  @notes.find_where(note => note.pasture == pasture)
}

// Each pasture has one note, however often it's counted. Returns the note's position.
pub fn Study.note_down(edit self, pasture: Pasture) -> ignorable Size {
  claim result < @notes.size and @notes[result].pasture == pasture

  if @note_on(pasture) is some(at) { return at }
  @notes.push(Note { pasture })
  @notes.size - 1
}
