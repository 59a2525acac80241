// Helpers for the tests of several modules.
import ./chords { Chord, Note }
import ./ear

pub const every_note: List<Note> = [0, 1, 2, 3, 4, 5, 6, 7, 8, 9, 10, 11]

pub fn notes_of(text: Str) -> List<Note> {
  text.words().map(word => chords.parse_note(word) else panic("not a note"))
}

pub fn chord(text: Str) -> Chord { Chord.of(notes_of(text)) else panic("not a chord") }

// All 715 chords.
pub fn every_chord() -> List<Chord> {
  var found = List<Chord>()
  for bits in 0..1 << 12 {
    if Chord.of(every_note.filter(note => (bits >> note) & 1 == 1)) is some(one) { found.push(one) }
  }

  found
}

pub fn rising_chord(top: Chord, hand: [Note]) -> Chord? {
  every_chord().first_where(choice => {
    choice.notes.all(note => hand.has(note)) and ear.hear(top, choice).verdict() == :rose
  })
}
