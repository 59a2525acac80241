// Finds what a player could have played, for when they've passed or their chord hasn't risen.
import ./chords { Chord, Note, chords_in }
import ./ear

data Rise { chord: Chord, moves: Int }

// Of the chords in the hand that rise, returns the one that's easiest to hear.
pub fn easiest_rise(top: Chord, hand: [Note]) -> Chord? {
  // Hearing every chord of a large hand would hold up all the tables. So the likeliest are heard
  // first, and those that have to move further than the best so far aren't heard at all.
  choices = chords_in(hand).sorted_by(chord => ear.travel_floor(top, chord))
  var best: Rise? = none
  for chord in choices {
    if best is some(found) and found.moves < ear.travel_floor(top, chord) { break }
    hearing = ear.hear(top, chord)
    if hearing.verdict() != :rose { continue }
    rise = Rise { chord, moves: ear.travel(hearing.lowest) }
    if best is some(found) and not rise.is_easier_than(found) { continue }
    best = rise
  }

  best?.chord
}

fn Rise.is_easier_than(self, other: Rise) -> Bool {
  (@moves, @chord.notes.size, @chord.notes)
    < (other.moves, other.chord.notes.size, other.chord.notes)
}
