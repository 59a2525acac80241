// Finds what a player could have played, for when they've passed or their chord hasn't risen.
import ./chords { Chord, Note, chords_in, holds }
import ./ear { Pairing }

data Rise { chord: Chord, moves: Int }

// Of the chords in the hand that rise, returns the one that's easiest to hear.
pub fn easiest_rise(top: Chord, hand: [Note]) -> Chord? {
  claim if result is some(chord) { holds(hand, chord) and ear.rises(top, chord) }
  claim every other: Chord {
    if holds(hand, other) and ear.rises(top, other) {
      result is some(chord) and every pairing: Pairing {
        if ear.is_closest(pairing, top, chord) {
          is_as_easy(top, chord, ear.total_movement(pairing), other)
        }
      }
    }
  }

  // Hearing every chord of a large hand would hold up all the tables. So the likeliest are heard
  // first, and those that have to move further than the best so far aren't heard at all.
  choices = chords_in(hand).sorted_by(chord => ear.travel_floor(top, chord))
  var best: Rise? = none
  for at, chord in choices {
    invariant if best is some(found) { holds(hand, found.chord) and is_heard(top, found) }
    invariant every other in choices[..at] {
      if ear.rises(top, other) {
        best is some(found) and is_as_easy(top, found.chord, found.moves, other)
      }
    }

    if best is some(found) and found.moves < ear.travel_floor(top, chord) { break }
    hearing = ear.hear(top, chord)
    if hearing.verdict() != :rose { continue }
    rise = Rise { chord, moves: ear.travel(hearing.lowest) }
    if best is some(found) and not rise.is_easier_than(found) { continue }
    best = rise
  }

  best?.chord
}

fn Rise.is_easier_than(self, other: Rise) -> Bool {
  (@moves, @chord.notes.size, @chord.notes)
    < (other.moves, other.chord.notes.size, other.chord.notes)
}

spec fn is_heard(top: Chord, rise: Rise) -> Bool {
  ear.rises(top, rise.chord) and every pairing: Pairing {
    if ear.is_closest(pairing, top, rise.chord) { ear.total_movement(pairing) == rise.moves }
  }
}

// The chord, which `moves` this far, moves less than the other does, or else wins the tie.
spec fn is_as_easy(top: Chord, chord: Chord, moves: Int, other: Chord) -> Bool {
  every pairing: Pairing {
    if ear.is_closest(pairing, top, other) {
      moves < ear.total_movement(pairing)
        or (moves == ear.total_movement(pairing) and wins_tie(chord, other))
    }
  }
}

spec fn wins_tie(chord: Chord, other: Chord) -> Bool {
  if chord.notes.size == other.notes.size {
    chord.notes <= other.notes
  } else {
    chord.notes.size == 3
  }
}
