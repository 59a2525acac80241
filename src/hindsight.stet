// Finds what a player could have played, for when they've passed or their chord hasn't risen.
import ./chords { Chord, Note, chords_in }
import ./ear

// Of the chords in the hand that rise, returns the one that's easiest to hear. That's the one that
// moves least, then the one with fewer notes, and then the lower.
pub fn easiest_rise(top: Chord, hand: [Note]) -> Chord? {
  rises = chords_in(hand).filter_map(chord => {
    hearing = ear.hear(top, chord)
    if hearing.verdict() == :rose {
      Rise { chord, moves: ear.travel(hearing.lowest) }
    } else {
      none
    }
  })

  rises.min_by(rise => (rise.moves, rise.chord.notes.size, rise.chord.notes))?.chord
}

data Rise { chord: Chord, moves: Int }
