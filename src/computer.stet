// How a computer player picks its move. It's given its own hand and the table's chord, and no more.
import ./chords { Chord, Note, chords_in, circle, holds }
import ./ear

pub type Level = easy | normal | hard

// Returns the chord to play, or none to pass.
pub fn choose(level: Level, top: Chord, hand: [Note]) -> Chord? uses Random {
  claim if result is some(chord) {
    holds(hand, chord) and (level == :easy or ear.rises(top, chord))
  }

  held = chords_in(hand)
  match level {
    :easy if Random.below(2) == 1 => shuffled(held).first()
    :easy | :normal => first_rising(top, shuffled(held))
    :hard => first_rising(top, held.sorted_by(chord => burden(hand, chord)))
  }
}

// How hard the rest of the hand would be to shed after this chord. What counts is the fewest plays
// that it could take, and then having many different notes to make chords from.
fn burden(hand: [Note], chord: Chord) -> (Int, Int) {
  copies = List.filled_by(circle, note => {
    hand.count(card => card == note) - chord.notes.count(card => card == note)
  })

  // A play sheds four cards at most, and only one copy of a note.
  plays = max(copies.sum().ceil_div(4), copies.max() else panic("the circle has notes"))
  (plays, -copies.count(count => count > 0))
}

fn shuffled(take choices: List<Chord>) -> List<Chord> {
  claim is_permutation(result, old choices)

  for at in reverse 1..choices.size { choices.swap(at, Random.below(at + 1)) }
  choices
}

// Hearing a chord is the slow part of a move, so the choices are put in order before any is heard.
fn first_rising(top: Chord, choices: [Chord]) -> Chord? {
  claim if result is some(chord) { choices.has(chord) and ear.rises(top, chord) }

  choices.first_where(chord => ear.hear(top, chord).verdict() == :rose)
}
