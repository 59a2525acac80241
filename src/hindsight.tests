import ./helpers { chord, every_chord, every_note, notes_of }

fn easiest(hand: Str) -> Text? { easiest_rise(chord("C E G"), notes_of(hand))?.text() }

test "a hand may have no chord, or none that rises" {
  expect easiest(each("", "C C F", "D# F# B", "C E G")) is none
}

test "the least movement comes first, then three notes, and then the lower spelling" {
  expect easiest("C E G# A") == "C E G#"
  expect easiest("C E F G A") == "C F G"
  expect easiest("C E G A") == "C E A"
  expect easiest("C D E F# G") == "C F# G"
  expect easiest(chords.spell(every_note.reversed())) == "C E G#"
}

// A slow model, from the ticket's words. It ranks every chord that rises from `top`, by sorts that
// keep the order of ties.
fn ranked_rises(top: Chord) -> List<Chord> {
  every_chord()
    .filter(one => ear.hear(top, one).verdict() == :rose)
    .sorted_by(one => one.notes.map(note => note.zero_pad(2)).join(""))
    .sorted_by(one => one.notes.size)
    .sorted_by(one => ear.travel(ear.hear(top, one).highest))
}

fn first_held(ranked: [Chord], hand: [Note]) -> Chord? {
  ranked.first_where(one => one.notes.all(note => hand.has(note)))
}

test "every set of notes gets the model's answer, after chords of several shapes" {
  set_time_limit(120s)
  top = chord(each("C E G", "C C# B", "C D# F# A", "C# F G B"))
  ranked = ranked_rises(top)
  for bits in 0..1 << 12 {
    hand = every_note.filter(note => (bits >> note) & 1 == 1)
    expect easiest_rise(top, hand) == first_held(ranked, hand)
  }
}

test "any hand gets the model's answer, after any chord" (top: Chord, hand: List<Note>) {
  expect easiest_rise(top, hand) == first_held(ranked_rises(top), hand)
}
