import ./helpers { every_chord }

test "a note reads back from its name in either case, and from its number" {
  note: Note = each(0..circle)
  expect parse_note(name(note)) == note
  expect parse_note(name(note).lower_ascii()) == note
  expect parse_note("{note}") == note
}

test "sharps and flats wrap around the circle" {
  expect parse_note("Db") == 1
  expect parse_note("bb") == 10
  expect parse_note("E♭") == 3
  expect parse_note("F♯") == 6
  expect parse_note("Cb") == 11
  expect parse_note("B#") == 0
}

test "other words aren't notes" {
  expect parse_note(each("", "H", ".", "#", "C##", "12", "-1", "é", "C4", "9".repeat(30))) is none
}

test "a chord is three or four different notes" {
  expect Chord.of([7, 0, 4])?.text() == "C E G"
  expect Chord.of([11, 7, 0, 4])?.text() == "C E G B"
  expect Chord.of([]) is none
  expect Chord.of([0, 4]) is none
  expect Chord.of([0, 4, 0]) is none
  expect Chord.of([0, 4, 7, 4]) is none
  expect Chord.of([0, 2, 4, 7, 9]) is none
}

test "each chord that a hand holds is found, once" {
  all = every_chord()
  for bits in 0..1 << 12 {
    notes = helpers.every_note.filter(note => (bits >> note) & 1 == 1)
    expect chords_in(notes.reversed() + notes)
      == all.filter(one => one.notes.all(note => (bits >> note) & 1 == 1))
  }
}
