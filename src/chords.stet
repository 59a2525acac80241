// The circle of twelve notes, and the chords that can be made from them.

pub const circle = 12

// A note is its number of steps up from C.
pub type Note = Int where 0 <= it < circle

const names: List<Text> = ["C", "C#", "D", "D#", "E", "F", "F#", "G", "G#", "A", "A#", "B"]

pub fn name(note: Note) -> Text { names[note] }

pub fn spell(notes: [Note]) -> Text { notes.map(note => name(note)).join(" ") }

// Returns the note that's `steps` up the circle from this one, or down if that's negative.
pub fn turn(note: Note, steps: Int) -> Note { (note + steps.floor_mod(circle)) % circle }

// Reads a letter in either case, with an optional sharp or flat, or else a number from 0 to 11.
pub fn parse_note(word: Str) -> Note? {
  if word.parse_digits(10) is some(number) { return Note.of(number) }
  letter = try word.bytes.first()
  natural = try Note.of(try "c.d.ef.g.a.b".find(letter.lower_ascii()))
  if not letter.is_letter() { return none }

  match word[1..] {
    "" => natural
    "#" | "♯" => turn(natural, 1)
    "b" | "B" | "♭" => turn(natural, -1)
    else => none
  }
}

// Three or four different notes. They're kept in order, so a chord has no trace of how it was
// typed.
pub type Chord { pub readonly notes: List<Note> }
  where 3 <= notes.size <= 4 and every i in 1..notes.size { notes[i - 1] < notes[i] }

pub fn Chord.of(notes: [Note]) -> Chord? {
  claim (result is not none) == (3 <= notes.size <= 4 and notes.all_distinct(note => note))
  claim if result is some(chord) { is_permutation(chord.notes, notes) }

  if not (3 <= notes.size <= 4) { return none }
  sorted = notes.sorted()
  for i in 1..sorted.size {
    if sorted[i - 1] == sorted[i] { return none }
  }

  Chord { notes: sorted }
}

Chord is Shown {
  fn text(self) -> Text { spell(@notes) }
}

// Every chord, in order of its highest note, then of the next highest, and so on.
type Catalog { chords: List<Chord> }
  claim every chord: Chord { @chords.has(chord) }

const catalog: Catalog = Catalog.new()

fn Catalog.new() -> Catalog {
  notes = List.filled_by(circle, note => Note(note))
  chords = notes.flat_map(high => notes[..high].flat_map(middle => topped_by(middle, high)))
  prove every chord: Chord { chords.has(chord) } by {
    (middle, high) = (chord.notes[chord.notes.size - 2], chord.notes[chord.notes.size - 1])
    prove notes[high] == high and notes[..high][middle] == middle
  }

  Catalog { chords }
}

// The chords whose two highest notes are these.
fn topped_by(middle: Note, high: Note) -> List<Chord> {
  require middle < high
  claim every chord: Chord {
    if chord.notes[chord.notes.size - 2] == middle and chord.notes[chord.notes.size - 1] == high {
      result.has(chord)
    }
  }

  var found = List<Chord>()
  for low in 0..middle {
    invariant every chord: Chord {
      if chord.notes[chord.notes.size - 3] < low
          and chord.notes[chord.notes.size - 2] == middle
          and chord.notes[chord.notes.size - 1] == high {
        found.has(chord)
      }
    }

    found.push(Chord { notes: [low, middle, high] })
    found += List.filled_by(low, bass => Chord { notes: [bass, low, middle, high] })
  }

  found
}

pub spec fn holds(hand: [Note], chord: Chord) -> Bool {
  every note in chord.notes { hand.has(note) }
}

// Each chord is listed once, however many copies of its notes the hand has.
pub fn chords_in(hand: [Note]) -> List<Chord> {
  claim every chord in result { holds(hand, chord) }
  claim every chord: Chord {
    if holds(hand, chord) { result.has(chord) }
  }

  catalog.chords.filter(chord => chord.notes.all(note => hand.has(note)))
}
