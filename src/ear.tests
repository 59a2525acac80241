import ./helpers { chord, every_chord }

fn heard(before: Str, after: Str) -> (Verdict, Int, Int) {
  hearing = hear(chord(before), chord(after))
  (hearing.verdict(), net(hearing.lowest), net(hearing.highest))
}

test "a chord rises, falls or stays put" {
  expect heard("C E G", "C F A") == (:rose, 3, 3)
  expect heard("C F A", "C E G") == (:fell, -3, -3)
  expect heard("C E G", "C E G") == (:hovered, 0, 0)
  expect heard("C E G", "B E G#") == (:hovered, 0, 0)
}

test "B rises to C, so three rises can lead back to the start" {
  expect heard("B D# G", "C E G#") == (:rose, 3, 3)
  expect heard("C D# F# A", "C# E G A#") == (:rose, 4, 4)
  expect heard("C# E G A#", "D F G# B") == (:rose, 4, 4)
  expect heard("D F G# B", "C D# F# A") == (:rose, 4, 4)
}

test "a tie between directions hovers" { expect heard("C E G#", "D F# A#") == (:hovered, -6, 6) }

test "a move straight across the circle counts both ways" {
  // Each note can go up four. But C to F# with the others up three is as close, and C may go down.
  expect heard("C C# D", "E F F#") == (:hovered, 0, 12)
}

test "between three notes and four, one note splits or two merge" {
  expect heard("C E G", "C E G A") == (:rose, 2, 2)
  expect heard("C E G", "C E G B") == (:fell, -1, -1)
  expect heard("C E G B", "C E G") == (:rose, 1, 1)
  expect heard("C E G", "C D E G") == (:hovered, -2, 2)
}

// A model that shares nothing with the code. It doubles a note to even out the chords, and then
// walks each old note to each unused new one, both ways around, however far that is.
// It returns the travel and the net movement of every pairing.
fn model_moves(before: [Int], after: [Int]) -> List<(Int, Int)> {
  if before.size < after.size {
    return before.flat_map(n => model_moves(before + [n], after))
  }

  if before.size > after.size { return after.flat_map(n => model_moves(before, after + [n])) }
  if before.is_empty() { return [(0, 0)] }
  var moves = List<(Int, Int)>()
  for at, target in after {
    up = (target + 12 - before[0]) % 12
    for (far, rise) in model_moves(before[1..], after[..at] + after[at + 1..]) {
      moves.push((far + up, rise + up))
      moves.push((far + 12 - up, rise + up - 12))
    }
  }

  moves
}

fn expect_as_model(before: Chord, after: Chord) {
  moves = model_moves(before.notes.map(n => Int(n)), after.notes.map(n => Int(n)))
  least = moves.map(move => move.0).min()
  rises = moves.filter(move => move.0 == least).map(move => move.1)
  hearing = hear(before, after)
  expect (hearing.verdict() == :rose) == rises.all(rise => rise > 0)
  expect (hearing.verdict() == :fell) == rises.all(rise => rise < 0)
  expect travel(hearing.lowest) == least and travel(hearing.highest) == least
  expect least is some(moved) and travel_floor(before, after) <= moved
  expect net(hearing.lowest) == rises.min() and net(hearing.highest) == rises.max()
}

test "every chord is heard as the model hears it, after chords of several shapes" {
  before = chord(each("C E G", "C C# D", "C D# F# A", "C# F G B"))
  for after in every_chord() { expect_as_model(before, after) }
}

test "any two chords are heard as the model hears them" (before: Chord, after: Chord) {
  expect_as_model(before, after)
}

fn turned(chord: Chord, steps: Int) -> Chord {
  Chord.of(chord.notes.map(note => chords.turn(note, steps))) else panic("notes were merged")
}

test "turning both chords keeps the verdict" (before: Chord, after: Chord, steps: Int) {
  expect hear(turned(before, steps), turned(after, steps)).verdict()
    == hear(before, after).verdict()
}

test "a chord that rose falls when it's played back" (before: Chord, after: Chord) {
  expect (hear(before, after).verdict() == :rose) == (hear(after, before).verdict() == :fell)
}

test "there's no highest chord" {
  for before in every_chord() { expect hear(before, turned(before, 1)).verdict() == :rose }
}

test "every chord can be paired with every other" {
  set_time_limit(120s)
  all = every_chord()
  for before in all {
    for after in all { expect hear(before, after).lowest.size >= 3 }
  }
}
