import clock { FakeRandom }
import ./helpers { chord, every_chord, notes_of }

with Random = FakeRandom {}

// Counts each move, over many choices from one hand with C E G on the table.
fn tally(level: Level, hand: Str, tries: Int) -> Map<Text, Int> {
  var moves = Map<Text, Int>()
  for _ in 0..tries {
    moves.increment(choose(level, chord("C E G"), notes_of(hand))?.text() else "pass")
  }

  moves
}

test "every level plays a last chord that rises, and passes with no chord" {
  level = each(Level.all)
  expect tally(level, "C# F G#", 200) == Map.of_pairs([("C# F G#", 200)])
  expect tally(level, "C C D", 200) == Map.of_pairs([("pass", 200)])
}

test "only easy plays a chord that falls, and it passes instead half of the time" {
  expect tally(:normal, "B D# F#", 200) == Map.of_pairs([("pass", 200)])
  moves = tally(:easy, "B D# F#", 2000)
  expect moves.keys().sorted() == ["D# F# B", "pass"]
  expect 900 < moves["pass"] < 1100
}

test "easy and normal favor no chord, however many copies of its notes they hold" {
  (level, heads) = each((Level.easy, 0.5), (Level.normal, 1.0))
  (hand, tries) = ("C C C C C# E F F F A B", 10_000)
  held = every_chord().filter(one => one.notes.all(note => notes_of(hand).has(note)))
  rising = held.filter(one => ear.hear(chord("C E G"), one).verdict() == :rose)
  expect held.size == 35 and 5 < rising.size < 30

  moves = tally(level, hand, tries)
  expect moves.size == if level == :easy { held.size } else { rising.size }
  for one in held {
    on_heads = if rising.has(one) { heads / F64(rising.size) } else { 0.0 }
    expected = F64(tries) * (on_heads + (1.0 - heads) / F64(held.size))

    // By chance, a count is off by about its square root.
    expect (F64(moves.get(one.text()) else 0) - expected).abs() <= 4.0 * expected.sqrt()
  }
}

test "a computer player finds each chord that it holds, once" {
  all = every_chord()
  for bits in 0..1 << 12 {
    notes = helpers.every_note.filter(note => (bits >> note) & 1 == 1)
    expect chords_in(notes.reversed() + notes)
      == all.filter(one => one.notes.all(note => (bits >> note) & 1 == 1))
  }
}

test "no level passes while it holds a rising chord, and only easy plays any other" (
  level: Level,
  top: Chord,
  hand: List<Note>,
) {
  choice = choose(level, top, hand)
  if choice is some(played) {
    expect played.notes.all(note => hand.has(note))
    expect level == :easy or ear.hear(top, played).verdict() == :rose
  } else {
    expect helpers.rising_chord(top, hand) is none
  }
}
