import clock { FakeRandom }
import ./game { Game }
import ./shuffler { Shuffler }
import ./helpers { chord, every_chord, notes_of }

with Random = FakeRandom {}

// Counts each move, over many choices from one hand with C E G on the table.
fn tally(level: Level, hand: Str, tries: Int) -> Map<Text, Int> {
  var moves = Map<Text, Int>()
  for _ in 0..tries {
    moves.increment(choose(level, chord("C E G"), notes_of(hand))?.text() else "pass")
  }

  moves
}

test "every level plays a last chord that rises, and passes with no chord" {
  level = each(Level.all)
  expect tally(level, "C# F G#", 200) == Map.of_pairs([("C# F G#", 200)])
  expect tally(level, "C C D", 200) == Map.of_pairs([("pass", 200)])
}

test "only easy plays a chord that falls, and it passes instead half of the time" {
  expect tally(each(Level.normal, :hard), "B D# F#", 200) == Map.of_pairs([("pass", 200)])
  moves = tally(:easy, "B D# F#", 2000)
  expect moves.keys().sorted() == ["D# F# B", "pass"]
  expect 900 < moves["pass"] < 1100
}

test "easy and normal favor no chord, however many copies of its notes they hold" {
  (level, heads) = each((Level.easy, 0.5), (Level.normal, 1.0))
  (hand, tries) = ("C C C C C# E F F F A B", 10_000)
  held = every_chord().filter(one => one.notes.all(note => notes_of(hand).has(note)))
  rising = held.filter(one => ear.hear(chord("C E G"), one).verdict() == :rose)
  expect held.size == 35 and 5 < rising.size < 30

  moves = tally(level, hand, tries)
  expect moves.size == if level == :easy { held.size } else { rising.size }
  for one in held {
    on_heads = if rising.has(one) { heads / F64(rising.size) } else { 0.0 }
    expected = F64(tries) * (on_heads + (1.0 - heads) / F64(held.size))

    // By chance, a count is off by about its square root.
    expect (F64(moves.get(one.text()) else 0) - expected).abs() <= 4.0 * expected.sqrt()
  }
}

test "no level passes while it holds a rising chord, and only easy plays any other" (
  level: Level,
  top: Chord,
  hand: List<Note>,
) {
  choice = choose(level, top, hand)
  if choice is some(played) {
    expect played.notes.all(note => hand.has(note))
    expect level == :easy or ear.hear(top, played).verdict() == :rose
  } else {
    expect helpers.rising_chord(top, hand) is none
  }
}

test "hard sheds its last cards whenever they rise, though three of the four might rise too" {
  top = chord(each("C E G", "C C# D", "C E G#", "C D# F# A", "C# F G B", "C C# D D#"))
  for last in every_chord().filter(one => ear.hear(top, one).verdict() == :rose) {
    expect choose(:hard, top, last.notes.reversed()) == last
  }
}

test "hard gets rid of a note that it has twice, and keeps a chord to finish with" {
  expect choose(:hard, chord("C E G"), notes_of("C# C# F F G# G# B")) is some(played)
    and notes_of("C# F G#").all(note => played.notes.has(note))
}

// Plays a game between two levels, each named for its level, and returns the winners.
fn winners_of(levels: [Level]) -> List<Text> {
  var running = Game.deal(levels.map(level => level.name), game.shuffled_deck(), Shuffler())
  while not running.is_over() {
    match choose(levels[running.turn], running.top, running.seats[running.turn].hand) {
      some(choice) => _ = running.play(running.mover(), choice)
      none => _ = running.pass(running.mover())
    }
  }

  running.winners()
}

test "hard wins at least 65% of its games against normal, when they lead in turn" {
  set_time_limit(120s)
  var wins = 0
  for _ in 0..2000 {
    if winners_of([:hard, :normal]) == ["hard"] { wins += 1 }
    if winners_of([:normal, :hard]) == ["hard"] { wins += 1 }
  }

  expect wins * 100 >= 65 * 4000
}
