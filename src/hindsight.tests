import ./commands { Command }
import ./game { change_cards }
import ./hall { Hall, replace_game_at, rooms_in }
import ./helpers { chord, every_chord, every_note, notes_of }
import ./room { game_in }
import ./tests/steps { full_hall, take_step }

fn easiest(hand: Str) -> Text? { easiest_rise(chord("C E G"), notes_of(hand))?.text() }

test "a hand may have no chord, or none that rises" {
  expect easiest(each("", "C C F", "D# F# B", "C E G")) is none
}

test "the least movement comes first, then three notes, and then the lower spelling" {
  expect easiest("C E G# A") == "C E G#"
  expect easiest("C E F G A") == "C F G"
  expect easiest("C E G A") == "C E A"
  expect easiest("C D E F# G") == "C F# G"
  expect easiest(chords.spell(every_note.reversed())) == "C E G#"
}

// A slow model of the rule in README.md's "How to play". It ranks every chord that rises from
// `top`, by sorts that keep the order of ties.
fn ranked_rises(top: Chord) -> List<Chord> {
  every_chord()
    .filter(one => ear.hear(top, one).verdict() == :rose)
    .sorted_by(one => one.notes.map(note => note.zero_pad(2)).join(""))
    .sorted_by(one => one.notes.size)
    .sorted_by(one => ear.travel(ear.hear(top, one).highest))
}

fn first_held(ranked: [Chord], hand: [Note]) -> Chord? {
  ranked.first_where(one => one.notes.all(note => hand.has(note)))
}

test "every set of notes gets the model's answer, after chords of several shapes" {
  set_time_limit(120s)
  top = chord(each("C E G", "C C# B", "C D# F# A", "C# F G B"))
  ranked = ranked_rises(top)
  for bits in 0..1 << 12 {
    hand = every_note.filter(note => (bits >> note) & 1 == 1)
    expect easiest_rise(top, hand) == first_held(ranked, hand)
  }
}

test "any hand gets the model's answer, after any chord" (top: Chord, hand: List<Note>) {
  expect easiest_rise(top, hand) == first_held(ranked_rises(top), hand)
}

// Client 1 is ann, who has the turn against normal-1, with C E G on the table. She'll draw A first.
fn ann_holding(hand: Str, stock: Str = "D D B A") -> Hall {
  var hall = full_hall()
  for command in [Command.join("ann", "main"), :bot(:normal), :start] {
    _ = take_step(edit hall, :command(1, command))
  }

  var running = game_in(rooms_in(hall).at("main")) else panic("a game is running")
  change_cards(edit running, hand, stock)
  replace_game_at(edit hall, "main", running)
  hall
}

fn reply_to_ann(edit hall: Hall, line: Str) -> Text {
  take_step(edit hall, :command(1, commands.parse(line)))[1]
}

test "a pass says what would have risen, from the hand as it was before the draw" {
  (hand, line) = each(
    ("C# F G#", "ann could have played C# F G#."),
    ("C C F", "ann held no chord that rises."),
    ("C D E F# G", "ann could have played C F# G."),
  )
  var hall = ann_holding(hand)
  expect reply_to_ann(edit hall, "pass")
    .starts_with("ann passes, and draws a card.\n{line}\nYou drew A.\n\nnormal-1 to rise")
}

test "a fall says what would have risen" {
  var hall = ann_holding("D# F# B")
  expect reply_to_ann(edit hall, "D# F# B").contains("""
    ann takes it back, and draws 2 cards.
    ann held no chord that rises.
    You drew B A.
    """)
}

test "a hover says what would have risen" {
  var hall = ann_holding("C E F G A")
  expect reply_to_ann(edit hall, "C E G").contains("""
    ann takes it back, and draws 1 card.
    ann could have played C F G.
    You drew A.
    """)
}

test "a refused move doesn't say what would have risen, and nor does a rise" {
  var hall = ann_holding("C# F G# B")
  expect reply_to_ann(edit hall, "C E G") == "You don't hold C.\n"
  reply = reply_to_ann(edit hall, "C# F G#")
  expect reply.contains("the chord rose.")
  expect not reply.contains("could have played") and not reply.contains("held no chord")
}

test "a move that empties the stock still says what would have risen" {
  (hand, move, rise) = each(("C F A", "pass", "C F A"), ("C D# F# A B", "D# F# B", "C D# A"))
  var hall = ann_holding(hand, stock: "D")
  expect reply_to_ann(edit hall, move)
    .contains("card.\nann could have played {rise}.\nYou drew D.\n\nThe stock has run out")
}
