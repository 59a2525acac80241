import ./helpers { chord, notes_of }

const ann = 1
const bob = 2
const anns_hand = "C C C# D D D# E F F G G# A A# B"
const bobs_hand = "C# D D# E F F# F# F# G G# A A# B B"

// Seats ann and bob, and deals these hands. The stock is drawn from its end.
fn deal(edit room: Room, hands: (Str, Str), stock: Str) -> List<Message> {
  _ = room.join(ann, "ann")
  _ = room.join(bob, "bob")
  room.start(notes_of("{stock} {hands.1} {hands.0}"))
}

fn heard_by(client: ClientId, messages: [Message]) -> Text {
  messages.filter(message => message.to == client).map(message => message.text).join("")
}

test "a player sees their hand below the table's chord, and then each pairing" {
  var room = Room("main")
  expect heard_by(ann, deal(edit room, (anns_hand, bobs_hand), "C D E F")) == """
    Everyone is dealt 14 cards.

    Your turn. Rise from C E G, or pass.
      Lap [............] 0/12  Stock 4  Cards: ann 14, bob 14
      table  C  .  .  .  E  .  .  G  .  .  .  .
      hand   C  C# D  D# E  F  .  G  G# A  A# B
             C     D        F

    """
  expect heard_by(ann, room.play(ann, chord("A F C"))) == """
    ann plays C F A.
    From C E G to C F A, the chord rose.
      C>C 0, E>F +1, G>A +2  (moves 3, net +3)

    bob to rise from C F A.
      Lap [###.........] 3/12  Stock 7  Cards: ann 11, bob 14

    """
  expect heard_by(bob, room.play(bob, chord("B E G#"))) == """
    bob plays E G# B.
    From C F A to E G# B, the chord fell.
      C>B -1, F>E -1, A>G# -1  (moves 3, net -3)
    bob takes it back, and draws 2 cards.
    You drew E F.

    ann to rise from C F A.
      Lap [###.........] 3/12  Stock 5  Cards: ann 11, bob 16

    """
}

test "everyone hears of a lap, and its player is asked to play again" {
  var room = Room("main")
  _ = deal(edit room, (anns_hand, bobs_hand), "C D E F")
  _ = room.play(ann, chord("C F A"))
  _ = room.play(bob, chord("D F# B"))
  messages = room.play(ann, chord("C D# G#"))
  expect heard_by(bob, messages).contains("*** ann completes a full lap! ***\n\nann to rise")
  expect heard_by(ann, messages).contains("Your turn.")
}

test "a game that empties the stock can have several winners" {
  var room = Room("main")
  _ = deal(edit room, (anns_hand, bobs_hand), "C D")
  _ = room.pass(ann)
  expect heard_by(ann, room.pass(bob)).contains("the fewest cards win. ann and bob win!")
  expect not room.is_playing()
}

// Ann rises, hovers, falls and passes. Bob draws only the Gs.
fn bobs_transcript(hidden: [Note; 16]) -> Text {
  hand = "C F A A F# G# B E {chords.spell(hidden[..6])}"
  stock = "{chords.spell(hidden[6..12])} {chords.name(hidden[12])} G {chords.spell(hidden[13..15])} G {chords.name(hidden[15])} G"
  var room = Room("main")
  var messages = deal(edit room, (hand, bobs_hand), stock)
  for choice in ["C F A", "B F# A", "B E G#"] {
    messages += room.play(ann, chord(choice))
    messages += room.pass(bob)
  }

  messages += room.pass(ann)
  heard_by(bob, messages) + room.look(bob)
}

test "what bob is told doesn't depend on the cards that ann holds or draws" (hidden: [Note; 16]) {
  expect bobs_transcript(hidden) == bobs_transcript([0; 16])
}
