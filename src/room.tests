import ./game { change_next_card, game_with }
import ./helpers { chord, notes_of }

const ann = 1
const bob = 2
const anns_hand = "C C C# D D D# E F F G G# A A# B"
const bobs_hand = "C# D D# E F F# F# F# G G# A A# B B"

fn now() -> MonotonicTime { Clock.monotonic() }

// These let the hall's tests see and change the cards.
pub fn game_in(room: Room) -> Game? { room.running }

pub fn replace_game(edit room: Room, running: Game) { room.running = running }

// Seats ann and bob, and deals these hands. The stock is drawn from its end.
fn deal(edit room: Room, hands: (Str, Str), stock: Str) -> List<Message> {
  _ = room.join(ann, "ann")
  _ = room.join(bob, "bob")
  room.start(notes_of("{stock} {hands.1} {hands.0}"), Shuffler(), now())
}

fn heard_by(player: PlayerId, messages: [Message]) -> Text {
  messages.filter(message => message.to == player).map(message => message.text).join("")
}

// The cards that were last added to this seat's hand.
fn Room.newest_cards(self, seat: Size, count: Size) -> Text {
  running = @running else panic("a game is running")
  chords.spell(running.seats[seat].hand.last_items(count))
}

test "a player sees their hand below the table's chord, and then each pairing" {
  var room = Room("main")
  expect heard_by(ann, deal(edit room, (anns_hand, bobs_hand), "C D E F")) == """
    Everyone is dealt 14 cards.

    Your turn. Rise from C E G, or pass.
      Lap [............] 0/12  Stock 4  Cards: ann 14, bob 14
      table  C  .  .  .  E  .  .  G  .  .  .  .
      hand   C  C# D  D# E  F  .  G  G# A  A# B
             C     D        F

    """
  expect heard_by(ann, room.play(ann, chord("A F C"), now())) == """
    ann plays C F A.
    From C E G to C F A, the chord rose.
      C>C 0, E>F +1, G>A +2  (moves 3, net +3)

    bob to rise from C F A.
      Lap [###.........] 3/12  Stock 7  Cards: ann 11, bob 14

    """
  messages = room.play(bob, chord("B E G#"), now())
  expect heard_by(bob, messages) == """
    bob plays E G# B.
    From C F A to E G# B, the chord fell.
      C>B -1, F>E -1, A>G# -1  (moves 3, net -3)
    bob takes it back, and draws 2 cards.
    bob could have played C# F A.
    You drew {room.newest_cards(1, 2)}.

    ann to rise from C F A.
      Lap [###.........] 3/12  Stock 5  Cards: ann 11, bob 16

    """
}

test "everyone hears of a lap, and its player is asked to play again, with the full time" {
  var room = Room("main")
  _ = deal(edit room, (anns_hand, bobs_hand), "C D E F")
  _ = room.play(ann, chord("C F A"), now())
  _ = room.play(bob, chord("D F# B"), now())
  messages = room.play(ann, chord("C D# G#"), now() + 2m)
  expect room.call_time(bob, now() + 3m) fails :too_soon(120)
  expect heard_by(bob, messages).contains("*** ann completes a full lap! ***\n\nann to rise")
  expect heard_by(ann, messages).contains("Your turn.")
}

test "a game that empties the stock can have several winners" {
  var room = Room("main")
  _ = deal(edit room, (anns_hand, bobs_hand), "C D")
  _ = room.pass(ann, now())
  expect heard_by(ann, room.pass(bob, now())).contains("the fewest cards win. ann and bob win!")
  expect not room.is_playing()
}

// A room in the middle of this game. Each player's id is the number of their seat.
fn room_with(running: Game) -> Room {
  members =
    List.filled_by(running.seats.size, at => Member { id: at, name: running.seats[at].name })
  Room { name: "main", members, running }
}

test "the table is told of a refill, and only its player of the cards" {
  (hand, count, drawn) = each(("C F A D", "2 cards", 2), ("C F A D D", "1 card", 1))
  (climb, lap) = each((0, ""), (9, "*** a completes a full lap! ***\n"))
  var room = room_with(game_with([hand, "D E F"], climb: climb))
  messages = room.play(0, chord("C F A"), now())
  news = "(moves 3, net +3)\n{lap}a has too few for a chord, and draws {count}.\n"
  expect heard_by(0, messages).contains("{news}You drew {room.newest_cards(0, drawn)}.\n\n")
  expect heard_by(1, messages).contains("{news}\n")
}

test "the table is told what a hover or a pass costs" {
  var room = room_with(game_with(["C E G", "D E F", "B B B"]))
  expect heard_by(2, room.play(0, chord("C E G"), now())) == """
    a plays C E G.
    From C E G to C E G, the chord hovered.
      C>C 0, E>E 0, G>G 0  (moves 0, net 0)
    a takes it back, and draws 1 card.

    b to rise from C E G.
      Lap [............] 0/12  Stock 3  Cards: a 4, b 3, c 3

    """
  expect heard_by(1, room.pass(1, now())) == """
    b passes, and draws a card.
    b held no chord that rises.
    You drew A.

    c to rise from C E G.
      Lap [............] 0/12  Stock 2  Cards: a 4, b 4, c 3

    """
}

test "everyone is told why the game ended, and who won" {
  var room = room_with(game_with(["C F A", "D E F", "B B B B"], "C"))
  (messages, why, cards) = match each("shed", "stock", "alone") {
    "shed" => (room.play(0, chord("C F A"), now()), "That was the last card. a", "a 0, b 3, c 4")
    "stock" =>
      (room.pass(0, now()), "The stock has run out, so the fewest cards win. b", "a 4, b 3, c 4")
    else => (room.leave(0, now()) + room.leave(1, now()), "Everyone else has left. c", "c 4")
  }

  ending = "\n\n{why} wins!\n  Cards: {cards}\nType start for another game.\n"
  expect room.members.all(member => heard_by(member.id, messages).ends_with(ending))
  expect not heard_by(2, messages).contains("too few")
  expect room.call_time(2, now() + 1h) fails :not_started
}

test "the three minutes start again when the turn's holder leaves, and not when another does" {
  (turn, leaver) = (each(0..4), each(0..4))
  began = now()
  var room = Room("main")
  for player in 0..4 { _ = room.join(player, "player{player}") }
  _ = room.start(game.shuffled_deck(), Shuffler(), began - 1h)
  for player in 0..4 + turn { _ = room.pass(player % 4, began) }
  _ = room.leave(leaver, began + 2m)

  (slow, due) = if leaver == turn { ((turn + 1) % 4, began + 5m) } else { (turn, began + 3m) }
  caller = (leaver + 2) % 4
  expect room.call_time(caller, due - 1us) fails :too_soon(1)
  expect room.call_time(caller, due).0 == slow
}

// Deals a game, has these players leave it, and has the others pass until it's over.
fn pass_out_a_game(edit room: Room, leavers: [PlayerId]) {
  _ = room.start(game.shuffled_deck(), Shuffler(), now())
  for leaver in leavers { _ = room.leave(leaver, now()) }
  while room.running is some(running) { _ = room.pass(room.members[running.turn].id, now()) }
}

test "the lead moves on one seat after each game, even if its leader has left" {
  (leaver, second, third) = each((0, "b, c", "c, b"), (1, "c, a", "a, c"), (2, "b, a", "a, b"))
  var room = Room("main")
  for player, name in ["a", "b", "c"] { _ = room.join(player, name) }
  pass_out_a_game(edit room, [leaver])
  expect room.summary() == "Table main: {second}.\n"
  pass_out_a_game(edit room, [])
  expect room.summary() == "Table main: {third}.\n"
}

// Ann rises, hovers, falls and passes. Bob draws only Gs.
fn bobs_transcript(hidden: [Note; 16]) -> Text {
  hand = "C F A A F# G# B E {chords.spell(hidden[..6])}"
  stock = chords.spell(hidden[6..])
  var room = Room("main")
  var messages = deal(edit room, (hand, bobs_hand), stock)
  for choice in ["C F A", "B F# A", "B E G#"] {
    messages += room.play(ann, chord(choice), now())
    if edit room.running is some(running) { change_next_card(edit running, 7) }
    messages += room.pass(bob, now())
  }

  messages += room.pass(ann, now())
  heard_by(bob, messages) + room.look(bob)
}

test "what bob is told doesn't depend on the cards that ann holds or draws" (hidden: [Note; 16]) {
  expect bobs_transcript(hidden) == bobs_transcript([0; 16])
}

test "only the mover hears what would have risen, and the game goes on as it would without that" (
  hand: List<Note>,
  choice: Chord?,
) {
  before = game_with([chords.spell(hand + (choice?.notes else [0])), "D E F", "B B B"])
  var room = room_with(before), expected = copy before, has_risen = false
  messages = if choice is some(played) {
    has_risen = expected.play("a", played).hearing.verdict() == :rose
    room.play(0, played, now())
  } else {
    _ = expected.pass("a")
    room.pass(0, now())
  }

  expect if expected.is_over() { room.running is none } else { room.running == expected }
  for player in 0..3 {
    news = heard_by(player, messages)
    expect news.count("could have played") + news.count("held no chord")
      == if player == 0 and not has_risen { 1 } else { 0 }
  }
}
