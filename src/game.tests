import clock { FakeRandom }
import ./helpers { chord, notes_of }

// A game with C E G on the table. The players are named a, b, c and so on, and it's a's turn.
pub fn game_with(hands: [Str], stock: Str = "B A# A G#", climb: Int = 0) -> Game {
  seats =
    List.filled_by(hands.size, i => Seat { name: "abcdef"[i..i + 1], hand: notes_of(hands[i]) })
  Game { seats, turn: 0, top: chord("C E G"), stock: notes_of(stock), climb, shuffler: Shuffler() }
}

// The same game with other cards in the stock, and in each hand but the viewer's. It keeps what
// decides the next `drawn` cards, and which of the `shown` notes each hand has.
pub fn with_other_secrets(game: Game, viewer: Int?, shown: [Note], drawn: Size) -> Game {
  unshown = helpers.every_note.filter(note => not shown.has(note))
  var other = copy game
  if drawn == 0 { other.shuffler = Shuffler() }
  for at in 0..max(other.stock.size - drawn, 0) { other.stock[at] = Random.below(circle) }
  for at, edit seat in other.seats {
    for edit card in seat.hand {
      if viewer != at and not shown.has(card) { card = unshown[Random.below(unshown.size)] }
    }
  }

  other
}

pub fn change_next_card(edit game: Game, note: Note) { game.stock[game.stock.size - 1] = note }

pub fn change_cards(edit game: Game, movers_hand: Str, stock: Str) {
  game.seats[game.turn].hand = notes_of(movers_hand)
  game.stock = notes_of(stock)
}

fn Game.hand(self, at: Int) -> Text { chords.spell(@seats[at].hand.sorted()) }

fn Game.all_cards(self) -> List<Note> {
  (@stock + @top.notes + @seats.flat_map(seat => seat.hand)).sorted()
}

test "a deal shares out a full pack" {
  players = each(min_players..=max_players)
  game = Game.deal(List.filled_by(players, i => "player{i}"), shuffled_deck(), Shuffler())
  expect game.seats.size == players and game.seats.all(seat => seat.hand.size == 14)
  expect game.all_cards().map(note => Int(note)) == List.filled_by(120, i => i / 10)
  expect not game.is_over()
  expect shuffled_deck() != shuffled_deck()
}

test "a note is as likely to be at one place in the deck as at any other"
    with Random = FakeRandom {} {
  shuffles = 6000
  var seen = List.filled(117, List.filled(12, 0))
  for _ in 0..shuffles {
    for place, note in shuffled_deck() { seen[place][note] += 1 }
  }

  var chi_squared = 0.0
  for counts in seen {
    for note, count in counts {
      expected = F64(shuffles) * (if note is 0 | 4 | 7 { 9.0 } else { 10.0 }) / 117.0
      chi_squared += (F64(count) - expected).powi(2) / expected
    }
  }

  // A fair shuffle scores 1,287, give or take 51.
  expect 1000.0 < chi_squared < 1550.0
}

type Action = play(Chord) | pass | leave(Size)

// Returns the cards that the action drew.
fn Game.act(edit self, action: Action) -> List<Note> {
  match action {
    :play(choice) => @play(@mover(), choice).drawn
    :pass => @pass(@mover())
    :leave(at) => {
      @leave(at)
      []
    }
  }
}

fn random_cards(count: Size) -> List<Note> { List.filled_by(count, _ => Random.below(circle)) }

// Picks up to five actions. They use only the cards first held, so they're legal whatever is drawn.
fn random_actions(take game: Game) -> List<Action> {
  var held = game.seats.map(seat => seat.hand), actions = List<Action>()
  for _ in 0..=Random.below(5) {
    if game.is_over() { break }
    var action = Action.pass
    if Random.below(4) == 0 {
      at = Random.below(held.size)
      held.remove(at)
      action = :leave(at)
    } else if helpers.rising_chord(game.top, held[game.turn]) is some(choice) {
      remove_cards(edit held[game.turn], choice.notes)
      action = :play(choice)
    }

    _ = game.act(action)
    actions.push(action)
  }

  actions
}

test "someone who knows every hand and move can't tell one place in the stock from another"
    with Random = FakeRandom {} {
  replays = 300
  var short_refills = 0
  for _ in 0..80 {
    cards = List.filled_by(4, _ => chords.spell(random_cards(4 + Random.below(4))))
    hands = cards.map(hand => hand[..])
    stock = "B ".repeat(1 + Random.below(3))
    actions = random_actions(game_with(hands, stock))

    // The cards that the last action drew were in the stock too, so they have places.
    var outcomes = List<List<Note>>()
    for _ in 0..replays {
      var game = game_with(hands, stock), drawn = List<Note>()
      for action in actions {
        stock_size = game.stock.size
        drawn = game.act(action)
        if drawn.size > stock_size { short_refills += 1 }
      }

      outcomes.push(game.stock + drawn)
    }

    // By chance, a place's count is off by 9 or so. A card with a known place is off by up to 300.
    places = outcomes[0].size
    for note in 0..circle {
      counts = List.filled_by(places, at => outcomes.count(outcome => outcome[at] == note))
      expect counts.all(count => (count - counts.sum() / places).abs() < 45)
    }
  }

  // Some refills did need more cards than the stock had before the beaten chord joined it.
  expect short_refills > 0
}

test "a rising chord is shed, and the beaten one joins the stock" {
  var game = game_with(["C C D F F A", "D E F"])
  expect game.play("a", chord("C F A")).drawn == []
  expect game.hand(0) == "C D F" and game.top == chord("C F A") and game.mover() == "b"
  expect game.stock.sorted() == notes_of("C E G G# A A# B")
}

test "a fall costs two cards, and a hover or a pass costs one" {
  var game = game_with(["B D G", "C E G", "D D D"], "C B A# A G#")
  expect game.play("a", chord("B D G")).hearing.verdict() == :fell
  expect game.play("b", chord("C E G")).hearing.verdict() == :hovered
  expect game.pass("c") == notes_of("B")
  expect game.hand(0) == "D G G# A B" and game.hand(1) == "C E G A#" and game.hand(2) == "D D D B"
  expect game.top == chord("C E G") and game.mover() == "a"
}

test "a player who is left with one or two cards draws back up to three" {
  var game = game_with([each("C F A D", "C F A D D"), "D E F"])
  _ = game.play("a", chord("C F A"))
  expect game.seats[0].hand.size == 3 and not game.is_over()
}

test "whoever brings the climb to twelve completes a lap, and plays again" {
  var game = game_with(["C# E G A# D# F# A C B B B", "D F G# B C C C"])
  game.top = chord("C D# F# A")
  expect not game.play("a", chord("C# E G A#")).completes_lap
  expect not game.play("b", chord("D F G# B")).completes_lap
  expect game.climb == 8
  expect game.play("a", chord("C D# F# A")).completes_lap
  expect game.climb == 0 and game.mover() == "a"
}

test "steps beyond a lap count toward the next" {
  var game = game_with(["C F A D D D", "D E F"], climb: 11)
  expect game.play("a", chord("C F A")).completes_lap
  expect game.climb == 2
}

test "only a rise moves the climb" {
  // The first hovers, though one of its closest pairings goes up six, and the second falls.
  var game = Game { ..game_with(["D F# A# B D# G", "D E F"]), top: chord("C E G#"), climb: 11 }
  expect not game.play("a", chord(each("D F# A#", "B D# G"))).completes_lap
  expect game.climb == 11 and game.mover() == "b"
}

test "when the closest pairings rise by different amounts, the smallest counts" {
  top = chord("C E G")
  choice = helpers.every_chord().first_where(other => {
    hearing = ear.hear(top, other)
    0 < ear.net(hearing.lowest) < ear.net(hearing.highest)
  }) else panic("there is such a chord")

  var game = game_with([choice.text(), "D E F"])
  hearing = game.play("a", choice).hearing
  expect game.climb == ear.net(hearing.lowest)
}

test "a move is refused out of turn, or without the cards" {
  start = game_with(["C F G", "C F A"])
  var game = copy start
  expect game.play("b", chord("C F A")) fails :not_your_turn
  expect game.pass("b") fails :not_your_turn
  expect game.play("a", chord("C F A")) fails :not_held(9)
  expect game == start
}

test "the first to empty their hand wins" {
  var game = game_with(["C F A", "D E F"])
  _ = game.play("a", chord("C F A"))
  expect game.is_over() and game.winners() == ["a"]
  expect game.pass("b") fails :game_over
}

test "when the stock runs out, those with the fewest cards win" {
  var game = game_with(["B D G", "C E G", "D D D"], "A")
  expect game.play("a", chord("B D G")).drawn == notes_of("A")
  expect game.is_over() and game.winners() == ["b", "c"]
}

test "when a player leaves, the turn stays put, or moves on if it was theirs" {
  (turn, leaver) = (each(0..3), each(0..3))
  var game = Game { ..game_with(["C C C", "D D D", "E E E"]), turn }
  next = game.seats[if turn == leaver { (turn + 1) % 3 } else { turn }].name
  game.leave(leaver)
  expect game.mover() == next and not game.is_over()

  game.leave(each(0, 1))
  expect game.is_over() and game.winners() == [game.seats[0].name]
}

test "players who rise whenever they can finish the game, with every card accounted for" {
  var game = Game.deal(List.filled_by(each(2..=6), i => "player{i}"), shuffled_deck(), Shuffler())
  cards = game.all_cards()
  for _ in 0..200 {
    if game.is_over() { break }
    match helpers.rising_chord(game.top, game.seats[game.turn].hand) {
      some(choice) => _ = game.play(game.mover(), choice)
      none => _ = game.pass(game.mover())
    }

    expect game.all_cards() == cards
  }

  expect game.seats.count(seat => seat.hand.is_empty()) == 1
}
