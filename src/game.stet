// The rules of one game, from the deal to the win. The deck, the shuffler and the moves decide it.
import random
import ./chords { Chord, Note, circle }
import ./ear { Hearing }
import ./shuffler { Shuffler }

pub const min_players = 2
pub const max_players = 6
pub const hand_size = 14
pub const lap = circle
const copies = 10  // of each note, in a full pack
const opening: List<Note> = [0, 4, 7]

pub data Seat { name: Text, hand: List<Note> }

pub type Game {
  pub readonly seats: List<Seat>,
  pub readonly turn: Size,                          // the seat that moves next
  pub readonly top: Chord,                          // the chord to rise from
  pub readonly stock: List<Note>,                   // drawn from the end
  pub readonly climb: Int where 0 <= it < lap = 0,  // the steps risen so far in this lap
  shuffler: Shuffler,                               // puts cards back in the stock
} where turn < seats.size
  // No card is ever lost or made up.
  claim every method {
    every note: Note { @copies_of(note) == (old self).copies_of(note) }
  }

spec fn Game.copies_of(self, note: Note) -> Int {
  @stock.count_of(note) + @top.notes.count_of(note) + @seats.sum(seat => seat.hand.count_of(note))
}

spec fn Game.may_move(self, player: Str) -> Bool {
  player == @seats[@turn].name
    and @seats.size >= 2
    and @stock.size > 0
    and every seat in @seats { seat.hand.size > 0 }
}

// Nobody at the table holds fewer cards than this seat.
spec fn Game.has_fewest(self, seat: Seat) -> Bool {
  every other in @seats { seat.hand.size <= other.hand.size }
}

// The games may differ in which cards are in the hands and the stock, but not in how many.
pub spec fn Game.looks_like(self, other: Game) -> Bool {
  @turn == other.turn
    and @top == other.top
    and @climb == other.climb
    and @stock.size == other.stock.size
    and seats_look_alike(@seats, other.seats)
}

pub spec fn seats_look_alike(a: [Seat], b: [Seat]) -> Bool {
  a.size == b.size and every at in 0..a.size {
    a[at].name == b[at].name and a[at].hand.size == b[at].hand.size
  }
}

// Only the hand at `at` differs from `was`. It has lost the cards in `shed`, and gained `drawn`.
spec fn Game.trades(self, was: Game, at: Int, shed: [Note], drawn: [Note]) -> Bool {
  0 <= at < @seats.size
    and @seats.size == was.seats.size
    and @seats[at].name == was.seats[at].name
    and (every other in 0..@seats.size { other == at or @seats[other] == was.seats[other] })
    and @seats[at].hand.size == was.seats[at].hand.size - shed.size + drawn.size
    and every note: Note {
      @seats[at].hand.count_of(note)
        == was.seats[at].hand.count_of(note) - shed.count_of(note) + drawn.count_of(note)
    }
}

// With the opening chord, C E G, this deck has ten cards of each note.
pub spec fn is_full_deck(deck: [Note]) -> Bool {
  every note: Note {
    deck.count_of(note) == if note is 0 | 4 | 7 { 9 } else { 10 }
  }
}

// The full pack, less the opening chord.
fn sorted_deck() -> List<Note> {
  claim is_full_deck(result) and result.size == 117

  var deck = List<Note>()
  for note in 0..circle {
    invariant every other: Note {
      deck.count_of(other) == if other >= note { 0 } else if other is 0 | 4 | 7 { 9 } else { 10 }
    }

    deck.grow_by(if opening.has(note) { copies - 1 } else { copies }, note)
  }

  deck
}

pub fn shuffled_deck() -> List<Note> {
  claim is_full_deck(result)

  // It's a Fisher-Yates shuffle. There are 117! equally likely ways to pick, and each puts the
  // cards in another order (random.different_swaps_give_different_orders), so none is favored.
  claim Random.below.calls.size == 116
  claim every i, call in Random.below.calls { call.args.n == i + 2 }
  claim result
    == random.apply_swaps(sorted_deck(), Random.below.calls.map(call => call.result else 0))

  var deck = sorted_deck()
  picks = List.filled_by(deck.size - 1, i => Random.below(i + 2))
  prove picks == Random.below.calls.map(call => call.result else 0)
  for at in reverse 1..deck.size {
    invariant random.apply_swaps(deck, picks[..at - 1]) == random.apply_swaps(sorted_deck(), picks)

    deck.swap(at, picks[at - 1])
  }

  deck
}

pub fn Game.deal(names: [Text], take deck: List<Note>, take shuffler: Shuffler) -> Game {
  require min_players <= names.size <= max_players, deck.size > names.size * hand_size
  claim if is_full_deck(old deck) {
    every note: Note { result.copies_of(note) == 10 }
  }

  claim result.seats.size == names.size
  claim every at, seat in result.seats { seat.name == names[at] and seat.hand.size == 14 }
  claim result.stock == (old deck)[..(old deck).size - 14 * names.size]
  claim every at, seat in result.seats {
    seat.hand == (old deck)[(old deck).size - 14 * (at + 1)..(old deck).size - 14 * at]
  }

  claim result.top.notes == [0, 4, 7] and result.climb == 0
  claim result.turn == 0 and result.may_move(names[0])

  var seats = List<Seat>()
  for name in names {
    seats.push(Seat { name, hand: deck.split_off(deck.size - hand_size) })
  }

  top = Chord.of(opening) else panic("C E G is a chord")
  Game { seats, turn: 0, top, stock: deck, shuffler }
}

pub fn Game.mover(self) -> Text { @seats[@turn].name }

pub fn Game.is_over(self) -> Bool {
  claim result == not @may_move(@seats[@turn].name)

  @seats.size < min_players or @stock.is_empty() or @seats.any(seat => seat.hand.is_empty())
}

// Once the game is over, these are the players who have won. They have the fewest cards.
pub fn Game.winners(self) -> List<Text> {
  claim every seat in @seats {
    if @has_fewest(seat) { result.has(seat.name) }
  }

  claim every name in result {
    any seat in @seats { seat.name == name and @has_fewest(seat) }
  }

  // No game ends without a winner.
  claim result.size > 0 by {
    if @seats.min_by(seat => seat.hand.size) is some(leader) { prove @has_fewest(leader) }
  }

  @seats
    .filter(seat => @seats.all(other => seat.hand.size <= other.hand.size))
    .map(seat => seat.name)
}

pub type Refusal = game_over | not_your_turn | not_held(Note)

pub Refusal is Shown {
  fn text(self) -> Text {
    match self {
      :game_over => "The game is over."
      :not_your_turn => "It isn't your turn."
      :not_held(note) => "You don't hold {chords.name(note)}."
    }
  }
}

// What came of playing a chord.
pub data Outcome { hearing: Hearing, drawn: List<Note>, completes_lap: Bool }

// A chord that rises is laid on the table. Any other stays in the hand, and costs its player cards.
// Completing a lap earns another turn.
pub fn Game.play(edit self, player: Str, chord: Chord) -> Outcome fails Refusal {
  claim succeeds
    == ((old self).may_move(player)
      and every note in chord.notes { (old @seats[@turn].hand).has(note) })
  claim if fails { self == old self }
  claim if not (old self).may_move(player) {
    if (old self).is_over() { fails :game_over } else { fails :not_your_turn }
  } else if chord.notes.first_where(note => not (old @seats[@turn].hand).has(note))
      is some(missing) {
    fails :not_held(named) and named == missing
  }

  claim if succeeds { ear.has_extremes(result.hearing, old @top, chord) }
  claim if succeeds { result.hearing == ear.hear(old @top, chord) }
  claim if succeeds and ear.rises(old @top, chord) {
    @top == chord
      and @trades(old self, old @turn, chord.notes, result.drawn)
      and result.completes_lap == (old @climb + ear.upward_movement(result.hearing.lowest) >= 12)
      and @climb == (old @climb + ear.upward_movement(result.hearing.lowest)) % 12
  }

  claim if succeeds and not ear.rises(old @top, chord) {
    @top == old @top
      and @trades(old self, old @turn, [], result.drawn)
      and not result.completes_lap
      and @climb == old @climb
  }

  claim if succeeds {
    @turn == if result.completes_lap { old @turn } else { (old @turn + 1) % @seats.size }
  }

  // A fall costs two cards and a hover one, from the top of the stock, as far as that goes.
  claim if succeeds and not ear.rises(old @top, chord) {
    result.drawn.size == min(if ear.falls(old @top, chord) { 2 } else { 1 }, (old @stock).size)
      and @stock + result.drawn == old @stock
  }

  // After a rise, only a player with one or two cards left draws, and only back up to three. The
  // beaten chord joins the stock first.
  spec left = (old @seats[@turn].hand).size - chord.notes.size
  claim if succeeds and ear.rises(old @top, chord) {
    result.drawn.size == (if left == 1 or left == 2 { 3 - left } else { 0 })
      and @stock.size + result.drawn.size == (old @top).notes.size + (old @stock).size
  }

  // What's left of the hand depends on no other cards, which lemmas/secrecy relies on.
  claim if succeeds {
    @seats[old @turn].hand
      == without_cards(
        old @seats[@turn].hand,
        if ear.rises(old @top, chord) { chord.notes } else { [] },
      ) + result.drawn
  }

  // Whoever sheds their last cards wins there and then, and wins alone.
  claim if succeeds and ear.rises(old @top, chord) and left == 0 {
    @is_over() and @winners().has(player) and every name in @winners() { name == player }
  }

  // Shedding never strands a player with too few cards for a chord, and a miss is never free.
  claim if succeeds and ear.rises(old @top, chord) { not (1 <= @seats[old @turn].hand.size <= 2) }
  claim if succeeds and not ear.rises(old @top, chord) { result.drawn.size > 0 }

  @check_turn(player)
  for note in chord.notes {
    if not @seats[@turn].hand.has(note) { fail Refusal.not_held(note) }
  }

  hearing = ear.hear(@top, chord)
  verdict = hearing.verdict()
  var completes_lap = false
  if verdict == :rose {
    @lay(chord)
    height = @climb + ear.net(hearing.lowest)
    completes_lap = height >= lap
    @climb = height % lap
  }

  drawn = @draw(cards_owed(verdict, @seats[@turn].hand.size))
  if not completes_lap { @end_turn() }
  Outcome { hearing, drawn, completes_lap }
}

// One or two cards can't make a chord, so a player who is left with those draws back up to three.
table cards_owed(verdict: ear.Verdict, held: Size) -> Size {
  :fell    | _ => 2
  :hovered | _ => 1
  :rose    | 1 => 2
  :rose    | 2 => 1
  :rose    | _ => 0
}

// Ends the turn with no chord, and returns the card that this costs.
pub fn Game.pass(edit self, player: Str) -> List<Note> fails Refusal {
  claim succeeds == (old self).may_move(player)
  claim if fails { self == old self }
  claim if succeeds {
    result.size == 1 and @trades(old self, old @turn, [], result) and @stock + result == old @stock
  }

  claim if succeeds { @turn == (old @turn + 1) % @seats.size }
  claim @top == old @top and @climb == old @climb

  @check_turn(player)
  drawn = @draw(1)
  @end_turn()
  drawn
}

// The player's cards are shuffled into the stock, and the others play on.
pub fn Game.leave(edit self, at: Size) {
  require at < @seats.size, @seats.size >= min_players
  claim @seats == (old @seats).without(at) and @top == old @top and @climb == old @climb
  claim if at != old @turn { @seats[@turn] == old @seats[@turn] }
  claim if at == old @turn { @seats[@turn] == (old @seats)[(at + 1) % (old @seats).size] }
  claim @stock.size == (old @seats[at].hand).size + (old @stock).size

  @turn = if at < @turn { @turn - 1 } else if @turn == @seats.size - 1 { 0 } else { @turn }
  @shuffler.mix_in(edit @stock, @seats.remove(at).hand)
}

fn Game.check_turn(self, player: Str) fails Refusal {
  if @is_over() { fail Refusal.game_over }
  if player != @mover() { fail Refusal.not_your_turn }
}

// The chord that's beaten is shuffled into the stock.
fn Game.lay(edit self, chord: Chord) {
  remove_cards(edit @seats[@turn].hand, chord.notes)
  @shuffler.mix_in(edit @stock, @top.notes)
  @top = chord
}

fn remove_cards(edit hand: List<Note>, cards: [Note]) {
  claim hand == without_cards(old hand, cards)
  claim hand.size == (old hand).size - cards.size
  claim every note: Note {
    hand.count_of(note) == (old hand).count_of(note) - cards.count_of(note)
  }

  for card in cards {
    hand.remove(hand.find(card) else panic("the player holds the chord"))
  }
}

spec fn without_cards(hand: [Note], cards: [Note]) -> [Note] {
  last = cards.last() else return hand
  rest = without_cards(hand, cards[..cards.size - 1])
  if rest.find(last) is some(at) { rest.without(at) } else { rest }
}

// The stock may have fewer cards than are owed, and then the game ends as it's emptied.
fn Game.draw(edit self, count: Size) -> List<Note> {
  drawn = @stock.split_off(@stock.size - min(count, @stock.size))
  @seats[@turn].hand.extend(drawn)
  drawn
}

fn Game.end_turn(edit self) { @turn = (@turn + 1) % @seats.size }
