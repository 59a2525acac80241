// Proves that a room tells nobody of a card that they may not see. Nothing calls this code.
//
// Each pub function takes two rooms that look alike to a viewer, and has anyone do the same thing
// in both. The viewer is sent the same words, and the rooms still look alike, so that goes on for
// game after game. A new pub method of Room needs a function here.
part of room

// The rooms may differ in their shufflers, their stocks' cards, and every hand but the viewer's.
spec fn look_alike(a: Room, b: Room, viewer: PlayerId) -> Bool {
  Room { ..a, running: none } == Room { ..b, running: none }
    and a.is_playing() == b.is_playing()
    and if a.running is some(x) and b.running is some(y) {
      games_look_alike(x, y, a.members, viewer)
    } else {
      true
    }
}

spec fn games_look_alike(a: Game, b: Game, members: [Member], viewer: PlayerId) -> Bool {
  a.looks_like(b)
    and members.size == a.seats.size
    and every at, member in members { member.id != viewer or a.seats[at].hand == b.seats[at].hand }
}

// The same players are sent messages in the same order, and the viewer's are the same.
spec fn read_alike(a: [Message], b: [Message], viewer: PlayerId) -> Bool {
  a.size == b.size and every i in 0..a.size {
    a[i].to == b[i].to and (a[i].to != viewer or a[i].text == b[i].text)
  }
}

type Reply = sent(List<Message>) | refused(Text)

fn reply<E: Shown>(action: fn() -> List<Message> fails E) -> Reply {
  :sent(action() catch refusal { return :refused("{refusal}") })
}

spec fn replies_alike(a: Reply, b: Reply, viewer: PlayerId) -> Bool {
  if a is :sent(first) and b is :sent(second) { read_alike(first, second, viewer) } else { a == b }
}

pub fn looking_hides(a: Room, b: Room, viewer: PlayerId) -> Bool fails nothing {
  proved require look_alike(a, b, viewer)
  claim result

  if a.running is some(x) and b.running is some(y) {
    proof wording_hides(x, y)
  }

  (first, second) = (a.look(viewer), b.look(viewer))
  first == second
}

// This is all that `tables` and `compare` learn of a room, and all that decides when it closes.
pub proof fn listing_hides(a: Room, b: Room, viewer: PlayerId) {
  require look_alike(a, b, viewer)
  claim a.summary() == b.summary() and a.is_playing() == b.is_playing()
  claim a.has_people() == b.has_people()
}

// A computer player never cheats. It's shown the same in both rooms, if the viewer is itself. To
// any other viewer, the same computer player is to move at the same time.
pub proof fn computer_turn_hides(a: Room, b: Room, viewer: PlayerId) {
  require look_alike(a, b, viewer)
  claim if a.is_turn_of(viewer) { a.computer_turn() == b.computer_turn() }
  claim a.computer_turn()?.id == b.computer_turn()?.id
  claim a.computer_turn()?.due == b.computer_turn()?.due
}

pub fn adding_a_computer_hides(
  edit a: Room,
  edit b: Room,
  viewer: PlayerId,
  id: PlayerId,
  level: Level,
) -> ProofOnly<Bool> fails nothing {
  proved require look_alike(a, b, viewer)
  claim result

  first = reply(() => a.add_computer(id, level))
  second = reply(() => b.add_computer(id, level))
  proof_only(replies_alike(first, second, viewer) and look_alike(a, b, viewer))
}

// Nobody is dismissed during a game, and between games a room has no cards.
pub fn dismissing_hides(a: Room, b: Room, viewer: PlayerId, name: Str) -> Bool fails nothing {
  proved require look_alike(a, b, viewer)
  claim result

  dismissal(a, name) == dismissal(b, name)
}

fn dismissal(room: Room, name: Str) -> Text {
  "{room.choose_to_dismiss(name) catch refusal { return "{refusal}" }}"
}

pub fn joining_hides(
  edit a: Room,
  edit b: Room,
  viewer: PlayerId,
  player: PlayerId,
  name: Str,
) -> ProofOnly<Bool> fails nothing {
  proved require look_alike(a, b, viewer)
  claim result

  first = reply(() => a.join(player, name))
  second = reply(() => b.join(player, name))
  proof_only(replies_alike(first, second, viewer) and look_alike(a, b, viewer))
}

pub fn calling_time_hides(
  a: Room,
  b: Room,
  viewer: PlayerId,
  player: PlayerId,
  now: MonotonicTime,
) -> ProofOnly<Bool> fails nothing {
  proved require look_alike(a, b, viewer)
  claim result

  first = reply(() => a.call_time(player, now).1)
  second = reply(() => b.call_time(player, now).1)
  proof_only(replies_alike(first, second, viewer))
}

pub fn leaving_hides(
  edit a: Room,
  edit b: Room,
  viewer: PlayerId,
  player: PlayerId,
  now: MonotonicTime,
) -> ProofOnly<Bool> fails nothing {
  proved require look_alike(a, b, viewer)
  claim result

  if a.running is some(game_a) and b.running is some(game_b) {
    var x = copy game_a, y = copy game_b
    at = a.seat_of(player)
    x.leave(at)
    y.leave(at)
    proof turn_hides(a.members.without(at), x, y, viewer)
  }

  first = a.leave(player, now)
  second = b.leave(player, now)
  proof_only(read_alike(first, second, viewer) and look_alike(a, b, viewer))
}

// The decks may differ in every card but those that the viewer is dealt.
pub fn dealing_hides(
  edit a: Room,
  edit b: Room,
  viewer: PlayerId,
  deck_a: List<Note>,
  deck_b: List<Note>,
  shuffler_a: Shuffler,
  shuffler_b: Shuffler,
  now: MonotonicTime,
) -> ProofOnly<Bool> fails nothing {
  proved require look_alike(a, b, viewer) and deck_a.size == deck_b.size
  claim result

  if not a.is_playing() and a.members.size >= 2 {
    names = a.members.map(member => member.name)
    (x, y) = (Game.deal(names, deck_a, shuffler_a), Game.deal(names, deck_b, shuffler_b))
    if a.members.find_where(member => member.id == viewer) is some(at)
        and x.seats[at].hand != y.seats[at].hand {
      return proof_only(true)
    }

    prove games_look_alike(x, y, a.members, viewer)
    proof wording_hides(x, y)
  }

  first = reply(() => a.start(deck_a, shuffler_a, now))
  second = reply(() => b.start(deck_b, shuffler_b, now))
  proof_only(replies_alike(first, second, viewer) and look_alike(a, b, viewer))
}

// The viewer may see the card that they draw themselves.
pub fn passing_hides(
  edit a: Room,
  edit b: Room,
  viewer: PlayerId,
  player: PlayerId,
  now: MonotonicTime,
) -> ProofOnly<Bool> fails nothing {
  proved require look_alike(a, b, viewer)
  claim result

  if a.running is some(x) and b.running is some(y) and a.members[x.turn].id == player {
    if player == viewer and x.stock.last() != y.stock.last() { return proof_only(true) }
    move_a = pass_move(x, x.mover()) catch _ { return proof_only(false) }
    move_b = pass_move(y, y.mover()) catch _ { return proof_only(false) }
    prove games_look_alike(move_a.game, move_b.game, a.members, viewer)
    _ = move_hides(a.members, player, move_a, move_b, viewer)
    first = a.pass(player, now) catch _ { return proof_only(false) }
    second = b.pass(player, now) catch _ { return proof_only(false) }
    prove look_alike(a, b, viewer)
    return proof_only(read_alike(first, second, viewer) and look_alike(a, b, viewer))
  }

  first = reply(() => a.pass(player, now))
  second = reply(() => b.pass(player, now))
  proof_only(replies_alike(first, second, viewer) and look_alike(a, b, viewer))
}

// The viewer may see the cards that they draw themselves, and that the mover holds the chord.
pub fn playing_hides(
  edit a: Room,
  edit b: Room,
  viewer: PlayerId,
  player: PlayerId,
  chord: Chord,
  now: MonotonicTime,
) -> ProofOnly<Bool> fails nothing {
  proved require look_alike(a, b, viewer)
  claim result

  if a.running is some(x) and b.running is some(y) and a.members[x.turn].id == player {
    (hand_a, hand_b) = (x.seats[x.turn].hand, y.seats[y.turn].hand)
    if chord.notes.any(note => hand_a.has(note) != hand_b.has(note)) { return proof_only(true) }
    if chord.notes.all(note => hand_a.has(note)) {
      move_a = play_move(x, x.mover(), chord) catch _ { return proof_only(false) }
      move_b = play_move(y, y.mover(), chord) catch _ { return proof_only(false) }
      prove move_a.drawn.size == move_b.drawn.size
      prove move_a.news == move_b.news
      holds_other_cards = move_a.game.seats[x.turn].hand != move_b.game.seats[y.turn].hand
      if player == viewer and holds_other_cards { return proof_only(true) }
      prove if player == viewer { move_a.drawn == move_b.drawn }
      prove games_look_alike(move_a.game, move_b.game, a.members, viewer)
      expected = move_hides(a.members, player, move_a, move_b, viewer)
      first = a.play(player, chord, now) catch _ { return proof_only(false) }
      second = b.play(player, chord, now) catch _ { return proof_only(false) }
      prove first == expected.0
      prove second == expected.1
      prove read_alike(first, second, viewer)
      prove look_alike(a, b, viewer)
      return proof_only(read_alike(first, second, viewer) and look_alike(a, b, viewer))
    }
  }

  first = reply(() => a.play(player, chord, now))
  second = reply(() => b.play(player, chord, now))
  proof_only(replies_alike(first, second, viewer) and look_alike(a, b, viewer))
}

// This is ordinary code and not a lemma, so that its caller knows that these calls return.
fn move_hides(
  members: [Member],
  mover: PlayerId,
  a: Move,
  b: Move,
  viewer: PlayerId,
) -> (List<Message>, List<Message>) {
  proved require games_look_alike(a.game, b.game, members, viewer) and members.size <= 6
  proved require a.news == b.news
    and (a.advice is none) == (b.advice is none)
    and a.drawn.size == b.drawn.size
    and (mover != viewer or (a.advice == b.advice and a.drawn == b.drawn))
  claim result.0 == move_messages(members, mover, a)
    and result.1 == move_messages(members, mover, b)
  claim read_alike(result.0, result.1, viewer) and a.game.is_over() == b.game.is_over()

  proof turn_hides(members, a.game, b.game, viewer)
  (move_messages(members, mover, a), move_messages(members, mover, b))
}

proof fn turn_hides(members: [Member], a: Game, b: Game, viewer: PlayerId) {
  require games_look_alike(a, b, members, viewer), members.size <= 6
  claim a.is_over() == b.is_over()
  claim if turn_messages(members, a) returns first and turn_messages(members, b) returns second {
    read_alike(first, second, viewer)
  }

  wording_hides(a, b)
}

proof fn wording_hides(a: Game, b: Game) {
  require a.looks_like(b)
  claim wording.status(a) == wording.status(b) and wording.ending(a) == wording.ending(b)
  claim every at in 0..a.seats.size {
    if a.seats[at].hand == b.seats[at].hand { wording.view(a, at) == wording.view(b, at) }
  } by {
    if a.seats[at].hand == b.seats[at].hand { wording.view_hides_other_hands(a, b, at) }
  }

  wording.status_hides_all_cards(a, b)
  wording.ending_hides_all_cards(a, b)
}
