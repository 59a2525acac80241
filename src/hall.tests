// Six clients act at random at two tables, for many games on end.
import clock { FakeRandom }
import ./chords { Chord, Note }
import ./game { with_other_secrets }
import ./helpers
import ./room { game_in, replace_game }

type Step = command(ClientId, Command) | reconnect(ClientId) | wait

fn full_hall() -> Hall {
  var hall = Hall {}
  for _ in 0..6 { _ = hall.connect() }
  hall
}

fn pick<T: Copy>(choices: [T]) -> T { choices[Random.below(choices.size)] }

fn chord_from(notes: [Note]) -> Chord? {
  Chord.of(List.filled_by(3 + Random.below(2), _ => pick(notes)))
}

// Mostly, whoever has the turn moves. If they aren't `skilled`, they tend to empty the stock.
fn Hall.choose_step(self, is_skilled: Bool, moves_in_ten: Int = 7) -> Step {
  client = pick(@clients.keys().sorted())
  if @clients.at(client).room is some(name)
      and game_in(@rooms.at(name)) is some(running)
      and Random.below(10) < moves_in_ten {
    mover = @rooms.at(name).members[running.turn].client
    hand = running.seats[running.turn].hand
    choice = if is_skilled { helpers.rising_chord(running.top, hand) } else { chord_from(hand) }
    return :command(mover, if choice is some(chord) { :play(chord) } else { :pass })
  }

  chord = chord_from(helpers.every_note) else helpers.chord("C F A")
  match Random.below(40) {
    0 => :wait
    1 => :reconnect(client)
    2 => :command(client, :leave)
    3 => :command(client, pick([Command.help, :compare(chord, chord)]))
    4..=15 => :command(client, :join(pick<Text>(["a", "b", "c", "d"]), pick<Text>(["x", "y"])))
    else => :command(client, pick([Command.tables, :start, :play(chord), :pass, :look, :timeout]))
  }
}

// Takes a step as talk.stet would, and leaves what each client is told in its outbox.
fn Hall.apply(edit self, step: Step) {
  var tx = Tx.for_test()
  match step {
    :command(client, command) => {
      before = copy self
      @run(edit tx, client, command) catch refusal {
        self = before
        @tell(edit tx, client, "{refusal}\n")
      }
    }
    :reconnect(client) => {
      @disconnect(edit tx, client)
      _ = @connect()
    }
    :wait => _ = tasks.sleep(3m)
  }
}

// Takes a step, and returns what each client is sent.
fn Hall.take_step(edit self, step: Step) -> Map<ClientId, Text> {
  @apply(step)
  var sent = Map<ClientId, Text>()
  for client in @clients.keys().sorted() { sent[client] = @take_outbox(client).text }
  sent
}

// Gives each table the game that it has in `real`, but changes every card that the viewer may not
// see by the end of this step.
fn Hall.copy_games_with_other_secrets(edit self, real: Hall, viewer: ClientId, step: Step) {
  shown: List<Note> = if step is :command(_, :play(chord)) { chord.notes } else { [] }
  drawn = match step {
    :command(client, :play(_)) if client == viewer => 2
    :command(client, :pass) if client == viewer => 1
    else => 0
  }

  for name in real.rooms.keys().sorted() {
    running = game_in(real.rooms.at(name)) else continue
    seat = real.rooms.at(name).members.find_where(member => member.client == viewer)
    replace_game(edit @rooms.at_to_edit(name), with_other_secrets(running, seat, shown, drawn))
  }
}

fn without_hand(view: Str) -> Text {
  view.lines()
    .filter(line => not line.starts_with("  hand ") and not line.starts_with("     "))
    .join("\n")
}

// Takes a step in two halls that differ in all that a viewer may not see, and returns what the
// viewer is sent.
fn compare_step(edit real: Hall, edit other: Hall, viewer: ClientId, step: Step) -> Text {
  other.copy_games_with_other_secrets(real, viewer, step)
  seen = real.take_step(step).get(viewer) else ""
  seen_in_other = other.take_step(step).get(viewer) else ""
  if step is :command(_, :start) {
    // Each hall shuffles for itself, so the viewer is dealt other cards too.
    expect without_hand(seen) == without_hand(seen_in_other)
  } else {
    expect seen == seen_in_other
  }

  seen
}

// Returns all that a viewer is sent over a run of random steps.
fn compare_worlds(steps: Int, is_skilled: Bool, moves_in_ten: Int = 7) -> Text {
  var real = full_hall(), other = full_hall(), transcript = ""
  for _ in 0..steps {
    viewer = real.clients.keys().min() else panic("there are six clients")
    step = real.choose_step(is_skilled, moves_in_ten)
    transcript.add(compare_step(edit real, edit other, viewer, step))
  }

  transcript
}

test "nothing that a client is sent depends on the stock's cards, or on another's hand"
    with Random = FakeRandom {} {
  transcript = compare_worlds(3000, is_skilled: true)
    + compare_worlds(6000, is_skilled: false)
    + compare_worlds(3000, is_skilled: false, moves_in_ten: 10)  // Nobody leaves these games early.

  // The viewer did get to hear of each of these.
  phrases: List<Str> = [
    "Everyone is dealt",
    "You drew",
    "chord rose",
    "chord fell",
    "chord hovered",
    "passes",
    "full lap",
    "too few for a chord",
    "calls time",
    "leaves the table",
    "the last card",
    "stock has run out",
    "Everyone else has left",
    "You don't hold",
    "isn't your turn",
    "to go",
    "middle of a game",
    "Not during a game",
    "No table is waiting",
  ]
  expect phrases.filter(phrase => not transcript.contains(phrase)) == []
}

// The command is generated from its type, so this tries a new one without being told of it.
test "no command, from anyone, tells anyone of a hidden card" (command: Command)
    with Random = FakeRandom {} {
  // Three clients are in a game, two are waiting at another table, and one has no seat.
  var hall = full_hall()
  for client in 1..=5 {
    _ = hall.take_step(:command(client, :join("p{client}", if client <= 3 { "x" } else { "y" })))
  }

  _ = hall.take_step(:command(1, :start))
  _ = hall.take_step(:wait)
  for actor in 1..=6 {
    for viewer in 1..=6 {
      var real = copy hall, other = copy hall
      _ = compare_step(edit real, edit other, viewer, :command(actor, command))
    }
  }
}

// The cards in the hand rows of a view.
fn hand_in(view: Str) -> List<Note> {
  rows = view.cut_text("  hand ").1 else panic("no hand is shown")
  helpers.notes_of(rows.replace(".", "")).sorted()
}

fn Hall.expect_seats_in_order(self) {
  for client in @clients.keys() {
    sits_at = @rooms.keys_where((_, room) => room.members.any(member => member.client == client))
    expect sits_at == if @clients.at(client).room is some(name) { [name] } else { [] }
  }

  @rooms.each((_, room) => {
    expect not room.members.is_empty() and room.members.all(member => @clients.has(member.client))
    if game_in(room) is some(running) {
      cards = running.stock + running.top.notes + running.seats.flat_map(seat => seat.hand)
      expect cards.sorted().map(note => Int(note)) == List.filled_by(120, i => i / 10)
    }
  })
}

test "each client has its own seat and hand, and hears from its own table alone"
    with Random = FakeRandom {} {
  is_skilled = each(true, false)
  var hall = full_hall(), hands_shown = 0
  for _ in 0..3000 {
    step = hall.choose_step(is_skilled)
    before = copy hall
    sent = hall.take_step(step)
    hall.expect_seats_in_order()

    actor: ClientId? = match step {
      :command(client, _) | :reconnect(client) => client
      :wait => none
    }

    for client, text in sent {
      if client == actor { expect text != "" }
      if text == "" or text == wording.welcome { continue }
      if client != actor {
        room_name = before.room_of(client)
        expect actor is some(id)
          and [before, hall].any(
            state => state.clients.get(id) is some(row) and row.room == room_name
          )
      }

      if text.contains("\n  hand ") {
        room = hall.rooms.at(hall.room_of(client))
        name = room.members.first_where(member => member.client == client)?.name
        seats = game_in(room)?.seats else panic("a game is running")
        expect seats.filter(seat => seat.name == name).map(seat => seat.hand.sorted())
          == [hand_in(text)]
        hands_shown += 1
      }
    }
  }

  expect hands_shown > 500
}

fn Hall.has_turn(self, client: ClientId) -> Bool {
  @clients.at(client).room is some(name)
    and game_in(@rooms.at(name)) is some(running)
    and @rooms.at(name).members[running.turn].client == client
}

test "however far behind a client is, others can't end its connection, and unseat it only for time"
    with Random = FakeRandom {} {
  is_skilled = each(true, false)
  var hall = full_hall(), longest_backlog = 0
  for _ in 0..5000 {
    step = hall.choose_step(is_skilled)
    before = copy hall
    hall.apply(step)
    for client in before.clients.keys() {
      if step is :command(actor, _) | :reconnect(actor) and actor == client { continue }
      row = hall.clients.at(client)
      is_timed_out = step is :command(_, :timeout) and before.has_turn(client)
      expect not row.outbox.is_last
      expect row.room == before.clients.at(client).room or is_timed_out
      longest_backlog = max(longest_backlog, row.outbox.text.size)
    }
  }

  // Nobody read anything, so the backlogs did reach their limit.
  expect 31 * 1024 < longest_backlog <= 32 * 1024
}

test "32 KB may wait for a client, and after that it skips to the latest news" {
  var hall = Hall {}, tx = Tx.for_test()
  client = hall.connect()
  _ = hall.take_outbox(client)
  backlog = "x".repeat(32 * 1024)
  hall.tell(edit tx, client, backlog)
  expect hall.take_outbox(client) == Outbox { text: backlog }

  for text in [backlog, "y", "z"] { hall.tell(edit tx, client, text) }
  expect hall.take_outbox(client)
    == Outbox { text: "You fell behind, and missed some news. Type look to see the table.\nyz" }
}
