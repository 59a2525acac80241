// Nobody learns of a card in the stock, or in another's hand.
import clock { FakeRandom }
import shared_state { Tx }
import tasks
import server/scenarios
import ../chords { Note }
import ../commands { Command }
import ../game { with_other_secrets }
import ../hall { ClientId, Hall, clients_in, replace_game_at, rooms_in }
import ../helpers
import ../room { game_in }
import ./scene { choose_move, connect, receive, seat, send, with_server }
import ./steps { Step, choose_mixed_step, choose_step, full_hall, take_step, take_text }

// Gives each table the game that it has in `real`, but changes every card that the viewer may not
// see by the end of this step.
fn copy_games_with_other_secrets(edit hall: Hall, real: Hall, viewer: ClientId, step: Step) {
  shown: List<Note> = if step is :command(_, :play(chord)) { chord.notes } else { [] }
  drawn = match step {
    :command(client, :play(_)) if client == viewer => 2
    :command(client, :pass) if client == viewer => 1
    else => 0
  }

  for name in rooms_in(real).keys().sorted() {
    running = game_in(rooms_in(real).at(name)) else continue
    at = rooms_in(real).at(name).members.find_where(member => member.id == viewer)
    replace_game_at(edit hall, name, with_other_secrets(running, at, shown, drawn))
  }
}

fn without_hand(view: Str) -> Text {
  view.lines()
    .filter(line => not line.starts_with("  hand ") and not line.starts_with("     "))
    .join("\n")
}

// Takes a step in two halls that differ in all that a viewer may not see, and returns what the
// viewer is sent.
fn compare_step(edit real: Hall, edit other: Hall, viewer: ClientId, step: Step) -> Text {
  copy_games_with_other_secrets(edit other, real, viewer, step)
  seen = take_step(edit real, step).get(viewer) else ""
  seen_in_other = take_step(edit other, step).get(viewer) else ""
  if step is :command(_, :start) {
    // Each hall shuffles for itself, so the viewer is dealt other cards too.
    expect without_hand(seen) == without_hand(seen_in_other)
  } else {
    expect seen == seen_in_other
  }

  seen
}

// Returns all that a viewer is sent over a run of random steps.
fn compare_worlds(steps: Int, is_skilled: Bool, moves_in_ten: Int = 7) -> Text {
  var real = full_hall(), other = full_hall(), transcript = ""
  for _ in 0..steps {
    viewer = clients_in(real).min() else panic("there are six clients")
    step = choose_step(real, is_skilled, moves_in_ten)
    transcript.add(compare_step(edit real, edit other, viewer, step))
  }

  transcript
}

test "nothing that a client is sent depends on the stock's cards, or on another's hand"
    with Random = FakeRandom {} {
  transcript = compare_worlds(3000, is_skilled: true)
    + compare_worlds(6000, is_skilled: false)
    + compare_worlds(3000, is_skilled: false, moves_in_ten: 10)  // Nobody leaves these games early.

  // The viewer did get to hear of each of these.
  phrases: List<Str> = [
    "Everyone is dealt",
    "You drew",
    "chord rose",
    "chord fell",
    "chord hovered",
    "passes",
    "could have played",
    "held no chord",
    "full lap",
    "too few for a chord",
    "calls time",
    "leaves the table",
    "the last card",
    "stock has run out",
    "Everyone else has left",
    "You don't hold",
    "isn't your turn",
    "to go",
    "middle of a game",
    "Not during a game",
    "No table is waiting",
  ]
  expect phrases.filter(phrase => not transcript.contains(phrase)) == []
}

test "between computer players' moves, nothing that a client is sent depends on a hidden card"
    with Random = FakeRandom {} {
  var real = full_hall(), transcript = ""
  for _ in 0..6000 {
    viewer = clients_in(real).min() else panic("there are six clients")
    step = choose_mixed_step(real, is_skilled: true)
    if step is :tick {
      _ = take_step(edit real, step)
    } else {
      var other = copy real
      transcript.add(compare_step(edit real, edit other, viewer, step))
    }
  }

  phrases: List<Str> = ["hard-1 sits down", "-1 leaves", "-1 to rise", "No computer player"]
  expect phrases.filter(phrase => not transcript.contains(phrase)) == []
}

// Returns what each client hears of a room's next computer move, apart from their own hand. The
// dice fall the same way for the same `luck`.
fn hear_computer(take hall: Hall, room_name: Text, luck: Int) -> List<Text> {
  var tx = Tx.for_test()
  with Random = FakeRandom {} {
    for _ in 0..luck { _ = Random.below(2) }
    hall.move_computer(edit tx, room_name)
  }

  clients_in(hall).map(client => without_hand(take_text(edit hall, client)))
}

test "a computer player's move doesn't depend on the stock's cards, or on another's hand"
    with Random = FakeRandom {} {
  var hall = full_hall(), moves = 0
  for _ in 0..6000 {
    _ = take_step(edit hall, choose_mixed_step(hall, is_skilled: true))
    for name in rooms_in(hall).keys().sorted() {
      turn = rooms_in(hall).at(name).computer_turn() else continue
      _ = tasks.sleep(2s)
      var other = copy hall
      copy_games_with_other_secrets(edit other, hall, turn.id, :tick)
      luck = Random.below(100)
      news = hear_computer(hall, name, luck)
      expect news == hear_computer(other, name, luck) and news.any(text => text != "")
      moves += 1
    }
  }

  expect moves > 500
}

// The command is generated from its type, so this tries a new one without being told of it.
test "no command, from anyone, tells anyone of a hidden card" (command: Command)
    with Random = FakeRandom {} {
  expect_no_leak(command)
}

// A short run may generate no chord, and seldom generates a computer player's name.
test "no command that names a chord or a computer player tells anyone of a hidden card"
    with Random = FakeRandom {} {
  chord = helpers.chord("C F A")
  expect_no_leak(each(Command.play(chord), :compare(chord, chord), :dismiss("hard-1")))
}

fn expect_no_leak(command: Command) {
  // Three clients are in a game, two are waiting at another table, and one has no seat. Each table
  // has a computer player too.
  var hall = full_hall()
  for client in 1..=5 {
    _ = take_step(
      edit hall,
      :command(client, :join("p{client}", if client <= 3 { "x" } else { "y" })),
    )
  }

  for client in [1, 4] { _ = take_step(edit hall, :command(client, :bot(:hard))) }
  _ = take_step(edit hall, :command(1, :start))
  _ = take_step(edit hall, :wait)
  for actor in 1..=6 {
    for viewer in 1..=6 {
      var real = copy hall, other = copy hall
      _ = compare_step(edit real, edit other, viewer, :command(actor, command))
    }
  }
}

fn notes_between(text: Str, start: Str, end: Str) -> List<Note> {
  rest = text.cut_text(start).1 else panic("the text has that part")
  helpers.notes_of(rest.cut_text(end).0)
}

test "an onlooker can't tell from the beaten chords which cards will be drawn" with scenarios {
  with_server(() => {
    names: List<Str> = ["a", "b", "c", "d", "e", "f"]
    seat(names)
    _ = send("a", "start\n")

    // The players beat five chords, and then pass until the stock runs out.
    var beaten = List<Note>(), drawn = List<Note>(), rises = 0
    for move in 0..100 {
      name = names[move % 6]
      _ = receive(name)
      view = send(name, "look\n")
      if not view.contains("Your turn") { continue }
      news = send(name, if rises < 5 { choose_move(view) } else { "pass\n" })
      if news.contains("the chord rose") {
        beaten += notes_between(news, "From ", " to ")
        rises += 1
      } else {
        drawn += notes_between(news, "You drew ", ".")
      }
    }

    expect drawn.size == 33 + beaten.size and rises == 5
    expect drawn[33..].sorted() != beaten.sorted()
  })
}

test "a refusal, which can tell of a hand, is heard by its own player alone" with scenarios {
  with_server(() => {
    connect(["cy"])
    seat(["ann", "bob"])

    // Nearly every deal leaves ann without some note. Bob sits down again if this one doesn't.
    var missing = List<Note>()
    loop {
      hand = send("ann", "start\n").cut_text("  hand ").1 else panic("ann is dealt a hand")
      held = helpers.notes_of(hand.replace(".", ""))
      missing = helpers.every_note.filter(note => not held.has(note))
      if not missing.is_empty() { break }
      _ = send("bob", "leave\njoin bob\n")
      _ = receive("ann")
    }

    _ = receive("bob")
    unheld = chords.spell([missing[0], chords.turn(missing[0], 1), chords.turn(missing[0], 2)])
    expect send("ann", "{unheld}\n").starts_with("You don't hold")
    for line in ["C C E", "C E H", "dance", "start", "timeout", "compare C E G to C F A"] {
      expect send("ann", "{line}\n").lines().size == 1
    }

    expect receive("bob") == "" and receive("cy") == ""
  })
}
