// Seating and dismissing computer players, and when they move. computer.tests has what they choose.
import clock { FakeRandom }
import tasks
import server/scenarios { checkpoint, close, wait, write_bytes_until }
import ../hall { Hall, rooms_in }
import ../room { game_in }
import ./scene { connect, receive, seat, send, with_server }
import ./steps { choose_mixed_step, full_hall, take_step }

test "someone who is alone is told of computer players, and a latecomer of other tables"
    with scenarios {
  with_server(() => {
    expect receive("ann").contains("type bot")
    help = send("ann", "help\n")
    for phrase in ["bot [LEVEL]", "dismiss NAME", "easy, normal or hard"] {
      expect help.contains(phrase)
    }

    seat(["ann"])
    expect send("ann", "start\n").contains("type bot")
    _ = send("ann", "bot normal\nstart\n")
    connect(["bob"])
    expect send("bob", "join bob\n")
      == "That table is in the middle of a game. Start another with: join NAME TABLE\n"
  })
}

test "a computer player is named for its level and the lowest free number" with scenarios {
  with_server(() => {
    seat(["ann"])
    hint = "Type start when everyone is here.\n"
    expect send("ann", "bot\n") == "easy-1 sits down. Table main: ann, easy-1.\n{hint}"
    expect send("ann", "bot HARD\n") == "hard-2 sits down. Table main: ann, easy-1, hard-2.\n{hint}"
    expect send("ann", "bot easy\n")
      == "easy-3 sits down. Table main: ann, easy-1, hard-2, easy-3.\n{hint}"
    expect send("ann", "dismiss easy-1\n") == "easy-1 leaves the table.\n"
    _ = send("ann", "bot normal\n")
    expect send("ann", "tables\n") == "Table main: ann, hard-2, easy-3, normal-1.\n"

    // Each table has its own numbers, and anyone there may dismiss its computer players.
    expect send("bob", "join bob attic\nbot\n").contains("Table attic: bob, easy-1.\n")
    expect send("bob", "dismiss hard-2\n") == "No computer player here has that name.\n"
    seat(["cy"])
    expect send("cy", "dismiss HARD-2\n") == "hard-2 leaves the table.\n"
  })
}

test "bot and dismiss need a seat, a level or a computer player, and room" with scenarios {
  with_server(() => {
    connect(["ann", "cy"])
    for line in ["bot", "dismiss easy-1"] {
      expect send("ann", "{line}\n") == "You aren't at a table. Type: join NAME\n"
    }

    expect send("ann", "join easy-1\n").starts_with("Type join NAME")
    seat(["ann", "bob"])
    _ = receive("ann")
    for line in ["bot wizard", "bot easy hard"] {
      expect send("ann", "{line}\n") == "The levels are easy, normal and hard.\n"
    }

    for line in ["dismiss bob", "dismiss ann", "dismiss easy-1", "dismiss"] {
      expect send("ann", "{line}\n") == "No computer player here has that name.\n"
    }

    expect send("ann", "bot\n".repeat(4)).count("sits down") == 4
    expect send("ann", "bot\n").starts_with("That table is full.")
    expect send("cy", "join cy\n").starts_with("That table is full.")
  })
}

test "when people seat and dismiss at once, each seat is filled or emptied once" with scenarios {
  with_server(() => {
    names: List<Str> = ["ann", "bob", "cy"]
    seat(names)
    seated = simulate(only: [], () => tasks.map(names, name => send(name, "bot\nbot\n")))
    expect seated.sum(reply => reply.count("That table is full")) == 3
    gone = simulate(only: [], () => tasks.map(names, name => send(name, "dismiss easy-2\n")))
    expect gone.count(reply => reply.contains("No computer player here")) == 2
    expect send("ann", "look\n").ends_with("Table main: ann, bob, cy, easy-1, easy-3.\n")
  })
}

test "a table closes with its computer players, however its last person goes" with scenarios {
  (way, is_playing) = (each("leave", "quit", "hang up", "long line", "quiet"), each(false, true))
  with_server(() => {
    _ = send("ann", "join ann\nbot\nbot\n{if is_playing { "start\n" } else { "" }}")
    match way {
      "hang up" => close("ann")
      "long line" => _ = send("ann", "x".repeat(300))
      "quiet" => wait(61m)
      else => _ = send("ann", "{way}\n")
    }

    connect(["bob"])
    expect send("bob", "join bob\n") == "bob sits down. Table main: bob.\n"
  })
}

test "a table closes when its last person calls time on themselves" with scenarios {
  with_server(() => {
    _ = send("ann", "join ann\nbot\nbot\nstart\n")
    wait(3m)
    expect send("ann", "timeout\n") == "ann calls time on ann.\nann leaves the table.\n"
    expect send("ann", "join ann\n") == "ann sits down. Table main: ann.\n"
  })
}

fn moves_by(name: Str, news: Str) -> Int {
  news.count("{name} plays ") + news.count("{name} passes")
}

// Listens until this computer player moves, which has to be one to two seconds after `since`.
fn hear_move(listener: Str, name: Str, since: scenarios.Checkpoint) -> Text {
  news = write_bytes_until(
    listener,
    "",
    3s,
    reply => moves_by(name, reply.bytes().utf8_lossy()) > 0,
  )
    .bytes()
    .utf8_lossy()

  // A read returns 100 ms after its last byte.
  expect 1000 <= checkpoint().at - 100 - since.at <= 2000
  expect moves_by(name, news) == 1
  news
}

test "a computer player moves by itself after a pause, and its cards aren't shown" with scenarios {
  with_server(() => {
    _ = send("ann", "join ann\nbot normal\nstart\n")
    since = checkpoint()
    expect send("ann", "pass\n").ends_with("""
      normal-1 to rise from C E G.
        Lap [............] 0/12  Stock 88  Cards: ann 15, normal-1 14

      """)
    expect send("ann", "pass\n") == "It isn't your turn.\n"
    news = hear_move("ann", "normal-1", since)
    expect news.starts_with("normal-1 passes, and draws a card.\n")
      or (news.starts_with("normal-1 plays ") and news.contains("the chord rose."))
    expect not news.contains("You drew") and news.count("  hand ") <= 1
  })
}

test "nothing that others type hurries or delays a computer player, or has it move twice"
    with scenarios {
  with_server(() => {
    seat(["ann", "bob"])
    _ = send("ann", "bot hard\n")
    seat(["cy", "di"])
    _ = send("ann", "start\npass\n")
    since = checkpoint()
    _ = send("bob", "pass\n")
    for line in ["bot", "dismiss hard-1", "start"] {
      expect send("bob", "{line}\n") == "That table is in the middle of a game.\n"
    }

    expect send("bob", "timeout\n") == "This turn has 180 seconds to go.\n"
    expect send("bob", "look\n").contains("hard-1 to rise")
    wait(350ms)
    expect send("di", "leave\n").ends_with("di leaves the table.\n")
    _ = hear_move("ann", "hard-1", since)
    wait(5s)
    expect receive("ann") == ""
    expect send("ann", "look\n").contains("cy to rise")
  })
}

test "a computer player moves when the player before it hangs up" with scenarios {
  with_server(() => {
    seat(["ann", "bob"])
    _ = send("ann", "bot hard\nstart\npass\n")
    wait(10s)
    since = checkpoint()
    close("bob")
    news = hear_move("ann", "hard-1", since)
    expect news.starts_with("bob leaves the table.\n\nhard-1 to rise from C E G.")
    expect news.contains("Your turn.") and news.contains("Cards: ann 15, hard-1 1")
  })
}

test "a move that was due at a closed table isn't made at a new one" with scenarios {
  with_server(() => {
    _ = send("ann", "join ann\nbot\nbot\nstart\n")
    expect send("ann", "pass\nleave\n").ends_with("\nann leaves the table.\n")
    expect send("ann", "join ann\n") == "ann sits down. Table main: ann.\n"
    _ = send("ann", "bot\nstart\n")
    wait(5s)
    expect receive("ann") == ""
    expect send("ann", "look\n").starts_with("\nYour turn.")

    // Nor does the old alarm hurry a computer player whose turn it is at the new table.
    _ = send("ann", "pass\nleave\n")
    wait(500ms)
    since = checkpoint()
    _ = send("ann", "join ann\nbot\nstart\npass\n")
    _ = hear_move("ann", "easy-1", since)
  })
}

test "a computer player pauses before a lap's extra turn, stays for the next game, and leads it"
    with scenarios {
  with_server(() => {
    _ = send("ann", "join ann\nbot normal\n")
    var laps = 0
    for game_number in 0..6 {
      var since = checkpoint(), news = send("ann", "start\n")
      expect news.contains("normal-1 to rise from C E G.") == (game_number % 2 == 1)
      while not news.contains("Type start for another game.") {
        if news.contains("Your turn.") {
          since = checkpoint()
          news = send("ann", "pass\n")
        } else {
          news = hear_move("ann", "normal-1", since)
          since = scenarios.Checkpoint { at: checkpoint().at - 100 }
          if news.contains("full lap! ***\n\nnormal-1 to rise") { laps += 1 }
        }
      }

      expect news.contains("normal-1 wins!")
      wait(1m)
      expect receive("ann") == ""
    }

    expect laps > 0
  })
}

fn mover_at(hall: Hall, room_name: Text) -> Text? {
  game_in(try rooms_in(hall).get(room_name))?.mover()
}

test "a computer player moves once in each of its turns, after one to two seconds, and at no other time"
    with Random = FakeRandom {} {
  var hall = full_hall(), began = Map<Text, MonotonicTime>(), moves = 0, extra_turns = 0
  for _ in 0..12_000 {
    step = choose_mixed_step(hall, is_skilled: true)
    if step is :wait { continue }  // That would stop the whole server for three minutes.
    before = copy hall
    sent = take_step(edit hall, step)
    now = Clock.monotonic()
    for name in rooms_in(hall).keys() {
      person = rooms_in(hall).at(name).members.first_where(member => sent.has(member.id))
      news = sent[person?.id else panic("a table has a person")]
      movers = news.lines()
        .filter(line => line.contains(" plays ") or line.contains(" passes, "))
        .map(line => line.cut(' ').0)
      if movers.any(mover => mover.contains("-")) {
        expect step is :tick and movers.size == 1 and mover_at(before, name) == movers[0]
        expect 1s <= now - began[name] <= 2s
        moves += 1
        if mover_at(hall, name) == movers[0] { extra_turns += 1 }
      }

      mover = mover_at(hall, name) else continue
      if not movers.is_empty() or mover_at(before, name) != mover { began[name] = now }
      if mover.contains("-") { expect now - began[name] <= 2s }
    }
  }

  expect moves > 500 and extra_turns > 50
}
