// These tests run the real main on a simulated network and clock.
import tasks
import server/scenarios { checkpoint, close, send_sigterm, wait, write_bytes, write_bytes_until }
import ./tests/scene { choose_move, connect, receive, seat, send, with_server }
import ./wording

test "a mistake is explained, and the connection stays open until quit" with scenarios {
  with_server(() => {
    connect(["ann"])
    expect send("ann", " \n") == ""
    expect send("ann", "help\n") == wording.help
    expect send("ann", "dance\n") == "That isn't a command. Type help to see them.\n"
    expect send("ann", "compare C E to C E G\n")
      .starts_with("A chord is three or four different notes")
    expect send("ann", "compare C E G to C E H\n").starts_with("The notes are C C# D")
    expect send("ann", "compare C E G\n").starts_with("Give two chords")

    reply = write_bytes("ann", "quit\n", 1s)
    expect reply.bytes() == "Goodbye.\n"
    expect reply.is_closed()
  })
}

test "compare shows the pairing, however the notes are typed" with scenarios {
  with_server(() => {
    connect(["ann"])
    rise = """
      From C E G to C F A, the chord rose.
        C>C 0, E>F +1, G>A +2  (moves 3, net +3)

      """
    expect send("ann", "compare C E G to C F A\n") == rise
    expect send("ann", "COMPARE g 0 Fb TO a c f\r\n") == rise
    expect send("ann", "compare C E G# to D F# A#\n") == """
      From C E G# to D F# A#, the chord hovered.
        C>A# -2, E>D -2, G#>F# -2  (moves 6, net -6)
        or, just as close:
        C>D +2, E>F# +2, G#>A# +2  (moves 6, net +6)

      """
  })
}

test "players at a table hear of each other, and not of other tables" with scenarios {
  with_server(() => {
    connect(["ann", "bob", "cy"])
    bob_sits = "bob sits down. Table main: ann, bob.\nType start when everyone is here.\n"
    expect send("ann", "join Ann\n") == "ann sits down. Table main: ann.\n"
    expect send("bob", "join bob\n") == bob_sits
    expect send("cy", "join ann attic\n") == "ann sits down. Table attic: ann.\n"
    expect receive("ann") == bob_sits
    expect send("cy", "tables\n") == "Table attic: ann.\nTable main: ann, bob.\n"

    close("bob")
    expect receive("ann") == "bob leaves the table.\n"
    expect send("ann", "leave\n") == "ann leaves the table.\n"
    expect send("cy", "quit\n") == "Goodbye.\n"
    expect send("ann", "tables\n").starts_with("No table is waiting")
  })
}

test "a seat needs a plain name, and a client gets only one" with scenarios {
  with_server(() => {
    connect(["ann"])
    for name in ["", "a b c", "a\u{1b}[2J", "x".repeat(17), "ann a:b"] {
      expect send("ann", "join {name}\n").starts_with("Type join NAME")
    }

    expect send("ann", "leave\n").starts_with("You aren't at a table")
    expect send("ann", "join {"x".repeat(16)}\n").contains("sits down")
    expect send("ann", "join ann attic\n").starts_with("You're already at a table")
  })
}

test "of those who join at once, one gets a name, and six get seats" with scenarios {
  with_server(() => {
    same = simulate(only: [], () => tasks.map_index(3, i => send("twin{i}", "join ann attic\n")))
    expect same.count(reply => reply.contains("ann sits down")) == 1
    expect same.count(reply => reply.contains("has that name")) == 2

    many = simulate(only: [], () => tasks.map_index(7, i => send("p{i}", "join p{i}\n")))
    expect many.count(reply => reply.contains("sits down")) == 6
    expect many.count(reply => reply.contains("That table is full")) == 1
  })
}

test "a game is played to its end, from only what the players are shown" with scenarios {
  with_server(() => {
    names: List<Str> = ["ann", "bob", "cy"]
    seat(names)
    var seen = send("bob", "start\n")
    for move in 0..300 {
      if seen.contains("wins!") { break }
      name = names[move % 3]
      _ = receive(name)
      view = send(name, "look\n")
      if view.contains("Your turn") { seen = send(name, choose_move(view)) }
    }

    expect seen.contains("That was the last card.")
    _ = receive("ann")
    expect send("ann", "start\n").contains("bob to rise from C E G.")
  })
}

test "each command is refused at the wrong time" with scenarios {
  with_server(() => {
    for line in ["start", "play C E G", "pass", "look", "timeout"] {
      expect send("ann", "{line}\n").ends_with("You aren't at a table. Type: join NAME\n")
    }

    seat(["ann"])
    expect send("ann", "start\n").starts_with("A game needs at least 2 players")
    expect send("ann", "C E G\n").starts_with("The game hasn't started")
    expect send("ann", "pass\n").starts_with("The game hasn't started")
    expect send("ann", "look\n") == "Table main: ann.\n"

    seat(["bob"])
    _ = send("bob", "start\n")
    expect send("bob", "start\n") == "That table is in the middle of a game.\n"
    expect send("bob", "play C E G\n") == "It isn't your turn.\n"
    expect send("bob", "compare C E G to C F A\n").starts_with("Not during a game")
    expect send("cy", "join cy\n")
      .ends_with("That table is in the middle of a game. Start another with: join NAME TABLE\n")
    expect send("cy", "tables\n").starts_with("No table is waiting")
    expect send("cy", "join cy attic\n").starts_with("cy sits down")
  })
}

test "when players act at once, there's one deal, and a turn is taken once" with scenarios {
  with_server(() => {
    names: List<Str> = ["ann", "bob", "cy"]
    seat(names)
    starts = simulate(only: [], () => tasks.map(names, name => send(name, "start\n")))
    expect starts.all(reply => reply.count("Everyone is dealt") == 1)

    lines: List<Str> = ["pass\npass\n", "look\n", "pass\n"]
    _ = simulate(only: [], () => tasks.map_index(3, i => send(names[i], lines[i])))
    expect send("bob", "look\n").contains("Cards: ann 15, bob 14, cy 14\n")
  })
}

test "a game outlives a lost connection, and the last player left wins" with scenarios {
  with_server(() => {
    seat(["ann", "bob", "cy"])
    _ = send("bob", "start\n")
    close("ann")
    news = receive("bob")
    expect news.starts_with("ann leaves the table.\n\nYour turn.")
    expect news.contains("Stock 89  Cards: bob 14, cy 14\n")
    _ = send("cy", "quit\n")
    expect receive("bob").contains("Everyone else has left. bob wins!")
  })
}

test "a player who holds the turn for three minutes can be unseated, once" with scenarios {
  with_server(() => {
    seat(["ann", "bob", "cy", "di", "ed"])
    wait(10m)
    _ = send("bob", "start\n")
    expect send("bob", "timeout\n") == "This turn has 180 seconds to go.\n"

    // A move starts the clock again, but looking doesn't, and nor does someone else's leaving.
    wait(10m)
    _ = send("ann", "pass\n")
    wait(170s)
    _ = send("bob", "look\n")
    _ = send("ed", "leave\n")
    expect send("cy", "timeout\n").ends_with("This turn has 10 seconds to go.\n")

    wait(10s)
    callers: List<Str> = ["ann", "di"]
    replies = simulate(only: [], () => tasks.map(callers, name => send(name, "timeout\n")))
    expect replies.count(reply => reply.contains("This turn has 180 seconds to go.")) == 1
    expect receive("bob").ends_with("calls time on bob.\nbob leaves the table.\n")
    expect send("bob", "look\n").starts_with("You aren't at a table")
    expect receive("cy").contains("Cards: ann 15, cy 14, di 14\n")
  })
}

test "a long list of tables is cut short" with scenarios {
  with_server(() => {
    for i in 0..22 { _ = send("p{i}", "join p t{i}\n") }
    lines = send("p0", "tables\n")
    expect lines.count("Table ") == 20 and lines.ends_with("And 2 more.\n")
  })
}

test "tables lists the first twenty by name, full ones included" with scenarios {
  with_server(() => {
    for i in reverse 0..20 { _ = send("p{i}", "join p t{i.zero_pad(2)}\n") }
    connect(["ann"])
    rows = List.filled_by(20, i => "Table t{i.zero_pad(2)}: p.\n")
    expect send("ann", "tables\n") == rows.join("")

    seat(["a", "b", "c", "d", "e", "f"])
    expect send("ann", "tables\n")
      == "Table main: a, b, c, d, e, f.\n{rows[..19].join("")}And 1 more.\n"
  })
}

test "a client may be quiet for an hour, but can't send an endless line" with scenarios {
  with_server(() => {
    connect(["ann", "bob"])
    expect send("bob", "x".repeat(300)) == "That line is too long. Goodbye.\n"
    wait(59m)
    expect receive("ann") == ""
    wait(1m)
    expect receive("ann") == "You've been quiet for too long. Goodbye.\n"
  })
}

test "a line may have 256 bytes, and no more" with scenarios {
  with_server(() => {
    connect(["ann"])
    expect send("ann", "{"help".pad_end(256)}\n") == wording.help
    expect send("ann", "{"help".pad_end(257)}\n") == "That line is too long. Goodbye.\n"
  })
}

test "hearing news isn't typing, and a player who is dropped for quiet loses their seat"
    with scenarios {
  with_server(() => {
    seat(["ann", "bob"])
    wait(40m)
    expect send("bob", "compare C E G to C F A\n").contains("the chord rose")
    _ = send("bob", "start\n")
    wait(21m)
    expect receive("ann").ends_with("You've been quiet for too long. Goodbye.\n")
    expect receive("bob").starts_with("ann leaves the table.\n\nEveryone else has left. bob wins!")
  })
}

test "a shutdown doesn't wait for an idle player" with scenarios {
  with_server(() => {
    _ = send("ann", "compare C E G to C F A\n")
    since = checkpoint()
    send_sigterm()
    expect since.exit_codes() == [0]
    elapsed_ms = checkpoint().at - since.at
    expect elapsed_ms < 1000
    expect receive("ann") == "The server is shutting down.\n"
  })
}

test "a shutdown answers what has arrived, and names no winner" with scenarios {
  with_server(() => {
    seat(["ann", "bob"])
    _ = send("ann", "start\n")
    _ = receive("bob")
    (reply, _) = tasks.all(() => send("ann", "help\n".repeat(20)), send_sigterm)
    expect reply == wording.help.repeat(20) + "The server is shutting down.\n"
    expect receive("bob") == "The server is shutting down.\n"
  })
}

test "a computer player is named for its level and the lowest free number" with scenarios {
  with_server(() => {
    seat(["ann"])
    hint = "Type start when everyone is here.\n"
    expect send("ann", "bot\n") == "easy-1 sits down. Table main: ann, easy-1.\n{hint}"
    expect send("ann", "bot HARD\n") == "hard-2 sits down. Table main: ann, easy-1, hard-2.\n{hint}"
    expect send("ann", "bot easy\n")
      == "easy-3 sits down. Table main: ann, easy-1, hard-2, easy-3.\n{hint}"
    expect send("ann", "dismiss easy-1\n") == "easy-1 leaves the table.\n"
    _ = send("ann", "bot normal\n")
    expect send("ann", "tables\n") == "Table main: ann, hard-2, easy-3, normal-1.\n"

    // Each table has its own numbers, and anyone there may dismiss its computer players.
    expect send("bob", "join bob attic\nbot\n").contains("Table attic: bob, easy-1.\n")
    expect send("bob", "dismiss hard-2\n") == "No computer player here has that name.\n"
    seat(["cy"])
    expect send("cy", "dismiss HARD-2\n") == "hard-2 leaves the table.\n"
  })
}

test "bot and dismiss need a seat, a level or a computer player, and room" with scenarios {
  with_server(() => {
    connect(["ann", "cy"])
    for line in ["bot", "dismiss easy-1"] {
      expect send("ann", "{line}\n") == "You aren't at a table. Type: join NAME\n"
    }

    expect send("ann", "join easy-1\n").starts_with("Type join NAME")
    seat(["ann", "bob"])
    _ = receive("ann")
    for line in ["bot wizard", "bot easy hard"] {
      expect send("ann", "{line}\n") == "The levels are easy, normal and hard.\n"
    }

    for line in ["dismiss bob", "dismiss ann", "dismiss easy-1", "dismiss"] {
      expect send("ann", "{line}\n") == "No computer player here has that name.\n"
    }

    expect send("ann", "bot\n".repeat(4)).count("sits down") == 4
    expect send("ann", "bot\n").starts_with("That table is full.")
    expect send("cy", "join cy\n").starts_with("That table is full.")
  })
}

test "when people seat and dismiss at once, each seat is filled or emptied once" with scenarios {
  with_server(() => {
    names: List<Str> = ["ann", "bob", "cy"]
    seat(names)
    seated = simulate(only: [], () => tasks.map(names, name => send(name, "bot\nbot\n")))
    expect seated.sum(reply => reply.count("That table is full")) == 3
    gone = simulate(only: [], () => tasks.map(names, name => send(name, "dismiss easy-2\n")))
    expect gone.count(reply => reply.contains("No computer player here")) == 2
    expect send("ann", "look\n").ends_with("Table main: ann, bob, cy, easy-1, easy-3.\n")
  })
}

test "a table closes with its computer players, however its last person goes" with scenarios {
  (way, is_playing) = (each("leave", "quit", "hang up", "long line", "quiet"), each(false, true))
  with_server(() => {
    _ = send("ann", "join ann\nbot\nbot\n{if is_playing { "start\n" } else { "" }}")
    match way {
      "hang up" => close("ann")
      "long line" => _ = send("ann", "x".repeat(300))
      "quiet" => wait(61m)
      else => _ = send("ann", "{way}\n")
    }

    connect(["bob"])
    expect send("bob", "join bob\n") == "bob sits down. Table main: bob.\n"
  })
}

test "a table closes when its last person calls time on themselves" with scenarios {
  with_server(() => {
    _ = send("ann", "join ann\nbot\nbot\nstart\n")
    wait(3m)
    expect send("ann", "timeout\n") == "ann calls time on ann.\nann leaves the table.\n"
    expect send("ann", "join ann\n") == "ann sits down. Table main: ann.\n"
  })
}

fn moves_by(name: Str, news: Str) -> Int {
  news.count("{name} plays ") + news.count("{name} passes")
}

// Listens until this computer player moves, which has to be one to two seconds after `since`.
fn hear_move(listener: Str, name: Str, since: scenarios.Checkpoint) -> Text {
  news = write_bytes_until(
    listener,
    "",
    3s,
    reply => moves_by(name, reply.bytes().utf8_lossy()) > 0,
  )
    .bytes()
    .utf8_lossy()

  // A read returns 100 ms after its last byte.
  expect 1000 <= checkpoint().at - 100 - since.at <= 2000
  expect moves_by(name, news) == 1
  news
}

test "a computer player moves by itself after a pause, and its cards aren't shown" with scenarios {
  with_server(() => {
    _ = send("ann", "join ann\nbot normal\nstart\n")
    since = checkpoint()
    expect send("ann", "pass\n").ends_with("""
      normal-1 to rise from C E G.
        Lap [............] 0/12  Stock 88  Cards: ann 15, normal-1 14

      """)
    expect send("ann", "pass\n") == "It isn't your turn.\n"
    news = hear_move("ann", "normal-1", since)
    expect news.starts_with("normal-1 passes, and draws a card.\n")
      or (news.starts_with("normal-1 plays ") and news.contains("the chord rose."))
    expect not news.contains("You drew") and news.count("  hand ") <= 1
  })
}

test "nothing that others type hurries or delays a computer player, or has it move twice"
    with scenarios {
  with_server(() => {
    seat(["ann", "bob"])
    _ = send("ann", "bot hard\n")
    seat(["cy", "di"])
    _ = send("ann", "start\npass\n")
    since = checkpoint()
    _ = send("bob", "pass\n")
    for line in ["bot", "dismiss hard-1", "start"] {
      expect send("bob", "{line}\n") == "That table is in the middle of a game.\n"
    }

    expect send("bob", "timeout\n") == "This turn has 180 seconds to go.\n"
    expect send("bob", "look\n").contains("hard-1 to rise")
    wait(350ms)
    expect send("di", "leave\n").ends_with("di leaves the table.\n")
    _ = hear_move("ann", "hard-1", since)
    wait(5s)
    expect receive("ann") == ""
    expect send("ann", "look\n").contains("cy to rise")
  })
}

test "a computer player moves when the player before it hangs up" with scenarios {
  with_server(() => {
    seat(["ann", "bob"])
    _ = send("ann", "bot hard\nstart\npass\n")
    wait(10s)
    since = checkpoint()
    close("bob")
    news = hear_move("ann", "hard-1", since)
    expect news.starts_with("bob leaves the table.\n\nhard-1 to rise from C E G.")
    expect news.contains("Your turn.") and news.contains("Cards: ann 15, hard-1 1")
  })
}

test "a move that was due at a closed table isn't made at a new one" with scenarios {
  with_server(() => {
    _ = send("ann", "join ann\nbot\nbot\nstart\n")
    expect send("ann", "pass\nleave\n").ends_with("\nann leaves the table.\n")
    expect send("ann", "join ann\n") == "ann sits down. Table main: ann.\n"
    _ = send("ann", "bot\nstart\n")
    wait(5s)
    expect receive("ann") == ""
    expect send("ann", "look\n").starts_with("\nYour turn.")

    // Nor does the old alarm hurry a computer player whose turn it is at the new table.
    _ = send("ann", "pass\nleave\n")
    wait(500ms)
    since = checkpoint()
    _ = send("ann", "join ann\nbot\nstart\npass\n")
    _ = hear_move("ann", "easy-1", since)
  })
}

test "a computer player pauses before a lap's extra turn, stays for the next game, and leads it"
    with scenarios {
  with_server(() => {
    _ = send("ann", "join ann\nbot normal\n")
    var laps = 0
    for game_number in 0..6 {
      var since = checkpoint(), news = send("ann", "start\n")
      expect news.contains("normal-1 to rise from C E G.") == (game_number % 2 == 1)
      while not news.contains("Type start for another game.") {
        if news.contains("Your turn.") {
          since = checkpoint()
          news = send("ann", "pass\n")
        } else {
          news = hear_move("ann", "normal-1", since)
          since = scenarios.Checkpoint { at: checkpoint().at - 100 }
          if news.contains("full lap! ***\n\nnormal-1 to rise") { laps += 1 }
        }
      }

      expect news.contains("normal-1 wins!")
      wait(1m)
      expect receive("ann") == ""
    }

    expect laps > 0
  })
}

test "a shutdown doesn't wait for a computer player" with scenarios {
  with_server(() => {
    _ = send("ann", "join ann\nbot\nstart\npass\n")
    since = checkpoint()
    send_sigterm()
    expect since.exit_codes() == [0]
    expect checkpoint().at - since.at < 1000
    expect receive("ann") == "The server is shutting down.\n"
  })
}

test "someone who is alone is told of computer players, and a latecomer of other tables"
    with scenarios {
  with_server(() => {
    expect receive("ann").contains("type bot")
    help = send("ann", "help\n")
    for phrase in ["bot [LEVEL]", "dismiss NAME", "easy, normal or hard"] {
      expect help.contains(phrase)
    }

    seat(["ann"])
    expect send("ann", "start\n").contains("type bot")
    _ = send("ann", "bot normal\nstart\n")
    connect(["bob"])
    expect send("bob", "join bob\n")
      == "That table is in the middle of a game. Start another with: join NAME TABLE\n"
  })
}
