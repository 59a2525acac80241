// These tests run the real main on a simulated network and clock.
import tasks
import server/scenarios { checkpoint, close, send_sigterm, wait, write_bytes, write_bytes_until }
import ./tests/scene { choose_move, connect, receive, seat, send, with_server }
import ./wording

test "a mistake is explained, and the connection stays open until quit" with scenarios {
  with_server(() => {
    connect(["ann"])
    expect send("ann", " \n") == ""
    expect send("ann", "help\n") == wording.help
    expect send("ann", "dance\n") == "That isn't a command. Type help to see them.\n"
    expect send("ann", "compare C E to C E G\n")
      .starts_with("A chord is three or four different notes")
    expect send("ann", "compare C E G to C E H\n").starts_with("The notes are C C# D")
    expect send("ann", "compare C E G\n").starts_with("Give two chords")

    reply = write_bytes("ann", "quit\n", 1s)
    expect reply.bytes() == "Goodbye.\n"
    expect reply.is_closed()
  })
}

test "compare shows the pairing, however the notes are typed" with scenarios {
  with_server(() => {
    connect(["ann"])
    rise = """
      From C E G to C F A, the chord rose.
        C>C 0, E>F +1, G>A +2  (moves 3, net +3)

      """
    expect send("ann", "compare C E G to C F A\n") == rise
    expect send("ann", "COMPARE g 0 Fb TO a c f\r\n") == rise
    expect send("ann", "compare C E G# to D F# A#\n") == """
      From C E G# to D F# A#, the chord hovered.
        C>A# -2, E>D -2, G#>F# -2  (moves 6, net -6)
        or, just as close:
        C>D +2, E>F# +2, G#>A# +2  (moves 6, net +6)

      """
  })
}

test "players at a table hear of each other, and not of other tables" with scenarios {
  with_server(() => {
    connect(["ann", "bob", "cy"])
    bob_sits = "bob sits down. Table main: ann, bob.\nType start when everyone is here.\n"
    expect send("ann", "join Ann\n") == "ann sits down. Table main: ann.\n"
    expect send("bob", "join bob\n") == bob_sits
    expect send("cy", "join ann attic\n") == "ann sits down. Table attic: ann.\n"
    expect receive("ann") == bob_sits
    expect send("cy", "tables\n") == "Table attic: ann.\nTable main: ann, bob.\n"

    close("bob")
    expect receive("ann") == "bob leaves the table.\n"
    expect send("ann", "leave\n") == "ann leaves the table.\n"
    expect send("cy", "quit\n") == "Goodbye.\n"
    expect send("ann", "tables\n").starts_with("No table is waiting")
  })
}

test "a seat needs a plain name, and a client gets only one" with scenarios {
  with_server(() => {
    connect(["ann"])
    for name in ["", "a b c", "a\u{1b}[2J", "x".repeat(17), "ann a:b"] {
      expect send("ann", "join {name}\n").starts_with("Type join NAME")
    }

    expect send("ann", "leave\n").starts_with("You aren't at a table")
    expect send("ann", "join {"x".repeat(16)}\n").contains("sits down")
    expect send("ann", "join ann attic\n").starts_with("You're already at a table")
  })
}

test "of those who join at once, one gets a name, and six get seats" with scenarios {
  with_server(() => {
    same = simulate(only: [], () => tasks.map_index(3, i => send("twin{i}", "join ann attic\n")))
    expect same.count(reply => reply.contains("ann sits down")) == 1
    expect same.count(reply => reply.contains("has that name")) == 2

    many = simulate(only: [], () => tasks.map_index(7, i => send("p{i}", "join p{i}\n")))
    expect many.count(reply => reply.contains("sits down")) == 6
    expect many.count(reply => reply.contains("That table is full")) == 1
  })
}

test "a game is played to its end, from only what the players are shown" with scenarios {
  with_server(() => {
    names: List<Str> = ["ann", "bob", "cy"]
    seat(names)
    var seen = send("bob", "start\n")
    for move in 0..300 {
      if seen.contains("wins!") { break }
      name = names[move % 3]
      _ = receive(name)
      view = send(name, "look\n")
      if view.contains("Your turn") { seen = send(name, choose_move(view)) }
    }

    expect seen.contains("That was the last card.")
    _ = receive("ann")
    expect send("ann", "start\n").contains("bob to rise from C E G.")
  })
}

test "each command is refused at the wrong time" with scenarios {
  with_server(() => {
    for line in ["start", "play C E G", "pass", "look", "timeout"] {
      expect send("ann", "{line}\n").ends_with("You aren't at a table. Type: join NAME\n")
    }

    seat(["ann"])
    expect send("ann", "start\n").starts_with("A game needs at least 2 players")
    expect send("ann", "C E G\n").starts_with("The game hasn't started")
    expect send("ann", "pass\n").starts_with("The game hasn't started")
    expect send("ann", "look\n") == "Table main: ann.\n"

    seat(["bob"])
    _ = send("bob", "start\n")
    expect send("bob", "start\n") == "That table is in the middle of a game.\n"
    expect send("bob", "play C E G\n") == "It isn't your turn.\n"
    expect send("bob", "compare C E G to C F A\n").starts_with("Not during a game")
    expect send("cy", "join cy\n")
      .ends_with("That table is in the middle of a game. Start another with: join NAME TABLE\n")
    expect send("cy", "tables\n").starts_with("No table is waiting")
    expect send("cy", "join cy attic\n").starts_with("cy sits down")
  })
}

test "when players act at once, there's one deal, and a turn is taken once" with scenarios {
  with_server(() => {
    names: List<Str> = ["ann", "bob", "cy"]
    seat(names)
    starts = simulate(only: [], () => tasks.map(names, name => send(name, "start\n")))
    expect starts.all(reply => reply.count("Everyone is dealt") == 1)

    lines: List<Str> = ["pass\npass\n", "look\n", "pass\n"]
    _ = simulate(only: [], () => tasks.map_index(3, i => send(names[i], lines[i])))
    expect send("bob", "look\n").contains("Cards: ann 15, bob 14, cy 14\n")
  })
}

test "a game outlives a lost connection, and the last player left wins" with scenarios {
  with_server(() => {
    seat(["ann", "bob", "cy"])
    _ = send("bob", "start\n")
    close("ann")
    news = receive("bob")
    expect news.starts_with("ann leaves the table.\n\nYour turn.")
    expect news.contains("Stock 89  Cards: bob 14, cy 14\n")
    _ = send("cy", "quit\n")
    expect receive("bob").contains("Everyone else has left. bob wins!")
  })
}

test "a player who holds the turn for three minutes can be unseated, once" with scenarios {
  with_server(() => {
    seat(["ann", "bob", "cy", "di", "ed"])
    wait(10m)
    _ = send("bob", "start\n")
    expect send("bob", "timeout\n") == "This turn has 180 seconds to go.\n"

    // A move starts the clock again, but looking doesn't, and nor does someone else's leaving.
    wait(10m)
    _ = send("ann", "pass\n")
    wait(170s)
    _ = send("bob", "look\n")
    _ = send("ed", "leave\n")
    expect send("cy", "timeout\n").ends_with("This turn has 10 seconds to go.\n")

    wait(10s)
    callers: List<Str> = ["ann", "di"]
    replies = simulate(only: [], () => tasks.map(callers, name => send(name, "timeout\n")))
    expect replies.count(reply => reply.contains("This turn has 180 seconds to go.")) == 1
    expect receive("bob").ends_with("calls time on bob.\nbob leaves the table.\n")
    expect send("bob", "look\n").starts_with("You aren't at a table")
    expect receive("cy").contains("Cards: ann 15, cy 14, di 14\n")
  })
}

test "a long list of tables is cut short" with scenarios {
  with_server(() => {
    for i in 0..22 { _ = send("p{i}", "join p t{i}\n") }
    lines = send("p0", "tables\n")
    expect lines.count("Table ") == 20 and lines.ends_with("And 2 more.\n")
  })
}

test "tables lists the first twenty by name, full ones included" with scenarios {
  with_server(() => {
    for i in reverse 0..20 { _ = send("p{i}", "join p t{i.zero_pad(2)}\n") }
    connect(["ann"])
    rows = List.filled_by(20, i => "Table t{i.zero_pad(2)}: p.\n")
    expect send("ann", "tables\n") == rows.join("")

    seat(["a", "b", "c", "d", "e", "f"])
    expect send("ann", "tables\n")
      == "Table main: a, b, c, d, e, f.\n{rows[..19].join("")}And 1 more.\n"
  })
}

test "a client may be quiet for an hour, but can't send an endless line" with scenarios {
  with_server(() => {
    connect(["ann", "bob"])
    expect send("bob", "x".repeat(300)) == "That line is too long. Goodbye.\n"
    wait(59m)
    expect receive("ann") == ""
    wait(1m)
    expect receive("ann") == "You've been quiet for too long. Goodbye.\n"
  })
}

test "a line may have 256 bytes, and no more" with scenarios {
  with_server(() => {
    connect(["ann"])
    expect send("ann", "{"help".pad_end(256)}\n") == wording.help
    expect send("ann", "{"help".pad_end(257)}\n") == "That line is too long. Goodbye.\n"
  })
}

test "hearing news isn't typing, and a player who is dropped for quiet loses their seat"
    with scenarios {
  with_server(() => {
    seat(["ann", "bob"])
    wait(40m)
    expect send("bob", "compare C E G to C F A\n").contains("the chord rose")
    _ = send("bob", "start\n")
    wait(21m)
    expect receive("ann").ends_with("You've been quiet for too long. Goodbye.\n")
    expect receive("bob").starts_with("ann leaves the table.\n\nEveryone else has left. bob wins!")
  })
}

test "a shutdown doesn't wait for an idle player" with scenarios {
  with_server(() => {
    _ = send("ann", "compare C E G to C F A\n")
    since = checkpoint()
    send_sigterm()
    expect since.exit_codes() == [0]
    elapsed_ms = checkpoint().at - since.at
    expect elapsed_ms < 1000
    expect receive("ann") == "The server is shutting down.\n"
  })
}

test "a shutdown answers what has arrived, and names no winner" with scenarios {
  with_server(() => {
    seat(["ann", "bob"])
    _ = send("ann", "start\n")
    _ = receive("bob")
    (reply, _) = tasks.all(() => send("ann", "help\n".repeat(20)), send_sigterm)
    expect reply == wording.help.repeat(20) + "The server is shutting down.\n"
    expect receive("bob") == "The server is shutting down.\n"
  })
}

test "a shutdown doesn't wait for a computer player" with scenarios {
  with_server(() => {
    _ = send("ann", "join ann\nbot\nstart\npass\n")
    since = checkpoint()
    send_sigterm()
    expect since.exit_codes() == [0]
    expect checkpoint().at - since.at < 1000
    expect receive("ann") == "The server is shutting down.\n"
  })
}
