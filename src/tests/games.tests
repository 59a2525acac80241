// Games between people, from the deal to the end, as their connections see them.
import tasks
import server/scenarios { close, wait }
import ./scene { choose_move, receive, seat, send, with_server }

test "the first game in README.md runs as shown, as far as the hand" with scenarios {
  with_server(() => {
    var screen = receive("ann")
    for line in ["compare C E G to C F A", "join ann", "bot", "start"] {
      screen.add("> {line}\n" + send("ann", "{line}\n"))
    }

    expect screen.cut_text("  hand ").0 == """
      FOREVER UPWARD
      Race to empty your hand, by laying chords that seem to rise forever.
      Type join NAME to sit down, or help for the rules.
      Once you're seated, type bot to add a computer player.
      > compare C E G to C F A
      From C E G to C F A, the chord rose.
        C>C 0, E>F +1, G>A +2  (moves 3, net +3)
      > join ann
      ann sits down. Table main: ann.
      > bot
      easy-1 sits down. Table main: ann, easy-1.
      Type start when everyone is here.
      > start
      Everyone is dealt 14 cards.

      Your turn. Rise from C E G, or pass.
        Lap [............] 0/12  Stock 89  Cards: ann 14, easy-1 14
        table  C  .  .  .  E  .  .  G  .  .  .  .

      """
  })
}

test "a game is played to its end, from only what the players are shown" with scenarios {
  with_server(() => {
    names: List<Str> = ["ann", "bob", "cy"]
    seat(names)
    var seen = send("bob", "start\n")
    for move in 0..300 {
      if seen.contains("wins!") { break }
      name = names[move % 3]
      _ = receive(name)
      view = send(name, "look\n")
      if view.contains("Your turn") { seen = send(name, choose_move(view)) }
    }

    expect seen.contains("That was the last card.")
    _ = receive("ann")
    expect send("ann", "start\n").contains("bob to rise from C E G.")
  })
}

test "each command is refused at the wrong time" with scenarios {
  with_server(() => {
    for line in ["start", "play C E G", "pass", "look", "timeout"] {
      expect send("ann", "{line}\n").ends_with("You aren't at a table. Type: join NAME\n")
    }

    seat(["ann"])
    expect send("ann", "start\n").starts_with("A game needs at least 2 players")
    expect send("ann", "C E G\n").starts_with("The game hasn't started")
    expect send("ann", "pass\n").starts_with("The game hasn't started")
    expect send("ann", "look\n") == "Table main: ann.\n"

    seat(["bob"])
    _ = send("bob", "start\n")
    expect send("bob", "start\n") == "That table is in the middle of a game.\n"
    expect send("bob", "play C E G\n") == "It isn't your turn.\n"
    expect send("bob", "compare C E G to C F A\n").starts_with("Not during a game")
    expect send("cy", "join cy\n")
      .ends_with("That table is in the middle of a game. Start another with: join NAME TABLE\n")
    expect send("cy", "tables\n").starts_with("No table is waiting")
    expect send("cy", "join cy attic\n").starts_with("cy sits down")
  })
}

test "when players act at once, there's one deal, and a turn is taken once" with scenarios {
  with_server(() => {
    names: List<Str> = ["ann", "bob", "cy"]
    seat(names)
    starts = simulate(only: [], () => tasks.map(names, name => send(name, "start\n")))
    expect starts.all(reply => reply.count("Everyone is dealt") == 1)

    lines: List<Str> = ["pass\npass\n", "look\n", "pass\n"]
    _ = simulate(only: [], () => tasks.map_index(3, i => send(names[i], lines[i])))
    expect send("bob", "look\n").contains("Cards: ann 15, bob 14, cy 14\n")
  })
}

test "a game outlives a lost connection, and the last player left wins" with scenarios {
  with_server(() => {
    seat(["ann", "bob", "cy"])
    _ = send("bob", "start\n")
    close("ann")
    news = receive("bob")
    expect news.starts_with("ann leaves the table.\n\nYour turn.")
    expect news.contains("Stock 89  Cards: bob 14, cy 14\n")
    _ = send("cy", "quit\n")
    expect receive("bob").contains("Everyone else has left. bob wins!")
  })
}

test "a player who holds the turn for three minutes can be unseated, once" with scenarios {
  with_server(() => {
    seat(["ann", "bob", "cy", "di", "ed"])
    wait(10m)
    _ = send("bob", "start\n")
    expect send("bob", "timeout\n") == "This turn has 180 seconds to go.\n"

    // A move starts the clock again, but looking doesn't, and nor does someone else's leaving.
    wait(10m)
    _ = send("ann", "pass\n")
    wait(170s)
    _ = send("bob", "look\n")
    _ = send("ed", "leave\n")
    expect send("cy", "timeout\n").ends_with("This turn has 10 seconds to go.\n")

    wait(10s)
    callers: List<Str> = ["ann", "di"]
    replies = simulate(only: [], () => tasks.map(callers, name => send(name, "timeout\n")))
    expect replies.count(reply => reply.contains("This turn has 180 seconds to go.")) == 1
    expect receive("bob").ends_with("calls time on bob.\nbob leaves the table.\n")
    expect send("bob", "look\n").starts_with("You aren't at a table")
    expect receive("cy").contains("Cards: ann 15, cy 14, di 14\n")
  })
}
