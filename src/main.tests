// These tests run the real main on a simulated network and clock.
import tasks
import server/scenarios { checkpoint, close, send_sigterm, wait, write_bytes, write_bytes_until }
import ./tests/scene { choose_move, connect, receive, seat, send, with_server }
import ./wording

test "a mistake is explained, and the connection stays open until quit" with scenarios {
  with_server(() => {
    connect(["ann"])
    expect send("ann", " \n") == ""
    expect send("ann", "help\n") == wording.help
    expect send("ann", "dance\n") == "That isn't a command. Type help to see them.\n"
    expect send("ann", "compare C E to C E G\n")
      .starts_with("A chord is three or four different notes")
    expect send("ann", "compare C E G to C E H\n").starts_with("The notes are C C# D")
    expect send("ann", "compare C E G\n").starts_with("Give two chords")

    reply = write_bytes("ann", "quit\n", 1s)
    expect reply.bytes() == "Goodbye.\n"
    expect reply.is_closed()
  })
}

test "compare shows the pairing, however the notes are typed" with scenarios {
  with_server(() => {
    connect(["ann"])
    rise = """
      From C E G to C F A, the chord rose.
        C>C 0, E>F +1, G>A +2  (moves 3, net +3)

      """
    expect send("ann", "compare C E G to C F A\n") == rise
    expect send("ann", "COMPARE g 0 Fb TO a c f\r\n") == rise
    expect send("ann", "compare C E G# to D F# A#\n") == """
      From C E G# to D F# A#, the chord hovered.
        C>A# -2, E>D -2, G#>F# -2  (moves 6, net -6)
        or, just as close:
        C>D +2, E>F# +2, G#>A# +2  (moves 6, net +6)

      """
  })
}

test "a client may be quiet for an hour, but can't send an endless line" with scenarios {
  with_server(() => {
    connect(["ann", "bob"])
    expect send("bob", "x".repeat(300)) == "That line is too long. Goodbye.\n"
    wait(59m)
    expect receive("ann") == ""
    wait(1m)
    expect receive("ann") == "You've been quiet for too long. Goodbye.\n"
  })
}

test "a line may have 256 bytes, and no more" with scenarios {
  with_server(() => {
    connect(["ann"])
    expect send("ann", "{"help".pad_end(256)}\n") == wording.help
    expect send("ann", "{"help".pad_end(257)}\n") == "That line is too long. Goodbye.\n"
  })
}

test "hearing news isn't typing, and a player who is dropped for quiet loses their seat"
    with scenarios {
  with_server(() => {
    seat(["ann", "bob"])
    wait(40m)
    expect send("bob", "compare C E G to C F A\n").contains("the chord rose")
    _ = send("bob", "start\n")
    wait(21m)
    expect receive("ann").ends_with("You've been quiet for too long. Goodbye.\n")
    expect receive("bob").starts_with("ann leaves the table.\n\nEveryone else has left. bob wins!")
  })
}

test "a shutdown doesn't wait for an idle player" with scenarios {
  with_server(() => {
    _ = send("ann", "compare C E G to C F A\n")
    since = checkpoint()
    send_sigterm()
    expect since.exit_codes() == [0]
    elapsed_ms = checkpoint().at - since.at
    expect elapsed_ms < 1000
    expect receive("ann") == "The server is shutting down.\n"
  })
}

test "a shutdown answers what has arrived, and names no winner" with scenarios {
  with_server(() => {
    seat(["ann", "bob"])
    _ = send("ann", "start\n")
    _ = receive("bob")
    (reply, _) = tasks.all(() => send("ann", "help\n".repeat(20)), send_sigterm)
    expect reply == wording.help.repeat(20) + "The server is shutting down.\n"
    expect receive("bob") == "The server is shutting down.\n"
  })
}

test "a shutdown doesn't wait for a computer player" with scenarios {
  with_server(() => {
    _ = send("ann", "join ann\nbot\nstart\npass\n")
    since = checkpoint()
    send_sigterm()
    expect since.exit_codes() == [0]
    expect checkpoint().at - since.at < 1000
    expect receive("ann") == "The server is shutting down.\n"
  })
}
