// How the server reads what a client types, and answers its mistakes.
import server/scenarios { write_bytes }
import ./tests/scene { connect, send, with_server }
import ./wording

test "a mistake is explained, and the connection stays open until quit" with scenarios {
  with_server(() => {
    connect(["ann"])
    expect send("ann", " \n") == ""
    expect send("ann", "help\n") == wording.help
    expect send("ann", "dance\n") == "That isn't a command. Type help to see them.\n"
    expect send("ann", "compare C E to C E G\n")
      .starts_with("A chord is three or four different notes")
    expect send("ann", "compare C E G to C E H\n").starts_with("The notes are C C# D")
    expect send("ann", "compare C E G\n").starts_with("Give two chords")

    reply = write_bytes("ann", "quit\n", 1s)
    expect reply.bytes() == "Goodbye.\n"
    expect reply.is_closed()
  })
}

test "compare shows the pairing, however the notes are typed" with scenarios {
  with_server(() => {
    connect(["ann"])
    rise = """
      From C E G to C F A, the chord rose.
        C>C 0, E>F +1, G>A +2  (moves 3, net +3)

      """
    expect send("ann", "compare C E G to C F A\n") == rise
    expect send("ann", "COMPARE g 0 Fb TO a c f\r\n") == rise
    expect send("ann", "compare C E G# to D F# A#\n") == """
      From C E G# to D F# A#, the chord hovered.
        C>A# -2, E>D -2, G#>F# -2  (moves 6, net -6)
        or, just as close:
        C>D +2, E>F# +2, G#>A# +2  (moves 6, net +6)

      """
  })
}
