// How the server reads what a client types, and answers its mistakes.
import server/scenarios { write_bytes }
import ./tests/scene { connect, send, with_server }
import ./wording

test "a mistake is explained, and the connection stays open until quit" with scenarios {
  with_server(() => {
    connect(["ann"])
    expect send("ann", " \n") == ""
    expect send("ann", "help\n") == wording.help
    expect send("ann", "dance\n") == "That isn't a command. Type help to see them.\n"
    expect send("ann", "compare C E to C E G\n")
      .starts_with("A chord is three or four different notes")
    expect send("ann", "compare C E G to C E H\n").starts_with("The notes are C C# D")
    expect send("ann", "compare C E G\n").starts_with("Give two chords")

    reply = write_bytes("ann", "quit\n", 1s)
    expect reply.bytes() == "Goodbye.\n"
    expect reply.is_closed()
  })
}

test "compare shows the pairing, however the notes are typed" with scenarios {
  with_server(() => {
    connect(["ann"])
    rise = """
      From C E G to C F A, the chord rose.
        C>C 0, E>F +1, G>A +2  (moves 3, net +3)

      """
    expect send("ann", "compare C E G to C F A\n") == rise
    expect send("ann", "COMPARE g 0 Fb TO a c f\r\n") == rise
    expect send("ann", "compare C E G# to D F# A#\n") == """
      From C E G# to D F# A#, the chord hovered.
        C>A# -2, E>D -2, G#>F# -2  (moves 6, net -6)
        or, just as close:
        C>D +2, E>F# +2, G#>A# +2  (moves 6, net +6)

      """
  })
}

test "a command with a word too many is unknown, and play needs a chord" with scenarios {
  with_server(() => {
    connect(["ann"])
    for line in ["help me", "look x", "start now", "quit now"] {
      expect send("ann", "{line}\n") == "That isn't a command. Type help to see them.\n"
    }

    expect send("ann", "play\n") == "A chord is three or four different notes, such as C E G.\n"
  })
}

test "extra spaces are ignored, and a command's word may be a name" with scenarios {
  with_server(() => {
    connect(["ann"])
    expect send("ann", "\tjoin   Help  Tables \n") == "help sits down. Table tables: help.\n"
    expect send("ann", "look\n") == "Table tables: help.\n"
  })
}

test "compare shows a note that splits, or two that merge" with scenarios {
  with_server(() => {
    connect(["ann"])
    expect send("ann", "compare C E G to C E G A\n") == """
      From C E G to C E G A, the chord rose.
        C>C 0, E>E 0, G>G 0, G>A +2  (moves 2, net +2)

      """
    expect send("ann", "compare C E G B to C E G\n") == """
      From C E G B to C E G, the chord rose.
        C>C 0, E>E 0, G>G 0, B>C +1  (moves 1, net +1)

      """
  })
}

test "a mistake in a line is refused first, even with no seat or during a game" with scenarios {
  levels = "The levels are easy, normal and hard.\n"
  with_server(() => {
    connect(["ann", "ann again"])
    expect send("ann", "bot wizard\n") == levels
    _ = send("ann", "join ann\nbot\nstart\n")
    expect send("ann", "bot wizard\n") == levels
    expect send("ann", "dismiss nobody\n") == "That table is in the middle of a game.\n"
    expect send("ann", "compare C E G\n") == "Give two chords, as in: compare C E G to C F A\n"
    expect send("ann", "compare C E G to C F A\n") == "Not during a game. Trust your ear!\n"
    expect send("ann again", "compare C E G to C F A\n")
      .starts_with("From C E G to C F A, the chord rose.\n")
  })
}
