// A connection's life: typing ahead, going quiet, overlong lines, hanging up and a shutdown.
import tasks
import server/scenarios { checkpoint, send_sigterm, wait }
import ./tests/scene { RawClient, connect, receive, seat, send, with_server }
import ./wording

// It's ann's turn, and neither has anything left to read.
fn deal_to_ann_and_bob() -> (RawClient, RawClient) {
  (ann, bob) = (RawClient.joined_as("ann"), RawClient.joined_as("bob"))
  expect bob.ask("start\n").contains("ann to rise from C E G.")
  _ = ann.read_until_pause()
  (ann, bob)
}

test "a client that types far ahead of its reading loses no answers, even once it has finished"
    with scenarios {
  ending = each("quit\nhelp\n", "")
  with_server(() => {
    ann = RawClient()
    ann.type_in("help\n".repeat(300) + ending)
    Net.shutdown(ann.socket)
    wait(10m)
    goodbye = if ending == "" { "" } else { "Goodbye.\n" }
    expect ann.read_until_pause() == wording.welcome + wording.help.repeat(300) + goodbye
  })
}

test "a player in a game who types far ahead loses no answers, so long as she keeps reading"
    with scenarios {
  with_server(() => {
    (ann, _bob) = deal_to_ann_and_bob()
    expect ann.ask("help\n".repeat(300)) == wording.help.repeat(300)
  })
}

test "a client that reads none of its answers is dropped after an hour" with scenarios {
  with_server(() => {
    ann = RawClient.joined_as("ann")
    ann.type_in("help\n".repeat(300))
    wait(59m)
    expect RawClient().ask("tables\n").ends_with("Table main: ann.\n")
    wait(3m)
    expect RawClient().ask("tables\n").contains("No table is waiting")
  })
}

test "a client that has quit has an hour to read what's left, and no more" with scenarios {
  (delay, reads_goodbye) = each((59m, true), (61m, false))
  with_server(() => {
    // In a game her quit is obeyed, though the answers before it have filled her connection.
    (ann, bob) = deal_to_ann_and_bob()
    ann.type_in("help\n".repeat(100) + "quit\n")
    wait(10s)
    expect bob.read_until_pause().starts_with("ann leaves the table.\n")
    wait(delay)
    expect ann.read_until_pause().ends_with("Goodbye.\n") == reads_goodbye
  })
}

const bob_wins = """
  ann leaves the table.

  Everyone else has left. bob wins!
    Cards: bob 14
  Type start for another game.

  """

test "a player who stops sending reads the news of her last whole line, and not of her leaving"
    with scenarios {
  with_server(() => {
    (ann, bob) = deal_to_ann_and_bob()
    ann.type_in("pass\nlook")
    Net.shutdown(ann.socket)
    news = ann.read_until_pause()
    expect news.starts_with("ann passes, and draws a card.\n") and not news.contains("  hand ")
    expect news.ends_with("Stock 88  Cards: ann 15, bob 14\n")
    var rest = List<u8>()
    expect Net.read(ann.socket, edit rest, 1) is :closed

    heard = bob.read_until_pause()
    expect heard.starts_with("ann passes, and draws a card.\n\nYour turn.")
    expect heard.ends_with(bob_wins)
  })
}

test "a player whose line is too long reads only a goodbye, and loses her seat" with scenarios {
  with_server(() => {
    (ann, bob) = deal_to_ann_and_bob()
    expect ann.ask("x".repeat(257) + "\n") == "That line is too long. Goodbye.\n"
    expect bob.read_until_pause() == bob_wins
  })
}

test "a client may be quiet for an hour, but can't send an endless line" with scenarios {
  with_server(() => {
    connect(["ann", "bob"])
    expect send("bob", "x".repeat(300)) == "That line is too long. Goodbye.\n"
    wait(59m)
    expect receive("ann") == ""
    wait(1m)
    expect receive("ann") == "You've been quiet for too long. Goodbye.\n"
  })
}

test "a line may have 256 bytes, and no more" with scenarios {
  with_server(() => {
    connect(["ann"])
    expect send("ann", "{"help".pad_end(256)}\n") == wording.help
    expect send("ann", "{"help".pad_end(257)}\n") == "That line is too long. Goodbye.\n"
  })
}

test "hearing news isn't typing, and a player who is dropped for quiet loses their seat"
    with scenarios {
  with_server(() => {
    seat(["ann", "bob"])
    wait(40m)
    expect send("bob", "compare C E G to C F A\n").contains("the chord rose")
    _ = send("bob", "start\n")
    wait(21m)
    expect receive("ann").ends_with("You've been quiet for too long. Goodbye.\n")
    expect receive("bob").starts_with("ann leaves the table.\n\nEveryone else has left. bob wins!")
  })
}

test "a shutdown doesn't wait for an idle player" with scenarios {
  with_server(() => {
    _ = send("ann", "compare C E G to C F A\n")
    since = checkpoint()
    send_sigterm()
    expect since.exit_codes() == [0]
    elapsed_ms = checkpoint().at - since.at
    expect elapsed_ms < 1000
    expect receive("ann") == "The server is shutting down.\n"
  })
}

test "a shutdown answers what has arrived, and names no winner" with scenarios {
  with_server(() => {
    seat(["ann", "bob"])
    _ = send("ann", "start\n")
    _ = receive("bob")
    (reply, _) = tasks.all(() => send("ann", "help\n".repeat(20)), send_sigterm)
    expect reply == wording.help.repeat(20) + "The server is shutting down.\n"
    expect receive("bob") == "The server is shutting down.\n"
  })
}

test "a shutdown doesn't wait for a computer player" with scenarios {
  with_server(() => {
    _ = send("ann", "join ann\nbot\nstart\npass\n")
    since = checkpoint()
    send_sigterm()
    expect since.exit_codes() == [0]
    expect checkpoint().at - since.at < 1000
    expect receive("ann") == "The server is shutting down.\n"
  })
}
