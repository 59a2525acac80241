// Sitting down at a table, and the list of tables.
import clock { FakeRandom }
import tasks
import server/scenarios { close }
import ../hall { Hall, clients_in, empty_hall, has_client, listing_of, rooms_in }
import ./scene { connect, receive, seat, send, with_server }
import ./steps { Step, apply, choose_mixed_step, choose_step, pick }

test "players at a table hear of each other, and not of other tables" with scenarios {
  with_server(() => {
    connect(["ann", "bob", "cy"])
    bob_sits = "bob sits down. Table main: ann, bob.\nType start when everyone is here.\n"
    expect send("ann", "join Ann\n") == "ann sits down. Table main: ann.\n"
    expect send("bob", "join bob\n") == bob_sits
    expect send("cy", "join ann attic\n") == "ann sits down. Table attic: ann.\n"
    expect receive("ann") == bob_sits
    expect send("cy", "tables\n") == "Table attic: ann.\nTable main: ann, bob.\n"

    close("bob")
    expect receive("ann") == "bob leaves the table.\n"
    expect send("ann", "leave\n") == "ann leaves the table.\n"
    expect send("cy", "quit\n") == "Goodbye.\n"
    expect send("ann", "tables\n").starts_with("No table is waiting")
  })
}

test "a seat needs a plain name, and a client gets only one" with scenarios {
  with_server(() => {
    connect(["ann"])
    for name in ["", "a b c", "a\u{1b}[2J", "x".repeat(17), "ann a:b"] {
      expect send("ann", "join {name}\n").starts_with("Type join NAME")
    }

    expect send("ann", "leave\n").starts_with("You aren't at a table")
    expect send("ann", "join {"x".repeat(16)}\n").contains("sits down")
    expect send("ann", "join ann attic\n").starts_with("You're already at a table")
  })
}

test "a newcomer is refused for a game first, then for a full table, and only then for her name"
    with scenarios {
  with_server(() => {
    connect(["ann", "other"])
    _ = send("ann", "join ann\n" + "bot\n".repeat(5))
    expect send("other", "join ann\n")
      == "That table is full. Start another with: join NAME TABLE\n"
    _ = send("ann", "start\n")
    expect send("other", "join ann\n")
      == "That table is in the middle of a game. Start another with: join NAME TABLE\n"
  })
}

test "of those who join at once, one gets a name, and six get seats" with scenarios {
  with_server(() => {
    same = simulate(only: [], () => tasks.map_index(3, i => send("twin{i}", "join ann attic\n")))
    expect same.count(reply => reply.contains("ann sits down")) == 1
    expect same.count(reply => reply.contains("has that name")) == 2

    many = simulate(only: [], () => tasks.map_index(7, i => send("p{i}", "join p{i}\n")))
    expect many.count(reply => reply.contains("sits down")) == 6
    expect many.count(reply => reply.contains("That table is full")) == 1
  })
}

test "a long list of tables is cut short" with scenarios {
  with_server(() => {
    for i in 0..22 { _ = send("p{i}", "join p t{i}\n") }
    lines = send("p0", "tables\n")
    expect lines.count("Table ") == 20 and lines.ends_with("And 2 more.\n")
  })
}

test "tables lists the first twenty by name, full ones included" with scenarios {
  with_server(() => {
    for i in reverse 0..20 { _ = send("p{i}", "join p t{i.zero_pad(2)}\n") }
    connect(["ann"])
    rows = List.filled_by(20, i => "Table t{i.zero_pad(2)}: p.\n")
    expect send("ann", "tables\n") == rows.join("")

    seat(["a", "b", "c", "d", "e", "f"])
    expect send("ann", "tables\n")
      == "Table main: a, b, c, d, e, f.\n{rows[..19].join("")}And 1 more.\n"
  })
}

// What `tables` should say, worked out from every room.
fn slow_listing(hall: Hall) -> Text {
  names = rooms_in(hall).keys_where((_, room) => not room.is_playing()).sorted()
  if names.is_empty() {
    return "No table is waiting for players. Start one with: join NAME\n"
  }

  lines = names.first_items(20).map(name => rooms_in(hall).at(name).summary()).join("")
  if names.size > 20 { "{lines}And {names.size - 20} more.\n" } else { lines }
}

test "tables always shows the first twenty waiting tables as they are now, and counts the rest"
    with Random = FakeRandom {} {
  (crowd, moves_in_ten) = each((6, 10), (60, 7))
  var hall = empty_hall(), counts = Set<Int>()
  for _ in 0..crowd { _ = hall.connect() }
  for _ in 0..4000 {
    client = pick(clients_in(hall))
    step: Step = match Random.below(10) {
      0 => :command(client, :join("p{client}", "t{Random.below(crowd)}"))
      1 => choose_mixed_step(hall, is_skilled: true)
      else => choose_step(hall, is_skilled: true, moves_in_ten)
    }

    if step is :command(mover, _) and not has_client(hall, mover) { continue }
    apply(edit hall, step)
    expect listing_of(hall) == slow_listing(hall)
    counts.add(rooms_in(hall).count((_, room) => not room.is_playing()))
  }

  expect counts.has_all(Set.of(if crowd > 20 { [19, 20, 21] } else { [0, 1, 2] }))
}
