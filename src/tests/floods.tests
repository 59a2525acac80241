// What others type can't cost a player her seat or her move, or keep her from learning of her turn.
// The scenes come first, and then the longer runs that drive the hall directly.
import clock { FakeRandom }
import random
import tasks
import server/scenarios { wait, write_bytes }
import ../commands { Command }
import ../hall { ClientId, Hall, clients_in, room_name_of, rooms_in }
import ../helpers
import ../room { game_in }
import ./scene { RawClient, seat, send, with_server }
import ./steps {
  apply, chord_from, choose_mixed_step, choose_step, full_hall, has_turn, take_step, take_text,
}

test "a client that neither reads nor types holds nobody up, and is dropped only for its hour of quiet"
    with scenarios {
  with_server(() => {
    _ = send("deaf", "join deaf\n")
    for _ in 0..15 {
      expect send("bob", "join bob\nleave\n".repeat(200)).count("bob leaves the table") == 200
    }

    wait(59m)
    expect send("bob", "tables\n") == "Table main: deaf.\n"
    wait(5m)
    expect send("bob", "tables\n").starts_with("No table is waiting")
    expect write_bytes("deaf", "", 1s).is_closed()
  })
}

test "a stranger who floods a table can't cost a slow reader their seat" with scenarios {
  with_server(() => {
    seat(["ann"])
    for _ in 0..15 { _ = send("bob", "join bob\nleave\n".repeat(200)) }
    backlog = write_bytes("ann", "", 1s)
    expect not backlog.is_closed() and backlog.bytes().contains("\nYou fell behind, and missed")
    expect send("bob", "join ann\n") == "Someone at that table has that name.\n"
    expect send("ann", "look\n") == "Table main: ann.\n"
  })
}

// Floods the main table with pairs of join and leave, and then deals a game there.
fn flood_and_deal(pairs: Int = 5000) -> RawClient {
  eve = RawClient()
  for _ in 0..pairs / 200 {
    expect eve.ask("join eve\nleave\n".repeat(200)).count("eve leaves the table") == 200
  }

  expect eve.ask("join eve\nstart\n").contains("ann to rise from C E G.")
  eve
}

test "a player whom a flood has put behind has her move taken at once" with scenarios {
  pause = each(5s, 150s)
  with_server(() => {
    ann = RawClient.joined_as("ann")
    eve = flood_and_deal()
    wait(pause)
    ann.type_in("pass\n")
    expect eve.read_until_pause().starts_with("ann passes, and draws a card.\n")
    wait(2m)
    expect eve.ask("look\n").contains("Cards: ann 15, eve 14\n")
  })
}

test "a player who reads nothing of a flood still has three minutes" with scenarios {
  with_server(() => {
    _ann = RawClient.joined_as("ann")
    eve = flood_and_deal()
    wait(170s)
    expect eve.ask("timeout\n") == "This turn has 10 seconds to go.\n"
    wait(11s)
    expect eve.ask("timeout\n").starts_with("""
      eve calls time on ann.
      ann leaves the table.

      Everyone else has left. eve wins!
      """)
  })
}

// Four strangers type these lines in a random order at the main table, and now and then hang up and
// connect again. In the end they all go, and leave no computer player behind.
fn flood(lines: [Str], time: Duration, edit rng: random.Rng) {
  var strangers = List.filled_by(4, _ => RawClient())
  end = Clock.monotonic() + time
  while Clock.monotonic() < end {
    at = rng.below(4)
    if rng.below(20) == 0 { strangers[at] = RawClient() }
    typed = List.filled_by(80, _ => lines[rng.below(lines.size)]).join("\n")
    _ = strangers[at].ask("join stranger{at}\n{typed}\n")
    _ = tasks.sleep(500ms)
  }

  for stranger in strangers { _ = stranger.ask("leave\n") }
  dismissals = List.filled_by(5, i => "dismiss easy-{i + 1}\n").join("")
  _ = strangers[0].ask("join sweeper\n{dismissals}leave\n")
}

fn each_flood() -> List<Str> {
  each<List<Str>>(
    ["join mallory", "leave"],
    ["join mallory", "start", "leave", "pass", "timeout", "look"],
    ["bot", "bot", "dismiss easy-1", "dismiss easy-2", "leave"],
  )
}

fn deal() -> RawClient {
  eve = RawClient()
  expect eve.ask("join eve\nstart\n").contains("ann to rise from C E G.")
  eve
}

test "whatever strangers have typed, a player who reads nothing keeps her seat and can move"
    with scenarios {
  (lines, own_lines) = (each_flood(), each(0, 50))
  var rng = random.new(own_lines)
  with_server(() => {
    ann = RawClient.joined_as("ann")
    flood(lines, 5m, edit rng)
    eve = deal()

    // Her connection is full by now, so nothing that she asks for can be sent either.
    ann.type_in("look\n".repeat(own_lines))
    wait(10s + 1s * rng.below(165))
    expect eve.ask("timeout\n").starts_with("This turn has")
    ann.type_in("pass\n")
    wait(900ms)
    expect eve.read_until_pause().starts_with("ann passes, and draws a card.\n")

    wait(59m)
    expect eve.ask("look\n").contains("Cards: ann 15, eve 14\n")
    expect ann.read_until_pause().size > 64 << 10
  })
}

test "a player who goes on typing is never dropped for news that she hasn't read" with scenarios {
  var rng = random.new(1)
  with_server(() => {
    ann = RawClient.joined_as("ann")
    flood(["join mallory", "leave"], 5m, edit rng)
    for _ in 0..3 {
      ann.type_in("look\n")
      wait(50m)
    }

    expect ann.read_until_pause().ends_with("Table main: ann.\n".repeat(3))
  })
}

test "a player whose connection is full can quit at once, and read the rest later" with scenarios {
  var rng = random.new(1)
  with_server(() => {
    ann = RawClient.joined_as("ann")
    flood(["join mallory", "leave"], 5m, edit rng)
    eve = deal()
    ann.type_in("quit\n")
    expect eve.read_until_pause().starts_with("ann leaves the table.\n")
    wait(10m)
    expect ann.read_until_pause().ends_with("\nGoodbye.\n")
  })
}

// What Ann types as she reads.
type Habit = nothing | look_twice_a_second | pass_every_second | pass_when_told

// Reads 100 bytes every tenth of a second, as far as the hand in a deal to ann and eve. Returns
// what was read, and when.
fn read_slowly_to_deal(ann: RawClient, habit: Habit = :nothing) -> (Text, MonotonicTime) {
  var text = "", next = Clock.monotonic(), ticks = 0
  loop {
    var piece = List<u8>()
    expect Net.read_some(ann.socket, edit piece, 100) is :ok(_)
    text.add(piece.utf8_lossy())
    if text.last_bytes(300).cut_text("Cards: ann 14, eve 14\n").1 is some(rest)
        and rest.contains("  hand ") {
      return (text, Clock.monotonic())
    }

    ticks += 1
    is_told = text.last_bytes(piece.size + 9).contains("Your turn.")
    match habit {
      :look_twice_a_second if ticks % 5 == 0 => ann.type_in("look\n")
      :pass_every_second if ticks % 10 == 0 => ann.type_in("pass\n")
      :pass_when_told if is_told => ann.type_in("pass\n")
      else => {}
    }

    next += 100ms
    expect tasks.sleep(next - Clock.monotonic()) is :woke
  }
}

test "a player who reads 1,000 bytes a second reads of her turn within a minute of a flood"
    with scenarios {
  pairs = each(1000, 5000)
  with_server(() => {
    ann = RawClient.joined_as("ann")
    ((text, read_at), (_eve, dealt_at)) =
      tasks.all(() => read_slowly_to_deal(ann), () => (flood_and_deal(pairs), Clock.monotonic()))
    expect read_at - dealt_at < 1m
    expect text.contains("Your turn. Rise from C E G, or pass.")
    expect text.count("eve leaves the table") == pairs or text.contains("missed some news")
  })
}

test "a slow reader reads of her turn within a minute, whatever strangers type and whatever her habits"
    with scenarios {
  set_time_limit(120s)
  (lines, habit) = (each_flood(), each(Habit.all))
  var rng = random.new(Int(habit))
  with_server(() => {
    ann = RawClient.joined_as("ann")
    ((_eve, dealt_at), (text, read_at)) = tasks.all(
      () => {
        flood(lines, 5m, edit rng)
        (deal(), Clock.monotonic())
      },
      () => read_slowly_to_deal(ann, habit),
    )
    expect dealt_at - 1s < read_at < dealt_at + 1m
    expect text.last_bytes(400).contains("Your turn. Rise from C E G, or pass.")
  })
}

test "however far behind a client is, others can't end its connection, and unseat it only for time"
    with Random = FakeRandom {} {
  (is_skilled, is_mixed) = (each(true, false), each(false, true))
  var hall = full_hall(), longest_backlog = 0
  for _ in 0..5000 {
    step = if is_mixed {
      choose_mixed_step(hall, is_skilled)
    } else {
      choose_step(hall, is_skilled)
    }

    before = copy hall
    apply(edit hall, step)
    for client in clients_in(before) {
      if step is :command(actor, _) | :reconnect(actor) and actor == client { continue }
      is_timed_out = step is :command(_, :timeout) and has_turn(before, client)
      expect not hall.outbox(client).is_closed
      expect room_name_of(hall, client) == room_name_of(before, client) or is_timed_out
      longest_backlog = max(longest_backlog, hall.outbox(client).ready.size)
    }
  }

  // Nobody read anything, so the backlogs did reach their limit.
  expect 31 * 1024 < longest_backlog <= 32 * 1024
}

fn longest_name(client: ClientId) -> Text { "{client}".repeat(16) }

fn expect_all_hear(edit hall: Hall, client: ClientId, command: Command, phrase: Str) {
  sent = take_step(edit hall, :command(client, command))
  for member in rooms_in(hall).at("x").members {
    expect sent[member.id].contains(phrase) and not sent[member.id].contains("missed")
  }
}

// No time passes in this test, so any news that was held back would be missed.
test "players who take their turns hear everything at once, however fast they play and deal"
    with Random = FakeRandom {} {
  (players, does_one_rejoin) = (each(2, 6), each(false, true))
  var hall = full_hall()
  for client in 1..=players {
    _ = take_step(edit hall, :command(client, :join(longest_name(client), "x")))
  }

  for _ in 0..100 {
    if does_one_rejoin {
      expect_all_hear(edit hall, 1, :leave, "leaves the table")
      expect_all_hear(edit hall, 1, :join(longest_name(1), "x"), "sits down")
    }

    expect_all_hear(edit hall, 1, :start, "  hand ")
    while game_in(rooms_in(hall).at("x")) is some(running) {
      choice = helpers.rising_chord(running.top, running.seats[running.turn].hand)
      mover = rooms_in(hall).at("x").members[running.turn].id
      expect_all_hear(
        edit hall,
        mover,
        if choice is some(chord) { :play(chord) } else { :pass },
        "Cards:",
      )
    }
  }
}

// Clients 2 and up play against client 1 as fast as they can, and make all the news that they can.
// Returns once it's her turn.
fn play_against_ann(edit hall: Hall, players: Int, name_size: Size) {
  while not has_turn(hall, 1) {
    running = game_in(rooms_in(hall).at("x")) else {
      for client in 2..=players {
        apply(edit hall, :command(client, :join("{client}".repeat(name_size), "x")))
      }

      apply(edit hall, :command(2, :start))
      continue
    }

    mover = rooms_in(hall).at("x").members[running.turn].id
    chord = chord_from(running.seats[running.turn].hand)
    apply(edit hall, :command(mover, if chord is some(held) { :play(held) } else { :pass }))
  }
}

// She's told of her turn again when someone leaves, or deals again, and she passes each time. Every
// such pass is taken, and brings news of another turn.
test "strangers who play and walk out can't put a slow reader a minute behind, if she moves when told"
    with Random = FakeRandom {} {
  set_time_limit(120s)
  (players, ticks_per_exit) = (each(2, 3, 6), each(1, 5, 30, 100))
  var hall = full_hall(), unread = "", latest = "", longest_backlog = 0
  apply(edit hall, :command(1, :join("ann", "x")))
  for tick in 0..6000 {
    // Short names make walking out cheap, and long ones make each round long.
    name_size = if tick < 3000 { 1 } else { 16 }
    play_against_ann(edit hall, players, name_size)
    if Random.below(ticks_per_exit) == 0 {
      for client in 2..=players { apply(edit hall, :command(client, :leave)) }
      play_against_ann(edit hall, players, name_size)
    }

    for client in 2..=players { _ = take_text(edit hall, client) }
    unread.add(take_text(edit hall, 1))
    longest_backlog = max(longest_backlog, unread.size)

    _ = tasks.sleep(100ms)
    piece = copy unread.first_bytes(100)
    unread = copy unread[piece.size..]
    latest = latest.last_bytes(9) + piece
    if latest.contains("Your turn.") { apply(edit hall, :command(1, :pass)) }
  }

  expect longest_backlog < 55_000
}
