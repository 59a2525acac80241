// Floods and slow readers, against the real main on a simulated network and clock.
import random
import tasks
import server/scenarios { wait }
import ./tests/scene { RawClient, with_server }
import ./wording

// Floods the main table with pairs of join and leave, and then deals a game there.
fn flood_and_deal(pairs: Int = 5000) -> RawClient {
  eve = RawClient()
  for _ in 0..pairs / 200 {
    expect eve.ask("join eve\nleave\n".repeat(200)).count("eve leaves the table") == 200
  }

  expect eve.ask("join eve\nstart\n").contains("ann to rise from C E G.")
  eve
}

test "a player whom a flood has put behind has her move taken at once" with scenarios {
  pause = each(5s, 150s)
  with_server(() => {
    ann = RawClient.joined_as("ann")
    eve = flood_and_deal()
    wait(pause)
    ann.type_in("pass\n")
    expect eve.read_until_pause().starts_with("ann passes, and draws a card.\n")
    wait(2m)
    expect eve.ask("look\n").contains("Cards: ann 15, eve 14\n")
  })
}

test "a player who reads nothing of a flood still has three minutes" with scenarios {
  with_server(() => {
    _ann = RawClient.joined_as("ann")
    eve = flood_and_deal()
    wait(170s)
    expect eve.ask("timeout\n") == "This turn has 10 seconds to go.\n"
    wait(11s)
    expect eve.ask("timeout\n").starts_with("""
      eve calls time on ann.
      ann leaves the table.

      Everyone else has left. eve wins!
      """)
  })
}

// Four strangers type these lines in a random order at the main table, and now and then hang up and
// connect again. In the end they all go, and leave no computer player behind.
fn flood(lines: [Str], time: Duration, edit rng: random.Rng) {
  var strangers = List.filled_by(4, _ => RawClient())
  end = Clock.monotonic() + time
  while Clock.monotonic() < end {
    at = rng.below(4)
    if rng.below(20) == 0 { strangers[at] = RawClient() }
    typed = List.filled_by(80, _ => lines[rng.below(lines.size)]).join("\n")
    _ = strangers[at].ask("join stranger{at}\n{typed}\n")
    _ = tasks.sleep(500ms)
  }

  for stranger in strangers { _ = stranger.ask("leave\n") }
  dismissals = List.filled_by(5, i => "dismiss easy-{i + 1}\n").join("")
  _ = strangers[0].ask("join sweeper\n{dismissals}leave\n")
}

fn each_flood() -> List<Str> {
  each<List<Str>>(
    ["join mallory", "leave"],
    ["join mallory", "start", "leave", "pass", "timeout", "look"],
    ["bot", "bot", "dismiss easy-1", "dismiss easy-2", "leave"],
  )
}

fn deal() -> RawClient {
  eve = RawClient()
  expect eve.ask("join eve\nstart\n").contains("ann to rise from C E G.")
  eve
}

test "whatever strangers have typed, a player who reads nothing keeps her seat and can move"
    with scenarios {
  (lines, own_lines) = (each_flood(), each(0, 50))
  var rng = random.new(own_lines)
  with_server(() => {
    ann = RawClient.joined_as("ann")
    flood(lines, 5m, edit rng)
    eve = deal()

    // Her connection is full by now, so nothing that she asks for can be sent either.
    ann.type_in("look\n".repeat(own_lines))
    wait(10s + 1s * rng.below(165))
    expect eve.ask("timeout\n").starts_with("This turn has")
    ann.type_in("pass\n")
    wait(900ms)
    expect eve.read_until_pause().starts_with("ann passes, and draws a card.\n")

    wait(59m)
    expect eve.ask("look\n").contains("Cards: ann 15, eve 14\n")
    expect ann.read_until_pause().size > 64 << 10
  })
}

test "a player who goes on typing is never dropped for news that she hasn't read" with scenarios {
  var rng = random.new(1)
  with_server(() => {
    ann = RawClient.joined_as("ann")
    flood(["join mallory", "leave"], 5m, edit rng)
    for _ in 0..3 {
      ann.type_in("look\n")
      wait(50m)
    }

    expect ann.read_until_pause().ends_with("Table main: ann.\n".repeat(3))
  })
}

test "a player whose connection is full can quit at once, and read the rest later" with scenarios {
  var rng = random.new(1)
  with_server(() => {
    ann = RawClient.joined_as("ann")
    flood(["join mallory", "leave"], 5m, edit rng)
    eve = deal()
    ann.type_in("quit\n")
    expect eve.read_until_pause().starts_with("ann leaves the table.\n")
    wait(10m)
    expect ann.read_until_pause().ends_with("\nGoodbye.\n")
  })
}

test "a client that types far ahead of its reading loses no answers, even once it has finished"
    with scenarios {
  ending = each("quit\nhelp\n", "")
  with_server(() => {
    ann = RawClient()
    ann.type_in("help\n".repeat(300) + ending)
    Net.shutdown(ann.socket)
    wait(10m)
    goodbye = if ending == "" { "" } else { "Goodbye.\n" }
    expect ann.read_until_pause() == wording.welcome + wording.help.repeat(300) + goodbye
  })
}

test "nor does a player in a game, so long as she keeps reading" with scenarios {
  with_server(() => {
    ann = RawClient.joined_as("ann")
    _eve = deal()
    _ = ann.read_until_pause()
    expect ann.ask("help\n".repeat(300)) == wording.help.repeat(300)
  })
}

test "a client that reads none of its answers is dropped after an hour" with scenarios {
  with_server(() => {
    ann = RawClient.joined_as("ann")
    ann.type_in("help\n".repeat(300))
    wait(59m)
    expect RawClient().ask("tables\n").ends_with("Table main: ann.\n")
    wait(3m)
    expect RawClient().ask("tables\n").contains("No table is waiting")
  })
}

// What Ann types as she reads.
type Habit = nothing | look_twice_a_second | pass_every_second | pass_when_told

// Reads 100 bytes every tenth of a second, as far as the hand in a deal to ann and eve. Returns
// what was read, and when.
fn read_slowly_to_deal(ann: RawClient, habit: Habit = :nothing) -> (Text, MonotonicTime) {
  var text = "", next = Clock.monotonic(), ticks = 0
  loop {
    var piece = List<u8>()
    expect Net.read_some(ann.socket, edit piece, 100) is :ok(_)
    text.add(piece.utf8_lossy())
    if text.last_bytes(300).cut_text("Cards: ann 14, eve 14\n").1 is some(rest)
        and rest.contains("  hand ") {
      return (text, Clock.monotonic())
    }

    ticks += 1
    is_told = text.last_bytes(piece.size + 9).contains("Your turn.")
    match habit {
      :look_twice_a_second if ticks % 5 == 0 => ann.type_in("look\n")
      :pass_every_second if ticks % 10 == 0 => ann.type_in("pass\n")
      :pass_when_told if is_told => ann.type_in("pass\n")
      else => {}
    }

    next += 100ms
    expect tasks.sleep(next - Clock.monotonic()) is :woke
  }
}

test "a player who reads 1,000 bytes a second reads of her turn within a minute of a flood"
    with scenarios {
  pairs = each(1000, 5000)
  with_server(() => {
    ann = RawClient.joined_as("ann")
    ((text, read_at), (_eve, dealt_at)) =
      tasks.all(() => read_slowly_to_deal(ann), () => (flood_and_deal(pairs), Clock.monotonic()))
    expect read_at - dealt_at < 1m
    expect text.contains("Your turn. Rise from C E G, or pass.")
    expect text.count("eve leaves the table") == pairs or text.contains("missed some news")
  })
}

test "she does so whatever strangers type, for however long, and whatever her own habits"
    with scenarios {
  set_time_limit(120s)
  (lines, habit) = (each_flood(), each(Habit.all))
  var rng = random.new(Int(habit))
  with_server(() => {
    ann = RawClient.joined_as("ann")
    ((_eve, dealt_at), (text, read_at)) = tasks.all(
      () => {
        flood(lines, 5m, edit rng)
        (deal(), Clock.monotonic())
      },
      () => read_slowly_to_deal(ann, habit),
    )
    expect dealt_at - 1s < read_at < dealt_at + 1m
    expect text.last_bytes(400).contains("Your turn. Rise from C E G, or pass.")
  })
}
