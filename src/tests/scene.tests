// Helpers for scenes, which run the real main on a simulated network and clock.
//
// A scene's clients go by name, as in `send("ann", "look\n")`, and read all that has come whenever
// they type. For a client that types without reading, or reads slowly, use a RawClient.
import net
import tasks
import server/scenarios { write_bytes }
import ../chords
import ../helpers
import ../main
import ../wording

pub fn with_server(scenario: fn()) {
  scenarios.run(main.main, settings: ["--listen", "127.0.0.1:8090"], scenario)
}

// Sends text on the named connection, which stays open, and returns what arrives within a second.
pub fn send(connection: Str, text: Str) -> Text {
  write_bytes(connection, text, 1s).bytes().utf8_lossy()
}

pub fn receive(connection: Str) -> Text { send(connection, "") }

pub fn connect(connections: [Str]) {
  for connection in connections { expect receive(connection) == wording.welcome }
}

// Seats the players at the main table, with nothing left for them to read.
pub fn seat(names: [Str]) {
  for name in names {
    expect send(name, "join {name}\n").contains("{name} sits down")
  }

  for name in names { _ = receive(name) }
}

// A client with a socket of its own. Dropping it hangs up.
pub data RawClient { socket: net.Conn }

pub fn RawClient.new() -> RawClient {
  RawClient { socket: net.connect("127.0.0.1", 8090) catch e { panic("{e}") } }
}

// Returns a client that has joined the main table.
pub fn RawClient.joined_as(name: Str) -> RawClient {
  client = RawClient()
  expect client.ask("join {name}\n").contains("{name} sits down")
  client
}

// This reads nothing.
pub fn RawClient.type_in(self, text: Str) { expect Net.write(@socket, text) is :sent }

pub fn RawClient.read_until_pause(self) -> Text {
  var bytes = List<u8>()
  while tasks.limit_waits(50ms, () => Net.read(@socket, edit bytes, 1 << 16)) is :ok(_) {}
  bytes.utf8_lossy()
}

pub fn RawClient.ask(self, text: Str) -> Text {
  @type_in(text)
  @read_until_pause()
}

// Reads the table's chord and the hand from a player's view, and answers as a player would.
pub fn choose_move(view: Str) -> Text {
  (top, hand) = (view.cut_text("  table ").1 else panic("no table")).cut_text("hand")
  notes = (hand else panic("no hand")).words().filter_map(word => chords.parse_note(word))
  choice = helpers.rising_chord(helpers.chord(top.replace(".", "")), notes) else return "pass\n"
  "{choice}\n"
}
