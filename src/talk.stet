// Handles one connection. One task obeys each line, and another sends what the player is told, so
// that a move never waits behind news.
import net
import shared_state { Tx }
import tasks
import server/listener
import ./commands
import ./hall { ClientId, Hall, Shared }
import ./outbox
import ./wording

const max_line_size = 256
const max_quiet_time = 1h  // A player may wait a long time for others, with nothing to type.
const max_unread_time = 1h  // how long a client that has typed ahead may leave its answers unread
const max_pause_in_game = 20ms  // how long that can hold up its next line during a game
const max_closing_time = 1h  // how long a client that has finished typing has to read what's left
const unused_signal = tasks.Notify.new()

pub const options: listener.Options = listener.Options {
  idle_timeout: max_quiet_time,
  shutdown_timeout: 4s,
  // With the queue, one long session makes the listener hold back the newcomers after it.
  queues_new_callers: false,
  files_per_connection: 0,
  memory_per_connection: 3 * outbox.max_size,
  limits: tasks.Limits { cpu: :per_slice(10s), memory: 8 << 20 },
}

// However a connection ends, its Visit is dropped, and that gives up its seat.
unique type Visit { client: ClientId } cleanup disconnect(client)

fn disconnect(client: ClientId) {
  unless_shutting_down((edit state, edit tx) => state.disconnect(edit tx, client))
}

// Every change that takes a seat from an ending connection goes through here. A shutdown ends them
// all, and has to keep the seats, or the last player to hear of it would be named the winner.
fn unless_shutting_down(change: fn(edit Hall, edit Tx)) {
  if listener.is_draining() { return }
  shared_state.change(Shared, (state, tx) => change(edit state, edit tx))
}

// The connection ends when either task does, and that cancels the other.
pub fn handle_connection(edit connection: listener.Connection) {
  visit = Visit { client: shared_state.change(Shared, (state, _) => state.connect()) }
  socket = connection.socket
  tasks.cancel_when(
    () => serve_client(edit connection, visit.client),
    () => send_outbox(socket, visit.client),
  )
}

fn serve_client(edit connection: listener.Connection, client: ClientId) {
  var failure: listener.EndReason? = none
  obey_lines(edit connection, client) catch reason { failure = reason }

  // A client that has finished typing gives up its seat at once, however much it has yet to read.
  // Its outbox closes first, so it isn't told of that.
  shared_state.change(Shared, (state, tx) => state.close_outbox(edit tx, client))
  unless_shutting_down((edit state, edit tx) => state.give_up_seat(edit tx, client))

  wait_for_last_batch()
  if failure is some(reason) { fail reason }
}

// This is send_outbox's deadline, since its writes have none. It usually sends the last batch at
// once, and its return ends this wait. If the time runs out first, the rest is never sent.
fn wait_for_last_batch() { _ = tasks.sleep(max_closing_time) }

// Returns once the client has typed quit, and fails if its lines end in any other way.
fn obey_lines(edit connection: listener.Connection, client: ClientId) {
  while not shared_state.read(Shared, state => state.outbox(client).is_closed) {
    // The answers to a burst of lines go out together, which saves a write for each.
    if not connection.buffered().has('\n') or is_typing_ahead(client) {
      hall.outbox_signal(client).wake_all()
      wait_for_client_to_read(client)
    }

    // A shutdown doesn't wait for a connection that is between requests.
    connection.mark_idle()
    obey(client, read_line_fairly(edit connection).utf8_lossy())
  }
}

// When many lines have arrived at once, plain read_line returns one after another while all other
// connections wait. read_line_or lets them run in between, and that's the only reason to use it. It
// can also be told to stop waiting for a line, so it's given a signal and a test that never say so.
fn read_line_fairly(edit connection: listener.Connection) -> List<u8> {
  connection.read_line_or(max_line_size, unused_signal, () => false)
    else panic("the read is never told to stop")
}

fn is_typing_ahead(client: ClientId) -> Bool {
  shared_state.read(Shared, state => state.outbox(client).is_typing_ahead())
}

// A client that types faster than it reads waits here, so that it loses no answers. In a game it
// only pauses, since its next line may be a move.
fn wait_for_client_to_read(client: ClientId) {
  signal = hall.outbox_signal(client)
  may_go_on = signal.wait_until(max_unread_time, () => {
    not is_typing_ahead(client) or shared_state.read(Shared, state => state.is_playing(client))
  })

  if not may_go_on { fail listener.EndReason.aborted }
  _ = signal.wait_until(max_pause_in_game, () => not is_typing_ahead(client))
}

// Returns once the last batch is sent, or the connection is lost. A write has no time limit, since
// others can fill a client's connection.
fn send_outbox(socket: net.ConnId, client: ClientId) {
  signal = hall.outbox_signal(client)
  while signal.wait_for_item(() => next_due(client)) is :ok(due) {
    delay = due - Clock.monotonic()
    if delay > 0s { _ = signal.wait_until(delay, () => next_due(client) != due) }
    batch = shared_state.change(Shared, (state, tx) => state.take_outbox(edit tx, client))
    if net.write_counted(socket, batch.text, forever).0 is not :sent or batch.is_last { return }
  }
}

fn next_due(client: ClientId) -> MonotonicTime? {
  shared_state.read(Shared, state => state.outbox(client).next_due())
}

// A refusal goes through the outbox too, so that it follows the news that led to it.
fn obey(client: ClientId, line: Str) {
  if line.is_blank() { return }
  {
    command = commands.parse(line)
    shared_state.change(Shared, (state, tx) => state.run(edit tx, client, command))
  } catch refusal {
    shared_state.change(Shared, (state, _) => state.answer(client, "{refusal}\n"))
  }
}

// The listener calls this whenever a connection ends, unless handle_connection returned normally.
pub fn send_goodbye(socket: net.Conn, reason: listener.EndReason) {
  match reason {
    :full => _ = Net.write(socket, wording.server_full)
    :draining => _ = Net.write(socket, wording.shutting_down)
    :idle => _ = Net.write(socket, wording.quiet_too_long)
    :too_long => _ = Net.write(socket, wording.line_too_long)
    :stopped(_) | :closed | :aborted => {}
  }
}
