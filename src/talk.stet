// Handles one connection. One task obeys each line, and another sends what the player is told, so
// that a move never waits behind news.
import net
import shared_state
import tasks
import server/listener
import ./commands
import ./hall { Shared }
import ./outbox
import ./room { ClientId }

const max_line_size = 256
const patience = 1h  // A player may wait a long time for others, with nothing to type.
const max_pause_in_game = 20ms
const never_woken = tasks.Notify.new()

pub const options: listener.Options = listener.Options {
  idle_timeout: patience,
  shutdown_timeout: 4s,
  // With the queue, one long session makes the listener hold back the newcomers after it.
  queues_new_callers: false,
  files_per_connection: 0,
  memory_per_connection: 3 * outbox.max_size,
  limits: tasks.Limits { cpu: :per_slice(10s), memory: 8 << 20 },
}

// However a connection ends, its Visit is dropped, and that gives up its seat.
unique type Visit { client: ClientId } cleanup disconnect(client)

fn disconnect(client: ClientId) {
  if listener.is_draining() { return }  // Nobody wins by being the last to hear of a shutdown.
  shared_state.change(Shared, (state, tx) => state.disconnect(edit tx, client))
}

pub fn handle_connection(edit connection: listener.Connection) {
  visit = Visit { client: shared_state.change(Shared, (state, _) => state.connect()) }
  socket = connection.socket
  tasks.cancel_when(
    () => {
      obey_lines(edit connection, visit.client) catch reason {
        finish_sending(visit.client)
        fail reason
      }

      finish_sending(visit.client)
    },
    () => send_outbox(socket, visit.client),
  )
}

// Returns once the client has typed quit.
fn obey_lines(edit connection: listener.Connection, client: ClientId) {
  while not shared_state.read(Shared, state => state.outbox(client).is_closed) {
    // The answers to a burst of lines go out together, which saves a write for each.
    if not connection.buffered().has('\n') or is_typing_ahead(client) { send_answers(client) }

    // A shutdown doesn't wait for a connection that is between requests.
    connection.mark_idle()

    // This is for the turns that it gives other connections in a burst, which read_line doesn't.
    line = connection.read_line_or(max_line_size, never_woken, () => false) else continue
    obey(client, line.utf8_lossy())
  }
}

fn is_typing_ahead(client: ClientId) -> Bool {
  shared_state.read(Shared, state => state.outbox(client).is_typing_ahead())
}

// A client that types faster than it reads waits here, so that it loses no answers. In a game it
// only pauses, since its next line may be a move.
fn send_answers(client: ClientId) {
  signal = hall.outbox_signal(client)
  signal.wake_all()
  may_go_on = signal.wait_until(patience, () => {
    not is_typing_ahead(client) or shared_state.read(Shared, state => state.is_playing(client))
  })

  if not may_go_on { fail listener.EndReason.aborted }
  _ = signal.wait_until(max_pause_in_game, () => not is_typing_ahead(client))
}

// A client that has finished typing gives up its seat at once, however much it has yet to read.
fn finish_sending(client: ClientId) {
  shared_state.change(Shared, (state, tx) => state.close_outbox(edit tx, client))
  if not listener.is_draining() {
    shared_state.change(Shared, (state, tx) => state.give_up_seat(edit tx, client))
  }

  _ = tasks.sleep(patience)  // This is canceled as soon as send_outbox has sent the last batch.
}

// Returns once the last batch is sent, or the connection is lost. A write has no time limit, since
// others can fill a client's connection.
fn send_outbox(socket: net.ConnId, client: ClientId) {
  signal = hall.outbox_signal(client)
  while signal.wait_for_item(() => next_due(client)) is :ok(due) {
    delay = due - Clock.monotonic()
    if delay > 0s { _ = signal.wait_until(delay, () => next_due(client) != due) }
    batch = shared_state.change(Shared, (state, tx) => state.take_outbox(edit tx, client))
    if net.write_counted(socket, batch.text, forever).0 is not :sent or batch.is_last { return }
  }
}

fn next_due(client: ClientId) -> MonotonicTime? {
  shared_state.read(Shared, state => state.outbox(client).next_due())
}

// A refusal goes through the outbox too, so that it follows the news that led to it.
fn obey(client: ClientId, line: Str) {
  if line.is_blank() { return }
  {
    command = commands.parse(line)
    shared_state.change(Shared, (state, tx) => state.run(edit tx, client, command))
  } catch refusal {
    shared_state.change(Shared, (state, _) => state.answer(client, "{refusal}\n"))
  }
}

// The listener calls this whenever a connection ends, unless handle_connection returned normally.
pub fn send_goodbye(socket: net.Conn, reason: listener.EndReason) {
  match reason {
    :full => _ = Net.write(socket, "The server is full. Try again later.\n")
    :draining => _ = Net.write(socket, "The server is shutting down.\n")
    :idle => _ = Net.write(socket, "You've been quiet for too long. Goodbye.\n")
    :too_long => _ = Net.write(socket, "That line is too long. Goodbye.\n")
    :stopped(_) | :closed | :aborted => {}
  }
}
