// Handles one connection: it reads each line, and sends what the player is told.
import net
import shared_state
import tasks
import server/listener
import ./commands
import ./hall { Shared }
import ./room { ClientId }

const max_line_size = 256

pub const options: listener.Options = listener.Options {
  idle_timeout: 1h,  // A player may wait a long time for others, with nothing to type.
  shutdown_timeout: 4s,
  // With the queue, one long session makes the listener expect costly newcomers, and hold them
  // back.
  queues_new_callers: false,
  files_per_connection: 0,
  memory_per_connection: 3 * hall.max_outbox_size,
  limits: tasks.Limits { cpu: :per_slice(10s), memory: 8 << 20 },
}

// However a connection ends, its Visit is dropped, and that gives up its seat.
unique type Visit { client: ClientId } cleanup disconnect(client)

fn disconnect(client: ClientId) {
  shared_state.change(Shared, (state, tx) => state.disconnect(edit tx, client))
}

pub fn handle_connection(edit connection: listener.Connection) {
  visit = Visit { client: shared_state.change(Shared, (state, _) => state.connect()) }
  loop {
    outbox = shared_state.change(Shared, (state, _) => state.take_outbox(visit.client))
    connection.send(outbox.text)
    if outbox.is_last { return }

    connection.mark_idle()  // A shutdown doesn't wait for a connection that is between requests.
    line = connection.read_line_or(
      max_line_size,
      hall.output_signal(visit.client),
      () => shared_state.read(Shared, state => state.has_output(visit.client)),
    ) else continue
    obey(visit.client, line.utf8_lossy())
  }
}

// A refusal goes through the outbox too, so that it follows the news that led to it.
fn obey(client: ClientId, line: Str) {
  if line.is_blank() { return }
  {
    command = commands.parse(line)
    shared_state.change(Shared, (state, tx) => state.run(edit tx, client, command))
  } catch refusal {
    shared_state.change(Shared, (state, tx) => state.tell(edit tx, client, "{refusal}\n"))
  }
}

// The listener calls this whenever a connection ends, unless handle_connection returned normally.
pub fn send_goodbye(socket: net.Conn, reason: listener.EndReason) {
  match reason {
    :full => _ = Net.write(socket, "The server is full. Try again later.\n")
    :draining => _ = Net.write(socket, "The server is shutting down.\n")
    :idle => _ = Net.write(socket, "You've been quiet for too long. Goodbye.\n")
    :too_long => _ = Net.write(socket, "That line is too long. Goodbye.\n")
    :stopped(_) | :closed | :aborted => {}
  }
}
