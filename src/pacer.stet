// Makes each computer player's move when its pause is over. It runs beside the connections.
import shared_state
import tasks
import ./hall { Shared }

// This is a pool so that a panic costs one move, and not the server.
pub fn run() {
  tasks.workers(max_tasks: 1, wait_for_alarm, _ => make_due_moves())
}

// Every pause is the same length, so no alarm that's set during the sleep needs to cut it short.
fn wait_for_alarm() -> tasks.Next<MonotonicTime> {
  next = hall.alarm_set.wait_for_item(() => shared_state.read(Shared, state => state.next_alarm()))
  if next is :ok(due) { _ = tasks.sleep(due - Clock.monotonic()) }
  next
}

fn make_due_moves() {
  while shared_state.change(Shared, (state, _) => state.take_alarm()) is some(room_name) {
    shared_state.change(Shared, (state, tx) => state.move_computer(edit tx, room_name))
    if not tasks.yield_now() { return }
  }
}
