// What one client has yet to be sent: answers to its own lines, and news of its table.
//
// Text that has been written can't be taken back, and a client's system will buffer minutes of
// reading. So the news that others can make at will is held back here, where it can still be
// skipped, and let out more slowly than a slow client reads. `handling` says which news that is.
import ./allowance { Allowance }
import ./wording

pub const max_size = 32 << 10      // A client that falls further behind skips ahead.
const max_prompted_size = 8 << 10  // This leaves room for news, so that answers aren't skipped.
const max_held_size = 400          // This keeps the wait for the latest news to about a second.
const max_free_size = 2000         // That's enough for five players to leave, and five to join.

// What a piece of news tells of.
pub type Event =
  | seat_change  // Someone sat down, left, or had time called on them.
  | deal
  | move
  | last_move  // This move ended the game.

// What becomes of a piece of news. Any that's sent takes the held news with it, to keep the order.
type Handling =
  | send
  | send_as_answer  // It counts toward the client's typing ahead.
  | skip_held_and_send
  | hold

// `is_own` says that this client brought the event about, and `is_free` that FreeNews covers it.
table handling(event: Event, is_own: Bool, is_free: Bool) -> Handling {
  // Moves can't make a flood, since they stop at the reader's own turn.
  :move or :last_move   | false | _     => :send

  // If they've moved without waiting to hear of their turn, telling them now would invite another.
  :move or :last_move   | true  | _     => :skip_held_and_send

  :seat_change or :deal | true  | _     => :send_as_answer
  :seat_change or :deal | false | true  => :send
  :seat_change or :deal | false | false => :hold
}

// After a game that was played out, the next deal and a few seat changes don't count against the
// allowance, so that fast players never wait.
data FreeNews { has_deal: Bool = false, seat_change_size: Int = 0 }

fn FreeNews.covers(self, event: Event, size: Size) -> Bool {
  (event == :deal and @has_deal) or (event == :seat_change and size <= @seat_change_size)
}

fn FreeNews.after(self, event: Event, size: Size) -> FreeNews {
  match event {
    :last_move => FreeNews { has_deal: true, seat_change_size: max_free_size }
    :seat_change => FreeNews { ..self, seat_change_size: max(@seat_change_size - size, 0) }
    :deal | :move => FreeNews {}
  }
}

// If `is_last` is set, the connection ends after this text.
pub data Batch { text: Text, is_last: Bool = false }

pub type Outbox {
  pub readonly ready: Text = "",  // what the next batch will send
  pub readonly is_closed: Bool = false,
  held: Text = "",  // news that waits for the allowance
  allowance: Allowance = Allowance(),
  free: FreeNews = FreeNews {},

  // How much the client's own lines have made ready since the last batch. That's their answers, the
  // news of its own seat changes and deals, and any held news of others that went with those.
  prompted_size: Int = 0,
}

pub fn Outbox.new(greeting: Str) -> Outbox { Outbox { ready: greeting } }

// An answer overtakes held news, or a client that often looks would let a flood through.
pub fn Outbox.answer(edit self, text: Str) {
  if @is_closed { return }
  @prompted_size += text.size
  add_or_skip(edit @ready, text, max_size)
}

pub fn Outbox.add_news(edit self, text: Str, event: Event, is_own: Bool, now: MonotonicTime) {
  // The latest news is never skipped, and nothing older is left to come after it.
  claim if not @is_closed {
    (if @held == "" { @ready } else { @held }).ends_with(text)
  }

  // A move is ready to send at once, and so is what the client did itself.
  claim if not @is_closed and (event is :move | :last_move or is_own) { @held == "" }
  claim @is_closed == old @is_closed

  if @is_closed { return }
  @release_if_due(now)
  match handling(event, is_own, @free.covers(event, text.size)) {
    :send => @send(text, now)
    :send_as_answer => {
      @prompted_size += @held.size + text.size
      @send(text, now)
    }
    :skip_held_and_send => {
      if @held != "" { @held = wording.skipped }
      @send(text, now)
    }
    :hold => {
      add_or_skip(edit @held, text, max_held_size)
      @release_if_due(now)
    }
  }

  if event is :move | :last_move { @allowance.pause_for(text.size, now) }
  @free = @free.after(event, text.size)
}

fn Outbox.send(edit self, text: Str, now: MonotonicTime) {
  @release(now)
  add_or_skip(edit @ready, text, max_size)
}

// Others decide how much news there is, so a backlog costs a client old news, and never its seat.
// The latest message is always kept, and in a game that's the one that says whose turn it is.
fn add_or_skip(edit backlog: Text, text: Str, limit: Int) {
  if backlog != "" and backlog.size + text.size > limit { backlog = wording.skipped }
  backlog.add(text)
}

fn Outbox.release_if_due(edit self, now: MonotonicTime) {
  if now >= @allowance.next_due() { @release(now) }
}

// Makes the held news ready, and charges it to the allowance.
fn Outbox.release(edit self, now: MonotonicTime) {
  if @held == "" { return }
  @allowance.spend(@held.size, now)
  add_or_skip(edit @ready, replace(edit @held, ""), max_size)
}

pub fn Outbox.close(edit self, farewell: Str, now: MonotonicTime) {
  @release(now)
  @answer(farewell)
  @is_closed = true
}

// When there will be something to send, if nothing is added.
pub fn Outbox.next_due(self) -> MonotonicTime? {
  if @ready != "" or @is_closed { return MonotonicTime.distant_past() }
  if @held != "" { @allowance.next_due() } else { none }
}

pub fn Outbox.take_batch(edit self, now: MonotonicTime) -> Batch {
  @release_if_due(now)
  @prompted_size = 0
  Batch { text: replace(edit @ready, ""), is_last: @is_closed }
}

// Whether the client is typing faster than it reads what comes of its lines.
pub fn Outbox.is_typing_ahead(self) -> Bool { @prompted_size > max_prompted_size }
