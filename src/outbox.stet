// What one client has yet to be sent.
//
// Text that has been written can't be taken back, and a client's system will buffer minutes of
// reading. So the news that others can make at will is held back here, where it can still be
// skipped, and let out more slowly than a slow client reads.
import ./allowance { Allowance }

pub const max_size = 32 << 10   // A client that falls further behind skips ahead.
const max_asked_size = 8 << 10  // This leaves room for news, so that answers aren't skipped.
const max_held_size = 400       // This keeps the wait for the latest news to about a second.
const max_break_size = 2000     // That's enough for five players to leave, and five to join.
const skipped = "You fell behind, and missed some news. Type look to see the table.\n"

// A change at the client's table. If it isn't a move, it's *seating*: coming, going or dealing.
pub data News {
  is_move: Bool,
  is_own: Bool,      // whether this client made the change
  is_game_on: Bool,  // after the change
}

// If `is_last` is set, the connection ends after this text.
pub data Batch { text: Text, is_last: Bool = false }

pub type Outbox {
  pub readonly text: Text = "",  // ready to be sent
  pub readonly is_closed: Bool = false,
  asked_size: Int = 0,  // how much the client has asked for since the last batch
  held: Text = "",      // others' seating, which waits for the allowance
  allowance: Allowance = Allowance(),

  // From a game's last move to the next deal, this is how much more seating is free.
  break_size: Int? = none,
}

pub fn Outbox.new(text: Str) -> Outbox { Outbox { text } }

// An answer overtakes held news, or a client that often looks would let a flood through.
pub fn Outbox.answer(edit self, text: Str) {
  if @is_closed { return }
  @asked_size += text.size
  add_or_skip(edit @text, text, max_size)
}

pub fn Outbox.add_news(edit self, text: Str, news: News, now: MonotonicTime) {
  // The latest news is never skipped, and nothing older is left to come after it.
  claim if not @is_closed {
    (if @held == "" { @text } else { @held }).ends_with(text)
  }

  // A move is ready to send at once, and so is what the client did itself.
  claim if not @is_closed and (news.is_move or news.is_own) { @held == "" }
  claim @is_closed == old @is_closed

  if @is_closed { return }
  @release_if_due(now)
  if news.is_move { @add_move(text, news, now) } else { @add_seating(text, news, now) }
}

// Moves are never held. They can't make a flood, since they stop at the reader's own turn.
fn Outbox.add_move(edit self, text: Str, news: News, now: MonotonicTime) {
  // If they've moved without waiting to hear of their turn, telling them now would invite another.
  if news.is_own and @held != "" { @held = skipped }
  @release(now)
  add_or_skip(edit @text, text, max_size)
  @allowance.pause_for(text.size, now)
  @break_size = if news.is_game_on { none } else { max_break_size }
}

fn Outbox.add_seating(edit self, text: Str, news: News, now: MonotonicTime) {
  // The deal after a game that was played out is always free, so that fast players never wait.
  is_free = @break_size is some(left) and (news.is_game_on or text.size <= left)
  @break_size = if news.is_game_on { none } else { @break_size.map(left => left - text.size) }
  if news.is_own {
    @asked_size += @held.size
    @release(now)
    @answer(text)
  } else if is_free {
    @release(now)
    add_or_skip(edit @text, text, max_size)
  } else {
    add_or_skip(edit @held, text, max_held_size)
    @release_if_due(now)
  }
}

// Others decide how much news there is, so a backlog costs a client old news, and never its seat.
// The latest message is always kept, and in a game that's the one that says whose turn it is.
fn add_or_skip(edit backlog: Text, text: Str, limit: Int) {
  if backlog != "" and backlog.size + text.size > limit { backlog = skipped }
  backlog.add(text)
}

fn Outbox.release_if_due(edit self, now: MonotonicTime) {
  if now >= @allowance.next_due() { @release(now) }
}

fn Outbox.release(edit self, now: MonotonicTime) {
  if @held == "" { return }
  @allowance.spend(@held.size, now)
  add_or_skip(edit @text, replace(edit @held, ""), max_size)
}

pub fn Outbox.close(edit self, farewell: Str, now: MonotonicTime) {
  @release(now)
  @answer(farewell)
  @is_closed = true
}

// When there will be something to send, if nothing is added.
pub fn Outbox.next_due(self) -> MonotonicTime? {
  if @text != "" or @is_closed { return MonotonicTime.distant_past() }
  if @held != "" { @allowance.next_due() } else { none }
}

pub fn Outbox.take_batch(edit self, now: MonotonicTime) -> Batch {
  @release_if_due(now)
  @asked_size = 0
  Batch { text: replace(edit @text, ""), is_last: @is_closed }
}

// Whether the client is typing faster than it reads the answers.
pub fn Outbox.has_asked_too_much(self) -> Bool { @asked_size > max_asked_size }
