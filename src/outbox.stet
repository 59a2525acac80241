// What one client has yet to be sent.
//
// Text that has been written can't be taken back, and a client's system will buffer minutes of
// reading. So the news that others can make at will is held back here, where it can still be
// skipped, and let out more slowly than a slow client reads.

pub const max_size = 32 << 10  // A client that falls further behind skips ahead.
const max_asked_size = 8 << 10  // This leaves room for news, so that answers aren't skipped.
const max_held_size = 400  // This keeps the wait for the latest news to about a second.
const time_per_byte = 2ms  // That's half of what a slow client reads. The rest is for its own play.
const allowance = time_per_byte * 16_000  // This much may go at once, after a quiet spell.
const skipped = "You fell behind, and missed some news. Type look to see the table.\n"

// What a message is about, from its reader's side. Seating is all that changes a table but a move:
// coming, going and dealing. Moves can't make a flood, since they stop at the reader's turn.
pub type Kind = answer | own_seating | others_seating | move

// If `is_last` is set, the connection ends after this text.
pub data Batch { text: Text, is_last: Bool = false }

pub type Outbox {
  pub readonly text: Text = "",  // ready to be sent
  pub readonly is_closed: Bool = false,
  asked_size: Int = 0,  // how much has come of the client's own typing since the last batch
  held: Text = "",      // news of others' seating
  held_until: MonotonicTime = MonotonicTime.distant_past(),
}

pub fn Outbox.new(text: Str) -> Outbox { Outbox { text } }

pub fn Outbox.add(edit self, text: Str, kind: Kind, now: MonotonicTime) {
  if @is_closed { return }
  match kind {
    // An answer overtakes held news, or a client that often looks would let a flood through.
    :answer => {
      @asked_size += text.size
      add_or_skip(edit @text, text, max_size)
    }
    :own_seating => {
      @asked_size += @held.size + text.size
      @release(now)
      add_or_skip(edit @text, text, max_size)
    }
    :others_seating => {
      add_or_skip(edit @held, text, max_held_size)
      if now >= @held_until { @release(now) }
    }
    :move => {
      @release(now)
      add_or_skip(edit @text, text, max_size)

      // Play earns allowance, so that those who play fast never wait for their next deal.
      @held_until -= time_per_byte * text.size / 2
    }
  }
}

// Others decide how much news there is, so a backlog costs a client old news, and never its seat.
// The latest message is always kept, and in a game that's the one that says whose turn it is.
fn add_or_skip(edit backlog: Text, text: Str, limit: Int) {
  if backlog != "" and backlog.size + text.size > limit { backlog = skipped }
  backlog.add(text)
}

// News that's released early isn't counted twice over, so the next never waits for more than the
// time that this takes.
fn Outbox.release(edit self, now: MonotonicTime) {
  if @held == "" { return }
  @held_until = max(now - allowance, min(@held_until, now)) + time_per_byte * @held.size
  add_or_skip(edit @text, replace(edit @held, ""), max_size)
}

pub fn Outbox.close(edit self, now: MonotonicTime) {
  @release(now)
  @is_closed = true
}

// When there will be something to send, if nothing is added.
pub fn Outbox.next_due(self) -> MonotonicTime? {
  if @text != "" or @is_closed { return MonotonicTime.distant_past() }
  if @held != "" { @held_until } else { none }
}

pub fn Outbox.take_batch(edit self, now: MonotonicTime) -> Batch {
  if now >= @held_until { @release(now) }
  @asked_size = 0
  Batch { text: replace(edit @text, ""), is_last: @is_closed }
}

// Whether the client is typing faster than it reads the answers.
pub fn Outbox.has_asked_too_much(self) -> Bool { @asked_size > max_asked_size }
