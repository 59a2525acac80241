// What one client has yet to be sent.

pub const max_size = 32 << 10   // A client that falls further behind skips ahead.
const max_asked_size = 8 << 10  // This leaves room for news, so that answers aren't skipped.
const skipped = "You fell behind, and missed some news. Type look to see the table.\n"

// What a message is about, from its reader's side. Seating is all that changes a table but a move:
// coming, going and dealing.
pub type Kind = answer | own_seating | others_seating | move

// If `is_last` is set, the connection ends after this text.
pub data Batch { text: Text, is_last: Bool = false }

pub type Outbox {
  pub readonly text: Text = "",
  pub readonly is_closed: Bool = false,
  asked_size: Int = 0,  // how much of the text came of the client's own typing
}

pub fn Outbox.new(text: Str) -> Outbox { Outbox { text } }

// Others decide how much news there is, so a backlog costs a client old news, and never its seat.
pub fn Outbox.add(edit self, text: Str, kind: Kind) {
  if @is_closed { return }
  if @text.size + text.size > max_size { @text = skipped }
  @text.add(text)
  if kind is :answer | :own_seating { @asked_size += text.size }
}

pub fn Outbox.close(edit self) { @is_closed = true }

pub fn Outbox.has_batch(self) -> Bool { @text != "" or @is_closed }

pub fn Outbox.take_batch(edit self) -> Batch {
  @asked_size = 0
  Batch { text: replace(edit @text, ""), is_last: @is_closed }
}

// Whether the client is typing faster than it reads the answers. News from others never counts.
pub fn Outbox.has_asked_too_much(self) -> Bool { @asked_size > max_asked_size }
