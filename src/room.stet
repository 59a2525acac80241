// One of the server's tables: who sits at it, and what each of them is told.
import ./chords { Chord, Note }
import ./game { Game, max_players, min_players }
import ./wording

const thinking_time = 3m

pub type ClientId = Int

pub data Member { client: ClientId, name: Text }
pub data Message { to: ClientId, text: Text }

// While there's a game, it isn't over, and its seats are the members', in the same order.
pub type Room {
  name: Text,
  pub readonly members: List<Member> = [],
  running: Game? = none,
  turn_began: MonotonicTime,
}

pub type Refusal =
  | not_seated
  | already_seated
  | name_taken
  | full
  | too_few
  | in_play
  | not_started
  | no_peeking
  | too_soon(seconds_left: Int)

pub Refusal is Shown {
  fn text(self) -> Text {
    match self {
      :not_seated => "You aren't at a table. Type: join NAME"
      :already_seated => "You're already at a table. Type leave first."
      :name_taken => "Someone at that table has that name."
      :full => "That table is full. Start another with: join NAME TABLE"
      :too_few => "A game needs at least {min_players} players. Wait for another to join."
      :in_play => "That table is in the middle of a game."
      :not_started => "The game hasn't started. Type start when everyone is here."
      :no_peeking => "Not during a game. Trust your ear!"
      :too_soon(seconds) => "This turn has {seconds.with_noun("second", "seconds")} to go."
    }
  }
}

pub fn Room.new(name: Str) -> Room { Room { name, turn_began: Clock.monotonic() } }

pub fn Room.is_playing(self) -> Bool { @running is not none }

pub fn Room.summary(self) -> Text {
  "Table {@name}: {@members.map(member => member.name).join(", ")}.\n"
}

pub fn Room.join(edit self, client: ClientId, name: Str) -> List<Message> {
  if @is_playing() { fail Refusal.in_play }
  if @members.size >= max_players { fail Refusal.full }
  if @members.any(member => member.name == name) { fail Refusal.name_taken }
  @members.push(Member { client, name })
  hint = if @members.size >= min_players { "Type start when everyone is here.\n" } else { "" }
  @announce("{name} sits down. {@summary()}{hint}")
}

pub fn Room.leave(edit self, client: ClientId) -> List<Message> {
  at = @seat_of(client)
  messages = @announce("{@members[at].name} leaves the table.\n")
  @members.remove(at)
  edit running = @running else return messages
  if at == running.turn { @turn_began = Clock.monotonic() }
  running.leave(at)
  messages + @next_turn()
}

pub fn Room.start(edit self, take deck: List<Note>) -> List<Message> {
  if @is_playing() { fail Refusal.in_play }
  if @members.size < min_players { fail Refusal.too_few }
  dealt = Game.deal(@members.map(member => member.name), deck)
  @running = dealt
  @turn_began = Clock.monotonic()
  opening = "Everyone is dealt {game.hand_size} cards.\n"
  List.filled_by(@members.size, at => Message {
    to: @members[at].client,
    text: opening + wording.view(dealt, at),
  })
}

pub fn Room.play(edit self, client: ClientId, chord: Chord) -> List<Message> {
  name = @members[@seat_of(client)].name
  edit running = @running else fail Refusal.not_started
  before = running.top
  outcome = running.play(name, chord)
  news = "{name} plays {chord}.\n"
    + wording.comparison(before, chord, outcome.hearing)
    + wording.consequence(name, outcome.hearing, outcome.drawn.size, outcome.completes_lap)
  @finish_move(client, news, outcome.drawn)
}

pub fn Room.pass(edit self, client: ClientId) -> List<Message> {
  name = @members[@seat_of(client)].name
  edit running = @running else fail Refusal.not_started
  drawn = running.pass(name)
  @finish_move(client, "{name} passes, and draws a card.\n", drawn)
}

// Returns the player who has kept the table waiting, and the news that they're to lose their seat.
// No clock runs out by itself, so a patient table can take as long as it likes.
pub fn Room.call_time(self, caller: ClientId) -> (ClientId, List<Message>) {
  running = @running else fail Refusal.not_started
  left = thinking_time - (Clock.monotonic() - @turn_began)
  if left.ms() > 0 { fail Refusal.too_soon(left.ms().ceil_div(1000)) }
  slow = @members[running.turn]
  (slow.client, @announce("{@members[@seat_of(caller)].name} calls time on {slow.name}.\n"))
}

pub fn Room.look(self, client: ClientId) -> Text {
  running = @running else return @summary()
  wording.view(running, @seat_of(client))
}

// Everyone hears the news, but only the mover sees which cards were drawn.
fn Room.finish_move(edit self, mover: ClientId, news: Str, drawn: [Note]) -> List<Message> {
  @turn_began = Clock.monotonic()
  var messages = @announce(news)
  if not drawn.is_empty() {
    messages.push(Message { to: mover, text: "You drew {chords.spell(drawn)}.\n" })
  }

  messages + @next_turn()
}

// Says whose turn it is, or else ends the game.
fn Room.next_turn(edit self) -> List<Message> {
  running = @running else panic("a game is running")
  if running.is_over() {
    @running = none
    @members.push(@members.remove(0))  // Someone else leads the next game.
    return @announce(wording.ending(running))
  }

  List.filled_by(@members.size, at => {
    text = if at == running.turn { wording.view(running, at) } else { wording.status(running) }
    Message { to: @members[at].client, text }
  })
}

fn Room.seat_of(self, client: ClientId) -> Size {
  @members.find_where(member => member.client == client) else panic("the client sits here")
}

fn Room.announce(self, text: Str) -> List<Message> {
  @members.map(member => Message { to: member.client, text })
}
