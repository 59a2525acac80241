// The state that all connections share: the tables, and what each client has yet to be sent.
// A change runs on a draft, so one that's refused or that panics leaves everything as it was.
import shared_state { PriorityQueue, SharedState, Table, Tx, Visitor }
import tasks
import ./commands { Command }
import ./computer
import ./directory { Directory }
import ./ear
import ./game
import ./outbox { Batch, Event, Outbox }
import ./room { Message, PlayerId, Refusal, Room }
import ./shuffler { Shuffler }
import ./wording

const max_listed = 20
const outbox_changed = tasks.Notify.new()
pub const alarm_set = tasks.Notify.new()

// A client is a connection. Its id is also its id as a player, at any table where it sits.
pub type ClientId = PlayerId

data Client { outbox: Outbox, room: Text? = none }

pub shared port Shared = SharedState<Hall>

// A room exists for as long as a person sits in it.
pub type Hall {
  clients: Table<ClientId, Client> = Table(),
  rooms: Table<Text, Room> = Table(),
  waiting: Directory = Directory(),                                // the rooms that have no game on
  alarms: PriorityQueue<(MonotonicTime, Text)> = PriorityQueue(),  // when to wake which room
  last_id: PlayerId = 0,
}

fn Hall.visit_tables(edit self, edit visitor: Visitor) {
  @clients.visit(edit visitor)
  @rooms.visit(edit visitor)
  @alarms.visit(edit visitor)
}

pub fn new() -> SharedState<Hall> { shared_state.new(Hall {}, Hall.visit_tables) }

pub fn outbox_signal(client: ClientId) -> tasks.Notify { outbox_changed.derive(client) }

pub fn Hall.connect(edit self) -> ClientId {
  client = @new_id()
  @clients.put(client, Client { outbox: Outbox(wording.welcome) })
  client
}

fn Hall.new_id(edit self) -> PlayerId {
  @last_id += 1
  @last_id
}

pub fn Hall.disconnect(edit self, edit tx: Tx, client: ClientId) {
  @give_up_seat(edit tx, client)
  @clients.remove(client)
}

pub fn Hall.give_up_seat(edit self, edit tx: Tx, client: ClientId) {
  if @clients.at(client).room is some(name) { @unseat(edit tx, client, name, by: client) }
}

pub fn Hall.outbox(self, client: ClientId) -> read Outbox { @clients.at(client).outbox }

pub fn Hall.take_outbox(edit self, edit tx: Tx, client: ClientId) -> Batch {
  tx.wake_all(outbox_signal(client))
  @clients.at_to_edit(client).outbox.take_batch(Clock.monotonic())
}

pub fn Hall.close_outbox(edit self, edit tx: Tx, client: ClientId, farewell: Str = "") {
  @clients.at_to_edit(client).outbox.close(farewell, Clock.monotonic())
  tx.wake_all(outbox_signal(client))
}

// This wakes nobody, since a client's connection picks when to send the answers to its lines.
pub fn Hall.answer(edit self, client: ClientId, text: Str) {
  @clients.at_to_edit(client).outbox.answer(text)
}

fn Hall.tell(edit self, edit tx: Tx, client: ClientId, text: Str, event: Event, by: PlayerId) {
  is_own = client == by
  @clients.at_to_edit(client).outbox.add_news(text, event, is_own, Clock.monotonic())
  if not is_own { tx.wake_all(outbox_signal(client)) }
}

pub fn Hall.run(edit self, edit tx: Tx, client: ClientId, command: Command) {
  // A connection looks and moves only as itself, and unseats another only by calling time on them,
  // or by dismissing a computer player.
  claim before Room.look(_, viewer) { viewer == client }
  claim before Room.play(_, mover, _, _) { mover == client }
  claim before Room.pass(_, mover, _) { mover == client }
  claim before Room.leave(_, leaver, _) {
    leaver == client
      or (last Room.call_time returned called and called.0 == leaver)
      or (last Room.choose_to_dismiss returned dismissed and dismissed == leaver)
  }

  now = Clock.monotonic()
  match command {
    :help => @answer(client, wording.help)
    :tables => @answer(client, @listing())
    :compare(before, after) => {
      if @is_playing(client) { fail Refusal.no_peeking }
      @answer(client, wording.comparison(before, after, ear.hear(before, after)))
    }
    :join(name, room_name) => @seat(edit tx, client, name, room_name)
    :bot(level) => {
      id = @new_id()

      // allow(slow-guard): add_computer checks that the id is new to a table of six at most.
      @act(edit tx, client, :seat_change, (edit room) => room.add_computer(id, level))
    }
    :dismiss(name) => {
      room_name = @room_of(client)
      @unseat(edit tx, @rooms.at(room_name).choose_to_dismiss(name), room_name, by: client)
    }
    :start =>
      @act(edit tx, client, :deal, (edit room) => room.start(game.shuffled_deck(), Shuffler(), now))
    :play(chord) => @act(edit tx, client, :move, (edit room) => room.play(client, chord, now))
    :pass => @act(edit tx, client, :move, (edit room) => room.pass(client, now))
    :look => @answer(client, @rooms.at(@room_of(client)).look(client))
    :timeout => {
      room_name = @room_of(client)
      (slow, messages) = @rooms.at(room_name).call_time(client, now)
      @follow_up(edit tx, room_name, messages, :seat_change, by: client)
      @unseat(edit tx, slow, room_name, by: client)
    }
    :leave => @unseat(edit tx, client, @room_of(client), by: client)
    :quit => @close_outbox(edit tx, client, wording.goodbye)
  }
}

pub fn Hall.next_alarm(self) -> MonotonicTime? { @alarms.first()?.0 }

// Returns the name of a room whose alarm has gone off.
pub fn Hall.take_alarm(edit self) -> Text? {
  if (try @next_alarm()) > Clock.monotonic() { return none }
  @alarms.pop()?.1
}

// Makes a computer player's move, if one is due in this room. It's the room that says so, since an
// alarm may be a second one for the same turn, or be left from a closed room of the same name.
pub fn Hall.move_computer(edit self, edit tx: Tx, room_name: Text) {
  // It chooses from what its turn shows it, and makes that move as itself, once it's due.
  claim before computer.choose(level, top, hand) {
    last Room.computer_turn returned some(turn)
      and level == turn.level
      and top == turn.top
      and hand == turn.hand
  }

  claim before Room.play(_, mover, chord, at) {
    (last Room.computer_turn returned some(turn) and mover == turn.id and at >= turn.due)
      and (last computer.choose returned some(chosen) and chord == chosen)
  }

  claim before Room.pass(_, mover, at) {
    (last Room.computer_turn returned some(turn) and mover == turn.id and at >= turn.due)
      and last computer.choose returned none
  }

  claim Room.play.calls.size + Room.pass.calls.size <= 1

  now = Clock.monotonic()
  turn = @rooms.get(room_name)?.computer_turn() else return
  if now < turn.due { return }

  edit room = @rooms.at_to_edit(room_name)
  messages = match computer.choose(turn.level, turn.top, turn.hand) {
    some(chord) => room.play(turn.id, chord, now)
    none => room.pass(turn.id, now)
  } catch _ {
    panic("a computer player's move was refused")
  }

  @follow_up(edit tx, room_name, messages, :move, by: turn.id)
}

// Every person at a table is a client. A computer player isn't, since it has no connection, and so
// only its room keeps a record of it.
fn Hall.is_client(self, player: PlayerId) -> Bool { @clients.has(player) }

fn Hall.room_of(self, client: ClientId) -> Text {
  @clients.at(client).room else fail Refusal.not_seated
}

pub fn Hall.is_playing(self, client: ClientId) -> Bool {
  @clients.at(client).room is some(name) and @rooms.at(name).is_playing()
}

// Changes the client's room, and sends the messages that come of it.
fn Hall.act<E>(
  edit self,
  edit tx: Tx,
  client: ClientId,
  event: Event,
  make_change: fn(edit Room) -> List<Message> fails E,
) {
  name = @room_of(client)
  messages = make_change(edit @rooms.at_to_edit(name))
  @follow_up(edit tx, name, messages, event, by: client)
}

fn Hall.seat(edit self, edit tx: Tx, client: ClientId, name: Str, room_name: Str) {
  if @clients.at(client).room is not none { fail Refusal.already_seated }
  @clients.at_to_edit(client).room = room_name

  // allow(slow-guard): join checks that the client is new to a table of six at most.
  messages = @rooms.get_or_insert(room_name, Room(room_name)).join(client, name)
  @follow_up(edit tx, room_name, messages, :seat_change, by: client)
}

fn Hall.unseat(edit self, edit tx: Tx, player: PlayerId, room_name: Text, by: ClientId) {
  if @is_client(player) { @clients.at_to_edit(player).room = none }
  messages = @rooms.at_to_edit(room_name).leave(player, Clock.monotonic())
  @follow_up(edit tx, room_name, messages, :seat_change, by)
}

// Every event in a room ends here, so that none can leave a computer player's turn without an
// alarm, or the list of waiting rooms out of date. `by` is whoever brought it about.
fn Hall.follow_up(
  edit self,
  edit tx: Tx,
  room_name: Str,
  messages: [Message],
  event: Event,
  by: PlayerId,
) {
  if not @rooms.at(room_name).has_people() {
    @rooms.remove(room_name)
  } else if @rooms.at(room_name).computer_turn() is some(turn) {
    @alarms.push((turn.due, room_name))
    tx.wake_all(alarm_set)
  }

  is_game_on = @rooms.get(room_name)?.is_playing() else false
  @waiting.set(room_name, is_listed: @rooms.has(room_name) and not is_game_on)
  has_move_ended_game = event == :move and not is_game_on
  @deliver(edit tx, messages, if has_move_ended_game { :last_move } else { event }, by)
}

fn Hall.deliver(edit self, edit tx: Tx, messages: [Message], event: Event, by: PlayerId) {
  claim before Hall.tell(_, _, to, text, _, _) {
    messages.any(message => message.to == to and message.text == text)
  }

  claim Hall.answer never called

  for message in messages {
    // What's meant for a computer player, such as its hand, goes nowhere.
    if not @is_client(message.to) { continue }
    @tell(edit tx, message.to, message.text, event, by)
  }
}

fn Hall.listing(self) -> Text {
  summaries = @waiting.first_names(max_listed).map(name => @rooms.at(name).summary())
  wording.table_list(summaries, unlisted: @waiting.size - summaries.size)
}
