import clock { FakeRandom }
import ./chords { Note }
import ./helpers
import ./room { game_in, replace_game }
import ./tests/steps { choose_mixed_step, choose_step, full_hall, take_step }

// These let other modules' tests look inside a hall.
pub fn empty_hall() -> Hall { Hall {} }

pub fn clients_in(hall: Hall) -> List<ClientId> { hall.clients.keys().sorted() }

pub fn has_client(hall: Hall, client: ClientId) -> Bool { hall.clients.has(client) }

pub fn room_name_of(hall: Hall, client: ClientId) -> Text? { hall.clients.get(client)?.room }

pub fn rooms_in(hall: Hall) -> read Table<Text, Room> { hall.rooms }

pub fn listing_of(hall: Hall) -> Text { hall.listing() }

pub fn replace_game_at(edit hall: Hall, room_name: Text, running: game.Game) {
  replace_game(edit hall.rooms.at_to_edit(room_name), running)
}

// The cards in the hand rows of a view.
fn hand_in(view: Str) -> List<Note> {
  rows = view.cut_text("  hand ").1 else panic("no hand is shown")
  helpers.notes_of(rows.replace(".", "")).sorted()
}

fn Hall.expect_seats_in_order(self) {
  for client in @clients.keys() {
    sits_at = @rooms.keys_where((_, room) => room.members.any(member => member.id == client))
    expect sits_at == if @clients.at(client).room is some(name) { [name] } else { [] }
  }

  @rooms.each((_, room) => {
    expect room.members.any(member => @clients.has(member.id))
    expect room.members.all(member => @clients.has(member.id) == (member.computer is none))
    if game_in(room) is some(running) {
      cards = running.stock + running.top.notes + running.seats.flat_map(seat => seat.hand)
      expect cards.sorted().map(note => Int(note)) == List.filled_by(120, i => i / 10)
    }
  })
}

test "each client has its own seat and hand, and hears from its own table alone"
    with Random = FakeRandom {} {
  (is_skilled, is_mixed) = (each(true, false), each(false, true))
  var hall = full_hall(), hands_shown = 0
  for _ in 0..if is_mixed { 6000 } else { 3000 } {
    step = if is_mixed {
      choose_mixed_step(hall, is_skilled)
    } else {
      choose_step(hall, is_skilled)
    }

    before = copy hall
    sent = take_step(edit hall, step)
    hall.expect_seats_in_order()

    actor: ClientId? = match step {
      :command(client, _) | :reconnect(client) => client
      :wait | :tick => none
    }

    for client, text in sent {
      if client == actor { expect text != "" }
      if text == "" or text == wording.welcome { continue }
      if step is :tick {
        turn = before.rooms.at(before.room_of(client)).computer_turn()
        expect turn is not none and not text.contains("You drew")
        expect not text.contains("could have played") and not text.contains("held no chord")
      } else if client != actor {
        room_name = before.room_of(client)
        expect actor is some(id)
          and [before, hall].any(
            state => state.clients.get(id) is some(row) and row.room == room_name
          )
      }

      if text.contains("\n  hand ") {
        room = hall.rooms.at(hall.room_of(client))
        name = room.members.first_where(member => member.id == client)?.name
        seats = game_in(room)?.seats else panic("a game is running")
        expect seats.filter(seat => seat.name == name).map(seat => seat.hand.sorted())
          == [hand_in(text)]
        hands_shown += 1
      }
    }
  }

  expect hands_shown > 500
}
