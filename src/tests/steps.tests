// Drives a hall one step at a time, with no network. It can choose the steps at random, so that six
// clients act at two tables for many games on end, with and without computer players.
import shared_state { Tx }
import tasks
import ../chords { Chord, Note }
import ../commands { Command }
import ../computer { Level }
import ../hall { ClientId, Hall, clients_in, empty_hall, has_client, room_name_of, rooms_in }
import ../helpers
import ../room { game_in }

pub type Step = command(ClientId, Command) | reconnect(ClientId) | wait | tick

pub fn full_hall() -> Hall {
  var hall = empty_hall()
  for _ in 0..6 { _ = hall.connect() }
  hall
}

pub fn pick<T: Copy>(choices: [T]) -> T { choices[Random.below(choices.size)] }

pub fn chord_from(notes: [Note]) -> Chord? {
  Chord.of(List.filled_by(3 + Random.below(2), _ => pick(notes)))
}

// Mostly, whoever has the turn moves. If they aren't `skilled`, they tend to empty the stock.
pub fn choose_step(hall: Hall, is_skilled: Bool, moves_in_ten: Int = 7) -> Step {
  client = pick(clients_in(hall))
  if room_name_of(hall, client) is some(name)
      and game_in(rooms_in(hall).at(name)) is some(running)
      and Random.below(10) < moves_in_ten {
    mover = rooms_in(hall).at(name).members[running.turn].id
    hand = running.seats[running.turn].hand
    choice = if is_skilled { helpers.rising_chord(running.top, hand) } else { chord_from(hand) }
    return :command(mover, if choice is some(chord) { :play(chord) } else { :pass })
  }

  chord = chord_from(helpers.every_note) else helpers.chord("C F A")
  match Random.below(40) {
    0 => :wait
    1 => :reconnect(client)
    2 => :command(client, :leave)
    3 => :command(client, pick([Command.help, :compare(chord, chord)]))
    4..=15 => :command(client, :join(pick<Text>(["a", "b", "c", "d"]), pick<Text>(["x", "y"])))
    else => :command(client, pick([Command.tables, :start, :play(chord), :pass, :look, :timeout]))
  }
}

// Now and then a computer player comes or goes, and a little time passes far more often.
pub fn choose_mixed_step(hall: Hall, is_skilled: Bool) -> Step {
  client = pick(clients_in(hall))
  match Random.below(40) {
    0 => :command(client, :bot(pick(Level.all)))
    1 => :command(client, :dismiss(pick<Text>(["a", "easy-1", "normal-1", "hard-1", "hard-2"])))
    2..=12 => :tick
    else => match choose_step(hall, is_skilled) {
      :command(mover, _) if not has_client(hall, mover) => :tick
      step => step
    }
  }
}

// Takes a step as talk.stet or pacer.stet would, and leaves what each client is told in its outbox.
pub fn apply(edit hall: Hall, step: Step) {
  var tx = Tx.for_test()
  match step {
    :command(client, command) => {
      before = copy hall
      hall.run(edit tx, client, command) catch refusal {
        hall = before
        hall.answer(client, "{refusal}\n")
      }
    }
    :reconnect(client) => {
      hall.disconnect(edit tx, client)
      _ = hall.connect()
    }
    :wait => _ = tasks.sleep(3m)
    :tick => {
      _ = tasks.sleep(450ms)
      while hall.take_alarm() is some(room_name) { hall.move_computer(edit tx, room_name) }
    }
  }
}

pub fn take_text(edit hall: Hall, client: ClientId) -> Text {
  var tx = Tx.for_test()
  hall.take_outbox(edit tx, client).text
}

// Takes a step, and returns what each client is sent.
pub fn take_step(edit hall: Hall, step: Step) -> Map<ClientId, Text> {
  apply(edit hall, step)
  var sent = Map<ClientId, Text>()
  for client in clients_in(hall) { sent[client] = take_text(edit hall, client) }
  sent
}

pub fn has_turn(hall: Hall, client: ClientId) -> Bool {
  room_name_of(hall, client) is some(name)
    and game_in(rooms_in(hall).at(name)) is some(running)
    and rooms_in(hall).at(name).members[running.turn].id == client
}
