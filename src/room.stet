// One of the server's tables: who sits at it, and what each of them is told.
part lemmas/secrecy

import ./chords { Chord, Note }
import ./computer { Level }
import ./ear
import ./game { Game, max_players, min_players }
import ./hindsight { easiest_rise }
import ./shuffler { Shuffler }
import ./wording

const thinking_time = 3m
const computer_pause = 1.2s  // It has to be one to two seconds, and a busy server only adds to it.

// A player is a person or a computer player. No two have the same id.
pub type PlayerId = Int

pub data Computer { level: Level, number: Int }
pub data Member { id: PlayerId, name: Text, computer: Computer? = none }
pub data Message { to: PlayerId, text: Text }

// All that a computer player is shown on its turn, and the time at which it's to move.
pub data ComputerTurn {
  id: PlayerId,
  level: Level,
  top: Chord,
  hand: List<Note>,
  due: MonotonicTime,
}

// A play or a pass.
data Move {
  game: Game,     // as the move leaves it
  news: Text,     // what the table hears
  advice: Text?,  // the line on what would have risen, unless this move did
  drawn: List<Note>,
}

pub type Room {
  name: Text,
  pub readonly members: List<Member> = [],
  running: Game? = none,
  turn_began: MonotonicTime = MonotonicTime.distant_past(),
  has_leader_left: Bool = false,  // whether the player who led this game has left it
}
  // Nobody has two seats, and no two players have the same name.
  claim @members.size <= 6 and are_distinct(@members)
  claim if @running is some(running) { not running.is_over() and are_seated(@members, running) }

spec fn are_distinct(members: [Member]) -> Bool {
  every i in 0..members.size {
    every j in 0..i {
      members[i].id != members[j].id and members[i].name != members[j].name
    }
  }
}

// The game's seats are the members', in the same order.
spec fn are_seated(members: [Member], running: Game) -> Bool {
  running.seats.size == members.size
    and every at in 0..members.size { running.seats[at].name == members[at].name }
}

spec fn Room.is_turn_of(self, player: PlayerId) -> Bool {
  @running is some(running) and @members[running.turn].id == player
}

// If the game has gone on from `was`, everyone but this player holds the cards that they did.
spec fn Room.keeps_other_hands(self, was: Room, player: PlayerId) -> Bool {
  if @running is some(after) {
    was.running is some(before) and every at, member in @members {
      every then, same in was.members {
        if same.id == member.id and member.id != player {
          after.seats[at].hand == before.seats[then].hand
        }
      }
    }
  } else {
    true
  }
}

// This is `was`, once its game has come to `next`.
spec fn Room.carries_on(self, was: Room, next: Game) -> Bool {
  lead_moves = next.is_over() and not was.has_leader_left and was.members.size > 0
  @name == was.name
    and @has_leader_left == was.has_leader_left
    and (if next.is_over() { @running is none } else { @running == next })
    and @members == if lead_moves { was.members[1..] + [was.members[0]] } else { was.members }
}

pub type Refusal =
  | not_seated
  | already_seated
  | name_taken
  | full
  | too_few
  | in_play
  | too_late_to_join
  | not_started
  | no_peeking
  | no_such_computer
  | too_soon(seconds_left: Int)

pub Refusal is Shown {
  fn text(self) -> Text {
    match self {
      :not_seated => "You aren't at a table. Type: join NAME"
      :already_seated => "You're already at a table. Type leave first."
      :name_taken => "Someone at that table has that name."
      :full => "That table is full. Start another with: join NAME TABLE"
      :too_few => "A game needs at least {min_players} players. Wait for another to join, or type bot to add a computer player."
      :in_play => "That table is in the middle of a game."
      :too_late_to_join =>
        "That table is in the middle of a game. Start another with: join NAME TABLE"
      :not_started => "The game hasn't started. Type start when everyone is here."
      :no_peeking => "Not during a game. Trust your ear!"
      :no_such_computer => "No computer player here has that name."
      :too_soon(seconds) => "This turn has {seconds.with_noun("second", "seconds")} to go."
    }
  }
}

pub fn Room.new(name: Str) -> Room { Room { name } }

pub fn Room.is_playing(self) -> Bool { @running is not none }

pub fn Room.has_people(self) -> Bool { @members.any(member => member.computer is none) }

pub fn Room.summary(self) -> Text {
  wording.table_summary(@name, @members.map(member => member.name))
}

pub fn Room.join(edit self, player: PlayerId, name: Str) -> List<Message> {
  require @members.all(member => member.id != player)
  claim succeeds
    == (old @running is none
      and (old @members).size < 6
      and every member in old @members { member.name != name })
  claim if succeeds {
    @members == old @members + [Member { id: player, name }]
  } else {
    self == old self
  }

  if @is_playing() { fail Refusal.too_late_to_join }
  @seat(Member { id: player, name })
}

pub fn Room.add_computer(edit self, id: PlayerId, level: Level) -> List<Message> {
  require @members.all(member => member.id != id)
  claim if succeeds {
    old @running is none
      and @members.last() is some(added)
      and @members == old @members + [added]
      and added.id == id
      and added.computer?.level == level
  } else {
    self == old self
  }

  if @is_playing() { fail Refusal.in_play }
  number = free_number(@members)
  @seat(Member { id, name: "{level.name}-{number}", computer: Computer { level, number } })
}

spec fn has_number(members: [Member], number: Int) -> Bool {
  any member in members {
    member.computer is some(computer) and computer.number == number
  }
}

fn free_number(members: [Member]) -> Int {
  claim result >= 1 and not has_number(members, result)
  claim every lower in 1..result { has_number(members, lower) }

  var number = 1
  while members.any(member => member.computer?.number == number) { number += 1 }

  number
}

fn Room.seat(edit self, newcomer: Member) -> List<Message> {
  proved require every member in @members { member.id != newcomer.id }
  proved require @running is none

  if @members.size >= max_players { fail Refusal.full }
  if @members.any(member => member.name == newcomer.name) { fail Refusal.name_taken }
  @members.push(newcomer)
  announce(@members, wording.sits_down(newcomer.name, @summary(), @members.size))
}

// Returns the computer player who is to lose their seat.
pub fn Room.choose_to_dismiss(self, name: Str) -> PlayerId {
  claim succeeds
    == (@running is none
      and any member in @members { member.name == name and member.computer is not none })

  // No person can be dismissed.
  claim if succeeds {
    every member in @members {
      (member.id == result) == (member.name == name and member.computer is not none)
    }
  }

  if @is_playing() { fail Refusal.in_play }
  named = @members.first_where(member => member.name == name and member.computer is not none)
  named?.id else fail Refusal.no_such_computer
}

pub fn Room.leave(edit self, player: PlayerId, now: MonotonicTime) -> List<Message> {
  // It's this player who loses a seat, and nobody else loses a seat or a card.
  claim @members.size == (old @members).size - 1
  claim every member in old @members { @members.has(member) == (member.id != player) }
  claim @keeps_other_hands(old self, player)
  claim @is_playing() == ((old self).is_playing() and @members.size >= 2)

  // If the turn was theirs, the next player gets the full time. Otherwise the clock runs on.
  claim @turn_began == if (old self).is_turn_of(player) { now } else { old @turn_began }

  at = @seat_of(player)
  var messages = announce(@members, wording.leaves(@members[at].name))
  interrupted = @running.take()
  @members.remove(at)
  var running = interrupted else return messages
  if at == running.turn { @turn_began = now }
  if at == 0 { @has_leader_left = true }
  running.leave(at)
  messages += turn_messages(@members, running)
  @carry_on(running)
  messages
}

pub fn Room.start(
  edit self,
  take deck: List<Note>,
  take shuffler: Shuffler,
  now: MonotonicTime,
) -> List<Message> {
  claim succeeds == (old @running is none and (old @members).size >= 2)
  claim if succeeds { @is_playing() and @members == old @members } else { self == old self }
  claim if succeeds { @turn_began == now }

  if @is_playing() { fail Refusal.in_play }
  if @members.size < min_players { fail Refusal.too_few }
  dealt = Game.deal(@members.map(member => member.name), deck, shuffler)
  @running = dealt
  @has_leader_left = false
  @turn_began = now
  List.filled_by(@members.size, at => Message {
    to: @members[at].id,
    text: wording.dealt + wording.view(dealt, at),
  })
}

pub fn Room.play(edit self, player: PlayerId, chord: Chord, now: MonotonicTime) -> List<Message> {
  // Only the player whose turn it is can play, and only from their own hand.
  claim succeeds
    == ((old self).is_turn_of(player)
      and old @running is some(was)
      and every note in chord.notes { was.seats[was.turn].hand.has(note) })
  claim if succeeds { @keeps_other_hands(old self, player) } else { self == old self }
  claim if succeeds { @turn_began == now }

  // After a fall or a hover, they're told what would have risen from the hand that they had.
  claim if succeeds
      and old @running is some(was)
      and not ear.rises(was.top, chord)
      and easiest_rise(was.top, was.seats[was.turn].hand) returns rise {
    result.has(Message { to: player, text: wording.could_have_played(was.mover(), rise) })
  }

  // The room adds nothing to the move, which lemmas/secrecy relies on.
  claim if succeeds
      and old @running is some(was)
      and play_move(was, was.mover(), chord) returns move {
    result == move_messages(old @members, player, move) and @carries_on(old self, move.game)
  }

  name = @members[@seat_of(player)].name
  running = @running else fail Refusal.not_started
  @finish_move(player, play_move(running, name, chord), now)
}

fn play_move(before: Game, name: Str, chord: Chord) -> Move {
  var after = copy before
  outcome = after.play(name, chord)
  news = wording.plays(name, chord)
    + wording.comparison(before.top, chord, outcome.hearing)
    + wording.consequence(name, outcome.hearing, outcome.drawn.size, outcome.completes_lap)
  advice = if outcome.hearing.verdict() == :rose { none } else { advise_mover(before) }
  Move { game: after, news, advice, drawn: outcome.drawn }
}

pub fn Room.pass(edit self, player: PlayerId, now: MonotonicTime) -> List<Message> {
  claim succeeds == (old self).is_turn_of(player)
  claim if succeeds { @keeps_other_hands(old self, player) } else { self == old self }
  claim if succeeds { @turn_began == now }

  // They're told what would have risen from the hand that they had.
  claim if succeeds
      and old @running is some(was)
      and easiest_rise(was.top, was.seats[was.turn].hand) returns rise {
    result.has(Message { to: player, text: wording.could_have_played(was.mover(), rise) })
  }

  name = @members[@seat_of(player)].name
  running = @running else fail Refusal.not_started
  @finish_move(player, pass_move(running, name), now)
}

fn pass_move(before: Game, name: Str) -> Move {
  var after = copy before
  drawn = after.pass(name)
  Move { game: after, news: wording.passes(name), advice: advise_mover(before), drawn }
}

// Says what the mover could have played, from the game as it was before they drew.
fn advise_mover(before: Game) -> Text {
  wording.could_have_played(
    before.mover(),
    easiest_rise(before.top, before.seats[before.turn].hand),
  )
}

// Returns none unless it's a computer player's turn.
pub fn Room.computer_turn(self) -> ComputerTurn? {
  claim (result is not none)
    == any member in @members { member.computer is not none and @is_turn_of(member.id) }
  claim if result is some(turn) {
    @is_turn_of(turn.id)
      and @running is some(running)
      and @members[running.turn].computer?.level == turn.level
      and turn.top == running.top
      and turn.hand == running.seats[running.turn].hand
      and @turn_began + 1s <= turn.due <= @turn_began + 2s
  }

  running = try @running
  mover = @members[running.turn]
  ComputerTurn {
    id: mover.id,
    level: try mover.computer?.level,
    top: running.top,
    hand: running.seats[running.turn].hand,
    due: @turn_began + computer_pause,
  }
}

// Returns the player who has kept the table waiting, and the news that they're to lose their seat.
// No clock runs out by itself, so a patient table can take as long as it likes.
pub fn Room.call_time(self, caller: PlayerId, now: MonotonicTime) -> (PlayerId, List<Message>) {
  claim succeeds == (@is_playing() and now - @turn_began >= 3m)
  claim if succeeds { @is_turn_of(result.0) }

  running = @running else fail Refusal.not_started
  left = thinking_time - (now - @turn_began)
  if left > 0s { fail Refusal.too_soon(left.micros().ceil_div(1_000_000)) }
  slow = @members[running.turn]
  (slow.id, announce(@members, wording.calls_time(@members[@seat_of(caller)].name, slow.name)))
}

pub fn Room.look(self, player: PlayerId) -> Text {
  claim if @running is some(running) {
    any at, member in @members { member.id == player and result == wording.view(running, at) }
  }

  running = @running else return @summary()
  wording.view(running, @seat_of(player))
}

fn Room.finish_move(
  edit self,
  mover: PlayerId,
  take move: Move,
  now: MonotonicTime,
) -> List<Message> {
  proved require are_seated(@members, move.game)

  @turn_began = now
  messages = move_messages(@members, mover, move)
  @carry_on(move.game)
  messages
}

// Everyone hears the news, but only the mover sees what would have risen, and which cards were
// drawn.
fn move_messages(members: [Member], mover: PlayerId, move: Move) -> List<Message> {
  var messages = announce(members, move.news)
  if move.advice is some(text) { messages.push(Message { to: mover, text }) }
  if not move.drawn.is_empty() {
    messages.push(Message { to: mover, text: wording.you_drew(move.drawn) })
  }

  messages + turn_messages(members, move.game)
}

// Says whose turn it is, or else how the game ended.
fn turn_messages(members: [Member], running: Game) -> List<Message> {
  if running.is_over() { return announce(members, wording.ending(running)) }
  List.filled_by(members.size, at => {
    text = if at == running.turn { wording.view(running, at) } else { wording.status(running) }
    Message { to: members[at].id, text }
  })
}

// Keeps the game as it now stands, unless it's over.
fn Room.carry_on(edit self, take running: Game) {
  proved require are_seated(@members, running)

  if running.is_over() {
    @running = none

    // The next player along leads the next game. If the leader has left, they're first already.
    if not @has_leader_left { @members.push(@members.remove(0)) }
  } else {
    @running = running
  }
}

fn Room.seat_of(self, player: PlayerId) -> Size {
  @members.find_where(member => member.id == player) else panic("the player sits here")
}

fn announce(members: [Member], text: Str) -> List<Message> {
  members.map(member => Message { to: member.id, text })
}
