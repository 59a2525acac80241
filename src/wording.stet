// Every sentence that players read, apart from refusals. Each of those is worded beside its type,
// in commands, room or game.
part lemmas/views

import ./chords { Chord, Note, circle }
import ./ear { Hearing, Voice }
import ./game { Game, hand_size, lap, min_players }

pub const welcome: Text = """
  FOREVER UPWARD
  Race to empty your hand, by laying chords that seem to rise forever.
  Type join NAME to sit down, or help for the rules.
  Once you're seated, type bot to add a computer player.

  """

pub const help: Text = """
  The notes go around a circle: C C# D D# E F F# G G# A A# B, and up to C again.
  On your turn, play three or four different notes. The notes on the table are
  paired with yours so that they move as little as possible. Between three notes
  and four, one note splits or two merge.
    rose     every closest pairing goes up overall: you shed your chord
    fell     every one goes down: you keep your cards, and draw two
    hovered  anything else, such as a tie: you keep your cards, and draw one
  Each rise adds its net steps to a shared climb. Bring it to 12 to complete a
  lap, and you play again. If you're left with one or two cards, you draw back up
  to three. The first with no cards wins.
  Commands
    join NAME [TABLE]       sit down at a table, which is made if it's new
    tables                  list the tables that are waiting for players
    bot [LEVEL]             add an easy, normal or hard computer player
    dismiss NAME            remove a computer player
    start                   deal a game to the two to six at your table
    play C F A              play a chord, or just type its notes
    pass                    draw a card instead
    look                    show the table and your hand
    timeout                 unseat a player who has held the turn for 3 minutes
    compare C E G to C F A  practice on any two chords, between games
    leave, quit             leave the table, or the server

  """

pub const skipped = "You fell behind, and missed some news. Type look to see the table.\n"

// A connection's last line.
pub const goodbye = "Goodbye.\n"
pub const server_full = "The server is full. Try again later.\n"
pub const shutting_down = "The server is shutting down.\n"
pub const quiet_too_long = "You've been quiet for too long. Goodbye.\n"
pub const line_too_long = "That line is too long. Goodbye.\n"

pub fn table_summary(name: Str, players: [Text]) -> Text { "Table {name}: {players.join(", ")}.\n" }

pub fn table_list(summaries: [Text], unlisted: Int) -> Text {
  if summaries.is_empty() {
    return "No table is waiting for players. Start one with: join NAME\n"
  }

  lines = summaries.join("")
  if unlisted > 0 { "{lines}And {unlisted} more.\n" } else { lines }
}

pub fn sits_down(player: Str, summary: Str, seated: Size) -> Text {
  hint = if seated >= min_players { "Type start when everyone is here.\n" } else { "" }
  "{player} sits down. {summary}{hint}"
}

pub fn leaves(player: Str) -> Text { "{player} leaves the table.\n" }

pub fn calls_time(caller: Str, slow: Str) -> Text { "{caller} calls time on {slow}.\n" }

pub const dealt: Text = "Everyone is dealt {hand_size} cards.\n"

pub fn plays(player: Str, chord: Chord) -> Text { "{player} plays {chord}.\n" }

pub fn passes(player: Str) -> Text { "{player} passes, and draws a card.\n" }

pub fn you_drew(cards: [Note]) -> Text { "You drew {chords.spell(cards)}.\n" }

fn signed(steps: Int) -> Text {
  if steps > 0 { "+{steps}" } else { "{steps}" }
}

fn pairing_line(pairing: [Voice]) -> Text {
  moves = pairing.sorted_by(voice => (voice.from, voice.steps)).map(voice => {
    "{chords.name(voice.from)}>{chords.name(voice.to)} {signed(voice.steps)}"
  })

  "  {moves.join(", ")}  (moves {ear.travel(pairing)}, net {signed(ear.net(pairing))})\n"
}

// Gives the verdict, and shows the pairing behind it. If the closest pairings differ in their net
// movement, it shows the two that differ most.
pub fn comparison(before: Chord, after: Chord, hearing: Hearing) -> Text {
  verdict = match hearing.verdict() {
    :rose => "rose"
    :fell => "fell"
    :hovered => "hovered"
  }

  text = "From {before} to {after}, the chord {verdict}.\n" + pairing_line(hearing.lowest)
  if ear.net(hearing.lowest) == ear.net(hearing.highest) { return text }
  text + "  or, just as close:\n" + pairing_line(hearing.highest)
}

// What a play did to its player.
pub fn consequence(player: Str, hearing: Hearing, drawn: Size, completes_lap: Bool) -> Text {
  cards = drawn.with_noun("card", "cards")
  if hearing.verdict() != :rose { return "{player} takes it back, and draws {cards}.\n" }
  refill = if drawn > 0 { "{player} has too few for a chord, and draws {cards}.\n" } else { "" }
  if completes_lap { "*** {player} completes a full lap! ***\n{refill}" } else { refill }
}

// It tells of the player's hand, so it's for them alone.
pub fn could_have_played(player: Str, rise: Chord?) -> Text {
  chord = rise else return "{player} held no chord that rises.\n"
  "{player} could have played {chord}.\n"
}

// What anyone at the table may know.
pub fn status(game: Game) -> Text {
  "\n{game.mover()} to rise from {game.top}.\n{standings(game)}"
}

fn standings(game: Game) -> Text {
  bar = "#".repeat(game.climb) + ".".repeat(lap - game.climb)
  "  Lap [{bar}] {game.climb}/{lap}  Stock {game.stock.size}  Cards: {card_counts(game)}\n"
}

fn card_counts(game: Game) -> Text {
  game.seats.map(seat => "{seat.name} {seat.hand.size}").join(", ")
}

// What one seat sees: the status, and its own hand lined up below the chord on the table.
pub fn view(game: Game, seat: Size) -> Text {
  require seat < game.seats.size
  claim never panics

  heading = if seat == game.turn {
    "\nYour turn. Rise from {game.top}, or pass.\n{standings(game)}"
  } else {
    status(game)
  }

  heading + strip("table", game.top.notes) + strip("hand", game.seats[seat].hand)
}

// Unrolls the circle into a column for each note. A note's further copies go on further rows.
fn strip(label: Str, cards: [Note]) -> Text {
  counts = List.filled_by(circle, note => cards.count(card => card == note))
  var text = ""
  for row in 0..(counts.max() else panic("the circle has notes")) {
    (start, gap) = if row == 0 { (label, ".") } else { ("", "") }
    var line = "  {start.pad_end(7)}"
    for note in 0..circle {
      line.add((if counts[note] > row { chords.name(note) } else { gap }).pad_end(3))
    }

    text.add("{line.trim_end()}\n")
  }

  text
}

pub fn ending(game: Game) -> Text {
  winners = game.winners()
  reason = if game.seats.size == 1 {
    "Everyone else has left."
  } else if game.stock.is_empty() {
    "The stock has run out, so the fewest cards win."
  } else {
    "That was the last card."
  }

  verb = if winners.size == 1 { "wins" } else { "win" }
  "\n{reason} {winners.join(" and ")} {verb}!\n  Cards: {card_counts(game)}\nType start for another game.\n"
}
