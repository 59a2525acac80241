// Turns a line that a player typed into a command.
import ./chords { Chord, Note }
import ./computer { Level }

const max_name_size = 16
const default_table = "main"

pub type Command =
  | help
  | tables
  | compare(before: Chord, after: Chord)
  | join(name: Text, room: Text)
  | bot(Level)
  | dismiss(name: Text)
  | start
  | play(Chord)
  | pass
  | look
  | timeout
  | leave
  | quit

pub type BadCommand =
  | unknown
  | not_a_note
  | not_a_chord
  | not_a_comparison
  | not_a_name
  | not_a_level

pub BadCommand is Shown {
  fn text(self) -> Text {
    match self {
      :unknown => "That isn't a command. Type help to see them."
      :not_a_note => "The notes are C C# D D# E F F# G G# A A# B. Flats and 0 to 11 work too."
      :not_a_chord => "A chord is three or four different notes, such as C E G."
      :not_a_comparison => "Give two chords, as in: compare C E G to C F A"
      :not_a_name => "Type join NAME, or join NAME TABLE. Each is up to {max_name_size} letters (a to z) or digits."
      :not_a_level => "The levels are easy, normal and hard."
    }
  }
}

pub fn parse(line: Str) -> Command fails BadCommand {
  lower = line.lower_ascii()
  words = lower.words().list()
  verb = words.first() else fail BadCommand.unknown
  match (verb, words[1..]) {
    ("help", []) => :help
    ("tables", []) => :tables
    ("compare", rest) => {
      at = rest.find("to") else fail BadCommand.not_a_comparison
      :compare(parse_chord(rest[..at]), parse_chord(rest[at + 1..]))
    }
    ("join", [name]) => :join(parse_name(name), default_table)
    ("join", [name, room]) => :join(parse_name(name), parse_name(room))
    ("join", _) => fail BadCommand.not_a_name
    ("bot", []) => :bot(:easy)
    ("bot", level) => :bot(Level.from_name(level.join(" ")) else fail BadCommand.not_a_level)
    ("dismiss", name) => :dismiss(name.join(" "))
    ("start", []) => :start
    ("play", notes) => :play(parse_chord(notes))
    ("pass", []) => :pass
    ("look", []) => :look
    ("timeout", []) => :timeout
    ("leave", []) => :leave
    ("quit", []) => :quit
    else => {
      if chords.parse_note(verb) is none { fail BadCommand.unknown }
      :play(parse_chord(words))
    }
  }
}

fn parse_chord(words: [Str]) -> Chord fails BadCommand {
  var notes = List<Note>()
  for word in words {
    notes.push(chords.parse_note(word) else fail BadCommand.not_a_note)
  }

  Chord.of(notes) else fail BadCommand.not_a_chord
}

// Other players see a name, so it can't hold anything that would pass for the server's own words.
fn parse_name(word: Str) -> Text fails BadCommand {
  is_plain = word.bytes.all(byte => byte.is_letter() or byte.is_digit())
  if word.size > max_name_size or not is_plain { fail BadCommand.not_a_name }
  word
}
