// Turns a line that a player typed into a command.
import ./chords { Chord, Note }

pub type Command = compare(before: Chord, after: Chord) | quit

pub type BadCommand = unknown | not_a_note | not_a_chord | not_a_comparison

pub BadCommand is Shown {
  fn text(self) -> Text {
    match self {
      :unknown => "That isn't a command."
      :not_a_note => "The notes are C C# D D# E F F# G G# A A# B. Flats and 0 to 11 work too."
      :not_a_chord => "A chord is three or four different notes, such as C E G."
      :not_a_comparison => "Give two chords, as in: compare C E G to C F A"
    }
  }
}

pub fn parse(line: Str) -> Command fails BadCommand {
  lower = line.lower_ascii()
  words = lower.words().list()
  verb = words.first() else fail BadCommand.unknown
  match (verb, words[1..]) {
    ("compare", rest) => {
      at = rest.find("to") else fail BadCommand.not_a_comparison
      :compare(parse_chord(rest[..at]), parse_chord(rest[at + 1..]))
    }
    ("quit", []) => :quit
    else => fail BadCommand.unknown
  }
}

fn parse_chord(words: [Str]) -> Chord fails BadCommand {
  var notes = List<Note>()
  for word in words {
    notes.push(chords.parse_note(word) else fail BadCommand.not_a_note)
  }

  Chord.of(notes) else fail BadCommand.not_a_chord
}
