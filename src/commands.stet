// Turns a line that a player typed into a command.
import ./chords { Chord, Note }

pub type Command = show(Chord) | quit

pub type BadCommand = unknown | not_a_note | not_a_chord

pub BadCommand is Shown {
  fn text(self) -> Text {
    match self {
      :unknown => "That isn't a command."
      :not_a_note => "The notes are C C# D D# E F F# G G# A A# B. Flats and 0 to 11 work too."
      :not_a_chord => "A chord is three or four different notes, such as C E G."
    }
  }
}

pub fn parse(line: Str) -> Command fails BadCommand {
  words = line.words().list()
  verb = words.first() else fail BadCommand.unknown
  match (verb.lower_ascii(), words[1..]) {
    ("chord", notes) => :show(parse_chord(notes))
    ("quit", []) => :quit
    else => fail BadCommand.unknown
  }
}

fn parse_chord(words: [Str]) -> Chord fails BadCommand {
  var notes = List<Note>()
  for word in words {
    notes.push(chords.parse_note(word) else fail BadCommand.not_a_note)
  }

  Chord.of(notes) else fail BadCommand.not_a_chord
}
