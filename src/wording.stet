// What players read.
import ./chords { Chord }
import ./ear { Hearing, Voice }

pub const welcome: Text = """
  FOREVER UPWARD
  Race to empty your hand, by laying chords that seem to rise forever.
  Type join NAME to sit down, or help for the rules.

  """

pub const help: Text = """
  Commands
    join NAME [TABLE]       sit down at a table, which is made if it's new
    tables                  list the tables that are waiting for players
    compare C E G to C F A  see how any two chords are heard
    leave, quit             leave the table, or the server

  """

fn signed(steps: Int) -> Text {
  if steps > 0 { "+{steps}" } else { "{steps}" }
}

fn pairing_line(pairing: [Voice]) -> Text {
  moves = pairing.sorted_by(voice => (voice.from, voice.steps)).map(voice => {
    "{chords.name(voice.from)}>{chords.name(voice.to)} {signed(voice.steps)}"
  })

  "  {moves.join(", ")}  (moves {ear.travel(pairing)}, net {signed(ear.net(pairing))})\n"
}

// Gives the verdict, and shows the pairing behind it. If the closest pairings differ in their net
// movement, it shows the two that differ most.
pub fn comparison(before: Chord, after: Chord, hearing: Hearing) -> Text {
  verdict = match hearing.verdict() {
    :rose => "rose"
    :fell => "fell"
    :hovered => "hovered"
  }

  text = "From {before} to {after}, the chord {verdict}.\n" + pairing_line(hearing.lowest)
  if ear.net(hearing.lowest) == ear.net(hearing.highest) { return text }
  text + "  or, just as close:\n" + pairing_line(hearing.highest)
}
