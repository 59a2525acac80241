// What players read.
import ./chords { Chord }
import ./ear { Hearing, Voice }

fn signed(steps: Int) -> Text {
  if steps > 0 { "+{steps}" } else { "{steps}" }
}

fn pairing_line(pairing: [Voice]) -> Text {
  moves = pairing.sorted_by(voice => (voice.from, voice.steps)).map(voice => {
    "{chords.name(voice.from)}>{chords.name(voice.to)} {signed(voice.steps)}"
  })

  "  {moves.join(", ")}  (moves {ear.travel(pairing)}, net {signed(ear.net(pairing))})\n"
}

// Gives the verdict, and shows the pairing behind it. If the closest pairings differ in their net
// movement, it shows the two that differ most.
pub fn comparison(before: Chord, after: Chord, hearing: Hearing) -> Text {
  verdict = match hearing.verdict() {
    :rose => "rose"
    :fell => "fell"
    :hovered => "hovered"
  }

  text = "From {before} to {after}, the chord {verdict}.\n" + pairing_line(hearing.lowest)
  if ear.net(hearing.lowest) == ear.net(hearing.highest) { return text }
  text + "  or, just as close:\n" + pairing_line(hearing.highest)
}
