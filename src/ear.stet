// Hears whether a chord rose, fell or hovered, by pairing the old notes with the new.
import ./chords { Chord, Note, circle }

// No note is more than half the circle from another.
pub type Steps = Int where -6 <= it <= 6

// An old note's move to a new one. Its steps are negative if it moves down.
pub data Voice { from: Note, to: Note, steps: Steps }

// A pairing has a voice for each note of the larger chord, and uses every note of both.
pub type Pairing = List<Voice>

// How far the voices move in all, whichever way each goes.
pub fn travel(pairing: [Voice]) -> Int { pairing.sum(voice => voice.steps.abs()) }

// How far the voices move upward overall.
pub fn net(pairing: [Voice]) -> Int { pairing.sum(voice => voice.steps) }

pub type Verdict = rose | fell | hovered

// Of the closest pairings, these are the two with the lowest and the highest net movement.
pub type Hearing { pub readonly lowest: Pairing, pub readonly highest: Pairing }

pub fn Hearing.verdict(self) -> Verdict {
  if net(@lowest) > 0 { :rose } else if net(@highest) < 0 { :fell } else { :hovered }
}

pub fn hear(before: Chord, after: Chord) -> Hearing {
  candidates = pairings(before, after)
  nearest = candidates.min_by(pairing => travel(pairing)) else panic("any two chords can be paired")
  closest = candidates.filter(pairing => travel(pairing) == travel(nearest))
  Hearing {
    lowest: closest.min_by(pairing => net(pairing)) else panic("the nearest is among them"),
    highest: closest.max_by(pairing => net(pairing)) else panic("the nearest is among them"),
  }
}

// Tries each way to give a partner to each note of the larger chord, which is a few hundred.
fn pairings(before: Chord, after: Chord) -> List<Pairing> {
  choices = if before.notes.size >= after.notes.size {
    before.notes.map(from => after.notes.flat_map(to => voices(from, to)))
  } else {
    after.notes.map(to => before.notes.flat_map(from => voices(from, to)))
  }

  combinations(choices).filter(pairing => uses_every_note(pairing, before, after))
}

// The shortest ways from one note to another. There are two if it's straight across the circle.
fn voices(from: Note, to: Note) -> List<Voice> {
  up = (to - from).floor_mod(circle)
  var ways = List<Voice>()
  if up <= 6 { ways.push(Voice { from, to, steps: up }) }
  if up >= 6 { ways.push(Voice { from, to, steps: up - circle }) }
  ways
}

// Every list that takes one voice from each of the choices, in order.
fn combinations(choices: [List<Voice>]) -> List<Pairing> {
  last = choices.last() else return [[]]
  combinations(choices[..choices.size - 1]).flat_map(start => last.map(voice => start + [voice]))
}

fn uses_every_note(pairing: [Voice], before: Chord, after: Chord) -> Bool {
  before.notes.all(note => pairing.any(voice => voice.from == note))
    and after.notes.all(note => pairing.any(voice => voice.to == note))
}
