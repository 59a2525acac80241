// Hears whether a chord rose, fell or hovered, by pairing the old notes with the new.
part lemmas/pairings, lemmas/floor, lemmas/laws

import ./chords { Chord, Note, circle }

// No note is more than half the circle from another.
pub type Steps = Int where -6 <= it <= 6

// An old note's move to a new one. Its steps are negative if it moves down.
pub data Voice { from: Note, to: Note, steps: Steps }

// A pairing has a voice for each note of the larger chord, and uses every note of both.
pub type Pairing = List<Voice>

// How far the voices move in all, whichever way each goes.
pub fn travel(pairing: [Voice]) -> Int {
  claim result == total_movement(pairing)

  pairing.sum(voice => voice.steps.abs())
}

// How far the voices move upward overall.
pub fn net(pairing: [Voice]) -> Int {
  claim result == upward_movement(pairing)

  pairing.sum(voice => voice.steps)
}

pub type Verdict = rose | fell | hovered

// Of the closest pairings, these are the two with the lowest and the highest net movement.
pub type Hearing { pub readonly lowest: Pairing, pub readonly highest: Pairing }

pub fn Hearing.verdict(self) -> Verdict {
  if net(@lowest) > 0 { :rose } else if net(@highest) < 0 { :fell } else { :hovered }
}

pub fn hear(before: Chord, after: Chord) -> Hearing {
  claim has_extremes(result, before, after)
  claim (result.verdict() == :rose) == rises(before, after)
  claim (result.verdict() == :fell) == falls(before, after)

  candidates = pairings(before, after)
  nearest = candidates.min_by(pairing => travel(pairing)) else panic("any two chords can be paired")
  closest = candidates.filter(pairing => travel(pairing) == travel(nearest))
  Hearing {
    lowest: closest.min_by(pairing => net(pairing)) else panic("the nearest is among them"),
    highest: closest.max_by(pairing => net(pairing)) else panic("the nearest is among them"),
  }
}

// No pairing moves less than this, since each note of either chord has to go at least as far as the
// other's nearest note. It's far quicker to work out than a hearing.
pub fn travel_floor(before: Chord, after: Chord) -> Int {
  claim every pairing: Pairing {
    if is_pairing(pairing, before, after) { result <= total_movement(pairing) }
  } by {
    every_note_moves(pairing, before, after)
  }

  max(
    before.notes.sum(note => distance_to(after, note)),
    after.notes.sum(note => distance_to(before, note)),
  )
}

fn distance_to(chord: Chord, note: Note) -> Int {
  claim never panics
  claim 0 <= result <= 6
  claim every other in chord.notes { result <= (other - note).abs() <= 12 - result }

  var nearest = 6
  for other in chord.notes {
    apart = (other - note).abs()
    nearest = min(nearest, min(apart, circle - apart))
  }

  nearest
}

// Tries each way to give a partner to each note of the larger chord, which is a few hundred.
fn pairings(before: Chord, after: Chord) -> List<Pairing> {
  claim every pairing in result { is_pairing(pairing, before, after) }
  claim every pairing: Pairing {
    if is_pairing(pairing, before, after) {
      any found in result { moves_alike(found, pairing) }
    }
  }

  all = voices_between(before, after)
  choices = if before.notes.size >= after.notes.size {
    before.notes.map(note => all.filter(voice => voice.from == note))
  } else {
    after.notes.map(note => all.filter(voice => voice.to == note))
  }

  prove every choice in choices {
    every voice in choice { leads(voice, before, after) }
  }

  found = combinations(choices).filter(pairing => uses_every_note(pairing, before, after))
  prove every pairing in found { is_pairing(pairing, before, after) } by {
    prove takes_one_of_each(pairing, choices)
    prove every i in 0..pairing.size { leads(pairing[i], before, after) } by {
      prove choices[i].has(pairing[i])
    }
  }

  prove every pairing: Pairing {
    if is_pairing(pairing, before, after) {
      any one in found { moves_alike(one, pairing) }
    }
  } by {
    spec ordered = in_order(pairing, before, after)
    prove takes_one_of_each(ordered, choices)
    prove found.has(ordered)
  }

  found
}

fn voices_between(before: Chord, after: Chord) -> List<Voice> {
  claim every voice in result { leads(voice, before, after) }
  claim every voice: Voice {
    if leads(voice, before, after) { result.has(voice) }
  }

  before.notes.flat_map(from => after.notes.flat_map(to => voices(from, to)))
}

// The shortest ways from one note to another. There are two if it's straight across the circle.
fn voices(from: Note, to: Note) -> List<Voice> {
  claim every voice in result { voice.from == from and voice.to == to and arrives(voice) }
  claim every voice: Voice {
    if voice.from == from and voice.to == to and arrives(voice) { result.has(voice) }
  }

  up = (to - from).floor_mod(circle)
  var ways = List<Voice>()
  if up <= 6 { ways.push(Voice { from, to, steps: up }) }
  if up >= 6 { ways.push(Voice { from, to, steps: up - circle }) }
  ways
}

// Every list that takes one voice from each of the choices, in order.
fn combinations(choices: [List<Voice>]) -> List<Pairing> {
  claim terminates
  claim every pairing in result { takes_one_of_each(pairing, choices) }
  claim every pairing: Pairing {
    if takes_one_of_each(pairing, choices) { result.has(pairing) }
  }

  last = choices.last() else return [[]]
  earlier = choices[..choices.size - 1]

  // allow(deep-input): there is a choice for each note of a chord, so four at most.
  starts = combinations(earlier)
  found = starts.flat_map(start => last.map(voice => start + [voice]))
  prove every pairing: Pairing {
    if takes_one_of_each(pairing, choices) { found.has(pairing) }
  } by {
    spec start = pairing[..earlier.size]
    prove starts.has(start)
    prove last.has(pairing[earlier.size])
  }

  found
}

fn uses_every_note(pairing: [Voice], before: Chord, after: Chord) -> Bool {
  before.notes.all(note => pairing.any(voice => voice.from == note))
    and after.notes.all(note => pairing.any(voice => voice.to == note))
}

// The rule as SPEC.md gives it, for the claims above. Nothing here depends on the order of a
// pairing's voices or of a chord's notes.

pub spec fn rises(before: Chord, after: Chord) -> Bool {
  every pairing: Pairing {
    if is_closest(pairing, before, after) { upward_movement(pairing) > 0 }
  }
}

pub spec fn falls(before: Chord, after: Chord) -> Bool {
  every pairing: Pairing {
    if is_closest(pairing, before, after) { upward_movement(pairing) < 0 }
  }
}

pub spec fn has_extremes(hearing: Hearing, before: Chord, after: Chord) -> Bool {
  is_closest(hearing.lowest, before, after)
    and is_closest(hearing.highest, before, after)
    and every pairing: Pairing {
      if is_closest(pairing, before, after) {
        upward_movement(hearing.lowest)
          <= upward_movement(pairing)
          <= upward_movement(hearing.highest)
      }
    }
}

pub spec fn is_closest(pairing: [Voice], before: Chord, after: Chord) -> Bool {
  is_pairing(pairing, before, after) and every other: Pairing {
    if is_pairing(other, before, after) { total_movement(pairing) <= total_movement(other) }
  }
}

spec fn is_pairing(pairing: [Voice], before: Chord, after: Chord) -> Bool {
  pairing.size == max(before.notes.size, after.notes.size)
    and (every voice in pairing { leads(voice, before, after) })
    and (every note in before.notes {
      any voice in pairing { voice.from == note }
    })
    and (every note in after.notes {
      any voice in pairing { voice.to == note }
    })
}

spec fn leads(voice: Voice, before: Chord, after: Chord) -> Bool {
  before.notes.has(voice.from) and after.notes.has(voice.to) and arrives(voice)
}

// The voice's steps take it to its new note, perhaps past the top or the bottom of the circle.
spec fn arrives(voice: Voice) -> Bool {
  end = voice.from + voice.steps
  end == voice.to or end == voice.to + 12 or end == voice.to - 12
}

pub spec fn total_movement(pairing: [Voice]) -> Int { pairing.sum(voice => voice.steps.abs()) }

pub spec fn upward_movement(pairing: [Voice]) -> Int { pairing.sum(voice => voice.steps) }
