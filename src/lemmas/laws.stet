// The laws of the verdict, which compare one call with another.
part of ear

// The order in which cards are typed never matters.
pub proof fn order_never_matters(typed: [Note], retyped: [Note]) {
  require is_permutation(typed, retyped)
  claim Chord.of(typed) == Chord.of(retyped)

  permutation_size(typed, retyped)
  permutation_transitive(typed.sorted(), typed, retyped)
}

// Turning both chords equally around the circle leaves the verdict unchanged.
pub proof fn turning_keeps_the_verdict(
  before: Chord,
  after: Chord,
  steps: Note,
  turned_before: Chord,
  turned_after: Chord,
) {
  require is_turned(before, steps, turned_before), is_turned(after, steps, turned_after)
  claim if hear(before, after) returns plain and hear(turned_before, turned_after) returns turned {
    plain.verdict() == turned.verdict()
  }

  if hear(before, after) returns plain and hear(turned_before, turned_after) returns turned {
    turning_keeps_the_extremes(before, after, steps, turned_before, turned_after, plain, turned)
  }
}

proof fn turning_keeps_the_extremes(
  before: Chord,
  after: Chord,
  steps: Note,
  turned_before: Chord,
  turned_after: Chord,
  plain: Hearing,
  turned: Hearing,
) {
  require is_turned(before, steps, turned_before), is_turned(after, steps, turned_after)
  require has_extremes(plain, before, after), has_extremes(turned, turned_before, turned_after)
  claim upward_movement(plain.lowest) == upward_movement(turned.lowest)
  claim upward_movement(plain.highest) == upward_movement(turned.highest)

  back = if steps == 0 { 0 } else { 12 - steps }
  turning_back(before, steps, back, turned_before)
  turning_back(after, steps, back, turned_after)  // Both chords turn back by the same amount.

  // Each hearing's pairings can be turned to fit the other's chords, so neither has a closer one.
  turning_keeps_a_pairing(plain.lowest, before, after, steps, turned_before, turned_after)
  turning_keeps_a_pairing(plain.highest, before, after, steps, turned_before, turned_after)
  turning_keeps_a_pairing(turned.lowest, turned_before, turned_after, back, before, after)
  turning_keeps_a_pairing(turned.highest, turned_before, turned_after, back, before, after)
  prove total_movement(plain.lowest) == total_movement(turned.lowest)
  prove is_closest(raised_voices(plain.lowest, steps), turned_before, turned_after)
  prove is_closest(raised_voices(plain.highest, steps), turned_before, turned_after)
  prove is_closest(raised_voices(turned.lowest, back), before, after)
  prove is_closest(raised_voices(turned.highest, back), before, after)
}

// There's no highest play: any chord rises to the one that's a step up from it.
pub proof fn a_step_up_always_rises(before: Chord, after: Chord) {
  require is_turned(before, 1, after)
  claim if hear(before, after) returns hearing { hearing.verdict() == :rose }

  if hear(before, after) returns hearing { closest_to_a_step_up(hearing.lowest, before, after) }
}

proof fn closest_to_a_step_up(lowest: [Voice], before: Chord, after: Chord) {
  require is_turned(before, 1, after), is_closest(lowest, before, after)
  claim upward_movement(lowest) > 0

  // A closest pairing moves no further than this one, which is too little to be a lap below it.
  plain = before.notes.map(note => Voice { from: note, to: raised(note, 1), steps: 1 })
  prove is_pairing(plain, before, after)
  prove total_movement(lowest) <= 4
  prove -4 <= upward_movement(lowest) <= 4
  net_follows_from_the_notes(plain, before, after)
  net_follows_from_the_notes(lowest, before, after)
}

// `turned` is `chord` with each note moved `steps` up the circle.
pub spec fn is_turned(chord: Chord, steps: Note, turned: Chord) -> Bool {
  turned.notes.size == chord.notes.size
    and (every note in chord.notes { turned.notes.has(raised(note, steps)) })
    and (every other in turned.notes {
      any note in chord.notes { raised(note, steps) == other }
    })
}

spec fn raised(note: Note, steps: Note) -> Note {
  if note + steps < 12 { note + steps } else { note + steps - 12 }
}

spec fn raised_voices(pairing: [Voice], steps: Note) -> [Voice] {
  pairing.map(voice => Voice {
    ..voice,
    from: raised(voice.from, steps),
    to: raised(voice.to, steps),
  })
}

proof fn turning_back(chord: Chord, steps: Note, back: Note, turned: Chord) {
  require is_turned(chord, steps, turned), raised(steps, back) == 0
  claim is_turned(turned, back, chord)
}

proof fn turning_keeps_a_pairing(
  pairing: [Voice],
  before: Chord,
  after: Chord,
  steps: Note,
  turned_before: Chord,
  turned_after: Chord,
) {
  require is_turned(before, steps, turned_before), is_turned(after, steps, turned_after)
  require is_pairing(pairing, before, after)
  claim is_pairing(raised_voices(pairing, steps), turned_before, turned_after)
  claim moves_alike(raised_voices(pairing, steps), pairing)
}

// Between chords of one size, all pairings have the same net movement, give or take whole laps.
proof fn net_follows_from_the_notes(pairing: [Voice], before: Chord, after: Chord) {
  require is_pairing(pairing, before, after), before.notes.size == after.notes.size
  claim (upward_movement(pairing) + before.notes.sum() - after.notes.sum()).floor_mod(12) == 0

  same_notes_same_sum(pairing.map(voice => voice.from), before)
  same_notes_same_sum(pairing.map(voice => voice.to), after)
  net_in_laps(pairing)
}

proof fn net_in_laps(voices: [Voice]) {
  require every voice in voices { arrives(voice) }
  claim (
    upward_movement(voices) + voices.sum(voice => voice.from) - voices.sum(voice => voice.to)
  ).floor_mod(12) == 0

  if voices.size > 0 { net_in_laps(voices[..voices.size - 1]) }
}

proof fn same_notes_same_sum(notes: [Note], chord: Chord) {
  require notes.size == chord.notes.size, every note in chord.notes { notes.has(note) }
  claim notes.sum() == chord.notes.sum()

  c = chord.notes
  if c.size == 3 {
    prove notes == [notes[0], notes[1], notes[2]] and c == [c[0], c[1], c[2]]
    prove notes.has(c[0]) and notes.has(c[1]) and notes.has(c[2])
  } else {
    prove notes == [notes[0], notes[1], notes[2], notes[3]] and c == [c[0], c[1], c[2], c[3]]
  }
}
