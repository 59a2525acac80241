// Why no pairing moves less than `travel_floor`.
part of ear

proof fn every_note_moves(pairing: [Voice], before: Chord, after: Chord) {
  require is_pairing(pairing, before, after)
  claim before.notes.sum(note => distance_to(after, note)) <= total_movement(pairing)
  claim after.notes.sum(note => distance_to(before, note)) <= total_movement(pairing)

  each_needs_a_voice(before.notes, pairing.map(voice => voice.from), pairing, after)
  each_needs_a_voice(after.notes, pairing.map(voice => voice.to), pairing, before)
}

// `ends` has one end of each voice, whose other end is in the chord `other`.
proof fn each_needs_a_voice(notes: [Note], ends: [Note], voices: [Voice], other: Chord) {
  require notes.all_distinct(note => note), every note in notes { ends.has(note) }
  require ends.size == voices.size
  require every i in 0..ends.size { distance_to(other, ends[i]) <= voices[i].steps.abs() }
  claim notes.sum(note => distance_to(other, note)) <= total_movement(voices)

  if notes.last() is some(last) and ends.find(last) is some(at) {
    each_needs_a_voice(notes[..notes.size - 1], ends.without(at), voices.without(at), other)
  }
}
