// Why the search in `pairings` misses none.
part of ear

spec fn moves_alike(a: [Voice], b: [Voice]) -> Bool {
  total_movement(a) == total_movement(b) and upward_movement(a) == upward_movement(b)
}

spec fn takes_one_of_each(pairing: [Voice], choices: [List<Voice>]) -> Bool {
  pairing.size == choices.size and every i in 0..choices.size { choices[i].has(pairing[i]) }
}

// Puts a pairing's voices in the order of the larger chord's notes, which is how the search has
// them.
spec fn in_order(pairing: [Voice], before: Chord, after: Chord) -> [Voice] {
  require is_pairing(pairing, before, after)
  claim is_pairing(result, before, after) and moves_alike(result, pairing)
  claim every i in 0..result.size {
    if before.notes.size >= after.notes.size {
      result[i].from == before.notes[i]
    } else {
      result[i].to == after.notes[i]
    }
  }

  a = place(pairing, before, after, 0)
  b = place(pairing, before, after, 1)
  c = place(pairing, before, after, 2)
  if pairing.size == 3 {
    proof reorder_three(pairing, a, b, c)
    return [pairing[a], pairing[b], pairing[c]]
  }

  d = place(pairing, before, after, 3)
  proof reorder_four(pairing, a, b, c, d)
  [pairing[a], pairing[b], pairing[c], pairing[d]]
}

// Finds the voice that has the larger chord's note number `i`.
spec fn place(pairing: [Voice], before: Chord, after: Chord, i: Int) -> Int {
  require is_pairing(pairing, before, after), 0 <= i < pairing.size
  claim 0 <= result < pairing.size
  claim if before.notes.size >= after.notes.size {
    pairing[result].from == before.notes[i]
  } else {
    pairing[result].to == after.notes[i]
  }

  if before.notes.size >= after.notes.size {
    pairing.find_where(voice => voice.from == before.notes[i]) else 0
  } else {
    pairing.find_where(voice => voice.to == after.notes[i]) else 0
  }
}

proof fn reorder_three(p: [Voice], a: Int, b: Int, c: Int) {
  require p.size == 3, 0 <= a < 3, 0 <= b < 3, 0 <= c < 3, a != b, a != c, b != c
  claim moves_alike([p[a], p[b], p[c]], p)
}

proof fn reorder_four(p: [Voice], a: Int, b: Int, c: Int, d: Int) {
  require p.size == 4, 0 <= a < 4, 0 <= b < 4, 0 <= c < 4, 0 <= d < 4
  require a != b, a != c, a != d, b != c, b != d, c != d
  claim moves_alike([p[a], p[b], p[c], p[d]], p)

  prove p == [p[0], p[1], p[2], p[3]]
}
