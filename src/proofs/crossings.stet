// Why the sweep in `score` adds up just the pairs of ribbons that cross.
part of crossings

// A node of the tree holds the sum of the places that it covers.
spec fn covers(node: Int, place: Int) -> Bool { (node & (node + 1)) <= place <= node }

// The sum of the places below `end`.
spec fn prefix(nodes: [Int], end: Int) -> Int {
  decreases max(end, 0)

  if end <= 0 or end > nodes.size { return 0 }
  nodes[end - 1] + prefix(nodes, end & (end - 1))
}

proof fn empty_prefix(nodes: [Int], end: Int) {
  require every sum in nodes { sum == 0 }
  claim prefix(nodes, end) == 0
  decreases max(end, 0)

  if 0 < end <= nodes.size { empty_prefix(nodes, end & (end - 1)) }
}

proof fn prefix_after_add(was: [Int], now: [Int], place: Int, amount: Int, end: Int) {
  require now.size == was.size, 0 <= end <= now.size, place >= 0
  require every at, sum in now {
    sum == was[at] + if covers(at, place) { amount } else { 0 }
  }

  claim prefix(now, end) == prefix(was, end) + if place < end { amount } else { 0 }
  decreases end

  if end > 0 { prefix_after_add(was, now, place, amount, end & (end - 1)) }
}

// Of two chords that cross, this is true of just one.
spec fn enters(earlier: Chord, later: Chord) -> Bool {
  earlier.first < later.first < earlier.last < later.last
}

spec fn pair_cost(earlier: Chord, later: Chord) -> Int {
  if enters(earlier, later) { later.points * earlier.points } else { 0 }
}

// A crossing is charged to the chord that starts later.
spec fn cost(chord: Chord, chords: [Chord]) -> Int { chords.sum(other => pair_cost(other, chord)) }

spec fn total_cost(chords: [Chord]) -> Int { chords.sum(chord => cost(chord, chords)) }

spec fn is_chord_of(chord: Chord, ribbon: Flow, order: [Size]) -> Bool {
  chord.first == min(place_in(order, ribbon.from), place_in(order, ribbon.to))
    and chord.last == max(place_in(order, ribbon.from), place_in(order, ribbon.to))
    and chord.points == ribbon.points
}

proof fn tangle_of_chords(ribbons: [Flow], order: [Size], chords: [Chord]) {
  require chords.size == ribbons.size
  require every at, chord in chords { is_chord_of(chord, ribbons[at], order) }
  claim tangle(ribbons, order) == total_cost(chords)
  decreases chords.size

  if chords.size > 0 {
    last = chords.size - 1
    tangle_of_chords(ribbons[..last], order, chords[..last])
    one_more_chord(chords[..last], chords[last])
    crossings_of_one(ribbons[..last], ribbons[last], order, chords[..last], chords[last])
  }
}

proof fn one_more_chord(chords: [Chord], next: Chord) {
  claim total_cost(chords + [next])
    == total_cost(chords) + cost(next, chords) + chords.sum(other => pair_cost(next, other))

  prove every chord in chords {
    cost(chord, chords + [next]) == cost(chord, chords) + pair_cost(next, chord)
  }
}

proof fn crossings_of_one(
  ribbons: [Flow],
  ribbon: Flow,
  order: [Size],
  chords: [Chord],
  chord: Chord,
) {
  require chords.size == ribbons.size, is_chord_of(chord, ribbon, order)
  require every at, other in chords { is_chord_of(other, ribbons[at], order) }
  claim ribbons.sum(other => if cross(ribbon, other, order) {
    ribbon.points * other.points
  } else {
    0
  }) == cost(chord, chords) + chords.sum(other => pair_cost(chord, other))

  decreases chords.size

  if chords.size > 0 {
    last = chords.size - 1
    crossings_of_one(ribbons[..last], ribbon, order, chords[..last], chord)
    prove cross(ribbon, ribbons[last], order)
      == (enters(chord, chords[last]) or enters(chords[last], chord))
  }
}

proof fn reordered(a: [Chord], b: [Chord]) {
  require is_permutation(a, b)
  claim total_cost(a) == total_cost(b)
}

// The chords are in the order in which they start, and those that start together are longest first.
spec fn is_swept(chords: [Chord]) -> Bool {
  every later in 0..chords.size {
    every earlier in 0..later {
      (a, b) = (chords[earlier], chords[later])
      a.first < b.first or (a.first == b.first and a.last >= b.last)
    }
  }
}

// The points on the chords that end below `end`, apart from loops.
spec fn ending_before(chords: [Chord], end: Int) -> Int {
  chords.sum(chord => if chord.first != chord.last and chord.last < end { chord.points } else { 0 })
}

proof fn cost_in_sweep(chords: [Chord], at: Int) {
  require is_swept(chords), 0 <= at < chords.size, chords[at].first <= chords[at].last
  claim cost(chords[at], chords)
    == if chords[at].first == chords[at].last {
      0
    } else {
      chords[at].points * (
        ending_before(chords[..at], chords[at].last)
          - ending_before(chords[..at], chords[at].first + 1)
      )
    }

  chord = chords[at]
  prove cost(chord, chords[at..]) == 0  // None of the later chords starts before this one.
  if chord.first != chord.last { cost_of_earlier(chords[..at], chord) }
}

proof fn cost_of_earlier(earlier: [Chord], chord: Chord) {
  require chord.first < chord.last
  require every other in earlier {
    other.first < chord.first or (other.first == chord.first and other.last >= chord.last)
  }

  claim cost(chord, earlier)
    == chord.points * (ending_before(earlier, chord.last) - ending_before(earlier, chord.first + 1))
  decreases earlier.size

  if earlier.size > 0 { cost_of_earlier(earlier[..earlier.size - 1], chord) }
}
