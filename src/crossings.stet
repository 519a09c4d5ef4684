// Scores an order by how tangled it is. An order lists the arcs' indexes, clockwise.
part proofs/crossings

import ./ledger { Flow }

// Where an arc stands, in an order that has it once.
pub spec fn place_in(order: [Size], arc: Int) -> Int {
  order.find_last_where(listed => listed == arc) else 0
}

// Going around the wheel, one ribbon's ends come first and third, and the other's second and
// fourth.
pub spec fn cross(a: Flow, b: Flow, order: [Size]) -> Bool {
  (from, to) = (place_in(order, a.from), place_in(order, a.to))
  (other_from, other_to) = (place_in(order, b.from), place_in(order, b.to))
  is_between(from, other_from, to) and is_beyond(from, other_to, to)
    or is_between(from, other_to, to) and is_beyond(from, other_from, to)
}

spec fn is_between(a: Int, place: Int, b: Int) -> Bool { min(a, b) < place < max(a, b) }
spec fn is_beyond(a: Int, place: Int, b: Int) -> Bool { place < min(a, b) or place > max(a, b) }

// Takes each pair of ribbons once, and adds the product of their points if they cross.
pub spec fn tangle(ribbons: [Flow], order: [Size]) -> Int {
  last = ribbons.last() else return 0
  earlier = ribbons[..ribbons.size - 1]
  tangle(earlier, order)
    + earlier.sum(other => if cross(last, other, order) { last.points * other.points } else { 0 })
}

// Returns each arc's position in the order.
pub fn places(order: [Size]) -> List<Size> {
  claim result.size == order.size
  claim every arc, place in result { place == place_in(order, arc) }

  var place_of = List<Size>.filled(order.size, 0)
  for place, arc in order { place_of[arc] = place }
  place_of
}

// A Fenwick tree, which adds to a place or sums a prefix in logarithmic time.
type PrefixSums { nodes: List<Int> }

fn PrefixSums.add(edit self, place: Size, amount: Int) {
  claim @nodes.size == old @nodes.size
  claim every end in 0..=@nodes.size {
    prefix(@nodes, end) == prefix(old @nodes, end) + if place < end { amount } else { 0 }
  } by {
    prefix_after_add(old @nodes, @nodes, place, amount, end)
  }

  var node: Int = place
  while node < @nodes.size {
    invariant @nodes.size == old @nodes.size and node < 1 << 58 and covers(node, place)
    invariant every at, sum in @nodes {
      sum == (old @nodes)[at] + if at < node and covers(at, place) { amount } else { 0 }
    }

    // The next step skips no node that covers the place.
    prove every at in node + 1..(node | (node + 1)) { not covers(at, place) }

    @nodes[node] += amount
    node |= node + 1
  }
}

fn PrefixSums.before(self, place: Size) -> Int {
  claim result == prefix(@nodes, place)

  var total = 0, end: Int = place
  while end > 0 {
    total += @nodes[end - 1]
    end &= end - 1
  }

  total
}

data Chord { first: Size, last: Size, points: Int }

// Each pair of ribbons that cross adds the product of their points, so lower is better and heavy
// ribbons count most. Two ribbons cross if they have four different arcs that alternate around the
// wheel. Those that share an arc are drawn side by side.
pub fn score(ribbons: [Flow], order: [Size]) -> i128 {
  require order.size <= 1 << 31  // Otherwise a chord's sort key might not fit an Int.
  claim result == tangle(ribbons, order)

  place_of = places(order)
  var chords = ribbons.map(ribbon => Chord {
    first: min(place_of[ribbon.from], place_of[ribbon.to]),
    last: max(place_of[ribbon.from], place_of[ribbon.to]),
    points: ribbon.points,
  })

  spec unsorted = chords
  proof tangle_of_chords(ribbons, order, chords)

  // A chord crosses the earlier ones that end strictly inside it. Of those that start together, the
  // longest come first, so that none is counted against another.
  chords.sort_by_int(chord => chord.first * order.size - chord.last)
  var ends = PrefixSums { nodes: List.filled(order.size, 0) }, total: i128 = 0

  prove every chord in chords { chord.first <= chord.last < order.size }
  prove every chord in chords { 0 <= chord.first * order.size <= 1 << 62 }  // The keys fit.
  prove is_swept(chords)  // So a chord comes after all of those that enter it.
  proof reordered(chords, unsorted)
  prove every end in 0..=order.size { prefix(ends.nodes, end) == 0 } by {
    empty_prefix(ends.nodes, end)
  }

  for at, chord in chords {
    invariant every end in 0..=order.size {
      prefix(ends.nodes, end) == ending_before(chords[..at], end)
    }

    invariant total == chords[..at].sum(done => cost(done, chords))

    proof cost_in_sweep(chords, at)
    if chord.first == chord.last { continue }
    total += i128(chord.points) * (ends.before(chord.last) - ends.before(chord.first + 1))
    ends.add(chord.last, chord.points)
  }

  total
}
