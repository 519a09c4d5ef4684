// Scores an order by how tangled it is. An order lists the arcs' indexes, clockwise.
import ./ledger { Flow }

// Where an arc stands, in an order that has it once.
pub spec fn place_in(order: [Size], arc: Int) -> Int {
  order.find_last_where(listed => listed == arc) else 0
}

// Returns each arc's position in the order.
pub fn places(order: [Size]) -> List<Size> {
  claim result.size == order.size
  claim every arc, place in result { place == place_in(order, arc) }

  var place_of = List<Size>.filled(order.size, 0)
  for place, arc in order {
    invariant every other, found in place_of { found == place_in(order[..place], other) }

    place_of[arc] = place
  }

  place_of
}

// A Fenwick tree, which adds to a place or sums a prefix in logarithmic time.
type PrefixSums { nodes: List<Int> }

fn PrefixSums.add(edit self, place: Size, amount: Int) {
  var node: Int = place
  while node < @nodes.size {
    @nodes[node] += amount
    node |= node + 1
  }
}

fn PrefixSums.before(self, place: Size) -> Int {
  var total = 0, end: Int = place
  while end > 0 {
    total += @nodes[end - 1]
    end &= end - 1
  }

  total
}

data Chord { first: Size, last: Size, points: Int }

// Each pair of ribbons that cross adds the product of their points, so lower is better and heavy
// ribbons count most. Two ribbons cross if they have four different arcs that alternate around the
// wheel. Those that share an arc are drawn side by side.
pub fn score(ribbons: [Flow], order: [Size]) -> i128 {
  place_of = places(order)
  var chords = ribbons.map(ribbon => Chord {
    first: min(place_of[ribbon.from], place_of[ribbon.to]),
    last: max(place_of[ribbon.from], place_of[ribbon.to]),
    points: ribbon.points,
  })

  // A chord crosses the earlier ones that end strictly inside it. Of those that start together, the
  // longest come first, so that none is counted against another.
  chords.sort_by_int(chord => chord.first * order.size - chord.last)
  var ends = PrefixSums { nodes: List.filled(order.size, 0) }, total: i128 = 0
  for chord in chords {
    if chord.first == chord.last { continue }
    total += i128(chord.points) * (ends.before(chord.last) - ends.before(chord.first + 1))
    ends.add(chord.last, chord.points)
  }

  total
}
