// Decides the order of the arcs. Its rules hold whatever order is proposed to it.
part proofs/ordering

import ./crossings { cross, place_in, tangle }
import ./folding { Arc, Wheel }
import ./ledger { Flow }

pub spec fn has_each_arc_once(order: [Size], arcs: [Arc]) -> Bool {
  order.size == arcs.size
    and (every arc in order { arc < arcs.size })
    and (every arc in 0..arcs.size { order.has(arc) })
}

// Each category is in one piece, and none stretches across the top. So whatever lies between two
// arcs of one category has that category too.
pub spec fn is_unbroken_as_line(order: [Size], arcs: [Arc]) -> Bool {
  every last in 0..order.size {
    every middle in 0..last {
      every first in 0..middle {
        if arcs[order[first]].category == arcs[order[last]].category {
          arcs[order[middle]].category == arcs[order[first]].category
        }
      }
    }
  }
}

// Each category is in one piece, but one may stretch across the top, where the order's two ends
// meet. So if a category has others between two of its arcs, it has all the rest.
pub spec fn is_unbroken_as_circle(order: [Size], arcs: [Arc]) -> Bool {
  every last in 0..order.size {
    every middle in 0..last {
      every first in 0..middle {
        category = arcs[order[first]].category
        if arcs[order[last]].category == category and arcs[order[middle]].category != category {
          every at in 0..order.size { first < at < last or arcs[order[at]].category == category }
        }
      }
    }
  }
}

// The arcs go around as they do in `order`, starting from any one of them.
pub spec fn is_turn_of(turned: [Size], order: [Size]) -> Bool {
  any start in 0..order.size { turned == order[start..] + order[..start] }
}

// The order of the list just as it's written.
pub spec fn as_listed(arcs: [Arc]) -> List<Size> { List<Size>.filled_by(arcs.size, arc => arc) }

spec fn first_arc_of(arcs: [Arc], category: Int) -> Int {
  arcs.find_where(arc => arc.category == category) else arcs.size
}

// Categories come as they first appear, and each one's arcs as they're listed.
spec fn follows_list(order: [Size], arcs: [Arc]) -> Bool {
  every later in 0..order.size {
    every earlier in 0..later {
      (a, b) = (order[earlier], order[later])
      if arcs[a].category == arcs[b].category {
        a < b
      } else {
        first_arc_of(arcs, arcs[a].category) < first_arc_of(arcs, arcs[b].category)
      }
    }
  }
}

// Each arc has the category of the one before it, or a category that's new.
spec fn is_grouped(arcs: [Arc]) -> Bool {
  every at in 1..arcs.size {
    arcs[at].category == arcs[at - 1].category or first_arc_of(arcs, arcs[at].category) == at
  }
}

spec fn is_listed_order(order: [Size]) -> Bool {
  every place, arc in order { arc == place }
}

// The list ends in the category that it starts with, and has others in between.
spec fn wraps_around(arcs: [Arc]) -> Bool {
  (any arc in arcs { arc.category != arcs[0].category })
    and arcs[arcs.size - 1].category == arcs[0].category
}

spec fn joins_its_arcs(ribbons: [Flow], arcs: [Arc]) -> Bool {
  every ribbon in ribbons { ribbon.from < arcs.size and ribbon.to < arcs.size }
}

// Follows `wanted`, except that each category's arcs are brought up behind its first.
fn gather(arcs: [Arc], wanted: [Size]) -> List<Size> {
  claim has_each_arc_once(result, arcs) and is_unbroken_as_line(result, arcs)
  claim if wanted.size == arcs.size and is_listed_order(wanted) { follows_list(result, arcs) }

  place_of = crossings.places(wanted)
  var starts = Map<Size, Size>()
  for place, arc in wanted {
    invariant if is_listed_order(wanted) {
      (every category, start in starts { start < place and start == first_arc_of(arcs, category) })
        and every done in 0..place { starts.has(arcs[done].category) }
    }

    _ = starts.get_or_insert(arcs[arc].category, place)
  }

  // Naming the sort's keys saves a long search.
  prove if wanted.size == arcs.size and is_listed_order(wanted) {
    every arc in 0..arcs.size {
      place_of[arc] == arc
        and starts.get(arcs[arc].category) == first_arc_of(arcs, arcs[arc].category)
    }
  }

  List<Size>.filled_by(arcs.size, arc => arc).sorted_by(arc => {
    category = arcs[arc].category
    (starts[category], category, place_of[arc])
  })
}

fn has_whole_categories(order: [Size], arcs: [Arc]) -> Bool {
  proved require every arc in order { arc < arcs.size }
  claim result == is_unbroken_as_line(order, arcs)

  var seen = Set<Size>()
  for place, arc in order {
    // `seen` has just the categories of the arcs so far.
    invariant every done in 0..place { seen.has(arcs[order[done]].category) }
    invariant every category in seen {
      any done in 0..place { arcs[order[done]].category == category }
    }

    category = arcs[arc].category
    if place > 0 and arcs[order[place - 1]].category == category { continue }
    if not seen.add(category) { return false }
  }

  true
}

fn turn(order: [Size], start: Size) -> List<Size> {
  require start < order.size
  claim is_turn_of(result, order)

  order[start..] + order[..start]
}

// If the list ends in its first category and mixes no others, it only has to be turned, until that
// category's last arcs come before its first.
fn turn_list(arcs: [Arc]) -> List<Size>? {
  claim (result is not none)
    == (is_unbroken_as_circle(as_listed(arcs), arcs) and wraps_around(arcs))
  claim if result is some(order) {
    has_each_arc_once(order, arcs)
      and is_unbroken_as_line(order, arcs)
      and is_turn_of(order, as_listed(arcs))
      and arcs[order[0]].category == arcs[0].category
  }

  start = (try arcs.find_last_where(arc => arc.category != arcs[0].category)) + 1
  if start == arcs.size { return none }
  listed = List<Size>.filled_by(arcs.size, arc => arc)
  prove listed == as_listed(arcs)
  order = turn(listed, start)
  if has_whole_categories(order, arcs) { order } else { none }
}

pub fn supplied_order(wheel: Wheel) -> List<Size> {
  claim has_each_arc_once(result, wheel.arcs) and is_unbroken_as_line(result, wheel.arcs)
  claim if is_unbroken_as_circle(as_listed(wheel.arcs), wheel.arcs) and wraps_around(wheel.arcs) {
    is_turn_of(result, as_listed(wheel.arcs))
      and wheel.arcs[result[0]].category == wheel.arcs[0].category
  } else {
    follows_list(result, wheel.arcs)
  }

  // A list that doesn't mix its categories isn't rearranged at all.
  claim if is_grouped(wheel.arcs) { is_listed_order(result) } by {
    if wraps_around(wheel.arcs) { grouped_list_does_not_wrap(wheel.arcs) }
    grouped_list_is_kept(result, wheel.arcs)
  }

  // Any list that's an unbroken wheel already keeps its score.
  claim every ribbons in wheel.periods {
    if is_unbroken_as_circle(as_listed(wheel.arcs), wheel.arcs)
        and joins_its_arcs(ribbons, wheel.arcs) {
      tangle(ribbons, result) == tangle(ribbons, as_listed(wheel.arcs))
    }
  } by {
    if wraps_around(wheel.arcs) {
      turning_keeps_tangle(ribbons, wheel.arcs, result, as_listed(wheel.arcs))
    } else {
      unbroken_list_is_grouped(wheel.arcs)
      prove result == as_listed(wheel.arcs)
    }
  }

  turn_list(wheel.arcs) else gather(wheel.arcs, List<Size>.filled_by(wheel.arcs.size, arc => arc))
}

pub spec fn is_no_worse(order: [Size], other: [Size], wheel: Wheel) -> Bool {
  every ribbons in wheel.periods { tangle(ribbons, order) <= tangle(ribbons, other) }
}

// The proposal has to be better in some period, and worse in none. The supplied order wins a tie,
// so that the wheel is only rearranged for a reason.
pub fn choose(wheel: Wheel, proposal: [Size]) -> List<Size> {
  claim has_each_arc_once(result, wheel.arcs) and is_unbroken_as_line(result, wheel.arcs)
  claim is_no_worse(result, supplied_order(wheel), wheel)
  claim result == supplied_order(wheel) or not is_no_worse(supplied_order(wheel), result, wheel)

  supplied = supplied_order(wheel)
  proposed = gather(wheel.arcs, proposal)
  changes = wheel.periods.map(ribbons => {
    crossings.score(ribbons, proposed) - crossings.score(ribbons, supplied)
  })

  if changes.all(change => change <= 0) and changes.any(change => change < 0) {
    proposed
  } else {
    supplied
  }
}

// Turns the wheel until the partner's arc is first. That changes no score, whereas moving the arc
// to the front of its category could. So the category may then stretch across the top.
pub fn start_with(wheel: Wheel, order: [Size], partner: Size) -> List<Size> {
  claim is_turn_of(result, order) and result[0] == wheel.arc_of[partner]
  claim if has_each_arc_once(order, wheel.arcs) and is_unbroken_as_line(order, wheel.arcs) {
    has_each_arc_once(result, wheel.arcs) and is_unbroken_as_circle(result, wheel.arcs)
  }

  claim every ribbons in wheel.periods {
    if has_each_arc_once(order, wheel.arcs) and joins_its_arcs(ribbons, wheel.arcs) {
      tangle(ribbons, result) == tangle(ribbons, order)
    }
  } by {
    turning_keeps_tangle(ribbons, wheel.arcs, result, order)
  }

  start = order.find(wheel.arc_of[partner]) else panic("an order has every arc")
  turn(order, start)
}

// The places of a category's first and last arcs, going clockwise. If it stretches across the top,
// `first` is the higher one.
pub data Stretch { category: Size, first: Size, last: Size }

// Returns each category's stretch of the wheel, starting with the one that has the first arc.
pub fn stretches(wheel: Wheel, order: [Size]) -> List<Stretch> {
  categories = order.map(arc => wheel.arcs[arc].category)
  var ends = List<Size>()
  for place, category in categories {
    if category != categories[(place + 1) % order.size] { ends.push(place) }
  }

  if ends.is_empty() { ends.push(order.size - 1) }  // A wheel's only category ends at the top.
  List.filled_by(ends.size, at => {
    previous_end = ends[(at - 1).floor_mod(ends.size)]
    Stretch {
      category: categories[ends[at]],
      first: (previous_end + 1) % order.size,
      last: ends[at],
    }
  })
}
