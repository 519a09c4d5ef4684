// Decides the order of the arcs. Its rules hold whatever order is proposed to it.
import ./crossings { tangle }
import ./folding { Arc, Wheel }

pub spec fn has_each_arc_once(order: [Size], arcs: [Arc]) -> Bool {
  order.size == arcs.size
    and (every arc in order { arc < arcs.size })
    and (every arc in 0..arcs.size { order.has(arc) })
}

// Whatever lies between two arcs of one category has that category too.
pub spec fn is_unbroken(order: [Size], arcs: [Arc]) -> Bool {
  every last in 0..order.size {
    every middle in 0..last {
      every first in 0..middle {
        if arcs[order[first]].category == arcs[order[last]].category {
          arcs[order[middle]].category == arcs[order[first]].category
        }
      }
    }
  }
}

// The list's two ends meet on the wheel, so a category that has others between two of its arcs is
// still in one piece if it has all the rest.
pub spec fn is_unbroken_as_listed(arcs: [Arc]) -> Bool {
  every last in 0..arcs.size {
    every middle in 0..last {
      every first in 0..middle {
        category = arcs[first].category
        if arcs[last].category == category and arcs[middle].category != category {
          every at in 0..arcs.size { first < at < last or arcs[at].category == category }
        }
      }
    }
  }
}

// The score of the list just as it's written.
pub spec fn listed_tangle(wheel: Wheel) -> Int {
  tangle(wheel.ribbons, List<Size>.filled_by(wheel.arcs.size, arc => arc))
}

spec fn first_arc_of(arcs: [Arc], category: Int) -> Int {
  arcs.find_where(arc => arc.category == category) else arcs.size
}

// Categories come as they first appear, and each one's arcs as they're listed.
spec fn follows_list(order: [Size], arcs: [Arc]) -> Bool {
  every later in 0..order.size {
    every earlier in 0..later {
      (a, b) = (order[earlier], order[later])
      if arcs[a].category == arcs[b].category {
        a < b
      } else {
        first_arc_of(arcs, arcs[a].category) < first_arc_of(arcs, arcs[b].category)
      }
    }
  }
}

// Each arc has the category of the one before it, or a category that's new.
spec fn is_grouped(arcs: [Arc]) -> Bool {
  every at in 1..arcs.size {
    arcs[at].category == arcs[at - 1].category or first_arc_of(arcs, arcs[at].category) == at
  }
}

spec fn is_listed_order(order: [Size]) -> Bool {
  every place, arc in order { arc == place }
}

// Follows `wanted`, except that each category's arcs are brought up behind its first.
fn gather(arcs: [Arc], wanted: [Size]) -> List<Size> {
  claim has_each_arc_once(result, arcs) and is_unbroken(result, arcs)
  claim if wanted.size == arcs.size and is_listed_order(wanted) { follows_list(result, arcs) }

  place_of = crossings.places(wanted)
  var starts = Map<Size, Size>()
  for place, arc in wanted {
    invariant if is_listed_order(wanted) {
      (every category, start in starts { start < place and start == first_arc_of(arcs, category) })
        and every done in 0..place { starts.has(arcs[done].category) }
    }

    _ = starts.get_or_insert(arcs[arc].category, place)
  }

  // Naming the sort's keys saves a long search.
  prove if wanted.size == arcs.size and is_listed_order(wanted) {
    every arc in 0..arcs.size {
      place_of[arc] == arc
        and starts.get(arcs[arc].category) == first_arc_of(arcs, arcs[arc].category)
    }
  }

  List<Size>.filled_by(arcs.size, arc => arc).sorted_by(arc => {
    category = arcs[arc].category
    (starts[category], category, place_of[arc])
  })
}

pub fn supplied_order(wheel: Wheel) -> List<Size> {
  claim has_each_arc_once(result, wheel.arcs) and is_unbroken(result, wheel.arcs)
  claim follows_list(result, wheel.arcs)

  // A list that doesn't mix its categories isn't rearranged at all.
  claim if is_grouped(wheel.arcs) { is_listed_order(result) } by {
    grouped_list_is_kept(result, wheel.arcs)
  }

  gather(wheel.arcs, List<Size>.filled_by(wheel.arcs.size, arc => arc))
}

// The supplied order wins a tie, so that the wheel is only rearranged for a reason.
pub fn choose(wheel: Wheel, proposal: [Size]) -> List<Size> {
  claim has_each_arc_once(result, wheel.arcs) and is_unbroken(result, wheel.arcs)
  claim result == supplied_order(wheel)
    or tangle(wheel.ribbons, result) < tangle(wheel.ribbons, supplied_order(wheel))

  supplied = supplied_order(wheel)
  proposed = gather(wheel.arcs, proposal)
  if crossings.score(wheel.ribbons, proposed) < crossings.score(wheel.ribbons, supplied) {
    proposed
  } else {
    supplied
  }
}

proof fn grouped_list_is_kept(order: [Size], arcs: [Arc]) {
  require has_each_arc_once(order, arcs), follows_list(order, arcs), is_grouped(arcs)
  claim is_listed_order(order)

  prove every at in 1..order.size { order[at - 1] < order[at] } by {
    if order[at] <= order[at - 1] { categories_ascend(arcs, order[at], order[at - 1]) }
  }
}

proof fn categories_ascend(arcs: [Arc], a: Int, b: Int) {
  require is_grouped(arcs), 0 <= a <= b < arcs.size
  claim first_arc_of(arcs, arcs[a].category) <= first_arc_of(arcs, arcs[b].category)
  decreases b

  if a < b { categories_ascend(arcs, a, b - 1) }
}
