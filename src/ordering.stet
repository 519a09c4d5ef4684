// Decides the order of the arcs. Its rules hold whatever order is proposed to it.
import ./crossings
import ./folding { Arc, Wheel }

spec fn has_each_arc_once(order: [Size], arcs: [Arc]) -> Bool {
  order.size == arcs.size
    and (every arc in order { arc < arcs.size })
    and (every arc in 0..arcs.size { order.has(arc) })
}

// Whatever lies between two arcs of one category has that category too.
spec fn is_unbroken(order: [Size], arcs: [Arc]) -> Bool {
  every last in 0..order.size {
    every middle in 0..last {
      every first in 0..middle {
        if arcs[order[first]].category == arcs[order[last]].category {
          arcs[order[middle]].category == arcs[order[first]].category
        }
      }
    }
  }
}

// Follows `wanted`, except that each category's arcs are brought up behind its first.
fn gather(arcs: [Arc], wanted: [Size]) -> List<Size> {
  claim has_each_arc_once(result, arcs) and is_unbroken(result, arcs)

  place_of = crossings.places(wanted)
  var starts = Map<Size, Size>()
  for place, arc in wanted { _ = starts.get_or_insert(arcs[arc].category, place) }

  List<Size>.filled_by(arcs.size, arc => arc).sorted_by(arc => {
    category = arcs[arc].category
    (starts[category], category, place_of[arc])
  })
}

pub fn supplied_order(wheel: Wheel) -> List<Size> {
  claim has_each_arc_once(result, wheel.arcs) and is_unbroken(result, wheel.arcs)

  gather(wheel.arcs, List<Size>.filled_by(wheel.arcs.size, arc => arc))
}

// The supplied order wins a tie, so that the wheel is only rearranged for a reason.
pub fn choose(wheel: Wheel, proposal: [Size]) -> List<Size> {
  claim has_each_arc_once(result, wheel.arcs) and is_unbroken(result, wheel.arcs)
  claim result == supplied_order(wheel)
    or crossings.score(wheel.ribbons, result)
      < crossings.score(wheel.ribbons, supplied_order(wheel))

  supplied = supplied_order(wheel)
  proposed = gather(wheel.arcs, proposal)
  if crossings.score(wheel.ribbons, proposed) < crossings.score(wheel.ribbons, supplied) {
    proposed
  } else {
    supplied
  }
}
