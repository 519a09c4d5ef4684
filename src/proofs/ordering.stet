// Why a list whose categories are unbroken is at most turned, and why turning keeps a score.
part of ordering

proof fn grouped_list_is_kept(order: [Size], arcs: [Arc]) {
  require has_each_arc_once(order, arcs), follows_list(order, arcs), is_grouped(arcs)
  claim is_listed_order(order)

  prove every at in 1..order.size { order[at - 1] < order[at] } by {
    if order[at] <= order[at - 1] { categories_ascend(arcs, order[at], order[at - 1]) }
  }
}

proof fn categories_ascend(arcs: [Arc], a: Int, b: Int) {
  require is_grouped(arcs), 0 <= a <= b < arcs.size
  claim first_arc_of(arcs, arcs[a].category) <= first_arc_of(arcs, arcs[b].category)
  decreases b

  if a < b { categories_ascend(arcs, a, b - 1) }
}

proof fn grouped_list_does_not_wrap(arcs: [Arc]) {
  require is_grouped(arcs)
  claim not wraps_around(arcs)
}

proof fn unbroken_list_is_grouped(arcs: [Arc]) {
  require is_unbroken_as_circle(as_listed(arcs), arcs), not wraps_around(arcs)
  claim is_grouped(arcs)

  prove every at in 0..arcs.size { arcs[at] == arcs[as_listed(arcs)[at]] }
}

proof fn turning_keeps_tangle(ribbons: [Flow], arcs: [Arc], turned: [Size], order: [Size]) {
  require joins_its_arcs(ribbons, arcs), has_each_arc_once(order, arcs), is_turn_of(turned, order)
  claim tangle(ribbons, turned) == tangle(ribbons, order)
  decreases ribbons.size

  if ribbons.last() is some(last) {
    earlier = ribbons[..ribbons.size - 1]
    turning_keeps_tangle(earlier, arcs, turned, order)
    start = place_in(order, turned[0])
    prove every arc in 0..arcs.size {
      place = place_in(order, arc)
      place_in(turned, arc) == place - start + if place < start { order.size } else { 0 }
    } by {
      no_arc_is_repeated(order, arcs)
    }

    prove every other in earlier { cross(last, other, turned) == cross(last, other, order) }
  }
}

proof fn no_arc_is_repeated(order: [Size], arcs: [Arc]) {
  require has_each_arc_once(order, arcs)
  claim every later in 0..order.size {
    every earlier in 0..later { order[earlier] != order[later] }
  }

  pigeonhole(List<Size>.filled_by(arcs.size, arc => arc), arc => arc, order)
}
