// Turns points into angles, which are in radians, clockwise from the top of the wheel.
import math { tau }
import ./folding { Wheel }
import ./slices { End }

const arc_gap = 0.012
const category_gap = 0.07
const max_all_gaps = 0.2 * tau

pub data Span { start: F64, end: F64 }

pub fn Span.middle(self) -> F64 { (@start + @end) / 2.0 }

// These are indexed by arc and by ribbon. A ribbon leaves at its tail, and points at its head.
pub data Angles { arcs: List<Span>, tails: List<Span>, heads: List<Span> }

// Returns the gap before each place. On a crowded wheel they all shrink, to leave room for the
// arcs.
fn gaps(wheel: Wheel, order: [Size]) -> List<F64> {
  categories = order.map(arc => wheel.arcs[arc].category)
  wanted = List.filled_by(order.size, place => {
    if place > 0 and categories[place - 1] == categories[place] { arc_gap } else { category_gap }
  })

  scale = min(1.0, max_all_gaps / wanted.sum())
  wanted.map(gap => gap * scale)
}

// `divided` has each arc's ends. The wheel has to have some points.
pub fn measure(wheel: Wheel, order: [Size], divided: [List<End>]) -> Angles {
  gap_before = gaps(wheel, order)
  length = divided.sum(ends => ends.sum(end => end.points))
  per_point = (tau - gap_before.sum()) / F64(length)

  unset = Span { start: 0.0, end: 0.0 }
  var angles = Angles {
    arcs: List.filled(order.size, unset),
    tails: List.filled(wheel.periods[0].size, unset),
    heads: List.filled(wheel.periods[0].size, unset),
  }

  var angle = -gap_before[0] / 2.0
  for place, arc in order {
    start = angle + gap_before[place]
    angle = start
    for end in divided[arc] {
      // Measuring from the arc's start keeps rounding errors from adding up.
      span = Span {
        start: start + F64(end.start) * per_point,
        end: start + F64(end.start + end.points) * per_point,
      }

      match end.direction {
        :outgoing => angles.tails[end.ribbon] = span
        :incoming => angles.heads[end.ribbon] = span
      }

      angle = span.end
    }

    angles.arcs[arc] = Span { start, end: angle }
  }

  angles
}
