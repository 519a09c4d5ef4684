// Turns points into angles, which are in radians, clockwise from the top of the wheel.
import math { tau }
import ./folding { Wheel }
import ./ordering
import ./slices { End, total_points }

const arc_gap = 0.012
const category_gap = 0.07
const max_all_gaps = 0.2 * tau

pub data Span { start: F64, end: F64 }

pub fn Span.middle(self) -> F64 { (@start + @end) / 2.0 }

// These are indexed by arc and by ribbon. A ribbon leaves at its tail, and points at its head.
pub data Angles { arcs: List<Span>, tails: List<Span>, heads: List<Span> }

// Each arc has a room, which is as long as it gets in any period. In every period, it's drawn in
// the middle of that.
pub data Layout { rooms: List<Span>, periods: List<Angles> }

// Returns the gap before each place. On a crowded wheel they all shrink, to leave room for the
// arcs.
fn gaps(wheel: Wheel, order: [Size]) -> List<F64> {
  var wanted = List.filled(order.size, arc_gap)
  for stretch in ordering.stretches(wheel, order) { wanted[stretch.first] = category_gap }

  scale = min(1.0, max_all_gaps / wanted.sum())
  wanted.map(gap => gap * scale)
}

// `starts` has the angle at which each arc starts.
fn measure_period(
  divided: [List<End>],
  ribbon_count: Size,
  starts: [F64],
  per_point: F64,
) -> Angles {
  unset = Span { start: 0.0, end: 0.0 }
  var angles = Angles {
    arcs: [],
    tails: List.filled(ribbon_count, unset),
    heads: List.filled(ribbon_count, unset),
  }

  for arc, start in starts {
    for end in divided[arc] {
      // Measuring from the arc's start keeps rounding errors from adding up.
      span = Span {
        start: start + F64(end.start) * per_point,
        end: start + F64(end.start + end.points) * per_point,
      }

      match end.direction {
        :outgoing => angles.tails[end.ribbon] = span
        :incoming => angles.heads[end.ribbon] = span
      }
    }

    angles.arcs.push(Span { start, end: start + F64(total_points(divided[arc])) * per_point })
  }

  angles
}

// `divided` has the ends, by period and then by arc. The wheel has to have some points.
pub fn measure(wheel: Wheel, order: [Size], divided: [List<List<End>>]) -> Layout {
  gap_before = gaps(wheel, order)
  longest = List.filled_by(order.size, arc => {
    divided.map(ends => total_points(ends[arc])).max() else panic("a wheel has a period")
  })

  per_point = (tau - gap_before.sum()) / F64(longest.sum())
  var rooms = List.filled(order.size, Span { start: 0.0, end: 0.0 }), angle = -gap_before[0] / 2.0
  for place, arc in order {
    start = angle + gap_before[place]
    angle = start + F64(longest[arc]) * per_point
    rooms[arc] = Span { start, end: angle }
  }

  var periods = List<Angles>()
  for period, ends in divided {
    starts = List.filled_by(order.size, arc => {
      rooms[arc].start + F64(longest[arc] - total_points(ends[arc])) / 2.0 * per_point
    })

    periods.push(measure_period(ends, wheel.periods[period].size, starts, per_point))
  }

  Layout { rooms, periods }
}
