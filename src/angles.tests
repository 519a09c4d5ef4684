import ./folding { Arc, Percent }
import ./ledger { Flow }
import ./ordering
import ./samples { Sample }

test "ribbons fill their arcs, at one scale, and arcs stay apart" (sample: Sample, below: Percent) {
  wheel = folding.fold(sample.ledger(), below)
  order = ordering.supplied_order(wheel)
  angles = measure(wheel, order, slices.divide(wheel.periods[0], order))
  per_point = angles.arcs.sum(span => span.end - span.start)
    / F64(2 * wheel.periods[0].sum(ribbon => ribbon.points))

  var reached = 0.0
  for arc in order {
    expect angles.arcs[arc].start > reached
    reached = angles.arcs[arc].start
    var spans = List<(Span, Int)>()
    for index, ribbon in wheel.periods[0] {
      if ribbon.from == arc { spans.push((angles.tails[index], ribbon.points)) }
      if ribbon.to == arc { spans.push((angles.heads[index], ribbon.points)) }
    }

    for (span, points) in spans.sorted_by(((span, _)) => span.start) {
      expect span.start == reached
      expect (span.end - span.start - F64(points) * per_point).abs() < 1e-12
      reached = span.end
    }

    expect reached == angles.arcs[arc].end
  }

  expect reached < tau
}

test "a thousand categories still leave most of the wheel to the points" {
  wheel = Wheel {
    arcs: List.filled_by(1000, category => Arc { category, partners: [] }),
    arc_of: [],
    periods: [[Flow { from: 0, to: 1, points: 1 }]],
  }

  order = ordering.supplied_order(wheel)
  angles = measure(wheel, order, slices.divide(wheel.periods[0], order))
  expect (angles.arcs.sum(span => span.end - span.start) - 0.8 * tau).abs() < 1e-9
}
