import ./folding { Percent }
import ./ledger { Flow }
import ./samples { Comparison, wheel_of }

fn layout_of(wheel: Wheel, order: [Size]) -> Layout {
  measure(wheel, order, wheel.periods.map(ribbons => slices.divide(ribbons, order)))
}

fn scale_of(angles: Angles, ribbons: [Flow]) -> F64 {
  angles.arcs.sum(span => span.end - span.start) / F64(2 * ribbons.sum(ribbon => ribbon.points))
}

fn expect_filled(angles: Angles, ribbons: [Flow], order: [Size], per_point: F64) {
  var reached = 0.0
  for arc in order {
    expect angles.arcs[arc].start > reached
    reached = angles.arcs[arc].start
    var spans = List<(Span, Int)>()
    for index, ribbon in ribbons {
      if ribbon.from == arc { spans.push((angles.tails[index], ribbon.points)) }
      if ribbon.to == arc { spans.push((angles.heads[index], ribbon.points)) }
    }

    for (span, points) in spans.sorted_by(((span, _)) => span.start) {
      expect span.start == reached
      expect (span.end - span.start - F64(points) * per_point).abs() < 1e-12
      reached = span.end
    }

    expect reached == angles.arcs[arc].end
  }

  expect reached < tau
}

test "ribbons fill their arcs, at one scale, and arcs stay apart" (
  sample: Comparison,
  below: Percent,
) {
  wheel = folding.fold(each(sample.later.ledger(), sample.ledger()), below)
  order = ordering.supplied_order(wheel)
  periods = layout_of(wheel, order).periods

  // The scale is measured on the fuller wheel, where rounding matters least.
  fuller = wheel.periods.find_max_by(ribbons => ribbons.sum(ribbon => ribbon.points))
    else panic("a wheel has a period")
  per_point = scale_of(periods[fuller], wheel.periods[fuller])
  for period, ribbons in wheel.periods { expect_filled(periods[period], ribbons, order, per_point) }
}

test "an arc is in the middle of its room in both periods, and fills it in one" (
  sample: Comparison,
  below: Percent,
) {
  wheel = folding.fold(sample.ledger(), below)
  layout = layout_of(wheel, ordering.supplied_order(wheel))
  for arc, room in layout.rooms {
    spans = layout.periods.map(angles => angles.arcs[arc])
    expect spans.has(room)
    for span in spans {
      expect (span.middle() - room.middle()).abs() < 1e-12 and span.start >= room.start
    }
  }
}

test "a thousand categories still leave most of the wheel to the points" {
  wheel = wheel_of(List<Size>.filled_by(1000, at => at), [Flow { from: 0, to: 1, points: 1 }])
  order = ordering.supplied_order(wheel)
  angles = layout_of(wheel, order).periods[0]
  expect (angles.arcs.sum(span => span.end - span.start) - 0.8 * tau).abs() < 1e-9
}

test "a category that stretches across the top has no wider gap there" {
  wheel = wheel_of([0, 0, 1], [])
  expect gaps(wheel, [0, 1, 2]) == [category_gap, arc_gap, category_gap]
  expect gaps(wheel, [1, 2, 0]) == [arc_gap, category_gap, category_gap]
}
