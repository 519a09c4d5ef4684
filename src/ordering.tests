import ./folding { Percent }
import ./ledger { Flow }
import ./samples { Comparison, PartnerIndex, wheel_of }

test "the supplied order is kept as it is, unless it mixes categories" {
  expect supplied_order(wheel_of([0, 0, 1, 2, 2], [])) == [0, 1, 2, 3, 4]
  expect supplied_order(wheel_of([0, 1, 0, 2, 1], [])) == [0, 2, 1, 4, 3]
}

test "a list that ends in its first category is turned, unless it mixes others" {
  expect supplied_order(wheel_of([0, 0, 1, 2, 0, 0], [])) == [4, 5, 0, 1, 2, 3]
  expect supplied_order(wheel_of([0, 1, 2, 1, 0], [])) == [0, 4, 1, 3, 2]
  expect supplied_order(wheel_of([0, 1, 0, 2, 0], [])) == [0, 2, 4, 1, 3]
}

test "a folded arc stands where the first of its partners was listed" {
  supplied = ledger.parse(
    "partner,category\nHut,Hotel\nSky,Air\nInn,Hotel\nJet,Air\nSpa,Hotel\n",
    "from,to,points\nSky,Inn,500\nJet,Inn,498\nSpa,Hut,2\n",
  )
  wheel = folding.fold(supplied, 1)
  expect supplied_order(wheel).map(arc => wheel.arcs[arc].partners) == [[0, 4], [2], [1], [3]]
}

test "a proposal is taken only if it's better once its categories are gathered" {
  ribbons = [Flow { from: 0, to: 2, points: 5 }, Flow { from: 1, to: 3, points: 7 }]
  wheel = wheel_of([0, 0, 1, 1], ribbons)
  expect choose(wheel, [3, 2, 0, 1]) == [3, 2, 0, 1]
  expect choose(wheel, [2, 3, 0, 1]) == [0, 1, 2, 3]  // A tie.
  expect choose(wheel, [0, 2, 3, 1]) == [0, 1, 2, 3]  // Only better while it's broken.
}

test "a proposal that's worse in either period is refused, however much the other gains" {
  heavy = [Flow { from: 0, to: 2, points: 100 }, Flow { from: 1, to: 3, points: 100 }]
  light = [Flow { from: 0, to: 1, points: 1 }, Flow { from: 2, to: 3, points: 1 }]
  wheel = Wheel { ..wheel_of([0, 0, 0, 0], []), periods: each([heavy, light], [light, heavy]) }
  expect choose(wheel, [0, 2, 1, 3]) == [0, 1, 2, 3]
  expect choose(wheel, [0, 1, 3, 2]) == [0, 1, 3, 2]  // Better in one, and a tie in the other.
}

test "an order is turned to start with a partner's arc, and keeps its scores" (
  sample: Comparison,
  below: Percent,
  partner: PartnerIndex,
) {
  wheel = folding.fold(sample.ledger(), below, partner)
  order = supplied_order(wheel)
  turned = start_with(wheel, order, partner)
  expect wheel.arcs[turned[0]].partners == [partner]
  expect List.filled_by(order.size, start => order[start..] + order[..start]).has(turned)
  for ribbons in wheel.periods {
    expect crossings.score(ribbons, turned) == crossings.score(ribbons, order)
  }
}

test "a category stretches across the top only if others come between its arcs" {
  wheel = wheel_of([0, 0, 0, 1], [])
  expect stretches(wheel, [0, 1, 2, 3])
    == [Stretch { category: 0, first: 0, last: 2 }, Stretch { category: 1, first: 3, last: 3 }]
  expect stretches(wheel, [2, 3, 0, 1])
    == [Stretch { category: 0, first: 2, last: 0 }, Stretch { category: 1, first: 1, last: 1 }]
  expect stretches(wheel_of([0, 0], []), [1, 0]) == [Stretch { category: 0, first: 0, last: 1 }]
}
