import ./ledger { Flow, max_points }
import ./samples { Comparison, PartnerIndex, Sample, wheel_of }

fn stretch_count(wheel: Wheel, order: [Size]) -> Int {
  order.map(arc => wheel.arcs[arc].category).chunks_by(category => category).size
}

fn allowed_sum(wheel: Wheel, limits: [i128], order: [Size]) -> i128? {
  var sum: i128 = 0
  for period, ribbons in wheel.periods {
    score = crossings.score(ribbons, order)
    if score > limits[period] { return none }
    sum += score
  }

  sum
}

// Tries every order that starts with order[..fixed], and has three unbroken categories. Returns the
// lowest sum of scores, among those that keep each period within its limit.
fn lowest_score(wheel: Wheel, limits: [i128], edit order: List<Size>, fixed: Size) -> i128? {
  if stretch_count(wheel, order[..fixed]) > 3 { return none }
  if fixed == order.size { return allowed_sum(wheel, limits, order) }
  var scores = List<i128>()
  for next in fixed..order.size {
    order.swap(fixed, next)
    if lowest_score(wheel, limits, edit order, fixed + 1) is some(score) { scores.push(score) }
    order.swap(fixed, next)
  }

  scores.min()
}

test "a slide costs what scoring the whole wheel again says" (sample: Sample, last: PartnerIndex) {
  wheel = folding.fold(sample.ledger(), 0)
  order = ordering.supplied_order(wheel)
  for passed, cost in slide_costs(links_of(wheel.periods[0], order.size), order, last + 1) {
    var moved = copy order
    moved[..last + 1 + passed].rotate_left(last + 1)
    expect cost
      == crossings.score(wheel.periods[0], moved) - crossings.score(wheel.periods[0], order)
  }
}

test "a proposal is whole, unbroken and no worse, wherever the effort runs out" (
  sample: Sample,
  effort: u16,
) {
  wheel = folding.fold(sample.ledger(), 0)
  supplied = ordering.supplied_order(wheel)
  proposal = propose(wheel, effort)
  expect proposal.sorted() == supplied.sorted()
  expect stretch_count(wheel, proposal) == stretch_count(wheel, supplied)
  expect crossings.score(wheel.periods[0], proposal) <= crossings.score(wheel.periods[0], supplied)
}

test "finds the best of all orders on small wheels" {
  var rng = random.new(each(0..12)), ribbons = List<Flow>()
  for _ in 0..20 {
    ribbons.push(Flow { from: rng.below(8), to: rng.below(8), points: rng.between(1, 30).pow(3) })
  }

  wheel = wheel_of([0, 0, 0, 1, 1, 1, 2, 2], ribbons)
  var order = ordering.supplied_order(wheel)
  expect lowest_score(wheel, [i128.max_value()], edit order, 0)
    == crossings.score(ribbons, propose(wheel))
}

test "a proposal for two periods is no worse in either, wherever the effort runs out" (
  sample: Comparison,
  effort: u16,
) {
  wheel = folding.fold(sample.ledger(), 0)
  supplied = ordering.supplied_order(wheel)
  proposal = propose(wheel, effort)
  expect proposal.sorted() == supplied.sorted()
  expect stretch_count(wheel, proposal) == stretch_count(wheel, supplied)
  for ribbons in wheel.periods {
    expect crossings.score(ribbons, proposal) <= crossings.score(ribbons, supplied)
  }
}

test "the scores that are kept while an order settles are its real ones" (sample: Comparison) {
  wheel = folding.fold(sample.ledger(), 0)
  var order = ordering.supplied_order(wheel)
  var search = Search.new(wheel, order, default_effort)
  _ = search.settle(edit order)
  expect search.scores == wheel.periods.map(ribbons => crossings.score(ribbons, order))
}

fn random_period(edit rng: random.Rng) -> List<Flow> {
  var ribbons = List<Flow>()
  scale = [1, 1000][rng.below(2)]
  for _ in 0..rng.between(4, 20) {
    points = scale * rng.between(1, 30).pow(2)
    ribbons.push(Flow { from: rng.below(8), to: rng.below(8), points })
  }

  ribbons
}

test "finds the lowest sum of the orders that are no worse in either period, on small wheels" {
  var rng = random.new(each(0..40))
  categories: List<Size> = each([0, 0, 0, 1, 1, 1, 2, 2], [0, 0, 0, 0, 0, 0, 1, 2])
  periods: List<List<Flow>> = [random_period(edit rng), random_period(edit rng)]
  wheel = Wheel { ..wheel_of(categories, []), periods }
  var order = ordering.supplied_order(wheel)
  limits = periods.map(ribbons => crossings.score(ribbons, order))
  expect allowed_sum(wheel, limits, propose(wheel)) == lowest_score(wheel, limits, edit order, 0)
}

test "when some ribbons have to cross, the lightest do" {
  heavy = each(1000, max_points / 5)
  wheel = wheel_of(
    [0, 1, 2, 3],
    [
      Flow { from: 0, to: 2, points: heavy },
      Flow { from: 1, to: 3, points: heavy },
      Flow { from: 0, to: 3, points: heavy },
      Flow { from: 1, to: 2, points: heavy },
      Flow { from: 0, to: 1, points: 2 },
      Flow { from: 2, to: 3, points: 3 },
    ],
  )
  expect crossings.score(wheel.periods[0], propose(wheel)) == 2 * 3
}

test "untangles a ring of 30 partners that was listed out of order" {
  ribbons = List.filled_by(30, i => Flow { from: i * 7 % 30, to: (i + 1) * 7 % 30, points: 1 + i })
  wheel = wheel_of(List<Size>.filled(30, 0), ribbons)
  expect crossings.score(ribbons, propose(wheel)) == 0
}
