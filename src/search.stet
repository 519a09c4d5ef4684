// Looks for an order with a low score. It slides each category and each arc to its best place until
// nothing improves, and then shakes the best order so far and tries again.
//
// Orders here are circular: one may start anywhere, even inside a category.
import random
import ./crossings
import ./folding { Wheel }
import ./ordering

// Effort is counted in arcs and ribbon ends visited and not in time, so that the same input gives
// the same wheel on every machine. This much takes a few seconds, and only large wheels use it all.
const default_effort = 500_000_000
const shakes = 300

// One end of a ribbon, as seen from the arc at its other end.
data Link { arc: Size, points: Int }

type Search { wheel: read Wheel, links: List<List<Link>>, categories: List<Size>, effort: Int }

fn Search.new(wheel: Wheel, effort: Int) -> Search {
  var links = List.filled(wheel.arcs.size, List<Link>())
  for ribbon in wheel.periods[0] {
    if ribbon.from == ribbon.to { continue }
    links[ribbon.from].push(Link { arc: ribbon.to, points: ribbon.points })
    links[ribbon.to].push(Link { arc: ribbon.from, points: ribbon.points })
  }

  Search { wheel, links, categories: Set.of(wheel.arcs.map(arc => arc.category)).keys(), effort }
}

fn Search.category(self, arc: Size) -> Size { @wheel.arcs[arc].category }

fn Search.spend(edit self, passes: Int) {
  @effort -= passes * (@wheel.arcs.size + 2 * @wheel.periods[0].size)
}

fn Search.score(edit self, order: [Size]) -> i128 {
  @spend(8)
  crossings.score(@wheel.periods[0], order)
}

// Turns the order so that it starts with the category, and returns how many arcs that has.
fn Search.turn_to(self, edit order: List<Size>, category: Size) -> Size {
  start = order.find_where(arc => @category(arc) == category) else panic("a category has arcs")
  order.rotate_left(start)
  if order.find_last_where(arc => @category(arc) != category) is some(last_other) {
    order.rotate_left(last_other + 1)
  }

  order.count(arc => @category(arc) == category)
}

// The run is the first `size` arcs. Item k of the result is the change in score from moving it past
// the next k arcs. Only the crossings between its ribbons and the passed arc's change at each step.
fn Search.slide_costs(self, order: [Size], size: Size) -> List<i128> {
  place_of = crossings.places(order)

  // before[p] has the points that ribbons between the run and the rest leave at places below p.
  var before = List.filled(order.size + 1, 0)
  for place in 0..size {
    for link in @links[order[place]] {
      if place_of[link.arc] < size { continue }
      before[place + 1] += link.points
      before[place_of[link.arc] + 1] += link.points
    }
  }

  for place in 0..order.size { before[place + 1] += before[place] }

  outward = before[size]
  var costs: List<i128> = [0], cost: i128 = 0
  for passed in size..order.size {
    for link in @links[order[passed]] {
      far = place_of[link.arc]
      newly_crossed = if far < size {
        // This ribbon now leaves the run on its other side.
        before[far] - (outward - before[far + 1])
      } else {
        // The run is now on this ribbon's other side.
        (low, high) = (min(passed, far), max(passed, far))
        inside = before[high] - before[low + 1]
        outside = outward - (before[high + 1] - before[low])
        if far > passed { outside - inside } else { inside - outside }
      }

      cost += i128(link.points) * newly_crossed
    }

    costs.push(cost)
  }

  costs
}

// Moves the first `size` arcs to the best gap that `fits` allows, given the categories on its two
// sides. Returns whether that lowered the score.
fn Search.slide(
  edit self,
  edit order: List<Size>,
  size: Size,
  fits: fn(Size, Size) -> Bool,
) -> Bool {
  @spend(1)
  costs = @slide_costs(order, size)
  var best = 0
  for passed in 1..order.size - size {
    gap = size + passed
    if costs[passed] < costs[best] and fits(@category(order[gap - 1]), @category(order[gap])) {
      best = passed
    }
  }

  order[..size + best].rotate_left(size)
  best > 0
}

// Slides the category, and turns it back to front if that helps. Returns whether either did.
fn Search.improve_category(edit self, edit order: List<Size>, category: Size) -> Bool {
  size = @turn_to(edit order, category)
  var is_flipped = false
  if size > 1 {
    unflipped = @score(order)
    order[..size].reverse()
    is_flipped = @score(order) < unflipped
    if not is_flipped { order[..size].reverse() }
  }

  @slide(edit order, size, (left, right) => left != right) or is_flipped
}

fn Search.improve_arc(edit self, edit order: List<Size>, arc: Size) -> Bool {
  category = @category(arc)
  order.rotate_left(order.find(arc) else panic("an order has every arc"))
  @slide(edit order, 1, (left, right) => left == category or right == category)
}

fn Search.settle(edit self, edit order: List<Size>) {
  var has_improved = true
  while has_improved {
    has_improved = false
    for index in 0..@categories.size {
      if @effort <= 0 { return }
      if @improve_category(edit order, @categories[index]) { has_improved = true }
    }

    for arc in 0..order.size {
      if @effort <= 0 { return }
      if @improve_arc(edit order, arc) { has_improved = true }
    }
  }
}

// Shuffles one category, and moves it to after another.
fn Search.shake(self, edit order: List<Size>, edit rng: random.Rng) {
  size = @turn_to(edit order, @categories[rng.below(@categories.size)])
  rng.shuffle(edit order[..size])
  other = @categories[rng.below(@categories.size)]
  last = order.find_last_where(arc => @category(arc) == other) else panic("a category has arcs")
  order[..last + 1].rotate_left(size)
}

// The result starts with the same category as the supplied order.
pub fn propose(wheel: Wheel, effort: Int = default_effort) -> List<Size> {
  var search = Search.new(wheel, effort), rng = random.new(1)
  var best = ordering.supplied_order(wheel)
  search.settle(edit best)
  var best_score = search.score(best)
  for _ in 0..shakes {
    if best_score == 0 or search.effort <= 0 { break }
    var trial = copy best
    for _ in 0..=rng.below(3) { search.shake(edit trial, edit rng) }
    search.settle(edit trial)
    trial_score = search.score(trial)
    if trial_score < best_score {
      best = trial
      best_score = trial_score
    }
  }

  if search.categories.first() is some(first) { _ = search.turn_to(edit best, first) }
  best
}
