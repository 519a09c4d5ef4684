// Looks for an order with a low score. It slides each category and each arc to its best place until
// nothing improves, and then shakes the best order so far and tries again.
//
// With two periods, it looks for the lowest sum of their scores, among the orders that are no worse
// than the supplied one in either.
//
// Orders here are circular: one may start anywhere, even inside a category.
import random
import ./crossings
import ./folding { Wheel }
import ./ledger { Flow }
import ./ordering

// Effort is counted in arcs and ribbon ends visited and not in time, so that the same input gives
// the same wheel on every machine. This much takes a few seconds, and only large wheels use it all.
const default_effort = 500_000_000
const shakes = 300

// What's charged for scoring, in passes over the wheel. These decide where a long search stops, so
// changing one changes the pictures of large wheels.
const flip_passes = 16
const settle_passes = 8

// One end of a ribbon, as seen from the arc at its other end.
data Link { arc: Size, points: Int }

// Lower is better. `excess` is how far the periods' scores are above the supplied order's. It
// counts first, so a shake that makes one period worse is led back to an order that's allowed.
data Rank { excess: i128, total: i128 }

Rank is Ordered

type Search {
  wheel: read Wheel,
  links: List<List<List<Link>>>,  // by period, and then by arc
  categories: List<Size>,
  supplied_scores: List<i128>,  // by period
  scores: List<i128>,           // by period, for the order that's being settled
  effort: Int,
}

fn links_of(ribbons: [Flow], arc_count: Size) -> List<List<Link>> {
  var links = List.filled(arc_count, List<Link>())
  for ribbon in ribbons {
    if ribbon.from == ribbon.to { continue }
    links[ribbon.from].push(Link { arc: ribbon.to, points: ribbon.points })
    links[ribbon.to].push(Link { arc: ribbon.from, points: ribbon.points })
  }

  links
}

fn scores_of(wheel: Wheel, order: [Size]) -> List<i128> {
  wheel.periods.map(ribbons => crossings.score(ribbons, order))
}

fn Search.new(wheel: Wheel, supplied: [Size], effort: Int) -> Search {
  scores = scores_of(wheel, supplied)
  Search {
    wheel,
    links: wheel.periods.map(ribbons => links_of(ribbons, wheel.arcs.size)),
    categories: Set.of(wheel.arcs.map(arc => arc.category)).keys(),
    supplied_scores: scores,
    scores,
    effort,
  }
}

fn Search.category(self, arc: Size) -> Size { @wheel.arcs[arc].category }

fn Search.spend(edit self, passes: Int) {
  @effort -= passes * @wheel.periods.sum(ribbons => @wheel.arcs.size + 2 * ribbons.size)
}

// Ranks the order that's being settled, once each period's score has changed by `change(period)`.
fn Search.rank(self, change: fn(Size) -> i128) -> Rank {
  var rank = Rank { excess: 0, total: 0 }
  for period, score in @scores {
    changed = score + change(period)
    rank.excess += max(changed - @supplied_scores[period], 0)
    rank.total += changed
  }

  rank
}

// Turns the order so that it starts with the category, and returns how many arcs that has.
fn Search.turn_to(self, edit order: List<Size>, category: Size) -> Size {
  start = order.find_where(arc => @category(arc) == category) else panic("a category has arcs")
  order.rotate_left(start)
  if order.find_last_where(arc => @category(arc) != category) is some(last_other) {
    order.rotate_left(last_other + 1)
  }

  order.count(arc => @category(arc) == category)
}

// The run is the first `size` arcs. Item k of the result is the change in score from moving it past
// the next k arcs. Only the crossings between its ribbons and the passed arc's change at each step.
fn slide_costs(links: [List<Link>], order: [Size], size: Size) -> List<i128> {
  place_of = crossings.places(order)

  // before[p] has the points that ribbons between the run and the rest leave at places below p.
  var before = List.filled(order.size + 1, 0)
  for place in 0..size {
    for link in links[order[place]] {
      if place_of[link.arc] < size { continue }
      before[place + 1] += link.points
      before[place_of[link.arc] + 1] += link.points
    }
  }

  for place in 0..order.size { before[place + 1] += before[place] }

  outward = before[size]
  var costs = List.filled(order.size - size + 1, i128(0)), cost: i128 = 0
  for passed in size..order.size {
    for link in links[order[passed]] {
      far = place_of[link.arc]
      newly_crossed = if far < size {
        // This ribbon now leaves the run on its other side.
        before[far] - (outward - before[far + 1])
      } else {
        // The run is now on this ribbon's other side.
        (low, high) = (min(passed, far), max(passed, far))
        inside = before[high] - before[low + 1]
        outside = outward - (before[high + 1] - before[low])
        if far > passed { outside - inside } else { inside - outside }
      }

      cost += i128(link.points) * newly_crossed
    }

    costs[passed - size + 1] = cost
  }

  costs
}

// Moves the first `size` arcs to the best gap that `fits` allows, given the categories on its two
// sides. Returns whether that improved the order.
fn Search.slide(
  edit self,
  edit order: List<Size>,
  size: Size,
  fits: fn(Size, Size) -> Bool,
) -> Bool {
  @spend(1)
  costs = @links.map(links => slide_costs(links, order, size))
  var best = 0, best_rank = @rank(_ => 0)
  for period_costs in costs {
    for passed, cost in period_costs[..order.size - size] {
      if cost >= 0 { continue }  // A gap can only be better if it lowers some period's score.
      gap = size + passed
      if not fits(@category(order[gap - 1]), @category(order[gap])) { continue }
      rank = @rank(period => costs[period][passed])
      if rank < best_rank {
        best = passed
        best_rank = rank
      }
    }
  }

  for period, edit score in @scores { score += costs[period][best] }
  order[..size + best].rotate_left(size)
  best > 0
}

// Slides the category, and turns it back to front if that helps. Returns whether either did.
fn Search.improve_category(edit self, edit order: List<Size>, category: Size) -> Bool {
  size = @turn_to(edit order, category)
  var is_flipped = false
  if size > 1 {
    @spend(flip_passes)
    order[..size].reverse()
    flipped = scores_of(@wheel, order)
    is_flipped = @rank(period => flipped[period] - @scores[period]) < @rank(_ => 0)
    if is_flipped { @scores = flipped } else { order[..size].reverse() }
  }

  @slide(edit order, size, (left, right) => left != right) or is_flipped
}

fn Search.improve_arc(edit self, edit order: List<Size>, arc: Size) -> Bool {
  category = @category(arc)
  order.rotate_left(order.find(arc) else panic("an order has every arc"))
  @slide(edit order, 1, (left, right) => left == category or right == category)
}

fn Search.improve_all(edit self, edit order: List<Size>) {
  var has_improved = true
  while has_improved {
    has_improved = false
    for index in 0..@categories.size {
      if @effort <= 0 { return }
      if @improve_category(edit order, @categories[index]) { has_improved = true }
    }

    for arc in 0..order.size {
      if @effort <= 0 { return }
      if @improve_arc(edit order, arc) { has_improved = true }
    }
  }
}

fn Search.settle(edit self, edit order: List<Size>) -> Rank {
  @scores = scores_of(@wheel, order)
  @improve_all(edit order)
  @spend(settle_passes)
  @rank(_ => 0)
}

// Shuffles one category, and moves it to after another.
fn Search.shake(self, edit order: List<Size>, edit rng: random.Rng) {
  size = @turn_to(edit order, @categories[rng.below(@categories.size)])
  rng.shuffle(edit order[..size])
  other = @categories[rng.below(@categories.size)]
  last = order.find_last_where(arc => @category(arc) == other) else panic("a category has arcs")
  order[..last + 1].rotate_left(size)
}

// The result starts with the same category as the supplied order.
pub fn propose(wheel: Wheel, effort: Int = default_effort) -> List<Size> {
  var best = ordering.supplied_order(wheel)
  var search = Search.new(wheel, best, effort), rng = random.new(1)
  var best_rank = search.settle(edit best)
  for _ in 0..shakes {
    if best_rank.total == 0 or search.effort <= 0 { break }
    var trial = copy best
    for _ in 0..=rng.below(3) { search.shake(edit trial, edit rng) }
    trial_rank = search.settle(edit trial)
    if trial_rank < best_rank {
      best = trial
      best_rank = trial_rank
    }
  }

  if search.categories.first() is some(first) { _ = search.turn_to(edit best, first) }
  best
}
