import random
import ./ledger { max_points }
import ./samples { Sample }

// Walks around the wheel, and looks for the pattern a, b, a, b.
fn alternate(a: Flow, b: Flow, order: [Size]) -> Bool {
  var pattern = ""
  for arc in order {
    is_a = arc == a.from or arc == a.to
    is_b = arc == b.from or arc == b.to
    if is_a and is_b { return false }
    if is_a { pattern.add("a") }
    if is_b { pattern.add("b") }
  }

  pattern == "abab" or pattern == "baba"
}

test "the score is what comparing every pair of ribbons gives" (sample: Sample, seed: u32) {
  ribbons = sample.ledger().periods[0]
  var order = List<Size>.filled_by(12, arc => arc), rng = random.new(seed), expected = 0
  rng.shuffle(edit order)
  for index, a in ribbons {
    for b in ribbons[..index] {
      if alternate(a, b, order) { expected += a.points * b.points }
    }
  }

  expect score(ribbons, order) == expected
}

test "the largest crossing fits in a score" {
  half = max_points / 2
  ribbons = [Flow { from: 0, to: 2, points: half }, Flow { from: 3, to: 1, points: half }]
  expect score(ribbons, [0, 1, 2, 3]) == i128(half) * half
  expect score(ribbons, [0, 2, 1, 3]) == 0
}
