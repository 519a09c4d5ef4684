import random
import ./folding
import ./samples { Sample }

test "an arc's ends fan out clockwise, and a loop has two" {
  ribbons = [
    Flow { from: 0, to: 1, points: 10 },
    Flow { from: 0, to: 0, points: 1 },
    Flow { from: 2, to: 0, points: 5 },
    Flow { from: 0, to: 2, points: 3 },
  ]
  ends = divide(ribbons, [0, 1, 2])[0]
  expect ends.map(end => "{end.start}+{end.points} {end.direction}")
    == ["0+3 outgoing", "3+5 incoming", "8+10 outgoing", "18+1 outgoing", "19+1 incoming"]
  expect points_going(ends, :outgoing) == 14 and points_going(ends, :incoming) == 6
}

test "ribbons' ends alternate just where the score counts a crossing" (sample: Sample, seed: u32) {
  ribbons = folding.fold(sample.ledger(), 0).periods[0]
  var order = List<Size>.filled_by(12, arc => arc), rng = random.new(seed), drawn = 0
  rng.shuffle(edit order)
  divided = divide(ribbons, order)
  around = order.flat_map(arc => divided[arc].map(end => end.ribbon))
  for a in 0..ribbons.size {
    expect around.count(ribbon => ribbon == a) == 2
    for b in 0..a {
      pair = around.filter(ribbon => ribbon == a or ribbon == b)
      if pair[0] == pair[2] { drawn += ribbons[a].points * ribbons[b].points }
    }
  }

  expect crossings.score(ribbons, order) == drawn
}
