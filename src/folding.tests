import ./samples { Sample }

// Out of a wheel of 2,000, Spa has 4, Hut 6, Cub 20 and Pen 10.
fn example() -> Ledger {
  ledger.parse(
    "partner,category\nSky,Air\nSpa,Hotel\nInn,Hotel\nHut,Hotel\nCub,Hotel\nPen,Shop\n",
    "from,to,points\nSky,Inn,963\nSky,Spa,1\nSky,Hut,3\nSpa,Hut,3\nCub,Sky,20\nSky,Pen,10\n",
  ) catch e {
    panic("the example is valid: {e.message}")
  }
}

test "minor partners fold within their category, and one that's right at the limit doesn't" {
  wheel = fold(example(), 1)
  expect wheel.arcs.map(arc => arc.partners) == [[0], [1, 3], [2], [4], [5]]
  expect wheel.ribbons.map(r => "{r.from}>{r.to} {r.points}")
    == ["0>2 963", "0>1 4", "1>1 3", "3>0 20", "0>4 10"]
  expect fold(example(), 1.01).arcs[1].partners == [1, 3, 4]
}

test "a limit of 0 folds nobody, and a limit of 100 leaves an arc for each category" {
  expect fold(example(), 0).arcs.size == 6
  expect fold(example(), 100).arcs.map(arc => arc.partners) == [[0], [1, 2, 3, 4], [5]]
}

test "a ribbon has all the points from one arc's partners to another's" (
  sample: Sample,
  below: Percent,
) {
  supplied = sample.ledger()
  wheel = fold(supplied, below)
  for from, source in wheel.arcs {
    for to, target in wheel.arcs {
      total = supplied.flows
        .filter(flow => source.partners.has(flow.from) and target.partners.has(flow.to))
        .sum(flow => flow.points)
      ribbons = wheel.ribbons.filter(ribbon => ribbon.from == from and ribbon.to == to)
      expect ribbons.size == min(total, 1) and ribbons.sum(ribbon => ribbon.points) == total
    }
  }
}
