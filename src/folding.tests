import ./samples { Comparison, PartnerIndex, Sample }

// Out of a wheel of 2,000, Spa has 4, Hut 6, Cub 20 and Pen 10.
fn example() -> Ledger {
  ledger.parse(
    "partner,category\nSky,Air\nSpa,Hotel\nInn,Hotel\nHut,Hotel\nCub,Hotel\nPen,Shop\n",
    "from,to,points\nSky,Inn,963\nSky,Spa,1\nSky,Hut,3\nSpa,Hut,3\nCub,Sky,20\nSky,Pen,10\n",
  ) catch e {
    panic("the example is valid: {e.message}")
  }
}

test "minor partners fold within their category, and one that's right at the limit doesn't" {
  wheel = fold(example(), 1)
  expect wheel.arcs.map(arc => arc.partners) == [[0], [1, 3], [2], [4], [5]]
  expect wheel.periods[0].map(r => "{r.from}>{r.to} {r.points}")
    == ["0>2 963", "0>1 4", "1>1 3", "3>0 20", "0>4 10"]
  expect fold(example(), 1.01).arcs[1].partners == [1, 3, 4]
}

test "a limit of 0 folds nobody, and a limit of 100 leaves an arc for each category" {
  expect fold(example(), 0).arcs.size == 6
  expect fold(example(), 100).arcs.map(arc => arc.partners) == [[0], [1, 2, 3, 4], [5]]
}

test "a partner is minor only if it's below the limit in both periods, each by its own total" {
  var supplied = example()

  // Out of 200,000, Spa has 1,999 and Hut 2,000. Inn and Cub have nothing.
  supplied.add_earlier("from,to,points\nSky,Spa,1999\nHut,Sky,2000\nSky,Sky,96001\n")
  expect fold(supplied, 1).arcs.size == 6
  expect fold(supplied, 1.01).arcs.map(arc => arc.partners) == [[0], [1, 3, 4], [2], [5]]
}

test "two partners share an arc just if they would in each period alone" (
  sample: Comparison,
  below: Percent,
) {
  supplied = sample.ledger()
  arc_of = fold(supplied, below).arc_of
  alone = supplied.periods.map(flows => fold(Ledger { ..supplied, periods: [flows] }, below))
  for a in 0..arc_of.size {
    for b in 0..a {
      expect (arc_of[a] == arc_of[b]) == alone.all(wheel => wheel.arc_of[a] == wheel.arc_of[b])
    }
  }
}

test "a ribbon has all the points from one arc's partners to another's" (
  sample: Sample,
  below: Percent,
) {
  supplied = sample.ledger()
  wheel = fold(supplied, below)
  for from, source in wheel.arcs {
    for to, target in wheel.arcs {
      total = supplied.periods[0]
        .filter(flow => source.partners.has(flow.from) and target.partners.has(flow.to))
        .sum(flow => flow.points)
      ribbons = wheel.periods[0].filter(ribbon => ribbon.from == from and ribbon.to == to)
      expect ribbons.size == min(total, 1) and ribbons.sum(ribbon => ribbon.points) == total
    }
  }
}

test "a spared partner leaves its category's folded arc, and may leave another alone there" {
  expect fold(example(), 1.01, spared: 1).arcs.map(arc => arc.partners)
    == [[0], [1], [2], [3, 4], [5]]
  expect fold(example(), 1, spared: 3).arcs.size == 6
}

test "a spared partner has its own arc, and the others fold as usual" (
  sample: Comparison,
  below: Percent,
  spared: PartnerIndex,
) {
  supplied = each(sample.later.ledger(), sample.ledger())
  usual = fold(supplied, below).arc_of
  arc_of = fold(supplied, below, spared).arc_of
  for a in 0..arc_of.size {
    for b in 0..a {
      expect (arc_of[a] == arc_of[b]) == (usual[a] == usual[b] and a != spared and b != spared)
    }
  }
}
