// Turns partners into arcs and flows into ribbons, folding each category's minor partners together.
part proofs/folding

import ./ledger { Flow, Ledger, Partner }

pub type Percent = Decimal(2) where 0 <= it <= 100

// An arc stands for one partner, or for several that were folded. It holds their indexes.
pub data Arc { category: Size, partners: List<Size> }

// `write` is given the part of the name that comes from the list of partners.
pub fn Arc.name(self, supplied: Ledger, write: fn(Str) -> Text) -> Text {
  if @partners is [only] { return write(supplied.partners[only].name) }
  "Other {write(supplied.categories[@category])} ({@partners.size})"
}

// All periods share the arcs, and `periods` has each one's ribbons. `arc_of` has the index of each
// partner's arc.
pub data Wheel { arcs: List<Arc>, arc_of: List<Size>, periods: List<List<Flow>> }

pub fn Wheel.is_comparison(self) -> Bool { @periods.size > 1 }

pub spec fn sent(flows: [Flow], at: Int) -> Int {
  flows.sum(flow => if flow.from == at { flow.points } else { 0 })
}

pub spec fn received(flows: [Flow], at: Int) -> Int {
  flows.sum(flow => if flow.to == at { flow.points } else { 0 })
}

// The points that leave a partner or an arc, plus those that reach it.
pub spec fn traffic_at(flows: [Flow], at: Int) -> Int { sent(flows, at) + received(flows, at) }

fn traffic(flows: [Flow], count: Size) -> List<Int> {
  claim result.size == count
  claim every at in 0..count { result[at] == traffic_at(flows, at) }

  var totals = List.filled(count, 0)
  for flow in flows {
    totals[flow.from] += flow.points
    totals[flow.to] += flow.points
  }

  totals
}

// Each point leaves one partner and reaches one, so the wheel is twice as long as the total.
spec fn is_small(flows: [Flow], partner: Int, below: Percent) -> Bool {
  traffic_at(flows, partner) * 10_000 < below.units * 2 * flows.sum(flow => flow.points)
}

spec fn is_minor(supplied: Ledger, partner: Int, below: Percent, spared: Size?) -> Bool {
  not (spared is some(named) and named == partner)
    and every flows in supplied.periods { is_small(flows, partner, below) }
}

fn find_small(flows: [Flow], count: Size, below: Percent) -> List<Bool> {
  claim result.size == count
  claim every partner in 0..count { result[partner] == is_small(flows, partner, below) }

  limit = i128(below.units) * 2 * flows.sum(flow => flow.points)
  traffic(flows, count).map(points => i128(points) * 10_000 < limit)
}

fn find_minor(supplied: Ledger, below: Percent, spared: Size?) -> List<Bool> {
  claim result.size == supplied.partners.size
  claim every partner in 0..result.size {
    result[partner] == is_minor(supplied, partner, below, spared)
  }

  by_period = supplied.periods.map(flows => find_small(flows, supplied.partners.size, below))
  List.filled_by(supplied.partners.size, partner => {
    spared != partner and by_period.all(small => small[partner])
  })
}

// The arcs list just those partners that `arc_of` sends to them.
spec fn lists_match(arcs: [Arc], arc_of: [Size]) -> Bool {
  (every partner, arc in arc_of { arc < arcs.size and arcs[arc].partners.has(partner) })
    and every index, arc in arcs {
      every partner in arc.partners { partner < arc_of.size and arc_of[partner] == index }
    }
}

// No arc is empty, and each stands where the first of its partners was listed.
spec fn follows_partners(arcs: [Arc]) -> Bool {
  (every arc in arcs {
    arc.partners.size > 0 and every partner in arc.partners { arc.partners[0] <= partner }
  })
    and every later in 0..arcs.size {
      every earlier in 0..later { arcs[earlier].partners[0] < arcs[later].partners[0] }
    }
}

// Returns the arcs, and the index of each partner's arc.
fn assign_arcs(partners: [Partner], minor: [Bool]) -> (List<Arc>, List<Size>) {
  require minor.size == partners.size
  claim result.1.size == partners.size and lists_match(result.0, result.1)
  claim result.0.sum(arc => arc.partners.size) == partners.size and follows_partners(result.0)
  claim every partner, arc in result.1 {
    result.0[arc].category == partners[partner].category
      and (minor[partner] or result.0[arc].partners.size == 1)
  }

  // A category's minor partners all share one arc.
  claim every a in 0..partners.size {
    every b in 0..a {
      if minor[a] and minor[b] and partners[a].category == partners[b].category {
        result.1[a] == result.1[b]
      }
    }
  }

  var arcs = List<Arc>(), arc_of = List<Size>()
  var folds = Map<Size, Size>()  // The arc that holds each category's minor partners.
  for index, partner in partners {
    invariant arc_of.size == index and lists_match(arcs, arc_of)
    invariant arcs.sum(arc => arc.partners.size) == index and follows_partners(arcs)
    invariant every category, arc in folds { arc < arcs.size and arcs[arc].category == category }
    invariant every done, arc in arc_of {
      arcs[arc].category == partners[done].category
        and minor[done] == (folds.get(partners[done].category) == arc)
        and (minor[done] or arcs[arc].partners.size == 1)
    }

    if minor[index] and folds.get(partner.category) is some(arc) {
      arc_of.push(arc)
      arcs[arc].partners.push(index)
    } else {
      if minor[index] { folds[partner.category] = arcs.size }
      arc_of.push(arcs.size)
      arcs.push(Arc { category: partner.category, partners: [index] })
    }
  }

  (arcs, arc_of)
}

spec fn points_between(flows: [Flow], from: Int, to: Int) -> Int {
  flows.sum(flow => if flow.from == from and flow.to == to { flow.points } else { 0 })
}

// There's at most one ribbon from one arc to another, and none is empty.
spec fn is_merged(ribbons: [Flow]) -> Bool {
  every at, ribbon in ribbons {
    ribbon.points > 0 and every other in 0..at {
      ribbons[other].from != ribbon.from or ribbons[other].to != ribbon.to
    }
  }
}

// Adds up the flows that have the same two ends, and drops the empty ones.
fn merge(flows: [Flow]) -> List<Flow> {
  claim every from: Int, to: Int {
    points_between(result, from, to) == points_between(flows, from, to)
  }

  claim result.sum(flow => flow.points) == flows.sum(flow => flow.points)
  claim every at: Int {
    sent(result, at) == sent(flows, at) and received(result, at) == received(flows, at)
  }

  claim is_merged(result)
  claim every ribbon in result {
    any flow in flows { flow.from == ribbon.from and flow.to == ribbon.to }
  }

  var merged = List<Flow>(), indexes = Map<(Size, Size), Size>()
  for done, flow in flows {
    invariant every ends, index in indexes {
      index < merged.size and ends == (merged[index].from, merged[index].to)
    }

    invariant every index, ribbon in merged {
      ribbon.points > 0 and indexes.get((ribbon.from, ribbon.to)) == index
    }

    invariant every ribbon in merged {
      any source in flows { source.from == ribbon.from and source.to == ribbon.to }
    }

    invariant every from: Int, to: Int {
      points_between(merged, from, to) == points_between(flows[..done], from, to)
    }

    invariant every at: Int {
      sent(merged, at) == sent(flows[..done], at)
        and received(merged, at) == received(flows[..done], at)
    }

    if flow.points == 0 { continue }
    if indexes.get((flow.from, flow.to)) is some(index) {
      merged[index].points += flow.points
    } else {
      indexes[(flow.from, flow.to)] = merged.size
      merged.push(flow)
    }
  }

  merged
}

// The ribbons have all of the flows' points, each between the arcs of its two partners.
spec fn carries(ribbons: [Flow], flows: [Flow], arcs: [Arc]) -> Bool {
  ribbons.sum(ribbon => ribbon.points) == flows.sum(flow => flow.points)
    and (every ribbon in ribbons { ribbon.from < arcs.size and ribbon.to < arcs.size })
    and every from, source in arcs {
      every to, target in arcs {
        points_between(ribbons, from, to) == flows.sum(flow => {
          if source.partners.has(flow.from) and target.partners.has(flow.to) {
            flow.points
          } else {
            0
          }
        })
      }
    }
}

// What an arc sends and receives is what its partners do.
spec fn adds_up(ribbons: [Flow], flows: [Flow], arc_of: [Size], arc: Int) -> Bool {
  partners = range_list(0, arc_of.size)
  sent(ribbons, arc) == partners.sum(at => if arc_of[at] == arc { sent(flows, at) } else { 0 })
    and received(ribbons, arc)
      == partners.sum(at => if arc_of[at] == arc { received(flows, at) } else { 0 })
}

fn ribbons_of(flows: [Flow], arc_of: [Size]) -> List<Flow> {
  claim is_merged(result)
  claim every arcs: List<Arc> {
    if lists_match(arcs, arc_of) { carries(result, flows, arcs) }
  }

  claim every arc: Int { adds_up(result, flows, arc_of, arc) }

  moved = flows.map(flow => Flow { ..flow, from: arc_of[flow.from], to: arc_of[flow.to] })
  prove every arc: Int { adds_up(moved, flows, arc_of, arc) } by {
    regrouping_adds_up(moved, flows, arc_of, arc)
  }

  merge(moved)
}

// Folds the partners whose arcs would take up less than `below` percent of every period's wheel.
// The `spared` partner keeps an arc of its own, however small it is.
pub fn fold(supplied: Ledger, below: Percent, spared: Size? = none) -> Wheel {
  // Every partner is in exactly one arc, which is the one that `arc_of` gives.
  claim result.arc_of.size == supplied.partners.size and lists_match(result.arcs, result.arc_of)
  claim result.arcs.sum(arc => arc.partners.size) == supplied.partners.size

  // The arcs come in the order of the list.
  claim follows_partners(result.arcs)

  // An arc's partners are of its category, and only minor ones share it.
  claim every arc in result.arcs {
    every partner in arc.partners {
      partner < supplied.partners.size
        and supplied.partners[partner].category == arc.category
        and (arc.partners.size == 1 or is_minor(supplied, partner, below, spared))
    }
  }

  // A category's minor partners all share one arc.
  claim every arc in result.arcs {
    every partner in arc.partners {
      every other, listed in supplied.partners {
        if listed.category == arc.category
            and is_minor(supplied, partner, below, spared)
            and is_minor(supplied, other, below, spared) {
          arc.partners.has(other)
        }
      }
    }
  }

  // The spared partner is alone on its arc.
  claim if spared is some(partner) and partner < supplied.partners.size {
    result.arcs[result.arc_of[partner]].partners == [partner]
  }

  // No points are lost, invented or sent the wrong way, in any period.
  claim result.periods.size == supplied.periods.size
  claim every period, ribbons in result.periods {
    carries(ribbons, supplied.periods[period], result.arcs) and is_merged(ribbons)
  }

  // The figures of an arc's partners, as the table has them, add up to the arc's.
  claim every period, ribbons in result.periods {
    every arc in 0..result.arcs.size {
      adds_up(ribbons, supplied.periods[period], result.arc_of, arc)
    }
  }

  (arcs, arc_of) = assign_arcs(supplied.partners, find_minor(supplied, below, spared))
  periods = supplied.periods.map(flows => ribbons_of(flows, arc_of))
  Wheel { arcs, arc_of, periods }
}
