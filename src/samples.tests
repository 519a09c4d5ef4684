// Builds small ledgers from generated values, and wheels from their categories.
import ./folding { Arc, Wheel }
import ./ledger { Flow, Ledger, Partner }

pub type CategoryIndex = Int where 0 <= it <= 3
pub type PartnerIndex = Int where 0 <= it <= 11
pub data SampleFlow { from: PartnerIndex, to: PartnerIndex, points: u16 }
pub data Sample { categories: [CategoryIndex; 12], flows: List<SampleFlow> }

pub data Comparison { later: Sample, earlier: List<SampleFlow> }

// As in a real ledger, some points move.
fn period_of(generated: [SampleFlow]) -> List<Flow> {
  var flows = generated.map(flow => Flow { from: flow.from, to: flow.to, points: flow.points })
  flows.push(Flow { from: 0, to: 1, points: 1 })
  flows
}

// The categories come mixed, and some may have no partners.
pub fn Sample.ledger(self) -> Ledger {
  Ledger {
    categories: ["Airlines", "Hotels", "Shops", "Banks"],
    partners: List.filled_by(12, i => Partner { name: "P{i}", category: @categories[i] }),
    periods: [period_of(@flows)],
  }
}

pub fn Comparison.ledger(self) -> Ledger {
  Ledger { ..@later.ledger(), periods: [period_of(@earlier), period_of(@later.flows)] }
}

// A wheel of one period, whose arcs have these categories and no partners.
pub fn wheel_of(categories: [Size], ribbons: [Flow]) -> Wheel {
  Wheel {
    arcs: categories.map(category => Arc { category, partners: [] }),
    arc_of: [],
    periods: [ribbons],
  }
}
