// The table of figures, which has each partner's own points, as CSV.
import ./change
import ./folding { Wheel, received, sent }
import ./ledger { Flow, Ledger }

data Totals { outgoing: Int, incoming: Int }

fn Totals.traffic(self) -> Int { @outgoing + @incoming }

// Returns each partner's totals.
fn tally(flows: [Flow], partner_count: Size) -> List<Totals> {
  claim result.size == partner_count
  claim every partner, totals in result {
    totals.outgoing == sent(flows, partner) and totals.incoming == received(flows, partner)
  }

  var totals = List.filled(partner_count, Totals { outgoing: 0, incoming: 0 })
  for flow in flows {
    totals[flow.from].outgoing += flow.points
    totals[flow.to].incoming += flow.points
  }

  totals
}

// The csv library would also quote a name that starts with a byte-order mark.
fn cell(name: Str) -> Text {
  if not name.chars.any(char => char is ',' | '"' | '\n' | '\r') { return name }
  "\"{name.replace("\"", "\"\"")}\""
}

pub fn to_csv(supplied: Ledger, wheel: Wheel) -> Text {
  periods = supplied.periods.map(flows => tally(flows, supplied.partners.size))
  arc_names = wheel.arcs.map(arc => cell(arc.name(supplied, name => name)))
  columns = if wheel.is_comparison() { "out_before,in_before,out,in,change" } else { "out,in" }
  var text = "partner,category,arc,{columns}\n"
  for index, partner in supplied.partners {
    category = supplied.categories[partner.category]
    text.add("{cell(partner.name)},{cell(category)},{arc_names[wheel.arc_of[index]]}")
    for totals in periods {
      text.add(",{totals[index].outgoing},{totals[index].incoming}")
    }

    if periods is [earlier, later] {
      text.add(",{change.describe(earlier[index].traffic(), later[index].traffic())}")
    }

    text.add("\n")
  }

  text
}
