// The table of figures, which has each partner's own points, as CSV.
import ./folding { Wheel }
import ./ledger { Flow, Ledger }

data Totals { outgoing: Int, incoming: Int }

// Returns each partner's totals.
fn tally(flows: [Flow], partner_count: Size) -> List<Totals> {
  var totals = List.filled(partner_count, Totals { outgoing: 0, incoming: 0 })
  for flow in flows {
    totals[flow.from].outgoing += flow.points
    totals[flow.to].incoming += flow.points
  }

  totals
}

// The csv library would also quote a name that starts with a byte-order mark.
fn cell(name: Str) -> Text {
  if not name.chars.any(char => char is ',' | '"' | '\n' | '\r') { return name }
  "\"{name.replace("\"", "\"\"")}\""
}

pub fn to_csv(supplied: Ledger, wheel: Wheel) -> Text {
  totals = tally(supplied.periods[0], supplied.partners.size)
  arc_names = wheel.arcs.map(arc => cell(arc.name(supplied, name => name)))
  var text = "partner,category,arc,out,in\n"
  for index, partner in supplied.partners {
    category = supplied.categories[partner.category]
    text.add("{cell(partner.name)},{cell(category)},{arc_names[wheel.arc_of[index]]}")
    text.add(",{totals[index].outgoing},{totals[index].incoming}\n")
  }

  text
}
