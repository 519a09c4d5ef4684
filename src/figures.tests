import csv
import ./folding { Percent }
import ./ordering
import ./samples { Comparison }
import ./slices { points_going }

test "a cell is quoted only for a comma, a double quote or a line break" {
  expect ["a,b", "5\" disk", "a\nb", "a\rb"].map(name => cell(name))
    == ["\"a,b\"", "\"5\"\" disk\"", "\"a\nb\"", "\"a\rb\""]
  name = each("a b", "a;b", "a\tb", "it's", "=1+1", "\u{feff}a", "\u{2069}\u{5d0}")
  expect cell(name) == name
}

test "any name is read back as it was" (name: Text) {
  expect csv.rows("a,{cell(name)},b\n", ',') == [["a", name, "b"]]
}

test "an arc's rows add up to the points that are drawn on it" (
  sample: Comparison,
  below: Percent,
) {
  supplied = each(sample.later.ledger(), sample.ledger())
  wheel = folding.fold(supplied, below)
  rows = csv.rows(to_csv(supplied, wheel), ',')[1..]
  expect rows.map(row => row[0]) == supplied.partners.map(partner => partner.name)
  for period, ribbons in wheel.periods {
    for arc, ends in slices.divide(ribbons, ordering.supplied_order(wheel)) {
      own = rows.filter(row => row[2] == wheel.arcs[arc].name(supplied, name => name))
      expect own.size == wheel.arcs[arc].partners.size
      expect own.sum(row => number(row[3 + 2 * period])) == points_going(ends, :outgoing)
      expect own.sum(row => number(row[4 + 2 * period])) == points_going(ends, :incoming)
    }
  }
}

test "a folded partner has its own change" {
  var supplied = ledger.parse("partner,category\nA,X\nB,X\n", "from,to,points\nA,A,3\nB,A,1\n")
  supplied.add_earlier("from,to,points\nA,B,4\n")
  expect to_csv(supplied, folding.fold(supplied, 100)) == """
    partner,category,arc,out_before,in_before,out,in,change
    A,X,Other X (2),4,0,3,4,+75%
    B,X,Other X (2),0,4,1,0,-75%

    """
}

fn number(digits: Str) -> Int { digits.to_int() else panic("not a number") }
