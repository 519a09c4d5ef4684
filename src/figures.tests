import csv
import ./folding { Percent }
import ./ordering
import ./samples { Sample }
import ./slices { points_going }

test "a cell is quoted only for a comma, a double quote or a line break" {
  expect ["a,b", "5\" disk", "a\nb", "a\rb"].map(name => cell(name))
    == ["\"a,b\"", "\"5\"\" disk\"", "\"a\nb\"", "\"a\rb\""]
  name = each("a b", "a;b", "a\tb", "it's", "=1+1", "\u{feff}a", "\u{2069}\u{5d0}")
  expect cell(name) == name
}

test "any name is read back as it was" (name: Text) {
  expect csv.rows("a,{cell(name)},b\n", ',') == [["a", name, "b"]]
}

test "an arc's rows add up to the points that are drawn on it" (sample: Sample, below: Percent) {
  supplied = sample.ledger()
  wheel = folding.fold(supplied, below)
  rows = csv.rows(to_csv(supplied, wheel), ',')[1..]
  expect rows.map(row => row[0]) == supplied.partners.map(partner => partner.name)
  for arc, ends in slices.divide(wheel.periods[0], ordering.supplied_order(wheel)) {
    own = rows.filter(row => row[2] == wheel.arcs[arc].name(supplied, name => name))
    expect own.size == wheel.arcs[arc].partners.size
    expect own.sum(row => number(row[3])) == points_going(ends, :outgoing)
    expect own.sum(row => number(row[4])) == points_going(ends, :incoming)
  }
}

fn number(digits: Str) -> Int { digits.to_int() else panic("not a number") }
