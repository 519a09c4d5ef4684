// A and B are in one category. With four arcs, the first and last places have the same lightness.
fn example() -> Ledger {
  ledger.parse("partner,category\nA,X\nB,X\nC,Y\nD,Z\n", "from,to,points\nA,B,1\nC,D,9\n") catch e {
    panic("the example is valid: {e.message}")
  }
}

test "a category that stretches across the top has one ring, which runs clockwise over it" {
  supplied = example()
  wheel = folding.fold(supplied, 0)
  order: List<Size> = [1, 2, 3, 0]
  drawing = Drawing.new(supplied, wheel, order)
  arcs = drawing.layout.periods[0].arcs
  radius = drawing.rim + category_outer
  (left, right) = (shapes.polar(radius, arcs[0].start), shapes.polar(radius, arcs[1].end))
  rings = drawing.category_rings(:only)
  expect rings.size == 3 and left.x < 0.0 < right.x
  expect rings[0].xml().contains("M{left.pair()}A314.00,314.00 0 0 1 {right.pair()}L")
}

test "a category's shades run on across the top" {
  supplied = example()
  wheel = folding.fold(supplied, 0)
  shades = Drawing.new(supplied, wheel, [1, 2, 3, 0]).shades
  expect shades[0] != shades[1]
  expect shades == Drawing.new(supplied, wheel, [0, 1, 2, 3]).shades
}
