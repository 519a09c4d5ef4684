test "a band runs clockwise outside, and back inside" {
  expect band(Span { start: 0.0, end: pi / 2.0 }, 10.0, 20.0)
    == "M0.00,-20.00A20.00,20.00 0 0 1 20.00,0.00L10.00,0.00A10.00,10.00 0 0 0 0.00,-10.00Z"
}

test "a curve between opposite sides is straight" {
  expect across(90.0, 0.0, pi) == "C0.00,-30.00 0.00,30.00 0.00,90.00"
}

test "a ribbon's head touches the rim at its middle, and not at its sides" {
  path = ribbon(Span { start: 0.0, end: 0.2 }, Span { start: 2.0, end: 2.4 }, 80.0, 100.0)
  for angle in [0.0, 0.2, 2.2] { expect path.contains(polar(100.0, angle).pair()) }
  for angle in [2.0, 2.4] {
    expect path.contains(polar(80.0, angle).pair())
      and not path.contains(polar(100.0, angle).pair())
  }
}
