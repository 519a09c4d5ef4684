test "halves round away from zero, and a change that rounds to zero has no sign" {
  expect [201, 199, 200, 225, 175, 0].map(after => describe(200, after))
    == ["+1%", "-1%", "0%", "+13%", "-13%", "-100%"]
  expect describe(201, each(200, 202)) == "0%"
}

test "a rise from nothing is new" {
  expect describe(0, 0) == "0%" and describe(0, each(1, 2 * max_points)) == "new"
}

test "the largest figures are exact" {
  expect describe(1, 2 * max_points) == "+199999999999999999900%"
  expect describe(2 * max_points, 1) == "-100%"
  half = max_points / 100
  expect describe(2 * max_points, 2 * max_points - half) == "-1%"
  expect describe(2 * max_points, 2 * max_points - half + 1) == "0%"
}
