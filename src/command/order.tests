// The order that's drawn, as the summary's scores show it.
import random
import server/scenarios { run_command }
import ../main { Inputs, five_partners, flows_csv, with_inputs }

test "prints a summary" with scenarios {
  with_inputs(five_partners, () => {
    expect run_command("partners flows").stderr == """
      Points:   1,000 in 3 ribbons
      Partners: 5 on 4 arcs
      Score:    6000 as supplied, 0 as drawn, down 100.0%

      """
  })
}

test "--keep-order leaves the tangle" with scenarios {
  with_inputs(five_partners, () => {
    expect run_command("partners flows --keep-order").stderr
      .ends_with("6000 as supplied, 6000 as drawn\n")
  })
}

test "a mixed list is scored as gathered, and its fall is a share of that" with scenarios {
  // As written, nothing crosses.
  inputs = Inputs.of_rows(
    partners: "A,Airlines; B,Hotels; C,Shops; D,Airlines; E,Hotels; F,Shops",
    flows: "A,B,1; B,C,1; C,D,1; D,E,1; E,F,1; F,A,1",
  )
  with_inputs(inputs, () => {
    expect run_command("partners flows").stderr
      .ends_with("Score:    5 as supplied, 3 as drawn, down 40.0%\n")
  })
}

test "a list that ends in its first category keeps its score with --keep-order" with scenarios {
  inputs = Inputs.of_rows(
    partners: "A,Airlines; B,Hotels; C,Hotels; D,Airlines",
    flows: "A,B,10; C,D,20; A,C,3; B,D,7",
  )
  with_inputs(inputs, () => {
    drawn = run_command("partners flows --keep-order -o wheel.svg")
    expect drawn.exit_code == 0 and drawn.stdout == ""
    expect drawn.stderr.ends_with("Score:    21 as supplied, 21 as drawn\n")
  })
}

test "a list that ends in its first category isn't tangled by drawing it" with scenarios {
  // Each partner only sends to the next, so nothing crosses as they're listed.
  var partners = "partner,category\n", flows = "from,to,points\n"
  for at in 0..30 {
    partners.add("P{at},{if 10 <= at < 20 { "Hotels" } else { "Airlines" }}\n")
    flows.add("P{at},P{(at + 1) % 30},1\n")
  }

  with_inputs(Inputs { partners, flows }, () => {
    summary = run_command(each("partners flows", "partners flows --keep-order")).stderr
    expect summary.ends_with(" 0 as supplied, 0 as drawn\n")
  })
}

test "minor partners are folded even where that forces a crossing" with scenarios {
  // A, B and C all trade with each other, and each has a minor partner of its own beside it.
  inputs = Inputs.of_rows(
    partners: "A,X; Ax,X; B,X; Bx,X; C,X; Cx,X",
    flows: "A,B,1000; B,C,1000; C,A,1000; A,Ax,1; B,Bx,1; C,Cx,1",
  )
  with_inputs(inputs, () => {
    expect run_command("partners flows --fold-below 0").stderr
      .ends_with("6 on 6 arcs\nScore:    0 as supplied, 0 as drawn\n")
    expect run_command("partners flows").stderr
      .ends_with("6 on 4 arcs\nScore:    1000 as supplied, 1000 as drawn\n")
  })
}

test "untangles a wheel whose categories and partners both have to move" with scenarios {
  inputs = Inputs.of_rows(
    partners: "A,Airlines; B,Hotels; C,Hotels; D,Hotels; E,Shops; F,Shops; G,Shops; H,Shops",
    flows: "A,G,30; C,E,80; A,D,10; E,G,20; F,E,90; B,E,40; B,F,40; D,C,70; D,E,70; G,H,60; C,B,20",
  )
  with_inputs(inputs, () => {
    expect run_command("partners flows").stderr
      .ends_with(" 2400 as supplied, 0 as drawn, down 100.0%\n")
  })
}

test "both wheels get the order with the lowest sum that's no worse in either" with scenarios {
  inputs = Inputs.of_rows(
    partners: "A,Airlines; B,Airlines; C,Airlines; D,Hotels; E,Hotels; F,Hotels",
    flows: "A,F,30; B,E,40; B,F,30; C,E,20; C,F,20",
    earlier: "A,B,30; A,C,40; B,E,40; C,F,40; E,F,40",
  )
  with_inputs(inputs, () => {
    compared = run_command("partners flows --compare earlier -o wheels.svg")
    expect compared.exit_code == 0
    expect compared.stdout == ""
    expect compared.stderr == """
      earlier
      Points:   190 in 5 ribbons
      Partners: 6 on 6 arcs
      Score:    3200 as supplied, 1200 as drawn, down 62.5%
      flows
      Points:   140 in 5 ribbons
      Partners: 6 on 6 arcs
      Score:    800 as supplied, 600 as drawn, down 25.0%

      """

    kept = run_command("partners flows --compare earlier --keep-order").stderr
    expect kept.contains("3200 as supplied, 3200 as drawn\nflows\n")
    expect kept.ends_with("800 as supplied, 800 as drawn\n")
  })
}

test "one period isn't tangled to untangle the other" with scenarios {
  inputs = Inputs.of_rows(
    partners: "A,Shops; B,Shops; C,Shops; D,Shops",
    flows: "A,C,100; B,D,100",
    earlier: "A,B,5; B,C,5; C,D,5; D,A,5",
  )
  with_inputs(inputs, () => {
    compared = run_command("partners flows --compare earlier -o wheels.svg")
    expect compared.exit_code == 0
    expect compared.stdout == ""
    expect compared.stderr == """
      earlier
      Points:   20 in 4 ribbons
      Partners: 4 on 4 arcs
      Score:    0 as supplied, 0 as drawn
      flows
      Points:   200 in 2 ribbons
      Partners: 4 on 4 arcs
      Score:    10000 as supplied, 10000 as drawn

      """
  })
}

// Makes 50 partners in up to 8 categories, and some 65 flows. In the order P0, P1 and so on, the
// categories are unbroken and nothing crosses, but the partners are listed shuffled.
fn shuffled_wheel(edit rng: random.Rng) -> Inputs {
  categories = List.filled_by(50, _ => rng.below(8)).sorted()
  var partners = List.filled_by(50, at => "P{at},C{categories[at]}")
  rng.shuffle(edit partners)

  var chords = List<(Int, Int)>(), flows = List<Text>()
  for _ in 0..1000 {
    (from, to) = (rng.below(50), rng.below(50))
    (low, high) = (min(from, to), max(from, to))
    if low == high or chords.has((low, high)) { continue }
    if chords.any(((a, b)) => a < low < b < high or low < a < high < b) { continue }
    chords.push((low, high))
    flows.push("P{from},P{to},{rng.between(1, 100)}")
  }

  Inputs.of_rows(partners.join("; "), flows.join("; "))
}

// The search may miss the best order, so a few misses are allowed. With a tenth of its shakes, or a
// hundredth of its effort, it misses more than that.
test "untangles nearly all of 50 shuffled wheels that needn't have a crossing" with scenarios {
  set_time_limit(120s)
  var rng = random.new(1), missed = 0
  for _ in 0..50 {
    with_inputs(shuffled_wheel(edit rng), () => {
      summary = run_command("partners flows --fold-below 0").stderr
      if not summary.contains(" 0 as drawn") { missed += 1 }
    })
  }

  expect missed <= 5
}

// Each period has half of the flows, so neither alone says where every partner belongs.
test "untangles nearly all of 20 shuffled comparisons that needn't have a crossing" with scenarios {
  set_time_limit(120s)
  var rng = random.new(1), missed = 0
  for _ in 0..20 {
    whole = shuffled_wheel(edit rng)
    rows = whole.flows.lines()[1..]
    earlier = flows_csv(rows[..rows.size / 2].join("; "))
    flows = flows_csv(rows[rows.size / 2..].join("; "))
    with_inputs(Inputs { ..whole, earlier, flows }, () => {
      summary = run_command("partners flows --compare earlier --fold-below 0").stderr
      if summary.count(" 0 as drawn") < 2 { missed += 1 }
    })
  }

  expect missed <= 2
}
