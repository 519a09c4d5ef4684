// These tests run the real main on a simulated machine.
import random
import server/scenarios { CommandResult, read_file, run_command, write_file }
import ./samples { Sample }

// The texts of the files that a test's commands can name. Each file is called what its field is.
data Inputs { partners: Text, flows: Text, earlier: Text? = none }

// Here and below, `rows` has "; " between one row and the next.
fn with_header(header: Str, rows: Str) -> Text { "{header}\n{rows.replace("; ", "\n")}\n" }

fn flows_csv(rows: Str) -> Text { with_header("from,to,points", rows) }

fn Inputs.of_rows(partners: Str, flows: Str, earlier: Str? = none) -> Inputs {
  Inputs {
    partners: with_header("partner,category", partners),
    flows: flows_csv(flows),
    earlier: earlier.map(rows => flows_csv(rows)),
  }
}

fn Inputs.renamed(self, name: Str, new_name: Str) -> Inputs {
  Inputs {
    partners: @partners.replace(name, new_name),
    flows: @flows.replace(name, new_name),
    earlier: @earlier.map(text => text.replace(name, new_name)),
  }
}

const two_partners = Inputs.of_rows(partners: "A,Airlines; B,Hotels", flows: "A,B,5")

// Spa and Hut are minor, and two ribbons cross as the partners are listed.
const five_partners = Inputs.of_rows(
  partners: "Sky,Airlines; Jet,Airlines; Inn,Hotels; Spa,Hotels; Hut,Hotels",
  flows: "Sky,Inn,600; Jet,Spa,4; Jet,Hut,6; Jet,Sky,390",
)

// In the later period, three hotels and two shops are minor. Corner Shop has no points.
const nine_partners = Inputs.of_rows(
  partners: "Sky Air,Airlines; Jet Two,Airlines; Little Inn,Hotels; Grand Hotel,Hotels; "
    + "Dune Lodge,Hotels; Pine Motel,Hotels; Corner Shop,Shops; Book Nook,Shops; Mega Mart,Shops",
  flows: "Sky Air,Grand Hotel,400; Jet Two,Mega Mart,300; Mega Mart,Sky Air,260; "
    + "Little Inn,Sky Air,10; Dune Lodge,Grand Hotel,8; Grand Hotel,Pine Motel,6; "
    + "Pine Motel,Dune Lodge,4; Book Nook,Mega Mart,12",
  earlier: "Sky Air,Grand Hotel,500; Jet Two,Mega Mart,200; Dune Lodge,Jet Two,90; "
    + "Little Inn,Sky Air,5; Book Nook,Mega Mart,5",
)

// Plays the scene on a new machine, which has the program and these files.
fn with_inputs(inputs: Inputs, scene: fn()) {
  scenarios.run(main, autostart: false, () => {
    write_file("partners", inputs.partners)
    write_file("flows", inputs.flows)
    if inputs.earlier is some(text) { write_file("earlier", text) }
    scene()
  })
}

fn read_files() -> List<Text?> {
  ["partners", "flows", "earlier", "wheel.svg"].map(name => read_file(name))
}

// The run prints just this message, and neither saves nor changes a file. That stays so if it's
// also asked for the table, and for a saved picture.
fn expect_refusal(arguments: Str, exit_code: u8, message: Str) {
  before = read_files()
  out = if arguments.contains(" -o ") { "" } else { "-o wheel.svg" }
  for options in ["", "--table", "--table {out}"] {
    expect run_command("{arguments} {options}")
      == CommandResult { exit_code, stderr: "chordwheel: {message}\n" }
    expect read_files() == before
  }
}

test "prints a summary" with scenarios {
  with_inputs(five_partners, () => {
    expect run_command("partners flows").stderr == """
      Points:   1,000 in 3 ribbons
      Partners: 5 on 4 arcs
      Score:    6000 as supplied, 0 as drawn, down 100.0%

      """
  })
}

test "a mixed list is scored as gathered, and its fall is a share of that" with scenarios {
  // As written, nothing crosses.
  inputs = Inputs.of_rows(
    partners: "A,Airlines; B,Hotels; C,Shops; D,Airlines; E,Hotels; F,Shops",
    flows: "A,B,1; B,C,1; C,D,1; D,E,1; E,F,1; F,A,1",
  )
  with_inputs(inputs, () => {
    expect run_command("partners flows").stderr
      .ends_with("Score:    5 as supplied, 3 as drawn, down 40.0%\n")
  })
}

test "the percentage is the fall as a share of the supplied score, to the nearest tenth" (
  sample: Sample,
) {
  supplied = sample.ledger()
  wheel = folding.fold(supplied, 0)
  order = ordering.choose(wheel, search.propose(wheel))
  before = crossings.score(wheel.periods[0], ordering.supplied_order(wheel))
  after = crossings.score(wheel.periods[0], order)
  (scores, change) = summary(supplied, wheel, 0, order).cut_text(", down ")
  expect scores.trim().ends_with("Score:    {before} as supplied, {after} as drawn")
  expect (change is none) == (after == before)
  if change is some(percentage) {
    tenths = percentage.trim_suffix("%").replace(".", "").to_int() else panic("not a percentage")
    expect 2 * (i128(tenths) * before - 1000 * (before - after)).abs() <= before
  }
}

test "--keep-order leaves the tangle" with scenarios {
  with_inputs(five_partners, () => {
    expect run_command("partners flows --keep-order").stderr
      .ends_with("6000 as supplied, 6000 as drawn\n")
  })
}

test "a list that ends in its first category isn't tangled by drawing it" with scenarios {
  // Each partner only sends to the next, so nothing crosses as they're listed.
  var partners = "partner,category\n", flows = "from,to,points\n"
  for at in 0..30 {
    partners.add("P{at},{if 10 <= at < 20 { "Hotels" } else { "Airlines" }}\n")
    flows.add("P{at},P{(at + 1) % 30},1\n")
  }

  with_inputs(Inputs { partners, flows }, () => {
    summary = run_command(each("partners flows", "partners flows --keep-order")).stderr
    expect summary.ends_with(" 0 as supplied, 0 as drawn\n")
  })
}

test "untangles a wheel whose categories and partners both have to move" with scenarios {
  inputs = Inputs.of_rows(
    partners: "A,Airlines; B,Hotels; C,Hotels; D,Hotels; E,Shops; F,Shops; G,Shops; H,Shops",
    flows: "A,G,30; C,E,80; A,D,10; E,G,20; F,E,90; B,E,40; B,F,40; D,C,70; D,E,70; G,H,60; C,B,20",
  )
  with_inputs(inputs, () => {
    expect run_command("partners flows").stderr
      .ends_with(" 2400 as supplied, 0 as drawn, down 100.0%\n")
  })
}

// Makes 50 partners in up to 8 categories, and some 65 flows. In the order P0, P1 and so on, the
// categories are unbroken and nothing crosses, but the partners are listed shuffled.
fn shuffled_wheel(edit rng: random.Rng) -> Inputs {
  categories = List.filled_by(50, _ => rng.below(8)).sorted()
  var partners = List.filled_by(50, at => "P{at},C{categories[at]}")
  rng.shuffle(edit partners)

  var chords = List<(Int, Int)>(), flows = List<Text>()
  for _ in 0..1000 {
    (from, to) = (rng.below(50), rng.below(50))
    (low, high) = (min(from, to), max(from, to))
    if low == high or chords.has((low, high)) { continue }
    if chords.any(((a, b)) => a < low < b < high or low < a < high < b) { continue }
    chords.push((low, high))
    flows.push("P{from},P{to},{rng.between(1, 100)}")
  }

  Inputs.of_rows(partners.join("; "), flows.join("; "))
}

// The search may miss the best order, so a few misses are allowed. With a tenth of its shakes, or a
// hundredth of its effort, it misses more than that.
test "untangles nearly all of 50 shuffled wheels that needn't have a crossing" with scenarios {
  set_time_limit(120s)
  var rng = random.new(1), missed = 0
  for _ in 0..50 {
    with_inputs(shuffled_wheel(edit rng), () => {
      summary = run_command("partners flows --fold-below 0").stderr
      if not summary.contains(" 0 as drawn") { missed += 1 }
    })
  }

  expect missed <= 5
}

test "minor partners are folded even where that forces a crossing" with scenarios {
  // A, B and C all trade with each other, and each has a minor partner of its own beside it.
  inputs = Inputs.of_rows(
    partners: "A,X; Ax,X; B,X; Bx,X; C,X; Cx,X",
    flows: "A,B,1000; B,C,1000; C,A,1000; A,Ax,1; B,Bx,1; C,Cx,1",
  )
  with_inputs(inputs, () => {
    expect run_command("partners flows --fold-below 0").stderr
      .ends_with("6 on 6 arcs\nScore:    0 as supplied, 0 as drawn\n")
    expect run_command("partners flows").stderr
      .ends_with("6 on 4 arcs\nScore:    1000 as supplied, 1000 as drawn\n")
  })
}

test "a partner may have the name of a folded arc" with scenarios {
  with_inputs(five_partners.renamed("Inn", "Other Hotels (2)"), () => {
    svg = run_command("partners flows").stdout
    expect svg.contains("<title>Other Hotels (2): 0 out, 600 in</title>")
    expect svg.contains("<title>Other Hotels (2): 0 out, 10 in\nSpa\nHut</title>")
  })
}

test "--fold-below takes a percentage" with scenarios {
  with_inputs(five_partners, () => {
    expect run_command("partners flows --fold-below 0.25").stderr.contains("5 on 5 arcs")
    (percent, problem) = each(
      ("-1", "must be 0 to 100"),
      ("100.01", "must be 0 to 100"),
      ("lots", "has to be a number with at most 2 decimal places"),
    )
    expect_refusal(
      "partners flows --fold-below {percent}",
      2,
      "--fold-below {problem} (see --help)",
    )
  })
}

test "a mistake in the data names its file and line" with scenarios {
  with_inputs(Inputs { ..five_partners, flows: flows_csv("Sky,Bus,1") }, () => {
    expect_refusal("partners flows", 1, "flows: line 2: \"Bus\" isn't in the list of partners")
  })
}

test "a category is one, however its words are spaced" with scenarios {
  inputs = Inputs.of_rows(
    partners: "Avis,Car hire; Sky Air,Airlines; Hertz,Car  hire; Sixt,Car\u{a0}hire; Inn,Hotels; "
      + "Europcar,Car hire",
    flows: "Avis,Sky Air,10; Hertz,Sky Air,10; Sixt,Sky Air,10; Europcar,Inn,10; Inn,Sky Air,500",
  )
  with_inputs(inputs, () => {
    drawn = run_command("partners flows --fold-below 5")
    expect drawn.stderr.starts_with("Points:   540 in 3 ribbons\nPartners: 6 on 3 arcs\n")
    expect drawn.stdout.contains("Other Car hire (4): 40 out, 0 in\nAvis\nHertz\nSixt\nEuropcar<")
    expect drawn.stdout.count("hire</text>") == 1
  })
}

test "a flow finds its partner, however its words are spaced" with scenarios {
  inputs = Inputs.of_rows(
    partners: "Sky Air,Airlines; Grand  Inn,Hotels",
    flows: "Grand Inn,Sky\u{a0}Air,1; grand inn,SKY   AIR,20; Grand Inn,\"Sky\nAir\",300; "
      + "Grand\tInn,Sky \u{a0}Air,4000",
  )
  with_inputs(inputs, () => {
    drawn = run_command("partners flows")
    expect drawn.stderr.starts_with("Points:   4,321 in 1 ribbon\nPartners: 2 on 2 arcs\n")
    expect drawn.stdout.contains("<title>Grand  Inn → Sky Air: 4,321</title>")
  })
}

test "a partner that's listed again with other spacing is refused" with scenarios {
  inputs = Inputs.of_rows(
    partners: "Sky Air,Airlines; Inn,Hotels; sky  air,Airlines",
    flows: "Sky Air,Inn,5",
  )
  with_inputs(inputs, () => {
    expect_refusal("partners flows", 1, "partners: line 4: \"sky  air\" is listed twice")
  })
}

test "a name without its space is another name" with scenarios {
  inputs =
    Inputs.of_rows(partners: "Sky Air,Airlines; Inn,Hotels", flows: "Inn,Sky Air,5; Inn,SkyAir,5")
  with_inputs(inputs, () => {
    expect_refusal("partners flows", 1, "flows: line 3: \"SkyAir\" isn't in the list of partners")
  })
}

test "a missing file or operand exits with 2" with scenarios {
  with_inputs(five_partners, () => {
    expect_refusal("x flows", 2, "x: no such file or folder")
    expect_refusal("partners", 2, "too few arguments for PARTNERS FLOWS: expected 2 (see --help)")
  })
}

test "draws a ribbon for each total, and names the folded partners" with scenarios {
  with_inputs(five_partners, () => {
    svg = run_command("partners flows").stdout
    expect svg.starts_with("<svg ") and svg.ends_with("</svg>\n")
    expect svg.count("→") == 3
    for tip in [
      "Sky → Inn: 600",
      "Jet → Sky: 390",
      "Jet → Other Hotels (2): 10",
      "Sky: 600 out, 390 in",
      "Other Hotels (2): 0 out, 10 in\nSpa\nHut",
    ] {
      expect svg.contains("<title>{tip}</title>")
    }
  })
}

test "--out saves the same picture, but never over an input" with scenarios {
  with_inputs(five_partners, () => {
    expect run_command("partners flows -o wheel.svg").stdout == ""
    expect read_file("wheel.svg") == run_command("partners flows").stdout
    expect_refusal("partners flows -o flows", 2, "--out would overwrite flows")
    expect_refusal(
      "partners flows -o nowhere/wheel.svg",
      3,
      "nowhere/wheel.svg: no such file or folder",
    )
  })
}

test "an input that --out names is left as it was, for the next run" with scenarios {
  inputs = Inputs.of_rows(partners: "Sky Air,Airlines; Inn,Hotels", flows: "Sky Air,Inn,1200")
  with_inputs(inputs, () => {
    input = each("partners", "flows")
    expect_refusal("partners flows -o {each("", "./")}{input}", 2, "--out would overwrite {input}")

    saved = run_command("partners flows -o wheel.svg")
    expect saved.exit_code == 0 and saved.stdout == ""
    expect saved.stderr.starts_with("Points:   1,200 in 1 ribbon\nPartners: 2 on 2 arcs\n")
    expect read_file("partners") == inputs.partners and read_file("flows") == inputs.flows
  })
}

test "a name can't add markup" with scenarios {
  inputs = Inputs.of_rows(partners: "<script>,<b>; B&B\u{1},<b>", flows: "<script>,B&B\u{1},1")
  with_inputs(inputs, () => {
    svg = run_command("partners flows").stdout
    expect svg.contains("&lt;script&gt; → B&amp;B\u{fffd}: 1")
    expect not svg.contains("<script") and not svg.contains("<b>")
  })
}

test "names each arc clockwise, with its totals, under the title and over the key" with scenarios {
  with_inputs(five_partners, () => {
    svg = run_command("partners flows --keep-order --title Q3").stdout
    texts = ["Q3", "Sky", "600 out · 390 in", "Jet", "Inn", "Other Hotels (2)", "Airlines"]
    found = texts.filter_map(text => {
      svg.find_bytes(">{text}</text>") else svg.find_bytes(">{text}</tspan>")
    })

    expect found.size == texts.size and found.is_sorted()
  })
}

test "--table has a row for every partner, in place of the picture" with scenarios {
  bed = `"Bed, Board & ""Bar"""`
  inputs = Inputs.of_rows(
    partners: "Sky Air,Airlines; Pod,Hotels; {bed},Hotels; Tent,HOTELS; Hop,Airlines; Hut,Hotels",
    flows: "{bed},Sky Air,9000; Sky Air,Sky Air,900; Pod,Sky Air,30; Pod,Tent,20; "
      + "Sky Air,Hop,45; pod,sky  air,5",
  )
  with_inputs(inputs, () => {
    printed = run_command("partners flows --table")
    expect printed.exit_code == 0
    expect printed.stdout == """
      partner,category,arc,out,in
      Sky Air,Airlines,Sky Air,945,9935
      Pod,Hotels,Other Hotels (3),55,0
      {bed},Hotels,{bed},9000,0
      Tent,Hotels,Other Hotels (3),0,20
      Hop,Airlines,Hop,0,45
      Hut,Hotels,Other Hotels (3),0,0

      """
    expect printed.stderr.starts_with("Points:   10,000 in 5 ribbons\nPartners: 6 on 4 arcs\n")
    expect printed.stderr == run_command("partners flows").stderr
  })
}

test "the table adds nothing to a name, and quotes a folded arc's whole" with scenarios {
  inputs = Inputs.of_rows(
    partners: "\u{5d0},=X; B,\"\u{5d1},\"; C,\"\u{5d1},\"",
    flows: "\u{5d0},\u{5d0},5",
  )
  with_inputs(inputs, () => {
    expect run_command("partners flows --table").stdout == """
      partner,category,arc,out,in
      \u{5d0},=X,\u{5d0},5,5
      B,"\u{5d1},","Other \u{5d1}, (2)",0,0
      C,"\u{5d1},","Other \u{5d1}, (2)",0,0

      """
  })
}

test "with --out, the table is printed only once the picture is saved" with scenarios {
  with_inputs(five_partners, () => {
    expect run_command("partners flows --table -o wheel.svg")
      == run_command("partners flows --table")
    expect read_file("wheel.svg") == run_command("partners flows").stdout
    expect_refusal("partners partners", 1, `partners: the header has no "from" column`)
    expect_refusal("partners flows -o flows", 2, "--out would overwrite flows")
    expect_refusal(
      "partners flows -o nowhere/wheel.svg",
      3,
      "nowhere/wheel.svg: no such file or folder",
    )
  })
}

test "compared wheels are headed by their files, and the later shows each change" with scenarios {
  inputs = Inputs.of_rows(
    partners: "A,X; B,X; C,Y; D,Y; E,Z",
    flows: "A,E,1120; C,D,2",
    earlier: "A,B,1000; C,A,1; D,A,1",
  )
  with_inputs(inputs, () => {
    svg = run_command("partners flows --compare ./earlier --keep-order --title Q").stdout
    texts = svg.split('<').filter_map(tag => {
      if tag.starts_with("text") or tag.starts_with("tspan") { tag.cut('>').1 } else { none }
    })

    expect texts
      .filter(text => not text.is_empty())
      .join("|")
      .starts_with(
        "Q|./earlier|1,002 points|A|1.00k out · 2 in|B|0 out · 1.00k in"
          + "|2 out · 0 in|Other Y (2)|0 out · 0 in|E"
          + "|flows|1,122 points|A|1.12k out · 0 in (+12%)|B|0 out · 0 in (-100%)"
          + "|2 out · 2 in (+100%)|Other Y (2)|0 out · 1.12k in (new)|E"
          + "|X|Y|Z|Ribbons "
      )
    expect svg.contains("<title>Other Y (2): 2 out, 0 in\nC\nD</title>")
    expect svg.contains("<title>Other Y (2): 2 out, 2 in (+100%)\nC\nD</title>")
  })
}

test "a mistake in the earlier period names its file" with scenarios {
  inputs = Inputs.of_rows(
    partners: "Sky Air,Airlines; Inn,Hotels",
    flows: "Inn,Sky Air,8",
    earlier: "Inn,Sky Air,5; Old Inn,Sky Air,5",
  )
  with_inputs(inputs, () => {
    message = `earlier: line 3: "Old Inn" isn't in the list of partners`
    expect_refusal("partners flows --compare earlier", 1, message)
    expect_refusal("partners earlier --compare flows", 1, message)
  })

  with_inputs(Inputs { ..inputs, earlier: flows_csv("Inn,Inn,0") }, () => {
    expect_refusal(
      "partners flows --compare earlier",
      1,
      "earlier: no points move between partners",
    )

    expect_refusal("partners flows --compare x", 2, "x: no such file or folder")
  })
}

test "--out overwrites none of a comparison's inputs" with scenarios {
  inputs = Inputs.of_rows(
    partners: "Sky Air,Airlines; Inn,Hotels",
    flows: "Inn,Sky Air,8",
    earlier: "Inn,Sky Air,5",
  )
  with_inputs(inputs, () => {
    input = each("partners", "earlier", "flows")
    expect_refusal(
      "partners flows --compare earlier -o {input}",
      2,
      "--out would overwrite {input}",
    )
  })
}

test "only a partner that's minor in both periods is folded" with scenarios {
  inputs = Inputs.of_rows(
    partners: "Sky Air,Airlines; Hop,Airlines; Inn,Hotels; Pod,Hotels; Lodge,Hotels; Tent,Hotels",
    flows: "Inn,Sky Air,50; Lodge,Sky Air,200; Pod,Sky Air,199; Sky Air,Hop,551",
    earlier: "Inn,Sky Air,20; Pod,Sky Air,19; Sky Air,Tent,1; Sky Air,Hop,60",
  )
  with_inputs(inputs, () => {
    compared = run_command("partners flows --compare earlier --fold-below 10 --table -o wheels.svg")
    expect compared.exit_code == 0
    expect compared.stdout == """
      partner,category,arc,out_before,in_before,out,in,change
      Sky Air,Airlines,Sky Air,61,39,551,449,+900%
      Hop,Airlines,Hop,0,60,0,551,+818%
      Inn,Hotels,Inn,20,0,50,0,+150%
      Pod,Hotels,Other Hotels (2),19,0,199,0,+947%
      Lodge,Hotels,Lodge,0,0,200,0,new
      Tent,Hotels,Other Hotels (2),0,1,0,0,-100%

      """
    expect compared.stderr == """
      earlier
      Points:   100 in 4 ribbons
      Partners: 6 on 5 arcs
      Score:    0 as supplied, 0 as drawn
      flows
      Points:   1,000 in 4 ribbons
      Partners: 6 on 5 arcs
      Score:    0 as supplied, 0 as drawn

      """
  })
}

test "both wheels get the order with the lowest sum that's no worse in either" with scenarios {
  inputs = Inputs.of_rows(
    partners: "A,Airlines; B,Airlines; C,Airlines; D,Hotels; E,Hotels; F,Hotels",
    flows: "A,F,30; B,E,40; B,F,30; C,E,20; C,F,20",
    earlier: "A,B,30; A,C,40; B,E,40; C,F,40; E,F,40",
  )
  with_inputs(inputs, () => {
    compared = run_command("partners flows --compare earlier -o wheels.svg")
    expect compared.exit_code == 0
    expect compared.stdout == ""
    expect compared.stderr == """
      earlier
      Points:   190 in 5 ribbons
      Partners: 6 on 6 arcs
      Score:    3200 as supplied, 1200 as drawn, down 62.5%
      flows
      Points:   140 in 5 ribbons
      Partners: 6 on 6 arcs
      Score:    800 as supplied, 600 as drawn, down 25.0%

      """

    kept = run_command("partners flows --compare earlier --keep-order").stderr
    expect kept.contains("3200 as supplied, 3200 as drawn\nflows\n")
    expect kept.ends_with("800 as supplied, 800 as drawn\n")
  })
}

test "one period isn't tangled to untangle the other" with scenarios {
  inputs = Inputs.of_rows(
    partners: "A,Shops; B,Shops; C,Shops; D,Shops",
    flows: "A,C,100; B,D,100",
    earlier: "A,B,5; B,C,5; C,D,5; D,A,5",
  )
  with_inputs(inputs, () => {
    compared = run_command("partners flows --compare earlier -o wheels.svg")
    expect compared.exit_code == 0
    expect compared.stdout == ""
    expect compared.stderr == """
      earlier
      Points:   20 in 4 ribbons
      Partners: 4 on 4 arcs
      Score:    0 as supplied, 0 as drawn
      flows
      Points:   200 in 2 ribbons
      Partners: 4 on 4 arcs
      Score:    10000 as supplied, 10000 as drawn

      """
  })
}

test "the table has each partner's change, as a whole percentage" with scenarios {
  inputs = Inputs.of_rows(
    partners: "Hub,Airlines; Up,Shops; Down,Shops; Flat,Shops; Dip,Shops; "
      + "Gone,Shops; Idle,Shops; Fresh,Shops; Turned,Shops",
    flows: "Up,Hub,201; Down,Hub,199; Flat,Hub,1004; Dip,Hub,996; Fresh,Hub,7; Hub,Turned,90",
    earlier: "Up,Hub,200; Down,Hub,200; Flat,Hub,1000; Dip,Hub,1000; Gone,Hub,50; Turned,Hub,80",
  )
  with_inputs(inputs, () => {
    compared = run_command("partners flows --compare earlier --fold-below 0 --table")
    expect compared.exit_code == 0
    expect compared.stdout == """
      partner,category,arc,out_before,in_before,out,in,change
      Hub,Airlines,Hub,0,2530,90,2407,-1%
      Up,Shops,Up,200,0,201,0,+1%
      Down,Shops,Down,200,0,199,0,-1%
      Flat,Shops,Flat,1000,0,1004,0,0%
      Dip,Shops,Dip,1000,0,996,0,0%
      Gone,Shops,Gone,50,0,0,0,-100%
      Idle,Shops,Idle,0,0,0,0,0%
      Fresh,Shops,Fresh,0,0,7,0,new
      Turned,Shops,Turned,80,0,0,90,+13%

      """
  })
}

test "each period may have the most points that are allowed" with scenarios {
  inputs = Inputs.of_rows(
    partners: "A,Airlines; B,Hotels; C,Shops",
    flows: "A,B,1000000000000000000",
    earlier: "A,B,1; C,C,999999999999999999",
  )
  with_inputs(inputs, () => {
    compared = run_command("partners flows --compare earlier --table -o wheels.svg")
    expect compared.exit_code == 0
    expect compared.stdout == """
      partner,category,arc,out_before,in_before,out,in,change
      A,Airlines,A,1,0,1000000000000000000,0,+99999999999999999900%
      B,Hotels,B,0,1,0,1000000000000000000,+99999999999999999900%
      C,Shops,C,999999999999999999,999999999999999999,0,0,-100%

      """
    expect compared.stderr == """
      earlier
      Points:   1,000,000,000,000,000,000 in 2 ribbons
      Partners: 3 on 3 arcs
      Score:    0 as supplied, 0 as drawn
      flows
      Points:   1,000,000,000,000,000,000 in 1 ribbon
      Partners: 3 on 3 arcs
      Score:    0 as supplied, 0 as drawn

      """
  })
}

// Each period has half of the flows, so neither alone says where every partner belongs.
test "untangles nearly all of 20 shuffled comparisons that needn't have a crossing" with scenarios {
  set_time_limit(120s)
  var rng = random.new(1), missed = 0
  for _ in 0..20 {
    whole = shuffled_wheel(edit rng)
    rows = whole.flows.lines()[1..]
    earlier = flows_csv(rows[..rows.size / 2].join("; "))
    flows = flows_csv(rows[rows.size / 2..].join("; "))
    with_inputs(Inputs { ..whole, earlier, flows }, () => {
      summary = run_command("partners flows --compare earlier --fold-below 0").stderr
      if summary.count(" 0 as drawn") < 2 { missed += 1 }
    })
  }

  expect missed <= 2
}

// The names in one group of the saved picture's arcs, clockwise from the top.
fn saved_arcs(group: Str = "arcs") -> List<Text> {
  svg = read_file("wheel.svg") else panic("the picture was saved")
  rest = svg.cut_text("<g id=\"{group}\"").1 else panic("the picture has the group")
  var names = List<Text>()
  for tip in rest.cut_text("</g>").0.split_text("<title>").list()[1..] {
    names.push(tip.cut(':').0)
  }

  names
}

test "--first takes a partner out of its folded arc, and starts the wheel with it" with scenarios {
  with_inputs(nine_partners, () => {
    drawn = run_command("partners flows --first 'Little Inn' --table -o wheel.svg")
    expect drawn.exit_code == 0 and drawn.stderr.contains("9 on 7 arcs")
    expect drawn.stdout == """
      partner,category,arc,out,in
      Sky Air,Airlines,Sky Air,400,270
      Jet Two,Airlines,Jet Two,300,0
      Little Inn,Hotels,Little Inn,10,0
      Grand Hotel,Hotels,Grand Hotel,6,408
      Dune Lodge,Hotels,Other Hotels (2),8,4
      Pine Motel,Hotels,Other Hotels (2),4,6
      Corner Shop,Shops,Other Shops (2),0,0
      Book Nook,Shops,Other Shops (2),12,0
      Mega Mart,Shops,Mega Mart,260,312

      """
    expect saved_arcs()[0] == "Little Inn"
    expect run_command("partners flows --first 'Little Inn' --table") == drawn
  })
}

test "--first finds a partner with no points, whatever its case and spacing" with scenarios {
  with_inputs(nine_partners, () => {
    name = each(" corner   SHOP ", "\u{a0}Corner\t\nShop")
    drawn = run_command("partners flows --first '{name}' --table -o wheel.svg")
    expect drawn.exit_code == 0 and drawn.stderr.contains("9 on 7 arcs")
    expect drawn.stdout == """
      partner,category,arc,out,in
      Sky Air,Airlines,Sky Air,400,270
      Jet Two,Airlines,Jet Two,300,0
      Little Inn,Hotels,Other Hotels (3),10,0
      Grand Hotel,Hotels,Grand Hotel,6,408
      Dune Lodge,Hotels,Other Hotels (3),8,4
      Pine Motel,Hotels,Other Hotels (3),4,6
      Corner Shop,Shops,Corner Shop,0,0
      Book Nook,Shops,Book Nook,12,0
      Mega Mart,Shops,Mega Mart,260,312

      """
    expect saved_arcs()[0] == "Corner Shop"
  })
}

test "the arcs after the first are still untangled, unless the order is kept" with scenarios {
  with_inputs(nine_partners, () => {
    (option, score) = each(("", 0), ("--keep-order", 123000))
    drawn = run_command("partners flows --first 'Little Inn' {option} -o wheel.svg")
    expect drawn.exit_code == 0 and drawn.stdout == ""
    expect drawn.stderr.contains("123000 as supplied, {score} as drawn")
    expect saved_arcs()[0] == "Little Inn"
  })
}

test "a kept order is only turned, even to the middle of a category" with scenarios {
  with_inputs(nine_partners, () => {
    drawn = run_command("partners flows --first 'Grand Hotel' --keep-order -o wheel.svg")
    expect saved_arcs().join(", ")
      == "Grand Hotel, Other Shops (2), Mega Mart, Sky Air, Jet Two, Other Hotels (3)"
    expect drawn == run_command("partners flows --keep-order -o wheel.svg")
  })
}

test "a partner whose best place is inside its category is first at no cost" with scenarios {
  inputs = Inputs.of_rows(partners: "B,X; A,X; C,X; D,Y", flows: "A,B,1; B,C,1; C,D,1; D,A,1")
  with_inputs(inputs, () => {
    expect run_command("partners flows --first B -o wheel.svg").stderr
      .contains(" 1 as supplied, 0 as drawn")
    expect saved_arcs()[0] == "B"
  })
}

test "the partner is first on both wheels, even if all the rest are folded" with scenarios {
  with_inputs(nine_partners, () => {
    drawn = run_command(
      "partners flows --compare earlier --fold-below 100 --first 'Little Inn' --table -o wheel.svg"
    )
    expect drawn.exit_code == 0 and drawn.stderr.count("9 on 4 arcs") == 2
    expect drawn.stdout == """
      partner,category,arc,out_before,in_before,out,in,change
      Sky Air,Airlines,Other Airlines (2),500,5,400,270,+33%
      Jet Two,Airlines,Other Airlines (2),200,90,300,0,+3%
      Little Inn,Hotels,Little Inn,5,0,10,0,+100%
      Grand Hotel,Hotels,Other Hotels (3),0,500,6,408,-17%
      Dune Lodge,Hotels,Other Hotels (3),90,0,8,4,-87%
      Pine Motel,Hotels,Other Hotels (3),0,0,4,6,new
      Corner Shop,Shops,Other Shops (3),0,0,0,0,0%
      Book Nook,Shops,Other Shops (3),5,0,12,0,+140%
      Mega Mart,Shops,Other Shops (3),0,205,260,312,+179%

      """
    expect saved_arcs(each("earlier-arcs", "later-arcs"))[0] == "Little Inn"
  })
}

test "a --first that's no listed partner is refused, with nothing printed or saved" with scenarios {
  with_inputs(nine_partners, () => {
    name = each("Other Hotels (3)", "Hotels", "LittleInn", " no  BODY", "")
    options = each("", "--compare earlier", "-o flows")
    expect_refusal(
      "partners flows --first '{name}' {options}",
      2,
      "--first: \"{name}\" isn't in the list of partners",
    )
  })
}

test "--first finds a partner that's named like a category or a folded arc" with scenarios {
  name = each("Hotels", "Other Hotels (2)")
  with_inputs(five_partners.renamed("Inn", name), () => {
    arcs = run_command("partners flows --first '{name}'").stdout.cut_text("<g id=\"arcs\"").1
      else panic("the picture has arcs")
    expect arcs.lines()[1].contains("<title>{name}: 0 out, 600 in</title>")
  })
}

test "a mistake in any input file is reported ahead of an unlisted --first" with scenarios {
  bad = flows_csv("Sky Air,Grand Hotel,lots")
  not_digits = `line 2: points must be digits only, not "lots"`
  (inputs, message) = each(
    (Inputs { ..nine_partners, partners: bad }, "partners: the header has no \"partner\" column"),
    (Inputs { ..nine_partners, flows: bad }, "flows: {not_digits}"),
    (Inputs { ..nine_partners, earlier: bad }, "earlier: {not_digits}"),
  )
  with_inputs(inputs, () => {
    expect_refusal("partners flows --compare earlier --first Nobody", 1, message)
  })
}

test "ditto marks that would swallow a flow are refused" with scenarios {
  flows = "from,to,points,note\nA,B,5,promo\nB,A,7,\"\nA,A,9,\"\n"
  with_inputs(Inputs { ..two_partners, flows }, () => {
    expect_refusal("partners flows", 1, "flows: line 3: a lone quote mark looks like a ditto mark")
  })
}

test "ditto marks in the earlier period's first column are refused" with scenarios {
  earlier = "month;from;to;points\r\n\"Jan\r\nFeb\";A;B;5\r\n\" ;B;A;7\r\nMar;B;B;1\r\n\";A;A;9\r\n"
  with_inputs(Inputs { ..two_partners, earlier }, () => {
    expect_refusal(
      "partners flows --compare earlier",
      1,
      "earlier: line 4: a lone quote mark looks like a ditto mark",
    )
  })
}

test "ditto marks that would swallow a partner are refused" with scenarios {
  inputs = Inputs.of_rows(partners: "A,Hotels; B,\"; C,\"", flows: "A,B,5")
  with_inputs(inputs, () => {
    expect_refusal(
      "partners flows",
      1,
      "partners: line 3: a lone quote mark looks like a ditto mark",
    )
  })
}

test "other quoted cells are read, including notes of several lines" with scenarios {
  inputs = Inputs {
    partners: "partner,category\nSky Air,Airlines\nPartner,Hotels\n",
    flows: "from,to,points,note\nSky Air,Partner,1,\"spring promo,\nand May, too\"\n"
      + "Partner,Sky Air,20,\"\"\"\"\n\"\nSky Air\n\",Partner,300,\"\"\"\"\n"
      + "Sky Air,Partner,4000,\", and so on\"\nPartner,Partner,50000,\"\"\n",
  }

  with_inputs(inputs, () => {
    printed = run_command("partners flows --table --table")
    expect printed.exit_code == 0 and printed.stderr.starts_with("Points:   54,321 in 3 ribbons\n")
    expect printed.stdout == """
      partner,category,arc,out,in
      Sky Air,Airlines,Sky Air,4301,20
      Partner,Hotels,Partner,50020,54301

      """
  })
}

test "a line break in a name is drawn as a space, and stays in the table" with scenarios {
  (el, al, hotel, malon, dan) = ("אל", "על", "ישרוטל", "מלון", "דן")
  flows = "{el} {al},{hotel},1200; Sky Air,{malon} {dan},300"
  spaced = "{el} {al},Airlines; Sky Air,Airlines; "
    + "{hotel},Hotels and inns; {malon} {dan},Hotels and inns"
  broken = "\"{el}\n{al}\",Airlines; Sky\u{b}Air,Airlines; "
    + "{hotel},Hotels\u{85}and\u{c}inns; {malon}\u{2029}{dan},Hotels and inns"
  var with_spaces = ""
  with_inputs(Inputs.of_rows(spaced, flows), () => {
    with_spaces = run_command("partners flows").stdout
  })

  with_inputs(Inputs.of_rows(broken, flows), () => {
    drawn = run_command("partners flows --table -o wheel.svg")
    expect drawn.exit_code == 0
    expect drawn.stderr.starts_with("Points:   1,500 in 2 ribbons\nPartners: 4 on 4 arcs\n")
    expect drawn.stdout == """
      partner,category,arc,out,in
      "{el}\n{al}",Airlines,"{el}\n{al}",1200,0
      Sky\u{b}Air,Airlines,Sky\u{b}Air,300,0
      {hotel},Hotels\u{85}and\u{c}inns,{hotel},0,1200
      {malon}\u{2029}{dan},Hotels\u{85}and\u{c}inns,{malon}\u{2029}{dan},0,300

      """
    expect read_file("wheel.svg") == with_spaces
  })
}

const line_breaks: List<Text> = [
  "\n",
  "\u{b}",
  "\u{c}",
  "\r",
  "\r\n",
  "\u{85}",
  "\u{2028}",
  "\u{2029}",
]

// Two partners share a folded arc. A text can be long enough to set the width of the page.
fn draw_with_texts(texts: [Text], is_compared: Bool) -> Text {
  [partner, minor, category, title, earlier, later] = texts else panic("there are six texts")
  inputs = Inputs.of_rows(
    partners: "\"{partner}\",X; \"{minor}\",\"{category}\"; Hut,\"{category}\"",
    flows: "\"{partner}\",\"{partner}\",1200; \"{partner}\",Hut,1",
  )
  var svg = ""
  with_inputs(inputs, () => {
    // A heading is the name of its file, so these two can't have the usual names.
    for file in [earlier, later] { write_file(file, inputs.flows) }
    compare = if is_compared { "--compare '{earlier}'" } else { "" }
    drawn = run_command("partners '{later}' --title '{title}' {compare}")
    expect drawn.exit_code == 0
    svg = drawn.stdout
  })

  svg
}

test "a picture is the same with a space for each line break, in any text" (seed: u32)
    with scenarios {
  var rng = random.new(seed), broken = List<Text>(), spaced = List<Text>()
  words = ["Sky", "Café", "אל", "طيران", "全日本", "\u{2069}", " ", ""]
  for at in 0..6 {
    var text = "{at}", plain = "{at}"
    for _ in 0..[1, 3, 19][rng.below(3)] {  // More could be too long for a file's name.
      line_break = line_breaks[rng.below(line_breaks.size)]
      if text.ends_with("\r") and line_break == "\n" { continue }  // That would be one break.
      word = words[rng.below(words.size)]
      text.add(line_break + word)
      plain.add(" " + word)
    }

    broken.push(text + ".")
    spaced.push(plain + ".")
  }

  is_compared = each(false, true)
  svg = draw_with_texts(broken, is_compared)
  expect svg == draw_with_texts(spaced, is_compared)
  expect svg.count("\nHut</title>") == if is_compared { 2 } else { 1 }
}

test "a second header in the list of partners is refused" with scenarios {
  partners = "\u{feff}{two_partners.partners}\u{feff}Partner, Category\nC,Shops\n"
  with_inputs(Inputs { ..two_partners, partners }, () => {
    expect_refusal("partners flows", 1, "partners: line 4: the header is repeated")
  })
}

test "a second --compare is refused" with scenarios {
  with_inputs(nine_partners, () => {
    expect_refusal(
      "partners flows --compare earlier --compare flows",
      2,
      "--compare was given twice (see --help)",
    )
  })
}

test "an option with a value is refused if it's repeated, ahead of any file" with scenarios {
  (files, inputs) = each(
    ("partners flows", five_partners),
    ("partners flows", Inputs { ..five_partners, flows: flows_csv("Sky,Inn,lots") }),
    ("missing flows", five_partners),
  )
  with_inputs(inputs, () => {
    (options, name) = each(
      ("--compare flows --compare=flows", "--compare"),
      ("--first Nobody --first Sky", "--first"),
      ("--title Q --keep-order --title Q", "--title"),
      ("--fold-below 1 --fold-below 1", "--fold-below"),
      ("-o wheel.svg --out=wheel.svg", "--out"),
      ("-o wheel.svg --out=wheel.svg -o wheel.svg", "--out"),
    )
    expect_refusal("{files} {options}", 2, "{name} was given twice (see --help)")
  })
}

test "--table and --keep-order may be repeated" with scenarios {
  with_inputs(five_partners, () => {
    flag = each("--table", "--keep-order")
    repeated = run_command("partners flows {flag} {flag}")
    expect repeated.exit_code == 0 and repeated == run_command("partners flows {flag}")
  })
}
