// Mistakes in the files and in the options. Refusals of --out are in saving.tests.
import server/scenarios { run_command }
import ../main {
  Inputs, expect_refusal, five_partners, flows_csv, nine_partners, two_partners, with_inputs,
}

test "a mistake in the data names its file and line" with scenarios {
  with_inputs(Inputs { ..five_partners, flows: flows_csv("Sky,Bus,1") }, () => {
    expect_refusal("partners flows", 1, "flows: line 2: \"Bus\" isn't in the list of partners")
  })
}

test "a mistake in the earlier period names its file" with scenarios {
  inputs = Inputs.of_rows(
    partners: "Sky Air,Airlines; Inn,Hotels",
    flows: "Inn,Sky Air,8",
    earlier: "Inn,Sky Air,5; Old Inn,Sky Air,5",
  )
  with_inputs(inputs, () => {
    message = `earlier: line 3: "Old Inn" isn't in the list of partners`
    expect_refusal("partners flows --compare earlier", 1, message)
    expect_refusal("partners earlier --compare flows", 1, message)
  })

  with_inputs(Inputs { ..inputs, earlier: flows_csv("Inn,Inn,0") }, () => {
    expect_refusal(
      "partners flows --compare earlier",
      1,
      "earlier: no points move between partners",
    )

    expect_refusal("partners flows --compare x", 2, "x: no such file or folder")
  })
}

test "if both periods have mistakes, the later one's is reported" with scenarios {
  flows = flows_csv("A,B,1000000000000000000; A,A,0; B,A,1")
  with_inputs(Inputs { ..two_partners, flows, earlier: flows_csv("A,Nobody,5") }, () => {
    expect_refusal(
      "partners flows --compare earlier",
      1,
      "flows: line 4: the points add up to more than 10^18",
    )
  })
}

test "a partner that's listed again with other spacing is refused" with scenarios {
  inputs = Inputs.of_rows(
    partners: "Sky Air,Airlines; Inn,Hotels; sky  air,Airlines",
    flows: "Sky Air,Inn,5",
  )
  with_inputs(inputs, () => {
    expect_refusal("partners flows", 1, "partners: line 4: \"sky  air\" is listed twice")
  })
}

test "a name without its space is another name" with scenarios {
  inputs =
    Inputs.of_rows(partners: "Sky Air,Airlines; Inn,Hotels", flows: "Inn,Sky Air,5; Inn,SkyAir,5")
  with_inputs(inputs, () => {
    expect_refusal("partners flows", 1, "flows: line 3: \"SkyAir\" isn't in the list of partners")
  })
}

test "ditto marks that would swallow a flow are refused" with scenarios {
  flows = "from,to,points,note\nA,B,5,promo\nB,A,7,\"\nA,A,9,\"\n"
  with_inputs(Inputs { ..two_partners, flows }, () => {
    expect_refusal("partners flows", 1, "flows: line 3: a lone quote mark looks like a ditto mark")
  })
}

test "a ditto mark that a later note's quote would close is refused" with scenarios {
  flows = "from,to,points,note\nA,B,5,spring\nA,B,6,\"\nB,A,7,\"promo\"\n"
  with_inputs(Inputs { ..two_partners, flows }, () => {
    expect_refusal("partners flows", 1, "flows: line 3: a lone quote mark looks like a ditto mark")
  })
}

test "ditto marks that would swallow the header's columns are refused" with scenarios {
  with_inputs(Inputs { ..two_partners, flows: "from;\";to;points\nA;\";B;1\n" }, () => {
    expect_refusal("partners flows", 1, "flows: line 1: a lone quote mark looks like a ditto mark")
  })
}

test "ditto marks that would swallow a partner are refused" with scenarios {
  inputs = Inputs.of_rows(partners: "A,Hotels; B,\"; C,\"", flows: "A,B,5")
  with_inputs(inputs, () => {
    expect_refusal(
      "partners flows",
      1,
      "partners: line 3: a lone quote mark looks like a ditto mark",
    )
  })
}

test "ditto marks in the earlier period's first column are refused" with scenarios {
  earlier = "month;from;to;points\r\n\"Jan\r\nFeb\";A;B;5\r\n\" ;B;A;7\r\nMar;B;B;1\r\n\";A;A;9\r\n"
  with_inputs(Inputs { ..two_partners, earlier }, () => {
    expect_refusal(
      "partners flows --compare earlier",
      1,
      "earlier: line 4: a lone quote mark looks like a ditto mark",
    )
  })
}

test "a second header in the list of partners is refused" with scenarios {
  partners = "\u{feff}{two_partners.partners}\u{feff}Partner, Category\nC,Shops\n"
  with_inputs(Inputs { ..two_partners, partners }, () => {
    expect_refusal("partners flows", 1, "partners: line 4: the header is repeated")
  })
}

test "a second header with more columns is refused, at its own line" with scenarios {
  inputs = Inputs.of_rows(
    partners: "\"Sky\nAir\",Airlines; Inn,Hotels; ; note,partner,category; new,Kiosk,Shops",
    flows: "Sky Air,Inn,5",
  )
  with_inputs(inputs, () => {
    expect_refusal("partners flows", 1, "partners: line 6: the header is repeated")
  })
}

test "a missing file or operand exits with 2" with scenarios {
  with_inputs(five_partners, () => {
    expect_refusal("x flows", 2, "x: no such file or folder")
    expect_refusal("partners", 2, "too few arguments for PARTNERS FLOWS: expected 2 (see --help)")
  })
}

test "--fold-below takes a percentage" with scenarios {
  with_inputs(five_partners, () => {
    expect run_command("partners flows --fold-below 0.25").stderr.contains("5 on 5 arcs")
    (percent, problem) = each(
      ("-1", "must be 0 to 100"),
      ("100.01", "must be 0 to 100"),
      ("lots", "has to be a number with at most 2 decimal places"),
    )
    expect_refusal(
      "partners flows --fold-below {percent}",
      2,
      "--fold-below {problem} (see --help)",
    )
  })
}

test "a second --compare is refused" with scenarios {
  with_inputs(nine_partners, () => {
    expect_refusal(
      "partners flows --compare earlier --compare flows",
      2,
      "--compare was given twice (see --help)",
    )
  })
}

test "an option with a value is refused if it's repeated, ahead of any file" with scenarios {
  (files, inputs) = each(
    ("partners flows", five_partners),
    ("partners flows", Inputs { ..five_partners, flows: flows_csv("Sky,Inn,lots") }),
    ("missing flows", five_partners),
  )
  with_inputs(inputs, () => {
    (options, name) = each(
      ("--compare flows --compare=flows", "--compare"),
      ("--first Nobody --first Sky", "--first"),
      ("--title Q --keep-order --title Q", "--title"),
      ("--fold-below 1 --fold-below 1", "--fold-below"),
      ("-o wheel.svg --out=wheel.svg", "--out"),
      ("-o wheel.svg --out=wheel.svg -o wheel.svg", "--out"),
    )
    expect_refusal("{files} {options}", 2, "{name} was given twice (see --help)")
  })
}

test "--table and --keep-order may be repeated" with scenarios {
  with_inputs(five_partners, () => {
    flag = each("--table", "--keep-order")
    repeated = run_command("partners flows {flag} {flag}")
    expect repeated.exit_code == 0 and repeated == run_command("partners flows {flag}")
  })
}

test "a --first that's no listed partner is refused, with nothing printed or saved" with scenarios {
  with_inputs(nine_partners, () => {
    name = each("Other Hotels (3)", "Hotels", "LittleInn", " no  BODY", "")
    options = each("", "--compare earlier", "-o flows")
    expect_refusal(
      "partners flows --first '{name}' {options}",
      2,
      "--first: \"{name}\" isn't in the list of partners",
    )
  })
}

test "a mistake in any input file is reported ahead of an unlisted --first" with scenarios {
  bad = flows_csv("Sky Air,Grand Hotel,lots")
  not_digits = `line 2: points must be digits only, not "lots"`
  (inputs, message) = each(
    (Inputs { ..nine_partners, partners: bad }, "partners: the header has no \"partner\" column"),
    (Inputs { ..nine_partners, flows: bad }, "flows: {not_digits}"),
    (Inputs { ..nine_partners, earlier: bad }, "earlier: {not_digits}"),
  )
  with_inputs(inputs, () => {
    expect_refusal("partners flows --compare earlier --first Nobody", 1, message)
  })
}
