// Saving the picture with --out, and never over an input.
import server/scenarios { read_file, run_command }
import ../main { Inputs, expect_refusal, five_partners, with_inputs }

test "--out saves the same picture, but never over an input" with scenarios {
  with_inputs(five_partners, () => {
    expect run_command("partners flows -o wheel.svg").stdout == ""
    expect read_file("wheel.svg") == run_command("partners flows").stdout
    expect_refusal("partners flows -o flows", 2, "--out would overwrite flows")
    expect_refusal(
      "partners flows -o nowhere/wheel.svg",
      3,
      "nowhere/wheel.svg: no such file or folder",
    )
  })
}

test "with --out, the table is printed only once the picture is saved" with scenarios {
  with_inputs(five_partners, () => {
    expect run_command("partners flows --table -o wheel.svg")
      == run_command("partners flows --table")
    expect read_file("wheel.svg") == run_command("partners flows").stdout
    expect_refusal("partners partners", 1, `partners: the header has no "from" column`)
    expect_refusal("partners flows -o flows", 2, "--out would overwrite flows")
    expect_refusal(
      "partners flows -o nowhere/wheel.svg",
      3,
      "nowhere/wheel.svg: no such file or folder",
    )
  })
}

test "an input that --out names is left as it was, for the next run" with scenarios {
  inputs = Inputs.of_rows(partners: "Sky Air,Airlines; Inn,Hotels", flows: "Sky Air,Inn,1200")
  with_inputs(inputs, () => {
    input = each("partners", "flows")
    expect_refusal("partners flows -o {each("", "./")}{input}", 2, "--out would overwrite {input}")

    saved = run_command("partners flows -o wheel.svg")
    expect saved.exit_code == 0 and saved.stdout == ""
    expect saved.stderr.starts_with("Points:   1,200 in 1 ribbon\nPartners: 2 on 2 arcs\n")
    expect read_file("partners") == inputs.partners and read_file("flows") == inputs.flows
  })
}

test "--out overwrites none of a comparison's inputs" with scenarios {
  inputs = Inputs.of_rows(
    partners: "Sky Air,Airlines; Inn,Hotels",
    flows: "Inn,Sky Air,8",
    earlier: "Inn,Sky Air,5",
  )
  with_inputs(inputs, () => {
    input = each("partners", "earlier", "flows")
    expect_refusal(
      "partners flows --compare earlier -o {input}",
      2,
      "--out would overwrite {input}",
    )
  })
}
