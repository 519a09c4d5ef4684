// Files whose names and cells are written in unusual ways, and are still read.
import server/scenarios { run_command }
import ../main { Inputs, with_inputs }

test "a category is one, however its words are spaced" with scenarios {
  inputs = Inputs.of_rows(
    partners: "Avis,Car hire; Sky Air,Airlines; Hertz,Car  hire; Sixt,Car\u{a0}hire; Inn,Hotels; "
      + "Europcar,Car hire",
    flows: "Avis,Sky Air,10; Hertz,Sky Air,10; Sixt,Sky Air,10; Europcar,Inn,10; Inn,Sky Air,500",
  )
  with_inputs(inputs, () => {
    drawn = run_command("partners flows --fold-below 5")
    expect drawn.stderr.starts_with("Points:   540 in 3 ribbons\nPartners: 6 on 3 arcs\n")
    expect drawn.stdout.contains("Other Car hire (4): 40 out, 0 in\nAvis\nHertz\nSixt\nEuropcar<")
    expect drawn.stdout.count("hire</text>") == 1
  })
}

test "a flow finds its partner, however its words are spaced" with scenarios {
  inputs = Inputs.of_rows(
    partners: "Sky Air,Airlines; Grand  Inn,Hotels",
    flows: "Grand Inn,Sky\u{a0}Air,1; grand inn,SKY   AIR,20; Grand Inn,\"Sky\nAir\",300; "
      + "Grand\tInn,Sky \u{a0}Air,4000",
  )
  with_inputs(inputs, () => {
    drawn = run_command("partners flows")
    expect drawn.stderr.starts_with("Points:   4,321 in 1 ribbon\nPartners: 2 on 2 arcs\n")
    expect drawn.stdout.contains("<title>Grand  Inn → Sky Air: 4,321</title>")
  })
}

test "other quoted cells are read, including notes of several lines" with scenarios {
  inputs = Inputs {
    partners: "partner,category\nSky Air,Airlines\nPartner,Hotels\n",
    flows: "from,to,points,note\nSky Air,Partner,1,\"spring promo,\nand May, too\"\n"
      + "Partner,Sky Air,20,\"\"\"\"\n\"\nSky Air\n\",Partner,300,\"\"\"\"\n"
      + "Sky Air,Partner,4000,\", and so on\"\nPartner,Partner,50000,\"\"\n",
  }

  with_inputs(inputs, () => {
    printed = run_command("partners flows --table --table")
    expect printed.exit_code == 0 and printed.stderr.starts_with("Points:   54,321 in 3 ribbons\n")
    expect printed.stdout == """
      partner,category,arc,out,in
      Sky Air,Airlines,Sky Air,4301,20
      Partner,Hotels,Partner,50020,54301

      """
  })
}

test "each file may have its own separator, blank rows and spelling" with scenarios {
  inputs = Inputs {
    partners: "||\n CATEGORY |Notes, if any|Partner\nShops|a, b|Café Nero\n\nAirlines||Sky, Ltd\n",
    flows: "Points\tTo\tFrom\r\n 007 \tCAFE\u{301} NERO\tsky, ltd\r\n\t\t\r\n"
      + "30\tSky, Ltd\tcafé nero\r\n",
  }

  with_inputs(inputs, () => {
    printed = run_command("partners flows --table")
    expect printed.exit_code == 0
    expect printed.stderr.starts_with("Points:   37 in 2 ribbons\nPartners: 2 on 2 arcs\n")
    expect printed.stdout == """
      partner,category,arc,out,in
      Café Nero,Shops,Café Nero,30,7
      "Sky, Ltd",Airlines,"Sky, Ltd",7,30

      """
  })
}
