// The table that --table prints, for one period or two.
import server/scenarios { run_command }
import ../main { Inputs, with_inputs }

test "--table has a row for every partner, in place of the picture" with scenarios {
  bed = `"Bed, Board & ""Bar"""`
  inputs = Inputs.of_rows(
    partners: "Sky Air,Airlines; Pod,Hotels; {bed},Hotels; Tent,HOTELS; Hop,Airlines; Hut,Hotels",
    flows: "{bed},Sky Air,9000; Sky Air,Sky Air,900; Pod,Sky Air,30; Pod,Tent,20; "
      + "Sky Air,Hop,45; pod,sky  air,5",
  )
  with_inputs(inputs, () => {
    printed = run_command("partners flows --table")
    expect printed.exit_code == 0
    expect printed.stdout == """
      partner,category,arc,out,in
      Sky Air,Airlines,Sky Air,945,9935
      Pod,Hotels,Other Hotels (3),55,0
      {bed},Hotels,{bed},9000,0
      Tent,Hotels,Other Hotels (3),0,20
      Hop,Airlines,Hop,0,45
      Hut,Hotels,Other Hotels (3),0,0

      """
    expect printed.stderr.starts_with("Points:   10,000 in 5 ribbons\nPartners: 6 on 4 arcs\n")
    expect printed.stderr == run_command("partners flows").stderr
  })
}

test "the table adds nothing to a name, and quotes a folded arc's whole" with scenarios {
  inputs = Inputs.of_rows(
    partners: "\u{5d0},=X; B,\"\u{5d1},\"; C,\"\u{5d1},\"",
    flows: "\u{5d0},\u{5d0},5",
  )
  with_inputs(inputs, () => {
    expect run_command("partners flows --table").stdout == """
      partner,category,arc,out,in
      \u{5d0},=X,\u{5d0},5,5
      B,"\u{5d1},","Other \u{5d1}, (2)",0,0
      C,"\u{5d1},","Other \u{5d1}, (2)",0,0

      """
  })
}

test "a partner right at the limit isn't folded, nor a category's only minor one" with scenarios {
  inputs = Inputs.of_rows(
    partners: "Sky,Airlines; Inn,Hotels; Pod,Hotels; Hut,Hotels; Kiosk,Shops",
    flows: "Sky,Sky,988; Sky,Inn,5; Pod,Sky,4; Hut,Hut,2; Sky,Kiosk,1",
  )
  with_inputs(inputs, () => {
    printed = run_command("partners flows --fold-below 0.25 --table")
    expect printed.exit_code == 0
    expect printed.stderr.starts_with("Points:   1,000 in 5 ribbons\nPartners: 5 on 4 arcs\n")
    expect printed.stdout == """
      partner,category,arc,out,in
      Sky,Airlines,Sky,994,992
      Inn,Hotels,Inn,0,5
      Pod,Hotels,Other Hotels (2),4,0
      Hut,Hotels,Other Hotels (2),2,2
      Kiosk,Shops,Kiosk,0,1

      """
  })
}

test "only a partner that's minor in both periods is folded" with scenarios {
  inputs = Inputs.of_rows(
    partners: "Sky Air,Airlines; Hop,Airlines; Inn,Hotels; Pod,Hotels; Lodge,Hotels; Tent,Hotels",
    flows: "Inn,Sky Air,50; Lodge,Sky Air,200; Pod,Sky Air,199; Sky Air,Hop,551",
    earlier: "Inn,Sky Air,20; Pod,Sky Air,19; Sky Air,Tent,1; Sky Air,Hop,60",
  )
  with_inputs(inputs, () => {
    compared = run_command("partners flows --compare earlier --fold-below 10 --table -o wheels.svg")
    expect compared.exit_code == 0
    expect compared.stdout == """
      partner,category,arc,out_before,in_before,out,in,change
      Sky Air,Airlines,Sky Air,61,39,551,449,+900%
      Hop,Airlines,Hop,0,60,0,551,+818%
      Inn,Hotels,Inn,20,0,50,0,+150%
      Pod,Hotels,Other Hotels (2),19,0,199,0,+947%
      Lodge,Hotels,Lodge,0,0,200,0,new
      Tent,Hotels,Other Hotels (2),0,1,0,0,-100%

      """
    expect compared.stderr == """
      earlier
      Points:   100 in 4 ribbons
      Partners: 6 on 5 arcs
      Score:    0 as supplied, 0 as drawn
      flows
      Points:   1,000 in 4 ribbons
      Partners: 6 on 5 arcs
      Score:    0 as supplied, 0 as drawn

      """
  })
}

test "the table has each partner's change, as a whole percentage" with scenarios {
  inputs = Inputs.of_rows(
    partners: "Hub,Airlines; Up,Shops; Down,Shops; Flat,Shops; Dip,Shops; "
      + "Gone,Shops; Idle,Shops; Fresh,Shops; Turned,Shops",
    flows: "Up,Hub,201; Down,Hub,199; Flat,Hub,1004; Dip,Hub,996; Fresh,Hub,7; Hub,Turned,90",
    earlier: "Up,Hub,200; Down,Hub,200; Flat,Hub,1000; Dip,Hub,1000; Gone,Hub,50; Turned,Hub,80",
  )
  with_inputs(inputs, () => {
    compared = run_command("partners flows --compare earlier --fold-below 0 --table")
    expect compared.exit_code == 0
    expect compared.stdout == """
      partner,category,arc,out_before,in_before,out,in,change
      Hub,Airlines,Hub,0,2530,90,2407,-1%
      Up,Shops,Up,200,0,201,0,+1%
      Down,Shops,Down,200,0,199,0,-1%
      Flat,Shops,Flat,1000,0,1004,0,0%
      Dip,Shops,Dip,1000,0,996,0,0%
      Gone,Shops,Gone,50,0,0,0,-100%
      Idle,Shops,Idle,0,0,0,0,0%
      Fresh,Shops,Fresh,0,0,7,0,new
      Turned,Shops,Turned,80,0,0,90,+13%

      """
  })
}

test "each period may have the most points that are allowed" with scenarios {
  inputs = Inputs.of_rows(
    partners: "A,Airlines; B,Hotels; C,Shops",
    flows: "A,B,1000000000000000000",
    earlier: "A,B,1; C,C,999999999999999999",
  )
  with_inputs(inputs, () => {
    compared = run_command("partners flows --compare earlier --table -o wheels.svg")
    expect compared.exit_code == 0
    expect compared.stdout == """
      partner,category,arc,out_before,in_before,out,in,change
      A,Airlines,A,1,0,1000000000000000000,0,+99999999999999999900%
      B,Hotels,B,0,1,0,1000000000000000000,+99999999999999999900%
      C,Shops,C,999999999999999999,999999999999999999,0,0,-100%

      """
    expect compared.stderr == """
      earlier
      Points:   1,000,000,000,000,000,000 in 2 ribbons
      Partners: 3 on 3 arcs
      Score:    0 as supplied, 0 as drawn
      flows
      Points:   1,000,000,000,000,000,000 in 1 ribbon
      Partners: 3 on 3 arcs
      Score:    0 as supplied, 0 as drawn

      """
  })
}
