// Starting the wheel with the partner that --first names.
import server/scenarios { read_file, run_command }
import ../main { Inputs, five_partners, nine_partners, with_inputs }

// The names in one group of the saved picture's arcs, clockwise from the top.
fn saved_arcs(group: Str = "arcs") -> List<Text> {
  svg = read_file("wheel.svg") else panic("the picture was saved")
  rest = svg.cut_text("<g id=\"{group}\"").1 else panic("the picture has the group")
  var names = List<Text>()
  for tip in rest.cut_text("</g>").0.split_text("<title>").list()[1..] {
    names.push(tip.cut(':').0)
  }

  names
}

test "--first takes a partner out of its folded arc, and starts the wheel with it" with scenarios {
  with_inputs(nine_partners, () => {
    drawn = run_command("partners flows --first 'Little Inn' --table -o wheel.svg")
    expect drawn.exit_code == 0 and drawn.stderr.contains("9 on 7 arcs")
    expect drawn.stdout == """
      partner,category,arc,out,in
      Sky Air,Airlines,Sky Air,400,270
      Jet Two,Airlines,Jet Two,300,0
      Little Inn,Hotels,Little Inn,10,0
      Grand Hotel,Hotels,Grand Hotel,6,408
      Dune Lodge,Hotels,Other Hotels (2),8,4
      Pine Motel,Hotels,Other Hotels (2),4,6
      Corner Shop,Shops,Other Shops (2),0,0
      Book Nook,Shops,Other Shops (2),12,0
      Mega Mart,Shops,Mega Mart,260,312

      """
    expect saved_arcs()[0] == "Little Inn"
    expect run_command("partners flows --first 'Little Inn' --table") == drawn
  })
}

test "--first finds a partner with no points, whatever its case and spacing" with scenarios {
  with_inputs(nine_partners, () => {
    name = each(" corner   SHOP ", "\u{a0}Corner\t\nShop")
    drawn = run_command("partners flows --first '{name}' --table -o wheel.svg")
    expect drawn.exit_code == 0 and drawn.stderr.contains("9 on 7 arcs")
    expect drawn.stdout == """
      partner,category,arc,out,in
      Sky Air,Airlines,Sky Air,400,270
      Jet Two,Airlines,Jet Two,300,0
      Little Inn,Hotels,Other Hotels (3),10,0
      Grand Hotel,Hotels,Grand Hotel,6,408
      Dune Lodge,Hotels,Other Hotels (3),8,4
      Pine Motel,Hotels,Other Hotels (3),4,6
      Corner Shop,Shops,Corner Shop,0,0
      Book Nook,Shops,Book Nook,12,0
      Mega Mart,Shops,Mega Mart,260,312

      """
    expect saved_arcs()[0] == "Corner Shop"
  })
}

test "--first finds a partner that's named like a category or a folded arc" with scenarios {
  name = each("Hotels", "Other Hotels (2)")
  with_inputs(five_partners.renamed("Inn", name), () => {
    arcs = run_command("partners flows --first '{name}'").stdout.cut_text("<g id=\"arcs\"").1
      else panic("the picture has arcs")
    expect arcs.lines()[1].contains("<title>{name}: 0 out, 600 in</title>")
  })
}

test "the arcs after the first are still untangled, unless the order is kept" with scenarios {
  with_inputs(nine_partners, () => {
    (option, score) = each(("", 0), ("--keep-order", 123000))
    drawn = run_command("partners flows --first 'Little Inn' {option} -o wheel.svg")
    expect drawn.exit_code == 0 and drawn.stdout == ""
    expect drawn.stderr.contains("123000 as supplied, {score} as drawn")
    expect saved_arcs()[0] == "Little Inn"
  })
}

test "a kept order is only turned, even to the middle of a category" with scenarios {
  with_inputs(nine_partners, () => {
    drawn = run_command("partners flows --first 'Grand Hotel' --keep-order -o wheel.svg")
    expect saved_arcs().join(", ")
      == "Grand Hotel, Other Shops (2), Mega Mart, Sky Air, Jet Two, Other Hotels (3)"
    expect drawn == run_command("partners flows --keep-order -o wheel.svg")
  })
}

test "a kept order keeps its score when a category is turned across the top" with scenarios {
  inputs = Inputs.of_rows(
    partners: "A,Airlines; B,Airlines; C,Airlines; D,Hotels",
    flows: "A,B,10; B,C,20; C,D,30; D,A,40; A,C,2; B,D,3",
  )
  with_inputs(inputs, () => {
    drawn = run_command("partners flows --keep-order --first B -o wheel.svg")
    expect drawn.exit_code == 0 and drawn.stdout == ""
    expect drawn.stderr.ends_with("Score:    6 as supplied, 6 as drawn\n")
    expect saved_arcs() == ["B", "C", "D", "A"]
  })
}

test "a partner whose best place is inside its category is first at no cost" with scenarios {
  inputs = Inputs.of_rows(partners: "B,X; A,X; C,X; D,Y", flows: "A,B,1; B,C,1; C,D,1; D,A,1")
  with_inputs(inputs, () => {
    expect run_command("partners flows --first B -o wheel.svg").stderr
      .contains(" 1 as supplied, 0 as drawn")
    expect saved_arcs()[0] == "B"
  })
}

test "the partner is first on both wheels, even if all the rest are folded" with scenarios {
  with_inputs(nine_partners, () => {
    drawn = run_command(
      "partners flows --compare earlier --fold-below 100 --first 'Little Inn' --table -o wheel.svg"
    )
    expect drawn.exit_code == 0 and drawn.stderr.count("9 on 4 arcs") == 2
    expect drawn.stdout == """
      partner,category,arc,out_before,in_before,out,in,change
      Sky Air,Airlines,Other Airlines (2),500,5,400,270,+33%
      Jet Two,Airlines,Other Airlines (2),200,90,300,0,+3%
      Little Inn,Hotels,Little Inn,5,0,10,0,+100%
      Grand Hotel,Hotels,Other Hotels (3),0,500,6,408,-17%
      Dune Lodge,Hotels,Other Hotels (3),90,0,8,4,-87%
      Pine Motel,Hotels,Other Hotels (3),0,0,4,6,new
      Corner Shop,Shops,Other Shops (3),0,0,0,0,0%
      Book Nook,Shops,Other Shops (3),5,0,12,0,+140%
      Mega Mart,Shops,Other Shops (3),0,205,260,312,+179%

      """
    expect saved_arcs(each("earlier-arcs", "later-arcs"))[0] == "Little Inn"
  })
}
