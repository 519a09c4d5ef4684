import random
import ./samples { Sample }

const two_partners = "partner,category\nSky,Airlines\nInn,Hotels\n"

fn problem(partners_csv: Str, flows_csv: Str) -> Text {
  _ = parse(partners_csv, flows_csv) catch e { return "{e.source}: {e.message}" }
  "accepted"
}

fn flow_problem(rows: Str) -> Text { problem(two_partners, "from,to,points\n{rows}") }

test "reads partners, categories and flows" {
  ledger = parse("{two_partners}Jet,Airlines\n", "from,to,points\nJet,Inn,5\nInn,Inn,0\n")
  expect ledger.categories == ["Airlines", "Hotels"]
  expect ledger.partners.map(p => "{p.name} {p.category}") == ["Sky 0", "Inn 1", "Jet 0"]
  expect ledger.flows == [Flow { from: 2, to: 1, points: 5 }, Flow { from: 1, to: 1, points: 0 }]
}

test "reads what a spreadsheet exports" {
  ledger = parse(
    "\u{feff}Category;Note; Partner\r\nShops;x;Café\r\n;;\r\n SHOPS ;;\"Nuts; Bolts\"\r\n",
    "Points,To,From\n 7 , CAFÉ ,nuts; bolts\n",
  )
  expect ledger.categories == ["Shops"]
  expect ledger.partners.map(p => p.name) == ["Café", "Nuts; Bolts"]
  expect ledger.flows == [Flow { from: 1, to: 0, points: 7 }]
}

test "other columns and blank rows don't get a list refused" {
  partners_csv = each(
    "partner,category,note,Note\nSky,Air,a,b\n",
    "partner;category;Notes, if any, go, here\nSky;Air;a, b\n",
    ",\npartner,category\nSky,Air\n",
    "partner,category\nSky,Air\n \n",
  )
  expect problem(partners_csv, "from,to,points\nSky,Sky,1\n") == "accepted"
}

// Writes the table with any separator, its columns shuffled among others, and blank rows anywhere.
fn cluttered(rows: [List<Text>], edit rng: random.Rng) -> Text {
  separator = [",", ";", "\t", "|"][rng.below(4)]
  clutter = ["", " ", "Note", "note", "a, b, c, d", "a;b;c;d", "a|b|c|d", "a\tb\tc", "\"a\"\nb"]
  var columns = List.filled_by(rows[0].size + rng.below(4), column => column), text = ""
  rng.shuffle(edit columns)
  for row in rows {
    while rng.below(4) == 0 {
      text.add("{" ".repeat(rng.below(2))}{separator.repeat(rng.below(5))}\n")
    }

    var cells = List<Text>()
    for column in columns {
      cell = if column < row.size { row[column][..] } else { clutter[rng.below(clutter.size)] }
      is_quoted = cell.contains(separator) or cell.contains("\"")
      cells.push(if is_quoted { "\"{cell.replace("\"", "\"\"")}\"" } else { "{cell}" })
    }

    text.add("{cells.join(separator)}\n")
  }

  text
}

test "every partner and flow is read, whatever else is in the files" (sample: Sample, seed: u32) {
  written = sample.ledger()
  var partners: List<List<Text>> = [["partner", "category"]]
  for partner in written.partners {
    partners.push([partner.name, written.categories[partner.category]])
  }

  var flows: List<List<Text>> = [["from", "to", "points"]], rng = random.new(seed)
  for flow in written.flows { flows.push(["P{flow.from}", "P{flow.to}", "{flow.points}"]) }

  ledger = parse(cluttered(partners, edit rng), cluttered(flows, edit rng))
  expect ledger.partners.map(p => [p.name, ledger.categories[p.category]].join(" "))
    == partners[1..].map(row => row.join(" "))
  expect ledger.flows == written.flows
}

test "refuses a bad list of partners" {
  expect problem("", "") == `partners: the header has no "partner" column`
  expect problem("{two_partners}sky,Shops\n", "") == `partners: line 4: "sky" is listed twice`
  expect problem("{two_partners}Jet, \n", "") == `partners: line 4: the "category" cell is empty`
  expect problem("{two_partners}Jet\n", "").starts_with("partners: line 4: ")
}

test "refuses bad flows" {
  expect problem(two_partners, ",\nfrom,to,points,Points\nSky,Inn,1,2\n")
    == `flows: line 2: the header has more than one "points" column`
  expect problem(two_partners, "from;to\n") == `flows: the header has no "points" column`
  expect flow_problem("Sky,Spa,1") == `flows: line 2: "Spa" isn't in the list of partners`
  expect flow_problem("Sky,Inn,0") == "flows: no points move between partners"
  expect flow_problem("Sky,Inn,1,200").starts_with("flows: line 2: ")
  points = each("-1", "1.5", "1e3", "many")
  expect flow_problem("Sky,Inn,{points}")
    == "flows: line 2: points must be digits only, not \"{points}\""
}

test "the total may reach the limit, but not pass it" {
  expect flow_problem("Sky,Inn,{max_points - 1}\nInn,Sky,1") == "accepted"
  points = each("2", "9223372036854775807", "99999999999999999999999")
  expect flow_problem("Sky,Inn,{max_points - 1}\nInn,Sky,{points}")
    == "flows: line 3: the points add up to more than 10^18"
}

test "damaged input is read or refused, and never panics" (position: u8, byte: u8) {
  var damaged = copy "partner,category,from,to,points\nA,X,A,B,12\n\"B\",Y,B,B,3\n".bytes
  damaged[Int(position) % damaged.size] = byte
  text = damaged.utf8_lossy()
  _ = problem(text, text)
}
