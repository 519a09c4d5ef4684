import random
import ./samples { Sample }

const two_partners = "partner,category\nSky,Airlines\nInn,Hotels\n"

fn problem(partners_csv: Str, flows_csv: Str) -> Text {
  _ = parse(partners_csv, flows_csv) catch e { return "{e.source}: {e.message}" }
  "accepted"
}

fn flow_problem(rows: Str) -> Text { problem(two_partners, "from,to,points\n{rows}") }

test "reads partners, categories and flows" {
  ledger = parse("{two_partners}Jet,Airlines\n", "from,to,points\nJet,Inn,5\nInn,Inn,0\n")
  expect ledger.categories == ["Airlines", "Hotels"]
  expect ledger.partners.map(p => "{p.name} {p.category}") == ["Sky 0", "Inn 1", "Jet 0"]
  expect ledger.periods[0]
    == [Flow { from: 2, to: 1, points: 5 }, Flow { from: 1, to: 1, points: 0 }]
}

test "reads what a spreadsheet exports" {
  ledger = parse(
    "\u{feff}Category;Note; Partner\r\nShops;x;Café\r\n;;\r\n SHOPS ;;\"Nuts; Bolts\"\r\n",
    "Points,To,From\n 7 , CAFÉ ,nuts; bolts\n",
  )
  expect ledger.categories == ["Shops"]
  expect ledger.partners.map(p => p.name) == ["Café", "Nuts; Bolts"]
  expect ledger.periods[0] == [Flow { from: 1, to: 0, points: 7 }]
}

test "other columns and blank rows don't get a list refused" {
  partners_csv = each(
    "partner,category,note,Note\nSky,Air,a,b\n",
    "partner;category;Notes, if any, go, here\nSky;Air;a, b\n",
    ",\npartner,category\nSky,Air\n",
    "partner,category\nSky,Air\n \n",
  )
  expect problem(partners_csv, "from,to,points\nSky,Sky,1\n") == "accepted"
}

// Writes the table with any separator, its columns shuffled among others, and blank rows anywhere.
fn cluttered(rows: [List<Text>], edit rng: random.Rng) -> Text {
  separator = [",", ";", "\t", "|"][rng.below(4)]
  clutter = ["", " ", "Note", "note", "a, b, c, d", "a;b;c;d", "a|b|c|d", "a\tb\tc", "\"a\"\nb"]
  var columns = List.filled_by(rows[0].size + rng.below(4), column => column), text = ""
  rng.shuffle(edit columns)
  for row in rows {
    while rng.below(4) == 0 {
      text.add("{" ".repeat(rng.below(2))}{separator.repeat(rng.below(5))}\n")
    }

    var cells = List<Text>()
    for column in columns {
      cell = if column < row.size { row[column][..] } else { clutter[rng.below(clutter.size)] }
      is_quoted = cell.contains(separator) or cell.chars.any(char => char is '"' | '\n' | '\r')
      cells.push(if is_quoted { "\"{cell.replace("\"", "\"\"")}\"" } else { "{cell}" })
    }

    text.add("{cells.join(separator)}\n")
  }

  text
}

test "every partner and flow is read, whatever else is in the files" (sample: Sample, seed: u32) {
  written = sample.ledger()
  var partners: List<List<Text>> = [["partner", "category"]]
  for partner in written.partners {
    partners.push([partner.name, written.categories[partner.category]])
  }

  var flows: List<List<Text>> = [["from", "to", "points"]], rng = random.new(seed)
  for flow in written.periods[0] { flows.push(["P{flow.from}", "P{flow.to}", "{flow.points}"]) }

  ledger = parse(cluttered(partners, edit rng), cluttered(flows, edit rng))
  expect ledger.partners.map(p => [p.name, ledger.categories[p.category]].join(" "))
    == partners[1..].map(row => row.join(" "))
  expect ledger.periods[0] == written.periods[0]
}

const ditto_problem = "a lone quote mark looks like a ditto mark"

// One table serves as both files. The marks stand in one column, on any two or more of its lines.
test "no row is lost to ditto marks, wherever they are" (seed: u32) {
  var rng = random.new(seed)
  (separator, ending) = (each(",", ";", "\t", "|"), each("\n", "\r\n"))
  var rows: List<List<Text>> = [["partner", "category", "from", "to", "points", "a,b;c\td|e"]]
  for at in 0..6 {
    rows.push(["P{at}", "X", "P0", "P{at}", "1", ["", "a\nb"][rng.below(2)]])
  }

  var columns = List.filled_by(6, column => column)
  rng.shuffle(edit columns)
  place = rng.below(6)

  // Needed names stay in the header.
  first = rng.between(if columns[place] == 5 { 0 } else { 1 }, 5)
  last = rng.between(first + 1, 6)

  var plain = "", dittoed = "", line = 0, mark_at = 0
  for at, row in rows {
    var cells = columns.map(column => {
      if row[column].chars.any(char => char is ',' | '\n') {
        "\"{row[column]}\""
      } else {
        row[column]
      }
    })

    plain.add("{cells.join(separator)}{ending}")
    if at == first {
      line = dittoed.count("\n") + 1
      mark_at = dittoed.size + cells[..place].sum(cell => cell.size + 1)
    }

    if at == first or at == last or (first < at < last and rng.below(2) == 0) {
      cells[place] = "\"{" ".repeat(rng.below(3))}"
    }

    dittoed.add("{cells.join(separator)}{ending}")
  }

  // A note's opening quote may close the first mark too soon for the rule. That isn't valid CSV.
  (before, swallowed) = (dittoed[..mark_at], dittoed[mark_at + 1..].cut('"').0)
  refusal = if swallowed.contains("\n") and swallowed.contains(separator) {
    "line {line}: {ditto_problem}"
  } else {
    "line {(before + swallowed).count("\n") + 1}: there's text after a cell's closing quote"
  }

  expect problem(plain, plain) == "accepted"
  expect problem(dittoed, plain) == "partners: {refusal}"
  expect problem(plain, dittoed) == "flows: {refusal}"
}

test "a quoted cell is refused just if its quote stands alone, and it could hold a row" {
  (separator, other) = each((",", ";"), (";", ","), ("\t", "|"), ("|", "\t"))
  pieces: List<Text> = [" ", separator, other, "\n", "\r", "\u{2028}", "\"\"", "x"]
  var cells: List<Text> = [""]
  for _ in 0..4 {
    cells = [""] + cells.flat_map(cell => pieces.map(piece => cell + piece))
  }

  for cell in cells {
    by_line = cell.replace("\r", "\n")
    is_alone = by_line.cut_text(separator).0.cut('\n').0.bytes.all(byte => byte == ' ')
    is_ditto = is_alone and by_line.contains("\n") and cell.contains(separator)
    flows_csv = "from,to,points,note\nSky,Inn,1,".replace(",", separator) + "\"{cell}\"\n"
    expect problem(two_partners, flows_csv)
      == if is_ditto { "flows: line 2: {ditto_problem}" } else { "accepted" }
  }
}

test "ditto marks are refused even in rows that are otherwise blank" {
  expect problem(two_partners, "from\tto\tpoints\n\"\t\t\n\"\t\t\nSky\tInn\t1\n")
    == "flows: line 2: {ditto_problem}"
}

test "a ditto mark is found in a header whose columns it swallows" {
  expect problem(two_partners, "from;\";to;points\nSky;\";Inn;1\n")
    == "flows: line 1: {ditto_problem}"
}

test "a header's cell isn't a ditto mark for holding another separator" {
  expect problem(two_partners, "\",\n,\";from;to;points\n;Sky;Inn;1\n") == "accepted"
}

// These are all different names, though many of them look alike.
const look_alikes: List<Text> = [
  "sky air",
  "skyair",
  "sky-air",
  "sky\u{200b}air",
  "sky\u{feff}air",
  "air sky",
  "sky",
  "sky air inn",
  "sky airinn",
  "skyair inn",
  "café inn",
  "cafe inn",
]

// All of Unicode's white space.
const spaces = "\t\n\u{b}\u{c}\r \u{85}\u{a0}\u{1680}\u{2028}\u{2029}\u{202f}\u{205f}\u{3000}"
  + "\u{2000}\u{2001}\u{2002}\u{2003}\u{2004}\u{2005}\u{2006}\u{2007}\u{2008}\u{2009}\u{200a}"

// Writes each letter in either case, and each space as any run of white space.
fn respelled(name: Str, edit rng: random.Rng) -> Text {
  choices = spaces.char_list()
  var text = ""
  for char in name.chars {
    if char == ' ' {
      for _ in 0..=rng.below(3) { text.push_char(choices[rng.below(choices.size)]) }
    } else {
      text.push_char(if rng.below(2) == 0 { char } else { unicode.upper_char(char) })
    }
  }

  text
}

test "names match just if they have the same words, and are kept as first listed" (
  sample: Sample,
  seed: u32,
) {
  var rng = random.new(seed), names = copy look_alikes
  rng.shuffle(edit names)

  var expected = Ledger { categories: [], partners: [], periods: sample.ledger().periods }
  var partners: List<List<Text>> = [["partner", "category"]], met = List<Int>()
  for index, category in sample.categories {
    row = [respelled(names[index], edit rng), respelled(names[category], edit rng)]
    partners.push([row[0], row[1]])
    if not met.has(category) {
      met.push(category)
      expected.categories.push(row[1])
    }

    position = met.find(category) else panic("the category was met")
    expected.partners.push(Partner { name: row[0], category: position })
  }

  var flows: List<List<Text>> = [["from", "to", "points"]]
  for flow in expected.periods[0] {
    from = respelled(names[flow.from], edit rng)
    flows.push([from, respelled(names[flow.to], edit rng), "{flow.points}"])
  }

  expect parse(cluttered(partners, edit rng), cluttered(flows, edit rng)) == expected
}

test "only a name with the same words is listed twice, and a refusal quotes its cell" (seed: u32) {
  var rng = random.new(seed)
  for name in look_alikes {
    listed = "partner,category\n\"{respelled(name, edit rng)}\",Airlines\n"
    line = listed.count("\n") + 1
    for other in look_alikes {
      cell = "\"{respelled(other, edit rng)}\""
      flows_csv = "from,to,points\n{cell},{cell},1\n"
      (as_partner, as_flow) = if other == name {
        ("partners: line {line}: {cell} is listed twice", "accepted")
      } else {
        ("accepted", "flows: line 2: {cell} isn't in the list of partners")
      }

      expect problem("{listed}{cell},Hotels\n", flows_csv) == as_partner
      expect problem(listed, flows_csv) == as_flow
    }
  }
}

// A list of one partner, as some program might export it. Its header has just these columns.
fn exported_list(partner: Str, columns: [Str], separator: Str, edit rng: random.Rng) -> Text {
  (mark, quote) = (["", "\u{feff}"][rng.below(2)], ["", "\""][rng.below(2)])
  var header = List<Text>()
  for column in columns {
    padding = " ".repeat(rng.below(2))
    header.push("{quote}{padding}{respelled(column, edit rng)}{padding}{quote}")
  }

  row = columns.map(column => if column == "partner" { partner } else { "Hotels" })
  ending = ["\n", "\r\n"][rng.below(2)]
  "{mark}{header.join(separator)}{ending}{row.join(separator)}{ending}"
}

test "two joined lists are refused at the second header, however it's written" (seed: u32) {
  var rng = random.new(seed)
  separator = each(",", ";", "\t", "|")
  (before, after) = (["note"][..rng.below(2)], ["note"][..rng.below(2)])
  (one, other) = each(("partner", "category"), ("category", "partner"))
  first = exported_list("Partner", before + ["partner", "category"] + after, separator, edit rng)
  second = exported_list("Inn", before + [one, other] + after, separator, edit rng)
  flows_csv = "from,to,points\nPartner,Partner,1\n"
  expect problem(first, flows_csv) == "accepted"
  expect problem(first + second, flows_csv) == "partners: line 3: the header is repeated"
}

test "a second header is found even if it has other columns, but a first isn't taken for one" {
  expect problem("{two_partners}partner,category,note\n", "")
    == "partners: line 4: the header is repeated"
  expect problem("\n\u{feff}\"partner\",category\n", "")
    == "partners: line 2: an unquoted cell contains a quote"
}

test "a row isn't a header unless it has both words" {
  words = ["partner", "category", "Hotels", "partners", "part ner"]
  (name, category) = (each(words), each(words))
  is_header = [name, category].sorted() == ["category", "partner"]
  expect problem("{two_partners}{name},{category}\n", "from,to,points\nSky,Inn,1\n")
    == if is_header { "partners: line 4: the header is repeated" } else { "accepted" }
}

test "refuses a bad list of partners" {
  expect problem("", "") == `partners: the header has no "partner" column`
  expect problem("{two_partners}sky,Shops\n", "") == `partners: line 4: "sky" is listed twice`
  expect problem("{two_partners}Jet, \n", "") == `partners: line 4: the "category" cell is empty`
  expect problem("{two_partners}Jet\n", "").starts_with("partners: line 4: ")
}

test "refuses bad flows" {
  expect problem(two_partners, ",\nfrom,to,points,Points\nSky,Inn,1,2\n")
    == `flows: line 2: the header has more than one "points" column`
  expect problem(two_partners, "from;to\n") == `flows: the header has no "points" column`
  expect flow_problem("Sky,Spa,1") == `flows: line 2: "Spa" isn't in the list of partners`
  expect flow_problem("Sky,Inn,0") == "flows: no points move between partners"
  expect flow_problem("Sky,Inn,1,200").starts_with("flows: line 2: ")
  points = each("-1", "1.5", "1e3", "many")
  expect flow_problem("Sky,Inn,{points}")
    == "flows: line 2: points must be digits only, not \"{points}\""
}

test "the total may reach the limit, but not pass it" {
  expect flow_problem("Sky,Inn,{max_points - 1}\nInn,Sky,1") == "accepted"
  points = each("2", "9223372036854775807", "99999999999999999999999")
  expect flow_problem("Sky,Inn,{max_points - 1}\nInn,Sky,{points}")
    == "flows: line 3: the points add up to more than 10^18"
}

test "an earlier period comes first, and has a limit of its own" {
  var ledger = parse(two_partners, "from,to,points\nSky,Inn,{max_points}")
  ledger.add_earlier("points;to;from\n{max_points};SKY;inn")
  expect ledger.periods == [
    [Flow { from: 1, to: 0, points: max_points }],
    [Flow { from: 0, to: 1, points: max_points }],
  ]
  expect ledger.add_earlier("from,to,points\nSky,Inn,{each(0, max_points + 1)}") fails InputError {
    ..,
  }
}

test "damaged input is read or refused, and never panics" (position: u8, byte: u8) {
  var damaged = copy "partner,category,from,to,points\nA,X,A,B,12\n\"B\",Y,B,B,3\n".bytes
  damaged[Int(position) % damaged.size] = byte
  text = damaged.utf8_lossy()
  _ = problem(text, text)
}
