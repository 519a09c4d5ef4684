// What the picture says. The scripts in test/ measure its shapes.
import random
import server/scenarios { read_file, run_command, write_file }
import ../main { Inputs, five_partners, with_inputs }

test "draws a ribbon for each total, and names the folded partners" with scenarios {
  with_inputs(five_partners, () => {
    svg = run_command("partners flows").stdout
    expect svg.starts_with("<svg ") and svg.ends_with("</svg>\n")
    expect svg.count("→") == 3
    for tip in [
      "Sky → Inn: 600",
      "Jet → Sky: 390",
      "Jet → Other Hotels (2): 10",
      "Sky: 600 out, 390 in",
      "Other Hotels (2): 0 out, 10 in\nSpa\nHut",
    ] {
      expect svg.contains("<title>{tip}</title>")
    }
  })
}

test "names each arc clockwise, with its totals, under the title and over the key" with scenarios {
  with_inputs(five_partners, () => {
    svg = run_command("partners flows --keep-order --title Q3").stdout
    texts = ["Q3", "Sky", "600 out · 390 in", "Jet", "Inn", "Other Hotels (2)", "Airlines"]
    found = texts.filter_map(text => {
      svg.find_bytes(">{text}</text>") else svg.find_bytes(">{text}</tspan>")
    })

    expect found.size == texts.size and found.is_sorted()
  })
}

test "compared wheels are headed by their files, and the later shows each change" with scenarios {
  inputs = Inputs.of_rows(
    partners: "A,X; B,X; C,Y; D,Y; E,Z",
    flows: "A,E,1120; C,D,2",
    earlier: "A,B,1000; C,A,1; D,A,1",
  )
  with_inputs(inputs, () => {
    svg = run_command("partners flows --compare ./earlier --keep-order --title Q").stdout
    texts = svg.split('<').filter_map(tag => {
      if tag.starts_with("text") or tag.starts_with("tspan") { tag.cut('>').1 } else { none }
    })

    expect texts
      .filter(text => not text.is_empty())
      .join("|")
      .starts_with(
        "Q|./earlier|1,002 points|A|1.00k out · 2 in|B|0 out · 1.00k in"
          + "|2 out · 0 in|Other Y (2)|0 out · 0 in|E"
          + "|flows|1,122 points|A|1.12k out · 0 in (+12%)|B|0 out · 0 in (-100%)"
          + "|2 out · 2 in (+100%)|Other Y (2)|0 out · 1.12k in (new)|E"
          + "|X|Y|Z|Ribbons "
      )
    expect svg.contains("<title>Other Y (2): 2 out, 0 in\nC\nD</title>")
    expect svg.contains("<title>Other Y (2): 2 out, 2 in (+100%)\nC\nD</title>")
  })
}

test "a partner may have the name of a folded arc" with scenarios {
  with_inputs(five_partners.renamed("Inn", "Other Hotels (2)"), () => {
    svg = run_command("partners flows").stdout
    expect svg.contains("<title>Other Hotels (2): 0 out, 600 in</title>")
    expect svg.contains("<title>Other Hotels (2): 0 out, 10 in\nSpa\nHut</title>")
  })
}

test "a name can't add markup" with scenarios {
  inputs = Inputs.of_rows(partners: "<script>,<b>; B&B\u{1},<b>", flows: "<script>,B&B\u{1},1")
  with_inputs(inputs, () => {
    svg = run_command("partners flows").stdout
    expect svg.contains("&lt;script&gt; → B&amp;B\u{fffd}: 1")
    expect not svg.contains("<script") and not svg.contains("<b>")
  })
}

test "a line break in a name is drawn as a space, and stays in the table" with scenarios {
  (el, al, hotel, malon, dan) = ("אל", "על", "ישרוטל", "מלון", "דן")
  flows = "{el} {al},{hotel},1200; Sky Air,{malon} {dan},300"
  spaced = "{el} {al},Airlines; Sky Air,Airlines; "
    + "{hotel},Hotels and inns; {malon} {dan},Hotels and inns"
  broken = "\"{el}\n{al}\",Airlines; Sky\u{b}Air,Airlines; "
    + "{hotel},Hotels\u{85}and\u{c}inns; {malon}\u{2029}{dan},Hotels and inns"
  var with_spaces = ""
  with_inputs(Inputs.of_rows(spaced, flows), () => {
    with_spaces = run_command("partners flows").stdout
  })

  with_inputs(Inputs.of_rows(broken, flows), () => {
    drawn = run_command("partners flows --table -o wheel.svg")
    expect drawn.exit_code == 0
    expect drawn.stderr.starts_with("Points:   1,500 in 2 ribbons\nPartners: 4 on 4 arcs\n")
    expect drawn.stdout == """
      partner,category,arc,out,in
      "{el}\n{al}",Airlines,"{el}\n{al}",1200,0
      Sky\u{b}Air,Airlines,Sky\u{b}Air,300,0
      {hotel},Hotels\u{85}and\u{c}inns,{hotel},0,1200
      {malon}\u{2029}{dan},Hotels\u{85}and\u{c}inns,{malon}\u{2029}{dan},0,300

      """
    expect read_file("wheel.svg") == with_spaces
  })
}

const line_breaks: List<Text> = [
  "\n",
  "\u{b}",
  "\u{c}",
  "\r",
  "\r\n",
  "\u{85}",
  "\u{2028}",
  "\u{2029}",
]

// Two partners share a folded arc. A text can be long enough to set the width of the page.
fn draw_with_texts(texts: [Text], is_compared: Bool) -> Text {
  [partner, minor, category, title, earlier, later] = texts else panic("there are six texts")
  inputs = Inputs.of_rows(
    partners: "\"{partner}\",X; \"{minor}\",\"{category}\"; Hut,\"{category}\"",
    flows: "\"{partner}\",\"{partner}\",1200; \"{partner}\",Hut,1",
  )
  var svg = ""
  with_inputs(inputs, () => {
    // A heading is the name of its file, so these two can't have the usual names.
    for file in [earlier, later] { write_file(file, inputs.flows) }
    compare = if is_compared { "--compare '{earlier}'" } else { "" }
    drawn = run_command("partners '{later}' --title '{title}' {compare}")
    expect drawn.exit_code == 0
    svg = drawn.stdout
  })

  svg
}

test "a picture is the same with a space for each line break, in any text" (seed: u32)
    with scenarios {
  var rng = random.new(seed), broken = List<Text>(), spaced = List<Text>()
  words = ["Sky", "Café", "אל", "طيران", "全日本", "\u{2069}", " ", ""]
  for at in 0..6 {
    var text = "{at}", plain = "{at}"
    for _ in 0..[1, 3, 19][rng.below(3)] {  // More could be too long for a file's name.
      line_break = line_breaks[rng.below(line_breaks.size)]
      if text.ends_with("\r") and line_break == "\n" { continue }  // That would be one break.
      word = words[rng.below(words.size)]
      text.add(line_break + word)
      plain.add(" " + word)
    }

    broken.push(text + ".")
    spaced.push(plain + ".")
  }

  is_compared = each(false, true)
  svg = draw_with_texts(broken, is_compared)
  expect svg == draw_with_texts(spaced, is_compared)
  expect svg.count("\nHut</title>") == if is_compared { 2 } else { 1 }
}
