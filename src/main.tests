// Runs the real main on a simulated machine, for the tests in command/.
import server/scenarios { CommandResult, read_file, run_command, write_file }
import ./samples { Sample }
import ./search

// The texts of the files that a test's commands can name. Each file is called what its field is.
pub data Inputs { partners: Text, flows: Text, earlier: Text? = none }

// Here and below, `rows` has "; " between one row and the next.
fn with_header(header: Str, rows: Str) -> Text { "{header}\n{rows.replace("; ", "\n")}\n" }

pub fn flows_csv(rows: Str) -> Text { with_header("from,to,points", rows) }

pub fn Inputs.of_rows(partners: Str, flows: Str, earlier: Str? = none) -> Inputs {
  Inputs {
    partners: with_header("partner,category", partners),
    flows: flows_csv(flows),
    earlier: earlier.map(rows => flows_csv(rows)),
  }
}

pub fn Inputs.renamed(self, name: Str, new_name: Str) -> Inputs {
  Inputs {
    partners: @partners.replace(name, new_name),
    flows: @flows.replace(name, new_name),
    earlier: @earlier.map(text => text.replace(name, new_name)),
  }
}

pub const two_partners = Inputs.of_rows(partners: "A,Airlines; B,Hotels", flows: "A,B,5")

// Spa and Hut are minor, and two ribbons cross as the partners are listed.
pub const five_partners = Inputs.of_rows(
  partners: "Sky,Airlines; Jet,Airlines; Inn,Hotels; Spa,Hotels; Hut,Hotels",
  flows: "Sky,Inn,600; Jet,Spa,4; Jet,Hut,6; Jet,Sky,390",
)

// In the later period, three hotels and two shops are minor. Corner Shop has no points.
pub const nine_partners = Inputs.of_rows(
  partners: "Sky Air,Airlines; Jet Two,Airlines; Little Inn,Hotels; Grand Hotel,Hotels; "
    + "Dune Lodge,Hotels; Pine Motel,Hotels; Corner Shop,Shops; Book Nook,Shops; Mega Mart,Shops",
  flows: "Sky Air,Grand Hotel,400; Jet Two,Mega Mart,300; Mega Mart,Sky Air,260; "
    + "Little Inn,Sky Air,10; Dune Lodge,Grand Hotel,8; Grand Hotel,Pine Motel,6; "
    + "Pine Motel,Dune Lodge,4; Book Nook,Mega Mart,12",
  earlier: "Sky Air,Grand Hotel,500; Jet Two,Mega Mart,200; Dune Lodge,Jet Two,90; "
    + "Little Inn,Sky Air,5; Book Nook,Mega Mart,5",
)

// Plays the scene on a new machine, which has the program and these files.
pub fn with_inputs(inputs: Inputs, scene: fn()) {
  scenarios.run(main, autostart: false, () => {
    write_file("partners", inputs.partners)
    write_file("flows", inputs.flows)
    if inputs.earlier is some(text) { write_file("earlier", text) }
    scene()
  })
}

fn read_files() -> List<Text?> {
  ["partners", "flows", "earlier", "wheel.svg"].map(name => read_file(name))
}

// The run prints just this message, and neither saves nor changes a file. That stays so if it's
// also asked for the table, and for a saved picture.
pub fn expect_refusal(arguments: Str, exit_code: u8, message: Str) {
  before = read_files()
  out = if arguments.contains(" -o ") { "" } else { "-o wheel.svg" }
  for options in ["", "--table", "--table {out}"] {
    expect run_command("{arguments} {options}")
      == CommandResult { exit_code, stderr: "chordwheel: {message}\n" }
    expect read_files() == before
  }
}

test "the percentage is the fall as a share of the supplied score, to the nearest tenth" (
  sample: Sample,
) {
  supplied = sample.ledger()
  wheel = folding.fold(supplied, 0)
  order = ordering.choose(wheel, search.propose(wheel))
  before = crossings.score(wheel.periods[0], ordering.supplied_order(wheel))
  after = crossings.score(wheel.periods[0], order)
  (scores, change) = summary(supplied, wheel, 0, order).cut_text(", down ")
  expect scores.trim().ends_with("Score:    {before} as supplied, {after} as drawn")
  expect (change is none) == (after == before)
  if change is some(percentage) {
    tenths = percentage.trim_suffix("%").replace(".", "").to_int() else panic("not a percentage")
    expect 2 * (i128(tenths) * before - 1000 * (before - after)).abs() <= before
  }
}
