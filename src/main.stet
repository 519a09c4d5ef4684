// The command: reads the files, writes the picture or the table, and prints a summary on
// standard error.
import cli
import io
import system
import ./arrangement { Arrangement, arrange }
import ./crossings
import ./figures
import ./folding { Percent, Wheel }
import ./ledger { InputError, Ledger }
import ./ordering
import ./picture

// The only file that's ever written is --out, and only once it's known to be none of the inputs.
claim never uses files except [files.read, io.save_or_print]

claim before io.save_or_print(saved, _) {
  any cli.read<Options>(_, _, _, _, _) returned options {
    saved == options.out?.path()
      and if saved is some(path) {
        io.is_same_file(first: path, second: options.partners.path()) returned false
          and io.is_same_file(first: path, second: options.flows.path()) returned false
          and if options.compare is some(earlier) {
            io.is_same_file(first: path, second: earlier.path()) returned false
          }
      }
  }
}

// Draws how loyalty points move among partners, as a chord wheel in SVG.
data Options {
  partners: cli.File,  // a CSV file with the columns partner and category
  flows: cli.File,  // a CSV file with the columns from, to and points
  compare: cli.File?,  // the flows of the period before, to draw beside those in FLOWS
  out: cli.File?,  // save the SVG here, and don't print it
  title: Text = "Points moved between partners",  // the heading of the picture
  fold_below: Percent = 1,  // fold partners that have less than this share of the wheel
  first: Text?,  // start the wheel with this partner, and never fold it
  keep_order: Bool,  // leave the partners in the supplied order
  table: Bool,  // print each partner's figures as CSV, in place of the picture
}

Options is cli.Cli {
  partners as "PARTNERS",
  flows as "FLOWS",
  compare as "--compare EARLIER",
  out as "-o --out FILE",
  fold_below as "--fold-below PERCENT",
  first as "--first PARTNER"
}

// A period is named for its file.
fn Options.period_names(self) -> List<Text> {
  if @compare is some(earlier) { [earlier.text(), @flows.text()] } else { [@flows.text()] }
}

data Failure { exit_code: u8, message: Text }

fn read_text(file: cli.File) -> Text {
  io.read_text(file.path()) catch e { fail Failure { exit_code: 2, message: "{e.unquoted()}" } }
}

fn mistake_in(file: cli.File, error: InputError) -> Failure {
  Failure { exit_code: 1, message: "{file.text()}: {error.message}" }
}

fn read_ledger(options: Options) -> Ledger {
  partners_csv = read_text(options.partners)
  flows_csv = read_text(options.flows)
  var supplied = ledger.parse(partners_csv, flows_csv) catch e {
    file = match e.source {
      :partners => options.partners
      :flows => options.flows
    }

    fail mistake_in(file, e)
  }

  if options.compare is some(earlier) {
    earlier_csv = read_text(earlier)
    supplied.add_earlier(earlier_csv) catch e { fail mistake_in(earlier, e) }
  }

  supplied
}

fn find_first(options: Options, supplied: Ledger) -> Size? {
  claim fails == (options.first is some(typed) and supplied.partner_named(typed) is none)
  claim if succeeds {
    result == if options.first is some(typed) { supplied.partner_named(typed) } else { none }
  }

  name = try options.first
  partner = supplied.partner_named(name)
    else fail Failure { exit_code: 2, message: "--first: \"{name}\" isn't in the list of partners" }

  partner
}

fn summary(supplied: Ledger, wheel: Wheel, period: Size, order: [Size]) -> Text {
  ribbons = wheel.periods[period]
  total = ribbons.sum(ribbon => ribbon.points)
  score = crossings.score(ribbons, order)
  supplied_score = crossings.score(ribbons, ordering.supplied_order(wheel))
  change = if score == supplied_score {
    ""
  } else {
    ", down {(100.0 * F64(supplied_score - score) / F64(supplied_score)).to_fixed(1)}%"
  }

  """
    Points:   {total.with_commas()} in {ribbons.size.with_noun("ribbon", "ribbons")}
    Partners: {supplied.partners.size.with_commas()} on {wheel.arcs.size.with_noun("arc", "arcs")}
    Score:    {supplied_score} as supplied, {score} as drawn{change}
    """
}

fn protect_input(input: cli.File, out: cli.File) {
  if io.is_same_file(out.path(), input.path()) {
    fail Failure { exit_code: 2, message: "--out would overwrite {input.text()}" }
  }
}

fn write_picture(options: Options, svg: Str) {
  {
    if options.out is some(out) {
      protect_input(options.partners, out)
      protect_input(options.flows, out)
      if options.compare is some(earlier) { protect_input(earlier, out) }
    }

    io.save_or_print(options.out?.path(), add => add(svg))
  } catch io.Error(e) {
    fail Failure { exit_code: 3, message: "{e.unquoted()}" }
  }
}

fn print_table(csv: Str) {
  io.with_stdout(add => add(csv)) catch e {
    fail Failure { exit_code: 3, message: "{e.unquoted()}" }
  }
}

fn print_summaries(supplied: Ledger, wheel: Wheel, order: [Size], period_names: [Text]) {
  for period, name in period_names {
    if wheel.is_comparison() { io.print_error(name) }
    io.print_error(summary(supplied, wheel, period, order))
  }
}

// There's none if --first names no listed partner.
spec fn arranged_as_asked(supplied: Ledger, options: Options) -> Arrangement? {
  first: Size? = if options.first is some(name) { try supplied.partner_named(name) } else { none }
  arrange(supplied, options.fold_below, first, options.keep_order)
}

fn run(options: Options) {
  // What's drawn is the ledger that was read, arranged as the options ask. So the picture gets
  // every rule that `arrange` claims.
  claim before picture.draw(shown, folded, drawn, _, _) {
    any read_ledger(_) returned loaded {
      shown == loaded
        and arranged_as_asked(loaded, options) is some(asked)
        and folded == asked.wheel
        and drawn == asked.order
    }
  }

  // The table is of the same ledger and arcs.
  claim before figures.to_csv(listed, folded) {
    any read_ledger(_) returned loaded {
      listed == loaded
        and arranged_as_asked(loaded, options) is some(asked)
        and folded == asked.wheel
    }
  }

  // The picture is only left out for a table that takes its place.
  claim if succeeds {
    picture.draw.calls.size == if options.table and options.out is none { 0 } else { 1 }
  }

  // The table is only printed if it's asked for, and has to wait until any picture is saved.
  claim before print_table(_) {
    options.table and (options.out is none or io.save_or_print returned _)
  }

  supplied = read_ledger(options)
  first = find_first(options, supplied)
  Arrangement { wheel, order } = arrange(supplied, options.fold_below, first, options.keep_order)
  names = options.period_names()
  if options.out is not none or not options.table {
    write_picture(options, picture.draw(supplied, wheel, order, options.title, names))
  }

  if options.table { print_table(figures.to_csv(supplied, wheel)) }
  print_summaries(supplied, wheel, order, names)
}

fn main() -> u8 {
  options = cli.read<Options>("chordwheel", reject_repeats: true) catch e { return cli.report(e) }
  run(options) catch failure {
    return io.report(failure.exit_code, "chordwheel: {system.unquoted_line(failure.message)}")
  }

  0
}
