// The command: reads the files, writes the picture or the table, and prints a summary on
// standard error.
import cli
import io
import system
import ./crossings { tangle }
import ./figures
import ./folding { Percent, Wheel }
import ./ledger { InputError, Ledger }
import ./ordering
import ./picture
import ./search

// The only file that's ever written is --out, and only once it's known to be none of the inputs.
claim never uses files except [files.read, io.save_or_print]

claim before io.save_or_print(saved, _) {
  any cli.read<Options>(_, _, _, _, _) returned options {
    saved == options.out?.path()
      and if saved is some(path) {
        io.is_same_file(first: path, second: options.partners.path()) returned false
          and io.is_same_file(first: path, second: options.flows.path()) returned false
          and if options.compare is some(earlier) {
            io.is_same_file(first: path, second: earlier.path()) returned false
          }
      }
  }
}

// Draws how loyalty points move among partners, as a chord wheel in SVG.
data Options {
  partners: cli.File,  // a CSV file with the columns partner and category
  flows: cli.File,  // a CSV file with the columns from, to and points
  compare: cli.File?,  // the flows of the period before, to draw beside those in FLOWS
  out: cli.File?,  // save the SVG here, and don't print it
  title: Text = "Points moved between partners",  // the heading of the picture
  fold_below: Percent = 1,  // fold partners that have less than this share of the wheel
  first: Text?,  // start the wheel with this partner, and never fold it
  keep_order: Bool,  // leave the partners in the supplied order
  table: Bool,  // print each partner's figures as CSV, in place of the picture
}

Options is cli.Cli {
  partners as "PARTNERS",
  flows as "FLOWS",
  compare as "--compare EARLIER",
  out as "-o --out FILE",
  fold_below as "--fold-below PERCENT",
  first as "--first PARTNER"
}

// A period is named for its file.
fn Options.period_names(self) -> List<Text> {
  if @compare is some(earlier) { [earlier.text(), @flows.text()] } else { [@flows.text()] }
}

data Failure { exit_code: u8, message: Text }

fn read_text(file: cli.File) -> Text {
  io.read_text(file.path()) catch e { fail Failure { exit_code: 2, message: "{e.unquoted()}" } }
}

fn mistake_in(file: cli.File, error: InputError) -> Failure {
  Failure { exit_code: 1, message: "{file.text()}: {error.message}" }
}

fn read_ledger(options: Options) -> Ledger {
  partners_csv = read_text(options.partners)
  flows_csv = read_text(options.flows)
  var supplied = ledger.parse(partners_csv, flows_csv) catch e {
    file = match e.source {
      :partners => options.partners
      :flows => options.flows
    }

    fail mistake_in(file, e)
  }

  if options.compare is some(earlier) {
    earlier_csv = read_text(earlier)
    supplied.add_earlier(earlier_csv) catch e { fail mistake_in(earlier, e) }
  }

  supplied
}

fn find_first(options: Options, supplied: Ledger) -> Size? {
  claim fails == (options.first is some(typed) and supplied.partner_named(typed) is none)
  claim if succeeds {
    result == if options.first is some(typed) { supplied.partner_named(typed) } else { none }
  }

  name = try options.first
  partner = supplied.partner_named(name)
    else fail Failure { exit_code: 2, message: "--first: \"{name}\" isn't in the list of partners" }

  partner
}

fn summary(supplied: Ledger, wheel: Wheel, period: Size, order: [Size]) -> Text {
  ribbons = wheel.periods[period]
  total = ribbons.sum(ribbon => ribbon.points)
  score = crossings.score(ribbons, order)
  supplied_score = crossings.score(ribbons, ordering.supplied_order(wheel))
  change = if score == supplied_score {
    ""
  } else {
    ", down {(100.0 * F64(supplied_score - score) / F64(supplied_score)).to_fixed(1)}%"
  }

  """
    Points:   {total.with_commas()} in {ribbons.size.with_noun("ribbon", "ribbons")}
    Partners: {supplied.partners.size.with_commas()} on {wheel.arcs.size.with_noun("arc", "arcs")}
    Score:    {supplied_score} as supplied, {score} as drawn{change}
    """
}

fn protect_input(input: cli.File, out: cli.File) {
  if io.is_same_file(out.path(), input.path()) {
    fail Failure { exit_code: 2, message: "--out would overwrite {input.text()}" }
  }
}

fn write_picture(options: Options, svg: Str) {
  {
    if options.out is some(out) {
      protect_input(options.partners, out)
      protect_input(options.flows, out)
      if options.compare is some(earlier) { protect_input(earlier, out) }
    }

    io.save_or_print(options.out?.path(), add => add(svg))
  } catch io.Error(e) {
    fail Failure { exit_code: 3, message: "{e.unquoted()}" }
  }
}

fn print_table(csv: Str) {
  io.with_stdout(add => add(csv)) catch e {
    fail Failure { exit_code: 3, message: "{e.unquoted()}" }
  }
}

// No wheel is as asked if --first names no listed partner.
spec fn is_folded_as_asked(folded: Wheel, supplied: Ledger, options: Options) -> Bool {
  if options.first is some(name) {
    supplied.partner_named(name) is some(partner)
      and folded == folding.fold(supplied, options.fold_below, partner)
  } else {
    folded == folding.fold(supplied, options.fold_below)
  }
}

fn run(options: Options) {
  // What's drawn is the ledger that was read, folded as the options ask.
  claim before picture.draw(shown, folded, _, _, _) {
    any read_ledger(_) returned loaded {
      shown == loaded and is_folded_as_asked(folded, loaded, options)
    }
  }

  // The order that's drawn is whole, unbroken, and no more tangled than the supplied one.
  claim before picture.draw(_, folded, drawn, _, _) {
    ordering.has_each_arc_once(drawn, folded.arcs)
      and ordering.is_unbroken_as_circle(drawn, folded.arcs)
      and ordering.is_no_worse(drawn, ordering.supplied_order(folded), folded)
  }

  // The named partner is alone on the first arc. The wheel is only turned for that.
  claim before picture.draw(shown, folded, drawn, _, _) {
    if options.first is some(name) {
      shown.partner_named(name) is some(named)
        and folded.arcs[drawn[0]].partners == [named]
        and (not options.keep_order or ordering.is_turn_of(drawn, ordering.supplied_order(folded)))
    } else {
      ordering.is_unbroken_as_line(drawn, folded.arcs)
        and (not options.keep_order or drawn == ordering.supplied_order(folded))
    }
  }

  // Nor is it more tangled than the list as it's written, if that keeps its categories unbroken.
  claim before picture.draw(_, folded, drawn, _, _) {
    if ordering.is_unbroken_as_circle(ordering.as_listed(folded.arcs), folded.arcs) {
      every ribbons in folded.periods {
        tangle(ribbons, drawn) <= tangle(ribbons, ordering.as_listed(folded.arcs))
      }
    }
  }

  // The picture is only left out for a table that takes its place.
  claim if succeeds {
    picture.draw.calls.size == if options.table and options.out is none { 0 } else { 1 }
  }

  // The table is of the same ledger and arcs, and has to wait until any picture is saved.
  claim before figures.to_csv(listed, folded) {
    any read_ledger(_) returned loaded {
      listed == loaded and is_folded_as_asked(folded, loaded, options)
    }
  }

  claim before print_table(_) {
    options.table and (options.out is none or io.save_or_print returned _)
  }

  supplied = read_ledger(options)
  first = find_first(options, supplied)
  wheel = folding.fold(supplied, options.fold_below, first)
  var order = if options.keep_order {
    ordering.supplied_order(wheel)
  } else {
    ordering.choose(wheel, search.propose(wheel))
  }

  if first is some(partner) { order = ordering.start_with(wheel, order, partner) }

  names = options.period_names()
  if options.out is not none or not options.table {
    write_picture(options, picture.draw(supplied, wheel, order, options.title, names))
  }

  if options.table { print_table(figures.to_csv(supplied, wheel)) }
  for period in 0..wheel.periods.size {
    if wheel.is_comparison() { io.print_error(names[period]) }
    io.print_error(summary(supplied, wheel, period, order))
  }
}

fn main() -> u8 {
  options = cli.read<Options>("chordwheel", reject_repeats: true) catch e { return cli.report(e) }
  run(options) catch failure {
    return io.report(failure.exit_code, "chordwheel: {system.unquoted_line(failure.message)}")
  }

  0
}
