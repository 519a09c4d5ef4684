// The command: reads the two files, and reports on them.
import cli
import io
import system
import ./ledger { Ledger }

// Draws how loyalty points move among partners, as a chord wheel in SVG.
data Options {
  partners: cli.File,  // a CSV file with the columns partner and category
  flows: cli.File,     // a CSV file with the columns from, to and points
}

Options is cli.Cli { partners as "PARTNERS", flows as "FLOWS" }

data Failure { exit_code: u8, message: Text }

fn read_text(file: cli.File) -> Text {
  io.read_text(file.path()) catch e { fail Failure { exit_code: 2, message: "{e.unquoted()}" } }
}

fn read_ledger(options: Options) -> Ledger {
  partners_csv = read_text(options.partners)
  flows_csv = read_text(options.flows)
  ledger.parse(partners_csv, flows_csv) catch e {
    file = match e.source {
      :partners => options.partners
      :flows => options.flows
    }

    fail Failure { exit_code: 1, message: "{file.text()}: {e.message}" }
  }
}

fn run(options: Options) {
  supplied = read_ledger(options)
  total = supplied.flows.sum(flow => flow.points)
  io.print_error("Points: {total.with_commas()}")
}

fn main() -> u8 {
  options = cli.read<Options>("chordwheel") catch e { return cli.report(e) }
  run(options) catch failure {
    return io.report(failure.exit_code, "chordwheel: {system.unquoted_line(failure.message)}")
  }

  0
}
