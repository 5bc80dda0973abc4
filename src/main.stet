// The command that drives the library: it reads the JSON files, and prints the statement.
import cli
import io
import json { Json }
import regrade { Deal, Findings, OfferProblem, Offers, Problem, settle_with_offers }
import system
import ./statement

// Adjusts the price of a parcel of gems after the laboratory has reported on it.
data Options {
  deal: cli.File,           // the price, the grid and the seller's descriptions, in JSON
  findings: cli.File,       // the laboratory's findings, in JSON
  returned: List<Text>,     // a single stone or a set that the buyer sends back
  replacements: cli.File?,  // the stones that the seller offers in exchange, in JSON
}

Options is cli.Cli {
  deal as "DEAL",
  findings as "FINDINGS",
  returned as "--return NAME",
  replacements as "--replacements OFFERS"
}

type Unreadable { message: Text }

// It's strict, since a misspelled "treatment" would otherwise let a stone pass as described.
fn read_json<T: Json + Owned>(file: cli.File) -> T {
  contents = io.reader(file.path()).read_all() catch e {
    fail Unreadable { message: "{e.unquoted()}" }
  }

  json.decode_strict<T>(contents) catch e {
    // The error's own text hides a map's keys, and here those say which stone is at fault.
    place = if e.path.is_empty() { "" } else { "{e.path}: " }
    fail Unreadable { message: "{file.text()}: {place}{e.reason}" }
  }
}

fn run(options: Options) -> Text {
  deal = read_json<Deal>(options.deal)
  findings = read_json<Findings>(options.findings)
  offers: Offers = if options.replacements is some(file) { read_json<Offers>(file) } else { Map() }
  statement.write(settle_with_offers(deal, findings, offers), Set.of(options.returned))
}

fn report_error(exit_code: u8, message: Str) -> u8 {
  io.report(exit_code, "regrade: {system.unquoted_line(message)}")
}

fn main() -> u8 {
  options = cli.read<Options>("regrade", reject_repeats: true) catch e { return cli.report(e) }
  output = run(options) catch failure {
    return match failure {
      Problem(problem) => report_error(1, problem.text())
      OfferProblem(problem) => report_error(1, problem.text())
      Unreadable(unreadable) => report_error(2, unreadable.message)
    }
  }

  io.with_stdout(add => add(output)) catch e {
    return report_error(3, "the output is incomplete: {e}")
  }

  0
}
