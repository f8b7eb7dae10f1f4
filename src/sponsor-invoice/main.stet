// The command that drives the library: it reads four files, and prints one invoice.
import cli
import io
import sponsor_invoice { MatchResult }
import system

// Prints a sponsor's invoice for its time on screen during one match.
data Options {
  rates: cli.File,            // the rate card, in JSON
  contract: cli.File,         // the sponsor's contract, in JSON
  audience: cli.File,         // each broadcast's viewers by minute, in CSV
  appearances: cli.File,      // the timed logo appearances, in CSV
  match_result: MatchResult,  // how the match ended for the club
  as_json: Bool,              // print JSON in place of a table
}

Options is cli.Cli { match_result as "--result", as_json as "--json" }

// Each holds the message for the user.
type Failure = bad_input(Text) | read_failed(Text) | write_failed(Text)

fn load<T: Owned, E: Shown>(file: cli.File, parse: fn(Str) -> T fails E) -> T {
  text = io.read_text(file.path()) catch e { fail Failure.read_failed("{e.unquoted()}") }
  parse(text) catch e { fail Failure.bad_input("{file.text()}: {e}") }
}

fn run(options: Options) {
  card = load(options.rates, text => sponsor_invoice.read_rate_card(text))
  contract = load(options.contract, text => sponsor_invoice.read_contract(text))
  audiences = load(options.audience, text => sponsor_invoice.read_audience(text))
  log = load(
    options.appearances,
    text => sponsor_invoice.read_appearances(text, contract.sponsor, audiences),
  )
  invoice = sponsor_invoice.bill(
    card, contract, log.broadcasts, options.match_result,
  ) catch problem {
    fail Failure.bad_input("{problem}")
  }

  // A name with a wrong letter still makes a valid invoice, so only the user can catch it.
  for name in log.other_sponsors { Log.line("sponsor-invoice: left out the rows for {name}") }
  if log.broadcasts.all(broadcast => broadcast.appearances.is_empty()) {
    Log.line("sponsor-invoice: warning: no appearance is for {contract.sponsor}")
  }

  output = if options.as_json {
    sponsor_invoice.as_json(invoice)
  } else {
    sponsor_invoice.as_text(invoice)
  }

  io.write_stdout(output) catch e {
    fail Failure.write_failed("the output is incomplete: {e.text()}")
  }
}

fn report_error(exit_code: u8, message: Str) -> u8 {
  io.report(exit_code, "sponsor-invoice: {system.unquoted_line(message)}")
}

fn main() -> u8 {
  options = cli.read<Options>("sponsor-invoice") catch e { return cli.report(e) }
  run(options) catch failure {
    return match failure {
      :bad_input(message) => report_error(1, message)
      :read_failed(message) => report_error(2, message)
      :write_failed(message) => report_error(3, message)
    }
  }

  0
}
