// The command that drives the library: it reads the files, and prints an invoice or a statement.
import cli
import io
import settings
import sponsor_invoice {
  Contract, Invoice, MatchResult, Problem, Season, SeasonProblem, SponsorLog, Statement,
}
import system
import ./notices { Notices }

// Prints a sponsor's invoice for its time on screen during one match, or a season's statement.
data Options {
  rates: cli.File,             // the rate card, in JSON
  contract: cli.File,          // the sponsor's contract, in JSON
  audience: cli.File?,         // each broadcast's viewers by minute, in CSV
  appearances: cli.File?,      // the timed logo appearances, in CSV
  match_result: MatchResult?,  // how the match ended for the club
  season: cli.File?,           // the matches so far, in CSV, in place of the three options above
  match_name: Text?,           // with --season, print just this match's invoice
  by_broadcast: Bool,          // show what each broadcast earned on an invoice
  as_json: Bool,               // print JSON in place of a table
}
  where season is none or (audience is none and appearances is none and match_result is none),
    "--season can't be given with --audience, --appearances or --result",
    match_name is none or season is not none, "--match needs --season",
    not by_broadcast or season is none or match_name is not none,
    "with --season, --by-broadcast needs --match"

Options is cli.Cli {
  match_result as "--result", match_name as "--match NAME", as_json as "--json"
}

// Each holds the message for the user.
type Failure = wrong_option(Text) | bad_input(Text) | read_failed(Text) | write_failed(Text)

fn Failure.in_match(self, name: Str) -> Failure {
  match self {
    :bad_input(message) => :bad_input("{name}: {message}")
    :read_failed(message) => :read_failed("{name}: {message}")
    :wrong_option(_) | :write_failed(_) => self
  }
}

// A file to read, and its name in messages.
data Input { path: Path, name: Text }

fn given(file: cli.File) -> Input { Input { path: file.path(), name: file.text() } }

fn load<T: Owned, E: Shown>(
  file: Input,
  read_text: fn(Path) -> Text fails io.Error,
  parse: fn(Str) -> T fails E,
) -> T {
  text = read_text(file.path) catch e { fail Failure.read_failed("{e.unquoted()}") }
  parse(text) catch e { fail Failure.bad_input("{file.name}: {e}") }
}

fn read_plain(path: Path) -> Text { io.read_text(path) }

// This takes the place of `read_plain` inside `settings.load`, which can't use io.
fn read_config(path: Path) -> Text {
  settings.read_file(path).into_text() else fail io.error(path, :not_utf8)
}

data MatchFiles { audience: Input, appearances: Input }

fn load_log(files: MatchFiles, sponsor: Str) -> SponsorLog {
  audiences = load(files.audience, read_plain, sponsor_invoice.read_audience)
  load(
    files.appearances,
    read_plain,
    text => sponsor_invoice.read_appearances(text, sponsor, audiences),
  )
}

fn needed(option: Str) -> Failure { :wrong_option("{option} is needed") }

fn bill_lone_match(options: Options, edit notices: Notices) -> Invoice {
  audience = given(options.audience else fail needed("--audience"))
  appearances = given(options.appearances else fail needed("--appearances"))
  match_result = options.match_result else fail needed("--result")

  card = load(given(options.rates), read_plain, sponsor_invoice.read_rate_card)
  contract = load(given(options.contract), read_plain, sponsor_invoice.read_contract)
  log = load_log(MatchFiles { audience, appearances }, contract.sponsor)
  notices.add_match(log, contract.sponsor)
  sponsor_invoice.bill(card, contract, log.broadcasts, match_result, options.by_broadcast)
}

data ListedMatch { name: Text, match_result: MatchResult, files: MatchFiles }

// The limits in package.stet only let the command read a file that an argument or a config names.
// A match's sheets are named in the season sheet, so that's read as a config, in `settings.load`.
// Nothing can be passed into that call, which is why this reads the options for itself, and the
// contract too.
fn load_contract_and_season() -> (Contract, List<ListedMatch>) {
  options = cli.given<Options>() catch e { fail Failure.wrong_option("{e}") }
  sheet = options.season else fail needed("--season")
  contract = load(given(options.contract), read_config, sponsor_invoice.read_contract)
  rows = load(given(sheet), read_config, text => sponsor_invoice.read_season(text, contract))
  listed = rows.map(row => {
    files = MatchFiles {
      audience: named_in(sheet, row.audience),
      appearances: named_in(sheet, row.appearances),
    } catch failure {
      fail failure.in_match(row.name)
    }

    ListedMatch { name: row.name, match_result: row.match_result, files }
  })

  (contract, listed)
}

// Returns the file at a path that's relative to the sheet's folder, unless it's absolute.
fn named_in(sheet: cli.File, written: Str) -> Input {
  sheet_path = "{sheet.setting().path_text()}"
  name = if not written.starts_with("/") and sheet_path.find_last('/') is some(slash) {
    "{sheet_path[..slash]}/{written}"
  } else {
    "{written}"
  }

  Input { path: Path.read(name) else fail Failure.read_failed("{name}: not a file's name"), name }
}

fn bill_season(options: Options, edit notices: Notices) -> Statement {
  card = load(given(options.rates), read_plain, sponsor_invoice.read_rate_card)
  (contract, listed) = settings.load(() => load_contract_and_season())
  var season = Season.new(card, contract)
  for played in listed {
    log = load_log(played.files, contract.sponsor) catch failure {
      fail failure.in_match(played.name)
    }

    notices.add_match(log, contract.sponsor, played.name)
    season.add_match(played.name, log.broadcasts, played.match_result, options.by_broadcast)
  }

  sponsor_invoice.statement(season)
}

fn invoice_output(invoice: Invoice, options: Options) -> Text {
  if options.as_json { sponsor_invoice.as_json(invoice) } else { sponsor_invoice.as_text(invoice) }
}

// Returns the whole statement, or the invoice that --match names.
fn statement_output(statement: Statement, options: Options) -> Text {
  if options.match_name is some(name) {
    invoice = statement.invoice_of(name)
      else fail Failure.wrong_option("--match: the season sheet has no match named {name}")
    invoice_output(invoice, options)
  } else if options.as_json {
    sponsor_invoice.statement_as_json(statement)
  } else {
    sponsor_invoice.statement_as_text(statement)
  }
}

fn run(options: Options) {
  var notices = Notices.new()
  output = if options.season is none {
    invoice_output(bill_lone_match(options, edit notices), options)
  } else {
    statement_output(bill_season(options, edit notices), options)
  }

  // The notices wait until now, so that a refusal is all that's printed.
  notices.print()
  io.write_stdout(output) catch e {
    fail Failure.write_failed("the output is incomplete: {e.text()}")
  }
}

fn report_error(exit_code: u8, message: Str) -> u8 {
  io.report(exit_code, "sponsor-invoice: {system.unquoted_line(message)}")
}

fn main() -> u8 {
  options = cli.read<Options>("sponsor-invoice", reject_repeats: true) catch e {
    return cli.report(e)
  }

  run(options) catch failure {
    return match failure {
      Failure(:wrong_option(message)) =>
        cli.report(cli.invalid("sponsor-invoice", system.unquoted_line(message)))
      Failure(:bad_input(message)) => report_error(1, message)
      Problem(problem) => report_error(1, "{problem}")
      SeasonProblem(problem) => report_error(1, "{problem}")
      Failure(:read_failed(message)) => report_error(2, message)
      Failure(:write_failed(message)) => report_error(3, message)
    }
  }

  0
}
