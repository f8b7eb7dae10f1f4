// Runs the real main on a simulated machine, which has the files in example/ under their own names.
import server/scenarios { CommandResult, read_file, run_command, write_file }
import ../example
import ./main

// As a loss, the example's match has no bonus or adjustment, and its fee is R$ 9.910,00.
pub const terms = "--rates rates.json --contract contract.json"
pub const lone = terms + " --audience audience.csv --appearances appearances.csv"
pub const win = lone + " --result win"
pub const loss = lone + " --result loss"
pub const season = "--rates rates.json --contract season-contract.json --season season.csv"

pub fn with_example(scene: fn()) {
  files = [
    ("rates.json", example.rates),
    ("contract.json", example.contract),
    ("audience.csv", example.audience),
    ("appearances.csv", example.appearances),
    ("season-contract.json", example.season_contract),
    ("season.csv", example.season_sheet),
    ("appearances-2.csv", example.second_appearances),
  ]
  scenarios.run(main.main, autostart: false, files: files.map(x => (x.0, x.1.bytes)), scene)
}

fn text_of(file: Str) -> Text { read_file(file) else panic("the test has this file") }

pub fn replace_in(file: Str, before: Str, after: Str) {
  write_file(file, text_of(file).replace(before, after))
}

// The header is line 1.
pub fn replace_on_lines(file: Str, numbers: [Int], before: Str, after: Str) {
  var lines = text_of(file).lines().map(line => "{line}\n")
  for number in numbers { lines[number - 1] = lines[number - 1].replace(before, after) }
  write_file(file, lines.join(""))
}

pub fn add_row(file: Str, row: Str) { write_file(file, "{text_of(file)}{row}\n") }

// Adds columns at the right. They're empty but for `cells`, which has an item for each line from
// `first_line` on.
pub fn add_columns(file: Str, headings: Str, first_line: Int, cells: [Text]) {
  empty = ",".repeat(headings.count(","))
  var sheet = ""
  for at, line in text_of(file).lines() {
    added = if at == 0 { headings } else { cells.get(at + 1 - first_line) else empty[..] }
    sheet += "{line},{added}\n"
  }

  write_file(file, sheet)
}

pub fn add_season_terms(agreed: Str) {
  replace_in("contract.json", `"bonuses"`, "\"season\": {agreed}, \"bonuses\"")
}

pub fn refusal(exit_code: Int, message: Str) -> CommandResult {
  CommandResult { exit_code, stderr: "sponsor-invoice: {message}\n" }
}

// What a lone match prints on standard error for these names, which are written as it shows them.
pub fn left_out(names: [Str] = [`"Banco Ipê"`]) -> Text {
  names.map(name => "sponsor-invoice: left out the rows for {name}\n").join("")
}

// Returns the lines that the command prints, with single spaces between their words and a dash for
// an indent.
pub fn printed(command: Str) -> List<Text> {
  outcome = run_command(command)
  expect outcome.exit_code == 0
  outcome.stdout.lines().map(line => {
    "{if line.starts_with("  ") { "- " } else { "" }}{line.words().list().join(" ")}"
  })
}

// Bills a loss.
pub fn expect_fee(fee: Str, stderr: Str = left_out()) {
  outcome = run_command(loss)
  expect outcome.exit_code == 0 and outcome.stdout.ends_with(" {fee}\n")
  expect outcome.stderr == stderr
}

// Bills a win, and expects each label's row of the invoice to end with its amount.
pub fn expect_rows(rows: [(Str, Str)]) {
  outcome = run_command(win)
  expect outcome.exit_code == 0
  for (label, amount) in rows {
    expect outcome.stdout.lines().any(row => row.starts_with(label) and row.ends_with(" {amount}"))
  }
}

// Bills a win, and expects it to be refused for a mistake in the data.
pub fn expect_refusal(message: Str) { expect run_command(win) == refusal(1, message) }
