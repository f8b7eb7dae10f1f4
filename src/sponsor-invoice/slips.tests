// These tests run the real main on the files in example/, with a slip that has to stop the invoice.
// The match is billed as a loss, whose right fee is R$ 9.910,00.
import sim
import sponsor_invoice { Appearance, Brl, Broadcast, Look, Percent, SponsorLog }
import tasks
import server/scenarios { CommandResult, run_command, write_file }
import ./main

const rates: Str = embed "../../example/rates.json"
const contract: Str = embed "../../example/contract.json"
const audience: Str = embed "../../example/audience.csv"
const appearances: Str = embed "../../example/appearances.csv"
const season_contract: Str = embed "../../example/season-contract.json"
const season_sheet: Str = embed "../../example/season.csv"
const second_appearances: Str = embed "../../example/appearances-2.csv"

const lone = "--rates rates --contract contract --audience audience.csv"
const loss = "{lone} --appearances appearances.csv --result loss"
const season = "--rates rates --contract season-contract --season season.csv"

fn with_example(scene: fn()) {
  files = [
    ("rates", rates),
    ("contract", contract),
    ("audience.csv", audience),
    ("appearances.csv", appearances),
    ("season-contract", season_contract),
    ("season.csv", season_sheet),
    ("appearances-2.csv", second_appearances),
  ]
  scenarios.run(main.main, autostart: false, files: files.map(x => (x.0, x.1.bytes)), scene)
}

// The header is line 1.
fn changed(sheet: Str, numbers: [Int], before: Str, after: Str) -> Text {
  var lines = sheet.lines().map(line => "{line}\n")
  for number in numbers { lines[number - 1] = lines[number - 1].replace(before, after) }
  lines.join("")
}

fn refusal(exit_code: Int, message: Str) -> CommandResult {
  CommandResult { exit_code, stderr: "sponsor-invoice: {message}\n" }
}

fn expect_fee(fee: Str, left_out: [Str] = ["\"Banco Ipê\""]) {
  outcome = run_command(loss)
  expect outcome.exit_code == 0 and outcome.stdout.ends_with(" {fee}\n")
  expect outcome.stderr
    == left_out.map(name => "sponsor-invoice: left out the rows for {name}\n").join("")
}

fn log_in(sheet: Str) -> SponsorLog {
  sponsor_invoice.read_appearances(sheet, "Café Aurora", sponsor_invoice.read_audience(audience))
}

fn no_name(line: Int, written: Str) -> Text {
  "line {line}: the sponsor \"{written}\" has no letter or digit: write the name in full"
}

test "a sponsor with no letter or digit is refused, at its first line" with scenarios {
  (cell, written) = each((`""""`, `"`), ("”", "”"), ("\u{3003}", "\u{3003}"), ("-", "-"))
  sheet = changed(appearances, [7, 8], "Café Aurora", cell)
  with_example(() => {
    write_file("appearances.csv", sheet)
    expect run_command(loss) == refusal(1, "appearances.csv: {no_name(7, written)}")
  })

  expect ("{log_in(sheet).other_sponsors}" catch e { "{e}" }) == no_name(7, written)
}

test "a sponsor with no letter or digit is refused in a season" with scenarios {
  with_example(() => {
    write_file("appearances-2.csv", changed(second_appearances, [3], "Café Aurora", `""""`))
    expect run_command(season) == refusal(1, "Round 2: appearances-2.csv: {no_name(3, `"`)}")
  })
}

test "a word for a ditto mark is left out, and named" with scenarios {
  with_example(() => {
    write_file("appearances.csv", changed(appearances, [7, 8], "Café Aurora", "idem"))
    expect_fee("R$ 6.670,00", left_out: ["\"Banco Ipê\"", "idem"])
  })
}

test "another sponsor's name may be all digits, or in another script" with scenarios {
  (name, shown) = each(("777", "777"), ("比亚迪", "\"比亚迪\""))
  with_example(() => {
    write_file("appearances.csv", changed(appearances, [4], "Banco Ipê", name))
    expect_fee("R$ 9.910,00", left_out: [shown])
  })
}

test "the contract's own sponsor needs no letter or digit" with scenarios {
  with_example(() => {
    write_file("contract", contract.replace("Café Aurora", "+"))
    write_file("appearances.csv", appearances.replace("Café Aurora", "+"))
    expect_fee("R$ 9.910,00")
  })
}

fn given_twice(option: Str) -> CommandResult { refusal(2, "{option} was given twice (see --help)") }

test "a match's appearances can't be given as two sheets" with scenarios {
  lines = appearances.lines()
  with_example(() => {
    write_file("tv.csv", lines[..8].join("\n"))
    write_file("stream.csv", "{lines[0]}\n{lines[8]}")
    expect run_command("{lone} --appearances tv.csv --appearances stream.csv --result loss")
      == given_twice("--appearances")
  })
}

test "no option that takes a value can be repeated, even with the same value" with scenarios {
  (command, option) = each(
    ("{loss} --result=win", "--result"),
    ("{loss} --rates rates", "--rates"),
    ("{loss} --contract contract", "--contract"),
    ("{loss} --audience audience.csv", "--audience"),
    ("{season} --season season.csv", "--season"),
    ("{season} --match 'Round 1' --match 'Round 2'", "--match"),
  )
  with_example(() => { expect run_command(command) == given_twice(option) })
}

test "repeating a flag is harmless" with scenarios {
  (command, flag) = (each(loss, "{season} --match 'Round 1'"), each("--json", "--by-broadcast"))
  with_example(() => {
    once = run_command("{command} {flag}")
    expect once.exit_code == 0 and run_command("{command} {flag} {flag}") == once
  })
}

fn no_share(line: Int) -> Text {
  "line {line}: the logo takes none of the screen: remove the row, or write at least 0.01"
}

test "a logo with no share of the screen is refused, even in a glimpse" with scenarios {
  (line, before, after) = each((2, ",6,", ",0,"), (6, ",0.4,", ",0.00,"))
  sheet = changed(appearances, [line], before, after)
  with_example(() => {
    write_file("appearances.csv", sheet)
    expect run_command(loss) == refusal(1, "appearances.csv: {no_share(line)}")
  })

  expect ("{log_in(sheet).other_sponsors}" catch e { "{e}" }) == no_share(line)
}

test "a logo with no share of the screen is refused in a season" with scenarios {
  with_example(() => {
    write_file("appearances-2.csv", changed(second_appearances, [3], ",2,", ",0,"))
    expect run_command(season) == refusal(1, "Round 2: appearances-2.csv: {no_share(3)}")
  })
}

test "the least share is billed, and another sponsor's row may have none" with scenarios {
  (line, before, after, fee) =
    each((2, ",6,", ",0.01,", "R$ 7.910,00"), (4, ",2.5,", ",0,", "R$ 9.910,00"))
  with_example(() => {
    write_file("appearances.csv", changed(appearances, [line], before, after))
    expect_fee(fee)
  })
}

fn exposure(broadcasts: [Broadcast]) -> Brl {
  card = sponsor_invoice.read_rate_card(rates)
  sponsor_invoice.bill(card, sponsor_invoice.read_contract(contract), broadcasts, :loss).exposure
}

// Builds ten seconds of the shirt front as a caller would, and bills them.
fn shirt_exposure(screen_percent: Percent) -> Brl {
  look = Look { screen_percent, position: :center, competing_logos: 0 }
  shirt = Appearance { placement: "shirt front", start: 10, end: 20, look }
  exposure([Broadcast { name: "TV", audience: [2_000_000], appearances: [shirt] }])
}

test "a caller who builds a record with no share of the screen gets no invoice" {
  sim.allow_panics(1)
  expect shirt_exposure(0.01) == 1000
  expect tasks.isolated(() => shirt_exposure(0)) fails tasks.StopReport { .. }
}

fn read_for(sponsor: Str, broadcasts: [Broadcast]) -> List<Broadcast> {
  sponsor_invoice.read_appearances(appearances, sponsor, broadcasts).broadcasts
}

test "each sponsor can start from the audience as it was read" {
  audiences = sponsor_invoice.read_audience(audience)
  expect exposure(read_for("Café Aurora", audiences)) == 9910
  expect exposure(read_for("Banco Ipê", audiences)) == 1800
}

test "appearances can't be read into broadcasts that came back with records" {
  sponsor = each("Banco Ipê", "Café Aurora")
  used = read_for("Café Aurora", sponsor_invoice.read_audience(audience))
  expect ("{exposure(read_for(sponsor, used))}" catch e { "{e}" })
    == "TV already has appearances: start each sponsor from the audience as it was read"
}

test "broadcasts that came back with no records can be used again" {
  unused = read_for("Sol", sponsor_invoice.read_audience(audience))
  expect exposure(read_for("Banco Ipê", unused)) == 1800
}

// Adds three columns, which are empty but for the cells that start at that line.
fn with_extras(sheet: Str, first_line: Int, cells: [Text]) -> Text {
  var lines = List<Text>()
  for at, line in sheet.lines() {
    extras = if at == 0 { "camera,scene,notes" } else { cells.get(at + 1 - first_line) else ",," }
    lines.push("{line},{extras}\n")
  }

  lines.join("")
}

const four_strays: List<Text> = [`"wide,,`, `,55","replay`, `,55",`]
const with_dittos: List<Text> = [`",,`, `,55","replay`, `,",`]

fn hidden_row(file: Str, line: Int) -> CommandResult {
  refusal(1, "{file}: line {line}: a quote opens here, and takes a later row into its cell")
}

test "four stray quotes don't hide appearances" with scenarios {
  with_example(() => {
    write_file("appearances.csv", with_extras(appearances, 4, each(four_strays, with_dittos)))
    expect run_command(loss) == hidden_row("appearances.csv", 4)
  })
}

test "four stray quotes don't hide a season's matches" with scenarios {
  three_rounds = "{season_sheet}Round 3,loss,audience.csv,appearances-3.csv\n"
  with_example(() => {
    write_file("appearances-3.csv", second_appearances)
    write_file("season.csv", three_rounds)
    expect run_command(season).stdout
      .lines()
      .any(line => line.starts_with("Total") and line.ends_with(" R$ 25.000,00"))

    write_file("season.csv", with_extras(three_rounds, 2, four_strays))
    expect run_command(season) == hidden_row("season.csv", 2)
  })
}

test "four stray quotes don't hide audience figures" with scenarios {
  with_example(() => {
    write_file("audience.csv", with_extras("{audience}Radio,0,1\nPay TV,0,9\n", 5, four_strays))
    expect run_command(loss) == hidden_row("audience.csv", 5)
  })
}

test "a row can have two real notes of several lines" with scenarios {
  notes: List<Text> = [
    "\"wide,\nthen close\",,\"replay, slow motion\nchecked twice, by two people\"",
    `,"55"" screen",`,
  ]
  with_example(() => {
    write_file("appearances.csv", with_extras(appearances, 4, notes))
    expect_fee("R$ 9.910,00")
  })
}
