// These tests run the real main on the files in example/, with a slip that has to stop the invoice.
// The match is billed as a loss, whose right fee is R$ 9.910,00.
import server/scenarios { CommandResult, run_command, write_file }
import ../example { appearances, second_appearances }
import ./helpers {
  add_columns, add_row, expect_fee, left_out, loss, printed, refusal, replace_in, replace_on_lines,
  season, terms, with_example,
}

fn no_name(line: Int, written: Str) -> Text {
  "line {line}: the sponsor \"{written}\" has no letter or digit: write the name in full"
}

test "a sponsor with no letter or digit is refused, at its first line" with scenarios {
  (cell, written) = each((`""""`, `"`), ("”", "”"), ("\u{3003}", "\u{3003}"), ("-", "-"))
  with_example(() => {
    replace_on_lines("appearances.csv", [7, 8], "Café Aurora", cell)
    expect run_command(loss) == refusal(1, "appearances.csv: {no_name(7, written)}")
  })
}

test "a sponsor with no letter or digit is refused in a season" with scenarios {
  with_example(() => {
    replace_on_lines("appearances-2.csv", [3], "Café Aurora", `""""`)
    expect run_command(season) == refusal(1, "Round 2: appearances-2.csv: {no_name(3, `"`)}")
  })
}

test "a word for a ditto mark is left out, and named" with scenarios {
  with_example(() => {
    replace_on_lines("appearances.csv", [7, 8], "Café Aurora", "idem")
    expect_fee("R$ 6.670,00", left_out([`"Banco Ipê"`, "idem"]))
  })
}

test "another sponsor's name may be all digits, or in another script" with scenarios {
  (name, shown) = each(("777", "777"), ("比亚迪", "\"比亚迪\""))
  with_example(() => {
    replace_on_lines("appearances.csv", [4], "Banco Ipê", name)
    expect_fee("R$ 9.910,00", left_out([shown]))
  })
}

test "the contract's own sponsor needs no letter or digit" with scenarios {
  with_example(() => {
    for file in ["contract.json", "appearances.csv"] { replace_in(file, "Café Aurora", "+") }
    expect_fee("R$ 9.910,00")
  })
}

fn given_twice(option: Str) -> CommandResult { refusal(2, "{option} was given twice (see --help)") }

test "a match's appearances can't be given as two sheets" with scenarios {
  lines = appearances.lines()
  with_example(() => {
    write_file("tv.csv", lines[..8].join("\n"))
    write_file("stream.csv", "{lines[0]}\n{lines[8]}")
    sheets = "--audience audience.csv --appearances tv.csv --appearances stream.csv"
    expect run_command("{terms} {sheets} --result loss") == given_twice("--appearances")
  })
}

test "no option that takes a value can be repeated, even with the same value" with scenarios {
  (command, option) = each(
    ("{loss} --result=win", "--result"),
    ("{loss} --rates rates.json", "--rates"),
    ("{loss} --contract contract.json", "--contract"),
    ("{loss} --audience audience.csv", "--audience"),
    ("{season} --season season.csv", "--season"),
    ("{season} --match 'Round 1' --match 'Round 2'", "--match"),
  )
  with_example(() => { expect run_command(command) == given_twice(option) })
}

test "repeating a flag is harmless" with scenarios {
  (command, flag) = (each(loss, "{season} --match 'Round 1'"), each("--json", "--by-broadcast"))
  with_example(() => {
    once = run_command("{command} {flag}")
    expect once.exit_code == 0 and run_command("{command} {flag} {flag}") == once
  })
}

fn no_share(line: Int) -> Text {
  "line {line}: the logo takes none of the screen: remove the row, or write at least 0.01"
}

test "a logo with no share of the screen is refused, even in a glimpse" with scenarios {
  (line, before, after) = each((2, ",6,", ",0,"), (6, ",0.4,", ",0.00,"))
  with_example(() => {
    replace_on_lines("appearances.csv", [line], before, after)
    expect run_command(loss) == refusal(1, "appearances.csv: {no_share(line)}")
  })
}

test "a logo with no share of the screen is refused in a season" with scenarios {
  with_example(() => {
    replace_on_lines("appearances-2.csv", [3], ",2,", ",0,")
    expect run_command(season) == refusal(1, "Round 2: appearances-2.csv: {no_share(3)}")
  })
}

test "the least share is billed, and another sponsor's row may have none" with scenarios {
  (line, before, after, fee) =
    each((2, ",6,", ",0.01,", "R$ 7.910,00"), (4, ",2.5,", ",0,", "R$ 9.910,00"))
  with_example(() => {
    replace_on_lines("appearances.csv", [line], before, after)
    expect_fee(fee)
  })
}

const extras = "camera,scene,notes"
const four_strays: List<Text> = [`"wide,,`, `,55","replay`, `,55",`]
const with_dittos: List<Text> = [`",,`, `,55","replay`, `,",`]

fn hidden_row(file: Str, line: Int) -> CommandResult {
  refusal(1, "{file}: line {line}: a quote opens here, and takes a later row into its cell")
}

test "four stray quotes don't hide appearances" with scenarios {
  with_example(() => {
    add_columns("appearances.csv", extras, 4, each(four_strays, with_dittos))
    expect run_command(loss) == hidden_row("appearances.csv", 4)
  })
}

test "four stray quotes don't hide a season's matches" with scenarios {
  with_example(() => {
    write_file("appearances-3.csv", second_appearances)
    add_row("season.csv", "Round 3,loss,audience.csv,appearances-3.csv")
    expect printed(season).has("Total R$ 25.000,00")

    add_columns("season.csv", extras, 2, four_strays)
    expect run_command(season) == hidden_row("season.csv", 2)
  })
}

test "four stray quotes don't hide audience figures" with scenarios {
  with_example(() => {
    for row in ["Radio,0,1", "Pay TV,0,9"] { add_row("audience.csv", row) }
    add_columns("audience.csv", extras, 5, four_strays)
    expect run_command(loss) == hidden_row("audience.csv", 5)
  })
}

test "a row can have two real notes of several lines" with scenarios {
  notes: List<Text> = [
    "\"wide,\nthen close\",,\"replay, slow motion\nchecked twice, by two people\"",
    `,"55"" screen",`,
  ]
  with_example(() => {
    add_columns("appearances.csv", extras, 4, notes)
    expect_fee("R$ 9.910,00")
  })
}
