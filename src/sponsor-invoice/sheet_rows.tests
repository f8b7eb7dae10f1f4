// Runs the command on sheets with odd rows, or with odd numbers in them.
import server/scenarios { run_command, write_file }
import ../example { appearances, audience }
import ./helpers {
  expect_fee, expect_refusal, expect_rows, loss, refusal, replace_on_lines, season, with_example,
}

test "empty rows above the header are skipped, and count in line numbers" with scenarios {
  with_example(() => {
    write_file("appearances.csv", ",,,,,,,\n{appearances}")
    write_file("audience.csv", ";;\n;;\n{audience.replace(",", ";")}")
    expect_rows([("Exposure", "R$ 9.910,00"), ("Fee", "R$ 12.000,00")])

    replace_on_lines("appearances.csv", [3], "Café", "Cafe")
    expect_refusal(
      `appearances.csv: line 3: the sponsor "Cafe Aurora" nearly matches the contract's "Café Aurora"`
    )
  })
}

fn no_share(line: Int) -> Text {
  "line {line}: the logo takes none of the screen: remove the row, or write at least 0.01"
}

test "a logo with no share of the screen is refused, even in a glimpse" with scenarios {
  (line, before, after) = each((2, ",6,", ",0,"), (6, ",0.4,", ",0.00,"))
  with_example(() => {
    replace_on_lines("appearances.csv", [line], before, after)
    expect run_command(loss) == refusal(1, "appearances.csv: {no_share(line)}")
  })
}

test "a logo with no share of the screen is refused in a season" with scenarios {
  with_example(() => {
    replace_on_lines("appearances-2.csv", [3], ",2,", ",0,")
    expect run_command(season) == refusal(1, "Round 2: appearances-2.csv: {no_share(3)}")
  })
}

test "the least share is billed, and another sponsor's row may have none" with scenarios {
  (line, before, after, fee) =
    each((2, ",6,", ",0.01,", "R$ 7.910,00"), (4, ",2.5,", ",0,", "R$ 9.910,00"))
  with_example(() => {
    replace_on_lines("appearances.csv", [line], before, after)
    expect_fee(fee)
  })
}
