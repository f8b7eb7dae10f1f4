// Runs the command on sheets with odd rows, or with odd numbers in them.
import server/scenarios { run_command, write_file }
import ../example { appearances, audience }
import ./helpers {
  expect_fee, expect_refusal, expect_rows, loss, refusal, replace_in, replace_on_lines, season,
  with_example,
}

test "empty rows above the header are skipped, and count in line numbers" with scenarios {
  with_example(() => {
    write_file("appearances.csv", ",,,,,,,\n{appearances}")
    write_file("audience.csv", ";;\n;;\n{audience.replace(",", ";")}")
    expect_rows([("Exposure", "R$ 9.910,00"), ("Fee", "R$ 12.000,00")])

    replace_on_lines("appearances.csv", [3], "Café", "Cafe")
    expect_refusal(
      `appearances.csv: line 3: the sponsor "Cafe Aurora" nearly matches the contract's "Café Aurora"`
    )
  })
}

fn no_share(line: Int) -> Text {
  "line {line}: the logo takes none of the screen: remove the row, or write at least 0.01"
}

test "a logo with no share of the screen is refused, even in a glimpse" with scenarios {
  (line, before, after) = each((2, ",6,", ",0,"), (6, ",0.4,", ",0.00,"))
  with_example(() => {
    replace_on_lines("appearances.csv", [line], before, after)
    expect run_command(loss) == refusal(1, "appearances.csv: {no_share(line)}")
  })
}

test "a logo with no share of the screen is refused in a season" with scenarios {
  with_example(() => {
    replace_on_lines("appearances-2.csv", [3], ",2,", ",0,")
    expect run_command(season) == refusal(1, "Round 2: appearances-2.csv: {no_share(3)}")
  })
}

test "the least share is billed, and another sponsor's row may have none" with scenarios {
  (line, before, after, fee) =
    each((2, ",6,", ",0.01,", "R$ 7.910,00"), (4, ",2.5,", ",0,", "R$ 9.910,00"))
  with_example(() => {
    replace_on_lines("appearances.csv", [line], before, after)
    expect_fee(fee)
  })
}

test "a sheet that's cut short is billed, if what's left is valid" with scenarios {
  (file, left, fee) = each(
    ("audience.csv", audience.trim_suffix("000\n"), "R$ 9.160,75"),
    ("appearances.csv", appearances.trim_suffix("{appearances.lines()[8]}\n"), "R$ 9.160,00"),
  )
  with_example(() => {
    write_file(file, left)
    expect_fee(fee)
  })
}

test "a row's mistakes are refused one at a time, in a fixed order" with scenarios {
  mistakes = [
    ("0:20,0:10", "0:10,0:20", "appearances.csv: line 2: the end has to be after the start"),
    (
      "Cafe",
      "Café",
      `appearances.csv: line 2: the sponsor "Cafe Aurora" nearly matches the contract's "Café Aurora"`,
    ),
    ("Radio", "TV", "appearances.csv: line 2: Radio has no audience figures"),
    (",0,center", ",6,center", "appearances.csv: {no_share(2)}"),
    (
      "socks",
      "shirt front",
      "socks on TV from 0:00:10 to 0:00:20: the rate card has no such placement",
    ),
  ]
  with_example(() => {
    row = "Radio,Cafe Aurora,socks,0:20,0:10,0,center,0"
    replace_on_lines("appearances.csv", [2], appearances.lines()[1], row)
    for (wrong, mended, message) in mistakes {
      expect run_command(loss) == refusal(1, message)
      replace_on_lines("appearances.csv", [2], wrong, mended)
    }

    expect_fee("R$ 9.910,00")
  })
}

test "a count may end in .0, but can't have a fraction" with scenarios {
  with_example(() => {
    replace_on_lines("appearances.csv", [3], "edge,1", "edge,1.0")
    replace_in("audience.csv", "2000000", "2000000.0")
    expect_fee("R$ 9.910,00")

    replace_on_lines("appearances.csv", [3], "1.0", "1.5")
    expect run_command(loss)
      == refusal(1, "appearances.csv: competing_logos: must be a whole number, on line 3")
  })
}

test "a sheet with semicolons can't have a decimal point" with scenarios {
  with_example(() => {
    replace_in("appearances.csv", ",", ";")
    expect run_command(loss) == refusal(
      1,
      "appearances.csv: screen_percent: has a point, but its decimal mark should be a comma, on line 3",
    )
  })
}
