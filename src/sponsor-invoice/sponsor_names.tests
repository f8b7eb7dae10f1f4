// Runs the command with other spellings of the sponsor's name, and with other sponsors' names.
import server/scenarios { run_command }
import ./helpers {
  add_row, expect_fee, expect_refusal, expect_rows, left_out, loss, printed, refusal, replace_in,
  replace_on_lines, season, win, with_example,
}

fn near_miss(line: Int, in_sheet: Str, in_contract: Str = "Café Aurora") -> Text {
  "appearances.csv: line {line}: the sponsor \"{in_sheet}\" nearly matches the contract's \"{in_contract}\""
}

test "a near miss of the sponsor's name is refused, with both spellings" with scenarios {
  (typed, shown) = each(
    ("Cafe Aurora", "Cafe Aurora"),
    ("Café  Aurora", "Café  Aurora"),
    ("CaféAurora", "CaféAurora"),
    ("CAFE-AURORA", "CAFE-AURORA"),
    ("Café Aurora.", "Café Aurora."),
    ("Café\u{a0}Aurora", "Café<U+00A0>Aurora"),
    ("Café Aurora\u{200b}", "Café Aurora<U+200B>"),
  )
  with_example(() => {
    replace_on_lines("appearances.csv", [2], "Café Aurora", typed)
    expect_refusal(near_miss(2, shown))
  })
}

test "the first near miss is named, even if it's only a glimpse" with scenarios {
  with_example(() => {
    replace_on_lines("appearances.csv", [6, 9], "Café", "Cafe")
    expect_refusal(near_miss(6, "Cafe Aurora"))
  })
}

test "a near miss is refused if the slip is in the contract" with scenarios {
  (typed, shown) = each(("Cafe Aurora", "Cafe Aurora"), ("Café\u{a0}Aurora", "Café<U+00A0>Aurora"))
  with_example(() => {
    replace_in("contract.json", "Café Aurora", typed)
    expect_refusal(near_miss(2, "Café Aurora", shown))
  })
}

test "the sponsor's name matches in capitals, or with a combining accent" with scenarios {
  typed = each("CAFÉ AURORA", "Cafe\u{301} Aurora")
  with_example(() => {
    replace_on_lines("appearances.csv", [2], "Café Aurora", typed)
    expect_rows([("Exposure", "R$ 9.910,00"), ("Fee", "R$ 12.000,00")])
  })
}

test "other sponsors' names aren't compared with each other" with scenarios {
  with_example(() => {
    add_row("appearances.csv", "TV,Banco Ipe,LED board,1:10,1:20,2,center,0")
    expect_rows([("Exposure", "R$ 9.910,00"), ("Fee", "R$ 12.000,00")])
    expect run_command(win).stderr == left_out([`"Banco Ipê"`, `"Banco Ipe"`])
  })
}

test "a lone match names each spelling that's left out, and a season only the first"
    with scenarios {
  with_example(() => {
    add_row("appearances.csv", "TV,BANCO IPÊ,LED board,1:10,1:20,2,center,0")
    expect_fee("R$ 9.910,00", left_out([`"Banco Ipê"`, `"BANCO IPÊ"`]))
    expect printed(season).has("Total R$ 20.000,00")
    expect run_command(season).stderr == left_out([`"Banco Ipê", first in "Round 1"`])
  })
}

test "a name with other letters or digits is left out, and named" with scenarios {
  typed = each("Café Aurora 2", "Café Aurroa")
  with_example(() => {
    replace_on_lines("appearances.csv", [2], "Café Aurora", typed)
    expect_rows([("Exposure", "R$ 7.270,00"), ("Fee", "R$ 10.270,00")])
    expect run_command(win).stderr == left_out(["\"{typed}\"", `"Banco Ipê"`])
  })
}

fn rename_sponsor(name: Str, on_line_2: Str) {
  replace_on_lines("appearances.csv", [2], "Café Aurora", on_line_2)
  for file in ["contract.json", "appearances.csv"] { replace_in(file, "Café Aurora", name) }
}

test "a degree sign for an ordinal sign is a near miss" with scenarios {
  with_example(() => {
    rename_sponsor("1º Banco", on_line_2: "1° Banco")
    expect_refusal(near_miss(2, "1° Banco", "1º Banco"))
  })
}

test "a letter for an ordinal sign is left out, and named" with scenarios {
  with_example(() => {
    rename_sponsor("1º Banco", on_line_2: "1o Banco")
    expect_rows([("Fee", "R$ 10.270,00")])
    expect run_command(win).stderr == left_out([`"1o Banco"`, `"Banco Ipê"`])
  })
}

test "æ is typed as ae in a near miss, and ² is a digit" with scenarios {
  with_example(() => {
    rename_sponsor("Cæsar m²", on_line_2: "Cæsar m²")
    expect_fee("R$ 9.910,00")

    replace_on_lines("appearances.csv", [2], "Cæsar m²", "Caesar m²")
    expect run_command(loss) == refusal(1, near_miss(2, "Caesar m²", "Cæsar m²"))

    replace_on_lines("appearances.csv", [2], "Caesar m²", "Cæsar m")
    expect_fee("R$ 7.270,00", left_out([`"Cæsar m"`, `"Banco Ipê"`]))
  })
}

fn no_name(line: Int, written: Str) -> Text {
  "line {line}: the sponsor \"{written}\" has no letter or digit: write the name in full"
}

test "a sponsor with no letter or digit is refused, at its first line" with scenarios {
  (cell, written) = each((`""""`, `"`), ("”", "”"), ("\u{3003}", "\u{3003}"), ("-", "-"))
  with_example(() => {
    replace_on_lines("appearances.csv", [7, 8], "Café Aurora", cell)
    expect run_command(loss) == refusal(1, "appearances.csv: {no_name(7, written)}")
  })
}

test "a sponsor with no letter or digit is refused in a season" with scenarios {
  with_example(() => {
    replace_on_lines("appearances-2.csv", [3], "Café Aurora", `""""`)
    expect run_command(season) == refusal(1, "Round 2: appearances-2.csv: {no_name(3, `"`)}")
  })
}

test "a word for a ditto mark is left out, and named" with scenarios {
  with_example(() => {
    replace_on_lines("appearances.csv", [7, 8], "Café Aurora", "idem")
    expect_fee("R$ 6.670,00", left_out([`"Banco Ipê"`, "idem"]))
  })
}

test "another sponsor's name may be all digits, or in another script" with scenarios {
  (name, shown) = each(("777", "777"), ("比亚迪", "\"比亚迪\""))
  with_example(() => {
    replace_on_lines("appearances.csv", [4], "Banco Ipê", name)
    expect_fee("R$ 9.910,00", left_out([shown]))
  })
}

test "the contract's own sponsor needs no letter or digit" with scenarios {
  with_example(() => {
    for file in ["contract.json", "appearances.csv"] { replace_in(file, "Café Aurora", "+") }
    expect_fee("R$ 9.910,00")
  })
}

test "a sponsor with no appearances is billed the floor, with a warning" with scenarios {
  with_example(() => {
    replace_in("contract.json", "Aurora", "Auroa")
    outcome = run_command(loss)
    expect outcome.exit_code == 0 and outcome.stdout.ends_with(" R$ 5.000,00\n")
    expect outcome.stderr == """
      sponsor-invoice: left out the rows for "Café Aurora"
      sponsor-invoice: left out the rows for "Banco Ipê"
      sponsor-invoice: warning: no appearance is for "Café Auroa"

      """
  })
}
