// Runs the command on the example's lone match, and with changes to its rate card and contract.
import server/scenarios { CommandResult, remove_file, run_command, start_command }
import ./helpers {
  add_season_terms, expect_refusal, expect_rows, left_out, lone, loss, refusal, replace_in, season,
  win, with_example,
}

// The amounts were worked out by hand. The shirt earns 3,000 + 1,000 + 1,200 on TV and 750 on the
// stream, and the board earns 720 + 3,240.
test "the example's invoice" with scenarios {
  expected = """
    Exposure invoice for Café Aurora

    Placement        On screen  Glimpses  Outranked  Billed        Amount
    shirt front           30 s       0 s        0 s    30 s   R$ 5.950,00
    sleeve                 2 s       2 s        0 s     0 s       R$ 0,00
    LED board             33 s       0 s        5 s    28 s   R$ 3.960,00

    Exposure                                                  R$ 9.910,00
    Bonus for a win                                           R$ 3.000,00
    Cut to the cap                                             -R$ 910,00
    Fee                                                      R$ 12.000,00

    """
  with_example(() => {
    expect run_command(win) == CommandResult { stdout: expected, stderr: left_out() }
  })
}

test "the example's invoice in JSON" with scenarios {
  expected = [
    `{"sponsor":"Café Aurora","lines":[`,
    `{"placement":"shirt front","on_screen_seconds":30,"glimpse_seconds":0,"billed_seconds":30,`,
    `"amount":5950.00},`,
    `{"placement":"sleeve","on_screen_seconds":2,"glimpse_seconds":2,"billed_seconds":0,`,
    `"amount":0.00},`,
    `{"placement":"LED board","on_screen_seconds":33,"glimpse_seconds":0,"billed_seconds":28,`,
    `"amount":3960.00}],`,
    `"exposure":9910.00,"match_result":"draw","bonus":1000.00,"adjustment":0.00,"fee":10910.00}`,
  ].join("")
  with_example(() => {
    expect run_command("{lone} --result draw --json")
      == CommandResult { stdout: "{expected}\n", stderr: left_out() }
  })
}

test "a mistake in a file is reported, and no invoice is printed" with scenarios {
  (file, before, after, message) = each(
    (
      "contract.json",
      `"cap"`,
      `"cpa"`,
      "contract.json: line 4: cpa isn't allowed here. Did you mean cap?",
    ),
    ("contract.json", "5000.00", "50000.00", "contract.json: the floor is above the cap"),
    (
      "rates.json",
      "100.00",
      "100.001",
      `rates.json: "placements[0].rate": must have at most 2 digits after the point`,
    ),
    ("audience.csv", "TV,1,", "TV,3,", "audience.csv: TV has no audience for minute 1"),
    (
      "appearances.csv",
      "1:32",
      "1:29",
      "appearances.csv: line 6: the end has to be after the start",
    ),
    (
      "appearances.csv",
      "sleeve",
      "socks",
      "socks on TV from 0:01:30 to 0:01:32: the rate card has no such placement",
    ),
    (
      "appearances.csv",
      "2:20",
      "3:01",
      "LED board on TV from 0:02:04 to 0:03:01: the audience figures end before this does",
    ),
  )
  with_example(() => {
    replace_in(file, before, after)
    expect_refusal(message)
  })
}

test "an amount with a thousands dot is refused, with its file and field" with scenarios {
  (file, before, after, field) = each(
    ("contract.json", "3000.00", "3.000", "bonuses.win"),
    ("contract.json", "3000.00", "3.250", "bonuses.win"),
    ("contract.json", "3000.00", `"3.000"`, "bonuses.win"),
    ("contract.json", "5000.00", "5.000", "floor"),
    ("contract.json", "\"floor\": 5000.00,\n  \"cap\": 12000.00", `"cap": 12.000`, "cap"),
    ("contract.json", "1000.00", "1.000", "bonuses.draw"),
    ("rates.json", "100.00", "1.500", "placements[0].rate"),
  )
  with_example(() => {
    replace_in(file, before, after)
    expect_refusal("{file}: \"{field}\": must have at most 2 digits after the point")
  })
}

test "a rate in the thousands is billed if it has no separator" with scenarios {
  with_example(() => {
    replace_in("rates.json", "100.00", "1500")
    expect_rows([
      ("shirt front", "R$ 89.250,00"),
      ("Exposure", "R$ 93.210,00"),
      ("Cut to the cap", "-R$ 84.210,00"),
      ("Fee", "R$ 12.000,00"),
    ])
  })
}

test "an amount can have one decimal place, and a weight three" with scenarios {
  with_example(() => {
    replace_in("contract.json", "3000.00", "1000.5")
    replace_in("rates.json", "0.75", "0.750")
    replace_in("rates.json", "[1,", "[1.000,")
    expect_rows([("Exposure", "R$ 9.910,00"), ("Bonus", "R$ 1.000,50"), ("Fee", "R$ 10.910,50")])
  })
}

test "a name can have a thousands dot" with scenarios {
  with_example(() => {
    replace_in("contract.json", "Café Aurora", "Rádio 1.000")
    expect_rows([
      ("Bonus", "R$ 3.000,00"),
      ("Raised to the floor", "R$ 2.000,00"),
      ("Fee", "R$ 5.000,00"),
    ])
  })
}

test "a missing file or a wrong option exits with 2" with scenarios {
  with_example(() => {
    expect run_command(win.replace("appearances.csv", "missing.csv"))
      == refusal(2, "missing.csv: no such file or folder")

    expect run_command(lone).exit_code == 2
    expect run_command("{lone} --result won").exit_code == 2
  })
}

test "the options are checked first, then the rate card, the contract and the sheets"
    with scenarios {
  (command, contract, in_match) =
    each((loss, "contract.json", ""), (season, "season-contract.json", "Round 1: "))
  with_example(() => {
    replace_in("rates.json", "100.00", "100.001")
    replace_in(contract, `"cap": 12000`, `"cpa": 12000`)
    remove_file("audience.csv")
    expect run_command(lone) == refusal(2, "--result is needed (see --help)")
    expect run_command(command)
      == refusal(1, `rates.json: "placements[0].rate": must have at most 2 digits after the point`)

    replace_in("rates.json", "100.001", "100.00")
    expect run_command(command)
      == refusal(1, "{contract}: line 4: cpa isn't allowed here. Did you mean cap?")

    replace_in(contract, "cpa", "cap")
    expect run_command(command) == refusal(2, "{in_match}audience.csv: no such file or folder")
  })
}

test "an invoice that can't be written exits with 3" with scenarios {
  with_example(() => {
    process = start_command(win)
    process.close_output()
    expect process.wait_for_exit(1m) == 3
  })
}

test "wrong season terms are refused, saying why" with scenarios {
  (terms, message) = each(
    (`{"matches": 4, "cap": 19999.99}`, "the season cap is under matches times the match floor"),
    (
      `{"matches": 4, "floor": 30000.01, "cap": 30000}`,
      `"season": the season cap is under the season floor`,
    ),
    (`{"matches": 0}`, `"season.matches": must be at least 1`),
    (`{"cap": 30000}`, `"season.matches": is needed`),
    (
      `{"matches": 4, "floor": 30.000}`,
      `"season.floor": must have at most 2 digits after the point`,
    ),
  )
  with_example(() => {
    add_season_terms(terms)
    expect_refusal("contract.json: {message}")
  })
}

test "a lone match is refused under season terms" with scenarios {
  with_example(() => {
    add_season_terms(`{"matches": 4, "cap": 30000}`)
    expect_refusal(
      "the contract has season terms, so a match's fee depends on earlier ones: bill the season"
    )
  })
}
