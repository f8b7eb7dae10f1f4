// Runs the command on seasons. Those that `start_season` writes repeat the example's match, whose
// exposure is R$ 9.910,00. Their sheets are in the folder club, below the one that it's run from.
import file_details
import json
import sponsor_invoice { Brl, Statement }
import system { FakeDisk }
import server/scenarios {
  CommandResult, main_host, read_file, remove_file, run_command, write_file,
}
import ../example { appearances, audience, second_appearances }
import ../layouts { season_header }
import ./helpers { add_season_terms, printed, refusal, replace_in, season, terms, with_example }

const header = season_header + "\n"

const three_rounds = header + """
  Round 1,win,audience.csv,1.csv
  Round 2,draw,audience.csv,2.csv
  Round 3,loss,audience.csv,3.csv

  """

const inputs = terms + " --season club/season.csv"
const left_out = "sponsor-invoice: left out the rows for \"Banco Ipê\", first in \"Round 1\"\n"

// Writes the sheets for three rounds, and adds any season terms to the lone match's contract.
fn start_season(agreed: Str? = none) {
  write_file("club/season.csv", three_rounds)
  write_file("club/audience.csv", audience)
  for round in 1..=3 { write_file("club/{round}.csv", appearances) }
  if agreed is some(written) { add_season_terms(written) }
}

fn add_round_4(match_result: Str, sheet: Str) {
  write_file("club/4.csv", sheet)
  write_file("club/season.csv", "{three_rounds}Round 4,{match_result},audience.csv,4.csv\n")
}

fn statement(command: Str = inputs) -> Statement {
  json.decode_strict<Statement>(run_command("{command} --json").stdout)
}

fn fees(command: Str = inputs) -> List<Brl> {
  statement(command).matches.map(billed => billed.invoice.fee)
}

test "a statement with no season terms" with scenarios {
  expected = """
    Season statement for Café Aurora

    Match    Result     Exposure        Bonus  Adjustment  Season cut           Fee  Running total
    Round 1  win     R$ 9.910,00  R$ 3.000,00  -R$ 910,00     R$ 0,00  R$ 12.000,00   R$ 12.000,00
    Round 2  draw    R$ 9.910,00  R$ 1.000,00     R$ 0,00     R$ 0,00  R$ 10.910,00   R$ 22.910,00
    Round 3  loss    R$ 9.910,00      R$ 0,00     R$ 0,00     R$ 0,00   R$ 9.910,00   R$ 32.820,00

    Placement    Billed        Amount
    shirt front    90 s  R$ 17.850,00
    sleeve          0 s       R$ 0,00
    LED board      84 s  R$ 11.880,00

    Total  R$ 32.820,00

    """
  with_example(() => {
    start_season()
    expect run_command(inputs) == CommandResult { stdout: expected, stderr: left_out }

    write_file("club/season.csv", header)
    expect printed(inputs).last() == "Total R$ 0,00"
  })
}

test "the season cap cuts the later matches" with scenarios {
  with_example(() => {
    start_season(`{"matches": 4, "cap": 30000}`)
    expect statement().matches.map(billed => billed.invoice.season_cut) == [0, -2910, -4910]
    expect fees() == [12_000, 8000, 5000]
    expect printed(inputs).last_items(4)
      == ["Total R$ 25.000,00", "", "Matches played 3 of 4", "Left under the cap R$ 5.000,00"]

    add_round_4("win", appearances)
    expect printed(inputs)
      .has("Round 4 win R$ 9.910,00 R$ 3.000,00 -R$ 910,00 -R$ 7.000,00 R$ 5.000,00 R$ 30.000,00")
    expect printed(inputs).last_items(4)
      == ["Total R$ 30.000,00", "", "Matches played 4 of 4", "Left under the cap R$ 0,00"]
  })
}

test "with no match floor, the season cap can cut a fee to nothing" with scenarios {
  with_example(() => {
    start_season(`{"matches": 3, "cap": 20000.01}`)
    replace_in("contract.json", `"floor": 5000.00,`, "")
    expect fees() == [12_000, 8000.01, 0]
  })
}

test "a season cap with room for just the floors makes each fee the floor" with scenarios {
  with_example(() => {
    start_season(`{"matches": 4, "cap": 20000}`)
    expect fees() == [5000, 5000, 5000]
  })
}

test "a shortfall is due once all the matches are listed" with scenarios {
  with_example(() => {
    start_season(`{"matches": 4, "floor": 50000}`)
    expect printed(inputs).last_items(5)
      == ["", "Total R$ 32.820,00", "", "Matches played 3 of 4", "Still to earn R$ 17.180,00"]

    add_round_4("loss", appearances.lines()[0])
    expect run_command(inputs).stderr
      == left_out
        + "sponsor-invoice: warning: no appearance is for \"Café Aurora\" in \"Round 4\"\n"
    expect fees() == [12_000, 10_910, 9910, 5000]
    expect printed(inputs).last_items(4)
      == ["Shortfall R$ 12.180,00", "Total R$ 50.000,00", "", "Matches played 4 of 4"]

    replace_in("contract.json", "50000", "37820")
    expect printed(inputs).last_items(4) == ["", "Total R$ 37.820,00", "", "Matches played 4 of 4"]
  })
}

test "a season floor that the matches can never reach is accepted" with scenarios {
  with_example(() => {
    start_season(`{"matches": 3, "floor": 40000}`)
    expect statement().shortfall == 7180 and statement().total == 40_000
  })
}

test "each left-out sponsor is named once, with the first match that has it" with scenarios {
  with_example(() => {
    start_season()
    replace_in("club/2.csv", "Banco Ipê", "Rádio Sul")
    replace_in("club/3.csv", "Banco Ipê", "BANCO IPÊ")
    expect run_command(inputs).stderr
      == left_out + "sponsor-invoice: left out the rows for \"Rádio Sul\", first in \"Round 2\"\n"
  })
}

test "a path can lead below or above the sheet's folder" with scenarios {
  (written, file) = each(("away/3.csv", "club/away/3.csv"), ("../logs/3.csv", "logs/3.csv"))
  with_example(() => {
    start_season()
    remove_file("club/3.csv")
    write_file(file, appearances)
    replace_in("club/season.csv", "3.csv", written)
    expect statement().total == 32_820
  })
}

// Making a link can wait, and `edit_disk` can't, so the disk is taken out for that.
fn add_link(target: Path, link: Path) {
  var disk = main_host().edit_disk(held => replace(edit held, FakeDisk.new()))
  with Fs, Disk, FileInfo, FileControl = edit disk { file_details.make_symlink(target, link) }
  main_host().edit_disk(held => swap(edit held, edit disk))
}

test "a sheet that's reached through a link has its paths read from the link's folder"
    with scenarios {
  linked = season.replace("season.csv", "other/season.csv")
  with_example(() => {
    main_host().edit_disk(disk => { disk.folders["other"] = true })
    add_link("../season.csv", "other/season.csv")
    expect run_command(linked) == refusal(2, "Round 1: other/audience.csv: no such file or folder")

    write_file("other/audience.csv", audience)
    write_file("other/appearances.csv", second_appearances)
    write_file("other/appearances-2.csv", second_appearances)
    expect fees(linked) == [11_460, 8540]
  })
}

test "a mistake in the season sheet is refused, with its line" with scenarios {
  (file, before, after, message) = each(
    ("club/season.csv", "Round 3", "ROUND 1", "line 4: the match ROUND 1 is already listed"),
    (
      "club/season.csv",
      "3.csv",
      "1.csv",
      "line 4: 1.csv is already an earlier match's appearances",
    ),
    (
      "club/season.csv",
      "loss",
      "won",
      "result: must be one of the allowed values (win, draw, loss), on line 4",
    ),
    (
      "contract.json",
      `"matches": 4`,
      `"matches": 2`,
      "line 4: the contract's season has only 2 matches",
    ),
  )
  with_example(() => {
    start_season(`{"matches": 4}`)
    replace_in(file, before, after)
    expect run_command(inputs) == refusal(1, "club/season.csv: {message}")
  })
}

test "a mistake in any match stops everything, and names the match" with scenarios {
  (before, after, message) = each(
    (
      "TV,Café Aurora,shirt front,0:10",
      "TV,Cafe Aurora,shirt front,0:10",
      `club/3.csv: line 2: the sponsor "Cafe Aurora" nearly matches the contract's "Café Aurora"`,
    ),
    ("sleeve", "socks", "socks on TV from 0:01:30 to 0:01:32: the rate card has no such placement"),
  )
  with_example(() => {
    start_season()
    replace_in("club/3.csv", before, after)
    expect run_command("{inputs} {each("", "--match 'Round 1'")}")
      == refusal(1, "Round 3: {message}")
  })
}

test "the whole season sheet is checked first, and then each match in turn" with scenarios {
  with_example(() => {
    replace_in("appearances.csv", "sleeve", "socks")
    remove_file("appearances-2.csv")
    expect run_command(season) == refusal(
      1,
      "Round 1: socks on TV from 0:01:30 to 0:01:32: the rate card has no such placement",
    )

    replace_in("season.csv", "draw", "drew")
    expect run_command(season) == refusal(
      1,
      "season.csv: result: must be one of the allowed values (win, draw, loss), on line 3",
    )
  })
}

test "a file that can't be read exits with 2, and names any match that needs it" with scenarios {
  (file, named) = each(
    ("club/3.csv", "Round 3: "),
    ("club/audience.csv", "Round 1: "),
    ("club/season.csv", ""),
    ("contract.json", ""),
  )
  with_example(() => {
    start_season()
    write_file(file, [0xff])
    expect run_command(inputs) == refusal(2, "{named}{file}: it isn't UTF-8 text")

    remove_file(file)
    expect run_command(inputs) == refusal(2, "{named}{file}: no such file or folder")
  })
}

test "a path that no file can have exits with 2" with scenarios {
  with_example(() => {
    start_season()
    replace_in("club/season.csv", "3.csv", "3\u{0}.csv")
    expect run_command(inputs) == refusal(2, `Round 3: club/3\x00.csv: not a file's name`)
  })
}

test "--match prints one invoice, which later matches don't change" with scenarios {
  expected = """
    Exposure invoice for Café Aurora: Round 2

    Placement              On screen  Glimpses  Outranked  Billed        Amount
    shirt front                 30 s       0 s        0 s    30 s   R$ 5.950,00
    sleeve                       2 s       2 s        0 s     0 s       R$ 0,00
    LED board                   33 s       0 s        5 s    28 s   R$ 3.960,00

    Exposure                                                        R$ 9.910,00
    Bonus for a draw                                                R$ 1.000,00
    Cut to the season cap                                          -R$ 2.910,00
    Fee                                                             R$ 8.000,00

    """
  with_example(() => {
    start_season(`{"matches": 4, "cap": 30000}`)
    in_json = sponsor_invoice.as_json(statement().matches[1].invoice)
    add_round_4("win", appearances)
    rows = (read_file("club/season.csv") else panic("it was just written")).lines()
    for matches in 2..=4 {
      write_file("club/season.csv", rows[..matches + 1].join("\n"))
      expect run_command("{inputs} --match 'round 2'")
        == CommandResult { stdout: expected, stderr: left_out }
      expect run_command("{inputs} --match 'round 2' --json").stdout == in_json
    }
  })
}

test "an invoice has the season's cut after the match's own" with scenarios {
  with_example(() => {
    start_season(`{"matches": 4, "cap": 30000}`)
    add_round_4("win", appearances)
    expect printed("{inputs} --match 'Round 4'").last_items(3)
      == ["Cut to the cap -R$ 910,00", "Cut to the season cap -R$ 7.000,00", "Fee R$ 5.000,00"]
  })
}

test "a shortfall isn't on the last match's invoice" with scenarios {
  with_example(() => {
    start_season(`{"matches": 3, "floor": 50000}`)
    expect printed("{inputs} --match 'Round 3'").last_items(3)
      == ["Exposure R$ 9.910,00", "Bonus for a loss R$ 0,00", "Fee R$ 9.910,00"]
  })
}
