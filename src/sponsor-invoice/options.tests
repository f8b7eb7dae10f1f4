// Runs the command with options that are missing, repeated or wrong together.
import server/scenarios { CommandResult, run_command, write_file }
import ../example { appearances }
import ./helpers { loss, refusal, season, terms, win, with_example }

test "a lone match needs its audience, its appearances and its result" with scenarios {
  option = each("--audience audience.csv", "--appearances appearances.csv", "--result win")
  with_example(() => {
    expect run_command(win.replace(option, ""))
      == refusal(2, "{option.cut(' ').0} is needed (see --help)")
  })
}

fn given_twice(option: Str) -> CommandResult { refusal(2, "{option} was given twice (see --help)") }

test "a match's appearances can't be given as two sheets" with scenarios {
  lines = appearances.lines()
  with_example(() => {
    write_file("tv.csv", lines[..8].join("\n"))
    write_file("stream.csv", "{lines[0]}\n{lines[8]}")
    sheets = "--audience audience.csv --appearances tv.csv --appearances stream.csv"
    expect run_command("{terms} {sheets} --result loss") == given_twice("--appearances")
  })
}

test "no option that takes a value can be repeated, even with the same value" with scenarios {
  (command, option) = each(
    ("{loss} --result=win", "--result"),
    ("{loss} --rates rates.json", "--rates"),
    ("{loss} --contract contract.json", "--contract"),
    ("{loss} --audience audience.csv", "--audience"),
    ("{season} --season season.csv", "--season"),
    ("{season} --match 'Round 1' --match 'Round 2'", "--match"),
  )
  with_example(() => { expect run_command(command) == given_twice(option) })
}

test "repeating a flag is harmless" with scenarios {
  (command, flag) = (each(loss, "{season} --match 'Round 1'"), each("--json", "--by-broadcast"))
  with_example(() => {
    once = run_command("{command} {flag}")
    expect once.exit_code == 0 and run_command("{command} {flag} {flag}") == once
  })
}

test "a lone match's option is wrong beside --season" with scenarios {
  option = each("--audience audience.csv", "--appearances appearances.csv", "--result win")
  with_example(() => {
    expect run_command("{season} {option}") == refusal(
      2,
      "--season can't be given with --audience, --appearances or --result (see --help)",
    )
  })
}

test "--match is wrong with an unknown name, or without --season" with scenarios {
  with_example(() => {
    expect run_command("{season} --match 'Round 9'")
      == refusal(2, "--match: the season sheet has no match named Round 9 (see --help)")

    expect run_command("{win.replace("contract.json", "season-contract.json")} --match 'Round 1'")
      == refusal(2, "--match needs --season (see --help)")
  })
}

test "--by-broadcast is wrong for a whole season" with scenarios {
  with_example(() => {
    expect run_command("{season} --by-broadcast {each("", "--json")}")
      == refusal(2, "with --season, --by-broadcast needs --match (see --help)")
  })
}
