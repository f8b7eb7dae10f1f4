// These tests run the real main with --by-broadcast, on the files in example/.
import server/scenarios { CommandResult, run_command, write_file }
import ../example
import ./helpers { add_row, left_out, loss, printed, replace_in, season, win, with_example }

test "the example's invoice by broadcast, as text and as JSON" with scenarios {
  with_example(() => {
    expect run_command("{win} --by-broadcast")
      == CommandResult { stdout: example.win_by_broadcast_text, stderr: left_out() }
    expect run_command("{win} --by-broadcast --json")
      == CommandResult { stdout: example.win_by_broadcast_json, stderr: left_out() }
  })
}

test "the rows follow the audience sheet's order and first spelling" with scenarios {
  tv = each(
    "TV,0,2000000\nTV,1,2400000\nTV,2,3000000\n",
    "TV,2,3000000\nstream,1,1\ntv,0,2000000\nTv,1,2400000\n",
  )
  with_example(() => {
    write_file("audience.csv", "broadcast,minute,viewers\nSTREAM,0,500000\nPay TV,0,900000\n{tv}")
    expect printed("{win} --by-broadcast")[3..] == [
      "shirt front 30 s 0 s 0 s 30 s R$ 5.950,00",
      "- STREAM 10 s R$ 750,00",
      "- TV 20 s R$ 5.200,00",
      "sleeve 2 s 2 s 0 s 0 s R$ 0,00",
      "LED board 33 s 0 s 5 s 28 s R$ 3.960,00",
      "- TV 28 s R$ 3.960,00",
      "",
      "Exposure R$ 9.910,00",
      "- STREAM 10 s R$ 750,00",
      "- Pay TV 0 s R$ 0,00",
      "- TV 48 s R$ 9.160,00",
      "Bonus for a win R$ 3.000,00",
      "Cut to the cap -R$ 910,00",
      "Fee R$ 12.000,00",
    ]
  })
}

test "a row leaves out the seconds that were outranked" with scenarios {
  with_example(() => {
    add_row("appearances.csv", "Stream,Café Aurora,LED board,0:15,0:30,2.5,edge,1")
    expect printed("{loss} --by-broadcast")[7..] == [
      "LED board 48 s 0 s 10 s 38 s R$ 4.140,00",
      "- TV 28 s R$ 3.960,00",
      "- Stream 10 s R$ 180,00",
      "",
      "Exposure R$ 10.090,00",
      "- TV 48 s R$ 9.160,00",
      "- Stream 20 s R$ 930,00",
      "Bonus for a loss R$ 0,00",
      "Fee R$ 10.090,00",
    ]
  })
}

test "a broadcast with no viewers still has a row for its billed seconds" with scenarios {
  with_example(() => {
    replace_in("audience.csv", "Stream,0,500000", "Stream,0,0")
    rows = printed("{loss} --by-broadcast")
    expect rows[3..6] == [
      "shirt front 30 s 0 s 0 s 30 s R$ 5.200,00",
      "- TV 20 s R$ 5.200,00",
      "- Stream 10 s R$ 0,00",
    ]
    expect rows.last() == "Fee R$ 9.160,00"
  })
}

test "a season's match has its rows, and the season's cut isn't divided" with scenarios {
  with_example(() => {
    expect printed("{season} --match 'Round 2' --by-broadcast")[3..] == [
      "shirt front 25 s 0 s 0 s 25 s R$ 7.500,00",
      "- TV 25 s R$ 7.500,00",
      "sleeve 10 s 0 s 0 s 10 s R$ 960,00",
      "- TV 10 s R$ 960,00",
      "LED board 0 s 0 s 0 s 0 s R$ 0,00",
      "",
      "Exposure R$ 8.460,00",
      "- TV 35 s R$ 8.460,00",
      "- Stream 0 s R$ 0,00",
      "Bonus for a draw R$ 1.000,00",
      "Cut to the season cap -R$ 1.460,00",
      "Fee R$ 8.000,00",
    ]

    expect run_command("{season} --match 'Round 2' --by-broadcast --json").stdout
      .contains(`"exposure":8460.00,"broadcasts":[{"broadcast":"TV","billed_seconds":35,`)
    expect not run_command("{season} --match 'Round 2' --json").stdout.contains("broadcasts")
  })
}
