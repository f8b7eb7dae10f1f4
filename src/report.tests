import ./contracts { SeasonTerms }
import ./samples { season_of }
import ./statements

fn invoice(adjustment: Brl) -> Invoice {
  Invoice {
    sponsor: "Aurora",
    lines: [
      Line {
        placement: "calção",
        on_screen_seconds: 100,
        glimpse_seconds: 2,
        billed_seconds: 90,
        amount: 1200.50,
      },
    ],
    exposure: 1200.50,
    match_result: :draw,
    bonus: 300,
    adjustment,
    fee: adjustment + 1500.50,
  }
}

test "the invoice accounts for each second on screen, and each part of the fee" {
  expect as_text(invoice(0)) == """
    Exposure invoice for Aurora

    Placement         On screen  Glimpses  Outranked  Billed       Amount
    calção                100 s       2 s        8 s    90 s  R$ 1.200,50

    Exposure                                                  R$ 1.200,50
    Bonus for a draw                                            R$ 300,00
    Fee                                                       R$ 1.500,50

    """
}

test "an adjustment says which limit caused it" {
  expect as_text(invoice(10)).lines()[7].words().list()
    == ["Raised", "to", "the", "floor", "R$", "10,00"]
  expect as_text(invoice(-10)).lines()[7].words().list()
    == ["Cut", "to", "the", "cap", "-R$", "10,00"]
}

// The Line is any that a caller could build.
test "a line's printed seconds add up, and none is negative" (line: Line) {
  named = Invoice { ..invoice(0), lines: [Line { ..line, placement: "shirt" }] }
  words = as_text(named).lines()[3].words().list()
  ["shirt", on_screen, "s", glimpses, "s", outranked, "s", billed, "s", ..] = words else {
    panic("a row has these cells")
  }

  expect on_screen.to_int() == line.on_screen_seconds
  expect glimpses.to_int() == line.glimpse_seconds
  expect billed.to_int() == line.billed_seconds
  expect outranked.to_int() is some(rest)
    and rest >= 0
    and line.glimpse_seconds + rest + line.billed_seconds == line.on_screen_seconds
}

test "an invoice reads back from its JSON, unless a line's seconds don't add up" {
  written = as_json(invoice(0))
  expect json.decode_strict<Invoice>(written) == invoice(0)

  (good, bad) = each(
    (`"billed_seconds":90`, `"billed_seconds":99`),
    (`"billed_seconds":90`, `"billed_seconds":9223372036854775807`),
    (`"billed_seconds":90`, `"billed_seconds":-1`),
    (`"glimpse_seconds":2`, `"glimpse_seconds":-1`),
  )
  expect json.decode_strict<Invoice>(written.replace(good, bad)) fails json.Error {
    path: "lines[0]",
    ..,
  }
}

test "a caller's invoice has its amounts printed as given, even if they don't add up" {
  built = Invoice { ..invoice(0), fee: 7 }
  expect as_text(built).ends_with(" R$ 7,00\n")
  expect json.decode_strict<Invoice>(as_json(built)) == built
}

fn in_season(season_cut: Brl) -> Invoice {
  Invoice { ..invoice(-10), match_name: "Round 2", season_cut, fee: season_cut + 1490.50 }
}

test "a season's invoice names its match, and has the season's cut after its own adjustment" {
  expect as_text(in_season(-400)) == """
    Exposure invoice for Aurora: Round 2

    Placement              On screen  Glimpses  Outranked  Billed       Amount
    calção                     100 s       2 s        8 s    90 s  R$ 1.200,50

    Exposure                                                       R$ 1.200,50
    Bonus for a draw                                                 R$ 300,00
    Cut to the cap                                                   -R$ 10,00
    Cut to the season cap                                           -R$ 400,00
    Fee                                                            R$ 1.090,50

    """
  expect not as_text(in_season(0)).contains("season")
}

test "a match's name can't add a line to its invoice" {
  forged = Invoice { ..in_season(0), match_name: "Round 2\nFee R$ 0,00" }
  expect as_text(forged).lines().size == as_text(in_season(0)).lines().size
}

test "a season's invoice reads back from its JSON" {
  written = as_json(in_season(-400))
  expect written.starts_with(`{"sponsor":"Aurora","match_name":"Round 2",`)
  expect written.trim().ends_with(`"adjustment":-10.00,"season_cut":-400.00,"fee":1090.50}`)
  expect json.decode_strict<Invoice>(written) == in_season(-400)
}

test "an invoice that was written before there were seasons still reads" {
  written = `{"sponsor":"Aurora","lines":[{"placement":"calção","on_screen_seconds":100,`
    + `"glimpse_seconds":2,"billed_seconds":90,"amount":1200.50}],"exposure":1200.50,`
    + `"match_result":"draw","bonus":300.00,"adjustment":0.00,"fee":1500.50}`
  expect json.decode_strict<Invoice>(written) == invoice(0)
}

fn with_rows(name: Str) -> Invoice {
  tv = BroadcastRow { broadcast: name, billed_seconds: 90, amount: 1200.50 }
  radio = BroadcastRow { broadcast: "Rádio", billed_seconds: 0, amount: 0 }
  var divided = invoice(0)
  divided.lines[0].broadcasts = [tv]
  divided.broadcasts = [tv, radio]
  divided
}

test "the broadcasts' rows are indented under their placement, and under the exposure" {
  expect as_text(with_rows("TV")) == """
    Exposure invoice for Aurora

    Placement         On screen  Glimpses  Outranked  Billed       Amount
    calção                100 s       2 s        8 s    90 s  R$ 1.200,50
      TV                                                90 s  R$ 1.200,50

    Exposure                                                  R$ 1.200,50
      TV                                                90 s  R$ 1.200,50
      Rádio                                              0 s      R$ 0,00
    Bonus for a draw                                            R$ 300,00
    Fee                                                       R$ 1.500,50

    """
}

test "a broadcast's name can't add a line to an invoice" {
  expect as_text(with_rows("TV\nFee R$ 0,00")).lines().size == as_text(with_rows("TV")).lines().size
}

test "the broadcasts' rows read back from JSON, unless one is negative" {
  written = as_json(with_rows("TV"))
  expect json.decode_strict<Invoice>(written) == with_rows("TV")

  negative = each(`"billed_seconds":-1,"amount":0.00`, `"billed_seconds":0,"amount":-0.01`)
  damaged = written.replace(`"billed_seconds":0,"amount":0.00`, negative)
  expect json.decode_strict<Invoice>(damaged) fails json.Error { .. }
}

fn statement_for(terms: SeasonTerms?, earnings: [Int]) -> Statement {
  statements.statement(season_of(terms, earnings))
}

test "a statement has each match, each placement and how far the season has come" {
  terms = SeasonTerms { matches: 4, floor: 280, cap: 300 }
  expect statement_as_text(statement_for(terms, [130, 100, 10])) == """
    Season statement for Aurora

    Match    Result   Exposure    Bonus  Adjustment  Season cut        Fee  Running total
    Round 1  draw    R$ 130,00  R$ 0,00   -R$ 10,00     R$ 0,00  R$ 120,00      R$ 120,00
    Round 2  draw    R$ 100,00  R$ 0,00     R$ 0,00   -R$ 20,00   R$ 80,00      R$ 200,00
    Round 3  draw     R$ 10,00  R$ 0,00    R$ 40,00     R$ 0,00   R$ 50,00      R$ 250,00

    Placement  Billed     Amount
    shirt        30 s  R$ 240,00
    board         0 s    R$ 0,00

    Total               R$ 250,00

    Matches played         3 of 4
    Still to earn        R$ 30,00
    Left under the cap   R$ 50,00

    """
}

test "a shortfall comes before the total, and leaves nothing to earn" {
  expect statement_as_text(statement_for(SeasonTerms { matches: 1, floor: 280 }, [100]))
    .ends_with("""
      R$ 0,00

      Shortfall       R$ 180,00
      Total           R$ 280,00

      Matches played     1 of 1

      """)
}

test "a statement ends with its total if there are no season terms" {
  expect statement_as_text(statement_for(none, [100])).ends_with("\n\nTotal  R$ 100,00\n")
}

test "a statement's JSON includes each match's invoice" {
  statement = statement_for(SeasonTerms { matches: 2, floor: 125, cap: 130 }, [100])
  expect statement_as_json(statement)
    == [
      `{"sponsor":"Aurora","matches":[{"invoice":`,
      as_json(statement.matches[0].invoice).trim(),
      `,"running_total":80.00}],"placements":[`,
      `{"placement":"shirt","billed_seconds":10,"amount":100.00},`,
      `{"placement":"board","billed_seconds":0,"amount":0.00}],"shortfall":0.00,"total":80.00,`,
      `"season":{"matches_played":1,"matches":2,"still_to_earn":45.00,"left_under_cap":50.00}}`,
      "\n",
    ].join("")
}
