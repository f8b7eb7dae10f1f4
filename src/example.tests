// Calls the library on the files in example/, as a caller would. The command's tests use the same
// files.
import sim
import sponsor_invoice { Appearance, Brl, Broadcast, Look, Percent, Problem, SheetError }
import tasks

pub const rates: Str = embed "../example/rates.json"
pub const contract: Str = embed "../example/contract.json"
pub const audience: Str = embed "../example/audience.csv"
pub const appearances: Str = embed "../example/appearances.csv"
pub const season_contract: Str = embed "../example/season-contract.json"
pub const season_sheet: Str = embed "../example/season.csv"
pub const second_appearances: Str = embed "../example/appearances-2.csv"

pub const win_by_broadcast_text = """
  Exposure invoice for Café Aurora

  Placement        On screen  Glimpses  Outranked  Billed        Amount
  shirt front           30 s       0 s        0 s    30 s   R$ 5.950,00
    TV                                               20 s   R$ 5.200,00
    Stream                                           10 s     R$ 750,00
  sleeve                 2 s       2 s        0 s     0 s       R$ 0,00
  LED board             33 s       0 s        5 s    28 s   R$ 3.960,00
    TV                                               28 s   R$ 3.960,00

  Exposure                                                  R$ 9.910,00
    TV                                               48 s   R$ 9.160,00
    Stream                                           10 s     R$ 750,00
  Bonus for a win                                           R$ 3.000,00
  Cut to the cap                                             -R$ 910,00
  Fee                                                      R$ 12.000,00

  """

pub const win_by_broadcast_json = [
  `{"sponsor":"Café Aurora","lines":[`,
  `{"placement":"shirt front","on_screen_seconds":30,"glimpse_seconds":0,"billed_seconds":30,`,
  `"amount":5950.00,"broadcasts":[{"broadcast":"TV","billed_seconds":20,"amount":5200.00},`,
  `{"broadcast":"Stream","billed_seconds":10,"amount":750.00}]},`,
  `{"placement":"sleeve","on_screen_seconds":2,"glimpse_seconds":2,"billed_seconds":0,`,
  `"amount":0.00,"broadcasts":[]},`,
  `{"placement":"LED board","on_screen_seconds":33,"glimpse_seconds":0,"billed_seconds":28,`,
  `"amount":3960.00,"broadcasts":[{"broadcast":"TV","billed_seconds":28,"amount":3960.00}]}],`,
  `"exposure":9910.00,"broadcasts":[{"broadcast":"TV","billed_seconds":48,"amount":9160.00},`,
  `{"broadcast":"Stream","billed_seconds":10,"amount":750.00}],`,
  `"match_result":"win","bonus":3000.00,"adjustment":-910.00,"fee":12000.00}`,
  "\n",
].join("")

fn read_for(sponsor: Str, audiences: [Broadcast]) -> List<Broadcast> {
  sponsor_invoice.read_appearances(appearances, sponsor, audiences).broadcasts
}

fn exposure(broadcasts: [Broadcast]) -> Brl {
  card = sponsor_invoice.read_rate_card(rates)
  sponsor_invoice.bill(card, sponsor_invoice.read_contract(contract), broadcasts, :loss).exposure
}

// Returns why the appearances are refused for Café Aurora, with this change to them.
fn refusal_with(before: Str, after: Str) -> Text {
  sheet = appearances.replace(before, after)
  audiences = sponsor_invoice.read_audience(audience)
  _ = sponsor_invoice.read_appearances(sheet, "Café Aurora", audiences) catch e { return "{e}" }
  "accepted"
}

test "a caller gets each broadcast's rows, but only by asking" {
  card = sponsor_invoice.read_rate_card(rates)
  signed = sponsor_invoice.read_contract(contract)
  broadcasts = read_for(signed.sponsor, sponsor_invoice.read_audience(audience))
  invoice = sponsor_invoice.bill(card, signed, broadcasts, :win, by_broadcast: true)
  expect sponsor_invoice.as_text(invoice) == win_by_broadcast_text
  expect sponsor_invoice.as_json(invoice) == win_by_broadcast_json
  expect invoice.lines[2].broadcasts
    == [sponsor_invoice.BroadcastRow { broadcast: "TV", billed_seconds: 28, amount: 3960 }]

  plain = sponsor_invoice.bill(card, signed, broadcasts, :win)
  expect not sponsor_invoice.as_json(plain).contains("broadcasts")
}

test "a caller is refused a lone match under season terms" {
  card = sponsor_invoice.read_rate_card(rates)
  signed = sponsor_invoice.read_contract(
    contract.replace(`"bonuses"`, `"season": {"matches": 4, "cap": 30000}, "bonuses"`)
  )
  broadcasts = read_for(signed.sponsor, sponsor_invoice.read_audience(audience))
  expect sponsor_invoice.bill(card, signed, broadcasts, :win) fails Problem.needs_season
}

test "a caller is refused a near miss" {
  audiences = sponsor_invoice.read_audience(audience)
  expect read_for("Cafe Aurora", audiences) fails SheetError.near_miss(
    2,
    "Café Aurora",
    "Cafe Aurora",
  )
}

test "a caller is refused a sponsor with no letter or digit, at its first line" {
  (cell, written) = each((`""""`, `"`), ("”", "”"), ("\u{3003}", "\u{3003}"), ("-", "-"))
  expect refusal_with("Café Aurora,LED board,2:", "{cell},LED board,2:")
    == "line 7: the sponsor \"{written}\" has no letter or digit: write the name in full"
}

test "a caller is refused a row with no share of the screen, even in a glimpse" {
  (line, before, after) = each((2, ",6,", ",0,"), (6, ",0.4,", ",0.00,"))
  expect refusal_with(before, after)
    == "line {line}: the logo takes none of the screen: remove the row, or write at least 0.01"
}

// Builds ten seconds of the shirt front as a caller would, and bills them.
fn shirt_exposure(screen_percent: Percent) -> Brl {
  look = Look { screen_percent, position: :center, competing_logos: 0 }
  shirt = Appearance { placement: "shirt front", start: 10, end: 20, look }
  exposure([Broadcast { name: "TV", audience: [2_000_000], appearances: [shirt] }])
}

test "a caller who builds a record with no share of the screen gets no invoice" {
  sim.allow_panics(1)
  expect shirt_exposure(0.01) == 1000
  expect tasks.isolated(() => shirt_exposure(0)) fails tasks.StopReport { .. }
}

test "each sponsor can start from the audience as it was read" {
  audiences = sponsor_invoice.read_audience(audience)
  expect exposure(read_for("Café Aurora", audiences)) == 9910
  expect exposure(read_for("Banco Ipê", audiences)) == 1800
}

test "appearances can't be read into broadcasts that came back with records" {
  sponsor = each("Banco Ipê", "Café Aurora")
  used = read_for("Café Aurora", sponsor_invoice.read_audience(audience))
  expect ("{exposure(read_for(sponsor, used))}" catch e { "{e}" })
    == "TV already has appearances: start each sponsor from the audience as it was read"
}

test "broadcasts that came back with no records can be used again" {
  unused = read_for("Sol", sponsor_invoice.read_audience(audience))
  expect exposure(read_for("Banco Ipê", unused)) == 1800
}
