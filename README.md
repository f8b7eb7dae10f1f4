# Sponsor Exposure Invoice

This program bills a football club's sponsor for the time that its logo was on screen. It makes an invoice for one match, or a statement for a season. It's a Stet library with a small command.

It joins each placement's brief interruptions, discards the appearances that are still too short, and bills each remaining second at the most valuable placement on screen:

    rate × size weight × position weight × clutter weight × viewers in that minute ÷ 1,000,000

Then it adds the bonus for the result, and applies the contract's floor and cap.

## Billing a match
Build the command and run it from this folder:

    stet build src/sponsor-invoice/main.stet -o tmp/main
    tmp/main --rates example/rates.json --contract example/contract.json \
      --audience example/audience.csv --appearances example/appearances.csv --result win

```text
Exposure invoice for Café Aurora

Placement        On screen  Glimpses  Outranked  Billed        Amount
shirt front           30 s       0 s        0 s    30 s   R$ 5.950,00
sleeve                 2 s       2 s        0 s     0 s       R$ 0,00
LED board             33 s       0 s        5 s    28 s   R$ 3.960,00

Exposure                                                  R$ 9.910,00
Bonus for a win                                           R$ 3.000,00
Cut to the cap                                             -R$ 910,00
Fee                                                      R$ 12.000,00
```

Glimpses were too short to earn anything, and outranked seconds were billed at another placement. The command also says on standard error that it left out the rows for Banco Ipê. The appearances can cover all the sponsors, so look there for a misspelling of the one that you're billing.

To bill your own match, start from the four files in example/.
- **rates.json** gives each placement's `rate`, in reais for one second before a million viewers. It has a weight for each band of size, each position, and 0, 1, 2… competing logos, where the last covers any more. It also gives the longest interruption that's joined, and the shortest appearance that earns.
- **contract.json** names the `sponsor`. It may have a `floor` and a `cap` for the match, and `bonuses` for a `win`, a `draw` or a `loss`.
- **audience.csv** gives each broadcast's viewers in every minute, from minute 0.
- **appearances.csv** has a row for each time that a logo was seen. `start` and `end` are whole seconds from the start of that broadcast, written as `1:02:03`, `62:03` or `3723`, so 0:10 to 0:20 is ten seconds. `screen_percent` is the logo's share of the screen, and `position` is `center`, `edge` or `corner`.

`--result` is `win`, `draw` or `loss`, and `--json` prints JSON. An option that takes a value can only be given once, so a match has one appearances sheet for all its broadcasts. The command exits with 1 for a mistake in the data, 2 for a wrong option or a file that can't be read, and 3 if the output couldn't be written.

## What each broadcast earned
Add `--by-broadcast` to the command above:

```text
Exposure invoice for Café Aurora

Placement        On screen  Glimpses  Outranked  Billed        Amount
shirt front           30 s       0 s        0 s    30 s   R$ 5.950,00
  TV                                               20 s   R$ 5.200,00
  Stream                                           10 s     R$ 750,00
sleeve                 2 s       2 s        0 s     0 s       R$ 0,00
LED board             33 s       0 s        5 s    28 s   R$ 3.960,00
  TV                                               28 s   R$ 3.960,00

Exposure                                                  R$ 9.910,00
  TV                                               48 s   R$ 9.160,00
  Stream                                           10 s     R$ 750,00
Bonus for a win                                           R$ 3.000,00
Cut to the cap                                             -R$ 910,00
Fee                                                      R$ 12.000,00
```

A placement lists the broadcasts in which it was billed, and Exposure lists them all, in the audience sheet's order and first spelling. A placement's rows are rounded to add up to it, so a row can be a centavo from what that broadcast would be billed alone. The bonus, the adjustment and a season's cut aren't divided. In JSON, each line and the invoice gain a list named `broadcasts`, whose items have `broadcast`, `billed_seconds` and `amount`.

## Billing a season
`--season` takes the place of `--audience`, `--appearances` and `--result`, and prints a statement:

    tmp/main --rates example/rates.json --contract example/season-contract.json \
      --season example/season.csv

```text
Season statement for Café Aurora

Match    Result     Exposure        Bonus  Adjustment    Season cut           Fee  Running total
Round 1  win     R$ 9.910,00  R$ 3.000,00  -R$ 910,00       R$ 0,00  R$ 12.000,00   R$ 12.000,00
Round 2  draw    R$ 8.460,00  R$ 1.000,00     R$ 0,00  -R$ 1.460,00   R$ 8.000,00   R$ 20.000,00

Placement    Billed        Amount
shirt front    55 s  R$ 13.450,00
sleeve         10 s     R$ 960,00
LED board      28 s   R$ 3.960,00

Total               R$ 20.000,00

Matches played            2 of 4
Still to earn        R$ 5.000,00
Left under the cap  R$ 10.000,00
```

Add `--match "Round 2"` to print that match's invoice instead. `--json` works for both, and a statement's JSON includes each invoice. `--by-broadcast` only works with `--match`. A mistake in any match stops everything, and the refusal names the match.

The season sheet has a row for each match so far, if any, in the order played. Its columns are `match`, `result`, `audience` and `appearances`, and the last two are paths from the sheet's folder. Matches may share an audience sheet. A blank or repeated name, a repeated appearances path, or more rows than the season has matches gets the sheet refused.

A contract may have season terms, written as `"season": {"matches": 38, "floor": 2000000, "cap": 9000000}`, and then it can't be billed for a lone match. Without them, a season can have any number of matches. The floor and the cap are optional, and the cap can't be under the season floor, or under `matches` times the match floor.
- **The cap.** Each match is billed with its own bonus, floor and cap. Its fee is then cut, if need be, to the season cap, less the earlier fees, less one match floor for each match to come. The placements' amounts aren't cut.
- **The floor.** Once all the matches are listed, any amount by which their fees miss the season floor is due as a shortfall. It's on the statement, and on no invoice.

## Using the library
Add it from your own project's top folder, where DIR is the folder that has this README:

    stet add DIR club/sponsor_invoice

It does no input or output, so it needs no grants. This bills a match from the text of the four files:

```stet
import club/sponsor_invoice

fn invoice_for_a_win(rates: Str, terms: Str, audience: Str, appearances: Str) -> Text {
  card = sponsor_invoice.read_rate_card(rates)
  contract = sponsor_invoice.read_contract(terms)
  audiences = sponsor_invoice.read_audience(audience)
  log = sponsor_invoice.read_appearances(appearances, contract.sponsor, audiences)
  for name in log.other_sponsors { Log.line("left out the rows for {name}") }

  sponsor_invoice.as_text(sponsor_invoice.bill(card, contract, log.broadcasts, :win))
}
```

To bill several sponsors, start each from `audiences` as it was read. `read_appearances` refuses broadcasts that already have a record, even the same sponsor's, and names the first.

For a season, add its matches to a `Season` in the order played. Here `sheet_at` returns the text at a path:

```stet
fn season_so_far(rates: Str, terms: Str, matches: Str, sheet_at: fn(Str) -> Text) -> Text {
  contract = sponsor_invoice.read_contract(terms)
  var season = sponsor_invoice.Season.new(sponsor_invoice.read_rate_card(rates), contract)
  for row in sponsor_invoice.read_season(matches, contract) {
    audiences = sponsor_invoice.read_audience(sheet_at(row.audience))
    log = sponsor_invoice.read_appearances(sheet_at(row.appearances), contract.sponsor, audiences)
    for name in log.other_sponsors { Log.line("{row.name}: left out the rows for {name}") }
    season.add_match(row.name, log.broadcasts, row.match_result)
  }

  sponsor_invoice.statement_as_text(sponsor_invoice.statement(season))
}
```

Pass `by_broadcast: true` to `bill` or `add_match` to get each broadcast's rows. A call fails on a mistake in the data, and `"{e}"` says what it is. You can also build the inputs as values, as [example/demo.stet](example/demo.stet) does. [sponsor_invoice.stet](sponsor_invoice.stet) lists all that a caller can import.

## Writing the files
- Files are UTF-8. A sheet can use commas, or semicolons with decimal commas. Rows of blank cells are skipped, but count in line numbers.
- Write money with no thousands separator and at most two digits after the point, as in `12000.00`. `12.000` is refused.
- A `screen_percent` of 0 is refused in any of the sponsor's rows. Remove the row, or write at least 0.01.
- Write the sponsor's name in full on every row. Capitals don't matter. A near miss, which has the same letters and digits but other accents, spaces or punctuation, is refused, as `Cafe Aurora` is. So is a name with no letter or digit, such as `-`, unless it's the contract's.
- A quoted cell can have several lines. But ditto marks (`"`) get the sheet refused, and so do other stray quotes that join a valid row to another or to the header.

[NOTES.md](NOTES.md) has the finer rules.

## Limits
These mistakes aren't refused, and can give a wrong fee.
- A row whose sponsor has a wrong letter (`Café Aurroa`), or is a word such as `idem`, is left out as another sponsor's. It's only named on standard error.
- A sheet that's cut short is billed if what's left is valid.
- Stray quotes, as in `"replay` on one line and `55"` on a later one, can hide a row if it, or the row that it's joined to, is also malformed.
- The command keeps no record of its invoices, and bills a season afresh on each run. Editing the rate card, the contract or an earlier match's sheets can change an invoice that was already sent. So can putting a match among the earlier ones, so add new ones at the end.
- The same records are billed twice if two matches name copies of one appearances sheet, or name it by different paths, as with `..` or a link.
- The command reads whatever files the season sheet names. If that sheet is reached through a link, its paths are read from the link's folder.

Two real sponsors need names that differ in a letter or a digit. A match whose lines and bonus come to more than R$ 92,233,720,368,547,758.07 is refused, even under a cap. So is a season whose fees, or one placement's amounts or seconds, add up to more than can be held.

## What's proved
The proofs cover the billing, from the values that the library is given to those that it returns.
- **Seconds.** A glimpse earns nothing. A second in which any longer appearance is on screen is billed once in its broadcast, at the most valuable of them. No second is billed at a placement unless a record shows it then. A line's counts of seconds are exact.
- **Amounts.** Each line is the exact price of its billed seconds, at the rate card's weights, rounded once to the centavo. The lines, the contract's bonus and the adjustment add up to the fee. That's between the floor and the cap, and is only ever adjusted to one of them.
- **Records.** Splitting, reordering or repeating a broadcast's records never changes the invoice, or whether there is one.
- **Broadcasts' rows.** Asking for them changes nothing else. A placement's row has exactly that broadcast's billed seconds, and is less than a centavo from their price. The rows add up to their line, and to the exposure.
- **Refusals.** `bill` always ends. It refuses season terms, a repeated broadcast, an unknown placement, an appearance with no audience figure and too large an amount, and nothing else. The amount is never too large with up to 20 broadcasts of six hours and 200 million viewers each, 100 placements at R$ 10,000, weights of 10 and a bonus of R$ 1 billion.
- **Seasons.** Each match is billed as it would be alone, and then cut just as the rule for the cap says, never below the match floor. Adding one at the end never changes an earlier invoice, and a refused one changes nothing. A match that `bill` would bill is only refused for a repeated name, a full season or too large a total.
- **Statements.** The sums and the shortfall are exact. The total is never over the season cap, nor under the season floor once all the matches are in.

One step of reading the appearances is proved too: once its cells are read, a sponsor's row is added unchanged to one broadcast or refused, and another sponsor's is added to none.

The library's indexes and arithmetic are proved to stay in range. A few things are checked at run time instead, and panic if they fail: that a line's total seconds fit in an Int, that a sheet's header can be read a second time, and that a value which a caller builds is valid for its type. The proofs say nothing about a call that panics. They take Stet's own packages as correct, and assume that memory doesn't run out.

## What's only tested
- The rest of reading the files is only tested. That includes getting every row to the right broadcast, reading money, and each rule for names, blank rows, extra columns and quotes. Generated files, matches and seasons are compared with separate, slow models.
- So are the choice of which broadcasts' rows are rounded up, finding a match by its name, each refusal's wording, printing (apart from the Outranked number), and all that the command does.
- One script adds the library to a new project by the steps above. Another bills 1.44 million records, which takes about a second and 200 MB, and then a season of 38 matches with 144,000 records each. A season holds one match's records at a time.
