# Sponsor Exposure Invoice

A Stet library, with a small command, that turns a football sponsor's seconds on screen into an invoice for one match, or a statement for a season.

It joins each placement's brief interruptions, discards the appearances that are still too short, and bills each remaining second at the most valuable placement on screen:

    rate × size weight × position weight × clutter weight × viewers in that minute ÷ 1,000,000

Then it adds the bonus for the result, and applies the contract's floor and cap. NOTES.md has the rules that the brief doesn't give.

## The command
Build it and run it from this folder:

    stet build src/sponsor-invoice/main.stet -o tmp/main
    tmp/main --rates example/rates.json --contract example/contract.json \
      --audience example/audience.csv --appearances example/appearances.csv --result win

```text
Exposure invoice for Café Aurora

Placement        On screen  Glimpses  Outranked  Billed        Amount
shirt front           30 s       0 s        0 s    30 s   R$ 5.950,00
sleeve                 2 s       2 s        0 s     0 s       R$ 0,00
LED board             33 s       0 s        5 s    28 s   R$ 3.960,00

Exposure                                                  R$ 9.910,00
Bonus for a win                                           R$ 3.000,00
Cut to the cap                                             -R$ 910,00
Fee                                                      R$ 12.000,00
```

Outranked seconds were billed at another placement. `--result` is `win`, `draw` or `loss`, and `--json` prints the invoice as JSON. The command exits with 1 for a mistake in the data, 2 for a wrong option or a file that can't be read, and 3 if the invoice couldn't be written. An option that takes a value can only be given once, so a match has one appearances sheet for all its broadcasts.

Start from the files in example/:

| File | What it has |
|-|-|
| rates.json | The longest interruption that's joined, and the shortest appearance that earns. Each placement's `rate`, in reais for one second before a million viewers. A weight for each band of size, for each position, and for 0, 1, 2… competing logos, where the last covers any more. |
| contract.json | The `sponsor`, and optionally a `floor`, a `cap` and `bonuses` for a `win`, a `draw` or a `loss`. It may also have `season` terms, as season-contract.json does. |
| audience.csv | Each broadcast's viewers in every minute, from minute 0. |
| appearances.csv | A row for each time that a logo was seen. `start` and `end` are whole seconds from the start of that broadcast, as `1:02:03`, `62:03` or `3723`, so 0:10 to 0:20 is ten seconds. `screen_percent` is the logo's share of the screen, and `position` is `center`, `edge` or `corner`. |

A `screen_percent` of 0 is refused in any of the sponsor's rows, even a glimpse, since it could mean hidden or tiny. Remove the row, or write at least 0.01.

Write an amount of money with no thousands separator and at most two digits after the point, as `12000` or `12000.00`. `12.000` is refused.

Files are UTF-8. A sheet can use commas, or semicolons with decimal commas. Rows of blank cells are skipped, above the header or below it, and still count in line numbers. The appearances can cover all the sponsors: the command names those that it left out on standard error, so look there for a misspelling.

A row's sponsor matches the contract's whatever its case. One that doesn't match, but has the same letters and digits in the same order, apart from case and accents, is a near miss, as `Cafe Aurora` and `CAFÉ-AURORA` are. º and ª count as symbols. The sheet is then refused, with the first such line and both spellings. An invisible character is shown by its code, as in `Café<U+00A0>Aurora`.

A sponsor with no letter or digit, such as `"` or `-` for "the same as above", is refused too, unless it matches the contract's. Write the name in full on every row. These checks have three limits:
- A wrong letter isn't caught. `Café Aurroa` is left out as another sponsor.
- Nor is a word that stands for the name. A row with `idem` is left out, and named on standard error.
- Two real sponsors need names that differ in a letter or a digit.

A quoted cell can have several lines. But if its opening and closing quotes would each stand alone in a cell, were they plain text, they're ditto marks (`"`), and the sheet is refused whatever those rows hold. Other stray quotes, as in `"replay` on one line and `55"` on a later one, are only caught if they join a valid row to another or to the header, however many quotes and columns that takes. So they can still hide a row if it, or the one that it's joined to, is also malformed.

## What each broadcast earned
Add `--by-broadcast` to the command above:

```text
Exposure invoice for Café Aurora

Placement        On screen  Glimpses  Outranked  Billed        Amount
shirt front           30 s       0 s        0 s    30 s   R$ 5.950,00
  TV                                               20 s   R$ 5.200,00
  Stream                                           10 s     R$ 750,00
sleeve                 2 s       2 s        0 s     0 s       R$ 0,00
LED board             33 s       0 s        5 s    28 s   R$ 3.960,00
  TV                                               28 s   R$ 3.960,00

Exposure                                                  R$ 9.910,00
  TV                                               48 s   R$ 9.160,00
  Stream                                           10 s     R$ 750,00
Bonus for a win                                           R$ 3.000,00
Cut to the cap                                             -R$ 910,00
Fee                                                      R$ 12.000,00
```

A placement has a row for each broadcast in which it has a billed second. Exposure has one for every broadcast in the audience sheet, with the sums of that broadcast's rows above. They're in the order in which that sheet first names the broadcasts, with that spelling. The bonus, the adjustment and a season's cut aren't divided.

A placement's rows are rounded so that they add up to it. So a row can be a centavo from what that broadcast would be billed alone.

With `--json`, each line and the invoice itself gain a list named `broadcasts`, whose items have `broadcast`, `billed_seconds` and `amount`.

## A season
`--season` takes the place of `--audience`, `--appearances` and `--result`, and prints a statement:

    tmp/main --rates example/rates.json --contract example/season-contract.json \
      --season example/season.csv

```text
Season statement for Café Aurora

Match    Result     Exposure        Bonus  Adjustment    Season cut           Fee  Running total
Round 1  win     R$ 9.910,00  R$ 3.000,00  -R$ 910,00       R$ 0,00  R$ 12.000,00   R$ 12.000,00
Round 2  draw    R$ 8.460,00  R$ 1.000,00     R$ 0,00  -R$ 1.460,00   R$ 8.000,00   R$ 20.000,00

Placement    Billed        Amount
shirt front    55 s  R$ 13.450,00
sleeve         10 s     R$ 960,00
LED board      28 s   R$ 3.960,00

Total               R$ 20.000,00

Matches played            2 of 4
Still to earn        R$ 5.000,00
Left under the cap  R$ 10.000,00
```

Add `--match "Round 2"` to print that match's invoice instead. `--json` works for both, and the statement's JSON includes each match's invoice. `--by-broadcast` only works with `--match`. A mistake in any match stops everything, even with `--match`, and the refusal names the match.

The season sheet has a row for each match so far, in the order played. Its columns are `match` (its name), `result`, `audience` and `appearances`. The last two are paths, relative to the sheet's folder, and the command reads whatever files they name. The sheet follows the other sheets' rules, and may have no rows. It's refused for a blank or repeated name, more rows than the season has matches, or an appearances path that's written twice. Matches may share an audience sheet. Take care over two things:
- Copies of an appearances sheet under other names aren't caught, and each is billed.
- New matches go at the end. A match's fee depends on those above it, so a row that's put among them can change invoices that were already sent.

A contract's season terms are written as `"season": {"matches": 38, "floor": 2000000, "cap": 9000000}`, where the floor and the cap are optional. The cap can't be under the season floor, or under `matches` times the match floor. A contract with season terms can't be billed for a lone match, and one without them can be billed over any number of matches.
- **The cap.** Each match is billed with its own bonus, floor and cap. Its fee is then cut, if need be, to the season cap, less the earlier fees, less one match floor for each match still to come. The placements' amounts stay as they were.
- **The floor.** Once all the matches are listed, any amount by which their fees miss the season floor is due as a shortfall. It's on the statement, and on no invoice. Until then, the statement only shows what's still to earn.

## The library
Add it from your own project's top folder, where DIR is the folder that has this README:

    stet add DIR club/sponsor_invoice

It does no input or output, so it needs no grants. This reads the four inputs from text, bills a match and writes the invoice:

```stet
import club/sponsor_invoice

fn invoice_for_a_win(rates: Str, terms: Str, audience: Str, appearances: Str) -> Text {
  card = sponsor_invoice.read_rate_card(rates)
  contract = sponsor_invoice.read_contract(terms)
  audiences = sponsor_invoice.read_audience(audience)
  log = sponsor_invoice.read_appearances(appearances, contract.sponsor, audiences)
  for name in log.other_sponsors { Log.line("left out the rows for {name}") }

  sponsor_invoice.as_text(sponsor_invoice.bill(card, contract, log.broadcasts, :win))
}
```

To bill several sponsors, start each from the audience as it was read, which is `audiences` here, and not from another's `log.broadcasts`. A record doesn't say whose it is, so `read_appearances` fails if any broadcast already has one, even for the same sponsor, and names the first.

For a season, add its matches to a `Season` in the order played. Here `sheet_at` returns the text at a path that the season sheet gives:

```stet
fn season_so_far(rates: Str, terms: Str, matches: Str, sheet_at: fn(Str) -> Text) -> Text {
  contract = sponsor_invoice.read_contract(terms)
  var season = sponsor_invoice.Season.new(sponsor_invoice.read_rate_card(rates), contract)
  for row in sponsor_invoice.read_season(matches, contract) {
    audiences = sponsor_invoice.read_audience(sheet_at(row.audience))
    log = sponsor_invoice.read_appearances(sheet_at(row.appearances), contract.sponsor, audiences)
    for name in log.other_sponsors { Log.line("{row.name}: left out the rows for {name}") }
    season.add_match(row.name, log.broadcasts, row.match_result)
  }

  sponsor_invoice.statement_as_text(sponsor_invoice.statement(season))
}
```

To get each broadcast's rows, pass `by_broadcast: true` to `bill` or `add_match`. The invoice and each of its lines then have `broadcasts`, a list of `BroadcastRow` in the order of the broadcasts that you gave, and `as_text` and `as_json` write them. Otherwise `broadcasts` is none.

The readers, `bill`, `add_match` and `statement` fail on a mistake in the data, and `"{e}"` says what it is. A statement's `invoice_of(name)` finds one match's invoice. `as_json` and `statement_as_json` write JSON. You can also build the inputs as values, as [example/demo.stet](example/demo.stet) does. [sponsor_invoice.stet](sponsor_invoice.stet) has every type and function that a caller can import.

## What's proved
The proofs cover the billing, from the values that the library is given to those that it returns. Reading the files and printing are only tested, except where this says otherwise.

These hold for every invoice that `bill` returns:
- A record's weight is the exact product of the card's weights for its size band, its position and its number of competing logos.
- A glimpse, which is an appearance that's under the minimum length after joining, earns nothing.
- Each second of a broadcast is billed at most once, at the most valuable placement that's on screen and isn't a glimpse. If there is such a placement, the second is billed.
- No second is billed at a placement unless a record shows it then, and a broadcast's billed seconds never add up to more than the sponsor's time on screen.
- A line's seconds on screen are those in which a record shows its placement, and Glimpses counts exactly those in a glimpse. The number printed for Outranked is the seconds that are neither glimpses nor billed, and is never negative.
- Each line is the exact price of its billed seconds, rounded once to the centavo.
- The bonus is the contract's for the match's result.
- The lines, the bonus and the adjustment add up to the fee. It's between the floor and the cap, and is only ever adjusted to one of them.

These hold for the broadcasts' rows:
- Asking for them changes nothing else on the invoice, and never turns an invoice into a refusal, or a refusal into an invoice. An invoice has none unless they're asked for.
- A line has a row for each broadcast in which its placement has a billed second, in the order given, and no other. The row has exactly those seconds, and is less than a centavo from their exact price.
- A line's rows add up to its billed seconds and its amount.
- The invoice has a row for every broadcast, in the order given, with the sums of that broadcast's rows in the lines. Their amounts add up to the exposure.

These say when there is an invoice:
- `bill` refuses a contract with season terms, a repeated broadcast (even as `TV` and `tv`), an unknown placement, an appearance with no audience figure, and a match whose lines and bonus come to more than R$ 92,233,720,368,547,758.07. It bills every other match.
- A realistic match never reaches that amount. That covers up to 20 broadcasts of six hours and 200 million viewers each, 100 placements at R$ 10,000, weights of 10 and a bonus of R$ 1 billion.
- The invoice, with any rows, is the same however each broadcast's records are split into adjoining ones, ordered or repeated. None of that turns an invoice into a refusal, or a refusal into an invoice.
- `bill` always ends. The library's own indexes and arithmetic never go out of range, apart from a line's total seconds, which are checked at run time.

These hold for every `Season`, and every statement that `statement` returns:
- Adding a match at the end never changes an earlier match's invoice, and a match that's refused changes nothing.
- A match's invoice is the one that `bill` gives without the season terms, apart from its name, its season cut and its fee. The fee is cut just as far as the rule for the cap says, and not at all if there's no season cap.
- Each invoice adds up with its season cut, and its fee is between the match floor and cap.
- The total is the fees and the shortfall. It's never over the season cap, nor under the season floor once all the matches are in. The shortfall is exactly what the fees miss that floor by, and is zero until then.
- The statement has each invoice unchanged, and the running totals are the sums of their fees. Each placement's seconds and amount are the sums of its invoice lines, and the placements' amounts add up to the matches' exposures. The matches played, what's still to earn and what's left under the cap are exact too.
- A match is refused if its name is repeated, or the season already has all its matches. Otherwise one that `bill` would bill is added, unless the season's fees would pass the limit of about R$ 92 quadrillion. `statement` only fails if a placement's amount or seconds are too large to hold.

The season's rules have two limits:
- The command keeps no record of the invoices that it has printed, and bills every match again on each run. So editing the rate card, the contract or an earlier match's sheets can change an invoice that was already sent, with no warning.
- The same records can be billed in two matches. That happens, with no warning, if both name one appearances sheet by different paths, as with `..` or a link.

One step of reading the appearances sheet is proved. Once a row's cells have been read, the sponsor's row is added unchanged to one broadcast, and another sponsor's is added to none. That step refuses a row only if it doesn't end after its start, or if it's the sponsor's and either its broadcast isn't found or its `screen_percent` is 0. It's only tested that every row gets to that step, that the right broadcast is found, and that near misses and names with no letter or digit are refused.

The proofs take Stet's own packages as correct, including its big integers, its sorting and its comparison of names. They assume that memory doesn't run out, and say nothing about a call that panics.

## What's checked at run time
- That a line's total seconds fit in an Int. Passing that would take more audience figures than memory holds.
- That a sheet's header row is still there when it's read a second time.
- That a value which a caller builds is valid for its type, such as an Appearance that ends after its start, a Look that takes some of the screen, or a Line whose seconds add up. The readers refuse a bad value, and building one panics. So a logo with no share of the screen never reaches `bill`.

## What's only tested
- That the files give `bill` the right rate card, contract and audiences, every one of the sponsor's rows in the right broadcast, and none of another sponsor's. Generated matches are written as files, with rivals' rows, similar names and various layouts. Their invoices are compared with a separate, slow model, on generated rate cards and bonuses.
- That reading a sheet for several sponsors in turn gives each just its own records, or is refused.
- That a near miss of the sponsor's name is never left out, and that no other name is refused as one. That a name with no letter or digit is never left out either. Generated names are typed in many ways, and each assigned Unicode character is tried.
- That a spreadsheet's empty rows are skipped, above the header or below it.
- That a bad row, or a skipped or repeated minute, stops the invoice wherever it is in a sheet.
- That an extra column with no stray quotes never changes what's read, that two ditto marks never hide a row, and that other stray quotes can't join one valid row to another or to the header. All three sheets are generated with any number of stray quotes and real notes, in up to eight extra columns.
- That an amount of money is read as it was written, or refused. Generated amounts are tried in every field, with and without separators.
- Reading the season sheet, its refusals, and finding a match's invoice by its name. Generated seasons are also compared with a slow model.
- Which of a placement's rows are rounded up, and that the rows have the audience sheet's order and spelling. Generated matches' rows are compared with the slow model.
- Which mistake a refusal names, and its wording.
- Printing an invoice or a statement, apart from the Outranked number, and all that the command does.
- That a new project can add the library. A script follows the steps above.
- Size: a script bills 1.44 million records, which takes about a second and 200 MB, and then a season of 38 matches with 144,000 records each. It runs both with `--by-broadcast` too. A season holds one match's records at a time.
