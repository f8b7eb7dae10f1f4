# Sponsor Exposure Invoice

A Stet library, with a small command, that turns a football sponsor's seconds on screen into an invoice for one match.

It joins each placement's brief interruptions, discards the appearances that are still too short, and bills each remaining second at the most valuable placement on screen:

    rate × size weight × position weight × clutter weight × viewers in that minute ÷ 1,000,000

Then it adds the bonus for the result, and applies the contract's floor and cap. NOTES.md has the rules that the brief doesn't give.

## The command
Build it and run it from this folder:

    stet build src/sponsor-invoice/main.stet -o tmp/main
    tmp/main --rates example/rates.json --contract example/contract.json \
      --audience example/audience.csv --appearances example/appearances.csv --result win

```text
Exposure invoice for Café Aurora

Placement        On screen  Glimpses  Outranked  Billed        Amount
shirt front           30 s       0 s        0 s    30 s   R$ 5.950,00
sleeve                 2 s       2 s        0 s     0 s       R$ 0,00
LED board             33 s       0 s        5 s    28 s   R$ 3.960,00

Exposure                                                  R$ 9.910,00
Bonus for a win                                           R$ 3.000,00
Cut to the cap                                             -R$ 910,00
Fee                                                      R$ 12.000,00
```

Outranked seconds were billed at another placement. `--result` is `win`, `draw` or `loss`, and `--json` prints the invoice as JSON. The command exits with 1 for a mistake in the data, 2 for a wrong option or a file that can't be read, and 3 if the invoice couldn't be written.

Start from the files in example/:

| File | What it has |
|-|-|
| rates.json | The longest interruption that's joined, and the shortest appearance that earns. Each placement's `rate`, in reais for one second before a million viewers. A weight for each band of size, for each position, and for 0, 1, 2… competing logos, where the last covers any more. |
| contract.json | The `sponsor`, and optionally a `floor`, a `cap` and `bonuses` for a `win`, a `draw` or a `loss`. |
| audience.csv | Each broadcast's viewers in every minute, from minute 0. |
| appearances.csv | A row for each time that a logo was seen. `start` and `end` are whole seconds from the start of that broadcast, as `1:02:03`, `62:03` or `3723`, so 0:10 to 0:20 is ten seconds. `screen_percent` is the logo's share of the screen, and `position` is `center`, `edge` or `corner`. |

Write an amount of money with no thousands separator and at most two digits after the point, as `12000` or `12000.00`. `12.000` is refused.

Files are UTF-8. A sheet can use commas, or semicolons with decimal commas. The appearances can cover all the sponsors: the command names those that it left out on standard error, so look there for a misspelling.

## The library
Add it from your own project's top folder, where DIR is the folder that has this README:

    stet add DIR club/sponsor_invoice

It does no input or output, so it needs no grants. This reads the four inputs from text, bills a match and writes the invoice:

```stet
import club/sponsor_invoice

fn invoice_for_a_win(rates: Str, terms: Str, audience: Str, appearances: Str) -> Text {
  card = sponsor_invoice.read_rate_card(rates)
  contract = sponsor_invoice.read_contract(terms)
  audiences = sponsor_invoice.read_audience(audience)
  log = sponsor_invoice.read_appearances(appearances, contract.sponsor, audiences)
  for name in log.other_sponsors { Log.line("left out the rows for {name}") }

  sponsor_invoice.as_text(sponsor_invoice.bill(card, contract, log.broadcasts, :win))
}
```

The readers and `bill` fail on a mistake in the data, and `"{e}"` says what it is. `as_json` writes the invoice as JSON. You can also build the inputs as values, as [example/demo.stet](example/demo.stet) does. [sponsor_invoice.stet](sponsor_invoice.stet) has every type and function that a caller can import.

## What's proved
The package's `bill` only calls the one in src/billing.stet, and these hold for every invoice that it returns:
- Each second of a broadcast is billed at most once, at the most valuable placement that's on screen and isn't a glimpse. If there is such a placement, the second is billed.
- No second is billed at a placement unless a record shows it then, and a broadcast's billed seconds never add up to more than the sponsor's time on screen.
- An appearance that's under the minimum length after joining earns nothing.
- If a record is split into two that adjoin, the invoice is the same.
- Each line is the exact price of its billed seconds, rounded once to the centavo.
- The lines, the bonus and the adjustment add up to the fee. It's between the floor and the cap, and is only ever adjusted to one of them.

`bill` is also proved to refuse every repeated broadcast, unknown placement and appearance with no audience figure, and to have no other failure but the one for an amount that's too large.

## What's only tested
- Looking up and multiplying a record's three weights, picking the result's bonus, and the counts of on-screen and glimpse seconds. Whole invoices are compared with a separate, slow model on generated matches.
- That the refusal for too large an amount comes only when it should, and that nothing panics. Some indexes and sums are checked at run time.
- That an amount of money is read as it was written, or refused. Generated amounts are tried in every field, with and without separators.
- Reading the files, choosing the sponsor's rows, and printing the invoice.
- That a new project can add the library. A script follows the steps above.
- Size: a script bills 1.44 million records, which takes about a second and 200 MB.
