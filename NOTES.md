# Notes

## Open questions
None.

## Rules that must always hold
1. A sponsor pays at most once for each second of each broadcast, at its most valuable visible placement.
2. A sponsor never pays for a second in which its logo wasn't on screen, or took no share of it.
3. An appearance that's still under the minimum length after joining earns nothing.
4. Splitting a continuous appearance into adjoining records never changes the fee.
5. A match's fee is within the match floor and cap, even after a season's cut. A season's total is never over its cap, nor under its floor once all its matches are in.
6. Every invoice and statement that the library makes adds up: a line's seconds, of which none is negative, the broadcasts' rows, an invoice's fee and a statement's total, each to the second or the centavo.
7. Asking for the broadcasts' rows changes no other figure. A row under a placement has exactly that broadcast's billed seconds, and is less than a centavo from what they earned.
8. Adding later matches never changes an earlier match's invoice.
9. An amount of money is read as it was written, or refused. One with a thousands separator never reaches an invoice.
10. A row whose sponsor has no letter or digit, or differs from the contract's only in case, accents, spacing or punctuation, is counted or stops the invoice. It's never left out.
11. Reading a sheet for a sponsor never returns another's records.
12. In any of the three sheets, two ditto marks never hide a row, and other stray quotes never join one valid row to another or to the header.

## Other rules
### Billing
- An appearance's length includes its joined interruptions, which aren't billed, and the seconds in which another placement outranks it. A glimpse outranks nothing.
- Joining never crosses placements or broadcasts. It does join records whose size, position or clutter differs, and each second keeps its own weight.
- Where records of one placement overlap, the highest weight counts. If two placements are worth the same, the one that the rate card lists first is billed.
- Clutter is the count of competing logos that staff give in each record. It isn't worked out from other sponsors' records.
- A bonus is a fixed amount, added once for the match. A sponsor with no appearances still owes its bonus or its floor, and the command warns of it.
- Every placement on the rate card has a line, even if it earned nothing. When a line is rounded, half a centavo goes to the even one.
- A placement's rows are rounded down, and its spare centavos go one each to the rows that lost the most. In a tie, the broadcast that's listed first gets one.
- An invoice that a caller builds, or reads from JSON, is printed as given, even if its amounts don't add up. But a line's seconds have to add up, and a row's seconds and amount can't be negative.

### Names
- A sponsor's, a broadcast's or a match's name matches whatever its case, but its accents count. So `bill` takes `TV` and `tv` for a repeated broadcast.
- A placement's name has to match the rate card exactly, once the spaces around its cell are dropped. Two placements' names can't differ only in those spaces.
- For a near miss, letters and digits are those of any script, including ², and their order counts. º and ª are symbols, so `1° Banco` is a near miss of `1º Banco`, and `1o Banco` isn't. A stroke is an accent, so ø is o, and æ counts as ae.
- A near miss is refused at its first line, with both spellings. An invisible character is shown by its code, as in `Café<U+00A0>Aurora`.

### Files
- A broadcast's length comes from its audience rows. A repeated or skipped minute is refused, but missing last minutes are only refused if one of the sponsor's records reaches them.
- One of the sponsor's records with an unknown broadcast is refused. Another sponsor's rows only have to be well formed.
- Money with more than two digits after the point is refused with its field's name, even if they're zeros, or it's in quotes or has an exponent. A bare `12.000,00` isn't JSON, so its refusal gives a position instead.
- A weight is 0 to 100 with up to four decimal places, and a screen percent has up to two. Either may end in more zeros, and a count may be written as `2.0`. A count's cell can't have a thousands separator.
- An unknown field in a JSON file is refused. Extra columns in a sheet are ignored, even if they share a heading, but a column that's read can't be repeated.
- A blank row above the header can have any separator and any number of cells. Below it, one has to match the header in both, unless its line is empty.
- The quotes around a cell of several lines are ditto marks if each would stand alone in a cell, spaces aside, were they plain text. They count in the header, or in a row that's otherwise blank. If they leave the sheet invalid as CSV, the refusal says that instead.
- A real note of several lines is refused if taking some of the row's quotes as plain text would make two valid rows of it, or a header and a valid row.
- Quotes that open and close on one line make a quoted cell. If they're strays, the row is too short and is refused, unless strays shorten the header by as much. Then a cell can be read from the wrong column.

### Seasons
- A season floor above `matches` times the match cap is accepted, since it's a guarantee that the sponsor signed. It always ends in a shortfall.
- What's left under the season cap is the cap less the total, so it includes the floors that are kept back. What's still to earn is only shown while the fees are under the season floor and matches remain.
- A season's invoice has the match's name as the sheet spells it, with or without season terms. In JSON it also has a `season_cut`, which is zero or negative.
- A path in the season sheet may be absolute or use `..`, and can't be blank. Appearances paths that differ only in `./` or a doubled slash count as repeated.
- Standard error covers every match in the sheet, even with `--match`. It names a left-out sponsor once whatever its case, in its first spelling.
