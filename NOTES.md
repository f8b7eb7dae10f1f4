# Notes

## Open questions
None.

## Rules that must always hold
1. A sponsor pays at most once for each second of each broadcast, at its most valuable visible placement.
2. A sponsor never pays for a second in which its logo wasn't on screen.
3. An appearance that's still under the minimum length after joining earns nothing.
4. Splitting a continuous appearance into adjoining records never changes the fee.
5. A match's fee is never under the contract's match floor or over its match cap, even after a season's cut.
6. Every invoice and statement that the library makes adds up to the centavo. An invoice's placements, bonus, adjustment and season cut make its fee, and a statement's fees and shortfall make its total. The broadcasts' rows add up to the placement or the exposure that they're under.
7. An amount of money is read as it was written, or refused. One with a thousands separator never reaches an invoice.
8. A line's glimpse, outranked and billed seconds add up to its seconds on screen, and none is negative.
9. A row whose sponsor differs from the contract's only in case, accents, spacing or punctuation is counted, or stops the invoice. It's never left out.
10. Two ditto marks never make a row disappear.
11. Adding later matches never changes an earlier match's invoice.
12. A season's total is never over its cap, nor under its floor once all its matches are in.
13. Asking for the broadcasts' rows never changes the fee, or any other figure on the invoice.
14. A row under a placement has exactly that broadcast's billed seconds, and its amount is less than a centavo from what they earned.
15. A row whose sponsor has no letter or digit is counted, or stops the invoice. It's never left out.
16. A logo with no share of the screen is never billed.
17. Reading a sheet for a sponsor never returns another's records.
18. Stray quotes never join one valid row to another, or to the header, in any of the three sheets.

## Other rules
- The seconds of a joined interruption count toward the minimum length, but aren't billed.
- Joining never crosses placements or broadcasts. A glimpse of the shirt followed by a glimpse of a board is two glimpses.
- Clutter is the count of competing logos that staff give in each record. It isn't worked out from other sponsors' records.
- The contract's own `floor` and `cap` are for one match, and apply to the exposure of all its broadcasts plus the bonus.
- A result bonus is a fixed amount for a win, a draw or a loss. It's added once for the match, even if the sponsor was never seen.
- Each line is rounded once, over all the broadcasts, and half a centavo goes to the even one.
- A placement's rows are rounded down, and the centavos that its line has left go one each to the rows that lost the most. In a tie, the broadcast that's listed first gets one. So a row can be a centavo from what that broadcast would be billed alone.
- If two placements are worth the same in a second, the one that the rate card lists first is billed.
- Where records of one placement overlap, the highest weight counts, so a repeated record changes nothing.
- Records of one placement are joined even if their size, position or clutter differs. Each second keeps its own weight.
- An appearance's length includes the seconds in which another placement outranks it. A glimpse outranks nothing.
- Every placement on the rate card has a line, even if it earned nothing.
- An invoice that a caller builds, or reads from JSON, has its amounts and its broadcasts' rows printed as given, even if they don't add up. A row's seconds and amount can't be negative.
- A caller can't make a Line whose seconds don't add up. Reading one from JSON is refused, and building one panics.
- In the sheets, a sponsor's or a broadcast's name matches whatever its case, but its accents count. A placement's name has to match the rate card exactly, once the spaces around its cell are dropped.
- In a sponsor's name, letters and digits are those of any script, including ². The ordinal signs º and ª count as symbols, so `1° Banco` and `1ª Banco` are near misses of `1º Banco`, and `1o Banco` isn't. A stroke counts as an accent, so ø is o, and æ counts as ae.
- `bill` refuses two broadcasts whose names a sheet would take for one. A rate card is refused if two placements' names differ only in the spaces around them.
- A broadcast's length comes from its audience rows, so missing last minutes only show if one of the sponsor's records reaches them.
- No invoice is made if a minute's audience is repeated, or missing before that broadcast's last, or if one of the sponsor's records has an unknown broadcast or placement, or outlasts the audience figures. Another sponsor's rows only have to be well formed, and may have 0 percent of the screen.
- A rate, floor, cap or bonus with more than two digits after the point is refused with its field's name. That holds if they're zeros, if it's in quotes or has an exponent (`1.200e4`), and if it's the bonus for another result.
- Without quotes, `12.000,00` and `1.200.000` aren't JSON, so the refusal gives their position in the file and not their field.
- A count in a sheet may be written as `2.0`. One with a thousands separator is refused, and so is an unknown field in a JSON file. Extra columns in a sheet are ignored, even if they share a heading. A column that's read can't be repeated.
- A blank row above the header can have any separator and any number of cells. Below it, one has to match the header in both, unless its line is empty.
- A ditto mark may have spaces beside it, and counts in the header or in a row that's otherwise blank. If the marks leave the sheet invalid as CSV, as with a row of the wrong length, the refusal says that instead.
- A row of several lines is refused if taking some of its quotes as plain text would make two valid rows of it, or a header and a valid row. So a real note is refused too, if its lines can be read as such rows.
- Quotes that open and close on one line make a quoted cell. If they're strays, the row is too short and is refused, unless strays shorten the header by as much. Then a cell can be read from the wrong column.
- A sponsor with no appearances gets an invoice for its bonus or its floor, and the command warns of it.
- A weight is 0 to 100, with up to four decimal places. A screen percent has up to two. Both may end in more zeros, so `1.000` is 1.
- Earnings over about R$ 92 quadrillion are refused, even if there's a cap. So is a season whose fees, or whose amounts for one placement, add up to more than that.
- A season floor above `matches` times the match cap is accepted, since it's a guarantee that the sponsor signed. It always ends in a shortfall.
- What's left under the season cap is the cap less the season's total, with any shortfall. It includes the floors that are kept back for the matches to come.
- A statement has a line for what's still to earn only while the fees are under the season floor.
- A match that's billed in a season has its name on its invoice, with or without season terms. In JSON it also has a `season_cut`, which is zero or negative. A lone match's invoice has neither.
- A path in the season sheet may leave the sheet's folder by `..`, or be absolute. A blank one is refused. Appearances paths that differ only in `./` or a doubled slash count as written twice.
- An option that's given twice is refused even if the value is the same. Repeating `--json` or `--by-broadcast` is harmless.
- `--match` finds a name whatever its case, and the invoice has the sheet's spelling. Standard error still covers every match in the sheet.
- In a season, a left-out sponsor is named once whatever its case, in its first spelling.
