# Reviews

## 2027-01-08, of 7b443c8
No bug found.

### What I tried
- 1,500 generated seasons (3,771 matches) through the built command, against a model of my own in exact fractions. Each invoice, its broadcasts' rows and each season's total agreed to the centavo. The sheets varied in separator, column order, quoting, line endings, blank rows and notes of several lines.
- Odd amounts and counts, repeated fields and headings, other encodings, near misses of the sponsor's name, ditto marks, control characters in names, empty sheets, and the largest numbers allowed.
- Season sheets with links, `..`, absolute paths and odd names. Pipes as files, and a full disk as the output.
- From a new project: JSON written and read back, the same records twice, seven broadcasts tied for three centavos, 5,000 broadcasts, and a season of 10,000 matches.
- Sheets of a million blank rows, 16,384 columns, or 100,000 overlapping records of six hours. The slowest took 3 s.

### For the owner to decide
Each of these exits with 0, and can give a wrong fee. All use the example's files, with only the change given. As a loss, the lone match's right fee is R$ 9.910,00.

These aren't in README.md or NOTES.md:
1. **A ditto mark that a spreadsheet saved, in the sponsor column, drops its row.** A spreadsheet writes a cell that holds `"` as `""""`. With that as the sponsor on lines 7 and 8, the fee is R$ 6.670,00. The only sign is `left out the rows for "\x22"`. `”`, `〃` and `idem` are left out too. That follows README.md's rules for ditto marks and near misses, but not the plain words of rule 10 in NOTES.md, "Two ditto marks never make a row disappear". Should a sponsor's name with no letter or digit be refused, unless it's the contract's?
2. **If an option is given twice, the first is ignored with no warning.** With TV's rows and Stream's in two sheets, `--appearances tv.csv --appearances stream.csv` bills only Stream. The exposure is R$ 750,00, and the fee is the floor, R$ 5.000,00. Many commands take the last value, but should this one refuse?
3. **Editing a file during the season changes invoices that were already sent,** since each run bills every match again. With the shirt front's rate changed to 50.00, Round 1 goes from R$ 12.000,00 to R$ 9.935,00, with no warning. So a rate card can't change in mid-season.
4. **A sheet that's cut short is billed, if what's left is valid.** Without the audience sheet's last four bytes, Stream has 500 viewers, and the fee is R$ 9.160,75. So it is with the row `Stream,0,500,000` under a header with a fourth column, which takes the `000`.

These are known gaps, and behave as README.md or NOTES.md says:

5. **One appearances sheet can be billed twice in a season,** with no warning. It needn't be a copy. With `../example/appearances.csv` for Round 2, that match is billed on Round 1's records. The same goes for an absolute path or a link.
6. **A row that's put above a season's earlier matches changes their fees.** With a win on appearances-2.csv above it, Round 1 goes from R$ 12.000,00 to R$ 8.540,00.
7. **Stray quotes can hide a row that has a typo,** with no warning. With the note `"replay` on one row, and `55"` on the next, whose position is `Center`, the second row isn't billed or refused.
8. **A wrong letter in the sponsor's name drops the row.** With `Café Aurroa` on line 5, the fee is R$ 7.710,00, and the only sign is one more "left out" line. So it is with `CafÃ© Aurora`, as pasted from a file that was opened in the wrong encoding.
