# Reviews

## 2027-01-08, of 7b443c8
No bug found.

### What I tried
- 1,500 generated seasons (3,771 matches) through the built command, against a model of my own in exact fractions. Each invoice, its broadcasts' rows and each season's total agreed to the centavo. The sheets varied in separator, column order, quoting, line endings, blank rows and notes of several lines.
- Odd amounts and counts, repeated fields and headings, other encodings, near misses of the sponsor's name, ditto marks, control characters in names, empty sheets, and the largest numbers allowed.
- Season sheets with links, `..`, absolute paths and odd names. Pipes as files, and a full disk as the output.
- From a new project: JSON written and read back, the same records twice, seven broadcasts tied for three centavos, 5,000 broadcasts, and a season of 10,000 matches.
- Sheets of a million blank rows, 16,384 columns, or 100,000 overlapping records of six hours. The slowest took 3 s.

### For the owner to decide
Each of these exits with 0, and can give a wrong fee. All use the example's files, with only the change given. As a loss, the lone match's right fee is R$ 9.910,00.

These aren't in README.md or NOTES.md:
1. **A ditto mark that a spreadsheet saved, in the sponsor column, drops its row.** A spreadsheet writes a cell that holds `"` as `""""`. With that as the sponsor on lines 7 and 8, the fee is R$ 6.670,00. The only sign is `left out the rows for "\x22"`. `”`, `〃` and `idem` are left out too. That follows README.md's rules for ditto marks and near misses, but not the plain words of rule 10 in NOTES.md, "Two ditto marks never make a row disappear". Should a sponsor's name with no letter or digit be refused, unless it's the contract's?
2. **If an option is given twice, the first is ignored with no warning.** With TV's rows and Stream's in two sheets, `--appearances tv.csv --appearances stream.csv` bills only Stream. The exposure is R$ 750,00, and the fee is the floor, R$ 5.000,00. Many commands take the last value, but should this one refuse?
3. **Editing a file during the season changes invoices that were already sent,** since each run bills every match again. With the shirt front's rate changed to 50.00, Round 1 goes from R$ 12.000,00 to R$ 9.935,00, with no warning. So a rate card can't change in mid-season.
4. **A sheet that's cut short is billed, if what's left is valid.** Without the audience sheet's last four bytes, Stream has 500 viewers, and the fee is R$ 9.160,75. So it is with the row `Stream,0,500,000` under a header with a fourth column, which takes the `000`.

These are known gaps, and behave as README.md or NOTES.md says:

5. **One appearances sheet can be billed twice in a season,** with no warning. It needn't be a copy. With `../example/appearances.csv` for Round 2, that match is billed on Round 1's records. The same goes for an absolute path or a link.
6. **A row that's put above a season's earlier matches changes their fees.** With a win on appearances-2.csv above it, Round 1 goes from R$ 12.000,00 to R$ 8.540,00.
7. **Stray quotes can hide a row that has a typo,** with no warning. With the note `"replay` on one row, and `55"` on the next, whose position is `Center`, the second row isn't billed or refused.
8. **A wrong letter in the sponsor's name drops the row.** With `Café Aurroa` on line 5, the fee is R$ 7.710,00, and the only sign is one more "left out" line. So it is with `CafÃ© Aurora`, as pasted from a file that was opened in the wrong encoding.

## 2027-01-08, of 1766c2c
One bug found, which takes an unusual sheet. I looked where the review above didn't, and its eight gaps are still for the owner to decide.

### Bug: four stray quotes can hide valid rows, with no warning
Bill the example's lone match as a loss, with these appearances. They're the example's, with three extra columns.

```csv
broadcast,sponsor,placement,start,end,screen_percent,position,competing_logos,camera,scene,notes
TV,Café Aurora,shirt front,0:10,0:20,6,center,0,,,
TV,Café Aurora,LED board,0:15,0:30,2.5,edge,1,,,
TV,Banco Ipê,LED board,0:30,0:55,2.5,edge,1,"wide,,
TV,Café Aurora,shirt front,0:55,1:05,2,center,0,,55","replay
TV,Café Aurora,sleeve,1:30,1:32,0.4,corner,2,,55",
TV,Café Aurora,LED board,2:00,2:02,3,center,0,,,
TV,Café Aurora,LED board,2:04,2:20,3,center,0,,,
Stream,Café Aurora,shirt front,0:10,0:20,6,center,0,,,
```

- **The right answer** is to refuse the sheet, with exit code 1. With its quotes taken as plain text, every row is valid and has 11 cells. README.md says that stray quotes are caught "if they join a valid row to another", and that they "can't join one valid row to another". Either pair of quotes is refused by itself. With no quotes, the fee is R$ 9.910,00.
- **The program** exits with 0, and bills R$ 7.710,00. Lines 5 and 6 are lost, so the shirt front has 20 s in place of 30 s, and the sleeve has none. Standard error has only the usual line for Banco Ipê. The fee is the same if `"wide` and the last `55"` are each a ditto mark, `"`.
- **A season sheet loses matches in the same way.** Give the example's a third row, `Round 3,loss,audience.csv,appearances-3.csv`, naming a copy of appearances-2.csv. Add the three columns, with the extra cells of lines 4 to 6 above in its three rows, and bill it under season-contract.json. The statement has only Round 1, and a total of R$ 12.000,00. With no quotes, it has three matches and R$ 25.000,00.

Each generated sheet that went wrong had at least four stray quotes and three extra columns.

### What I tried
- 30,000 sheets of valid rows, with up to six stray quotes or ditto marks in up to four extra columns. 169 gave a wrong invoice, and the rest were refused or gave the right one.
- Byte-order marks with blank rows and repeated headings, headings that differ only in spaces, unusual line endings, two sheets joined end to end, swapped files, and the command's output as its input.
- Numbers and times as a spreadsheet rewrites them, such as `5E+05`, `6%` and `00:10:00`. Nulls, escapes and huge exponents in a contract.
- Seasons in folders with odd, long or non-UTF-8 names, a season sheet through a link or a pipe, and match names that look like numbers or options.
- From a new project: two sheets for one match, two sponsors in turn, a copied season, inputs and statements written as JSON and read back, and invoices in JSON with extreme numbers.
- Through the command: a season of 20,000 matches (9 s), 1,000 placements in 20 broadcasts of six hours (7 s, 400 MB), 200,000 notes of three lines, and 100,000 rival sponsors.

### For the owner to decide
None of these gives a warning, and none is in README.md or NOTES.md. All use the example's files, with only the change given.

1. **A logo with 0 percent of the screen is billed,** at the smallest size band. With `0` as line 2's `screen_percent`, a loss is R$ 7.910,00, and without that row it's R$ 7.270,00. That's right if 0 means tiny, but against rule 2 in NOTES.md if staff write it for a logo that was hidden. Should 0 be refused?
2. **A season sheet that's reached through a link has its paths read from the link's folder,** and not from the real sheet's. That's refused if the files aren't there, but files with the same names are billed. With appearances-2.csv's rows in an appearances.csv beside the link, Round 1 is R$ 11.460,00 in place of R$ 12.000,00.
3. **A library caller can bill one sponsor for another's records.** `read_appearances` keeps any records that its broadcasts already have, which lets a match have two sheets. But given Café Aurora's `log.broadcasts` in place of what `read_audience` returned, Banco Ipê's exposure is R$ 11.710,00 and not R$ 1.800,00.
