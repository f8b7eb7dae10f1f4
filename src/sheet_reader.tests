// Blank rows, extra columns and the choice of separator must never change what's read.
import sponsor_invoice { Broadcast, read_audience }
import ./layouts {
  Few, NotesColumn, Padding, Separator, appearance_header, audience_header, read_both,
  read_without_notes,
}

const audience = audience_header + "\nTV,0,10"
const appearances = appearance_header + "\nTV,Sol,shirt,0,5,2,center,0"

test "blank rows above the header never change what's read" (padding: Padding) {
  expect read_both(padding.sheet(audience), padding.sheet(appearances))
    == read_both(audience, appearances)
}

test "blank rows above the header count in a refusal's line" (padding: Padding) {
  line = padding.rows_above.size + 3
  repeated = padding.sheet("{audience}\nTV,0,20")
  expect read_both(repeated, appearances) fails SheetError.repeated_minute(line, "TV", 0)

  backward = padding.sheet("{appearances}\nTV,Sol,shirt,9,5,2,center,0")
  expect read_both(audience, backward) fails SheetError.ends_too_soon(line)
}

test "the first row that isn't blank has to be the header" (padding: Padding) {
  for plain in ["", ",title,\n{audience}"] {
    expect read_both(padding.sheet(plain), appearances) fails SheetError.missing_column("broadcast")
  }
}

test "a blank row above the header needn't have the sheet's separator" {
  expect read_both(";;\n||\n{audience}", appearances) == read_both(audience, appearances)
}

test "punctuation in the notes is never taken for the sheet's separator" (
  column: NotesColumn,
  mark: Separator,
  counts: [Few; 5],
) {
  if mark == column.style.separator { return }

  cells = counts.map(count => "SP{mark.text()} RJ{mark.text()} ".repeat(count) + "MG")
  expect column.read_with(cells) == read_without_notes()
}

test "commas in an extra column don't hide that a sheet uses semicolons" {
  expect read_audience("broadcast;minute;viewers;pontos (SP, RJ, MG, RS, PR)\nTV;0;5;12,5\n")
    == [Broadcast { name: "TV", audience: [5], appearances: [] }]
}

test "extra columns can share a heading, but a column that's read can't be repeated" {
  expect read_audience("\nnote,broadcast,minute,note,viewers,note\na,TV,0,b,5,c\n")
    == [Broadcast { name: "TV", audience: [5], appearances: [] }]
  expect read_audience(
    "broadcast,minute,viewers,note,note\nTV,0,5,,\nTV,0,6,,\n"
  ) fails SheetError.repeated_minute(3, _, _)
  expect read_audience(
    "broadcast,minute,viewers,note,note,viewers\nTV,0,5,,,6\n"
  ) fails csv.ParseError { kind: :duplicate_column, .. }
}

test "a repeated heading of two lines doesn't shift the line numbers" {
  sheet = "broadcast,minute,viewers,\"a\nb\",\"a\nb\"\nTV,0,5,,\nTV,0,6,,\n"
  expect read_audience(sheet) fails SheetError.repeated_minute(5, _, _)
}
