// Draws rows of blank cells, and puts them above each sheet's header.
import sponsor_invoice { SheetError }
import ./layouts { Style, appearance_header, audience_header, cells_in, read_both }

const audience = audience_header + "\nTV,0,10"
const appearances = appearance_header + "\nTV,Sol,shirt,0,5,2,center,0"

table Blank | text: Str {
  empty     | ""
  space     | " "
  no_break  | "\u{a0}"
  quoted    | "\"\""
}

type Margin = Int where 0 <= it <= 2

// `margin` is the number of empty columns to the left of the table.
data Padding { rows_above: List<List<Blank>>, margin: Margin, style: Style }

fn Padding.sheet(self, plain: Str) -> Text {
  above = @rows_above.map(row => row.map(blank => "{blank.text}"))
  @style.sheet(above + plain.lines().map(line => cells_in(",".repeat(@margin) + line)))
}

test "blank rows above the header never change what's read" (padding: Padding) {
  expect read_both(padding.sheet(audience), padding.sheet(appearances))
    == read_both(audience, appearances)
}

test "blank rows above the header count in a refusal's line" (padding: Padding) {
  line = padding.rows_above.size + 3
  repeated = padding.sheet("{audience}\nTV,0,20")
  expect read_both(repeated, appearances) fails SheetError.repeated_minute(line, "TV", 0)

  backward = padding.sheet("{appearances}\nTV,Sol,shirt,9,5,2,center,0")
  expect read_both(audience, backward) fails SheetError.ends_too_soon(line)
}

test "the first row that isn't blank has to be the header" (padding: Padding) {
  for plain in ["", ",title,\n{audience}"] {
    expect read_both(padding.sheet(plain), appearances) fails SheetError.missing_column("broadcast")
  }
}

test "ditto marks above the header aren't taken for a blank row" (padding: Padding) {
  line = padding.rows_above.size + 1
  expect read_both(padding.sheet("\"\n\"\n{audience}"), appearances) fails SheetError.hidden_row(
    line
  )
}

test "a blank row above the header needn't have the sheet's separator" {
  expect read_both(";;\n||\n{audience}", appearances) == read_both(audience, appearances)
}
