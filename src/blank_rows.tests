// Draws rows of blank cells, and puts them above each sheet's header.
import sponsor_invoice { Broadcast, SheetError }

const audience = "broadcast,minute,viewers\nTV,0,10"

const appearances = """
  broadcast,sponsor,placement,start,end,screen_percent,position,competing_logos
  TV,Sol,shirt,0,5,2,center,0
  """

table Separator | text: Str {
  comma         | ","
  semicolon     | ";"
  tab           | "\t"
  bar           | "|"
}

table Blank | text: Str {
  empty     | ""
  space     | " "
  no_break  | "\u{a0}"
  quoted    | "\"\""
}

type Margin = Int where 0 <= it <= 2

// `margin` is the number of empty columns to the left of the table.
data Layout {
  rows_above: List<List<Blank>>,
  margin: Margin,
  separator: Separator,
  is_from_windows: Bool,
}

fn Layout.sheet(self, plain: Str) -> Text {
  above = @rows_above.map(row => row.map(blank => blank.text).join(","))
  lines = above + plain.lines().map(line => ",".repeat(@margin) + line)
  text = lines.join("\n").replace(",", @separator.text)
  if @is_from_windows { "\u{feff}" + text.replace("\n", "\r\n") } else { text }
}

fn read_both(audience_sheet: Str, appearances_sheet: Str) -> List<Broadcast> {
  audiences = sponsor_invoice.read_audience(audience_sheet)
  sponsor_invoice.read_appearances(appearances_sheet, "Sol", audiences).broadcasts
}

test "blank rows above the header never change what's read" (layout: Layout) {
  expect read_both(layout.sheet(audience), layout.sheet(appearances))
    == read_both(audience, appearances)
}

test "blank rows above the header count in a refusal's line" (layout: Layout) {
  line = layout.rows_above.size + 3
  repeated = layout.sheet("{audience}\nTV,0,20")
  expect read_both(repeated, appearances) fails SheetError.repeated_minute(line, "TV", 0)

  backward = layout.sheet("{appearances}\nTV,Sol,shirt,9,5,2,center,0")
  expect read_both(audience, backward) fails SheetError.ends_too_soon(line)
}

test "the first row that isn't blank has to be the header" (layout: Layout) {
  for plain in ["", ",title,\n{audience}"] {
    expect read_both(layout.sheet(plain), appearances) fails SheetError.missing_column("broadcast")
  }
}

test "ditto marks above the header aren't taken for a blank row" (layout: Layout) {
  line = layout.rows_above.size + 1
  expect read_both(layout.sheet("\"\n\"\n{audience}"), appearances) fails SheetError.hidden_row(
    line
  )
}

test "a blank row above the header needn't have the sheet's separator" {
  expect read_both(";;\n||\n{audience}", appearances) == read_both(audience, appearances)
}
