// Draws a sheet whose rows hold anything at all, and puts two ditto marks in it.
import csv
import sponsor_invoice { SheetError }

table Separator | text: Str {
  comma         | ","
  semicolon     | ";"
  tab           | "\t"
  bar           | "|"
}

type Few = Int where 0 <= it <= 9

// What became of a row, and in which of its cells.
type Damage = intact | typo(Few) | emptied(Few) | dropped(Few) | blank | only_the_note

// The notes are at `position`. There may be two more extra columns, which share a heading.
data Layout {
  is_audience: Bool,
  separator: Separator,
  is_from_windows: Bool,
  position: Few,
  has_two_extras: Bool,
}

fn Layout.line(self, cells: Str, note: Str, damage: Damage = :intact) -> Text {
  var row = cells.split(',').map(cell => "{cell}")
  width = row.size
  match damage {
    :intact => {}
    :typo(at) => row[at % width] += "x"
    :emptied(at) => row[at % width] = ""
    :dropped(at) => _ = row.remove(at % width)
    :blank => row = List<Text>.filled(width, "")
    :only_the_note => row = []
  }

  row.insert(min(@position, row.size), note)
  if @has_two_extras { row += ["checked", "checked"] }
  row.join(@separator.text) + if @is_from_windows { "\r\n" } else { "\n" }
}

fn Layout.header(self, note: Str) -> Text {
  if @is_audience { return @line("broadcast,minute,viewers", note) }
  @line("broadcast,sponsor,placement,start,end,screen_percent,position,competing_logos", note)
}

fn Layout.row(self, number: Int, note: Str, damage: Damage) -> Text {
  if @is_audience { return @line("TV,{number},5", note, damage) }
  @line("TV,Sol,shirt,0,5,2,center,0", note, damage)
}

// Returns the line that the sheet's refusal names for its quotes, or none if it's accepted.
fn Layout.refused_line(self, sheet: Str) -> Int? {
  {
    audience = if @is_audience { sheet } else { "broadcast,minute,viewers\nTV,0,5" }
    audiences = sponsor_invoice.read_audience(audience)
    if not @is_audience {
      _ = sponsor_invoice.read_appearances(sheet, "Sol", audiences)
    }
  } catch e {
    match e {
      SheetError(:hidden_row(line)) => return line
      // Marks in different columns leave a row of the wrong length, which isn't CSV at all.
      csv.ParseError { kind: :wrong_cell_count, line } => return line
      else => fail e
    }
  }

  none
}

test "two ditto marks get a sheet refused at the first, whatever their rows hold" (
  layout: Layout,
  rows_above: Few,
  first: Damage,
  between: List<Damage>,
  second: Damage,
) {
  sheet = layout.header("notes")
    + List.filled_by(rows_above, number => layout.row(number, "", :intact)).join("")
    + layout.row(rows_above, "\"", first)
    + between.map(damage => layout.row(20, "", damage)).join("")
    + layout.row(30, "\"", second)
  expect layout.refused_line(sheet) == rows_above + 2
}

test "a ditto mark in the header hides no row either" (layout: Layout, damage: Damage) {
  sheet = layout.header("\"") + layout.row(1, "\"", damage) + layout.row(0, "", :intact)
  expect layout.refused_line(sheet) == 1
}

test "ditto marks count in rows that are otherwise blank, and with spaces beside them" (
  layout: Layout,
) {
  for damage in [Damage.blank, Damage.emptied(0)] {
    sheet = layout.header("notes") + layout.row(0, "\" ", damage) + layout.row(1, " \"", damage)
    expect layout.refused_line(sheet) == 2
  }
}

test "quotes aren't ditto marks if they're on one line, or if either has text beside it" (
  layout: Layout,
) {
  for note in ["", ",", "a\n", "\na", ",\n,a", "a,\n,", "\"\"\n\"\""] {
    cell = "\"{note.replace(",", layout.separator.text)}\""
    expect layout.refused_line(layout.header("notes") + layout.row(0, cell, :intact)) == none
  }
}
