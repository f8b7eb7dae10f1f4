// Adds a column of notes to each sheet, as staff might. It must never change what's read.
import sponsor_invoice { Broadcast, SheetError }

const audience = "broadcast,minute,viewers\nTV,0,10\nStream,0,20\nStream,1,30\nTV,1,40"

const appearances = """
  broadcast,sponsor,placement,start,end,screen_percent,position,competing_logos
  TV,Sol,shirt,0,5,2,center,0
  Stream,Sol,board,10,15,3,edge,1
  TV,Aurora,shirt,20,25,4,corner,2
  TV,Sol,sleeve,30,35,5,center,3
  """

type Few = Int where 0 <= it <= 9
type Lines = List<Few> where it.size <= 3

// A `quoted` note is valid CSV, and has that many separators in each of its lines. The other quotes
// are strays.
type Note = plain | quoted(Lines) | ditto | unclosed | inches

fn Note.cell(self, separator: Str) -> Text {
  match self {
    :plain => "replay"
    :quoted(lines) => "\"{lines.map(count => "SP{separator}".repeat(count) + "RJ").join("\n")}\""
    :ditto => "\""
    :unclosed => "\"replay"
    :inches => "55\""
  }
}

// Where the notes go, and how their sheet is written. `other_position` is a second extra column's.
data Column {
  is_in_audience: Bool,
  has_semicolons: Bool,
  is_from_windows: Bool,
  position: Few,
  other_position: Few?,
}

fn Column.separator(self) -> Str {
  if @has_semicolons { ";" } else { "," }
}

// Reads both sheets. `cells` has the column's heading, and then a cell for each row.
fn Column.read_with(self, cells: [Text]) -> List<Broadcast> {
  var sheet = ""
  for at, line in (if @is_in_audience { audience } else { appearances }).lines() {
    var row = line.split(',').map(cell => "{cell}")
    if @other_position is some(position) { row.insert(position % (row.size + 1), "checked") }
    row.insert(@position % (row.size + 1), cells[at])
    sheet += row.join(@separator()) + if @is_from_windows { "\r\n" } else { "\n" }
  }

  if @is_in_audience { read_both(sheet, appearances) } else { read_both(audience, sheet) }
}

fn read_both(audience_sheet: Str, appearances_sheet: Str) -> List<Broadcast> {
  audiences = sponsor_invoice.read_audience(audience_sheet)
  sponsor_invoice.read_appearances(appearances_sheet, "Sol", audiences).broadcasts
}

test "notes never change what's read, and only a stray quote gets them refused" (
  column: Column,
  notes: [Note; 5],
) {
  broadcasts = column.read_with(notes.map(note => note.cell(column.separator()))) catch _ {
    expect notes.any(note => note is :ditto | :unclosed | :inches)
    return
  }

  expect broadcasts == read_both(audience, appearances)
}

test "no two stray quotes hide a row, wherever they are" (column: Column) {
  for first in 0..5 {
    for second in first + 1..5 {
      var cells = List<Text>.filled(5, "replay")
      (cells[first], cells[second]) = ("\"", "\"")
      expect column.read_with(cells) fails _
    }
  }
}

test "a note can have any number of lines and separators" (column: Column, notes: [Lines; 5]) {
  cells = notes.map(lines => Note.quoted(lines).cell(column.separator()))
  expect column.read_with(cells) == read_both(audience, appearances)
}

table Mark  | text: Str {
  comma     | ","
  semicolon | ";"
  tab       | "\t"
  bar       | "|"
}

test "punctuation in the notes is never taken for the sheet's separator" (
  column: Column,
  mark: Mark,
  counts: [Few; 5],
) {
  if mark.text == column.separator() { return }

  cells = counts.map(count => "SP{mark.text} RJ{mark.text} ".repeat(count) + "MG")
  expect column.read_with(cells) == read_both(audience, appearances)
}

test "a refusal names the line that its row starts on, whatever the extra columns hold" (
  headings: List<Lines>,
  note: Lines,
) {
  header = headings.map(lines => ",{Note.quoted(lines).cell(",")}").join("")
  row = "TV,0,5" + ",{Note.quoted(note).cell(",")}".repeat(headings.size) + "\n"
  before = "broadcast,minute,viewers{header}\n{row}"
  line = before.count("\n") + 1
  expect sponsor_invoice.read_audience(before + row) fails SheetError.repeated_minute(line, "TV", 0)
}

test "a heading's first line is never taken for a row" (column: Column, numbers: Few) {
  first_line = "1{column.separator()}".repeat(numbers) + "1"
  expect column.read_with(["\"{first_line}\nnotes\"", "", "", "", ""])
    == read_both(audience, appearances)
}
