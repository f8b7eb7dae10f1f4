// The sheets' headers, and the ways to lay a sheet out that their tests draw.
import csv
import sponsor_invoice { Broadcast }

pub const audience_header = "broadcast,minute,viewers"
pub const season_header = "match,result,audience,appearances"

pub const appearance_header =
  "broadcast,sponsor,placement,start,end,screen_percent,position,competing_logos"

// Reads the appearances for the sponsor Sol.
pub fn read_both(audience_sheet: Str, appearances_sheet: Str) -> List<Broadcast> {
  audiences = sponsor_invoice.read_audience(audience_sheet)
  sponsor_invoice.read_appearances(appearances_sheet, "Sol", audiences).broadcasts
}

pub table Separator | mark: csv.Separator {
  comma             | ','
  semicolon         | ';'
  tab               | '\t'
  bar               | '|'
}

pub fn Separator.text(self) -> Text { "{Char(@mark)}" }

pub table LineBreaks | between_rows: Str | in_cells: Str {
  unix               | "\n"              | "\n"
  windows            | "\r\n"            | "\r\n"
  mixed              | "\r\n"            | "\n"
}

// How a sheet was saved.
pub data Style {
  separator: Separator,
  line_breaks: LineBreaks,
  has_byte_order_mark: Bool,
  ends_with_line_break: Bool,
}

// Writes the cells as they are, with no quotes added.
pub fn Style.sheet(self, rows: [List<Text>]) -> Text {
  lines = rows.map(row => row.join(@separator.text()).replace("\n", @line_breaks.in_cells))
  var sheet: Text = if @has_byte_order_mark { "\u{feff}" } else { "" }
  sheet += lines.join(@line_breaks.between_rows)
  if @ends_with_line_break { sheet += @line_breaks.between_rows }
  sheet
}

// Returns the note with the sheet's separator for each comma.
pub fn Style.note(self, note: Str) -> Text { note.replace(",", @separator.text()) }

pub fn cells_in(line: Str) -> List<Text> { line.split(',').map(cell => "{cell}") }

// The cell goes at the end if the row is too short.
pub fn insert_cell(edit row: List<Text>, position: Size, cell: Str) {
  row.insert(min(position, row.size), cell)
}

pub type Few = Int where 0 <= it <= 9
pub type OtherPositions = List<Few> where it.size <= 2

// A column of notes in the audience or the appearances. Any other extra columns share a heading.
pub data NotesColumn { is_in_audience: Bool, style: Style, position: Few, others: OtherPositions }

pub fn NotesColumn.header(self) -> List<Text> {
  cells_in(if @is_in_audience { audience_header } else { appearance_header })
}

// Adds the extra cells to a row, or to the header.
pub fn NotesColumn.added_to(self, take row: List<Text>, note: Str) -> List<Text> {
  width = @header().size
  for added, position in @others {
    insert_cell(edit row, position % (width + added + 1), "checked")
  }

  insert_cell(edit row, @position % (width + @others.size + 1), note)
  row
}

const audience = audience_header + "\nTV,0,10\nStream,0,20\nStream,1,30\nTV,1,40"

const appearances = appearance_header + """

  TV,Sol,shirt,0,5,2,center,0
  Stream,Sol,board,10,15,3,edge,1
  TV,Aurora,shirt,20,25,4,corner,2
  TV,Sol,sleeve,30,35,5,center,3
  """

// Reads a match whose sheets have four rows. `notes` has the column's heading, and then their
// cells.
pub fn NotesColumn.read_with(self, notes: [Text]) -> List<Broadcast> {
  lines = (if @is_in_audience { audience } else { appearances }).lines()
  sheet = @style.sheet(List.filled_by(lines.size, at => @added_to(cells_in(lines[at]), notes[at])))
  if @is_in_audience { read_both(sheet, appearances) } else { read_both(audience, sheet) }
}

pub fn read_without_notes() -> List<Broadcast> { read_both(audience, appearances) }

pub table Blank | text: Str {
  empty         | ""
  space         | " "
  no_break      | "\u{a0}"
  quoted        | "\"\""
}

pub type Margin = Int where 0 <= it <= 2

// Blank cells around a sheet. `margin` is the number of empty columns to the left of the table.
pub data Padding { rows_above: List<List<Blank>>, margin: Margin, style: Style }

pub fn Padding.sheet(self, plain: Str) -> Text {
  above = @rows_above.map(row => row.map(blank => "{blank.text}"))
  @style.sheet(above + plain.lines().map(line => cells_in(",".repeat(@margin) + line)))
}
