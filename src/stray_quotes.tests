// All the library's tests of quotes, in four groups: ditto marks, other stray quotes, real notes,
// and the strays that aren't caught.
import random
import sponsor_invoice { Appearance, Broadcast, Contract, SheetError, read_audience }
import ./layouts {
  Few, NotesColumn, Padding, Style, appearance_header, audience_header, cells_in, insert_cell,
  read_both, read_without_notes, season_header,
}
import ./samples { shirt }

fn appearances_in(sheet: Str) -> List<Appearance> {
  read_both("{audience_header}\nTV,0,5", sheet)[0].appearances
}

// Ditto marks get a sheet refused, whatever their rows hold.

// What became of a row, and in which of its cells.
type Damage = intact | typo(Few) | emptied(Few) | dropped(Few) | blank | only_the_note

fn damaged(line: Str, damage: Damage) -> List<Text> {
  var row = cells_in(line)
  width = row.size
  match damage {
    :intact => {}
    :typo(at) => row[at % width] += "x"
    :emptied(at) => row[at % width] = ""
    :dropped(at) => _ = row.remove(at % width)
    :blank => row = List<Text>.filled(width, "")
    :only_the_note => row = []
  }

  row
}

// Reads a sheet whose rows have these notes and this damage. Returns the line that its refusal
// names for its quotes, or none if it's accepted.
fn refused_line(column: NotesColumn, heading: Str, rows: [(Str, Damage)]) -> Int? {
  var written: List<List<Text>> = [column.added_to(column.header(), heading)]
  for minute, (note, damage) in rows {
    line = if column.is_in_audience { "TV,{minute},5" } else { "TV,Sol,shirt,0,5,2,center,0" }
    written.push(column.added_to(damaged(line, damage), note))
  }

  sheet = column.style.sheet(written)
  _ = {
    if column.is_in_audience {
      read_both(sheet, appearance_header)
    } else {
      read_both("{audience_header}\nTV,0,5", sheet)
    }
  } catch e {
    match e {
      SheetError(:hidden_row(line)) => return line
      // Marks in different columns leave a row of the wrong length, which isn't CSV at all.
      csv.ParseError { kind: :wrong_cell_count, line } => return line
      else => fail e
    }
  }

  none
}

test "two ditto marks get a sheet refused at the first, whatever their rows hold" (
  column: NotesColumn,
  rows_above: Few,
  first: Damage,
  between: List<Damage>,
  second: Damage,
) {
  var rows = List<(Str, Damage)>.filled(rows_above, ("", :intact))
  rows.push((`"`, first))
  for damage in between { rows.push(("", damage)) }
  rows.push((`"`, second))
  expect refused_line(column, "notes", rows) == rows_above + 2
}

test "a ditto mark in the header hides no row either" (column: NotesColumn, damage: Damage) {
  expect refused_line(column, `"`, [(`"`, damage), ("", :intact)]) == 1
}

test "ditto marks count in rows that are otherwise blank, and with spaces beside them" (
  column: NotesColumn,
) {
  for damage in [Damage.blank, Damage.emptied(0)] {
    expect refused_line(column, "notes", [(`" `, damage), (` "`, damage)]) == 2
  }
}

test "quotes aren't ditto marks if they're on one line, or if either has text beside it" (
  column: NotesColumn,
) {
  for note in ["", ",", "a\n", "\na", ",\n,a", "a,\n,", "\"\"\n\"\""] {
    cell = column.style.note("\"{note}\"")
    expect refused_line(column, "notes", [(cell, :intact)]) == none
  }
}

test "two ditto marks in a notes column don't hide a row" {
  sheet = "{appearance_header},notes\n"
    + "TV,Sol,shirt,0,5,2,center,0,replay\n"
    + "TV,Sol,shirt,10,15,2,center,0,\"\n"
    + "TV,Sol,shirt,20,25,2,center,0,\"\n"
  expect ("{appearances_in(sheet).size} rows" catch e { "{e}" })
    == "line 3: a quote opens here, and takes a later row into its cell"
}

test "two ditto marks for the sponsor aren't taken for another sponsor's name" {
  rows = "TV,\",shirt,0,5,2,center,0\nTV,\",shirt,10,15,2,center,0\n"
  expect appearances_in("{appearance_header}\n{rows}") fails SheetError.hidden_row(2)
}

test "two ditto marks don't hide a match" {
  sheet = "{season_header}\nRodada 1,win,tv.csv,logs/1.csv\nSão Paulo,draw,tv.csv,logs/2.csv\n"
    + "Rodada 3,win,\",logs/3.csv\nRodada 4,win,\",logs/4.csv\n"
  expect Kind.season.contents(sheet) fails SheetError.hidden_row(4)
}

test "ditto marks above the header aren't taken for a blank row" (padding: Padding) {
  sheet = padding.sheet("\"\n\"\n{audience_header}\nTV,0,10")
  expect read_audience(sheet) fails SheetError.hidden_row(padding.rows_above.size + 1)
}

// Other stray quotes never join one valid row to another, or to the header.

type Lines = List<Few> where it.size <= 3

// A `quoted` note is valid CSV, and has that many separators in each of its lines. The other quotes
// are strays.
type Note = plain | quoted(Lines) | ditto | unclosed | inches

fn Note.cell(self) -> Text {
  match self {
    :plain => "replay"
    :quoted(lines) => "\"{lines.map(count => "SP,".repeat(count) + "RJ").join("\n")}\""
    :ditto => "\""
    :unclosed => "\"replay"
    :inches => "55\""
  }
}

test "notes never change what's read, and only a stray quote gets them refused" (
  column: NotesColumn,
  notes: [Note; 5],
) {
  broadcasts = column.read_with(notes.map(note => column.style.note(note.cell()))) catch _ {
    expect notes.any(note => note is :ditto | :unclosed | :inches)
    return
  }

  expect broadcasts == read_without_notes()
}

test "no two stray quotes hide a row, wherever they are" (column: NotesColumn) {
  for first in 0..5 {
    for second in first + 1..5 {
      var cells = List<Text>.filled(5, "replay")
      (cells[first], cells[second]) = ("\"", "\"")
      expect column.read_with(cells) fails _
    }
  }
}

table Kind    | header: Str {
  audience    | audience_header
  appearances | appearance_header
  season      | season_header
}

// Line 0 is the header.
fn Kind.line(self, number: Int) -> Text {
  if number == 0 { return @header }
  match self {
    :audience => "Feed {number},0,5"
    :appearances => "TV,Sol,shirt,{number},9,2,center,0"
    :season => "Round {number},win,tv.csv,{number}.csv"
  }
}

// Returns all that's read from the sheet.
fn Kind.contents(self, sheet: Str) -> Text {
  match self {
    :audience => "{read_audience(sheet)}"
    :appearances => {
      audiences = read_audience("{audience_header}\nTV,0,5")
      "{sponsor_invoice.read_appearances(sheet, "Sol", audiences)}"
    }
    :season => "{sponsor_invoice.read_season(sheet, Contract { sponsor: "Sol" })}"
  }
}

type Rows = Int where 1 <= it <= 5
type Positions = List<Few> where 1 <= it.size <= 8

// A sheet of valid rows. An extra column is put in at each position, or at the end if the row is
// shorter.
data Annotated { kind: Kind, rows: Rows, extras: Positions, style: Style }

// `notes` has the extra cells of the header, and then those of each row.
fn Annotated.sheet(self, notes: [Text]) -> Text {
  @style.sheet(List.filled_by(@rows + 1, number => {
    var cells = cells_in(@kind.line(number))
    for at, position in @extras.sorted() {
      insert_cell(edit cells, position + at, @style.note(notes[number * @extras.size + at]))
    }

    cells
  }))
}

fn Annotated.note_count(self) -> Int { (@rows + 1) * @extras.size }

fn Annotated.contents_without_notes(self) -> Text {
  @kind.contents(List.filled_by(@rows + 1, number => @kind.line(number)).join("\n"))
}

// The sheet is still CSV if one of these is between two stray quotes.
const simple_notes: List<Text> = ["", "replay", `""`, `""""`, `","`]

const real_notes: List<Text> =
  simple_notes + [`"a, b"`, `"55"" screen"`, "\"wide,\nthen close\"", "\"a\n\nb,c,d,e\nf\""]

const opening_strays: List<Text> = [`"wide`, `"`]
const closing_strays: List<Text> = [`55"`, `"`]

// Most stray quotes leave a sheet invalid as CSV. To get past that often, these open and close in
// turn.
fn notes_with_strays(count: Int, edit rng: random.Rng) -> List<Text> {
  var notes = List<Text>(), is_open = false
  rarity = 2 + rng.below(4)
  for _ in 0..count {
    is_stray = rng.below(rarity) == 0
    choices = if is_stray {
      if is_open { closing_strays } else { opening_strays }
    } else {
      if is_open { simple_notes } else { real_notes }
    }

    notes.push(choices[rng.below(choices.size)])
    if is_stray { is_open = not is_open }
  }

  notes
}

test "a sheet of valid rows is refused or loses none, whatever stray quotes it has" (
  drawn: Annotated,
  seed: u32,
) {
  var rng = random.new(seed)
  whole = drawn.contents_without_notes()
  for _ in 0..100 {
    sheet = drawn.sheet(notes_with_strays(drawn.note_count(), edit rng))
    contents = drawn.kind.contents(sheet) catch _ { continue }
    rows = csv.rows(sheet, drawn.style.separator.mark)
    expect rows.size == drawn.rows + 1

    // If every line has a pair of strays, the header too, they're quoted cells like any others.
    if rows[0].size == drawn.kind.header.split(',').count() + drawn.extras.size {
      expect contents == whole
    }
  }
}

test "stray quotes on one line don't help others to hide a row" {
  sheet = "broadcast,minute,viewers,a,b,c\nTV,0,5,\"wide,55\",\"replay\nTV,1,6,,55\",\n"
  expect read_audience(sheet) fails SheetError.hidden_row(2)
}

test "stray quotes don't join a header to the only row, in any two columns" {
  expect read_audience(
    "broadcast,minute,viewers,\"a,b\nTV,0,5,,55\"\n"
  ) fails SheetError.hidden_row(1)
}

test "stray quotes can't join two valid rows through a malformed one" {
  sheet = "broadcast,minute,viewers,a,b,c\nTV,0,5,\"wide,,\nTV,x,6,,55\",\"replay\nTV,2,7,,55\",\n"
  expect read_audience(sheet) fails SheetError.hidden_row(2)
}

// A real note is read, however many lines and separators it has.

test "a note can have any number of lines and separators" (column: NotesColumn, notes: [Lines; 5]) {
  cells = notes.map(lines => column.style.note(Note.quoted(lines).cell()))
  expect column.read_with(cells) == read_without_notes()
}

test "a refusal names the line that its row starts on, whatever the extra columns hold" (
  headings: List<Lines>,
  note: Lines,
) {
  header = headings.map(lines => ",{Note.quoted(lines).cell()}").join("")
  row = "TV,0,5" + ",{Note.quoted(note).cell()}".repeat(headings.size) + "\n"
  before = "{audience_header}{header}\n{row}"
  line = before.count("\n") + 1
  expect read_audience(before + row) fails SheetError.repeated_minute(line, "TV", 0)
}

test "a heading's first line is never taken for a row" (column: NotesColumn, numbers: Few) {
  first_line = column.style.note("1,".repeat(numbers) + "1")
  expect column.read_with(["\"{first_line}\nnotes\"", "", "", "", ""]) == read_without_notes()
}

test "a sheet with real notes in any number of columns is read whole" (
  drawn: Annotated,
  seed: u32,
) {
  var rng = random.new(seed)
  notes = List.filled_by(drawn.note_count(), _ => real_notes[rng.below(real_notes.size)])
  expect drawn.kind.contents(drawn.sheet(notes)) == drawn.contents_without_notes()
}

test "a line break at either end of a name isn't taken for a hidden row" {
  name = each("\"TV\n\"", "\"\nTV\"")
  expect appearances_in("{appearance_header}\n{name},Sol,shirt,5,9,2,center,0") == [shirt(5, 9)]
}

test "a heading isn't taken for a hidden row unless the header is whole without it" {
  sheet = "note;broadcast;source;\" ;1;1\na\";minute;viewers\n;TV;;;0;5\n"
  expect read_audience(sheet) == [Broadcast { name: "TV", audience: [5], appearances: [] }]
}

test "two rows only count as joined if they fit the header in the same way" {
  sheet = "broadcast,minute,viewers,\"notes, if any\"\nTV,0,5,\"peaks\nSP,1,2,high,low\"\n"
  expect read_audience(sheet) == [Broadcast { name: "TV", audience: [5], appearances: [] }]
}

test "a row with hundreds of real notes is read" {
  header = "broadcast,minute,viewers" + ",\"a,b\"".repeat(200)
  row = "TV,0,5" + ",\"a,b\nc\"".repeat(200)
  expect read_audience("{header}\n{row}")
    == [Broadcast { name: "TV", audience: [5], appearances: [] }]
}

// These strays can't be told from real quotes, so they aren't caught.

test "stray quotes that join a valid row only to a malformed one are taken for a note" {
  hidden = each("TV,x,6,55\"", "TV,1,55\"", "TV,1,6,,55\"")
  expect read_audience("broadcast,minute,viewers,notes\nTV,0,5,\"wide\n{hidden}\n")
    == [Broadcast { name: "TV", audience: [5], appearances: [] }]
}

test "quotes that open and close on every line are taken for quoted cells" {
  sheet = ",broadcast,\",a,\",minute,viewers\n\"wide,TV,\",\",55\",,0,5\n"
  expect read_audience(sheet) == [Broadcast { name: ",55", audience: [5], appearances: [] }]
}
