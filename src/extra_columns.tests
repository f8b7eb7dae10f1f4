// Adds a column of notes to each sheet, as staff might. It must never change what's read.
import sponsor_invoice { SheetError }
import ./layouts { Few, NotesColumn, Separator, audience_header, read_without_notes }

type Lines = List<Few> where it.size <= 3

// A `quoted` note is valid CSV, and has that many separators in each of its lines. The other quotes
// are strays.
type Note = plain | quoted(Lines) | ditto | unclosed | inches

fn Note.cell(self) -> Text {
  match self {
    :plain => "replay"
    :quoted(lines) => "\"{lines.map(count => "SP,".repeat(count) + "RJ").join("\n")}\""
    :ditto => "\""
    :unclosed => "\"replay"
    :inches => "55\""
  }
}

test "notes never change what's read, and only a stray quote gets them refused" (
  column: NotesColumn,
  notes: [Note; 5],
) {
  broadcasts = column.read_with(notes.map(note => column.style.note(note.cell()))) catch _ {
    expect notes.any(note => note is :ditto | :unclosed | :inches)
    return
  }

  expect broadcasts == read_without_notes()
}

test "no two stray quotes hide a row, wherever they are" (column: NotesColumn) {
  for first in 0..5 {
    for second in first + 1..5 {
      var cells = List<Text>.filled(5, "replay")
      (cells[first], cells[second]) = ("\"", "\"")
      expect column.read_with(cells) fails _
    }
  }
}

test "a note can have any number of lines and separators" (column: NotesColumn, notes: [Lines; 5]) {
  cells = notes.map(lines => column.style.note(Note.quoted(lines).cell()))
  expect column.read_with(cells) == read_without_notes()
}

test "punctuation in the notes is never taken for the sheet's separator" (
  column: NotesColumn,
  mark: Separator,
  counts: [Few; 5],
) {
  if mark == column.style.separator { return }

  cells = counts.map(count => "SP{mark.text()} RJ{mark.text()} ".repeat(count) + "MG")
  expect column.read_with(cells) == read_without_notes()
}

test "a refusal names the line that its row starts on, whatever the extra columns hold" (
  headings: List<Lines>,
  note: Lines,
) {
  header = headings.map(lines => ",{Note.quoted(lines).cell()}").join("")
  row = "TV,0,5" + ",{Note.quoted(note).cell()}".repeat(headings.size) + "\n"
  before = "{audience_header}{header}\n{row}"
  line = before.count("\n") + 1
  expect sponsor_invoice.read_audience(before + row) fails SheetError.repeated_minute(line, "TV", 0)
}

test "a heading's first line is never taken for a row" (column: NotesColumn, numbers: Few) {
  first_line = column.style.note("1,".repeat(numbers) + "1")
  expect column.read_with(["\"{first_line}\nnotes\"", "", "", "", ""]) == read_without_notes()
}
