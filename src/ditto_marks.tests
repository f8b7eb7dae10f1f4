// Draws a sheet whose rows hold anything at all, and puts two ditto marks in it.
import csv
import sponsor_invoice { SheetError }
import ./layouts { Few, NotesColumn, appearance_header, audience_header, cells_in, read_both }

// What became of a row, and in which of its cells.
type Damage = intact | typo(Few) | emptied(Few) | dropped(Few) | blank | only_the_note

fn damaged(line: Str, damage: Damage) -> List<Text> {
  var row = cells_in(line)
  width = row.size
  match damage {
    :intact => {}
    :typo(at) => row[at % width] += "x"
    :emptied(at) => row[at % width] = ""
    :dropped(at) => _ = row.remove(at % width)
    :blank => row = List<Text>.filled(width, "")
    :only_the_note => row = []
  }

  row
}

// Reads a sheet whose rows have these notes and this damage. Returns the line that its refusal
// names for its quotes, or none if it's accepted.
fn refused_line(column: NotesColumn, heading: Str, rows: [(Str, Damage)]) -> Int? {
  var written: List<List<Text>> = [column.added_to(column.header(), heading)]
  for minute, (note, damage) in rows {
    line = if column.is_in_audience { "TV,{minute},5" } else { "TV,Sol,shirt,0,5,2,center,0" }
    written.push(column.added_to(damaged(line, damage), note))
  }

  sheet = column.style.sheet(written)
  _ = {
    if column.is_in_audience {
      read_both(sheet, appearance_header)
    } else {
      read_both("{audience_header}\nTV,0,5", sheet)
    }
  } catch e {
    match e {
      SheetError(:hidden_row(line)) => return line
      // Marks in different columns leave a row of the wrong length, which isn't CSV at all.
      csv.ParseError { kind: :wrong_cell_count, line } => return line
      else => fail e
    }
  }

  none
}

test "two ditto marks get a sheet refused at the first, whatever their rows hold" (
  column: NotesColumn,
  rows_above: Few,
  first: Damage,
  between: List<Damage>,
  second: Damage,
) {
  var rows = List<(Str, Damage)>.filled(rows_above, ("", :intact))
  rows.push((`"`, first))
  for damage in between { rows.push(("", damage)) }
  rows.push((`"`, second))
  expect refused_line(column, "notes", rows) == rows_above + 2
}

test "a ditto mark in the header hides no row either" (column: NotesColumn, damage: Damage) {
  expect refused_line(column, `"`, [(`"`, damage), ("", :intact)]) == 1
}

test "ditto marks count in rows that are otherwise blank, and with spaces beside them" (
  column: NotesColumn,
) {
  for damage in [Damage.blank, Damage.emptied(0)] {
    expect refused_line(column, "notes", [(`" `, damage), (` "`, damage)]) == 2
  }
}

test "quotes aren't ditto marks if they're on one line, or if either has text beside it" (
  column: NotesColumn,
) {
  for note in ["", ",", "a\n", "\na", ",\n,a", "a,\n,", "\"\"\n\"\""] {
    cell = column.style.note("\"{note}\"")
    expect refused_line(column, "notes", [(cell, :intact)]) == none
  }
}
