// Finds the rows that stray quotes have joined into one. A stray quote can't be told from a real
// note's by where it stands, and a row may have both. So this tries each quote both ways.
import csv

// What's between two separators or line breaks, with any quotes taken as plain text.
data Piece { text: Text, ends_line: Bool }

// One way to read the first cell of some pieces, and the pieces that it leaves.
data Cell { text: Text, ends_row: Bool, rest: [Piece] }

// What's left to read of a header and of the rows under it, and the columns that it still needs.
data Progress { header: [Piece], rows: List<[Piece]>, columns: List<Str> }

// `columns` has the headings of those that are read.
pub type Layout { header: List<Piece>, columns: List<Text>, pub readonly separator: csv.Separator }

pub fn Layout.new(headings: [Text], columns: [Text], separator: csv.Separator) -> Layout {
  Layout { header: pieces_of(headings, separator), columns, separator }
}

// Says whether what CSV took for one row can be read as a header or a valid row, with a valid row
// on a later line. `is_valid` says whether a column may have a cell.
pub fn Layout.hides_a_row(self, cells: [Text], is_valid: fn(Str, Str) -> Bool) -> Bool {
  if not cells.any(cell => cell.has('\n')) { return false }

  pieces = pieces_of(cells, @separator)
  for at in 1..pieces.size {
    if not starts_line(pieces, at) { continue }

    // Most real notes leave too little on one side for a row, which is quick to see.
    (above, below) = (pieces[..at], pieces[at..])
    if min(above.size, below.size) < @columns.size { continue }
    if not @can_read(@header, [below], is_valid) { continue }

    if @can_read(above, [], is_valid) { return true }
    for start in 0..at {
      if starts_line(above, start) and @can_read(@header, [above[start..], below], is_valid) {
        return true
      }
    }
  }

  false
}

fn starts_line(pieces: [Piece], at: Size) -> Bool {
  require at < pieces.size

  at == 0 or pieces[at - 1].ends_line
}

// Says whether `header` can be read as starting with a header that has all the columns, and each of
// `rows` as starting with a valid row under it. They're read side by side, a cell at a time, and
// ways that meet again go on as one, so the work doesn't double with each quote.
fn Layout.can_read(self, header: [Piece], rows: [[Piece]], is_valid: fn(Str, Str) -> Bool) -> Bool {
  var pending: List<Progress> = [Progress { header, rows, columns: @columns.map(name => name[..]) }]
  var seen = Set<List<Int>>()
  while pending.pop() is some(left) {
    for heading in first_cells(left.header, @separator) {
      name = heading.text.trim()
      is_read = left.columns.has(name)
      var ways: List<List<[Piece]>> = [[]]
      for row in left.rows {
        fitting = first_cells(row, @separator).filter(cell => {
          cell.ends_row == heading.ends_row and (not is_read or is_valid(name, cell.text))
        })

        ways = ways.flat_map(way => fitting.map(cell => way + [cell.rest]))
      }

      columns = left.columns.filter(column => column != name)
      for way in ways {
        if heading.ends_row {
          if columns.is_empty() { return true }
        } else if seen.add([heading.rest.size, columns.size] + way.map(row => row.size)) {
          pending.push(Progress { header: heading.rest, rows: way, columns })
        }
      }
    }
  }

  false
}

// Writes the cells as CSV again, to get their quotes back, and cuts that up.
fn pieces_of(cells: [Text], separator: csv.Separator) -> List<Piece> {
  var writer = csv.Writer.for_programs(separator), pieces = List<Piece>()
  writer.write_row(cells)
  for line in writer.take_text().lines() {
    parts = line.split(separator).list()
    for at, text in parts { pieces.push(Piece { text, ends_line: at == parts.size - 1 }) }
  }

  pieces
}

// Returns the first piece as plain text, and any quoted cell that starts there.
fn first_cells(pieces: [Piece], separator: csv.Separator) -> List<Cell> {
  [first, ..] = pieces else return []
  plain = Cell { text: first.text, ends_row: first.ends_line, rest: pieces[1..] }
  if quoted_cell(pieces, separator) is some(quoted) { [plain, quoted] } else { [plain] }
}

fn quoted_cell(pieces: [Piece], separator: csv.Separator) -> Cell? {
  if not (try pieces.first()).text.starts_with("\"") { return none }

  var written = "", is_open = false
  for at, piece in pieces {
    written += piece.text
    if piece.text.count("\"") % 2 == 1 { is_open = not is_open }
    if not is_open {
      [[text]] = (csv.rows(written, separator) catch _ { return none }) else return none
      return Cell { text, ends_row: piece.ends_line, rest: pieces[at + 1..] }
    }

    written.push(if piece.ends_line { '\n' } else { separator })
  }

  none
}
