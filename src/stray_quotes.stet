// Finds the rows that stray quotes have joined into one. Ditto marks are known by where they stand.
// Any other stray quote can't be told from a real note's like that, and a row may have both. So
// this tries each quote both ways.
import csv

// What's between two separators or line breaks, with any quotes taken as plain text.
data Piece { text: Text, ends_line: Bool }

// One way to read the first cell of some pieces, and the pieces that it leaves.
data Cell { text: Text, ends_row: Bool, rest: [Piece] }

// What's left of a header and of each row under it, once as many cells have been read from each,
// and the columns that the header still has to name.
data Unread { header: [Piece], rows: List<[Piece]>, columns: List<Str> }

// A valid cell for each column that's read, by its heading, in any order.
pub type Sample = [(Str, Str)]

// How one sheet's rows are read. `columns` has the headings of those that are read.
pub type Layout<Row: csv.Csv + Owned> {
  header: List<Piece>,
  columns: List<Text>,
  sample: Sample,
  separator: csv.Separator,
  options: csv.RecordOptions,
}

pub fn Layout.new(
  headings: [Text],
  columns: [Text],
  sample: Sample,
  separator: csv.Separator,
  options: csv.RecordOptions,
) -> Layout<Row> {
  Layout { header: pieces_of(headings, separator), columns, sample, separator, options }
}

// Says whether what CSV took for one row, or for the header, is really several.
pub fn Layout.hides_a_row(self, cells: [Text]) -> Bool {
  cells.any(cell => cell.has('\n')) and (has_ditto_marks(cells, @separator) or @joins_rows(cells))
}

// To CSV, two ditto marks make one cell of all that's between them. This says whether the quotes
// around a cell of several lines would each stand alone in a cell, were they plain text.
pub fn has_ditto_marks(cells: [Text], separator: csv.Separator) -> Bool {
  cells.any(cell => {
    if not cell.has('\n') { return false }

    parts = cell.split('\n').list().flat_map(line => line.split(separator).list())
    parts is [after_opening, .., before_closing]
      and after_opening.is_blank()
      and before_closing.is_blank()
  })
}

// Says whether the cells can be read as a header or a valid row, with a valid row on a later line.
fn Layout.joins_rows(self, cells: [Text]) -> Bool {
  pieces = pieces_of(cells, @separator)
  for at in 1..pieces.size {
    if not starts_line(pieces, at) { continue }

    // Most real notes leave too little on one side for a row, which is quick to see.
    (above, below) = (pieces[..at], pieces[at..])
    if min(above.size, below.size) < @columns.size { continue }
    if not @can_read(@header, [below]) { continue }

    if @can_read(above, []) { return true }
    for start in 0..at {
      if starts_line(above, start) and @can_read(@header, [above[start..], below]) { return true }
    }
  }

  false
}

fn starts_line(pieces: [Piece], at: Size) -> Bool {
  require at < pieces.size

  at == 0 or pieces[at - 1].ends_line
}

// Says whether `header` can be read as starting with a header that has all the columns, and each of
// `rows` as starting with a valid row under it. They're read side by side, a cell at a time, and
// ways that meet again go on as one, so the work doesn't double with each quote.
fn Layout.can_read(self, header: [Piece], rows: [[Piece]]) -> Bool {
  var pending: List<Unread> = [Unread { header, rows, columns: @columns.map(name => name[..]) }]
  var seen = Set<List<Int>>()
  while pending.pop() is some(unread) {
    for heading in first_cells(unread.header, @separator) {
      name = heading.text.trim()
      is_read = unread.columns.has(name)

      // A way is one choice of reading for each row's next cell, and has what's left of the rows.
      var ways: List<List<[Piece]>> = [[]]
      for row in unread.rows {
        rests = @rests_of(row, heading, is_read)
        ways = ways.flat_map(way => rests.map(rest => way + [rest]))
      }

      if ways.is_empty() { continue }  // Some row has no cell that fits the heading.

      columns = unread.columns.filter(column => column != name)
      for way in ways {
        if heading.ends_row {
          if columns.is_empty() { return true }
        } else if seen.add(sizes_left(heading.rest, way, columns)) {
          pending.push(Unread { header: heading.rest, rows: way, columns })
        }
      }
    }
  }

  false
}

// Returns what's left of the row after each reading of its first cell that fits the heading.
// `is_read` says that the heading is a column's, so that the cell has to be valid too.
fn Layout.rests_of(self, row: [Piece], heading: Cell, is_read: Bool) -> List<[Piece]> {
  from row

  first_cells(row, @separator).filter_map(cell => {
    fits = cell.ends_row == heading.ends_row
      and (not is_read or @is_valid_cell(heading.text.trim(), cell.text))
    if fits { cell.rest } else { none }
  })
}

// Two ways have met if these are equal. Pieces are only taken from the front, so the number that's
// left says which they are. Counting the columns is enough if the header has each one's name once,
// since two ways that passed over different columns have then both failed already.
fn sizes_left(header: [Piece], rows: [[Piece]], columns: [Str]) -> List<Int> {
  [header.size, columns.size] + rows.map(row => row.size)
}

// Says whether the sample row is still valid with this cell in the column.
fn Layout.is_valid_cell(self, column: Str, cell: Str) -> Bool {
  var writer = csv.Writer.for_programs(@separator)
  for (heading, _) in @sample { writer.write_cell(heading) }
  writer.end_row()
  for (heading, usual) in @sample {
    writer.write_cell(if heading == column { cell } else { usual })
  }

  _ = csv.decode<Row>(writer.take_text(), @separator, @options) catch _ { return false }
  true
}

// Writes the cells as CSV again, to get their quotes back, and cuts that up.
fn pieces_of(cells: [Text], separator: csv.Separator) -> List<Piece> {
  var writer = csv.Writer.for_programs(separator), pieces = List<Piece>()
  writer.write_row(cells)
  for line in writer.take_text().lines() {
    parts = line.split(separator).list()
    for at, text in parts { pieces.push(Piece { text, ends_line: at == parts.size - 1 }) }
  }

  pieces
}

// Returns the first piece as plain text, and any quoted cell that starts there.
fn first_cells(pieces: [Piece], separator: csv.Separator) -> List<Cell> {
  [first, ..] = pieces else return []
  plain = Cell { text: first.text, ends_row: first.ends_line, rest: pieces[1..] }
  if quoted_cell(pieces, separator) is some(quoted) { [plain, quoted] } else { [plain] }
}

fn quoted_cell(pieces: [Piece], separator: csv.Separator) -> Cell? {
  if not (try pieces.first()).text.starts_with("\"") { return none }

  var written = "", is_open = false
  for at, piece in pieces {
    written += piece.text
    if piece.text.count("\"") % 2 == 1 { is_open = not is_open }
    if not is_open {
      [[text]] = (csv.rows(written, separator) catch _ { return none }) else return none
      return Cell { text, ends_row: piece.ends_line, rest: pieces[at + 1..] }
    }

    written.push(if piece.ends_line { '\n' } else { separator })
  }

  none
}
