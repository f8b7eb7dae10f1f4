// Finds the rows of any sheet, however a spreadsheet laid it out: with any separator, blank rows or
// extra columns.
import csv
import ./sheet_errors { SheetError }
import ./stray_quotes { Layout, Sample, has_ditto_marks }

// Passes on each row that isn't blank, with its line number. `sample` is for the check of stray
// quotes.
pub fn each_row<Row: csv.Csv + Owned, E>(
  written: Str,
  sample: Sample,
  handle: fn(Int, Row) fails E,
) {
  emptied = without_leading_blank_rows(written)
  sheet = if emptied is some(text) { text[..] } else { written }
  columns = csv.column_names<Row>()
  separator = find_separator(sheet, columns)
  var header = csv.reader(sheet, separator)
  _ = header.next()

  // Ditto marks can take a column's heading into their cell, so they're refused before it's missed.
  if has_ditto_marks(header.row, separator) { fail SheetError.hidden_row(header.line) }

  mended = without_repeated_extra_headings(sheet, separator, columns)
  var reader = csv.named_reader(if mended is some(text) { text[..] } else { sheet }, separator)
  for column in columns {
    if not has_column(reader.names, column) { fail SheetError.missing_column(column) }
  }

  options = record_options(separator)
  layout = Layout<Row>.new(header.row, columns, sample, separator, options)
  if layout.hides_a_row(header.row) { fail SheetError.hidden_row(header.line) }

  while reader.next() {
    if layout.hides_a_row(reader.row) { fail SheetError.hidden_row(reader.line) }
    if not is_blank_row(reader.row) { handle(reader.line, reader.decode<Row>(options)) }
  }
}

const separators: List<csv.Separator> = [',', ';', '\t', '|']

// The reader would take a row of blank cells for the header, so this makes each an empty line,
// which it skips and still counts. It returns none if there's no such row.
fn without_leading_blank_rows(sheet: Str) -> Text? {
  var empty_lines = "", rest = sheet
  while not rest.is_empty() {
    (line, after) = rest.cut('\n')
    if not is_blank_line(line.trim_suffix("\r")) { break }
    empty_lines += "\n"
    rest = after else ""
  }

  if empty_lines.is_empty() { none } else { empty_lines + rest }
}

fn is_blank_line(line: Str) -> Bool {
  separators.any(separator => {
    rows = csv.rows(line, separator) catch _ { return false }
    rows.all(row => is_blank_row(row))
  })
}

fn is_blank_row(cells: [Text]) -> Bool { cells.all(cell => cell.is_blank()) }

// Returns the separator that finds most of the columns in the header, or else the ditto marks that
// hide them. Punctuation in an extra column can mislead csv's guess, so that only settles a tie.
fn find_separator(sheet: Str, columns: [Text]) -> csv.Separator {
  candidates = [csv.guess_separator(sheet)] + separators
  candidates.max_by(separator => {
    var header = csv.reader(sheet, separator)

    // With the wrong separator, quotes are out of place.
    _ = header.next() catch _ { return (0, false) }
    found = columns.count(column => has_column(header.row, column))
    (found, has_ditto_marks(header.row, separator))
  }) else never
}

fn has_column(headings: [Text], column: Str) -> Bool { headings.any(name => name.trim() == column) }

// A Brazilian spreadsheet separates cells with semicolons, and then writes decimals with a comma.
fn record_options(separator: csv.Separator) -> csv.RecordOptions {
  csv.RecordOptions {
    trim_cells: true,
    decimal_mark: if separator == ';' { :comma } else { :point },
  }
}

// The reader refuses any repeated heading but an empty one. That only matters for a column that's
// read, so this puts a number before each of the others. It returns none if nothing is repeated.
fn without_repeated_extra_headings(sheet: Str, separator: csv.Separator, columns: [Text]) -> Text? {
  var header = csv.reader(sheet, separator), changes = List<csv.Change>()
  if not header.next() or Set.of(header.row).size == header.row.size { return none }
  for at, name in header.row {
    if not columns.has(name.trim()) { changes.push(:set(header.row_number, at, "{at} {name}")) }
  }

  csv.with_changes(sheet, csv.Writer.for_programs(separator), changes) catch csv.MissingRow(_) {
    panic("the header row was just read")
  }
}
