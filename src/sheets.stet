// Reads the CSV sheets that staff supply: the audience figures, the appearances and a season's
// matches.
import csv
import unicode
import ./broadcasts { Broadcast }
import ./contracts { Contract, MatchResult }
import ./names
import ./rate_card { Count, Look, Name, Percent, Position }
import ./stray_quotes
import ./timecode { Timecode }
import ./tracks { Appearance }

data AudienceRow { broadcast: Name, minute: Count, viewers: Count }

AudienceRow is csv.Csv

const audience_sample: List<Text> = ["TV", "0", "1"]

data AppearanceRow {
  broadcast: Name,
  sponsor: Name,
  placement: Name,
  start: Timecode,
  end: Timecode,
  screen_percent: Percent,
  position: Position,
  competing_logos: Count,
}

AppearanceRow is csv.Csv

const appearance_sample: List<Text> = ["TV", "Sol", "shirt", "0", "1", "1", "center", "0"]

// `audience` and `appearances` are the paths of the match's sheets, from the season sheet's folder.
pub data SeasonRow { name: Name, match_result: MatchResult, audience: Name, appearances: Name }

SeasonRow is csv.Csv { name as "match", match_result as "result" }

const season_sample: List<Text> = ["Round 1", "win", "audience.csv", "appearances.csv"]

pub type SheetError =
  | missing_column(name: Text)
  | repeated_minute(line: Int, broadcast: Text, minute: Int)
  | missing_minute(broadcast: Text, minute: Int)
  | has_appearances(broadcast: Text)
  | unknown_broadcast(line: Int, broadcast: Text)
  | ends_too_soon(line: Int)
  | no_screen_share(line: Int)
  | hidden_row(line: Int)
  | near_miss(line: Int, in_sheet: Text, in_contract: Text)
  | unnamed_sponsor(line: Int, in_sheet: Text)
  | repeated_match(line: Int, name: Text)
  | too_many_matches(line: Int, matches: Int)
  | repeated_appearances(line: Int, path: Text)

pub SheetError is Shown {
  fn text(self) -> Text {
    match self {
      :missing_column(name) => "the header row has no column named {name}"
      :repeated_minute(line, broadcast, minute) =>
        "line {line}: {broadcast} already has an audience for minute {minute}"
      :missing_minute(broadcast, minute) => "{broadcast} has no audience for minute {minute}"
      :has_appearances(broadcast) =>
        "{broadcast} already has appearances: start each sponsor from the audience as it was read"
      :unknown_broadcast(line, broadcast) => "line {line}: {broadcast} has no audience figures"
      :ends_too_soon(line) => "line {line}: the end has to be after the start"
      :no_screen_share(line) =>
        "line {line}: the logo takes none of the screen: remove the row, or write at least 0.01"
      :hidden_row(line) => "line {line}: a quote opens here, and takes a later row into its cell"
      :near_miss(line, in_sheet, in_contract) =>
        "line {line}: the sponsor {names.spelled_out(in_sheet)} nearly matches the contract's "
          + names.spelled_out(in_contract)
      :unnamed_sponsor(line, in_sheet) =>
        "line {line}: the sponsor {names.spelled_out(in_sheet)} has no letter or digit: "
          + "write the name in full"
      :repeated_match(line, name) => "line {line}: the match {name} is already listed"
      :too_many_matches(line, matches) =>
        "line {line}: the contract's season has only {matches.with_noun("match", "matches")}"
      :repeated_appearances(line, path) =>
        "line {line}: {path} is already an earlier match's appearances"
    }
  }
}

// One broadcast's figures so far, which may come in any order.
data Figures { name: Text, viewers_by_minute: Map<Int, Count> = Map() }

// Returns the broadcasts that the sheet names, with no appearances yet.
pub fn read_audience(sheet: Str) -> List<Broadcast> {
  var by_name = Map<Text, Figures>()
  each_row<AudienceRow, SheetError>(sheet, audience_sample, (line, row) => {
    edit figures =
      by_name.get_or_insert(unicode.name_key(row.broadcast), Figures { name: row.broadcast })
    if figures.viewers_by_minute.has(row.minute) {
      fail SheetError.repeated_minute(line, row.broadcast, row.minute)
    }

    figures.viewers_by_minute[row.minute] = row.viewers
  })

  by_name.map((_, figures) => figures.broadcast())
}

// A missing minute is refused, since taking it for no viewers would silently lower the fee.
fn Figures.broadcast(self) -> Broadcast {
  audience = List.filled_by(@viewers_by_minute.size, minute => {
    @viewers_by_minute.get(minute) else fail SheetError.missing_minute(@name, minute)
  })

  Broadcast { name: @name, audience, appearances: [] }
}

// `other_sponsors` has the names in the rows that were left out. Show them to the user, since this
// sponsor's name with a wrong letter would be among them.
pub data SponsorLog { broadcasts: List<Broadcast>, other_sponsors: List<Text> }

// Adds the sponsor's rows to the broadcasts that `read_audience` returned.
pub fn read_appearances(sheet: Str, sponsor: Str, take broadcasts: List<Broadcast>) -> SponsorLog {
  // A record doesn't say whose it is, so one that's already there could be another sponsor's.
  for broadcast in broadcasts {
    if not broadcast.appearances.is_empty() { fail SheetError.has_appearances(broadcast.name) }
  }

  var other_sponsors = Set<Text>()
  sponsor_key = unicode.name_key(sponsor)
  sponsor_letters = names.letters_and_digits(sponsor)
  broadcast_keys = broadcasts.map(broadcast => unicode.name_key(broadcast.name))
  each_row<AppearanceRow, SheetError>(sheet, appearance_sample, (line, row) => {
    if add_row(edit broadcasts, broadcast_keys, sponsor_key, line, row) { return }

    is_new = other_sponsors.add(row.sponsor)
    if not is_new { return }

    // A ditto mark or a near miss may stand for the sponsor, so neither can be left out.
    letters = names.letters_and_digits(row.sponsor)
    if letters.is_empty() { fail SheetError.unnamed_sponsor(line, row.sponsor) }
    if letters == sponsor_letters { fail SheetError.near_miss(line, row.sponsor, sponsor) }
  })

  SponsorLog { broadcasts, other_sponsors: other_sponsors.keys() }
}

spec fn is_record_of(appearance: Appearance, row: AppearanceRow) -> Bool {
  appearance.placement == row.placement
    and appearance.start == row.start.seconds
    and appearance.end == row.end.seconds
    and appearance.look.screen_percent == row.screen_percent
    and appearance.look.position == row.position
    and appearance.look.competing_logos == row.competing_logos
}

// Says that `after` is `before` with the row's record added at the end.
spec fn has_gained(before: Broadcast, after: Broadcast, row: AppearanceRow) -> Bool {
  count = before.appearances.size
  after.name == before.name
    and after.audience == before.audience
    and after.appearances.size == count + 1
    and after.appearances[..count] == before.appearances
    and is_record_of(after.appearances[count], row)
}

// Adds the row to its broadcast, or returns false if it's another sponsor's. The keys are from
// `unicode.name_key`.
fn add_row(
  edit broadcasts: List<Broadcast>,
  broadcast_keys: [Text],
  sponsor_key: Str,
  line: Int,
  row: AppearanceRow,
) -> Bool {
  require broadcast_keys.size == broadcasts.size
  spec is_sponsors = unicode.name_key(row.sponsor) == sponsor_key
  spec home = broadcast_keys.find(unicode.name_key(row.broadcast))
  spec cannot_be_added = home is none or row.screen_percent == 0

  claim fails == (row.end.seconds <= row.start.seconds or (is_sponsors and cannot_be_added))
  claim if succeeds { result == is_sponsors }
  claim broadcasts.size == (old broadcasts).size
  claim every at, before in old broadcasts {
    if succeeds and is_sponsors and home == at {
      has_gained(before, broadcasts[at], row)
    } else {
      broadcasts[at] == before
    }
  }

  (start, end) = (row.start.seconds, row.end.seconds)
  if end <= start { fail SheetError.ends_too_soon(line) }
  if unicode.name_key(row.sponsor) != sponsor_key { return false }

  at = broadcast_keys.find(unicode.name_key(row.broadcast))
    else fail SheetError.unknown_broadcast(line, row.broadcast)
  if row.screen_percent == 0 { fail SheetError.no_screen_share(line) }

  look = Look {
    screen_percent: row.screen_percent,
    position: row.position,
    competing_logos: row.competing_logos,
  }

  broadcasts[at].appearances.push(Appearance { placement: row.placement, start, end, look })
  true
}

// Returns the matches so far, in the order played.
pub fn read_season(sheet: Str, contract: Contract) -> List<SeasonRow> {
  var rows = List<SeasonRow>(), name_keys = Set<Text>(), path_keys = Set<Text>()
  each_row<SeasonRow, SheetError>(sheet, season_sample, (line, row) => {
    if not name_keys.add(unicode.name_key(row.name)) {
      fail SheetError.repeated_match(line, row.name)
    }

    if contract.season is some(terms) and rows.size == terms.matches {
      fail SheetError.too_many_matches(line, terms.matches)
    }

    if not path_keys.add(path_key(row.appearances)) {
      fail SheetError.repeated_appearances(line, row.appearances)
    }

    rows.push(row)
  })

  rows
}

// Drops each ./ and doubled slash. A .. stays, since after a link it can lead to another file.
fn path_key(path: Str) -> Text {
  root = if path.starts_with("/") { "/" } else { "" }
  root + path.split('/').filter(part => part != "" and part != ".").join("/")
}

// Passes on each row that isn't blank, with its line number. `sample` is any valid row, in the
// order of Row's fields, in which to try a cell by itself.
fn each_row<Row: csv.Csv + Owned, E>(written: Str, sample: [Text], handle: fn(Int, Row) fails E) {
  emptied = without_leading_blank_rows(written)
  sheet = if emptied is some(text) { text[..] } else { written }
  columns = csv.column_names<Row>()
  separator = find_separator(sheet, columns)
  var header = csv.reader(sheet, separator)
  _ = header.next()
  if has_ditto_marks(header.row, separator) { fail SheetError.hidden_row(header.line) }

  mended = without_repeated_extra_headings(sheet, separator, columns)
  var reader = csv.named_reader(if mended is some(text) { text[..] } else { sheet }, separator)
  for column in columns {
    if not has_column(reader.names, column) { fail SheetError.missing_column(column) }
  }

  layout = stray_quotes.Layout.new(header.row, columns, separator)
  if hides_a_row<Row>(header.row, layout, sample) { fail SheetError.hidden_row(header.line) }

  while reader.next() {
    if has_ditto_marks(reader.row, separator) { fail SheetError.hidden_row(reader.line) }
    if is_blank_row(reader.row) { continue }
    if hides_a_row<Row>(reader.row, layout, sample) { fail SheetError.hidden_row(reader.line) }

    handle(reader.line, reader.decode<Row>(record_options(separator)))
  }
}

const separators: List<csv.Separator> = [',', ';', '\t', '|']

// The reader would take a row of blank cells for the header, so this makes each an empty line,
// which it skips and still counts. It returns none if there's no such row.
fn without_leading_blank_rows(sheet: Str) -> Text? {
  var empty_lines = "", rest = sheet
  while not rest.is_empty() {
    (line, after) = rest.cut('\n')
    if not is_blank_line(line.trim_suffix("\r")) { break }
    empty_lines += "\n"
    rest = after else ""
  }

  if empty_lines.is_empty() { none } else { empty_lines + rest }
}

fn is_blank_line(line: Str) -> Bool {
  separators.any(separator => {
    rows = csv.rows(line, separator) catch _ { return false }
    rows.all(row => is_blank_row(row))
  })
}

fn is_blank_row(cells: [Text]) -> Bool { cells.all(cell => cell.is_blank()) }

// Returns the separator that finds most of the columns in the header, or else the ditto marks that
// hide them. Punctuation in an extra column can mislead csv's guess, so that only settles a tie.
fn find_separator(sheet: Str, columns: [Text]) -> csv.Separator {
  candidates = [csv.guess_separator(sheet)] + separators
  candidates.max_by(separator => {
    var header = csv.reader(sheet, separator)

    // With the wrong separator, quotes are out of place.
    _ = header.next() catch _ { return (0, false) }
    found = columns.count(column => has_column(header.row, column))
    (found, has_ditto_marks(header.row, separator))
  }) else never
}

fn has_column(headings: [Text], column: Str) -> Bool { headings.any(name => name.trim() == column) }

// A Brazilian spreadsheet separates cells with semicolons, and then writes decimals with a comma.
fn record_options(separator: csv.Separator) -> csv.RecordOptions {
  csv.RecordOptions {
    trim_cells: true,
    decimal_mark: if separator == ';' { :comma } else { :point },
  }
}

// To CSV, two ditto marks make one cell of all that's between them. This says whether the quotes
// around a cell of several lines would each stand alone in a cell, were they plain text.
fn has_ditto_marks(cells: [Text], separator: csv.Separator) -> Bool {
  cells.any(cell => {
    if not cell.has('\n') { return false }

    parts = cell.split('\n').list().flat_map(line => line.split(separator).list())
    parts is [after_opening, .., before_closing]
      and after_opening.is_blank()
      and before_closing.is_blank()
  })
}

fn hides_a_row<Row: csv.Csv + Owned>(
  cells: [Text],
  layout: stray_quotes.Layout,
  sample: [Text],
) -> Bool {
  layout.hides_a_row(
    cells,
    (column, cell) => is_valid_cell<Row>(sample, column, cell, layout.separator),
  )
}

// Says whether the sample row is still valid with this cell in the column.
fn is_valid_cell<Row: csv.Csv + Owned>(
  sample: [Text],
  column: Str,
  cell: Str,
  separator: csv.Separator,
) -> Bool {
  columns = csv.column_names<Row>()
  var writer = csv.Writer.for_programs(separator)
  writer.write_row(columns)
  for at, usual in sample {
    writer.write_cell(if columns.get(at) == column { cell } else { usual })
  }

  _ = csv.decode<Row>(writer.take_text(), separator, record_options(separator)) catch _ {
    return false
  }

  true
}

// The reader refuses any repeated heading but an empty one. That only matters for a column that's
// read, so this puts a number before each of the others. It returns none if nothing is repeated.
fn without_repeated_extra_headings(sheet: Str, separator: csv.Separator, columns: [Text]) -> Text? {
  var header = csv.reader(sheet, separator), changes = List<csv.Change>()
  if not header.next() or Set.of(header.row).size == header.row.size { return none }
  for at, name in header.row {
    if not columns.has(name.trim()) { changes.push(:set(header.row_number, at, "{at} {name}")) }
  }

  csv.with_changes(sheet, csv.Writer.for_programs(separator), changes) catch csv.MissingRow(_) {
    panic("the header row was just read")
  }
}
