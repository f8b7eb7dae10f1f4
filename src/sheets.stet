// Reads the CSV sheets that staff supply: the audience figures, the appearances and a season's
// matches.
import csv
import unicode
import ./broadcasts { Broadcast }
import ./contracts { Contract, MatchResult }
import ./fields { Count, Name }
import ./names
import ./rate_card { Look, Percent, Position }
import ./sheet_errors { SheetError }
import ./sheet_reader { each_row }
import ./stray_quotes { Sample }
import ./timecode { Timecode }
import ./tracks { Appearance }

data AudienceRow { broadcast: Name, minute: Count, viewers: Count }

AudienceRow is csv.Csv

data AppearanceRow {
  broadcast: Name,
  sponsor: Name,
  placement: Name,
  start: Timecode,
  end: Timecode,
  screen_percent: Percent,
  position: Position,
  competing_logos: Count,
}

AppearanceRow is csv.Csv

// `audience` and `appearances` are the paths of the match's sheets, from the season sheet's folder.
pub data SeasonRow { name: Name, match_result: MatchResult, audience: Name, appearances: Name }

SeasonRow is csv.Csv { name as "match", match_result as "result" }

// To tell whether stray quotes hide a row, `each_row` tries single cells in a row that's otherwise
// valid. Any valid cells will do for that, in any order.
const audience_sample: Sample = [("broadcast", "TV"), ("minute", "0"), ("viewers", "1")]

const appearance_sample: Sample = [
  ("broadcast", "TV"),
  ("sponsor", "Sol"),
  ("placement", "shirt"),
  ("start", "0"),
  ("end", "1"),
  ("screen_percent", "1"),
  ("position", "center"),
  ("competing_logos", "0"),
]

const season_sample: Sample = [
  ("match", "Round 1"),
  ("result", "win"),
  ("audience", "tv.csv"),
  ("appearances", "1.csv"),
]

// One broadcast's figures so far, which may come in any order.
data Figures { name: Text, viewers_by_minute: Map<Int, Count> = Map() }

// Returns the broadcasts that the sheet names, with no appearances yet.
pub fn read_audience(sheet: Str) -> List<Broadcast> {
  var by_name = Map<Text, Figures>()
  each_row<AudienceRow, SheetError>(sheet, audience_sample, (line, row) => {
    edit figures =
      by_name.get_or_insert(unicode.name_key(row.broadcast), Figures { name: row.broadcast })
    if figures.viewers_by_minute.has(row.minute) {
      fail SheetError.repeated_minute(line, row.broadcast, row.minute)
    }

    figures.viewers_by_minute[row.minute] = row.viewers
  })

  by_name.map((_, figures) => figures.broadcast())
}

// A missing minute is refused, since taking it for no viewers would silently lower the fee.
fn Figures.broadcast(self) -> Broadcast {
  audience = List.filled_by(@viewers_by_minute.size, minute => {
    @viewers_by_minute.get(minute) else fail SheetError.missing_minute(@name, minute)
  })

  Broadcast { name: @name, audience, appearances: [] }
}

// `other_sponsors` has the names in the rows that were left out. Show them to the user, since this
// sponsor's name with a wrong letter would be among them.
pub data SponsorLog { broadcasts: List<Broadcast>, other_sponsors: List<Text> }

// Adds the sponsor's rows to the broadcasts that `read_audience` returned.
pub fn read_appearances(sheet: Str, sponsor: Str, take broadcasts: List<Broadcast>) -> SponsorLog {
  // A record doesn't say whose it is, so one that's already there could be another sponsor's.
  for broadcast in broadcasts {
    if not broadcast.appearances.is_empty() { fail SheetError.has_appearances(broadcast.name) }
  }

  var other_sponsors = Set<Text>()
  sponsor_key = unicode.name_key(sponsor)
  sponsor_letters = names.letters_and_digits(sponsor)
  broadcast_keys = broadcasts.map(broadcast => unicode.name_key(broadcast.name))
  each_row<AppearanceRow, SheetError>(sheet, appearance_sample, (line, row) => {
    if add_row(edit broadcasts, broadcast_keys, sponsor_key, line, row) { return }

    is_new = other_sponsors.add(row.sponsor)
    if not is_new { return }

    // A ditto mark or a near miss may stand for the sponsor, so neither can be left out.
    letters = names.letters_and_digits(row.sponsor)
    if letters.is_empty() { fail SheetError.unnamed_sponsor(line, row.sponsor) }
    if letters == sponsor_letters { fail SheetError.near_miss(line, row.sponsor, sponsor) }
  })

  SponsorLog { broadcasts, other_sponsors: other_sponsors.keys() }
}

spec fn is_record_of(appearance: Appearance, row: AppearanceRow) -> Bool {
  appearance.placement == row.placement
    and appearance.start == row.start.seconds
    and appearance.end == row.end.seconds
    and appearance.look.screen_percent == row.screen_percent
    and appearance.look.position == row.position
    and appearance.look.competing_logos == row.competing_logos
}

// Says that `after` is `before` with the row's record added at the end.
spec fn has_gained(before: Broadcast, after: Broadcast, row: AppearanceRow) -> Bool {
  count = before.appearances.size
  after.name == before.name
    and after.audience == before.audience
    and after.appearances.size == count + 1
    and after.appearances[..count] == before.appearances
    and is_record_of(after.appearances[count], row)
}

// Adds the row to its broadcast, or returns false if it's another sponsor's. The keys are from
// `unicode.name_key`.
fn add_row(
  edit broadcasts: List<Broadcast>,
  broadcast_keys: [Text],
  sponsor_key: Str,
  line: Int,
  row: AppearanceRow,
) -> Bool {
  require broadcast_keys.size == broadcasts.size
  spec is_sponsors = unicode.name_key(row.sponsor) == sponsor_key
  spec home = broadcast_keys.find(unicode.name_key(row.broadcast))
  spec cannot_be_added = home is none or row.screen_percent == 0

  claim fails == (row.end.seconds <= row.start.seconds or (is_sponsors and cannot_be_added))
  claim if succeeds { result == is_sponsors }
  claim broadcasts.size == (old broadcasts).size
  claim every at, before in old broadcasts {
    if succeeds and is_sponsors and home == at {
      has_gained(before, broadcasts[at], row)
    } else {
      broadcasts[at] == before
    }
  }

  (start, end) = (row.start.seconds, row.end.seconds)
  if end <= start { fail SheetError.ends_too_soon(line) }
  if unicode.name_key(row.sponsor) != sponsor_key { return false }

  at = broadcast_keys.find(unicode.name_key(row.broadcast))
    else fail SheetError.unknown_broadcast(line, row.broadcast)
  if row.screen_percent == 0 { fail SheetError.no_screen_share(line) }

  look = Look {
    screen_percent: row.screen_percent,
    position: row.position,
    competing_logos: row.competing_logos,
  }

  broadcasts[at].appearances.push(Appearance { placement: row.placement, start, end, look })
  true
}

// Returns the matches so far, in the order played.
pub fn read_season(sheet: Str, contract: Contract) -> List<SeasonRow> {
  var rows = List<SeasonRow>(), name_keys = Set<Text>(), path_keys = Set<Text>()
  each_row<SeasonRow, SheetError>(sheet, season_sample, (line, row) => {
    if not name_keys.add(unicode.name_key(row.name)) {
      fail SheetError.repeated_match(line, row.name)
    }

    if contract.season is some(terms) and rows.size == terms.matches {
      fail SheetError.too_many_matches(line, terms.matches)
    }

    if not path_keys.add(path_key(row.appearances)) {
      fail SheetError.repeated_appearances(line, row.appearances)
    }

    rows.push(row)
  })

  rows
}

// Drops each ./ and doubled slash. A .. stays, since after a link it can lead to another file.
fn path_key(path: Str) -> Text {
  root = if path.starts_with("/") { "/" } else { "" }
  root + path.split('/').filter(part => part != "" and part != ".").join("/")
}
