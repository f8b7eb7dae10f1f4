// Draws sheets of valid rows, with any number of extra columns, real notes and stray quotes.
import csv
import random
import sponsor_invoice { Contract }
import ./layouts {
  Few, Style, appearance_header, audience_header, cells_in, insert_cell, season_header,
}

table Kind    | header: Str {
  audience    | audience_header
  appearances | appearance_header
  season      | season_header
}

// Line 0 is the header.
fn Kind.line(self, number: Int) -> Text {
  if number == 0 { return @header }
  match self {
    :audience => "Feed {number},0,5"
    :appearances => "TV,Sol,shirt,{number},9,2,center,0"
    :season => "Round {number},win,tv.csv,{number}.csv"
  }
}

// Returns all that's read from the sheet.
fn Kind.contents(self, sheet: Str) -> Text {
  match self {
    :audience => "{sponsor_invoice.read_audience(sheet)}"
    :appearances => {
      audiences = sponsor_invoice.read_audience("{audience_header}\nTV,0,5")
      "{sponsor_invoice.read_appearances(sheet, "Sol", audiences)}"
    }
    :season => "{sponsor_invoice.read_season(sheet, Contract { sponsor: "Sol" })}"
  }
}

type Rows = Int where 1 <= it <= 5
type Positions = List<Few> where 1 <= it.size <= 8

// An extra column is put in at each position, or at the end if the row is shorter.
data Annotated { kind: Kind, rows: Rows, extras: Positions, style: Style }

// `notes` has the extra cells of the header, and then those of each row.
fn Annotated.sheet(self, notes: [Text]) -> Text {
  @style.sheet(List.filled_by(@rows + 1, number => {
    var cells = cells_in(@kind.line(number))
    for at, position in @extras.sorted() {
      insert_cell(edit cells, position + at, @style.note(notes[number * @extras.size + at]))
    }

    cells
  }))
}

fn Annotated.note_count(self) -> Int { (@rows + 1) * @extras.size }

fn Annotated.contents_without_notes(self) -> Text {
  @kind.contents(List.filled_by(@rows + 1, number => @kind.line(number)).join("\n"))
}

// The sheet is still CSV if one of these is between two stray quotes.
const simple_notes: List<Text> = ["", "replay", `""`, `""""`, `","`]

const real_notes: List<Text> =
  simple_notes + [`"a, b"`, `"55"" screen"`, "\"wide,\nthen close\"", "\"a\n\nb,c,d,e\nf\""]

const opening_strays: List<Text> = [`"wide`, `"`]
const closing_strays: List<Text> = [`55"`, `"`]

// Most stray quotes leave a sheet invalid as CSV. To get past that often, these open and close in
// turn.
fn notes_with_strays(count: Int, edit rng: random.Rng) -> List<Text> {
  var notes = List<Text>(), is_open = false
  rarity = 2 + rng.below(4)
  for _ in 0..count {
    is_stray = rng.below(rarity) == 0
    choices = if is_stray {
      if is_open { closing_strays } else { opening_strays }
    } else {
      if is_open { simple_notes } else { real_notes }
    }

    notes.push(choices[rng.below(choices.size)])
    if is_stray { is_open = not is_open }
  }

  notes
}

test "a sheet of valid rows is refused or loses none, whatever stray quotes it has" (
  drawn: Annotated,
  seed: u32,
) {
  var rng = random.new(seed)
  whole = drawn.contents_without_notes()
  for _ in 0..100 {
    sheet = drawn.sheet(notes_with_strays(drawn.note_count(), edit rng))
    contents = drawn.kind.contents(sheet) catch _ { continue }
    rows = csv.rows(sheet, drawn.style.separator.mark)
    expect rows.size == drawn.rows + 1

    // If every line has a pair of strays, the header too, they're quoted cells like any others.
    if rows[0].size == drawn.kind.header.split(',').count() + drawn.extras.size {
      expect contents == whole
    }
  }
}

test "a sheet with real notes in any number of columns is read whole" (
  drawn: Annotated,
  seed: u32,
) {
  var rng = random.new(seed)
  notes = List.filled_by(drawn.note_count(), _ => real_notes[rng.below(real_notes.size)])
  expect drawn.kind.contents(drawn.sheet(notes)) == drawn.contents_without_notes()
}
