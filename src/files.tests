// Writes a generated match as the four files that staff would supply, with other sponsors' rows
// among its own, and has the package read and bill them.
import random
import sponsor_invoice { Invoice, Problem, SheetError, SponsorLog }
import unicode
import ./layouts { appearance_header, audience_header, cells_in }
import ./matches { Shot, Terms, feed_names, place_names, sponsor }
import ./model { model }
import ./samples

const rivals: List<Text> = ["Café Sal", "Café Sol 2", "Café", "Aurora"]

type Rival = Int where 0 <= it <= 3
type NotesColumns = Int where 0 <= it <= 2
type Spelling = usual | capitals | lower_case | separate_accents | padded
type TimeStyle = seconds | minutes | hours

// A row of the appearances sheet. A rival's may have a broadcast or a placement that the match
// doesn't. If it's late, it's an hour after the audience figures end, and if it's hidden, it takes
// none of the screen.
data Entry {
  shot: Shot,
  owner: Owner,
  sponsor_spelling: Spelling,
  feed_spelling: Spelling,
  time_style: TimeStyle,
}

type Owner = ours | theirs(Rival, is_late: Bool, is_hidden: Bool)

// The seed shuffles the columns, and the audience's rows.
data Layout {
  has_semicolons: Bool,
  has_quotes: Bool,
  notes_columns: NotesColumns,
  has_blank_rows: Bool,
  is_from_windows: Bool,
  seed: u32,
}

fn Spelling.of(self, name: Str) -> Text {
  match self {
    :usual => name
    :capitals => unicode.upper(name)
    :lower_case => unicode.lower(name)
    :separate_accents => name.replace("é", "e\u{301}").replace("á", "a\u{301}")
    :padded => " {name}\u{a0}"
  }
}

fn TimeStyle.write(self, seconds: Int) -> Text {
  match self {
    :seconds => "{seconds}"
    :minutes => "{seconds / 60}:{(seconds % 60).zero_pad(2)}"
    :hours => "{seconds / 3600}:{(seconds / 60 % 60).zero_pad(2)}:{(seconds % 60).zero_pad(2)}"
  }
}

fn decimal(units: Int, places: Size, mark: Str = ".") -> Text {
  one = Int(10).pow(places)
  "{units / one}{mark}{(units % one).zero_pad(places)}"
}

fn rates_file(terms: Terms) -> Text {
  placements = List.filled_by(
    terms.rates.size,
    at => "\{\"name\": \"{place_names[at]}\", \"rate\": {decimal(terms.rates[at].units(), 2)}}",
  )
  bands = List.filled_by(terms.bands.size, at => {
    (from, weight) = (decimal(terms.band_start(at), 2), decimal(terms.bands[at].weight.units(), 4))
    "\{\"from_percent\": {from}, \"weight\": {weight}}"
  })

  [center, edge, corner] = terms.by_position.map(weight => decimal(weight.units(), 4)) else never
  """
    \{
      "max_gap_seconds": {terms.max_gap},
      "min_length_seconds": {terms.min_length},
      "placements": [{placements.join(", ")}],
      "size_bands": [{bands.join(", ")}],
      "position_weights": \{"corner": {corner}, "center": {center}, "edge": {edge}},
      "clutter_weights": [{terms.by_clutter.map(weight => decimal(weight.units(), 4)).join(", ")}]
    }
    """
}

fn contract_file(terms: Terms) -> Text {
  [win, draw, loss] = terms.bonuses.map(bonus => decimal(bonus, 2)) else never
  cap = if terms.room_above_floor is some(room) {
    "\"cap\": {decimal(terms.floor + room, 2)},"
  } else {
    ""
  }

  """
    \{
      "sponsor": "{sponsor}",
      "floor": {decimal(terms.floor, 2)}, {cap}
      "bonuses": \{"loss": {loss}, "win": {win}, "draw": {draw}}
    }
    """
}

fn Layout.sheet(self, header: Str, rows: [List<Text>]) -> Text {
  var table_rows: List<List<Text>> = [cells_in(header)]
  table_rows.extend(rows)
  for _ in 0..@notes_columns {
    for at, edit row in table_rows {
      row.push(if at == 0 { "notes" } else { "{sponsor}" })
    }
  }

  var order = List.filled_by(table_rows[0].size, column => column), rng = random.new(@seed)
  rng.shuffle(edit order)
  (separator, quote) =
    (if @has_semicolons { ";" } else { "," }, if @has_quotes { "\"" } else { "" })
  newline = if @is_from_windows { "\r\n" } else { "\n" }
  var text: Text = if @is_from_windows { "\u{feff}" } else { "" }
  for row in table_rows {
    text += order.map(column => "{quote}{row[column]}{quote}").join(separator) + newline
    if @has_blank_rows { text += separator.repeat(order.size - 1) + newline + newline }
  }

  text
}

fn audience_rows(terms: Terms, layout: Layout) -> List<List<Text>> {
  var rows = List<List<Text>>(), rng = random.new(layout.seed)
  for feed, audience in terms.audiences {
    for minute, viewers in audience {
      spelling = Spelling.all[rng.below(Spelling.all.size)]
      rows.push([spelling.of(feed_names[feed]), "{minute}", "{viewers}"])
    }
  }

  rng.shuffle(edit rows)
  rows
}

fn Entry.row(self, terms: Terms, layout: Layout) -> List<Text> {
  (name, shot, delay) = match @owner {
    :ours => (sponsor, @shot.fitted(terms), 0)
    :theirs(rival, is_late, _) => (rivals[rival][..], @shot, if is_late { 3600 } else { 0 })
  }

  size = if @owner is :theirs(_, _, true) { 0 } else { shot.size() }
  [
    @feed_spelling.of(feed_names[shot.feed]),
    @sponsor_spelling.of(name),
    place_names[shot.place],
    @time_style.write(shot.start + delay),
    @time_style.write(shot.end() + delay),
    decimal(size, 2, if layout.has_semicolons { "," } else { "." }),
    shot.position.name,
    "{shot.logos}",
  ]
}

fn read_sheets(audience: [List<Text>], appearances: [List<Text>], layout: Layout) -> SponsorLog {
  audiences = sponsor_invoice.read_audience(layout.sheet(audience_header, audience))
  sponsor_invoice.read_appearances(layout.sheet(appearance_header, appearances), sponsor, audiences)
}

fn billed(log: SponsorLog, terms: Terms) -> Invoice {
  card = sponsor_invoice.read_rate_card(rates_file(terms))
  contract = sponsor_invoice.read_contract(contract_file(terms))
  sponsor_invoice.bill(card, contract, log.broadcasts, terms.match_result)
}

fn log_of(entries: [Entry], terms: Terms, layout: Layout) -> SponsorLog {
  read_sheets(audience_rows(terms, layout), entries.map(entry => entry.row(terms, layout)), layout)
}

fn our_shots(entries: [Entry], terms: Terms) -> List<Shot> {
  entries.filter(entry => entry.owner is :ours).map(entry => entry.shot.fitted(terms))
}

test "each broadcast gets its own audience, all of the sponsor's rows for it, and no others" (
  entries: List<Entry>,
  terms: Terms,
  layout: Layout,
) {
  broadcasts = log_of(entries, terms, layout).broadcasts
  expect broadcasts.size == terms.audiences.size
  for meant in terms.broadcasts(our_shots(entries, terms)) {
    names = Spelling.all.map(spelling => "{spelling.of(meant.name).trim()}")
    found = try broadcasts.first_where(broadcast => names.has(broadcast.name))
    expect found.audience == meant.audience
    expect found.appearances == meant.appearances
  }
}

test "every name that was left out is reported, and the sponsor's never is" (
  entries: List<Entry>,
  terms: Terms,
  layout: Layout,
) {
  var left_out = List<Text>()
  for entry in entries {
    if entry.owner is :theirs(rival, _, _) {
      _ = left_out.push_unique(entry.sponsor_spelling.of(rivals[rival]).trim())
    }
  }

  expect log_of(entries, terms, layout).other_sponsors == left_out
}

test "the rate card and the contract are read as they were written" (terms: Terms) {
  expect sponsor_invoice.read_rate_card(rates_file(terms)) == terms.card()
  expect sponsor_invoice.read_contract(contract_file(terms)) == terms.contract()
}

test "an invoice from the files matches the model's" (
  entries: List<Entry>,
  terms: Terms,
  layout: Layout,
) {
  expect billed(log_of(entries, terms, layout), terms) == model(our_shots(entries, terms), terms)
}

type Mistake =
  | unknown_broadcast
  | unknown_placement
  | outlasts_the_audience
  | ends_at_its_start
  | no_screen_share

test "one bad row of the sponsor's stops the invoice, wherever it is" (
  entries: List<Entry>,
  bad: Entry,
  position: u8,
  mistake: Mistake,
  terms: Terms,
  layout: Layout,
) {
  shot = bad.shot.fitted(terms)
  var row = Entry { ..bad, owner: :ours }.row(terms, layout)
  match mistake {
    :unknown_broadcast => row[0] = "Rádio 3"
    :unknown_placement => row[2] = unicode.upper(row[2])
    :outlasts_the_audience => row[4] = "{terms.audiences[shot.feed].size * 60 + 1}"
    :ends_at_its_start => row[4] = "{shot.start}"
    :no_screen_share => row[5] = "0"
  }

  var rows = entries.map(entry => entry.row(terms, layout))
  rows.insert(position % (rows.size + 1), row)
  audience = audience_rows(terms, layout)
  match mistake {
    :unknown_broadcast =>
      expect read_sheets(audience, rows, layout) fails SheetError.unknown_broadcast(_, "Rádio 3")
    :unknown_placement => expect billed(
      read_sheets(audience, rows, layout),
      terms,
    ) fails Problem.unknown_placement(_, _)
    :outlasts_the_audience =>
      expect billed(read_sheets(audience, rows, layout), terms) fails Problem.no_audience(_, _)
    :ends_at_its_start =>
      expect read_sheets(audience, rows, layout) fails SheetError.ends_too_soon(_)
    :no_screen_share =>
      expect read_sheets(audience, rows, layout) fails SheetError.no_screen_share(_)
  }
}

test "a minute that's repeated or missing stops the invoice, wherever it is" (
  position: u8,
  terms: Terms,
  layout: Layout,
) {
  rows = audience_rows(terms, layout)
  row = rows[position % rows.size]
  minute = try row[1].to_int()
  repeated = rows + [[unicode.upper(row[0]), row[1], "7"]]
  expect read_sheets(repeated, [], layout) fails SheetError.repeated_minute(_, _, minute)

  // The row moves to a later minute, since a sheet that only lacks its last is just shorter.
  var moved = copy rows
  moved[position % rows.size][1] = "9"
  expect read_sheets(moved, [], layout) fails SheetError.missing_minute(_, minute)
}

test "a broadcast that two audience sheets spell differently isn't billed twice" {
  broadcasts = ["TV", "tv"].flat_map(name => {
    audiences = sponsor_invoice.read_audience("{audience_header}\n{name},0,1000000")
    sponsor_invoice.read_appearances(
      "{appearance_header}\nTV,A,shirt,0,10,2,center,0",
      "A",
      audiences,
    ).broadcasts
  })

  contract = sponsor_invoice.Contract { sponsor: "A" }
  expect sponsor_invoice.bill(
    samples.card(),
    contract,
    broadcasts,
    :win,
  ) fails Problem.repeated_broadcast("tv")
}
