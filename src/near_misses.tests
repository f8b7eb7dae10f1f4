// Draws a name's letters and digits, and types them in one way for the contract and in another for
// the sheet. Only a different letter or digit may get a row left out.
import csv
import sponsor_invoice { SheetError, SponsorLog }
import unicode
import ./layouts { appearance_header, audience_header }

// Each has the ways to type one letter or digit.
const letters: List<List<Text>> = [
  ["a", "A", "ã", "Á", "a\u{300}"],
  ["c", "C", "ç", "Ç", "c\u{327}"],
  ["i", "I", "í", "İ", "ı"],
  ["o", "O", "ô", "Ø", "ộ"],
  ["σ", "Σ", "ς"],
  ["東"],
  ["1"],
  ["2"],
]

const spaces: List<Text> = ["", " ", "  ", "\t", "\u{a0}"]
const signs: List<Text> = ["-", ".", "&", "’", "ʼ", "™", "®", "☕\u{fe0f}", "´", "ˆ", "º", "ª", "°"]
const invisibles: List<Text> = ["\u{ad}", "\u{200b}", "\u{200e}", "\u{3164}", "\u{0}"]

// What may come between the letters.
const fillers: List<Text> = spaces + signs + invisibles

type Letter = Int where 0 <= it < 8
type Filler = Int where 0 <= it < 23

data Typing { way: u8, filler: Filler }
data Place { letter: Letter, in_contract: Typing, in_sheet: Typing }

type Places = List<Place> where it.size >= 1

fn Typing.of(self, letter: Letter) -> Text {
  letters[letter][@way % letters[letter].size] + fillers[@filler]
}

fn contract_name(places: [Place]) -> Text {
  places.map(place => place.in_contract.of(place.letter)).join("")
}

fn sheet_name(places: [Place]) -> Text {
  places.map(place => place.in_sheet.of(place.letter)).join("")
}

// Reads a sheet that has a row for each of the names.
fn log_of(names: [Text], sponsor: Str) -> SponsorLog {
  var rows = csv.Writer.for_programs(',')
  for name in names {
    rows.write_row(["TV", name, "shirt", "0", "9", "2", "center", "0"])
  }

  audiences = sponsor_invoice.read_audience("{audience_header}\nTV,0,5")
  sponsor_invoice.read_appearances("{appearance_header}\n{rows.take_text()}", sponsor, audiences)
}

test "a row with the sponsor's letters and digits is counted or refused, however they're typed" (
  places: Places,
  prefix: Filler,
  rows_above: u8,
) {
  (name, sponsor) = (fillers[prefix] + sheet_name(places), contract_name(places))
  log = log_of(List<Text>.filled(rows_above, "Rival") + [name, name], sponsor) catch e {
    expect "{e}".starts_with("line {Int(rows_above) + 2}: the sponsor ")
    expect unicode.name_key(name) != unicode.name_key(sponsor)
    return
  }

  expect log.broadcasts[0].appearances.size == 2
}

test "a row with other letters or digits, or the same in another order, is left out" (
  places: Places,
  others: Places,
) {
  for theirs in [others, places + others, places.reversed()] {
    if theirs.map(place => place.letter) == places.map(place => place.letter) { continue }

    name = sheet_name(theirs)
    log = log_of([name], contract_name(places))
    expect log.broadcasts[0].appearances == [] and log.other_sponsors == [name.trim()]
  }
}

test "a name with no letter or digit is never a near miss" {
  log = log_of(["+++", "A"], "+++")
  expect log.broadcasts[0].appearances.size == 1 and log.other_sponsors == ["A"]

  name = each("---", "+ + +")
  expect log_of(["+++", name], "+++") fails SheetError.unnamed_sponsor(3, name)
}

const marks: List<Text> =
  signs + invisibles + ["\"", "''", "”", "\u{3003}", "\u{02ba}", "—", "↑", "+"]

// A name with no letter or digit. It's blank if it has only spaces, of any width.
data Marks { before: List<Filler>, mark: u8, after: List<Filler> }

fn Marks.name(self) -> Text {
  @before.map(at => fillers[at]).join("")
    + marks[@mark % marks.size]
    + @after.map(at => fillers[at]).join("")
}

type Signer = with_letters(Places) | with_marks(Marks) | the_same

test "a row whose sponsor has no letter or digit is counted or refused, and never left out" (
  typed: Marks,
  signer: Signer,
  rows_above: u8,
) {
  name = typed.name()
  sponsor = match signer {
    :with_letters(places) => contract_name(places)
    :with_marks(signed) => signed.name()
    :the_same => name
  }

  is_sponsors = unicode.name_key(name) == unicode.name_key(sponsor)
  line = Int(rows_above) + 2
  log = log_of(List<Text>.filled(rows_above, "Rival") + [name, name], sponsor) catch e {
    if name.is_blank() {
      expect "{e}" == "sponsor: can't be blank, on line {line}"
    } else {
      expect not is_sponsors and "{e}".starts_with("line {line}: the sponsor ")
    }

    return
  }

  expect log.broadcasts[0].appearances.size == 2 and is_sponsors
}

test "a sponsor that's only a zero-width space is refused as blank" {
  expect log_of(["\u{200b}"], "A") fails csv.RecordError { column: "sponsor", line: 2, .. }
}
