// Has the library read season sheets, with and without mistakes.
import csv
import sponsor_invoice { Contract, SeasonRow, SeasonTerms, SheetError }
import ./layouts { season_header }

const header = season_header + "\n"
const two_rounds = header + "Rodada 1,win,tv.csv,logs/1.csv\nSão Paulo,draw,tv.csv,logs/2.csv\n"

fn rows_of(sheet: Str, season: SeasonTerms? = none) -> List<SeasonRow> {
  sponsor_invoice.read_season(sheet, Contract { sponsor: "Aurora", season })
}

test "the matches are read in order, and may share an audience sheet" {
  expect rows_of(two_rounds) == [
    SeasonRow {
      name: "Rodada 1",
      match_result: :win,
      audience: "tv.csv",
      appearances: "logs/1.csv",
    },
    SeasonRow {
      name: "São Paulo",
      match_result: :draw,
      audience: "tv.csv",
      appearances: "logs/2.csv",
    },
  ]
  expect rows_of(header) == []
}

test "it can be laid out as the other sheets can" {
  sheet = "\u{feff};;\r\nappearances;notes;result;notes;match;audience\r\n"
    + " logs/1.csv ;a, b;win;;Rodada 1;tv.csv\r\n;;;;;\r\nlogs/2.csv;;draw;;\"São Paulo\";tv.csv\r\n"
  expect rows_of(sheet, SeasonTerms { matches: 2 }) == rows_of(two_rounds)
}

test "each column is needed" {
  column = each("match", "result", "audience", "appearances")
  expect rows_of(two_rounds.replace(column, "other")) fails SheetError.missing_column(column)
}

test "a blank cell or an unknown result is refused, with its line and column" {
  (row, column) = each(
    (",win,tv.csv,3.csv", "match"),
    ("\u{a0},win,tv.csv,3.csv", "match"),
    ("Rodada 3,won,tv.csv,3.csv", "result"),
    ("Rodada 3,,tv.csv,3.csv", "result"),
    ("Rodada 3,win,,3.csv", "audience"),
    ("Rodada 3,win,tv.csv, ", "appearances"),
  )
  _ = rows_of(two_rounds + row) catch csv.RecordError(e) {
    expect e.line == 4 and e.column == column
    return
  }

  expect false
}

test "a name is repeated whatever its case, but its accents count" {
  name = each("Rodada 1", "RODADA 1", "sa\u{303}o paulo")
  expect rows_of("{two_rounds}{name},win,tv.csv,3.csv") fails SheetError.repeated_match(4, name)
  expect rows_of("{two_rounds}Sao Paulo,win,tv.csv,3.csv").size == 3
}

test "an appearances path can't be written twice" {
  path = each("logs/1.csv", "./logs/1.csv", "logs//2.csv", "logs/./2.csv")
  expect rows_of("{two_rounds}Rodada 3,win,tv.csv,{path}") fails SheetError.repeated_appearances(
    4,
    path,
  )
}

test "a path that can be another file's isn't taken for a repeat" {
  path = each("/logs/1.csv", "../logs/1.csv", "Logs/1.csv", "1.csv")
  expect rows_of("{two_rounds}Rodada 3,win,tv.csv,{path}").size == 3
}

test "there can't be more rows than the season has matches" {
  expect rows_of(two_rounds, SeasonTerms { matches: 1 }) fails SheetError.too_many_matches(3, 1)
}
