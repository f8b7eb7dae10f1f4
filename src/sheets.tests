import ./layouts { appearance_header, audience_header }
import ./samples { board, shirt, small }

fn log_in(sheet: Str) -> SponsorLog {
  read_appearances(sheet, "Café Sol", read_audience("{audience_header}\nTV,0,5"))
}

fn appearances_in(sheet: Str) -> List<Appearance> { log_in(sheet).broadcasts[0].appearances }

fn audience_error(rows: Str) -> Text {
  _ = read_audience("{audience_header}\n{rows}") catch e { return "{e}" }
  "accepted"
}

fn appearance_error(rows: Str) -> Text {
  _ = appearances_in("{appearance_header}\n{rows}") catch e { return "{e}" }
  "accepted"
}

test "audience figures can come in any order" {
  expect read_audience("{audience_header}\nTV,1,20\nStream,0,7\n tv ,0,10\n") == [
    Broadcast { name: "TV", audience: [10, 20], appearances: [] },
    Broadcast { name: "Stream", audience: [7], appearances: [] },
  ]
}

test "each minute needs exactly one figure" {
  expect audience_error("TV,0,1\nTV,0,1") == "line 3: TV already has an audience for minute 0"
  expect audience_error("TV,1,1") == "TV has no audience for minute 0"
  expect audience_error("TV,0,1\nTV,9000000000000,1") == "TV has no audience for minute 1"
}

test "a thousands separator is never taken for a decimal mark" {
  sheet = each(
    "{audience_header}\nTV,0,1.000",
    "{audience_header}\nTV,0,\"1,000\"",
    "broadcast;minute;viewers\nTV;0;1.000",
    "broadcast;minute;viewers\nTV;0;1,000",
  )
  expect read_audience(sheet) fails csv.RecordError { column: "viewers", .. }
}

test "only the sponsor's rows are kept, whatever their case" {
  rows = "TV,CAFÉ SOL,shirt,0:05,0:09,2,center,0\nRadio,Aurora,roof,0,9,2,center,0\ntv,Café Sol,board,1,2,0.5,center,0\n"
  expect appearances_in("{appearance_header}\n{rows}") == [shirt(5, 9), board(1, 2, small)]
}

test "each name that was left out is reported once" {
  rows = ["Aurora", "Café Sol", "Café Sal", "Aurora"].map(name => "TV,{name},shirt,0,9,2,center,0")
  expect log_in("{appearance_header}\n{rows.join("\n")}").other_sponsors == ["Aurora", "Café Sal"]
}

test "a Brazilian spreadsheet's export is read" {
  sheet = "\u{feff}{appearance_header.replace(",", ";")}\nTV;Café Sol;shirt;00:00:05;00:00:09;0,5;center;0\r\n;;;;;;;\r\n"
  expect appearances_in(sheet) == [shirt(5, 9, small)]
}

test "a mistake in an appearance is reported with its line" {
  expect appearance_error("TV,Café Sol,shirt,5,5,2,center,0")
    == "line 2: the end has to be after the start"
  expect appearance_error("Radio,Café Sol,shirt,5,6,2,center,0")
    == "line 2: Radio has no audience figures"
  expect appearance_error("TV,,shirt,5,6,2,center,0") == "sponsor: can't be blank, on line 2"
  expect appearance_error("TV,Café Sol,shirt,5.5,6,2,center,0")
    == "start: must be a time in whole seconds, such as 1:02:03, 62:03 or 3723, on line 2"
  expect appearance_error("TV,Café Sol,shirt,5,6,101,center,0")
    == "screen_percent: must be 0 to 100, on line 2"
}

test "a file with no header isn't taken for a match with nothing in it" {
  expect appearances_in(
    each("", "TV,Café Sol,shirt,5,9,2,center,0")
  ) fails SheetError.missing_column("broadcast")
  expect appearances_in("{appearance_header}\n") == []
}

test "no count or time in a sheet takes a thousands separator" {
  (separator, written) = (each(",", ";"), each("1.000", `"1,000"`, "1 000"))
  audience = "broadcast{separator}minute{separator}viewers\nTV{separator}{written}{separator}5"
  expect read_audience(audience) fails csv.RecordError { column: "minute", .. }

  (expected_column, at) = each(("start", 3), ("end", 4), ("competing_logos", 7))
  var cells: List<Text> = ["TV", "Café Sol", "shirt", "0", "2000", "2", "center", "0"]
  cells[at] = written
  sheet = appearance_header.replace(",", separator) + "\n" + cells.join(separator)
  expect log_in(sheet) fails csv.RecordError { column: expected_column, .. }
}

test "a screen percent has up to two decimal places, and may end in more zeros" {
  expect appearances_in("{appearance_header}\nTV,Café Sol,shirt,5,9,0.5000,center,0")
    == [shirt(5, 9, small)]
  expect appearance_error("TV,Café Sol,shirt,5,9,0.501,center,0")
    == "screen_percent: must be a number with at most 2 decimal places, on line 2"
}

test "another sponsor's row has to be well formed too" {
  expect appearance_error("TV,Aurora,shirt,5,5,2,center,0")
    == "line 2: the end has to be after the start"
  expect appearance_error("TV,Aurora,shirt,5,6,101,center,0")
    == "screen_percent: must be 0 to 100, on line 2"
}

test "a missing column is named" {
  expect "{SheetError.missing_column("end")}" == "the header row has no column named end"
  expect log_in(appearance_header.replace(",end,", ",stop,")) fails SheetError.missing_column("end")
}
