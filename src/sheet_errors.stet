// Why a sheet is refused, apart from the mistakes that the csv package finds.
import ./names

pub type SheetError =
  | missing_column(name: Text)
  | repeated_minute(line: Int, broadcast: Text, minute: Int)
  | missing_minute(broadcast: Text, minute: Int)
  | has_appearances(broadcast: Text)
  | unknown_broadcast(line: Int, broadcast: Text)
  | ends_too_soon(line: Int)
  | no_screen_share(line: Int)
  | hidden_row(line: Int)
  | near_miss(line: Int, in_sheet: Text, in_contract: Text)
  | unnamed_sponsor(line: Int, in_sheet: Text)
  | repeated_match(line: Int, name: Text)
  | too_many_matches(line: Int, matches: Int)
  | repeated_appearances(line: Int, path: Text)

pub SheetError is Shown {
  fn text(self) -> Text {
    match self {
      :missing_column(name) => "the header row has no column named {name}"
      :repeated_minute(line, broadcast, minute) =>
        "line {line}: {broadcast} already has an audience for minute {minute}"
      :missing_minute(broadcast, minute) => "{broadcast} has no audience for minute {minute}"
      :has_appearances(broadcast) =>
        "{broadcast} already has appearances: start each sponsor from the audience as it was read"
      :unknown_broadcast(line, broadcast) => "line {line}: {broadcast} has no audience figures"
      :ends_too_soon(line) => "line {line}: the end has to be after the start"
      :no_screen_share(line) =>
        "line {line}: the logo takes none of the screen: remove the row, or write at least 0.01"
      :hidden_row(line) => "line {line}: a quote opens here, and takes a later row into its cell"
      :near_miss(line, in_sheet, in_contract) =>
        "line {line}: the sponsor {names.spelled_out(in_sheet)} nearly matches the contract's "
          + names.spelled_out(in_contract)
      :unnamed_sponsor(line, in_sheet) =>
        "line {line}: the sponsor {names.spelled_out(in_sheet)} has no letter or digit: "
          + "write the name in full"
      :repeated_match(line, name) => "line {line}: the match {name} is already listed"
      :too_many_matches(line, matches) =>
        "line {line}: the contract's season has only {matches.with_noun("match", "matches")}"
      :repeated_appearances(line, path) =>
        "line {line}: {path} is already an earlier match's appearances"
    }
  }
}
