// Writes an invoice or a season's statement for a person or a program to read.
import json
import printf
import unicode
import ./billing { BroadcastRow, Invoice, Line }
import ./money { Brl, reais }
import ./statements { BilledMatch, Statement }

pub fn as_json(invoice: Invoice) -> Text { "{json.encode(invoice)}\n" }

pub fn as_text(invoice: Invoice) -> Text {
  var rows: List<List<Text>> = [
    ["Placement", "On screen", "Glimpses", "Outranked", "Billed", "Amount"],
  ]
  for line in invoice.lines {
    rows.push(line_row(line))
    rows.append(broadcast_rows(line.broadcasts))
  }

  rows.push([])
  rows.push(total_row("Exposure", invoice.exposure))
  rows.append(broadcast_rows(invoice.broadcasts))
  rows.push(total_row("Bonus for a {invoice.match_result}", invoice.bonus))
  if invoice.adjustment > 0 {
    rows.push(total_row("Raised to the floor", invoice.adjustment))
  }

  if invoice.adjustment < 0 { rows.push(total_row("Cut to the cap", invoice.adjustment)) }
  if invoice.season_cut is some(cut) and cut != 0 {
    rows.push(total_row("Cut to the season cap", cut))
  }

  rows.push(total_row("Fee", invoice.fee))

  columns = unicode.format_table(rows, [:left, :right, :right, :right, :right, :right])
  var heading = "Exposure invoice for {invoice.sponsor}"
  if invoice.match_name is some(name) { heading += ": {name}" }
  "{printf.replace_control_chars(heading)}\n\n{columns}"
}

fn line_row(line: Line) -> List<Text> {
  spec outranked = line.on_screen_seconds - line.glimpse_seconds - line.billed_seconds
  claim outranked >= 0 and result[3] == signed_decimal(outranked) + " s"

  [
    line.placement,
    "{line.on_screen_seconds} s",
    "{line.glimpse_seconds} s",
    "{line.outranked_seconds()} s",
    "{line.billed_seconds} s",
    reais(line.amount),
  ]
}

fn broadcast_rows(broadcasts: List<BroadcastRow>?) -> List<List<Text>> {
  listed = broadcasts else return []
  listed.map(row => ["  {row.broadcast}", "", "", "", "{row.billed_seconds} s", reais(row.amount)])
}

fn total_row(label: Str, amount: Brl) -> List<Text> { [label, "", "", "", "", reais(amount)] }

pub fn statement_as_json(statement: Statement) -> Text { "{json.encode(statement)}\n" }

pub fn statement_as_text(statement: Statement) -> Text {
  [
    "Season statement for {printf.replace_control_chars(statement.sponsor)}\n",
    matches_table(statement),
    placements_table(statement),
    totals_table(statement),
  ].join("\n")
}

fn matches_table(statement: Statement) -> Text {
  var rows: List<List<Text>> = [
    ["Match", "Result", "Exposure", "Bonus", "Adjustment", "Season cut", "Fee", "Running total"],
  ]
  for billed in statement.matches { rows.push(match_row(billed)) }

  unicode.format_table(rows, [:left, :left, :right, :right, :right, :right, :right, :right])
}

fn match_row(billed: BilledMatch) -> List<Text> {
  invoice = billed.invoice
  [
    invoice.match_name else "",
    invoice.match_result.name,
    reais(invoice.exposure),
    reais(invoice.bonus),
    reais(invoice.adjustment),
    reais(invoice.season_cut else 0),
    reais(invoice.fee),
    reais(billed.running_total),
  ]
}

fn placements_table(statement: Statement) -> Text {
  var rows: List<List<Text>> = [["Placement", "Billed", "Amount"]]
  for total in statement.placements {
    rows.push([total.placement, "{total.billed_seconds} s", reais(total.amount)])
  }

  unicode.format_table(rows, [:left, :right, :right])
}

fn totals_table(statement: Statement) -> Text {
  var rows = List<List<Text>>()
  if statement.shortfall > 0 { rows.push(["Shortfall", reais(statement.shortfall)]) }
  rows.push(["Total", reais(statement.total)])
  if statement.season is some(season) {
    rows.push([])
    rows.push(["Matches played", "{season.matches_played} of {season.matches}"])
    if season.still_to_earn > 0 { rows.push(["Still to earn", reais(season.still_to_earn)]) }
    if season.left_under_cap is some(left) { rows.push(["Left under the cap", reais(left)]) }
  }

  unicode.format_table(rows, [:left, :right])
}
