// Writes an invoice for a person or a program to read.
import json
import printf
import unicode
import ./billing { Invoice, Line }
import ./money { Brl, reais }

pub fn as_json(invoice: Invoice) -> Text { "{json.encode(invoice)}\n" }

pub fn as_text(invoice: Invoice) -> Text {
  var rows: List<List<Text>> = [
    ["Placement", "On screen", "Glimpses", "Outranked", "Billed", "Amount"],
  ]
  for line in invoice.lines { rows.push(line_row(line)) }

  rows.push([])
  rows.push(total_row("Exposure", invoice.exposure))
  rows.push(total_row("Bonus for a {invoice.match_result}", invoice.bonus))
  if invoice.adjustment > 0 {
    rows.push(total_row("Raised to the floor", invoice.adjustment))
  }

  if invoice.adjustment < 0 { rows.push(total_row("Cut to the cap", invoice.adjustment)) }
  if invoice.season_cut is some(cut) and cut != 0 {
    rows.push(total_row("Cut to the season cap", cut))
  }

  rows.push(total_row("Fee", invoice.fee))

  columns = unicode.format_table(rows, [:left, :right, :right, :right, :right, :right])
  var heading = "Exposure invoice for {invoice.sponsor}"
  if invoice.match_name is some(name) { heading += ": {name}" }
  "{printf.replace_control_chars(heading)}\n\n{columns}"
}

fn line_row(line: Line) -> List<Text> {
  spec outranked = line.on_screen_seconds - line.glimpse_seconds - line.billed_seconds
  claim outranked >= 0 and result[3] == signed_decimal(outranked) + " s"

  [
    line.placement,
    "{line.on_screen_seconds} s",
    "{line.glimpse_seconds} s",
    "{line.outranked_seconds()} s",
    "{line.billed_seconds} s",
    reais(line.amount),
  ]
}

fn total_row(label: Str, amount: Brl) -> List<Text> { [label, "", "", "", "", reais(amount)] }
