#!/bin/sh
# Adds the library to a new project by README.md's own steps, and calls it from there.
set -eu

library=$(cd "$(dirname "$0")/.." && pwd)
scratch=$(mktemp -d)
trap 'rm -rf "$scratch"' EXIT
cd "$scratch"

stet new accounts tool empty
cd accounts
stet add "$library" "$(sed -n 's/^    stet add DIR //p' "$library/README.md")"

# Prints README.md's blocks in the given language.
readme_block() { sed -n '/^```'"$1"'$/,/^```$/p' "$library/README.md" | sed '/^```/d'; }

# Given the examples, README.md's code writes the invoices and the statement that README.md shows.
cp "$library"/example/*.json "$library"/example/*.csv src/
readme_block stet > src/main.stet
cat >> src/main.stet <<'END'

const example_rates: Str = embed "rates.json"
const example_contract: Str = embed "contract.json"
const example_audience: Str = embed "audience.csv"
const example_appearances: Str = embed "appearances.csv"
const season_contract: Str = embed "season-contract.json"
const season_sheet: Str = embed "season.csv"
const second_appearances: Str = embed "appearances-2.csv"

fn example_sheet(path: Str) -> Text {
  match path {
    "audience.csv" => example_audience
    "appearances.csv" => example_appearances
    "appearances-2.csv" => second_appearances
    else => panic("the example's season names no other sheet")
  }
}

fn win_by_broadcast() -> Text {
  card = sponsor_invoice.read_rate_card(example_rates)
  contract = sponsor_invoice.read_contract(example_contract)
  audiences = sponsor_invoice.read_audience(example_audience)
  log = sponsor_invoice.read_appearances(example_appearances, contract.sponsor, audiences)
  invoice = sponsor_invoice.bill(card, contract, log.broadcasts, :win, by_broadcast: true)
  sponsor_invoice.as_text(invoice)
}

fn main() {
  text = invoice_for_a_win(example_rates, example_contract, example_audience, example_appearances)
  statement = season_so_far(example_rates, season_contract, season_sheet, example_sheet)
  Console.print((text + win_by_broadcast() + statement).trim_suffix("\n"))
}
END
stet run > invoice
readme_block text | diff - invoice

# The inputs can be built as values too, and a caller can tell which field was refused.
cat > src/one_record.tests <<'END'
import club/sponsor_invoice { Appearance, Broadcast, Look }
import json

const rates: Str = embed "rates.json"

test "one record is billed" {
  card = sponsor_invoice.read_rate_card(rates)
  contract = sponsor_invoice.read_contract(`{"sponsor":"A","cap":12000}`)
  look = Look { screen_percent: 2, position: :center, competing_logos: 0 }
  shirt = Appearance { placement: "shirt front", start: 10, end: 20, look }
  tv = Broadcast { name: "TV", audience: [2_000_000], appearances: [shirt] }
  invoice = sponsor_invoice.bill(card, contract, [tv], :win)
  expect sponsor_invoice.reais(invoice.fee) == "R$ 2.000,00"
}

test "a cap with a thousands dot is refused" {
  text = `{"sponsor":"A","cap":12.000}`
  expect sponsor_invoice.read_contract(text) fails json.Error { path: "cap", .. }
}
END
stet test src/one_record.tests
