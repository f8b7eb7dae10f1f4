#!/bin/sh
# Adds the library to a new project, and calls it from there.
set -eu

library=$(cd "$(dirname "$0")/.." && pwd)
scratch=$(mktemp -d)
trap 'rm -rf "$scratch"' EXIT
cd "$scratch"

stet new accounts tool empty
cd accounts
stet add "$library" club/sponsor_invoice

cp "$library"/example/rates.json src/
cat > src/one_record.tests <<'END'
import club/sponsor_invoice { Appearance, Broadcast, Look }
import json

const rates: Str = embed "rates.json"

test "one record is billed" {
  card = sponsor_invoice.read_rate_card(rates)
  contract = sponsor_invoice.read_contract(`{"sponsor":"A","cap":12000}`)
  look = Look { screen_percent: 2, position: :center, competing_logos: 0 }
  shirt = Appearance { placement: "shirt front", start: 10, end: 20, look }
  tv = Broadcast { name: "TV", audience: [2_000_000], appearances: [shirt] }
  invoice = sponsor_invoice.bill(card, contract, [tv], :win)
  expect sponsor_invoice.reais(invoice.fee) == "R$ 2.000,00"
}

test "a cap with a thousands dot is refused" {
  text = `{"sponsor":"A","cap":12.000}`
  expect sponsor_invoice.read_contract(text) fails json.Error { path: "cap", .. }
}
END
stet test src/one_record.tests
