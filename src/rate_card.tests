import sponsor_invoice
import ./layouts { appearance_header, audience_header }
import ./samples { card, plain }

test "a size band starts at its own percent, and ends just before the next" {
  expect card().size_weight(0) == 0.5
  expect card().size_weight(0.99) == 0.5
  expect card().size_weight(1) == 1
  expect card().size_weight(4.99) == 1
  expect card().size_weight(5) == 2
  expect card().size_weight(100) == 2
}

test "the last clutter weight covers any larger number of logos" {
  expect card().clutter_weight(0) == 1
  expect card().clutter_weight(1) == 0.8
  expect card().clutter_weight(each(2, 3, Int.max_value())) == 0.6
}

test "the weights for size, position and clutter are multiplied" {
  expect card().weigh(plain) == full_weight
  expect card().weigh(Look { ..plain, position: :corner }) == full_weight * 4 / 10
  expect card().weigh(Look { screen_percent: 6, position: :edge, competing_logos: 1 })
    == full_weight * 12 / 10
}

test "the product of the smallest weights isn't lost, and that of the largest fits" {
  (weight, product) =
    each((Weight(0), 0), (Weight(0.0001), 1), (Weight(100), full_weight * 1_000_000))
  uniform = RateCard {
    ..card(),
    size_bands: [SizeBand { from_percent: 0, weight }],
    position_weights: PositionWeights { center: weight, edge: weight, corner: weight },
    clutter_weights: [weight],
  }

  expect uniform.weigh(Look { screen_percent: 100, position: :corner, competing_logos: 9 })
    == product
}

test "a card that could be read in two ways, or has no weight for some logo, is refused" {
  (good, bad, message) = each(
    (`"board"`, `"shirt"`, `"placements": can't repeat a name`),
    (`"board"`, `"shirt "`, `"placements": can't repeat a name`),
    (`"from_percent":0.00`, `"from_percent":0.1`, `"size_bands": must start at 0 percent and rise`),
    (`"from_percent":5.00`, `"from_percent":1`, `"size_bands": must start at 0 percent and rise`),
    (`[1.0000,0.8000,0.6000]`, `[]`, `"clutter_weights": can't be empty`),
    (`"rate":60.00`, `"rate":-60`, `"placements[1].rate": can't be negative`),
  )
  _ = json.decode_strict<RateCard>(json.encode(card()).replace(good, bad)) catch e {
    expect "{e}" == message
    return
  }

  expect false
}

test "a number that's out of range or too precise is refused, and so is an unknown field" {
  (good, bad, field) = each(
    (`"max_gap_seconds":2`, `"max_gap_seconds":2.000`, "max_gap_seconds"),
    (`"max_gap_seconds":2`, `"max_gap_seconds":-1`, "max_gap_seconds"),
    (`"min_length_seconds":3`, `"min_length_seconds":3.000`, "min_length_seconds"),
    (`"edge":0.7500`, `"edge":0.75001`, "position_weights.edge"),
    (`"edge":0.7500`, `"edge":100.0001`, "position_weights.edge"),
    (`"edge":0.7500`, `"edge":-0.75`, "position_weights.edge"),
    (`"from_percent":5.00`, `"from_percent":5.001`, "size_bands[2].from_percent"),
    (`"from_percent":5.00`, `"from_percent":100.01`, "size_bands[2].from_percent"),
    (`"edge":0.7500`, `"edge":0.75,"top":1`, "position_weights.top"),
  )
  expect sponsor_invoice.read_rate_card(json.encode(card()).replace(good, bad)) fails json.Error {
    path: field,
    ..,
  }
}

table Padding | text: Str {
  bare        | ""
  space       | " "
  tab         | "\t"
  no_break    | "\u{a0}"
}

test "on any card that's accepted, a sheet's row is never taken for another placement's" (
  paddings: [(Padding, Padding); 2],
) {
  [first, second] = paddings.map(((before, after)) => "{before.text}shirt{after.text}") else never
  text =
    json.encode(card()).replace(`"shirt"`, json.quote(first)).replace(`"board"`, json.quote(second))
  _ = sponsor_invoice.read_rate_card(text) catch _ {
    expect first.trim() == second.trim()
    return
  }

  audiences = sponsor_invoice.read_audience("{audience_header}\nTV,0,5")
  log = sponsor_invoice.read_appearances(
    "{appearance_header}\nTV,A,\"{second}\",0,9,2,center,0",
    "A",
    audiences,
  )
  expect log.broadcasts[0].appearances[0].placement != first
}
