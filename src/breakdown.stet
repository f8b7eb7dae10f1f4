// Divides a finished invoice's lines and exposure among its broadcasts, and changes nothing else.
part of billing

// What one broadcast earned, for one placement or for all of them.
pub data BroadcastRow { broadcast: Text, billed_seconds: Count, amount: Amount }

// Takes the broadcasts' names, and the usages that the invoice was made from.
fn with_rows(
  take invoice: Invoice,
  card: RateCard,
  names: [Text],
  usages: [List<Usage>],
) -> Invoice {
  by_placement = List.filled_by(invoice.lines.size, at => {
    divide(invoice.lines[at], card.placements[at], names, usages.map(row => row[at]))
  })

  lines = List.filled_by(invoice.lines.size, at => Line {
    ..invoice.lines[at],
    broadcasts: by_placement[at].filter(row => row.billed_seconds > 0),
  })

  totals = List.filled_by(names.size, at => total_of(names[at], by_placement.map(rows => rows[at])))
  Invoice { ..invoice, lines, broadcasts: totals }
}

// Returns a row for every broadcast, even one in which the placement wasn't billed.
fn divide(line: Line, placement: Placement, names: [Text], usages: [Usage]) -> List<BroadcastRow> {
  exact = usages.map(usage => usage.weighted_audience.mul_int(placement.rate.units))
  centavos = rounding.round_parts(exact, line.amount.units)
  List.filled_by(names.size, at => BroadcastRow {
    broadcast: names[at],
    billed_seconds: usages[at].billed_seconds,
    amount: Brl.units(centavos[at]),
  })
}

fn total_of(name: Str, rows: [BroadcastRow]) -> BroadcastRow {
  BroadcastRow {
    broadcast: name,
    billed_seconds: rows.sum(row => row.billed_seconds),
    amount: Brl.units(rows.sum(row => row.amount.units)),
  }
}
