// Divides a finished invoice's lines and exposure among its broadcasts, and changes nothing else.
part of billing

// What one broadcast earned, for one placement or for all of them.
pub data BroadcastRow { broadcast: Text, billed_seconds: Count, amount: Amount }

// Says that the row has the broadcast's billed seconds, and is less than a centavo from their exact
// price.
spec fn is_row_for(row: BroadcastRow, placement: Placement, name: Str, usage: Usage) -> Bool {
  exact = placement.rate.units * usage.weighted_audience.value()
  centavo = 1_000_000 * 1_000_000_000_000
  row.broadcast == name
    and row.billed_seconds == usage.billed_seconds
    and exact - centavo < row.amount.units * centavo < exact + centavo
}

// Says that there's a row for each broadcast with a billed second, in their order, and no other.
spec fn are_rows_for(
  rows: [BroadcastRow],
  placement: Placement,
  names: [Text],
  usages: [Usage],
) -> Bool {
  billed = range_list(0, usages.size).filter(at => usages[at].billed_seconds > 0)
  rows.size == billed.size and every at, row in rows {
    is_row_for(row, placement, names[billed[at]], usages[billed[at]])
  }
}

spec fn add_up_to(rows: [BroadcastRow], line: Line) -> Bool {
  rows.sum(row => row.billed_seconds) == line.billed_seconds
    and rows.sum(row => row.amount.units) == line.amount.units
}

spec fn seconds_of(name: Str, rows: [BroadcastRow]) -> Int {
  rows.sum(row => if row.broadcast == name { row.billed_seconds } else { 0 })
}

spec fn centavos_of(name: Str, rows: [BroadcastRow]) -> Int {
  rows.sum(row => if row.broadcast == name { row.amount.units } else { 0 })
}

spec fn Line.rows(self) -> [BroadcastRow] { @broadcasts else [] }

// Says that every broadcast has a total, which has the sums of the lines' rows with its name.
spec fn are_totals_of(totals: [BroadcastRow], names: [Text], lines: [Line]) -> Bool {
  totals.size == names.size and every at, total in totals {
    total.broadcast == names[at]
      and total.billed_seconds == lines.sum(line => seconds_of(names[at], line.rows()))
      and total.amount.units == lines.sum(line => centavos_of(names[at], line.rows()))
  }
}

spec fn is_divided(invoice: Invoice, card: RateCard, names: [Text], usages: [List<Usage>]) -> Bool {
  (every at, line in invoice.lines {
    line.broadcasts is some(rows)
      and are_rows_for(rows, card.placements[at], names, usages.map(metered => metered[at]))
      and add_up_to(rows, line)
  })
    and invoice.broadcasts is some(totals)
    and are_totals_of(totals, names, invoice.lines)
    and totals.sum(total => total.amount.units) == invoice.exposure.units
}

// Says that `plain` is `divided` with its broadcasts' rows left out.
pub spec fn is_without_rows(plain: Invoice, divided: Invoice) -> Bool {
  plain == Invoice { ..divided, lines: plain.lines, broadcasts: none }
    and plain.lines.size == divided.lines.size
    and every at, line in divided.lines { plain.lines[at] == Line { ..line, broadcasts: none } }
}

spec fn has_no_rows(invoice: Invoice) -> Bool {
  invoice.broadcasts is none and every line in invoice.lines { line.broadcasts is none }
}

spec fn are_distinct(names: [Text]) -> Bool {
  every at, name in names {
    every earlier in 0..at { names[earlier] != name }
  }
}

// Asking for the rows changes nothing else on an invoice, or whether there is one.
pub proof fn rows_keep_the_invoice(
  card: RateCard,
  contract: Contract,
  broadcasts: [Broadcast],
  match_result: MatchResult,
) {
  claim if outcome(card, contract, broadcasts, match_result, by_broadcast: false) returns before
      and outcome(card, contract, broadcasts, match_result, by_broadcast: true) returns after {
    if before is :billed(plain) {
      after is :billed(divided) and is_without_rows(plain, divided)
    } else {
      after == before
    }
  }
}

// Takes the broadcasts' names, and the usages that the invoice was made from.
fn with_rows(
  take invoice: Invoice,
  card: RateCard,
  names: [Text],
  usages: [List<Usage>],
) -> Invoice {
  proved require names.size == usages.size, are_distinct(names), has_no_rows(invoice)
  proved require every metered in usages {
    metered.size == card.placements.size
      and (every usage in metered { usage.only_billed_seconds_earn() })
      and metered.sum(usage => usage.billed_seconds) <= Int.max_value()
  }

  proved require are_priced(invoice.lines, card, usages)
  proved require invoice.lines.sum(line => line.amount.units) == invoice.exposure.units
  claim is_without_rows(old invoice, result)
  claim result.lines.sum(line => line.amount.units) == result.exposure.units
  claim is_divided(result, card, names, usages)

  by_placement = List.filled_by(invoice.lines.size, at => {
    divide(invoice.lines[at], card.placements[at], names, usages.map(metered => metered[at]))
  })

  prove every at, rows in by_placement {
    is_shown_as(rows, rows.filter(row => row.billed_seconds > 0), invoice.lines[at])
      and are_rows_for(
        rows.filter(row => row.billed_seconds > 0),
        card.placements[at],
        names,
        usages.map(metered => metered[at]),
      )
  } by {
    unbilled_rows_are_empty(
      rows,
      invoice.lines[at],
      card.placements[at],
      names,
      usages.map(metered => metered[at]),
    )
  }

  lines = List.filled_by(invoice.lines.size, at => Line {
    ..invoice.lines[at],
    broadcasts: by_placement[at].filter(row => row.billed_seconds > 0),
  })

  prove every at, metered in usages {
    by_placement.sum(rows => rows[at].billed_seconds) == metered.sum(usage => usage.billed_seconds)
  }

  totals = totals_for(names, by_placement)
  proof totals_are_of_the_lines(totals, names, by_placement, lines)
  Invoice { ..invoice, lines, broadcasts: totals }
}

// Returns a row for every broadcast, even one in which the placement wasn't billed.
fn divide(line: Line, placement: Placement, names: [Text], usages: [Usage]) -> List<BroadcastRow> {
  proved require names.size == usages.size, is_priced(line, placement, usages)
  proved require every usage in usages { usage.only_billed_seconds_earn() }
  claim result.size == names.size and add_up_to(result, line)
  claim every at, row in result { is_row_for(row, placement, names[at], usages[at]) }

  exact = usages.map(usage => usage.weighted_audience.mul_int(placement.rate.units))
  proof prices_add_up(exact, usages, placement.rate.units)
  centavos = rounding.round_parts(exact, line.amount.units)
  List.filled_by(names.size, at => BroadcastRow {
    broadcast: names[at],
    billed_seconds: usages[at].billed_seconds,
    amount: Brl.units(centavos[at]),
  })
}

// Takes each placement's rows from `divide`.
fn totals_for(names: [Text], by_placement: [List<BroadcastRow>]) -> List<BroadcastRow> {
  spec exposure = by_placement.sum(rows => rows.sum(row => row.amount.units))
  proved require every rows in by_placement { rows.size == names.size }
  proved require exposure <= Int.max_value()
  proved require every at in 0..names.size {
    by_placement.sum(rows => rows[at].billed_seconds) <= Int.max_value()
  }

  claim are_column_sums(result, names, by_placement)
  claim result.sum(total => total.amount.units) == exposure

  prove every at in 0..names.size {
    by_placement.sum(rows => rows[at].amount.units) <= exposure
  } by {
    a_column_fits(by_placement, at)
  }

  totals = List.filled_by(names.size, at => total_of(names[at], by_placement.map(rows => rows[at])))
  proof columns_add_up(totals, names, by_placement)
  totals
}

fn total_of(name: Str, rows: [BroadcastRow]) -> BroadcastRow {
  proved require rows.sum(row => row.billed_seconds) <= Int.max_value()
  proved require rows.sum(row => row.amount.units) <= Int.max_value()
  claim result.broadcast == name
  claim result.billed_seconds == rows.sum(row => row.billed_seconds)
  claim result.amount.units == rows.sum(row => row.amount.units)

  BroadcastRow {
    broadcast: name,
    billed_seconds: rows.sum(row => row.billed_seconds),
    amount: Brl.units(rows.sum(row => row.amount.units)),
  }
}

proof fn prices_add_up(exact: [big.Integer], usages: [Usage], rate: Int) {
  require exact.size == usages.size
  require every at, usage in usages { exact[at].value() == rate * usage.weighted_audience.value() }
  claim exact.sum(amount => amount.value())
    == rate * usages.sum(usage => usage.weighted_audience.value())

  if usages.size > 0 {
    prices_add_up(exact[..exact.size - 1], usages[..usages.size - 1], rate)
  }
}

// Says that the rows that are shown add up to the line, and lack nothing that any broadcast earned.
spec fn is_shown_as(rows: [BroadcastRow], shown: [BroadcastRow], line: Line) -> Bool {
  add_up_to(shown, line) and every row in rows {
    seconds_of(row.broadcast, shown) == row.billed_seconds
      and centavos_of(row.broadcast, shown) == row.amount.units
  }
}

// A broadcast with no billed second gets no centavo, so nothing is lost when its row is left out.
proof fn unbilled_rows_are_empty(
  rows: [BroadcastRow],
  line: Line,
  placement: Placement,
  names: [Text],
  usages: [Usage],
) {
  require rows.size == names.size, usages.size == names.size, are_distinct(names)
  require add_up_to(rows, line), every usage in usages { usage.only_billed_seconds_earn() }
  require every at, row in rows { is_row_for(row, placement, names[at], usages[at]) }

  spec shown = rows.filter(row => row.billed_seconds > 0)
  claim is_shown_as(rows, shown, line)
  claim are_rows_for(shown, placement, names, usages)

  prove every row in rows { row.billed_seconds > 0 or row.amount.units == 0 }
  shown_in_order(rows, usages)
  prove every at, row in rows {
    seconds_of(row.broadcast, shown) == row.billed_seconds
      and centavos_of(row.broadcast, shown) == row.amount.units
  } by {
    found_by_name(rows, row.broadcast, at)
  }
}

proof fn shown_in_order(rows: [BroadcastRow], usages: [Usage]) {
  require rows.size <= usages.size
  require every at, row in rows { row.billed_seconds == usages[at].billed_seconds }

  spec shown = rows.filter(row => row.billed_seconds > 0)
  spec billed = range_list(0, rows.size).filter(at => usages[at].billed_seconds > 0)
  claim shown.size == billed.size and every at, row in shown { row == rows[billed[at]] }

  if rows.size > 0 { shown_in_order(rows[..rows.size - 1], usages) }
}

proof fn found_by_name(rows: [BroadcastRow], name: Str, at: Int) {
  require at >= 0, every other, row in rows { (row.broadcast == name) == (other == at) }
  require every row in rows { row.billed_seconds > 0 or row.amount.units == 0 }

  spec shown = rows.filter(row => row.billed_seconds > 0)
  claim seconds_of(name, shown) == if at < rows.size { rows[at].billed_seconds } else { 0 }
  claim centavos_of(name, shown) == if at < rows.size { rows[at].amount.units } else { 0 }

  if rows.size > 0 { found_by_name(rows[..rows.size - 1], name, at) }
}

spec fn are_column_sums(
  totals: [BroadcastRow],
  names: [Text],
  by_placement: [List<BroadcastRow>],
) -> Bool {
  totals.size == names.size and every at, total in totals {
    total.broadcast == names[at]
      and total.billed_seconds == by_placement.sum(rows => rows.get(at)?.billed_seconds else 0)
      and total.amount.units == by_placement.sum(rows => (rows.get(at)?.amount else 0).units)
  }
}

proof fn a_column_fits(by_placement: [List<BroadcastRow>], at: Int) {
  require every rows in by_placement { 0 <= at < rows.size }
  claim by_placement.sum(rows => rows[at].amount.units)
    <= by_placement.sum(rows => rows.sum(row => row.amount.units))

  if by_placement.size > 0 { a_column_fits(by_placement[..by_placement.size - 1], at) }
}

proof fn columns_add_up(totals: [BroadcastRow], names: [Text], by_placement: [List<BroadcastRow>]) {
  require every rows in by_placement { rows.size == names.size }
  require are_column_sums(totals, names, by_placement)
  claim totals.sum(total => total.amount.units)
    == by_placement.sum(rows => rows.sum(row => row.amount.units))

  sum_by_rows_or_columns(
    by_placement,
    range_list(0, names.size),
    (rows, at) => (rows.get(at)?.amount else 0).units,
    rows => rows.sum(row => row.amount.units),
    at => (totals.get(at)?.amount else 0).units,
  )
}

proof fn totals_are_of_the_lines(
  totals: [BroadcastRow],
  names: [Text],
  by_placement: [List<BroadcastRow>],
  lines: [Line],
) {
  require are_column_sums(totals, names, by_placement), lines.size == by_placement.size
  require every at, rows in by_placement {
    rows.size == names.size
      and (every column, row in rows { row.broadcast == names[column] })
      and is_shown_as(rows, lines[at].rows(), lines[at])
  }

  claim are_totals_of(totals, names, lines)
}
