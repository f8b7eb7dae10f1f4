// Adds up a season's invoices, and applies the season floor.
import json { Json }
import unicode
import ./billing { Invoice, Line, Problem }
import ./contracts { SeasonTerms }
import ./money { Amount, Brl }
import ./seasons { Season }

pub data BilledMatch { invoice: Invoice, running_total: Amount }

// The sums of one placement's invoice lines.
pub data PlacementTotal { placement: Text, billed_seconds: Int, amount: Amount }

// How far a season has come under its terms. `still_to_earn` is zero once all the matches are in,
// since what's missing is then the shortfall.
pub data Progress {
  matches_played: Int,
  matches: Int,
  still_to_earn: Amount,
  left_under_cap: Amount?,
}

// `total` is the matches' fees and the shortfall. There's no `season` without season terms.
pub data Statement {
  sponsor: Text,
  matches: List<BilledMatch>,
  placements: List<PlacementTotal>,
  shortfall: Amount,
  total: Amount,
  season: Progress?,
}

pub Statement is Json

// Returns the invoice of the match with this name, whatever its case.
pub fn Statement.invoice_of(self, name: Str) -> Invoice? {
  key = unicode.name_key(name)
  billed = try @matches.first_where(billed => {
    billed.invoice.match_name is some(listed) and unicode.name_key(listed) == key
  })

  billed.invoice
}

// Returns the statement for the matches so far. It fails if a placement's total is too large, which
// can happen under a cap too.
pub fn statement(season: Season) -> Statement fails Problem {
  placements = placement_totals(season) else fail Problem.too_large
  (terms, played) = (season.contract.season, season.invoices.size)
  is_over = terms?.matches == played
  total = if is_over and terms is some(agreed) {
    max(season.fees, agreed.floor)
  } else {
    season.fees
  }

  Statement {
    sponsor: season.contract.sponsor,
    matches: with_running_totals(season),
    placements,
    shortfall: total - season.fees,
    total,
    season: terms.map(agreed => progress(agreed, played, total)),
  }
}

fn progress(terms: SeasonTerms, matches_played: Int, total: Amount) -> Progress {
  proved require if terms.cap is some(cap) { total <= cap }

  Progress {
    matches_played,
    matches: terms.matches,
    still_to_earn: if total < terms.floor { terms.floor - total } else { 0 },
    left_under_cap: terms.cap.map(cap => cap - total),
  }
}

fn with_running_totals(season: Season) -> List<BilledMatch> {
  var matches = List<BilledMatch>(), running_total: Amount = 0
  for invoice in season.invoices {
    running_total += invoice.fee
    matches.push(BilledMatch { invoice, running_total })
  }

  matches
}

// This and `with_lines` return none if a sum is too large.
fn placement_totals(season: Season) -> List<PlacementTotal>? {
  var totals = season.card.placements.map(placement => PlacementTotal {
    placement: placement.name,
    billed_seconds: 0,
    amount: 0,
  })

  for invoice in season.invoices { totals = try with_lines(totals, invoice.lines) }
  totals
}

fn with_lines(totals: [PlacementTotal], lines: [Line]) -> List<PlacementTotal>? {
  proved require lines.size == totals.size

  var sums = List<PlacementTotal>()
  for at, total in totals {
    sums.push(PlacementTotal {
      placement: total.placement,
      billed_seconds: try total.billed_seconds.checked_add(lines[at].billed_seconds),
      amount: try Brl.checked_add(total.amount, lines[at].amount),
    })
  }

  sums
}
