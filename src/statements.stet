// Adds up a season's invoices, and applies the season floor.
import json { Json }
import unicode
import ./billing { Invoice, Line, Problem }
import ./contracts { SeasonTerms }
import ./money { Amount, Brl }
import ./rate_card { RateCard }
import ./seasons { Season }

pub data BilledMatch { invoice: Invoice, running_total: Amount }

// The sums of one placement's invoice lines.
pub data PlacementTotal { placement: Text, billed_seconds: Int, amount: Amount }

// How far a season has come under its terms. `still_to_earn` is zero once all the matches are in,
// since what's missing is then the shortfall.
pub data Progress {
  matches_played: Int,
  matches: Int,
  still_to_earn: Amount,
  left_under_cap: Amount?,
}

// `total` is the matches' fees and the shortfall. There's no `season` without season terms.
pub data Statement {
  sponsor: Text,
  matches: List<BilledMatch>,
  placements: List<PlacementTotal>,
  shortfall: Amount,
  total: Amount,
  season: Progress?,
}

pub Statement is Json

// Returns the invoice of the match with this name, whatever its case.
pub fn Statement.invoice_of(self, name: Str) -> Invoice? {
  key = unicode.name_key(name)
  billed = try @matches.first_where(billed => {
    billed.invoice.match_name is some(listed) and unicode.name_key(listed) == key
  })

  billed.invoice
}

// Returns the statement for the matches so far. It fails if a placement's total is too large, which
// can happen under a cap too.
pub fn statement(season: Season) -> Statement fails Problem {
  spec invoices = season.invoices
  spec fees = invoices.sum(invoice => invoice.fee.units)
  claim succeeds == every at in 0..season.card.placements.size { fits(invoices, at) }

  claim if succeeds { result.sponsor == season.contract.sponsor }
  claim if succeeds { are_listed(result.matches, invoices) }
  claim if succeeds { are_summed(result.placements, season.card, invoices) }
  claim if succeeds {
    result.placements.sum(total => total.amount.units)
      == invoices.sum(invoice => invoice.exposure.units)
  }

  claim if succeeds { result.total.units == fees + result.shortfall.units }
  claim if succeeds and season.contract.season is none {
    result.shortfall == 0 and result.season is none
  }

  claim if succeeds and season.contract.season is some(terms) {
    missing = max(terms.floor.units - fees, 0)
    result.shortfall.units == (if invoices.size == terms.matches { missing } else { 0 })
      and result.season is some(so_far)
      and so_far.matches_played == invoices.size
      and so_far.matches == terms.matches
      and so_far.still_to_earn.units == missing - result.shortfall.units
      and if terms.cap is some(cap) {
        so_far.left_under_cap is some(left) and result.total + left == cap
      } else {
        so_far.left_under_cap is none
      }
  }

  // The sponsor never pays more than the cap, and the club gets the floor for a whole season.
  claim if succeeds and season.contract.season is some(terms) {
    (if terms.cap is some(cap) { result.total <= cap })
      and if invoices.size == terms.matches { result.total >= terms.floor }
  }

  placements = placement_totals(season) else fail Problem.too_large
  (terms, played) = (season.contract.season, season.invoices.size)
  is_over = terms?.matches == played
  total = if is_over and terms is some(agreed) {
    max(season.fees, agreed.floor)
  } else {
    season.fees
  }

  Statement {
    sponsor: season.contract.sponsor,
    matches: with_running_totals(season),
    placements,
    shortfall: total - season.fees,
    total,
    season: terms.map(agreed => progress(agreed, played, total)),
  }
}

spec fn seconds_at(invoices: [Invoice], at: Int) -> Int {
  invoices.sum(invoice => invoice.lines.get(at)?.billed_seconds else 0)
}

spec fn centavos_at(invoices: [Invoice], at: Int) -> Int {
  invoices.sum(invoice => (invoice.lines.get(at)?.amount else 0).units)
}

spec fn fits(invoices: [Invoice], at: Int) -> Bool {
  seconds_at(invoices, at) <= Int.max_value() and centavos_at(invoices, at) <= Int.max_value()
}

// Says that each invoice is there unchanged, with the sum of the fees up to and including its own.
spec fn are_listed(matches: [BilledMatch], invoices: [Invoice]) -> Bool {
  matches.size == invoices.size and every at, billed in matches {
    billed.invoice == invoices[at]
      and billed.running_total.units == invoices[..at + 1].sum(invoice => invoice.fee.units)
  }
}

// Says that each placement on the card has the sums of its invoice lines.
spec fn are_summed(totals: [PlacementTotal], card: RateCard, invoices: [Invoice]) -> Bool {
  totals.size == card.placements.size and every at, total in totals {
    total.placement == card.placements[at].name
      and total.billed_seconds == seconds_at(invoices, at)
      and total.amount.units == centavos_at(invoices, at)
  }
}

fn progress(terms: SeasonTerms, matches_played: Int, total: Amount) -> Progress {
  proved require if terms.cap is some(cap) { total <= cap }

  Progress {
    matches_played,
    matches: terms.matches,
    still_to_earn: if total < terms.floor { terms.floor - total } else { 0 },
    left_under_cap: terms.cap.map(cap => cap - total),
  }
}

fn with_running_totals(season: Season) -> List<BilledMatch> {
  spec invoices = season.invoices
  claim are_listed(result, invoices)

  var matches = List<BilledMatch>(), running_total: Amount = 0
  for at, invoice in season.invoices {
    invariant running_total.units == invoices[..at].sum(done => done.fee.units)

    running_total += invoice.fee
    matches.push(BilledMatch { invoice, running_total })
  }

  matches
}

// This and `with_lines` return none if a sum is too large.
fn placement_totals(season: Season) -> List<PlacementTotal>? {
  spec invoices = season.invoices
  claim (result is not none) == every at in 0..season.card.placements.size { fits(invoices, at) }
  claim if result is some(sums) { are_summed(sums, season.card, invoices) }
  claim if result is some(sums) {
    sums.sum(total => total.amount.units) == invoices.sum(invoice => invoice.exposure.units)
  }

  var totals = season.card.placements.map(placement => PlacementTotal {
    placement: placement.name,
    billed_seconds: 0,
    amount: 0,
  })

  for done, invoice in season.invoices {
    invariant are_summed(totals, season.card, invoices[..done])
    invariant totals.sum(total => total.amount.units)
      == invoices[..done].sum(earlier => earlier.exposure.units)

    totals = try with_lines(totals, invoice.lines)
  }

  totals
}

fn with_lines(totals: [PlacementTotal], lines: [Line]) -> List<PlacementTotal>? {
  proved require lines.size == totals.size
  claim (result is not none) == every at, total in totals {
    Int.min_value() <= total.billed_seconds + lines[at].billed_seconds <= Int.max_value()
      and total.amount.units + lines[at].amount.units <= Int.max_value()
  }

  claim if result is some(added) {
    added.size == totals.size and every at, sum in added { is_sum(sum, totals[at], lines[at]) }
  }

  claim if result is some(added) {
    added.sum(sum => sum.amount.units)
      == totals.sum(total => total.amount.units) + lines.sum(line => line.amount.units)
  }

  var sums = List<PlacementTotal>()
  for at, total in totals {
    sums.push(PlacementTotal {
      placement: total.placement,
      billed_seconds: try total.billed_seconds.checked_add(lines[at].billed_seconds),
      amount: try Brl.checked_add(total.amount, lines[at].amount),
    })
  }

  sums
}

spec fn is_sum(sum: PlacementTotal, total: PlacementTotal, line: Line) -> Bool {
  sum.placement == total.placement
    and sum.billed_seconds == total.billed_seconds + line.billed_seconds
    and sum.amount == total.amount + line.amount
}
