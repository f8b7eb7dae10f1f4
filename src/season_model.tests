// Compares whole statements with a slow model, which is written from the rules for a season. It
// takes each match's own invoice from the model of a match, and calls none of the library.
import json
import sponsor_invoice {
  BilledMatch, Brl, Contract, Invoice, MatchResult, PlacementTotal, Progress, Season, SeasonTerms,
  Statement,
}
import ./matches { Shot, Terms, place_names, sponsor }
import ./model { model }

type Shots = List<Shot> where it.size <= 4
type ToCome = Int where 0 <= it <= 2
type Eighths = Int where 0 <= it <= 10
type Slip = Int where -1 <= it <= 1

data Played { shots: Shots, match_result: MatchResult, by_broadcast: Bool }

type Fixtures = List<Played> where it.size <= 5

// A limit is drawn as a share of what the matches would pay without it, so that it often matters.
data Limit { eighths: Eighths, centavos_off: Slip }
data Limits { to_come: ToCome, floor: Limit, cap: Limit? }

fn Limit.of(self, centavos: Int) -> Int { max(centavos * @eighths / 8 + @centavos_off, 0) }

fn Played.fitted(self, terms: Terms) -> List<Shot> { @shots.map(shot => shot.fitted(terms)) }

fn Played.alone(self, terms: Terms) -> Invoice {
  model(@fitted(terms), Terms { ..terms, match_result: @match_result }, @by_broadcast)
}

fn Limits.agreed(self, fixtures: [Played], terms: Terms) -> SeasonTerms {
  matches = max(fixtures.size + @to_come, 1)
  above_floors = fixtures.sum(played => played.alone(terms).fee.units - terms.floor)
  floor = @floor.of(fixtures.size * terms.floor + above_floors)
  cap = @cap.map(limit => matches * terms.floor + limit.of(above_floors))
  SeasonTerms {
    matches,
    floor: Brl.units(min(floor, cap else floor)),
    cap: if cap is some(centavos) { Brl.units(centavos) } else { none },
  }
}

fn model_statement(fixtures: [Played], terms: Terms, agreed: SeasonTerms?) -> Statement {
  var matches = List<BilledMatch>(), fees = 0
  for at, played in fixtures {
    alone = played.alone(terms)
    var cut = 0
    if agreed is some(season) and season.cap is some(cap) {
      var committed = fees + alone.fee.units
      for _ in at + 1..season.matches { committed += terms.floor }
      if committed > cap.units { cut = committed - cap.units }
    }

    fees += alone.fee.units - cut
    invoice = Invoice {
      ..alone,
      match_name: "Round {at + 1}",
      season_cut: Brl.units(-cut),
      fee: Brl.units(alone.fee.units - cut),
    }

    matches.push(BilledMatch { invoice, running_total: Brl.units(fees) })
  }

  missing = max((agreed?.floor else 0).units - fees, 0)
  shortfall = if agreed?.matches == fixtures.size { missing } else { 0 }
  Statement {
    sponsor,
    matches,
    placements: List.filled_by(terms.rates.size, place => PlacementTotal {
      placement: place_names[place],
      billed_seconds: matches.sum(billed => billed.invoice.lines[place].billed_seconds),
      amount: Brl.units(matches.sum(billed => billed.invoice.lines[place].amount.units)),
    }),
    shortfall: Brl.units(shortfall),
    total: Brl.units(fees + shortfall),
    season: agreed.map(season => Progress {
      matches_played: fixtures.size,
      matches: season.matches,
      still_to_earn: Brl.units(missing - shortfall),
      left_under_cap: season.cap.map(cap => Brl.units(cap.units - fees - shortfall)),
    }),
  }
}

fn billed(fixtures: [Played], terms: Terms, agreed: SeasonTerms?) -> Statement {
  var season = Season.new(terms.card(), Contract { ..terms.contract(), season: agreed })
  for at, played in fixtures {
    broadcasts = terms.broadcasts(played.fitted(terms))
    season.add_match("Round {at + 1}", broadcasts, played.match_result, played.by_broadcast)
  }

  sponsor_invoice.statement(season)
}

test "a statement matches the model's, and reads back from its JSON" (
  fixtures: Fixtures,
  terms: Terms,
  limits: Limits?,
) {
  agreed = limits.map(drawn => drawn.agreed(fixtures, terms))
  statement = billed(fixtures, terms, agreed)
  expect statement == model_statement(fixtures, terms, agreed)
  expect json.decode_strict<Statement>(json.encode(statement)) == statement
}

test "later matches never change an earlier match's invoice" (
  fixtures: Fixtures,
  terms: Terms,
  limits: Limits,
) {
  agreed = limits.agreed(fixtures, terms)
  matches = billed(fixtures, terms, agreed).matches
  for count in 0..fixtures.size {
    expect billed(fixtures[..count], terms, agreed).matches == matches[..count]
  }
}
