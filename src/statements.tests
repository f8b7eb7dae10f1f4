import ./broadcasts { Broadcast }
import ./contracts { Contract }
import ./rate_card { Placement }
import ./samples { card, season_of, shirt }

test "a statement has running totals, and each placement's amount before any cut" {
  summary = statement(season_of(none, [130, 100, 10]))
  expect summary.matches.map(billed => billed.running_total) == [120, 220, 270]
  expect summary.placements == [
    PlacementTotal { placement: "shirt", billed_seconds: 30, amount: 240 },
    PlacementTotal { placement: "board", billed_seconds: 0, amount: 0 },
  ]
  expect summary.shortfall == 0 and summary.total == 270 and summary.season is none
}

test "a season with no matches has every placement, and nothing due" {
  summary = statement(season_of(SeasonTerms { matches: 1, floor: 70, cap: 90 }, []))
  expect summary.placements.size == 2 and summary.total == 0
  expect summary.season
    == Progress { matches_played: 0, matches: 1, still_to_earn: 70, left_under_cap: 90 }
}

test "the season floor adds nothing until the last match is in" {
  terms = SeasonTerms { matches: 2, floor: 200.01, cap: 300 }
  early = statement(season_of(terms, [100]))
  expect early.shortfall == 0 and early.total == 100 and early.season?.still_to_earn == 100.01

  last = statement(season_of(terms, [100, 100]))
  expect last.shortfall == 0.01 and last.total == 200.01
  expect last.matches.map(billed => billed.invoice.fee) == [100, 100]
  expect last.season
    == Progress { matches_played: 2, matches: 2, still_to_earn: 0, left_under_cap: 99.99 }
}

test "fees that reach the season floor leave no shortfall" {
  floor: Amount = each(199.99, 200)
  summary = statement(season_of(SeasonTerms { matches: 2, floor }, [100, 100]))
  expect summary.shortfall == 0 and summary.total == 200
}

test "a placement's total that's too large is refused, even under a cap" {
  shirt_rate = Placement { name: "shirt", rate: Brl.units(Int.max_value()) }
  dear = RateCard { ..card(), min_length_seconds: 1, placements: [shirt_rate] }
  tv = Broadcast { name: "TV", audience: [1_000_000], appearances: [shirt(0, 1)] }
  var season = Season.new(dear, Contract { sponsor: "Aurora", cap: 5 })
  season.add_match("A", [tv], :win)
  expect statement(season).total == 5

  season.add_match("B", [tv], :win)
  expect statement(season) fails :too_large
}
