test "only the bonus for the match's result is paid" {
  contract = Contract { sponsor: "Aurora", bonuses: Bonuses { win: 30, draw: 20, loss: 10 } }
  expect contract.bonus(:win) == 30
  expect contract.bonus(:draw) == 20
  expect contract.bonus(:loss) == 10
}

test "a fee is raised to the floor or cut to the cap, and otherwise left alone" {
  contract = Contract { sponsor: "Aurora", floor: 100, cap: 200 }
  expect contract.limit(each(0, 99.99, 100)) == 100
  expect contract.limit(100.01) == 100.01
  expect contract.limit(each(200, 200.01)) == 200
}

test "a contract needs no floor, cap or bonus" {
  contract = json.decode_strict<Contract>(`{"sponsor": "Aurora"}`)
  expect contract.limit(0) == 0
  expect contract.limit(1_000_000_000) == 1_000_000_000
  expect contract.bonus(each(MatchResult.all)) == 0
}

test "a floor can equal the cap, but can't be above it" {
  expect json.decode_strict<Contract>(`{"sponsor": "A", "floor": 5, "cap": 5}`).limit(9) == 5
  expect json.decode_strict<Contract>(
    `{"sponsor": "A", "floor": 5.01, "cap": 5}`
  ) fails json.Error { .. }
}

fn with_season(terms: Str) -> Contract {
  json.decode_strict<Contract>("\{\"sponsor\": \"A\", \"floor\": 5000, \"season\": {terms}}")
}

test "season terms need only the number of matches" {
  expect with_season(`{"matches": 1}`).season == SeasonTerms { matches: 1, floor: 0, cap: none }
  expect with_season(`{"matches": 38, "floor": 2000000, "cap": 9000000}`).season
    == SeasonTerms { matches: 38, floor: 2_000_000, cap: 9_000_000 }
}

test "a season cap can equal the season floor, and the floors of all the matches" {
  expect with_season(`{"matches": 4, "floor": 20000, "cap": 20000}`).season?.cap == 20_000
}

test "season terms that can't be met, or are mistyped, are refused" {
  terms = each(
    `{"matches": 4, "cap": 19999.99}`,
    `{"matches": 9223372036854775807, "cap": 92233720368547758.07}`,
    `{"matches": 4, "floor": 30000.01, "cap": 30000}`,
    `{"matches": -1}`,
    `{"matches": 3.5}`,
    `{"matches": 4, "floor": -1}`,
    `{"matches": 4, "cpa": 30000}`,
  )
  expect with_season(terms) fails json.Error { .. }
}
